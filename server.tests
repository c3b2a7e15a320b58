test "an exhausted budget is refilled with a later deadline" {
  var server = Server.new(Reservation { budget: 3, period: 10 }, 5)
  server.renew(5)
  server.spend(5, 2)
  expect server.left == 1 and server.deadline == 15
  server.spend(9, 1)
  server.postpone()
  expect server.left == 3 and server.deadline == 25
}

test "unused budget isn't carried into the next period" {
  var server = Server.new(Reservation { budget: 3, period: 10 }, 0)
  server.renew(0)
  server.renew(10)
  expect server.left == 3 and server.deadline == 20
}

test "a deadline that's pushed back for ever doesn't overflow" {
  var server = Server.new(Reservation { budget: 1, period: max_time }, 0)
  for now in 0..100 {
    server.postpone()
    server.spend(now, 1)
  }

  expect server.deadline == last_deadline
}

test "the time that pays for what was spent is rounded up" {
  var server = Server.new(Reservation { budget: 3, period: 10 }, 0)
  server.renew(0)
  expect server.paid_up_at(3) == 0
  server.spend(0, 1)
  expect server.paid_up_at(3) == 4
}

test "a resized server keeps its deadline, and at most one new budget of what it had left" {
  (budget, left) = each((2, 2), (3, 3), (9, 3))
  var server = Server.new(Reservation { budget: 4, period: 10 }, 0)
  server.renew(0)
  server.spend(0, 1)
  server.resize(budget)
  expect server.left == left and server.deadline == 10
  server.spend(1, left)
  server.postpone()
  expect server.left == budget and server.deadline == 20
}
