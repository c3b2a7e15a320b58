test "a cut is covered until its wait is over" {
  var cover = Cover.new(6)
  cover.start_period(2, 10)
  cover.wait_for(2, until: 25)
  cover.start_period(2, 20)
  expect cover.held == 6 and cover.has_wait()
  cover.start_period(2, 30)
  expect cover.held == 2 and not cover.has_wait()
}

test "a wait ends on time, and leaves the largest budget that was in force during it" {
  (budget, held) = each((1, 2), (4, 4), (9, 9))
  var cover = Cover.new(6)
  cover.wait_for(2, until: 30)
  cover.start_period(budget, 20)
  expect cover.held == max(6, budget)
  cover.start_period(1, 30)
  expect cover.held == held
}
