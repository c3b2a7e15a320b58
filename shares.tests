import big { Integer }
import ./server { max_time }

// Offers each (budget, period) in turn, and returns whether each was accepted.
fn verdicts(offers: [(Int, Int)]) -> List<Bool> {
  var shares = Shares.new(offers.size), accepted = List<Bool>()
  for slot, (budget, period) in offers {
    accepted.push(shares.reserve(slot, Reservation { budget, period }))
  }

  accepted
}

expect verdicts([(1, 3), (1, 3), (1, 3), (1, max_time)]) == [true, true, true, false]
expect verdicts([(1, 1), (1, 1)]) == [true, false]
expect verdicts([(2, 3), (1, 2), (1, 3)]) == [true, false, true]

// These totals differ from one by about 10^-36, which the first digit can't show.
expect verdicts([(max_time - 1, max_time), (1, max_time - 1)]) == [true, false]
expect verdicts([(max_time - 2, max_time - 1), (1, max_time)]) == [true, true]

test "fifty different periods can fill the processor exactly" {
  // 1/(1*2) + 1/(2*3) + ... + 1/(49*50) is 49/50.
  offers = List.filled_by(49, n => (1, (n + 1) * (n + 2))) + [(1, 50), (1, max_time)]
  expect verdicts(offers) == List.filled(50, true) + [false]
}

test "a released share can be reserved again" {
  var shares = Shares.new(2)
  most = Reservation { budget: 2, period: 3 }
  expect shares.reserve(0, most)
  expect not shares.reserve(1, most)
  shares.release(0)
  expect shares.reserve(1, most)
}

test "a reduced share leaves exactly the difference for others" {
  var shares = Shares.new(2)
  expect shares.reserve(0, Reservation { budget: 3, period: 3 })
  shares.reduce(0, Reservation { budget: 1, period: 3 })
  expect not shares.reserve(1, Reservation { budget: 5, period: 7 })
  expect shares.reserve(1, Reservation { budget: 4, period: 6 })
}

type Period = Int where 1 <= it <= max_time

test "big integers agree on the largest budget that fits" (offers: List<(Period, u8)>) {
  var shares = Shares.new(offers.size)
  var free = Integer.from_int(1), whole = Integer.from_int(1)
  for slot, (period, divisor) in offers {
    largest = free.mul_int(period).div_rounded(whole, :floor)?.to_int() else panic("it's a budget")
    if largest < period {
      expect not shares.reserve(slot, Reservation { budget: largest + 1, period })
    }

    if largest == 0 { continue }
    expect shares.reserve(slot, Reservation { budget: largest, period })
    shares.release(slot)

    budget = largest.ceil_div(Int(divisor) + 1)
    expect shares.reserve(slot, Reservation { budget, period })
    free = free.mul_int(period).sub(whole.mul_int(budget))
    whole = whole.mul_int(period)
  }
}
