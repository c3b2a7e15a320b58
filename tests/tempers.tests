// The ways in which the random tests make up a job's work. Each test lists the ones that it plays.

import random { Rng }

pub table Temper | can_overrun: Bool {
  exact          | false
  light          | false
  busy           | false
  spiky          | true
  very_spiky     | true
  lumpy          | true
  erratic        | true
  runaway        | true
  wild_runaway   | true
  stuck          | true
}

pub fn Temper.work(self, budget: Int, edit rng: Rng) -> Int {
  match self {
    :exact => budget
    :light => rng.between(0, budget)
    :busy => rng.between(budget / 2, budget)
    :spiky => rng.between(budget / 2, if rng.chance(0.1) { budget * 5 / 2 } else { budget })
    :very_spiky => rng.between(budget / 2, if rng.chance(0.1) { 3 * budget } else { budget })
    :lumpy => budget * rng.below(3)
    :erratic => rng.between(0, if rng.chance(0.3) { 4 * budget } else { budget })
    :runaway => 5 * budget
    :wild_runaway => 8 * budget
    :stuck => Int.max_value()
  }
}

test "only the tempers that are meant to run over do so" {
  temper = each(Temper.all)
  var rng = random.new(1)
  works = List.filled_by(500, _ => temper.work(200, edit rng))
  expect works.any(work => work > 200) == temper.can_overrun
}
