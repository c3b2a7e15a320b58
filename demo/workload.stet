// Made-up effects, for the demo and the benchmarks.

import pedalboard { Effect }
import random { Rng }

// A job needs from `low` to `high` percent of its effect's budget, except that `spikes` percent of
// jobs need up to `peak` percent.
pub table Habit | low: Int | high: Int | spikes: Int | peak: Int {
  steady        | 100      | 100       | 0           | 100
  light         | 50       | 100       | 0           | 100
  spiky         | 70       | 100       | 10          | 250
  runaway       | 1000     | 2000      | 0           | 2000
}

pub fn Habit.stays_in_budget(self) -> Bool { @peak <= 100 }

// Makes up the ticks that one job needs.
pub fn Habit.work(self, budget: Int, edit rng: Rng) -> Int {
  is_spike = @spikes > 0 and rng.below(100) < @spikes
  percent = if is_spike { rng.between(@high, @peak) } else { rng.between(@low, @high) }
  budget * percent / 100
}

// An effect on a benchmark's board.
pub data Plugged { effect: Effect, habit: Habit, budget: Int }

// Slot 0 has a runaway, and the other slots go round the benchmark's own pattern of habits.
pub fn habit_for(slot: Int, pattern: [Habit]) -> Habit {
  if slot == 0 { :runaway } else { pattern[slot % pattern.size] }
}
