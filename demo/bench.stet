// Times ten minutes of a board whose 48 effects reserve nearly all of the processor. A tick is a
// nanosecond. It exits with 1 if an effect that kept to its budget missed a deadline.

import pedalboard { Board }
import random
import ./workload { Habit, Plugged, habit_for }

const effect_count = 48
const ticks_to_play = 600_000_000_000
const habits = [Habit.steady, :light, :light, :spiky]

fn main() -> u8 {
  var board = Board.new(effect_count), rng = random.new(1), pedals = List<Plugged>()
  for slot in 0..effect_count {
    period = rng.between(500_000, 6_000_000)
    budget = period / effect_count
    habit = habit_for(slot, habits)
    pedals.push(Plugged { effect: board.admit(budget, period), habit, budget })
  }

  start = Clock.monotonic()
  board.run_until(
    ticks_to_play,
    job => {
      pedal = pedals[job.effect.slot]
      pedal.habit.work(pedal.budget, edit rng)
    },
    _ => {},
  )
  elapsed = Clock.monotonic() - start

  var total = 0, is_guarantee_broken = false
  for habit in Habit.all {
    stats =
      pedals.filter(pedal => pedal.habit == habit).filter_map(pedal => board.stats(pedal.effect))
    finished = stats.sum(each => each.finished)
    missed = stats.sum(each => each.missed)
    Console.print(
      "{stats.size} {habit.name}: {finished.with_commas()} jobs finished, {missed.with_commas()} missed"
    )
    total += finished
    if habit.stays_in_budget() and missed > 0 { is_guarantee_broken = true }
  }

  Console.print("{total.with_commas()} jobs in {elapsed.ms()} ms")
  if is_guarantee_broken { 1 } else { 0 }
}
