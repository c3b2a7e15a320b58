// Times a twenty-minute set, played 10 ms at a time on a board whose 48 effects reserve nearly all
// of the processor. Once a second, one effect is swapped for another. A tick is a nanosecond. It
// exits with 1 if an effect that kept to its budget missed a deadline.

import pedalboard { Board, Event }
import random { Rng }
import ./workload { Habit, Plugged, habit_for }

const effect_count = 48
const second = 1_000_000_000
const step = second / 100
const set_length = 20 * 60 * second
const sample_rate = 48_000

// They come in twos, so that each habit is played with both kinds of period.
const habits = [Habit.light, :light, :light, :light, :steady, :steady, :spiky, :spiky]

type Tally { runs: Int = 0, postponed: Int = 0, missed: Int = 0, finished: Int = 0 }

fn Tally.count(edit self, event: Event) {
  match event {
    :ran(_) => @runs += 1
    :postponed(_, _) => @postponed += 1
    :missed(_) => @missed += 1
    :dropped(_, _) => panic("no effect in the set is live")
    :finished(_, _) => @finished += 1
  }
}

// The board is kept full, so a new effect gets the slot of the one that it replaces.
type Show { board: Board, rng: Rng, pedals: List<Plugged> = [], tally: Tally = Tally {} }

// Half of the effects work in blocks of 32, 64, 128 or 256 samples.
fn period_for(slot: Int, edit rng: Rng) -> Int {
  if slot % 2 == 0 { return rng.between(500_000, 6_000_000) }
  (32 << rng.below(4)) * second / sample_rate
}

fn Show.plug_in(edit self, slot: Int) -> Plugged {
  period = period_for(slot, edit @rng)
  budget = period / effect_count
  Plugged { effect: @board.admit(budget, period), habit: habit_for(slot, habits), budget }
}

fn Show.play_until(edit self, end: Int) {
  while @board.now < end {
    @board.run_until(
      min(@board.now + step, end),
      job => {
        pedal = @pedals[job.effect.slot]
        pedal.habit.work(pedal.budget, edit @rng)
      },
      event => @tally.count(event),
    )
  }
}

fn Show.swap_one(edit self) {
  slot = @rng.below(effect_count)
  departure = @board.remove(@pedals[slot].effect) else panic("it was plugged in")
  @play_until(departure.free_at)
  @pedals[slot] = @plug_in(slot)
}

fn Show.has_broken_guarantee(self) -> Bool {
  @pedals.any(pedal => {
    stats = @board.stats(pedal.effect) else panic("it was plugged in")
    pedal.habit.stays_in_budget() and stats.missed > 0
  })
}

fn main() -> u8 {
  start = Clock.monotonic()
  var show = Show { board: Board.new(effect_count), rng: random.new(1) }
  for slot in 0..effect_count { show.pedals.push(show.plug_in(slot)) }

  for time in second..=set_length by second {
    show.play_until(time)
    if show.has_broken_guarantee() { return 1 }
    if time < set_length { show.swap_one() }
  }

  Tally { runs, postponed, missed, finished } = show.tally
  Console.print("{finished.with_commas()} jobs finished in {runs.with_commas()} runs")
  Console.print("{postponed.with_commas()} postponements and {missed.with_commas()} misses")
  Log.line("played in {(Clock.monotonic() - start).ms()} ms")
  0
}
