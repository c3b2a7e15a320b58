// Schedules a pedalboard's effects on one simulated processor, earliest deadline first.
//
// Each effect has one job a period, and a constant-bandwidth server that guarantees it a budget. An
// effect that runs over has its server's deadline pushed back, so it can't make the others late.
// What an early finisher leaves of its budget is slack, which is lent out until its period ends.
// Time is counted in whole ticks, of whatever length you like.

pub module

part core/fast_path, core/pedal, core/scheduler
part core/proofs/fast_path, core/proofs/queues

import ./core/lineup as lineups { Lineup, Places, first_place, seats }
import ./core/server as servers { Deadline, Reservation, Server }
import ./core/shares { Shares }
import ./core/tournament { Entry, Tournament, absent }

// The end of the clock, and the longest period: 10^18 ticks, which is 31 years of nanoseconds.
pub const max_time = servers.max_time

pub type Time = servers.Time

// The ticks that a job needs. `Int.max_value()` makes a job that never finishes.
pub type Work = Int where it >= 0

// An admitted effect. Its slot is below the board's capacity, so it can index a table of your own.
// Slots are reused, but an Effect never refers to a later one. Use it only with its own board.
pub type Effect { pub readonly slot: Size, serial: Int }

pub Effect is Equal

// One period's work for one effect. Each effect's jobs are numbered from 0, and run in that order.
pub data Job { effect: Effect, number: Int, release: Int, deadline: Int }

// A job had the processor for `ticks` ticks, which is at least one. If there's a lender, they came
// out of its slack and not out of the job's own budget.
pub data Run { job: Job, start: Time, ticks: Time, lender: Effect? }

pub type Event =
  | ran(Run)
  // The effect exhausted its budget, and its server has this new deadline.
  | postponed(Effect, Int)
  | missed(Job)  // The job's deadline has just come, and it's unfinished. It keeps running.
  | finished(Job, Time)

// What has happened to an effect since it was admitted.
pub data Stats {
  released: Int = 0,
  finished: Int = 0,
  missed: Int = 0,
  worst_lateness: Int = 0,  // This is in ticks, and covers the jobs that have finished.
  ticks_run: Int = 0,
  ticks_borrowed: Int = 0,  // This is the part of `ticks_run` that was lent by other effects.
}

// A removed effect's last figures, and when its share and its slot can be given to another.
pub data Departure { stats: Stats, free_at: Int }

pub type Refusal = invalid_reservation | no_free_slot | overcommitted

pub Refusal is Shown {
  fn text(self) -> Text {
    match self {
      :invalid_reservation => "an effect needs 1 <= budget <= period <= {max_time}"
      :no_free_slot => "the board is at its capacity"
      :overcommitted => "the effect's share would overcommit the processor"
    }
  }
}

// The scheduler is a type of its own, since its helpers run while a board's claims don't yet hold.
pub type Board { scheduler: Scheduler, pub readonly now: Time }
  claim @now == @scheduler.now
  // The timers and the queues agree with the table of effects, and no timer is overdue.
  claim @scheduler.is_consistent(@now)

// Makes a board with slots for `capacity` effects. No other call allocates. Turn `lends_slack` off
// to see how the same effects would fare without it.
pub fn Board.new(capacity: Size, lends_slack: Bool = true) -> Board {
  Board { scheduler: Scheduler.new(capacity, lends_slack), now: 0 }
}

// Adds an effect that's guaranteed `budget` ticks in every `period`. Its first period starts now.
pub fn Board.admit(edit self, budget: Int, period: Int) -> Effect fails Refusal {
  claim never allocates

  @scheduler.admit(budget, period)
}

// Stops an effect and drops its unfinished jobs and its slack, or returns none if it's gone
// already.
//
// The effect may have had its time early, while others waited. If its share went straight to a new
// effect they would wait twice, so it stays reserved until `free_at`.
pub fn Board.remove(edit self, effect: Effect) -> Departure? {
  claim never allocates

  @scheduler.remove(effect)
}

// Returns none if the effect has been removed.
pub fn Board.stats(self, effect: Effect) -> Stats? {
  claim never allocates

  @scheduler.stats(effect)
}

// Plays until the clock reads `end`, jumping from each event to the next.
//
// `work_of` is asked once for each job, as soon as it's released and its effect's earlier jobs have
// finished. `observe` is told each event in order of time. Whatever is due at `end` itself is done,
// so those misses are reported and those jobs are released.
pub fn Board.run_until(edit self, end: Time, work_of: fn(Job) -> Work, observe: fn(Event)) {
  require end >= @now
  claim @now == end

  @scheduler.run_until(end, work_of, observe)
  @now = @scheduler.now
}
