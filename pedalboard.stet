// Schedules a pedalboard's effects on one simulated processor, earliest deadline first.
//
// Each effect has one job a period, and a constant-bandwidth server that guarantees it a budget. An
// effect that runs over has its server's deadline pushed back, so it can't make the others late.
// What an early finisher leaves of its budget is slack, which is lent out until its period ends.
// A live effect drops a job that's late, where an ordinary one plays it and falls behind. Time is
// counted in whole ticks, of whatever length you like.

pub module

part core/fast_path, core/journal, core/knob, core/pedal, core/scheduler
part core/proofs/chances, core/proofs/fast_path, core/proofs/journal, core/proofs/knob
part core/proofs/leads, core/proofs/leaving, core/proofs/pedal, core/proofs/progress
part core/proofs/queues, core/proofs/safety, core/proofs/steps, core/proofs/tenants
part core/proofs/terms

import ./cover { Cover }
import ./lineup as lineups { Lineup, Places, first_place, seats }
import ./roster { Roster }
import ./server as servers { Deadline, Reservation, Server }
import ./shares { Shares, share_of, tick_share, whole_processor }
import ./tournament { Entry, Tournament, absent }

// The end of the clock, and the longest period: 10^18 ticks, which is 31 years of nanoseconds.
pub const max_time = servers.max_time

pub type Time = servers.Time

// The ticks that a job needs. `Int.max_value()` makes a job that never finishes.
pub type Work = Int where it >= 0

// An admitted effect. Its slot is below the board's capacity, so it can index a table of your own.
// Slots are reused, but an Effect never refers to a later one. Use it only with its own board,
// since another may take it for one of its own effects.
pub type Effect { pub readonly slot: Size, serial: Int }

pub Effect is Equal

// One period's work for one effect. Each effect's jobs are numbered from 0, and run in that order.
pub data Job { effect: Effect, number: Int, release: Int, deadline: Int }

// A job had the processor for `ticks` ticks, which is at least one. If there's a lender, they came
// out of its slack and not out of the job's own budget. A free run has no lender, and came out of
// nobody's budget.
pub data Run { job: Job, start: Time, ticks: Time, lender: Effect?, is_free: Bool = false }

pub type Event =
  | ran(Run)
  // The effect exhausted its budget, and its server has this new deadline. If it's live, it's
  // spent: it can't touch the new budget before its next period, but may borrow or run free.
  | postponed(Effect, Int)
  // The job's deadline has just come, and it's unfinished. It keeps running, unless it's live.
  | missed(Job)
  | dropped(Job, Work)  // The live job that has just missed still lacked this many ticks.
  | finished(Job, Time)

// What has happened to an effect since it was admitted.
pub data Stats {
  released: Int = 0,
  finished: Int = 0,
  missed: Int = 0,
  dropped: Int = 0,         // These jobs count as missed too, and not as finished.
  worst_lateness: Int = 0,  // This is in ticks, and covers the jobs that have finished.
  ticks_run: Int = 0,
  ticks_borrowed: Int = 0,  // This is the part of `ticks_run` that was lent by other effects.
  ticks_wasted: Int = 0,    // This is the part of `ticks_run` that went to jobs that were dropped.
  ticks_free: Int = 0,      // This is the part of `ticks_run` that came out of nobody's budget.
}

// A removed effect's last figures, and when its share and its slot can be given to another. If a
// period runs past the end of the clock, `free_at` may be past it too, where `run_until` can't go.
pub data Departure { stats: Stats, free_at: Int }

pub type Refusal = invalid_reservation | no_free_slot | overcommitted

pub Refusal is Shown {
  fn text(self) -> Text {
    match self {
      :invalid_reservation => "an effect needs 1 <= budget <= period <= {max_time}"
      :no_free_slot => "the board is at its capacity"
      :overcommitted => "the effect's share would overcommit the processor"
    }
  }
}

pub type BudgetRefusal = removed | invalid_budget | overcommitted

pub BudgetRefusal is Shown {
  fn text(self) -> Text {
    match self {
      :removed => "the effect has been removed"
      :invalid_budget => "a budget has to be from 1 to the effect's period"
      :overcommitted => "the raise would overcommit the processor"
    }
  }
}

// The scheduler is a type of its own, since its helpers run while a board's claims don't yet hold.
pub type Board { scheduler: Scheduler, pub readonly now: Time }
  claim @now == @scheduler.now
  // An effect that has never asked for more than its budget has never missed a deadline.
  claim every pedal in @scheduler.pedals {
    if pedal.status is :playing and not pedal.has_ever_overrun {
      pedal.missed == 0 and not pedal.is_late() and @now <= pedal.period_end
    }
  }
  // A live effect has no backlog and no debt, and its budget covers any job that fits.
  claim every pedal in @scheduler.pedals {
    if pedal.status is :playing and pedal.is_live { pedal.lives_within_its_period() }
  }
  // A job isn't finished until it has had every tick that it asked for, and it gets no more.
  claim every pedal in @scheduler.pedals {
    if pedal.status is :playing { pedal.work_left == pedal.ticks_owed }
  }
  // Every job that has been released has begun, or is still queued.
  claim every pedal in @scheduler.pedals {
    if pedal.status is :playing { pedal.jobs_begun + pedal.queued == pedal.newest + 1 }
  }
  // An effect holds the share of its budget or of its next one, whichever is larger. It only holds
  // more if it's ordinary and has run over.
  claim every pedal in @scheduler.pedals {
    if pedal.status is :playing { pedal.has_sound_cover() }
  }
  // The timers, queues and shares agree with the table of effects, and no timer is overdue.
  claim @scheduler.is_consistent(@now)
  // The effects that are playing or draining never hold more than the processor.
  claim reserved(@scheduler.pedals) <= whole_processor()
  // Every server can still have the rest of its budget before its deadline, whatever comes next.
  claim @scheduler.is_schedulable(@now)
  // Every tick so far has been used by the rules in core/journal.stet.
  claim @scheduler.journal.accounts_for(@scheduler.pedals, @now)
  // Whether it lends is settled when it's made.
  claim every method { @scheduler.lends_slack == old @scheduler.lends_slack }

spec fn Board.pedals(self) -> [Pedal] { @scheduler.pedals }

spec fn Board.is_playing(self, effect: Effect) -> Bool {
  @pedals().get(effect.slot) is some(pedal) and pedal.status is :playing and pedal.effect == effect
}

// Makes a board with slots for `capacity` effects. No other call allocates. Turn `lends_slack` off
// to see how the same effects would fare without it.
pub fn Board.new(capacity: Size, lends_slack: Bool = true) -> Board {
  claim result.now == 0 and result.pedals().size == capacity
  claim result.scheduler.lends_slack == lends_slack
  claim every pedal in result.pedals() { pedal.status is :vacant }

  scheduler = Scheduler.new(capacity, lends_slack)
  Board { scheduler, now: 0 }
}

// Adds an effect that's guaranteed `budget` ticks in every `period`. Its first period starts now.
//
// If it's live, a job that's unfinished at its deadline is dropped, and it never draws on a later
// period's budget. So each of its jobs that fits the budget is on time, whatever came before.
pub fn Board.admit(edit self, budget: Int, period: Int, is_live: Bool = false) -> Effect
    fails Refusal {
  spec was = (old self).pedals()

  claim never allocates
  claim never panics except [out_of_serials]
  claim terminates

  // It's refused only for one of these reasons.
  claim if not 1 <= budget <= period <= max_time {
    fails :invalid_reservation
  } else if not was.any(pedal => pedal.status is :vacant) {
    fails :no_free_slot
  } else if reserved(was) + share_of(Reservation { budget, period }) > whole_processor() {
    fails :overcommitted
  } else {
    succeeds
  }

  // It gets what it asked for, in a slot that was free, and no other effect is touched.
  claim if succeeds {
    @is_playing(result)
      and differs_only_at(@pedals(), was, result.slot, result.slot)
      and was[result.slot].status is :vacant
      and not @pedals()[result.slot].has_ever_overrun
      and @pedals()[result.slot].server.reservation == Reservation { budget, period }
      and @pedals()[result.slot].next_budget == budget
      and @pedals()[result.slot].is_live == is_live
  } else {
    identical(@pedals(), was)
  }

  effect = @scheduler.admit(budget, period, is_live)
  proof totals_match(@scheduler.shares, @scheduler.pedals)
  effect
}

// Gives an effect a new budget from the release of its next job, in place of any change that hasn't
// applied yet. The period under way goes on with the old one.
//
// A raise takes its extra share now. The share that a cut gives up is free at that release, unless
// the effect is in debt then and needs it for a while longer, to pay back the time that it has had.
pub fn Board.set_budget(edit self, effect: Effect, budget: Int) fails BudgetRefusal {
  spec was = (old self).pedals()
  spec slot = effect.slot

  claim never allocates
  claim never panics
  claim terminates

  // It's refused only for one of these reasons.
  claim if not (old self).is_playing(effect) {
    fails :removed
  } else if not 1 <= budget <= was[slot].server.reservation.period {
    fails :invalid_budget
  } else if reserved(was) - was[slot].share() + was[slot].share_for(budget) > whole_processor() {
    fails :overcommitted
  } else {
    succeeds
  }

  // A cut is always accepted, and so is the budget that it has.
  claim if (old self).is_playing(effect) and 1 <= budget <= was[slot].server.reservation.budget {
    succeeds
  }

  // It keeps its jobs, their times and its figures, and no other effect is touched.
  claim if succeeds {
    differs_only_at(@pedals(), was, slot, slot)
      and @pedals()[slot].has_next_budget_set(was[slot], budget)
  } else {
    identical(@pedals(), was)
  }

  @scheduler.set_budget(effect, budget)
  proof totals_match(@scheduler.shares, @scheduler.pedals)
}

// Stops an effect and abandons its unfinished jobs and its slack, or returns none if it's gone
// already.
//
// The effect may have had its time early, while others waited. If its share went straight to a new
// effect they would wait twice, so it stays reserved until `free_at`. If its debt has been
// forgiven, that's no later than the end of its current period.
pub fn Board.remove(edit self, effect: Effect) -> Departure? {
  spec was = (old self).pedals()

  claim never allocates
  claim never panics
  claim terminates
  claim (result is not none) == (old self).is_playing(effect)

  // Its whole share is held until `free_at`, and no other effect is touched.
  claim differs_only_at(@pedals(), was, effect.slot, effect.slot)
  claim if result is some(departure) {
    @pedals()[effect.slot].drains(was[effect.slot], @now, departure.free_at)
  } else {
    identical(@pedals(), was)
  }

  // It's held just until it has paid for its time, or every period under way has ended, or its own
  // has if its debt was forgiven.
  claim if result is some(departure) {
    (old @scheduler).is_settled(effect.slot, departure.free_at)
      and (departure.free_at == @now
        or not (old @scheduler).is_settled(effect.slot, departure.free_at - 1))
  }

  // It's only held beyond its own period for a debt that it would have had to pay if it had stayed.
  claim if result is some(departure) and departure.free_at > was[effect.slot].period_end {
    was[effect.slot].spec_is_in_debt(old @scheduler.idle_until)
  }

  departure = @scheduler.remove(effect)
  proof totals_match(@scheduler.shares, @scheduler.pedals)
  departure
}

// Returns none if the effect has been removed.
pub fn Board.stats(self, effect: Effect) -> Stats? {
  claim never allocates
  claim never panics
  claim terminates
  claim (result is not none) == @is_playing(effect)
  claim if result is some(stats) { stats.missed == 0 or @pedals()[effect.slot].has_ever_overrun }

  @scheduler.stats(effect)
}

// Plays until the clock reads `end`, jumping from each event to the next.
//
// `work_of` is asked once for each job, as soon as it's released and its effect's earlier jobs have
// finished or been dropped. `observe` is told each event in order of time. Whatever is due at `end`
// itself is done, so those misses are reported and those jobs are released.
pub fn Board.run_until(edit self, end: Time, work_of: fn(Job) -> Work, observe: fn(Event)) {
  require end >= @now
  claim @now == end

  // Every period that was due has started, a new budget applies from the next release, and a share
  // is freed at its `free_at` and no sooner.
  claim nothing_is_due_before(@pedals(), end + 1)
  claim has_tenants_of(@pedals(), (old self).pedals(), end)

  @scheduler.run_until(end, work_of, observe)
  @now = @scheduler.now
}
