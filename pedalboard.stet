// Schedules a pedalboard's effects on one simulated processor, earliest deadline first.
//
// Each effect has one job a period, and a constant-bandwidth server that guarantees it a budget. An
// effect that runs over has its server's deadline pushed back, so it can't make the others late.
// Time is counted in whole ticks, of whatever length you like.

pub module

import ./core/server as servers { Reservation, Server }
import ./core/shares { Shares }
import ./core/tournament { Tournament }

// The end of the clock, and the longest period: 10^18 ticks, which is 31 years of nanoseconds.
pub const max_time = servers.max_time

pub type Time = servers.Time

// The ticks that a job needs. `Int.max_value()` makes a job that never finishes.
pub type Work = Int where it >= 0

// An admitted effect. Its slot is below the board's capacity, so it can index a table of your own.
// Use it only with the board that it came from.
pub type Effect { pub readonly slot: Size }

pub Effect is Equal

// One period's work for one effect. Each effect's jobs are numbered from 0, and run in that order.
pub data Job { effect: Effect, number: Int, release: Int, deadline: Int }

// A job had the processor for `ticks` ticks, which is at least one.
pub data Run { job: Job, start: Time, ticks: Time }

pub type Event =
  | ran(Run)
  // The effect exhausted its budget, and its server has this new deadline.
  | postponed(Effect, Int)
  | missed(Job)  // The job's deadline has just come, and it's unfinished. It keeps running.
  | finished(Job, Time)

// What has happened to an effect since it was admitted.
pub data Stats {
  released: Int = 0,
  finished: Int = 0,
  missed: Int = 0,
  worst_lateness: Int = 0,  // This is in ticks, and covers the jobs that have finished.
  ticks_run: Int = 0,
}

pub type Refusal = invalid_reservation | no_free_slot | overcommitted

pub Refusal is Shown {
  fn text(self) -> Text {
    match self {
      :invalid_reservation => "an effect needs 1 <= budget <= period <= {max_time}"
      :no_free_slot => "the board is at its capacity"
      :overcommitted => "the effect's share would overcommit the processor"
    }
  }
}

// An effect's row in the board's table. Its unfinished jobs are the ones numbered from
// `stats.finished` up to `stats.released`, so a backlog of any length takes no room.
type Pedal {
  effect: Effect,
  admitted_at: Time,
  server: Server,
  work_left: Work? = none,  // This is the oldest job's, and is unknown until it gets the processor.
  stats: Stats = Stats {},
}

fn Pedal.has_job(self) -> Bool { @stats.finished < @stats.released }

fn Pedal.period_end(self) -> Int { @admitted_at + @stats.released * @server.reservation.period }

fn Pedal.job(self, number: Int) -> Job {
  period = @server.reservation.period
  release = @admitted_at + number * period
  Job { effect: @effect, number, release, deadline: release + period }
}

fn Pedal.oldest_job(self) -> Job { @job(@stats.finished) }

fn Pedal.finish_job(edit self, now: Time) {
  @stats.worst_lateness = max(@stats.worst_lateness, now - @oldest_job().deadline)
  @stats.finished += 1
  @work_left = none
}

pub type Board {
  pub readonly now: Time,
  pedals: List<Pedal?>,
  shares: Shares,
  timers: Tournament,  // Every slot in use, by the end of its period.
  ready: Tournament,   // The servers that have a job, by their own deadlines.
}

// Makes a board with slots for `capacity` effects. No other call allocates.
pub fn Board.new(capacity: Size) -> Board {
  Board {
    now: 0,
    pedals: List<Pedal?>.filled(capacity, none),
    shares: Shares.new(capacity),
    timers: Tournament.new(capacity),
    ready: Tournament.new(capacity),
  }
}

// Adds an effect that's guaranteed `budget` ticks in every `period`. Its first period starts now.
pub fn Board.admit(edit self, budget: Int, period: Int) -> Effect fails Refusal {
  if not 1 <= budget <= period <= max_time { fail :invalid_reservation }
  reservation = Reservation { budget, period }
  slot = @pedals.find_where(pedal => pedal is none) else fail :no_free_slot
  if not @shares.reserve(slot, reservation) { fail :overcommitted }

  effect = Effect { slot }
  @pedals[slot] = Pedal { effect, admitted_at: @now, server: Server.new(reservation, @now) }
  @timers.set(slot, @now)
  effect
}

pub fn Board.stats(self, effect: Effect) -> Stats? { @pedals[effect.slot]?.stats }

// Plays until the clock reads `end`, jumping from each event to the next.
//
// `work_of` is asked once for each job, when it first gets the processor. `observe` is told each
// event in order of time, including the deadlines that are missed at `end` itself.
pub fn Board.run_until(edit self, end: Time, work_of: fn(Job) -> Work, observe: fn(Event)) {
  require end >= @now

  loop {
    var next_event = end
    if @timers.first() is some(timer) {
      if timer.key == @now {
        @start_period(timer.slot, observe)
        continue
      }

      next_event = min(timer.key, end)
    }

    if @now == end { return }
    if @ready.first() is some(earliest) {
      @run_job(earliest.slot, next_event - @now, work_of, observe)
    } else {
      @now = next_event
    }
  }
}

// Reports the job that was due now if it's unfinished, and releases the next one.
fn Board.start_period(edit self, slot: Size, observe: fn(Event)) {
  edit pedal = pedal_in(edit @pedals, slot)
  if pedal.has_job() {
    pedal.stats.missed += 1
    observe(:missed(pedal.job(pedal.stats.released - 1)))
  }

  // A server whose deadline is still to come has already drawn on this period's budget.
  if pedal.server.deadline <= @now { pedal.server.renew(@now) }
  pedal.stats.released += 1
  @timers.set(slot, pedal.period_end())
  @requeue(slot, observe)
}

// Runs a slot's oldest job until it finishes, the budget is exhausted or `limit` ticks have passed.
fn Board.run_job(edit self, slot: Size, limit: Time, work_of: fn(Job) -> Work, observe: fn(Event)) {
  edit pedal = pedal_in(edit @pedals, slot)
  job = pedal.oldest_job()
  work = pedal.work_left else work_of(job)
  ticks = min(work, min(pedal.server.left, limit))
  pedal.server.spend(@now, ticks)
  pedal.stats.ticks_run += ticks
  if ticks > 0 { observe(:ran(Run { job, start: @now, ticks })) }
  @now += ticks

  if ticks < work {
    pedal.work_left = work - ticks
  } else {
    pedal.finish_job(@now)
    observe(:finished(job, @now))
  }

  if ticks == work or pedal.server.left == 0 { @requeue(slot, observe) }
}

// Brings the queues up to date after a change to a slot's jobs or budget.
fn Board.requeue(edit self, slot: Size, observe: fn(Event)) {
  edit pedal = pedal_in(edit @pedals, slot)
  if pedal.has_job() and pedal.server.left == 0 {
    pedal.server.postpone()
    observe(:postponed(pedal.effect, pedal.server.deadline))
  }

  if pedal.has_job() { @ready.set(slot, pedal.server.deadline) } else { @ready.remove(slot) }
}

fn pedal_in(pedals: [Pedal?], slot: Size) -> edit Pedal {
  pedals[slot] else panic("only a slot that's in use is ever queued")
}
