// Schedules a pedalboard's effects on one simulated processor, earliest deadline first.
//
// Each effect has one job a period, and a constant-bandwidth server that guarantees it a budget. An
// effect that runs over has its server's deadline pushed back, so it can't make the others late.
// Time is counted in whole ticks, of whatever length you like.

pub module

import ./core/server as servers { Reservation, Server }
import ./core/shares { Shares }
import ./core/tournament { Tournament }

// The end of the clock, and the longest period: 10^18 ticks, which is 31 years of nanoseconds.
pub const max_time = servers.max_time

pub type Time = servers.Time

// The ticks that a job needs. `Int.max_value()` makes a job that never finishes.
pub type Work = Int where it >= 0

// An admitted effect. Its slot is below the board's capacity, so it can index a table of your own.
// Slots are reused, but an Effect never refers to a later one. Use it only with its own board.
pub type Effect { pub readonly slot: Size, serial: Int }

pub Effect is Equal

// One period's work for one effect. Each effect's jobs are numbered from 0, and run in that order.
pub data Job { effect: Effect, number: Int, release: Int, deadline: Int }

// A job had the processor for `ticks` ticks, which is at least one.
pub data Run { job: Job, start: Time, ticks: Time }

pub type Event =
  | ran(Run)
  // The effect exhausted its budget, and its server has this new deadline.
  | postponed(Effect, Int)
  | missed(Job)  // The job's deadline has just come, and it's unfinished. It keeps running.
  | finished(Job, Time)

// What has happened to an effect since it was admitted.
pub data Stats {
  released: Int = 0,
  finished: Int = 0,
  missed: Int = 0,
  worst_lateness: Int = 0,  // This is in ticks, and covers the jobs that have finished.
  ticks_run: Int = 0,
}

// A removed effect's last figures, and when its share and its slot can be given to another.
pub data Departure { stats: Stats, free_at: Int }

pub type Refusal = invalid_reservation | no_free_slot | overcommitted

pub Refusal is Shown {
  fn text(self) -> Text {
    match self {
      :invalid_reservation => "an effect needs 1 <= budget <= period <= {max_time}"
      :no_free_slot => "the board is at its capacity"
      :overcommitted => "the effect's share would overcommit the processor"
    }
  }
}

// An effect's row in the board's table. Its unfinished jobs are the ones numbered from
// `stats.finished` up to `stats.released`, so a backlog of any length takes no room.
type Pedal {
  effect: Effect,
  admitted_at: Time,
  server: Server,
  work_left: Work? = none,  // This is the oldest job's, and is unknown until it gets the processor.
  stats: Stats = Stats {},
}

fn Pedal.has_job(self) -> Bool { @stats.finished < @stats.released }

fn Pedal.period_end(self) -> Int { @admitted_at + @stats.released * @server.reservation.period }

fn Pedal.job(self, number: Int) -> Job {
  period = @server.reservation.period
  release = @admitted_at + number * period
  Job { effect: @effect, number, release, deadline: release + period }
}

fn Pedal.oldest_job(self) -> Job { @job(@stats.finished) }

fn Pedal.finish_job(edit self, now: Time) {
  @stats.worst_lateness = max(@stats.worst_lateness, now - @oldest_job().deadline)
  @stats.finished += 1
  @work_left = none
}

// A slot is draining while it holds the share of an effect that has been removed.
type Slot = vacant | playing(Pedal) | draining

fn Slot.pedal(self) -> edit Pedal {
  if edit self is :playing(pedal) { pedal } else { panic("this slot should have an effect") }
}

pub type Board {
  pub readonly now: Time,
  admissions: Int,
  slots: List<Slot>,
  shares: Shares,
  timers: Tournament,  // Every slot in use, by when its period ends or it has drained.
  ready: Tournament,   // The servers that have a job, by their own deadlines.
}

// Makes a board with slots for `capacity` effects. No other call allocates.
pub fn Board.new(capacity: Size) -> Board {
  Board {
    now: 0,
    admissions: 0,
    slots: List.filled(capacity, Slot.vacant),
    shares: Shares.new(capacity),
    timers: Tournament.new(capacity),
    ready: Tournament.new(capacity),
  }
}

// Adds an effect that's guaranteed `budget` ticks in every `period`. Its first period starts now.
pub fn Board.admit(edit self, budget: Int, period: Int) -> Effect fails Refusal {
  if not 1 <= budget <= period <= max_time { fail :invalid_reservation }
  reservation = Reservation { budget, period }
  slot = @slots.find_where(each => each is :vacant) else fail :no_free_slot
  if not @shares.reserve(slot, reservation) { fail :overcommitted }

  effect = Effect { slot, serial: @admissions }
  @admissions += 1
  server = Server.new(reservation, @now)
  @slots[slot] = :playing(Pedal { effect, admitted_at: @now, server })
  @timers.set(slot, @now)
  effect
}

// Stops an effect and drops its unfinished jobs, or returns none if it was already removed.
//
// The effect may have had its time early, while others waited. If its share went straight to a new
// effect they would wait twice, so it stays reserved until `free_at`.
pub fn Board.remove(edit self, effect: Effect) -> Departure? {
  stats = try @stats(effect)
  free_at = @share_free_at(@slots[effect.slot].pedal().server)
  @ready.remove(effect.slot)
  if free_at == @now {
    @vacate(effect.slot)
  } else {
    @slots[effect.slot] = :draining
    @timers.set(effect.slot, free_at)
  }

  Departure { stats, free_at }
}

// Returns none if the effect has been removed.
pub fn Board.stats(self, effect: Effect) -> Stats? {
  if @slots.get(effect.slot) is some(:playing(pedal)) and pedal.effect == effect {
    pedal.stats
  } else {
    none
  }
}

// Plays until the clock reads `end`, jumping from each event to the next.
//
// `work_of` is asked once for each job, when it first gets the processor. `observe` is told each
// event in order of time, including the deadlines that are missed at `end` itself.
pub fn Board.run_until(edit self, end: Time, work_of: fn(Job) -> Work, observe: fn(Event)) {
  require end >= @now

  loop {
    var next_event = end
    if @timers.first() is some(timer) {
      if timer.key == @now {
        if @slots[timer.slot] is :draining {
          @vacate(timer.slot)
        } else {
          @start_period(timer.slot, observe)
        }

        continue
      }

      next_event = min(timer.key, end)
    }

    if @now == end { return }
    if @ready.first() is some(earliest) {
      @run_job(earliest.slot, next_event - @now, work_of, observe)
    } else {
      @now = next_event
    }
  }
}

// Reports the job that was due now if it's unfinished, and releases the next one.
fn Board.start_period(edit self, slot: Size, observe: fn(Event)) {
  edit pedal = @slots[slot].pedal()
  if pedal.has_job() {
    pedal.stats.missed += 1
    observe(:missed(pedal.job(pedal.stats.released - 1)))
  }

  // A server whose deadline is still to come has already drawn on this period's budget.
  if pedal.server.deadline <= @now { pedal.server.renew(@now) }
  pedal.stats.released += 1
  @timers.set(slot, pedal.period_end())
  @requeue(slot, observe)
}

// Runs a slot's oldest job until it finishes, the budget is exhausted or `limit` ticks have passed.
fn Board.run_job(edit self, slot: Size, limit: Time, work_of: fn(Job) -> Work, observe: fn(Event)) {
  edit pedal = @slots[slot].pedal()
  job = pedal.oldest_job()
  work = pedal.work_left else work_of(job)
  ticks = min(work, min(pedal.server.left, limit))
  pedal.server.spend(@now, ticks)
  pedal.stats.ticks_run += ticks
  if ticks > 0 { observe(:ran(Run { job, start: @now, ticks })) }
  @now += ticks

  if ticks < work {
    pedal.work_left = work - ticks
  } else {
    pedal.finish_job(@now)
    observe(:finished(job, @now))
  }

  if ticks == work or pedal.server.left == 0 { @requeue(slot, observe) }
}

// Brings the queues up to date after a change to a slot's jobs or budget.
fn Board.requeue(edit self, slot: Size, observe: fn(Event)) {
  edit pedal = @slots[slot].pedal()
  if pedal.has_job() and pedal.server.left == 0 {
    pedal.server.postpone()
    observe(:postponed(pedal.effect, pedal.server.deadline))
  }

  if pedal.has_job() { @ready.set(slot, pedal.server.deadline) } else { @ready.remove(slot) }
}

// A runaway may have spent budgets from far in the future. But a budget that's due after every
// current period only ran when nobody was owed time, so there's no need to wait for it.
fn Board.share_free_at(self, server: Server) -> Int {
  var last_period_end: Int = @now
  for slot in @slots {
    if slot is :playing(pedal) { last_period_end = max(last_period_end, pedal.period_end()) }
  }

  server.paid_up_at().clamp(@now, last_period_end)
}

fn Board.vacate(edit self, slot: Size) {
  @slots[slot] = :vacant
  @shares.release(slot)
  @timers.remove(slot)
}
