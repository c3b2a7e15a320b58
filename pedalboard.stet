// Schedules a pedalboard's effects on one simulated processor, earliest deadline first.
//
// Each effect has one job a period, and a constant-bandwidth server that guarantees it a budget. An
// effect that runs over has its server's deadline pushed back, so it can't make the others late.
// What an early finisher leaves of its budget is slack, which is lent out until its period ends.
// Time is counted in whole ticks, of whatever length you like.

pub module

part core/fast_path

import ./core/lineup as lineups { Lineup, Places, first_place, seats }
import ./core/server as servers { Deadline, Reservation, Server }
import ./core/shares { Shares }
import ./core/tournament { Entry, Tournament }

// The end of the clock, and the longest period: 10^18 ticks, which is 31 years of nanoseconds.
pub const max_time = servers.max_time

pub type Time = servers.Time

// The ticks that a job needs. `Int.max_value()` makes a job that never finishes.
pub type Work = Int where it >= 0

// An admitted effect. Its slot is below the board's capacity, so it can index a table of your own.
// Slots are reused, but an Effect never refers to a later one. Use it only with its own board.
pub type Effect { pub readonly slot: Size, serial: Int }

pub Effect is Equal

// One period's work for one effect. Each effect's jobs are numbered from 0, and run in that order.
pub data Job { effect: Effect, number: Int, release: Int, deadline: Int }

// A job had the processor for `ticks` ticks, which is at least one. If there's a lender, they came
// out of its slack and not out of the job's own budget.
pub data Run { job: Job, start: Time, ticks: Time, lender: Effect? }

pub type Event =
  | ran(Run)
  // The effect exhausted its budget, and its server has this new deadline.
  | postponed(Effect, Int)
  | missed(Job)  // The job's deadline has just come, and it's unfinished. It keeps running.
  | finished(Job, Time)

// What has happened to an effect since it was admitted.
pub data Stats {
  released: Int = 0,
  finished: Int = 0,
  missed: Int = 0,
  worst_lateness: Int = 0,  // This is in ticks, and covers the jobs that have finished.
  ticks_run: Int = 0,
  ticks_borrowed: Int = 0,  // This is the part of `ticks_run` that was lent by other effects.
}

// A removed effect's last figures, and when its share and its slot can be given to another.
pub data Departure { stats: Stats, free_at: Int }

pub type Refusal = invalid_reservation | no_free_slot | overcommitted

pub Refusal is Shown {
  fn text(self) -> Text {
    match self {
      :invalid_reservation => "an effect needs 1 <= budget <= period <= {max_time}"
      :no_free_slot => "the board is at its capacity"
      :overcommitted => "the effect's share would overcommit the processor"
    }
  }
}

// A slot is draining while it holds the share of an effect that has been removed.
type Status = vacant | playing | draining

// A slot's row in the board's table. Unfinished jobs are only counted, so a backlog of any length
// takes no room. The figures that would change with every run are worked out when they're read.
type Pedal {
  effect: Effect,
  server: Server,
  period_end: Deadline,
  work_left: Work = 0,  // This is the oldest unfinished job's, or 0 if there isn't one.
  work_taken: u64 = 0,  // This is the total of all the jobs that have been asked about.
  newest: Int = -1,     // The number of the latest job that was released.
  queued: Int = 0,      // How many jobs are behind the oldest unfinished one.
  missed: Int = 0,
  worst_lateness: Int = 0,
  ticks_borrowed: Int = 0,
  status: Status,
}

fn Pedal.vacant() -> Pedal {
  server = Server.new(Reservation { budget: 1, period: 1 }, 0)
  Pedal { effect: Effect { slot: 0, serial: 0 }, server, period_end: 0, status: :vacant }
}

fn Pedal.has_job(self) -> Bool { @work_left > 0 }

fn Pedal.is_postponed(self) -> Bool { @server.deadline > @period_end }

// What's left of a later period's budget isn't slack, since that period's job may need it.
fn Pedal.has_slack(self) -> Bool { not @has_job() and @server.left > 0 and not @is_postponed() }

fn Pedal.is_late(self) -> Bool { @queued > 0 }

// Jobs that can still be on time come first, by their own deadlines and not their servers'. Late
// effects follow, starting with the one that's closest to catching up.
fn Pedal.rank(self) -> Int {
  if @is_late() { servers.last_deadline + @queued } else { @period_end }
}

// Returns the job that was released `age` periods before the newest.
inline fn Pedal.job(self, age: Int) -> Job {
  period = @server.reservation.period
  deadline = @period_end - age * period
  Job { effect: @effect, number: @newest - age, release: deadline - period, deadline }
}

inline fn Pedal.newest_job(self) -> Job { @job(0) }

inline fn Pedal.oldest_job(self) -> Job { @job(@queued) }

fn Pedal.stats(self) -> Stats {
  released = @newest + 1
  Stats {
    released,
    finished: released - @queued - Int(@has_job()),
    missed: @missed,
    worst_lateness: @worst_lateness,
    ticks_run: Int(@work_taken - u64(@work_left)),
    ticks_borrowed: @ticks_borrowed,
  }
}

inline fn Pedal.open_period(edit self, now: Time) {
  @period_end = now + @server.reservation.period
  @newest += 1
}

inline fn Pedal.begin_job(edit self, work: Work) {
  @work_left = work
  @work_taken += u64(work)
}

inline fn Pedal.finish_job(edit self, now: Time, observe: fn(Event)) {
  job = @oldest_job()
  @worst_lateness = max(@worst_lateness, now - job.deadline)
  observe(:finished(job, now))
}

inline fn Pedal.postpone(edit self, observe: fn(Event)) {
  @server.postpone()
  observe(:postponed(@effect, @server.deadline))
}

// Unless a job is under way, asks what the next one needs. One that needs no time finishes at once.
fn Pedal.load_next_job(edit self, now: Time, work_of: fn(Job) -> Work, observe: fn(Event)) {
  while @work_left == 0 and @queued > 0 {
    @queued -= 1
    @begin_job(work_of(@oldest_job()))
    if @work_left == 0 { @finish_job(now, observe) }
  }
}

// The lineup has the timers of the lowest 64 slots, and does their queueing while they're on
// schedule. The tournaments take over for an effect that's late or postponed, and for higher slots.
pub type Board {
  lineup: Lineup,
  pub readonly now: Time,
  idle_until: Time,  // The end of the latest stretch with no job to run and no slack to use up.
  admissions: Int,
  pedals: List<Pedal>,
  shares: Shares,
  timers: Tournament,   // Slots in use, less 64, by when their periods end or they have drained.
  ready: Tournament,    // Servers that have a job or slack, by their own deadlines.
  waiting: Tournament,  // Effects that have a job, by their ranks.
  lends_slack: Bool,
}

// Makes a board with slots for `capacity` effects. No other call allocates. Turn `lends_slack` off
// to see how the same effects would fare without it.
pub fn Board.new(capacity: Size, lends_slack: Bool = true) -> Board {
  Board {
    now: 0,
    lends_slack,
    idle_until: 0,
    admissions: 0,
    pedals: List.filled(capacity, Pedal.vacant()),
    shares: Shares.new(capacity),
    lineup: Lineup.new(),
    timers: Tournament.new(max(capacity - seats, 0)),
    ready: Tournament.new(capacity),
    waiting: Tournament.new(capacity),
  }
}

// Adds an effect that's guaranteed `budget` ticks in every `period`. Its first period starts now.
pub fn Board.admit(edit self, budget: Int, period: Int) -> Effect fails Refusal {
  claim never allocates

  if not 1 <= budget <= period <= max_time { fail :invalid_reservation }
  reservation = Reservation { budget, period }
  slot = @pedals.find_where(each => each.status is :vacant) else fail :no_free_slot
  if not @shares.reserve(slot, reservation) { fail :overcommitted }

  effect = Effect { slot, serial: @admissions }
  @admissions += 1
  server = Server.new(reservation, @now)
  @pedals[slot] = Pedal { effect, server, period_end: @now, status: :playing }
  @set_timer(slot, @now)
  effect
}

// Stops an effect and drops its unfinished jobs and its slack, or returns none if it's gone
// already.
//
// The effect may have had its time early, while others waited. If its share went straight to a new
// effect they would wait twice, so it stays reserved until `free_at`.
pub fn Board.remove(edit self, effect: Effect) -> Departure? {
  claim never allocates

  stats = try @stats(effect)
  free_at = @share_free_at(@pedals[effect.slot].server)
  if effect.slot < seats {
    @lineup.mark(effect.slot, is_ready: false, is_waiting: false)
  }

  @ready.remove(effect.slot)
  @waiting.remove(effect.slot)
  if free_at == @now {
    @vacate(effect.slot)
  } else {
    @pedals[effect.slot].status = :draining
    @set_timer(effect.slot, free_at)
  }

  Departure { stats, free_at }
}

// Returns none if the effect has been removed.
pub fn Board.stats(self, effect: Effect) -> Stats? {
  claim never allocates

  pedal = try @pedals.get(effect.slot)
  if pedal.status is :playing and pedal.effect == effect { pedal.stats() } else { none }
}

// Plays until the clock reads `end`, jumping from each event to the next.
//
// `work_of` is asked once for each job, as soon as it's released and its effect's earlier jobs have
// finished. `observe` is told each event in order of time. Whatever is due at `end` itself is done,
// so those misses are reported and those jobs are released.
pub fn Board.run_until(edit self, end: Time, work_of: fn(Job) -> Work, observe: fn(Event)) {
  require end >= @now

  while not @suits_fast_path(end) {
    timer = @first_timer()
    stop = min(timer.key, end)
    while @now < stop { @dispatch(stop - @now, work_of, observe) }
    if timer.key > end { return }
    @fire_timer(timer.slot, work_of, observe)
  }

  @play_lineup(end, work_of, observe)
}

fn Board.first_timer(self) -> Entry {
  slot = @lineup.first()
  if @timers.first() is some(high) and high.key < @lineup.timer(slot) {
    Entry { key: high.key, slot: seats + high.slot }
  } else {
    Entry { key: @lineup.timer(slot), slot }
  }
}

fn Board.set_timer(edit self, slot: Size, timer: Deadline) {
  if slot < seats { @lineup.set(slot, timer) } else { @timers.set(slot - seats, timer) }
}

// Returns the head of a queue that's split between the lineup and a tournament.
inline fn Board.first_in(self, places: Places, others: Tournament) -> Size? {
  other = others.first()
  if places == 0 { return other?.slot }
  slot = @lineup.first_of(places)
  if other is some(entry) and (Int(entry.key), entry.slot) < (Int(@lineup.timer(slot)), slot) {
    entry.slot
  } else {
    slot
  }
}

// Gives the server with the earliest deadline its turn, for up to `limit` ticks.
simd fn Board.dispatch(edit self, limit: Time, work_of: fn(Job) -> Work, observe: fn(Event)) {
  slot = @first_in(@lineup.ready, @ready) else {
    @now += limit
    @idle_until = @now
    return
  }

  if @pedals[slot].has_job() {
    @run_job(slot, slot, limit, work_of, observe)
  } else {
    @offer_slack(slot, limit, work_of, observe)
  }
}

// Slack stays in its owner's server and keeps its turn, so to everyone else it's as if the owner
// had used its whole budget. That's why lending can't make anyone miss who keeps to a budget.
inline fn Board.offer_slack(
  edit self,
  lender: Size,
  limit: Time,
  work_of: fn(Job) -> Work,
  observe: fn(Event),
) {
  next = @first_in(@lineup.waiting, @waiting)
  if next is some(slot) and not @pedals[slot].is_late() {
    @run_job(slot, lender, limit, work_of, observe)
    return
  }

  // With no borrower, the slack runs out as time passes, since saving it would delay later jobs. A
  // late effect may run meanwhile, but pays for itself, so that a runaway's deadline still recedes.
  start = @now
  ticks = min(@pedals[lender].server.left, limit)
  if next is some(slot) { @run_job(slot, slot, ticks, work_of, observe) } else { @now += ticks }
  @pedals[lender].server.spend(start, @now - start)
  @requeue_if_exhausted(lender, observe)
}

// Runs a slot's oldest job at the payer's expense, until it finishes, the payer's budget is
// exhausted or `limit` ticks have passed.
inline fn Board.run_job(
  edit self,
  slot: Size,
  payer: Size,
  limit: Time,
  work_of: fn(Job) -> Work,
  observe: fn(Event),
) {
  wanted = min(@pedals[slot].work_left, limit)
  edit paying = @pedals[payer]
  ticks = min(wanted, paying.server.left)
  lender = if payer == slot { none } else { some(paying.effect) }
  paying.server.spend(@now, ticks)

  edit pedal = @pedals[slot]
  observe(:ran(Run { job: pedal.oldest_job(), start: @now, ticks, lender }))
  @now += ticks
  pedal.work_left -= ticks
  if payer != slot { pedal.ticks_borrowed += ticks }

  if pedal.work_left == 0 {
    pedal.finish_job(@now, observe)
    pedal.load_next_job(@now, work_of, observe)
    @requeue(slot, observe)
  }

  @requeue_if_exhausted(payer, observe)
}

simd fn Board.fire_timer(edit self, slot: Size, work_of: fn(Job) -> Work, observe: fn(Event)) {
  if @pedals[slot].status is :draining {
    @vacate(slot)
  } else {
    @start_period(slot, work_of, observe)
  }
}

// Reports the job that was due now if it's unfinished, and releases the next one.
inline fn Board.start_period(edit self, slot: Size, work_of: fn(Job) -> Work, observe: fn(Event)) {
  edit pedal = @pedals[slot]
  if pedal.has_job() {
    pedal.missed += 1
    observe(:missed(pedal.newest_job()))
  }

  // A server whose deadline is still to come has already drawn on this period's budget. That's
  // forgiven if the processor has been idle since, because then nobody is still owed that time.
  was_idle = @idle_until > @now - pedal.server.reservation.period
  if pedal.server.deadline <= @now or was_idle { pedal.server.renew(@now) }

  pedal.open_period(@now)
  pedal.queued += 1
  pedal.load_next_job(@now, work_of, observe)
  if slot < seats {
    move = @lineup.plan(pedal.server.reservation.period)
    @lineup.advance(move)
  } else {
    @timers.set(slot - seats, pedal.period_end)
  }

  @requeue(slot, observe)
}

inline fn Board.requeue_if_exhausted(edit self, slot: Size, observe: fn(Event)) {
  if @pedals[slot].server.left == 0 { @requeue(slot, observe) }
}

// Brings the queues up to date after a change to a slot's jobs or budget.
inline fn Board.requeue(edit self, slot: Size, observe: fn(Event)) {
  edit pedal = @pedals[slot]
  if pedal.has_job() and pedal.server.left == 0 { pedal.postpone(observe) }

  is_ready = pedal.has_job() or (@lends_slack and pedal.has_slack())
  job_fits_lineup = slot < seats and not pedal.is_late()
  server_fits_lineup = job_fits_lineup and not pedal.is_postponed()
  if slot < seats {
    @lineup.mark(slot, is_ready and server_fits_lineup, pedal.has_job() and job_fits_lineup)
  }

  if is_ready and not server_fits_lineup {
    @ready.set(slot, pedal.server.deadline)
  } else {
    @ready.remove(slot)
  }

  if pedal.has_job() and not job_fits_lineup {
    @waiting.set(slot, pedal.rank())
  } else {
    @waiting.remove(slot)
  }
}

// A runaway may have spent budgets from far in the future. But a budget that's due after every
// current period never took time that another was owed, so there's no need to wait for it.
fn Board.share_free_at(self, server: Server) -> Int {
  var last_period_end: Int = @now
  for pedal in @pedals {
    if pedal.status is :playing { last_period_end = max(last_period_end, pedal.period_end) }
  }

  server.paid_up_at().clamp(@now, last_period_end)
}

fn Board.vacate(edit self, slot: Size) {
  @pedals[slot].status = :vacant
  @shares.release(slot)
  if slot < seats { @lineup.set(slot, lineups.never_due) } else { @timers.remove(slot - seats) }
}
