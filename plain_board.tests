// The plain board that the real one was tuned from. pedalboard.tests compares the two.
//
// It has the real board's calls, which are documented in pedalboard.stet. It has no lineup and no
// fast path, and keeps its jobs, figures and old budgets in the most obvious way. Don't share any
// more code with core/, however alike they look, since one slip would then change both.

import ./pedalboard {
  BudgetRefusal, Departure, Effect, Event, Job, Refusal, Run, Stats, Time, Work, make_effect,
  max_time,
}
import ./server as servers { Reservation, Server }
import ./shares { Shares }
import ./tournament { Tournament }

// An effect's row in the board's table. Its unfinished jobs are the ones numbered from
// `jobs_gone()` up to `stats.released`, so a backlog of any length takes no room.
type PlainPedal {
  effect: Effect,
  admitted_at: Time,
  is_live: Bool,
  server: Server,
  work_left: Work = 0,  // This is the oldest unfinished job's, or 0 if there isn't one.
  work_done: Int = 0,   // So is this.
  last_finished: Int = -1,
  is_spent: Bool = false,
  // This only saves time, so that the tests can play more sessions. `settle_share` looks at every
  // slot, and has nothing to do for an effect whose budget has never been changed.
  was_ever_changed: Bool = false,
  next_budget: Int,
  // Those that have been in force, and aren't in a wait or paid for.
  recent_budgets: List<Int> = [],
  wait: PlainWait? = none,
  stats: Stats = Stats {},
}

// The share of this budget is held until the effect's first release at or after that time.
type PlainWait { budget: Int, until: Int }

// Returns the largest budget that it has had and is still paying for, or 0 before its first job.
fn PlainPedal.owed_budget(self) -> Int { max(@recent_budgets.max() else 0, @wait?.budget else 0) }

fn PlainPedal.holding(self, next_budget: Int) -> Reservation {
  Reservation { budget: max(@owed_budget(), next_budget), period: @server.reservation.period }
}

fn PlainPedal.jobs_gone(self) -> Int { @stats.finished + @stats.dropped }

fn PlainPedal.backlog(self) -> Int { @stats.released - @jobs_gone() }

fn PlainPedal.has_job(self) -> Bool { @backlog() > 0 }

fn PlainPedal.period_end(self) -> Int {
  @admitted_at + @stats.released * @server.reservation.period
}

// What's left of a later period's budget isn't slack, since that period's job may need it.
fn PlainPedal.has_slack(self) -> Bool {
  not @has_job() and @server.left > 0 and @server.deadline == @period_end()
}

// Counts the jobs after the last one to finish and before the newest. They're overdue or dropped.
fn PlainPedal.jobs_behind(self) -> Int { @stats.released - @last_finished - 2 }

fn PlainPedal.has_another_chance(self) -> Bool { @is_live and @jobs_behind().count_ones() == 1 }

fn PlainPedal.is_late(self) -> Bool { @jobs_behind() > 0 and not @has_another_chance() }

// Jobs that can still be on time come first, by their own deadlines and not their servers'. Late
// effects follow, starting with the one that's closest to catching up.
fn PlainPedal.rank_in_line(self) -> Int {
  if @is_late() { servers.last_deadline + @jobs_behind() } else { @period_end() }
}

fn PlainPedal.job(self, number: Int) -> Job {
  period = @server.reservation.period
  release = @admitted_at + number * period
  Job { effect: @effect, number, release, deadline: release + period }
}

fn PlainPedal.oldest_job(self) -> Job { @job(@jobs_gone()) }

fn PlainPedal.finish_job(edit self, now: Time, observe: fn(Event)) {
  job = @oldest_job()
  (@last_finished, @work_done) = (job.number, 0)
  @stats.finished += 1
  @stats.worst_lateness = max(@stats.worst_lateness, now - job.deadline)
  observe(:finished(job, now))
}

fn PlainPedal.drop_job(edit self, observe: fn(Event)) {
  observe(:dropped(@oldest_job(), @work_left))
  @stats.dropped += 1
  @stats.ticks_wasted += @work_done
  (@work_left, @work_done) = (0, 0)
}

// Unless a job is under way, asks what the next one needs. One that needs no time finishes at once.
fn PlainPedal.load_next_job(edit self, now: Time, work_of: fn(Job) -> Work, observe: fn(Event)) {
  while @work_left == 0 and @has_job() {
    @work_left = work_of(@oldest_job())
    if @work_left == 0 { @finish_job(now, observe) }
  }
}

// A slot is draining while it holds the share of an effect that has been removed.
type PlainSlot = vacant | playing(PlainPedal) | draining

fn PlainSlot.pedal(self) -> edit PlainPedal {
  if edit self is :playing(pedal) { pedal } else { panic("this slot should have an effect") }
}

pub type PlainBoard {
  pub readonly now: Time,
  lends_slack: Bool,
  idle_until: Time,  // The end of the latest stretch with no server that wanted a turn.
  admissions: Int,
  slots: List<PlainSlot>,
  shares: Shares,
  timers: Tournament,   // Every slot in use, by when its period ends or it has drained.
  ready: Tournament,    // The servers that want a turn, by their own deadlines.
  waiting: Tournament,  // The effects that have a job, by their ranks.
}

pub fn PlainBoard.new(capacity: Size, lends_slack: Bool = true) -> PlainBoard {
  PlainBoard {
    now: 0,
    lends_slack,
    idle_until: 0,
    admissions: 0,
    slots: List.filled(capacity, PlainSlot.vacant),
    shares: Shares.new(capacity),
    timers: Tournament.new(capacity),
    ready: Tournament.new(capacity),
    waiting: Tournament.new(capacity),
  }
}

pub fn PlainBoard.admit(edit self, budget: Int, period: Int, is_live: Bool) -> Effect
    fails Refusal {
  if not 1 <= budget <= period <= max_time { fail :invalid_reservation }
  reservation = Reservation { budget, period }
  slot = @slots.find_where(each => each is :vacant) else fail :no_free_slot
  if not @shares.reserve(slot, reservation) { fail :overcommitted }

  effect = make_effect(slot, serial: @admissions)
  @admissions += 1
  server = Server.new(reservation, @now)
  @slots[slot] =
    :playing(PlainPedal { effect, admitted_at: @now, is_live, server, next_budget: budget })
  @timers.set(slot, @now)
  effect
}

pub fn PlainBoard.set_budget(edit self, effect: Effect, budget: Int) fails BudgetRefusal {
  if @stats(effect) is none { fail :removed }
  edit pedal = @slots[effect.slot].pedal()
  if not 1 <= budget <= pedal.server.reservation.period { fail :invalid_budget }
  if not @shares.reserve(effect.slot, pedal.holding(budget)) { fail :overcommitted }
  (pedal.next_budget, pedal.was_ever_changed) = (budget, true)
}

pub fn PlainBoard.remove(edit self, effect: Effect) -> Departure? {
  stats = try @stats(effect)
  free_at = @share_free_at(@slots[effect.slot].pedal())
  @ready.remove(effect.slot)
  @waiting.remove(effect.slot)
  if free_at == @now {
    @vacate(effect.slot)
  } else {
    @slots[effect.slot] = :draining
    @timers.set(effect.slot, free_at)
  }

  Departure { stats, free_at }
}

pub fn PlainBoard.stats(self, effect: Effect) -> Stats? {
  if @slots.get(effect.slot) is some(:playing(pedal)) and pedal.effect == effect {
    pedal.stats
  } else {
    none
  }
}

// Returns the budget that a playing effect's share is reserved for.
pub fn PlainBoard.holding(self, effect: Effect) -> Reservation {
  pedal = @slots[effect.slot].pedal()
  pedal.holding(pedal.next_budget)
}

// Fires each timer that's due now, and otherwise plays a turn that stops at the next one. It asks
// about a job once that's released, and its effect's earlier jobs have finished or been dropped.
pub fn PlainBoard.run_until(edit self, end: Time, work_of: fn(Job) -> Work, observe: fn(Event)) {
  require end >= @now

  loop {
    var next_event = end
    if @timers.first() is some(timer) {
      if timer.key == @now {
        if @slots[timer.slot] is :draining {
          @vacate(timer.slot)
        } else {
          @start_period(timer.slot, work_of, observe)
        }

        continue
      }

      next_event = min(timer.key, end)
    }

    if @now == end { return }
    @dispatch(next_event - @now, work_of, observe)
  }
}

// Plays one turn of up to `limit` ticks. In free time it goes to a spent job that's first in line,
// and otherwise to the server with the earliest deadline. Time that no server wants forgives debts.
fn PlainBoard.dispatch(edit self, limit: Time, work_of: fn(Job) -> Work, observe: fn(Event)) {
  if @waiting.first() is some(job) and @slots[job.slot].pedal().is_spent and @is_time_free() {
    @run_free(job.slot, limit, observe)
    if @ready.first() is none { @idle_until = @now }
    return
  }

  slot = @ready.first()?.slot else {
    @now += limit
    @idle_until = @now
    return
  }

  if @slots[slot].pedal().has_job() {
    @run_job(slot, slot, limit, work_of, observe)
  } else {
    @offer_slack(slot, limit, work_of, observe)
  }
}

fn PlainBoard.wants_turn(self, pedal: PlainPedal) -> Bool {
  not pedal.is_spent and (pedal.has_job() or (@lends_slack and pedal.has_slack()))
}

fn PlainBoard.is_time_free(self) -> Bool {
  @slots.all(slot => {
    :playing(pedal) = slot else return true
    not @wants_turn(pedal) or pedal.server.deadline > pedal.period_end()
  })
}

// Slack stays in its owner's server and keeps its turn, so to everyone else it's as if the owner
// had used its whole budget. That's why lending can't make anyone miss who keeps to a budget.
fn PlainBoard.offer_slack(
  edit self,
  lender: Size,
  limit: Time,
  work_of: fn(Job) -> Work,
  observe: fn(Event),
) {
  next = @waiting.first()?.slot
  if next is some(slot) and not @slots[slot].pedal().is_late() {
    @run_job(slot, lender, limit, work_of, observe)
    return
  }

  // With no borrower, the slack runs out as time passes, since saving it would delay later jobs. A
  // late effect may run meanwhile, but pays for itself, so that a runaway's deadline still recedes.
  // One that's spent has nothing to pay with, and runs free.
  start = @now
  ticks = min(@slots[lender].pedal().server.left, limit)
  match next {
    some(slot) if @slots[slot].pedal().is_spent => @run_free(slot, ticks, observe)
    some(slot) => @run_job(slot, slot, ticks, work_of, observe)
    none => @now += ticks
  }

  @slots[lender].pedal().server.spend(start, @now - start)
  @requeue_if_exhausted(lender, observe)
}

// Runs a slot's oldest job at the payer's expense, until it finishes, the payer's budget is
// exhausted or `limit` ticks have passed.
fn PlainBoard.run_job(
  edit self,
  slot: Size,
  payer: Size,
  limit: Time,
  work_of: fn(Job) -> Work,
  observe: fn(Event),
) {
  wanted = min(@slots[slot].pedal().work_left, limit)
  edit paying = @slots[payer].pedal()
  ticks = min(wanted, paying.server.left)
  lender = if payer == slot { none } else { some(paying.effect) }
  paying.server.spend(@now, ticks)

  edit pedal = @slots[slot].pedal()
  observe(:ran(Run { job: pedal.oldest_job(), start: @now, ticks, lender }))
  @now += ticks
  pedal.work_left -= ticks
  pedal.work_done += ticks
  pedal.stats.ticks_run += ticks
  if payer != slot { pedal.stats.ticks_borrowed += ticks }

  if pedal.work_left == 0 {
    pedal.finish_job(@now, observe)
    pedal.load_next_job(@now, work_of, observe)
    @requeue(slot, observe)
  }

  @requeue_if_exhausted(payer, observe)
}

fn PlainBoard.run_free(edit self, slot: Size, limit: Time, observe: fn(Event)) {
  edit pedal = @slots[slot].pedal()
  ticks = min(pedal.work_left, limit)
  observe(:ran(Run { job: pedal.oldest_job(), start: @now, ticks, lender: none, is_free: true }))
  @now += ticks
  pedal.work_left -= ticks
  pedal.work_done += ticks
  pedal.stats.ticks_run += ticks
  pedal.stats.ticks_free += ticks
  if pedal.work_left == 0 { pedal.finish_job(@now, observe) }
  @requeue(slot, observe)
}

// Reports the job that was due now if it's unfinished, drops it if it's live, and releases another.
fn PlainBoard.start_period(edit self, slot: Size, work_of: fn(Job) -> Work, observe: fn(Event)) {
  edit pedal = @slots[slot].pedal()
  if pedal.has_job() {
    pedal.stats.missed += 1
    observe(:missed(pedal.job(pedal.stats.released - 1)))
    if pedal.is_live { pedal.drop_job(observe) }
  }

  // A server whose deadline is still to come has already drawn on this period's budget. That's
  // forgiven if there's been a time since when no server wanted a turn, because then nobody is
  // still owed anything. A live effect never touches that budget, so it has no debt.
  was_idle = @idle_until > @now - pedal.server.reservation.period
  pedal.server.resize(pedal.next_budget)
  if pedal.server.deadline <= @now or was_idle or pedal.is_live {
    pedal.server.renew(@now)
    (pedal.recent_budgets, pedal.wait) = ([], none)
  }

  pedal.recent_budgets.push_unique(pedal.next_budget)
  pedal.is_spent = false

  pedal.stats.released += 1
  pedal.load_next_job(@now, work_of, observe)
  @timers.set(slot, pedal.period_end())
  @requeue(slot, observe)
  if @slots[slot].pedal().was_ever_changed { @settle_share(slot) }
}

// At a release, ends a wait that's over or that a raise has overtaken, and starts the next one.
fn PlainBoard.settle_share(edit self, slot: Size) {
  last_period_end = @last_period_end()
  edit pedal = @slots[slot].pedal()
  budget = pedal.next_budget
  if pedal.wait is some(wait) and (wait.until <= @now or wait.budget <= budget) {
    pedal.wait = none
  }

  if pedal.wait is none and pedal.owed_budget() > budget {
    until = min(pedal.server.deadline, last_period_end)
    pedal.wait = PlainWait { budget: pedal.owed_budget(), until }
    pedal.recent_budgets = [budget]
  }

  expect @shares.reserve(slot, pedal.holding(budget))
}

fn PlainBoard.requeue_if_exhausted(edit self, slot: Size, observe: fn(Event)) {
  if @slots[slot].pedal().server.left == 0 { @requeue(slot, observe) }
}

// Brings the queues up to date after a change to a slot's jobs or budget.
fn PlainBoard.requeue(edit self, slot: Size, observe: fn(Event)) {
  edit pedal = @slots[slot].pedal()
  if pedal.has_job() and pedal.server.left == 0 {
    pedal.server.postpone()
    pedal.is_spent = pedal.is_live
    observe(:postponed(pedal.effect, pedal.server.deadline))
  }

  if pedal.has_job() { @waiting.set(slot, pedal.rank_in_line()) } else { @waiting.remove(slot) }
  deadline = pedal.server.deadline
  if @wants_turn(@slots[slot].pedal()) { @ready.set(slot, deadline) } else { @ready.remove(slot) }
}

// A leaver holds its share until that has paid for its time, or every period under way has ended.
// If its debt has been forgiven, it's free by the end of its own period.
fn PlainBoard.share_free_at(self, pedal: PlainPedal) -> Int {
  if pedal.stats.released == 0 { return @now }
  free_at = pedal.server.paid_up_at(pedal.owed_budget()).clamp(@now, @last_period_end())
  was_idle = @idle_until > pedal.job(pedal.stats.released - 1).release
  if was_idle { min(free_at, pedal.period_end()) } else { free_at }
}

fn PlainBoard.last_period_end(self) -> Int {
  var last_period_end: Int = @now
  for slot in @slots {
    if slot is :playing(pedal) { last_period_end = max(last_period_end, pedal.period_end()) }
  }

  last_period_end
}

fn PlainBoard.vacate(edit self, slot: Size) {
  @slots[slot] = :vacant
  @shares.release(slot)
  @timers.remove(slot)
}
