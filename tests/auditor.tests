// Checks a board against NOTES.md's rules as it plays, knowing only what a caller can see. It keeps
// no history of runs and never counts tick by tick, so a session can be as long and as large as you
// like.

import big { Integer }
import pedalboard { Departure, Effect, Event, Job, Run, Stats, max_time }

type Budget { ticks: Int, first_job: Int }

// What the auditor knows of the effect in one slot.
type Account {
  effect: Effect,
  budgets: List<Budget>,  // The last is the latest to be asked for. It may not have applied yet.
  period: Int,
  is_live: Bool,
  admitted_at: Int,
  removed_at: Int = Int.max_value(),
  free_at: Int? = none,    // This is set when it's removed.
  work_left: Int? = none,  // This is the oldest unfinished job's, once that has been asked about.
  work_done: Int = 0,
  has_overrun: Bool = false,  // For a live effect, this is about its latest job alone.
  is_spent: Bool = false,
  paid: Int = 0,  // The ticks that it has paid for in period number `paid_in`.
  paid_in: Int = 0,
  last_missed: Int = -1,
  drops_in_a_row: Int = 0,
  stats: Stats = Stats {},
}

fn Account.job(self, number: Int) -> Job {
  release = @admitted_at + number * @period
  Job { effect: @effect, number, release, deadline: release + @period }
}

fn Account.oldest_job(self) -> Job { @job(@stats.finished + @stats.dropped) }

fn Account.end_job(edit self) { (@work_left, @work_done, @is_spent) = (none, 0, false) }

fn Account.period_at(self, time: Int) -> Int { (time - @admitted_at) / @period }

fn Account.budget_of(self, job_number: Int) -> Int {
  @budgets.last_where(budget => budget.first_job <= job_number)?.ticks else panic("one is job 0's")
}

// Returns the largest budget that's in force, is yet to be, or was in the last so many periods.
fn Account.largest_budget(self, now: Int, periods: Int) -> Int {
  oldest = max(@period_at(min(now, @removed_at)) - periods, 0)
  later = @budgets.filter(budget => budget.first_job > oldest).map(budget => budget.ticks)
  max(@budget_of(oldest), later.max() else 0)
}

// The largest budget that has to be accepted, and the largest that may be. They only differ if an
// effect may have been in debt when it was lately cut.
pub data Room { least: Int, most: Int }

// `clock` is when the latest run ended, or the latest idle stretch.
pub type Auditor {
  lends_slack: Bool,
  clock: Int = 0,
  last_idle_end: Int = 0,
  longest_period: Int = 0,
  accounts: Map<Int, Account> = Map(),
  to_drop: Job? = none,  // A live job that has just missed.
}

pub fn Auditor.new(lends_slack: Bool) -> Auditor { Auditor { lends_slack } }

fn Auditor.account(self, effect: Effect) -> edit Account {
  edit account = @accounts.get(effect.slot) else panic("no effect has had that slot")
  if account.effect != effect or account.free_at is not none { panic("that effect has gone") }
  account
}

fn Auditor.holders(self) -> List<Account> {
  @accounts.values().filter(account => (account.free_at else Int.max_value()) > @clock)
}

pub fn Auditor.slots_held(self) -> Int { @holders().size }

// Returns what fits beside the shares that are held, apart from this effect's own. It may be 0.
pub fn Auditor.room_in(self, period: Int, apart_from: Effect? = none) -> Room {
  others = @holders().filter(account => account.effect != apart_from)
  Room {
    least: room_beside(others, period, other => other.largest_budget(@clock, @longest_wait(other))),
    most: room_beside(others, period, other => other.largest_budget(@clock, 0)),
  }
}

// In its own periods. A cut may sit through another's wait and then its own.
fn Auditor.longest_wait(self, account: Account) -> Int {
  can_owe = account.has_overrun and not account.is_live
  if can_owe { 2 * @longest_period.ceil_div(account.period) } else { 0 }
}

fn room_beside(accounts: [Account], period: Int, budget_of: fn(Account) -> Int) -> Int {
  var free = Integer.from_int(1), whole = Integer.from_int(1)
  for account in accounts {
    free = free.mul_int(account.period).sub(whole.mul_int(budget_of(account)))
    whole = whole.mul_int(account.period)
  }

  room = free.mul_int(period).div_rounded(whole, :floor)?.to_int() else panic("it's about a period")
  max(room, 0)
}

pub fn Auditor.budget_of(self, job: Job) -> Int { @account(job.effect).budget_of(job.number) }

// Call this once the effect's first job has been released.
pub fn Auditor.set_budget(edit self, effect: Effect, ticks: Int) {
  now = @clock
  edit account = @account(effect)
  first_job = account.period_at(now) + 1
  account.budgets.retain(budget => budget.first_job < first_job)
  account.budgets.push(Budget { ticks, first_job })
}

pub fn Auditor.admit(edit self, effect: Effect, budget: Int, period: Int, is_live: Bool) {
  expect @holders().all(account => account.effect.slot != effect.slot)
  @longest_period = max(@longest_period, period)
  budgets: List<Budget> = [Budget { ticks: budget, first_job: 0 }]
  @accounts[effect.slot] = Account { effect, budgets, period, is_live, admitted_at: @clock }
}

pub fn Auditor.remove(edit self, effect: Effect, departure: Departure) {
  now = @clock
  edit account = @account(effect)
  expect departure.stats == Stats { ..account.stats, released: account.period_at(now) + 1 }
  expect departure.free_at >= now

  // With lending on, slack may have been running out while the processor was idle.
  newest = account.job(account.period_at(now))
  if not @lends_slack and @last_idle_end > newest.release {
    expect departure.free_at <= newest.deadline
  }

  account.removed_at = now
  account.free_at = departure.free_at
}

pub fn Auditor.ask(edit self, job: Job, work: Int) {
  @idle_until(max(@clock, job.release))
  edit account = @account(job.effect)
  expect job == account.oldest_job() and account.work_left is none
  account.work_left = work
  is_over = work > account.budget_of(job.number)
  account.has_overrun = is_over or (account.has_overrun and not account.is_live)
}

pub fn Auditor.observe(edit self, event: Event) {
  expect (event is :dropped(_, _)) == (@to_drop is not none)
  match event {
    :ran(run) => @check_run(run)
    :finished(job, at) => @check_finish(job, at)
    :missed(job) => @check_miss(job)
    :dropped(job, lacking) => @check_drop(job, lacking)
    :postponed(effect, deadline) => @check_postponement(effect, deadline)
  }
}

// Call this when `run_until` returns.
pub fn Auditor.reach(edit self, end: Int) {
  expect @to_drop is none
  @idle_until(end)
  for _, account in @accounts {
    if account.free_at is none and account.oldest_job().deadline <= end {
      expect account.last_missed == account.period_at(end) - 1
    }
  }
}

fn Auditor.idle_until(edit self, time: Int) {
  expect time >= @clock
  if time == @clock { return }
  for _, account in @accounts {
    expect account.free_at is not none or account.oldest_job().release >= time
  }

  (@clock, @last_idle_end) = (time, time)
}

fn Auditor.check_run(edit self, run: Run) {
  @idle_until(run.start)
  @clock += run.ticks
  edit runner = @account(run.job.effect)
  work = runner.work_left else panic("that job hasn't been asked about")
  expect run.job == runner.oldest_job() and 1 <= run.ticks <= work
  runner.work_left = work - run.ticks
  runner.work_done += run.ticks
  runner.stats.ticks_run += run.ticks
  if runner.is_live { expect run.start + run.ticks <= run.job.deadline }
  if run.lender is none { expect run.is_free == runner.is_spent }
  if run.is_free {
    expect run.lender is none
    runner.stats.ticks_free += run.ticks
    return
  }

  if run.lender is not none {
    expect runner.drops_in_a_row.count_ones() <= 1  // After a drop, it only borrows in a chance.
    runner.stats.ticks_borrowed += run.ticks
  }

  expect @lends_slack or run.lender is none
  edit payer = @account(run.lender else run.job.effect)
  number = payer.period_at(run.start)
  if number != payer.paid_in { (payer.paid, payer.paid_in) = (0, number) }
  payer.paid += run.ticks
  if payer.is_live { expect payer.paid <= payer.budget_of(number) }
  if run.lender is none { return }
  expect payer.oldest_job().number == number + 1 and payer.paid <= payer.budget_of(number)
  expect run.start + run.ticks <= payer.job(number).deadline
}

fn Auditor.check_finish(edit self, job: Job, at: Int) {
  expect at == @clock
  edit account = @account(job.effect)
  expect job == account.oldest_job() and account.work_left == 0
  expect (at > job.deadline) == (job.number <= account.last_missed)
  account.end_job()
  account.drops_in_a_row = 0
  account.stats.finished += 1
  account.stats.worst_lateness = max(account.stats.worst_lateness, at - job.deadline)
}

fn Auditor.check_miss(edit self, job: Job) {
  expect job.deadline == @clock
  edit account = @account(job.effect)
  expect account.has_overrun
  expect job == account.job(max(account.last_missed + 1, account.oldest_job().number))
  account.last_missed = job.number
  account.stats.missed += 1
  if account.is_live { @to_drop = job }
}

fn Auditor.check_drop(edit self, job: Job, lacking: Int) {
  expect @to_drop.take() == job
  edit account = @account(job.effect)
  expect job == account.oldest_job() and account.work_left == lacking and lacking > 0
  account.drops_in_a_row += 1
  account.stats.dropped += 1
  account.stats.ticks_wasted += account.work_done
  account.end_job()
}

fn Auditor.check_postponement(edit self, effect: Effect, deadline: Int) {
  edit account = @account(effect)
  expect account.has_overrun
  if not account.is_live { return }
  job = account.oldest_job()
  budget = account.budget_of(job.number)
  expect not account.is_spent and (account.paid, account.paid_in) == (budget, job.number)
  expect deadline == min(job.deadline + account.period, 2 * max_time + 1)
  account.is_spent = true
}
