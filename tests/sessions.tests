// Plays random sessions on small boards, and records all that a caller could see. Each session
// packs the processor as tightly as it's allowed to, since a spare tick would hide a stolen one.

import pedalboard { Board, Effect, Event, Job, Refusal, Run, Stats }
import random { Rng }
import ./tempers { Temper }

pub const longest_period = 60

const periods = [1, 2, 3, 4, 5, 6, 7, 8, 9, 10, 12, 12, 15, 20, 24, 30, 40, 60]

// Every period divides this, so a share is a whole number of these parts.
pub const whole_processor = 2520

const played_tempers = [Temper.exact, :light, :erratic, :stuck]

pub data Request { budget: Int, period: Int, temper: Temper, is_live: Bool, at: Int }

pub fn Request.share(self) -> Int { @budget * (whole_processor / @period) }

// A change that was accepted. It was made after any release that was due at that time.
pub data Change { budget: Int, at: Int }

// An effect that was admitted. Those that last to the end of the session are removed then.
pub data Tenant {
  effect: Effect,
  request: Request,
  changes: List<Change> = [],
  works: List<Int> = [],
  removed_at: Int = Int.max_value(),
  free_at: Int = Int.max_value(),
  stats: Stats = Stats {},
}

// Returns the last budget that was asked for before that time.
pub fn Tenant.budget_before(self, time: Int) -> Int {
  @changes.last_where(change => change.at < time)?.budget else @request.budget
}

pub fn Tenant.budget_of(self, job_number: Int) -> Int {
  @budget_before(@request.at + job_number * @request.period)
}

pub fn Tenant.largest_budget(self, first_job: Int, last_job: Int) -> Int {
  var largest = 0
  for number in first_job..=last_job { largest = max(largest, @budget_of(number)) }
  largest
}

pub data Rejection { request: Request, reason: Refusal, earlier_tenants: Size }

pub data Session {
  capacity: Size,
  lends_slack: Bool,
  end: Int = 0,
  tenants: List<Tenant> = [],
  rejections: List<Rejection> = [],
  events: List<Event> = [],
}

pub fn Session.runs(self) -> List<Run> {
  @events.filter_map(event => if event is :ran(run) { some(run) } else { none })
}

// Ten of them have no live effects, six mix both kinds, and two have only live ones. Six more have
// budgets that change.
pub fn play_sessions(seed: u32) -> List<Session> {
  var rng = random.new(seed)
  live_chances = List.filled(10, 0.0) + List.filled(6, 0.5) + List.filled(2, 1.0)
  fixed = live_chances.map(live_chance => play_session(live_chance, 0.0, edit rng))
  fixed + List.filled_by(6, n => play_session([0.0, 0.5][n % 2], [0.03, 0.1, 0.5][n % 3], edit rng))
}

fn play_session(live_chance: F64, change_chance: F64, edit rng: Rng) -> Session {
  var session = Session { capacity: rng.between(1, 9), lends_slack: rng.chance(0.8) }
  var board = Board.new(session.capacity, session.lends_slack)
  churn = [0.0, 0.02, 0.1, 0.5][rng.below(4)]
  longest_step = [1, 3, 20][rng.below(3)]
  while board.now < 200 {
    for edit tenant in session.tenants {
      if tenant.request.temper != :exact and rng.chance(churn) { tenant.leave(edit board) }
      if change_chance > 0.0 and rng.chance(change_chance) {
        tenant.turn_knob(edit board, edit rng)
      }
    }

    session.squeeze_in(edit board, rng.chance(live_chance), edit rng)
    end = board.now + rng.between(1, longest_step)
    var events = List<Event>()
    board.run_until(end, job => session.make_up_work(job, edit rng), event => events.push(event))
    session.events.append(events)
  }

  for edit tenant in session.tenants { tenant.leave(edit board) }
  session.end = board.now
  session
}

fn Tenant.leave(edit self, edit board: Board) {
  departure = board.remove(@effect) else return
  @removed_at = board.now
  @free_at = departure.free_at
  @stats = departure.stats
}

// Asks for smaller and smaller budgets until one is accepted.
fn Tenant.turn_knob(edit self, edit board: Board, edit rng: Rng) {
  if @removed_at <= board.now { return }
  for budget in reverse 1..=max(rng.between(1, @request.period) >> rng.below(3), 1) {
    board.set_budget(@effect, budget) catch :overcommitted {
      expect budget > @budget_before(board.now + 1)
      continue
    }

    @changes.push(Change { budget, at: board.now })
    return
  }
}

// Offers smaller and smaller budgets until one is admitted.
fn Session.squeeze_in(edit self, edit board: Board, is_live: Bool, edit rng: Rng) {
  period = periods[rng.below(periods.size)]
  temper = played_tempers[rng.below(played_tempers.size)]
  for budget in reverse 1..=rng.between(1, period) {
    request = Request { budget, period, temper, is_live, at: board.now }
    effect = board.admit(budget, period, is_live) catch reason {
      @rejections.push(Rejection { request, reason, earlier_tenants: @tenants.size })
      continue
    }

    @tenants.push(Tenant { effect, request })
    return
  }
}

fn Session.make_up_work(edit self, job: Job, edit rng: Rng) -> Int {
  edit tenant = @tenants.first_where(each => each.effect == job.effect) else panic("no such effect")
  expect job.number == tenant.works.size  // Each job is asked about once, in order.
  work = tenant.request.temper.work(tenant.budget_of(job.number), edit rng)
  tenant.works.push(work)
  work
}
