// A slow, plain scheduler that decides afresh at every tick, to compare with the real one.

import pedalboard { Effect, Run }
import ./sessions { Session, Tenant, play_sessions }

data Tick { time: Int, runner: Effect, lender: Effect? = none, is_free: Bool = false }

type PlainJob { number: Int, deadline: Int, done: Int = 0 }

type PlainEffect {
  tenant: Tenant,
  jobs: List<PlainJob> = [],
  period_end: Int = 0,
  budget: Int = 0,
  budget_left: Int = 0,
  deadline: Int = 0,
  has_seen_idle: Bool = false,
  drops_since_finish: Int = 0,
  next_chance: Int = 1,  // It has another chance when it has dropped this many.
}

// Releases and retires jobs, and refills the budget, ready for the tick that starts now.
fn PlainEffect.prepare(edit self, now: Int) {
  request = @tenant.request
  if (now - request.at) % request.period == 0 {
    @retire()
    @refill()  // A budget that has only just been exhausted is replaced before the release.
    if request.is_live and @jobs.pop() is not none { @drops_since_finish += 1 }
    if @drops_since_finish > @next_chance { @next_chance *= 2 }
    @period_end = now + request.period
    @jobs.push(PlainJob { number: (now - request.at) / request.period, deadline: @period_end })
    @budget = @tenant.budget_before(now)
    @budget_left = min(@budget_left, @budget)
    if @deadline <= now or @has_seen_idle or request.is_live {
      @budget_left = @budget
      @deadline = @period_end
    }

    @has_seen_idle = false
  }

  @retire()
  @refill()
}

fn PlainEffect.refill(edit self) {
  if @jobs.size > 0 and @budget_left == 0 and not @tenant.request.is_live {
    @budget_left = @budget
    @deadline += @tenant.request.period
  }
}

fn PlainEffect.retire(edit self) {
  while @jobs.size > 0 and @jobs[0].done == @tenant.works[@jobs[0].number] {
    @jobs.remove(0)
    (@drops_since_finish, @next_chance) = (0, 1)
  }
}

// Only a live effect is ever left with a job and no budget.
fn PlainEffect.is_spent(self) -> Bool { @jobs.size > 0 and @budget_left == 0 }

fn PlainEffect.wants_turn(self, lends_slack: Bool) -> Bool {
  (@jobs.size > 0 and not @is_spent()) or (lends_slack and @has_slack())
}

fn PlainEffect.jobs_behind(self, now: Int) -> Int {
  if @drops_since_finish == @next_chance { return 0 }
  @drops_since_finish + @jobs.count(job => job.deadline <= now)
}

fn PlainEffect.has_slack(self) -> Bool {
  @jobs.is_empty() and @budget_left > 0 and @deadline == @period_end
}

// A leaver is only held beyond its own period for a debt that it would have kept if it had stayed.
fn PlainEffect.check_departure(self) {
  if @deadline == @period_end or @has_seen_idle { expect @tenant.free_at <= @period_end }
}

// Finds the eligible effect with the lowest rank. A tie goes to the first.
fn lowest(
  effects: [PlainEffect],
  is_eligible: fn(PlainEffect) -> Bool,
  rank: fn(PlainEffect) -> Int,
) -> Int? {
  var best: Int? = none
  for at, effect in effects {
    if not is_eligible(effect) { continue }
    if best is some(leader) and rank(effects[leader]) <= rank(effect) { continue }
    best = at
  }

  best
}

fn first_in_line(effects: [PlainEffect], now: Int) -> Int? {
  lowest(effects, e => e.jobs.size > 0 and e.jobs_behind(now) == 0, e => e.jobs[0].deadline)
    else lowest(effects, e => e.jobs.size > 0, e => e.jobs_behind(now))
}

fn PlainEffect.work(edit self, now: Int) -> Tick {
  @jobs[0].done += 1
  Tick { time: now, runner: @tenant.effect }
}

// Returns none if the processor is idle.
fn play_tick(edit effects: [PlainEffect], now: Int, lends_slack: Bool) -> Tick? {
  turn = lowest(effects, e => e.wants_turn(lends_slack), e => e.deadline)
  if turn is none {
    for edit effect in effects { effect.has_seen_idle = true }
  }

  first = first_in_line(effects, now)
  is_time_free = effects.all(e => not e.wants_turn(lends_slack) or e.deadline > e.period_end)
  if first is some(runner) and effects[runner].is_spent() and is_time_free {
    return Tick { ..effects[runner].work(now), is_free: true }
  }

  payer = try turn
  effects[payer].budget_left -= 1
  if effects[payer].jobs.size > 0 { return effects[payer].work(now) }

  runner = try first
  lender = effects[payer].tenant.effect
  if effects[runner].jobs_behind(now) == 0 { return Tick { ..effects[runner].work(now), lender } }
  if effects[runner].is_spent() { return Tick { ..effects[runner].work(now), is_free: true } }
  effects[runner].budget_left -= 1
  effects[runner].work(now)
}

fn plain_schedule(session: Session) -> List<Tick> {
  var effects = List<PlainEffect>(), ticks = List<Tick>()
  for now in 0..session.end {
    for tenant in session.tenants {
      if tenant.request.at == now { effects.push(PlainEffect { tenant }) }
    }

    for edit effect in effects {
      effect.prepare(now)
      if effect.tenant.removed_at == now { effect.check_departure() }
    }

    effects.retain(e => e.tenant.removed_at > now)
    effects.sort_by(e => e.tenant.effect.slot)
    if play_tick(edit effects, now, session.lends_slack) is some(tick) { ticks.push(tick) }
  }

  ticks
}

test "the board agrees with a plain scheduler on every tick" (seed: u32) {
  for session in play_sessions(seed) {
    ticks = session.runs().flat_map(run => List.filled_by(run.ticks, offset => {
      Run { job, start, lender, is_free, .. } = run
      Tick { time: start + offset, runner: job.effect, lender, is_free }
    }))

    expect ticks == plain_schedule(session)
  }
}
