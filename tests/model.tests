// A slow, plain scheduler that decides afresh at every tick, to compare with the real one.

import pedalboard { Effect }
import ./sessions { Session, Tenant, play_sessions }

data Tick { time: Int, runner: Effect, lender: Effect? }

type PlainJob { number: Int, deadline: Int, done: Int = 0 }

type PlainEffect {
  tenant: Tenant,
  jobs: List<PlainJob> = [],
  period_end: Int = 0,
  budget_left: Int = 0,
  deadline: Int = 0,
  has_seen_idle: Bool = false,
}

// Releases and retires jobs, and refills the budget, ready for the tick that starts now.
fn PlainEffect.prepare(edit self, now: Int) {
  request = @tenant.request
  if (now - request.at) % request.period == 0 {
    @period_end = now + request.period
    @jobs.push(PlainJob { number: (now - request.at) / request.period, deadline: @period_end })
    if @deadline <= now or @has_seen_idle {
      @budget_left = request.budget
      @deadline = @period_end
    }

    @has_seen_idle = false
  }

  while @jobs.size > 0 and @jobs[0].done == @tenant.works[@jobs[0].number] { @jobs.remove(0) }
  if @jobs.size > 0 and @budget_left == 0 {
    @budget_left = request.budget
    @deadline += request.period
  }
}

fn PlainEffect.has_slack(self) -> Bool {
  @jobs.is_empty() and @budget_left > 0 and @deadline == @period_end
}

// Finds the eligible effect with the lowest rank. A tie goes to the first.
fn lowest(
  effects: [PlainEffect],
  is_eligible: fn(PlainEffect) -> Bool,
  rank: fn(PlainEffect) -> Int,
) -> Int? {
  var best: Int? = none
  for at, effect in effects {
    if not is_eligible(effect) { continue }
    if best is some(leader) and rank(effects[leader]) <= rank(effect) { continue }
    best = at
  }

  best
}

fn choose_payer(effects: [PlainEffect], lends_slack: Bool) -> Int? {
  lowest(effects, e => e.jobs.size > 0 or (lends_slack and e.has_slack()), e => e.deadline)
}

fn choose_borrower(effects: [PlainEffect], now: Int) -> Int? {
  lowest(effects, e => e.jobs.size > 0 and e.jobs[0].deadline > now, e => e.jobs[0].deadline)
}

fn plain_schedule(session: Session) -> List<Tick> {
  var effects = List<PlainEffect>(), ticks = List<Tick>()
  for now in 0..session.end {
    for tenant in session.tenants {
      if tenant.request.at == now { effects.push(PlainEffect { tenant }) }
    }

    effects.retain(e => e.tenant.removed_at > now)
    effects.sort_by(e => e.tenant.effect.slot)
    for edit effect in effects { effect.prepare(now) }

    payer = choose_payer(effects, session.lends_slack) else {
      for edit effect in effects { effect.has_seen_idle = true }
      continue
    }

    effects[payer].budget_left -= 1
    var runner = payer, lender: Effect? = none
    if effects[payer].jobs.is_empty() {
      if choose_borrower(effects, now) is some(borrower) {
        runner = borrower
        lender = effects[payer].tenant.effect
      } else {
        runner = lowest(effects, e => e.jobs.size > 0, e => e.jobs.size) else continue
        effects[runner].budget_left -= 1
      }
    }

    effects[runner].jobs[0].done += 1
    ticks.push(Tick { time: now, runner: effects[runner].tenant.effect, lender })
  }

  ticks
}

test "the board agrees with a plain scheduler on every tick" (seed: u32) {
  for session in play_sessions(seed) {
    ticks = session.runs().flat_map(run => List.filled_by(run.ticks, offset => {
      Tick { time: run.start + offset, runner: run.job.effect, lender: run.lender }
    }))

    expect ticks == plain_schedule(session)
  }
}
