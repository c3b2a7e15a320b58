// Audits random sessions against the rules in NOTES.md, knowing nothing of how the board schedules.

import pedalboard { Job, Run, Stats }
import ./sessions { Request, Session, Tenant, longest_period, play_sessions, whole_processor }

// Returns the jobs that were due while the effect was on the board.
fn jobs_due(tenant: Tenant) -> List<Job> {
  period = tenant.request.period
  List.filled_by((tenant.removed_at - tenant.request.at) / period, number => {
    release = tenant.request.at + number * period
    Job { effect: tenant.effect, number, release, deadline: release + period }
  })
}

// Returns when each of the effect's jobs finished or was dropped.
fn end_times(session: Session, tenant: Tenant) -> List<Int> {
  var times = List<Int>()
  for event in session.events {
    (job, at) = match event {
      :finished(done, time) => (done, Int(time))
      :dropped(lost, _) => (lost, lost.deadline)
      else => continue
    }

    if job.effect == tenant.effect {
      expect job.number == times.size
      times.push(at)
    }
  }

  times
}

fn drops(session: Session, tenant: Tenant) -> List<Job> {
  session.events.filter_map(event => {
    if event is :dropped(job, _) and job.effect == tenant.effect { some(job) } else { none }
  })
}

fn ticks_of(runs: [Run], matches: fn(Run) -> Bool) -> Int {
  runs.sum(run => if matches(run) { Int(run.ticks) } else { 0 })
}

// Returns when the processor last stopped being idle or running a job for free, as of `time`.
fn busy_since(runs: [Run], time: Int) -> Int {
  var since = 0, busy_until = 0
  for run in runs {
    if busy_until < run.start <= time { since = run.start }
    busy_until = run.start + run.ticks
    if run.is_free and busy_until <= time { since = busy_until }
  }

  since
}

// These only differ for an effect that may have been in debt when it was lately cut.
type Held { least: Int, most: Int }

fn share_held(tenant: Tenant, at: Int) -> Held {
  Request { period, temper, is_live, .. } = tenant.request
  time = min(at, tenant.removed_at)
  newest = (time - tenant.request.at) / period
  next = tenant.budget_before(time + 1)

  // A cut may sit through another's wait and then its own, and each lasts for a longest period.
  can_owe = not is_live and temper.can_overrun
  waits = if can_owe { 2 * longest_period.ceil_div(period) } else { 0 }
  least = max(next, tenant.budget_of(newest))
  most = max(next, tenant.largest_budget(max(newest - waits, 0), newest))
  Held { least: least * (whole_processor / period), most: most * (whole_processor / period) }
}

fn shares_held(tenants: [Tenant], at: Int) -> List<Held> {
  tenants.filter_map(each => if each.free_at > at { some(share_held(each, at)) } else { none })
}

test "an effect that keeps to its budget gets all its time before each deadline" (seed: u32) {
  for session in play_sessions(seed) {
    runs = session.runs()
    for tenant in session.tenants {
      if tenant.request.temper.can_overrun { continue }
      expect tenant.stats.missed == 0
      for job in jobs_due(tenant) {
        own = runs.filter(run => run.job == job)
        expect own.sum(run => Int(run.ticks)) == tenant.works[job.number]
        expect own.all(run => job.release <= run.start and run.start + run.ticks <= job.deadline)
      }
    }
  }
}

test "a live job that fits its budget is on time, and no other outlasts its period" (seed: u32) {
  for session in play_sessions(seed) {
    runs = session.runs()
    for tenant in session.tenants {
      if not tenant.request.is_live { continue }
      for job in jobs_due(tenant) {
        budget = tenant.budget_of(job.number)
        own = runs.filter(run => run.job == job)
        work = tenant.works[job.number]
        expect work > budget or ticks_of(own, _ => true) == work
        expect own.all(run => job.release <= run.start and run.start + run.ticks <= job.deadline)

        // It has a whole budget and no more, and only runs free once that's gone.
        paid = ticks_of(own, run => run.lender is none and not run.is_free)
        expect paid <= budget
        expect paid == budget or (ticks_of(own, run => not run.is_free) == work)
      }
    }
  }
}

test "shares never total more than the processor, and no refusal is needless" (seed: u32) {
  for session in play_sessions(seed) {
    for earlier, tenant in session.tenants {
      held = shares_held(session.tenants[..earlier], tenant.request.at)
      expect held.sum(share => share.least) + tenant.request.share() <= whole_processor
      expect tenant.free_at >= tenant.removed_at
    }

    for rejection in session.rejections {
      held = shares_held(session.tenants[..rejection.earlier_tenants], rejection.request.at)
      if held.size == session.capacity {
        expect rejection.reason == :no_free_slot
      } else {
        expect rejection.reason == :overcommitted
        expect held.sum(share => share.most) + rejection.request.share() > whole_processor
      }
    }
  }
}

test "slack is never spent twice, or after it expires" (seed: u32) {
  for session in play_sessions(seed) {
    runs = session.runs()
    for tenant in session.tenants {
      request = tenant.request
      finished = end_times(session, tenant)
      paid =
        runs.filter(run => not run.is_free and (run.lender else run.job.effect) == tenant.effect)
      for at, loan in paid {
        if loan.lender is none { continue }
        number = (loan.start - request.at) / request.period
        release = request.at + number * request.period
        expect session.lends_slack and finished[number] <= loan.start
        expect loan.start + loan.ticks <= min(release + request.period, tenant.removed_at)

        // The lender has paid no more than it was due in this period, nor in all the periods that
        // have started since debts could last have been forgiven.
        idle_until = busy_since(runs, loan.start)
        for first in [number, max(idle_until - request.at, 0).ceil_div(request.period)] {
          spent = paid[..at + 1].filter(run => run.start >= request.at + first * request.period)
          budget = tenant.largest_budget(first, number)
          expect spent.sum(run => Int(run.ticks)) <= (number - first + 1) * budget
        }
      }
    }
  }
}

test "exactly one job runs whenever any is waiting" (seed: u32) {
  for session in play_sessions(seed) {
    var running = List.filled(session.end, 0), wanted = List.filled(session.end, 0)
    for run in session.runs() {
      for tick in run.start..run.start + run.ticks { running[tick] += 1 }
    }

    for tenant in session.tenants {
      ended = end_times(session, tenant)
      for tick in tenant.request.at..tenant.removed_at {
        newest = (tick - tenant.request.at) / tenant.request.period
        if newest >= ended.size or ended[newest] > tick { wanted[tick] = 1 }
      }
    }

    expect running == wanted
  }
}

test "every miss is reported once, and every job is counted" (seed: u32) {
  for session in play_sessions(seed) {
    runs = session.runs()
    misses =
      session.events.filter_map(event => if event is :missed(job) { some(job) } else { none })
    for tenant in session.tenants {
      ended = end_times(session, tenant)
      due = jobs_due(tenant)
      own = runs.filter(run => run.job.effect == tenant.effect)
      dropped = due.filter(job => {
        tenant.request.is_live and ticks_of(own, run => run.job == job) < tenant.works[job.number]
      })

      late = due.filter(job => {
        dropped.has(job) or job.number >= ended.size or ended[job.number] > job.deadline
      })

      expect misses.filter(job => job.effect == tenant.effect) == late
      expect drops(session, tenant) == dropped

      lateness = late.filter_map(job => ended.get(job.number).map(at => at - job.deadline))
      expect tenant.stats == Stats {
        released: due.size + 1,
        finished: ended.size - dropped.size,
        missed: late.size,
        dropped: dropped.size,
        worst_lateness: lateness.max() else 0,
        ticks_run: own.sum(run => Int(run.ticks)),
        ticks_borrowed: own.filter(run => run.lender is not none).sum(run => Int(run.ticks)),
        ticks_wasted: ticks_of(own, run => dropped.has(run.job)),
        ticks_free: ticks_of(own, run => run.is_free),
      }
    }
  }
}
