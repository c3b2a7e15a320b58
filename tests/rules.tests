// Audits random sessions against the rules in NOTES.md, knowing nothing of how the board schedules.

import pedalboard { Job, Run, Stats }
import ./sessions { Session, Tenant, play_sessions, whole_processor }

// Returns the jobs that were due while the effect was on the board.
fn jobs_due(tenant: Tenant) -> List<Job> {
  period = tenant.request.period
  List.filled_by((tenant.removed_at - tenant.request.at) / period, number => {
    release = tenant.request.at + number * period
    Job { effect: tenant.effect, number, release, deadline: release + period }
  })
}

fn finish_times(session: Session, tenant: Tenant) -> List<Int> {
  var times = List<Int>()
  for event in session.events {
    if event is :finished(job, at) and job.effect == tenant.effect {
      expect job.number == times.size
      times.push(at)
    }
  }

  times
}

// Returns when the processor last stopped being idle, as of `time`.
fn busy_since(runs: [Run], time: Int) -> Int {
  var since = 0, busy_until = 0
  for run in runs {
    if busy_until < run.start <= time { since = run.start }
    busy_until = run.start + run.ticks
  }

  since
}

fn shares_held(tenants: [Tenant], at: Int) -> List<Int> {
  tenants.filter_map(each => if each.free_at > at { some(each.request.share()) } else { none })
}

test "an effect that keeps to its budget gets all its time before each deadline" (seed: u32) {
  for session in play_sessions(seed) {
    runs = session.runs()
    for tenant in session.tenants {
      if tenant.request.temper is :erratic | :stuck { continue }
      expect tenant.stats.missed == 0
      for job in jobs_due(tenant) {
        own = runs.filter(run => run.job == job)
        expect own.sum(run => Int(run.ticks)) == tenant.works[job.number]
        expect own.all(run => job.release <= run.start and run.start + run.ticks <= job.deadline)
      }
    }
  }
}

test "shares never total more than the processor, and no refusal is needless" (seed: u32) {
  for session in play_sessions(seed) {
    for earlier, tenant in session.tenants {
      held = shares_held(session.tenants[..earlier], tenant.request.at)
      expect held.sum() + tenant.request.share() <= whole_processor
      expect tenant.free_at >= tenant.removed_at
    }

    for rejection in session.rejections {
      held = shares_held(session.tenants[..rejection.earlier_tenants], rejection.request.at)
      if held.size == session.capacity {
        expect rejection.reason == :no_free_slot
      } else {
        expect rejection.reason == :overcommitted
        expect held.sum() + rejection.request.share() > whole_processor
      }
    }
  }
}

test "slack is never spent twice, or after it expires" (seed: u32) {
  for session in play_sessions(seed) {
    runs = session.runs()
    for tenant in session.tenants {
      request = tenant.request
      finished = finish_times(session, tenant)
      paid = runs.filter(run => (run.lender else run.job.effect) == tenant.effect)
      for at, loan in paid {
        if loan.lender is none { continue }
        number = (loan.start - request.at) / request.period
        release = request.at + number * request.period
        expect session.lends_slack and finished[number] <= loan.start
        expect loan.start + loan.ticks <= min(release + request.period, tenant.removed_at)

        // The lender has paid no more than it was due in this period, nor in all the periods that
        // have started since the processor was last idle.
        idle_until = busy_since(runs, loan.start)
        for first in [number, max(idle_until - request.at, 0).ceil_div(request.period)] {
          spent = paid[..at + 1].filter(run => run.start >= request.at + first * request.period)
          expect spent.sum(run => Int(run.ticks)) <= (number - first + 1) * request.budget
        }
      }
    }
  }
}

test "exactly one job runs whenever any is waiting" (seed: u32) {
  for session in play_sessions(seed) {
    var running = List.filled(session.end, 0), wanted = List.filled(session.end, 0)
    for run in session.runs() {
      for tick in run.start..run.start + run.ticks { running[tick] += 1 }
    }

    for tenant in session.tenants {
      finished = finish_times(session, tenant)
      for tick in tenant.request.at..tenant.removed_at {
        newest = (tick - tenant.request.at) / tenant.request.period
        if newest >= finished.size or finished[newest] > tick { wanted[tick] = 1 }
      }
    }

    expect running == wanted
  }
}

test "every miss is reported once, and every job is counted" (seed: u32) {
  for session in play_sessions(seed) {
    runs = session.runs()
    misses =
      session.events.filter_map(event => if event is :missed(job) { some(job) } else { none })
    for tenant in session.tenants {
      finished = finish_times(session, tenant)
      due = jobs_due(tenant)
      late = due.filter(job => job.number >= finished.size or finished[job.number] > job.deadline)
      expect misses.filter(job => job.effect == tenant.effect) == late

      own = runs.filter(run => run.job.effect == tenant.effect)
      lateness = late.filter_map(job => finished.get(job.number).map(at => at - job.deadline))
      expect tenant.stats == Stats {
        released: due.size + 1,
        finished: finished.size,
        missed: late.size,
        worst_lateness: lateness.max() else 0,
        ticks_run: own.sum(run => Int(run.ticks)),
        ticks_borrowed: own.filter(run => run.lender is not none).sum(run => Int(run.ticks)),
      }
    }
  }
}
