// The rules for how each tick is used, which the general path and the fast path both have to prove.
//
// The journal is only there for proofs, and takes no room. A board claims that it has every tick so
// far, and only `report_run` and `Scheduler.rest` add to it, so no step can go round their rules.

part of pedalboard

// The payer of a free run.
const nobody = -1

spec data Journal { until: Int = 0, runs: List<Run> = [] }

// Tells the caller of a run. `before` is the scheduler as it was when the run began.
inline fn Pedal.report_run(
  edit self,
  edit journal: ProofOnly<Journal>,
  before: ProofOnly<Scheduler>,
  run: Run,
  observe: fn(Event),
) {
  proved require run.start == journal.until and run.job.effect == @effect
  proved require 1 <= run.ticks <= @ticks_owed
  proved require before.calls_for(run)
  proved require if run.lender is some(lender) { before.has_slack_for(lender, run, journal.runs) }
  proved require before.charges_no_debt_for(run, journal.runs)
  claim journal.adds_run_to(old journal, payer_of(run), run.start + run.ticks)
  claim @ticks_owed == old @ticks_owed - run.ticks

  journal = proof_only(Journal { until: run.start + run.ticks, runs: journal.runs + [run] })
  @ticks_owed = proof_only(@ticks_owed - run.ticks)
  observe(:ran(run))
}

// Lets time pass with no job running. If there's no slack either, every debt will be forgiven.
inline fn Scheduler.rest(edit self, ticks: Time, has_slack: Bool) {
  // The processor is never idle while a job is waiting.
  proved require no_job_is_waiting(@pedals)
  proved require has_slack != no_server_is_ready(@pedals, @lends_slack)

  @journal = proof_only(Journal { until: @journal.until + ticks, runs: @journal.runs })
  @now += ticks
  if not has_slack { @idle_until = @now }
}

// Slack is never spent twice, or after it expires. The lender is still on the board and has no job,
// the run is inside its period, and all that it has paid for in that period comes to one budget.
spec fn Scheduler.has_slack_for(self, lender: Effect, run: Run, earlier: [Run]) -> Bool {
  pedal = @pedals.get(lender.slot) else return false
  paid = paid_since(earlier, lender.slot, pedal.period_start())
  @lends_slack
    and pedal.status is :playing
    and pedal.effect == lender
    and not pedal.spec_has_job()
    and pedal.period_start() <= run.start
    and run.start + run.ticks <= pedal.period_end
    and paid + run.ticks <= pedal.server.reservation.budget
}

// A live effect never pays for more than one budget in a period.
spec fn Scheduler.charges_no_debt_for(self, run: Run, earlier: [Run]) -> Bool {
  pedal = @pedals.get(payer_of(run)) else return true
  paid = paid_since(earlier, payer_of(run), pedal.period_start())
  not pedal.is_live or paid + run.ticks <= pedal.server.reservation.budget
}

// Says that this is the job and the payer that the rules in README.md and NOTES.md pick, going by
// the table alone, and that the run stops before that could change.
spec fn Scheduler.calls_for(self, run: Run) -> Bool {
  pedal = @pedals.get(run.job.effect.slot) else return false
  period = pedal.server.reservation.period
  is_turn_of(@pedals, @lends_slack, run.job.effect.slot, payer_of(run))
    and (not run.is_free or run.lender is none)
    and run.job.effect == pedal.effect
    and run.job.number == pedal.newest - pedal.queued
    and run.job.deadline == run.job.release + period == pedal.period_end - pedal.queued * period
    and run.ticks <= pedal.work_left
    and nothing_is_due_before(@pedals, run.start + run.ticks)
}

// Unless it's free time, the first server runs its own job. If it has none, the most urgent job
// runs: on that server's slack if it isn't late, or else free if it's spent, or on its own budget.
spec fn is_turn_of(pedals: [Pedal], lends_slack: Bool, runner: Size, payer: Int) -> Bool {
  opaque

  if is_free_time(pedals, lends_slack) { return is_first_job(pedals, runner) and payer == nobody }
  any first in 0..pedals.size {
    is_first_server(pedals, lends_slack, first)
      and if pedals[first].spec_has_job() {
        runner == first and payer == first
      } else {
        is_first_job(pedals, runner) and payer == payer_in_slack_of(first, pedals[runner], runner)
      }
  }
}

spec fn payer_in_slack_of(lender: Size, pedal: Pedal, runner: Size) -> Int {
  if pedal.spec_jobs_behind() <= 0 {
    lender
  } else if pedal.spec_is_spent() {
    nobody
  } else {
    runner
  }
}

// The first job in line is spent, and every server that wants a turn has been postponed.
spec fn is_free_time(pedals: [Pedal], lends_slack: Bool) -> Bool {
  opaque

  only_postponed_are_ready(pedals, lends_slack)
    and any slot in 0..pedals.size { is_first_job(pedals, slot) and pedals[slot].spec_is_spent() }
}

spec fn payer_of(run: Run) -> Int {
  if run.is_free { nobody } else { (run.lender else run.job.effect).slot }
}

spec fn paid_since(runs: [Run], slot: Int, time: Int) -> Int {
  opaque

  runs.sum(run => if payer_of(run) == slot and run.start >= time { Int(run.ticks) } else { 0 })
}
