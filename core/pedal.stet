// One slot's effect, with its server, its jobs and its figures.

part of pedalboard

// A slot is draining while it holds the share of an effect that has been removed.
type Status = vacant | playing | draining

// A slot's row in the board's table. Unfinished jobs are only counted, so a backlog of any length
// takes no room. The figures that would change with every run are worked out when they're read.
type Pedal {
  effect: Effect,
  server: Server,
  period_end: Deadline,  // For a slot that's draining, this is when it will be free.
  work_left: Work = 0,   // This is the oldest unfinished job's, or 0 if there isn't one.
  work_asked: Work = 0,  // This is all that the latest job to begin needed.
  work_taken: u64 = 0,   // The total of the jobs that have begun, less what dropped ones lacked.
  newest: Int = -1,      // The number of the latest job that was released.
  queued: Int = 0,       // How many jobs are behind the oldest unfinished one.
  drop_streak: Int = 0,  // How many jobs have been dropped since one last finished.
  missed: Int = 0,
  dropped: Int = 0,
  worst_lateness: Int = 0,
  ticks_borrowed: Int = 0,
  ticks_wasted: Int = 0,
  ticks_free: Int = 0,
  next_budget: Time,  // This is in force from its next release.
  cover: Cover,
  status: Status,
  is_live: Bool = false,
  // Whether a job has asked for more than the budget: ever, and since its debt was last forgiven.
  has_ever_overrun: ProofOnly<Bool> = proof_only(false),
  has_overrun: ProofOnly<Bool> = proof_only(false),
  // The ticks that its jobs have asked for, less those of the runs that have been reported.
  ticks_owed: ProofOnly<Int> = proof_only(0),
  jobs_begun: ProofOnly<Int> = proof_only(0),
  is_miss_reported: ProofOnly<Bool> = proof_only(false),  // This is about the newest job.
}

// Its first job is due to be released now.
fn Pedal.new(effect: Effect, reservation: Reservation, now: Time, is_live: Bool) -> Pedal {
  Pedal {
    effect,
    server: Server.new(reservation, now),
    period_end: now,
    next_budget: reservation.budget,
    cover: Cover.new(reservation.budget),
    status: :playing,
    is_live,
  }
}

fn Pedal.vacant() -> Pedal {
  unused = Pedal.new(Effect { slot: 0, serial: 0 }, Reservation { budget: 1, period: 1 }, 0, false)
  Pedal { ..unused, status: :vacant }
}

fn Pedal.has_job(self) -> Bool {
  claim if @status is :playing { result == @spec_has_job() }

  @work_left > 0
}

fn Pedal.is_postponed(self) -> Bool { @server.deadline > @period_end }

// A debt is forgiven if there's been a time in this period when no server wanted a turn, because
// then nobody is still owed what it had early. The server itself isn't renewed until its release.
inline fn Pedal.is_forgiven(self, idle_until: Time) -> Bool {
  claim if @status is :playing { result == @spec_is_forgiven(idle_until) }

  idle_until > @period_end - @server.reservation.period
}

// A server that has been postponed has drawn on a later budget. A live effect never touches it.
inline fn Pedal.is_in_debt(self, idle_until: Time) -> Bool {
  claim if @status is :playing { result == @spec_is_in_debt(idle_until) }

  @is_postponed() and not @is_forgiven(idle_until) and not @is_live
}

// A live effect's server sits out the rest of the period once it's postponed. So it's only
// postponed once, and starts the next period with a whole budget that's due at that period's end.
fn Pedal.is_spent(self) -> Bool {
  claim result == @spec_is_spent()

  @is_live and @is_postponed()
}

// What's left of a later period's budget isn't slack, since that period's job may need it.
inline fn Pedal.has_slack(self) -> Bool {
  not @has_job() and @server.left > 0 and not @is_postponed()
}

// A live effect's drops count against it, or a stuck one would take the slack. But it may only have
// stalled, so it gets another chance each time that their number doubles.
fn Pedal.has_another_chance(self) -> Bool { @drop_streak.is_power_of_two() }

// An ordinary effect queues its overdue jobs and a live one drops them. So one of the two counts is
// always 0, and the larger is the one for this kind of effect.
fn Pedal.jobs_behind(self) -> Int {
  claim if @has_one_count() { result == @spec_jobs_behind() }

  if @has_another_chance() { 0 } else { max(@queued, @drop_streak) }
}

spec fn Pedal.has_one_count(self) -> Bool {
  @queued >= 0 and @drop_streak >= 0 and if @is_live { @queued == 0 } else { @drop_streak == 0 }
}

fn Pedal.is_late(self) -> Bool { @jobs_behind() > 0 }

// The lowest rank is first. Jobs that can still be on time go by their own deadlines and not their
// servers'. Late effects follow, starting with the one that's closest to catching up.
fn Pedal.rank_in_line(self) -> Int {
  claim if @has_one_count() { result == @spec_rank_in_line() }

  if @is_late() { servers.last_deadline + @jobs_behind() } else { @period_end }
}

// Returns the job that was released `age` periods before the newest.
inline fn Pedal.job(self, age: Int) -> Job {
  period = @server.reservation.period
  deadline = @period_end - age * period
  Job { effect: @effect, number: @newest - age, release: deadline - period, deadline }
}

inline fn Pedal.newest_job(self) -> Job { @job(0) }

inline fn Pedal.oldest_job(self) -> Job { @job(@queued) }

fn Pedal.stats(self) -> Stats {
  released = @newest + 1
  Stats {
    released,
    finished: released - @dropped - @queued - Int(@has_job()),
    missed: @missed,
    dropped: @dropped,
    worst_lateness: @worst_lateness,
    ticks_run: Int(@work_taken - u64(@work_left)),
    ticks_borrowed: @ticks_borrowed,
    ticks_wasted: @ticks_wasted,
    ticks_free: @ticks_free,
  }
}

inline fn Pedal.open_period(edit self, now: Time, idle_until: ProofOnly<Time>) {
  // A period ends on time, with a miss reported exactly if its job is unfinished.
  proved require now == @period_end and @is_miss_reported == (@work_left > 0)

  // A live effect carries no work over, and has a whole budget that's due at the period's end.
  proved require if @is_live {
    @ticks_owed == 0
      and @server.left == @server.reservation.budget
      and @server.deadline == now + @server.reservation.period
  }

  @is_miss_reported = proof_only(false)
  @has_overrun = proof_only(@has_overrun and not @spec_is_forgiven(idle_until))
  @period_end = now + @server.reservation.period
  @newest += 1
}

inline fn Pedal.begin_job(edit self, work: Work) {
  // Jobs begin one at a time and in order, so none is skipped.
  proved require @ticks_owed == 0 and @jobs_begun == @newest - @queued <= servers.last_deadline

  @jobs_begun = proof_only(@jobs_begun + 1)
  @has_ever_overrun = proof_only(@has_ever_overrun or work > @server.reservation.budget)
  @has_overrun = proof_only(@has_overrun or work > @server.reservation.budget)
  @ticks_owed = proof_only(@ticks_owed + work)
  @work_left = work
  @work_asked = work
  @work_taken += u64(work)
}

inline fn Pedal.finish_job(edit self, now: Time, observe: fn(Event)) {
  job = @oldest_job()
  @worst_lateness = max(@worst_lateness, now - job.deadline)
  @report_finish(job, now, observe)
}

// Any job that finishes clears the count of drops.
inline fn Pedal.report_finish(edit self, job: Job, now: Time, observe: fn(Event)) {
  @drop_streak = 0
  observe(:finished(job, now))
}

inline fn Pedal.report_miss(edit self, observe: fn(Event)) {
  // Only an effect that has run over can miss, and not once its debt has been forgiven.
  proved require @has_overrun and @has_ever_overrun

  // A live job can only miss by running over itself, whatever came before it.
  proved require not @is_live or @work_asked > @server.reservation.budget
  proved require @ticks_owed > 0 and not @is_miss_reported

  @is_miss_reported = proof_only(true)
  @missed += 1
  observe(:missed(@newest_job()))
}

fn Pedal.drop_job(edit self, observe: fn(Event)) {
  // Only a live job is dropped, and only once its miss has been reported.
  proved require @is_live and @is_miss_reported

  lacking = @work_left
  @is_miss_reported = proof_only(false)
  @ticks_owed = proof_only(0)
  @work_left = 0
  @work_taken -= u64(lacking)
  @ticks_wasted += @work_asked - lacking
  @dropped += 1
  @drop_streak += 1
  observe(:dropped(@newest_job(), lacking))
}

inline fn Pedal.postpone(edit self, observe: fn(Event)) {
  @server.postpone()
  observe(:postponed(@effect, @server.deadline))
}

// Unless a job is under way, asks what the next one needs. One that needs no time finishes at once.
fn Pedal.load_next_job(edit self, now: Time, work_of: fn(Job) -> Work, observe: fn(Event)) {
  proved require @has_sound_figures(now)
  claim @is_in_period_of(old self) and identical(@server, old @server)
  claim if old @queued >= 0 { @queued >= 0 and (@has_job() or @queued == 0) }
  claim @queued + Int(@has_job()) <= old @queued + Int((old self).has_job())
  claim @has_asked_since(old self) and @has_sound_figures(now)

  while @work_left == 0 and @queued > 0 {
    // Each job that's begun here fits the budget, or is noted as an overrun.
    invariant @has_asked_since(old self) and @has_sound_figures(now)

    @queued -= 1
    @begin_job(work_of(@oldest_job()))
    if @work_left == 0 { @finish_job(now, observe) }
  }
}
