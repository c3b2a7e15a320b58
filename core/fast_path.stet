// The loop that plays a board whose timers are all in the lineup.
//
// It does the common steps itself, for effects that are on schedule, and hands the rest to
// `dispatch` and `fire_timer`. It has to give exactly the events that those two would. Its time
// goes on mispredicted branches, so measure demo/set.stet before and after rearranging any.

part of pedalboard

// Starting the loop isn't worth it for a call that ends before the first timer.
fn Scheduler.suits_fast_path(self, end: Time) -> Bool {
  @timers.first() is none and @lineup.timer(@lineup.first()) <= end
}

simd fn Scheduler.play_lineup(edit self, end: Time, work_of: fn(Job) -> Work, observe: fn(Event)) {
  proved require @is_safe(@now) and @now <= end and @timers.first() is none and @pedals.size > 0
  claim @now == end and @is_safe(@now)
  claim nothing_is_due_before(@pedals, end + 1) and has_tenants_of(@pedals, old @pedals, end)

  // These two are needed by every turn, so they're kept in variables, and passed to and from the
  // general path by hand. A server in the lineup goes first if its deadline is before `rival`.
  var now: Time = @now, rival = @ready.first_key()
  loop {
    invariant @is_safe(now) and now <= end

    // No effect comes or goes, except by draining.
    invariant has_tenants_of(@pedals, old @pedals, end)

    // The high slots stay empty, and `rival` is up to date.
    invariant identical(@timers, old @timers) and rival == @ready.first_key()
    decreases timer_travel(@pedals, end)

    proof lineup_has_first_timer(self, now)
    slot = @lineup.first()
    timer = @lineup.timer(slot)
    stop: Time = min(timer, end)

    // This is planned before the turns, so that the processor can work on both at once.
    move = @lineup.plan(@pedals[slot].server.reservation.period)

    spec planned = self
    while now < stop {
      invariant @is_safe(now) and now <= stop
      invariant @has_timers_of(planned) and rival == @ready.first_key()
      decreases stop - now

      payer = @lineup.first_of(@lineup.ready)
      if @lineup.ready != 0 and @lineup.waiting != 0 and @pedals[payer].server.deadline < rival {
        // The loop's own test would end it too, but the set is about 5% slower without the `break`.
        is_cut_short = @play_fast_turn(payer, edit now, stop, edit rival, observe)
        if is_cut_short { break }
      } else {
        @now = now
        has_run = @lineup.waiting == 0 and @lineup.ready != 0 and @try_late_job(stop, observe)
        if not has_run { @dispatch(stop - now, work_of, observe) }
        (now, rival) = (@now, @ready.first_key())
      }
    }

    if timer > end { break }
    if @pedals[slot].can_start_fast_period(now) {
      @start_fast_period(slot, move, now, work_of, observe)
    } else {
      @now = now
      @fire_timer(slot, work_of, observe)
      rival = @ready.first_key()
    }

    proof timers_move_on(@pedals, planned.pedals, slot, end)
  }

  @now = now
}

// Plays the turn of the lineup's first server, for a job that isn't late. Returns true if `stop`
// came before the end of both the job and the budget. It flips just the marks that change, since
// `requeue` would have to search for the slots' places.
inline fn Scheduler.play_fast_turn(
  edit self,
  payer: Size,
  edit now: Time,
  stop: Time,
  edit rival: Int,
  observe: fn(Event),
) -> Bool {
  proved require @is_safe(now) and now < stop and nothing_is_due_before(@pedals, stop)
  proved require @timers.first() is none and @lineup.ready != 0 and @lineup.waiting != 0
  proved require payer == @lineup.first_of(@lineup.ready) and payer < @pedals.size
  proved require @pedals[payer].server.deadline < rival == @ready.first_key()
  claim @is_safe(now) and @has_timers_of(old self) and old now < now <= stop
  claim rival == @ready.first_key() and (now == stop or not result)

  // The payer runs its own job if it has one, and otherwise lends to the first in line.
  (ready, waiting) = (@lineup.ready, @lineup.waiting)
  payer_place = first_place(ready)
  candidates = if waiting & payer_place != 0 { payer_place } else { waiting }
  runner = @lineup.first_of(candidates)
  proof lineup_picks_rightly(self, now, payer, candidates)
  proof starts_turn(self, now, payer, runner)
  prove @is_right_at(payer, now) and @is_right_at(runner, now)
  prove stop <= @pedals[payer].period_end and stop <= @pedals[runner].period_end
  work = @pedals[runner].work_left
  edit paying = @pedals[payer]
  proof periods_follow_on(paying)
  left = paying.server.left
  ticks: Time = min(min(stop - now, left), work)
  paying.server.spend(now, ticks)
  lender = if payer == runner { none } else { some(paying.effect) }

  edit pedal = @pedals[runner]
  job = pedal.newest_job()
  run = Run { job, start: now, ticks, lender }
  pedal.report_run(edit @journal, proof_only(old self), run, observe)
  now += ticks
  pedal.work_left = work - ticks
  pedal.ticks_borrowed += if payer == runner { 0 } else { ticks }

  var is_cut_short = false
  if ticks == work {
    // The job is on time, so the lateness that `finish_job` would work out can't count.
    pedal.report_finish(job, now, observe)
    @lineup.waiting = waiting ^ first_place(candidates)
    if ticks == left { @lineup.ready = ready ^ payer_place }
    if not @lends_slack or pedal.is_postponed() {
      // Whatever budget it has left isn't slack.
      @lineup.ready &= ~first_place(candidates)
      @ready.remove(runner)
      rival = @ready.first_key()
    }
  } else if ticks == left {
    @lineup.ready = ready ^ payer_place
    if payer == runner {
      pedal.postpone(observe)
      if not pedal.is_live { @ready.set(runner, pedal.server.deadline) }
      rival = @ready.first_key()
    }
  } else {
    is_cut_short = true
  }

  proof ends_fast_turn(old self, self, old now, now, payer, runner)
  is_cut_short
}

// Says that it has no job to report, no debt and no change of budget, as its period ends.
inline fn Pedal.can_start_fast_period(self, now: Time) -> Bool {
  @status is :playing and not @has_job() and @server.deadline <= now and @has_steady_budget()
}

// Starts an effect's next period, by a move that was planned earlier.
inline fn Scheduler.start_fast_period(
  edit self,
  slot: Size,
  move: lineups.Move,
  now: Time,
  work_of: fn(Job) -> Work,
  observe: fn(Event),
) {
  proved require @is_safe(now) and slot < @pedals.size and slot == @lineup.first()
  proved require @pedals[slot].can_start_fast_period(now) and now == @pedals[slot].period_end
  proved require @lineup.is_plan(move, now + @pedals[slot].server.reservation.period)
  claim @is_safe(now) and has_tenants_of(@pedals, old @pedals, now)
  claim has_moved_timer(@pedals, old @pedals, slot)
  claim identical(@timers, old @timers) and identical(@ready, old @ready)

  edit pedal = @pedals[slot]
  pedal.server.renew(now)
  pedal.open_period(now, proof_only(@idle_until))
  @lineup.advance(move)
  job = pedal.newest_job()
  pedal.begin_job(work_of(job))
  if not pedal.has_job() {
    pedal.report_finish(job, now, observe)
    @lineup.mark(slot, is_ready: @lends_slack, is_waiting: false)
  }

  proof ends_fast_timer(old self, self, now, slot)
}

// While no job can borrow, runs the first late one on its own budget as the slack runs out. It
// stops short of anything else, such as that job finishing or being live, and returns whether it
// ran at all. A runaway takes many turns here, so the queues are only brought up to date once.
simd fn Scheduler.try_late_job(edit self, stop: Time, observe: fn(Event)) -> Bool {
  proved require @can_play(stop - @now) and @keeps_rules(@now)
  proved require @lineup.waiting == 0 and @timers.first() is none
  claim @is_safe(@now) and @has_timers_of(old self) and old @now <= @now <= stop
  claim result == (@now > old @now)

  slot = @waiting.first()?.slot else return false
  proof late_job_is_first(self, slot)
  if @pedals[slot].is_live { return false }
  rival = @ready.first_key()
  var now: Time = @now, ready = @lineup.ready, was_postponed = false
  while ready != 0 {
    invariant old @now <= now < stop and nothing_is_due_before(@pedals, stop)
    invariant shares_match(@shares, @pedals) and @timers_match()
    invariant identical(self, Scheduler { ..old self, pedals: @pedals, journal: @journal })
      and @has_timers_of(old self)
    invariant rows_are_sound(@pedals, now) and @queues_match_but_for(slot, ready)
    invariant is_first_job(@pedals, slot) and @pedals[slot].queued > 0 and @keeps_rules(now)
    invariant if was_postponed {
      @pedals[slot].is_postponed()
    } else {
      @pedals[slot].server.deadline == (old @pedals)[slot].server.deadline
    }

    decreases stop - now

    owner = @lineup.first_of(ready)
    proof slack_is_first(self, now, slot, ready)
    prove @pedals[owner].is_sound(owner, now) and @pedals[slot].is_sound(slot, now)
    proof periods_follow_on(@pedals[slot])
    slack = @pedals[owner].server.left
    ticks: Time = min(min(stop - now, @pedals[slot].server.left), slack)
    if rival <= @pedals[owner].server.deadline or ticks >= @pedals[slot].work_left { break }
    proof starts_turn(self, now, owner, slot)
    spec (before, start, was_ready) = (self, now, ready)
    @pedals[owner].server.spend(now, ticks)
    place = first_place(ready)
    ready ^= if ticks == slack { place } else { 0 }

    edit pedal = @pedals[slot]
    pedal.server.spend(now, ticks)
    run = Run { job: pedal.oldest_job(), start: now, ticks, lender: none }
    pedal.report_run(edit @journal, proof_only(before), run, observe)
    now += ticks
    pedal.work_left -= ticks
    if pedal.server.left == 0 {
      pedal.postpone(observe)
      was_postponed = true
    }

    proof ends_late_turn(before, self, start, now, slot, was_ready, ready)
    if now == stop { break }
  }

  spec unlisted = self
  if was_postponed {
    @ready.set(slot, @pedals[slot].server.deadline)
    @unpostponed.set(slot, false)
  }

  has_run = now > @now
  (@now, @lineup.ready) = (now, ready)
  proof queues_catch_up(unlisted, self, slot)
  has_run
}
