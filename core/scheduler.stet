// A board's table and queues, and the general path, which can take any step.

part of pedalboard

// The lineup has the timers of the lowest 64 slots, and does their queueing while they're on
// schedule. The tournaments take over for an effect that's late or postponed, and for higher slots.
type Scheduler {
  lineup: Lineup,
  now: Time,
  idle_until: Time,  // The end of the latest stretch with no server that wanted a turn.
  admissions: Int,
  pedals: List<Pedal>,
  shares: Shares,
  timers: Tournament,   // Slots in use, less 64, by when their periods end or they have drained.
  ready: Tournament,    // Servers that have a job or slack and aren't spent, by their deadlines.
  waiting: Tournament,  // Effects that have a job, by their ranks.
  unpostponed: Roster,  // The servers in `ready` that are on this period's budget.
  lends_slack: Bool,
  // Until a live effect is admitted, no turn has to look for free time.
  has_had_live: Bool = false,
  journal: ProofOnly<Journal> = proof_only(Journal {}),
}

fn Scheduler.new(capacity: Size, lends_slack: Bool) -> Scheduler {
  claim result.now == 0 and result.is_safe(0)

  empty = Scheduler {
    now: 0,
    lends_slack,
    idle_until: 0,
    admissions: 0,
    pedals: List.filled(capacity, Pedal.vacant()),
    shares: Shares.new(capacity),
    lineup: Lineup.new(),
    timers: Tournament.new(max(capacity - seats, 0)),
    ready: Tournament.new(capacity),
    waiting: Tournament.new(capacity),
    unpostponed: Roster.new(capacity),
  }

  proof postponed_are_schedulable(empty)
  empty
}

fn Scheduler.admit(edit self, budget: Int, period: Int, is_live: Bool) -> Effect fails Refusal {
  proved require @is_safe(@now)
  claim @now == old @now and @is_safe(@now)

  if not 1 <= budget <= period <= max_time { fail :invalid_reservation }
  reservation = Reservation { budget, period }
  slot = @pedals.find_where(each => each.status is :vacant) else fail :no_free_slot
  proof totals_match(@shares, @pedals)
  if not @shares.reserve(slot, reservation) { fail :overcommitted }

  effect = Effect { slot, serial: @admissions }
  @admissions = @admissions.checked_add(1) else out_of_serials()
  @pedals[slot] = Pedal.new(effect, reservation, @now, is_live)
  if is_live { @has_had_live = true }
  @set_timer(slot, @now)
  proof timer_keeps_rules(old self, self, @now, slot)
  effect
}

fn out_of_serials() -> never { panic("a board can't admit more than 2^63 - 1 effects") }

fn Scheduler.remove(edit self, effect: Effect) -> Departure? {
  proved require @is_safe(@now)
  claim @now == old @now and @is_safe(@now)

  stats = try @stats(effect)
  free_at = @share_free_at(effect.slot)
  if effect.slot < seats {
    @lineup.mark(effect.slot, is_ready: false, is_waiting: false)
  }

  @ready.remove(effect.slot)
  @waiting.remove(effect.slot)
  @unpostponed.set(effect.slot, false)
  if free_at == @now {
    @vacate(effect.slot)
  } else {
    @pedals[effect.slot].status = :draining
    @pedals[effect.slot].period_end = free_at
    @set_timer(effect.slot, free_at)
  }

  proof removal_keeps_leads(old self, self, effect.slot, free_at)
  proof fresh_start_keeps_journal(old self, self, @now, effect.slot)
  Departure { stats, free_at }
}

fn Scheduler.is_playing(self, effect: Effect) -> Bool {
  @pedals.get(effect.slot) is some(pedal) and pedal.status is :playing and pedal.effect == effect
}

fn Scheduler.stats(self, effect: Effect) -> Stats? {
  if @is_playing(effect) { @pedals[effect.slot].stats() } else { none }
}

fn Scheduler.run_until(edit self, end: Time, work_of: fn(Job) -> Work, observe: fn(Event)) {
  proved require @is_safe(@now) and @now <= end
  claim @now == end and @is_safe(@now)
  claim nothing_is_due_before(@pedals, end + 1) and has_tenants_of(@pedals, old @pedals, end)

  while not @suits_fast_path(end) {
    invariant @is_safe(@now) and @now <= end
    decreases timer_travel(@pedals, end)

    timer = @first_timer()
    stop = min(timer.key, end)
    spec before = self
    while @now < stop {
      // A turn changes no timer, so `timer` is still the first.
      invariant @is_safe(@now) and @now <= stop and @has_timers_of(before)
      decreases stop - @now

      @dispatch(stop - @now, work_of, observe)
    }

    if timer.key > end { return }
    @fire_timer(timer.slot, work_of, observe)
    proof timers_move_on(@pedals, before.pedals, timer.slot, end)
  }

  @play_lineup(end, work_of, observe)
}

fn Scheduler.first_timer(self) -> Entry {
  proved require @is_consistent(@now)
  claim @now <= result.key and nothing_is_due_before(@pedals, result.key)
  claim result.key == right_timer(@pedals, result.slot)
  claim result.slot >= seats or result.slot == @lineup.first()

  proof lineups.first_is_earliest(@lineup)
  proof tournament.first_is_smallest(@timers)
  slot = @lineup.first()
  if @timers.first() is some(high) and high.key < @lineup.timer(slot) {
    Entry { key: high.key, slot: seats + high.slot }
  } else {
    Entry { key: @lineup.timer(slot), slot }
  }
}

fn Scheduler.set_timer(edit self, slot: Size, timer: Deadline) {
  proved require @has_room() and slot < @pedals.size

  if slot < seats { @lineup.set(slot, timer) } else { @timers.set(slot - seats, timer) }
}

// Returns the head of a queue that's split between the lineup and a tournament.
inline fn Scheduler.first_in(self, places: Places, others: Tournament) -> Size? {
  other = others.first()
  if places == 0 { return other?.slot }
  slot = @lineup.first_of(places)
  if other is some(entry) and (Int(entry.key), entry.slot) < (Int(@lineup.timer(slot)), slot) {
    entry.slot
  } else {
    slot
  }
}

inline fn Scheduler.first_server(self) -> Size? {
  proved require @is_consistent(@now)
  claim if result is some(slot) {
    is_first_server(@pedals, @lends_slack, slot)
  } else {
    no_server_is_ready(@pedals, @lends_slack)
  }

  proof lineups.first_of_is_earliest(@lineup, @lineup.ready)
  proof tournament.first_is_smallest(@ready)
  @first_in(@lineup.ready, @ready)
}

inline fn Scheduler.first_job(self) -> Size? {
  proved require @is_consistent(@now)
  claim if result is some(slot) { is_first_job(@pedals, slot) } else { no_job_is_waiting(@pedals) }

  proof lineups.first_of_is_earliest(@lineup, @lineup.waiting)
  proof tournament.first_is_smallest(@waiting)
  @first_in(@lineup.waiting, @waiting)
}

// Time is free while every server that wants a turn is postponed, since none of them is owed any.
// It only goes to the first job in line, and only if that's spent.
inline fn Scheduler.free_runner(self) -> Size? {
  proved require @is_consistent(@now)
  claim (result is not none) == is_free_time(@pedals, @lends_slack)
  claim if result is some(slot) {
    is_first_job(@pedals, slot) and @pedals[slot].spec_is_spent()
  } else {
    no_job_is_waiting(@pedals) or not no_server_is_ready(@pedals, @lends_slack)
  }

  proof roster_finds_free_time(self)
  if not @has_had_live or @lineup.ready != 0 or not @unpostponed.is_empty() { return none }
  slot = try @first_job()
  if @pedals[slot].is_spent() { slot } else { none }
}

// Gives the server with the earliest deadline its turn, for up to `limit` ticks, unless it's free
// time.
simd fn Scheduler.dispatch(edit self, limit: Time, work_of: fn(Job) -> Work, observe: fn(Event)) {
  proved require @can_play(limit) and @keeps_rules(@now)
  claim @has_played(old self, limit) and @keeps_rules(@now)
  claim @idle_until
    == if no_server_is_ready(old @pedals, @lends_slack) { @now } else { old @idle_until }

  if @free_runner() is some(runner) {
    @run_free(runner, limit, observe)
    if @first_server() is none { @idle_until = @now }
    proof free_time_keeps_rules(old self, self, runner)
    return
  }

  slot = @first_server() else {
    @rest(limit, has_slack: false)
    proof postponed_are_schedulable(self)
    return
  }

  if @pedals[slot].has_job() {
    @run_job(slot, slot, limit, work_of, observe)
    proof turn_keeps_rules(old self, self, old @now, @now, slot, slot)
  } else {
    @offer_slack(slot, limit, work_of, observe)
  }
}

// Slack stays in its owner's server and keeps its turn, so to everyone else it's as if the owner
// had used its whole budget. That's why lending can't make anyone miss who keeps to a budget.
inline fn Scheduler.offer_slack(
  edit self,
  lender: Size,
  limit: Time,
  work_of: fn(Job) -> Work,
  observe: fn(Event),
) {
  proved require @can_play(limit) and is_first_server(@pedals, @lends_slack, lender)
  proved require not @pedals[lender].has_job() and @keeps_rules(@now)
  claim @has_played(old self, limit) and @keeps_rules(@now) and @idle_until == old @idle_until

  next = @first_job()

  // A lender is on this period's budget, so it isn't free time, and the first in line runs.
  proof if next is some(slot) { starts_turn(self, @now, lender, slot) }
  if next is some(slot) and not @pedals[slot].is_late() {
    @run_job(slot, lender, limit, work_of, observe)
    proof turn_keeps_rules(old self, self, old @now, @now, lender, slot)
    return
  }

  // With no borrower, the slack runs out as time passes, since saving it would delay later jobs. A
  // late effect may run meanwhile, but pays for itself, so that a runaway's deadline still recedes.
  // One that's spent has nothing to pay with, and runs free.
  start = @now
  ticks = min(@pedals[lender].server.left, limit)
  match next {
    some(slot) if @pedals[slot].is_spent() => @run_free(slot, ticks, observe)
    some(slot) => @run_job(slot, slot, ticks, work_of, observe)
    none => @rest(ticks, has_slack: true)
  }

  prove @is_right_at(lender, @now) and identical(@pedals[lender], (old @pedals)[lender])
  spec uncharged = self
  @pedals[lender].server.spend(start, @now - start)
  @requeue_if_exhausted(lender, observe)
  proof ends_turn(uncharged, self, @now, @now, lender, lender)
  proof turn_keeps_rules(old self, self, start, @now, lender, next else lender)
}

// Runs a slot's oldest job at the payer's expense, until it finishes, the payer's budget is
// exhausted or `limit` ticks have passed.
inline fn Scheduler.run_job(
  edit self,
  slot: Size,
  payer: Size,
  limit: Time,
  work_of: fn(Job) -> Work,
  observe: fn(Event),
) {
  proved require @can_play(limit) and slot < @pedals.size and payer < @pedals.size
  proved require @pedals[slot].spec_has_job() and @pedals[payer].is_ready(@lends_slack)
  proved require payer == slot or not @pedals[payer].has_job()
  proved require is_turn_of(@pedals, @lends_slack, slot, payer)
  proved require @journal.until == @now and @pedals[payer].has_unspent_budget(payer, @journal.runs)
  claim @journal.adds_run_to(old @journal, payer, @now)
  claim @has_played(old self, limit) and @has_charged(old self, payer, slot, @now - old @now)

  prove @is_right_at(payer, @now) and @is_right_at(slot, @now)
  prove @now + limit <= @pedals[payer].period_end and @now + limit <= @pedals[slot].period_end
  wanted = min(@pedals[slot].work_left, limit)
  edit paying = @pedals[payer]
  proof periods_follow_on(paying)
  ticks = min(wanted, paying.server.left)
  lender = if payer == slot { none } else { some(paying.effect) }
  paying.server.spend(@now, ticks)

  edit pedal = @pedals[slot]
  run = Run { job: pedal.oldest_job(), start: @now, ticks, lender }
  pedal.report_run(edit @journal, proof_only(old self), run, observe)
  @now += ticks
  pedal.work_left -= ticks
  if payer != slot { pedal.ticks_borrowed += ticks }

  if pedal.work_left == 0 {
    pedal.finish_job(@now, observe)
    if pedal.queued > 0 { pedal.load_next_job(@now, work_of, observe) }
    @requeue(slot, observe)
  }

  @requeue_if_exhausted(payer, observe)
  proof ends_turn(old self, self, old @now, @now, payer, slot)
}

// Runs a spent job on nobody's budget, until it finishes or `limit` ticks have passed.
simd fn Scheduler.run_free(edit self, slot: Size, limit: Time, observe: fn(Event)) {
  proved require @can_play(limit) and slot < @pedals.size and @journal.until == @now
  proved require @pedals[slot].spec_has_job() and @pedals[slot].spec_is_spent()
  proved require is_turn_of(@pedals, @lends_slack, slot, nobody)
  claim @has_played(old self, limit) and @has_run_free(old self, slot)
  claim @idle_until == old @idle_until

  edit pedal = @pedals[slot]
  ticks = min(pedal.work_left, limit)
  run = Run { job: pedal.newest_job(), start: @now, ticks, lender: none, is_free: true }
  pedal.report_run(edit @journal, proof_only(old self), run, observe)
  @now += ticks
  pedal.work_left -= ticks
  pedal.ticks_free += ticks

  if pedal.work_left == 0 {
    pedal.finish_job(@now, observe)
    @requeue(slot, observe)
  }

  proof ends_turn(old self, self, old @now, @now, slot, slot)
}

simd fn Scheduler.fire_timer(edit self, slot: Size, work_of: fn(Job) -> Work, observe: fn(Event)) {
  proved require @can_fire(slot)
  claim @has_fired(old self, slot) and @keeps_rules(@now)
  claim has_moved_timer(@pedals, old @pedals, slot)

  if @pedals[slot].status is :draining {
    @vacate(slot)
    proof timer_keeps_rules(old self, self, @now, slot)
  } else {
    @start_period(slot, work_of, observe)
    proof release_keeps_rules(old self, self, slot)
  }
}

// Reports the job that was due now if it's unfinished, drops it if it's live, and releases another.
inline fn Scheduler.start_period(
  edit self,
  slot: Size,
  work_of: fn(Job) -> Work,
  observe: fn(Event),
) {
  proved require @can_fire(slot) and @pedals[slot].status is :playing
  claim @has_fired(old self, slot) and @changes_one_row(old self, slot)
  claim @has_released(old self, slot)

  proof deadline_is_met(self, @now, slot)
  edit pedal = @pedals[slot]
  proof periods_follow_on(pedal)
  if pedal.has_job() {
    pedal.report_miss(observe)
    if pedal.is_live { pedal.drop_job(observe) }
  }

  // An effect that's in debt has already drawn this period's budget, so it doesn't get another.
  was_in_debt = pedal.is_in_debt(@idle_until)
  was_steady = pedal.has_steady_budget()
  if pedal.has_change_to_apply() { pedal.server.resize(pedal.next_budget) }
  if not was_in_debt { pedal.server.renew(@now) }
  pedal.open_period(@now, proof_only(@idle_until))
  pedal.queued += 1
  pedal.load_next_job(@now, work_of, observe)
  if slot < seats {
    move = @lineup.plan(pedal.server.reservation.period)
    @lineup.advance(move)
  } else {
    @timers.set(slot - seats, pedal.period_end)
  }

  @requeue(slot, observe)

  // This comes last, since a wait goes by the server's deadline, which `requeue` may push back.
  if not was_steady { @settle_share(slot, was_in_debt) }
  prove @pedals[slot].is_sound(slot, @now)
}

inline fn Scheduler.requeue_if_exhausted(edit self, slot: Size, observe: fn(Event)) {
  edit pedal = @pedals[slot]
  if pedal.server.left > 0 { return }
  if pedal.queued == 0 { return @requeue(slot, observe) }

  // A runaway can do this on every tick. It's already out of the lineup, and keeps its rank.
  pedal.postpone(observe)
  @unpostponed.set(slot, false)
  @ready.set(slot, pedal.server.deadline)
}

// Brings the queues up to date after a change to a slot's jobs or budget.
inline fn Scheduler.requeue(edit self, slot: Size, observe: fn(Event)) {
  proved require @has_room() and slot < @pedals.size and @pedals[slot].status is :playing
  proved require @pedals[slot].has_one_count()
  claim @has_timers_of(old self) and differs_only_at(@pedals, old @pedals, slot, slot)
  claim identical(self, Scheduler {
    ..old self,
    lineup: @lineup,
    pedals: @pedals,
    ready: @ready,
    waiting: @waiting,
    unpostponed: @unpostponed,
  })

  claim @ready.slots() == (old @ready).slots() and @waiting.slots() == (old @waiting).slots()
  claim @unpostponed.slots() == (old @unpostponed).slots()
  claim identical(@pedals[slot], Pedal { ..(old @pedals)[slot], server: @pedals[slot].server })
  claim @pedals[slot].has_paid((old @pedals)[slot], 0)
  claim @listing(slot) == @right_listing(slot)
  claim every other: Size {
    other == slot or @listing(other) == (old self).listing(other)
  }

  edit pedal = @pedals[slot]
  if pedal.has_job() and pedal.server.left == 0 { pedal.postpone(observe) }

  is_ready = if pedal.has_job() { not pedal.is_spent() } else { @lends_slack and pedal.has_slack() }
  job_fits_lineup = slot < seats and not pedal.is_late()
  server_fits_lineup = job_fits_lineup and not pedal.is_postponed()
  if slot < seats {
    @lineup.mark(slot, is_ready and server_fits_lineup, pedal.has_job() and job_fits_lineup)
  }

  if is_ready and not server_fits_lineup {
    @unpostponed.set(slot, not pedal.is_postponed())
    @ready.set(slot, pedal.server.deadline)
  } else {
    @unpostponed.set(slot, false)
    @ready.remove(slot)
  }

  if pedal.has_job() and not job_fits_lineup {
    @waiting.set(slot, pedal.rank_in_line())
  } else {
    @waiting.remove(slot)
  }
}

// Returns when a leaver's share will have paid for the time that it has had, within two limits. A
// runaway may have spent budgets from far in the future, but one that's due after every current
// period never took time that another was owed. And a debt that has been forgiven isn't owed at
// all, so then the leaver is free by the end of its own period.
fn Scheduler.share_free_at(self, slot: Size) -> Deadline {
  proved require rows_are_sound(@pedals, @now) and slot < @pedals.size
  proved require @pedals[slot].status is :playing
  claim @now <= result < servers.last_deadline and @is_settled(slot, result)

  // It's held no longer than that.
  claim result == @now or not @is_settled(slot, result - 1)

  leaver = @pedals[slot]
  latest = if leaver.is_forgiven(@idle_until) { leaver.period_end } else { @last_period_end() }
  leaver.server.paid_up_at(leaver.cover.held).clamp(@now, latest)
}

// Returns when every period that's under way will have ended.
fn Scheduler.last_period_end(self) -> Deadline {
  proved require periods_are_in_range(@pedals)
  claim @now <= result < servers.last_deadline and periods_end_by(@pedals, result)
  claim result == @now or not periods_end_by(@pedals, result - 1)

  var latest: Deadline = @now
  for pedal in @pedals {
    if pedal.status is :playing { latest = max(latest, pedal.period_end) }
  }

  latest
}

fn Scheduler.vacate(edit self, slot: Size) {
  proved require @has_room() and slot < @pedals.size == @shares.parts().size

  @pedals[slot].status = :vacant
  @shares.release(slot)
  if slot < seats { @lineup.set(slot, lineups.never_due) } else { @timers.remove(slot - seats) }
}
