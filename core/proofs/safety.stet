// All that holds between any two of a scheduler's steps. Start here to read the proofs.
//
// A scheduler is consistent if its effects are sound (pedal.stet), and if its timers and queues
// (queues.stet) and its shares (tenants.stet) agree with them. It keeps the rules if every server
// can still have its budget in time (leads.stet), and every tick is accounted for (journal.stet).
// terms.stet defines the words that those use, and steps.stet says what each step does.
//
// The fast path keeps the time in a variable of its own, so these are told what time it is.

part of pedalboard

spec fn Scheduler.is_safe(self, now: Int) -> Bool { @is_consistent(now) and @keeps_rules(now) }

spec fn Scheduler.is_consistent(self, now: Int) -> Bool {
  @has_room()
    and rows_are_sound(@pedals, now)
    and @timers_match()
    and @queues_match()
    and shares_match(@shares, @pedals)
    and (@has_had_live or none_is_live(@pedals))
}

spec fn none_is_live(pedals: [Pedal]) -> Bool {
  opaque

  every slot in 0..pedals.size { not pedals[slot].is_live }
}

spec fn Scheduler.has_room(self) -> Bool {
  @pedals.size <= min(@timers.slots() + seats, min(@ready.slots(), @waiting.slots()))
    and @pedals.size <= @unpostponed.slots()
}

spec fn Scheduler.keeps_rules(self, now: Int) -> Bool {
  @is_schedulable(now) and @journal.accounts_for(@pedals, now)
}

// A turn changes at most two slots, so only those have to be looked at.
proof fn ends_turn(before: Scheduler, after: Scheduler, start: Time, now: Time, a: Size, b: Size) {
  require before.is_consistent(start), after.is_turn_from(before, start, now, a, b)
  claim after.is_consistent(now) and after.has_timers_of(before)
}

proof fn turn_keeps_rules(
  before: Scheduler,
  after: Scheduler,
  start: Time,
  now: Time,
  leader: Size,
  runner: Size,
) {
  spec was = before.pedals

  require rows_are_sound(was, start), before.keeps_rules(start), shares_match(before.shares, was)
  require rows_are_sound(after.pedals, now), is_first_server(was, before.lends_slack, leader)
  require start <= now, after.has_charged(before, leader, runner, now - start)
  require after.has_recorded(before, leader, runner, now)

  claim after.keeps_rules(now)

  turn_keeps_leads(before, after, start, now, leader, runner)
  turn_keeps_journal(before, after, start, now, leader, runner)
}

// Nobody pays for free time, but it ends with nobody owed anything. So it may forgive debts too.
proof fn free_time_keeps_rules(before: Scheduler, after: Scheduler, runner: Size) {
  spec lends_slack = before.lends_slack

  require before.keeps_rules(before.now), only_postponed_are_ready(before.pedals, lends_slack)
  require rows_are_sound(after.pedals, after.now), after.has_run_free(before, runner)
  require after.idle_until
    == if no_server_is_ready(before.pedals, lends_slack) { after.now } else { before.idle_until }

  claim after.keeps_rules(after.now)

  postponed_are_schedulable(after)
}

proof fn timer_keeps_rules(before: Scheduler, after: Scheduler, now: Time, slot: Size) {
  require before.keeps_rules(now), after.changes_one_row(before, slot)
  require before.pedals[slot].is_sound(slot, now)
  require after.pedals[slot].follows_on(before.pedals[slot], now, before.idle_until)
  claim after.keeps_rules(now)

  timer_keeps_leads(before, after, now, slot)
  fresh_start_keeps_journal(before, after, now, slot)  // The new period has paid for nothing yet.
}
