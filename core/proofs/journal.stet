// What ties the journal to the servers' budgets, and how each step keeps that true.

part of pedalboard

spec fn Journal.accounts_for(self, pedals: [Pedal], now: Int) -> Bool {
  opaque

  claim if result { @until == now }

  @until == now
    and (every run in @runs { run.start < now })
    and every slot in 0..pedals.size { pedals[slot].has_unspent_budget(slot, @runs) }
}

// Whatever is left of this period's budget hasn't paid for any run.
spec fn Pedal.has_unspent_budget(self, slot: Int, runs: [Run]) -> Bool {
  @status is not :playing
    or @is_postponed()
    or @server.left == 0
    or paid_since(runs, slot, @period_start()) + @server.left <= @server.reservation.budget
}

spec fn Journal.adds_run_to(self, earlier: Journal, payer: Int, now: Int) -> Bool {
  opaque

  run = @runs.last() else return false
  @runs == earlier.runs + [run]
    and payer_of(run) == payer
    and earlier.until == run.start < run.start + run.ticks == now
    and @until == now
}

// The turn is in the journal, as a rest, a free run or a run whose payer has been charged for it.
spec fn Scheduler.has_recorded(
  self,
  earlier: Scheduler,
  leader: Size,
  runner: Size,
  now: Int,
) -> Bool {
  was = earlier.journal
  @journal.adds_run_to(was, leader, now)
    or @journal.adds_run_to(was, nobody, now)
    or (@journal.until == now and @journal.runs == was.runs)
    or (@journal.adds_run_to(was, runner, now)
      and runner < min(@pedals.size, earlier.pedals.size)
      and @pedals[runner].has_paid(earlier.pedals[runner], now - was.until))
}

// What a turn has to know as it starts, in order to report its run.
proof fn starts_turn(board: Scheduler, now: Time, first: Size, runner: Size) {
  spec pedals = board.pedals

  require board.journal.accounts_for(pedals, now), is_first_server(pedals, board.lends_slack, first)
  require if pedals[first].has_job() { runner == first } else { is_first_job(pedals, runner) }
  require not pedals[first].is_postponed()

  claim is_turn_of(
    pedals,
    board.lends_slack,
    runner,
    if runner == first { first } else { payer_in_slack_of(first, pedals[runner], runner) },
  )
  claim pedals[first].has_unspent_budget(first, board.journal.runs)
}

proof fn turn_keeps_journal(
  before: Scheduler,
  after: Scheduler,
  start: Time,
  now: Time,
  leader: Size,
  runner: Size,
) {
  spec was = before.pedals

  require before.journal.accounts_for(was, start), rows_are_sound(was, start), start <= now
  require after.has_charged(before, leader, runner, now - start)
  require after.has_recorded(before, leader, runner, now)

  claim after.journal.accounts_for(after.pedals, now)
}

// A slot may be emptied, or start a period, since it has paid for nothing in that one.
proof fn fresh_start_keeps_journal(before: Scheduler, after: Scheduler, now: Time, slot: Size) {
  spec pedal = after.pedals[slot]

  require before.journal.accounts_for(before.pedals, now), after.changes_one_row(before, slot)
  require pedal.status is not :playing or pedal.server.left == 0 or pedal.period_start() == now

  claim after.journal.accounts_for(after.pedals, now)
}
