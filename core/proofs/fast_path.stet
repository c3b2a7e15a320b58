// Why the fast path's shortcuts pick the timer, the server and the job that the general path would.

part of pedalboard

proof fn lineup_has_first_timer(board: Scheduler, now: Time) {
  spec slot = board.lineup.first()
  spec timer = board.lineup.timer(slot)

  require board.is_consistent(now), board.timers.first() is none

  claim now <= timer and timer == right_timer(board.pedals, slot)
  claim nothing_is_due_before(board.pedals, timer) and slot < max(board.pedals.size, 1)
  claim every high in seats..board.pedals.size { board.pedals[high].status is :vacant }

  lineups.first_is_earliest(board.lineup)
  tournament.first_is_smallest(board.timers)
}

proof fn lineup_picks_rightly(board: Scheduler, now: Time, payer: Size, candidates: Places) {
  spec lineup = board.lineup
  spec ready = lineup.ready
  spec waiting = lineup.waiting
  spec runner = lineup.first_of(candidates)

  require board.is_consistent(now), board.timers.first() is none
  require ready != 0, waiting != 0, payer == lineup.first_of(ready)
  require payer < board.pedals.size
    and board.pedals[payer].server.deadline < board.ready.first_key()
  require candidates == if waiting & first_place(ready) != 0 { first_place(ready) } else { waiting }

  claim is_first_server(board.pedals, board.lends_slack, payer)
  claim if board.pedals[payer].has_job() {
    runner == payer
  } else {
    is_first_job(board.pedals, runner)
  }

  claim board.right_listing(payer).is_ready and board.right_listing(runner).is_waiting

  // These are the ways in which the loop clears their marks.
  claim every slot in 0..seats {
    lineup.has(waiting ^ first_place(candidates), slot)
        == (lineup.has(waiting, slot) and slot != runner)
      and lineup.has(ready ^ first_place(ready), slot)
        == (lineup.has(ready, slot) and slot != payer)
      and lineup.has(ready & ~first_place(candidates), slot)
        == (lineup.has(ready, slot) and slot != runner)
      and lineup.has((ready ^ first_place(ready)) & ~first_place(candidates), slot)
        == (lineup.has(ready, slot) and slot != payer and slot != runner)
  }

  lineup_has_first_timer(board, now)
  tournament.first_is_smallest(board.ready)
  lineups.first_of_is_earliest(lineup, ready)
  lineups.first_of_is_earliest(lineup, candidates)
  lineups.first_of_is_earliest(lineup, waiting & first_place(ready))
  lineups.marks_combine(lineup, waiting, first_place(ready))
  prove (waiting & first_place(ready) != 0) == lineup.has(waiting, payer)
  prove board.listing(payer) == board.right_listing(payer)
  prove board.listing(runner) == board.right_listing(runner)
  prove every slot in 0..board.pedals.size { board.listing(slot) == board.right_listing(slot) }
  lineups.marks_combine(lineup, ready, first_place(ready))
  lineups.marks_combine(lineup, ready, first_place(candidates))
  lineups.marks_combine(lineup, ready ^ first_place(ready), first_place(candidates))
}

proof fn ends_fast_turn(
  before: Scheduler,
  after: Scheduler,
  start: Time,
  now: Time,
  payer: Size,
  runner: Size,
) {
  require before.is_safe(start), is_first_server(before.pedals, before.lends_slack, payer)
  require after.is_turn_from(before, start, now, payer, runner)
  require after.has_charged(before, payer, runner, now - start)
  require after.journal.adds_run_to(before.journal, payer, now)
  claim after.is_safe(now) and after.has_timers_of(before)

  ends_turn(before, after, start, now, payer, runner)
  turn_keeps_rules(before, after, start, now, payer, runner)
}

proof fn late_job_is_first(board: Scheduler, slot: Size) {
  require board.is_consistent(board.now), board.lineup.waiting == 0, board.timers.first() is none
  require board.waiting.first() is some(entry) and entry.slot == slot
  claim is_first_job(board.pedals, slot) and board.pedals[slot].is_late()

  lineup_has_first_timer(board, board.now)
  tournament.first_is_smallest(board.waiting)
}

// While a late job runs, its server's entries may be out of date, and the ready marks are in a
// variable.
spec fn Scheduler.queues_match_but_for(self, late: Size, ready: Places) -> Bool {
  opaque

  every slot: Size {
    (listed, right) = (@listing(slot), @right_listing(slot))
    right.is_ready == (slot < seats and @lineup.has(ready, slot))
      and right.is_waiting == listed.is_waiting
      and right.waiting_key == listed.waiting_key
      and if slot == late {
        right.ready_key >= listed.ready_key
      } else {
        right.ready_key == listed.ready_key and right.is_unpostponed == listed.is_unpostponed
      }
  }
}

proof fn slack_is_first(board: Scheduler, now: Time, late: Size, ready: Places) {
  spec owner = board.lineup.first_of(ready)

  require board.has_room(), rows_are_sound(board.pedals, now), board.timers_match()
  require board.queues_match_but_for(late, ready), ready != 0
  require board.lineup.waiting == 0

  claim board.right_listing(owner).is_ready and not board.pedals[owner].has_job()
  claim if board.pedals[owner].server.deadline < board.ready.first_key() {
    is_first_server(board.pedals, board.lends_slack, owner)
  }

  lineups.first_of_is_earliest(board.lineup, board.lineup.waiting)
  lineups.first_of_is_earliest(board.lineup, ready)
  tournament.first_is_smallest(board.ready)
}

proof fn ends_late_turn(
  before: Scheduler,
  after: Scheduler,
  start: Time,
  now: Time,
  late: Size,
  was_ready: Places,
  ready: Places,
) {
  spec was = before.pedals
  spec pedals = after.pedals
  spec owner = before.lineup.first_of(was_ready)

  require rows_are_sound(was, start), before.keeps_rules(start), shares_match(before.shares, was)
  require before.timers_match(), before.queues_match_but_for(late, was_ready)
  require is_first_server(was, before.lends_slack, owner), is_first_job(was, late), was_ready != 0
  require start <= now, nothing_is_due_before(was, now)
  require identical(after, Scheduler { ..before, pedals, journal: after.journal })
  require after.has_charged(before, owner, late, now - start),
    after.has_recorded(before, owner, late, now)
  require pedals[owner].is_sound(owner, now), not was[owner].has_job(), not pedals[owner].has_job()
  require pedals[late].is_sound(late, now), 0 < was[late].queued == pedals[late].queued
  require not was[late].is_live
  require ready
    == if pedals[owner].server.left == 0 { was_ready ^ first_place(was_ready) } else { was_ready }

  claim rows_are_sound(pedals, now), after.keeps_rules(now), shares_match(after.shares, pedals)
  claim after.timers_match(), after.queues_match_but_for(late, ready), is_first_job(pedals, late)

  lineups.first_of_is_earliest(before.lineup, was_ready)
  lineups.marks_combine(before.lineup, was_ready, first_place(was_ready))
  prove before.right_listing(owner).is_ready
  turn_keeps_rules(before, after, start, now, owner, late)
}

proof fn queues_catch_up(before: Scheduler, after: Scheduler, late: Size) {
  require before.queues_match_but_for(late, after.lineup.ready), late < before.pedals.size
  require before.pedals[late].spec_has_job(), before.pedals[late].queued > 0
  require not before.pedals[late].is_live
  require identical(after, Scheduler {
    ..before,
    now: after.now,
    lineup: after.lineup,
    ready: after.ready,
    unpostponed: after.unpostponed,
  })

  require after.lineup.differs_only_in_marks(before.lineup),
    after.lineup.waiting == before.lineup.waiting
  require after.ready.is_update(before.ready, late, before.pedals[late].server.deadline)
  require every slot: Size {
    after.unpostponed.has(slot)
      == if slot == late {
        not before.pedals[late].is_postponed()
      } else {
        before.unpostponed.has(slot)
      }
  }

  claim after.queues_match()
}

// A new period changes one slot, so only that one has to be looked at.
proof fn ends_fast_timer(before: Scheduler, after: Scheduler, now: Time, slot: Size) {
  require before.is_safe(now), slot < seats, after.changes_one_row(before, slot)
  require identical(after, Scheduler { ..before, lineup: after.lineup, pedals: after.pedals })
  require after.lineup.differs_only_at(before.lineup, slot)
  require after.lineup.timer(slot) == after.pedals[slot].period_end
  require before.pedals[slot].status is :playing, after.is_right_at(slot, now)
  require after.pedals[slot].is_live == before.pedals[slot].is_live
  require after.pedals[slot].share() == before.pedals[slot].share()
  require after.pedals[slot].follows_on(before.pedals[slot], now, before.idle_until)

  claim after.is_safe(now)

  timer_keeps_rules(before, after, now, slot)
}
