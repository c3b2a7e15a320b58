// Why a server always gets its whole budget before its deadline.
//
// Imagine that each effect ran all the time, at the speed of its share. Its *lead* is how much more
// it has really had than that, or minus how much less. Looking ahead to some horizon, a lead only
// counts as far as it will be paid back by then, and a shortfall only if it's due by then. An
// effect that has been cut earns at its old speed until its wait ends (knob.stet).
//
// The invariant is that the leads never total less than zero, for any horizon. So the time that
// one effect is owed is always time that another will give up, and a share that's free can go to a
// new effect at once. When the horizon is now, no lead counts, so nothing that's due is still owed.

part of pedalboard

spec data Outlook { now: Int, horizon: Int, idle_until: Int, lends_slack: Bool }

spec fn is_schedulable(pedals: [Pedal], now: Int, idle_until: Int, lends_slack: Bool) -> Bool {
  opaque

  idle_until <= now
    and (every slot in 0..pedals.size {
      not (pedals[slot].spec_is_forgiven(idle_until) and pedals[slot].is_ready(lends_slack))
    })
    and every horizon in now..=max_time {
      total_lead(pedals, Outlook { now, horizon, idle_until, lends_slack }) >= 0
    }
}

spec fn Scheduler.is_schedulable(self, now: Int) -> Bool {
  is_schedulable(@pedals, now, @idle_until, @lends_slack)
}

spec fn Scheduler.outlook(self, now: Int, horizon: Int) -> Outlook {
  Outlook { now, horizon, idle_until: @idle_until, lends_slack: @lends_slack }
}

spec fn total_lead(pedals: [Pedal], outlook: Outlook) -> Int {
  opaque

  pedals.sum(pedal => pedal.lead(outlook))
}

// A lead of one tick is `whole_processor()`. An effect has none once its debt is to be forgiven.
spec fn Pedal.lead(self, outlook: Outlook) -> Int {
  opaque

  Outlook { now, horizon, idle_until, lends_slack } = outlook
  if @status is :vacant or @spec_is_forgiven(idle_until) { return 0 }
  if @status is :draining { return @share() * (min(@period_end, horizon) - now) }

  ahead = @ahead(now)
  is_due = @is_ready(lends_slack) and @server.deadline <= horizon
  min(if is_due { ahead } else { max(ahead, 0) }, @earned(now, horizon))
}

// The whole of a playing effect's lead, whenever it's paid back or due.
spec fn Pedal.ahead(self, now: Int) -> Int {
  opaque

  @earned(now, @server.deadline) - @server.left * whole_processor()
}

// What the invariant gives.

proof fn deadline_is_met(board: Scheduler, now: Time, slot: Size) {
  require rows_are_sound(board.pedals, now), board.is_schedulable(now), slot < board.pedals.size
  claim if board.pedals[slot].is_ready(board.lends_slack) {
    board.pedals[slot].server.deadline > now
  }

  outlook = board.outlook(now, now)
  prove total_lead(board.pedals, outlook) >= 0

  // No lead is above zero either, so none can be below it, as an overdue server's would be.
  prove every pedal in board.pedals { pedal.lead(outlook) <= 0 }
}

// How each step keeps it.

// The leader's server was first, and has paid for the whole turn. If it's due by the horizon, its
// lead grows by as much as all the others shrink. If it isn't, none is, so no shortfall counts.
proof fn turn_keeps_leads(
  before: Scheduler,
  after: Scheduler,
  start: Time,
  now: Time,
  leader: Size,
  runner: Size,
) {
  spec was = before.pedals
  spec pedals = after.pedals

  require rows_are_sound(was, start), before.is_schedulable(start), shares_match(before.shares, was)
  require rows_are_sound(pedals, now),
    start <= now,
    is_first_server(was, before.lends_slack, leader)
  require after.has_charged(before, leader, runner, now - start)

  claim after.is_schedulable(now)

  totals_match(before.shares, was)
  prove every horizon in now..=max_time {
    total_lead(pedals, after.outlook(now, horizon)) >= 0
  } by {
    (earlier, outlook) = (before.outlook(start, horizon), after.outlook(now, horizon))
    if was[leader].server.deadline <= horizon {
      prove total_lead(was, earlier) >= 0
      prove every slot in 0..was.size {
        pedals[slot].lead(outlook) >= was[slot].lead(earlier) - was[slot].share() * (now - start)
      } by {
        lead_after_turn(pedals[slot], was[slot], earlier, now)
      }

      lead_after_turn(pedals[leader], was[leader], earlier, now)
      leads_add_up(pedals, outlook, was, earlier, leader)
      prove reserved(was) * (now - start) <= whole_processor() * (now - start)
    } else {
      nothing_is_owed(pedals, outlook)
    }
  }
}

// Nobody is owed anything while only postponed servers are ready, since they're all ahead. That
// includes when none is, so idle time can forgive every debt.
proof fn postponed_are_schedulable(board: Scheduler) {
  require rows_are_sound(board.pedals, board.now), board.idle_until <= board.now
  require only_postponed_are_ready(board.pedals, board.lends_slack)
  require every pedal in board.pedals {
    not (pedal.spec_is_forgiven(board.idle_until) and pedal.is_ready(board.lends_slack))
  }

  claim board.is_schedulable(board.now)

  prove every horizon in board.now..=max_time {
    total_lead(board.pedals, board.outlook(board.now, horizon)) >= 0
  } by {
    outlook = board.outlook(board.now, horizon)
    prove every slot in 0..board.pedals.size { board.pedals[slot].lead(outlook) >= 0 } by {
      pedal = board.pedals[slot]
      if pedal.status is :playing { earns_steadily(pedal, board.now, horizon) }
      if pedal.is_ready(board.lends_slack) { postponed_is_ahead(pedal, slot, board.now) }
    }
  }
}

// No lead is lost when an effect arrives, starts a period or finishes draining.
proof fn timer_keeps_leads(before: Scheduler, after: Scheduler, now: Time, slot: Size) {
  require before.is_schedulable(now), after.changes_one_row(before, slot)
  require before.pedals[slot].is_sound(slot, now)
  require after.pedals[slot].follows_on(before.pedals[slot], now, before.idle_until)
  claim after.is_schedulable(now)

  prove every horizon in now..=max_time {
    total_lead(after.pedals, after.outlook(now, horizon)) >= 0
  } by {
    outlook = before.outlook(now, horizon)
    prove total_lead(before.pedals, outlook) >= 0
    lead_after_timer(after.pedals[slot], before.pedals[slot], slot, outlook)
  }
}

// One effect's lead.

// A server that has been postponed has spent all of this period's budget, so it has no shortfall.
proof fn postponed_is_ahead(pedal: Pedal, slot: Int, now: Int) {
  require pedal.status is :playing, pedal.is_sound(slot, now), pedal.is_postponed(), now <= max_time
  claim pedal.ahead(now) >= 0

  earns_steadily(pedal, now, pedal.server.deadline)
}

// Each tick that a server pays for puts it a tick ahead, and a postponement loses nothing. But if
// its deadline can't be pushed back any further, it's already as far ahead as a horizon counts.
proof fn paying_gets_ahead(pedal: Pedal, was: Pedal, ticks: Int, outlook: Outlook) {
  spec now = outlook.now

  require was.status is :playing, pedal.is_in_period_of(was), pedal.has_paid(was, ticks)
  require was.has_sound_cover(), outlook.horizon <= max_time

  claim pedal.server.deadline >= was.server.deadline
  claim pedal.ahead(now) >= was.ahead(now) + whole_processor() * ticks
    or (was.server.deadline > max_time and pedal.ahead(now) >= was.earned(now, outlook.horizon))

  earns_steadily(pedal, was.server.deadline, pedal.server.deadline)
  if outlook.horizon <= pedal.server.deadline {
    earns_steadily(pedal, outlook.horizon, pedal.server.deadline)
  }
}

proof fn lead_after_turn(pedal: Pedal, was: Pedal, earlier: Outlook, now: Int) {
  spec outlook = Outlook { ..earlier, now }
  spec ticks = now - earlier.now
  spec unpaid = was.lead(earlier) - was.share() * ticks
  spec is_ready = was.is_ready(earlier.lends_slack)

  require earlier.now <= now <= earlier.horizon <= max_time, pedal.is_in_period_of(was)
  require identical(pedal, was)
    or (was.spec_is_spent() and identical(pedal.server, was.server))
    or (is_ready and (pedal.has_paid(was, ticks) or pedal.has_paid(was, 0)))

  require not (is_ready and was.spec_is_forgiven(earlier.idle_until))
  require was.status is not :playing or was.has_sound_cover()

  claim pedal.lead(outlook) >= unpaid
  claim if is_ready and was.server.deadline <= earlier.horizon and pedal.has_paid(was, ticks) {
    pedal.lead(outlook) >= unpaid + whole_processor() * ticks
  }

  if was.status is :playing { earns_steadily(was, earlier.now, now) }
  prove was.ahead(now) == was.ahead(earlier.now) - was.earned(earlier.now, now)
  if is_ready and pedal.has_paid(was, ticks) {
    paying_gets_ahead(pedal, was, ticks, outlook)
    if was.server.deadline <= earlier.horizon {
      earns_steadily(was, was.server.deadline, earlier.horizon)
    }
  } else if is_ready and pedal.has_paid(was, 0) {
    paying_gets_ahead(pedal, was, 0, outlook)
  }
}

proof fn lead_after_timer(pedal: Pedal, was: Pedal, slot: Int, outlook: Outlook) {
  spec now = outlook.now

  require outlook.idle_until <= now <= outlook.horizon <= max_time
  require was.is_sound(slot, now), pedal.follows_on(was, now, outlook.idle_until)

  claim pedal.lead(outlook) >= was.lead(outlook)

  // An arrival or a renewal starts level, in place of a lead that was at most zero. A debt is
  // carried over. The cases are spelled out, since an importer's search has failed to find them.
  if pedal.status is :playing { earns_steadily(pedal, now, outlook.horizon) }
  if was.status is not :playing {
    prove was.lead(outlook) == 0 by { unfold was.lead(outlook) }
    prove pedal.lead(outlook) >= 0 by { unfold pedal.lead(outlook) }
  } else if not was.spec_is_in_debt(outlook.idle_until) {
    earns_steadily(was, now, was.server.deadline)
    prove was.lead(outlook) <= 0 by { unfold was.lead(outlook) }
    prove pedal.ahead(now) >= 0 by { earns_steadily(pedal, now, pedal.server.deadline) }
    prove pedal.lead(outlook) >= 0 by { unfold pedal.lead(outlook) }
  } else {
    postponed_is_ahead(was, slot, now)
    earns_no_less(pedal, was, now, outlook.horizon)
    debt_is_carried(pedal, was, now, outlook.horizon)
    unfold pedal.lead(outlook)
    unfold was.lead(outlook)
  }
}

proof fn debt_is_carried(pedal: Pedal, was: Pedal, now: Int, horizon: Int) {
  require pedal.status is :playing, pedal.server.reservation.budget <= pedal.cover.later
  require pedal.server.reservation.period == was.server.reservation.period
  require pedal.carries_debt_of(was), covers_as_much(pedal.cover, was.cover, now)
  require now <= was.server.deadline, horizon <= max_time

  claim pedal.ahead(now) >= min(was.ahead(now), pedal.earned(now, horizon))

  earns_no_less(pedal, was, now, was.server.deadline)
  earns_steadily(pedal, was.server.deadline, pedal.server.deadline)
  if horizon <= pedal.server.deadline { earns_steadily(pedal, horizon, pedal.server.deadline) }
}

// Beyond the end of its period, an effect's lead only grows with the horizon.
proof fn lead_after_period(pedal: Pedal, slot: Int, earlier: Outlook, horizon: Int) {
  spec outlook = Outlook { ..earlier, horizon }

  require pedal.is_sound(slot, earlier.now), earlier.now <= earlier.horizon <= horizon <= max_time
  require pedal.status is not :playing or pedal.period_end <= earlier.horizon

  claim pedal.lead(outlook) >= pedal.lead(earlier)

  if pedal.status is :playing {
    earns_steadily(pedal, earlier.horizon, horizon)
    if pedal.is_postponed() { postponed_is_ahead(pedal, slot, earlier.now) }
  }

  unfold pedal.lead(outlook)
}

// Their total.

proof fn leads_add_up(
  pedals: [Pedal],
  outlook: Outlook,
  was: [Pedal],
  earlier: Outlook,
  payer: Int,
) {
  spec ticks = outlook.now - earlier.now
  spec paid = whole_processor() * ticks

  require pedals.size == was.size
  require every slot in 0..was.size {
    pedals[slot].lead(outlook)
      >= was[slot].lead(earlier) - was[slot].share() * ticks + if slot == payer { paid } else { 0 }
  }

  claim total_lead(pedals, outlook)
    >= total_lead(was, earlier)
      - reserved(was) * ticks
      + if 0 <= payer < was.size { paid } else { 0 }

  if was.size > 0 {
    last = was.size - 1
    leads_add_up(pedals[..last], outlook, was[..last], earlier, payer)
  }
}

proof fn nothing_is_owed(pedals: [Pedal], outlook: Outlook) {
  require rows_are_sound(pedals, outlook.now), outlook.now <= outlook.horizon
  require every slot in 0..pedals.size {
    if pedals[slot].is_ready(outlook.lends_slack) { pedals[slot].server.deadline > outlook.horizon }
  }

  claim total_lead(pedals, outlook) >= 0

  // No shortfall counts, and no effect earns less than nothing.
  prove every slot in 0..pedals.size { pedals[slot].lead(outlook) >= 0 } by {
    if pedals[slot].status is :playing {
      earns_steadily(pedals[slot], outlook.now, outlook.horizon)
    }
  }
}
