// What holds of an effect whose budget is changing, and why giving up its old share is safe.

part of pedalboard

// Its share covers the budget that's in force. It only covers an earlier one too for a debt.
spec fn Pedal.has_sound_cover(self) -> Bool {
  Reservation { budget, period } = @server.reservation
  1 <= @next_budget <= period
    and budget <= @cover.later <= @cover.held <= period
    and (@cover.held == budget or (@has_ever_overrun and not @is_live))
}

// Says that it has its next budget and nothing else is different, unless it has had no job yet and
// so has that budget at once.
spec fn Pedal.has_next_budget_set(self, was: Pedal, budget: Time) -> Bool {
  changed = Pedal { ..was, next_budget: budget }
  if was.newest >= 0 { return identical(self, changed) }
  identical(self, Pedal { ..changed, server: @server, cover: @cover })
    and @server.reservation.period == was.server.reservation.period
    and @server.reservation.budget == @cover.held == @cover.later == budget
    and @server.deadline == was.server.deadline
    and @server.left == 0
}

// Says that its next budget is in force, though its cover is still as it was before that release.
spec fn Pedal.can_settle(self) -> Bool {
  Reservation { budget, period } = @server.reservation
  @status is :playing and @next_budget == budget and @cover.held <= period
}

// Says that its cover is for the budget that's in force, and that its share hasn't grown. With a
// debt, it earns no less than it would have, or did until it started a wait.
spec fn Pedal.has_settled(self, was: Pedal, pedals: [Pedal], now: Int, was_in_debt: Bool) -> Bool {
  identical(self, Pedal { ..was, cover: @cover })
    and @next_budget <= @cover.later <= @cover.held <= max(was.cover.held, @next_budget)
    and if was_in_debt {
      covers_as_much(@cover, was.cover, now)
        or (covers_as_much(@without_wait().cover, was.cover, now) and @has_safe_wait(pedals))
    } else {
      @cover.held == @next_budget
    }
}

spec fn Pedal.without_wait(self) -> Pedal { Pedal { ..self, cover: Cover.new(@cover.held) } }

// Says that its wait ends at its server's deadline, or else after every period that's under way and
// in time for it to earn the budget that it's on.
spec fn Pedal.has_safe_wait(self, pedals: [Pedal]) -> Bool {
  Server { reservation, deadline, .. } = @server
  @cover.later == reservation.budget
    and (@cover.until == deadline
      or (periods_end_by(pedals, @cover.until) and @cover.until <= deadline - reservation.period))
}

// Says that from now on it earns no less than it would have with the other cover.
spec fn covers_as_much(cover: Cover, was: Cover, now: Int) -> Bool {
  cover.later >= was.later
    and (now >= was.until
      or cover.later >= was.held
      or (cover.held >= was.held and cover.until == was.until))
}

// What a share has earned by that time. Only differences between two times mean anything.
spec fn earnings(cover: Cover, period: Int, time: Int) -> Int {
  opaque

  require 1 <= period <= max_time

  tick_share(period) * (cover.later * time + (cover.held - cover.later) * min(cover.until, time))
}

spec fn Pedal.earned(self, from: Int, to: Int) -> Int {
  period = @server.reservation.period
  earnings(@cover, period, to) - earnings(@cover, period, from)
}

spec fn Pedal.held_share(self) -> Int { @cover.held * tick_share(@server.reservation.period) }

// An effect never earns faster than its share, and earns a budget in every period.
proof fn earns_steadily(pedal: Pedal, from: Int, to: Int) {
  spec period = pedal.server.reservation.period
  spec budget = pedal.server.reservation.budget
  spec earned = pedal.earned(from, to)

  require pedal.status is :playing, from <= to

  claim 0 <= earned <= pedal.held_share() * (to - from) <= pedal.share() * (to - from)
  claim if to - from >= period and budget <= pedal.cover.later {
    earned >= budget * whole_processor() >= pedal.server.left * whole_processor()
  }

  claim if to - from == period and budget == pedal.cover.held {
    earned <= budget * whole_processor()
  }

  // Each tick earns at one of the cover's two speeds.
  cover = pedal.cover
  ticks = cover.later * (to - from)
    + (cover.held - cover.later) * (min(cover.until, to) - min(cover.until, from))
  prove earned == tick_share(period) * ticks
  prove cover.later * (to - from) <= ticks <= cover.held * (to - from)
}

proof fn earns_no_less(pedal: Pedal, was: Pedal, now: Int, to: Int) {
  require pedal.server.reservation.period == was.server.reservation.period, now <= to
  require covers_as_much(pedal.cover, was.cover, now)
  claim pedal.earned(now, to) >= was.earned(now, to)

  (cover, earlier) = (pedal.cover, was.cover)
  span = min(cover.until, to) - min(cover.until, now)
  earlier_span = min(earlier.until, to) - min(earlier.until, now)
  ticks = cover.later * (to - now - span) + cover.held * span
  earlier_ticks = earlier.later * (to - now - earlier_span) + earlier.held * earlier_span
  prove ticks >= earlier_ticks
}

// A budget that's yet to apply is no part of a lead, and an effect with no job yet has none.
proof fn set_budget_keeps_rules(before: Scheduler, after: Scheduler, slot: Size, budget: Time) {
  spec now = before.now
  spec was = before.pedals[slot]
  spec pedal = after.pedals[slot]

  require before.keeps_rules(now), after.changes_one_row(before, slot)
  require was.status is :playing, was.is_sound(slot, now), pedal.has_next_budget_set(was, budget)

  claim after.keeps_rules(now)

  prove every horizon in now..=max_time {
    total_lead(after.pedals, after.outlook(now, horizon)) >= 0
  } by {
    outlook = before.outlook(now, horizon)
    prove total_lead(before.pedals, outlook) >= 0
    prove pedal.lead(outlook) >= was.lead(outlook)
  }
}

// A release that starts a wait is taken as two steps: one that keeps the whole share, and the wait.
proof fn release_keeps_rules(before: Scheduler, after: Scheduler, slot: Size) {
  spec now = before.now
  spec pedal = after.pedals[slot]

  require before.keeps_rules(now), after.changes_one_row(before, slot), after.now == now
  require rows_are_sound(before.pedals, now), rows_are_sound(after.pedals, now)
  require after.has_released(before, slot)

  claim after.keeps_rules(now)

  if pedal.follows_on(before.pedals[slot], now, before.idle_until) {
    timer_keeps_rules(before, after, now, slot)  // It started no wait, so that's the only step.
  } else {
    released = Scheduler { ..after, pedals: after.pedals.with_item_at(slot, pedal.without_wait()) }
    timer_keeps_rules(before, released, now, slot)
    wait_keeps_rules(released, after, slot)
  }
}

// Up to the end of the wait, the effect has the lead that it had. If that's its server's deadline,
// it has no more to pay back. If not, no shortfall is due later, as when an effect is removed.
proof fn wait_keeps_rules(before: Scheduler, after: Scheduler, slot: Size) {
  spec now = before.now
  spec was = before.pedals
  spec pedals = after.pedals
  spec until = pedals[slot].cover.until

  require rows_are_sound(was, now), before.keeps_rules(now), after.changes_one_row(before, slot)
  require was[slot].status is :playing, identical(was[slot], pedals[slot].without_wait())
  require pedals[slot].has_safe_wait(pedals)

  claim after.keeps_rules(now)

  prove every horizon in now..=max_time {
    total_lead(pedals, after.outlook(now, horizon)) >= 0
  } by {
    outlook = before.outlook(now, horizon)
    is_paid_by_then = until == was[slot].server.deadline
    earlier = before.outlook(now, if is_paid_by_then { horizon } else { min(horizon, until) })
    lead_after_wait(pedals[slot], was[slot], earlier, horizon)
    prove every other in 0..was.size { was[other].lead(outlook) >= was[other].lead(earlier) } by {
      if earlier.horizon < horizon { lead_after_period(was[other], other, earlier, horizon) }
    }

    leads_add_up(pedals, outlook, was, earlier, -1)
  }
}

proof fn lead_after_wait(pedal: Pedal, was: Pedal, earlier: Outlook, horizon: Int) {
  spec outlook = Outlook { ..earlier, horizon }
  spec now = earlier.now
  spec until = pedal.cover.until
  spec deadline = was.server.deadline

  require was.status is :playing, identical(was, pedal.without_wait()), now <= min(until, horizon)
  require pedal.cover.later == was.server.reservation.budget
  require until == deadline or until <= deadline - was.server.reservation.period
  require earlier.horizon == if until == deadline { horizon } else { min(horizon, until) }

  claim pedal.lead(outlook) >= was.lead(earlier)

  earns_alike_in_wait(pedal, was, now, min(horizon, until))
  earns_alike_in_wait(pedal, was, now, until)
  earns_steadily(pedal, now, until)
  earns_steadily(pedal, min(horizon, until), horizon)
  earns_steadily(pedal, min(horizon, until), until)
  earns_steadily(pedal, until, deadline)
  unfold pedal.lead(outlook)
}

proof fn earns_alike_in_wait(pedal: Pedal, was: Pedal, from: Int, to: Int) {
  require pedal.server.reservation.period == was.server.reservation.period
  require pedal.cover.held == was.cover.held == was.cover.later, from <= to <= pedal.cover.until
  claim pedal.earned(from, to) == was.earned(from, to)
}
