// How long a removed effect holds its share, and why that's long enough (see leads.stet).

part of pedalboard

// Says that by then the slot's effect has paid for its time, or every period under way has ended,
// or its own has and its debt was forgiven.
spec fn Scheduler.is_settled(self, slot: Size, time: Int) -> Bool {
  pedal = @pedals.get(slot) else return false
  pedal.is_paid_up(time)
    or periods_end_by(@pedals, time)
    or (pedal.spec_is_forgiven(@idle_until) and pedal.period_end <= time)
}

spec fn Pedal.is_paid_up(self, time: Int) -> Bool { @server.is_paid_up(time, @cover.held) }

spec fn periods_end_by(pedals: [Pedal], time: Int) -> Bool {
  every slot in 0..pedals.size {
    pedals[slot].status is not :playing or pedals[slot].period_end <= time
  }
}

spec fn periods_are_in_range(pedals: [Pedal]) -> Bool {
  periods_end_by(pedals, servers.last_deadline - 1)
}

// Says that the slot holds the whole share that it had until `free_at`.
spec fn Pedal.drains(self, was: Pedal, now: Int, free_at: Int) -> Bool {
  if free_at == now { return @status is :vacant }
  @status is :draining and now < free_at == @period_end and @share() == was.share()
}

// A removed effect pays its lead back by draining. It can stop when every period under way has
// ended, since no shortfall is due after that, so a later horizon's total is at least that one's.
// One whose debt has been forgiven has no lead to pay back.
proof fn removal_keeps_leads(before: Scheduler, after: Scheduler, slot: Size, free_at: Int) {
  spec now = before.now
  spec was = before.pedals
  spec pedals = after.pedals

  require rows_are_sound(was, now), before.is_schedulable(now), after.changes_one_row(before, slot)
  require was[slot].status is :playing, pedals[slot].drains(was[slot], now, free_at)
  require before.is_settled(slot, free_at)

  claim after.is_schedulable(now)

  prove every horizon in now..=max_time {
    total_lead(pedals, after.outlook(now, horizon)) >= 0
  } by {
    outlook = before.outlook(now, horizon)
    owes_nothing = was[slot].is_paid_up(free_at) or was[slot].spec_is_forgiven(before.idle_until)
    earlier = before.outlook(now, if owes_nothing { horizon } else { min(horizon, free_at) })
    lead_after_removal(pedals[slot], was[slot], slot, earlier, horizon, free_at)
    prove every other in 0..was.size { was[other].lead(outlook) >= was[other].lead(earlier) } by {
      if earlier.horizon < horizon { lead_after_period(was[other], other, earlier, horizon) }
    }

    leads_add_up(pedals, outlook, was, earlier, -1)
  }
}

proof fn lead_after_removal(
  pedal: Pedal,
  was: Pedal,
  slot: Int,
  earlier: Outlook,
  horizon: Int,
  free_at: Int,
) {
  spec outlook = Outlook { ..earlier, horizon }
  spec now = earlier.now

  require was.status is :playing, was.is_sound(slot, now), pedal.drains(was, now, free_at)
  require now <= earlier.horizon <= horizon
  require was.is_paid_up(free_at)
    or was.spec_is_forgiven(earlier.idle_until)
    or earlier.horizon <= free_at

  claim pedal.lead(outlook) >= was.lead(earlier)

  // Both leads are compared with what the share earns, since an importer's search needs the help.
  share = was.share()
  prove pedal.lead(outlook) == share * (min(free_at, horizon) - now) by {
    unfold pedal.lead(outlook)
  }

  if was.spec_is_forgiven(earlier.idle_until) {
    // Its debt is forgiven, so it has nothing to pay back.
    prove was.lead(earlier) == 0 by { unfold was.lead(earlier) }
  } else if earlier.horizon <= free_at {
    earns_steadily(was, now, earlier.horizon)
    prove was.lead(earlier) <= share * (earlier.horizon - now) by { unfold was.lead(earlier) }
    prove share * (earlier.horizon - now) <= share * (min(free_at, horizon) - now)
  } else {
    prove was.held_share() * (was.server.deadline - free_at) <= was.server.left * whole_processor()
    earns_steadily(was, now, was.server.deadline)
    earns_steadily(was, now, free_at)
    prove was.ahead(now) <= share * (free_at - now)
    prove was.lead(earlier) <= share * (free_at - now) by { unfold was.lead(earlier) }
  }
}
