// Changes to a playing effect's budget, and the share that it holds meanwhile.

part of pedalboard

// The budget that the effect's share is reserved for.
fn Pedal.holding(self) -> Reservation {
  Reservation { budget: max(@covered, @next_budget), period: @server.reservation.period }
}

// Says that a change has yet to apply, or that the share of a cut has yet to go back.
inline fn Pedal.is_changing(self) -> Bool {
  @next_budget != @server.reservation.budget or @covered != @server.reservation.budget
}

fn Scheduler.set_budget(edit self, effect: Effect, budget: Int) fails BudgetRefusal {
  if not @is_playing(effect) { fail :removed }
  was = @pedals[effect.slot]
  period = was.server.reservation.period
  if not 1 <= budget <= period { fail :invalid_budget }

  // Before its first job, it has no period under way and has had none of the old budget.
  changed = if was.newest < 0 {
    Pedal.new(effect, Reservation { budget, period }, @now, was.is_live)
  } else {
    Pedal { ..was, next_budget: budget }
  }

  if changed.holding().budget <= was.holding().budget {
    @shares.reduce(effect.slot, changed.holding())
  } else if not @shares.reserve(effect.slot, changed.holding()) {
    fail :overcommitted
  }

  @pedals[effect.slot] = changed
}

// Puts the next budget in force as a period starts. An effect that's in debt has had time early,
// while others waited, so it keeps its old share to pay that back with.
fn Scheduler.apply_change(edit self, slot: Size, is_in_debt: Bool) {
  edit pedal = @pedals[slot]
  pedal.server.resize(pedal.next_budget)
  pedal.covered = if is_in_debt { max(pedal.covered, pedal.next_budget) } else { pedal.next_budget }
  @shares.reduce(slot, pedal.holding())
}
