// Changes to a playing effect's budget, and the share that it holds meanwhile.

part of pedalboard

// The budget that the effect's share is reserved for.
fn Pedal.holding(self) -> Reservation {
  Reservation { budget: max(@cover.held, @next_budget), period: @server.reservation.period }
}

fn Scheduler.set_budget(edit self, effect: Effect, budget: Int) fails BudgetRefusal {
  if not @is_playing(effect) { fail :removed }
  was = @pedals[effect.slot]
  period = was.server.reservation.period
  if not 1 <= budget <= period { fail :invalid_budget }

  // Before its first job, it has no period under way and has had none of the old budget.
  changed = if was.newest < 0 {
    Pedal.new(effect, Reservation { budget, period }, @now, was.is_live)
  } else {
    Pedal { ..was, next_budget: budget, is_changing: true }
  }

  if changed.holding().budget <= was.holding().budget {
    @shares.reduce(effect.slot, changed.holding())
  } else if not @shares.reserve(effect.slot, changed.holding()) {
    fail :overcommitted
  }

  @pedals[effect.slot] = changed
}

// Puts the next budget in force as a period starts. Only a debt needs the old share to pay for it.
fn Scheduler.apply_change(edit self, slot: Size, is_in_debt: Bool) {
  edit pedal = @pedals[slot]
  budget = pedal.next_budget
  pedal.server.resize(budget)
  if is_in_debt { pedal.cover.start_period(budget, @now) } else { pedal.cover = Cover.new(budget) }
  pedal.is_changing = pedal.cover.held > budget
  @shares.reduce(slot, pedal.holding())
}

// Says that it still holds the share of a larger budget, and has no time set for giving that up.
inline fn Pedal.needs_wait(self) -> Bool {
  @is_changing and @status is :playing and not @cover.is_waiting()
}

// The old share has paid the debt by the server's deadline. As with an effect that's leaving, it's
// also enough that every period under way has ended, but only if that's before the period whose
// budget the server is on. Otherwise the smaller share would be short of time for that budget.
fn Scheduler.start_wait(edit self, slot: Size) {
  last_period_end = @last_period_end()
  edit pedal = @pedals[slot]
  Reservation { budget, period } = pedal.server.reservation
  deadline = pedal.server.deadline
  until = if last_period_end <= deadline - period { last_period_end } else { deadline }
  pedal.cover.wait_for(budget, until)
}
