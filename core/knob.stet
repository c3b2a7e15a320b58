// Changes to a playing effect's budget, and the share that it holds meanwhile.

part of pedalboard

// The budget that the effect's share is reserved for.
fn Pedal.holding(self) -> Reservation {
  Reservation { budget: max(@cover.held, @next_budget), period: @server.reservation.period }
}

fn Scheduler.set_budget(edit self, effect: Effect, budget: Int) fails BudgetRefusal {
  proved require @is_safe(@now)
  claim @now == old @now and @is_safe(@now)

  if not @is_playing(effect) { fail :removed }
  was = @pedals[effect.slot]
  period = was.server.reservation.period
  if not 1 <= budget <= period { fail :invalid_budget }

  // Before its first job, it has no period under way and has had none of the old budget.
  var changed = Pedal { ..was, next_budget: budget, is_changing: true }
  if was.newest < 0 {
    changed.server.resize(budget)
    changed.cover = Cover.new(budget)
  }

  proof totals_match(@shares, @pedals)
  if changed.holding().budget <= was.holding().budget {
    @shares.reduce(effect.slot, changed.holding())
  } else if not @shares.reserve(effect.slot, changed.holding()) {
    fail :overcommitted
  }

  @pedals[effect.slot] = changed
  proof set_budget_keeps_rules(old self, self, effect.slot, budget)
}

// Puts the next budget in force as a period starts. Only a debt needs the old share to pay for it.
fn Scheduler.apply_change(edit self, slot: Size, is_in_debt: Bool) {
  proved require shares_match(@shares, @pedals) and slot < @pedals.size
  proved require @pedals[slot].status is :playing and @pedals[slot].has_sound_cover()
  proved require not is_in_debt or (@pedals[slot].has_ever_overrun and not @pedals[slot].is_live)
  claim identical(self, Scheduler { ..old self, pedals: @pedals, shares: @shares })
  claim shares_match(@shares, @pedals) and differs_only_at(@pedals, old @pedals, slot, slot)
  claim @pedals[slot].has_applied((old @pedals)[slot]) and @pedals[slot].has_sound_cover()
  claim if is_in_debt {
    covers_as_much(@pedals[slot].cover, (old @pedals)[slot].cover, @now)
  }

  edit pedal = @pedals[slot]
  budget = pedal.next_budget
  pedal.server.resize(budget)
  if is_in_debt { pedal.cover.start_period(budget, @now) } else { pedal.cover = Cover.new(budget) }
  pedal.is_changing = pedal.cover.held > budget
  @shares.reduce(slot, pedal.holding())
}

// Says that it still holds the share of a larger budget, and has no time set for giving that up.
inline fn Pedal.needs_wait(self) -> Bool {
  @is_changing and @status is :playing and not @cover.has_wait()
}

// The old share has paid the debt by the server's deadline. As with an effect that's leaving, it's
// also enough that every period under way has ended, but only if that's before the period whose
// budget the server is on. Otherwise the smaller share would be short of time for that budget.
fn Scheduler.start_wait(edit self, slot: Size) {
  proved require @is_safe(@now) and slot < @pedals.size and @pedals[slot].needs_wait()
  proved require @pedals[slot].cover.held > @pedals[slot].server.reservation.budget
  claim @is_safe(@now) and identical(self, Scheduler { ..old self, pedals: @pedals })
  claim differs_only_at(@pedals, old @pedals, slot, slot)
  claim identical(@pedals[slot], Pedal { ..(old @pedals)[slot], cover: @pedals[slot].cover })
  claim @pedals[slot].cover.held == (old @pedals)[slot].cover.held

  last_period_end = @last_period_end()
  edit pedal = @pedals[slot]
  Reservation { budget, period } = pedal.server.reservation
  deadline = pedal.server.deadline
  until = if last_period_end <= deadline - period { last_period_end } else { deadline }
  pedal.cover.wait_for(budget, until)
  proof wait_keeps_rules(old self, self, slot, last_period_end)
}
