// Changes to a playing effect's budget, and the share that it holds meanwhile.
//
// `set_budget` takes a raise's share, and notes the next budget. Every release puts that budget in
// force, and then `settle_share` decides how much of a cut's share can go back.

part of pedalboard

// The budget that the effect's share is reserved for.
fn Pedal.holding(self) -> Reservation {
  Reservation { budget: max(@cover.held, @next_budget), period: @server.reservation.period }
}

inline fn Pedal.has_change_to_apply(self) -> Bool { @next_budget != @server.reservation.budget }

// Says that a cut has applied, and its share has yet to go back.
inline fn Pedal.holds_old_share(self) -> Bool { @cover.held != @server.reservation.budget }

// Says that its next release leaves its budget and its share as they are.
inline fn Pedal.has_steady_budget(self) -> Bool {
  not @has_change_to_apply() and not @holds_old_share()
}

fn Scheduler.set_budget(edit self, effect: Effect, budget: Int) fails BudgetRefusal {
  proved require @is_safe(@now)
  claim @now == old @now and @is_safe(@now)

  if not @is_playing(effect) { fail :removed }
  was = @pedals[effect.slot]
  period = was.server.reservation.period
  if not 1 <= budget <= period { fail :invalid_budget }

  // Before its first job, it has no period under way and has had none of the old budget.
  var changed = Pedal { ..was, next_budget: budget }
  if was.newest < 0 {
    changed.server.resize(budget)
    changed.cover = Cover.new(budget)
  }

  proof totals_match(@shares, @pedals)
  if changed.holding().budget <= was.holding().budget {
    @shares.reduce(effect.slot, changed.holding())
  } else if not @shares.reserve(effect.slot, changed.holding()) {
    fail :overcommitted
  }

  @pedals[effect.slot] = changed
  proof set_budget_keeps_rules(old self, self, effect.slot, budget)
}

// Gives back as much of an effect's share as it can spare, just after a release. Only a debt needs
// the old share, and then it's kept until the end of a wait.
fn Scheduler.settle_share(edit self, slot: Size, was_in_debt: Bool) {
  spec was = (old @pedals)[slot]

  proved require slot < @pedals.size and shares_match(@shares, @pedals)
  proved require periods_are_in_range(@pedals) and @pedals[slot].can_settle()
  claim identical(self, Scheduler { ..old self, pedals: @pedals, shares: @shares })
  claim shares_match(@shares, @pedals) and differs_only_at(@pedals, old @pedals, slot, slot)
  claim @pedals[slot].has_settled(was, @pedals, @now, was_in_debt)

  edit pedal = @pedals[slot]
  budget = pedal.next_budget
  if was_in_debt { pedal.cover.start_period(budget, @now) } else { pedal.cover = Cover.new(budget) }
  @shares.reduce(slot, pedal.holding())
  if pedal.holds_old_share() and not pedal.cover.has_wait() {
    until = @pedals[slot].wait_end(@last_period_end())
    @pedals[slot].cover.wait_for(budget, until)
  }
}

// The old share has paid the debt by the server's deadline. As with an effect that's leaving, it's
// also enough that every period under way has ended. So a wait ends at the earlier of those times.
//
// A time that's less than a period before the deadline is rounded up to it. No release comes in
// between, so the share goes back just as soon. The rounding is only for `wait_keeps_rules`, which
// has the share shrink as the wait ends, and needs a whole period after that to earn a new budget.
fn Pedal.wait_end(self, last_period_end: Deadline) -> Deadline {
  claim every release in 0..=max_time {
    if is_period_end(@server.deadline, release, @server.reservation.period) {
      (release >= result) == (release >= min(@server.deadline, last_period_end))
    }
  }

  deadline = @server.deadline
  if last_period_end <= deadline - @server.reservation.period { last_period_end } else { deadline }
}
