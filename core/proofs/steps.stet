// What each step does to the table of effects. The code claims these, and the lemmas require them.
//
// Removing an effect is in leaving.stet, and changing its budget is in knob.stet.

part of pedalboard

spec fn differs_only_at(pedals: [Pedal], earlier: [Pedal], a: Int, b: Int) -> Bool {
  pedals.size == earlier.size and every slot in 0..pedals.size {
    slot == a or slot == b or identical(pedals[slot], earlier[slot])
  }
}

spec fn Scheduler.changes_one_row(self, earlier: Scheduler, slot: Size) -> Bool {
  @idle_until == earlier.idle_until
    and @lends_slack == earlier.lends_slack
    and identical(@journal, earlier.journal)
    and slot < @pedals.size
    and differs_only_at(@pedals, earlier.pedals, slot, slot)
}

// A turn on the processor, of up to `limit` ticks.

spec fn Scheduler.can_play(self, limit: Int) -> Bool {
  @is_consistent(@now)
    and 0 < limit <= max_time - @now
    and nothing_is_due_before(@pedals, @now + limit)
}

spec fn Scheduler.has_played(self, earlier: Scheduler, limit: Int) -> Bool {
  @is_consistent(@now) and @has_timers_of(earlier) and earlier.now < @now <= earlier.now + limit
}

// What a turn on the processor leaves alone.
spec fn Scheduler.has_timers_of(self, earlier: Scheduler) -> Bool {
  @lineup.differs_only_in_marks(earlier.lineup)
    and identical(@timers, earlier.timers)
    and identical(@shares, earlier.shares)
    and @lends_slack == earlier.lends_slack
    and @has_had_live == earlier.has_had_live
    and @pedals.size == earlier.pedals.size
    and every slot in 0..@pedals.size { @pedals[slot].is_in_period_of(earlier.pedals[slot]) }
}

spec fn Pedal.is_in_period_of(self, earlier: Pedal) -> Bool {
  @status == earlier.status
    and @effect == earlier.effect
    and @is_live == earlier.is_live
    and @server.reservation == earlier.server.reservation
    and @next_budget == earlier.next_budget
    and identical(@cover, earlier.cover)
    and @period_end == earlier.period_end
}

spec fn Scheduler.is_turn_from(
  self,
  before: Scheduler,
  start: Int,
  now: Int,
  a: Size,
  b: Size,
) -> Bool {
  start <= now
    and nothing_is_due_before(before.pedals, now)
    and @has_room()
    and differs_only_at(@pedals, before.pedals, a, b)
    and @lineup.differs_only_in_marks(before.lineup)
    and identical(@timers, before.timers)
    and identical(@shares, before.shares)
    and @lends_slack == before.lends_slack
    and @has_had_live == before.has_had_live
    and (every slot: Size {
      slot == a or slot == b or @listing(slot) == before.listing(slot)
    })
    and @is_right_at(a, now)
    and @is_right_at(b, now)
    and @pedals[a].is_in_period_of(before.pedals[a])
    and @pedals[b].is_in_period_of(before.pedals[b])
}

spec fn Scheduler.is_right_at(self, slot: Size, now: Int) -> Bool {
  slot < @pedals.size
    and @pedals[slot].is_sound(slot, now)
    and @listing(slot) == @right_listing(slot)
}

// The payer has paid for these ticks. The runner has paid for them too if it's late and not spent.
spec fn Scheduler.has_charged(
  self,
  earlier: Scheduler,
  payer: Size,
  runner: Size,
  ticks: Int,
) -> Bool {
  was = earlier.pedals
  @idle_until == earlier.idle_until
    and @lends_slack == earlier.lends_slack
    and differs_only_at(@pedals, was, payer, runner)
    and max(payer, runner) < was.size
    and was[payer].is_ready(@lends_slack)
    and @pedals[payer].is_in_period_of(was[payer])
    and @pedals[runner].is_in_period_of(was[runner])
    and @pedals[payer].has_paid(was[payer], ticks)
    and if was[runner].is_ready(@lends_slack) {
      @pedals[runner].has_paid(was[runner], ticks) or @pedals[runner].has_paid(was[runner], 0)
    } else {
      was[runner].spec_is_spent() and identical(@pedals[runner].server, was[runner].server)
    }
}

// A spent job has run until now, and no server has paid.
spec fn Scheduler.has_run_free(self, earlier: Scheduler, runner: Size) -> Bool {
  was = earlier.pedals
  @lends_slack == earlier.lends_slack
    and @journal.adds_run_to(earlier.journal, nobody, @now)
    and differs_only_at(@pedals, was, runner, runner)
    and runner < was.size
    and was[runner].spec_is_spent()
    and @pedals[runner].is_in_period_of(was[runner])
    and identical(@pedals[runner].server, was[runner].server)
}

// Says that its server has spent that many ticks, and been postponed if it needed more.
spec fn Pedal.has_paid(self, earlier: Pedal, ticks: Int) -> Bool {
  (server, was) = (@server, earlier.server)
  if @has_job() and was.left == ticks {
    server.left == was.reservation.budget
      and server.deadline == min(was.deadline + was.reservation.period, servers.last_deadline)
  } else {
    server.left == was.left - ticks and server.deadline == was.deadline
  }
}

// Says that any job that it has begun since then fits its budget, or was noted as an overrun.
spec fn Pedal.has_asked_since(self, was: Pedal) -> Bool {
  is_unchanged = @has_overrun == was.has_overrun and @has_ever_overrun == was.has_ever_overrun
  fits = @work_left == was.work_left or @work_left <= @server.reservation.budget
  has_begun =
    @queued < was.queued and @work_left == @work_asked and (@has_job() or @drop_streak == 0)
  @missed == was.missed
    and @dropped == was.dropped
    and (has_begun or identical(self, was))
    and ((@has_overrun and @has_ever_overrun) or (is_unchanged and fits))
}

// A timer, which starts a period or frees a slot.

spec fn Scheduler.can_fire(self, slot: Size) -> Bool {
  @is_safe(@now)
    and right_timer(@pedals, slot) == @now
    and (slot >= seats or slot == @lineup.first())
}

spec fn Scheduler.has_fired(self, earlier: Scheduler, slot: Size) -> Bool {
  @is_consistent(@now)
    and @now == earlier.now
    and has_tenants_of(@pedals, earlier.pedals, @now)
    and (slot >= seats or identical(@timers, earlier.timers))
}

// Says that the slot's effect has started its next period, and perhaps the wait for a cut as well.
spec fn Scheduler.has_released(self, earlier: Scheduler, slot: Size) -> Bool {
  pedal = @pedals.get(slot) else return false
  was = earlier.pedals.get(slot) else return false
  was.status is :playing
    and (pedal.follows_on(was, @now, @idle_until)
      or (pedal.without_wait().follows_on(was, @now, @idle_until) and pedal.has_safe_wait(@pedals)))
}

// Says that the effect has just arrived, finished draining or started its next period.
spec fn Pedal.follows_on(self, was: Pedal, now: Int, idle_until: Int) -> Bool {
  match was.status {
    :vacant => @status is :playing and not @has_job() and @server.left == 0
    :draining => @status is :vacant and was.period_end == now
    :playing => @status is :playing
      and @server.reservation.period == was.server.reservation.period
      and @server.reservation.budget == was.next_budget <= @cover.later
      and @period_start() == was.period_end == now
      and if was.spec_is_in_debt(idle_until) {
        @carries_debt_of(was) and covers_as_much(@cover, was.cover, now)
      } else {
        @server.left == @server.reservation.budget and @server.deadline == @period_end
      }
  }
}

spec fn Pedal.carries_debt_of(self, was: Pedal) -> Bool {
  Reservation { budget, period } = @server.reservation
  if @has_job() and was.server.left == 0 {
    @server.left == budget
      and @server.deadline == min(was.server.deadline + period, servers.last_deadline)
  } else {
    @server.left == min(was.server.left, budget) and @server.deadline == was.server.deadline
  }
}
