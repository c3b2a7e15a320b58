// What it means for a scheduler's timers and queues to agree with its table.
//
// The fast path keeps the time in a variable of its own, so these are told what time it is.

part of pedalboard

spec fn Scheduler.is_consistent(self, now: Int) -> Bool {
  @has_room()
    and rows_are_sound(@pedals, now)
    and @timers_match()
    and @queues_match()
    and shares_match(@shares, @pedals)
    and (@has_had_live or none_is_live(@pedals))
}

spec fn none_is_live(pedals: [Pedal]) -> Bool {
  opaque

  every slot in 0..pedals.size { not pedals[slot].is_live }
}

spec fn Scheduler.has_room(self) -> Bool {
  @pedals.size <= min(@timers.slots() + seats, min(@ready.slots(), @waiting.slots()))
    and @pedals.size <= @unpostponed.slots()
}

// The table.

spec fn rows_are_sound(pedals: [Pedal], now: Int) -> Bool {
  every slot in 0..pedals.size { pedals[slot].is_sound(slot, now) }
}

spec fn Pedal.is_sound(self, slot: Int, now: Int) -> Bool {
  match @status {
    :vacant => true
    :draining => now <= @period_end < servers.last_deadline
    :playing => @effect.slot == slot
      and @is_protected_if_fair()
      and (if @is_live { @lives_within_its_period() } else { @dropped == 0 })
      and @has_sound_figures(now)
      and @has_sound_cover()
      and (@newest >= 0 or (@server.left == 0 and @server.deadline <= now))
      and @period_start() <= now <= @period_end <= @server.deadline
      and is_period_end(@server.deadline, @period_end, @server.reservation.period)
      and if @has_job() {
        0 <= @queued <= @period_start() and @server.left > 0
      } else {
        @queued == 0 and @drop_streak == 0
      }
  }
}

// Unless an effect has run over, this period's budget still covers the only job that it has.
spec fn Pedal.is_protected_if_fair(self) -> Bool {
  is_covered = @queued == 0 and @work_left <= @server.left and @server.deadline == @period_end
  (@has_overrun or is_covered) and (@has_ever_overrun or (@missed == 0 and not @has_overrun))
}

// It has only this period's job. If that fits, this period's budget covers what's left of it. If it
// doesn't, the server may have been postponed once, and then hasn't touched the next budget.
spec fn Pedal.lives_within_its_period(self) -> Bool {
  Reservation { budget, period } = @server.reservation
  @queued == 0
    and if @server.deadline == @period_end {
      @work_asked > budget or @work_left <= @server.left
    } else {
      @work_asked > budget
        and @server.left == budget
        and @server.deadline == min(@period_end + period, servers.last_deadline)
    }
}

// Says that any job that it has begun since then fits its budget, or was noted as an overrun.
spec fn Pedal.has_asked_since(self, was: Pedal) -> Bool {
  is_unchanged = @has_overrun == was.has_overrun and @has_ever_overrun == was.has_ever_overrun
  fits = @work_left == was.work_left or @work_left <= @server.reservation.budget
  has_begun =
    @queued < was.queued and @work_left == @work_asked and (@has_job() or @drop_streak == 0)
  @missed == was.missed
    and @dropped == was.dropped
    and (has_begun or identical(self, was))
    and ((@has_overrun and @has_ever_overrun) or (is_unchanged and fits))
}

// The figures agree with what was asked and reported. None can outgrow the clock, or overflow.
spec fn Pedal.has_sound_figures(self, now: Int) -> Bool {
  -1 <= @newest < @period_end
    and 0 <= @drop_streak <= @dropped <= @missed <= @newest + 1
    and 0 <= @queued <= @newest + 1
    and @queued * @server.reservation.period <= @period_end
    and 0 <= @ticks_borrowed <= @work_taken - @work_left <= now
    and 0 <= @ticks_free <= @work_taken - @work_left
    and 0 <= @ticks_wasted <= @work_taken - (if @work_left > 0 { @work_asked } else { 0 })
    and @work_asked >= @work_left == @ticks_owed
    and @jobs_begun + @queued == @newest + 1
    and not @is_miss_reported
}

// A deadline is the end of this period or of a later one, until it can't be pushed back any more.
spec fn is_period_end(deadline: Int, period_end: Int, period: Int) -> Bool {
  opaque

  require period >= 1
  claim if deadline == period_end or deadline == servers.last_deadline { result }
  claim if result and period_end < deadline < servers.last_deadline {
    period_end + period <= deadline
  }

  deadline == servers.last_deadline or (deadline - period_end) % period == 0
}

proof fn periods_follow_on(pedal: Pedal) {
  spec deadline = pedal.server.deadline
  spec period_end = pedal.period_end
  spec period = pedal.server.reservation.period

  require is_period_end(deadline, period_end, period)

  claim is_period_end(min(deadline + period, servers.last_deadline), period_end, period)
  claim is_period_end(deadline, period_end + period, period)
}

// The timers.

spec fn Scheduler.timers_match(self) -> Bool {
  every slot: Size { @timer_of(slot) == right_timer(@pedals, slot) }
}

spec fn Scheduler.timer_of(self, slot: Size) -> Int {
  if slot < seats { @lineup.timer(slot) } else { min(@timers.key(slot - seats), lineups.never_due) }
}

spec fn right_timer(pedals: [Pedal], slot: Size) -> Int {
  if slot < pedals.size and pedals[slot].status is not :vacant {
    pedals[slot].period_end
  } else {
    lineups.never_due
  }
}

spec fn nothing_is_due_before(pedals: [Pedal], stop: Int) -> Bool {
  every slot in 0..pedals.size {
    pedals[slot].status is :vacant or stop <= pedals[slot].period_end
  }
}

// The queues.

// A slot's marks in the lineup, its keys in the tournaments, and whether it's on the roster.
spec data Listing {
  is_ready: Bool = false,
  is_waiting: Bool = false,
  ready_key: Int = absent,
  waiting_key: Int = absent,
  is_unpostponed: Bool = false,
}

spec fn Scheduler.queues_match(self) -> Bool {
  every slot: Size { @listing(slot) == @right_listing(slot) }
}

spec fn Scheduler.listing(self, slot: Size) -> Listing {
  Listing {
    is_ready: slot < seats and @lineup.has(@lineup.ready, slot),
    is_waiting: slot < seats and @lineup.has(@lineup.waiting, slot),
    ready_key: @ready.key(slot),
    waiting_key: @waiting.key(slot),
    is_unpostponed: @unpostponed.has(slot),
  }
}

spec fn Scheduler.right_listing(self, slot: Size) -> Listing {
  if slot >= @pedals.size { return Listing {} }
  pedal = @pedals[slot]
  is_ready = pedal.is_ready(@lends_slack)
  job_fits = slot < seats and pedal.spec_jobs_behind() <= 0
  server_fits = job_fits and pedal.server.deadline <= pedal.period_end
  Listing {
    is_ready: is_ready and server_fits,
    is_waiting: pedal.spec_has_job() and job_fits,
    ready_key: if is_ready and not server_fits { pedal.server.deadline } else { absent },
    waiting_key: if pedal.spec_has_job() and not job_fits {
      pedal.spec_rank_in_line()
    } else {
      absent
    },
    is_unpostponed: is_ready and not job_fits and pedal.server.deadline <= pedal.period_end,
  }
}

// Says that this is the ready server with the earliest deadline, and the lowest slot of a tie.
spec fn is_first_server(pedals: [Pedal], lends_slack: Bool, slot: Size) -> Bool {
  slot < pedals.size and pedals[slot].is_ready(lends_slack) and every other in 0..pedals.size {
    if pedals[other].is_ready(lends_slack) {
      pedals[slot].server.deadline + Int(other < slot) <= pedals[other].server.deadline
    }
  }
}

spec fn is_first_job(pedals: [Pedal], slot: Size) -> Bool {
  slot < pedals.size and pedals[slot].spec_has_job() and every other in 0..pedals.size {
    if pedals[other].spec_has_job() {
      pedals[slot].spec_rank_in_line() + Int(other < slot) <= pedals[other].spec_rank_in_line()
    }
  }
}

spec fn no_server_is_ready(pedals: [Pedal], lends_slack: Bool) -> Bool {
  every slot in 0..pedals.size { not pedals[slot].is_ready(lends_slack) }
}

spec fn only_postponed_are_ready(pedals: [Pedal], lends_slack: Bool) -> Bool {
  every slot in 0..pedals.size {
    if pedals[slot].is_ready(lends_slack) { pedals[slot].server.deadline > pedals[slot].period_end }
  }
}

spec fn no_job_is_waiting(pedals: [Pedal]) -> Bool {
  every slot in 0..pedals.size { not pedals[slot].spec_has_job() }
}

// A server that's on this period's budget is either marked in the lineup or on the roster.
proof fn roster_finds_free_time(board: Scheduler) {
  require board.has_room(), board.queues_match()
  claim only_postponed_are_ready(board.pedals, board.lends_slack)
    == (board.lineup.ready == 0 and board.unpostponed.is_empty())

  lineups.first_of_is_earliest(board.lineup, board.lineup.ready)
}

// What a turn on the processor leaves alone.
spec fn Scheduler.has_timers_of(self, earlier: Scheduler) -> Bool {
  @lineup.differs_only_in_marks(earlier.lineup)
    and identical(@timers, earlier.timers)
    and identical(@shares, earlier.shares)
    and @lends_slack == earlier.lends_slack
    and @has_had_live == earlier.has_had_live
    and @pedals.size == earlier.pedals.size
    and every slot in 0..@pedals.size { @pedals[slot].is_in_period_of(earlier.pedals[slot]) }
}

spec fn Pedal.is_in_period_of(self, earlier: Pedal) -> Bool {
  @status == earlier.status
    and @effect == earlier.effect
    and @is_live == earlier.is_live
    and @server.reservation == earlier.server.reservation
    and @next_budget == earlier.next_budget
    and identical(@cover, earlier.cover)
    and @is_changing == earlier.is_changing
    and @period_end == earlier.period_end
}

// Says that its server has spent that many ticks, and been postponed if it needed more.
spec fn Pedal.has_paid(self, earlier: Pedal, ticks: Int) -> Bool {
  (server, was) = (@server, earlier.server)
  if @has_job() and was.left == ticks {
    server.left == was.reservation.budget
      and server.deadline == min(was.deadline + was.reservation.period, servers.last_deadline)
  } else {
    server.left == was.left - ticks and server.deadline == was.deadline
  }
}

spec fn differs_only_at(pedals: [Pedal], earlier: [Pedal], a: Int, b: Int) -> Bool {
  pedals.size == earlier.size and every slot in 0..pedals.size {
    slot == a or slot == b or identical(pedals[slot], earlier[slot])
  }
}

// The two kinds of step: a turn of up to `limit` ticks, and a timer.

spec fn Scheduler.can_play(self, limit: Int) -> Bool {
  @is_consistent(@now)
    and 0 < limit <= max_time - @now
    and nothing_is_due_before(@pedals, @now + limit)
}

spec fn Scheduler.has_played(self, earlier: Scheduler, limit: Int) -> Bool {
  @is_consistent(@now) and @has_timers_of(earlier) and earlier.now < @now <= earlier.now + limit
}

spec fn Scheduler.can_fire(self, slot: Size) -> Bool {
  @is_safe(@now)
    and right_timer(@pedals, slot) == @now
    and (slot >= seats or slot == @lineup.first())
}

spec fn Scheduler.has_fired(self, earlier: Scheduler, slot: Size) -> Bool {
  @is_consistent(@now)
    and @now == earlier.now
    and has_tenants_of(@pedals, earlier.pedals, @now)
    and (slot >= seats or identical(@timers, earlier.timers))
}

// A turn changes at most two slots, so only those have to be looked at.
proof fn ends_turn(before: Scheduler, after: Scheduler, start: Time, now: Time, a: Size, b: Size) {
  require before.is_consistent(start), after.is_turn_from(before, start, now, a, b)
  claim after.is_consistent(now) and after.has_timers_of(before)
}

spec fn Scheduler.is_turn_from(
  self,
  before: Scheduler,
  start: Int,
  now: Int,
  a: Size,
  b: Size,
) -> Bool {
  start <= now
    and nothing_is_due_before(before.pedals, now)
    and @has_room()
    and differs_only_at(@pedals, before.pedals, a, b)
    and @lineup.differs_only_in_marks(before.lineup)
    and identical(@timers, before.timers)
    and identical(@shares, before.shares)
    and @lends_slack == before.lends_slack
    and @has_had_live == before.has_had_live
    and (every slot: Size {
      slot == a or slot == b or @listing(slot) == before.listing(slot)
    })
    and @is_right_at(a, now)
    and @is_right_at(b, now)
    and @pedals[a].is_in_period_of(before.pedals[a])
    and @pedals[b].is_in_period_of(before.pedals[b])
}

spec fn Scheduler.is_right_at(self, slot: Size, now: Int) -> Bool {
  slot < @pedals.size
    and @pedals[slot].is_sound(slot, now)
    and @listing(slot) == @right_listing(slot)
}
