// What it means for an effect to be sound: its jobs, its server and its figures agree.

part of pedalboard

spec fn rows_are_sound(pedals: [Pedal], now: Int) -> Bool {
  every slot in 0..pedals.size { pedals[slot].is_sound(slot, now) }
}

spec fn Pedal.is_sound(self, slot: Int, now: Int) -> Bool {
  match @status {
    :vacant => true
    :draining => now <= @period_end < servers.last_deadline
    :playing => @effect.slot == slot
      and @is_protected_if_fair()
      and (if @is_live { @lives_within_its_period() } else { @dropped == 0 })
      and @has_sound_figures(now)
      and @has_sound_cover()
      and (@newest >= 0 or (@server.left == 0 and @server.deadline <= now))
      and @period_start() <= now <= @period_end <= @server.deadline
      and is_period_end(@server.deadline, @period_end, @server.reservation.period)
      and if @has_job() {
        0 <= @queued <= @period_start() and @server.left > 0
      } else {
        @queued == 0 and @drop_streak == 0
      }
  }
}

// Unless an effect has run over, this period's budget still covers the only job that it has.
spec fn Pedal.is_protected_if_fair(self) -> Bool {
  is_covered = @queued == 0 and @work_left <= @server.left and @server.deadline == @period_end
  (@has_overrun or is_covered) and (@has_ever_overrun or (@missed == 0 and not @has_overrun))
}

// It has only this period's job. If that fits, this period's budget covers what's left of it. If it
// doesn't, the server may have been postponed once, and then hasn't touched the next budget.
spec fn Pedal.lives_within_its_period(self) -> Bool {
  Reservation { budget, period } = @server.reservation
  @queued == 0
    and if @server.deadline == @period_end {
      @work_asked > budget or @work_left <= @server.left
    } else {
      @work_asked > budget
        and @server.left == budget
        and @server.deadline == min(@period_end + period, servers.last_deadline)
    }
}

// The figures agree with what was asked and reported. None can outgrow the clock, or overflow.
spec fn Pedal.has_sound_figures(self, now: Int) -> Bool {
  -1 <= @newest < @period_end
    and 0 <= @drop_streak <= @dropped <= @missed <= @newest + 1
    and 0 <= @queued <= @newest + 1
    and @queued * @server.reservation.period <= @period_end
    and 0 <= @ticks_borrowed <= @work_taken - @work_left <= now
    and 0 <= @ticks_free <= @work_taken - @work_left
    and 0 <= @ticks_wasted <= @work_taken - (if @work_left > 0 { @work_asked } else { 0 })
    and @work_asked >= @work_left == @ticks_owed
    and @jobs_begun + @queued == @newest + 1
    and not @is_miss_reported
}

// A deadline is the end of this period or of a later one, until it can't be pushed back any more.
spec fn is_period_end(deadline: Int, period_end: Int, period: Int) -> Bool {
  opaque

  require period >= 1
  claim if deadline == period_end or deadline == servers.last_deadline { result }
  claim if result and period_end < deadline < servers.last_deadline {
    period_end + period <= deadline
  }

  deadline == servers.last_deadline or (deadline - period_end) % period == 0
}

proof fn periods_follow_on(pedal: Pedal) {
  spec deadline = pedal.server.deadline
  spec period_end = pedal.period_end
  spec period = pedal.server.reservation.period

  require is_period_end(deadline, period_end, period)

  claim is_period_end(min(deadline + period, servers.last_deadline), period_end, period)
  claim is_period_end(deadline, period_end + period, period)
}
