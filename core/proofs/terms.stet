// README.md's terms, as the claims use them.
//
// Each `spec_x` here specifies the `x` in core/pedal.stet, which claims to agree with it. Never
// define one by the other, since one slip would then change both the code and what judges it.

part of pedalboard

spec fn Pedal.period_start(self) -> Int { @period_end - @server.reservation.period }

spec fn Pedal.spec_has_job(self) -> Bool { @status is :playing and @work_left > 0 }

// It's live, and has exhausted this period's budget with work left.
spec fn Pedal.spec_is_spent(self) -> Bool { @is_live and @server.deadline > @period_end }

// No server has wanted a turn at some time in this effect's period.
spec fn Pedal.spec_is_forgiven(self, idle_until: Int) -> Bool {
  @status is :playing and idle_until > @period_start()
}

// It has drawn on a later period's budget, and won't be given a fresh one at its release.
spec fn Pedal.spec_is_in_debt(self, idle_until: Int) -> Bool {
  @server.deadline > @period_end and not @spec_is_forgiven(idle_until) and not @is_live
}

spec fn Pedal.spec_jobs_behind(self) -> Int {
  if not @is_live { @queued } else if @drop_streak.is_power_of_two() { 0 } else { @drop_streak }
}

spec fn Pedal.spec_rank_in_line(self) -> Int {
  if @spec_jobs_behind() > 0 { servers.last_deadline + @spec_jobs_behind() } else { @period_end }
}

// Says whether its server wants a turn, for a job or for slack.
spec fn Pedal.is_ready(self, lends_slack: Bool) -> Bool {
  @status is :playing
    and not @spec_is_spent()
    and (@work_left > 0 or (lends_slack and @server.left > 0 and @server.deadline <= @period_end))
}
