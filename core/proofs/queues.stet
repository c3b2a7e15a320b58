// What it means for a scheduler's timers and queues to agree with its table.

part of pedalboard

// The timers.

spec fn Scheduler.timers_match(self) -> Bool {
  every slot: Size { @timer_of(slot) == right_timer(@pedals, slot) }
}

spec fn Scheduler.timer_of(self, slot: Size) -> Int {
  if slot < seats { @lineup.timer(slot) } else { min(@timers.key(slot - seats), lineups.never_due) }
}

spec fn right_timer(pedals: [Pedal], slot: Size) -> Int {
  if slot < pedals.size and pedals[slot].status is not :vacant {
    pedals[slot].period_end
  } else {
    lineups.never_due
  }
}

spec fn nothing_is_due_before(pedals: [Pedal], stop: Int) -> Bool {
  every slot in 0..pedals.size {
    pedals[slot].status is :vacant or stop <= pedals[slot].period_end
  }
}

// The queues.

// A slot's marks in the lineup, its keys in the tournaments, and whether it's on the roster.
spec data Listing {
  is_ready: Bool = false,
  is_waiting: Bool = false,
  ready_key: Int = absent,
  waiting_key: Int = absent,
  is_unpostponed: Bool = false,
}

spec fn Scheduler.queues_match(self) -> Bool {
  every slot: Size { @listing(slot) == @right_listing(slot) }
}

spec fn Scheduler.listing(self, slot: Size) -> Listing {
  Listing {
    is_ready: slot < seats and @lineup.has(@lineup.ready, slot),
    is_waiting: slot < seats and @lineup.has(@lineup.waiting, slot),
    ready_key: @ready.key(slot),
    waiting_key: @waiting.key(slot),
    is_unpostponed: @unpostponed.has(slot),
  }
}

spec fn Scheduler.right_listing(self, slot: Size) -> Listing {
  if slot >= @pedals.size { return Listing {} }
  pedal = @pedals[slot]
  is_ready = pedal.is_ready(@lends_slack)
  job_fits = slot < seats and pedal.spec_jobs_behind() <= 0
  server_fits = job_fits and pedal.server.deadline <= pedal.period_end
  Listing {
    is_ready: is_ready and server_fits,
    is_waiting: pedal.spec_has_job() and job_fits,
    ready_key: if is_ready and not server_fits { pedal.server.deadline } else { absent },
    waiting_key: if pedal.spec_has_job() and not job_fits {
      pedal.spec_rank_in_line()
    } else {
      absent
    },
    is_unpostponed: is_ready and not job_fits and pedal.server.deadline <= pedal.period_end,
  }
}

// Says that this is the ready server with the earliest deadline, and the lowest slot of a tie.
spec fn is_first_server(pedals: [Pedal], lends_slack: Bool, slot: Size) -> Bool {
  slot < pedals.size and pedals[slot].is_ready(lends_slack) and every other in 0..pedals.size {
    if pedals[other].is_ready(lends_slack) {
      pedals[slot].server.deadline + Int(other < slot) <= pedals[other].server.deadline
    }
  }
}

spec fn is_first_job(pedals: [Pedal], slot: Size) -> Bool {
  slot < pedals.size and pedals[slot].spec_has_job() and every other in 0..pedals.size {
    if pedals[other].spec_has_job() {
      pedals[slot].spec_rank_in_line() + Int(other < slot) <= pedals[other].spec_rank_in_line()
    }
  }
}

spec fn no_server_is_ready(pedals: [Pedal], lends_slack: Bool) -> Bool {
  every slot in 0..pedals.size { not pedals[slot].is_ready(lends_slack) }
}

spec fn only_postponed_are_ready(pedals: [Pedal], lends_slack: Bool) -> Bool {
  every slot in 0..pedals.size {
    if pedals[slot].is_ready(lends_slack) { pedals[slot].server.deadline > pedals[slot].period_end }
  }
}

spec fn no_job_is_waiting(pedals: [Pedal]) -> Bool {
  every slot in 0..pedals.size { not pedals[slot].spec_has_job() }
}

// A server that's on this period's budget is either marked in the lineup or on the roster.
proof fn roster_finds_free_time(board: Scheduler) {
  require board.has_room(), board.queues_match()
  claim only_postponed_are_ready(board.pedals, board.lends_slack)
    == (board.lineup.ready == 0 and board.unpostponed.is_empty())

  lineups.first_of_is_earliest(board.lineup, board.lineup.ready)
}
