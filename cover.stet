// The budgets that an effect's share is still paying for, which may be larger than today's.
//
// An effect that's in debt has had time early, while others waited. If it's cut and its share went
// straight to a new effect they would wait twice, so the share is only given up after a wait.

import ./server { Deadline, Time }

// The share is that of a budget of `held` until `until`, and of `later` from then on. There's one
// wait at a time, and a further cut has the next, so turning a knob for ever can't prolong it.
pub type Cover { pub readonly held: Time, pub readonly later: Time, pub readonly until: Deadline }
  claim @later <= @held

pub fn Cover.new(budget: Time) -> Cover { Cover { held: budget, later: budget, until: 0 } }

// Says that a time has been set for giving up part of the share.
pub fn Cover.has_wait(self) -> Bool { @later < @held }

// Covers the budget of the period that starts now as well, and ends a wait that's over.
pub fn Cover.start_period(edit self, budget: Time, now: Time) {
  later = max(@later, budget)
  @held = if now >= @until { later } else { max(@held, later) }
  @later = later
}

// Starts the wait for a cut to this budget.
pub fn Cover.wait_for(edit self, budget: Time, until: Deadline) {
  require not @has_wait() and budget < @held

  @later = budget
  @until = until
}
