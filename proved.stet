// This file is only here for its proofs, and the package's users can't import it.

import ./pedalboard { Board, Event, Time, Work }

// A caller's closures are free to allocate, panic or hang, so these claims can't go on `run_until`.
// The list can hold any answers that a `work_of` could give, so the proofs cover every workload.
pub fn play_any_workload(edit board: Board, end: Time, edit works: List<Work>) -> Event? {
  require end >= board.now
  claim never allocates
  claim never panics
  claim terminates

  var latest: Event? = none
  board.run_until(end, _ => works.pop() else 0, event => latest = event)
  latest
}
