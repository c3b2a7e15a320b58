// This file is only here for its proofs, and the package's users can't import it.

import ./pedalboard { Board, Time, Work }

// A caller's closures are free to allocate, so this claim can't go on `run_until` itself.
pub fn count_misses(edit board: Board, end: Time, works: [Work]) -> Int {
  require end >= board.now
  claim never allocates

  var misses = 0
  board.run_until(
    end,
    job => works[job.effect.slot],
    event => if event is :missed(_) { misses += 1 },
  )
  misses
}
