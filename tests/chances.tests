// How a live effect that's over its budget comes back after a run of drops.

import pedalboard { Board, Stats }
import ./timelines { draw, dropped_jobs, endless, events, spans }

test "one stall costs a live effect one block, even beside a stuck effect" {
  var board = Board.new(2)
  reverb = board.admit(2, 10, is_live: true)
  _ = board.admit(1, 1000)
  seen = events(edit board, 100_000, [[11, 3], [endless]])
  expect board.stats(reverb) == Stats {
    released: 10_001,
    finished: 9999,
    missed: 1,
    dropped: 1,
    ticks_run: 30_006,
    ticks_wasted: 9,
    ticks_free: 10_006,
  }

  expect dropped_jobs(seen, reverb) == [0]
  expect draw(seen, 0, 100_000)[..30] == "AABAAAAAAA" + "AAABBBBBBB" + "AAABBBBBBB"
}

test "losing one tie of deadlines costs a live effect one block" {
  var board = Board.new(2)
  _ = board.admit(1, 1000)
  reverb = board.admit(2, 10, is_live: true)
  seen = events(edit board, 100_000, [[endless], [3]])
  expect board.stats(reverb)?.finished == 9999
  expect dropped_jobs(seen, reverb) == [99]
}

test "a live effect borrows again straight after one drop" {
  var board = Board.new(3)
  reverb = board.admit(2, 10, is_live: true)
  gate = board.admit(3, 10)
  recorder = board.admit(500, 1000)
  seen = events(edit board, 10_000, [[11, 4], [1], [500]])
  expect board.stats(reverb)?.dropped == 1 and dropped_jobs(seen, reverb) == [0]
  expect draw(seen, 0, 10_000)[..20] == "AABAACCCCC" + "AABAACCCCC"
  expect spans(seen, run => run.job.effect == reverb and run.lender == gate)[1] == (13, 15)
  expect board.stats(reverb)?.ticks_borrowed == 2000
  expect board.stats(gate)?.missed == 0 and board.stats(recorder)?.missed == 0
}

test "after five stalls, a live effect waits for the chance that comes with its eighth drop" {
  var board = Board.new(2)
  reverb = board.admit(2, 10, is_live: true)
  _ = board.admit(1, 1000)
  seen = events(edit board, 100_000, [[11, 11, 11, 11, 11, 3], [endless]])
  expect board.stats(reverb)?.dropped == 8
  expect dropped_jobs(seen, reverb) == [0, 1, 2, 3, 4, 5, 6, 7]

  (chance, late, on_time) = ("AAAAAAAAAA", "AABBBBBBBB", "AAABBBBBBB")
  expect draw(seen, 0, 100_000)[..100]
    == "AABAAAAAAA" + chance + chance + late + chance + late.repeat(3) + on_time.repeat(2)
}

test "a job that finishes in a chance starts the count of drops afresh" {
  var board = Board.new(2)
  reverb = board.admit(2, 10, is_live: true)
  _ = board.admit(1, 1000)
  seen = events(edit board, 100_000, [[11, 11, 3, 11, 3], [endless]])
  expect board.stats(reverb)?.dropped == 3 and dropped_jobs(seen, reverb) == [0, 1, 3]
}
