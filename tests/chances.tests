// How a live effect that's over its budget comes back after a run of drops.

import pedalboard { Board, Stats }
import random
import ./timelines { draw, dropped_jobs, endless, events, spans }

test "one stall costs a live effect one block, even beside a stuck effect" {
  var board = Board.new(2)
  reverb = board.admit(2, 10, is_live: true)
  _ = board.admit(1, 1000)
  seen = events(edit board, 100_000, [[11, 3], [endless]])
  expect board.stats(reverb) == Stats {
    released: 10_001,
    finished: 9999,
    missed: 1,
    dropped: 1,
    ticks_run: 30_006,
    ticks_wasted: 9,
    ticks_free: 10_006,
  }

  expect dropped_jobs(seen, reverb) == [0]
  expect draw(seen, 0, 100_000)[..30] == "AABAAAAAAA" + "AAABBBBBBB" + "AAABBBBBBB"
}

test "losing one tie of deadlines costs a live effect one block" {
  var board = Board.new(2)
  _ = board.admit(1, 1000)
  reverb = board.admit(2, 10, is_live: true)
  seen = events(edit board, 100_000, [[endless], [3]])
  expect board.stats(reverb)?.finished == 9999
  expect dropped_jobs(seen, reverb) == [99]
}

test "a live effect borrows again straight after one drop" {
  var board = Board.new(3)
  reverb = board.admit(2, 10, is_live: true)
  gate = board.admit(3, 10)
  recorder = board.admit(500, 1000)
  seen = events(edit board, 10_000, [[11, 4], [1], [500]])
  expect board.stats(reverb)?.dropped == 1 and dropped_jobs(seen, reverb) == [0]
  expect draw(seen, 0, 10_000)[..20] == "AABAACCCCC" + "AABAACCCCC"
  expect spans(seen, run => run.job.effect == reverb and run.lender == gate)[1] == (13, 15)
  expect board.stats(reverb)?.ticks_borrowed == 2000
  expect board.stats(gate)?.missed == 0 and board.stats(recorder)?.missed == 0
}

test "after five stalls, a live effect waits for the chance that comes with its eighth drop" {
  var board = Board.new(2)
  reverb = board.admit(2, 10, is_live: true)
  _ = board.admit(1, 1000)
  seen = events(edit board, 100_000, [[11, 11, 11, 11, 11, 3], [endless]])
  expect board.stats(reverb)?.dropped == 8
  expect dropped_jobs(seen, reverb) == [0, 1, 2, 3, 4, 5, 6, 7]

  (chance, late, on_time) = ("AAAAAAAAAA", "AABBBBBBBB", "AAABBBBBBB")
  expect draw(seen, 0, 100_000)[..100]
    == "AABAAAAAAA" + chance + chance + late + chance + late.repeat(3) + on_time.repeat(2)
}

test "a job that finishes in a chance starts the count of drops afresh" {
  var board = Board.new(2)
  reverb = board.admit(2, 10, is_live: true)
  _ = board.admit(1, 1000)
  seen = events(edit board, 100_000, [[11, 11, 3, 11, 3], [endless]])
  expect board.stats(reverb)?.dropped == 3 and dropped_jobs(seen, reverb) == [0, 1, 3]
}

// The others are steady or stuck, and their budgets leave the reverb time for every job that isn't
// a stall. The stuck ones share a longer period, and their first jobs may win one tie with it.
test "a live effect with time for its jobs is back before its run of drops has doubled" (
  seed: u32,
) {
  var rng = random.new(seed)
  others = [1, 2, 5, 70][rng.below(4)]
  period = 4 * others + rng.between(4, 20)
  laps = rng.between(2, 60)
  var board = Board.new(others + 1, lends_slack: rng.chance(0.8))
  var works = List<List<Int>>(), spare = period
  slot = rng.between(0, others)
  for other in 0..=others {
    budget = rng.between(1, 3)
    if other == slot {
      _ = board.admit(budget, period, is_live: true)
      works.push([])
      continue
    }

    is_stuck = rng.chance(0.4)
    _ = board.admit(budget, if is_stuck { laps * period } else { period })
    works.push([if is_stuck { endless } else { rng.between(0, budget) }])
    spare -= budget
  }

  stall_chance = [0.02, 0.3, 0.9][rng.below(3)]
  works[slot] = List.filled_by(100, number => {
    if number < 40 and rng.chance(stall_chance) { endless } else { rng.between(spare / 2, spare) }
  })

  var drops = 0, drops_at_setback = 0
  for event in events(edit board, 100 * period, works) {
    match event {
      :finished(job, _) if job.effect.slot == slot => (drops, drops_at_setback) = (0, 0)
      :dropped(job, _) => {
        drops += 1
        is_setback = works[slot][job.number] == endless or job.number == laps - 1
        if is_setback { drops_at_setback = drops }
        expect drops < 2 * drops_at_setback
      }
      else => {}
    }
  }
}

test "a live effect can lose every chance to a stuck one that began dropping with it" {
  var board = Board.new(2)
  _ = board.admit(1, 10, is_live: true)
  reverb = board.admit(2, 10, is_live: true)
  _ = events(edit board, 1000, [[endless], [3]])
  expect board.stats(reverb)?.dropped == 100
}

test "one job that fits parts two live effects' counts of drops" {
  var board = Board.new(2)
  _ = board.admit(1, 10, is_live: true)
  reverb = board.admit(2, 10, is_live: true)
  seen = events(edit board, 1000, [[endless], [3, 3, 3, 2, 3]])
  expect draw(seen, 0, 1000)[..60] == "ABBAAAAAAA".repeat(5) + "ABBBAAAAAA"
  expect dropped_jobs(seen, reverb) == [0, 1, 2, 4, 8, 16, 32, 64]
  expect board.stats(reverb)?.finished == 92
}

test "a job that needs no time clears the count of drops too" {
  var board = Board.new(2)
  reverb = board.admit(2, 10, is_live: true)
  _ = board.admit(1, 1000)
  var stalls_again = copy board
  seen = events(edit board, 100, [[11, 11, 11, 0, 3], [endless]])
  expect draw(seen, 0, 100)[..50]
    == "AABAAAAAAA" + "AAAAAAAAAA" + "AAAAAAAAAA" + "BBBBBBBBBB" + "AAABBBBBBB"
  expect dropped_jobs(seen, reverb) == [0, 1, 2] and board.stats(reverb)?.finished == 7

  seen_again = events(edit stalls_again, 100, [[11, 11, 11, 0, 11, 3], [endless]])
  expect dropped_jobs(seen_again, reverb) == [0, 1, 2, 4]
}

test "a raise doesn't clear the count of drops" {
  var board = Board.new(2)
  reverb = board.admit(2, 10, is_live: true)
  _ = board.admit(1, 1000)
  works: List<List<Int>> = [[11, 11, 11, 4], [endless]]
  var seen = events(edit board, 25, works)
  board.set_budget(reverb, 3)
  seen += events(edit board, 100, works)
  expect draw(seen, 0, 100)[..50]
    == "AABAAAAAAA" + "AAAAAAAAAA" + "AAAAAAAAAA" + "AAABBBBBBB" + "AAAABBBBBB"
  expect dropped_jobs(seen, reverb) == [0, 1, 2, 3] and board.stats(reverb)?.finished == 6
}
