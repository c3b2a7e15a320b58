// Small schedules with live effects, which were worked out by hand.

import pedalboard { Board, Stats, max_time }
import ./timelines {
  draw, dropped_jobs, endless, events, missed_deadlines, postponements, spans, timeline,
}

test "a live job that's unfinished at its deadline is dropped, and the next one is on time" {
  var board = Board.new(2)
  reverb = board.admit(2, 5, is_live: true)
  _ = board.admit(3, 5)
  works: List<List<Int>> = [[9, 2], [3]]
  var drawn = copy board
  expect timeline(edit drawn, 10, works) == "AABBB" + "AABBB"

  expect events(edit board, 2, works) is [:ran(_), :postponed(effect, 10)] and effect == reverb
  expect events(edit board, 5, works) is [:ran(_), :finished(_, 5), :missed(job), :dropped(same, 7)]
    and (job.effect, job.number) == (reverb, 0)
    and same == job

  expect events(edit board, 7, works) is [:ran(_), :finished(next, 7)] and next.number == 1
  _ = events(edit board, 10, works)
  expect board.stats(reverb)
    == Stats { released: 3, finished: 1, missed: 1, dropped: 1, ticks_run: 4, ticks_wasted: 2 }
}

test "an effect is ordinary by default, so the same overrun costs it its next job too" {
  var board = Board.new(2)
  reverb = board.admit(2, 5)
  _ = board.admit(3, 5)
  expect missed_deadlines(events(edit board, 10, [[9, 2], [3]])) == [5, 10]
  expect board.stats(reverb) == Stats { released: 3, missed: 2, ticks_run: 4 }
}

test "a live effect can lose a mildly slow block that an ordinary one saves" {
  is_live = each(true, false)
  var board = Board.new(2)
  reverb = board.admit(2, 5, is_live)
  _ = board.admit(6, 20)
  expect timeline(edit board, 5, [[3], [6]]) == if is_live { "AABBB" } else { "AAABB" }
  expect board.stats(reverb)?.missed == Int(is_live)
}

test "the work that dropped jobs lacked doesn't pile up" {
  var board = Board.new(1)
  stuck = board.admit(2, 2, is_live: true)
  seen = events(edit board, 20, [[endless]])
  expect seen.count(event => event is :dropped(_, lacking) and lacking == endless - 2) == 10
  expect board.stats(stuck)
    == Stats { released: 11, missed: 10, dropped: 10, ticks_run: 20, ticks_wasted: 20 }
}

test "a live effect can't borrow after a third drop, until it has finished a job" {
  var board = Board.new(2)
  _ = board.admit(3, 5)
  reverb = board.admit(2, 5, is_live: true)
  works: List<List<Int>> = [[3, 3, 3, 1], [3, 3, 3, 2]]
  _ = events(edit board, 20, works)
  expect board.stats(reverb)?.ticks_borrowed == 0
  _ = events(edit board, 25, works)
  expect board.stats(reverb)?.ticks_borrowed == 2
}

test "a spent job runs free when no server wants a turn, even with lending off" {
  var board = Board.new(1, lends_slack: false)
  reverb = board.admit(2, 5, is_live: true)
  seen = events(edit board, 10, [[5, 6, 0]])
  expect draw(seen, 0, 10) == "AAAAA" + "AAAAA"
  expect spans(seen, run => run.is_free and run.lender is none) == [(2, 5), (7, 10)]
  expect postponements(seen) == [(reverb, 2, 10), (reverb, 7, 15)]
  expect seen.any(event => event is :finished(job, 5) and job.number == 0)
  expect seen.last_items(3) is [:missed(late), :dropped(same, 1), :finished(next, 10)]
    and (late.number, same.number, next.number) == (1, 1, 2)

  expect board.stats(reverb) == Stats {
    released: 3,
    finished: 2,
    missed: 1,
    dropped: 1,
    ticks_run: 10,
    ticks_wasted: 5,
    ticks_free: 6,
  }
}

test "a live job borrows, uses its own budget, waits for the others and then runs free" {
  var board = Board.new(3)
  gate = board.admit(3, 10)
  reverb = board.admit(2, 10, is_live: true)
  _ = board.admit(3, 10)
  seen = events(edit board, 10, [[1], [6], [3]])
  expect draw(seen, 0, 10) == "ABBBBCCCBB"
  expect spans(seen, run => run.lender == gate) == [(1, 3)]
  expect spans(seen, run => run.job.effect == reverb and run.lender is none and not run.is_free)
    == [(3, 5)]
  expect spans(seen, run => run.is_free) == [(8, 10)]
  expect missed_deadlines(seen).is_empty()
}

test "a spent job runs free ahead of a server that has been postponed" {
  var board = Board.new(2)
  reverb = board.admit(2, 10, is_live: true)
  stuck = board.admit(1, 10)
  seen = events(edit board, 10, [[7], [endless]])
  expect draw(seen, 0, 10) == "AABAAAAABB"
  expect spans(seen, run => run.is_free) == [(3, 8)]
  expect seen.any(event => event is :finished(job, 8) and job.effect == reverb)
  expect postponements(seen) == [(reverb, 2, 20), (stuck, 3, 20), (stuck, 9, 30), (stuck, 10, 40)]
  expect missed_deadlines(seen) == [10] and board.stats(stuck)?.missed == 1
}

test "time isn't free while any server is on this period's budget, even if it isn't the first" {
  var board = Board.new(3)
  _ = board.admit(1, 10, is_live: true)
  _ = board.admit(1, 10)
  _ = board.admit(2, 35)
  expect timeline(edit board, 10, [[endless], [endless], [2]]) == "ABBBCCAAAA"
}

test "a stuck live effect only takes slack in its chances, and otherwise runs free as it runs out" {
  var board = Board.new(3)
  stuck = board.admit(1, 10, is_live: true)
  reverb = board.admit(2, 10, is_live: true)
  cabinet = board.admit(7, 10)
  works: List<List<Int>> = [[endless], [2, 5], [7, 1]]
  var seen = events(edit board, 50, works)
  expect draw(seen, 0, 50)
    == "ABBCCCCCCC" + "ABBCAAAAAA" + "ABBCAAAAAA" + "ABBCBBBAAA" + "ABBCAAAAAA"
  expect spans(seen, run => run.job.effect == stuck and run.lender == cabinet)
    == [(14, 20), (24, 30), (44, 50)]
  expect spans(seen, run => run.job.effect == reverb and run.lender == cabinet) == [(34, 37)]
  expect spans(seen, run => run.is_free) == [(37, 40)]
  expect board.stats(stuck) == Stats {
    released: 6,
    missed: 5,
    dropped: 5,
    ticks_run: 26,
    ticks_borrowed: 18,
    ticks_wasted: 26,
    ticks_free: 3,
  }

  seen += events(edit board, 100_000, works)
  expect board.stats(stuck)?.ticks_borrowed == 84
  expect dropped_jobs(seen, reverb) == List.filled_by(14, doublings => 1 << doublings)
  expect board.stats(cabinet)?.missed == 0
}

test "three drops tie with three overdue jobs, and the lower slot goes first" {
  is_first_live = each(true, false)
  var board = Board.new(3)
  _ = board.admit(1, 10, is_live: is_first_live)
  _ = board.admit(1, 10, is_live: not is_first_live)
  _ = board.admit(8, 10)
  expect timeline(edit board, 40, [[endless], [endless], [8, 8, 8, 1]])
    == "ABCCCCCCCC".repeat(3) + "ABCAAAAAAA"
}

test "time in which only spent effects have jobs forgives debts" {
  var board = Board.new(2)
  reverb = board.admit(2, 10)
  stuck = board.admit(1, 10, is_live: true)
  seen = events(edit board, 20, [[5, 2], [endless]])
  expect draw(seen, 0, 20) == "AABAAABBBB" + "AABBBBBBBB"
  expect postponements(seen) == [(reverb, 2, 20), (stuck, 3, 20), (reverb, 5, 30), (stuck, 13, 30)]
  expect seen.any(event => event is :finished(job, 6) and job.effect == reverb)
  expect spans(seen, run => run.is_free) == [(6, 10), (13, 20)]
  expect board.stats(stuck)
    == Stats { released: 3, missed: 2, dropped: 2, ticks_run: 13, ticks_wasted: 13, ticks_free: 11 }
}

test "a removed live effect doesn't pay for free time, and its last job isn't dropped" {
  var board = Board.new(2)
  stuck = board.admit(2, 10, is_live: true)
  _ = board.admit(1, 50)
  expect timeline(edit board, 7, [[endless], [1]]) == "AABAAAA"
  departure = board.remove(stuck) else panic("it was admitted")
  expect departure.free_at == 10
  expect departure.stats == Stats { released: 1, ticks_run: 6, ticks_free: 4 }
}

test "a stuck live effect with a tiny budget takes a few events a period" {
  var board = Board.new(1)
  stuck = board.admit(1, 1_000_000, is_live: true)
  seen = events(edit board, 2_000_000_000, [[endless]])
  expect postponements(seen).count(((effect, _, _)) => effect == stuck) == 2000
    and seen.size == 5 * 2000
  expect board.stats(stuck) == Stats {
    released: 2001,
    missed: 2000,
    dropped: 2000,
    ticks_run: 2_000_000_000,
    ticks_wasted: 2_000_000_000,
    ticks_free: 1_999_998_000,
  }
}

test "a live effect that exhausts its budget at its deadline is postponed before it misses" {
  var board = Board.new(1)
  _ = board.admit(5, 5, is_live: true)
  expect events(edit board, 10, [[6, 5]])
    is [:ran(_), :postponed(_, 10), :missed(_), :dropped(_, 1), :ran(_), :finished(_, 10)]
}

test "a live effect with the longest period can be played to the end of the clock" {
  var board = Board.new(1)
  stuck = board.admit(1, max_time, is_live: true)
  _ = events(edit board, max_time, [[endless]])
  expect board.stats(stuck)?.ticks_wasted == max_time
}
