// Small schedules with live effects, which were worked out by hand.

import pedalboard { Board, Stats }
import ./timelines { endless, events, timeline }

test "a live job that's unfinished at its deadline is dropped, and the next one is on time" {
  var board = Board.new(2)
  reverb = board.admit(2, 5, is_live: true)
  _ = board.admit(3, 5)
  works: List<List<Int>> = [[9, 2], [3]]
  var drawn = copy board
  expect timeline(edit drawn, 10, works) == "AABBB" + "AABBB"

  expect events(edit board, 2, works) is [:ran(_), :postponed(effect, 10)] and effect == reverb
  expect events(edit board, 5, works) is [:ran(_), :finished(_, 5), :missed(job), :dropped(same, 7)]
    and (job.effect, job.number) == (reverb, 0)
    and same == job

  expect events(edit board, 7, works) is [:ran(_), :finished(next, 7)] and next.number == 1
  _ = events(edit board, 10, works)
  expect board.stats(reverb)
    == Stats { released: 3, finished: 1, missed: 1, dropped: 1, ticks_run: 4, ticks_wasted: 2 }
}

test "an effect is ordinary by default, so the same overrun costs it its next job too" {
  var board = Board.new(2)
  reverb = board.admit(2, 5)
  _ = board.admit(3, 5)
  seen = events(edit board, 10, [[9, 2], [3]])
  expect seen.filter_map(e => if e is :missed(job) { some(job.deadline) } else { none }) == [5, 10]
  expect board.stats(reverb) == Stats { released: 3, missed: 2, ticks_run: 4 }
}

test "the work that dropped jobs lacked doesn't pile up" {
  var board = Board.new(1)
  stuck = board.admit(2, 2, is_live: true)
  seen = events(edit board, 20, [[endless]])
  expect seen.count(event => event is :dropped(_, lacking) and lacking == endless - 2) == 10
  expect board.stats(stuck)
    == Stats { released: 11, missed: 10, dropped: 10, ticks_run: 20, ticks_wasted: 20 }
}

test "a live effect can't borrow after a drop, until it has finished a job" {
  var board = Board.new(2)
  _ = board.admit(3, 5)
  reverb = board.admit(2, 5, is_live: true)
  works: List<List<Int>> = [[3, 1], [3, 2]]
  _ = events(edit board, 10, works)
  expect board.stats(reverb)?.ticks_borrowed == 0
  _ = events(edit board, 15, works)
  expect board.stats(reverb)?.ticks_borrowed == 2
}
