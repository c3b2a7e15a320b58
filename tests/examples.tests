// Small schedules that were worked out by hand.

import pedalboard { Board, Stats, max_time }
import ./timelines { endless, events, missed_deadlines, postponements, spans, timeline }

// Makes a full board from each effect's (budget, period).
fn board_of(reservations: [(Int, Int)]) -> Board {
  var board = Board.new(reservations.size)
  for (budget, period) in reservations { _ = board.admit(budget, period) }
  board
}

test "the earliest deadline runs first, and preempts a later one" {
  var board = board_of([(4, 10), (1, 3)])
  expect timeline(edit board, 12, [[4], [1]]) == "BAABAAB..BAA"
}

test "slots beyond the 64th take their turns by deadline, and lose ties" {
  var board = board_of(List.filled_by(66, slot => (1, if slot == 64 { 50 } else { 100 })))
  seen = events(edit board, 100, List.filled_by(66, _ => [1]))
  expect spans(seen, run => run.job.effect.slot == 64) == [(0, 1), (65, 66)]
  for slot in 0..64 {
    expect spans(seen, run => run.job.effect.slot == slot) == [(slot + 1, slot + 2)]
  }

  expect spans(seen, run => run.job.effect.slot == 65) == [(66, 67)]
  expect missed_deadlines(seen).is_empty()
}

test "an effect that never finishes only gets the time that the others leave" {
  var board = board_of([(2, 4), (3, 6)])
  expect timeline(edit board, 12, [[endless], [3]]) == "AABBBAAAABBB"
}

test "a job that ends exactly at its deadline isn't late" {
  var board = Board.new(1)
  amp = board.admit(5, 5)
  expect timeline(edit board, 10, [[5]]) == "AAAAAAAAAA"
  expect board.stats(amp) == Stats { released: 3, finished: 2, ticks_run: 10 }
}

test "an overrun pushes the deadline back, and its miss is reported when it's due" {
  var board = Board.new(2)
  reverb = board.admit(2, 5)
  _ = board.admit(3, 5)
  works: List<List<Int>> = [[3, 1], [3]]
  expect events(edit board, 4, works) is [:ran(_), :postponed(effect, 10), :ran(_)]
    and effect == reverb

  expect events(edit board, 5, works) is [:ran(_), :finished(_, 5), :missed(job)]
    and (job.effect, job.number, job.release, job.deadline) == (reverb, 0, 0, 5)

  expect timeline(edit board, 10, works) == "AABBB"
  expect board.stats(reverb)
    == Stats { released: 3, finished: 2, missed: 1, worst_lateness: 1, ticks_run: 4 }
}

test "a job can need no time at all" {
  var board = board_of([(1, 4)])
  expect events(edit board, 7, [[0]]) is [:finished(_, 0), :finished(_, 4)]
}

test "a job that needs no time isn't late if the one before it ends at its deadline" {
  var board = Board.new(1)
  looper = board.admit(2, 2)
  _ = events(edit board, 5, [[4, 0]])
  expect board.stats(looper)?.missed == 1
}

test "a job that needs no time doesn't wait for a server whose deadline was pushed back" {
  var board = Board.new(2)
  looper = board.admit(1, 4)
  expect timeline(edit board, 4, [[4, 0]]) == "AAAA"
  _ = board.admit(6, 8)
  expect timeline(edit board, 10, [[4, 0], [6]]) == "BBBBBB"
  expect board.stats(looper)?.missed == 0
}

test "every job of a very long backlog is counted" {
  var board = Board.new(1), misses = 0, finishes = 0
  looper = board.admit(1, 1)
  board.run_until(
    200_000,
    job => if job.number == 0 { 200_000 } else { 0 },
    event => {
      if event is :missed(_) { misses += 1 }
      if event is :finished(_, 200_000) { finishes += 1 }
    },
  )

  expect (misses, finishes) == (199_999, 200_001)
  expect board.stats(looper) == Stats {
    released: 200_001,
    finished: 200_001,
    missed: 199_999,
    worst_lateness: 199_999,
    ticks_run: 200_000,
  }
}

test "each refusal says why" {
  var board = Board.new(2)
  expect board.admit(each(-1, 0, 11), 10) fails :invalid_reservation
  expect board.admit(1, max_time + 1) fails :invalid_reservation
  _ = board.admit(2, 3)
  expect board.admit(1, 2) fails :overcommitted
  _ = board.admit(1, 4)
  expect board.admit(1, 100) fails :no_free_slot
}

test "an invalid reservation is refused before a lack of slots, and that before a lack of share" {
  var board = board_of([(1, 1)])
  expect board.admit(1, 2) fails :no_free_slot
  expect board.admit(3, 2) fails :invalid_reservation
}

test "a board with no slots only tells the time" {
  var board = Board.new(0)
  expect board.admit(1, 1) fails :no_free_slot
  expect events(edit board, max_time, []).is_empty() and board.now == max_time
}

test "the longest periods can be played to the end of the clock" {
  var board = Board.new(3)
  stuck = board.admit(max_time / 100, max_time)
  steady = board.admit(max_time / 4, max_time / 2)
  works: List<List<Int>> = [[endless], [max_time / 4], [0]]
  _ = events(edit board, max_time - 1, works)
  last = board.admit(1, max_time)
  _ = events(edit board, max_time, works)
  expect [stuck, steady, last].filter_map(effect => board.stats(effect)?.missed) == [1, 0, 0]
}

test "a server's deadline stops just beyond the end of every possible period" {
  var board = Board.new(1)
  stuck = board.admit(1, max_time)
  expect postponements(events(edit board, 3, [[endless]]))
    == [(stuck, 1, 2 * max_time), (stuck, 2, 2 * max_time + 1), (stuck, 3, 2 * max_time + 1)]
  expect board.remove(stuck)?.free_at == max_time
}

test "a leaver can hold its slot beyond the end of the clock" {
  var board = Board.new(1)
  _ = events(edit board, max_time - 1, [])
  gate = board.admit(1, 10)
  _ = events(edit board, max_time, [[1]])
  departure = board.remove(gate) else panic("it was admitted")
  expect departure.stats.finished == 1 and departure.free_at == max_time + 9
  expect board.admit(1, 10) fails :no_free_slot
}

test "a removed effect's share is held until it has paid for the time that it had" {
  var board = Board.new(3)
  fuzz = board.admit(4, 8)
  amp = board.admit(5, 10)
  works: List<List<Int>> = [[4], [5]]
  expect timeline(edit board, 3, works) == "AAA"
  expect board.remove(fuzz)?.free_at == 6
  expect timeline(edit board, 5, works) == "BB"
  expect board.admit(1, 2) fails :overcommitted
  expect timeline(edit board, 6, works) == "B"
  _ = board.admit(1, 2)
  expect timeline(edit board, 10, [[1], [5]]) == "ABAB"
  expect board.stats(amp)?.missed == 0
}

test "a removed effect's slot is held for as long as its share" {
  var board = Board.new(3)
  fuzz = board.admit(4, 8)
  _ = board.admit(1, 10)
  works: List<List<Int>> = [[4], [1], [1]]
  expect timeline(edit board, 3, works) == "AAA"
  expect board.remove(fuzz)?.free_at == 6
  expect board.admit(1, 10).slot == 2
  expect board.admit(1, 10) fails :no_free_slot
  expect timeline(edit board, 5, works) == "BC"
  expect board.admit(1, 10) fails :no_free_slot
  expect timeline(edit board, 6, works) == "."
  expect board.admit(1, 10).slot == 0
}

test "a runaway's share is free once the periods under way have ended" {
  var board = Board.new(2)
  stuck = board.admit(1, 10)
  _ = board.admit(1, 30)
  _ = events(edit board, 1000, [[endless], [1]])
  departure = board.remove(stuck) else panic("it was admitted")
  expect departure.free_at == 1020
  expect departure.stats.missed == 100 and departure.stats.finished == 0
}

const overrun_then_idle: List<List<Int>> = [[8], [0]]

test "a leaver whose debt has been forgiven is free at the end of its period" {
  var board = Board.new(4, lends_slack: false)
  reverb = board.admit(1, 10)
  _ = board.admit(1, 1000)
  expect timeline(edit board, 9, overrun_then_idle) == "AAAAAAAA."
  expect board.remove(reverb)?.free_at == 10
  expect board.admit(99, 100) fails :overcommitted
  _ = events(edit board, 10, overrun_then_idle)
  expect board.admit(99, 100).slot == reverb.slot
}

// With lending on, the other effect's slack is running out from 8 to 9, so nothing is forgiven.
test "a leaver pays a debt that hadn't been forgiven, however idle the processor is afterwards" {
  (lends_slack, removed_at) = each((false, 8), (true, 9))
  var board = Board.new(4, lends_slack)
  reverb = board.admit(1, 10)
  _ = board.admit(1, 1000)
  _ = events(edit board, removed_at, overrun_then_idle)
  expect board.remove(reverb)?.free_at == 80
  _ = events(edit board, 79, overrun_then_idle)
  expect board.admit(99, 100) fails :overcommitted
  _ = events(edit board, 80, overrun_then_idle)
  _ = board.admit(99, 100)
}

test "idle time doesn't delay a leaver that has paid before its period ends" {
  var board = Board.new(2, lends_slack: false)
  fuzz = board.admit(5, 10)
  _ = board.admit(1, 1000)
  expect timeline(edit board, 4, [[3], [0]]) == "AAA."
  expect board.remove(fuzz)?.free_at == 6
}

test "a removed effect isn't mistaken for the one that takes its slot" {
  var board = Board.new(1)
  wah = board.admit(1, 1)
  expect board.remove(wah)?.free_at == 0
  phaser = board.admit(1, 1)
  expect phaser.slot == wah.slot and phaser != wah
  expect board.remove(wah) is none and board.stats(wah) is none
  expect board.stats(phaser) is not none
}

test "an early finisher's slack saves an effect that runs over" {
  lends_slack = each(true, false)
  var board = Board.new(3, lends_slack)
  _ = board.admit(3, 10)
  reverb = board.admit(3, 10)
  _ = board.admit(6, 15)
  line = timeline(edit board, 10, [[1], [5], [6]])
  stats = board.stats(reverb) else panic("it was admitted")
  expect line == if lends_slack { "ABBBBBCCCC" } else { "ABBBCCCCCC" }
  expect (stats.ticks_borrowed, stats.missed) == if lends_slack { (2, 0) } else { (0, 1) }
}

test "slack runs out while the processor is idle" {
  var board = Board.new(2)
  _ = board.admit(5, 10)
  expect timeline(edit board, 4, [[1]]) == "A..."
  reverb = board.admit(5, 10)
  _ = events(edit board, 10, [[1], [endless]])
  expect board.stats(reverb)?.ticks_borrowed == 1
}

test "slack goes to a job that can still be on time before one that's late" {
  var board = board_of([(3, 10), (1, 10), (6, 10)])
  works: List<List<Int>> = [[3, 1], [endless], [6, 8]]
  expect timeline(edit board, 20, works) == "AAABCCCCCC" + "ACCBCCCCCC"
}

test "time that nobody can borrow goes to the late effect that's closest to catching up" {
  var board = board_of([(8, 10), (1, 10), (1, 10)])
  works: List<List<Int>> = [[8, 8, 6], [endless], [1, 3, 1]]
  expect timeline(edit board, 30, works) == "AAAAAAAABC" + "AAAAAAAABC" + "AAAAAACCBB"
}

test "a late effect can't live on slack" {
  var board = Board.new(2)
  _ = board.admit(9, 10)
  stuck = board.admit(1, 10)
  _ = events(edit board, 100, [[1], [endless]])
  stats = board.stats(stuck) else panic("it was admitted")
  expect stats.ticks_run == 90 and stats.ticks_borrowed == 8
}

test "an effect that dipped into its next budget doesn't lend the rest of it" {
  var board = Board.new(2)
  _ = board.admit(2, 4)
  stuck = board.admit(10, 20)
  expect timeline(edit board, 8, [[3, 1], [endless]]) == "AAABABBB"
  expect board.stats(stuck)?.ticks_borrowed == 0
}

test "a removed effect's slack goes with it" {
  var board = Board.new(2)
  gate = board.admit(5, 10)
  stuck = board.admit(5, 10)
  _ = events(edit board, 2, [[1], [endless]])
  expect board.remove(gate)?.free_at == 4
  _ = events(edit board, 10, [[1], [endless]])
  expect board.stats(stuck)?.ticks_borrowed == 1
}

test "an effect that ran over is protected again once the processor has been idle" {
  var board = Board.new(2)
  reverb = board.admit(2, 10)
  works: List<List<Int>> = [[9, 2], [endless]]
  expect timeline(edit board, 10, works) == "AAAAAAAAA."
  _ = board.admit(16, 20)
  expect timeline(edit board, 30, works) == "AABBBBBBBB" + "AABBBBBBBB"
  expect board.stats(reverb)?.missed == 0
}

// Only the reverb's first job is over its budget.
test "a debt outlasts its overrun for as long as another effect keeps the processor busy" {
  var board = Board.new(3)
  reverb = board.admit(2, 10)
  stuck = board.admit(1, 100)
  works: List<List<Int>> = [[30, 2], [endless], [790]]
  _ = events(edit board, 10_000, works)
  expect board.stats(reverb)?.missed == 3

  // A thousand periods later the board is filled, and the reverb has to wait behind the newcomer.
  _ = board.admit(790, 1000)
  _ = events(edit board, 20_000, works)
  missed = board.stats(reverb)?.missed else panic("it was admitted")
  expect missed > 3

  _ = board.remove(stuck)
  _ = events(edit board, 22_000, works)
  forgiven = board.stats(reverb)?.missed
  _ = events(edit board, 40_000, works)
  expect board.stats(reverb)?.missed == forgiven
}
