// Small schedules in which a budget is changed, which were worked out by hand.

import pedalboard { Board, Effect, Stats }
import ./timelines { draw, endless, events, missed_deadlines, postponements, spans, timeline }

// Returns the most ticks in every 10 that a new effect could have now.
fn room(board: Board) -> Int {
  var trial = copy board
  for budget in reverse 1..=10 {
    _ = trial.admit(budget, 10) catch :overcommitted { continue }
    return budget
  }

  0
}

test "a raise applies from the next job, and the effect keeps its figures" {
  var board = Board.new(2)
  reverb = board.admit(2, 10)
  _ = board.admit(5, 10)
  works: List<List<Int>> = [[2, 5], [5]]
  var seen = events(edit board, 4, works)
  board.set_budget(reverb, 5)
  seen += events(edit board, 20, works)
  expect draw(seen, 0, 20) == "AABBBBB..." + "AAAAABBBBB"
  expect postponements(seen).is_empty()
  expect board.stats(reverb) == Stats { released: 3, finished: 2, ticks_run: 7 }
}

test "the period under way goes on with the old budget, even if it's postponed" {
  var board = Board.new(2)
  reverb = board.admit(2, 10)
  _ = board.admit(5, 10)
  var seen = events(edit board, 1, [[4], [5]])
  board.set_budget(reverb, 4)
  seen += events(edit board, 20, [[4], [5]])
  expect draw(seen, 0, 20) == "AABBBBBAA." + "AAAABBBBB."
  expect postponements(seen) == [(reverb, 2, 20)]
}

test "a live effect that's cut is spent sooner from its next job" {
  var board = Board.new(2)
  reverb = board.admit(6, 10, is_live: true)
  _ = board.admit(4, 10)
  var seen = events(edit board, 3, [[6], [4]])
  board.set_budget(reverb, 2)
  seen += events(edit board, 20, [[6], [4]])
  expect draw(seen, 0, 20) == "AAAAAABBBB" + "AABBBBAAAA"
  expect postponements(seen) == [(reverb, 12, 30)]
  expect spans(seen, run => run.is_free) == [(16, 20)]
  expect missed_deadlines(seen).is_empty()
}

test "the share that a cut gives up can go to a new effect" {
  var board = Board.new(4)
  chorus = board.admit(6, 10)
  _ = board.admit(4, 10)
  expect board.admit(4, 10) fails :overcommitted
  _ = events(edit board, 5, [[2], [4]])
  board.set_budget(chorus, 2)
  _ = events(edit board, 30, [[2], [4]])
  _ = board.admit(4, 10)
  expect board.admit(1, 1000) fails :overcommitted
}

test "a raise is accepted exactly when it fits, and needs no free slot" {
  var board = Board.new(2)
  fuzz = board.admit(1, 3)
  reverb = board.admit(1, 6)
  _ = events(edit board, 2, [[1], [1]])
  expect board.set_budget(reverb, 5) fails :overcommitted
  board.set_budget(reverb, 4)
  expect board.set_budget(fuzz, 2) fails :overcommitted
}

test "each refusal of a change says why, and a removed effect isn't taken for a later one" {
  var board = Board.new(1)
  reverb = board.admit(2, 10)
  _ = events(edit board, 10, [[2]])
  for budget in [0, -1, 11, Int.min_value(), Int.max_value()] {
    expect board.set_budget(reverb, budget) fails :invalid_budget
  }

  board.set_budget(reverb, 2)
  _ = board.remove(reverb)
  for budget in [3, 0] { expect board.set_budget(reverb, budget) fails :removed }

  _ = events(edit board, 30, [[2]])
  looper = board.admit(2, 10)
  expect looper.slot == reverb.slot
  expect board.set_budget(reverb, 3) fails :removed
  expect postponements(events(edit board, 40, [[3]])) == [(looper, 32, 50)]
}

test "a second change replaces one that hasn't applied" {
  var board = Board.new(3)
  reverb = board.admit(2, 10)
  _ = board.admit(2, 10)
  works: List<List<Int>> = [[2, 4], [2]]
  var seen = events(edit board, 3, works)
  board.set_budget(reverb, 8)
  expect room(board) == 0
  seen += events(edit board, 6, works)
  board.set_budget(reverb, 3)
  expect room(board) == 5
  seen += events(edit board, 20, works)
  expect draw(seen, 0, 20) == "AABB......" + "AAABBA...."
  expect postponements(seen) == [(reverb, 13, 30)]
}

test "a change applies to a first job that's yet to be released, but not to one that just was" {
  var board = Board.new(2)
  reverb = board.admit(1, 10)
  _ = board.admit(3, 10)
  board.set_budget(reverb, 2)
  var seen = events(edit board, 10, [[4], [3]])
  board.set_budget(reverb, 4)
  seen += events(edit board, 30, [[4], [3]])
  expect draw(seen, 0, 30) == "AABBBAA..." + "AABBBAA..." + "AAAABBB..."
  expect postponements(seen) == [(reverb, 2, 20), (reverb, 12, 30)]
}

test "a cut's share is free at the release where it applies, and can be taken back until then" {
  (is_live, work) = each((false, 2), (false, 6), (true, 6), (true, endless))
  var board = Board.new(3)
  chorus = board.admit(6, 10, is_live)
  _ = board.admit(4, 10)
  _ = events(edit board, 0, [[work], [4]])
  board.set_budget(chorus, 1)
  board.set_budget(chorus, 6)
  board.set_budget(chorus, 2)
  _ = events(edit board, 9, [[work], [4]])
  expect room(board) == 0
  _ = events(edit board, 10, [[work], [4]])
  expect room(board) == 4
}

test "a cut before an effect's first job frees its share at once" {
  var board = Board.new(2)
  chorus = board.admit(10, 10)
  board.set_budget(chorus, 2)
  _ = board.admit(8, 10)
  expect timeline(edit board, 10, [[endless], [8]]) == "AABBBBBBBB"
}

// The stuck ordinary effect keeps the processor busy, so that no debt would be forgiven.
test "a live effect that was spent starts its next period with a whole new budget" {
  budget = each(1, 5)
  var board = Board.new(2)
  reverb = board.admit(2, 10, is_live: true)
  _ = board.admit(5, 10)
  works: List<List<Int>> = [[endless, budget], [endless]]
  _ = events(edit board, 5, works)
  board.set_budget(reverb, budget)
  seen = events(edit board, 20, works)
  expect spans(seen, run => run.job.effect == reverb and run.job.number == 1) == [(10, 10 + budget)]
  expect postponements(seen).all(((effect, _, _)) => effect != reverb)
}

test "an effect in debt keeps the rest of its budget, but no more than one new budget" {
  (budget, line) = each((1, "ABBBBBBAAA"), (2, "AABBBBBBAA"), (4, "AABBBBBBAA"))
  var board = Board.new(2)
  reverb = board.admit(3, 10)
  _ = board.admit(6, 10)
  expect timeline(edit board, 9, [[endless], [6]]) == "AAABBBBBB"
  board.set_budget(reverb, budget)
  expect timeline(edit board, 20, [[endless], [6]]) == "A" + line
}

test "a raise that hasn't applied doesn't delay a removed effect's departure" {
  var board = Board.new(2)
  reverb = board.admit(2, 10)
  _ = events(edit board, 1, [[2]])
  board.set_budget(reverb, 10)
  expect board.remove(reverb)?.free_at == 5
  _ = events(edit board, 5, [[2]])
  expect room(board) == 10
}

// The reverb has had 10 ticks by 10, while the recorder waited. If a looper had its share from
// then, the recorder would wait twice.
test "an effect that's cut while in debt keeps its share until its server's deadline" {
  var board = Board.new(3)
  reverb = board.admit(5, 10)
  recorder = board.admit(15, 30)
  works: List<List<Int>> = [[endless], [15], [4]]
  _ = events(edit board, 5, works)
  board.set_budget(reverb, 1)
  _ = events(edit board, 29, works)
  expect room(board) == 0
  _ = events(edit board, 30, works)
  looper = board.admit(4, 10)
  _ = events(edit board, 120, works)
  expect board.stats(recorder)?.missed == 0 and board.stats(looper)?.missed == 0
}

// Alone, a stuck reverb has pushed its deadline far ahead by 1,000, and its debt is never forgiven.
fn board_with_deep_debt() -> (Board, Effect) {
  var board = Board.new(3)
  reverb = board.admit(6, 10)
  _ = events(edit board, 1000, [[endless]])
  _ = board.admit(10, 25)
  (board, reverb)
}

const stuck_and_steady: List<List<Int>> = [[endless], [10]]

test "a runaway's cut share is free at its first release after the periods under way have ended" {
  var (board, reverb) = board_with_deep_debt()
  board.set_budget(reverb, 2)
  _ = events(edit board, 1029, stuck_and_steady)
  expect room(board) == 0
  _ = events(edit board, 1030, stuck_and_steady)
  expect room(board) == 4
}

test "a runaway that's cut at every release gives its share back as it goes" {
  var (board, reverb) = board_with_deep_debt()
  var rooms = List<Int>()
  for budget in [5, 4, 3, 2, 1, 2, 1, 2, 1] {
    board.set_budget(reverb, budget)
    _ = events(edit board, board.now + 10, stuck_and_steady)
    rooms.push(room(board))
  }

  // The third wait is short, since it starts at 1,050, just before the other effect's next period.
  expect rooms == [0, 0, 1, 1, 3, 4, 4, 4, 4]
}

test "a runaway can take back a share that it still holds, and one that leaves pays with it" {
  var (board, reverb) = board_with_deep_debt()
  board.set_budget(reverb, 2)
  _ = events(edit board, 1015, stuck_and_steady)
  expect board.set_budget(reverb, 7) fails :overcommitted
  board.set_budget(reverb, 6)
  board.set_budget(reverb, 1)
  expect board.remove(reverb)?.free_at == 1025
  _ = events(edit board, 1024, stuck_and_steady)
  expect room(board) == 0
  _ = events(edit board, 1025, stuck_and_steady)
  expect room(board) == 6
}

test "a cut's share is free as soon as the debt is forgiven" {
  var board = Board.new(3)
  reverb = board.admit(5, 10)
  _ = board.admit(1, 100)
  works: List<List<Int>> = [[14, 0], [1]]
  _ = events(edit board, 5, works)
  board.set_budget(reverb, 1)
  _ = events(edit board, 19, works)
  expect room(board) == 4
  _ = events(edit board, 20, works)
  expect room(board) == 8
}

test "a budget that's exhausted just as its period ends is replaced before the raise applies" {
  var board = Board.new(1)
  reverb = board.admit(5, 10)
  _ = events(edit board, 1, [[endless]])
  board.set_budget(reverb, 8)
  expect postponements(events(edit board, 25, [[endless]]))
    == [(reverb, 5, 20), (reverb, 10, 30), (reverb, 15, 40), (reverb, 23, 50)]
}
