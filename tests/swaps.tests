// Tries to steal time by swapping effects and cutting them. Random sessions seldom keep the
// processor exactly full for long enough to show a share that's freed too soon, so this does it on
// purpose.

import pedalboard { Board, Effect }
import ./timelines { endless }

// A victim and a bystander have a third of the processor each. The last third goes to one thief
// after another, each of which takes all it can for `stay` ticks, and is replaced at the first
// chance.
fn victim_misses(
  periods: [Int; 3],
  bystander_work: Int,
  stay: Int,
  lends_slack: Bool,
  is_thief_live: Bool,
) -> Int? {
  var board = Board.new(4, lends_slack)
  victim = board.admit(periods[0] / 3, periods[0])
  _ = board.admit(periods[1] / 3, periods[1])
  works = [periods[0] / 3, bystander_work, endless]

  var thief: Effect? = none, leaves_at = 0
  for now in 0..100 {
    if now == leaves_at and thief is some(effect) { _ = board.remove(effect) }
    period = periods[2]
    newcomer = some(board.admit(period / 3, period, is_thief_live)) catch :overcommitted { none }
    if newcomer is not none {
      thief = newcomer
      leaves_at = now + stay
    }

    board.run_until(now + 1, job => works[job.effect.slot], _ => {})
  }

  board.stats(victim)?.missed
}

test "no way of swapping runaways makes a steady effect late" {
  periods = [each(3, 6, 15, 36), each(3, 9, 24), each(3, 6, 12, 45)]
  is_thief_live = each(false, true)
  for bystander_work in [0, 1, periods[1] / 3, endless] {
    for stay in 1..=20 {
      for lends_slack in [true, false] {
        expect victim_misses(periods, bystander_work, stay, lends_slack, is_thief_live) == 0
      }
    }
  }
}

// A victim has half of the processor, and two thieves share the rest. One at a time has all that it
// can get. After `stay` ticks it's cut to 1, and the other is raised at the first chance.
fn misses_beside_knobs(periods: [Int; 3], stay: Int, lends_slack: Bool, is_live: Bool) -> Int? {
  var board = Board.new(3, lends_slack)
  thieves = [board.admit(1, periods[0]), board.admit(1, periods[1], is_live)]
  victim = board.admit(periods[2] / 2, periods[2])
  works = [endless, endless, periods[2] / 2]

  var turn = 0, cut_at = Int.max_value(), handovers = 0
  for now in 0..400 {
    if now == cut_at {
      board.set_budget(thieves[turn], 1)
      (turn, cut_at, handovers) = (1 - turn, Int.max_value(), handovers + 1)
    }

    most = periods[turn] / 2 - periods[turn].ceil_div(periods[1 - turn])
    is_raised = {
      board.set_budget(thieves[turn], most)
      true
    } catch :overcommitted {
      false
    }

    if is_raised { cut_at = min(cut_at, now + stay) }
    board.run_until(now + 1, job => works[job.effect.slot], _ => {})
  }

  expect handovers >= 3  // The share did keep coming back.
  board.stats(victim)?.missed
}

test "no way of passing a share between runaways makes a steady effect late" {
  periods = [each(8, 12, 20), each(8, 10, 24), each(2, 14, 36, 60)]
  is_live = each(false, true)
  for stay in 1..=30 {
    for lends_slack in [true, false] {
      expect misses_beside_knobs(periods, stay, lends_slack, is_live) == 0
    }
  }
}
