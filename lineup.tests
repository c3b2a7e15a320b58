import random
import ./server { max_time }

data Row { slot: Int, timer: Int = never_due, is_ready: Bool = false, is_waiting: Bool = false }

fn Lineup.rows(self) -> List<Row> {
  List.filled_by(seats, at => {
    place = u64(1) << at
    slot = @first_of(place)
    is_ready = @ready & place != 0
    Row { slot, timer: @timer(slot), is_ready, is_waiting: @waiting & place != 0 }
  })
}

fn Lineup.put_back(edit self, period: Time) {
  move = @plan(period)
  @advance(move)
}

test "timers on both sides of the horizon are told apart by one tick" {
  far = horizon + each(-2..=2)
  var lineup = Lineup.new()
  lineup.set(1, 0)
  lineup.set(0, far + 1)
  lineup.set(2, far - 1)
  lineup.set(3, far)
  lineup.put_back(far)
  expect lineup.rows()[..4].map(row => row.slot) == [2, 1, 3, 0]
}

test "a move can be planned when no slot is in use" {
  var lineup = Lineup.new()
  lineup.put_back(1)
  lineup.set(9, 5)
  expect lineup.first() == 9
}

test "it agrees with a list that's sorted after each change" (seed: u32) {
  var rng = random.new(seed)
  var lineup = Lineup.new()
  var rows = List.filled_by(seats, slot => Row { slot })
  tick = [1, 1000, horizon / 8, horizon / 3, max_time / 4000][rng.below(5)]
  in_use = rng.between(1, seats)
  var now = 0
  for slot in 0..in_use {
    lineup.set(slot, 0)
    rows[slot].timer = 0
  }

  for _ in 0..200 {
    span = tick * rng.between(1, 8) + rng.below(2)
    at = if rng.chance(0.7) { 0 } else { rng.below(in_use) }
    edit row = rows[at]
    if at == 0 and row.timer != never_due {
      now = row.timer
      lineup.put_back(span)
      (row.timer, row.is_ready, row.is_waiting) = (now + span, true, true)
    } else if rng.chance(0.5) {
      row.timer = [now, now + span, never_due][rng.below(3)]
      lineup.set(row.slot, row.timer)
    } else {
      (row.is_ready, row.is_waiting) = (rng.chance(0.5), rng.chance(0.5))
      lineup.mark(row.slot, row.is_ready, row.is_waiting)
    }

    rows.sort_by(each => (each.timer, each.slot))
    expect lineup.rows() == rows
  }
}
