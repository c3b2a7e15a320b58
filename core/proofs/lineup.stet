// What makes a lineup valid, and lemmas about its order, its counts and its masks.

part of lineup

spec fn is_lined_up(order: Order, keys: SeatKeys, timers: Timers, base: Int) -> Bool {
  opaque

  is_seating(order) and is_in_order(order, timers) and keys_match(keys, timers, base)
}

// The order.

spec fn position(order: Order, slot: Int) -> Int {
  opaque

  claim 0 <= result < seats

  order[..seats].find_where(seated => seated == slot) else 0
}

// Each slot has exactly one place.
spec fn is_seating(order: Order) -> Bool {
  (every slot in 0..seats { order[position(order, slot)] == slot })
    and every at in 0..seats { position(order, order[at]) == at }
}

spec fn goes_before(timers: Timers, a: Seat, b: Seat) -> Bool {
  timers[a] < timers[b] or (timers[a] == timers[b] and a < b)
}

spec fn is_in_order(order: Order, timers: Timers) -> Bool {
  opaque

  every j in 0..seats {
    every i in 0..j { goes_before(timers, order[i], order[j]) }
  }
}

spec fn is_in_order_without(order: Order, timers: Timers, at: Int) -> Bool {
  every j in 0..seats {
    every i in 0..j {
      i == at or j == at or goes_before(timers, order[i], order[j])
    }
  }
}

spec fn key_for(timer: Int, slot: Int, base: Int) -> Int {
  min(timer - base, horizon) * seats + slot
}

spec fn keys_match(keys: SeatKeys, timers: Timers, base: Int) -> Bool {
  opaque

  every slot in 0..seats {
    base <= timers[slot] and keys[slot] == key_for(timers[slot], slot, base)
  }
}

spec fn is_marked(order: Order, places: Places, slot: Int) -> Bool {
  opaque

  has_bit(places, position(order, slot))
}

// The slots may have changed places, but each has taken its marks with it.
spec fn Lineup.is_reseated_as(self, order: Order, ready: Places, waiting: Places) -> Bool {
  is_seating(order) and every slot in 0..seats {
    is_marked(order, ready, slot) == @has(@ready, slot)
      and is_marked(order, waiting, slot) == @has(@waiting, slot)
  }
}

spec fn is_due_by(timers: Timers, other: Seat, timer: Int, slot: Int) -> Bool {
  timers[other] < timer or (timers[other] == timer and other <= slot)
}

spec fn is_right_move(move: Move, order: Order, timers: Timers, base: Int) -> Bool {
  opaque

  base <= move.timer
    and move.key == key_for(move.timer, move.slot, base)
    and (every at in 0..seats {
      (at <= move.place) == is_due_by(timers, order[at], move.timer, move.slot)
    })
    and every at in 0..seats {
      move.order[at]
        == order[if at < move.place { at + 1 } else if at == move.place { 0 } else { at }]
    }
}

proof fn finds_position(order: Order, slot: Int, at: Int) {
  require 0 <= at < seats, every other in 0..seats { (order[other] == slot) == (other == at) }
  claim position(order, slot) == at
}

proof fn swapping_keeps_seats(was: Order, order: Order, at: Int) {
  require is_seating(was), 0 <= at < seats - 1, order[at] == was[at + 1], order[at + 1] == was[at]
  require every other in 0..seats { at <= other <= at + 1 or order[other] == was[other] }
  claim every slot in 0..seats { position(order, slot) == swapped(position(was, slot), at) }

  claim is_seating(order)
}

spec fn swapped(place: Int, at: Int) -> Int {
  if place == at { at + 1 } else if place == at + 1 { at } else { place }
}

// Where a place's slot goes when the first slot moves to `to`.
spec fn rotated(place: Int, to: Int) -> Int {
  if place == 0 { to } else if place <= to { place - 1 } else { place }
}

proof fn moving_keeps_order(
  move: Move,
  was: Order,
  old_timers: Timers,
  base: Int,
  order: Order,
  timers: Timers,
) {
  require is_seating(was), is_in_order(was, old_timers)
  require move.slot == was[0], is_right_move(move, was, old_timers, base)
  require every at in 0..seats { order[at] == move.order[at] }
  require every slot in 0..seats {
    timers[slot] == if slot == move.slot { move.timer } else { old_timers[slot] }
  }

  claim every slot in 0..seats {
    position(order, slot) == rotated(position(was, slot), move.place)
  }

  claim is_seating(order) and is_in_order(order, timers)

  prove every slot in 0..seats {
    position(order, slot) == rotated(position(was, slot), move.place)
  } by {
    finds_position(order, slot, rotated(position(was, slot), move.place))
  }
}

// The counts. Each is of the lowest `slots` slots.

spec fn timers_up_to(timers: Timers, timer: Int, slot: Int, slots: Int) -> Int {
  require 0 <= slots <= seats
  claim 0 <= result <= slots

  if slots == 0 { return 0 }
  timers_up_to(timers, timer, slot, slots - 1) + Int(is_due_by(timers, slots - 1, timer, slot))
}

spec fn keys_up_to(keys: SeatKeys, key: Int, slots: Int) -> Int {
  require 0 <= slots <= seats

  if slots == 0 {
    0
  } else {
    keys_up_to(keys, key, slots - 1) + Int(keys[slots - 1] <= key)
  }
}

spec fn seated_before(order: Order, place: Int, slots: Int) -> Int {
  if slots <= 0 { return 0 }
  seated_before(order, place, slots - 1) + Int(position(order, slots - 1) < place)
}

// Inside the horizon, comparing keys is as good as comparing timers.
proof fn keys_count_timers(
  keys: SeatKeys,
  timers: Timers,
  base: Int,
  timer: Int,
  slot: Seat,
  slots: Int,
) {
  require keys_match(keys, timers, base), 0 <= timer - base < horizon, 0 <= slots <= seats
  claim keys_up_to(keys, key_for(timer, slot, base), slots)
    == timers_up_to(timers, timer, slot, slots)

  if slots > 0 {
    keys_count_timers(keys, timers, base, timer, slot, slots - 1)
  }
}

proof fn one_slot_per_place(order: Order, place: Place, slots: Int) {
  require is_seating(order), 0 <= slots <= seats
  claim seated_before(order, place + 1, slots)
    == seated_before(order, place, slots) + Int(order[place] < slots)
  claim seated_before(order, 0, slots) == 0

  if slots > 0 { one_slot_per_place(order, place, slots - 1) }
}

proof fn places_are_full(order: Order, place: Int) {
  require is_seating(order), 0 <= place <= seats
  claim seated_before(order, place, seats) == place

  one_slot_per_place(order, max(place - 1, 0), seats)
  if place > 0 { places_are_full(order, place - 1) }
}

// The slots that are due by some time are the first so many in the order.
proof fn counts_a_prefix(order: Order, timers: Timers, timer: Int, slot: Int) {
  require is_seating(order), is_in_order(order, timers)
  claim every at in 0..seats {
    is_due_by(timers, order[at], timer, slot) == (at < timers_up_to(timers, timer, slot, seats))
  }

  place = order[..seats].find_where(other => not is_due_by(timers, other, timer, slot)) else seats
  prove every at in 0..seats { is_due_by(timers, order[at], timer, slot) == (at < place) }
  places_are_full(order, place)
}

// The masks.

proof fn isolates_first_bit(places: Places) {
  claim every bit in 0..64 {
    has_bit(first_place(places), bit) == (bit == masks.first_set_bit(places))
  } by bits
}

proof fn is_one_bit(places: Places, at: Place) {
  require every bit in 0..64 { has_bit(places, bit) == (bit == at) }
  claim places == u64(1) << at by bits
}

proof fn rotates_bits(places: Places, to: Place) {
  spec place = u64(1) << to
  spec passed = place | (place - 1)

  claim every bit in 0..64 {
    has_bit((places & ~passed) | ((places & passed) >> 1) | place, bit)
      == (bit == to or has_bit(places, if bit < to { bit + 1 } else { bit }))
  } by bits
}
