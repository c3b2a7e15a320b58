// The timers of 64 slots, in the order that they're due. A tie goes to the lowest slot.
//
// An effect that's on schedule has one deadline for its period, its server and its job. So this one
// order also serves as the queues of ready servers and waiting jobs, each of which is just a word
// with a bit for every place. Only a new period changes the order, in a few vector instructions.

import masks
import ./server { Deadline, Time, last_deadline }

pub const seats = 64

// The timer of a slot that isn't in use.
pub const never_due = last_deadline

// A slot that's low enough to be in the lineup.
pub type Seat = Int where 0 <= it < seats

// A set of places in the order. The lowest bit is the place that's due first.
pub type Places = u64

type Place = Int where 0 <= it < seats
type SeatByte = u8 where it < seats

// A key packs a timer and its slot into 32 bits, so that a vector can compare many at once. It
// counts ticks from a recent base, and can't tell apart the timers that are this far ahead or more.
const horizon = (1 << 25) - 1

pub type Lineup {
  order: [SeatByte; 2 * seats],  // The second half is padding, for reads that go one past the end.
  keys: [i32; seats],
  timers: [Deadline; seats],
  base: Deadline,  // No timer is earlier than this.
  pub ready: Places,
  pub waiting: Places,
}

// Where the first slot goes when its next period starts. It's good until a timer changes.
pub type Move { slot: Seat, timer: Deadline, key: i32, place: Place, order: [SeatByte; seats] }

pub const empty = make_empty()

fn make_empty() -> Lineup {
  var lineup = Lineup {
    order: [0; 2 * seats],
    keys: [0; seats],
    timers: [never_due; seats],
    base: 0,
    ready: 0,
    waiting: 0,
  }

  for slot in 0..seats { lineup.order[slot] = u8(slot) }
  lineup.rebase(0)
  lineup
}

pub inline fn first_place(places: Places) -> Places { places & (0 -% places) }

pub inline fn Lineup.first(self) -> Seat { Int(@order[0]) }

// Returns the slot in the first of these places, or slot 0 if there are none.
pub inline fn Lineup.first_of(self, places: Places) -> Seat {
  Int(@order[masks.first_set_bit(places)])
}

pub inline fn Lineup.timer(self, slot: Seat) -> Deadline { @timers[slot] }

pub inline fn Lineup.mark(edit self, slot: Seat, is_ready: Bool, is_waiting: Bool) {
  place = @place_of(slot)
  @ready = (@ready & ~place) | (if is_ready { place } else { 0 })
  @waiting = (@waiting & ~place) | (if is_waiting { place } else { 0 })
}

// Works out the move that puts the first timer back by `period`. It's separate from `advance` so
// that a caller can start it early, and have the processor overlap it with other work.
pub inline fn Lineup.plan(edit self, period: Time) -> Move {
  slot = @first()
  timer: Deadline = min(@timers[slot] + period, never_due)
  var key: i32 = 0, others = 0
  if 0 <= timer - @base < horizon {
    key = @key(slot, timer)
    others = @count_keys_up_to(key) - 1
  } else {
    if period < horizon / 2 { @rebase(@timers[slot]) }
    key = @key(slot, timer)
    others = @count_timers_up_to(timer, slot) - 1
  }

  place: Place = others
  var order: [SeatByte; seats] = [0; seats]
  for at in 0..seats {
    order[at] = if u8(at) < u8(place) { @order[at + 1] } else { @order[at] }
  }

  for at in 0..seats {
    order[at] = if u8(at) == u8(place) { u8(slot) } else { order[at] }
  }

  Move { slot, timer, key, place, order }
}

// Makes a move, and marks its slot as ready and waiting.
pub inline fn Lineup.advance(edit self, move: Move) {
  @timers[move.slot] = move.timer
  @keys[move.slot] = move.key
  for at in 0..seats { @order[at] = move.order[at] }

  place = u64(1) << move.place
  passed = place | (place - 1)
  @ready = (@ready & ~passed) | ((@ready & passed) >> 1) | place
  @waiting = (@waiting & ~passed) | ((@waiting & passed) >> 1) | place
}

// Sets any slot's timer, and keeps its marks. This is slower than `advance`.
pub fn Lineup.set(edit self, slot: Seat, timer: Deadline) {
  if timer < @base { @rebase(timer) }
  @timers[slot] = timer
  @keys[slot] = @key(slot, timer)

  var at = masks.first_set_bit(@place_of(slot))
  while at > 0 and @is_after_next(at - 1) {
    at -= 1
    @swap_with_next(at)
  }

  while at < seats - 1 and @is_after_next(at) {
    @swap_with_next(at)
    at += 1
  }
}

inline fn Lineup.place_of(self, slot: Seat) -> Places {
  masks.bitmask_x64(at => @order[at] == u8(slot))
}

inline fn Lineup.key(self, slot: Seat, timer: Deadline) -> i32 {
  i32(min(timer - @base, horizon) * seats + slot)
}

inline fn Lineup.count_keys_up_to(self, key: i32) -> Int {
  low = masks.bitmask_x32(slot => @keys[slot] > key)
  high = masks.bitmask_x32(slot => @keys[32 + slot] > key)
  seats - low.count_ones() - high.count_ones()
}

simd fn Lineup.count_timers_up_to(self, timer: Deadline, slot: Seat) -> Int {
  var count = 0
  for other in 0..seats { count += Int(@timers[other] - Int(other <= slot) < timer) }
  count
}

simd fn Lineup.rebase(edit self, base: Deadline) {
  @base = base
  for slot in 0..seats { @keys[slot] = @key(slot, @timers[slot]) }
}

fn Lineup.is_after_next(self, at: Place) -> Bool {
  (slot, next) = (@order[at], @order[at + 1])
  (@timers[slot], slot) > (@timers[next], next)
}

fn Lineup.swap_with_next(edit self, at: Place) {
  @order.swap(at, at + 1)
  @ready = swap_bits(@ready, at)
  @waiting = swap_bits(@waiting, at)
}

fn swap_bits(places: Places, at: Place) -> Places {
  differs = ((places >> at) ^ (places >> (at + 1))) & 1
  places ^ ((differs * 0b11) << at)
}
