// Why `run_until` ends. A turn moves the clock, and a timer that fires is put back or stopped.

part of pedalboard

// How far the timers have to move, in all, before every one of them is past `end`.
spec fn timer_travel(pedals: [Pedal], end: Int) -> Int {
  opaque

  claim result >= 0

  pedals.sum(pedal => if pedal.status is :vacant { 0 } else { max(end + 1 - pedal.period_end, 0) })
}

// Says that this slot's timer is later than it was, and that no timer is earlier.
spec fn has_moved_timer(pedals: [Pedal], earlier: [Pedal], moved: Int) -> Bool {
  pedals.size == earlier.size and every slot in 0..pedals.size {
    right_timer(pedals, slot) >= right_timer(earlier, slot) + Int(slot == moved)
  }
}

proof fn timers_move_on(pedals: [Pedal], earlier: [Pedal], moved: Size, end: Time) {
  require has_moved_timer(pedals, earlier, moved)
  claim timer_travel(pedals, end) + Int(right_timer(earlier, moved) <= end)
    <= timer_travel(earlier, end)

  if pedals.size > 0 {
    last = pedals.size - 1
    timers_move_on(pedals[..last], earlier[..last], moved, end)
  }
}
