// What a live effect's drops can do to its place in the line, which every turn is proved to follow.

part of pedalboard

// However many jobs it has dropped, it lines up by its deadline before that number has doubled.
pub proof fn drops_never_keep_it_behind(pedal: Pedal) {
  spec drops = pedal.drop_streak

  require pedal.is_live, 1 <= drops <= servers.last_deadline

  claim any later in drops..2 * drops { pedal.lines_up_on_time_after(later) }

  // That's at the next power of two.
  power = 1 << (drops - 1).bit_width()
  prove drops <= power < 2 * drops and power.is_power_of_two()
}

// From one such place to the next, the number of drops at least doubles.
pub proof fn chances_grow_rarer(pedal: Pedal, drops: Int, later: Int) {
  require pedal.is_live, 1 <= drops < later <= servers.last_deadline
  require pedal.lines_up_on_time_after(drops), pedal.lines_up_on_time_after(later)

  claim later >= 2 * drops
}

spec fn Pedal.lines_up_on_time_after(self, drops: Int) -> Bool {
  0 <= drops <= Int.max_value()
    and Pedal { ..self, drop_streak: drops }.spec_rank_in_line() == @period_end
}
