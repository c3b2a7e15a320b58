// What a live effect's drops can do to its place in the line, whatever the rule for that is.

part of pedalboard

// However many jobs it has dropped, it lines up by its deadline before it has dropped as many again.
proof fn drops_never_keep_it_behind(pedal: Pedal) {
  spec drops = pedal.drop_streak

  require pedal.is_live, 1 <= drops <= servers.last_deadline

  claim any later in drops..2 * drops {
    Pedal { ..pedal, drop_streak: later }.urgency() == pedal.period_end
  }
}
