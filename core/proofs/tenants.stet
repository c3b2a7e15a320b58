// What it means for the table of shares to agree with the table of effects.

part of pedalboard

// An effect that has been removed still holds its share while its slot drains.
spec fn Pedal.share(self) -> Int {
  claim result >= 0

  if @status is :vacant { 0 } else { share_of(@server.reservation) }
}

spec fn reserved(pedals: [Pedal]) -> Int { pedals.sum(pedal => pedal.share()) }

spec fn shares_match(held: Shares, pedals: [Pedal]) -> Bool {
  opaque

  held.parts().size == pedals.size
    and every slot in 0..pedals.size { held.parts()[slot] == pedals[slot].share() }
}

proof fn totals_match(held: Shares, pedals: [Pedal]) {
  require shares_match(held, pedals)
  claim held.parts().sum() == reserved(pedals) <= whole_processor()

  shares.never_overcommitted(held)
}

// Says that no effect has come or gone, except for those that have drained by now.
spec fn has_tenants_of(pedals: [Pedal], earlier: [Pedal], now: Int) -> Bool {
  pedals.size == earlier.size and every slot in 0..pedals.size {
    (pedal, was) = (pedals[slot], earlier[slot])
    has_drained = was.status is :draining and was.period_end <= now and pedal.status is :vacant
    (pedal.status == was.status or has_drained)
      and pedal.effect == was.effect
      and pedal.is_live == was.is_live
      and pedal.server.reservation == was.server.reservation
      and (was.status is :playing or pedal.period_end == was.period_end)
  }
}
