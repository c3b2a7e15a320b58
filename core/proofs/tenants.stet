// What it means for the table of shares to agree with the table of effects.

part of pedalboard

// An effect that has been removed still holds its share while its slot drains.
spec fn Pedal.share(self) -> Int {
  claim result >= 0

  if @status is :vacant { 0 } else { @share_for(max(@cover.held, @next_budget)) }
}

spec fn Pedal.share_for(self, budget: Int) -> Int {
  budget * tick_share(@server.reservation.period)
}

spec fn reserved(pedals: [Pedal]) -> Int { pedals.sum(pedal => pedal.share()) }

spec fn shares_match(held: Shares, pedals: [Pedal]) -> Bool {
  opaque

  held.parts().size == pedals.size
    and every slot in 0..pedals.size { held.parts()[slot] == pedals[slot].share() }
}

proof fn totals_match(held: Shares, pedals: [Pedal]) {
  require shares_match(held, pedals)
  claim held.parts().sum() == reserved(pedals) <= whole_processor()

  shares.never_overcommitted(held)
}

// Says that no effect has come or gone, except for those that have drained by now.
spec fn has_tenants_of(pedals: [Pedal], earlier: [Pedal], now: Int) -> Bool {
  pedals.size == earlier.size and every slot in 0..pedals.size {
    (pedal, was) = (pedals[slot], earlier[slot])
    has_drained = was.status is :draining and was.period_end <= now and pedal.status is :vacant
    (pedal.status == was.status or has_drained)
      and pedal.effect == was.effect
      and pedal.is_live == was.is_live
      and pedal.has_budget_after(was)
      and (was.status is :playing or pedal.period_end == was.period_end)
  }
}

// Says that its budget has become the next one just if it has had a release since then. Its share
// hasn't grown, and can only have shrunk at a release.
spec fn Pedal.has_budget_after(self, was: Pedal) -> Bool {
  @server.reservation.period == was.server.reservation.period
    and @next_budget == was.next_budget
    and if @period_end == was.period_end {
      @server.reservation.budget == was.server.reservation.budget and @cover.held == was.cover.held
    } else {
      @period_end > was.period_end
        and @server.reservation.budget == was.next_budget
        and @cover.held <= max(was.cover.held, was.next_budget)
    }
}
