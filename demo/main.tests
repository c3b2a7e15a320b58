test "the pedals that keep to their budgets are never late, and lending helps the reverb" {
  gig = play_gig(lends_slack: true)
  without_lending = play_gig(lends_slack: false)
  for pedal in Pedal.all {
    missed = gig.results.get(pedal)?.missed else panic("it was played")
    unlent = without_lending.results.get(pedal)?.missed else panic("it was played")
    if pedal.habit.stays_in_budget() { expect missed == 0 and unlent == 0 }
    if pedal == :reverb { expect missed < unlent }
  }
}

test "when all are live, only the pedals that run over miss, and each miss is a drop" {
  gig = play_gig(lends_slack: true, is_live: true)

  // The granular pedal has no debt, so its share is free as soon as its period ends.
  expect gig.diary.last() == "30.0040s  looper is admitted with 10% of the processor"
  for pedal in Pedal.all {
    stats = gig.results.get(pedal) else panic("it was played")
    expect (stats.missed == 0) == pedal.habit.stays_in_budget()
    expect stats.dropped == stats.missed and stats.worst_lateness == 0
  }
}
