test "the pedals that keep to their budgets are never late, and lending helps the reverb" {
  gig = play_gig(lends_slack: true)
  without_lending = play_gig(lends_slack: false)
  for pedal in Pedal.all {
    missed = gig.results.get(pedal)?.missed else panic("it was played")
    unlent = without_lending.results.get(pedal)?.missed else panic("it was played")
    if pedal.habit.stays_in_budget() { expect missed == 0 and unlent == 0 }
    if pedal == :reverb { expect missed < unlent }
  }
}
