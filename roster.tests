test "a slot is only counted once, however often it's added or removed" {
  var roster = Roster.new(2)
  roster.set(0, false)
  expect roster.is_empty()
  roster.set(1, true)
  roster.set(1, true)
  roster.set(0, false)
  expect not roster.is_empty()
  roster.set(1, false)
  expect roster.is_empty()
}
