test "the demo's first run completes, and its second is aborted" {
  var station = Station {}
  expect launch(edit station) == :completed

  station.is_vent_stuck = true
  expect launch(edit station) == :aborted(:valve_fault)
}
