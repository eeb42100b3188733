fn part_name(command: Command) -> Text {
  if command is :open(valve) | :close(valve) { valve.name } else { "lock" }
}

test "a command is under way until it's confirmed" (before: Positions, command: Command) {
  issued = before.after_issuing(command)
  expect issued.is_under_way(command) and not issued.is_done(command)

  confirmed = issued.after_confirming(command)
  expect confirmed.is_done(command) and not confirmed.is_under_way(command)
}

test "a command moves no other part" (before: Positions, command: Command, other: Command) {
  if part_name(other) == part_name(command) { return }
  expect before.after_issuing(command).moved_by(other) == before.moved_by(other)
  expect before.after_confirming(command).moved_by(other) == before.moved_by(other)
}

test "a trap isn't isolated while any inlet is still closing" {
  shut = Positions { kicker: :shut, equalizer: :shut, mainline: :shut, purge: :shut }
  expect shut.is_isolated()
  expect not shut.after_issuing(:close(each(:kicker, :equalizer, :mainline, :purge))).is_isolated()
}
