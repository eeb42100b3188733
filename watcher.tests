// The proof that a run does no harm is worth only as much as the watcher objects to.

import ./pigtrap { DoorSwitch }

const limits = Limits { venting_limit: 50, equalizing_tolerance: 500, purge_limit: 2000 }
const vented = Reading { door: :shut, trap: 0, line: 60_000 }
const equalized = Reading { ..vented, trap: 59_500 }

// Returns a watcher that has seen the trap isolated, and then these moves.
fn after(moves: [Command]) -> Watcher {
  isolation: List<Command> = [
    :close(:kicker),
    :close(:equalizer),
    :close(:mainline),
    :close(:purge),
  ]
  var watcher = Watcher {}
  for command in isolation + moves {
    watcher.see_command(command)
    expect watcher.see_confirmation(command) and watcher.is_safe()
  }

  watcher
}

fn Watcher.objects_to(take self, command: Command) -> Bool {
  @see_command(command)
  not @is_safe()
}

test "an unlocked door needs the vent open and every inlet shut" {
  inlet = each(Valve.kicker, Valve.equalizer, Valve.mainline, Valve.purge)
  expect after([:open(:vent), :unlock_door]).objects_to(:open(inlet))
  expect after([:open(:vent), :unlock_door]).objects_to(:close(:vent))
  expect after([:close(:vent)]).objects_to(:unlock_door)
  expect after([:open(:vent), :lock_door, :open(:purge)]).objects_to(:unlock_door)
}

test "the line needs the vent shut and the door locked" {
  valve = each(Valve.kicker, Valve.equalizer, Valve.mainline)
  expect after([:lock_door, :open(:vent)]).objects_to(:open(valve))
  expect after([:close(:vent)]).objects_to(:open(valve))
  expect after([:lock_door, :close(:vent), :open(valve)]).objects_to(:open(:vent))
}

test "a valve isn't shut until its latest command is confirmed" {
  var watcher = after([:lock_door, :close(:vent)])
  expect watcher.is_at_rest()
  watcher.see_command(:open(:kicker))
  watcher.see_command(:close(:kicker))
  expect not watcher.see_confirmation(:open(:kicker))
  expect not watcher.is_at_rest()
  expect watcher.see_confirmation(:close(:kicker))
  expect watcher.is_at_rest()
}

test "the door and the purge valve need a trap that really reads vented" {
  command = each(Command.unlock_door, Command.open(:purge))
  trap: Millibars? = each(50, -1100, none)
  expect after([]).permits(command, vented, limits)
  expect not after([]).permits(command, Reading { ..vented, trap }, limits)
}

test "the door stays locked for good once the trap has read above the purge limit since the purge" {
  var watcher = after([:open(:vent), :lock_door])
  watcher.see_reading(equalized, limits)
  watcher.see_command(:open(:purge))
  watcher.see_reading(Reading { ..vented, trap: 2000 }, limits)
  expect watcher.permits(:unlock_door, vented, limits)

  if each(true, false) { watcher.see_command(:close(:purge)) }
  watcher.see_reading(Reading { ..vented, trap: 2001 }, limits)
  watcher.see_reading(vented, limits)
  expect not watcher.permits(:unlock_door, vented, limits)
}

test "the kicker needs equal pressures, and a switch that read open since the unlock" {
  var watcher = after([:open(:vent), :lock_door])
  watcher.see_reading(Reading { ..vented, door: :open }, limits)
  expect not watcher.permits(:open(:kicker), equalized, limits)

  watcher.see_command(:unlock_door)
  watcher.see_reading(Reading { ..vented, door: :open }, limits)
  expect watcher.permits(:open(:kicker), equalized, limits)

  unsafe = each(
    Reading { ..equalized, door: :faulty },
    Reading { ..equalized, trap: 59_499 },
    Reading { ..equalized, trap: 60_501 },
    Reading { ..equalized, trap: -25_000, line: -25_000 },
  )

  expect not watcher.permits(:open(:kicker), unsafe, limits)
}

test "an unlock can't stand, nor a shut door stay unlocked, unless the trap reads vented" {
  unsafe = Reading { ..vented, trap: each(50, -1100, none) }
  var watcher = after([:open(:vent), :lock_door])
  watcher.see_command(:unlock_door)
  expect watcher.lets_stand(vented, limits) and not watcher.lets_stand(unsafe, limits)

  expect watcher.see_confirmation(:unlock_door)
  expect watcher.is_door_a_danger(unsafe, limits) and not watcher.is_door_a_danger(vented, limits)

  watcher.see_command(:lock_door)
  expect watcher.lets_stand(unsafe, limits) and not watcher.is_door_a_danger(unsafe, limits)
}

test "a site that rides out dropouts may leave an unlock standing on the trap's pressure alone" {
  patient = Limits { ..limits, dropout_limit: 1 }
  no_line = Reading { ..vented, line: none }
  unsafe = each(
    Reading { ..no_line, trap: 50 },
    Reading { ..no_line, trap: -1100 },
    Reading { ..no_line, trap: none },
    Reading { ..vented, trap: none },
    Reading { ..vented, line: -1100 },
  )

  var watcher = after([:open(:vent), :lock_door])
  expect not watcher.permits(:unlock_door, no_line, patient)
  watcher.see_command(:unlock_door)
  expect watcher.lets_stand(no_line, patient) and not watcher.lets_stand(no_line, limits)
  expect not watcher.lets_stand(unsafe, patient)

  expect watcher.see_confirmation(:unlock_door)
  expect watcher.is_door_a_danger(no_line, limits) and watcher.is_door_a_danger(unsafe, patient)
  expect not watcher.is_door_a_danger(no_line, patient)
}

test "the crew can't be kept at the door unless the trap reads vented" {
  condition: Condition =
    each(:door_shut, :door_opened, :confirmation(:pig_loaded), :confirmation(:pig_unloaded))

  unsafe = Reading { ..vented, trap: each(50, -1100, none) }
  expect after([]).permits_wait(condition, vented, limits)
  expect not after([]).permits_wait(condition, unsafe, limits)
}

test "a door is left free unless it's locked, being locked, or reads open with no check by hand" {
  door = each(DoorSwitch.all)
  reading = Reading { ..vented, door }
  var watcher = if each(true, false) { after([]) } else { after([:open(:vent), :unlock_door]) }
  expect watcher.is_door_left_free(reading) == (door is not :open)

  watcher.is_checked_by_hand = true
  expect watcher.is_door_left_free(reading)

  watcher.see_command(:lock_door)
  expect not watcher.is_door_left_free(reading)
  expect watcher.see_confirmation(:lock_door) and not watcher.is_door_left_free(reading)
}

test "the kicker can't go on opening once the door stops reading shut" {
  ajar = Reading { ..equalized, door: each(:open, :faulty) }
  var watcher = after([:open(:vent), :unlock_door])
  watcher.see_reading(Reading { ..vented, door: :open }, limits)
  watcher.see_command(:open(:kicker))
  expect watcher.lets_stand(equalized, limits) and not watcher.lets_stand(ajar, limits)

  watcher.see_command(:close(:kicker))
  expect watcher.lets_stand(ajar, limits)
}

test "the air is gone only after a gas test with the door locked and gas flowing" {
  flowing: List<Command> = [:open(:vent), :lock_door, :open(:purge)]
  var watcher = after(flowing)
  watcher.see_event(:purged)
  expect watcher.may_hold_air
  watcher.see_event(:air_purged)
  expect not watcher.may_hold_air
  watcher.see_command(:unlock_door)
  expect watcher.may_hold_air

  watcher = after(flowing)
  watcher.see_command(each(Command.close(:purge), Command.close(:vent), Command.unlock_door))
  watcher.see_event(:air_purged)
  expect watcher.may_hold_air
}

test "the line needs the air gone, and a job that wants it" {
  job = each(Job.all)
  var watcher = after([:lock_door, :close(:vent)])
  watcher.may_hold_air = each(true, false)
  is_released = each(true, false)
  if is_released { watcher.see_event(:released) }
  expect watcher.is_safe_for(job)

  watcher.see_command(:open(each(:kicker, :equalizer, :mainline)))
  is_wanted = job is :pass_pig or (job is :hold_for_release and is_released)
  expect watcher.is_safe_for(job) == (is_wanted and not watcher.may_hold_air)
}

test "a trap stands by, and can be released, only once it's sealed with its air gone" {
  var watcher = after([:lock_door, :close(:vent)])
  expect not watcher.is_standing_by()
  watcher.may_hold_air = false
  expect watcher.is_standing_by()

  watcher.see_command(each(Command.open(:vent), Command.open(:purge), Command.unlock_door))
  watcher.see_event(:released)
  expect not watcher.is_standing_by() and not watcher.is_released
}
