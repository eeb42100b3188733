// Tests of the readings that abort a run, and of the dropouts that it rides out.

// ---- Broken gauges ----

test "a gauge with a broken wire doesn't pass for a vented trap" {
  var run = purging()
  expect run.accepts(:purged)
  expect run.work(Reading { ..vented, trap: -25_000 }) == isolation
  expect run.stop() == :aborted(:gauge_fault)
}

test "two broken gauges that agree don't pass for an equalized trap" {
  broken: Millibars = each(-25_000, -1100)
  var run = equalizing(each(Trap.all))
  expect run.advance(pressurized) == :step_done
  if each(true, false) { run.expect_move(pressurized, :open(:mainline)) }

  expect run.work(Reading { door: :shut, trap: broken, line: broken }) == isolation
  expect run.stop() == :aborted(:gauge_fault)
}

// ---- Pressure at the door ----

test "pressure before the door is first locked aborts the run, whatever the switch reads" {
  var run = just_vented()
  expect run.work(Reading { ..vented, door: each(:shut, :faulty), trap: 50 }) == lock_and_isolation
  expect run.stop() == :aborted(:pressure_at_door)
}

test "the crew isn't asked to shut a door with pressure behind it, which is locked once it's shut" {
  reading = Reading { ..vented, door: :open, trap: each(50, 60_000) }
  var run = just_vented()
  expect run.advance(Reading { ..reading, trap: 49 }) == :wait(:door_shut)
  run.expect_move(reading, :close(:kicker))
  expect run.work(Reading { ..reading, door: :shut }) == [Command.lock_door] + isolation[1..]
  expect run.stop() == :aborted(:pressure_at_door)
}

test "pressure behind an unlocked door aborts the run, and leaves the vent open" {
  var run = if each(true, false) { unlocked() } else { at_open_door() }
  expect run.work(Reading { ..vented, door: :open, trap: 50 }) == isolation
  expect run.positions.vent == :open
  expect run.stop() == :aborted(:pressure_at_door)
}

// ---- A trap that refills ----

test "a trap at exactly the purge limit is left to vent, and then unlocked" {
  var run = purged(each(Trap.all))
  expect run.advance(full_of_purge_gas) == :wait(:vented)
  expect run.advance(Reading { ..vented, trap: 10 }) == :move(:unlock_door)
  _ = run.stop()
}

test "a purge limit that equals the venting limit leaves one pressure at which the run waits" {
  var run = purging(site: Limits { ..limits, purge_limit: 50 })
  expect run.accepts(:purged)
  run.expect_move(vented, :close(:purge))
  expect run.advance(vented) == :step_done and run.step == :load
  if each(true, false) {
    return run.expect_abort(Reading { ..vented, trap: 51 }, :close(:kicker), :trap_refilled)
  }

  expect run.advance(Reading { ..vented, trap: 50 }) == :wait(:vented)
  expect run.advance(Reading { ..vented, trap: 49 }) == :move(:unlock_door)
  _ = run.stop()
}

test "a trap that refills after its purge is never unlocked" {
  var run = purged(each(Trap.all))
  run.expect_move(Reading { ..vented, trap: each(2001, 60_000) }, :close(:kicker))
  expect run.work(Reading { ..vented, trap: 10 }) == isolation[1..]
  expect run.stop() == :aborted(:trap_refilled)
}

test "a refill counts from the purge valve's command, after a gauge fault and before the door" {
  (reading, reason) = each(
    (pressurized, AbortReason.trap_refilled),
    (Reading { ..pressurized, door: :open }, AbortReason.trap_refilled),
    (Reading { ..pressurized, line: none }, AbortReason.gauge_fault),
  )

  var run = Run.start(:receiver, limits)
  _ = run.work(Reading { ..vented, door: :open })
  run.expect_move(vented, :lock_door)
  expect run.advance(vented) == :move(:open(:purge))
  expect run.work(reading) == isolation
  expect run.stop() == :aborted(reason)
}

test "a refill counts again from when the door is confirmed locked" {
  (is_locked, reason) =
    each((true, AbortReason.trap_refilled), (false, AbortReason.pressure_at_door))
  var run = at_open_door()
  expect run.advance(vented) == :move(:lock_door)
  if is_locked { expect run.accepts(:moved(:lock_door)) }
  run.expect_abort(Reading { ..vented, trap: 2001 }, :close(:kicker), reason)
}

test "the air purge aborts on a gauge fault, then on a refill, and then on a door that isn't shut" {
  door = each(DoorSwitch.all)
  (reading, reason) = each(
    (Reading { door, trap: 2001, line: none }, AbortReason.gauge_fault),
    (Reading { ..vented, door, trap: 2001 }, AbortReason.trap_refilled),
    (Reading { ..vented, door: :open }, AbortReason.door_not_shut),
  )

  var run = full_of_air()
  run.expect_move(reading, :close(:kicker))
  expect run.work(reading) == isolation[1..] and run.positions.vent == :open
  expect run.stop() == :aborted(reason)
}

test "a refill counts on the scan that would have ended the air purge" {
  var run = full_of_air()
  run.purge_air()
  run.expect_abort(Reading { ..vented, trap: 2001 }, :close(:kicker), :trap_refilled)
}

test "the purge limit no longer applies once the air purge has ended" {
  var run = full_of_air()
  run.purge_air()
  expect run.advance(full_of_purge_gas) == :step_done
  run.expect_move(Reading { ..vented, trap: 2001 }, :close(:vent))
  expect run.step == :equalize
  _ = run.stop()
}

// ---- A door that stops reading shut ----

test "a locked door that stops reading shut aborts the run" {
  door = each(DoorSwitch.open, DoorSwitch.faulty)
  is_purging = each(true, false)
  var run = if is_purging { purging() } else { equalizing() }
  reading = if is_purging { full_of_purge_gas } else { pressurized }
  expect run.work(Reading { ..reading, door }) == isolation
  expect run.stop() == :aborted(:door_not_shut)
}

test "a door that springs open as it's being locked aborts the run" {
  var run = at_open_door()
  expect run.advance(vented) == :move(:lock_door)
  expect run.work(Reading { ..vented, door: :open }) == isolation
  expect run.stop() == :aborted(:door_not_shut)
}

test "a held run still watches its door and its gauges, even once it's released" {
  (reading, reason) = each(
    (Reading { ..vented, door: :open }, AbortReason.door_not_shut),
    (Reading { ..pressurized, door: :faulty }, AbortReason.door_not_shut),
    (Reading { ..vented, line: none }, AbortReason.gauge_fault),
    (Reading { ..vented, door: :open, line: none }, AbortReason.gauge_fault),
  )

  var run = held()
  if each(true, false) { expect run.accepts(:released) }
  expect run.work(reading) == isolation
  expect run.stop() == :aborted(reason)
}

test "once the kick has ended, a run completes though its switch reads open" {
  ajar = Reading { ..pressurized, door: :open }
  var run = kicking()
  expect run.accepts(:pig_launched)
  expect run.advance(pressurized) == :step_done
  expect run.work(ajar) == [:close(:kicker), :close(:mainline)] and run.has_ended()
  expect run.stop() == :completed
}

// ---- Dropouts ----

const patient = Limits { ..limits, dropout_limit: 2 }

fn Run.expect_to_ride_out(edit self, reading: Reading) {
  (step, positions) = (@step, @positions)
  expect @advance(reading) == :wait(:gauges)
  expect @step == step and @positions == positions
}

test "with a dropout limit of 0, or none, one missing pressure aborts the run" {
  run = held(site: each(limits, Limits { ..limits, dropout_limit: 0 }))
  run.expect_abort(no_line, :close(:kicker), :gauge_fault)
}

test "a full scan starts the count again, and one dropout too many aborts whatever it shows" {
  var run = held(site: patient)
  for _ in 0..2 { run.expect_to_ride_out(lost) }
  expect run.advance(vented) == :wait(:confirmation(:released))
  for _ in 0..2 { run.expect_to_ride_out(lost) }
  run.expect_abort(Reading { ..lost, door: each(DoorSwitch.all) }, :close(:kicker), :gauge_fault)
}

test "the scans that isolate the trap aren't counted as dropouts" {
  var run = Run.start(:launcher, patient)
  for command in isolation { run.expect_move(lost, command) }
  expect run.advance(lost) == :step_done and run.step == :vent
  for _ in 0..2 { run.expect_to_ride_out(lost) }
  run.expect_abort(lost, :lock_door, :gauge_fault)
}

test "a dropout doesn't end the vent, though the trap reads vented" {
  var run = Run.start(:launcher, patient)
  expect run.work(pressurized) == isolation + [:open(:vent)]
  run.expect_to_ride_out(no_line)
  expect run.advance(vented) == :step_done and run.step == :purge
  _ = run.stop()
}

test "a pig's signal is accepted during a dropout, and the run goes on to complete" {
  var run = equalizing(site: patient)
  expect run.work(pressurized) == [:open(:mainline), :open(:kicker), :close(:equalizer)]
  run.expect_to_ride_out(lost)
  expect run.accepts(:pig_launched)
  run.expect_to_ride_out(lost)
  expect run.advance(pressurized) == :step_done and run.step == :shut_in(:completed)
  expect run.work(if each(true, false) { pressurized } else { lost })
    == [:close(:kicker), :close(:mainline)]
  expect run.stop() == :completed
}

test "an equalizer goes on opening through a dropout, and can be confirmed during it" {
  var run = full_of_air(site: patient)
  run.purge_air()
  expect run.advance(vented) == :step_done
  run.expect_move(vented, :close(:vent))
  expect run.advance(vented) == :move(:open(:equalizer))
  run.expect_to_ride_out(lost)
  expect run.accepts(:moved(:open(:equalizer)))
  run.expect_to_ride_out(lost)
  expect run.advance(pressurized) == :step_done and run.step == :kick
  _ = run.stop()
}

test "a dropout holds back the purge valve until the next full scan" {
  var run = full_of_air(site: patient)
  run.expect_to_ride_out(each(no_line, Reading { ..vented, trap: none }, lost))
  expect run.advance(vented) == :move(:open(:purge))
  _ = run.stop()
}

test "a sensor that still works is believed, and only a dropout excuses a faulty switch" {
  (reading, reason) = each(
    (Reading { ..no_line, trap: 2001 }, AbortReason.trap_refilled),
    (Reading { ..no_line, door: :open, trap: 2001 }, AbortReason.trap_refilled),
    (Reading { ..lost, door: :open }, AbortReason.door_not_shut),
    (Reading { ..no_line, trap: -1100 }, AbortReason.gauge_fault),
    (Reading { ..lost, door: :open, line: -1100 }, AbortReason.gauge_fault),
    (Reading { ..vented, door: :faulty }, AbortReason.door_not_shut),
  )

  full_of_air(site: patient).expect_abort(reading, :close(:kicker), reason)
}

test "a switch that reads open on a dropout counts toward the door's proof" {
  var run = unlocked(site: patient)
  run.expect_to_ride_out(Reading { ..no_line, door: :open })
  expect run.accepts(:pig_loaded)
  expect run.advance(vented) == :step_done
  expect run.advance(vented) == :move(:lock_door)
  _ = run.stop()
}

test "pressure at an unlocked door aborts the run on a dropout" {
  reading = Reading { door: :open, trap: 50, line: none }
  unlocked(site: patient).expect_abort(reading, :close(:kicker), :pressure_at_door)
}

test "a missing pressure isn't pressure at an unlocked door, which is locked at the limit" {
  reading = Reading { ..lost, door: each(:shut, :faulty) }
  var run = unlocked(site: patient)
  for _ in 0..2 { run.expect_to_ride_out(reading) }
  run.expect_abort(reading, :lock_door, :gauge_fault)
}

test "a run that's stopped during a dropout isolates its trap, and keeps the operator's reason" {
  var run = held(site: patient)
  run.expect_to_ride_out(lost)
  run.abort(:operator_stop)
  for command in isolation { run.expect_move(lost, command) }
  expect run.advance(lost) == :step_done and run.has_ended()
  expect run.stop() == :aborted(:operator_stop)
}

test "the bypass and a confirmation work during a dropout, and don't start the count again" {
  var run = at_open_door(site: patient)
  run.expect_to_ride_out(lost)
  expect run.accepts_bypass()
  run.expect_to_ride_out(lost)
  if each(true, false) { return run.expect_abort(lost, :lock_door, :gauge_fault) }

  expect run.advance(Reading { ..vented, door: :faulty }) == :move(:lock_door)
  run.expect_to_ride_out(Reading { ..lost, door: :open })
  expect run.accepts(:moved(:lock_door))
  run.expect_to_ride_out(lost)
  run.expect_abort(lost, :close(:kicker), :gauge_fault)
}

test "an unlock that's under way is taken back on a dropout, unless the trap still reads vented" {
  door = each(DoorSwitch.all)
  var run = unlocking(site: patient)
  run.expect_to_ride_out(Reading { ..no_line, door })
  (reading, reason) = each(
    (Reading { ..lost, door }, AbortReason.gauge_fault),
    (Reading { ..vented, door, trap: none }, AbortReason.gauge_fault),
    (Reading { ..no_line, door, trap: 50 }, AbortReason.pressure_at_door),
  )

  run.expect_abort(reading, :lock_door, reason)
}

test "a kicker that's opening is shut on a dropout, unless the door still reads shut" {
  var run = equalizing(site: patient)
  run.start_kicker()
  run.expect_to_ride_out(Reading { ..lost, door: :shut })
  (reading, reason) = each(
    (lost, AbortReason.gauge_fault),
    (Reading { ..lost, door: :open }, AbortReason.door_not_shut),
  )

  run.expect_abort(reading, :close(:kicker), reason)
}

test "with the bypass, a kicker goes on opening through a lost scan" {
  var run = at_open_door(site: patient)
  expect run.accepts_bypass()
  run.lock_and_equalize(vented)
  run.start_kicker()
  run.expect_to_ride_out(lost)
  expect run.advance(pressurized) == :wait(:confirmation(:moved(:open(:kicker))))
  _ = run.stop()
}
