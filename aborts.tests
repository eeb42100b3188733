// Tests of what a run does once it's aborted. hazards.tests has the readings that abort it.

// Expects the next scans to issue these commands, and confirms none of them.
fn Run.expect_commands(edit self, reading: Reading, commands: [Command]) {
  for command in commands { expect @advance(reading) == :move(command) }
}

fn Run.confirm_moves(edit self, commands: [Command]) {
  for command in commands { expect @accepts(:moved(command)) }
}

fn Run.expect_to_wait_for(edit self, reading: Reading, inlet: Valve) {
  expect @advance(reading) == :wait(:confirmation(:moved(:close(inlet))))
}

// ---- Isolating the trap ----

test "an abort keeps its first reason, and shuts every inlet" {
  reason = each(AbortReason.all)
  var run = Run.start(:launcher, limits)
  run.abort(reason)
  run.abort(:timed_out)
  expect run.work(pressurized) == lock_and_isolation
  expect run.stop() == :aborted(reason)
}

test "a stuck valve holds no other open, and keeps the run from ending" {
  var run = Run.start(:launcher, limits)
  run.abort(:valve_fault)
  run.expect_move(pressurized, :lock_door)
  expect run.advance(pressurized) == :move(:close(:kicker))
  expect run.work(pressurized) == isolation[1..]
  expect run.advance(pressurized) == :wait(:confirmation(:moved(:close(:kicker))))
  expect not run.has_ended()

  expect run.accepts(:moved(:close(:kicker)))
  expect run.stop() == :aborted(:valve_fault)
}

test "an abort shuts a valve that's still opening, and refuses its late confirmation" {
  var run = equalizing()
  expect run.advance(pressurized) == :step_done
  expect run.advance(pressurized) == :move(:open(:mainline))
  run.abort(:timed_out)
  expect not run.accepts(:moved(:open(:mainline)))
  expect run.work(pressurized) == isolation
  expect run.stop() == :aborted(:timed_out)
}

test "a trap is isolated even with every sensor dead" {
  var run = equalizing()
  expect run.work(Reading { door: :faulty, trap: none, line: none }) == isolation
  expect run.has_ended()
  expect run.stop() == :aborted(:gauge_fault)
}

test "an abort after the pig has passed shuts every inlet again, and the run isn't completed" {
  var run = equalizing()
  _ = run.work(pressurized)
  expect run.accepts(:pig_launched)
  expect run.advance(pressurized) == :step_done
  expect run.advance(pressurized) == :move(:close(:kicker))
  run.abort(:timed_out)
  expect run.work(pressurized) == isolation
  expect run.stop() == :aborted(:timed_out)
}

test "a held run that's stopped can't be released, and leaves the vent and the lock alone" {
  var run = held()
  run.abort(:operator_stop)
  expect not run.accepts(:released)
  expect run.work(vented) == isolation
  expect not run.accepts(:released)
  expect run.has_ended() and run.positions.vent == :shut
  expect run.stop() == :aborted(:operator_stop)
}

test "an aborted run still shows whether its vent had ended" {
  is_in_purge = each(true, false)
  var run = if is_in_purge { purging() } else { Run.start(:launcher, limits) }
  run.abort(:timed_out)
  _ = run.work(vented)
  expect run.has_ended() and run.is_past_vent == is_in_purge
  _ = run.stop()
}

test "a run that has ended issues nothing more, and keeps its outcome" (reading: Reading) {
  var run = unlocked()
  run.abort(:lock_fault)
  _ = run.work(Reading { ..vented, door: :open })
  expect run.advance(reading) == :step_done
  expect run.stop() == :aborted(:lock_fault)
}

// ---- Locking the door ----

// Expects the run to command the lock and then the four inlets, and to end on the inlets'
// confirmations alone.
fn Run.expect_to_lock_and_isolate(take self, reading: Reading, reason: AbortReason) {
  @expect_commands(reading, lock_and_isolation)
  @confirm_moves(isolation)
  expect @advance(reading) == :step_done and @has_ended()
  expect @stop() == :aborted(reason)
}

test "an abort locks an unlocked door that's still shut" {
  var run = unlocked()
  expect run.work(Reading { ..vented, trap: 50 }) == lock_and_isolation
  expect run.stop() == :aborted(:pressure_at_door)
}

test "an abort takes back an unlock that's still under way" {
  var run = unlocking()
  expect run.work(Reading { ..pressurized, door: each(DoorSwitch.all) }) == lock_and_isolation
  expect run.stop() == :aborted(:pressure_at_door)
}

test "a slow unlock doesn't finish once the trap has shown pressure" {
  reading = Reading { ..pressurized, door: each(DoorSwitch.all) }
  var run = unlocking(each(Trap.all))
  for _ in 0..each(1..=4) {
    if run.advance(reading) is :move(:close(valve)) { expect run.accepts(:moved(:close(valve))) }
  }

  expect not run.accepts(:moved(:unlock_door))
  expect run.positions.was_issued(:lock_door)
  expect run.stop() == :aborted(:pressure_at_door)
}

test "an abort doesn't lock a door that reads open" {
  var run = unlocked()
  run.abort(:operator_stop)
  expect run.work(Reading { ..vented, door: :open }) == isolation
  expect run.stop() == :aborted(:operator_stop)
}

test "an abort locks a door whose switch is dead or bypassed, and doesn't wait for the lock" {
  (door, is_bypassed) =
    each((DoorSwitch.faulty, true), (DoorSwitch.faulty, false), (DoorSwitch.open, true))

  reading = Reading { ..pressurized, door }
  var run = loaded_with_switch_stuck(door)
  if is_bypassed { expect run.accepts_bypass() }
  run.expect_to_lock_and_isolate(reading, :pressure_at_door)
}

test "a bypass before the purge doesn't let an abort lock a door that reads open after loading" {
  var run = loaded_with_switch_stuck(:open)
  expect run.work(Reading { ..pressurized, door: :open }) == isolation
  expect run.stop() == :aborted(:pressure_at_door)
}

test "an abort after the vent locks a door that the run found unlocked" {
  var run = just_vented()
  run.abort(:operator_stop)
  expect run.work(Reading { ..vented, door: each(:shut, :faulty) }) == lock_and_isolation
  expect run.stop() == :aborted(:operator_stop)
}

test "an abort before the trap has vented locks the door first, and doesn't wait for the lock" {
  reading = Reading { ..pressurized, door: each(:shut, :faulty) }
  var run = if each(true, false) { failing_to_vent(reading) } else { Run.start(:launcher, limits) }
  run.abort(:timed_out)
  run.expect_to_lock_and_isolate(reading, :timed_out)
}

test "an abort's lock can be confirmed after the run has ended, and shows in its positions" {
  var run = failing_to_vent(pressurized)
  run.abort(:timed_out)
  expect run.advance(pressurized) == :move(:lock_door)
  expect run.work(pressurized) == isolation and run.has_ended()
  expect run.positions.lock == :closing
  expect run.accepts(:moved(:lock_door)) and run.positions.lock == :shut
  expect run.stop() == :aborted(:timed_out)
}

test "an abort before the trap has vented doesn't lock a door that reads open" {
  ajar = Reading { ..pressurized, door: :open }
  var run = if each(true, false) { failing_to_vent(ajar) } else { Run.start(:launcher, limits) }
  run.abort(:operator_stop)
  expect run.work(ajar) == isolation
  expect run.stop() == :aborted(:operator_stop)
}

test "a stuck inlet doesn't keep an abort from locking the door, nor a stuck lock from ending" {
  var run = unlocked()
  run.abort(:valve_fault)
  run.expect_to_lock_and_isolate(vented, :valve_fault)
}

// ---- Repeating a command ----

test "a second abort repeats a command that was lost, and keeps the first reason" {
  var run = kicking()
  expect run.advance(lost) == :move(:close(:kicker))
  for command in isolation[1..] { run.expect_move(pressurized, command) }
  run.expect_to_wait_for(pressurized, :kicker)

  run.abort(:timed_out)
  expect run.advance(pressurized) == :move(:close(:kicker))
  run.expect_to_wait_for(pressurized, :kicker)
  expect run.accepts(:moved(:close(:kicker)))
  expect run.advance(pressurized) == :step_done and run.has_ended()
  expect run.stop() == :aborted(:gauge_fault)
}

test "a second abort repeats nothing unless the latest scan waited, and then only once" {
  var run = kicking()
  run.abort(:pig_stuck)
  run.expect_commands(pressurized, isolation)
  run.abort(:timed_out)
  for _ in 0..2 { run.expect_to_wait_for(pressurized, :kicker) }

  for _ in 0..2 { run.abort(:timed_out) }
  run.expect_commands(pressurized, isolation)
  for _ in 0..2 { run.expect_to_wait_for(pressurized, :kicker) }
  expect run.stop() == :aborted(:pig_stuck)
}

test "a second abort doesn't repeat the vent's command, which can be confirmed after the end" {
  var run = closing_vent(:launcher, :door_only)
  for _ in 0..2 {
    run.abort(:timed_out)
    run.expect_commands(pressurized, isolation)
    run.expect_to_wait_for(pressurized, :kicker)
  }

  run.confirm_moves(isolation)
  expect run.advance(pressurized) == :step_done and run.has_ended()
  expect run.accepts(:moved(:close(:vent)))
  expect run.stop() == :aborted(:timed_out)
}

test "a second abort repeats nothing after a scan that locked the door late" {
  ajar = Reading { ..pressurized, door: :open }
  var run = failing_to_vent(ajar)
  run.abort(:timed_out)
  run.expect_commands(ajar, isolation)
  run.expect_to_wait_for(ajar, :kicker)
  expect run.advance(pressurized) == :move(:lock_door)
  run.abort(:operator_stop)
  run.expect_to_wait_for(pressurized, :kicker)

  run.confirm_moves(isolation)
  expect run.advance(pressurized) == :step_done and run.step == :ended(:aborted(:timed_out))
  run.abort(:operator_stop)
  expect run.advance(pressurized) == :step_done and run.positions.lock == :closing
  expect run.stop() == :aborted(:timed_out)
}

test "a site can read whether a run is stalled, and which commands it has yet to repeat" {
  inlets_closing = Positions {
    kicker: :closing,
    equalizer: :closing,
    mainline: :closing,
    purge: :closing,
  }

  var run = Run.start(:launcher, limits)
  run.abort(:timed_out)
  for command in lock_and_isolation {
    expect run.advance(pressurized) == :move(command) and not run.is_stalled
  }

  run.expect_to_wait_for(pressurized, :kicker)
  expect run.is_stalled
  run.abort(:timed_out)
  expect run.overdue == Positions { ..inlets_closing, lock: :closing }
  expect run.advance(pressurized) == :move(:lock_door)
  expect not run.is_stalled and run.overdue == inlets_closing
  expect run.work(pressurized) == isolation and run.has_ended() and not run.is_past_vent
  expect run.stop() == :aborted(:timed_out)
}

// Aborts the run before each scan, as a held stop button does, and expects these commands and then
// a wait for the first of them.
fn Run.expect_round_with_stop_held(edit self, commands: [Command]) {
  for command in commands {
    @abort(:operator_stop)
    expect @advance(pressurized) == :move(command)
  }

  @abort(:operator_stop)
  expect @advance(pressurized) == :wait(:confirmation(:moved(commands[0])))
}

test "a run that's aborted before every scan still gives every inlet its command" {
  var run = kicking()
  for _ in 0..2 { run.expect_round_with_stop_held(isolation) }
  expect run.stop() == :aborted(:operator_stop)
}

test "a command that's confirmed before its turn isn't repeated" {
  var run = kicking()
  run.expect_round_with_stop_held(isolation)
  run.abort(:operator_stop)
  expect run.accepts(:moved(:close(:kicker))) and run.accepts(:moved(:close(:mainline)))
  run.expect_round_with_stop_held([:close(:equalizer), :close(:purge)])
  expect run.stop() == :aborted(:operator_stop)
}

// Returns a run that was aborted at its unlocked door, and has just been aborted again with only
// its lock and its purge valve unconfirmed.
fn aborted_twice_at_door(take run: Run) -> Run {
  reading = Reading { ..vented, trap: 5000 }
  run.expect_commands(reading, lock_and_isolation)
  run.expect_to_wait_for(reading, :kicker)
  run.confirm_moves(isolation[..3])
  run.abort(:timed_out)
  run
}

// Confirms the purge valve, and expects that to end the run with its lock still unconfirmed.
fn Run.expect_to_end_unlocked(take self, reading: Reading) {
  expect @accepts(:moved(:close(:purge)))
  expect @advance(reading) == :step_done and @has_ended() and @positions.lock == :closing
  expect @stop() == :aborted(:pressure_at_door)
}

test "a second abort repeats the lock's command first, and still doesn't wait for it" {
  is_bypassed = each(false, true)
  door: DoorSwitch = if is_bypassed { :open } else { each(:shut, :faulty) }
  reading = Reading { ..vented, door, trap: 5000 }
  var run = if is_bypassed { at_open_door() } else { unlocked() }
  if is_bypassed { expect run.accepts_bypass() }
  run = aborted_twice_at_door(run)
  expect run.advance(reading) == :move(:lock_door)
  expect run.advance(reading) == :move(:close(:purge))
  run.expect_to_wait_for(reading, :purge)
  run.expect_to_end_unlocked(reading)
}

test "the lock's repeat is held back while the switch reads open" {
  ajar = Reading { ..vented, door: :open, trap: 5000 }
  var run = aborted_twice_at_door(unlocked())
  expect run.advance(ajar) == :move(:close(:purge))
  run.expect_to_wait_for(ajar, :purge)
  if each(true, false) {
    expect run.advance(Reading { ..ajar, door: :shut }) == :move(:lock_door)
  }

  run.expect_to_end_unlocked(ajar)
}

test "a lock that's confirmed before its turn isn't told again" {
  var run = aborted_twice_at_door(unlocked())
  expect run.accepts(:moved(:lock_door))
  expect run.work(vented) == [:close(:purge)]
  expect run.stop() == :aborted(:pressure_at_door)
}
