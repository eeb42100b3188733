// Tests of a run that goes through its steps. The helpers at the top are shared with the tests of
// this module's parts.

const limits = Limits { venting_limit: 50, equalizing_tolerance: 500, purge_limit: 2000 }

const pressurized = Reading { door: :shut, trap: 60_000, line: 60_000 }
const vented = Reading { ..pressurized, trap: 0 }
const full_of_purge_gas = Reading { ..pressurized, trap: 2000 }
const no_line = Reading { ..vented, line: none }
const lost = Reading { door: :faulty, trap: none, line: none }

const isolation: List<Command> = [
  :close(:kicker),
  :close(:equalizer),
  :close(:mainline),
  :close(:purge),
]

const lock_and_isolation: List<Command> = [Command.lock_door] + isolation

// ---- Driving a run ----

fn Run.accepts(edit self, event: Event) -> Bool {
  @confirm(event) catch _ { return false }
  true
}

fn Run.accepts_bypass(edit self) -> Bool {
  @bypass_door_proof() catch _ { return false }
  true
}

// Expects the next scan to issue this command, and confirms it.
fn Run.expect_move(edit self, reading: Reading, command: Command) {
  expect @advance(reading) == :move(command)
  expect @accepts(:moved(command))
}

// Carries out commands under one reading until the run waits or ends, and returns them.
fn Run.work(edit self, reading: Reading) -> List<Command> {
  var commands = List<Command>()
  while not @has_ended() {
    match @advance(reading) {
      :move(command) => {
        commands.push(command)
        expect @accepts(:moved(command))
      }
      :wait(_) => break
      :step_done => {}
    }
  }

  commands
}

// Aborts the run if it's still going, and sees it to its end.
fn Run.stop(take self) -> Outcome {
  @abort(:operator_stop)
  _ = @work(pressurized)
  @finish()
}

// Expects the next scan to abort the run with this command, and sees the run to its end.
fn Run.expect_abort(take self, reading: Reading, command: Command, reason: AbortReason) {
  @expect_move(reading, command)
  expect @stop() == :aborted(reason)
}

// Takes a run from a shut door to an open equalizer, under one reading.
fn Run.lock_and_equalize(edit self, reading: Reading) {
  expect @work(reading) == [:lock_door, :open(:purge)]
  expect @accepts(:air_purged)
  expect @work(reading) == [:close(:purge), :close(:vent), :open(:equalizer)]
}

// Takes a run from the start of `purge_air` until its purge valve is confirmed shut again.
fn Run.purge_air(edit self) {
  @expect_move(vented, :open(:purge))
  expect @advance(vented) == :wait(:confirmation(:air_purged))
  expect @accepts(:air_purged)
  @expect_move(vented, :close(:purge))
  expect @step == :purge_air
}

// Takes a run from an open equalizer until its kicker has been told to open.
fn Run.start_kicker(edit self) {
  expect @advance(pressurized) == :step_done
  @expect_move(pressurized, :open(:mainline))
  expect @advance(pressurized) == :move(:open(:kicker))
}

// Takes a run to its end on a healthy trap. Returns each command and other event that it asked for,
// with the step that asked. It also tries to release the run wherever that should be refused.
fn Run.see_through(edit self) -> List<(Step, Event)> {
  var asked = List<(Step, Event)>()
  while not @has_ended() {
    if @job is not :hold_for_release { expect not @accepts(:released) }
    reading = match @step {
      :load | :unload if @positions.lock is :open => Reading { ..vented, door: :open }
      :equalize if @positions.equalizer is :open => pressurized
      :kick | :shut_in(_) => pressurized
      else => vented
    }

    event: Event = match @advance(reading) {
      :move(command) => :moved(command)
      :wait(:confirmation(awaited)) => awaited
      :wait(condition) => panic("a healthy trap was left waiting for {condition}")
      :step_done => continue
    }

    if event is not :released { expect not @accepts(:released) }
    expect @accepts(event)
    asked.push((@step, event))
  }

  asked
}

// ---- Runs that are partway through, in the order of their steps ----

// Returns a run in `vent`, whose trap is still at line pressure.
fn failing_to_vent(reading: Reading) -> Run {
  var run = Run.start(:launcher, limits)
  expect run.work(reading) == isolation + [:open(:vent)]
  expect run.advance(reading) == :wait(:vented)
  run
}

// Returns a run whose `vent` step has just ended, with its door as it was found.
fn just_vented() -> Run {
  var run = Run.start(:launcher, limits)
  _ = run.work(pressurized)
  expect run.advance(vented) == :step_done and run.step == :purge
  run
}

// Returns a run whose purge gas is flowing.
fn purging(trap: Trap = :launcher, job: Job = :pass_pig, site: Limits = limits) -> Run {
  var run = Run.start(trap, site, job)
  _ = run.work(vented)
  run
}

// Returns a run that has reached `load` or `unload`, and hasn't commanded the unlock.
fn purged(trap: Trap = :launcher, job: Job = :pass_pig, site: Limits = limits) -> Run {
  var run = purging(trap, job, site)
  expect run.accepts(:purged)
  expect run.work(full_of_purge_gas) == [:close(:purge)]
  run
}

// Returns a run whose unlock has been commanded, and isn't confirmed yet.
fn unlocking(trap: Trap = :launcher, job: Job = :pass_pig, site: Limits = limits) -> Run {
  var run = purged(trap, job, site)
  expect run.advance(vented) == :move(:unlock_door)
  run
}

// Returns a run whose door has just been unlocked.
fn unlocked(trap: Trap = :launcher, job: Job = :pass_pig, site: Limits = limits) -> Run {
  var run = unlocking(trap, job, site)
  expect run.accepts(:moved(:unlock_door))
  run
}

// Returns a run whose pig has been loaded or unloaded, through a door that's still open.
fn at_open_door(trap: Trap = :launcher, job: Job = :pass_pig, site: Limits = limits) -> Run {
  var run = unlocked(trap, job, site)
  expect run.accepts(if trap is :launcher { :pig_loaded } else { :pig_unloaded })
  expect run.work(Reading { ..vented, door: :open }) == []
  run
}

// Returns a launcher at `close_door`, whose switch has read the same all along.
fn loaded_with_switch_stuck(door: DoorSwitch, job: Job = :pass_pig) -> Run {
  reading = Reading { ..vented, door }
  var run = Run.start(:launcher, limits, job)
  _ = run.work(reading)
  expect run.accepts_bypass()
  for event in [Event.purged, :pig_loaded] {
    _ = run.work(reading)
    expect run.accepts(event)
  }

  expect run.work(reading) == [] and run.step == :close_door
  run
}

// Returns a run that has just begun `purge_air`.
fn full_of_air(trap: Trap = :launcher, job: Job = :pass_pig, site: Limits = limits) -> Run {
  var run = at_open_door(trap, job, site)
  run.expect_move(vented, :lock_door)
  expect run.advance(vented) == :step_done and run.step == :purge_air
  run
}

// Returns a run in `stand_by` whose vent has been told to close, and isn't confirmed shut.
fn closing_vent(trap: Trap, job: Job, site: Limits = limits) -> Run {
  var run = full_of_air(trap, job, site)
  run.purge_air()
  expect run.advance(vented) == :step_done and run.step == :stand_by
  expect run.advance(vented) == :move(:close(:vent))
  run
}

// Returns a run that's waiting for its release.
fn held(trap: Trap = :launcher, site: Limits = limits) -> Run {
  var run = closing_vent(trap, :hold_for_release, site)
  expect run.accepts(:moved(:close(:vent)))
  expect run.advance(vented) == :wait(:confirmation(:released))
  run
}

// Returns a run whose equalizer has just opened.
fn equalizing(trap: Trap = :launcher, site: Limits = limits) -> Run {
  var run = at_open_door(trap, :pass_pig, site)
  run.lock_and_equalize(vented)
  run
}

// Returns a run that's waiting for `pig_launched`.
fn kicking() -> Run {
  var run = equalizing()
  _ = run.work(pressurized)
  expect run.advance(pressurized) == :wait(:confirmation(:pig_launched))
  run
}

// ---- Whole jobs ----

test "a run that's given no job passes a pig, and never stands by" {
  var run = Run.start(:launcher, limits)
  expect run.job == :pass_pig
  expect run.see_through()[11..] == [
    (:close_door, :moved(:lock_door)),
    (:purge_air, :moved(:open(:purge))),
    (:purge_air, :air_purged),
    (:purge_air, :moved(:close(:purge))),
    (:equalize, :moved(:close(:vent))),
    (:equalize, :moved(:open(:equalizer))),
    (:kick, :moved(:open(:mainline))),
    (:kick, :moved(:open(:kicker))),
    (:kick, :moved(:close(:equalizer))),
    (:kick, :pig_launched),
    (:shut_in(:completed), :moved(:close(:kicker))),
    (:shut_in(:completed), :moved(:close(:mainline))),
  ]

  expect run.stop() == :completed
}

test "a door-only run takes a caught pig out, and completes once its vent is shut" {
  var run = Run.start(:receiver, limits, job: :door_only)
  expect run.see_through() == [
    (:isolate, :moved(:close(:kicker))),
    (:isolate, :moved(:close(:equalizer))),
    (:isolate, :moved(:close(:mainline))),
    (:isolate, :moved(:close(:purge))),
    (:vent, :moved(:open(:vent))),
    (:purge, :moved(:lock_door)),
    (:purge, :moved(:open(:purge))),
    (:purge, :purged),
    (:purge, :moved(:close(:purge))),
    (:unload, :moved(:unlock_door)),
    (:unload, :pig_unloaded),
    (:close_door, :moved(:lock_door)),
    (:purge_air, :moved(:open(:purge))),
    (:purge_air, :air_purged),
    (:purge_air, :moved(:close(:purge))),
    (:stand_by, :moved(:close(:vent))),
  ]

  expect run.job == :door_only
  expect run.stop() == :completed
}

// ---- Confirmations ----

test "a move can be confirmed only once, and only after its command" {
  var run = Run.start(:launcher, limits)
  expect not run.accepts(:moved(:close(:kicker)))
  expect run.advance(pressurized) == :move(:close(:kicker))
  expect not run.accepts(:moved(:open(:kicker)))
  expect run.accepts(:moved(:close(:kicker)))
  expect not run.accepts(:moved(:close(:kicker)))
  _ = run.stop()
}

test "a refusal says what the run isn't waiting for" {
  var run = Run.start(:launcher, limits), refusals = List<Text>()
  run.confirm(:purged) catch e { refusals.push("{e}") }
  run.bypass_door_proof() catch e { refusals.push("{e}") }
  expect refusals
    == ["the run isn't waiting for purged", "the run isn't waiting for the door to be shut"]
  _ = run.stop()
}

test "each move from the lock to the kick is confirmed before the next is issued" {
  moves: List<(Reading, Command)> = [
    (vented, :lock_door),
    (vented, :open(:purge)),
    (vented, :close(:purge)),
    (vented, :close(:vent)),
    (vented, :open(:equalizer)),
    (pressurized, :open(:mainline)),
    (pressurized, :open(:kicker)),
    (pressurized, :close(:equalizer)),
  ]

  var run = at_open_door()
  for (reading, command) in moves {
    var action = run.advance(reading)
    if action is :step_done { action = run.advance(reading) }
    expect action == :move(command)
    expect run.advance(reading) == :wait(:confirmation(:moved(command)))
    expect run.accepts(:moved(command))
    if command is :open(:purge) { expect run.accepts(:air_purged) }
  }

  _ = run.stop()
}

// ---- Isolating, venting and purging ----

test "a run begins by shutting every inlet" {
  var run = Run.start(each(Trap.all), limits)
  expect run.work(pressurized)[..4] == isolation
  _ = run.stop()
}

test "the purge waits until the trap is below the venting limit" {
  var run = Run.start(:launcher, limits)
  expect run.work(pressurized) == isolation + [:open(:vent)]
  expect run.advance(Reading { ..vented, trap: 50 }) == :wait(:vented)
  expect not run.accepts(:purged)
  expect run.work(Reading { ..vented, trap: 49 }) == [:lock_door, :open(:purge)]
  _ = run.stop()
}

test "the pressure is checked again just before the purge valve opens" {
  var run = Run.start(each(Trap.all), limits)
  _ = run.work(Reading { ..vented, door: :open })
  run.expect_move(vented, :lock_door)
  expect run.advance(Reading { ..vented, trap: each(50, 60_000) }) == :wait(:vented)
  expect run.advance(Reading { ..vented, trap: each(10, 49) }) == :move(:open(:purge))
  _ = run.stop()
}

test "a trap that's already empty is still vented and purged" {
  var run = Run.start(each(Trap.all), limits)
  expect run.work(vented) == isolation + [:open(:vent), :lock_door, :open(:purge)]
  expect run.advance(vented) == :wait(:confirmation(:purged))
  _ = run.stop()
}

test "no purge gas flows while a door that was left open is still open" {
  ajar = Reading { ..vented, door: each(DoorSwitch.open, DoorSwitch.faulty) }
  var run = Run.start(:launcher, limits)
  expect run.work(ajar) == isolation + [:open(:vent)]
  expect run.advance(ajar) == :wait(:door_shut)
  _ = run.stop()
}

test "the door stays locked until the pressure from the purge has gone" {
  var run = purging()
  expect run.accepts(:purged)
  expect run.work(Reading { ..vented, trap: 50 }) == [:close(:purge)]
  expect run.advance(Reading { ..vented, trap: 50 }) == :wait(:vented)
  expect not run.accepts(:pig_loaded)
  expect run.advance(vented) == :move(:unlock_door)
  _ = run.stop()
}

// ---- Loading, and the door's proof ----

test "a launcher waits for a pig to be loaded, and a receiver for one to be unloaded" {
  (trap, right, wrong) = each(
    (Trap.launcher, Event.pig_loaded, Event.pig_unloaded),
    (Trap.receiver, Event.pig_unloaded, Event.pig_loaded),
  )

  var run = unlocked(trap)
  expect run.advance(vented) == :wait(:confirmation(right))
  expect not run.accepts(wrong)
  expect run.accepts(right)
  expect not run.accepts(right)
  _ = run.stop()
}

test "a pig can't be loaded or unloaded until the unlock is confirmed" {
  var run = unlocking(each(Trap.all))
  expect not run.accepts(:pig_loaded) and not run.accepts(:pig_unloaded)
  _ = run.stop()
}

test "the door isn't locked until its switch reads shut" {
  ajar = Reading { ..vented, door: each(DoorSwitch.open, DoorSwitch.faulty) }
  var run = at_open_door()
  expect run.advance(ajar) == :wait(:door_shut)
  _ = run.stop()
}

test "a switch that never read open proves nothing" {
  var run = unlocked()
  expect run.accepts(:pig_loaded)
  expect run.work(Reading { ..vented, door: :faulty }) == []
  expect run.advance(vented) == :wait(:door_opened)
  _ = run.stop()
}

test "a switch that reads open before the unlock is confirmed counts toward the proof" {
  var run = unlocking()
  expect run.advance(Reading { ..vented, door: :open })
    == :wait(:confirmation(:moved(:unlock_door)))
  expect run.accepts(:moved(:unlock_door))
  expect run.accepts(:pig_loaded)
  run.lock_and_equalize(vented)
  _ = run.stop()
}

test "a switch that read open only before the unlock was commanded proves nothing" {
  ajar = Reading { ..vented, door: :open }
  var run = Run.start(:launcher, limits)
  _ = run.work(ajar)
  expect run.accepts_bypass()
  expect run.work(ajar) == [:lock_door, :open(:purge)]
  expect run.accepts(:purged)
  expect run.work(Reading { ..ajar, trap: 50 }) == [:close(:purge)]
  run.expect_move(ajar, :unlock_door)
  expect run.accepts(:pig_loaded)
  expect run.work(vented) == []
  expect run.advance(vented) == :wait(:door_opened)
  _ = run.stop()
}

// ---- Purging the air ----

test "the air is purged out once the door is locked, and only then is the vent shut" {
  var run = full_of_air(each(Trap.all))
  run.purge_air()
  expect run.advance(vented) == :step_done and run.step == :equalize
  expect run.work(vented) == [:close(:vent), :open(:equalizer)]
  _ = run.stop()
}

test "the air purge can't be confirmed during the first purge" {
  var run = purging(each(Trap.all))
  expect run.confirm(:air_purged) fails NotAwaited { event: :air_purged }
  expect run.advance(vented) == :wait(:confirmation(:purged))
  _ = run.stop()
}

test "the air purge takes its own gas test, once, from when its valve is confirmed open" {
  var run = full_of_air(each(Trap.all))
  expect not run.accepts(:air_purged)
  expect run.advance(vented) == :move(:open(:purge))
  expect not run.accepts(:air_purged)
  expect run.accepts(:moved(:open(:purge)))
  expect not run.accepts(:purged)
  expect run.advance(vented) == :wait(:confirmation(:air_purged))
  expect run.accepts(:air_purged)
  expect not run.accepts(:air_purged)
  _ = run.stop()
}

test "the air purge waits until the trap is below the venting limit" {
  var run = full_of_air()
  expect run.advance(Reading { ..vented, trap: each(50, 2000) }) == :wait(:vented)
  expect run.advance(Reading { ..vented, trap: 49 }) == :move(:open(:purge))
  _ = run.stop()
}

// ---- Standing by ----

test "a door-only run waits for its vent to shut, at any trap pressure" {
  reading = Reading { ..vented, trap: each(0, 2001, i32.max_value()) }
  var run = closing_vent(each(Trap.all), :door_only)
  expect run.advance(reading) == :wait(:confirmation(:moved(:close(:vent))))
  expect run.accepts(:moved(:close(:vent)))
  expect run.work(reading) == []
  expect run.stop() == :completed
}

test "a release is refused until the vent is confirmed shut, and isn't remembered" {
  var run = full_of_air(:launcher, :hold_for_release)
  expect not run.accepts(:released)
  run.purge_air()
  expect not run.accepts(:released)
  expect run.advance(vented) == :step_done
  expect not run.accepts(:released)
  expect run.advance(vented) == :move(:close(:vent))
  expect run.confirm(:released) fails NotAwaited { event: :released }
  expect run.accepts(:moved(:close(:vent)))
  expect run.advance(vented) == :wait(:confirmation(:released))
  _ = run.stop()
}

test "a held run waits at any trap pressure, and passes its pig once it's released" {
  (trap, passed) = each((Trap.launcher, Event.pig_launched), (Trap.receiver, Event.pig_received))
  var run = held(trap)
  for reading in [vented, pressurized] {
    for _ in 0..500 {
      expect run.advance(reading) == :wait(:confirmation(:released))
    }
  }

  expect run.accepts(:released)
  expect not run.accepts(:released)
  expect run.advance(pressurized) == :step_done and run.step == :equalize
  run.expect_move(pressurized, :open(:equalizer))
  expect run.see_through() == [
    (:kick, :moved(:open(:mainline))),
    (:kick, :moved(:open(:kicker))),
    (:kick, :moved(:close(:equalizer))),
    (:kick, passed),
    (:shut_in(:completed), :moved(:close(:kicker))),
    (:shut_in(:completed), :moved(:close(:mainline))),
  ]

  expect run.stop() == :completed
}

// ---- Equalizing and kicking ----

test "nothing opens to the line until the trap is within the tolerance" {
  unequal = Reading { ..pressurized, trap: each(0, 59_499, 60_501) }
  var run = equalizing()
  expect run.advance(unequal) == :wait(:equalized)
  expect run.work(Reading { ..pressurized, trap: 59_500 })[..2]
    == [:open(:mainline), :open(:kicker)]
  _ = run.stop()
}

test "the pressures are compared again just before the kicker opens" {
  var run = equalizing()
  expect run.advance(pressurized) == :step_done
  run.expect_move(pressurized, :open(:mainline))
  expect run.advance(Reading { ..pressurized, line: 60_501 }) == :wait(:equalized)
  expect run.advance(pressurized) == :move(:open(:kicker))
  _ = run.stop()
}

test "a kicker that has been told to open goes on opening though the pressures part" {
  var run = equalizing()
  run.start_kicker()
  for _ in 0..3 {
    expect run.advance(vented) == :wait(:confirmation(:moved(:open(:kicker))))
  }

  expect run.accepts(:moved(:open(:kicker)))
  expect run.advance(vented) == :move(:close(:equalizer))
  expect run.stop() == :aborted(:operator_stop)
}

test "a run kicks until its pig has passed, and then completes with the trap isolated" {
  (trap, right, wrong) = each(
    (Trap.launcher, Event.pig_launched, Event.pig_received),
    (Trap.receiver, Event.pig_received, Event.pig_launched),
  )

  var run = equalizing(trap)
  expect not run.accepts(right)
  expect run.work(pressurized) == [:open(:mainline), :open(:kicker), :close(:equalizer)]
  expect run.advance(pressurized) == :wait(:confirmation(right))
  expect not run.accepts(wrong)
  expect run.accepts(right)
  expect run.work(pressurized) == [:close(:kicker), :close(:mainline)]
  expect run.has_ended() and run.positions.is_isolated()
  expect run.stop() == :completed
}

test "a pig's signal is refused until the kicker is confirmed open, and isn't remembered" {
  (trap, passed) = each((Trap.launcher, Event.pig_launched), (Trap.receiver, Event.pig_received))
  var run = equalizing(trap)
  expect run.advance(pressurized) == :step_done
  for valve in [Valve.mainline, :kicker] {
    expect run.advance(pressurized) == :move(:open(valve))
    expect run.confirm(passed) fails NotAwaited { event: passed }
    expect run.accepts(:moved(:open(valve)))
  }

  expect run.work(pressurized) == [:close(:equalizer)]
  expect run.advance(pressurized) == :wait(:confirmation(passed))
  _ = run.stop()
}

// ---- The bypass ----

test "the bypass lets the kicker open past a failed switch, but not before the trap is equalized" {
  door = each(DoorSwitch.all)
  var run = unlocked()
  expect run.accepts(:pig_loaded)
  expect run.work(Reading { ..vented, door }) == []
  expect run.accepts_bypass()
  run.lock_and_equalize(Reading { ..vented, door })
  expect run.work(Reading { ..pressurized, door })[..2] == [:open(:mainline), :open(:kicker)]
  expect run.accepts(:pig_launched)
  _ = run.work(Reading { ..pressurized, door })
  expect run.is_bypassed
  expect run.stop() == :completed
}

test "a check by hand before the purge doesn't outlast the loading" {
  dead_switch = Reading { ..vented, door: :faulty }
  var run = Run.start(:launcher, limits)
  _ = run.work(dead_switch)
  expect run.accepts_bypass()
  expect run.work(dead_switch) == [:lock_door, :open(:purge)]
  expect run.accepts(:purged)
  expect run.work(dead_switch) == [:close(:purge), :unlock_door]
  expect run.accepts(:pig_loaded)
  expect run.work(dead_switch) == []
  expect run.advance(dead_switch) == :wait(:door_shut)
  _ = run.stop()
}

test "the bypass is refused unless the door is about to be locked" {
  var run = match each(0..6) {
    0 => Run.start(:launcher, limits)
    1 => purging()
    2 => unlocked()
    3 => full_of_air()
    4 => held()
    else => equalizing()
  }

  expect not run.accepts_bypass()
  expect not run.is_bypassed
  _ = run.stop()
}

test "the bypass can't excuse a switch that fails once the lock has been commanded" {
  var run = at_open_door()
  expect run.advance(vented) == :move(:lock_door)
  expect not run.accepts_bypass()
  expect run.work(Reading { ..vented, door: :faulty }) == isolation
  expect run.stop() == :aborted(:door_not_shut)
}

test "a bypass at the door lasts through the air purge and the hold, which both refuse another" {
  dead_switch = Reading { ..vented, door: :faulty }
  var run = loaded_with_switch_stuck(:faulty, :hold_for_release)
  expect run.advance(dead_switch) == :wait(:door_shut) and run.positions.purge == :shut
  expect run.accepts_bypass()
  expect run.work(dead_switch) == [:lock_door, :open(:purge)]
  expect run.step == :purge_air and not run.accepts_bypass()
  expect run.accepts(:air_purged)
  expect run.work(dead_switch) == [:close(:purge), :close(:vent)]
  expect run.step == :stand_by and not run.accepts_bypass()
  expect run.accepts(:released)
  expect run.work(Reading { ..pressurized, door: :faulty })
    == [:open(:equalizer), :open(:mainline), :open(:kicker), :close(:equalizer)]
  expect run.accepts(:pig_launched)
  expect run.work(Reading { ..pressurized, door: :faulty }) == [:close(:kicker), :close(:mainline)]
  expect run.stop() == :completed
}
