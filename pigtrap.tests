const limits = Limits { venting_limit: 50, equalizing_tolerance: 500 }
const pressurized = Reading { door: :shut, trap: 60_000, line: 60_000 }

const vented = Reading { ..pressurized, trap: 0 }

const isolation: List<Command> = [
  :close(:kicker),
  :close(:equalizer),
  :close(:mainline),
  :close(:purge),
]

fn Run.accepts(edit self, event: Event) -> Bool {
  @confirm(event) catch _ { return false }
  true
}

// Carries out commands under one reading until the run waits or ends, and returns them.
fn Run.work(edit self, reading: Reading) -> List<Command> {
  var commands = List<Command>()
  while not @has_ended() {
    match @advance(reading) {
      :move(command) => {
        commands.push(command)
        expect @accepts(:moved(command))
      }
      :wait(_) => break
      :step_done => {}
    }
  }

  commands
}

// Aborts the run if it's still going, and sees it to its end.
fn Run.stop(take self) -> Outcome {
  @abort(:operator_stop)
  _ = @work(pressurized)
  @finish()
}

test "a run begins by shutting every inlet" {
  var run = Run.start(each(Trap.all), limits)
  expect run.work(pressurized)[..4] == isolation
  _ = run.stop()
}

test "an abort keeps its first reason, and shuts every inlet" {
  reason = each(AbortReason.all)
  var run = Run.start(:launcher, limits)
  run.abort(reason)
  run.abort(:timed_out)
  expect run.work(pressurized) == isolation
  expect run.stop() == :aborted(reason)
}

test "a stuck valve holds no other open, and keeps the run from ending" {
  var run = Run.start(:launcher, limits)
  run.abort(:valve_fault)
  expect run.advance(pressurized) == :move(:close(:kicker))
  expect run.work(pressurized) == isolation[1..]
  expect run.advance(pressurized) == :wait(:confirmation(:moved(:close(:kicker))))
  expect not run.has_ended()

  expect run.accepts(:moved(:close(:kicker)))
  expect run.stop() == :aborted(:valve_fault)
}

test "a move can be confirmed only once, and only after its command" {
  var run = Run.start(:launcher, limits)
  expect not run.accepts(:moved(:close(:kicker)))
  expect run.advance(pressurized) == :move(:close(:kicker))
  expect not run.accepts(:moved(:open(:kicker)))
  expect run.accepts(:moved(:close(:kicker)))
  expect not run.accepts(:moved(:close(:kicker)))
  _ = run.stop()
}

// Returns a run whose purge gas is flowing.
fn purging(trap: Trap = :launcher) -> Run {
  var run = Run.start(trap, limits)
  _ = run.work(vented)
  run
}

// Returns a run whose door has just been unlocked.
fn unlocked(trap: Trap = :launcher) -> Run {
  var run = purging(trap)
  expect run.accepts(:purged)
  expect run.work(vented) == [:close(:purge), :unlock_door]
  run
}

test "the purge waits until the trap is below the venting limit" {
  var run = Run.start(:launcher, limits)
  expect run.work(pressurized) == isolation + [:open(:vent)]
  expect run.advance(Reading { ..vented, trap: 50 }) == :wait(:vented)
  expect not run.accepts(:purged)
  expect run.work(Reading { ..vented, trap: 49 }) == [:lock_door, :open(:purge)]
  _ = run.stop()
}

test "a trap that's already empty is still vented and purged" {
  var run = Run.start(each(Trap.all), limits)
  expect run.work(vented) == isolation + [:open(:vent), :lock_door, :open(:purge)]
  expect run.advance(vented) == :wait(:confirmation(:purged))
  _ = run.stop()
}

test "no purge gas flows while a door that was left open is still open" {
  ajar = Reading { ..vented, door: each(DoorSwitch.open, DoorSwitch.faulty) }
  var run = Run.start(:launcher, limits)
  expect run.work(ajar) == isolation + [:open(:vent)]
  expect run.advance(ajar) == :wait(:door_shut)
  _ = run.stop()
}

test "the door stays locked until the pressure from the purge has gone" {
  var run = purging()
  expect run.accepts(:purged)
  expect run.work(Reading { ..vented, trap: 50 }) == [:close(:purge)]
  expect run.advance(Reading { ..vented, trap: 50 }) == :wait(:vented)
  expect not run.accepts(:pig_loaded)
  expect run.advance(vented) == :move(:unlock_door)
  _ = run.stop()
}

test "a launcher waits for a pig to be loaded, and a receiver for one to be unloaded" {
  (trap, right, wrong) = each(
    (Trap.launcher, Event.pig_loaded, Event.pig_unloaded),
    (Trap.receiver, Event.pig_unloaded, Event.pig_loaded),
  )

  var run = unlocked(trap)
  expect run.advance(vented) == :wait(:confirmation(right))
  expect not run.accepts(wrong)
  expect run.accepts(right)
  expect not run.accepts(right)
  _ = run.stop()
}
