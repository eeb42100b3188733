const limits = Limits { venting_limit: 50, equalizing_tolerance: 500 }
const pressurized = Reading { door: :shut, trap: 60_000, line: 60_000 }

const isolation: List<Command> = [
  :close(:kicker),
  :close(:equalizer),
  :close(:mainline),
  :close(:purge),
]

fn Run.accepts(edit self, event: Event) -> Bool {
  @confirm(event) catch _ { return false }
  true
}

// Carries out commands under one reading until the run waits or ends, and returns them.
fn Run.work(edit self, reading: Reading) -> List<Command> {
  var commands = List<Command>()
  while not @has_ended() {
    match @advance(reading) {
      :move(command) => {
        commands.push(command)
        expect @accepts(:moved(command))
      }
      :wait(_) => break
      :step_done => {}
    }
  }

  commands
}

// Aborts the run if it's still going, and sees it to its end.
fn Run.stop(take self) -> Outcome {
  @abort(:operator_stop)
  _ = @work(pressurized)
  @finish()
}

test "a run begins by shutting every inlet" {
  var run = Run.start(each(Trap.all), limits)
  expect run.work(pressurized)[..4] == isolation
  _ = run.stop()
}

test "an abort keeps its first reason, and shuts every inlet" {
  reason = each(AbortReason.all)
  var run = Run.start(:launcher, limits)
  run.abort(reason)
  run.abort(:timed_out)
  expect run.work(pressurized) == isolation
  expect run.stop() == :aborted(reason)
}

test "a stuck valve holds no other open, and keeps the run from ending" {
  var run = Run.start(:launcher, limits)
  run.abort(:valve_fault)
  expect run.advance(pressurized) == :move(:close(:kicker))
  expect run.work(pressurized) == isolation[1..]
  expect run.advance(pressurized) == :wait(:confirmation(:moved(:close(:kicker))))
  expect not run.has_ended()

  expect run.accepts(:moved(:close(:kicker)))
  expect run.stop() == :aborted(:valve_fault)
}

test "a move can be confirmed only once, and only after its command" {
  var run = Run.start(:launcher, limits)
  expect not run.accepts(:moved(:close(:kicker)))
  expect run.advance(pressurized) == :move(:close(:kicker))
  expect not run.accepts(:moved(:open(:kicker)))
  expect run.accepts(:moved(:close(:kicker)))
  expect not run.accepts(:moved(:close(:kicker)))
  _ = run.stop()
}
