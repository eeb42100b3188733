// Runs the sequencer against a simulated trap with slow valves, and checks the trap itself for
// harm. The simulation sees only the package's actions, and never what a run believes about the
// valves.

import pigtrap {
  Action, Command, DoorSwitch, Event, Job, Limits, Outcome, Reading, Run, Trap, Valve,
}

const limits = Limits { venting_limit: 50, equalizing_tolerance: 500, purge_limit: 2000 }
const line_pressure: i32 = 60_000
const line_valves: [Valve; 3] = [:kicker, :equalizer, :mainline]

type Mishap =
  | stop_button
  | switch_reads_open
  | switch_dies
  | gauge_dies
  | signal_drops(Dropouts)
  | stray(Event)

type Scan = Int where 0 <= it < 120
type Delay = Int where 0 <= it <= 3
type Dropouts = Int where 0 <= it <= 3

// It begins on line, as another controller might have left it.
type Plant {
  valve_delay: Delay,
  dropout_limit: Dropouts = 0,
  open_valves: Set<Valve> = Set.of([Valve.kicker, Valve.mainline]),
  moving: List<Command> = [],
  pressure: i32 = line_pressure,
  holds_product: Bool = true,
  holds_air: Bool = false,
  is_locked: Bool = true,
  is_door_open: Bool = false,
  stuck_switch: DoorSwitch? = none,
  is_gauge_dead: Bool = false,
  pigs_passed: Int = 0,
  // The rest are about the latest run.
  is_line_wanted: Bool = false,
  scans: Int = 0,
  signal_returns_at: Int = 0,
  // The lost scans that came while the trap wasn't being isolated, and whether one of them came as
  // the door was unlocking or the kicker opening.
  dropouts: Int = 0,
  has_moved_unwatched: Bool = false,
}

fn Plant.is_signal_lost(self) -> Bool { @scans < @signal_returns_at }

fn Plant.reading(self) -> Reading {
  if @is_signal_lost() { return Reading { door: :faulty, trap: none, line: none } }
  door = @stuck_switch else if @is_door_open { DoorSwitch.open } else { DoorSwitch.shut }
  Reading { door, trap: if @is_gauge_dead { -25_000 } else { @pressure }, line: line_pressure }
}

fn Plant.is_open_to_line(self) -> Bool { line_valves.any(valve => @open_valves.has(valve)) }

fn Plant.is_isolated(self) -> Bool { not @is_open_to_line() and not @open_valves.has(:purge) }

fn Plant.carry_out(edit self, command: Command) {
  match command {
    :open(valve) => {
      expect @is_line_wanted or not line_valves.has(valve)
      if valve is :kicker | :mainline { expect (@pressure - line_pressure).abs() <= 500 }
      @open_valves.add(valve)
    }
    :close(valve) => _ = @open_valves.swap_remove(valve)
    :lock_door => @is_locked = true
    :unlock_door => {
      expect @pressure < 50 and @open_valves.has(:vent) and not @holds_product
      @is_locked = false
    }
  }
}

fn Plant.flow(edit self) {
  expect @is_isolated() or (@is_locked and not @is_door_open)
  expect not (@is_open_to_line() and (@open_valves.has(:vent) or @holds_air))

  if @is_door_open { @holds_air = true }
  if @is_open_to_line() {
    @pressure = line_pressure - (line_pressure - @pressure) / 4
    @holds_product = true
  } else if @open_valves.has(:vent) {
    @pressure /= 4
    if @open_valves.has(:purge) {
      @holds_product = false
      @holds_air = false
    }
  }
}

// Plays the control system and the crew.
fn Plant.respond(edit self, edit run: Run, action: Action) {
  match action {
    :move(command) => @moving.push(command)
    :wait(:door_shut) if @is_door_open => @is_door_open = false
    :wait(:door_shut | :door_opened) => {
      expect @stuck_switch is not none
      @is_door_open = false
      run.bypass_door_proof() catch _ { panic("the bypass was refused at the door") }
    }
    :wait(:confirmation(:pig_loaded | :pig_unloaded)) if not @is_door_open => {
      expect not @is_locked
      @is_door_open = true
    }
    :wait(:confirmation(:moved(_)) | :vented | :equalized | :gauges) | :step_done => {}
    // The control room looks in only now and then.
    :wait(:confirmation(:released)) if @scans % 8 != 0 => {}
    :wait(:confirmation(event)) => {
      if event is :released { @is_line_wanted = true }
      if event is :pig_launched | :pig_received {
        expect @open_valves.has(:kicker) and @open_valves.has(:mainline)
        @pigs_passed += 1
      }

      run.confirm(event) catch _ { panic("an awaited event was refused") }
    }
  }
}

fn Plant.suffer(edit self, edit run: Run, mishap: Mishap) {
  match mishap {
    :stop_button => run.abort(:operator_stop)
    :switch_reads_open => @stuck_switch = :open
    :switch_dies => @stuck_switch = :faulty
    :gauge_dies => @is_gauge_dead = true
    :signal_drops(scans) => @signal_returns_at = @scans + scans
    // No sequencer could tell a false confirmation that it's waiting for from a true one.
    :stray(event) => if not run.awaits(event) { expect run.confirm(event) fails _ }
  }
}

fn Plant.operate(edit self, trap: Trap, job: Job, mishaps: [(Scan, Mishap)]) -> Outcome {
  var run = Run.start(trap, Limits { ..limits, dropout_limit: @dropout_limit }, job)
  @is_line_wanted = job is :pass_pig
  @scans = 0
  @signal_returns_at = 0
  @dropouts = 0
  @has_moved_unwatched = false
  while not run.has_ended() {
    expect @scans < 500
    for (at, mishap) in mishaps {
      if at == @scans { @suffer(edit run, mishap) }
    }

    if @is_signal_lost() and run.step is not :isolate | :shut_in(_) {
      @dropouts += 1
      if @moving.has(:unlock_door) or @moving.has(:open(:kicker)) { @has_moved_unwatched = true }
    }

    @respond(edit run, run.advance(@reading()))
    if @scans % (@valve_delay + 1) == 0 and not @moving.is_empty() {
      command = @moving.remove(0)
      @carry_out(command)
      run.confirm(:moved(command)) catch _ {}  // An abort may have overtaken the command.
    }

    @flow()
    @scans += 1
  }

  expect @is_isolated() and not @moving.any(command => command is :open(_) | :unlock_door)
  outcome = run.finish()
  if outcome is :completed { expect not @holds_air and not @open_valves.has(:vent) }
  outcome
}

test "a healthy trap passes one pig on every run, unless the job is only the door" {
  var plant = Plant { valve_delay: each(0..=3) }
  trap = each(Trap.all)
  job = each(Job.all)
  for _ in 0..3 { expect plant.operate(trap, job, []) == :completed }
  expect plant.pigs_passed == if job is :door_only { 0 } else { 3 }
  expect plant.scans <= 120  // So a mishap can fall on any scan of a run.
}

test "a run that's stopped at any moment leaves a trap that the next run can use" {
  var plant = Plant { valve_delay: each(0..=3) }
  stop_at: Scan = each(0..120)
  outcome = plant.operate(:launcher, each(Job.all), [(stop_at, :stop_button)])
  expect outcome == if stop_at < plant.scans { :aborted(:operator_stop) } else { :completed }
  expect plant.operate(:launcher, :pass_pig, []) == :completed
}

test "a loss of signal stops a run only if it's too long, or hides the unlock or the kicker" {
  var plant = Plant { valve_delay: each(0..=3), dropout_limit: 2 }
  outcome = plant.operate(:launcher, each(Job.all), [(each(0..120), :signal_drops(each(2, 3)))])
  is_stopped = plant.dropouts > 2 or plant.has_moved_unwatched
  expect outcome == if is_stopped { :aborted(:gauge_fault) } else { :completed }
}

test "no mishaps harm the trap, and only a dead gauge stops the next run" (
  trap: Trap,
  job: Job,
  next_job: Job,
  valve_delay: Delay,
  dropout_limit: Dropouts,
  mishaps: List<(Scan, Mishap)>,
) {
  var plant = Plant { valve_delay, dropout_limit }
  _ = plant.operate(trap, job, mishaps)
  expect plant.operate(trap, next_job, [])
    == if plant.is_gauge_dead { :aborted(:gauge_fault) } else { :completed }
}
