// Has README.md's `Station` example drive a simulated station, over a link that's late or lossy.

import pigtrap { DoorSwitch, Valve }

const inlets: [Valve; 4] = [:kicker, :equalizer, :mainline, :purge]
const commands_in_a_run = 19

data Sent { command: Command, scan: Int }

// This station does just what the example's comments ask.
type FakeStation {
  // How many scans a command takes to reach its part.
  link_delay: Int = 1,
  // Parts move at once, but the one that gets the command with this number takes nine scans.
  slow_command: Int? = none,
  // This scan is lost, along with any command that's sent on it.
  lost_scan: Int? = none,
  is_pig_stuck: Bool = false,
  stop_at: Int? = none,
  is_stop_held: Bool = false,
  scan: Int = 0,
  // A command's number is its position here.
  sent: List<Sent> = [],
  received: Map<Text, Int> = Map(),
  // Each move that a part has yet to finish, and the scan on which it will.
  moving: List<(Command, Int)> = [],
  // It begins so that every command has a part to move.
  open_valves: Set<Valve> = Set.of(inlets),
  is_locked: Bool = false,
  door_shuts_at: Int = 0,
  pressure: i32 = 60_000,
  happened: List<Event> = [],
  has_warned: Bool = false,
}

fn part_name(command: Command) -> Text {
  if command is :open(valve) | :close(valve) { valve.name } else { "lock" }
}

fn FakeStation.pass_a_scan(edit self) {
  @scan += 1
  for number, Sent { command, scan } in copy @sent {
    if scan + @link_delay != @scan or @lost_scan == scan { continue }
    @received[part_name(command)] = number
    @moving.retain(((other, _)) => other == command or part_name(other) != part_name(command))
    @moving.push((command, @scan + (if @slow_command == number { 9 } else { 0 })))
  }

  for (command, due) in copy @moving {
    if due == @scan { @carry_out(command) }
  }

  @moving.retain(((_, due)) => due > @scan)
}

fn FakeStation.is_at_rest(self) -> Bool {
  @moving.is_empty() and @sent.all(sent => sent.scan + @link_delay <= @scan)
}

fn FakeStation.carry_out(edit self, command: Command) {
  match command {
    :open(valve) => @open_valves.add(valve)
    :close(valve) => _ = @open_valves.swap_remove(valve)
    :lock_door | :unlock_door => @is_locked = command is :lock_door
  }

  @happened.push(:moved(command))
  match command {
    :open(:vent) => @pressure = 0
    :open(:purge) => @happened.push(if @happened.has(:pig_loaded) { :air_purged } else { :purged })
    :unlock_door => {
      @door_shuts_at = @scan + 3
      @happened.push(:pig_loaded)
    }
    :open(:equalizer) => @pressure = 60_000
    :open(:kicker) if not @is_pig_stuck => @happened.push(:pig_launched)
    else => {}
  }
}

FakeStation is Station {
  fn next_scan(edit self) -> Station.next_scan {
    @pass_a_scan()
    if @scan > 2000 { panic("the run is stuck") }
    if @lost_scan == @scan { return :timed_out }

    door: DoorSwitch = if @scan < @door_shuts_at { :open } else { :shut }
    :ok(Reading { door, trap: @pressure, line: 60_000 })
  }

  fn send(edit self, command: Command) -> Int {
    if command is :open(_) | :unlock_door and not @is_at_rest() {
      panic("{command} was sent while another command was still under way")
    }

    @sent.push(Sent { command, scan: @scan })
    @sent.size - 1
  }

  fn last_received(self, command: Command) -> Int? { @received.get(part_name(command)) }

  fn is_in_position(self, command: Command) -> Bool {
    match command {
      :open(valve) => @open_valves.has(valve)
      :close(valve) => not @open_valves.has(valve)
      :lock_door => @is_locked
      :unlock_door => not @is_locked
    }
  }

  fn has_happened(self, event: Event) -> Bool { @happened.has(event) }

  fn is_stop_pressed(self) -> Bool {
    @stop_at is some(at) and (@scan == at or (@is_stop_held and @scan > at))
  }

  fn warn_that_door_may_be_unlocked(edit self) { @has_warned = true }
}

// However the example ends, the trap has to be isolated, and stay so while the link empties. So
// does the door have to stay locked, unless the example has warned of it.
fn FakeStation.run_example(edit self) -> Outcome {
  outcome = with Station = edit self { launch() }
  var later = copy self
  loop {
    expect not inlets.any(valve => later.open_valves.has(valve))
    expect later.is_locked or @has_warned
    if later.is_at_rest() { return outcome }
    later.pass_a_scan()
  }
}

// Stops a run on each of its scans in turn.
fn FakeStation.stop_at_every_scan(self) {
  var undisturbed = copy self
  expect undisturbed.run_example() == :completed
  for stop_at in 1..=undisturbed.scan {
    var station = FakeStation { ..self, stop_at }
    expect station.run_example() == :aborted(:operator_stop)
  }
}

fn FakeStation.scans_that_sent(self, command: Command) -> List<Int> {
  @sent.filter(sent => sent.command == command).map(sent => sent.scan)
}

// Returns the scan on which a run that nothing disturbs first sends this command.
fn FakeStation.scan_that_sends(take self, command: Command) -> Int {
  expect @run_example() == :completed
  @scans_that_sent(command)[0]
}

test "the example waits for a part that's slow" {
  var station = FakeStation { link_delay: each(1, 15), slow_command: each(0..commands_in_a_run) }
  expect station.run_example() == :completed
  expect station.open_valves.is_empty() and station.sent.size == commands_in_a_run
}

test "a run that's stopped with an opening still on the link returns only once that's been undone" {
  var station = FakeStation { link_delay: 15 }
  station.stop_at = station.scan_that_sends(:open(:equalizer)) + 3
  expect station.run_example() == :aborted(:operator_stop)
  expect station.happened.has(:moved(:open(:equalizer))) and station.open_valves.is_empty()
}

test "a run that's stopped on any scan leaves the trap isolated, however late the link" {
  set_time_limit(120s)
  FakeStation { link_delay: each(1..=16), is_stop_held: each(false, true) }.stop_at_every_scan()
}

test "a run that's stopped on any scan leaves the trap isolated, with a late link and a slow part" {
  set_time_limit(120s)
  slow_command = each(0..commands_in_a_run)
  FakeStation { link_delay: 12, slow_command, is_stop_held: each(false, true) }.stop_at_every_scan()
}

test "a lost command to close the kicker is sent again, without anyone pressing stop" {
  lost_scan = FakeStation {}.scan_that_sends(:open(:kicker)) + 10
  var station = FakeStation { lost_scan, is_pig_stuck: true }
  expect station.run_example() == :aborted(:gauge_fault)
  expect station.sent.has(Sent { command: :close(:kicker), scan: lost_scan })
}

test "whichever scan is lost with its command, the example returns with the trap isolated" {
  set_time_limit(120s)
  station = FakeStation { link_delay: each(1, 15) }
  var undisturbed = copy station
  expect undisturbed.run_example() == :completed

  // The vent's opening is the first command after `isolate`, and the kicker's second closing is the
  // first of `shut_in`.
  vent_begins = undisturbed.scans_that_sent(:open(:vent))[0]
  [_, shut_in_begins] = undisturbed.scans_that_sent(:close(:kicker)) else {
    panic("the kicker wasn't closed twice")
  }

  for lost_scan in 1..=undisturbed.scan {
    // No reading aborts a run that's isolating its trap, so only a lost command can.
    expected: Outcome = if vent_begins <= lost_scan < shut_in_begins {
      :aborted(:gauge_fault)
    } else if undisturbed.sent.any(sent => sent.scan == lost_scan) {
      :aborted(:timed_out)
    } else {
      :completed
    }

    var unlucky = FakeStation { ..station, lost_scan }
    expect unlucky.run_example() == expected
  }
}

test "the example warns of the door just when an abort's lock wasn't confirmed" {
  is_lock_lost = each(false, true)
  stop_at = FakeStation {}.scan_that_sends(:open(:vent))
  var station = FakeStation { stop_at, lost_scan: if is_lock_lost { stop_at } else { none } }
  expect station.run_example() == :aborted(:operator_stop)
  expect station.has_warned == is_lock_lost and station.is_locked != is_lock_lost
}

test "after a run is lost on any scan, a new one that's aborted at once isolates the trap" {
  set_time_limit(120s)
  link_delay = each(1, 15)
  var undisturbed = FakeStation { link_delay }
  expect undisturbed.run_example() == :completed
  for lost_at in 1..=undisturbed.scan {
    // All that's left of the lost run is the commands that it had sent.
    sent = undisturbed.sent.filter(sent => sent.scan <= lost_at)
    var station = FakeStation { link_delay, sent, stop_at: lost_at + 1 }
    for _ in 0..lost_at { station.pass_a_scan() }
    expect station.run_example() == :aborted(:operator_stop)
  }
}
