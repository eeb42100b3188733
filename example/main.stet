import pigtrap { Command, Event, Limits, Outcome, Reading, Run }

// Your control system. Its link may delay commands or lose them, but never reorders them.
port Station {
  next_scan() within 1s -> Reading

  // Returns the command's number, which is higher than any before it, even after a restart.
  send(command: Command) -> Int

  // The number of the last command that has reached the part which this one moves.
  last_received(command: Command) -> Int?

  // Whether the part's limit switch shows it at rest in that position, since it received that.
  is_in_position(command: Command) -> Bool

  // From a gas test, a pig signaller, the crew or the control room, and about this run only.
  // Each purge needs its own gas test, and a release counts only once the run has asked for it.
  has_happened(event: Event) -> Bool
  is_stop_pressed() -> Bool
  warn_that_door_may_be_unlocked()
}

const limits = Limits { venting_limit: 50, equalizing_tolerance: 500, purge_limit: 2000 }
const no_signal = Reading { door: :faulty, trap: none, line: none }
const scans_for_a_move = 600  // Allow for your slowest link and your slowest valve.

// Until a command has reached its part, an earlier one may still move the part the other way.
fn has_moved(command: Command, first_number: Int) -> Bool {
  Station.last_received(command) is some(number)
    and number >= first_number
    and Station.is_in_position(command)
}

fn launch() -> Outcome {
  var run = Run.start(:launcher, limits)
  var unconfirmed = Map<Command, Int>()  // Each move, and the number that it was first sent under.
  var scans_waited = 0                   // For a move, since the latest command.
  while not run.has_ended() {
    reading = if Station.next_scan() is :ok(scan) { scan } else { no_signal }
    if Station.is_stop_pressed() { run.abort(:operator_stop) }

    for command, first_number in copy unconfirmed {
      if not has_moved(command, first_number) { continue }
      _ = unconfirmed.swap_remove(command)
      run.confirm(:moved(command)) catch _ {}  // An abort may have overtaken the command.
    }

    match run.advance(reading) {
      :move(command) => {
        number = Station.send(command)
        if not unconfirmed.has(command) { unconfirmed[command] = number }
        scans_waited = 0
      }
      // The command may have been lost. If the run is already aborted, this has it sent again.
      :wait(:confirmation(:moved(_))) => {
        scans_waited += 1
        if scans_waited >= scans_for_a_move { run.abort(:timed_out) }
      }
      :wait(:confirmation(event)) if Station.has_happened(event) => {
        run.confirm(event) catch _ { run.abort(:valve_fault) }
      }
      :wait(_) | :step_done => {}
    }
  }

  if run.positions.lock is not :shut { Station.warn_that_door_may_be_unlocked() }
  run.finish()  // This is :completed or :aborted(reason).
}

// README.md shows all that's above this line, and test/example.sh keeps the two the same.

// A station whose sensors are all dead, so that the example can be built and run.
type DeadStation {}

DeadStation is Station {
  fn next_scan(self) -> Station.next_scan { :ok(no_signal) }
  fn send(self, _command: Command) -> Int { 0 }
  fn last_received(self, _command: Command) -> Int? { 0 }
  fn is_in_position(self, _command: Command) -> Bool { true }
  fn has_happened(self, _event: Event) -> Bool { true }
  fn is_stop_pressed(self) -> Bool { false }
  fn warn_that_door_may_be_unlocked(self) {}
}

fn main() {
  with Station = DeadStation {} { Console.print("{launch()}") }
}
