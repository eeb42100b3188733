// Launches one pig from a pretend trap, and then has a second run stopped by a stuck vent valve.

import pigtrap { Command, Limits, Outcome, Reading, Run }

const limits = Limits { venting_limit: 50, equalizing_tolerance: 500, purge_limit: 2000 }
const line_pressure: i32 = 60_000

// Stands in for the control system's inputs and outputs. Its valves move at once.
type Station {
  pressure: i32 = line_pressure,
  is_door_open: Bool = false,
  is_vent_stuck: Bool = false,
}

fn Station.read(self) -> Reading {
  Reading { door: if @is_door_open { :open } else { :shut }, trap: @pressure, line: line_pressure }
}

// Returns whether the part reached its position.
fn Station.move(edit self, command: Command) -> Bool {
  match command {
    :open(:vent) if @is_vent_stuck => return false
    :open(:vent) => @pressure = 0
    :open(:equalizer) => @pressure = line_pressure
    else => {}
  }

  true
}

fn launch(edit station: Station) -> Outcome {
  var run = Run.start(:launcher, limits)
  while not run.has_ended() {
    match run.advance(station.read()) {
      :move(command) => {
        Console.print("{run.step}: {command}")
        if station.move(command) {
          run.confirm(:moved(command)) catch _ { run.abort(:valve_fault) }
        } else {
          run.abort(:valve_fault)
        }
      }
      :wait(:confirmation(:moved(_)) | :vented | :equalized | :door_opened | :gauges) => {}
      :step_done => {}
      // Here the pretend crew acts at once. A real program shows the wait and scans again.
      :wait(:confirmation(:pig_loaded)) if not station.is_door_open => station.is_door_open = true
      :wait(:door_shut) => station.is_door_open = false
      :wait(:confirmation(event)) => {
        Console.print("{run.step}: the crew confirms {event}")
        run.confirm(event) catch _ { run.abort(:operator_stop) }
      }
    }
  }

  run.finish()
}

fn main() {
  var station = Station {}
  Console.print("The first run is {launch(edit station)}.")

  station.is_vent_stuck = true
  Console.print("The second run is {launch(edit station)}.")
}
