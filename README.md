# pigtrap

A package that steps a pipeline's launcher and receiver traps through vent, purge, load or unload, close door, equalize and kick. Your control software gives it the door switch and the trap and line pressures, and it says which valve to move. It does no input or output, and needs no grants.

Add it to a program with `stet add DIR acme/pigtrap`, where DIR is this folder. To watch two runs on a pretend trap, use `stet run demo/main.stet`.

## Driving a run

```stet
import acme/pigtrap { Command, Event, Limits, Outcome, Reading, Run }

// Your control system.
port Station {
  next_scan() within 1s -> Reading
  send(command: Command)
  // From a limit switch, a gas test, a pig signaller or the crew, and about this run only.
  has_happened(event: Event) -> Bool
  is_stop_pressed() -> Bool
}

const no_signal = Reading { door: :faulty, trap: none, line: none }

fn launch() -> Outcome {
  var run = Run.start(:launcher, Limits { venting_limit: 50, equalizing_tolerance: 500 })
  while not run.has_ended() {
    reading = if Station.next_scan() is :ok(scan) { scan } else { no_signal }
    if Station.is_stop_pressed() { run.abort(:operator_stop) }

    match run.advance(reading) {
      :move(command) => Station.send(command)
      :wait(:confirmation(event)) if Station.has_happened(event) => {
        run.confirm(event) catch _ { run.abort(:valve_fault) }
      }
      :wait(_) | :step_done => {}
    }
  }

  run.finish()  // This is :completed or :aborted(reason).
}
```

- **Pressures are in millibars above the air outside,** so a vented trap reads about 0. Pass `none` for a gauge that has failed. The limits above are only examples. Building a `Limits` panics unless its venting limit is above 0 and its tolerance is 0 or more.
- **Call `advance` on every scan,** even while the run waits, since that's when it looks for danger.
- **Each command is issued once.** Confirm it with `:moved(command)` when the part is in position.
- **The package has no clock.** If a wait lasts too long, call `abort` with `:timed_out`, `:valve_fault`, `:lock_fault` or `:pig_stuck`.
- **After an abort, keep advancing,** since that's what shuts the valves. A program that drops a run doesn't compile, and one that could `finish` it before it has ended can't be released.

| Step | What it does, in order |
|-|-|
| `isolate` | Closes the kicker, equalizer, mainline and purge valves. With those four shut, the trap is *isolated* |
| `vent` | Opens the vent, and waits for the trap to fall below the venting limit |
| `purge` | Locks the door once it reads shut, opens the purge valve, waits for `:purged`, and closes the valve |
| `load`, `unload` | Unlocks the door, and waits for `:pig_loaded` or `:pig_unloaded` |
| `close_door` | Locks the door once it's *proven shut*: its switch has read open since the unlock, and now reads shut |
| `equalize` | Closes the vent, opens the equalizer, and waits for the trap to come within the tolerance of the line |
| `kick` | Opens the mainline valve and the kicker, closes the equalizer, and waits for `:pig_launched` or `:pig_received` |
| `shut_in` | Isolates the trap, whether the run completed or was aborted |

From `vent` to `kick`, a run aborts by itself with `:gauge_fault` if a pressure is missing or impossible, with `:pressure_at_door` if the trap reaches the venting limit while it has the door unlocked, and with `:door_not_shut` if a door that it has locked stops reading shut.

## The bypass

If a door switch has failed, the run waits with `:door_shut` or `:door_opened`. Once the crew has checked by hand that the door is shut, call `run.bypass_door_proof()`. The switch is then ignored until the door is next unlocked, so a dead switch takes one check before the purge and another after loading. The pressure rules still hold.

To forbid the bypass, a site puts this in its package.stet. A program that calls it then doesn't build.

```
limits
  nobody may use acme/pigtrap.Run.bypass_door_proof
```

## What's proved

These hold for any readings and any order of calls. They're about the moment at which a command is issued, and a valve counts as open or shut only once you've confirmed the move.

- Every command is one that `Step.allows` lists for the current step.
- After the vent is opened, the door isn't unlocked, the trap isn't opened to the line and the run doesn't complete until a purge has been confirmed with the purge and vent valves open.
- The door is unlocked only when the trap reads below the venting limit, the vent is open and the trap is isolated.
- The kicker and the mainline valve open only when the trap reads within the tolerance of the line. They and the equalizer open only when the door is proven shut, unless the bypass has been used since the door was unlocked.
- No valve but the vent opens unless the door is locked. The trap is opened to the line only with the vent shut, and the vent only with the trap isolated.
- A run that has ended has its trap isolated. If the valves move, an abort gets there whatever the sensors read, and the outcome names the first abort's reason.
- From `vent` to `kick`, a run aborts at once if a pressure is missing, if the trap reaches the venting limit while the run has the door unlocked, or if a door that it has locked stops reading shut without the bypass.
- No call panics or runs forever, given that `finish` is called only on a run that has ended.

## What's only tested

- That a healthy trap completes its run, with the commands in the order above, and that a new run can follow an abort at any moment. These run against a simulated trap with slow valves and failing sensors.
- Which reason a run gives when it aborts by itself, that an impossible pressure is a gauge fault, and that an abort locks a door that's still shut.
- That a program can't be built if it drops a run, reuses one or calls a bypass that it has banned.

The package believes what it's told. It can't detect a gauge that's stuck at a plausible pressure, a false confirmation, or a switch that sticks at "shut" after reading open. It doesn't replace a trap's mechanical door interlock.
