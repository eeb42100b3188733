# pigtrap

A *pig* is a plug that a pipeline's flow pushes along the pipe, to clean or inspect it. A *trap* is a chamber with a door, joined to the pipeline, where a crew puts a pig in or takes one out. A *launcher* sends pigs off, and a *receiver* catches them. A trap's door that's opened under pressure can kill.

This package tells your control software how to work a trap safely. One trip through the trap's steps is a *run*. On each *scan*, you give the run a reading of the door switch and of the pressures in the trap and the line, and it says which part to move or what to wait for. It does no input or output, and needs no grants.

Besides the door's lock, a run moves five valves:
- The *mainline* valve lets the pig pass between the trap and the line.
- The *kicker* carries the flow that drives the pig.
- The *equalizer* is a small valve that brings the trap up to the line's pressure.
- The *purge* valve lets in inert gas, which drives out air, or the *product* that the line carries.
- The *vent* opens the trap to the outside.

The first three are the *valves to the line*. Those and the purge valve are the *inlets*, and the trap is *isolated* when all four are shut.

## A first run

Add the package to a program with `stet add DIR acme/pigtrap`, where DIR is this folder. Put this in src/main.stet, and use `stet run` to launch one pig from a pretend trap.

```stet
import acme/pigtrap { Limits, Reading, Run }

const limits = Limits { venting_limit: 50, equalizing_tolerance: 500, purge_limit: 2000 }

// This trap and its crew do everything at once. A real one has to be watched until it has.
fn main() {
  var run = Run.start(:launcher, limits)
  var reading = Reading { door: :shut, trap: 60_000, line: 60_000 }
  while not run.has_ended() {
    match run.advance(reading) {
      :move(command) => {
        Console.print("{run.step}: {command}")
        if command is :unlock_door { reading.door = :open }
        run.confirm(:moved(command)) catch _ { run.abort(:valve_fault) }
      }
      :wait(:confirmation(event)) => run.confirm(event) catch _ { run.abort(:operator_stop) }
      :wait(:vented) => reading.trap = 0
      :wait(:door_shut) => reading.door = :shut
      :wait(:equalized) => reading.trap = reading.line
      :wait(:door_opened | :gauges) | :step_done => {}
    }
  }

  Console.print("The run is {run.finish()}.")
}
```

It prints each command, after the step that gave it:

```text
isolate: close(kicker)
isolate: close(equalizer)
isolate: close(mainline)
isolate: close(purge)
vent: open(vent)
purge: lock_door
purge: open(purge)
purge: close(purge)
load: unlock_door
close_door: lock_door
purge_air: open(purge)
purge_air: close(purge)
equalize: close(vent)
equalize: open(equalizer)
kick: open(mainline)
kick: open(kicker)
kick: close(equalizer)
shut_in(completed): close(kicker)
shut_in(completed): close(mainline)
The run is completed.
```

To watch an abort too, use `stet run demo/main.stet` in this folder.

## Driving a real trap

Real parts take time to move, and commands can be late or lost. So start from this example and not the one above, and implement `Station` for your control system.

```stet
import acme/pigtrap { Command, Event, Limits, Outcome, Reading, Run }

// Your control system. Its link may delay commands or lose them, but never reorders them.
port Station {
  next_scan() within 1s -> Reading

  // Returns the command's number, which is higher than any before it, even after a restart.
  send(command: Command) -> Int

  // The number of the last command that has reached the part which this one moves.
  last_received(command: Command) -> Int?

  // Whether the part's limit switch shows it at rest in that position, since it received that.
  is_in_position(command: Command) -> Bool

  // From a gas test, a pig signaller, the crew or the control room, and about this run only.
  // Each purge needs its own gas test, and a release counts only once the run has asked for it.
  has_happened(event: Event) -> Bool
  is_stop_pressed() -> Bool
  warn_that_door_may_be_unlocked()
}

const limits = Limits { venting_limit: 50, equalizing_tolerance: 500, purge_limit: 2000 }
const no_signal = Reading { door: :faulty, trap: none, line: none }
const scans_for_a_move = 600  // Allow for your slowest link and your slowest valve.

// Until a command has reached its part, an earlier one may still move the part the other way.
fn has_moved(command: Command, first_number: Int) -> Bool {
  Station.last_received(command) is some(number)
    and number >= first_number
    and Station.is_in_position(command)
}

fn launch() -> Outcome {
  var run = Run.start(:launcher, limits)
  var unconfirmed = Map<Command, Int>()  // Each move, and the number that it was first sent under.
  var scans_waited = 0                   // For a move, since the latest command.
  while not run.has_ended() {
    reading = if Station.next_scan() is :ok(scan) { scan } else { no_signal }
    if Station.is_stop_pressed() { run.abort(:operator_stop) }

    for command, first_number in copy unconfirmed {
      if not has_moved(command, first_number) { continue }
      _ = unconfirmed.swap_remove(command)
      run.confirm(:moved(command)) catch _ {}  // An abort may have overtaken the command.
    }

    match run.advance(reading) {
      :move(command) => {
        number = Station.send(command)
        if not unconfirmed.has(command) { unconfirmed[command] = number }
        scans_waited = 0
      }
      // The command may have been lost. If the run is already aborted, this has it sent again.
      :wait(:confirmation(:moved(_))) => {
        scans_waited += 1
        if scans_waited >= scans_for_a_move { run.abort(:timed_out) }
      }
      :wait(:confirmation(event)) if Station.has_happened(event) => {
        run.confirm(event) catch _ { run.abort(:valve_fault) }
      }
      :wait(_) | :step_done => {}
    }
  }

  if run.positions.lock is not :shut { Station.warn_that_door_may_be_unlocked() }
  run.finish()  // This is :completed or :aborted(reason).
}
```

- **Call `advance` on every scan,** even while the run waits, since that's when it looks for danger.
- **Confirm `:moved(command)` only once the command has reached its part, and the part has since been seen at rest in that position.** A valve that reads shut may have an opening still on its way, and a report may be about an earlier move, since a run gives some commands twice. When an abort repeats a command, any one copy will do, or a held stop button could keep the run from ending.
- **Your control system has to know which commands have reached each part,** and that none overtakes another. If its parts can't report that, you need a sure limit on how long a command can take, and have to let that pass before you look at the part.
- **The package has no clock.** If a wait lasts too long, call `abort` with `:timed_out`, `:valve_fault`, `:lock_fault` or `:pig_stuck`. The example times only its moves. A wait for `:released` may rightly last any time.
- **An event that the run isn't waiting for is refused** with `NotAwaited`, and isn't remembered. So hold a pig signaller's pulse until the run asks for it.

## Readings and limits

Pressures are in millibars above the air outside, so a vented trap reads about 0. Pass `none` for a gauge that has failed, or whose reading didn't arrive. A pressure of -1100 or less is *impossible*, since no vacuum is that deep.

Choose your own limits, since the figures above are only examples.

| Limit | What it means | Its range |
|-|-|-|
| `venting_limit` | The trap *reads vented* if its pressure is possible and below this. | Above 0 |
| `equalizing_tolerance` | The trap *reads equalized* if both pressures are possible, and differ by at most this. | 0 or more |
| `purge_limit` | This is the highest trap pressure that your purge can cause. | At least the venting limit |
| `dropout_limit` | A run rides out this many [dropouts](#dropouts) in a row. It's the only limit with a default, which is 0. | 0 or more |

## Jobs and steps

Name a run's *job* when you start it, as in `Run.start(:receiver, limits, job: :door_only)`. Each job suits both launchers and receivers, and all take the same steps up to `purge_air`.

| Job | Use it to | Steps after `purge_air` |
|-|-|-|
| `:pass_pig`, if none is named | Launch or receive a pig straight away | `equalize`, `kick`, `shut_in` |
| `:hold_for_release` | Load or unload now, and pass a pig when the control room is ready | `stand_by`, `equalize`, `kick`, `shut_in` |
| `:door_only` | Take a caught pig out, or put one in, and leave the trap off the line | `stand_by`, `shut_in` |

| Step | What it does, in order |
|-|-|
| `isolate` | Closes the kicker, equalizer, mainline and purge valves |
| `vent` | Opens the vent, and waits until the trap reads vented |
| `purge` | Locks the door once it reads shut, opens the purge valve, waits for `:purged`, and closes the valve |
| `load`, `unload` | Unlocks the door, and waits for `:pig_loaded` or `:pig_unloaded` |
| `close_door` | Locks the door once it's *proven shut*: its switch has read open since the command to unlock, and now reads shut |
| `purge_air` | Opens the purge valve, waits for `:air_purged`, and closes the valve |
| `stand_by` | Closes the vent. A `:hold_for_release` run then waits for `:released` |
| `equalize` | Closes the vent unless `stand_by` has, opens the equalizer, and waits until the trap reads equalized |
| `kick` | Opens the mainline valve and then the kicker, closes the equalizer, and waits for `:pig_launched` or `:pig_received` |
| `shut_in` | Isolates the trap, whether the run completed or was aborted |

## Aborts

You can abort a run at any time. From `vent` until `shut_in` begins, it also aborts by itself, with the first of these reasons that a reading shows:

| Reason | When |
|-|-|
| `:gauge_fault` | A pressure is impossible, or is missing on a [dropout](#dropouts) that the run can't ride out |
| `:pressure_at_door` | The trap is at or above the venting limit, whatever the switch reads, from the end of `vent` until the door is first confirmed locked, or from the command to unlock until it's confirmed locked again |
| `:trap_refilled` | The trap is above the purge limit, from the first command to open the purge valve until the command to unlock, or from when the door is confirmed locked again until `purge_air` has ended |
| `:door_not_shut` | A door that the run is locking or has locked stops reading shut, without the bypass. On a dropout, only a switch that reads open counts |

**After an abort, keep advancing,** since that's what isolates the trap. The run first commands the lock, if the door isn't locked or being locked. It holds that back while the switch reads open, unless the bypass is in force or an unlock is under way. It then tells all four inlets to close, one a scan in `isolate`'s order, and ends once they're confirmed shut. Its outcome names the first abort's reason.

**If a command may have been lost, abort again,** since nothing else repeats one. If an aborted run's latest scan waited for an inlet, it then repeats its unconfirmed commands to lock the door and close the inlets, once each, in the same way. At any other time a second abort changes nothing, so it's safe to abort on every scan.

An abort isolates the trap, but may leave these dangers, and its outcome doesn't say so:
- **The door may be unlocked, with pressure behind it,** since an abort doesn't wait for its lock. Before you `finish` a run, read `run.positions.lock`, and keep the crew away unless it's `:shut`. The run never asks you to confirm that lock, but accepts it even after it has ended. An ended run repeats nothing, so if the command was lost, start a new run and abort it at once.
- **The trap may hold air,** if its door was unlocked, since an abort doesn't purge. Product and air can ignite, so take the trap through a new run, and don't put it on line by hand.
- **An abort for a leak leaves the vent open, with the leak flowing out of it.** No abort moves the vent, so one that finds it shut may leave the trap under pressure.
- **The mainline valve may close on a pig.** An abort doesn't wait for the kicker to shut first, even for `:pig_stuck`.
- **The bolt may be thrown on an open door,** if its switch is dead or the crew opened it before its unlock was confirmed. If the bolt keeps the door from shutting, it has to be drawn by hand before the next run can purge.

## A lost run

A run lives only in your program's memory. If the program panics, even if it catches the panic, or is killed or loses power, the run is gone with no abort and no outcome. Nothing watches the trap, and its parts stay as they were, except that commands already sent may still arrive. So the kicker may be open, or the door unlocked. Until your program is back, only the site's own equipment can make the trap safe, such as a watchdog and inlets that shut when they lose power.

After a caught panic, and whenever your program starts without knowing that its last run ended:
1. Raise an alarm, and keep the crew away from the door.
2. Start a new run, `abort` it at once, and advance it until it has ended. Confirm only the new run's commands, and [check its lock](#aborts).
3. Take the trap through a whole new run before it's opened or put on line, since it may hold pressure, product or air, and its pig may be anywhere.

## Dropouts

A *dropout* is a scan that lacks one pressure or both, from `vent` until `shut_in` begins. Within the dropout limit, the run *rides it out*: it gives no command, stays in its step and waits with `:gauges`. The next scan with both pressures carries on, and starts the count in `run.dropouts` again. A switch that reads `:faulty` on a dropout is ridden out too, but a sensor that still works is believed.

**The limit counts scans, and not time.** A limit of 2 rides out a fifth of a second at ten scans a second, and two minutes at one a minute. Choose it by how long your trap may go unwatched, at your slowest scan rate.

Two kinds of dropout are never ridden out, since waiting wouldn't stop a part that's already moving:
- The trap's pressure is missing between the command to unlock the door and its confirmation.
- The switch reads `:faulty`, with no bypass, between the command to open the kicker and its confirmation.

## The bypass

If a door switch has failed, the run waits with `:door_shut` or `:door_opened`. Once the crew has checked by hand that the door is shut, call `run.bypass_door_proof()`. That's refused with `NotAtDoor` unless the run is in `purge` or `close_door`, and hasn't yet commanded the lock.

The switch is then ignored until the door is next unlocked, so **the bypass outweighs even a switch that reads open.** A dead switch takes one check before the purge and another after loading, and the second lasts for the rest of the run, however long it's held. The pressure rules still hold.

To forbid the bypass, a site puts this in its package.stet:

```
limits
  nobody may use acme/pigtrap.Run.bypass_door_proof
```

## What it doesn't protect against

- **A leak that stays within the purge limit isn't seen.** Readings can't tell product from purge gas, so the run waits for it to vent, and unlocks the door. During the air purge, such a leak meets the air.
- **A leak into a trap that's standing by isn't seen,** since no pressure is too high there. A held trap may be at line pressure before it's released, and so may one that a `:door_only` run has left.
- **What a lost sensor would have shown during a dropout isn't seen.** A refill or an open door is noticed only if it's still there when the sensor comes back. Until then, a door that's confirmed unlocked stays so, and valves that are open or opening aren't shut.
- **A valve to the line goes on opening if the trap and line pressures drift apart** after its command.
- **The first purge believes a switch that reads shut, though it isn't yet proved.** If the switch is stuck at "shut" with the door open, purge gas reaches the crew.
- **Once `kick` has ended, a run can complete with its switch reading open,** since no reading stops a run that's isolating its trap.
- **The site answers for sensible limits, and for one run at a time on a trap.** A venting limit above line pressure lets the door unlock on a full trap, and a purge limit that high hides every refill. With two runs at once, one can open the kicker while the other has the door unlocked.

The package believes what it's told. It can't detect a gauge that's stuck at a plausible pressure, two that both fail high, a false confirmation, or a switch that sticks at "shut" after reading open. It doesn't replace a trap's mechanical door interlock.

## What's proved

These hold within one run, for any job, any limits, any readings and any order of calls. They go by the readings and the moves that you've confirmed.

**When a command is given,** going by that scan's reading:
- The door is unlocked only when the trap reads vented, the vent is open and the trap is isolated. It's never unlocked once the trap has read above the purge limit since the purge valve was told to open.
- The purge valve opens only when the trap reads vented, the vent is open, and the door is locked and either reads shut or is bypassed.
- A valve to the line opens only when the door is proven shut, or has been bypassed since the command to unlock.
- The kicker and the mainline valve open only when the trap reads equalized, and the kicker only once the mainline valve is open.

**At every moment,** counting a part as maybe open from the command to open it until you confirm it shut:
- While an inlet may be open, the door is locked. While the door may be unlocked, the vent is open and the trap is isolated.
- The vent and a valve to the line are never both maybe open.
- The door isn't unlocked until `:purged` has been confirmed since the vent was opened. No valve to the line opens, and no run completes, until `:air_purged` has been confirmed too, since the unlock and with the door locked. Each counts only with the purge and vent valves open.
- No valve to the line opens in a `:door_only` run, or in a held run before its release.
- A run that has ended has its trap isolated, and has commanded the lock if an unlock was left unconfirmed. One that has completed also has its door locked and its vent shut.

**After every scan,** up to the one that ends the run:
- Unless the trap reads vented, an unconfirmed unlock has been taken back, and the crew isn't asked to work at the door.
- Unless the trap reads vented, a door that the run unlocked, and that reads shut, has had its lock commanded. The exception is a dropout that's ridden out with the trap's pressure missing.
- If the run was aborted, its door is locked or has had its lock commanded, unless the switch reads open with no bypass. That includes a door that it found unlocked.
- Unless the door is proven shut or bypassed, a kicker that was still opening has been told to close.

Unless they say so, the last two lists don't cover a valve that the run found open, or a door that it found unlocked, until the run has shut or locked it.

**Over a run:**
- It starts at `isolate`, knowing no positions, and keeps its job. It takes the tables' steps in order unless it's aborted, and gives only their commands, or an abort's. `vent` and `equalize` end only on a reading that shows it, and a step that waits for an event ends only once that's confirmed.
- It waits only for a reading that it lacks, or an event that it would accept. A move can be confirmed once, while it's that part's latest command. Any other event is accepted once, in its own step, from when the part that it needs is confirmed in position.
- It aborts by itself in just the four cases under [Aborts](#aborts), on the scan that shows one. An abort commands the lock, tells every inlet to close before it waits, and repeats commands, as that section says.
- It never rides out more dropouts in a row than its limit, and one that it rides out changes nothing but the count and whether the switch has read open.
- The bypass is accepted just when [its section](#the-bypass) says, and nothing else sets the switch aside.
- Whichever commands were lost, and whatever the sensors read, an aborted run ends within eight scans, if it's aborted whenever it waits and each inlet is confirmed as soon as it's next told to close. Once its inlets are all confirmed shut, it ends within two, however often it's aborted.
- A healthy trap completes each job, if it does each thing by the next scan, and its pressures are steady once it's vented or on line.
- No call panics or runs forever, given that `finish` is called only on a run that has ended.

It's also proved that `reading.is_vented(limits)` and `reading.is_equalized(limits)` are true just when the trap reads vented or equalized.

The claims are in pigtrap.stet and its parts, and in laws/. Those about harm are proved against watcher.stet, which keeps its own record of the commands and confirmations.

## What's only tested

- On a simulated trap with slow valves and failing sensors, each job completes, even with a dead switch that's bypassed or a dropout that's ridden out. A new run can follow an abort at any moment.
- The default job and dropout limit, and the order of the inlets' commands and repeats, are as given above.
- A program can't be built if it drops, reuses or makes up a run, or calls a bypass that it has banned. Its proof fails if it could `finish` a run early.
- `Run.start` is the only public way to get a run, and only a run's own methods can change it.
- The first example prints what's shown.
- The `Station` example waits for a slow part. On a link from 1 to 16 scans late, it returns with every inlet shut and no opening still to come, whichever scan it's stopped on. It also does if any one scan is lost along with its command. Unless it warns of the door, it leaves that locked.
- After a run is lost on any scan, a new one that's aborted at once isolates the trap, with the lost run's commands still on the link.

Two things are checked as the program runs, and panic if they're wrong: that a `Limits` is within its ranges, and, in a program that was built without its proofs, that a run has ended before `finish`.
