# pigtrap

A *pig* is a plug that a pipeline's flow pushes along the pipe, to clean or inspect it. A *trap* is a chamber with a door, joined to the pipeline, where a crew puts a pig in or takes one out. A *launcher* sends pigs off, and a *receiver* catches them. A trap's door that's opened under pressure can kill.

This package tells your control software how to work a trap safely. One trip through the trap's steps is a *run*. On each *scan*, you give the run a reading of the door switch and of the pressures in the trap and the line, and it says which part to move or what to wait for. It does no input or output, and needs no grants.

Besides the door's lock, a run moves five valves:
- The *mainline* valve lets the pig pass between the trap and the line.
- The *kicker* carries the flow that drives the pig.
- The *equalizer* is a small valve that brings the trap up to the line's pressure.
- The *purge* valve lets in inert gas, which drives out air, or the *product* that the line carries.
- The *vent* opens the trap to the outside.

The first three are the *valves to the line*. Those and the purge valve are the *inlets*, and the trap is *isolated* when all four are shut.

## A first run

Add the package to a program with `stet add DIR acme/pigtrap`, where DIR is this folder. Put this in src/main.stet, and use `stet run` to launch one pig from a pretend trap.

```stet
import acme/pigtrap { Limits, Reading, Run }

const limits = Limits { venting_limit: 50, equalizing_tolerance: 500, purge_limit: 2000 }

// This trap and its crew do everything at once. A real one has to be watched until it has.
fn main() {
  var run = Run.start(:launcher, limits)
  var reading = Reading { door: :shut, trap: 60_000, line: 60_000 }
  while not run.has_ended() {
    match run.advance(reading) {
      :move(command) => {
        Console.print("{run.step}: {command}")
        if command is :unlock_door { reading.door = :open }
        run.confirm(:moved(command)) catch _ { run.abort(:valve_fault) }
      }
      :wait(:confirmation(event)) => run.confirm(event) catch _ { run.abort(:operator_stop) }
      :wait(:vented) => reading.trap = 0
      :wait(:door_shut) => reading.door = :shut
      :wait(:equalized) => reading.trap = reading.line
      :wait(:door_opened | :gauges) | :step_done => {}
    }
  }

  Console.print("The run is {run.finish()}.")
}
```

It prints each command, after the step that gave it:

```text
isolate: close(kicker)
isolate: close(equalizer)
isolate: close(mainline)
isolate: close(purge)
vent: open(vent)
purge: lock_door
purge: open(purge)
purge: close(purge)
load: unlock_door
close_door: lock_door
purge_air: open(purge)
purge_air: close(purge)
equalize: close(vent)
equalize: open(equalizer)
kick: open(mainline)
kick: open(kicker)
kick: close(equalizer)
shut_in(completed): close(kicker)
shut_in(completed): close(mainline)
The run is completed.
```

To watch an abort too, use `stet run demo/main.stet` in this folder.

## Driving a real trap

Real parts take time to move, and commands can be late or lost. So start from this example and not the one above, and implement `Station` for your control system.

```stet
import acme/pigtrap { Command, Event, Limits, Outcome, Reading, Run }

// Your control system. Its link may delay commands or lose them, but never reorders them.
port Station {
  next_scan() within 1s -> Reading

  // Returns the command's number, which is higher than any before it, even after a restart.
  send(command: Command) -> Int

  // The number of the last command that has reached the part which this one moves.
  last_received(command: Command) -> Int?

  // Whether the part's limit switch shows it at rest in that position, since it received that.
  is_in_position(command: Command) -> Bool

  // From a gas test, a pig signaller, the crew or the control room, and about this run only.
  // Each purge needs its own gas test, and a release counts only once the run has asked for it.
  has_happened(event: Event) -> Bool
  is_stop_pressed() -> Bool
  warn_that_door_may_be_unlocked()
}

const limits = Limits { venting_limit: 50, equalizing_tolerance: 500, purge_limit: 2000 }
const no_signal = Reading { door: :faulty, trap: none, line: none }
const scans_for_a_move = 600  // Allow for your slowest link and your slowest valve.

// Until a command has reached its part, an earlier one may still move the part the other way.
fn has_moved(command: Command, first_number: Int) -> Bool {
  Station.last_received(command) is some(number)
    and number >= first_number
    and Station.is_in_position(command)
}

fn launch() -> Outcome {
  var run = Run.start(:launcher, limits)
  var unconfirmed = Map<Command, Int>()  // Each move, and the number that it was first sent under.
  var scans_waited = 0                   // For a move, since the latest command.
  while not run.has_ended() {
    reading = if Station.next_scan() is :ok(scan) { scan } else { no_signal }
    if Station.is_stop_pressed() { run.abort(:operator_stop) }

    for command, first_number in copy unconfirmed {
      if not has_moved(command, first_number) { continue }
      _ = unconfirmed.swap_remove(command)
      run.confirm(:moved(command)) catch _ {}  // An abort may have overtaken the command.
    }

    match run.advance(reading) {
      :move(command) => {
        number = Station.send(command)
        if not unconfirmed.has(command) { unconfirmed[command] = number }
        scans_waited = 0
      }
      // The command may have been lost. If the run is already aborted, this has it sent again.
      :wait(:confirmation(:moved(_))) => {
        scans_waited += 1
        if scans_waited >= scans_for_a_move { run.abort(:timed_out) }
      }
      :wait(:confirmation(event)) if Station.has_happened(event) => {
        run.confirm(event) catch _ { run.abort(:valve_fault) }
      }
      :wait(_) | :step_done => {}
    }
  }

  if run.positions.lock is not :shut { Station.warn_that_door_may_be_unlocked() }
  run.finish()  // This is :completed or :aborted(reason).
}
```

- **Pressures are in millibars above the air outside,** so a vented trap reads about 0. Pass `none` for a gauge that has failed, or whose reading didn't arrive.
- **The limits above are only examples,** and none of the three has a default. The *purge limit* is the highest trap pressure that your purge can cause. Building a `Limits` panics unless its venting limit is above 0, its tolerance and its [dropout limit](#dropouts) are 0 or more, and its purge limit is at least its venting limit.
- **Call `advance` on every scan,** even while the run waits, since that's when it looks for danger.
- **A command isn't sent again while the run waits for it,** unless you [abort](#aborts) the run.
- **Confirm `:moved(command)` only once the command has reached its part, and the part has since been seen at rest in that position.** Position alone isn't enough, since a valve that reads shut may have an opening still on its way. Never go by an earlier move's report either, since a run shuts an inlet more than once, and both purges and locks the door twice. When a command is repeated, any one copy of it will do. If you held out for the latest, a held stop button could keep the run from ever ending.
- **So your control system has to know which commands have reached each part,** and that none overtakes another. In the example, each part reports the number of its last command. If yours can't, you need a sure limit on how long a command can take, and have to let that pass before you look at the part.
- **The package has no clock.** If a wait lasts too long, call `abort` with `:timed_out`, `:valve_fault`, `:lock_fault` or `:pig_stuck`. A wait for `:released` may rightly last any time.
- **After an abort, keep advancing,** since that's what shuts the valves. A program that drops a run doesn't compile, and one that could `finish` it before it has ended can't be released.
- **A panic or a power cut still loses the run,** and leaves the valves as they were. [Plan for that.](#a-lost-run)

## Jobs and steps

Name a run's *job* when you start it, as in `Run.start(:receiver, limits, job: :door_only)`, and read it from `run.job`. Each job suits both launchers and receivers, and all take the same steps up to `purge_air`.

| Job | Use it to | Steps after `purge_air` |
|-|-|-|
| `:pass_pig`, if none is named | Launch or receive a pig straight away | `equalize`, `kick`, `shut_in` |
| `:hold_for_release` | Load or unload now, and pass a pig when the control room is ready | `stand_by`, `equalize`, `kick`, `shut_in` |
| `:door_only` | Take a caught pig out, or put one in, and leave the trap off the line | `stand_by`, `shut_in` |

| Step | What it does, in order |
|-|-|
| `isolate` | Closes the kicker, equalizer, mainline and purge valves. With those four shut, the trap is *isolated* |
| `vent` | Opens the vent, and waits for the trap to fall below the venting limit |
| `purge` | Locks the door once it reads shut, opens the purge valve, waits for `:purged`, and closes the valve |
| `load`, `unload` | Unlocks the door, and waits for `:pig_loaded` or `:pig_unloaded` |
| `close_door` | Locks the door once it's *proven shut*: its switch has read open since the unlock, and now reads shut |
| `purge_air` | Opens the purge valve, waits for `:air_purged`, and closes the valve. The door stays locked and the vent open |
| `stand_by` | Closes the vent. A `:hold_for_release` run then waits for `:released`, and refuses an earlier one. No trap pressure is too high here |
| `equalize` | Closes the vent unless `stand_by` has, opens the equalizer, and waits for the trap to come within the tolerance of the line |
| `kick` | Opens the mainline valve and the kicker, closes the equalizer, and waits for `:pig_launched` or `:pig_received` |
| `shut_in` | Isolates the trap, whether the run completed or was aborted |

From `vent` until `shut_in` begins, a run aborts by itself, with the first of these reasons that a reading shows:

| Reason | When |
|-|-|
| `:gauge_fault` | A pressure is impossible, or is missing on a [dropout](#dropouts) that the run can't ride out |
| `:pressure_at_door` | The trap is at or above the venting limit, whatever the switch reads, from the end of `vent` until the door is first confirmed locked, or from the command to unlock until it's confirmed locked again |
| `:trap_refilled` | The trap is above the purge limit, from the first command to open the purge valve until the command to unlock, or from when the door is confirmed locked again until `purge_air` has ended |
| `:door_not_shut` | A door that the run is locking or has locked stops reading shut, without the bypass. On a dropout, only a switch that reads open counts |

## Aborts

An abort, in any step, commands the door locked if it's free, and then closes the kicker, equalizer, mainline and purge valves, one command a scan. The run ends once those four are confirmed shut.

**If a command may have been lost, abort again.** When an aborted run's latest scan waited for an inlet, that has it repeat its unconfirmed commands to lock the door and close the inlets. They come one a scan, in the same order, and the run then waits as before. The lock's is held back while the switch reads open with no bypass. A confirmation is still accepted meanwhile, and that command then isn't repeated. At any other time a second abort changes nothing, so it's safe to abort on every scan. The first reason always stands.

**An abort doesn't wait for its lock, and the outcome doesn't say whether the door was locked.** So before you `finish` a run, read `run.positions.lock`. It's `:shut` only if you've confirmed the lock, and the run hasn't unlocked it since. Anything else means that the door may be free, with pressure behind it, so keep the crew away. An aborted run never asks for that confirmation, but it accepts `:moved(:lock_door)` whenever that command is unconfirmed, even after it has ended. The example gives it unasked. A run that has ended repeats nothing, so if the command was lost, start a new run and abort it at once.

**A run that's aborted after its door was unlocked may leave air in the trap,** since an abort doesn't purge. Product and air can ignite, so don't put that trap on line by hand. Take it through a new run, whose purges clear the air.

## A lost run

A run lives only in your program's memory. If the program panics partway through one, even if it catches the panic and goes on, or if it's killed or loses power, the run is gone with no abort and no outcome. The package can't prevent that. Nothing watches the trap, and the valves and the lock stay as they were, except that commands already sent may still arrive. So the kicker may be open, or the door unlocked.

After a caught panic, and whenever your program starts without knowing that its last run ended:
1. Raise an alarm, and keep the crew away from the door.
2. Start a new run, `abort` it at once, and advance it until it has ended. That commands the door locked unless it reads open, and shuts every inlet. Confirm only the new run's commands, and [check its lock](#aborts).
3. Take the trap through a whole new run before it's opened or put on line, since it may hold pressure, product or air, and its pig may be anywhere.

Until your program is back, only the site's own equipment can make the trap safe, such as a watchdog and inlets that shut when they lose power.

## Dropouts

Telemetry drops a scan now and then. The *dropout limit* keeps that from aborting a healthy run, whose trap would then have to be vented, opened and purged again. A *dropout* is a scan that lacks one pressure or both, from `vent` until `shut_in` begins, and the limit is how many in a row a run rides out. Give it with the other limits, as in `Limits { ..limits, dropout_limit: 2 }`. It's 0 if you give none, and then the first dropout aborts the run.

**The limit counts scans, and not time.** Each call of `advance` is one scan, so a limit of 2 rides out a fifth of a second at ten scans a second, and two minutes at one a minute. Choose it by how long your trap may go unwatched, at your slowest scan rate.

- On a dropout within the limit, the run gives no command, stays in its step and waits with `:gauges`. The next scan with both pressures carries on from there, and starts the count again. `run.dropouts` is the count.
- One dropout more than the limit aborts the run with `:gauge_fault`, whatever else the scan shows. So does an impossible pressure, at once.
- A switch that reads `:faulty` on a dropout is ridden out too, but a sensor that still works is believed. A trap that reads too high, or a switch that reads open, aborts the run as the table above says, and an open reading counts toward the door's proof.
- `confirm`, `abort` and the bypass work as at any other time. `isolate` and `shut_in` go on whatever the sensors read, and their scans aren't counted.

**Two kinds of dropout abort with `:gauge_fault` whatever the limit,** since waiting wouldn't stop a part that's already moving:
- The trap's pressure is missing between the command to unlock the door and its confirmation.
- The switch reads `:faulty`, with no bypass, between the command to open the kicker and its confirmation.

## The bypass

If a door switch has failed, the run waits with `:door_shut` or `:door_opened`. Once the crew has checked by hand that the door is shut, call `run.bypass_door_proof()`. The switch is then ignored until the door is next unlocked, so a dead switch takes one check before the purge and another after loading. The second lasts through `purge_air` and `stand_by`, however long the run is held. The pressure rules still hold.

To forbid the bypass, a site puts this in its package.stet. A program that calls it then doesn't build.

```
limits
  nobody may use acme/pigtrap.Run.bypass_door_proof
```

## What's proved

These hold within one run, for any job, any limits, any readings and any order of calls. They go by the readings and the moves that you've confirmed.

A pressure is *possible* if it's above -1100 millibars, and the trap *reads vented* if its pressure is possible and below the venting limit. The *valves to the line* are the kicker, the equalizer and the mainline valve. Those and the purge valve are the *inlets*.

**Of any reading,** `reading.is_vented(limits)` is true just when the trap reads vented. `reading.is_equalized(limits)` is true just when both pressures are possible, and the trap is within the tolerance of the line.

**When a command is issued,** going by that scan's reading:
- It's one that the table above gives for the current step, or an abort's lock of the door. `Step.allows` lists just those. Only an abort repeats a command that's under way or done.
- The door is unlocked only when the trap reads vented, the vent is open and the trap is isolated.
- The purge valve opens only when the trap reads vented, with the vent open and the door locked. The switch has to read shut, unless it's bypassed.
- The door is never unlocked once the trap has read above the purge limit since the purge valve was told to open.
- The kicker and the mainline valve open only when both pressures are possible and the trap is within the tolerance of the line. The kicker also waits for the mainline valve.
- A valve to the line opens only when the door is proven shut, unless the bypass has been used since the unlock was commanded. Any open reading after that command counts toward the proof, even before the unlock is confirmed.

**At every moment,** counting a part as maybe open from the run's command to open it until you confirm it shut:
- While an inlet may be open, the door is locked. While the door may be unlocked, the vent is open and the trap is isolated.
- The vent and a valve to the line are never both maybe open.
- No valve to the line may be open, and no run has completed, unless `:air_purged` has been confirmed since the door was unlocked, with the door locked and the purge and vent valves open.
- No valve to the line may be open in a `:door_only` run, or in a `:hold_for_release` run that hasn't been released.
- A run that has ended has its trap isolated, and has commanded the lock if an unlock was left unconfirmed. One that has completed also has its door locked and its vent shut.

**After every scan,** until the run has ended:
- Unless the trap reads vented, an unlock that isn't yet confirmed has been taken back by a command to lock, even on a dropout.
- Unless the trap reads vented, a door that the run unlocked, and that reads shut, has had its lock commanded. The exception is a dropout that's ridden out with the trap's pressure missing.
- Unless the trap reads vented, `advance` doesn't ask for the crew to shut or open the door, or to load or unload a pig.
- If the run was aborted, in any step, its door is locked or has had its lock commanded, unless the switch reads open with no bypass. That includes a door that the run found unlocked, and the scan that ends the run.
- Unless the door is proven shut or bypassed, a kicker that's still opening has been told to close, even on a dropout. The other inlets go on opening through a dropout that's ridden out, and no valve is stopped because the trap and line pressures have drifted apart.

**An aborted run can end with its door unlocked,** even with pressure behind it. These rules say only when the lock is commanded, and an abort doesn't wait for it to move. [Aborts](#aborts) says how to tell whether it has.

The rules for every moment and every scan are proved against watcher.stet, which keeps its own record of the commands and confirmations. Unless they say so, they don't cover a valve that the run found open, or a door that it found unlocked, until the run has shut or locked it.

**Over a run:**
- `Run.start` gives a run at `isolate` that knows no positions. It has the job that it was given, which never changes.
- The steps come in the tables' order for that job, and only an abort cuts them short. `vent` and `equalize` end only on a reading that shows it, and `purge`, `load`, `unload`, `purge_air`, `kick` and a held run's `stand_by` only once their event is confirmed.
- That event is accepted once, in its own step, and just while the purge valve, the lock or the kicker is confirmed open. A release is accepted just in a held run, once the vent is confirmed shut. A move can be confirmed only once, and only while it's that part's latest command.
- After the vent is opened, the door isn't unlocked, the trap isn't opened to the line and the run doesn't complete until a purge has been confirmed with the purge and vent valves open.
- A run aborts by itself in just the four cases above, on the scan that shows one, and with that reason. So with a dropout limit of 0, the first dropout aborts it with `:gauge_fault`.
- A run never rides out more dropouts in a row than its limit. One that's ridden out waits with `:gauges`, and changes nothing but the count and whether the switch has read open. A scan with both pressures starts the count again, and only `advance` changes the count.
- An abort, in any step, first locks a door that isn't locked or being locked. It holds back just on a scan where the switch reads open, with no bypass in force and no unlock under way. A run that isn't aborted gives no lock command until `vent` has ended.
- An abort commands every inlet shut again, before it waits for anything. If the valves and the lock then move, it ends the run whatever the sensors read, and the outcome names the first abort's reason.
- A second abort changes nothing unless the aborted run's latest scan waited for an inlet. Then each unconfirmed command to close an inlet is repeated once, before the run waits again. So is the lock's, ahead of any other, on the first scan where the switch doesn't read open or is bypassed, unless the run has ended by then.
- Whichever commands were lost, and however often the run is aborted, it ends within eight scans if it's aborted whenever it waits and each inlet is confirmed as soon as it's next told to close. Once an aborted run's inlets are all confirmed shut, it ends within two scans, without waiting for its lock.
- The bypass is accepted just in `purge` and `close_door`, before the lock is commanded. No other method sets the switch aside, and no run begins with it set aside.
- A run waits only for a pressure or a door reading that it lacks, or for an event that `confirm` would accept.
- A healthy trap completes each job, with the table's commands in order. This proof is for a trap that does each thing by the next scan, and whose pressures are steady once it's vented or on line.
- No call panics or runs forever, given that `finish` is called only on a run that has ended.

## What's only tested

- That a trap with slow valves completes each job, that one with a dead switch does with the bypass, and that a new run can follow an abort at any moment. These run against a simulated trap with failing sensors. The proofs are each about one run.
- That a run which rides out a dropout goes on to complete, wherever it falls. That's on the simulated trap too.
- That a run is given `:pass_pig` if no job is named, and a dropout limit of 0 if none is given.
- That the inlets' commands, and their repeats, come in the order given.
- That a program can't be built if it drops, reuses or makes up a run, or calls a bypass that it has banned, and that its proof fails if it could `finish` a run early.
- That `Run.start` is the only public way to get a run, and that only a run's own methods can change it. test/interface.sh checks that against the package's public interface.
- That the example above passes its proof, and waits for each part to arrive when that part is slow. On a link from 1 to 16 scans late, it returns with every inlet shut and no opening still to come, whichever scan it's stopped on. It also does if any one scan is lost along with its command. Unless it warns of the door, it leaves that locked.
- That after a run is lost on any scan, a new one that's aborted at once isolates the trap, with the lost run's commands still on the link.

## What's checked at run time

- The ranges of a `Limits`, when one is built from values that aren't constants.
- That a run has ended before `finish`, in a program that was built without its proofs. It panics if not.

## What it doesn't protect against

- **A leak that stays within the purge limit isn't seen.** Readings can't tell product from purge gas, so the run waits for it to vent, and unlocks the door. During the air purge, such a leak meets the air.
- **A leak into a trap that's standing by isn't seen.** A held trap may be at line pressure before it's released, and so may one that a `:door_only` run has left.
- **What a lost sensor would have shown during a dropout isn't seen.** A refill or an open door is noticed only if it's still there when the sensor comes back. Until then, a door that's confirmed unlocked stays unlocked, and valves that are open stay open.
- **The first purge believes a switch that reads shut, though it isn't yet proved.** If the switch is stuck at "shut" with the door open, purge gas reaches the crew.
- **An abort may throw the bolt of an open door whose switch is dead,** or of one that the crew opens before its unlock is confirmed. If the bolt keeps the door from shutting, it has to be drawn by hand before the next run can purge.
- **The site answers for sensible limits, and for one run at a time on a trap.** A venting limit above line pressure lets the door unlock on a full trap, and a purge limit that high hides every refill. A large dropout limit leaves the trap unwatched for that many scans. With two runs at once, one can open the kicker while the other has the door unlocked.

The package believes what it's told. It can't detect a gauge that's stuck at a plausible pressure, two that both fail high, a false confirmation, or a switch that sticks at "shut" after reading open. It doesn't replace a trap's mechanical door interlock.
