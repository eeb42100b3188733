# Notes

## Open questions about the spec
None.

## Rules that always hold
Each holds for every job.
1. The door is never unlocked unless the trap is below the venting limit and the vent valve is open. An unlock that's under way is taken back on the first scan that shows otherwise, or that has no trap pressure.
2. The kicker never opens unless the trap is within the equalizing tolerance of the line, and the door is proven shut or the bypass was used.
3. Nothing is let into a trap whose door is unlocked, and the line is never opened to the vent.
4. Every command is one that the current step allows, and purge is never skipped after a vent.
5. A run can't be dropped. It ends completed or in a named abort, and either way the trap is isolated. Only a panic in the site's program, or that program's being killed or losing power, loses a run. That leaves the valves as they were, and README.md says what the site should do then.
6. Only the marked bypass stands in for the door switch, and a site that bans it can't build a program that calls it.
7. The door is never unlocked once the trap has read above the purge limit since the purge valve was told to open.
8. An aborted run never ends without having commanded a free door locked, unless its switch reads open with no bypass.
9. Every run begins at `isolate`, knowing no positions. There's no public way to get one that's already under way.
10. The trap is never opened to the line, and no run completes, unless the air purge has been confirmed since the door was unlocked, with the door locked and the purge and vent valves open.
11. A run's job never changes. A `door_only` run never opens the trap to the line, and a `hold_for_release` run doesn't before it's released.
12. A run never rides out more dropouts in a row than its dropout limit. A *dropout* is a scan that lacks a pressure, from `vent` until `shut_in` begins.
13. With a dropout limit of 0, or none given, every answer is what it would be if there were no such limit: the first dropout aborts the run with `gauge_fault`.
14. However often a run is aborted, every inlet gets its command, and the run ends once they're all confirmed shut.

## Other rules
- A pressure of -1100 millibars or less is a gauge fault, since no vacuum is that deep. That aborts the run at once, on either gauge, even if the other pressure is missing.
- A reading isn't vented if the trap's pressure is impossible or missing, whatever the line's is. It isn't equalized if either is.
- If one reading shows several dangers, the abort names a gauge fault first, then pressure at the door or a refilled trap, and then a door that isn't shut. A dropout within the limit isn't a gauge fault, so the sensors that still work name the reason.
- On a dropout that it rides out, a run gives no command, stays in its step and waits for `gauges`, even if the step needs neither pressure. Only a scan with both pressures starts the count again, and a confirmation or the bypass doesn't.
- Two kinds of dropout abort with `gauge_fault` whatever the limit, since waiting wouldn't stop a part that's moving: no trap pressure while an unlock is under way, and a `faulty` switch, with no bypass, while the kicker is opening. The other inlets go on opening through a dropout.
- A door that's already confirmed unlocked stays so through a dropout that's ridden out, since rule 1 is about the act of unlocking. The crew can then open it with no reading of the trap, for up to the limit's scans.
- A `faulty` switch is ridden out only on a dropout. With both pressures there, it's a door that isn't shut.
- A trap at exactly the venting limit isn't vented, one at exactly the purge limit hasn't refilled, and one that's exactly the tolerance from the line is equalized.
- A run that isn't aborted gives no lock command until `vent` has ended. From then until the door is first confirmed locked, a trap at or above the venting limit aborts the run, whatever the switch reads.
- In either purge, the valve opens only while the trap is below the venting limit. Until then the run waits for `vented`.
- The purge limit applies again from when the door is confirmed locked in `close_door` until `purge_air` has ended, even on the scan that would have ended it. In `stand_by`, no trap pressure is too high.
- A leak that stays within the purge limit, or comes in `stand_by`, doesn't abort the run or call for another purge.
- `purge_air` doesn't wait for its gas to vent, so the vent may be shut on a trap that's at the purge limit.
- Each purge has its own event, `purged` or `air_purged`, and refuses the other's.
- `released` is accepted once, in a `hold_for_release` run's `stand_by`, from when the vent is confirmed shut. Only an abort takes it back.
- The first purge believes a switch that reads shut, even if the last run was aborted for that switch, since runs share nothing.
- The door is proven shut once its switch has read open since the unlock, and then reads shut. One such reading is enough, even from a switch that has read `faulty` or was bypassed before the purge.
- The purge, equalizing and mainline valves wait for the door as the kicker does, and the bypass covers them too.
- The kicker opens only once the mainline valve is confirmed open. The pressures are compared only when it's commanded, so it goes on opening if they drift apart, or go missing within the dropout limit.
- A move is confirmed only once its command has reached the part, and the part has since been seen at rest in position. So README.md's example returns only when every inlet is shut with no opening still to come, however late its link delivers commands, as long as they keep their order.
- The control system confirms each move, the end of each purge, a release, and that the pig has been loaded, unloaded, launched or received.
- An event that the run isn't waiting for is refused with `NotAwaited`, and isn't remembered. So a pig signaller's pulse has to be held until the run asks for it.
- The bypass is refused with `NotAtDoor` unless the step is `purge` or `close_door` and the lock hasn't been commanded yet. A switch that fails after that aborts the run, unless it's on a dropout that's ridden out. A bypass used in `close_door` lasts for the rest of the run, however long it stands by, and outweighs even a switch that reads open.
- An abort commands all four inlets shut again, all before it waits for any. It gives one command a scan, in a fixed order, whichever are open: kicker, equalizer, mainline, purge. So the mainline valve is told to close without waiting for the kicker, even for `pig_stuck`. While an inlet isn't confirmed shut, the run doesn't end.
- An abort opens nothing and leaves the vent as it is, so it may leave the trap under pressure, or a leak flowing out of the vent. The outcome doesn't say so, nor whether air was left in the trap.
- An abort, in any step, locks any door that isn't locked or being locked, even one that the run found unlocked. It holds back only on a scan where the switch reads open, with no bypass in force and no unlock under way, so it may throw the bolt of an open door. That command comes before the inlets', and the run doesn't wait for it. The outcome doesn't say whether the door was confirmed locked, so a site reads `positions.lock` before it finishes the run.
- If an aborted run's latest scan waited for an inlet, a second abort has it repeat its unconfirmed commands to lock the door and close the inlets, as README.md says. At any other time it changes nothing, and the first reason always stands. A lock's repeat that's still held back when the last inlet is confirmed doesn't keep the run from ending.
- README.md's example aborts with `timed_out` whenever it has waited 600 scans for a move, so it gets past a lost command with nobody pressing stop. It puts no limit on its other waits.
- An abort after the job's work is done, but before `shut_in` has ended, still ends the run as aborted.
- A switch that reads open counts toward the door's proof from the scan after the unlock is commanded, even if the unlock isn't confirmed yet. The door can move before that confirmation arrives, and the reading shows just as well that the switch isn't stuck.
- No reading aborts a run that's isolating its trap, so a door switch that fails after the pig has passed doesn't keep the run from completing.
- A run moves only its trap's own valves. Sending the line's flow through the trap is left to the control system.
- The limits and the gauges have no upper bound, and nothing keeps a trap to one run at a time. The site answers for both.
