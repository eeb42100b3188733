# Notes

README.md defines the terms that are used here.

## Open questions about the spec
None.

## Rules that always hold
Each holds for every job.
1. The door is never unlocked unless the trap is below the venting limit and the vent valve is open, nor once the trap has read above the purge limit since the purge valve was told to open. An unlock that's under way is taken back on the first scan that shows otherwise, or that has no trap pressure.
2. The kicker never opens unless the trap is within the equalizing tolerance of the line, and the door is proven shut or bypassed. Only the marked bypass stands in for the door switch, and a site that bans it can't build a program that calls it.
3. Nothing is let into a trap whose door is unlocked, and the line is never opened to the vent.
4. Every run begins at `isolate`, knowing no positions, and there's no public way to get one that's already under way. Every command is one that the current step allows, and purge is never skipped after a vent.
5. The trap is never opened to the line, and no run completes, unless the air purge has been confirmed since the door was unlocked, with the door locked and the purge and vent valves open.
6. A run's job never changes. A `door_only` run never opens the trap to the line, and a `hold_for_release` run doesn't before it's released.
7. A run can't be dropped, and is lost only if the site's program panics, is killed or loses power. It ends completed or in a named abort, and either way the trap is isolated. However often it's aborted, every inlet gets its command, and it ends once they're all confirmed shut.
8. An aborted run never ends without having commanded a free door locked, unless its switch reads open with no bypass.
9. A run never rides out more dropouts in a row than its dropout limit.

## Other rules
- A run that isn't aborted gives no lock command until `vent` has ended.
- If the trap isn't vented when a purge valve or the unlock is due, or isn't equalized when the mainline valve or the kicker is, the run waits for `vented` or `equalized`, unless the reading aborts it.
- The purge limit applies even on the scan that would have ended `purge_air`. That step doesn't wait for its gas to vent, so the vent may be shut on a trap that's at the purge limit.
- One open reading is enough for the door's proof, even before the unlock is confirmed, on a dropout, or from a switch that has read `faulty` or was bypassed before the purge. The door can move before that confirmation arrives, and the reading shows just as well that the switch isn't stuck.
- Runs share nothing, so the first purge believes a switch even if the last run was aborted for it.
- A release is accepted from when the vent is confirmed shut, and only an abort takes it back.
- `confirm`, `abort` and the bypass work during a dropout as at any other time, and neither a confirmation nor the bypass starts the count again.
- A command that's confirmed before its turn to be repeated isn't repeated.
- An abort after the job's work is done, but before `shut_in` has ended, still ends the run as aborted.
- A run moves only its trap's own valves. Sending the line's flow through the trap is left to the control system.
