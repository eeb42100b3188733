# Reviews

## 2027-01-07, at 045abef: no bug found

### What was tried
All of it went through programs that add the package, as a site would.
- **Every state against a model.** A separate model of the rules in README.md and NOTES.md was taken to each of its 54,162 states, for both traps, all three jobs and dropout limits of 0, 1 and 2. In each, 99 calls were tried: every confirmation, the bypass, an abort, and readings at the edges of the limits, missing, impossible and at the ends of the integer range. The package gave the same answer and step on all 5.4 million. The model was written after reading the code.
- **Before and after the dropout ticket.** With a limit of 0, 1.7 million of those sequences got the same answers as from the package at d47c7e0.
- **The README's example,** with a dropout limit of 2 and one scan lost at each moment of a run. It completes, except in question 4.
- **Getting around the compiler.** Dropping a run through a list, map, box, optional or generic function, copying it, editing its fields, and reaching a banned bypass through an alias or a function value are all refused. So is a misspelled ban. A negative dropout limit that's computed at run time panics, as the README says.

### For the owner to decide
None of these breaks README.md or NOTES.md, but each was seen and could hurt someone. The worst is first. The venting limit is 50, the tolerance 500, the purge limit 2,000 and the dropout limit 2. A *lost* scan has no pressures and a `faulty` switch.

1. **Should an aborted run be able to end with its door unlocked and pressure behind it?** The outcome doesn't say so, and there are three ways.
   - In `load`, the trap reads 5,000 with the door shut. The run commands the lock, and ends though the lock is never confirmed.
   - In `load`, the trap reads 50 with the door open. The run ends with no lock command, and gives none when the door then reads shut at 60,000.
   - A new run finds that door unlocked, waits in `vent` at 60,000, and is aborted as `timed_out`. It never commands the lock.
2. **Should the bypass outweigh a switch that reads open?** In `close_door`, the switch reads `faulty` and the crew uses the bypass. The switch then reads open on every scan. The run still commands the lock, purges and opens the equalizer. A dropout now widens the gap between the check by hand and the lock, since the bypass is accepted but the lock waits.
3. **Should anything be left unlocked or opening through a lost scan?** A door that's confirmed unlocked stays so, as NOTES.md asks. The equalizer and the mainline valve also go on opening. Only the kicker is stopped, though it's the equalizer that puts line pressure behind the door. One full scan in three keeps a run going for good.
4. **Are the two exceptions to the dropout ticket wanted?** One lost scan aborts with `gauge_fault` while the door is unlocking or the kicker is opening, though the ticket says that a dropout within the limit "no longer aborts the run". That's 2 of the 52 scans of a run whose parts move at once, and more with slow ones. The second can abort a run that stood by all night. NOTES.md asks this too.
5. **Should the kicker go on opening once the pressures part?** After its command, a trap at 0 against a line at 60,000 neither aborts the run nor shuts the kicker. SPEC.md's "opens only when" is held to at the command alone.
6. **Is a leak that the run doesn't see acceptable?** After the purge, a trap that reads 2,000 and then 49 is unlocked with no second purge. So is one whose `purged` was confirmed between two lost scans. A `door_only` run whose trap reads 60,000 in `stand_by` ends `completed`.
7. **Is the trust in the door switch acceptable?** The first purge starts on a switch that has only ever read shut. One open reading before the unlock is confirmed proves the door, even if the switch then reads `faulty`. And three lost scans while the door stands open command its bolt.
8. **Should an abort say that it left air in the trap?** A run that's stopped as `purge_air` begins ends as `aborted(operator_stop)`, like one whose door was never opened.
9. **Should importers be able to call `Reading.is_vented` and `is_equalized`?** Both are true when the gauges read -25,000, as with broken wires. A run checks for that first, but a site that lights a lamp by them wouldn't. The README doesn't mention them.
