# Reviews

The owner has since answered all sixteen questions below. The bug is fixed, and so are 9, 10, 13 and the third case of 1. The rest stand as built, and NOTES.md has the rules.

## 2027-01-07, at 045abef: no bug found

### What was tried
All of it went through programs that add the package, as a site would.
- **Every state against a model.** A separate model of the rules in README.md and NOTES.md was taken to each of its 54,162 states, for both traps, all three jobs and dropout limits of 0, 1 and 2. In each, 99 calls were tried: every confirmation, the bypass, an abort, and readings at the edges of the limits, missing, impossible and at the ends of the integer range. The package gave the same answer and step on all 5.4 million. The model was written after reading the code.
- **Before and after the dropout ticket.** With a limit of 0, 1.7 million of those sequences got the same answers as from the package at d47c7e0.
- **The README's example,** with a dropout limit of 2 and one scan lost at each moment of a run. It completes, except in question 4.
- **Getting around the compiler.** Dropping a run through a list, map, box, optional or generic function, copying it, editing its fields, and reaching a banned bypass through an alias or a function value are all refused. So is a misspelled ban. A negative dropout limit that's computed at run time panics, as the README says.

### For the owner to decide
None of these breaks README.md or NOTES.md, but each was seen and could hurt someone. The worst is first. The venting limit is 50, the tolerance 500, the purge limit 2,000 and the dropout limit 2. A *lost* scan has no pressures and a `faulty` switch.

1. **Should an aborted run be able to end with its door unlocked and pressure behind it?** The outcome doesn't say so, and there are three ways.
   - In `load`, the trap reads 5,000 with the door shut. The run commands the lock, and ends though the lock is never confirmed.
   - In `load`, the trap reads 50 with the door open. The run ends with no lock command, and gives none when the door then reads shut at 60,000.
   - A new run finds that door unlocked, waits in `vent` at 60,000, and is aborted as `timed_out`. It never commands the lock.
2. **Should the bypass outweigh a switch that reads open?** In `close_door`, the switch reads `faulty` and the crew uses the bypass. The switch then reads open on every scan. The run still commands the lock, purges and opens the equalizer. A dropout now widens the gap between the check by hand and the lock, since the bypass is accepted but the lock waits.
3. **Should anything be left unlocked or opening through a lost scan?** A door that's confirmed unlocked stays so, as NOTES.md asks. The equalizer and the mainline valve also go on opening. Only the kicker is stopped, though it's the equalizer that puts line pressure behind the door. One full scan in three keeps a run going for good.
4. **Are the two exceptions to the dropout ticket wanted?** One lost scan aborts with `gauge_fault` while the door is unlocking or the kicker is opening, though the ticket says that a dropout within the limit "no longer aborts the run". That's 2 of the 52 scans of a run whose parts move at once, and more with slow ones. The second can abort a run that stood by all night. NOTES.md asks this too.
5. **Should the kicker go on opening once the pressures part?** After its command, a trap at 0 against a line at 60,000 neither aborts the run nor shuts the kicker. SPEC.md's "opens only when" is held to at the command alone.
6. **Is a leak that the run doesn't see acceptable?** After the purge, a trap that reads 2,000 and then 49 is unlocked with no second purge. So is one whose `purged` was confirmed between two lost scans. A `door_only` run whose trap reads 60,000 in `stand_by` ends `completed`.
7. **Is the trust in the door switch acceptable?** The first purge starts on a switch that has only ever read shut. One open reading before the unlock is confirmed proves the door, even if the switch then reads `faulty`. And three lost scans while the door stands open command its bolt.
8. **Should an abort say that it left air in the trap?** A run that's stopped as `purge_air` begins ends as `aborted(operator_stop)`, like one whose door was never opened.
9. **Should importers be able to call `Reading.is_vented` and `is_equalized`?** Both are true when the gauges read -25,000, as with broken wires. A run checks for that first, but a site that lights a lamp by them wouldn't. The README doesn't mention them.

## 2027-01-07, at 229e96d: one bug, in the README's example

The review above checked the package's answers, call by call. This one looked at what happens to a trap that's driven by them, and at how a site builds with the package.

### The bug
**With a slow link, the README's example ends an aborted run before the trap is isolated, and the trap then fills.**
- **Input.** The example, unchanged. Its `Station` does what the comments ask, and every report is true. Commands arrive in order, 15 scans after they're sent, which is 1.5 seconds at ten scans a second. Parts then move at once. `is_in_position` says where the part is at rest now. The line is at 60,000. The stop button is pressed 3 scans after `open(equalizer)` is sent.
- **The right answer.** `launch` doesn't return until the equalizer is shut with no opening still to come. SPEC.md says that an abort "leaves the trap isolated", and so does rule 5 of NOTES.md.
- **What it did.** It sent `open(equalizer)` on scan 148 and `close(equalizer)` on 152, and returned `aborted(operator_stop)` on 159, with the trap at 0. The equalizer opened on 163 and shut on 167, which left the trap at 60,000. The door stayed locked, but the crew has been told that the run is over, with the trap reading vented.
- **How far it goes.** Of delays from 1 to 16 scans, the equalizer is hit from 8 on, and the purge valve from 9. With slow valves too, some runs ended while an inlet stood open. No claim is false, since they go by the confirmations. But the README's rule for confirming was followed.

### What else was tried
- **The example's loop on a simulated trap,** for 300,000 runs, five in a row on each trap, with both traps, all jobs and dropout limits of 0 to 3. Each part took 1 to 12 scans to travel, and could turn back midway. Stops and losses of signal came at random, and commands were prompt, late, or lost with the signal. The door was never open on pressure or product, and the line never met the vent or air. The fifth run had no mishap, and always completed.
- **The ban.** It holds for a `--dev` build, `stet run`, a second program in the project, a port's provider, a library released for C, Python or JavaScript, and a vendor's package that has been granted the bypass. It goes by name, so it misses a copy that's added as `other/pigtrap`. `nobody may use other opt-outs` catches that.
- **Other ways to make, change or lose a run.** A constant, a default, a trait, a method added by the site, `..run`, JSON, `Bytes`, overwriting, `Frozen`, a provider that holds it and `tasks.race` are all refused.
- **Limits from a site's JSON.** Bad ones are refused by name, and a missing dropout limit is 0.
- **Size.** With the largest dropout limit, a held run rode out 100 million lost scans in a second, and carried on.
- The demo runs, a site made from the example passes `stet release`, and its `stet prove deps` proves the package.

### For the owner to decide
These follow on from the nine above, with the same limits. Each was seen and could hurt someone, but none breaks README.md or NOTES.md. The worst is first.

10. **Should an abort's lost command ever be sent again?** An abort for a lost signal sends its first command on the very scan that was lost. In `kick`, with that `close(kicker)` lost too, the example shuts the other three inlets and then waits for good, with the kicker open. The README says to call `abort` when a wait lasts too long, but that does nothing to a run that's already aborted, and nor does the stop button.
11. **Should the mainline valve close while the pig may be in it, or still be driven at it?** `close(mainline)` comes two scans after `close(kicker)`, with neither confirmed, so a faster mainline valve shuts first. It does so for `pig_stuck` too, when nobody knows where the pig is.
12. **Should an abort for a leak leave the vent open?** In `purge_air`, the trap reads 30,000 on every scan. The run ends as `aborted(trap_refilled)`, with the vent open and the leak still flowing out of it. That counts as isolated.
13. **Should the README warn that a panic loses a run?** It says that a program that drops a run doesn't compile. But a site's own panic inside `tasks.isolated` lost one with the kicker open, and the program went on. Nothing shuts the valves until a new run is started.
14. **Should an abort throw the bolt of a door whose switch works, and reads open?** It does if the crew opens the door before the unlock is confirmed. The README gives that rule, but warns of a bolt that keeps the door from shutting only for a dead switch.
15. **Should a run complete with its door reading open?** Once `kick` has ended, a switch that reads open at 60,000 on every scan still gives `completed`.
16. **Is it enough to leave limits and second runs to the site?** With venting and purge limits of 70,000, the door is unlocked at 60,000. With two runs on one trap, one opens the kicker while the other has the door unlocked.
