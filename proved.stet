// Laws about many calls on one run. This file is only here for its proofs, and can't be imported.

import ./pigtrap { AbortReason, Event, Limits, Reading, Run, Trap }

pub type Call = advance(Reading) | confirm(Event) | abort(AbortReason) | bypass

// Makes any calls on a new run. Returns it, and whether it ever unlocked the door, opened the trap
// to the line or completed with no purge since the vent was opened.
pub fn skips_purge(trap: Trap, limits: Limits, calls: [Call]) -> (Run, Bool) {
  claim not result.1

  var run = Run.start(trap, limits), is_purged = false
  for call in calls {
    invariant is_purged or match run.step {
      :isolate | :vent | :shut_in(:aborted(_)) | :ended(:aborted(_)) => true
      :purge => not run.is_signed_off
      else => false
    }

    match call {
      :advance(reading) => match run.advance(reading) {
        :move(:open(:vent)) => is_purged = false
        :move(:unlock_door | :open(:kicker | :mainline | :equalizer)) if not is_purged => {
          return (run, true)
        }
        else => if run.step is :ended(:completed) and not is_purged { return (run, true) }
      }
      :confirm(event) => {
        is_gas_flowing = run.positions.purge is :open and run.positions.vent is :open
        run.confirm(event) catch _ { continue }
        if event is :purged and is_gas_flowing { is_purged = true }
      }
      :abort(reason) => run.abort(reason)
      :bypass => run.bypass_door_proof() catch _ {}
    }
  }

  (run, false)
}

// Wherever a run is and whatever its sensors read, an abort ends it with the trap isolated, as long
// as the valves move. That takes a call for each of four inlets, one for the lock and one to end.
pub fn abort_and_obey(edit run: Run, reason: AbortReason, readings: [Reading; 6]) {
  claim run.has_ended() and run.positions.is_isolated()
  claim if old run.step is not :shut_in(:aborted(_)) | :ended(_) {
    run.step == :ended(:aborted(reason))
  }

  run.abort(reason)
  spec aborted = run.step
  for done, reading in readings {
    invariant run.has_ended() or calls_to_end(run) <= 6 - done
    invariant run.step == aborted or run.step == aborted.next(run.trap)

    if run.advance(reading) is :move(command) | :wait(:confirmation(:moved(command))) {
      run.confirm(:moved(command)) catch _ {}
    }
  }
}

spec fn calls_to_end(run: Run) -> Int {
  at = run.positions
  open_inlets = [at.kicker, at.equalizer, at.mainline, at.purge].count(inlet => inlet is not :shut)
  open_inlets + (if at.lock is :opening | :open { 1 } else { 0 }) + 1
}
