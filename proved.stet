// Laws about many calls on one run. This file is only here for its proofs, and can't be imported.

import ./pigtrap { AbortReason, Command, Event, Limits, Position, Reading, Run, Trap }
import ./watcher { Part, Watcher }

pub type Call = advance(Reading) | confirm(Event) | abort(AbortReason) | bypass

// Makes any calls on a new run. Returns it, and whether a watcher ever saw it do harm.
pub fn does_harm(trap: Trap, limits: Limits, calls: [Call]) -> (Run, Bool) {
  claim not result.1

  var run = Run.start(trap, limits), watcher = Watcher {}
  for call in calls {
    invariant run.limits == limits and agrees(watcher, run) and watcher.is_safe()

    if not is_harmless(edit run, edit watcher, call) { return (run, true) }
  }

  (run, false)
}

fn is_harmless(edit run: Run, edit watcher: Watcher, call: Call) -> Bool {
  proved require agrees(watcher, run) and watcher.is_safe()
  claim result and agrees(watcher, run) and run.limits == old run.limits

  match call {
    :advance(reading) => {
      watcher.see_reading(reading)
      if run.advance(reading) is :move(command) {
        if not watcher.permits(command, reading, run.limits) { return false }
        watcher.see_command(command)
      }
    }
    :confirm(event) => {
      run.confirm(event) catch _ { return true }
      if event is :moved(command) and not watcher.see_confirmation(command) { return false }
    }
    :abort(reason) => run.abort(reason)
    :bypass => {
      run.bypass_door_proof() catch _ { return true }
      watcher.is_checked_by_hand = true
    }
  }

  watcher.is_safe() and (watcher.is_at_rest() or not run.has_ended())
}

// Whatever a run believes of its trap, the watcher has seen too.
spec fn agrees(watcher: Watcher, run: Run) -> Bool {
  at = run.positions
  is_seen(watcher.valve(:kicker), at.kicker, :open(:kicker), :close(:kicker))
    and is_seen(watcher.valve(:equalizer), at.equalizer, :open(:equalizer), :close(:equalizer))
    and is_seen(watcher.valve(:mainline), at.mainline, :open(:mainline), :close(:mainline))
    and is_seen(watcher.valve(:purge), at.purge, :open(:purge), :close(:purge))
    and is_seen(watcher.valve(:vent), at.vent, :open(:vent), :close(:vent))
    and is_seen(watcher.lock, at.lock, :unlock_door, :lock_door)
    and (at.lock is not :unknown or watcher.lock == Part {})
    and (watcher.is_checked_by_hand or not run.is_bypassed)
    and (watcher.has_switch_read_open or not run.has_seen_door_open)
    and (not run.has_ended() or at.lock is not :opening)
}

spec fn is_seen(part: Part, position: Position, to_open: Command, to_shut: Command) -> Bool {
  match position {
    :unknown => true
    :opening => part == Part { state: :ajar, awaited: to_open }
    :open => part == Part { state: :open }
    :closing => part.awaited == to_shut and part.state is not :open
    :shut => part == Part { state: :shut }
  }
}

// Makes any calls on a new run. Returns it, and whether it ever unlocked the door, opened the trap
// to the line or completed with no purge since the vent was opened.
pub fn skips_purge(trap: Trap, limits: Limits, calls: [Call]) -> (Run, Bool) {
  claim not result.1

  var run = Run.start(trap, limits), is_purged = false
  for call in calls {
    invariant is_purged or match run.step {
      :isolate | :vent | :shut_in(:aborted(_)) | :ended(:aborted(_)) => true
      :purge => not run.is_signed_off
      else => false
    }

    match call {
      :advance(reading) => match run.advance(reading) {
        :move(:open(:vent)) => is_purged = false
        :move(:unlock_door | :open(:kicker | :mainline | :equalizer)) if not is_purged => {
          return (run, true)
        }
        else => if run.step is :ended(:completed) and not is_purged { return (run, true) }
      }
      :confirm(event) => {
        is_gas_flowing = run.positions.purge is :open and run.positions.vent is :open
        run.confirm(event) catch _ { continue }
        if event is :purged and is_gas_flowing { is_purged = true }
      }
      :abort(reason) => run.abort(reason)
      :bypass => run.bypass_door_proof() catch _ {}
    }
  }

  (run, false)
}

// Wherever a run is and whatever its sensors read, an abort ends it with the trap isolated, as long
// as the valves move. That takes a call for each of four inlets, one for the lock and one to end.
pub fn abort_and_obey(edit run: Run, reason: AbortReason, readings: [Reading; 6]) {
  claim run.has_ended() and run.positions.is_isolated()
  claim if old run.step is not :shut_in(:aborted(_)) | :ended(_) {
    run.step == :ended(:aborted(reason))
  }

  run.abort(reason)
  spec aborted = run.step
  for done, reading in readings {
    invariant run.has_ended() or calls_to_end(run) <= 6 - done
    invariant run.step == aborted or run.step == aborted.next(run.trap)

    if run.advance(reading) is :move(command) | :wait(:confirmation(:moved(command))) {
      run.confirm(:moved(command)) catch _ {}
    }
  }
}

spec fn calls_to_end(run: Run) -> Int {
  at = run.positions
  open_inlets = [at.kicker, at.equalizer, at.mainline, at.purge].count(inlet => inlet is not :shut)
  open_inlets + (if at.lock is :opening | :open { 1 } else { 0 }) + 1
}
