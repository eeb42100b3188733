// Whatever calls are made on a run, it does no harm.

part of proved

pub type Call = advance(Reading) | confirm(Event) | abort(AbortReason) | bypass

// Makes any calls on a new run. Returns it, and whether a watcher ever saw it do harm.
pub fn does_harm(trap: Trap, limits: Limits, job: Job, calls: [Call]) -> (Run, Bool) {
  claim not result.1

  var run = Run.start(trap, limits, job), watcher = Watcher {}
  for call in calls {
    // Each call starts from a trap that the run and the watcher agree on, and leaves one.
    invariant run.limits == limits and run.job == job and agrees(watcher, run)

    // That trap is safe, both in itself and for this job.
    invariant watcher.is_safe() and watcher.is_safe_for(job)

    if not is_harmless(edit run, edit watcher, call) { return (run, true) }
  }

  (run, false)
}

fn is_harmless(edit run: Run, edit watcher: Watcher, call: Call) -> Bool {
  proved require agrees(watcher, run) and watcher.is_safe() and watcher.is_safe_for(run.job)
  claim result and agrees(watcher, run) and run.limits == old run.limits and run.job == old run.job

  match call {
    :advance(reading) => if not is_scan_harmless(edit run, edit watcher, reading) { return false }
    :confirm(event) => {
      run.confirm(event) catch _ { return true }
      if event is :moved(command) and not watcher.see_confirmation(command) { return false }
      watcher.see_event(event)
    }
    :abort(reason) => run.abort(reason)
    :bypass => {
      run.bypass_door_proof() catch _ { return true }
      watcher.is_checked_by_hand = true
    }
  }

  if run.step is :ended(:completed) and not watcher.is_standing_by() { return false }
  watcher.is_safe()
    and watcher.is_safe_for(run.job)
    and (watcher.is_at_rest() or not run.has_ended())
}

fn is_scan_harmless(edit run: Run, edit watcher: Watcher, reading: Reading) -> Bool {
  had_ended = run.has_ended()
  watcher.see_reading(reading, run.limits)
  action = run.advance(reading)
  if not is_permitted(watcher, action, reading, run.limits) { return false }

  if action is :move(command) { watcher.see_command(command) }
  if not watcher.lets_stand(reading, run.limits) { return false }

  // A run answers for the door up to the scan that ends it, and can give no command after that.
  if had_ended { return true }
  answers_danger_at_door(watcher, action, reading, run.limits)
    and secures_door_if_aborted(watcher, run.step, reading)
}

fn is_permitted(watcher: Watcher, action: Action, reading: Reading, limits: Limits) -> Bool {
  match action {
    :move(command) => watcher.permits(command, reading, limits)
    :wait(condition) => watcher.permits_wait(condition, reading, limits)
    :step_done => true
  }
}

// A danger at the door is answered on the scan that shows it. But a door that's already unlocked
// stays so while the run waits for the trap's gauge, and `rides_out_too_many` bounds that.
fn answers_danger_at_door(
  watcher: Watcher,
  action: Action,
  reading: Reading,
  limits: Limits,
) -> Bool {
  awaits_trap_gauge = action is :wait(:gauges) and reading.trap is none
  awaits_trap_gauge or not watcher.is_door_a_danger(reading, limits)
}

// No scan of an abort leaves the door free, so the last one doesn't.
fn secures_door_if_aborted(watcher: Watcher, step: Step, reading: Reading) -> Bool {
  is_aborted = step is :shut_in(:aborted(_)) | :ended(:aborted(_))
  not is_aborted or not watcher.is_door_left_free(reading)
}

// Whatever a run believes of its trap, the watcher has seen too.
spec fn agrees(watcher: Watcher, run: Run) -> Bool {
  at = run.positions
  is_seen(watcher.valve(:kicker), at.kicker, :open(:kicker), :close(:kicker))
    and is_seen(watcher.valve(:equalizer), at.equalizer, :open(:equalizer), :close(:equalizer))
    and is_seen(watcher.valve(:mainline), at.mainline, :open(:mainline), :close(:mainline))
    and is_seen(watcher.valve(:purge), at.purge, :open(:purge), :close(:purge))
    and is_seen(watcher.valve(:vent), at.vent, :open(:vent), :close(:vent))
    and is_seen(watcher.lock, at.lock, :unlock_door, :lock_door)
    and (at.lock is not :unknown or watcher.lock == Part {})
    and watcher.is_checked_by_hand == run.is_bypassed
    and (watcher.has_switch_read_open or not run.has_seen_door_open)
    and (not run.has_ended() or at.lock is not :opening)
    and (not watcher.has_purge_begun or has_begun_purge(run))
    and (not watcher.has_refilled or is_done_with_door(run))
    and (not watcher.may_hold_air or not has_purged_air(run))
    and (watcher.is_released or not has_been_released(run))
}

spec fn has_begun_purge(run: Run) -> Bool {
  match run.step {
    :isolate | :vent => false
    :purge => run.is_signed_off or run.positions.purge is :opening | :open
    else => true
  }
}

spec fn is_done_with_door(run: Run) -> Bool {
  run.step is :purge_air | :stand_by | :equalize | :kick | :shut_in(_) | :ended(_)
}

spec fn has_purged_air(run: Run) -> Bool {
  (run.step is :purge_air and run.is_signed_off)
    or run.step is :stand_by | :equalize | :kick | :shut_in(:completed) | :ended(:completed)
}

spec fn has_been_released(run: Run) -> Bool {
  run.job is :hold_for_release
    and ((run.step is :stand_by and run.is_signed_off) or run.step is :equalize | :kick)
}

spec fn is_seen(part: Part, position: Position, to_open: Command, to_shut: Command) -> Bool {
  match position {
    :unknown => part.awaited != to_open or part.state is :ajar
    :opening => part == Part { state: :ajar, awaited: to_open }
    :open => part == Part { state: :open }
    :closing => part.awaited == to_shut and part.state is not :open
    :shut => part == Part { state: :shut }
  }
}

// Makes any calls on a new run. Returns it, and whether it ever unlocked the door, opened the trap
// to the line or completed with no purge since the vent was opened.
pub fn skips_purge(trap: Trap, limits: Limits, job: Job, calls: [Call]) -> (Run, Bool) {
  claim not result.1

  var run = Run.start(trap, limits, job), is_purged = false
  for call in calls {
    invariant is_purged or match run.step {
      :isolate | :vent | :shut_in(:aborted(_)) | :ended(:aborted(_)) => true
      :purge => not run.is_signed_off
      else => false
    }

    match call {
      :advance(reading) => match run.advance(reading) {
        :move(:open(:vent)) => is_purged = false
        :move(:unlock_door | :open(:kicker | :mainline | :equalizer)) if not is_purged => {
          return (run, true)
        }
        else => if run.step is :ended(:completed) and not is_purged { return (run, true) }
      }
      :confirm(event) => {
        is_gas_flowing = run.positions.purge is :open and run.positions.vent is :open
        run.confirm(event) catch _ { continue }
        if event is :purged and is_gas_flowing { is_purged = true }
      }
      :abort(reason) => run.abort(reason)
      :bypass => run.bypass_door_proof() catch _ {}
    }
  }

  (run, false)
}

// Makes any calls on a new run. Returns it, and whether it ever waited for its gauges, or got
// through a scan that lacked a pressure without aborting, more times in a row than the site allows.
pub fn rides_out_too_many(trap: Trap, limits: Limits, job: Job, calls: [Call]) -> (Run, Bool) {
  claim not result.1

  var run = Run.start(trap, limits, job), ridden_out = 0
  for call in calls {
    // The run has forgotten none of them, unless it's past having any more.
    invariant run.limits == limits
      and (ridden_out == 0 or run.step is not :isolate)
      and (ridden_out == run.dropouts or run.step is :shut_in(_) | :ended(_))

    match call {
      :advance(reading) => {
        was_isolating = run.step is :isolate | :shut_in(_) | :ended(_)
        action = run.advance(reading)
        has_got_through = not was_isolating and run.step is not :shut_in(:aborted(_))
        is_full = reading.trap is not none and reading.line is not none
        if action is :wait(:gauges) or (has_got_through and not is_full) {
          if ridden_out >= limits.dropout_limit { return (run, true) }
          ridden_out += 1
        } else if is_full {
          ridden_out = 0
        }
      }
      :confirm(event) => run.confirm(event) catch _ {}
      :abort(reason) => run.abort(reason)
      :bypass => run.bypass_door_proof() catch _ {}
    }
  }

  (run, false)
}
