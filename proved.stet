// Laws about many calls on one run. They're only here to be proved, and importers can't call them.

import ./pigtrap {
  AbortReason, Command, Event, Job, Limits, Millibars, Position, Positions, Reading, Run, Step,
  Trap,
}
import ./watcher { Part, Watcher }

pub type Call = advance(Reading) | confirm(Event) | abort(AbortReason) | bypass

// Makes any calls on a new run. Returns it, and whether a watcher ever saw it do harm.
pub fn does_harm(trap: Trap, limits: Limits, job: Job, calls: [Call]) -> (Run, Bool) {
  claim not result.1

  var run = Run.start(trap, limits, job), watcher = Watcher {}
  for call in calls {
    // Each call starts from a trap that the run and the watcher agree on, and leaves one.
    invariant run.limits == limits and run.job == job and agrees(watcher, run)

    // That trap is safe, both in itself and for this job.
    invariant watcher.is_safe() and watcher.is_safe_for(job)

    if not is_harmless(edit run, edit watcher, call) { return (run, true) }
  }

  (run, false)
}

fn is_harmless(edit run: Run, edit watcher: Watcher, call: Call) -> Bool {
  proved require agrees(watcher, run) and watcher.is_safe() and watcher.is_safe_for(run.job)
  claim result and agrees(watcher, run) and run.limits == old run.limits and run.job == old run.job

  match call {
    :advance(reading) => {
      had_ended = run.has_ended()
      watcher.see_reading(reading, run.limits)
      action = run.advance(reading)
      match action {
        :move(command) => {
          if not watcher.permits(command, reading, run.limits) { return false }
          watcher.see_command(command)
        }
        :wait(condition) => if not watcher.permits_wait(condition, reading, run.limits) {
          return false
        }
        :step_done => {}
      }

      // A danger at the door is answered on the scan that shows it. A door that's already unlocked
      // stays so while the run waits for the trap's gauge, and `rides_out_too_many` bounds that.
      if not watcher.lets_stand(reading, run.limits) { return false }
      awaits_trap_gauge = action is :wait(:gauges) and reading.trap is none
      if not had_ended and not awaits_trap_gauge and watcher.is_door_a_danger(reading, run.limits) {
        return false
      }

      // No scan of an abort leaves the door free, so the last one doesn't.
      is_aborted = not had_ended and run.step is :shut_in(:aborted(_)) | :ended(:aborted(_))
      if is_aborted and watcher.is_door_left_free(reading) { return false }
    }
    :confirm(event) => {
      run.confirm(event) catch _ { return true }
      if event is :moved(command) and not watcher.see_confirmation(command) { return false }
      watcher.see_event(event)
    }
    :abort(reason) => run.abort(reason)
    :bypass => {
      run.bypass_door_proof() catch _ { return true }
      watcher.is_checked_by_hand = true
    }
  }

  if run.step is :ended(:completed) and not watcher.is_standing_by() { return false }
  watcher.is_safe()
    and watcher.is_safe_for(run.job)
    and (watcher.is_at_rest() or not run.has_ended())
}

// Whatever a run believes of its trap, the watcher has seen too.
spec fn agrees(watcher: Watcher, run: Run) -> Bool {
  at = run.positions
  is_seen(watcher.valve(:kicker), at.kicker, :open(:kicker), :close(:kicker))
    and is_seen(watcher.valve(:equalizer), at.equalizer, :open(:equalizer), :close(:equalizer))
    and is_seen(watcher.valve(:mainline), at.mainline, :open(:mainline), :close(:mainline))
    and is_seen(watcher.valve(:purge), at.purge, :open(:purge), :close(:purge))
    and is_seen(watcher.valve(:vent), at.vent, :open(:vent), :close(:vent))
    and is_seen(watcher.lock, at.lock, :unlock_door, :lock_door)
    and (at.lock is not :unknown or watcher.lock == Part {})
    and watcher.is_checked_by_hand == run.is_bypassed
    and (watcher.has_switch_read_open or not run.has_seen_door_open)
    and (not run.has_ended() or at.lock is not :opening)
    and (not watcher.has_purge_begun or has_begun_purge(run))
    and (not watcher.has_refilled or is_done_with_door(run))
    and (not watcher.may_hold_air or not has_purged_air(run))
    and (watcher.is_released or not has_been_released(run))
}

spec fn has_begun_purge(run: Run) -> Bool {
  match run.step {
    :isolate | :vent => false
    :purge => run.is_signed_off or run.positions.purge is :opening | :open
    else => true
  }
}

spec fn is_done_with_door(run: Run) -> Bool {
  run.step is :purge_air | :stand_by | :equalize | :kick | :shut_in(_) | :ended(_)
}

spec fn has_purged_air(run: Run) -> Bool {
  (run.step is :purge_air and run.is_signed_off)
    or run.step is :stand_by | :equalize | :kick | :shut_in(:completed) | :ended(:completed)
}

spec fn has_been_released(run: Run) -> Bool {
  run.job is :hold_for_release
    and ((run.step is :stand_by and run.is_signed_off) or run.step is :equalize | :kick)
}

spec fn is_seen(part: Part, position: Position, to_open: Command, to_shut: Command) -> Bool {
  match position {
    :unknown => part.awaited != to_open or part.state is :ajar
    :opening => part == Part { state: :ajar, awaited: to_open }
    :open => part == Part { state: :open }
    :closing => part.awaited == to_shut and part.state is not :open
    :shut => part == Part { state: :shut }
  }
}

// Makes any calls on a new run. Returns it, and whether it ever unlocked the door, opened the trap
// to the line or completed with no purge since the vent was opened.
pub fn skips_purge(trap: Trap, limits: Limits, job: Job, calls: [Call]) -> (Run, Bool) {
  claim not result.1

  var run = Run.start(trap, limits, job), is_purged = false
  for call in calls {
    invariant is_purged or match run.step {
      :isolate | :vent | :shut_in(:aborted(_)) | :ended(:aborted(_)) => true
      :purge => not run.is_signed_off
      else => false
    }

    match call {
      :advance(reading) => match run.advance(reading) {
        :move(:open(:vent)) => is_purged = false
        :move(:unlock_door | :open(:kicker | :mainline | :equalizer)) if not is_purged => {
          return (run, true)
        }
        else => if run.step is :ended(:completed) and not is_purged { return (run, true) }
      }
      :confirm(event) => {
        is_gas_flowing = run.positions.purge is :open and run.positions.vent is :open
        run.confirm(event) catch _ { continue }
        if event is :purged and is_gas_flowing { is_purged = true }
      }
      :abort(reason) => run.abort(reason)
      :bypass => run.bypass_door_proof() catch _ {}
    }
  }

  (run, false)
}

// Makes any calls on a new run. Returns it, and whether it ever waited for its gauges, or got
// through a scan that lacked a pressure without aborting, more times in a row than the site allows.
pub fn rides_out_too_many(trap: Trap, limits: Limits, job: Job, calls: [Call]) -> (Run, Bool) {
  claim not result.1

  var run = Run.start(trap, limits, job), ridden_out = 0
  for call in calls {
    // The run has forgotten none of them, unless it's past having any more.
    invariant run.limits == limits
      and (ridden_out == 0 or run.step is not :isolate)
      and (ridden_out == run.dropouts or run.step is :shut_in(_) | :ended(_))

    match call {
      :advance(reading) => {
        was_isolating = run.step is :isolate | :shut_in(_) | :ended(_)
        action = run.advance(reading)
        has_got_through = not was_isolating and run.step is not :shut_in(:aborted(_))
        is_full = reading.trap is not none and reading.line is not none
        if action is :wait(:gauges) or (has_got_through and not is_full) {
          if ridden_out >= limits.dropout_limit { return (run, true) }
          ridden_out += 1
        } else if is_full {
          ridden_out = 0
        }
      }
      :confirm(event) => run.confirm(event) catch _ {}
      :abort(reason) => run.abort(reason)
      :bypass => run.bypass_door_proof() catch _ {}
    }
  }

  (run, false)
}

// Wherever a run is and whatever its sensors read, an abort ends it with the trap isolated, as long
// as the valves move. That takes a call for each of four inlets, one for the lock and one to end.
pub fn abort_and_obey(edit run: Run, reason: AbortReason, readings: [Reading; 6]) {
  claim run.has_ended() and run.positions.is_isolated()
  claim if old run.step is not :shut_in(:aborted(_)) | :ended(_) {
    run.step == :ended(:aborted(reason))
  }

  run.abort(reason)
  spec aborted = run.step
  for done, reading in readings {
    invariant run.has_ended() or calls_to_end(run) <= 6 - done
    invariant run.step == aborted or run.step == aborted.next(run.trap, run.job)

    if run.advance(reading) is :move(command) | :wait(:confirmation(:moved(command))) {
      run.confirm(:moved(command)) catch _ {}
    }
  }
}

spec fn calls_to_end(run: Run) -> Int {
  at = run.positions
  open_inlets = [at.kicker, at.equalizer, at.mainline, at.purge].count(inlet => inlet is not :shut)
  is_lock_told = at.lock is :shut or (at.lock is :closing and run.overdue.lock is not :closing)
  open_inlets + (if is_lock_told { 0 } else { 1 }) + 1
}

// Whichever of its commands have been lost, a run that's aborted whenever it waits ends with the
// trap isolated, as long as the inlets obey from here on. So only a new command is confirmed, and
// never the lock's. Each scan also says whether the run is aborted once more just before it.
pub fn abort_past_losses(edit run: Run, reason: AbortReason, scans: [(Reading, Bool); 8]) {
  claim run.has_ended() and run.positions.is_isolated()

  run.abort(reason)
  for done, (reading, is_aborted_again) in scans {
    invariant run.step is :shut_in(:aborted(_)) | :ended(_)
    invariant not run.is_stalled or run.overdue == run.positions

    // Getting past a loss takes two more calls: one to wait, and one to repeat the lock's command.
    invariant run.has_ended()
      or calls_to_end(run) + (if awaits_old_command(run) { 2 } else { 0 }) <= 8 - done

    if is_aborted_again { run.abort(reason) }
    match run.advance(reading) {
      :move(:close(valve)) => run.confirm(:moved(:close(valve))) catch _ {}
      :wait(_) => run.abort(reason)
      :move(_) | :step_done => {}
    }
  }
}

spec fn awaits_old_command(run: Run) -> Bool {
  (at, overdue) = (run.positions, run.overdue)
  (at.kicker is :closing and overdue.kicker is not :closing)
    or (at.equalizer is :closing and overdue.equalizer is not :closing)
    or (at.mainline is :closing and overdue.mainline is not :closing)
    or (at.purge is :closing and overdue.purge is not :closing)
}

// Once an aborted run's inlets are all confirmed shut, neither more aborts nor a lock that's never
// confirmed keep it from ending. That takes at most a call for the lock and one to end.
pub fn end_once_isolated(edit run: Run, reason: AbortReason, scans: [(Reading, Bool); 2]) {
  proved require run.step is :shut_in(:aborted(_)) and run.positions.is_isolated()
  claim run.step == (old run.step).next(run.trap) and run.has_ended()

  for (reading, is_aborted_again) in scans {
    if is_aborted_again { run.abort(reason) }
    _ = run.advance(reading)
  }
}

// A trap with working sensors, whose gauge reads `empty` once it's vented and `full` on line.
pub data HealthyTrap { limits: Limits, empty: Millibars, full: Millibars, line: Millibars }
  where -1100 < empty < limits.venting_limit
    and min(full, line) > -1100
    and (Int(full) - line).abs() <= limits.equalizing_tolerance

fn HealthyTrap.on_line(self) -> Reading { Reading { door: :shut, trap: @full, line: @line } }
fn HealthyTrap.vented(self) -> Reading { Reading { door: :shut, trap: @empty, line: @line } }

// A run that refused everything would do no harm either. So this takes a new run through a healthy
// trap. Returns the run, and whether it asked for just what's listed below, in that order.
pub fn do_a_job(trap: Trap, job: Job, site: HealthyTrap) -> (Run, Bool) {
  claim result.1 and result.0.step is :ended(:completed)

  var run = Run.start(trap, site.limits, job)
  is_as_listed = isolates_and_vents(edit run, site)
    and purges(edit run, site)
    and opens_and_shuts_door(edit run, site)
    and purges_air(edit run, site)
    and match job {
      :pass_pig => equalizes(edit run, site) and kicks(edit run, site)
      :hold_for_release =>
        holds(edit run, site) and equalizes(edit run, site) and kicks(edit run, site)
      :door_only => stops(edit run, site)
    }

  (run, is_as_listed)
}

// Each stage has its own claim, since one proof of the whole run takes several times as long.
spec fn is_starting(run: Run, step: Step, site: HealthyTrap) -> Bool {
  run.step == step and run.limits == site.limits and not run.is_signed_off and not run.is_bypassed
}

fn isolates_and_vents(edit run: Run, site: HealthyTrap) -> Bool {
  proved require is_starting(run, :isolate, site) and run.positions == Positions {}
  claim result and is_starting(run, :purge, site) and run.positions.lock is :unknown

  moves(edit run, site.on_line(), :close(:kicker))
    and moves(edit run, site.on_line(), :close(:equalizer))
    and moves(edit run, site.on_line(), :close(:mainline))
    and moves(edit run, site.on_line(), :close(:purge))
    and run.advance(site.on_line()) is :step_done
    and moves(edit run, site.on_line(), :open(:vent))
    and run.advance(site.vented()) is :step_done
}

fn purges(edit run: Run, site: HealthyTrap) -> Bool {
  proved require is_starting(run, :purge, site) and run.positions.lock is :unknown
  claim result and is_starting(run, Step.purge.next(run.trap), site) and run.positions.lock is :shut

  moves(edit run, site.vented(), :lock_door)
    and moves(edit run, site.vented(), :open(:purge))
    and asks_for(edit run, site.vented(), :purged)
    and moves(edit run, site.vented(), :close(:purge))
    and run.advance(site.vented()) is :step_done
}

fn opens_and_shuts_door(edit run: Run, site: HealthyTrap) -> Bool {
  proved require is_starting(run, Step.purge.next(run.trap), site) and run.positions.lock is :shut
  claim result and is_starting(run, :purge_air, site) and run.positions.purge is :shut

  door_open = Reading { ..site.vented(), door: :open }
  handled: Event = if run.trap is :launcher { :pig_loaded } else { :pig_unloaded }
  moves(edit run, site.vented(), :unlock_door)
    and asks_for(edit run, door_open, handled)
    and run.advance(door_open) is :step_done
    and moves(edit run, site.vented(), :lock_door)
    and run.advance(site.vented()) is :step_done
}

fn purges_air(edit run: Run, site: HealthyTrap) -> Bool {
  proved require is_starting(run, :purge_air, site) and run.positions.purge is :shut
  claim result and is_starting(run, Step.purge_air.next(run.trap, run.job), site)
  claim run.positions.is_isolated() and run.positions.vent is :open

  moves(edit run, site.vented(), :open(:purge))
    and asks_for(edit run, site.vented(), :air_purged)
    and moves(edit run, site.vented(), :close(:purge))
    and run.advance(site.vented()) is :step_done
}

fn stops(edit run: Run, site: HealthyTrap) -> Bool {
  proved require is_starting(run, :stand_by, site) and run.positions.vent is :open
  proved require run.job is :door_only
  claim result and run.step is :ended(:completed)

  moves(edit run, site.vented(), :close(:vent))
    and run.advance(site.vented()) is :step_done
    and run.advance(site.vented()) is :step_done
}

fn holds(edit run: Run, site: HealthyTrap) -> Bool {
  proved require is_starting(run, :stand_by, site) and run.positions.vent is :open
  proved require run.job is :hold_for_release
  claim result and is_starting(run, :equalize, site)
  claim run.positions.is_isolated() and run.positions.vent is :shut

  moves(edit run, site.vented(), :close(:vent))
    and asks_for(edit run, site.vented(), :released)
    and run.advance(site.vented()) is :step_done
}

fn equalizes(edit run: Run, site: HealthyTrap) -> Bool {
  proved require is_starting(run, :equalize, site) and run.positions.is_isolated()
  proved require run.positions.vent == if run.job is :pass_pig { :open } else { :shut }
  claim result and is_starting(run, :kick, site) and is_only_equalizer_open(run.positions)

  (run.job is :hold_for_release or moves(edit run, site.vented(), :close(:vent)))
    and moves(edit run, site.vented(), :open(:equalizer))
    and run.advance(site.on_line()) is :step_done
}

spec fn is_only_equalizer_open(at: Positions) -> Bool {
  at.equalizer is :open and at.kicker is :shut and at.mainline is :shut
}

fn kicks(edit run: Run, site: HealthyTrap) -> Bool {
  proved require is_starting(run, :kick, site) and is_only_equalizer_open(run.positions)
  claim result and run.step is :ended(:completed)

  passed: Event = if run.trap is :launcher { :pig_launched } else { :pig_received }
  moves(edit run, site.on_line(), :open(:mainline))
    and moves(edit run, site.on_line(), :open(:kicker))
    and moves(edit run, site.on_line(), :close(:equalizer))
    and asks_for(edit run, site.on_line(), passed)
    and run.advance(site.on_line()) is :step_done
    and moves(edit run, site.on_line(), :close(:kicker))
    and moves(edit run, site.on_line(), :close(:mainline))
    and run.advance(site.on_line()) is :step_done
}

// Returns whether the run issues this command next, and then accepts its confirmation.
fn moves(edit run: Run, reading: Reading, command: Command) -> Bool {
  run.advance(reading) == :move(command) and accepts(edit run, :moved(command))
}

// Returns whether the run waits for this event next, and then accepts it.
fn asks_for(edit run: Run, reading: Reading, event: Event) -> Bool {
  run.advance(reading) == :wait(:confirmation(event)) and accepts(edit run, event)
}

fn accepts(edit run: Run, event: Event) -> Bool {
  run.confirm(event) catch _ { return false }
  true
}
