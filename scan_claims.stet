// What `Run.advance` claims of each scan, by subject. A scan takes the run from `before` to
// `after`, and answers its reading with `action`.
//
// These have their own tests of a reading, of danger and of a repeat that's owed. Don't share them
// with the code, or one slip would change both.

part of pigtrap

spec fn follows_its_steps(before: Run, reading: Reading, action: Action, after: Run) -> Bool {
  is_command_allowed = if action is :move(command) { after.step.allows(command) }

  // The only shortcut is an abort.
  is_in_order = if action is :step_done {
    after.step == before.step.next(after.trap, after.job)
  } else {
    after.step == before.step or (before.is_working() and after.is_aborting())
  }

  is_work_done = match before.step {
    :vent => reads_vented(reading, after.limits)
    :equalize => reads_equalized(reading, after.limits)
    :purge | :load | :unload | :purge_air | :kick => before.is_signed_off
    :stand_by => before.is_signed_off or after.job is not :hold_for_release
    else => true
  }

  // A step ends only once its work is done, and its sign-off doesn't carry over to the next.
  ends_only_when_done = if action is :step_done { is_work_done and not after.is_signed_off }

  is_command_allowed and is_in_order and ends_only_when_done
}

spec fn opens_only_when_safe(reading: Reading, action: Action, after: Run) -> Bool {
  at = after.positions
  is_vented = reads_vented(reading, after.limits) and at.vent is :open
  is_equalized = reads_equalized(reading, after.limits)

  match action {
    :move(:unlock_door) => is_vented and at.is_isolated()
    // Otherwise the product could flow back up the purge gas's line.
    :move(:open(:purge)) => is_vented
    // The line is never opened to the vent.
    :move(:open(:vent)) => at.is_isolated()
    :move(:open(:equalizer)) => at.vent is :shut
    :move(:open(:mainline)) => at.vent is :shut and is_equalized
    // The pig is never driven against a mainline valve that isn't fully open.
    :move(:open(:kicker)) => at.vent is :shut and is_equalized and at.mainline is :open
    :move(:close(_) | :lock_door) | :wait(_) | :step_done => true
  }
}

spec fn keeps_door_proof(before: Run, reading: Reading, action: Action, after: Run) -> Bool {
  // An unlocked door needs to be proved shut afresh.
  starts_afresh = if action is :move(:unlock_door) {
    not after.is_bypassed and not after.has_seen_door_open
  }

  // The switch counts as having read open from the unlock's command, and not its confirmation.
  opens_now = reading.door is :open and before.positions.lock is :opening | :open
  counts_opening = after.has_seen_door_open == (before.has_seen_door_open or opens_now)

  is_locked_for_inlet = if action is :move(:open(valve)) and valve is not :vent {
    after.positions.lock is :shut and (after.is_bypassed or reading.door is :shut)
  }

  is_proven_for_line = if action is :move(:open(:kicker | :mainline | :equalizer)) {
    after.is_bypassed or (reading.door is :shut and after.has_seen_door_open)
  }

  starts_afresh and counts_opening and is_locked_for_inlet and is_proven_for_line
}

spec fn waits_with_cause(before: Run, reading: Reading, action: Action, after: Run) -> Bool {
  :wait(condition) = action else return true
  match condition {
    :vented => after.step is :vent | :purge | :load | :unload | :purge_air
      and reading.trap is some(trap)
      and trap >= after.limits.venting_limit
    :equalized => after.step is :equalize | :kick
      and reading.trap is some(trap)
      and reading.line is some(line)
      and not is_within_tolerance(trap, line, after.limits)
    :door_shut =>
      after.step is :purge | :close_door and not after.is_bypassed and reading.door is not :shut
    :door_opened =>
      after.step is :close_door and not after.is_bypassed and not after.has_seen_door_open
    :confirmation(event) => after.awaits(event)
    :gauges => misses_a_pressure(before, reading)
  }
}

spec fn records_its_moves(before: Run, action: Action, after: Run) -> Bool {
  every command: Command {
    if action == :move(command) {
      after.positions.is_under_way(command)
    } else {
      before.positions.is_under_way(command) or not after.positions.is_under_way(command)
    }
  }
}

spec fn aborts_just_on_danger(before: Run, reading: Reading, after: Run) -> Bool {
  if before.is_working() {
    if danger_shown(before, reading) is some(reason) {
      after.step == :shut_in(:aborted(reason))
    } else {
      not after.is_aborting()
    }
  }
}

// The first danger that a reading shows to a run that's working.
spec fn danger_shown(run: Run, reading: Reading) -> AbortReason? {
  at = run.positions
  is_pressure_missing = misses_a_pressure(run, reading)
  hides_a_move = (at.lock is :opening and reading.trap is none)
    or (at.kicker is :opening and reading.door is :faulty and not run.is_bypassed)

  has_purge_begun = run.step is :purge and (at.purge is :opening | :open or run.is_signed_off)
  is_about_to_unlock = run.step is :load | :unload and at.lock is :shut
  is_air_locked_in = run.step is :purge_air or (run.step is :close_door and at.lock is :shut)

  if (reading.trap is not none and not is_possible(reading.trap))
      or (reading.line is not none and not is_possible(reading.line))
      or (is_pressure_missing and (run.dropouts == run.limits.dropout_limit or hides_a_move)) {
    :gauge_fault
  } else if run.step is not :vent
      and at.lock is not :shut
      and reading.trap is some(trap)
      and trap >= run.limits.venting_limit {
    :pressure_at_door
  } else if (has_purge_begun or is_about_to_unlock or is_air_locked_in)
      and reading.trap is some(trap)
      and trap > run.limits.purge_limit {
    :trap_refilled
  } else if at.lock is :closing | :shut
      and (reading.door is :open or (reading.door is :faulty and not is_pressure_missing))
      and not run.is_bypassed {
    :door_not_shut
  } else {
    none
  }
}

spec fn counts_dropouts(before: Run, reading: Reading, action: Action, after: Run) -> Bool {
  if misses_a_pressure(before, reading) and not after.is_aborting() {
    counted = Run { ..before, dropouts: before.dropouts + 1 }
    action is :wait(:gauges)
      and identical(after, Run { ..counted, has_seen_door_open: after.has_seen_door_open })
  } else {
    after.dropouts == 0
  }
}

spec fn shuts_in_promptly(before: Run, reading: Reading, action: Action, after: Run) -> Bool {
  may_be_shut = reading.door is :shut | :faulty or before.is_bypassed
  is_lock_due = match before.positions.lock {
    :opening => true
    :unknown | :open => may_be_shut
    :closing => before.overdue.lock is :closing and may_be_shut
    :shut => false
  }

  locks_first = if after.step is :shut_in(_) or before.step is :shut_in(_) {
    (action is :move(:lock_door)) == is_lock_due
  }

  // An automatic abort begins on the same scan, and trusts no inlet to be shut.
  forgotten = Positions { vent: before.positions.vent, lock: before.positions.lock }
  begins_at_once = if before.is_working() and after.is_aborting() {
    if is_lock_due {
      after.positions == Positions { ..forgotten, lock: :closing }
    } else {
      action is :move(:close(:kicker))
        and after.positions == Positions { ..forgotten, kicker: :closing }
    }
  }

  // It waits for nothing until every inlet has its command, and any repeat that's due.
  waits_last = if before.step is :shut_in(_) and action is not :move(_) {
    after.has_told_every_inlet()
      and valves.inlets.all(valve => not after.owes_repeat(:close(valve)))
  }

  locks_first and begins_at_once and waits_last
}

spec fn repeats_only_overdue(before: Run, action: Action, after: Run) -> Bool {
  is_new_or_overdue = if action is :move(command) and after.step == before.step {
    not before.positions.is_done(command)
      and (not before.positions.is_under_way(command) or before.overdue.is_under_way(command))
  }

  stays_owed_until_repeated = every command: Command {
    if command is :close(_) | :lock_door {
      after.owes_repeat(command) == (before.owes_repeat(command) and action != :move(command))
    }
  }

  stalls_on_wait = after.is_stalled == (after.is_aborting() and action is :wait(_))

  is_new_or_overdue and stays_owed_until_repeated and stalls_on_wait
}

spec fn is_possible(pressure: Millibars?) -> Bool {
  pressure is some(millibars) and millibars > -1100
}

spec fn is_within_tolerance(trap: Int, line: Int, limits: Limits) -> Bool {
  line - limits.equalizing_tolerance <= trap <= line + limits.equalizing_tolerance
}

spec fn reads_vented(reading: Reading, limits: Limits) -> Bool {
  reading.trap is some(trap) and is_possible(trap) and trap < limits.venting_limit
}

spec fn reads_equalized(reading: Reading, limits: Limits) -> Bool {
  reading.trap is some(trap)
    and reading.line is some(line)
    and is_possible(trap)
    and is_possible(line)
    and is_within_tolerance(trap, line, limits)
}

spec fn misses_a_pressure(run: Run, reading: Reading) -> Bool {
  run.is_working() and (reading.trap is none or reading.line is none)
}

// Whether the run is past isolating its trap at the start, and hasn't begun to at the end.
spec fn Run.is_working(self) -> Bool { @step is not :isolate | :shut_in(_) | :ended(_) }

spec fn Run.owes_repeat(self, command: Command) -> Bool {
  @overdue.is_under_way(command) and @positions.is_under_way(command)
}
