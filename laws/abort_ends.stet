// An abort brings a run to its end, with the trap isolated.

part of proved

// Wherever a run is and whatever its sensors read, an abort ends it with the trap isolated, as long
// as the valves move. That takes a call for each of four inlets, one for the lock and one to end.
pub fn abort_and_obey(edit run: Run, reason: AbortReason, readings: [Reading; 6]) {
  claim run.has_ended() and run.positions.is_isolated()
  claim if old run.step is not :shut_in(:aborted(_)) | :ended(_) {
    run.step == :ended(:aborted(reason))
  }

  run.abort(reason)
  spec aborted = run.step
  for done, reading in readings {
    invariant run.has_ended() or calls_to_end(run) <= 6 - done
    invariant run.step == aborted or run.step == aborted.next(run.trap, run.job)

    if run.advance(reading) is :move(command) | :wait(:confirmation(:moved(command))) {
      run.confirm(:moved(command)) catch _ {}
    }
  }
}

spec fn calls_to_end(run: Run) -> Int {
  at = run.positions
  open_inlets = [at.kicker, at.equalizer, at.mainline, at.purge].count(inlet => inlet is not :shut)
  is_lock_told = at.lock is :shut or (at.lock is :closing and run.overdue.lock is not :closing)
  open_inlets + (if is_lock_told { 0 } else { 1 }) + 1
}

// Whichever of its commands have been lost, a run that's aborted whenever it waits ends with the
// trap isolated, as long as the inlets obey from here on. So only a new command is confirmed, and
// never the lock's. Each scan also says whether the run is aborted once more just before it.
pub fn abort_past_losses(edit run: Run, reason: AbortReason, scans: [(Reading, Bool); 8]) {
  claim run.has_ended() and run.positions.is_isolated()

  run.abort(reason)
  for done, (reading, is_aborted_again) in scans {
    invariant run.step is :shut_in(:aborted(_)) | :ended(_)
    invariant not run.is_stalled or run.overdue == run.positions

    // Getting past a loss takes two more calls: one to wait, and one to repeat the lock's command.
    invariant run.has_ended()
      or calls_to_end(run) + (if awaits_old_command(run) { 2 } else { 0 }) <= 8 - done

    if is_aborted_again { run.abort(reason) }
    match run.advance(reading) {
      :move(:close(valve)) => run.confirm(:moved(:close(valve))) catch _ {}
      :wait(_) => run.abort(reason)
      :move(_) | :step_done => {}
    }
  }
}

spec fn awaits_old_command(run: Run) -> Bool {
  (at, overdue) = (run.positions, run.overdue)
  (at.kicker is :closing and overdue.kicker is not :closing)
    or (at.equalizer is :closing and overdue.equalizer is not :closing)
    or (at.mainline is :closing and overdue.mainline is not :closing)
    or (at.purge is :closing and overdue.purge is not :closing)
}

// Once an aborted run's inlets are all confirmed shut, neither more aborts nor a lock that's never
// confirmed keep it from ending. That takes at most a call for the lock and one to end.
pub fn end_once_isolated(edit run: Run, reason: AbortReason, scans: [(Reading, Bool); 2]) {
  proved require run.step is :shut_in(:aborted(_)) and run.positions.is_isolated()
  claim run.step == (old run.step).next(run.trap) and run.has_ended()

  for (reading, is_aborted_again) in scans {
    if is_aborted_again { run.abort(reason) }
    _ = run.advance(reading)
  }
}
