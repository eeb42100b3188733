// How a run is aborted, and how it repeats a command that may have been lost.
//
// A repeat takes three things, in this order:
// 1. A scan of an aborted run waits for an inlet. `track_repeats` marks the run as stalled.
// 2. The site aborts the stalled run again. `abort` copies its positions into `overdue`.
// 3. Later scans give each overdue command to lock the door or close an inlet, if it's still
//    unconfirmed (`must_issue`). `track_repeats` strikes it off, so that it's given only once.

part of pigtrap

// Gives up the run. Keep advancing it until it has ended, since that's what isolates the trap.
// If it has already been aborted and its latest scan waited for an inlet, this has it repeat its
// unconfirmed commands to lock the door and close the inlets. Any other second abort does nothing.
pub fn Run.abort(edit self, reason: AbortReason) {
  claim if old @is_stalled {
    identical(self, Run { ..old self, overdue: old @positions })
  } else if old @step is :shut_in(:aborted(_)) | :ended(_) {
    identical(self, old self)
  } else {
    @step == :shut_in(:aborted(reason))
      and @positions == Positions { vent: old @positions.vent, lock: old @positions.lock }
      and @overdue == Positions {}
  }

  // Only a stalled run starts over, or a held stop button would starve the later inlets.
  if @is_stalled { @overdue = @positions }
  if @step is :shut_in(:aborted(_)) | :ended(_) { return }
  @step = :shut_in(:aborted(reason))

  // Something has gone wrong, so even an inlet that was confirmed shut is shut again.
  @positions = Positions { vent: @positions.vent, lock: @positions.lock }
}

// An abort mustn't leave an unlock to finish later, or a shut door free to be opened on a trap that
// may be full or filling, whoever unlocked it. So this comes before the inlets. The run doesn't
// wait for this lock, since the trap is isolated without it.
fn Run.lock_free_door(self, reading: Reading) -> Action? {
  if not @must_issue(:lock_door) { return none }
  stands_open = reading.door is :open and not @is_bypassed and @positions.lock is not :opening
  if stands_open { none } else { :move(:lock_door) }
}

// Whether a command has yet to be given, either for the first time or as a repeat.
fn Run.must_issue(self, command: Command) -> Bool {
  if @positions.is_under_way(command) { return @overdue.is_under_way(command) }
  not @positions.is_done(command)
}

// Keeps `is_stalled` and `overdue` up to date with what an aborted run's scan answers.
fn Run.track_repeats(edit self, action: Action) {
  proved require @is_aborting() and (action is not :wait(_) or @has_told_every_inlet())

  @is_stalled = action is :wait(_)
  if action is :move(command) { @overdue = @overdue.forgetting(command) }
}
