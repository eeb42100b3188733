// Steps a pipeline's launcher or receiver trap through one run.

pub module

import ./sensors
import ./steps
import ./valves

part aborts, hazards, scan_claims

must not panic
must terminate

pub type Millibars = sensors.Millibars
pub type DoorSwitch = sensors.DoorSwitch
pub type Reading = sensors.Reading
pub type Limits = sensors.Limits
pub type Valve = valves.Valve
pub type Command = valves.Command
pub type Position = valves.Position
pub type Positions = valves.Positions
pub type Trap = steps.Trap
pub type Job = steps.Job
pub type Step = steps.Step
pub type AbortReason = steps.AbortReason
pub type Outcome = steps.Outcome

// What the control system should do next.
pub type Action = move(Command) | wait(Condition) | step_done

// What a run is waiting for. `door_opened` means that the switch hasn't read open since the door
// was unlocked, so it may be stuck. `gauges` means that the run is riding out a dropout.
pub type Condition = vented | equalized | door_opened | door_shut | confirmation(Event) | gauges

// Something that the package's sensors can't see, so the control system has to confirm it.
pub type Event =
  | moved(Command)
  | purged
  | pig_loaded
  | pig_unloaded
  | pig_launched
  | pig_received
  | air_purged
  | released

// The run wasn't waiting for this event.
pub data NotAwaited { event: Event }

NotAwaited is Shown {
  fn text(self) -> Text { "the run isn't waiting for {@event}" }
}

// The run wasn't about to lock the door, so a check by hand could be out of date when it did.
pub data NotAtDoor {}

NotAtDoor is Shown {
  fn text(self) -> Text { "the run isn't waiting for the door to be shut" }
}

// One trip of one trap through its steps. It can't be copied or dropped, only finished.
pub unique type Run {
  pub readonly trap: Trap,
  pub readonly limits: Limits,
  pub readonly job: Job,
  pub readonly step: Step = :isolate,
  pub readonly positions: Positions = Positions {},
  // Whether the `vent` step has ended, which `step` no longer shows once the run is aborted. It's
  // kept for importers, and the run decides nothing by it.
  pub readonly is_past_vent: Bool = false,
  // Whether the switch has read open since this run unlocked the door, and so isn't stuck at shut.
  pub readonly has_seen_door_open: Bool = false,
  // Whether the crew's word stands in for the door switch.
  pub readonly is_bypassed: Bool = false,
  // Whether the event that ends the current step has been confirmed.
  pub readonly is_signed_off: Bool = false,
  // How many dropouts in a row the run has ridden out, up to the latest scan.
  pub readonly dropouts: Int = 0,
  // Whether the run has been aborted, and its latest scan waited for an inlet. Only then does
  // another abort have it repeat its commands.
  pub readonly is_stalled: Bool = false,
  // The positions when a stalled run was last aborted again. Repeating a part's command sets it to
  // `unknown` here, so `unknown` means only that there's nothing to repeat.
  pub readonly overdue: Positions = Positions {},
} must finish
  claim @has_positions_for_step()
  // A run takes only the steps of its own job.
  claim if @step is :stand_by { @job is not :pass_pig }
  claim if @step is :equalize | :kick { @job is not :door_only }
  // Even an aborted run knows whether its vent had ended. Until it has, only an abort moves the
  // lock.
  claim @was_aborted() or @is_past_vent == (@step is not :isolate | :vent)
  claim every pub method { @is_past_vent == (old @is_past_vent or @step is :purge) }
  claim @is_past_vent
    or @positions.lock is :unknown
    or (@was_aborted() and @positions.lock is :closing | :shut)
  // Only the bypass sets the door switch aside.
  claim every pub method except [bypass_door_proof] {
    if @is_bypassed { old @is_bypassed }
  }
  // Only a reading shows that the switch isn't stuck.
  claim every pub method except [advance] { @has_seen_door_open == old @has_seen_door_open }
  // A part counts as moving only once it has been given its command.
  claim every pub method except [advance] {
    every command: Command {
      if @positions.is_under_way(command) { (old @positions).is_under_way(command) }
    }
  }
  // A part counts as in position only once its move has been confirmed.
  claim every pub method except [confirm] {
    every command: Command {
      if @positions.is_done(command) { (old @positions).is_done(command) }
    }
  }
  // Only a confirmation signs work off, and no other method moves a run on.
  claim every pub method except [confirm] {
    if @is_signed_off { old @is_signed_off }
  }
  claim every pub method except [advance, abort] { @step == old @step }
  // Only a scan counts a dropout, or starts the count again.
  claim 0 <= @dropouts <= @limits.dropout_limit
  claim every pub method except [advance] { @dropouts == old @dropouts }
  // Only a scan stalls a run, and only aborting a stalled run has it repeat a command.
  claim @is_aborting() or not @is_stalled
  claim @was_aborted() or @overdue == Positions {}
  claim every pub method except [advance] { @is_stalled == old @is_stalled }
  claim every pub method except [advance, abort] { @overdue == old @overdue }
  // No repeat gets ahead of an inlet's first command.
  claim (not @is_stalled and @overdue == Positions {}) or @has_told_every_inlet()
  // The site's limits and the job stay as they were given.
  claim every pub method {
    @limits == old @limits and @trap == old @trap and @job == old @job
  }

pub fn Run.start(trap: Trap, limits: Limits, job: Job = :pass_pig) -> Run {
  claim result.trap == trap and result.limits == limits and result.job == job
  claim result.step is :isolate
    and result.positions == Positions {}
    and not result.is_bypassed
    and not result.has_seen_door_open
    and result.dropouts == 0

  Run { trap, limits, job }
}

// Takes a fresh reading, and says what to do next. Call it on every scan, even while the run is
// waiting, since this is also where a dangerous reading aborts the run.
pub fn Run.advance(edit self, reading: Reading) -> Action {
  // Steps come in order, end only when their work is done, and give only the commands they allow.
  claim follows_its_steps(old self, reading, result, self)

  // The door unlocks only on a vented trap, and the kicker opens only on an equalized one.
  claim opens_only_when_safe(reading, result, self)

  // An inlet opens only behind a locked door, and the line only if that's proven shut or bypassed.
  claim keeps_door_proof(old self, reading, result, self)

  // A run waits only for something that's really missing, and that it would accept.
  claim waits_with_cause(old self, reading, result, self)

  // A move is under way from when it's issued, and no sooner.
  claim records_its_moves(old self, result, self)

  // A dangerous reading aborts the run at once and by name, and no other reading does.
  claim aborts_just_on_danger(old self, reading, self)

  // A dropout that doesn't abort the run leaves it where it was. Any other scan ends the count.
  claim counts_dropouts(old self, reading, result, self)

  // An abort locks a free door first, and tells every inlet to close before it waits.
  claim shuts_in_promptly(old self, reading, result, self)

  // A command is repeated only by an abort, and one that's overdue stays so until its one repeat.
  claim repeats_only_overdue(old self, result, self)

  if reading.door is :open and @positions.was_issued(:unlock_door) { @has_seen_door_open = true }
  if @hazard(reading) is some(reason) { @abort(reason) }

  if @is_dropout(reading) {
    @dropouts += 1
    return :wait(:gauges)
  }

  @dropouts = 0
  action = @remaining_work(reading) else :step_done
  if @step is :shut_in(:aborted(_)) { @track_repeats(action) }
  match action {
    :move(command) => {
      @positions = @positions.after_issuing(command)
      if command is :unlock_door { @is_bypassed = false }
    }
    :wait(_) => {}
    :step_done => {
      if @step is :vent { @is_past_vent = true }
      @step = @step.next(@trap, @job)
      @is_signed_off = false
    }
  }

  action
}

// Tells the run that an event has happened. An early or stale one is refused, and changes nothing.
pub fn Run.confirm(edit self, event: Event) fails NotAwaited {
  claim succeeds == (old self).awaits(event)
  claim if fails { identical(self, old self) }
  claim if succeeds and event is :moved(command) { @positions.is_done(command) }
  claim @is_signed_off == (old @is_signed_off or (succeeds and event is not :moved(_)))
  claim every command: Command {
    if @positions.is_done(command) and not (old @positions).is_done(command) {
      event == :moved(command) and (old @positions).is_under_way(command)
    }
  }

  if not @awaits(event) { fail NotAwaited { event } }
  if event is :moved(command) {
    @positions = @positions.after_confirming(command)
  } else {
    @is_signed_off = true
  }
}

// Whether `confirm` would accept this event now.
pub fn Run.awaits(self, event: Event) -> Bool {
  // Work can be signed off once, from when the part that it needs is confirmed in position.
  spec is_ready = match event {
    :moved(command) => @positions.is_under_way(command)
    :purged => @step is :purge and @positions.purge is :open and @positions.vent is :open
    :air_purged => @step is :purge_air and @positions.purge is :open and @positions.vent is :open
    :pig_loaded => @step is :load and @positions.lock is :open
    :pig_unloaded => @step is :unload and @positions.lock is :open
    :pig_launched => @step is :kick and @positions.kicker is :open and @trap is :launcher
    :pig_received => @step is :kick and @positions.kicker is :open and @trap is :receiver
    :released => @step is :stand_by and @positions.vent is :shut and @job is :hold_for_release
  }

  claim result == (is_ready and (event is :moved(_) or not @is_signed_off))

  is_due = match event {
    :moved(command) => return @positions.is_under_way(command)
    :purged => @step is :purge and @positions.purge is :open
    :air_purged => @step is :purge_air and @positions.purge is :open
    :pig_loaded => @step is :load and @positions.lock is :open
    :pig_unloaded => @step is :unload and @positions.lock is :open
    :pig_launched => @step is :kick and @positions.kicker is :open and @trap is :launcher
    :pig_received => @step is :kick and @positions.kicker is :open and @trap is :receiver
    :released => @step is :stand_by and @positions.vent is :shut and @job is :hold_for_release
  }

  is_due and not @is_signed_off
}

// For a trap whose door switch has failed, records that the crew has checked by hand that the door
// is shut. The switch is then ignored until the door is next unlocked. The pressure rules still
// hold.
pub restricted fn Run.bypass_door_proof(edit self) fails NotAtDoor {
  weakens "The kicker valve can open, and the trap fill, with no proof that its door is shut."
  claim succeeds == (@step is :purge | :close_door and @positions.lock is :unknown | :open)
  claim identical(self, Run { ..old self, is_bypassed: succeeds or old @is_bypassed })

  if @step is not :purge | :close_door or @positions.was_issued(:lock_door) { fail NotAtDoor {} }
  @is_bypassed = true
}

pub fn Run.has_ended(self) -> Bool { @step is :ended(_) }

// This is the only way to be rid of a run.
pub fn Run.finish(take self) -> Outcome {
  proved require @has_ended()
  claim old @step == :ended(result) and (old @positions).is_isolated()

  Run { step, .. } = take self
  :ended(outcome) = step else panic("a run was finished before its trap was isolated")
  outcome
}

fn Run.takes_door_as_shut(self, reading: Reading) -> Bool { @is_bypassed or reading.door is :shut }

// Returns the first thing that the current step still needs, or none if the step is done. Once
// the door is locked, it's `hazard` that watches the switch.
fn Run.remaining_work(self, reading: Reading) -> Action? {
  vented = wait_for(:vented, reading.is_vented(@limits))
  equalized = wait_for(:equalized, reading.is_equalized(@limits))
  door_shut = wait_for(:door_shut, @takes_door_as_shut(reading))
  door_proven = door_shut else wait_for(:door_opened, @is_bypassed or @has_seen_door_open)
  released = if @job is :hold_for_release { @sign_off(:released) } else { none }

  match @step {
    :isolate | :shut_in(:completed) => @isolate()
    :shut_in(:aborted(_)) => @lock_free_door(reading) else @isolate()
    :vent => @move(:open(:vent)) else vented
    // An aborted run may have left the door open, and purge gas can suffocate the crew.
    :purge => @move(:lock_door, interlock: door_shut) else @purge_until(:purged, interlock: vented)
    :load => @move(:unlock_door, interlock: vented) else @sign_off(:pig_loaded)
    :unload => @move(:unlock_door, interlock: vented) else @sign_off(:pig_unloaded)
    :close_door => @move(:lock_door, interlock: door_proven)
    :purge_air => @purge_until(:air_purged, interlock: vented)
    :stand_by => @move(:close(:vent)) else released
    :equalize => @move(:close(:vent)) else @move(:open(:equalizer)) else equalized
    :kick => @move(:open(:mainline), interlock: equalized)
      else @move(:open(:kicker), interlock: equalized)
      else @move(:close(:equalizer))
      else @sign_off(if @trap is :launcher { :pig_launched } else { :pig_received })
    :ended(_) => none
  }
}

fn wait_for(condition: Condition, is_met: Bool) -> Action? {
  if is_met { none } else { :wait(condition) }
}

// Issues a command once nothing holds it back, and then waits until it's confirmed.
fn Run.move(self, command: Command, interlock: Action? = none) -> Action? {
  if @positions.is_done(command) { return none }
  if @positions.is_under_way(command) { return :wait(:confirmation(:moved(command))) }
  interlock else :move(command)
}

fn Run.sign_off(self, event: Event) -> Action? { wait_for(:confirmation(event), @is_signed_off) }

// Lets purge gas in once nothing holds it back, and shuts it off when the event is confirmed.
fn Run.purge_until(self, event: Event, interlock: Action?) -> Action? {
  if @is_signed_off { return @move(:close(:purge)) }
  @move(:open(:purge), interlock) else @sign_off(event)
}

// Every inlet gets its command before any is waited for, so one that's stuck holds no other open.
fn Run.isolate(self) -> Action? {
  for valve in valves.inlets {
    if @must_issue(:close(valve)) { return :move(:close(valve)) }
  }

  for valve in valves.inlets {
    if not @positions.is_done(:close(valve)) { return :wait(:confirmation(:moved(:close(valve)))) }
  }

  none
}

spec fn Run.is_aborting(self) -> Bool { @step is :shut_in(:aborted(_)) }

spec fn Run.was_aborted(self) -> Bool { @step is :shut_in(:aborted(_)) | :ended(:aborted(_)) }

spec fn Run.has_told_every_inlet(self) -> Bool {
  @positions.kicker is :closing | :shut
    and @positions.equalizer is :closing | :shut
    and @positions.mainline is :closing | :shut
    and @positions.purge is :closing | :shut
}

// What each step can rely on the steps before it to have done.
spec fn Run.has_positions_for_step(self) -> Bool {
  Positions { kicker, equalizer, mainline, purge, vent, lock } = @positions
  is_off_line = kicker is :shut and equalizer is :shut and mainline is :shut
  is_isolated = is_off_line and purge is :shut
  is_door_proven = @is_bypassed or @has_seen_door_open
  is_sealed = lock is :shut and is_door_proven and purge is :shut

  match @step {
    :isolate => lock is :unknown and not is_door_proven
    :vent => lock is :unknown and not is_door_proven and is_isolated
    :purge => is_off_line
      and vent is :open
      and not @has_seen_door_open
      and (lock is :shut or (lock is :unknown | :closing and purge is :shut and not @is_signed_off))
    :load | :unload => is_isolated
      and vent is :open
      and if lock is :shut {
        not @has_seen_door_open
      } else {
        lock is :opening | :open and not @is_bypassed
      }
    :close_door => is_isolated
      and vent is :open
      and (lock is :open or (lock is :closing | :shut and is_door_proven))
    :purge_air => is_off_line and vent is :open and lock is :shut and is_door_proven
    :stand_by => is_sealed and is_off_line
    :equalize => is_sealed and kicker is :shut
    :kick => is_sealed and vent is :shut and kicker is not :unknown
    :shut_in(:completed) => is_sealed and vent is :shut
    :shut_in(:aborted(_)) => true
    :ended(:completed) => is_isolated and is_sealed and vent is :shut
    :ended(:aborted(_)) => is_isolated
  }
}
