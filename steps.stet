// The steps of a run, their order, and the commands that each of them allows.

import ./valves { Command }

pub type Trap = launcher | receiver

// Once its air is purged, a run passes a pig at once, passes one when it's released, or leaves the
// trap off the line.
pub type Job = pass_pig | hold_for_release | door_only

// A run aborts by itself with `gauge_fault`, `pressure_at_door`, `trap_refilled` or
// `door_not_shut`. The control system may give any reason.
pub type AbortReason =
  | gauge_fault
  | door_not_shut
  | pressure_at_door
  | valve_fault
  | lock_fault
  | pig_stuck
  | timed_out
  | operator_stop
  | trap_refilled

pub type Outcome = completed | aborted(AbortReason)

// A run begins with `isolate`, since it doesn't know how the valves were left. Whatever its
// outcome, it goes through `shut_in` to isolate the trap again before it has `ended`.
pub type Step =
  | isolate
  | vent
  | purge
  | load
  | unload
  | close_door
  | purge_air
  | stand_by
  | equalize
  | kick
  | shut_in(Outcome)
  | ended(Outcome)

// Returns the step that follows this one, unless the run is aborted.
pub fn Step.next(self, trap: Trap, job: Job = :pass_pig) -> Step {
  // In any one job, each step has just one way in, so none can be skipped or repeated.
  claim match result {
    :isolate | :shut_in(:aborted(_)) => false
    :vent => self is :isolate
    :purge => self is :vent
    :load => self is :purge and trap is :launcher
    :unload => self is :purge and trap is :receiver
    :close_door => self is :load | :unload
    :purge_air => self is :close_door
    :stand_by => self is :purge_air and job is :hold_for_release | :door_only
    :equalize =>
      (self is :purge_air and job is :pass_pig) or (self is :stand_by and job is not :door_only)
    :kick => self is :equalize
    :shut_in(:completed) => self is :kick or (self is :stand_by and job is :door_only)
    :ended(outcome) => self == :shut_in(outcome) or self == result
  }

  match self {
    :isolate => :vent
    :vent => :purge
    :purge => if trap is :launcher { :load } else { :unload }
    :load | :unload => :close_door
    :close_door => :purge_air
    :purge_air => if job is :pass_pig { :equalize } else { :stand_by }
    :stand_by => if job is :door_only { :shut_in(:completed) } else { :equalize }
    :equalize => :kick
    :kick => :shut_in(:completed)
    :shut_in(outcome) | :ended(outcome) => :ended(outcome)
  }
}

// The sequencer doesn't consult this list. Its claims hold it to the list instead.
pub fn Step.allows(self, command: Command) -> Bool {
  // The same list by command, so that it can't grow by a slip in one place.
  claim result == match command {
    :open(:vent) => self is :vent
    :close(:vent) => self is :stand_by | :equalize
    :open(:purge) => self is :purge | :purge_air
    :close(:purge) => self is :isolate | :purge | :purge_air | :shut_in(_)
    :open(:equalizer) => self is :equalize
    :close(:equalizer) => self is :isolate | :kick | :shut_in(_)
    :open(:kicker | :mainline) => self is :kick
    :close(:kicker | :mainline) => self is :isolate | :shut_in(_)
    :unlock_door => self is :load | :unload
    :lock_door => self is :purge | :close_door | :shut_in(:aborted(_))
  }

  match self {
    :shut_in(:aborted(_)) if command is :lock_door => true
    :isolate | :shut_in(_) => command is :close(:kicker | :equalizer | :mainline | :purge)
    :vent => command is :open(:vent)
    :purge => command is :lock_door | :open(:purge) | :close(:purge)
    :load | :unload => command is :unlock_door
    :close_door => command is :lock_door
    :purge_air => command is :open(:purge) | :close(:purge)
    :stand_by => command is :close(:vent)
    :equalize => command is :close(:vent) | :open(:equalizer)
    :kick => command is :open(:mainline) | :open(:kicker) | :close(:equalizer)
    :ended(_) => false
  }
}

// No step may open the trap both to the line and to the air.
claim every step: Step {
  if step.allows(:open(:vent)) or step.allows(:unlock_door) {
    not step.allows(:open(:kicker))
      and not step.allows(:open(:equalizer))
      and not step.allows(:open(:mainline))
  }
}
