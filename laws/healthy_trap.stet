// A run does its job on a healthy trap.

part of proved

// A trap with working sensors, whose gauge reads `empty` once it's vented and `full` on line.
pub data HealthyTrap { limits: Limits, empty: Millibars, full: Millibars, line: Millibars }
  where -1100 < empty < limits.venting_limit
    and min(full, line) > -1100
    and (Int(full) - line).abs() <= limits.equalizing_tolerance

fn HealthyTrap.on_line(self) -> Reading { Reading { door: :shut, trap: @full, line: @line } }
fn HealthyTrap.vented(self) -> Reading { Reading { door: :shut, trap: @empty, line: @line } }

// A run that refused everything would do no harm either. So this takes a new run through a healthy
// trap. Returns the run, and whether it asked for just what's listed below, in that order.
pub fn do_a_job(trap: Trap, job: Job, site: HealthyTrap) -> (Run, Bool) {
  claim result.1 and result.0.step is :ended(:completed)

  var run = Run.start(trap, site.limits, job)
  is_as_listed = isolates_and_vents(edit run, site)
    and purges(edit run, site)
    and opens_and_shuts_door(edit run, site)
    and purges_air(edit run, site)
    and match job {
      :pass_pig => equalizes(edit run, site) and kicks(edit run, site)
      :hold_for_release =>
        holds(edit run, site) and equalizes(edit run, site) and kicks(edit run, site)
      :door_only => stops(edit run, site)
    }

  (run, is_as_listed)
}

// Each stage has its own claim, since one proof of the whole run takes several times as long.
spec fn is_starting(run: Run, step: Step, site: HealthyTrap) -> Bool {
  run.step == step and run.limits == site.limits and not run.is_signed_off and not run.is_bypassed
}

fn isolates_and_vents(edit run: Run, site: HealthyTrap) -> Bool {
  proved require is_starting(run, :isolate, site) and run.positions == Positions {}
  claim result and is_starting(run, :purge, site) and run.positions.lock is :unknown

  moves(edit run, site.on_line(), :close(:kicker))
    and moves(edit run, site.on_line(), :close(:equalizer))
    and moves(edit run, site.on_line(), :close(:mainline))
    and moves(edit run, site.on_line(), :close(:purge))
    and run.advance(site.on_line()) is :step_done
    and moves(edit run, site.on_line(), :open(:vent))
    and run.advance(site.vented()) is :step_done
}

fn purges(edit run: Run, site: HealthyTrap) -> Bool {
  proved require is_starting(run, :purge, site) and run.positions.lock is :unknown
  claim result and is_starting(run, Step.purge.next(run.trap), site) and run.positions.lock is :shut

  moves(edit run, site.vented(), :lock_door)
    and moves(edit run, site.vented(), :open(:purge))
    and asks_for(edit run, site.vented(), :purged)
    and moves(edit run, site.vented(), :close(:purge))
    and run.advance(site.vented()) is :step_done
}

fn opens_and_shuts_door(edit run: Run, site: HealthyTrap) -> Bool {
  proved require is_starting(run, Step.purge.next(run.trap), site) and run.positions.lock is :shut
  claim result and is_starting(run, :purge_air, site) and run.positions.purge is :shut

  door_open = Reading { ..site.vented(), door: :open }
  handled: Event = if run.trap is :launcher { :pig_loaded } else { :pig_unloaded }
  moves(edit run, site.vented(), :unlock_door)
    and asks_for(edit run, door_open, handled)
    and run.advance(door_open) is :step_done
    and moves(edit run, site.vented(), :lock_door)
    and run.advance(site.vented()) is :step_done
}

fn purges_air(edit run: Run, site: HealthyTrap) -> Bool {
  proved require is_starting(run, :purge_air, site) and run.positions.purge is :shut
  claim result and is_starting(run, Step.purge_air.next(run.trap, run.job), site)
  claim run.positions.is_isolated() and run.positions.vent is :open

  moves(edit run, site.vented(), :open(:purge))
    and asks_for(edit run, site.vented(), :air_purged)
    and moves(edit run, site.vented(), :close(:purge))
    and run.advance(site.vented()) is :step_done
}

fn stops(edit run: Run, site: HealthyTrap) -> Bool {
  proved require is_starting(run, :stand_by, site) and run.positions.vent is :open
  proved require run.job is :door_only
  claim result and run.step is :ended(:completed)

  moves(edit run, site.vented(), :close(:vent))
    and run.advance(site.vented()) is :step_done
    and run.advance(site.vented()) is :step_done
}

fn holds(edit run: Run, site: HealthyTrap) -> Bool {
  proved require is_starting(run, :stand_by, site) and run.positions.vent is :open
  proved require run.job is :hold_for_release
  claim result and is_starting(run, :equalize, site)
  claim run.positions.is_isolated() and run.positions.vent is :shut

  moves(edit run, site.vented(), :close(:vent))
    and asks_for(edit run, site.vented(), :released)
    and run.advance(site.vented()) is :step_done
}

fn equalizes(edit run: Run, site: HealthyTrap) -> Bool {
  proved require is_starting(run, :equalize, site) and run.positions.is_isolated()
  proved require run.positions.vent == if run.job is :pass_pig { :open } else { :shut }
  claim result and is_starting(run, :kick, site) and is_only_equalizer_open(run.positions)

  (run.job is :hold_for_release or moves(edit run, site.vented(), :close(:vent)))
    and moves(edit run, site.vented(), :open(:equalizer))
    and run.advance(site.on_line()) is :step_done
}

spec fn is_only_equalizer_open(at: Positions) -> Bool {
  at.equalizer is :open and at.kicker is :shut and at.mainline is :shut
}

fn kicks(edit run: Run, site: HealthyTrap) -> Bool {
  proved require is_starting(run, :kick, site) and is_only_equalizer_open(run.positions)
  claim result and run.step is :ended(:completed)

  passed: Event = if run.trap is :launcher { :pig_launched } else { :pig_received }
  moves(edit run, site.on_line(), :open(:mainline))
    and moves(edit run, site.on_line(), :open(:kicker))
    and moves(edit run, site.on_line(), :close(:equalizer))
    and asks_for(edit run, site.on_line(), passed)
    and run.advance(site.on_line()) is :step_done
    and moves(edit run, site.on_line(), :close(:kicker))
    and moves(edit run, site.on_line(), :close(:mainline))
    and run.advance(site.on_line()) is :step_done
}

// Returns whether the run issues this command next, and then accepts its confirmation.
fn moves(edit run: Run, reading: Reading, command: Command) -> Bool {
  run.advance(reading) == :move(command) and accepts(edit run, :moved(command))
}

// Returns whether the run waits for this event next, and then accepts it.
fn asks_for(edit run: Run, reading: Reading, event: Event) -> Bool {
  run.advance(reading) == :wait(:confirmation(event)) and accepts(edit run, event)
}

fn accepts(edit run: Run, event: Event) -> Bool {
  run.confirm(event) catch _ { return false }
  true
}
