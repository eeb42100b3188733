// Which readings abort a run, and which dropouts it rides out.

part of pigtrap

// No reading holds up isolation.
fn Run.heeds_sensors(self) -> Bool { @step is not :isolate | :shut_in(_) | :ended(_) }

fn Run.is_dropout(self, reading: Reading) -> Bool {
  @heeds_sensors() and reading.lacks_a_pressure()
}

// Returns why the run can't safely go on, if it can't. On a dropout that can be ridden out, it goes
// by the sensors that still work.
fn Run.hazard(self, reading: Reading) -> AbortReason? {
  if not @heeds_sensors() { return none }
  if reading.has_gauge_fault() and not @can_ride_out(reading) { return :gauge_fault }

  is_door_free = @step is not :vent and not @positions.is_done(:lock_door)
  shows_pressure = reading.trap is not none and not reading.is_vented(@limits)
  if is_door_free and shows_pressure { return :pressure_at_door }
  if @must_hold_no_product() and reading.is_above_purge_limit(@limits) { return :trap_refilled }

  is_switch_lost = @is_dropout(reading) and reading.door is :faulty
  if @positions.was_issued(:lock_door) and not @takes_door_as_shut(reading) and not is_switch_lost {
    return :door_not_shut
  }

  none
}

// Waiting doesn't stop a part that's already moving. So whatever the limit, the door can't go on
// unlocking without the trap's pressure, nor the kicker opening without the door's proof.
fn Run.can_ride_out(self, reading: Reading) -> Bool {
  if reading.has_impossible_pressure() { return false }
  if @positions.is_under_way(:unlock_door) and reading.trap is none { return false }
  if @positions.is_under_way(:open(:kicker)) and reading.door is :faulty and not @is_bypassed {
    return false
  }

  @dropouts < @limits.dropout_limit
}

// Product mustn't come back between the purge valve's command and the unlock's, since the crew is
// about to open the trap. Nor may it meet the air that's locked in afterward, and ignite.
fn Run.must_hold_no_product(self) -> Bool {
  match @step {
    :purge => @positions.was_issued(:open(:purge)) or @is_signed_off
    :load | :unload => not @positions.was_issued(:unlock_door)
    :close_door => @positions.is_done(:lock_door)
    :purge_air => true
    else => false
  }
}
