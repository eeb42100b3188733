// What someone would know of a trap from watching its commands and confirmations, and what they'd
// call harm. It's here for proved.stet. It shares no code with a run and reads none of its fields,
// so a slip in how a run keeps track of its valves can't hide from it.

import ./pigtrap { Command, Condition, Event, Job, Limits, Millibars, Reading, Valve }

// A part may be `ajar` from the moment that it's told to open, or to leave the open position.
pub type State = as_found | shut | ajar | open

// `awaited` is the part's last command, until that's confirmed.
pub data Part { state: State = :as_found, awaited: Command? = none }

pub data Watcher {
  valves: [Part; 5] = [Part {}; 5],
  // This is `open` when the door is unlocked.
  lock: Part = Part {},
  // These two start again when the door's unlock is commanded.
  has_switch_read_open: Bool = false,
  is_checked_by_hand: Bool = false,
  // Once the purge valve has been told to open, more pressure than a purge can cause is product.
  has_purge_begun: Bool = false,
  has_refilled: Bool = false,
  // Air comes in whenever the door is unlocked, and a trap that's found may hold some already.
  may_hold_air: Bool = true,
  is_released: Bool = false,
}

pub fn Watcher.valve(self, valve: Valve) -> Part { @valves[Int(valve)] }

fn Watcher.part(self, command: Command) -> edit Part {
  if command is :open(valve) | :close(valve) { @valves[Int(valve)] } else { @lock }
}

pub fn Watcher.see_reading(edit self, reading: Reading, limits: Limits) {
  if reading.door is :open and @lock.state is :ajar | :open { @has_switch_read_open = true }
  if @has_purge_begun and reading.trap is some(trap) and trap > limits.purge_limit {
    @has_refilled = true
  }
}

pub fn Watcher.see_command(edit self, command: Command) {
  edit part = @part(command)
  part.awaited = command
  if command is :open(_) | :unlock_door or part.state is :open { part.state = :ajar }

  if command is :open(:purge) { @has_purge_begun = true }
  if command is :unlock_door {
    @has_switch_read_open = false
    @is_checked_by_hand = false
    @may_hold_air = true
  }
}

// Returns false if the part's last command wasn't this one, or had been confirmed already.
pub fn Watcher.see_confirmation(edit self, command: Command) -> Bool {
  edit part = @part(command)
  if part.awaited != command { return false }
  part = Part { state: if command is :open(_) | :unlock_door { :open } else { :shut } }
  true
}

// A gas test counts only with gas flowing through a locked trap, and a release only once that trap
// is ready to go on line.
pub fn Watcher.see_event(edit self, event: Event) {
  is_gas_flowing = @valve(:purge).state is :open and @valve(:vent).state is :open
  if event is :air_purged and is_gas_flowing and @lock.state is :shut { @may_hold_air = false }
  if event is :released and @is_standing_by() { @is_released = true }
}

// Whether the sensors make it safe to send this command now.
pub fn Watcher.permits(self, command: Command, reading: Reading, limits: Limits) -> Bool {
  if command is :close(_) | :lock_door { return true }
  trap = reading.trap else return false
  line = reading.line else return false
  if not is_possible(trap) or not is_possible(line) { return false }

  is_equalized = Int(max(trap, line)) - min(trap, line) <= limits.equalizing_tolerance
  is_door_shut = @is_checked_by_hand or reading.door is :shut

  match command {
    :unlock_door => @is_trap_empty(reading, limits)
    :open(:purge) => reads_vented(reading, limits) and is_door_shut
    :open(:equalizer) => @is_door_proven(reading)
    :open(:kicker | :mainline) => @is_door_proven(reading) and is_equalized
    :open(:vent) | :close(_) | :lock_door => true
  }
}

// A run mustn't keep the crew at a door with pressure behind it, or with either gauge down.
pub fn Watcher.permits_wait(self, condition: Condition, reading: Reading, limits: Limits) -> Bool {
  is_for_crew_at_door =
    condition is :door_shut | :door_opened | :confirmation(:pig_loaded | :pig_unloaded)

  not is_for_crew_at_door or (@is_trap_empty(reading, limits) and is_possible(reading.line))
}

// A slow part may move on any scan until it's confirmed, so an unlock or an opening of the kicker
// can stand only while the sensors allow. The kicker is held just to the door, since once it starts
// to open, a difference in pressure is what drives the pig.
pub fn Watcher.lets_stand(self, reading: Reading, limits: Limits) -> Bool {
  if @lock.awaited == :unlock_door and not @may_door_be_free(reading, limits) { return false }
  @valve(:kicker).awaited != :open(:kicker) or @is_door_proven(reading)
}

// Whether the crew could open a shut door on a trap that isn't known to be vented.
pub fn Watcher.is_door_a_danger(self, reading: Reading, limits: Limits) -> Bool {
  @lock.state is :open and reading.door is :shut and not @may_door_be_free(reading, limits)
}

// Whether the door is neither locked nor being locked, though nothing shows it standing open.
pub fn Watcher.is_door_left_free(self, reading: Reading) -> Bool {
  is_secured = @lock.state is :shut or @lock.awaited == :lock_door
  not is_secured and (@is_checked_by_hand or reading.door is not :open)
}

// A site that rides out dropouts can do without the line's pressure here, but never the trap's.
fn Watcher.may_door_be_free(self, reading: Reading, limits: Limits) -> Bool {
  is_line_excused = reading.line is none and limits.dropout_limit > 0
  @is_trap_empty(reading, limits) and (is_possible(reading.line) or is_line_excused)
}

// Whether the trap reads vented, and no product has come back into it since its purge began.
fn Watcher.is_trap_empty(self, reading: Reading, limits: Limits) -> Bool {
  reads_vented(reading, limits) and not @has_refilled
}

fn reads_vented(reading: Reading, limits: Limits) -> Bool {
  reading.trap is some(trap) and is_possible(trap) and trap < limits.venting_limit
}

fn is_possible(pressure: Millibars?) -> Bool { pressure is some(millibars) and millibars > -1100 }

fn Watcher.is_door_proven(self, reading: Reading) -> Bool {
  @is_checked_by_hand or (reading.door is :shut and @has_switch_read_open)
}

// Whether the parts are safe together, however far each has got with its last command.
pub fn Watcher.is_safe(self) -> Bool {
  is_on_line = @may_be_on_line()
  if is_on_line and @valve(:vent).state is not :shut { return false }
  if (is_on_line or @may_be_open(:purge)) and @lock.state is not :shut { return false }
  if @may_be_open(:vent) and not @is_off_line() { return false }
  @lock.state is :as_found | :shut or (@valve(:vent).state is :open and @is_isolated())
}

// Product mustn't meet air, or reach a trap that the control room thinks is off the line.
pub fn Watcher.is_safe_for(self, job: Job) -> Bool {
  is_line_wanted = match job {
    :pass_pig => true
    :hold_for_release => @is_released
    :door_only => false
  }

  not @may_be_on_line() or (is_line_wanted and not @may_hold_air)
}

// Whether the trap is sealed with no air in it, as a completed run has to leave it.
pub fn Watcher.is_standing_by(self) -> Bool {
  @is_isolated() and @valve(:vent).state is :shut and @lock.state is :shut and not @may_hold_air
}

// Whether the trap can be left: it's isolated, and no unlock is still to happen.
pub fn Watcher.is_at_rest(self) -> Bool { @is_isolated() and @lock.awaited != :unlock_door }

fn Watcher.may_be_open(self, valve: Valve) -> Bool { @valve(valve).state is :ajar | :open }

fn Watcher.may_be_on_line(self) -> Bool {
  @may_be_open(:kicker) or @may_be_open(:equalizer) or @may_be_open(:mainline)
}

fn Watcher.is_off_line(self) -> Bool {
  @valve(:kicker).state is :shut
    and @valve(:equalizer).state is :shut
    and @valve(:mainline).state is :shut
}

fn Watcher.is_isolated(self) -> Bool { @is_off_line() and @valve(:purge).state is :shut }
