// What the sequencer reads from a trap, and the site's limits that it judges the pressures by.

// Pressure above the air outside, so a vented trap reads about 0.
pub type Millibars = i32

pub type DoorSwitch = shut | open | faulty

// A pressure is none if its gauge has failed, or if its reading didn't arrive on this scan.
pub data Reading { door: DoorSwitch, trap: Millibars?, line: Millibars? }

pub data Limits {
  venting_limit: Millibars where it > 0,
  equalizing_tolerance: Millibars where it >= 0,
  // The highest trap pressure that the site's purge can cause.
  purge_limit: Millibars,
  // How many scans in a row may lack a pressure before a run gives up.
  dropout_limit: Int where it >= 0 = 0,
} where purge_limit >= venting_limit

// No real pressure is this far below the air's. A gauge with a broken wire often reads lower, and
// would otherwise pass for a vented trap.
const below_any_vacuum = -1100

// Whether a pressure is missing or impossible. That's true of a dropout too, so it doesn't mean
// that a run will abort with `gauge_fault`.
pub fn Reading.has_gauge_fault(self) -> Bool { @lacks_a_pressure() or @has_impossible_pressure() }

pub fn Reading.lacks_a_pressure(self) -> Bool { @trap is none or @line is none }

pub fn Reading.has_impossible_pressure(self) -> Bool {
  is_impossible(@trap) or is_impossible(@line)
}

fn is_impossible(pressure: Millibars?) -> Bool {
  pressure is some(millibars) and millibars <= below_any_vacuum
}

pub fn Reading.is_vented(self, limits: Limits) -> Bool {
  claim result == (@trap is some(trap) and -1100 < trap < limits.venting_limit)

  @trap is some(trap) and not is_impossible(trap) and trap < limits.venting_limit
}

pub fn Reading.is_above_purge_limit(self, limits: Limits) -> Bool {
  @trap is some(trap) and trap > limits.purge_limit
}

pub fn Reading.is_equalized(self, limits: Limits) -> Bool {
  claim result
    == (@trap is some(trap)
      and @line is some(line)
      and min(trap, line) > -1100
      and line - limits.equalizing_tolerance <= trap <= line + limits.equalizing_tolerance)

  @trap is some(trap)
    and @line is some(line)
    and not @has_impossible_pressure()
    and (Int(trap) - line).abs() <= limits.equalizing_tolerance
}
