// Steps a pipeline's launcher or receiver trap through one run.

pub module

import ./sensors
import ./steps
import ./valves

must not panic

pub type Millibars = sensors.Millibars
pub type DoorSwitch = sensors.DoorSwitch
pub type Reading = sensors.Reading
pub type Limits = sensors.Limits
pub type Valve = valves.Valve
pub type Command = valves.Command
pub type Position = valves.Position
pub type Positions = valves.Positions
pub type Trap = steps.Trap
pub type Step = steps.Step
pub type AbortReason = steps.AbortReason
pub type Outcome = steps.Outcome
