// Steps a pipeline's launcher or receiver trap through one run.

pub module

import ./sensors

must not panic

pub type Millibars = sensors.Millibars
pub type DoorSwitch = sensors.DoorSwitch
pub type Reading = sensors.Reading
pub type Limits = sensors.Limits
