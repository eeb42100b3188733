// Laws about many calls on one run. They're only here to be proved, and importers can't call them.
// Each part has one subject.

import ./pigtrap {
  AbortReason, Action, Command, Event, Job, Limits, Millibars, Position, Positions, Reading, Run,
  Step, Trap,
}
import ./watcher { Part, Watcher }

part laws/harmless, laws/abort_ends, laws/healthy_trap
