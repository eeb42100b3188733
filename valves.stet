// The valves and the door's lock, and what a run knows of their positions.

// The mainline valve is the one that the pig passes through. The kicker carries the flow that
// drives the pig, the equalizer is a small valve around it, and the purge valve lets in inert gas.
pub type Valve = kicker | equalizer | mainline | purge | vent

pub type Command = open(Valve) | close(Valve) | unlock_door | lock_door

// A part is `opening` or `closing` from its command until the control system confirms the move.
// The lock is `open` when the door is unlocked.
pub type Position = unknown | opening | open | closing | shut

pub data Positions {
  kicker: Position = :unknown,
  equalizer: Position = :unknown,
  mainline: Position = :unknown,
  purge: Position = :unknown,
  vent: Position = :unknown,
  lock: Position = :unknown,
}

// The valves that let pressure into the trap, in the order in which they're told to close. The
// kicker is first since it drives the pig. But a run doesn't wait for it to shut before it tells
// the others, so the mainline valve may still close on a pig.
pub const inlets: [Valve; 4] = [:kicker, :equalizer, :mainline, :purge]

pub fn Positions.is_isolated(self) -> Bool {
  claim result
    == (@kicker is :shut and @equalizer is :shut and @mainline is :shut and @purge is :shut)

  inlets.all(valve => @is_done(:close(valve)))
}

pub fn Positions.is_under_way(self, command: Command) -> Bool {
  @moved_by(command) == command.travel()
}

pub fn Positions.is_done(self, command: Command) -> Bool { @moved_by(command) == command.target() }

pub fn Positions.was_issued(self, command: Command) -> Bool {
  @is_under_way(command) or @is_done(command)
}

pub fn Positions.after_issuing(self, command: Command) -> Positions {
  @placing(command, command.travel())
}

pub fn Positions.after_confirming(self, command: Command) -> Positions {
  @placing(command, command.target())
}

// Returns these positions, but with the part that the command moves as `unknown`.
pub fn Positions.forgetting(self, command: Command) -> Positions { @placing(command, :unknown) }

fn Command.travel(self) -> Position {
  if self is :open(_) | :unlock_door { :opening } else { :closing }
}

fn Command.target(self) -> Position {
  if self is :open(_) | :unlock_door { :open } else { :shut }
}

// Returns the position of the part that the command moves.
fn Positions.moved_by(self, command: Command) -> Position {
  match command {
    :open(valve) | :close(valve) => match valve {
      :kicker => @kicker
      :equalizer => @equalizer
      :mainline => @mainline
      :purge => @purge
      :vent => @vent
    }
    :unlock_door | :lock_door => @lock
  }
}

fn Positions.placing(self, command: Command, position: Position) -> Positions {
  match command {
    :open(valve) | :close(valve) => match valve {
      :kicker => Positions { ..self, kicker: position }
      :equalizer => Positions { ..self, equalizer: position }
      :mainline => Positions { ..self, mainline: position }
      :purge => Positions { ..self, purge: position }
      :vent => Positions { ..self, vent: position }
    }
    :unlock_door | :lock_door => Positions { ..self, lock: position }
  }
}
