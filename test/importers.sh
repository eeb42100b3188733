#!/bin/sh
# Builds small programs that add the package, to show what the compiler lets a site do with it.
set -e

package=$PWD
site=$(mktemp -d)
trap 'rm -rf "$site"' EXIT
cd "$site"
mkdir src
cp "$package/package.stet" .
stet add "$package" acme/pigtrap > log 2>&1
cp package.stet unlimited

# Writes a program that starts a run, does $1 with it, and has $2 as its only limit.
write() {
  cp unlimited package.stet
  if [ -n "$2" ]; then printf 'limits\n  %s\n' "$2" >> package.stet; fi
  cat > src/main.stet <<END
import acme/pigtrap { Limits, Reading, Run }

fn stop(take run: Run) {
  run.abort(:operator_stop)
  while not run.has_ended() {
    if run.advance(Reading { door: :faulty, trap: none, line: none }) is :move(command) {
      run.confirm(:moved(command)) catch _ {}
    }
  }

  Console.print("{run.finish()}")
}

fn main() {
  var run = Run.start(:launcher, Limits { venting_limit: 50, equalizing_tolerance: 500, purge_limit: 2000 })
  $1
}
END
}

# These run a command of stet's on the program. A failure has to say $2.
passes() {
  stet "$1" > log 2>&1 || { cat log; exit 1; }
}

fails() {
  if stet "$1" > log 2>&1; then echo "stet $1 passed this:"; cat src/main.stet; exit 1; fi
  grep -q "$2" log || { cat log; exit 1; }
}

builds() {
  write "$1" "$2"
  passes build
  [ "$(tmp/main)" = "aborted(operator_stop)" ]
}

# The third argument is what the refusal has to say.
is_refused() {
  write "$1" "$2"
  fails build "$3"
}

bypass='run.bypass_door_proof() catch _ {}
  stop(run)'
builds "$bypass" ''
for ban in 'nobody may use acme/pigtrap.Run.bypass_door_proof' 'nobody may use other opt-outs'; do
  builds 'stop(run)' "$ban"
  is_refused "$bypass" "$ban" 'over-limits.*bypass_door_proof'
done

is_refused 'run.is_bypassed = true
  stop(run)' '' 'private-field'
is_refused 'run.job = :door_only
  stop(run)' '' 'private-field'
is_refused 'run.abort(:operator_stop)' '' 'not-finished'
is_refused 'run.confirm(:purged)
  stop(run)' '' 'not-finished'
is_refused 'stop(run)
  stop(run)' '' 'use-after-move'

# A site can't make up a run, or take one apart to be rid of it.
is_refused 'stop(Run { trap: :launcher, limits: run.limits, job: :pass_pig, step: :kick })
  stop(run)' '' 'private-field'
is_refused 'Run { step, .. } = take run
  Console.print("{step}")' '' 'not-yours'

# The proofs call the bypass, so they mustn't be a way around its ban.
write '(other, _) = proved.does_harm(:launcher, run.limits, run.job, [:bypass])
  stop(other)
  stop(run)' ''
{ echo 'import acme/pigtrap/proved'; cat src/main.stet; } > main && mv main src/main.stet
fails check 'not-listed'

is_refused '_ = Limits { venting_limit: 0, equalizing_tolerance: 0, purge_limit: 1 }
  stop(run)' '' 'literal-range.*venting_limit'
is_refused '_ = Limits { venting_limit: 1, equalizing_tolerance: -1, purge_limit: 1 }
  stop(run)' '' 'literal-range.*equalizing_tolerance'
builds '_ = Limits { venting_limit: 50, equalizing_tolerance: 0, purge_limit: 50 }
  stop(run)' ''
is_refused '_ = Limits { venting_limit: 50, equalizing_tolerance: 0, purge_limit: 49 }
  stop(run)' '' 'literal-range.*Limits'
is_refused '_ = Limits { venting_limit: 50, equalizing_tolerance: 0 }
  stop(run)' '' 'missing-field.*Limits'
is_refused '_ = Limits { venting_limit: 1, equalizing_tolerance: 0, purge_limit: 1, dropout_limit: -1 }
  stop(run)' '' 'literal-range.*dropout_limit'

# Finishing a run too early builds, but its proof fails, so it can't be released.
write 'run.abort(:operator_stop)
  _ = run.finish()' ''
fails prove "a caller doesn't meet this .proved require"

# Writes the README's example as the program, followed by standard input.
write_example() {
  { sed -n '/^```stet$/,/^```$/{/^```/!p;}' "$package/README.md"; cat; } > src/main.stet
}

# Callers copy the example, which has to pass that proof.
write_example <<'END'

type DeadStation {}

DeadStation is Station {
  fn next_scan(self) -> Station.next_scan { :ok(no_signal) }
  fn send(self, _command: Command) {}
  fn is_in_position(self, _command: Command) -> Bool { true }
  fn has_happened(self, _event: Event) -> Bool { true }
  fn is_stop_pressed(self) -> Bool { false }
}

fn main() {
  with Station = DeadStation {} { Console.print("{launch()}") }
}
END
passes prove
passes build
[ "$(tmp/main)" = "aborted(gauge_fault)" ]

# This station does just what the example's comments ask. One of its commands takes ten scans.
write_example <<'END'

type SlowStation {
  slow_command: Int,
  commands_sent: Int = 0,
  scan: Int = 0,
  moving: List<(Command, Int)> = [],
  // It begins so that every command has a part to move.
  open_valves: Set<pigtrap.Valve> = Set.of([pigtrap.Valve.kicker, :equalizer, :mainline, :purge]),
  is_locked: Bool = false,
  door_shuts_at: Int = 0,
  pressure: i32 = 60_000,
  this_run: List<Event> = [],
}

fn SlowStation.carry_out(edit self, command: Command) {
  match command {
    :open(valve) => @open_valves.add(valve)
    :close(valve) => _ = @open_valves.swap_remove(valve)
    :lock_door | :unlock_door => @is_locked = command is :lock_door
  }

  @this_run.push(:moved(command))
  match command {
    :open(:vent) => @pressure = 0
    :open(:purge) => @this_run.push(if @this_run.has(:pig_loaded) { :air_purged } else { :purged })
    :unlock_door => {
      @door_shuts_at = @scan + 3
      @this_run.push(:pig_loaded)
    }
    :open(:equalizer) => @pressure = 60_000
    :open(:kicker) => @this_run.push(:pig_launched)
    else => {}
  }
}

SlowStation is Station {
  fn next_scan(edit self) -> Station.next_scan {
    @scan += 1
    if @scan > 500 { panic("the run is stuck") }
    for (command, due) in copy @moving {
      if due == @scan { @carry_out(command) }
    }

    door: pigtrap.DoorSwitch = if @scan < @door_shuts_at { :open } else { :shut }
    :ok(Reading { door, trap: @pressure, line: 60_000 })
  }

  fn send(edit self, command: Command) {
    if command is :open(_) | :unlock_door and @moving.any(((_, due)) => due > @scan) {
      panic("{command} was sent while command {@slow_command} was still under way")
    }

    @moving.push((command, @scan + (if @commands_sent == @slow_command { 10 } else { 1 })))
    @commands_sent += 1
  }

  fn is_in_position(self, command: Command) -> Bool {
    match command {
      :open(valve) => @open_valves.has(valve)
      :close(valve) => not @open_valves.has(valve)
      :lock_door => @is_locked
      :unlock_door => not @is_locked
    }
  }

  fn has_happened(self, event: Event) -> Bool { @this_run.has(event) }
  fn is_stop_pressed(self) -> Bool { false }
}

fn main() {
  commands_in_a_run = 19
  for slow_command in 0..commands_in_a_run {
    var station = SlowStation { slow_command }
    with Station = edit station {
      if launch() is not :completed { panic("the run was aborted") }
    }

    if not station.open_valves.is_empty() { panic("the run completed with a valve open") }
    if station.commands_sent != commands_in_a_run { panic("a command was never the slow one") }
  }
}
END
passes build
tmp/main
