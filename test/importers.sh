#!/bin/sh
# Builds small programs that add the package, to show what the compiler lets a site do with it.
set -e

package=$PWD
site=$(mktemp -d)
trap 'rm -rf "$site"' EXIT
cd "$site"
mkdir src
cp "$package/package.stet" .
stet add "$package" acme/pigtrap > log 2>&1
cp package.stet unlimited

# Writes a program that starts a run, does $1 with it, and has $2 as its only limit.
write() {
  cp unlimited package.stet
  if [ -n "$2" ]; then printf 'limits\n  %s\n' "$2" >> package.stet; fi
  cat > src/main.stet <<END
import acme/pigtrap { Limits, Reading, Run }

fn stop(take run: Run) {
  run.abort(:operator_stop)
  while not run.has_ended() {
    if run.advance(Reading { door: :faulty, trap: none, line: none }) is :move(command) {
      run.confirm(:moved(command)) catch _ {}
    }
  }

  Console.print("{run.finish()}")
}

fn main() {
  var run = Run.start(:launcher, Limits { venting_limit: 50, equalizing_tolerance: 500 })
  $1
}
END
}

builds() {
  write "$1" "$2"
  stet build > log 2>&1 || { cat log; exit 1; }
  [ "$(tmp/main)" = "aborted(operator_stop)" ]
}

# The third argument is what the refusal has to say.
is_refused() {
  write "$1" "$2"
  if stet build > log 2>&1; then echo "this was built: $1"; exit 1; fi
  grep -q "$3" log || { cat log; exit 1; }
}

bypass='run.bypass_door_proof() catch _ {}
  stop(run)'
builds "$bypass" ''
for ban in 'nobody may use acme/pigtrap.Run.bypass_door_proof' 'nobody may use other opt-outs'; do
  builds 'stop(run)' "$ban"
  is_refused "$bypass" "$ban" 'over-limits.*bypass_door_proof'
done

is_refused 'run.is_bypassed = true
  stop(run)' '' 'private-field'
is_refused 'run.abort(:operator_stop)' '' 'not-finished'
is_refused 'run.confirm(:purged)
  stop(run)' '' 'not-finished'
is_refused 'stop(run)
  stop(run)' '' 'use-after-move'
