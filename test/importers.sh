#!/bin/sh
# Builds small programs that add the package, to show what the compiler lets a site do with it.
set -e
. test/site.sh

cp package.stet unlimited

# Writes a program that starts a run, does $1 with it, and has $2 as its only limit.
write() {
  cp unlimited package.stet
  if [ -n "$2" ]; then printf 'limits\n  %s\n' "$2" >> package.stet; fi
  cat > src/main.stet <<END
import acme/pigtrap { Limits, Reading, Run }

fn stop(take run: Run) {
  run.abort(:operator_stop)
  while not run.has_ended() {
    if run.advance(Reading { door: :faulty, trap: none, line: none }) is :move(command) {
      run.confirm(:moved(command)) catch _ {}
    }
  }

  Console.print("{run.finish()}")
}

fn main() {
  var run = Run.start(:launcher, Limits { venting_limit: 50, equalizing_tolerance: 500, purge_limit: 2000 })
  $1
}
END
}

# Runs the command $1 of stet's, which has to fail and say $2.
fails() {
  if stet "$1" > log 2>&1; then echo "stet $1 passed this:"; cat src/main.stet; exit 1; fi
  grep -q "$2" log || { cat log; exit 1; }
}

builds() {
  write "$1" "$2"
  passes build
  [ "$(tmp/main)" = "aborted(operator_stop)" ]
}

# The third argument is what the refusal has to say.
is_refused() {
  write "$1" "$2"
  fails build "$3"
}

bypass='run.bypass_door_proof() catch _ {}
  stop(run)'
builds "$bypass" ''
for ban in 'nobody may use acme/pigtrap.Run.bypass_door_proof' 'nobody may use other opt-outs'; do
  builds 'stop(run)' "$ban"
  is_refused "$bypass" "$ban" 'over-limits.*bypass_door_proof'
done

is_refused 'run.is_bypassed = true
  stop(run)' '' 'private-field'
is_refused 'run.job = :door_only
  stop(run)' '' 'private-field'
is_refused 'run.abort(:operator_stop)' '' 'not-finished'
is_refused 'run.confirm(:purged)
  stop(run)' '' 'not-finished'
is_refused 'stop(run)
  stop(run)' '' 'use-after-move'

# A site can't make up a run, or take one apart to be rid of it.
is_refused 'stop(Run { trap: :launcher, limits: run.limits, job: :pass_pig, step: :kick })
  stop(run)' '' 'private-field'
is_refused 'Run { step, .. } = take run
  Console.print("{step}")' '' 'not-yours'

# The proofs call the bypass, so they mustn't be a way around its ban.
write '(other, _) = proved.does_harm(:launcher, run.limits, run.job, [:bypass])
  stop(other)
  stop(run)' ''
{ echo 'import acme/pigtrap/proved'; cat src/main.stet; } > main && mv main src/main.stet
fails check 'not-listed'

is_refused '_ = Limits { venting_limit: 0, equalizing_tolerance: 0, purge_limit: 1 }
  stop(run)' '' 'literal-range.*venting_limit'
is_refused '_ = Limits { venting_limit: 1, equalizing_tolerance: -1, purge_limit: 1 }
  stop(run)' '' 'literal-range.*equalizing_tolerance'
builds '_ = Limits { venting_limit: 50, equalizing_tolerance: 0, purge_limit: 50 }
  stop(run)' ''
is_refused '_ = Limits { venting_limit: 50, equalizing_tolerance: 0, purge_limit: 49 }
  stop(run)' '' 'literal-range.*Limits'
is_refused '_ = Limits { venting_limit: 50, equalizing_tolerance: 0 }
  stop(run)' '' 'missing-field.*Limits'
is_refused '_ = Limits { venting_limit: 1, equalizing_tolerance: 0, purge_limit: 1, dropout_limit: -1 }
  stop(run)' '' 'literal-range.*dropout_limit'

# Finishing a run too early builds, but its proof fails, so it can't be released.
write 'run.abort(:operator_stop)
  _ = run.finish()' ''
fails prove "a caller doesn't meet this .proved require"
