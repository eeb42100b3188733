#!/bin/sh
# Checks that `Run.start` is the only public way to get a run, so that none can skip its purge.
# Claims say how that run begins, and what a method on `edit self` may do to it. But no claim binds
# a function that's added later, and builds a run or is handed one.
set -e

package=$PWD
scratch=$(mktemp -d)
trap 'rm -rf "$scratch"' EXIT

# Prints each public declaration that could make, hold or change a run, other than as a method's
# `self` or `edit self`. Any type counts as a run unless the interface shows all that's in it.
ways_to_a_run() {
  for module in $(grep -l '^pub module' ./*.stet); do stet doc "$module" -v; done \
    | sed -E '/^[a-z_]+ has: /d; s/"[^"]*"//g; s| *//.*||' > "$scratch/interface"

  shown=$(sed -nE 's/^pub (data (\w+)|type (\w+) =).*/\2\3/p' "$scratch/interface" | paste -sd '|')
  while IFS= read -r line; do
    if printf '%s\n' "$line" \
      | sed -E 's/fn Run\.\w+\((edit )?self\b//' \
      | grep -oE '\b[A-Z]\w*' \
      | grep -qvxE "$shown|Bool|Int|Str|Text|List|Shown"
    then
      printf '%s\n' "$line"
    fi
  done < "$scratch/interface"
}

cat > "$scratch/allowed" <<'END'
pub unique type Run {
pub fn Run.start(trap: Trap, limits: Limits, job: Job = :pass_pig) -> Run
pub fn Run.finish(take self) -> Outcome proved require @has_ended()
END

ways_to_a_run | diff "$scratch/allowed" - || {
  echo 'Run.start has to be the only public way to get a run, and only its methods may change one.'
  exit 1
}

# The rest tries that check on copies of the package. This adds $2 to the file $1, and goes there.
plant() {
  cd "$scratch"
  rm -rf copy
  mkdir copy
  cp -R "$package"/*.stet "$package"/laws copy
  cd copy
  printf '\n%s\n' "$2" >> "$1"
  stet check --fix > ../log 2>&1 || { cat ../log; exit 1; }
}

is_caught() {
  plant "$1" "$2"
  ways_to_a_run | grep -q resume || { echo "This wasn't caught: $2"; exit 1; }
}

at_load='Run { trap, limits, job: :pass_pig, step: :load, is_past_vent: true, positions: Positions {
  kicker: :shut, equalizer: :shut, mainline: :shut, purge: :shut, vent: :open, lock: :shut } }'

is_caught pigtrap.stet "pub fn Run.resume(trap: Trap, limits: Limits) -> Run { $at_load }"
is_caught pigtrap.stet "type Saved { pub run: Run }
pub fn resume(trap: Trap, limits: Limits) -> Saved { Saved { run: $at_load } }"
is_caught pigtrap.stet 'pub fn resume(edit run: Run) { run.positions.kicker = :shut }'
is_caught pigtrap.stet 'pub fn Run.resume(take self) -> Run {
  @positions.kicker = :shut
  self
}'
is_caught restart.stet 'pub module
import ./pigtrap { Limits, Reading, Run }
pub fn resume(limits: Limits) -> Run {
  var run = Run.start(:launcher, limits)
  _ = run.advance(Reading { door: :shut, trap: 0, line: 0 })
  run
}'

plant pigtrap.stet 'pub fn Run.is_loading(self) -> Bool { @step is :load }'
ways_to_a_run | diff "$scratch/allowed" -
