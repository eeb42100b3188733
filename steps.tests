fn steps_of(trap: Trap) -> List<Step> {
  var step = Step.isolate, steps: List<Step> = [step]
  while step is not :ended(_) {
    step = step.next(trap)
    steps.push(step)
  }

  steps
}

test "a launcher is loaded and a receiver is unloaded, each after its purge" {
  (trap, pig_step) = each((Trap.launcher, Step.load), (Trap.receiver, Step.unload))
  expect steps_of(trap) == [
    :isolate,
    :vent,
    :purge,
    pig_step,
    :close_door,
    :purge_air,
    :equalize,
    :kick,
    :shut_in(:completed),
    :ended(:completed),
  ]
}

test "an abort keeps its name to the end" (trap: Trap, reason: AbortReason) {
  expect Step.shut_in(:aborted(reason)).next(trap) == :ended(:aborted(reason))
}

test "the door and the kicker each open only in their own step" (step: Step) {
  expect step.allows(:unlock_door) == (step is :load | :unload)
  expect step.allows(:open(:kicker)) == (step is :kick)
}
