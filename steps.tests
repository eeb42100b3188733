fn steps_of(trap: Trap, job: Job) -> List<Step> {
  var step = Step.isolate, steps: List<Step> = [step]
  while step is not :ended(_) {
    step = step.next(trap, job)
    steps.push(step)
  }

  steps
}

test "a launcher is loaded and a receiver is unloaded, each after its purge" {
  (trap, pig_step) = each((Trap.launcher, Step.load), (Trap.receiver, Step.unload))
  expect steps_of(trap, each(Job.all))[..6]
    == [:isolate, :vent, :purge, pig_step, :close_door, :purge_air]
}

test "the job decides the steps after the air purge" {
  own_steps: List<(Job, List<Step>)> = [
    (:pass_pig, [:equalize, :kick]),
    (:hold_for_release, [:stand_by, :equalize, :kick]),
    (:door_only, [:stand_by]),
  ]

  (job, steps) = each(own_steps)
  expect steps_of(each(Trap.all), job)[6..] == steps + [:shut_in(:completed), :ended(:completed)]
}

test "the steps are a pig's passing if no job is named" (step: Step, trap: Trap) {
  expect step.next(trap) == step.next(trap, :pass_pig)
}

test "an abort keeps its name to the end" (trap: Trap, job: Job, reason: AbortReason) {
  expect Step.shut_in(:aborted(reason)).next(trap, job) == :ended(:aborted(reason))
}

test "the door and the kicker each open only in their own step" (step: Step) {
  expect step.allows(:unlock_door) == (step is :load | :unload)
  expect step.allows(:open(:kicker)) == (step is :kick)
}
