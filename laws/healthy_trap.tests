// The proof about healthy traps would say nothing if the type ruled them out.
test "traps at the edges of their limits count as healthy, and do every job" {
  most = i32.max_value()
  (venting_limit, equalizing_tolerance, empty, full, line) = each(
    (i32(50), i32(500), i32(49), i32(60_500), i32(60_000)),
    (i32(1), i32(0), i32(-1099), i32(-1099), i32(-1099)),
    (most, most, most - 1, i32(0), most),
  )

  limits = Limits { venting_limit, equalizing_tolerance, purge_limit: venting_limit }
  site = HealthyTrap { limits, empty, full, line }
  (run, is_as_listed) = do_a_job(each(Trap.all), each(Job.all), site)
  expect is_as_listed
  expect run.finish() == :completed
}
