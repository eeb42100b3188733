const limits = Limits { venting_limit: 50, equalizing_tolerance: 500, purge_limit: 2000 }

fn gauges(trap: Millibars?, line: Millibars?) -> Reading { Reading { door: :shut, trap, line } }

test "the dropout limit is 0 if none is given" {
  expect limits == Limits { ..limits, dropout_limit: 0 }
}

test "a trap is vented only below the limit" {
  expect gauges(each(-3, 0, 49), 60_000).is_vented(limits)
  expect not gauges(each(50, 51, 60_000), 60_000).is_vented(limits)
  expect not gauges(none, 60_000).is_vented(limits)
}

test "a trap is equalized up to the tolerance, on either side of the line" {
  expect gauges(each(59_500, 60_000, 60_500), 60_000).is_equalized(limits)
  expect not gauges(each(0, 59_499, 60_501), 60_000).is_equalized(limits)
  expect not gauges(none, none).is_equalized(limits)
}

test "the widest difference in pressure doesn't overflow" {
  expect not gauges(i32.max_value(), i32.min_value()).is_equalized(limits)
  expect not gauges(i32.min_value(), i32.max_value()).is_equalized(limits)
}

test "a pressure that's missing or below any vacuum is a gauge fault" {
  expect gauges(none, 60_000).has_gauge_fault() and gauges(0, none).has_gauge_fault()
  expect gauges(-1100, 60_000).has_gauge_fault() and gauges(0, -25_000).has_gauge_fault()
  expect not gauges(-1099, 0).has_gauge_fault()
}

test "an impossible pressure is neither vented nor equalized" {
  broken: Millibars = each(-25_000, -1100)
  expect not gauges(broken, broken).is_vented(limits)
  expect not gauges(broken, broken).is_equalized(limits)
  expect gauges(-1099, -1099).is_vented(limits) and gauges(-1099, -1099).is_equalized(limits)
}

test "being equalized takes both gauges, and being vented only the trap's" {
  expect not gauges(-1000, -1100).is_equalized(limits)
  expect not gauges(-1100, -1000).is_equalized(limits)
  expect gauges(-1000, -1100).is_vented(limits) and gauges(0, none).is_vented(limits)
}
