test HostTime.from_host_ticks {
  5         => HostTime { wraps: 0, counter: 5, lead: 0 }
  range + 5 => HostTime { wraps: 1, counter: 5, lead: 0 }
  -1        => HostTime { wraps: -1, counter: 0xffff_ffff_ffff_ffff, lead: 0 }
}

test "a paused deadline gives its countdown back, unless it's over 2^64 seconds overdue" {
  oldest = -300 * range
  ahead = each(oldest, -1, 0, half_range)
  expect HostTime.paused(ahead).countdown(300) == ahead
  expect HostTime.paused(each(oldest - 1, i128.min_value())).countdown(300) == oldest
}

test "a paused deadline that's more than half the range ahead never fires" {
  expect paused_end_of_time.countdown(300) is none
  expect HostTime { wraps: 0, counter: half_range + 1, lead: paused_lead }.countdown(300) is none
}
