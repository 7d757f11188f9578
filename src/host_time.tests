test HostTime.from_host_ticks {
  5         => HostTime { wraps: 0, counter: 5, lead: 0 }
  range + 5 => HostTime { wraps: 1, counter: 5, lead: 0 }
  -1        => HostTime { wraps: -1, counter: 0xffff_ffff_ffff_ffff, lead: 0 }
}

test "a paused deadline gives its countdown back" (ahead: Countdown) {
  expect HostTime.paused(ahead).countdown() == ahead
}

test "a paused deadline that's more than half the range ahead never fires" {
  expect paused_end_of_time.countdown() is none
  expect HostTime { wraps: 0, counter: half_range + 1, lead: paused_lead }.countdown() is none
  expect HostTime { wraps: 0, counter: half_range, lead: paused_lead }.countdown() == half_range
}
