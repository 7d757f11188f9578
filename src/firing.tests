test "two guests' timers fire in order across the host's wrap" {
  var clock = HostClock.new(gigahertz, top - 9)
  guest = Guest.new(10, gigahertz)
  var timers = [clock.timer(guest, 15), clock.timer(Guest.new(110, gigahertz), 105)]
  expect clock.next_timer(timers) == pending(1, top - 4)

  clock.update(() => 4)
  expect clock.next_timer(timers) == :due(1)
  timers[1].is_armed = false
  expect clock.next_timer(timers) == pending(0, 5)

  clock.update(() => 5)
  expect clock.next_timer(timers) == :due(0)
  timers[0].is_armed = false
  expect clock.next_timer(timers) == :idle
}

test "a deadline isn't given to the real timer until it's within half the range" {
  var clock = HostClock.new(1, 0)
  timers = [clock.timer(Guest.new(0, 1), half_range)]
  expect clock.next_timer(timers) == :distant(0)
  clock.update(() => 1)
  expect clock.next_timer(timers) == pending(0, half_range)
}

test "a far deadline doesn't hide one that's overdue" {
  clock = HostClock.new(gigahertz, 1000)
  guest = Guest.new(0, gigahertz)
  expect clock.next_timer([clock.timer(guest, half_range + 999), clock.timer(guest, 995)])
    == :due(1)
}

test "a timer stays due however long it's left" {
  var clock = HostClock.new(1, 0)
  timers = [clock.timer(Guest.new(0, 1), 1)]
  for step in 1..=8 {
    clock.update(() => u64(step % 4) << 62)
    expect clock.next_timer(timers) == :due(0)
  }
}

test "a zeroed guest's timer doesn't hide another's" {
  clock = HostClock.new(gigahertz, 1000)
  timers = [clock.timer(zeroed_guest, 0), clock.timer(Guest.new(0, gigahertz), 1001)]
  expect clock.next_timer(timers) == pending(1, 1001)
}
