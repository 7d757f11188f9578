test "a deadline between two host ticks is rounded up" {
  clock = HostClock.new(3, 0)
  guest = Guest.new(100, 2)
  expect [u64(100), 101, 102, 103].map(at => clock.convert(guest, at).counter) == [0, 2, 3, 5]
}

test "deadlines that fall on the same host tick can still be told apart" {
  clock = HostClock.new(1, each(u64(0), 1, 9))
  guest = Guest.new(0, 4)
  for deadline in u64(1)..=4 {
    expect clock.convert(guest, deadline) == HostTime { wraps: 0, counter: 1, lead: 4 - deadline }
  }
}

test "the part of a guest tick that has already gone by is counted" {
  clock = HostClock.new(gigahertz, 1999)
  expect clock.convert(Guest.new(0, 1_000_000), 2) == HostTime { wraps: 0, counter: 2000 }
}

test "a deadline may be beyond a wrap of both counters" {
  clock = HostClock.new(gigahertz, top - 4)
  guest = Guest.new(0, 2 * gigahertz)
  expect clock.guest_counter(guest) == top - 9
  expect clock.convert(guest, 10) == HostTime { wraps: 1, counter: 5 }
}

test "a deadline that has passed gives the time when it did" {
  clock = HostClock.new(1000, 5500)
  guest = Guest.new(10, 1)
  expect clock.convert(guest, 15).host_ticks() == 5000
  expect clock.convert(guest, 9) == HostTime { wraps: -1, counter: top - 999 }
}

test "a deadline that's exactly half the range away is in the future" {
  clock = HostClock.new(1, 0)
  guest = Guest.new(0, 1)
  expect clock.convert(guest, half_range).host_ticks() == half_range
  expect clock.convert(guest, half_range + 1).host_ticks() == 1 - i128(half_range)
}

test "a slow guest's deadline may be many host wraps away" {
  clock = HostClock.new(1024, 0)
  expect clock.convert(Guest.new(0, 1), 1 << 60) == HostTime { wraps: 64, counter: 0 }
}

// Whether a deadline that's `behind` the guest's counter converts to the first tick that reaches
// it. That's negative for one in the future.
fn converts_exactly(clock: HostClock, guest: Guest, behind: Int) -> Bool {
  asked = model_ticks(clock, guest, clock.elapsed).sub_int(behind)
  ticks = clock.convert(guest, low_bits(asked)).host_ticks()
  model_ticks(clock, guest, ticks).compare(asked) >= 0
    and model_ticks(clock, guest, ticks - 1).compare(asked) < 0
}

test "conversion agrees with the model" (clock: MadeClock, guest: MadeGuest, behind: Int) {
  expect converts_exactly(clock, guest, behind)
}

test "conversion is exact at every combination of limits" {
  frequencies: [Hertz; 4] = [1, 3, half_range - 2, half_range - 1]
  times: [Elapsed; 4] = [0, top, range, (1 << 126) - 1]
  clock = HostClock { hz: each(frequencies), elapsed: each(times) }
  guest = Guest.new(each(u64(0), top), each(frequencies))
  for behind in [Int.min_value(), -1, 0, 1, Int.max_value()] {
    expect converts_exactly(clock, guest, behind)
  }
}

test "all ones is an ordinary deadline" {
  var rig = usual_rig([top])
  expect rig.next() == :due(0)
  rig.set_counter(top - 9)
  rig.set_timer(0, top)
  expect rig.next() == pending(0, 30)
}
