test "a host's frequency is from 1 to 2^63 - 1" {
  expect HostClock.new(0, 0) fails :zero
  expect HostClock.new(each(half_range, top), 0) fails :too_high
  expect HostClock.new(each(u64(1), half_range - 1), 7).now() == HostTime { wraps: 0, counter: 7 }
}

test "the clock counts the counter's wraps" {
  var clock = HostClock.new(gigahertz, top - 1)
  clock.update(() => top)
  expect clock.now() == HostTime { wraps: 0, counter: top }
  clock.update(() => 3)
  expect clock.now() == HostTime { wraps: 1, counter: 3 }
}

test "a reading may stand still, or move on by just under half the range" {
  var clock = HostClock.new(gigahertz, 10)
  reading = 10 + each(u64(0), half_range - 1)
  clock.update(() => reading)
  expect clock.now() == HostTime { wraps: 0, counter: reading }
}

test "a reading that goes backwards is rejected, and the next good one is accepted" {
  start = each(u64(0), 1000, half_range, top)
  back = each(u64(1), 2000, half_range - 1, half_range)
  var clock = HostClock.new(gigahertz, start)
  expect clock.update(() => start -% back) fails :went_backwards
  expect clock.now() == HostTime { wraps: 0, counter: start }
  clock.update(() => start +% 1)
  expect clock.now().host_ticks() == i128(start) + 1
}

test "a clock that can count no further says so" {
  var clock = HostClock { hz: 1, elapsed: (1 << 126) - 2 }
  clock.update(() => top)
  expect clock.update(() => 0) fails :too_many_wraps
  expect clock.now() == HostTime { wraps: (1 << 62) - 1, counter: top }
}

test "a zeroed clock rejects every reading, and its guests stand still" (guest: Guest, at: u64) {
  var clock = zeroed_clock
  expect clock.update(() => at) fails :zeroed_clock
  expect clock.now().host_ticks() == 0
  expect clock.guest_counter(guest) == guest.offset
  expect clock.convert(guest, at)
    == if guest.is_paused() { paused_end_of_time } else { end_of_time }
}
