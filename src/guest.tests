test "a guest's frequency is from 1 to 2^63 - 1" {
  expect Guest.new(0, 0) fails :zero
  expect Guest.new(0, each(half_range, top)) fails :too_high
  expect Guest.new(0, half_range - 1).hz == half_range - 1
}

test "a guest's counter is the host's, scaled and rounded down, plus its offset" {
  clock = HostClock.new(3 * gigahertz, 3_000_000_124)
  expect clock.guest_counter(Guest.new(0, 24_000_000)) == 24_000_000
  expect clock.guest_counter(Guest.new(5, 6 * gigahertz)) == 6_000_000_253
  expect clock.guest_counter(Guest.new(top, gigahertz)) == 1_000_000_040
}

test "a guest's counter doesn't jump when the host's wraps" {
  var clock = HostClock.new(3 * gigahertz, top)
  guest = Guest.new(0, gigahertz)
  expect clock.guest_counter(guest) == top / 3
  clock.update(() => 2)
  expect clock.guest_counter(guest) == top / 3 + 1
}

test "a guest's counter agrees with the model" (clock: MadeClock, guest: MadeGuest) {
  expect clock.guest_counter(guest) == low_bits(model_ticks(clock, guest, clock.elapsed))
}

test "a zeroed guest's counter stays at 0, and its timer never fires" (clock: HostClock, at: u64) {
  expect clock.guest_counter(zeroed_guest) == 0
  expect clock.convert(zeroed_guest, at) == end_of_time
  expect clock.next_timer([clock.timer(zeroed_guest, at)]) == :distant(0)
}
