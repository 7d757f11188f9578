test "a paused guest's counter stands still, and none of its timers is next" {
  var clock = HostClock.new(1000, 0), guest = Guest.new(0, 300)
  var timers = [clock.timer(guest, 3), clock.timer(guest, 10)]
  clock.update(() => 15)
  expect clock.next_timer(timers) == :due(0)

  clock.pause(edit guest, edit timers)
  clock.update(() => each(u64(15), 500, half_range))
  expect clock.guest_counter(guest) == 4
  expect clock.next_timer(timers) == :idle

  timers[0] = clock.timer(guest, each(u64(0), 4, 7, top))
  expect clock.next_timer(timers) == :idle
}

test "a pause is refused for a zeroed clock or guest, or a paused guest, and changes nothing" {
  clock = HostClock.new(1000, 15)
  var guest = Guest.new(0, 300), zeroed = zeroed_guest
  var timers = [clock.timer(guest, 10)]
  running = (guest, timers)
  expect zeroed_clock.pause(edit guest, edit timers) fails :zeroed_clock
  expect zeroed_clock.pause(edit zeroed, edit timers) fails :zeroed_clock
  expect clock.pause(edit zeroed, edit timers) fails :zeroed_guest
  expect (guest, timers) == running and zeroed == zeroed_guest

  clock.pause(edit guest, edit timers)
  paused = (guest, timers)
  expect clock.pause(edit guest, edit timers) fails :already_paused
  expect (guest, timers) == paused
}

test "a guest goes on from where it stood, with the part of a tick that had passed" {
  var clock = HostClock.new(1000, 0), guest = Guest.new(0, 300)
  var timers = [clock.timer(guest, 10)]
  expect clock.next_timer(timers) == pending(0, 34)
  clock.update(() => 15)
  clock.pause(edit guest, edit timers)
  expect clock.counter_at(500, guest) == 4
  expect clock.next_timer(timers) == :idle

  // Refusals make no difference.
  is_refused = each(false, true)
  if is_refused {
    expect clock.pause(edit guest, edit timers) fails :already_paused
    expect zeroed_clock.resume(edit guest, edit timers, 0) fails :zeroed_clock
  }

  clock.resume(edit guest, edit timers, 0)
  if is_refused {
    expect clock.resume(edit guest, edit timers, 100) fails :not_paused
  }

  expect clock.next_timer(timers) == pending(0, 519)
  expect clock.counter_at(501, guest) == 4
  expect clock.counter_at(502, guest) == 5
}

test "a zeroed guest can't be resumed" {
  var guest = zeroed_guest, timers = List<Timer>()
  catch_up = each(u64(0), top)
  expect HostClock.new(1000, 0).resume(edit guest, edit timers, catch_up) fails :zeroed_guest
  expect zeroed_clock.resume(edit guest, edit timers, catch_up) fails :zeroed_clock
  expect guest == zeroed_guest
}

test "a thousand pauses gain and lose nothing" {
  var clock = HostClock.new(3 * gigahertz, 0), guest = Guest.new(0, 32_768), timers = List<Timer>()
  for _ in 0..1000 {
    paused_at = clock.now().counter + 60_000
    clock.update(() => paused_at)
    clock.pause(edit guest, edit timers)
    clock.update(() => paused_at + 1_000_003)
    clock.resume(edit guest, edit timers, 0)
  }

  expect clock.guest_counter(guest) == 655
}

test "a move rounds the part of a tick down" {
  var guest = Guest.new(0, 3), timers = List<Timer>()
  HostClock.new(10, 3).pause(edit guest, edit timers)
  HostClock.new(4, 0).resume(edit guest, edit timers, 0)
  HostClock.new(4, 0).pause(edit guest, edit timers)
  var clock = HostClock.new(10, 0)
  clock.resume(edit guest, edit timers, 0)
  for (reading, shows) in [(u64(0), u64(0)), (1, 1), (4, 1), (5, 2)] {
    expect clock.counter_at(reading, guest) == shows
  }
}

test "the timers that a catch-up passes are due in order" {
  var clock = HostClock.new(1000, 0), guest = Guest.new(0, 300)
  var timers = [clock.timer(guest, 10), clock.timer(guest, 6), clock.timer(guest, 200)]
  clock.update(() => 15)
  clock.pause(edit guest, edit timers)
  clock.update(() => 500)
  clock.resume(edit guest, edit timers, 485)
  expect clock.guest_counter(guest) == 150
  for index in [1, 0] {
    expect clock.next_timer(timers) == :due(index)
    timers[index].is_armed = false
  }

  expect clock.next_timer(timers) == pending(2, 667)
}

test "a catch-up of 2^63 or more is refused, and changes nothing" {
  var clock = HostClock.new(1000, 0), guest = Guest.new(0, 300)
  var timers = [clock.timer(guest, 100)]
  clock.update(() => 15)
  clock.pause(edit guest, edit timers)
  paused = (guest, timers)
  expect clock.resume(edit guest, edit timers, each(top, half_range)) fails :catch_up_too_long
  expect (guest, timers) == paused and clock.guest_counter(guest) == 4

  clock.resume(edit guest, edit timers, 0)
  expect clock.next_timer(timers) == pending(0, 334)
  expect clock.resume(edit guest, edit timers, half_range) fails :not_paused
}

test "a catch-up of 2^63 - 1 is counted in full" {
  var clock = HostClock.new(1000, 0), guest = Guest.new(0, 300), timers = List<Timer>()
  clock.update(() => 15)
  clock.pause(edit guest, edit timers)
  clock.resume(edit guest, edit timers, longest_catch_up)
  expect clock.guest_counter(guest) == 2_767_011_611_056_432_746
}

test "a paused guest's timers can be set and disarmed, and another guest's are untouched" {
  var clock = HostClock.new(1000, 0), guest = Guest.new(0, 300)
  other = clock.timer(Guest.new(0, 1000), 600)
  var timers = [clock.timer(guest, 3), clock.timer(guest, 10), zeroed_timer, other]
  clock.update(() => 15)
  expect clock.next_timer(timers) == :due(0)

  clock.pause(edit guest, edit timers[..3])
  timers[1].is_armed = false
  timers[2] = clock.timer(guest, 7)
  expect clock.next_timer(timers) == pending(3, 600)

  clock.update(() => 500)
  clock.resume(edit guest, edit timers[..3], 0)
  expect clock.next_timer(timers) == :due(0)
  timers[0].is_armed = false
  expect clock.next_timer(timers) == pending(2, 509)
  timers[2].is_armed = false
  expect clock.next_timer(timers) == pending(3, 600)
}

test "a disarmed timer can be armed again without being set" {
  var clock = HostClock.new(1000, 15), guest = Guest.new(0, 300)
  var timers = [Timer { ..clock.timer(guest, 10), is_armed: false }]
  clock.pause(edit guest, edit timers)
  expect clock.next_timer([Timer { ..timers[0], is_armed: true }]) == :idle

  save_and_restore(edit guest, edit timers)
  clock.update(() => 500)
  clock.resume(edit guest, edit timers, 0)
  expect clock.next_timer(timers) == :idle
  expect clock.next_timer([Timer { ..timers[0], is_armed: true }]) == pending(0, 519)
}

test "a fast guest's timer keeps its order with another's, though its counter has wrapped since" {
  var clock = HostClock.new(1, 0), guest = Guest.new(0, 1 << 62)
  var timers = [clock.timer(Guest.new(0, 1), 2), clock.timer(guest, 5)]
  clock.update(() => 100)
  clock.pause(edit guest, edit timers[1..])
  clock.resume(edit guest, edit timers[1..], 0)
  expect clock.next_timer(timers) == :due(1)
}

test "only timers that are 2^64 seconds overdue or more tie" {
  var clock = HostClock.new(1, 0), guest = Guest.new(0, 1)
  var timers = [u64(3), 2, 1].map(deadline => clock.timer(guest, deadline))
  clock.update(() => 4)
  for reading in [half_range + 3, 1, 2] { clock.update(() => reading) }
  clock.pause(edit guest, edit timers)
  HostClock.new(half_range - 1, 0).resume(edit guest, edit timers, longest_catch_up)
  expect timers[0].deadline.host_ticks() == (1 - range) * (half_range - 1) - longest_catch_up
  expect timers[1].deadline.host_ticks() == timers[0].deadline.host_ticks() - (half_range - 1)
  expect timers[2] == timers[1]
}

test "a timer that was set with a zeroed clock still never fires after a move" {
  var guest = Guest.new(0, each(u64(1), half_range - 1))
  var timers = [zeroed_clock.timer(guest, 0), zeroed_clock.timer(guest, 0)]
  clock = HostClock { hz: each(u64(1), half_range - 1), elapsed: each(i128(0), (1 << 126) - 1) }
  clock.pause(edit guest, edit timers)
  timers[1] = zeroed_clock.timer(guest, 0)
  expect clock.next_timer(timers) == :idle
  save_and_restore(edit guest, edit timers)
  HostClock.new(1, 0).resume(edit guest, edit timers, longest_catch_up)
  expect timers.all(timer => timer.deadline == end_of_time)
}

test "a host recovers from a counter that was reset, by moving its guests to a new clock" {
  var clock = HostClock.new(1000, 0), guest = Guest.new(0, 300)
  var timers = [clock.timer(guest, 100)]
  clock.update(() => 200)
  expect clock.update(() => 5) fails :went_backwards
  expect clock.guest_counter(guest) == 60

  clock.pause(edit guest, edit timers)
  clock = HostClock.new(1000, 5)
  clock.resume(edit guest, edit timers, 0)
  expect clock.guest_counter(guest) == 60
  expect clock.next_timer(timers) == pending(0, 139)
  expect clock.counter_at(138, guest) == 99
  expect clock.next_timer(timers) == pending(0, 139)
  expect clock.counter_at(139, guest) == 100
  expect clock.next_timer(timers) == :due(0)
}

test "timers that aren't side by side can be copied out and back" {
  var clock = HostClock.new(1000, 0), guest = Guest.new(0, 300)
  other = clock.timer(Guest.new(0, 1000), 600)
  var its_timers = [clock.timer(guest, 100), clock.timer(guest, 10)]
  clock.update(() => 15)
  clock.pause(edit guest, edit its_timers)
  expect clock.next_timer([its_timers[0], other, its_timers[1]]) == pending(1, 600)

  clock.update(() => 500)
  clock.resume(edit guest, edit its_timers, 0)
  var timers = [its_timers[0], other, its_timers[1]]
  for (index, counter) in [(2, u64(519)), (1, 600), (0, 819)] {
    expect clock.next_timer(timers) == pending(index, counter)
    timers[index].is_armed = false
  }
}
