test "a paused guest's counter stands still, and none of its timers is next" {
  var rig = usual_rig([3, 10])
  rig.update(15)
  expect rig.next() == :due(0)

  rig.pause()
  rig.update(each(u64(15), 500, half_range))
  expect rig.counter() == 4
  expect rig.next() == :idle

  rig.set_timer(0, each(u64(0), 4, 7, top))
  expect rig.next() == :idle
}

test "a pause is refused for a zeroed clock or guest, or a paused guest, and changes nothing" {
  var rig = usual_rig([10], reading: 15), zeroed = zeroed_guest
  running = rig
  expect zeroed_clock.pause(edit rig.guest, edit rig.timers) fails :zeroed_clock
  expect zeroed_clock.pause(edit zeroed, edit rig.timers) fails :zeroed_clock
  expect rig.clock.pause(edit zeroed, edit rig.timers) fails :zeroed_guest
  expect rig == running and zeroed == zeroed_guest

  rig.pause()
  paused = rig
  expect rig.pause() fails :already_paused
  expect rig == paused
}

test "a guest goes on from where it stood, with the part of a tick that had passed" {
  var rig = usual_rig([10])
  expect rig.next() == pending(0, 34)
  rig.update(15)
  rig.pause()
  expect rig.counter_at(500) == 4
  expect rig.next() == :idle

  // Refusals make no difference.
  is_refused = each(false, true)
  if is_refused {
    expect rig.pause() fails :already_paused
    expect zeroed_clock.resume(edit rig.guest, edit rig.timers, 0) fails :zeroed_clock
  }

  rig.resume()
  if is_refused { expect rig.resume(100) fails :not_paused }

  expect rig.next() == pending(0, 519)
  expect rig.counter_at(501) == 4
  expect rig.counter_at(502) == 5
}

test "a zeroed guest can't be resumed" {
  var guest = zeroed_guest, timers = List<Timer>()
  catch_up = each(u64(0), top)
  expect HostClock.new(1000, 0).resume(edit guest, edit timers, catch_up) fails :zeroed_guest
  expect zeroed_clock.resume(edit guest, edit timers, catch_up) fails :zeroed_clock
  expect guest == zeroed_guest
}

test "a thousand pauses gain and lose nothing" {
  var rig = Rig(HostClock.new(3 * gigahertz, 0), Guest.new(0, 32_768), [])
  for _ in 0..1000 {
    paused_at = rig.clock.now().counter + 60_000
    rig.update(paused_at)
    rig.pause()
    rig.update(paused_at + 1_000_003)
    rig.resume()
  }

  expect rig.counter() == 655
}

test "a move rounds the part of a tick down" {
  var rig = Rig(HostClock.new(10, 3), Guest.new(0, 3), [])
  for hz in [u64(4), 10] {
    rig.pause()
    rig.clock = HostClock.new(hz, 0)
    rig.resume()
  }

  for (reading, shows) in [(u64(0), u64(0)), (1, 1), (4, 1), (5, 2)] {
    expect rig.counter_at(reading) == shows
  }
}

test "the timers that a catch-up passes are due in order" {
  var rig = usual_rig([10, 6, 200])
  rig.update(15)
  rig.pause()
  rig.update(500)
  rig.resume(485)
  expect rig.counter() == 150
  for index in [1, 0] {
    expect rig.next() == :due(index)
    rig.timers[index].is_armed = false
  }

  expect rig.next() == pending(2, 667)
}

test "a catch-up of 2^63 or more is refused, and changes nothing" {
  var rig = usual_rig([100])
  rig.update(15)
  rig.pause()
  paused = rig
  expect rig.resume(each(top, half_range)) fails :catch_up_too_long
  expect rig == paused and rig.counter() == 4

  rig.resume()
  expect rig.next() == pending(0, 334)
  expect rig.resume(half_range) fails :not_paused
}

test "a catch-up of 2^63 - 1 is counted in full" {
  var rig = usual_rig([])
  rig.update(15)
  rig.pause()
  rig.resume(longest_catch_up)
  expect rig.counter() == 2_767_011_611_056_432_746
}

test "a paused guest's timers can be set and disarmed, and another guest's are untouched" {
  var rig = usual_rig([3, 10])
  rig.timers += [zeroed_timer, rig.clock.timer(Guest.new(0, 1000), 600)]
  rig.update(15)
  expect rig.next() == :due(0)

  rig.clock.pause(edit rig.guest, edit rig.timers[..3])
  rig.timers[1].is_armed = false
  rig.set_timer(2, 7)
  expect rig.next() == pending(3, 600)

  rig.update(500)
  rig.clock.resume(edit rig.guest, edit rig.timers[..3], 0)
  expect rig.next() == :due(0)
  rig.timers[0].is_armed = false
  expect rig.next() == pending(2, 509)
  rig.timers[2].is_armed = false
  expect rig.next() == pending(3, 600)
}

test "a disarmed timer can be armed again without being set" {
  var rig = usual_rig([10], reading: 15)
  rig.timers[0].is_armed = false
  rig.pause()
  expect rig.clock.next_timer([Timer { ..rig.timers[0], is_armed: true }]) == :idle

  rig.save_and_restore()
  rig.update(500)
  rig.resume()
  expect rig.next() == :idle
  rig.timers[0].is_armed = true
  expect rig.next() == pending(0, 519)
}

test "a fast guest's timer keeps its order with another's, though its counter has wrapped since" {
  var rig = Rig(HostClock.new(1, 0), Guest.new(0, 1 << 62), [5])
  other = rig.clock.timer(Guest.new(0, 1), 2)
  rig.update(100)
  rig.pause()
  rig.resume()
  expect rig.clock.next_timer([other, rig.timers[0]]) == :due(1)
}

test "only timers that are 2^64 seconds overdue or more tie" {
  var rig = Rig(HostClock.new(1, 0), Guest.new(0, 1), [3, 2, 1])
  for reading in [4, half_range + 3, 1, 2] { rig.update(reading) }
  rig.pause()
  rig.clock = HostClock.new(half_range - 1, 0)
  rig.resume(longest_catch_up)
  ticks = rig.timers.map(timer => timer.deadline.host_ticks())
  expect ticks[0] == (1 - range) * (half_range - 1) - longest_catch_up
  expect ticks[1] == ticks[0] - (half_range - 1)
  expect rig.timers[2] == rig.timers[1]
}

test "a timer that was set with a zeroed clock still never fires after a move" {
  clock = HostClock { hz: each(u64(1), half_range - 1), elapsed: each(i128(0), (1 << 126) - 1) }
  var rig = Rig(zeroed_clock, Guest.new(0, each(u64(1), half_range - 1)), [0, 0])
  rig.clock = clock
  rig.pause()
  rig.timers[1] = zeroed_clock.timer(rig.guest, 0)
  expect rig.next() == :idle
  rig.save_and_restore()
  rig.clock = HostClock.new(1, 0)
  rig.resume(longest_catch_up)
  expect rig.timers.all(timer => timer.deadline == end_of_time)
}

test "a host recovers from a counter that was reset, by moving its guests to a new clock" {
  var rig = usual_rig([100])
  rig.update(200)
  expect rig.update(5) fails :went_backwards
  expect rig.counter() == 60

  rig.pause()
  rig.clock = HostClock.new(1000, 5)
  rig.resume()
  expect rig.counter() == 60
  expect rig.next() == pending(0, 139)
  expect rig.counter_at(138) == 99
  expect rig.next() == pending(0, 139)
  expect rig.counter_at(139) == 100
  expect rig.next() == :due(0)
}

test "timers that aren't side by side can be copied out and back" {
  var rig = usual_rig([100, 10])
  other = rig.clock.timer(Guest.new(0, 1000), 600)
  rig.update(15)
  rig.pause()
  expect rig.clock.next_timer([rig.timers[0], other, rig.timers[1]]) == pending(1, 600)

  rig.update(500)
  rig.resume()
  rig.timers.insert(1, other)
  for (index, counter) in [(2, u64(519)), (1, 600), (0, 819)] {
    expect rig.next() == pending(index, counter)
    rig.timers[index].is_armed = false
  }
}
