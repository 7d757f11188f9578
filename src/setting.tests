test "a counter that's set shows that value, and steps at the same host ticks as before" {
  var rig = usual_rig([])
  expect rig.counter_at(15) == 4
  rig.set_counter(1000)
  for (reading, shows) in [(u64(15), u64(1000)), (16, 1000), (17, 1001), (20, 1002)] {
    expect rig.counter_at(reading) == shows
  }
}

test "a counter that's set wraps as usual" {
  var rig = usual_rig([])
  rig.update(15)
  rig.set_counter(top - 1)
  rig.timers.push(rig.clock.timer(rig.guest, 1))
  expect rig.next() == pending(0, 24)
  expect rig.counter_at(23) == 0
  expect rig.next() == pending(0, 24)
  expect rig.counter_at(24) == 1
  expect rig.next() == :due(0)
}

test "a deadline that's set after the counter is judged against its new value" {
  var rig = usual_rig([])
  expect rig.counter_at(500) == 150
  rig.set_counter(0)
  expect rig.clock.next_timer([rig.clock.timer(rig.guest, 100)]) == pending(0, 834)
}

test "a paused guest's counter stands at the value that it's set to, and resumes from it" {
  var rig = usual_rig([])
  rig.update(15)
  rig.pause()
  rig.update(200)
  rig.set_counter(70)
  expect rig.counter_at(500) == 70
  expect save_guest(rig.guest).counter == 70
  rig.save_and_restore()

  rig.clock = HostClock.new(2500, 0)
  rig.resume()
  expect rig.counter_at(4) == 70
  expect rig.counter_at(5) == 71
}

test "setting a counter a thousand times gains and loses nothing" {
  var rig = Rig(HostClock.new(3 * gigahertz, 0), Guest.new(0, 32_768), [])
  for round in u64(1)..=1000 {
    shows = rig.counter_at(round * 60_000)
    rig.set_counter(shows + 1)
  }

  expect rig.counter() == 1655
}

test "setting a counter leaves another guest's counter and timer alone" {
  var rig = usual_rig([])
  other = Guest.new(0, 1000)
  rig.timers = [zeroed_timer, zeroed_timer, zeroed_timer, rig.clock.timer(other, 600)]
  rig.update(15)
  rig.clock.set_guest_counter(edit rig.guest, edit rig.timers[..3], half_range)
  expect rig.clock.guest_counter(other) == 15
  expect rig.next() == pending(3, 600)
}

test "setting a counter is refused for a zeroed clock or guest, and changes nothing" {
  var rig = usual_rig([10]), zeroed = zeroed_guest
  rig.update(15)
  if each(false, true) { rig.pause() }

  was = rig
  expect zeroed_clock.set_guest_counter(edit rig.guest, edit rig.timers, 9) fails :zeroed_clock
  expect zeroed_clock.set_guest_counter(edit zeroed, edit rig.timers, 9) fails :zeroed_clock
  expect rig.clock.set_guest_counter(edit zeroed, edit rig.timers, 9) fails :zeroed_guest
  expect rig == was and zeroed == zeroed_guest
  expect rig.counter() == 4 and rig.clock.guest_counter(zeroed) == 0
}

// Sets a running guest's counter, and in a second run of the test does that during a pause.
fn Rig.set_either_way(edit self, value: u64) {
  if each(false, true) { return @set_counter(value) }

  @pause()
  @set_counter(value)
  expect @next() == :idle
  @save_and_restore()
  @resume()
}

test "a waiting timer, armed or not, is judged again when the counter is set" {
  (value, expected) = each(
    (u64(0), pending(0, 1167)),
    (u64(150), pending(0, 667)),
    (u64(199), pending(0, 504)),
    (u64(200), Next.due(0)),
    (half_range + 199, Next.due(0)),
    (half_range + 200, Next.distant(0)),
    (top, pending(0, 1170)),
  )

  var rig = usual_rig([200], reading: 500)
  is_armed = each(false, true)
  rig.timers[0].is_armed = is_armed
  rig.set_either_way(value)
  expect rig.timers[0] == Timer { ..rig.clock.timer(rig.guest, 200), is_armed }
  rig.timers[0].is_armed = true
  expect rig.next() == expected
}

test "a deadline that's left more than half the range ahead of the counter has passed" {
  var rig = usual_rig([half_range + 100], reading: 500)
  rig.set_either_way(100)
  expect rig.next() == :distant(0)
  rig.set_either_way(99)
  expect rig.next() == :due(0)
}

test "a due timer keeps its time on the host, unless the counter is set ahead" {
  var rig = usual_rig([100, 150], reading: 500)
  was = rig.timers
  rig.set_either_way(each(u64(150), 120, 0, half_range + 151))
  expect rig.timers == was
  expect rig.next() == :due(0)
}

test "a reached deadline is judged again when the counter is set, unless its timer is armed" {
  (is_armed, value, expected) = each(
    (false, u64(0), pending(0, 834)),
    (false, u64(120), Next.due(0)),
    (true, u64(0), Next.due(0)),
  )

  var rig = usual_rig([100])
  rig.update(500)
  rig.timers[0].is_armed = is_armed
  rig.set_either_way(value)
  rig.timers[0].is_armed = true
  expect rig.next() == expected
}

test "a disarmed timer is saved with its deadline after a paused counter is set back" {
  var rig = usual_rig([100])
  rig.update(500)
  rig.timers[0].is_armed = false
  rig.pause()
  rig.set_counter(0)
  expect save_timer(rig.timers[0]) == SavedTimer { is_armed: 0, ahead_high: 0, ahead_low: 100 }
}

test "a slow guest's disarmed timer keeps a deadline that's over half the range behind" {
  var rig = Rig(HostClock.new(1, 0), Guest.new(0, 1), [half_range + 1])
  rig.timers[0].is_armed = false
  rig.update(10)
  rig.set_either_way(half_range)
  rig.timers[0].is_armed = true
  expect rig.next() == pending(0, 11)
}

test "the timers that a counter is set past are due in order, after those that already were" {
  var rig = usual_rig([10, 6, 3], reading: 15)
  rig.set_either_way(each(u64(10), 1000, half_range + 4))
  for index in [2, 1, 0] {
    expect rig.next() == :due(index)
    rig.timers[index].is_armed = false
  }
}

test "the oldest timer that can be restored is still due after the counter is set" {
  var rig = Rig {
    clock: HostClock.new(half_range - 1, 0),
    guest: restore_guest(SavedGuest { counter: 0, hz: half_range - 1, phase: 0, host_hz: 1 }),
    timers: [restore_timer(SavedTimer { is_armed: 1, ahead_high: Int.min_value(), ahead_low: 0 })],
  }

  rig.set_counter(each(u64(0), half_range, top))
  rig.resume()
  expect rig.next() == :due(0)
}

test "a timer that was set with a zeroed clock still never fires after the counter is set" {
  var rig = usual_rig([], reading: 15)
  rig.timers.push(zeroed_clock.timer(rig.guest, 0))
  rig.set_either_way(each(u64(0), half_range, top))
  expect rig.timers[0].deadline == end_of_time
}

test "a paused counter that's set past a deadline and back leaves it due, unless it's disarmed" {
  (is_armed, expected) = each((true, Next.due(0)), (false, pending(0, 334)))
  var rig = usual_rig([100])
  rig.timers[0].is_armed = is_armed
  rig.update(15)
  rig.pause()
  rig.set_counter(200)
  rig.set_counter(4)
  rig.resume()
  rig.timers[0].is_armed = true
  expect rig.next() == expected
}
