test "a counter that's set shows that value, and steps at the same host ticks as before" {
  var clock = HostClock.new(1000, 0), guest = Guest.new(0, 300), timers = List<Timer>()
  expect clock.counter_at(15, guest) == 4
  clock.set_guest_counter(edit guest, edit timers, 1000)
  for (reading, shows) in [(u64(15), u64(1000)), (16, 1000), (17, 1001), (20, 1002)] {
    expect clock.counter_at(reading, guest) == shows
  }
}

test "a counter that's set wraps as usual" {
  var clock = HostClock.new(1000, 0), guest = Guest.new(0, 300), timers = List<Timer>()
  clock.update(() => 15)
  clock.set_guest_counter(edit guest, edit timers, top - 1)
  timers.push(clock.timer(guest, 1))
  expect clock.next_timer(timers) == pending(0, 24)
  expect clock.counter_at(23, guest) == 0
  expect clock.next_timer(timers) == pending(0, 24)
  expect clock.counter_at(24, guest) == 1
  expect clock.next_timer(timers) == :due(0)
}

test "a deadline that's set after the counter is judged against its new value" {
  var clock = HostClock.new(1000, 0), guest = Guest.new(0, 300), timers = List<Timer>()
  expect clock.counter_at(500, guest) == 150
  clock.set_guest_counter(edit guest, edit timers, 0)
  expect clock.next_timer([clock.timer(guest, 100)]) == pending(0, 834)
}

test "a paused guest's counter stands at the value that it's set to, and resumes from it" {
  var clock = HostClock.new(1000, 0), guest = Guest.new(0, 300), timers = List<Timer>()
  clock.update(() => 15)
  clock.pause(edit guest, edit timers)
  clock.update(() => 200)
  clock.set_guest_counter(edit guest, edit timers, 70)
  expect clock.counter_at(500, guest) == 70
  expect save_guest(guest).counter == 70
  save_and_restore(edit guest, edit timers)

  clock = HostClock.new(2500, 0)
  clock.resume(edit guest, edit timers, 0)
  expect clock.counter_at(4, guest) == 70
  expect clock.counter_at(5, guest) == 71
}

test "setting a counter a thousand times gains and loses nothing" {
  var clock = HostClock.new(3 * gigahertz, 0), guest = Guest.new(0, 32_768), timers = List<Timer>()
  for round in u64(1)..=1000 {
    shows = clock.counter_at(round * 60_000, guest)
    clock.set_guest_counter(edit guest, edit timers, shows + 1)
  }

  expect clock.guest_counter(guest) == 1655
}

test "setting a counter leaves another guest's counter and timer alone" {
  var clock = HostClock.new(1000, 0), guest = Guest.new(0, 300)
  other = Guest.new(0, 1000)
  var timers = [zeroed_timer, zeroed_timer, zeroed_timer, clock.timer(other, 600)]
  clock.update(() => 15)
  clock.set_guest_counter(edit guest, edit timers[..3], half_range)
  expect clock.guest_counter(other) == 15
  expect clock.next_timer(timers) == pending(3, 600)
}

test "setting a counter is refused for a zeroed clock or guest, and changes nothing" {
  var clock = HostClock.new(1000, 0), guest = Guest.new(0, 300), zeroed = zeroed_guest
  var timers = [clock.timer(guest, 10)]
  clock.update(() => 15)
  if each(false, true) { clock.pause(edit guest, edit timers) }

  was = (guest, timers)
  expect zeroed_clock.set_guest_counter(edit guest, edit timers, 9) fails :zeroed_clock
  expect zeroed_clock.set_guest_counter(edit zeroed, edit timers, 9) fails :zeroed_clock
  expect clock.set_guest_counter(edit zeroed, edit timers, 9) fails :zeroed_guest
  expect (guest, timers) == was and zeroed == zeroed_guest
  expect clock.guest_counter(guest) == 4 and clock.guest_counter(zeroed) == 0
}

// Sets a running guest's counter, and in a second run of the test does that during a pause.
fn HostClock.set_either_way(self, edit guest: Guest, edit timers: [Timer], value: u64) {
  if each(false, true) { return @set_guest_counter(edit guest, edit timers, value) }

  @pause(edit guest, edit timers)
  @set_guest_counter(edit guest, edit timers, value)
  expect @next_timer(timers) == :idle
  save_and_restore(edit guest, edit timers)
  @resume(edit guest, edit timers, 0)
}

test "a waiting timer, armed or not, is judged again when the counter is set" {
  (value, expected) = each(
    (u64(0), pending(0, 1167)),
    (u64(150), pending(0, 667)),
    (u64(199), pending(0, 504)),
    (u64(200), Next.due(0)),
    (half_range + 199, Next.due(0)),
    (half_range + 200, Next.distant(0)),
    (top, pending(0, 1170)),
  )

  var clock = HostClock.new(1000, 500), guest = Guest.new(0, 300)
  is_armed = each(false, true)
  var timers = [Timer { ..clock.timer(guest, 200), is_armed }]
  clock.set_either_way(edit guest, edit timers, value)
  expect timers[0] == Timer { ..clock.timer(guest, 200), is_armed }
  expect clock.next_timer([Timer { ..timers[0], is_armed: true }]) == expected
}

test "a deadline that's left more than half the range ahead of the counter has passed" {
  var clock = HostClock.new(1000, 500), guest = Guest.new(0, 300)
  var timers = [clock.timer(guest, half_range + 100)]
  clock.set_either_way(edit guest, edit timers, 100)
  expect clock.next_timer(timers) == :distant(0)
  clock.set_either_way(edit guest, edit timers, 99)
  expect clock.next_timer(timers) == :due(0)
}

test "a due timer keeps its time on the host, unless the counter is set ahead" {
  var clock = HostClock.new(1000, 500), guest = Guest.new(0, 300)
  was = [clock.timer(guest, 100), clock.timer(guest, 150)]
  var timers = copy was
  clock.set_either_way(edit guest, edit timers, each(u64(150), 120, 0, half_range + 151))
  expect timers == was
  expect clock.next_timer(timers) == :due(0)
}

test "a reached deadline is judged again when the counter is set, unless its timer is armed" {
  (is_armed, value, expected) = each(
    (false, u64(0), pending(0, 834)),
    (false, u64(120), Next.due(0)),
    (true, u64(0), Next.due(0)),
  )

  var clock = HostClock.new(1000, 0), guest = Guest.new(0, 300)
  var timers = [clock.timer(guest, 100)]
  clock.update(() => 500)
  timers[0].is_armed = is_armed
  clock.set_either_way(edit guest, edit timers, value)
  timers[0].is_armed = true
  expect clock.next_timer(timers) == expected
}

test "a disarmed timer is saved with its deadline after a paused counter is set back" {
  var clock = HostClock.new(1000, 0), guest = Guest.new(0, 300)
  var timers = [clock.timer(guest, 100)]
  clock.update(() => 500)
  timers[0].is_armed = false
  clock.pause(edit guest, edit timers)
  clock.set_guest_counter(edit guest, edit timers, 0)
  expect save_timer(timers[0]) == SavedTimer { is_armed: 0, ahead_high: 0, ahead_low: 100 }
}

test "a slow guest's disarmed timer keeps a deadline that's over half the range behind" {
  var clock = HostClock.new(1, 0), guest = Guest.new(0, 1)
  var timers = [Timer { ..clock.timer(guest, half_range + 1), is_armed: false }]
  clock.update(() => 10)
  clock.set_either_way(edit guest, edit timers, half_range)
  timers[0].is_armed = true
  expect clock.next_timer(timers) == pending(0, 11)
}

test "the timers that a counter is set past are due in order, after those that already were" {
  var clock = HostClock.new(1000, 15), guest = Guest.new(0, 300)
  var timers = [u64(10), 6, 3].map(deadline => clock.timer(guest, deadline))
  clock.set_either_way(edit guest, edit timers, each(u64(10), 1000, half_range + 4))
  for index in [2, 1, 0] {
    expect clock.next_timer(timers) == :due(index)
    timers[index].is_armed = false
  }
}

test "the oldest timer that can be restored is still due after the counter is set" {
  var guest = restore_guest(SavedGuest { counter: 0, hz: half_range - 1, phase: 0, host_hz: 1 })
  var timers = [
    restore_timer(SavedTimer { is_armed: 1, ahead_high: Int.min_value(), ahead_low: 0 }),
  ]
  clock = HostClock.new(half_range - 1, 0)
  clock.set_guest_counter(edit guest, edit timers, each(u64(0), half_range, top))
  clock.resume(edit guest, edit timers, 0)
  expect clock.next_timer(timers) == :due(0)
}

test "a timer that was set with a zeroed clock still never fires after the counter is set" {
  var guest = Guest.new(0, 300)
  var timers = [zeroed_clock.timer(guest, 0)]
  HostClock.new(1000, 15).set_either_way(edit guest, edit timers, each(u64(0), half_range, top))
  expect timers[0].deadline == end_of_time
}

test "a paused counter that's set past a deadline and back leaves it due, unless it's disarmed" {
  (is_armed, expected) = each((true, Next.due(0)), (false, pending(0, 334)))
  var clock = HostClock.new(1000, 0), guest = Guest.new(0, 300)
  var timers = [Timer { ..clock.timer(guest, 100), is_armed }]
  clock.update(() => 15)
  clock.pause(edit guest, edit timers)
  clock.set_guest_counter(edit guest, edit timers, 200)
  clock.set_guest_counter(edit guest, edit timers, 4)
  clock.resume(edit guest, edit timers, 0)
  timers[0].is_armed = true
  expect clock.next_timer(timers) == expected
}
