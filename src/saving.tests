test "a saved guest moves to a host whose counter is about to wrap, as its own is" {
  var clock = HostClock.new(1000, 0), guest = Guest.new(top - 5, 300)
  var timers = [clock.timer(guest, 4)]
  clock.update(() => 15)
  clock.pause(edit guest, edit timers)
  expect save_guest(guest) == SavedGuest { counter: top - 1, hz: 300, phase: 500, host_hz: 1000 }
  expect save_timer(timers[0]) == SavedTimer { is_armed: 1, ahead_high: 0, ahead_low: 6 }
  save_and_restore(edit guest, edit timers)

  clock = HostClock.new(2500, top - 9)
  expect clock.next_timer(timers) == :idle
  clock.resume(edit guest, edit timers, 0)
  expect clock.guest_counter(guest) == top - 1
  expect clock.next_timer(timers) == pending(0, 36)
  expect clock.counter_at(35, guest) == 3
  expect clock.next_timer(timers) == pending(0, 36)
  expect clock.counter_at(36, guest) == 4
  expect clock.next_timer(timers) == :due(0)
}

test "a timer that's overdue by more than half the range is still due after a move" {
  var clock = HostClock.new(1, 0), guest = Guest.new(0, 1 << 62)
  var timers = [clock.timer(guest, 5)]
  clock.update(() => 3)
  clock.pause(edit guest, edit timers)
  expect clock.guest_counter(guest) == 3 << 62
  save_and_restore(edit guest, edit timers)

  clock = HostClock.new(gigahertz, 0)
  clock.resume(edit guest, edit timers, 0)
  expect clock.next_timer(timers) == :due(0)
}

test "only what's paused can be saved" {
  guest = Guest.new(0, 300)
  timer = HostClock.new(1000, 0).timer(guest, 10)
  expect save_guest(zeroed_guest) fails :zeroed_guest
  expect save_guest(guest) fails :not_paused
  expect save_timer(timer) fails :not_paused
  expect save_timer(Timer { ..timer, is_armed: false }) fails :not_paused
  expect save_timer(Timer { ..zeroed_timer, is_armed: true }) fails :not_paused
}

test "a disarmed timer that was left out of the pause isn't saved, unless it's all zeros" {
  var clock = HostClock.new(1000, 0), guest = Guest.new(0, 300)
  disarmed = Timer { ..clock.timer(guest, 100), is_armed: false }
  var timers = [disarmed, disarmed, zeroed_timer]
  clock.update(() => 15)
  clock.pause(edit guest, edit timers[..1])
  expect save_timer(timers[0]) == SavedTimer { is_armed: 0, ahead_high: 0, ahead_low: 96 }
  expect save_timer(timers[1]) fails :not_paused
  expect save_timer(timers[2]) == SavedTimer { is_armed: 0, ahead_high: 0, ahead_low: 0 }
}

test "a guest's saved numbers are refused if they're out of range" {
  saved = SavedGuest { counter: 4, hz: 300, phase: 500, host_hz: 1000 }
  bad_hz = each(u64(0), half_range, top)
  expect restore_guest(SavedGuest { ..saved, hz: bad_hz }) fails :bad_hz
  expect restore_guest(SavedGuest { ..saved, host_hz: bad_hz }) fails :bad_host_hz
  expect restore_guest(SavedGuest { ..saved, phase: each(u64(1000), top) }) fails :bad_phase
  expect save_guest(restore_guest(SavedGuest { ..saved, phase: 999 })).phase == 999
}

test "a timer's saved numbers are refused if they're out of range" {
  saved = SavedTimer { is_armed: 1, ahead_high: 0, ahead_low: half_range }
  expect save_timer(restore_timer(saved)) == saved
  expect restore_timer(SavedTimer { ..saved, is_armed: each(u64(2), 256, top) }) fails :bad_is_armed
  expect restore_timer(SavedTimer { ..saved, ahead_low: half_range + 1 }) fails :too_far_ahead
  expect restore_timer(SavedTimer {
    ..saved,
    ahead_high: each(1, Int.max_value()),
  }) fails :too_far_ahead
}

test "of several saved numbers that are out of range, the first is reported" {
  saved = SavedGuest { counter: 0, hz: 0, phase: 5, host_hz: 0 }
  expect restore_guest(saved) fails :bad_hz
  expect restore_guest(SavedGuest { ..saved, hz: 300 }) fails :bad_host_hz
  expect restore_timer(SavedTimer { is_armed: 2, ahead_high: 1, ahead_low: 0 }) fails :bad_is_armed
}

test "an overdue timer is saved with how far behind it is" {
  var clock = HostClock.new(1000, 0), guest = Guest.new(0, 300)
  var timers = [clock.timer(guest, 100)]
  clock.update(() => 502)
  clock.pause(edit guest, edit timers)
  expect save_guest(guest) == SavedGuest { counter: 150, hz: 300, phase: 600, host_hz: 1000 }
  expect save_timer(timers[0]) == SavedTimer { is_armed: 1, ahead_high: -1, ahead_low: top - 49 }
  save_and_restore(edit guest, edit timers)

  clock = HostClock.new(2500, 1000)
  clock.resume(edit guest, edit timers, 0)
  expect clock.guest_counter(guest) == 150
  expect clock.next_timer(timers) == :due(0)
  expect timers[0].deadline.wraps == 0 and timers[0].deadline.counter == 579
}

test "a timer that's restored after its guest has resumed doesn't fire" {
  var clock = HostClock.new(1000, 0), guest = Guest.new(0, 300)
  var timers = [clock.timer(guest, 100)]
  clock.update(() => 15)
  clock.pause(edit guest, edit timers)
  saved = save_timer(timers[0])
  clock.resume(edit guest, edit timers[..0], 0)
  timers[0] = restore_timer(saved)
  expect clock.counter_at(1000, guest) == 300
  expect clock.next_timer(timers) == :idle
}
