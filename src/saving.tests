test "a saved guest moves to a host whose counter is about to wrap, as its own is" {
  var rig = Rig(HostClock.new(1000, 0), Guest.new(top - 5, 300), [4])
  rig.update(15)
  rig.pause()
  expect save_guest(rig.guest)
    == SavedGuest { counter: top - 1, hz: 300, phase: 500, host_hz: 1000 }
  expect save_timer(rig.timers[0]) == SavedTimer { is_armed: 1, ahead_high: 0, ahead_low: 6 }
  rig.save_and_restore()

  rig.clock = HostClock.new(2500, top - 9)
  expect rig.next() == :idle
  rig.resume()
  expect rig.counter() == top - 1
  expect rig.next() == pending(0, 36)
  expect rig.counter_at(35) == 3
  expect rig.next() == pending(0, 36)
  expect rig.counter_at(36) == 4
  expect rig.next() == :due(0)
}

test "a timer that's overdue by more than half the range is still due after a move" {
  var rig = Rig(HostClock.new(1, 0), Guest.new(0, 1 << 62), [5])
  rig.update(3)
  rig.pause()
  expect rig.counter() == 3 << 62
  rig.save_and_restore()

  rig.clock = HostClock.new(gigahertz, 0)
  rig.resume()
  expect rig.next() == :due(0)
}

test "only what's paused can be saved" {
  rig = usual_rig([10])
  expect save_guest(zeroed_guest) fails :zeroed_guest
  expect save_guest(rig.guest) fails :not_paused
  expect save_timer(rig.timers[0]) fails :not_paused
  expect save_timer(Timer { ..rig.timers[0], is_armed: false }) fails :not_paused
  expect save_timer(Timer { ..zeroed_timer, is_armed: true }) fails :not_paused
}

test "a disarmed timer that was left out of the pause isn't saved, unless it's all zeros" {
  var rig = usual_rig([100])
  rig.timers[0].is_armed = false
  left_out = rig.timers[0]
  rig.update(15)
  rig.pause()
  expect save_timer(rig.timers[0]) == SavedTimer { is_armed: 0, ahead_high: 0, ahead_low: 96 }
  expect save_timer(left_out) fails :not_paused
  expect save_timer(zeroed_timer) == SavedTimer { is_armed: 0, ahead_high: 0, ahead_low: 0 }
}

test "a guest's saved numbers are refused if they're out of range" {
  saved = SavedGuest { counter: 4, hz: 300, phase: 500, host_hz: 1000 }
  bad_hz = each(u64(0), half_range, top)
  expect restore_guest(SavedGuest { ..saved, hz: bad_hz }) fails :bad_hz
  expect restore_guest(SavedGuest { ..saved, host_hz: bad_hz }) fails :bad_host_hz
  expect restore_guest(SavedGuest { ..saved, phase: each(u64(1000), top) }) fails :bad_phase
  expect save_guest(restore_guest(SavedGuest { ..saved, phase: 999 })).phase == 999
}

test "a timer's saved numbers are refused if they're out of range" {
  saved = SavedTimer { is_armed: 1, ahead_high: 0, ahead_low: half_range }
  expect save_timer(restore_timer(saved)) == saved
  expect restore_timer(SavedTimer { ..saved, is_armed: each(u64(2), 256, top) }) fails :bad_is_armed
  expect restore_timer(SavedTimer { ..saved, ahead_low: half_range + 1 }) fails :too_far_ahead
  expect restore_timer(SavedTimer {
    ..saved,
    ahead_high: each(1, Int.max_value()),
  }) fails :too_far_ahead
}

test "of several saved numbers that are out of range, the first is reported" {
  saved = SavedGuest { counter: 0, hz: 0, phase: 5, host_hz: 0 }
  expect restore_guest(saved) fails :bad_hz
  expect restore_guest(SavedGuest { ..saved, hz: 300 }) fails :bad_host_hz
  expect restore_timer(SavedTimer { is_armed: 2, ahead_high: 1, ahead_low: 0 }) fails :bad_is_armed
}

test "an overdue timer is saved with how far behind it is" {
  var rig = usual_rig([100])
  rig.update(502)
  rig.pause()
  expect save_guest(rig.guest) == SavedGuest { counter: 150, hz: 300, phase: 600, host_hz: 1000 }
  expect save_timer(rig.timers[0])
    == SavedTimer { is_armed: 1, ahead_high: -1, ahead_low: top - 49 }
  rig.save_and_restore()

  rig.clock = HostClock.new(2500, 1000)
  rig.resume()
  expect rig.counter() == 150
  expect rig.next() == :due(0)
  expect rig.timers[0].deadline.wraps == 0 and rig.timers[0].deadline.counter == 579
}

test "a timer that's restored after its guest has resumed doesn't fire" {
  var rig = usual_rig([100])
  rig.update(15)
  rig.pause()
  saved = save_timer(rig.timers[0])
  rig.clock.resume(edit rig.guest, edit rig.timers[..0], 0)
  rig.timers[0] = restore_timer(saved)
  expect rig.counter_at(1000) == 300
  expect rig.next() == :idle
}
