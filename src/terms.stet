// The terms that claims are written in. None is built into the library, and the code that they
// judge works its answers out in its own way.

part of deadlines

// Whether the clock or the guest was just zeroed, and not made by `new`.
spec fn HostClock.is_zeroed(self, guest: Guest) -> Bool { @hz == 0 or guest.hz == 0 }

// Whether the guest's counter runs.
spec fn HostClock.runs(self, guest: Guest) -> Bool {
  not @is_zeroed(guest) and not guest.is_paused()
}

// The guest's time at a given time on the host. Both are in ticks, and neither wraps.
spec fn Guest.ticks_at(self, host_ticks: Int, host_hz: Hertz) -> Int {
  @offset + (host_ticks * @hz + @phase).floor_div(host_hz)
}

// How far the guest is into its next tick at that time, in units of 1/`host_hz` of a tick.
spec fn Guest.phase_at(self, host_ticks: Int, host_hz: Hertz) -> Int {
  (host_ticks * @hz + @phase).floor_mod(host_hz)
}

// How many ticks the guest has counted since an earlier time on the host.
spec fn HostClock.counted_since(self, guest: Guest, start: Int) -> Int {
  require not @is_zeroed(guest)

  claim if start <= @elapsed { result >= 0 }

  if guest.is_paused() { 0 } else { guest.ticks_at(@elapsed, @hz) - guest.ticks_at(start, @hz) }
}

// The guest's time that a deadline stands for. Its counter shows that value once in each wrap, and
// this is the nearest such time. A tie goes to the future, so that the timer can't be early.
spec fn HostClock.asked_for(self, guest: Guest, deadline: u64) -> Int {
  require @runs(guest)

  claim shown(result) == deadline
  claim -half_range < result - guest.ticks_at(@elapsed, @hz) <= half_range

  now = guest.ticks_at(@elapsed, @hz)
  ahead = shown(deadline - now)
  if ahead <= half_range { now + ahead } else { now + ahead - range }
}

// A running guest's time when a converted deadline's lead begins, in units of 1/(host hz) of a
// tick, and before its offset is added.
spec fn Guest.scaled_time_of(self, deadline: HostTime) -> Int {
  require not deadline.is_paused()

  deadline.host_ticks() * @hz - deadline.lead + @phase
}

// How many more ticks the guest has to count to reach the time that a timer's deadline stands for.
spec fn HostClock.ticks_left(self, guest: Guest, deadline: HostTime) -> Int {
  require not @is_zeroed(guest), deadline.is_paused() == guest.is_paused()

  if guest.is_paused() { return deadline.guest_ticks() }
  guest.offset + guest.scaled_time_of(deadline).floor_div(@hz) - guest.ticks_at(@elapsed, @hz)
}

// What a timer that's 2^64 seconds overdue has left. Any that's older is taken to be just that old.
spec fn fewest_ticks_left(guest_hz: Int) -> Int { -(1 << 64) * guest_hz }

// Whether a timer's deadline stands for an exact time of this guest's, and is paused if the guest
// is. `convert` and `restore_timer` give such a deadline, and every other call keeps it so.
spec fn HostClock.is_in_step(self, guest: Guest, deadline: HostTime) -> Bool {
  not @is_zeroed(guest)
    and if guest.is_paused() {
      deadline.is_paused()
    } else {
      deadline.lead < guest.hz and guest.scaled_time_of(deadline).floor_mod(@hz) == 0
    }
    and @ticks_left(guest, deadline) <= half_range
}

// Whether a timer is true to a guest that has `left` ticks to count until it reaches `deadline`.
spec fn HostClock.is_true_to(self, guest: Guest, timer: Timer, deadline: u64, left: Int) -> Bool {
  timer.is_armed
    and @is_in_step(guest, timer.deadline)
    and if left > 0 {
      @ticks_left(guest, timer.deadline) == left and shown(@guest_counter(guest) + left) == deadline
    } else {
      @ticks_left(guest, timer.deadline) <= 0
    }
}

// Whether the host should fire this timer now.
spec fn HostClock.is_due(self, timer: Timer) -> Bool {
  timer.is_live() and timer.deadline.host_ticks() <= @elapsed
}
