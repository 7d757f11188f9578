// Sets a guest's counter, and keeps its timers true to it.

part of deadlines

// Makes a guest's counter show `value` as of the last accepted reading. It keeps the part of a tick
// that had passed, and a paused guest stays paused. `timers` has to be all of that guest's timers,
// and no other's. A deadline that the counter hadn't reached is judged again, against `value`, and
// one that it had stays reached. Call `next_timer` afterwards. A refusal changes nothing.
export fn HostClock.set_guest_counter(self, edit guest: Guest, edit timers: [Timer], value: u64)
    fails Refusal {
  claim never allocates
  claim never frees

  if @hz == 0 { fail :zeroed_clock }
  if guest.hz == 0 { fail :zeroed_guest }

  // While a guest is paused, its deadlines are in its own ticks. Pausing it and resuming it at the
  // same reading gains and loses nothing.
  was_running = not guest.is_paused()
  if was_running { @pause(edit guest, edit timers) }

  jump = value -% guest.offset
  for edit timer in timers { timer.deadline = after_jump(timer.deadline, jump, guest.hz) }
  guest.offset = value

  if was_running { @resume(edit guest, edit timers, 0) }
}

// Returns what a paused guest's deadline is once `jump` has been added to its counter.
fn after_jump(deadline: HostTime, jump: u64, guest_hz: Hertz) -> HostTime {
  // It was only zeroed, or it never fires.
  if not deadline.is_paused() or deadline.ticks() > half_range { return deadline }

  if deadline.ticks() > 0 {
    return HostTime.paused(counter.nearest(deadline.counter -% jump))
  }

  // It has been reached, so it never gets later. It stays before those that the jump passes.
  forward = max(counter.nearest(jump), 0)
  HostTime.paused(max(deadline.ticks(), forward - longest_wait * guest_hz) - forward)
}
