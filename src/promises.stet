// What a host and its guests can rely on across several calls. Each is proved for all arguments, on
// the functions that C calls, and none is built into the library.

part of deadlines

// If the host's time has really moved on by less than half the range, the clock keeps up with it
// exactly, even across a wrap.
pub fn keeps_up(edit clock: HostClock, step: u64) -> Bool {
  require clock.hz > 0, step < 1 << 63, clock.elapsed + step < 1 << 126

  claim succeeds and result

  real_time = clock.elapsed + step
  clock.update(() => u64.wrap(real_time))
  clock.now().ticks() == real_time
}

// If the counter has really gone back by up to half the range, the host is told, and time stands
// still.
pub fn notices_a_step_back(edit clock: HostClock, step: u64) -> Bool {
  require clock.hz > 0, 0 < step <= 1 << 63

  claim result

  was = clock.now()
  clock.update(() => was.counter -% step) catch reason {
    return reason is :went_backwards and clock.now() == was
  }

  false
}

// A timer that was set with a zeroed clock or guest never fires, whichever clock is asked.
pub proof fn zeroed_never_fires(
  clock: HostClock,
  guest: Guest,
  deadline: u64,
  later: HostClock,
  timers: [Timer],
  index: Size,
) {
  require not clock.runs(guest)
  require index < timers.size, timers[index].deadline == clock.convert(guest, deadline)

  claim later.next_timer(timers) != :due(index)
}
