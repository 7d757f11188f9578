// Gives each guest a counter with its own offset and frequency.

part of deadlines

// A guest's view of time. It owns no memory, so it can be stored anywhere. One that's all
// zeros is stopped: its counter stays at 0, and none of its deadlines is ever due.
pub type Guest {
  // What its counter would have shown at the host's time zero, if it had been running all along.
  // While it's paused, this is what its counter shows.
  offset: u64,
  hz: HertzOrZero,
  // How far it was into its next tick then, which is `phase / host hz` of the way.
  phase: u64 = 0,
  // The frequency of the host that paused it, or 0 if it isn't paused.
  paused_on_hz: HertzOrZero = 0,
} where paused_on_hz == 0 or phase < paused_on_hz

fn Guest.is_paused(self) -> Bool { @paused_on_hz > 0 }

// Makes a guest whose counter runs at `hz`, and showed `offset` at the host's time zero.
export fn Guest.new(offset: u64, hz: u64) -> Guest fails BadFrequency {
  claim succeeds == (1 <= hz < 1 << 63)
  claim if succeeds { result == Guest { offset, hz, phase: 0, paused_on_hz: 0 } }

  Guest { offset, hz: scaling.check_frequency(hz) }
}

// Returns what the guest's counter showed at the last accepted reading. That's its offset plus
// `host ticks * guest hz / host hz`, rounded down and wrapped to 64 bits, until it's first paused
// or set. If the clock or the guest is all zeros, it's just the offset. A paused guest's counter
// stands still, whatever the clock.
export fn HostClock.guest_counter(self, guest: Guest) -> u64 {
  claim never allocates
  claim never frees
  claim if @runs(guest) { result == shown(guest.ticks_at(@elapsed, @hz)) }
  claim if not @runs(guest) { result == guest.offset }

  if @hz == 0 or guest.hz == 0 or guest.is_paused() { return guest.offset }
  guest.offset +% scaling.position_after(@elapsed, guest.phase, @hz, guest.hz).count
}
