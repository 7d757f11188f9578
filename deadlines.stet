// Keeps the timer deadlines of a hypervisor's guests, for a host that's written in C.

// A panic in an interrupt handler would take down the host and all of its guests.
must not panic

import ./src/counter { HostTime, half_range, shown }
import ./src/scaling { BadFrequency, Elapsed, Hertz }

// Why a reading of the host's counter was rejected.
pub type BadReading =
  // It isn't in the 2^63 values from the last accepted reading on.
  | went_backwards
  // The counter has wrapped 2^62 times, which takes 290 billion years at the highest frequency.
  | too_many_wraps

// The host's time as of its last accepted reading. It owns no memory, so it can be stored anywhere.
pub type HostClock { hz: Hertz, elapsed: Elapsed }
  // Time never runs backwards.
  claim every method { @elapsed >= old @elapsed and @hz == old @hz }

// Makes a clock for a host counter that runs at `hz` and now shows `reading`.
export fn HostClock.new(hz: u64, reading: u64) -> HostClock fails BadFrequency {
  claim succeeds == (1 <= hz < 1 << 63)
  claim if succeeds { result.hz == hz and result.elapsed == reading }

  HostClock { hz: scaling.check_frequency(hz), elapsed: reading }
}

// Reads the host's counter once, and moves the clock on to that reading. A rejected reading changes
// nothing. Call this at the start of each interrupt or trap, and at least every 2^63 - 1 host
// ticks.
export fn HostClock.update(edit self, read_counter: fn() -> u64) fails BadReading {
  @accept(read_counter())
}

// This is apart from `update` because no claim can cover what the host's function does.
fn HostClock.accept(edit self, reading: u64) fails BadReading {
  spec ahead = shown(reading - old @elapsed)

  claim never allocates
  claim never frees

  claim if ahead >= half_range {
    fails :went_backwards
  } else if old @elapsed + ahead >= 1 << 126 {
    fails :too_many_wraps
  } else {
    succeeds and @elapsed == old @elapsed + ahead and @now().counter == reading
  }

  claim if fails { identical(self, old self) }

  step = reading -% @now().counter
  if step >= half_range { fail :went_backwards }
  @elapsed = Elapsed.of(@elapsed + step) else fail :too_many_wraps
}

// Returns the time of the last accepted reading.
export fn HostClock.now(self) -> HostTime {
  claim result.ticks() == @elapsed

  HostTime.from_ticks(@elapsed)
}

// A guest's view of time. It owns no memory, so it can be stored anywhere.
pub type Guest { offset: u64, hz: Hertz }

// Makes a guest whose counter runs at `hz`, and showed `offset` at the host's time zero.
export fn Guest.new(offset: u64, hz: u64) -> Guest fails BadFrequency {
  claim succeeds == (1 <= hz < 1 << 63)
  claim if succeeds { result.offset == offset and result.hz == hz }

  Guest { offset, hz: scaling.check_frequency(hz) }
}

// The guest's time at a given time on the host. Both are in ticks, and neither wraps.
spec fn Guest.ticks_at(self, host_ticks: Int, host_hz: Hertz) -> Int {
  @offset + (host_ticks * @hz).floor_div(host_hz)
}

// Returns what the guest's counter showed at the last accepted reading. That's its offset plus
// `host ticks * guest hz / host hz`, rounded down and wrapped to 64 bits.
export fn HostClock.guest_counter(self, guest: Guest) -> u64 {
  claim never allocates
  claim never frees
  claim result == shown(guest.ticks_at(@elapsed, @hz))

  guest.offset +% scaling.position_after(@elapsed, @hz, guest.hz).count
}
