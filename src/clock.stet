// Keeps the host's time, from readings of its counter.

part of deadlines

// Why a reading of the host's counter was rejected.
pub type BadReading =
  // It isn't in the 2^63 values from the last accepted reading on.
  | went_backwards
  // The counter has wrapped 2^62 times, which takes 290 billion years at the highest frequency.
  | too_many_wraps
  // The clock is all zeros, and wasn't made by `HostClock.new`.
  | zeroed_clock

// The host's time as of its last accepted reading. It owns no memory, so it can be stored anywhere.
// One that's all zeros is stopped: it rejects every reading, and no deadline that it converts is
// ever due.
pub type HostClock { hz: HertzOrZero, elapsed: Elapsed }

// Makes a clock for a host counter that runs at `hz` and now shows `reading`.
export fn HostClock.new(hz: u64, reading: u64) -> HostClock fails BadFrequency {
  claim succeeds == (1 <= hz < 1 << 63)
  claim if succeeds { result.hz == hz and result.elapsed == reading }

  HostClock { hz: scaling.check_frequency(hz), elapsed: reading }
}

// Reads the host's counter once, and moves the clock on to that reading. A rejected reading changes
// nothing. Call this at the start of each interrupt or trap, and at least every 2^63 - 1 host
// ticks.
export fn HostClock.update(edit self, read_counter: fn() -> u64) fails BadReading {
  // Time never runs backwards.
  claim @elapsed >= old @elapsed and @hz == old @hz

  // A rejected reading changes nothing.
  claim if fails { identical(self, old self) }

  // The counter is read once, and that reading is accepted unless it's behind the last one.
  claim take_reading.calls.size == 1
  claim every take_reading(_) returned reading {
    ahead = shown(reading - old @elapsed)
    if @hz == 0 {
      fails :zeroed_clock
    } else if ahead >= 1 << 63 {
      fails :went_backwards
    } else if old @elapsed + ahead >= 1 << 126 {
      fails :too_many_wraps
    } else {
      succeeds and @elapsed == old @elapsed + ahead and @now().counter == reading
    }
  }

  @accept(take_reading(read_counter))
}

// A claim can't name the calls of a parameter, so `update` makes its call through this.
fn take_reading(read_counter: fn() -> u64) -> u64 { read_counter() }

// This is apart from `update` because a claim about memory can't cover the host's function.
fn HostClock.accept(edit self, reading: u64) fails BadReading {
  claim never allocates
  claim never frees

  if @hz == 0 { fail :zeroed_clock }
  step = reading -% @now().counter
  if step >= half_range { fail :went_backwards }
  @elapsed = Elapsed.of(@elapsed + step) else fail :too_many_wraps
}

// Returns the time of the last accepted reading.
export fn HostClock.now(self) -> HostTime {
  claim not result.is_paused() and result.host_ticks() == @elapsed

  HostTime.from_host_ticks(@elapsed)
}
