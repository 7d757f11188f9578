// Turns a paused guest and its timers into plain numbers, and back.

part of deadlines

// A paused guest, which doesn't depend on any clock.
pub data SavedGuest {
  // What its counter shows.
  counter: u64,
  // Its frequency, from 1 to 2^63 - 1.
  hz: u64,
  // It's `phase / host_hz` of the way into its next tick, so this is less than `host_hz`.
  phase: u64,
  // The frequency of the host that paused it, from 1 to 2^63 - 1.
  host_hz: u64,
}

// One of a paused guest's timers. Its deadline is `ahead_high * 2^64 + ahead_low` guest ticks ahead
// of the guest's counter. That's at most 2^63, and 0 or less if it's due. A timer that was set with
// a zeroed clock or guest, and never fires, has 2^127 - 1 instead.
pub data SavedTimer {
  // This is 0 or 1.
  is_armed: u64,
  ahead_high: Int,
  ahead_low: u64,
}

// How far ahead a timer that never fires is saved as being.
const saved_end_of_time = i128.max_value()

// Which saved number was out of range.
pub type BadSave =
  // `hz` isn't from 1 to 2^63 - 1.
  | bad_hz
  // `host_hz` isn't from 1 to 2^63 - 1.
  | bad_host_hz
  // `phase` isn't less than `host_hz`.
  | bad_phase
  // `is_armed` isn't 0 or 1.
  | bad_is_armed
  // The deadline is more than 2^63 ticks ahead.
  | too_far_ahead

// Returns a paused guest's numbers. Save each of its timers too.
export fn save_guest(guest: Guest) -> SavedGuest fails Refusal {
  claim never allocates
  claim never frees

  claim if guest.hz == 0 {
    fails :zeroed_guest
  } else if not guest.is_paused() {
    fails :not_paused
  } else {
    succeeds
  }

  if guest.hz == 0 { fail :zeroed_guest }
  if not guest.is_paused() { fail :not_paused }
  SavedGuest {
    counter: guest.offset,
    hz: guest.hz,
    phase: guest.phase,
    host_hz: guest.paused_on_hz,
  }
}

// Makes a paused guest from its saved numbers, which needn't be trusted.
export fn restore_guest(saved: SavedGuest) -> Guest fails BadSave {
  claim never allocates
  claim never frees

  claim if not (1 <= saved.hz < 1 << 63) {
    fails :bad_hz
  } else if not (1 <= saved.host_hz < 1 << 63) {
    fails :bad_host_hz
  } else if saved.phase >= saved.host_hz {
    fails :bad_phase
  } else {
    succeeds
      and result.offset == saved.counter
      and result.hz == saved.hz
      and result.phase == saved.phase
      and result.paused_on_hz == saved.host_hz
  }

  hz = Hertz.of(saved.hz) else fail :bad_hz
  paused_on_hz = Hertz.of(saved.host_hz) else fail :bad_host_hz
  if saved.phase >= paused_on_hz { fail :bad_phase }
  Guest { offset: saved.counter, hz, phase: saved.phase, paused_on_hz }
}

// Returns the numbers of one of a paused guest's timers. It refuses one that wasn't paused with
// its guest, armed or not, unless it's all zeros.
export fn save_timer(timer: Timer) -> SavedTimer fails Refusal {
  claim never allocates
  claim never frees

  claim if timer.deadline.is_paused() {
    succeeds
  } else if timer != zeroed_timer {
    fails :not_paused
  } else {
    succeeds and result.ahead_high == 0 and result.ahead_low == 0
  }

  claim if succeeds {
    result.is_armed == if timer.is_armed { 1 } else { 0 }
  }

  if not timer.deadline.is_paused() and timer != zeroed_timer { fail :not_paused }

  SavedTimer {
    is_armed: if timer.is_armed { 1 } else { 0 },
    ahead_high: timer.deadline.wraps,
    ahead_low: timer.deadline.counter,
  }
}

// Makes one of a paused guest's timers from its saved numbers, which needn't be trusted.
export fn restore_timer(saved: SavedTimer) -> Timer fails BadSave {
  spec ahead = saved.ahead_high * (1 << 64) + saved.ahead_low

  claim never allocates
  claim never frees

  claim if saved.is_armed > 1 {
    fails :bad_is_armed
  } else if 1 << 63 < ahead < (1 << 127) - 1 {
    fails :too_far_ahead
  } else {
    succeeds
      and result.is_armed == (saved.is_armed == 1)
      and result.deadline.is_paused()
      and result.deadline.guest_ticks() == ahead
  }

  if saved.is_armed > 1 { fail :bad_is_armed }
  deadline = HostTime { wraps: saved.ahead_high, counter: saved.ahead_low, lead: paused_lead }
  ticks = deadline.raw_ticks()
  if Countdown.of(ticks) is none and ticks != saved_end_of_time { fail :too_far_ahead }
  Timer { is_armed: saved.is_armed == 1, deadline }
}
