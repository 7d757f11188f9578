// Scales counts of ticks between the host's frequency and a guest's.

import u128 { U128 }
import ./counter { half_range, range, shown }

// These two limits each keep a time's distance from zero, or from another, under 2^126 host ticks,
// so that their sum fits in 128 bits.
pub type Hertz = u64 where 1 <= it < 1 << 63
pub type Elapsed = i128 where 0 <= it < 1 << 126

// What a clock or a guest stores. Nothing tests the bytes of one that C passes in, so the type has
// to allow for a host that has only zeroed them.
pub type HertzOrZero = u64 where it < 1 << 63

// A frequency wasn't from 1 to 2^63 - 1 hertz.
pub type BadFrequency = zero | too_high

pub fn check_frequency(hz: u64) -> Hertz fails BadFrequency {
  claim if hz == 0 {
    fails :zero
  } else if hz >= 1 << 63 {
    fails :too_high
  } else {
    succeeds and result == hz
  }

  if hz == 0 { fail :zero }
  Hertz.of(hz) else fail :too_high
}

// Where a guest's counter stands, before its offset is added.
pub data Position {
  // The whole guest ticks that it has counted, wrapped to 64 bits.
  count: u64,
  // How far it is into its next tick, which is `phase / host_hz` of the way.
  phase: u64,
}

// Returns where a guest's counter stands after `elapsed` host ticks, if it began at `start_phase`.
// This scales all of the host's ticks, and not just its counter, or the guest's counter would jump
// whenever the host's wrapped.
pub fn position_after(
  elapsed: Elapsed,
  start_phase: u64,
  host_hz: Hertz,
  guest_hz: Hertz,
) -> Position {
  spec total = elapsed * guest_hz + start_phase

  claim result.count == shown(total / host_hz)
  claim result.phase == total % host_hz

  // The product has up to 189 bits, so it's divided by long division. Its upper part only adds
  // whole wraps to the count, and so only that part's remainder is needed.
  ticks = u128.wrap(elapsed)
  lower = u128.mul_wide(ticks.low, guest_hz).wrapping_add(U128 { low: start_phase })
  upper = u128.mul_wide(ticks.high, guest_hz).wrapping_add(U128 { low: lower.high })
  (_wraps, carry) = divide(upper, host_hz)
  (count, phase) = carry.div_wide(lower.low, host_hz)

  spec quotient = _wraps.value() * range + count

  // The two steps of the long division together divide the whole product.
  prove total == quotient * host_hz + phase
  prove total / host_hz == quotient

  Position { count, phase }
}

// How long it is until the first host tick at which a guest's counter has reached some value.
pub data Wait {
  // This is 0 or less if it already has.
  ticks: i128,
  // The counter gets there `lead / guest_hz` of a host tick before that.
  lead: u64,
}

// Whether this is the wait for a guest's counter, now at `phase`, to go up by `ahead`.
pub spec fn Wait.covers(self, ahead: Int, phase: Int, host_hz: Hertz, guest_hz: Hertz) -> Bool {
  @ticks * guest_hz - @lead == ahead * host_hz - phase and @lead < guest_hz
}

// Returns the wait for a guest time that's `ahead` of its counter, which is now at `phase`.
pub fn wait_for(ahead: i128, phase: u64, host_hz: Hertz, guest_hz: Hertz) -> Wait {
  require -half_range < ahead <= half_range, phase < host_hz

  claim result.covers(ahead, phase, host_hz, guest_hz) and result.ticks.abs() < 1 << 126

  if ahead <= 0 {
    wait_since(u64(-ahead), phase, host_hz, guest_hz)
  } else {
    wait_until(u64(ahead), phase, host_hz, guest_hz)
  }
}

// Returns the wait until a guest's counter, now at `phase`, has gone up by `guest_ticks`.
fn wait_until(guest_ticks: u64, phase: u64, host_hz: Hertz, guest_hz: Hertz) -> Wait {
  require 0 < guest_ticks <= half_range, phase < host_hz

  claim result.covers(guest_ticks, phase, host_hz, guest_hz) and 0 < result.ticks < 1 << 126

  // Rounding up is what keeps a timer from firing early. It's done by adding first, since a branch
  // on the remainder is hard to predict, and made a conversion half as slow again.
  distance = u128.mul_wide(guest_ticks, host_hz).wrapping_sub(U128 { low: phase })
  (quotient, remainder) = divide(distance.wrapping_add(U128 { low: guest_hz - 1 }), guest_hz)
  Wait { ticks: quotient.wrap_to_i128(), lead: guest_hz - 1 - remainder }
}

// Returns the wait, which is over, for when a guest's counter, now at `phase`, first came within
// `guest_ticks` of its present value.
fn wait_since(guest_ticks: u64, phase: u64, host_hz: Hertz, guest_hz: Hertz) -> Wait {
  require guest_ticks < half_range, phase < host_hz

  claim result.covers(-guest_ticks, phase, host_hz, guest_hz) and -(1 << 126) < result.ticks <= 0

  distance = u128.mul_wide(guest_ticks, host_hz).wrapping_add(U128 { low: phase })
  (quotient, remainder) = divide(distance, guest_hz)
  Wait { ticks: -quotient.wrap_to_i128(), lead: remainder }
}

// Returns the quotient and the remainder.
fn divide(n: U128, hz: Hertz) -> (U128, u64) {
  claim result.0.value() * hz + result.1 == n.value() and result.1 < hz

  (low, remainder) = (n.high % hz).div_wide(n.low, hz)
  (U128 { high: n.high / hz, low }, remainder)
}

// These split a guest's time that's in units of 1/`host_hz` of a tick, and may not fit in an i128.
pub spec fn whole_ticks(scaled: Int, host_hz: Hertz) -> Int { scaled.floor_div(host_hz) }
pub spec fn left_over(scaled: Int, host_hz: Hertz) -> Int { scaled.floor_mod(host_hz) }

pub proof fn divides_as(n: Int, hz: Hertz, quotient: Int, remainder: Int) {
  require n == quotient * hz + remainder, 0 <= remainder < hz

  claim n.floor_div(hz) == quotient and n.floor_mod(hz) == remainder
}
