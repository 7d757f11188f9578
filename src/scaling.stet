// Scales counts of ticks between the host's frequency and a guest's.

import u128 { U128 }
import ./counter { range, shown }

// These two limits each keep a time's distance from zero, or from another, under 2^126 host ticks,
// so that their sum fits in 128 bits.
pub type Hertz = u64 where 1 <= it < 1 << 63
pub type Elapsed = i128 where 0 <= it < 1 << 126

// A frequency wasn't from 1 to 2^63 - 1 hertz.
pub type BadFrequency = zero | too_high

pub fn check_frequency(hz: u64) -> Hertz fails BadFrequency {
  if hz == 0 { fail :zero }
  Hertz.of(hz) else fail :too_high
}

// Where a guest's counter stands, before its offset is added.
pub data Position {
  // The whole guest ticks that it has counted, wrapped to 64 bits.
  count: u64,
  // How far it is into its next tick, which is `phase / host_hz` of the way.
  phase: u64,
}

// Returns where a guest's counter stands after `elapsed` host ticks. This scales all of the host's
// ticks, and not just its counter, or the guest's counter would jump whenever the host's wrapped.
pub fn position_after(elapsed: Elapsed, host_hz: Hertz, guest_hz: Hertz) -> Position {
  claim result.count == shown(elapsed * guest_hz / host_hz)
  claim result.phase == elapsed * guest_hz % host_hz

  // The product has up to 189 bits, so it's divided by long division. Its upper part only adds
  // whole wraps to the count, and so only that part's remainder is needed.
  ticks = u128.wrap(elapsed)
  lower = u128.mul_wide(ticks.low, guest_hz)
  upper = u128.mul_wide(ticks.high, guest_hz).wrapping_add(U128 { low: lower.high })
  (_wraps, carry) = divide(upper, host_hz)
  (count, phase) = carry.div_wide(lower.low, host_hz)

  spec quotient = _wraps.value() * range + count
  prove elapsed * guest_hz == upper.value() * range + lower.low
  prove elapsed * guest_hz == quotient * host_hz + phase
  prove elapsed * guest_hz / host_hz == quotient
  Position { count, phase }
}

// Returns the quotient and the remainder.
fn divide(n: U128, hz: Hertz) -> (U128, u64) {
  claim result.0.value() * hz + result.1 == n.value() and result.1 < hz

  (low, remainder) = (n.high % hz).div_wide(n.low, hz)
  (U128 { high: n.high / hz, low }, remainder)
}
