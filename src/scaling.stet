// Scales counts of ticks between the host's frequency and a guest's.

// These two limits each keep a time's distance from zero, or from another, under 2^126 host ticks,
// so that their sum fits in 128 bits.
pub type Hertz = u64 where 1 <= it < 1 << 63
pub type Elapsed = i128 where 0 <= it < 1 << 126

// A frequency wasn't from 1 to 2^63 - 1 hertz.
pub type BadFrequency = zero | too_high

pub fn check_frequency(hz: u64) -> Hertz fails BadFrequency {
  if hz == 0 { fail :zero }
  Hertz.of(hz) else fail :too_high
}
