// Compares the values of a 64-bit counter that wraps around.

// How many values a counter has.
pub const range: i128 = 1 << 64

// Two values can only be put in order if they're less than this far apart.
pub const half_range: u64 = 1 << 63

// Claims share these two with the code that they judge, so a slip in one would change both.
claim range == u64.max_value() + 1 and half_range * 2 == range

// What a counter shows when it has counted this many ticks from zero.
pub spec fn shown(ticks: Int) -> Int { ticks.floor_mod(range) }

// Returns true if a counter shows `a` before it shows `b`, where the two are less than 2^63 ticks
// apart. Of two values that are exactly 2^63 apart, neither is before the other.
export fn is_before(a: u64, b: u64) -> Bool {
  claim never allocates
  claim never frees
  claim result == (0 < shown(b - a) < half_range)

  0 < b -% a < half_range
}

// Returns how far ahead of a counter a value is, given their wrapped difference. It's negative if
// the value is nearer behind, and a tie goes to the future.
pub fn nearest(distance: u64) -> i128 {
  claim shown(result) == distance and -half_range < result <= half_range

  if distance <= half_range { distance } else { distance - range }
}

// Two times within half the range are ordered correctly, however many wraps come before them.
pub proof fn order_survives_wrapping(first: Int, second: Int, a: u64, b: u64) {
  require a == shown(first), b == shown(second)
  require (second - first).abs() < half_range

  claim is_before(a, b) == (first < second)
}
