// Compares the values of a 64-bit counter that wraps around.

// How many values a counter has.
pub const range: i128 = 1 << 64

// Two values can only be put in order if they're less than this far apart.
pub const half_range: u64 = 1 << 63

// Claims share these two with the code that they judge, so a slip in one would change both.
claim range == u64.max_value() + 1 and half_range * 2 == range

// What a counter shows when it has counted this many ticks from zero.
pub spec fn shown(ticks: Int) -> Int { ticks.floor_mod(range) }

// Returns true if a counter shows `a` before it shows `b`, where the two are less than 2^63 ticks
// apart. Of two values that are exactly 2^63 apart, neither is before the other.
export fn is_before(a: u64, b: u64) -> Bool {
  claim never allocates
  claim never frees
  claim result == (0 < shown(b - a) < half_range)

  0 < b -% a < half_range
}

// Returns how far ahead of a counter a value is, given their wrapped difference. It's negative if
// the value is nearer behind, and a tie goes to the future.
pub fn nearest(distance: u64) -> i128 {
  claim shown(result) == distance and -half_range < result <= half_range

  if distance <= half_range { distance } else { distance - range }
}

// Two times within half the range are ordered correctly, however many wraps come before them.
pub proof fn order_survives_wrapping(first: Int, second: Int, a: u64, b: u64) {
  require a == shown(first), b == shown(second)
  require (second - first).abs() < half_range

  claim is_before(a, b) == (first < second)
}

// A time on the host: the value of its counter, and how often that has wrapped since the clock was
// made. Times are in order by `wraps`, and then by `counter`. A deadline from before the host's
// time zero has negative `wraps`, even if it has only just passed.
//
// A paused guest's deadline has no time on the host yet. Its `lead` is `paused_lead`, and its
// `wraps` and `counter` say how many guest ticks it's ahead of the guest's standing counter.
pub data HostTime {
  wraps: Int,
  counter: u64,
  // A guest's counter may reach its deadline between two host ticks. This is how long before the
  // tick it does, in units of 1/(guest hz) of a host tick, so that the guest's time isn't lost.
  lead: u64 = 0,
}

// A time that no clock reaches.
pub const end_of_time = HostTime { wraps: Int.max_value(), counter: u64.max_value() }

// Marks a paused guest's deadline. A real lead is less than a frequency, so it's never this. A
// field of its own would make each timer a quarter larger for `next_timer` to read.
export const paused_lead: u64 = u64.max_value()

// What `end_of_time` is while its guest is paused.
pub const paused_end_of_time = HostTime { ..end_of_time, lead: paused_lead }

// Returns the time as one count of host ticks, which doesn't wrap.
pub fn HostTime.ticks(self) -> i128 {
  // Claims order times by this, so it has to agree with the fields that C reads.
  claim shown(result) == @counter and result.floor_div(range) == @wraps

  i128(@wraps) * range + @counter
}

pub fn HostTime.from_ticks(ticks: i128, lead: u64 = 0) -> HostTime {
  claim result.ticks() == ticks and result.lead == lead

  HostTime { wraps: Int(ticks >> 64), counter: u64.wrap(ticks), lead }
}

// Returns a deadline that's this many ticks ahead of a paused guest's counter.
pub fn HostTime.paused(ahead: i128) -> HostTime { HostTime.from_ticks(ahead, paused_lead) }

pub fn HostTime.is_paused(self) -> Bool { @lead == paused_lead }
