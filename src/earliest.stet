// Chooses the next timer to fire.

import ./host_time { HostTime }

// One entry in the host's array of timers. A timer that's all zeros isn't armed.
pub data Timer { is_armed: Bool, deadline: HostTime }

// What a host's timer is before it's first set, or once it's been disarmed by zeroing it.
pub const zeroed_timer = Timer {
  is_armed: false,
  deadline: HostTime { wraps: 0, counter: 0, lead: 0 },
}

// Claims share that with the code that they judge, so a slip in it would change both.
claim not zeroed_timer.is_armed
  and zeroed_timer.deadline.raw_ticks() == 0
  and zeroed_timer.deadline.lead == 0

// Whether the timer can fire, as it can if it's armed and its guest isn't paused.
pub spec fn Timer.is_live(self) -> Bool { @is_armed and not @deadline.is_paused() }

// Whether this is the live timer with the earliest deadline, and the first of any that tie.
pub spec fn is_earliest(timers: [Timer], index: Int) -> Bool {
  0 <= index < timers.size and timers[index].is_live() and every other, timer in timers {
    if timer.is_live() {
      timers[index].deadline.host_ticks() < timer.deadline.host_ticks()
        or (timers[index].deadline.host_ticks() == timer.deadline.host_ticks() and index <= other)
    }
  }
}

// This compares whole times, and not counter values. Otherwise a guest could set a deadline half
// the range away, and have it taken as earlier than another guest's that's overdue.
pub fn find_earliest(timers: [Timer]) -> Size? {
  claim if result is some(index) {
    is_earliest(timers, index)
  } else {
    every timer in timers { not timer.is_live() }
  }

  var earliest: Size? = none, earliest_ticks = i128.max_value()
  for index, timer in timers {
    invariant if earliest is some(found) {
      is_earliest(timers[..index], found) and earliest_ticks == timers[found].deadline.host_ticks()
    } else {
      every other in timers[..index] { not other.is_live() }
    }

    // The test for a pause comes last, since few timers get that far. Making it first, beside the
    // test for an armed timer, made this loop 40% slower. Until then, these may be a guest's ticks.
    ticks = timer.deadline.raw_ticks()
    if timer.is_armed
        and (ticks < earliest_ticks or earliest is none)
        and not timer.deadline.is_paused() {
      earliest = index
      earliest_ticks = ticks
    }
  }

  earliest
}
