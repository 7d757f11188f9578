// Keeps the timer deadlines of a hypervisor's guests, for a host that's written in C. This file
// has the main call, `set_timer`, and lists the parts that have the rest.

// A panic in an interrupt handler would take down the host and all of its guests.
must not panic

// The other calls that every host makes.
part src/clock, src/guest, src/converting, src/firing

// The calls that pause a guest, move it to another host and set its counter.
part src/pausing, src/saving, src/setting

// What's only there for the proofs.
part src/terms, src/promises, src/lemmas

import ./src/counter { half_range, range, shown }
import ./src/host_time {
  Countdown, HostTime, end_of_time, limit_overdue, most_overdue, paused_end_of_time, paused_lead,
}
import ./src/scaling {
  BadFrequency, Elapsed, Hertz, HertzOrZero, divides_as, left_over, whole_ticks,
}
import ./src/earliest { Timer, find_earliest, is_earliest, zeroed_timer }

// Sets one of a guest's timers for `deadline`, as `convert` judges it, and arms it. The guest may
// be paused. Call `next_timer` afterwards.
export fn HostClock.set_timer(self, guest: Guest, edit timer: Timer, deadline: u64) {
  claim never allocates
  claim never frees
  claim timer.is_armed and timer.deadline == @convert(guest, deadline)

  timer = Timer { is_armed: true, deadline: @convert(guest, deadline) }
}
