# Notes

## Open questions
- **Which readings count as going backwards?** SPEC.md rejects one that "goes backwards by more than" half the counter's range. But in 64 bits, a drop of more than 2^63 gives the same reading as a step forward across the wrap, which has to be accepted, so nothing can tell them apart. We take the window to be the 2^63 values from the last reading on, and reject every reading outside it. So a step back of 1 to 2^63 ticks is rejected, and a larger drop is taken for a wrap. That has a cost: if the counter is reset to 0 two seconds before it would wrap, the clock jumps two seconds on, and timers fire early. Should the host give a longest time between readings, so that a bigger jump is rejected? And should a small step back, such as skew between CPUs, be tolerated?
- **Which frequencies are supported?** SPEC.md doesn't say. We take every whole number of hertz from 1 to 2^63 - 1.
- **Must any two deadlines within half the range of each other keep their order?** SPEC.md says so, but each is converted by itself, and the line between future and past has to be somewhere. It's 2^63 ticks ahead of the guest's counter, so of two neighbors either side of that, the later counts as long overdue. We take the rule to be about deadlines within half the range of the counter too. So a guest that sets its deadline to 2^64 - 1 to mean "never", while its counter is under 2^63 - 1, has its timer fire at once. Should that value disarm the timer instead? A guest whose counter is about to wrap could then not use it as a deadline.
- **What should a clock or a guest that's all zeros do?** SPEC.md doesn't say. We treat it as stopped (rule 7), so that `convert` and `guest_counter` can't fail. But then a host that forgets `Guest_new` only sees a timer that never fires. Should those two calls return a failure instead, which every caller would have to check?
- **Should a clock or a guest that holds stray bytes be refused?** SPEC.md doesn't say, and nothing checks. A check could refuse a frequency or a time that's out of range, but most stray bytes would pass it and still give wrong times. It would matter if a host restored these from a saved state that it doesn't trust.
- **May each CPU make its own clock?** SPEC.md doesn't say. Two that were made either side of a wrap of the host's counter disagree about time zero, so a guest that moved between them could see its counter jump. We expect one clock, made once. Should `HostClock_new` take a count of wraps too?

## Rules that must always hold
1. A guest's timer never fires before its counter has reached the deadline.
2. A converted deadline is never more than one host tick late.
3. No counter value, offset or pair of supported frequencies overflows or crashes the host.
4. The next timer is the earliest armed one, even across a wrap, so one guest's deadline never hides another's.
5. Time never runs backwards: a reading that does is rejected, and changes nothing.
6. Converting a deadline and choosing the next timer never allocate or free memory.
7. A clock or a guest that's all zeros never crashes the host, and a timer that's set with one never fires.

## Other rules
- The host's time zero is when its counter last showed 0, as of the reading that the clock was made with.
- A deadline that's 1 to 2^63 ticks ahead of the guest's counter is in the future. Any other has passed, and converts to the time when it did, so overdue timers keep their order.
- Of timers with the same host deadline, the one with the lowest index is next.
- A timer stays due until the host disarms it or sets it again.
- After a rejected reading the clock stands still, until a reading is at or after the last good one. If the counter was reset for good, make a new clock, new offsets and new deadlines.
