# Notes

## Open questions
None.

## Rules that must always hold
1. A guest's timer never fires before its counter has reached the deadline. Here and in rule 9, a deadline that's more than 2^63 ticks ahead counts as reached, even a waiting one that's left there when the counter is set back. And an armed timer's deadline that was reached stays so.
2. A converted deadline is never more than one host tick late.
3. No counter value, whether read or set, offset, pair of supported frequencies, catch-up or saved numbers overflows or crashes the host.
4. The next timer is the earliest armed one whose guest isn't paused, even across a wrap, so one guest's deadline never hides another's.
5. Time never runs backwards: a reading that does is rejected, and changes nothing.
6. Converting a deadline, setting a timer, choosing the next timer, setting a counter, pausing, resuming, saving and restoring never allocate or free memory.
7. A clock or a guest that's all zeros stays stopped. It never crashes the host, and a timer that's set with one never fires, even after a pause, a move or a setting of the counter.
8. A guest's counter shows exactly the value that it's set to, and otherwise counts only the time that it has run, plus any catch-up. Setting it, or pausing and resuming at one host frequency, however often, gains and loses no part of a tick. A move only rounds the part of a tick that had passed down to a multiple of 1/(new host frequency).
9. Across any pauses, moves and settings of the counter, however they fall between a host's calls, no timer is lost, fires while its guest is paused, fires before the counter has reached its deadline, or is due later than the first host tick when it has.
10. A call that's refused changes nothing.
11. Restoring refuses any saved number that's out of range, and whatever it accepts obeys every rule.
12. On a host that does its duties, no guest can keep another's due timer from firing.

## Other rules
- The host's time zero is when its counter last showed 0, as of the reading that the clock was made with. A host's CPUs share one clock.
- Frequencies are from 1 to 2^63 - 1 Hz.
- A reading that's 1 to 2^63 ticks behind the last one is rejected, with no tolerance for a small step back. Any other is a step forward, however long, so a larger drop is taken for a wrap.
- After a rejected reading the clock stands still, until a reading is at or after the last good one. If the counter was reset for good, make a new clock, pause each guest on the old one, and resume it on the new.
- A deadline that's 1 to 2^63 ticks ahead of the guest's counter is in the future. Any other has passed, and converts to the time when it did, so overdue timers keep their order. A paused guest's deadline is judged in the same way, against its standing counter.
- So the rule that deadlines keep their order covers those within half the range of the guest's counter. All ones is an ordinary deadline, and doesn't mean "never".
- Of timers with the same host deadline, the one with the lowest index is next.
- A timer stays due until the host disarms it or sets it again, except while its guest is paused.
- A timer that was due at a pause, or that a catch-up passes, is due at once on resuming. It's ordered as though the guest had been running all along. Those 2^64 seconds overdue or more may tie, since a pause or a setting of the counter takes them to be just that old, armed or not.
- A disarmed timer keeps its deadline across a pause too, so the host may arm it again without setting it. README.md's duties give the one exception.
- When a counter is set, each of its guest's deadlines that it hadn't reached, or whose timer is disarmed, keeps its value and is judged against the new one by the usual rule. So it's due at once unless it's then 1 to 2^63 ticks ahead, even if that's because the counter was set a long way back.
- An armed timer's deadline that it had reached stays reached. If the counter is set 1 to 2^63 ticks ahead, that deadline is so much more overdue, which keeps it before those that the counter has jumped over. Otherwise it keeps its time on the host.
- If a pause, a resume or a setting of the counter has several faults, an all-zero clock is reported first, then an all-zero guest, and a catch-up that's too long last.
- Only restoring checks for stray bytes.
