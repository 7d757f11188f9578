# Notes

## Rules that must always hold
1. **A timer fires on time.** It's due from the first host tick at which its guest's counter has reached the deadline, so it's never early, and never more than one host tick late. It's never lost, and never fires while its guest is paused. That holds across any pauses, moves and settings of the counter, however they fall between a host's calls. A deadline that's more than 2^63 ticks ahead counts as reached, even a waiting one that's left there when the counter is set back. An armed timer's deadline that was reached stays so.
2. **No timer hides another.** The next timer is the earliest armed one whose guest isn't paused, even across a wrap. On a host that does its duties, no guest can keep another's due timer from firing.
3. **Time never runs backwards.** A reading that does is rejected.
4. **A guest's counter is exact.** It shows just the value that it's set to, and otherwise counts only the time that it has run, plus any catch-up. Setting it, or pausing and resuming at one host frequency, however often, gains and loses no part of a tick. A move only rounds the part of a tick that had passed down to a multiple of 1/(new host frequency).
5. **Saved numbers aren't trusted.** Restoring refuses any that's out of range, and whatever it accepts obeys every rule.
6. **A clock or a guest that's all zeros stays stopped.** A timer that's set with one never fires, even after a pause, a move or a setting of the counter.
7. **A refused call or a rejected reading changes nothing.**
8. **Nothing overflows or crashes the host.** That covers any counter value, whether read or set, any offset, pair of supported frequencies, catch-up or saved numbers, and a clock or a guest that's all zeros.
9. **The timer path never allocates or frees memory.** That covers converting a deadline, setting a timer, choosing the next timer, setting a counter, pausing, resuming, saving and restoring.

## Other rules
- The host's time zero is when its counter last showed 0, as of the reading that the clock was made with.
- A host whose counter was reset for good recovers by making a new clock, pausing each guest on the old one, and resuming it on the new.
- A deadline that has passed converts to the time when it did, so overdue timers keep their order. Deadlines are only kept in order within half the range of the guest's counter.
- A deadline that's set for a paused guest is judged against its standing counter.
- A timer stays due until the host disarms it or sets it again, except while its guest is paused.
- A timer that was due at a pause, or that a catch-up passes, is due at once on resuming, and is ordered as though the guest had been running all along. Those that are 2^64 seconds overdue or more may tie.
- A disarmed timer keeps its deadline across a pause, so the host may arm it again without setting it.
- When a counter is set 1 to 2^63 ticks ahead, an armed timer that was already due becomes that much more overdue, which keeps it before those that the counter has jumped over. After any other setting it keeps its time on the host.
- If a pause, a resume or a setting of the counter has several faults, an all-zero clock is reported first, then an all-zero guest, and a catch-up that's too long last. Of several saved numbers that are out of range, restoring reports the first in README.md's table.
