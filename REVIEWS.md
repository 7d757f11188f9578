# Reviews

## 2027-01-07, of 55e65ae
No bug was found.

### What was tried
All of it was on the freestanding C release, with gcc on x86-64.
- 12 million random steps against a new big-integer model, half of them without the library's constructor. Three guests shared a clock and nine timers. The steps were good and bad readings, setting and arming timers, pauses, catch-ups, moves, setting counters and restoring made-up timers. They favored ties, wraps, distances next to 2^63 and the extreme frequencies. Every counter, deadline, saved number, refusal and next timer matched.
- The C boundary: empty and null slices, and a clock, a guest and timers that lie side by side with only 8-byte alignment. `next_timer` was right on 2^31 + 5 timers, with a tie at the end. The three traps that README.md lists do trap.
- The stack: the deepest call that was measured took 392 bytes, of the 416 that README.md gives. The demo builds and runs by README.md's commands.

### For the owner to decide
None of these is counted as a bug, since README.md or NOTES.md allows it, but each could hurt a user. The host runs at 1000 Hz, and the guest at 300 Hz with offset 0.

1. **Setting a counter back can fire a far timer at once.** At reading 500 the counter shows 150. Set a timer 2^63 - 1 ticks ahead, as a guest may to mean "not for ages", and it's `distant`. Set the counter to 0, and it's `due`, though the counter has only moved away from the deadline. NOTES.md says so, but its rules 1 and 9 read as if that couldn't happen. Should a timer that's waiting go on waiting when the counter is set back?
2. **A timer can fire while the counter shows less than its deadline.** This is the open question in NOTES.md, and two cases bear on it:
   - Set a timer for 100, and disarm it at reading 500. Set the counter to 0, and arm the timer again without setting it. It's `due` with the counter at 0, where converting 100 again gives `pending` at 834.
   - Set a timer for 100, and pause at reading 15, when the counter shows 4. Set the counter to 200, then back to 4, and resume. The timer is `due` at 4, though the guest never ran with its counter at 100 or more.
3. **A disarmed timer that's left out of `pause` loses its deadline on saving, with no warning.** Set a timer for 100, disarm it, and pause at reading 15 without it. `save_timer` succeeds, and gives three zeros. Restored, resumed and armed again, it's `due` with the counter at 4. The host broke a listed duty, but the same slip with an armed timer is refused as `not_paused`. Should saving refuse this one too, unless it's all zeros?
4. **Firing many timers that are due together takes quadratic time,** since each needs its own `next_timer`, which looks at them all. It took 3 ms for 1,000, 0.15 s for 10,000 and 17 s for 100,000. A large catch-up or a counter that's set ahead can make all of a guest's timers due. README.md only gives the time of one call. How many timers should a host be able to have?

Already settled, and still so: a host counter that's reset to 0 two seconds before its wrap is taken to have wrapped, which fired a timer that was a second away.
