# Reviews

## 2027-01-07, of 55e65ae
No bug was found.

### What was tried
All of it was on the freestanding C release, with gcc on x86-64.
- 12 million random steps against a new big-integer model, half of them without the library's constructor. Three guests shared a clock and nine timers. The steps were good and bad readings, setting and arming timers, pauses, catch-ups, moves, setting counters and restoring made-up timers. They favored ties, wraps, distances next to 2^63 and the extreme frequencies. Every counter, deadline, saved number, refusal and next timer matched.
- The C boundary: empty and null slices, and a clock, a guest and timers that lie side by side with only 8-byte alignment. `next_timer` was right on 2^31 + 5 timers, with a tie at the end. The three traps that README.md lists do trap.
- The stack: the deepest call that was measured took 392 bytes, of the 416 that README.md gives. The demo builds and runs by README.md's commands.

### For the owner to decide
None of these is counted as a bug, since README.md or NOTES.md allows it, but each could hurt a user. The host runs at 1000 Hz, and the guest at 300 Hz with offset 0.

1. **Setting a counter back can fire a far timer at once.** At reading 500 the counter shows 150. Set a timer 2^63 - 1 ticks ahead, as a guest may to mean "not for ages", and it's `distant`. Set the counter to 0, and it's `due`, though the counter has only moved away from the deadline. NOTES.md says so, but its rules 1 and 9 read as if that couldn't happen. Should a timer that's waiting go on waiting when the counter is set back?
2. **A timer can fire while the counter shows less than its deadline.** This is the open question in NOTES.md, and two cases bear on it:
   - Set a timer for 100, and disarm it at reading 500. Set the counter to 0, and arm the timer again without setting it. It's `due` with the counter at 0, where converting 100 again gives `pending` at 834.
   - Set a timer for 100, and pause at reading 15, when the counter shows 4. Set the counter to 200, then back to 4, and resume. The timer is `due` at 4, though the guest never ran with its counter at 100 or more.
3. **A disarmed timer that's left out of `pause` loses its deadline on saving, with no warning.** Set a timer for 100, disarm it, and pause at reading 15 without it. `save_timer` succeeds, and gives three zeros. Restored, resumed and armed again, it's `due` with the counter at 4. The host broke a listed duty, but the same slip with an armed timer is refused as `not_paused`. Should saving refuse this one too, unless it's all zeros?
4. **Firing many timers that are due together takes quadratic time,** since each needs its own `next_timer`, which looks at them all. It took 3 ms for 1,000, 0.15 s for 10,000 and 17 s for 100,000. A large catch-up or a counter that's set ahead can make all of a guest's timers due. README.md only gives the time of one call. How many timers should a host be able to have?

Already settled, and still so: a host counter that's reset to 0 two seconds before its wrap is taken to have wrapped, which fired a timer that was a second away.

## 2027-01-07, second review, of cf33add
One bug was found. It only affects a host that can pause a guest, resume it or set its counter between converting a deadline and storing it.

Unless a case says otherwise, the host runs at 1000 Hz, and the guest at 300 Hz with offset 0.

### The bug
**A timer is lost, fires while its guest is paused, or fires early, on a host that does every duty in README.md.** In each row the guest has one timer, which starts as all zeros and is given to every call that takes timers. At reading 15, the host makes the calls shown, and then stores what `convert` gave in that timer and arms it. No call is refused.

| Calls before the store | The right answer | What it did |
|-|-|-|
| `pause`, `convert(100)`, `resume` with no catch-up | `pending` at 334, and `due` from then on | `idle`, even at reading 1000, when the counter shows 300 |
| `convert(100)`, `pause` | `idle`, since the guest is paused | `due` at reading 334, with the guest paused at 4 |
| `convert(100)`, `set_guest_counter(0)` | `pending` until 347, when the counter reaches 100 | `due` at reading 334, when the counter shows 96 |

Rule 9 in NOTES.md rules out all three. README.md's duties only keep other CPUs away while a call is running, and don't say that a converted deadline can go stale before it's stored.

It happens with real threads. One set a timer a million times, taking a lock for `convert` and again for the store, while another paused and resumed the guest under that lock. The timer was lost 124,158 times, and was live on a paused guest 276,784 times. With the lock held across both, neither happened.

### What was tried
The first review covered the arithmetic, so this one looked at the host around it, using the freestanding C release.
- An interrupt after each of 5 million instructions, across all 15 calls, with and without the constructor. Each one overwrote the memory below the stack pointer, and called the library itself. No answer changed.
- The C tests at `-O0`, `-Os` and `-O3`, with link-time optimization, a static link, an 8-byte-aligned stack, and the address, undefined-behavior and thread sanitizers, which only see the C. All passed, and so did the demo under valgrind. The header compiles as C++, and with a kernel's flags and no C library's headers.
- The release for 64-bit Arm builds, needs no C library, and uses no vector register. It was disassembled, but not run.
- Calls in unusual orders, a guest that misbehaves, and NOTES.md's way to recover from a reset counter, which works.

### For the owner to decide
The documents allow each of these, but each could hurt a user.

1. **A guest that keeps setting a passed deadline is always next.** A second guest, at 1000 Hz, has a timer set for 10. From reading 10 on, the first sets its timer for 0 before each `next_timer`. In a million readings, the overdue second timer was never chosen. The demo, which hosts are told to start from, gets into this when a guest sets its counter ahead, since it runs the guest's handler inside its loop. Setting the `arm` guest's counter to 2^48 kept it there for 11 million firings, and 2^62 hadn't finished after 20 s. Should README.md tell a host to fire every due timer before it lets any be set again?
2. **A timer that's left out of `resume` doesn't fire, and there's no warning.** Set a timer for 100, pause at reading 15, and save it. Resume the guest, and only then restore the timer, as a host might whose devices are restored last. The answer is still `idle` when the counter shows 300. The host broke a listed duty, but should README.md say outright that every timer has to be restored first?
3. **Two deadlines of a fast guest can fire in the wrong order.** The host runs at 25 MHz and the guest at 2.4 GHz. At reading 0, set timer 0 for 96 and timer 1 for 1. Both fall on host tick 1, so timer 0 fires first, by the rule for ties. SPEC.md says that deadlines are ordered correctly. Should ties go to the earlier guest time?
4. **A catch-up that should have been negative is taken as huge.** A host that subtracts two machines' wall clocks may get -1, which C passes as 2^64 - 1. The counter then goes from 4 to 5,534,023,222,112,865,489, and its timer is due. The ticket for pausing allowed any 64-bit count. Should README.md warn of this?

Already settled, and still so: one stray reading that's 2^40 ticks ahead is accepted. It fires the timers that it passes, and the true readings after it are rejected until they catch up.
