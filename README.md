# Guest Timer Deadline Keeper
A library for a hypervisor written in C. It converts each guest's timer deadline, through that guest's offset and frequency, into a value of the host's counter, and says which timer fires next, even when the counters wrap. It needs no heap or C library.

## Build it and run the demo

    stet release deadlines.stet --lib c --freestanding -o dist/c
    cc -O2 -ffreestanding -c dist/c/deadlines_rt.c -o dist/deadlines_rt.o
    cc -O2 -iquote dist/c hosts/c/demo.c dist/deadlines_rt.o dist/c/libdeadlines.a -o dist/demo
    dist/demo

[The demo](hosts/c/demo.c) is a whole timer interrupt path on simulated hardware, with three guests whose counters wrap within seconds. Start from that. `test/hosts.sh` runs it and [the C tests](hosts/c/tests.c).

## The calls
Each name begins with `deadlines_`, and dist/c/deadlines.h has the details.

| Call | What it does |
|-|-|
| `HostClock_new(hz, reading)` | Makes the host's clock. A frequency is from 1 to 2^63 - 1 Hz. |
| `Guest_new(offset, hz)` | Makes a guest, whose counter is `offset + floor(host ticks * hz / host hz)`, wrapped to 64 bits. The host's ticks go on counting when its counter wraps. |
| `HostClock_update(&clock, read_counter, context)` | Reads the host's counter through your function, and fails if it went backwards. The calls below use this reading. |
| `HostClock_now(&clock)` | Gives that reading as a `HostTime`: the counter's value, and how often it has wrapped. |
| `HostClock_guest_counter(&clock, &guest)` | Gives what the guest's counter shows. |
| `HostClock_convert(&clock, &guest, deadline)` | Gives the `HostTime` of a guest's deadline. Store it in your own array of `Timer`s. |
| `HostClock_next_timer(&clock, timers)` | Finds the earliest armed timer, which is `due` now, `pending` at a counter value, or too `distant` for the real timer yet. With none armed it gives `idle`. |
| `is_before(a, b)` | Orders two raw counter values across a wrap. |

The host has to:
- call `update` at the start of each interrupt or trap, and at least every 2^63 - 1 ticks (97 years at 3 GHz);
- keep other CPUs and interrupts away from a clock while `update` runs;
- check with `is_before` that the counter hasn't just passed a `pending` value, if its real timer only fires on equality;
- convert a guest's deadline again after changing its offset or frequency.

On one x86-64 machine, a conversion took 13 ns. `next_timer` looks at every timer, and took about 1.3 ns for each, up to a million.

## What's proved
For every counter value, offset and pair of supported frequencies:
- A converted deadline is the first host tick at which the guest's counter has reached it. So it's never early, and is less than one host tick late. A deadline means the nearest time when the counter shows that value, as of the last reading.
- A guest's counter is exactly the formula above.
- Nothing overflows or panics.
- `next_timer` picks the earliest armed timer, however far apart the deadlines are, and calls it due exactly when the last reading has reached it.
- `is_before` orders any two times that are less than half the counter's range apart.
- A reading that's 1 to 2^63 ticks behind the last one is rejected, and changes nothing. Any other moves the clock on to it, for the first 2^62 wraps. A larger drop looks just like a wrap, and isn't detected (see [NOTES.md](NOTES.md)).

The compiler also checks that converting a deadline, reading a guest's counter, checking a reading and choosing a timer never allocate or free.

## What's only tested
That `update` calls your function once and checks what it returns, the C interface, the demo, and that the library links without an allocator. Nothing checks the host's duties above, or that a clock or a guest that it passes was made by the library.
