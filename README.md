# Guest Timer Deadline Keeper
A library for a hypervisor written in C. It converts each guest's timer deadline, through that guest's offset and frequency, into a value of the host's counter, and says which timer fires next, even when the counters wrap. It needs no heap or C library.

## Build it and run the demo

    stet release deadlines.stet --lib c --freestanding -o dist/c
    cc -O2 -ffreestanding -c dist/c/deadlines_rt.c -o dist/deadlines_rt.o
    cc -O2 -iquote dist/c hosts/c/demo.c dist/deadlines_rt.o dist/c/libdeadlines.a -o dist/demo
    dist/demo

[The demo](hosts/c/demo.c) is a whole timer interrupt path on simulated hardware, with three guests whose counters wrap within seconds. Start from that. `test/hosts.sh` runs it and [the C tests](hosts/c/tests.c).

A hypervisor is usually compiled with `-mgeneral-regs-only` or `-mno-sse`. Then add `-include hosts/c/no_sse.h` for deadlines_rt.c, and for each file that includes deadlines.h.

## The calls
Each name begins with `deadlines_`, and dist/c/deadlines.h has the details.

| Call | What it does |
|-|-|
| `HostClock_new(hz, reading)` | Makes the host's clock. A frequency is from 1 to 2^63 - 1 Hz. |
| `Guest_new(offset, hz)` | Makes a guest, whose counter is `offset + floor(host ticks * hz / host hz)`, wrapped to 64 bits. The host's ticks go on counting when its counter wraps. |
| `HostClock_update(&clock, read_counter, context)` | Reads the host's counter through your function, and fails if it went backwards. The calls below use this reading. |
| `HostClock_now(&clock)` | Gives that reading as a `HostTime`: the counter's value, and how often it has wrapped. |
| `HostClock_guest_counter(&clock, &guest)` | Gives what the guest's counter shows. |
| `HostClock_convert(&clock, &guest, deadline)` | Gives the `HostTime` of a guest's deadline. Store it in your own array of `Timer`s. |
| `HostClock_next_timer(&clock, timers)` | Finds the earliest armed timer, which is `due` now, `pending` at a counter value, or too `distant` for the real timer yet. With none armed it gives `idle`. |
| `is_before(a, b)` | Orders two raw counter values across a wrap. |

A `Timer` that's all zeros isn't armed, and a clock or a guest that's all zeros is stopped. With either of those, `guest_counter` stays at the guest's offset, and `convert` gives a time that's never due, whose `wraps` is `INT64_MAX` and whose `counter` is `UINT64_MAX`. On a zeroed clock, `update` fails with `zeroed_clock`.

The host has to:
- pass only clocks and guests that `new` made or that are all zeros, no null pointer for one or for `read_counter`, and the true size of its timers;
- make one clock, and share it between its CPUs. Two that were made either side of a wrap disagree about every guest's counter;
- call `update` at the start of each interrupt or trap, and at least every 2^63 - 1 ticks (97 years at 3 GHz);
- keep other CPUs and interrupts away from a clock while `update` runs, and not use that clock from `read_counter`;
- not change a timer or a guest while a call is reading it, from another CPU or an interrupt. A `HostTime` is three words, and one that's half written can be due early;
- check with `is_before` that the counter hasn't just passed a `pending` value, if its real timer only fires on equality;
- expect early interrupts with nothing due, if its real timer compares without wrapping and a `pending` value is beyond the wrap;
- give `next_timer` only deadlines that the same clock converted;
- convert a guest's deadline again after changing its offset or frequency;
- disarm the timer instead of converting a deadline of all ones, if its guests mean "never" by that. It's an ordinary deadline here, which has already passed while the guest's counter is low.

On one x86-64 machine, a conversion took 13 ns. `next_timer` looks at every timer, and took about 1.3 ns for each, up to a million. The header asks for 72 KB of stack, but nearly all of that is margin. If an interrupt's stack is smaller, start from `deadlines_stet_own_stack`, which is 144 bytes on x86-64, and add what your `read_counter` and the header's inline functions take.

## What's proved
For every counter value, offset and pair of supported frequencies:
- A converted deadline is the first host tick at which the guest's counter has reached it. So it's never early, and is less than one host tick late. A deadline means the nearest time when the counter shows that value, as of the last reading.
- `next_timer` never calls a timer due before its guest's counter has reached the deadline. Once it has, that timer or one that's no later is due.
- A guest's counter is exactly the formula above.
- `next_timer` picks the earliest armed timer, however far apart the deadlines are, and calls it due exactly when the last reading has reached it.
- Of two deadlines of one guest, the later never converts to an earlier time, even if they're set at different readings. Each has to be up to 2^63 ticks ahead of the guest's counter when it's set, or less than that behind.
- `is_before` orders any two times that are less than half the counter's range apart.
- `update` calls your function exactly once, and never moves the clock back. It rejects a reading that's 1 to 2^63 ticks behind the last one, and then changes nothing. Any other moves the clock on to it, for the first 2^62 wraps. A larger drop looks just like a wrap, and isn't detected (see [NOTES.md](NOTES.md)).
- Nothing overflows or panics, even with a zeroed clock or guest, and a timer that was set with one of those is never due.

The claims are on the functions that C calls, and those about several calls are in [src/promises.stet](src/promises.stet). The compiler also checks that converting a deadline, reading a guest's counter, checking a reading and choosing a timer never allocate or free.

The proofs are about the Stet source, and assume that the host does its duties above. Those of `update` hold whatever number `read_counter` returns, but say nothing of what else that function does, or of whether it returns. That's why the header lists limits under them.

## What's only tested
- The C interface and the machine code, against a model in C: at the limits of frequencies and distances, on random deadlines, with a million timers, and with four threads that share a clock and timers. Each test runs both with and without the library's constructor, which only chooses faster code for newer processors.
- That zeroed memory in C is the stopped clock or guest that the proofs are about.
- The demo, and that the library links without an allocator, and on x86-64 uses no vector or float register.

## What's checked at run time
A null `read_counter` traps, and so does a count of timers of 2^48 or more. Nothing checks the host's other duties, so a clock or a guest that holds stray bytes can still give wrong times or crash.
