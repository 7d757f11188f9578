# Guest Timer Deadline Keeper
A library for a hypervisor written in C. It converts each guest's timer deadline, through that guest's offset and frequency, into a value of the host's counter, and says which timer fires next, even when the counters wrap. It can set a guest's counter, and can pause a guest, move it to another host and resume it. It needs no heap or C library.

## Build it and run the demo

    stet release deadlines.stet --lib c --freestanding -o dist/c
    cc -O2 -ffreestanding -c dist/c/deadlines_rt.c -o dist/deadlines_rt.o
    cc -O2 -iquote dist/c hosts/c/demo.c dist/deadlines_rt.o dist/c/libdeadlines.a -o dist/demo
    dist/demo

[The demo](hosts/c/demo.c) is a whole timer interrupt path on simulated hardware, with three guests whose counters wrap within seconds, and one of which then moves to a second host and sets its counter back. Start from that. `test/hosts.sh` runs it, [its tests](hosts/c/demo_tests.c) and [the library's C tests](hosts/c/tests.c).

A hypervisor is usually compiled with `-mgeneral-regs-only` or `-mno-sse`. Then add `-include hosts/c/no_sse.h` for deadlines_rt.c, and for each file that includes deadlines.h.

## The calls
Each name begins with `deadlines_`, and dist/c/deadlines.h has the details.

| Call | What it does |
|-|-|
| `HostClock_new(hz, reading)` | Makes the host's clock. A frequency is from 1 to 2^63 - 1 Hz. |
| `Guest_new(offset, hz)` | Makes a guest, whose counter is `offset + floor(host ticks * hz / host hz)`, wrapped to 64 bits, until it's first paused or its counter is set. The host's ticks go on counting when its counter wraps. |
| `HostClock_update(&clock, read_counter, context)` | Reads the host's counter through your function, and fails if it went backwards. The calls below use this reading. |
| `HostClock_now(&clock)` | Gives that reading as a `HostTime`: the counter's value, and how often it has wrapped. |
| `HostClock_guest_counter(&clock, &guest)` | Gives what the guest's counter shows. |
| `HostClock_set_guest_counter(&clock, &guest, timers, value)` | Makes it show `value`, and moves the guest's timers to match. |
| `HostClock_set_timer(&clock, &guest, &timer, deadline)` | Sets a `Timer` in your own array for a guest's deadline, and arms it. To disarm it, clear its `is_armed`. |
| `HostClock_convert(&clock, &guest, deadline)` | Only gives the `HostTime` of that deadline, which is good until the guest is next paused or resumed, or its counter is set. |
| `HostClock_next_timer(&clock, timers)` | Finds the earliest armed timer, which is `due` now, `pending` at a counter value, or too `distant` for the real timer yet. It leaves out paused guests' timers, and with no other armed it gives `idle`. |
| `HostClock_pause(&clock, &guest, timers)` | Stops a guest's counter and its timers. |
| `HostClock_resume(&clock, &guest, timers, catch_up)` | Starts them again, on any clock, as if that had been done `catch_up` of its ticks ago. A catch-up is less than 2^63. |
| `save_guest(&guest)`, `save_timer(&timer)` | Give a paused guest, and each of its timers, as plain numbers. |
| `restore_guest(&saved)`, `restore_timer(&saved)` | Make them again, still paused, or say which number is out of range. |
| `is_before(a, b)` | Orders two raw counter values across a wrap. |

A `Timer` that's all zeros isn't armed, and a clock or a guest that's all zeros is stopped. With either of those, `guest_counter` stays at the guest's offset, and `convert` and `set_timer` give a time that's never due, whose `wraps` is `INT64_MAX` and whose `counter` is `UINT64_MAX`. On a zeroed clock, `update` fails with `zeroed_clock`.

The host has to:
- pass only clocks and guests that the library made or that are all zeros, no null pointer for one or for `read_counter`, and the true size of its timers;
- make one clock, and share it between its CPUs. Two that were made either side of a wrap disagree about every guest's counter;
- call `update` at the start of each interrupt or trap, and at least every 2^63 - 1 ticks (97 years at 3 GHz);
- keep other CPUs and interrupts away from a clock while `update` runs, and not use that clock from `read_counter`;
- not change a timer or a guest while a call is reading it, from another CPU or an interrupt. `set_timer` changes its timer, and `pause`, `resume` and `set_guest_counter` change both. A `HostTime` is three words, and one that's half written can be due early;
- set timers with `set_timer`. If it stores what `convert` gave instead, it has to store all three words, before that guest is paused or resumed or its counter is set. The same goes for a copy of a timer. Otherwise the timer can be lost, or fire early or while its guest is paused;
- disarm and fire a `due` timer before anything changes that timer or its guest, so under the same lock as `next_timer`;
- fire every due timer before it lets any guest set one again. A timer that's then set for a passed deadline waits for the next interrupt, which the host asks for at once. Otherwise a guest that keeps setting a passed deadline is always next, and starves the rest;
- check with `is_before` that the counter hasn't just passed a `pending` value, if its real timer only fires on equality;
- expect early interrupts with nothing due, if its real timer compares without wrapping and a `pending` value is beyond the wrap;
- use a running guest and its timers only with the clock that converted its deadlines or resumed it;
- give `pause`, `resume` and `set_guest_counter` all of that guest's timers and no other's, and then call `next_timer` to arm its real timer again;
- restore every one of a guest's timers before it resumes that guest or sets its counter. One that's restored after the resume stays paused, and doesn't fire;
- set a guest's timers again after making the guest anew with another offset or frequency;
- set a timer again before re-arming it, if it was armed and its deadline had been reached when its guest's counter was set;
- disarm the timer instead of setting it for a deadline of all ones, if its guests mean "never" by that. It's an ordinary deadline here, which has already passed while the guest's counter is low.

On one x86-64 machine, a conversion or `set_timer` took 23 ns. `next_timer` looks at every timer, and took 1.6 ns for each of 10,000, or 3.8 ns for each of a million. Each timer that fires needs a `next_timer` of its own, so firing many at once takes quadratic time: about 2 ms for 1,000, 0.3 s for 10,000 and up to a minute for 100,000. A long catch-up, or a counter that's set ahead, can make all of a guest's timers due at once.

Pausing or resuming took about 30 ns for each timer. Setting a counter took about 130 ns with one timer, and 50 ns for each of many. The header asks for 72 KB of stack, but nearly all of that is margin. If an interrupt's stack is smaller, start from `deadlines_stet_own_stack`, which is 400 bytes on x86-64 (288 without `set_guest_counter`, and 144 without `pause` and `resume` too), and add what your `read_counter` and the header's inline functions take.

## Setting a guest's counter
`set_guest_counter` handles a guest's write to its own counter, with any 64-bit value. The counter shows it as of the last reading, and steps at the same host ticks as it would have. A paused guest stays paused, and is saved and resumed with the new value. The call refuses a `zeroed_clock` or a `zeroed_guest`, and then changes nothing.

It takes the guest's timers as `pause` does, so the host needn't set any of them again:
- A timer that's still waiting keeps its deadline, and so does a disarmed one, reached or not. That deadline is judged against the new value as `convert` would judge it. So it's due at once if the counter is set past it. If the counter is set back it waits longer, unless that leaves it more than 2^63 ticks ahead, and then it's due at once too.
- An armed timer whose deadline had been reached stays due, even if its guest is paused or the counter is set back before it. It may then no longer hold that deadline's value, so set it again before re-arming it.

A disarmed timer keeps its value until it's 2^64 seconds overdue, which takes at least 2^63 seconds of the guest's time.

## Pausing and moving a guest
`pause` and `resume` take the guest's timers as one slice, which may be part of the array that `next_timer` reads. If they aren't side by side, copy them out for the call and back afterwards, all under one lock.

While a guest is paused, set and disarm its timers as usual. A deadline from `convert` is then only for storing in a timer: its `lead` is `deadlines_paused_lead`, and its other fields count guest ticks and aren't a host time.

On resuming, the counter goes on from where it stood, with the part of a tick that had passed. On a host of another frequency, that part is rounded down to a multiple of 1/(new host frequency). Each timer keeps the guest time that it stood for. Both calls refuse a `zeroed_clock` or a `zeroed_guest`, `pause` refuses a guest that's `already_paused`, and `resume` one that's `not_paused`. Last, `resume` refuses a catch-up of 2^63 or more as `catch_up_too_long`, since that's what a negative one becomes in C. A refusal changes nothing.

To move a paused guest, send one `SavedGuest` and a `SavedTimer` for each timer, in any encoding, all saved with no change to the guest in between. Each number has 64 bits, and only `ahead_high` is signed.

| Number | What it is | Its range | If it's outside that |
|-|-|-|-|
| `SavedGuest.counter` | What the guest's counter shows | Any | |
| `SavedGuest.hz` | The guest's frequency | 1 to 2^63 - 1 | `bad_hz` |
| `SavedGuest.host_hz` | The frequency of the host that paused it | 1 to 2^63 - 1 | `bad_host_hz` |
| `SavedGuest.phase` | `phase / host_hz` of its next tick has passed | Less than `host_hz` | `bad_phase` |
| `SavedTimer.is_armed` | Whether the timer is armed | 0 or 1 | `bad_is_armed` |
| `SavedTimer.ahead_high` and `ahead_low` | Its deadline is `ahead_high * 2^64 + ahead_low` guest ticks ahead of the counter, so it's due if that's 0 or less | At most 2^63, or 2^127 - 1 for a timer that was set with a zeroed clock or guest and never fires | `too_far_ahead` |

Saving refuses a zeroed or running guest, and a timer that isn't paused, armed or not. But a timer that's all zeros is saved as three zeros. Restoring can't notice damage that leaves every number in range.

## What's proved
These hold for every counter value, offset and pair of supported frequencies.

Deadlines and timers:
- A running guest's converted deadline is the first host tick at which the guest's counter has reached it. So it's never early, and is less than one host tick late.
- `set_timer` stores just that time, and arms the timer.
- `next_timer` picks the earliest armed timer that isn't paused, however far apart the deadlines are. Of those on the same host tick, it picks the lowest index.
- It never calls a timer due before its guest's counter has reached the deadline. Once it has, and unless the guest is paused, that timer or one that's no later is due.
- A host that keeps disarming the `due` timer, and sets none meanwhile, comes to an end. It has then been given every timer that was due, and no other.
- Of two deadlines of one running guest, the later never converts to an earlier time. That holds even at different readings, unless the guest was paused or its counter was set in between.

Counters:
- A guest's counter follows the formula given for `Guest_new`, until it's first paused or set.
- `is_before` orders any two times that are less than half the counter's range apart.
- `update` calls your function exactly once, and never moves the clock back. It rejects a reading that's 1 to 2^63 ticks behind the last one, and then changes nothing. Any other moves the clock on to it, for the first 2^62 wraps. So a larger drop is taken for a wrap.

Pausing, moving and setting a counter:
- A paused guest's counter stands still, and none of its timers is the next timer.
- A resumed guest's counter goes on from exactly where it stood, plus any catch-up, and a negative catch-up is refused. On a host of another frequency, the part of a tick that had passed is rounded down, as described above.
- After any number of pauses and moves, each timer is still due from the first host tick at which the running counter has reached its deadline. One that's more than 2^64 seconds overdue is taken to be just that old.
- A counter that's set shows exactly that value, and keeps its frequency and the part of a tick that had passed. A running guest's counter then steps at the same host ticks as it would have, and a paused guest stays paused.
- When a counter is set, a timer that was still waiting keeps its deadline, and is due once the counter has reached that from its new value. So does a disarmed one that's then armed again, even if its deadline had been reached, unless it was more than 2^64 seconds overdue.
- A timer that's set by `set_timer` is never lost or early, and never due while its guest is paused, however readings, pauses, resumes and settings of the counter fall between the host's calls.
- Saving and restoring gives back the same paused guest and paused timers. Saving refuses any other timer, unless it's all zeros. Restoring refuses just the numbers that are out of range, and these rules cover whatever it accepts.
- None of these calls arms or disarms a timer.
- `pause`, `resume` and `set_guest_counter` are refused in just the cases given in their sections, and then change nothing.

Any input:
- Nothing overflows or panics, whatever the catch-up, the saved numbers or the value that a counter is set to, and even with a zeroed clock or guest.
- A timer that was set with a zeroed clock or guest is never due, even after a move or a setting of the counter.

Two things limit what "reached" and "later" mean in these rules:
- A deadline means the nearest time when the counter shows that value. So one that's more than 2^63 ticks ahead counts as passed, and one that's 2^63 or more behind counts as still to come. A waiting or disarmed timer's deadline is judged again when the counter is set, so setting it back can make a very distant timer due at once.
- An armed timer's deadline that has been reached stays reached. So after a counter is set back, that timer can be due while the counter shows less than its deadline.

The claims are on the functions that C calls, and those about several calls are in [src/promises.stet](src/promises.stet). The compiler also checks that converting a deadline, setting a timer, reading or setting a guest's counter, checking a reading, choosing a timer, pausing, resuming, saving and restoring never allocate or free.

The proofs are about the Stet source, and assume that the host does its duties above. Those of `update` hold whatever number `read_counter` returns, but say nothing of what else that function does, or of whether it returns. That's why the header lists limits under them.

## What's only tested
- The C interface and the machine code, against a model in C: at the limits of frequencies and distances, on random deadlines, moves and settings of the counter, on saved numbers at their limits, with a million timers, with four threads that share a clock and timers, pause their guests and set their counters, and with one that sets a timer while another pauses its guest. Each test runs both with and without the library's constructor, which only chooses faster code for newer processors.
- That zeroed memory in C is the stopped clock or guest that the proofs are about.
- The demo, including that it fires every due timer before any guest runs, whatever its guests set their timers and counters to.
- That the library links without an allocator, and on x86-64 uses no vector or float register.

## What's checked at run time
Restoring checks the saved numbers. A null `read_counter` traps, and so does a count of timers of 2^48 or more, or a clock, a guest and timers that overlap in `set_timer`, `pause`, `resume` or `set_guest_counter`. Nothing checks the host's other duties, so a clock or a guest that holds stray bytes can still give wrong times or crash.
