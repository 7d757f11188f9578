# Guest Timer Deadline Keeper
This is a library for a hypervisor written in C. Each of a hypervisor's guests sees a counter with its own offset and frequency, and sets its timers by that counter. The library converts those deadlines into values of the host's counter, and tells the host which timer fires next, even when the counters wrap.

It can also pause a guest, move it to another host, and set its counter. It's written in Stet, and needs no heap or C library.

## An example
This program, [hosts/c/example.c](hosts/c/example.c), makes a clock and a guest, sets a timer, and serves the interrupt.

```c
#include <inttypes.h>
#include <stdio.h>
#include "deadlines.h"

// These stand in for the hardware, which interrupts when `counter` reaches `compare`.
static uint64_t counter, compare;
static uint64_t read_counter(void *context) { return *(uint64_t *)context; }

static deadlines_HostClock host_clock;
static deadlines_Guest guest;
static deadlines_Timer timers[1];

// Fires every timer that's due, and then arms the real timer for the next.
static void serve_timers(void) {
  deadlines_TimerSlice all = {timers, 1};
  deadlines_Next next;
  while ((next = deadlines_HostClock_next_timer(&host_clock, all)).kind == deadlines_Next_due) {
    timers[next.due].is_armed = false;
    uint64_t shows = deadlines_HostClock_guest_counter(&host_clock, &guest);
    printf("Timer %" PRId64 " fires, and its guest's counter shows %" PRIu64 ".\n", next.due, shows);
  }

  if (next.kind == deadlines_Next_pending) {
    compare = next.pending.counter;
    printf("The real timer is armed for host tick %" PRIu64 ".\n", compare);
  }
}

int main(void) {
  // The host runs at 1000 Hz, and the guest at 300 Hz with an offset of 0.
  deadlines_HostClockOrBadFrequency new_clock = deadlines_HostClock_new(1000, counter);
  deadlines_GuestOrBadFrequency new_guest = deadlines_Guest_new(0, 300);
  if (new_clock.kind != deadlines_HostClockOrBadFrequency_ok) return 1;
  if (new_guest.kind != deadlines_GuestOrBadFrequency_ok) return 1;
  host_clock = new_clock.ok;
  guest = new_guest.ok;

  // The guest asks for an interrupt when its own counter reaches 100.
  deadlines_HostClock_set_timer(&host_clock, &guest, &timers[0], 100);
  serve_timers();

  // The real timer goes off. Each interrupt begins with a new reading of the counter.
  counter = compare;
  deadlines_NothingOrBadReading update = deadlines_HostClock_update(&host_clock, read_counter, &counter);
  if (update.kind != deadlines_NothingOrBadReading_ok) return 1;
  serve_timers();
  return 0;
}
```

These commands build the library and the example, and run it.

```sh
stet release deadlines.stet --lib c --freestanding -o dist/c
cc -O2 -ffreestanding -c dist/c/deadlines_rt.c -o dist/deadlines_rt.o
cc -O2 -iquote dist/c hosts/c/example.c dist/deadlines_rt.o dist/c/libdeadlines.a -o dist/example
dist/example
```

The guest's 100 ticks take 333⅓ of the host's. A timer is never early, so the example prints this:

```text
The real timer is armed for host tick 334.
Timer 0 fires, and its guest's counter shows 100.
```

Start a real host from [the demo](hosts/c/demo.c), which builds in the same way. It's a whole timer interrupt path on simulated hardware, with three guests whose counters wrap within seconds. One of them then moves to a second host, and sets its counter back.

## What's proved
The proofs hold for every counter value, offset and pair of supported frequencies. They're about the Stet source, and assume that the host does [its duties](#what-a-host-has-to-do).

- **A timer fires on time.** It's due from the first host tick at which its guest's counter has reached the deadline. It's never lost or early, and never due while its guest is paused, however readings, pauses, moves and settings of the counter fall between the host's calls.
- **No timer hides another.** `next_timer` picks the earliest armed timer that isn't paused, however far apart the deadlines are. Of those on the same host tick, it picks the lowest index. A host that keeps disarming the `due` timer, and sets none meanwhile, is given every timer that was due and no other, and comes to an end.
- **Deadlines keep their order.** Of two deadlines of one running guest, the later never converts to an earlier time. That holds even at different readings, unless the guest was paused or its counter was set in between. `is_before` orders any two times that are less than half the counter's range apart.
- **Time never runs backwards.** `update` calls your function exactly once, and rejects a reading that's 1 to 2^63 ticks behind the last one. Any other moves the clock on to it, for the first 2^62 wraps, so a larger drop is taken for a wrap.
- **A guest's counter is exact.** It follows the formula given for `Guest_new` until it's first paused or set. It stands still while it's paused, goes on from where it stood plus any catch-up, and shows just the value that it's set to. None of that gains or loses any part of a tick, except that a move to a host of another frequency rounds that part down.
- **Saving loses nothing.** Restoring gives back the same paused guest and paused timers. It refuses just the numbers that are out of range, and these rules cover whatever it accepts.
- **A rejected reading or a refused call changes nothing.** `pause`, `resume` and `set_guest_counter` are refused in just the cases that the reference gives. They never arm or disarm a timer, and they keep each deadline as the reference says, even a disarmed timer's.
- **Nothing overflows or panics,** whatever the catch-up, the saved numbers or the value that a counter is set to. That holds even with a clock or a guest that's all zeros, and a timer that was set with one of those is never due.

Three things limit what "reached" and "later" mean in these rules:
- A deadline means the nearest time when the counter shows that value. So one that's 1 to 2^63 ticks ahead is in the future, and any other has passed. It's judged again when the counter is set, so setting that back can make a very distant timer due at once.
- An armed timer's deadline that has been reached stays reached. So after a counter is set back, that timer can be due while the counter shows less than its deadline.
- A pause or a setting of the counter takes a deadline that's more than 2^64 seconds overdue to be just that old, whether or not its timer is armed.

The compiler also checks that converting a deadline, setting a timer, reading or setting a guest's counter, checking a reading, choosing a timer, pausing, resuming, saving and restoring never allocate or free. [src/promises.stet](src/promises.stet) says which claims keep each rule in [NOTES.md](NOTES.md).

The proofs of `update` hold whatever number `read_counter` returns, but say nothing of what else that function does, or of whether it returns. That's why the header lists limits under them.

## What's only tested
`test/hosts.sh` runs these tests.

- The C interface and the machine code are tested against a model in C. That covers the limits of frequencies, distances and saved numbers, random calls, a million timers, and threads that share a clock and its timers. Each test runs both with and without the library's constructor, which only chooses faster code for newer processors.
- Zeroed memory in C is tested to be the stopped clock or guest that the proofs are about.
- The traps that are listed under [Checks at run time](#checks-at-run-time) are tested, with one misuse of each kind.
- The example and the demo are tested. That includes that the demo fires every due timer before any guest runs, whatever its guests set their timers and counters to.
- The library is tested to link without an allocator, and on x86-64 to use no vector or float register.

## What a host has to do
### Every host
- Pass only clocks and guests that the library made or that are all zeros. Pass no null pointer for one or for `read_counter`, and give the true size of your timers.
- Make one clock, and share it between your CPUs. Two that were made either side of a wrap disagree about every guest's counter.
- Use a running guest and its timers only with the clock that converted its deadlines or resumed it.
- Call `update` at the start of each interrupt or trap, and at least every 2^63 - 1 ticks, which is 97 years at 3 GHz.
- Keep other CPUs and interrupts away from a clock while `update` runs, and don't use that clock from `read_counter`.
- Don't change a timer or a guest from another CPU or an interrupt while a call is reading it. `set_timer` changes its timer, and `pause`, `resume` and `set_guest_counter` change both. A `HostTime` is three words, and one that's half written can be due early.
- Set timers with `set_timer`. If you store what `convert` gave instead, or a copy of a timer, store all three words of its deadline before that guest is paused or resumed or its counter is set. Otherwise the timer can be lost, or fire early or while its guest is paused.
- Disarm and fire a `due` timer before anything changes that timer or its guest, so under the same lock as `next_timer`.
- Fire every due timer before you let any guest set one again. A timer that's then set for a passed deadline waits for the next interrupt, which you ask for at once. Otherwise a guest that keeps setting a passed deadline is always next, and starves the rest.

### Only with some hardware or guests
- If your real timer only fires on equality, check with `is_before` that the counter hasn't just passed a `pending` value.
- If your real timer compares without wrapping, expect early interrupts with nothing due when a `pending` value is beyond the wrap.
- If your guests mean "never" by a deadline of all ones, disarm the timer instead of setting it. That's an ordinary deadline here, which has already passed while the guest's counter is low.
- If you make a guest anew with another offset or frequency, set its timers again.

### Only a host that pauses or moves guests, or sets their counters
- Give `pause`, `resume` and `set_guest_counter` all of that guest's timers and no other's, and then call `next_timer` to arm your real timer again.
- Restore every one of a guest's timers before you resume that guest or set its counter. One that's restored after the resume stays paused, and doesn't fire.
- Set a timer again before you re-arm it, if it was armed and its deadline had been reached when its guest's counter was set.

## Reference
### The calls
Each name begins with `deadlines_`, and dist/c/deadlines.h has the details.

| Call | What it does |
|-|-|
| `HostClock_new(hz, reading)` | Makes the host's clock. A frequency is from 1 to 2^63 - 1 Hz. |
| `Guest_new(offset, hz)` | Makes a guest, whose counter is `offset + floor(host ticks * hz / host hz)`, wrapped to 64 bits, until it's first paused or its counter is set. The host's ticks go on counting when its counter wraps. |
| `HostClock_update(&clock, read_counter, context)` | Reads the host's counter through your function, and fails if it went backwards. The clock then stands still until a reading is at or after the last good one. The calls below use the last good reading. |
| `HostClock_now(&clock)` | Gives that reading as a `HostTime`: the counter's value, and how often it has wrapped. |
| `HostClock_guest_counter(&clock, &guest)` | Gives what the guest's counter shows. |
| `HostClock_set_guest_counter(&clock, &guest, timers, value)` | Makes it show `value`, and moves the guest's timers to match. |
| `HostClock_set_timer(&clock, &guest, &timer, deadline)` | Sets a `Timer` in your own array for a guest's deadline, and arms it. To disarm it, clear its `is_armed`. |
| `HostClock_convert(&clock, &guest, deadline)` | Only gives the `HostTime` of that deadline, which is good until the guest is next paused or resumed, or its counter is set. |
| `HostClock_next_timer(&clock, timers)` | Finds the earliest armed timer, which is `due` now, `pending` at a counter value, or too `distant` for the real timer yet. It leaves out paused guests' timers, and with no other armed it gives `idle`. |
| `HostClock_pause(&clock, &guest, timers)` | Stops a guest's counter and its timers. |
| `HostClock_resume(&clock, &guest, timers, catch_up)` | Starts them again, on any clock, as if that had been done `catch_up` of its ticks ago. A catch-up is less than 2^63. |
| `save_guest(&guest)`, `save_timer(&timer)` | Give a paused guest, and each of its timers, as plain numbers. |
| `restore_guest(&saved)`, `restore_timer(&saved)` | Make them again, still paused, or say which number is out of range. |
| `is_before(a, b)` | Orders two raw counter values across a wrap. |

A `Timer` that's all zeros isn't armed, and a clock or a guest that's all zeros is stopped. With either of those, `guest_counter` stays at the guest's offset, and `convert` and `set_timer` give a time that's never due, whose `wraps` is `INT64_MAX` and whose `counter` is `UINT64_MAX`. On a zeroed clock, `update` fails with `zeroed_clock`.

### Pausing and moving a guest
`pause` and `resume` take the guest's timers as one slice, which may be part of the array that `next_timer` reads. If they aren't side by side, copy them out for the call and back afterwards, all under one lock.

While a guest is paused, set and disarm its timers as usual. A deadline from `convert` is then only for storing in a timer: its `lead` is `deadlines_paused_lead`, and its other fields count guest ticks and aren't a host time.

On resuming, the counter goes on from where it stood, with the part of a tick that had passed. On a host of another frequency, that part is rounded down to a multiple of 1/(new host frequency). Each timer keeps the guest time that it stood for. Both calls refuse a `zeroed_clock` or a `zeroed_guest`, `pause` refuses a guest that's `already_paused`, and `resume` one that's `not_paused`. Last, `resume` refuses a catch-up of 2^63 or more as `catch_up_too_long`, since that's what a negative one becomes in C. A refusal changes nothing.

To move a paused guest, send one `SavedGuest` and a `SavedTimer` for each timer, in any encoding, all saved with no change to the guest in between. Each number has 64 bits, and only `ahead_high` is signed.

| Number | What it is | Its range | If it's outside that |
|-|-|-|-|
| `SavedGuest.counter` | What the guest's counter shows | Any | |
| `SavedGuest.hz` | The guest's frequency | 1 to 2^63 - 1 | `bad_hz` |
| `SavedGuest.host_hz` | The frequency of the host that paused it | 1 to 2^63 - 1 | `bad_host_hz` |
| `SavedGuest.phase` | `phase / host_hz` of its next tick has passed | Less than `host_hz` | `bad_phase` |
| `SavedTimer.is_armed` | Whether the timer is armed | 0 or 1 | `bad_is_armed` |
| `SavedTimer.ahead_high` and `ahead_low` | Its deadline is `ahead_high * 2^64 + ahead_low` guest ticks ahead of the counter, so it's due if that's 0 or less | At most 2^63, or 2^127 - 1 for a timer that was set with a zeroed clock or guest and never fires | `too_far_ahead` |

Saving refuses a zeroed or running guest, and a timer that isn't paused, armed or not. But a timer that's all zeros is saved as three zeros. Restoring can't notice damage that leaves every number in range.

### Setting a guest's counter
`set_guest_counter` handles a guest's write to its own counter, with any 64-bit value. The counter shows it as of the last reading, and steps at the same host ticks as it would have. A paused guest stays paused, and is saved and resumed with the new value. The call refuses a `zeroed_clock` or a `zeroed_guest`, and then changes nothing.

It takes the guest's timers as `pause` does, so the host needn't set any of them again:
- A timer that's still waiting keeps its deadline, and so does a disarmed one, reached or not. That deadline is judged against the new value as `convert` would judge it. So it's due at once if the counter is set past it. If the counter is set back it waits longer, unless that leaves it more than 2^63 ticks ahead, and then it's due at once too.
- An armed timer whose deadline had been reached stays due, even if its guest is paused or the counter is set back before it. It may then no longer hold that deadline's value, so set it again before re-arming it.

A disarmed timer keeps its value until it's 2^64 seconds overdue, which takes at least 2^63 seconds of the guest's time.

### Checks at run time
Restoring checks the saved numbers. A null `read_counter` traps, and so does a count of timers of 2^48 or more, or a clock, a guest and timers that overlap in `set_timer`, `pause`, `resume` or `set_guest_counter`. Nothing checks the host's other duties, so a clock or a guest that holds stray bytes can still give wrong times or crash.

### Compiling it into a hypervisor
A hypervisor is usually compiled with `-mgeneral-regs-only` or `-mno-sse`. Then add `-include hosts/c/no_sse.h` for deadlines_rt.c, and for each file that includes deadlines.h.

The header asks for 72 KB of stack, but nearly all of that is margin. If an interrupt's stack is smaller, start from `deadlines_stet_own_stack`, which is 384 bytes on x86-64 (288 without `set_guest_counter`, and 144 without `pause` and `resume` too), and add what your `read_counter` and the header's inline functions take.

### Speed
On one x86-64 machine, a conversion or `set_timer` took 23 ns. `next_timer` looks at every timer, and took 1.6 ns for each of 10,000, or 3.8 ns for each of a million. Each timer that fires needs a `next_timer` of its own, so firing many at once takes quadratic time: about 2 ms for 1,000, 0.3 s for 10,000 and up to a minute for 100,000. A long catch-up, or a counter that's set ahead, can make all of a guest's timers due at once.

Pausing or resuming took about 30 ns for each timer. Setting a counter took about 130 ns with one timer, and 50 ns for each of many.
