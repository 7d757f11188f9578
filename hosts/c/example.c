#include <inttypes.h>
#include <stdio.h>
#include "deadlines.h"

// These stand in for the hardware, which interrupts when `counter` reaches `compare`.
static uint64_t counter, compare;
static uint64_t read_counter(void *context) { return *(uint64_t *)context; }

static deadlines_HostClock host_clock;
static deadlines_Guest guest;
static deadlines_Timer timers[1];

// Fires every timer that's due, and then arms the real timer for the next.
static void serve_timers(void) {
  deadlines_TimerSlice all = {timers, 1};
  deadlines_Next next;
  while ((next = deadlines_HostClock_next_timer(&host_clock, all)).kind == deadlines_Next_due) {
    timers[next.due].is_armed = false;
    uint64_t shows = deadlines_HostClock_guest_counter(&host_clock, &guest);
    printf("Timer %" PRId64 " fires, and its guest's counter shows %" PRIu64 ".\n", next.due, shows);
  }

  if (next.kind == deadlines_Next_pending) {
    compare = next.pending.counter;
    printf("The real timer is armed for host tick %" PRIu64 ".\n", compare);
  }
}

int main(void) {
  // The host runs at 1000 Hz, and the guest at 300 Hz with an offset of 0.
  deadlines_HostClockOrBadFrequency new_clock = deadlines_HostClock_new(1000, counter);
  deadlines_GuestOrBadFrequency new_guest = deadlines_Guest_new(0, 300);
  if (new_clock.kind != deadlines_HostClockOrBadFrequency_ok) return 1;
  if (new_guest.kind != deadlines_GuestOrBadFrequency_ok) return 1;
  host_clock = new_clock.ok;
  guest = new_guest.ok;

  // The guest asks for an interrupt when its own counter reaches 100.
  deadlines_HostClock_set_timer(&host_clock, &guest, &timers[0], 100);
  serve_timers();

  // The real timer goes off. Each interrupt begins with a new reading of the counter.
  counter = compare;
  deadlines_NothingOrBadReading update = deadlines_HostClock_update(&host_clock, read_counter, &counter);
  if (update.kind != deadlines_NothingOrBadReading_ok) return 1;
  serve_timers();
  return 0;
}
