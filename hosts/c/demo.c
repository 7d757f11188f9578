// A hypervisor's timer path, on simulated hardware. The host's counter and each guest's wrap within
// the first few seconds.
#include <inttypes.h>
#include <stdio.h>
#include <stdlib.h>
#include "deadlines.h"

#define HOST_HZ UINT64_C(3000000000)
#define HOST_START (0 - 2 * HOST_HZ)

enum { GUESTS = 3, FIRINGS = 10 };

// The hardware: a counter, and a timer that interrupts when the counter reaches `compare`.
typedef struct { uint64_t counter, compare; } Cpu;

static uint64_t read_counter(void *cpu) { return ((Cpu *)cpu)->counter; }

// Each guest sets its timer for every `period` of its own ticks.
static const struct { const char *name; uint64_t hz, seconds_to_wrap, period; } settings[GUESTS] = {
    {"rtc", 32768, 1, 30000},
    {"arm", 19200000, 2, 25000000},
    {"x86", 2400000000, 3, 2650000001},
};

static Cpu cpu = {.counter = HOST_START};
static deadlines_HostClock host;
static deadlines_Guest guests[GUESTS];
static uint64_t guest_deadlines[GUESTS];
static deadlines_Timer timers[GUESTS];
static int firings;

static void set_timer(int64_t index, uint64_t deadline) {
  guest_deadlines[index] = deadline;
  timers[index].deadline = deadlines_HostClock_convert(&host, &guests[index], deadline);
  timers[index].is_armed = true;
}

// Stands in for injecting the interrupt, and for the guest's handler, which sets the timer again.
static void fire(int64_t index) {
  printf("%.3f s  host %016" PRIx64 "  %s asked for %016" PRIx64 ", sees %016" PRIx64 "\n",
         (double)(cpu.counter - HOST_START) / HOST_HZ, cpu.counter, settings[index].name,
         guest_deadlines[index], deadlines_HostClock_guest_counter(&host, &guests[index]));
  firings++;
  set_timer(index, guest_deadlines[index] + settings[index].period);
}

static void on_timer_interrupt(void) {
  // After a rejected reading the clock keeps its last good time, so no timer can fire early.
  if (deadlines_HostClock_update(&host, read_counter, &cpu).kind != deadlines_NothingOrBadReading_ok) {
    fputs("The host's counter gave a bad reading.\n", stderr);
  }

  deadlines_TimerSlice all = {timers, GUESTS};
  deadlines_Next next;
  while ((next = deadlines_HostClock_next_timer(&host, all)).kind == deadlines_Next_due) {
    timers[next.due].is_armed = false;
    fire(next.due);
  }

  // Even with no timer in sight, the clock needs a reading before half the range has gone by.
  uint64_t next_reading = deadlines_HostClock_now(&host).counter + (UINT64_C(1) << 62);
  bool is_soon = next.kind == deadlines_Next_pending && deadlines_is_before(next.pending.counter, next_reading);
  cpu.compare = is_soon ? next.pending.counter : next_reading;

  // This counter stands still during the handler, but a real one may have passed `compare` by now.
  // A timer that only fires on equality would miss that, so its host has to check here.
}

static deadlines_Guest new_guest(uint64_t offset, uint64_t hz) {
  deadlines_GuestOrBadFrequency made = deadlines_Guest_new(offset, hz);
  if (made.kind != deadlines_GuestOrBadFrequency_ok) abort();
  return made.ok;
}

// Makes a guest whose counter shows `value` now.
static deadlines_Guest guest_starting_at(uint64_t value, uint64_t hz) {
  deadlines_Guest without_offset = new_guest(0, hz);
  return new_guest(value - deadlines_HostClock_guest_counter(&host, &without_offset), hz);
}

int main(void) {
  deadlines_HostClockOrBadFrequency made = deadlines_HostClock_new(HOST_HZ, read_counter(&cpu));
  if (made.kind != deadlines_HostClockOrBadFrequency_ok) abort();
  host = made.ok;

  for (int i = 0; i < GUESTS; i++) {
    uint64_t start = 0 - settings[i].seconds_to_wrap * settings[i].hz;
    guests[i] = guest_starting_at(start, settings[i].hz);
    set_timer(i, start + settings[i].period);
  }

  while (firings < FIRINGS) {
    on_timer_interrupt();
    cpu.counter = cpu.compare;  // Sleep until the next interrupt.
  }
}
