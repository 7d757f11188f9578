// A hypervisor's timer path, on simulated hardware. The first host's counter and each guest's wrap
// within the first few seconds. Then one guest moves to a second host, whose counter is slower,
// and there sets its own counter back.
#include <inttypes.h>
#include <stdio.h>
#include <stdlib.h>
#include "deadlines.h"

enum { RTC, ARM, X86, GUESTS };

// The hardware: a counter, and a timer that interrupts when the counter reaches `compare`.
typedef struct { uint64_t counter, compare; } Cpu;

static uint64_t read_counter(void *cpu) { return ((Cpu *)cpu)->counter; }

// Each guest sets its timer for every `period` of its own ticks.
static const struct { const char *name; uint64_t hz, seconds_to_wrap, period; } settings[GUESTS] = {
    {"rtc", 32768, 1, 30000},
    {"arm", 19200000, 2, 25000000},
    {"x86", 2400000000, 3, 2650000001},
};

// This stands for the guests' own memory. A host isn't told a deadline again after a move.
static uint64_t guest_deadlines[GUESTS];

// Here each guest has one timer, at its own index.
typedef struct Host {
  uint64_t hz, start;
  Cpu cpu;
  deadlines_HostClock clock;
  deadlines_Guest guests[GUESTS];
  deadlines_Timer timers[GUESTS];
  int firings;

  // This is only a pointer so that demo_tests.c can put in guests that misbehave. A real host needs none.
  void (*run_guest_handler)(struct Host *host, int64_t index);
} Host;

static void set_next_period(Host *host, int64_t index);

static Host new_host(uint64_t hz, uint64_t start) {
  deadlines_HostClockOrBadFrequency made = deadlines_HostClock_new(hz, start);
  if (made.kind != deadlines_HostClockOrBadFrequency_ok) abort();
  return (Host){.hz = hz, .start = start, .cpu = {start, start}, .clock = made.ok, .run_guest_handler = set_next_period};
}

static void read_clock(Host *host) {
  // After a rejected reading the clock keeps its last good time, so no timer can fire early.
  if (deadlines_HostClock_update(&host->clock, read_counter, &host->cpu).kind != deadlines_NothingOrBadReading_ok) {
    fputs("The host's counter gave a bad reading.\n", stderr);
  }
}

static uint64_t guest_counter(const Host *host, int64_t index) {
  return deadlines_HostClock_guest_counter(&host->clock, &host->guests[index]);
}

static void begin_line(const Host *host, int64_t index) {
  printf("%.3f s  host %016" PRIx64 "  %s ", (double)(host->cpu.counter - host->start) / host->hz,
         host->cpu.counter, settings[index].name);
}

static void set_timer(Host *host, int64_t index, uint64_t deadline) {
  guest_deadlines[index] = deadline;
  deadlines_HostClock_set_timer(&host->clock, &host->guests[index], &host->timers[index], deadline);
}

// Stands in for a guest's handler.
static void set_next_period(Host *host, int64_t index) {
  set_timer(host, index, guest_deadlines[index] + settings[index].period);
}

// Stands in for injecting the interrupt.
static void fire(Host *host, int64_t index) {
  begin_line(host, index);
  printf("asked for %016" PRIx64 ", sees %016" PRIx64 "\n", guest_deadlines[index], guest_counter(host, index));
  host->firings++;
}

static deadlines_Next next_timer(const Host *host) {
  return deadlines_HostClock_next_timer(&host->clock, (deadlines_TimerSlice){host->timers, GUESTS});
}

// Disarms and fires each timer that's due, and notes which they were.
static void fire_due_timers(Host *host, bool has_fired[GUESTS]) {
  for (deadlines_Next next = next_timer(host); next.kind == deadlines_Next_due; next = next_timer(host)) {
    host->timers[next.due].is_armed = false;
    fire(host, next.due);
    has_fired[next.due] = true;
  }
}

static void run_guests(Host *host, const bool has_fired[GUESTS]) {
  for (int i = 0; i < GUESTS; i++) {
    if (has_fired[i]) host->run_guest_handler(host, i);
  }
}

// Returns the value of the counter at which the host needs its next interrupt.
static uint64_t next_interrupt(const Host *host) {
  deadlines_Next next = next_timer(host);
  uint64_t now = deadlines_HostClock_now(&host->clock).counter;

  // A timer that's due again waits for the next interrupt, which comes at once.
  if (next.kind == deadlines_Next_due) return now;

  // Even with no timer in sight, the clock needs a reading before half the range has gone by.
  uint64_t next_reading = now + (UINT64_C(1) << 62);
  if (next.kind == deadlines_Next_pending && deadlines_is_before(next.pending.counter, next_reading)) {
    return next.pending.counter;
  }
  return next_reading;
}

// This counter stands still during the handler, but a real one may have passed `compare` by now.
// A timer that only fires on equality would miss that, so its host has to check here.
static void program_real_timer(Host *host, uint64_t compare) { host->cpu.compare = compare; }

// Ends each interrupt or trap. No guest runs until every due timer has fired, since one that kept
// setting a passed deadline would always be next.
static void serve_timers(Host *host) {
  bool has_fired[GUESTS] = {0};
  fire_due_timers(host, has_fired);
  run_guests(host, has_fired);
  program_real_timer(host, next_interrupt(host));
}

static void run_for_firings(Host *host, int count) {
  for (int end = host->firings + count; host->firings < end;) {
    // Sleep until the next interrupt. Even one that comes at once takes a tick.
    host->cpu.counter++;
    if (deadlines_is_before(host->cpu.counter, host->cpu.compare)) host->cpu.counter = host->cpu.compare;
    read_clock(host);
    serve_timers(host);
  }
}

static deadlines_Guest new_guest(uint64_t offset, uint64_t hz) {
  deadlines_GuestOrBadFrequency made = deadlines_Guest_new(offset, hz);
  if (made.kind != deadlines_GuestOrBadFrequency_ok) abort();
  return made.ok;
}

// Handles a guest's write to its own counter.
static void set_counter(Host *host, int64_t index, uint64_t value) {
  read_clock(host);
  deadlines_MutableTimerSlice its_timers = {&host->timers[index], 1};
  deadlines_NothingOrRefusal set =
      deadlines_HostClock_set_guest_counter(&host->clock, &host->guests[index], its_timers, value);
  if (set.kind != deadlines_NothingOrRefusal_ok) abort();
  serve_timers(host);
}

// The numbers that cross the network.
typedef struct {
  deadlines_SavedGuest guest;
  deadlines_SavedTimer timer;
} Message;

static Message send_guest(Host *host, int64_t index) {
  read_clock(host);
  deadlines_MutableTimerSlice its_timers = {&host->timers[index], 1};
  deadlines_NothingOrRefusal paused = deadlines_HostClock_pause(&host->clock, &host->guests[index], its_timers);
  if (paused.kind != deadlines_NothingOrRefusal_ok) abort();
  begin_line(host, index);
  printf("is paused at %016" PRIx64 "\n", guest_counter(host, index));
  serve_timers(host);

  deadlines_SavedGuestOrRefusal guest = deadlines_save_guest(&host->guests[index]);
  deadlines_SavedTimerOrRefusal timer = deadlines_save_timer(&host->timers[index]);
  if (guest.kind != deadlines_SavedGuestOrRefusal_ok || timer.kind != deadlines_SavedTimerOrRefusal_ok) abort();
  return (Message){guest.ok, timer.ok};
}

// Returns false, and changes nothing, if the catch-up or a number in the message is out of range.
static bool receive_guest(Host *host, int64_t index, const Message *message, uint64_t catch_up) {
  deadlines_GuestOrBadSave guest = deadlines_restore_guest(&message->guest);
  deadlines_TimerOrBadSave timer = deadlines_restore_timer(&message->timer);
  if (guest.kind != deadlines_GuestOrBadSave_ok || timer.kind != deadlines_TimerOrBadSave_ok) return false;

  read_clock(host);
  deadlines_MutableTimerSlice its_timers = {&timer.ok, 1};
  deadlines_NothingOrRefusal resumed = deadlines_HostClock_resume(&host->clock, &guest.ok, its_timers, catch_up);
  if (resumed.kind != deadlines_NothingOrRefusal_ok) return false;
  host->guests[index] = guest.ok;
  host->timers[index] = timer.ok;
  begin_line(host, index);
  printf("resumes at %016" PRIx64 "\n", guest_counter(host, index));
  serve_timers(host);
  return true;
}

static Host start_first_host(void) {
  Host first = new_host(3000000000, 0 - UINT64_C(6000000000));
  for (int i = 0; i < GUESTS; i++) {
    uint64_t start = 0 - settings[i].seconds_to_wrap * settings[i].hz;
    first.guests[i] = new_guest(0, settings[i].hz);
    set_counter(&first, i, start);
    set_timer(&first, i, start + settings[i].period);
  }

  serve_timers(&first);
  return first;
}

int main(void) {
  puts("The first host runs at 3 GHz.");
  Host first = start_first_host();
  run_for_firings(&first, 10);
  first.cpu.counter += first.hz / 4;
  Message message = send_guest(&first, ARM);
  run_for_firings(&first, 4);

  puts("The second host runs at 25 MHz.");
  Host second = new_host(25000000, 0 - UINT64_C(50000000));
  if (!receive_guest(&second, ARM, &message, 0)) abort();
  run_for_firings(&second, 2);

  // It sets its counter back by a second, so its timer takes a second longer.
  set_counter(&second, ARM, guest_counter(&second, ARM) - settings[ARM].hz);
  begin_line(&second, ARM);
  printf("sets its counter to %016" PRIx64 "\n", guest_counter(&second, ARM));
  run_for_firings(&second, 1);
  return 0;
}
