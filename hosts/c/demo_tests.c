// Tests the demo's own timer path, which hosts start from, with guests that misbehave.
#include <string.h>
#include "testing.h"

#define main run_demo
#include "demo.c"
#undef main

// The guests whose handlers have run since the present interrupt or trap began.
static bool was_handled[GUESTS];

static void begin_trap(void) { memset(was_handled, 0, sizeof was_handled); }

// Each handler below begins with this, so a host that spins fails the test instead of hanging it.
static void note_handler(int64_t index) {
  CHECK(!was_handled[index]);
  was_handled[index] = true;
}

static void set_for_zero_again(Host *host, int64_t index) {
  note_handler(index);
  if (index == 0) set_timer(host, index, 0);
}

static void test_a_guest_that_keeps_setting_a_passed_deadline(void) {
  Host host = new_host(1000, 0);
  host.run_guest_handler = set_for_zero_again;
  host.guests[0] = new_guest(0, 300);
  host.guests[1] = new_guest(0, 1000);
  set_timer(&host, 0, 0);
  set_timer(&host, 1, 10);

  for (uint64_t reading = 1; reading <= 20; reading++) {
    begin_trap();
    host.cpu.counter = reading;
    read_clock(&host);
    serve_timers(&host);
    CHECK(was_handled[0] && was_handled[1] == (reading == 10));
  }
  CHECK(host.firings == 21);
}

static void note_and_set_next_period(Host *host, int64_t index) {
  note_handler(index);
  set_next_period(host, index);
}

static void test_a_guest_that_sets_its_counter_far_ahead(void) {
  Host host = start_first_host();
  run_for_firings(&host, 10);

  host.run_guest_handler = note_and_set_next_period;
  begin_trap();
  set_counter(&host, ARM, UINT64_C(1) << 62);
  CHECK(was_handled[ARM] && host.firings == 11);

  // It now fires at every interrupt, but time still goes by, so another guest's timer does too.
  uint64_t asked = guest_counter(&host, X86) + 1000;
  set_timer(&host, X86, asked);
  host.run_guest_handler = set_next_period;
  run_for_firings(&host, 2000);
  CHECK(guest_deadlines[X86] == asked + settings[X86].period);
}

static bool is_due(const Host *host, int64_t index) {
  deadlines_TimerSlice one = {&host->timers[index], 1};
  return deadlines_HostClock_next_timer(&host->clock, one).kind == deadlines_Next_due;
}

// A timer may only be left due if it has fired, and its guest has set it again.
static void check_that_none_was_passed_over(const Host *host) {
  for (int i = 0; i < GUESTS; i++) CHECK(was_handled[i] || !is_due(host, i));
}

// Gives a value at any distance from a guest's counter, on either side.
static uint64_t random_value(const Host *host, int64_t index) {
  uint64_t distance = random_below(UINT64_MAX >> random_below(64));
  return guest_counter(host, index) + (random_below(2) ? distance : 0 - distance);
}

static void set_at_random(Host *host, int64_t index) {
  check_that_none_was_passed_over(host);
  note_handler(index);
  set_timer(host, index, random_value(host, index));
}

// Whatever guests set their timers and counters to, each interrupt or trap fires every due timer
// once, before any handler runs. The next interrupt comes at once if, and only if, one is left due.
static void test_guests_that_set_anything(void) {
  for (int run = 0; run < 1000; run++) {
    Host host = new_host(1 + random_below(5000), random_below(UINT64_MAX));
    host.run_guest_handler = set_at_random;
    for (int i = 0; i < GUESTS; i++) {
      host.guests[i] = new_guest(random_below(UINT64_MAX), 1 + random_below(5000));
      set_timer(&host, i, random_value(&host, i));
    }

    for (int step = 0; step < 100; step++) {
      int firings = host.firings;
      begin_trap();
      host.cpu.counter += random_below(100);
      if (random_below(2)) {
        int64_t index = random_below(GUESTS);
        set_counter(&host, index, random_value(&host, index));
      } else {
        read_clock(&host);
        serve_timers(&host);
      }

      check_that_none_was_passed_over(&host);
      bool is_any_due = false;
      for (int i = 0; i < GUESTS; i++) firings += was_handled[i], is_any_due |= is_due(&host, i);
      CHECK(host.firings == firings);
      CHECK(is_any_due ? host.cpu.compare == host.cpu.counter : deadlines_is_before(host.cpu.counter, host.cpu.compare));
    }
  }
}

static void test_a_negative_catch_up(void) {
  Host first = start_first_host(), second = new_host(25000000, 0);
  Message message = send_guest(&first, ARM);
  CHECK(!receive_guest(&second, ARM, &message, -1));
  CHECK(guest_counter(&second, ARM) == 0 && !second.timers[ARM].is_armed);
  CHECK(receive_guest(&second, ARM, &message, 0));
  CHECK(guest_counter(&second, ARM) == message.guest.counter && second.firings == 0);
}

int main(void) {
  test_guests_that_set_anything();
  test_a_guest_that_keeps_setting_a_passed_deadline();
  test_a_guest_that_sets_its_counter_far_ahead();
  test_a_negative_catch_up();
  return 0;
}
