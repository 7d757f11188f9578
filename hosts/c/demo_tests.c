// Tests the demo's own timer path, which hosts start from, with guests that misbehave.
#include <string.h>
#include "testing.h"

#define main run_demo
#include "demo.c"
#undef main

// The guests whose handlers have run since the present interrupt or trap began.
static bool was_handled[GUESTS];

static void begin_trap(void) { memset(was_handled, 0, sizeof was_handled); }

// Each handler below begins with this, so a host that spins fails the test instead of hanging it.
static void note_handler(int64_t index) {
  CHECK(!was_handled[index]);
  was_handled[index] = true;
}

static void set_for_zero_again(Host *host, int64_t index) {
  note_handler(index);
  if (index == 0) set_timer(host, index, 0);
}

static void test_a_guest_that_keeps_setting_a_passed_deadline(void) {
  Host host = new_host(1000, 0);
  host.run_guest_handler = set_for_zero_again;
  host.guests[0] = new_guest(0, 300);
  host.guests[1] = new_guest(0, 1000);
  set_timer(&host, 0, 0);
  set_timer(&host, 1, 10);

  for (uint64_t reading = 1; reading <= 20; reading++) {
    begin_trap();
    host.cpu.counter = reading;
    read_clock(&host);
    serve_timers(&host);
    CHECK(was_handled[0] && was_handled[1] == (reading == 10));
  }
  CHECK(host.firings == 21);
}

static void note_and_set_next_period(Host *host, int64_t index) {
  note_handler(index);
  set_next_period(host, index);
}

static void test_a_guest_that_sets_its_counter_far_ahead(void) {
  Host host = start_first_host();
  run_for_firings(&host, 10);

  host.run_guest_handler = note_and_set_next_period;
  begin_trap();
  set_counter(&host, ARM, UINT64_C(1) << 62);
  CHECK(was_handled[ARM] && host.firings == 11);
}

int main(void) {
  test_a_guest_that_keeps_setting_a_passed_deadline();
  test_a_guest_that_sets_its_counter_far_ahead();
  return 0;
}
