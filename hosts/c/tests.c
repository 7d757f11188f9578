// Tests the library through its C interface.
#include <stdio.h>
#include <stdlib.h>
#include "deadlines.h"

#define CHECK(condition)                                                        \
  do {                                                                          \
    if (!(condition)) {                                                         \
      fprintf(stderr, "%s:%d: failed: %s\n", __FILE__, __LINE__, #condition);   \
      exit(1);                                                                  \
    }                                                                           \
  } while (0)

#define GHZ UINT64_C(1000000000)
#define HALF_RANGE (UINT64_C(1) << 63)

// A host whose time the test sets. Its counter shows the low 64 bits of `ticks`.
typedef struct {
  uint64_t hz;
  __int128 ticks;
  long reads;
  deadlines_HostClock clock;
} Host;

static uint64_t read_counter(void *context) {
  Host *host = context;
  host->reads++;
  return (uint64_t)host->ticks;
}

static Host new_host(uint64_t hz, uint64_t counter) {
  deadlines_HostClockOrBadFrequency made = deadlines_HostClock_new(hz, counter);
  CHECK(made.kind == deadlines_HostClockOrBadFrequency_ok);
  return (Host){.hz = hz, .ticks = counter, .clock = made.ok};
}

static __int128 ticks_of(deadlines_HostTime time) {
  return time.wraps * ((__int128)1 << 64) + time.counter;
}

static void move_to(Host *host, __int128 ticks) {
  host->ticks = ticks;
  deadlines_NothingOrBadReading update = deadlines_HostClock_update(&host->clock, read_counter, host);
  CHECK(update.kind == deadlines_NothingOrBadReading_ok);
  CHECK(ticks_of(deadlines_HostClock_now(&host->clock)) == ticks);
}

static void test_order_across_a_wrap(void) {
  CHECK(deadlines_is_before(UINT64_MAX, 0));
  CHECK(!deadlines_is_before(0, UINT64_MAX));
  CHECK(!deadlines_is_before(5, 5));
}

static void test_bad_frequencies(void) {
  deadlines_HostClockOrBadFrequency clock = deadlines_HostClock_new(0, 0);
  CHECK(clock.kind == deadlines_HostClockOrBadFrequency_failed);
  CHECK(clock.failed == deadlines_BadFrequency_zero);
}

static void test_backwards_reading(void) {
  Host host = new_host(GHZ, UINT64_MAX - 5);
  move_to(&host, host.ticks + 10);
  __int128 accepted = host.ticks;

  const uint64_t steps_back[] = {1, 10, HALF_RANGE - 1, HALF_RANGE};
  for (size_t i = 0; i < 4; i++) {
    host.ticks = accepted - steps_back[i];
    deadlines_NothingOrBadReading update = deadlines_HostClock_update(&host.clock, read_counter, &host);
    CHECK(update.kind == deadlines_NothingOrBadReading_failed);
    CHECK(update.failed == deadlines_BadReading_went_backwards);
    CHECK(ticks_of(deadlines_HostClock_now(&host.clock)) == accepted);
  }

  move_to(&host, accepted + 1);
  CHECK(host.reads == 6);  // One for each update.
}

int main(void) {
  test_order_across_a_wrap();
  test_bad_frequencies();
  test_backwards_reading();
  puts("The C tests passed.");
}
