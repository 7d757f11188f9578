// Tests the library through its C interface.
#include "rig.h"

// A release only defines these for a call that always returns, with no panic, heap or recursion.
#if !defined deadlines_stet_finishes_HostClock_convert || !defined deadlines_stet_finishes_HostClock_next_timer || \
    !defined deadlines_stet_finishes_HostClock_guest_counter || !defined deadlines_stet_finishes_HostClock_now ||  \
    !defined deadlines_stet_finishes_is_before || !defined deadlines_stet_finishes_HostClock_set_guest_counter ||        \
    !defined deadlines_stet_finishes_HostClock_set_timer
#error "A call on the interrupt path may not finish."
#endif

#if !defined deadlines_stet_finishes_HostClock_pause || !defined deadlines_stet_finishes_HostClock_resume || \
    !defined deadlines_stet_finishes_save_guest || !defined deadlines_stet_finishes_restore_guest ||         \
    !defined deadlines_stet_finishes_save_timer || !defined deadlines_stet_finishes_restore_timer
#error "A call that moves a guest may not finish."
#endif

// A host may have logged or stored these numbers.
_Static_assert(deadlines_Refusal_zeroed_clock == 0 && deadlines_Refusal_zeroed_guest == 1 &&
                   deadlines_Refusal_already_paused == 2 && deadlines_Refusal_not_paused == 3 &&
                   deadlines_Refusal_catch_up_too_long == 4,
               "A reason for a refusal has changed its number.");

#define CHECK_FAILS(Result, call, reason)                                                     \
  do {                                                                                        \
    deadlines_##Result result = deadlines_##call;                                             \
    CHECK(result.kind == deadlines_##Result##_failed && result.failed == deadlines_##reason); \
  } while (0)

// A host may zero its guests and its clock along with its timers, and use one before it's made.
static deadlines_HostClock zeroed_clock;
static deadlines_Guest zeroed_guest;

static void test_order_across_a_wrap(void) {
  CHECK(deadlines_is_before(UINT64_MAX, 0));
  CHECK(!deadlines_is_before(0, UINT64_MAX));
  CHECK(!deadlines_is_before(5, 5));
}

static void test_bad_frequencies(void) {
  CHECK_FAILS(HostClockOrBadFrequency, HostClock_new(0, 0), BadFrequency_zero);
  CHECK_FAILS(GuestOrBadFrequency, Guest_new(0, HALF_RANGE), BadFrequency_too_high);
}

static void test_backwards_reading(void) {
  Host host = new_host(GHZ, UINT64_MAX - 5);
  run_for(&host, NULL, 0, 10);
  __int128 accepted = host.ticks;

  const uint64_t steps_back[] = {1, 10, HALF_RANGE - 1, HALF_RANGE};
  for (size_t i = 0; i < LENGTH(steps_back); i++) {
    host.ticks = accepted - steps_back[i];
    CHECK_FAILS(NothingOrBadReading, HostClock_update(&host.clock, read_counter, &host), BadReading_went_backwards);
    CHECK(ticks_of(deadlines_HostClock_now(&host.clock)) == accepted);
  }

  host.ticks = accepted;
  run_for(&host, NULL, 0, 1);
  CHECK(host.reads == LENGTH(steps_back) + 2);  // One for each update.
}

// Makes a guest whose counter wraps in this many seconds.
static Guest guest_wrapping_in(const Host *host, uint64_t hz, uint64_t seconds, Timers timers) {
  Guest without_offset = new_guest(host, 0, hz, NO_TIMERS);
  return new_guest(host, 0 - seconds * hz - without_offset.ticks, hz, timers);
}

// Runs guests that keep setting their timers for 20 simulated seconds, during which every counter
// wraps at least once, and the fastest do so every two seconds.
static void test_wrapping_guests(uint64_t host_hz) {
  const uint64_t frequencies[] = {1, 32768, 19200000, 2900000001, (HALF_RANGE >> 1) + 1, HALF_RANGE - 1};
  enum { GUESTS = LENGTH(frequencies) };
  Host host = new_host(host_hz, 0 - host_hz);
  __int128 end = host.ticks + (__int128)20 * host_hz, last_fired = 0;

  Guest guests[GUESTS];
  Timers timers = NEW_TIMERS(GUESTS);
  GuestTicks first_asked[GUESTS];
  for (int i = 0; i < GUESTS; i++) {
    guests[i] = guest_wrapping_in(&host, frequencies[i], 2, one_of(timers, i));
    set_ahead(&host, &guests[i], 0, 1);
    check_guest(&host, &guests[i]);
    first_asked[i] = guests[i].ticks + 1;
  }

  while (host.ticks < end) {
    deadlines_Next next = next_timer(&host, timers.real, GUESTS);
    if (next.kind == deadlines_Next_due) {
      Guest *guest = &guests[next.due];
      __int128 deadline = ticks_of(timers.real[next.due].deadline);
      CHECK(is_due(guest, 0) && deadline >= last_fired);
      last_fired = deadline;
      set_ahead(&host, guest, 0, 1 + random_below(guest->hz / 100 + 1));
      check_guest(&host, guest);
      continue;
    }

    // Sleep until the real timer goes off. No guest may reach its deadline before then.
    CHECK(next.kind == deadlines_Next_pending);
    uint64_t wait = next.pending.counter - (uint64_t)host.ticks;
    CHECK(host.ticks + wait == ticks_of(timers.real[next.pending.index].deadline));
    for (int i = 0; i < GUESTS; i++) CHECK(wait <= wait_for(&guests[i], timers.model[i].left));

    // Half of the interrupts come up to 5 ms late, so that several timers are due at once.
    run_for(&host, guests, GUESTS, wait + random_below(2) * random_below(host_hz / 200 + 1));
  }

  CHECK(deadlines_HostClock_now(&host.clock).wraps > 0);
  for (int i = 0; i < GUESTS; i++) CHECK((guests[i].ticks + timers.model[i].left) >> 64 > first_asked[i] >> 64);
}

// The proofs are about the source, so this tries the machine code's wide arithmetic at its limits.
static void test_limits(void) {
  const uint64_t frequencies[] = {1, 3, UINT64_C(1) << 32, HALF_RANGE - 2, HALF_RANGE - 1};
  const __int128 half = HALF_RANGE, distances[] = {1 - half, -1, 0, 1, half - 1, half};
  for (size_t i = 0; i < LENGTH(frequencies); i++) {
    Host host = new_host(frequencies[i], 0);
    for (int step = 0; step < 8; step++) {
      for (size_t j = 0; j < LENGTH(frequencies); j++) {
        for (size_t k = 0; k < LENGTH(distances); k++) {
          check_deadline(&host, new_guest(&host, 0, frequencies[j], NO_TIMERS), distances[k]);
          check_deadline(&host, new_guest(&host, UINT64_MAX, frequencies[j], NO_TIMERS), distances[k]);
        }
      }
      run_for(&host, NULL, 0, half - 1);
    }
  }
}

static void test_distant_deadline(void) {
  Host host = new_host(3 * GHZ, 1000);
  Timers timers = NEW_TIMERS(2);
  CHECK(next_timer(&host, timers.real, timers.count).kind == deadlines_Next_idle);
  CHECK(next_timer(&host, NULL, 0).kind == deadlines_Next_idle);

  Guest guest = new_guest(&host, 0, 32768, one_of(timers, 1));
  set_ahead(&host, &guest, 0, HALF_RANGE);
  check_guest(&host, &guest);
  deadlines_Next next = next_timer(&host, timers.real, timers.count);
  CHECK(next.kind == deadlines_Next_distant && next.distant == 1);
}

static void test_zeroed_clock_and_guest(void) {
  Host host = new_host(3 * GHZ, 1000);
  Guest guest = new_guest(&host, 7, GHZ, NO_TIMERS);

  const struct { const deadlines_HostClock *clock; const deadlines_Guest *guest; uint64_t shows; } pairs[] = {
      {&host.clock, &zeroed_guest, 0},
      {&zeroed_clock, &guest.handle, 7},
      {&zeroed_clock, &zeroed_guest, 0},
  };
  const uint64_t deadlines[] = {0, 1, 7, HALF_RANGE, UINT64_MAX};
  for (size_t i = 0; i < LENGTH(pairs); i++) {
    CHECK(deadlines_HostClock_guest_counter(pairs[i].clock, pairs[i].guest) == pairs[i].shows);
    for (size_t j = 0; j < LENGTH(deadlines); j++) {
      deadlines_Timer timer = {true, deadlines_HostClock_convert(pairs[i].clock, pairs[i].guest, deadlines[j])};
      CHECK(timer.deadline.wraps == INT64_MAX && timer.deadline.counter == UINT64_MAX);
      deadlines_Next next = deadlines_HostClock_next_timer(pairs[i].clock, (deadlines_TimerSlice){&timer, 1});
      CHECK(next.kind == deadlines_Next_distant);
    }
  }

  CHECK_FAILS(NothingOrBadReading, HostClock_update(&zeroed_clock, read_counter, &host), BadReading_zeroed_clock);
  CHECK(ticks_of(deadlines_HostClock_now(&zeroed_clock)) == 0);
}

static void test_refusals(void) {
  Host host = new_host(1000, 15);
  Guest guest = new_guest(&host, 0, 300, NEW_TIMERS(1));
  set_ahead(&host, &guest, 0, 6);
  deadlines_MutableTimerSlice all = slice_of(guest.timers);
  const deadlines_Timer *timer = &guest.timers.real[0];

  CHECK_FAILS(NothingOrRefusal, HostClock_pause(&zeroed_clock, &guest.handle, all), Refusal_zeroed_clock);
  CHECK_FAILS(NothingOrRefusal, HostClock_pause(&host.clock, &zeroed_guest, all), Refusal_zeroed_guest);
  CHECK_FAILS(NothingOrRefusal, HostClock_resume(&host.clock, &guest.handle, all, 100), Refusal_not_paused);
  CHECK_FAILS(NothingOrRefusal, HostClock_set_guest_counter(&zeroed_clock, &guest.handle, all, 9), Refusal_zeroed_clock);
  CHECK_FAILS(NothingOrRefusal, HostClock_set_guest_counter(&host.clock, &zeroed_guest, all, 9), Refusal_zeroed_guest);
  CHECK(deadlines_HostClock_guest_counter(&host.clock, &zeroed_guest) == 0);
  CHECK_FAILS(SavedGuestOrRefusal, save_guest(&guest.handle), Refusal_not_paused);
  CHECK_FAILS(SavedTimerOrRefusal, save_timer(timer), Refusal_not_paused);
  CHECK_FAILS(SavedTimerOrRefusal, save_timer(&(deadlines_Timer){.deadline = timer->deadline}), Refusal_not_paused);
  deadlines_SavedTimerOrRefusal zeros = deadlines_save_timer(&(deadlines_Timer){0});
  CHECK(zeros.kind == deadlines_SavedTimerOrRefusal_ok);
  CHECK(zeros.ok.is_armed == 0 && zeros.ok.ahead_high == 0 && zeros.ok.ahead_low == 0);
  check_guest(&host, &guest);

  pause_guest(&host, &guest);
  CHECK(timer->deadline.lead == deadlines_paused_lead);
  CHECK_FAILS(NothingOrRefusal, HostClock_pause(&host.clock, &guest.handle, all), Refusal_already_paused);
  CHECK_FAILS(NothingOrRefusal, HostClock_resume(&zeroed_clock, &guest.handle, all, 0), Refusal_zeroed_clock);
  CHECK_FAILS(NothingOrRefusal, HostClock_resume(&host.clock, &zeroed_guest, all, 0), Refusal_zeroed_guest);
  CHECK_FAILS(NothingOrRefusal, HostClock_resume(&host.clock, &guest.handle, all, -1), Refusal_catch_up_too_long);
  check_guest(&host, &guest);

  // A guest needn't have any timers.
  guest.timers = NO_TIMERS;
  resume_guest(&host, &guest, 0);
  set_counter(&host, &guest, 9);
  pause_guest(&host, &guest);
}

// Restores these numbers, and resumes the guest on a host of `host_hz` if they're accepted.
static void check_restoring(deadlines_SavedGuest saved, deadlines_SavedTimer saved_timer, uint64_t host_hz,
                            uint64_t catch_up) {
  deadlines_GuestOrBadSave restored = deadlines_restore_guest(&saved);
  bool is_good_guest = saved.hz > 0 && saved.hz < HALF_RANGE && saved.phase < saved.host_hz && saved.host_hz < HALF_RANGE;
  CHECK((restored.kind == deadlines_GuestOrBadSave_ok) == is_good_guest);

  deadlines_TimerOrBadSave timer = deadlines_restore_timer(&saved_timer);
  __int128 ahead = saved_timer.ahead_high * RANGE + saved_timer.ahead_low;
  bool is_never = saved_timer.ahead_high == INT64_MAX && saved_timer.ahead_low == UINT64_MAX;
  bool is_good_timer = saved_timer.is_armed <= 1 && (ahead <= HALF_RANGE || is_never);
  CHECK((timer.kind == deadlines_TimerOrBadSave_ok) == is_good_timer);
  if (!is_good_guest || !is_good_timer || host_hz == 0 || host_hz >= HALF_RANGE) return;

  Host host = new_host(host_hz, UINT64_MAX);
  TimerModel model = {.is_armed = saved_timer.is_armed, .left = ahead};
  Guest guest = {.handle = restored.ok, .timers = {&timer.ok, &model, 1}, .hz = saved.hz, .is_paused = true,
                 .ticks = saved.counter, .phase = saved.phase, .host_hz = saved.host_hz};
  CHECK(next_timer(&host, &timer.ok, 1).kind == deadlines_Next_idle);
  if (catch_up >= HALF_RANGE) {
    deadlines_MutableTimerSlice all = slice_of(guest.timers);
    CHECK_FAILS(NothingOrRefusal, HostClock_resume(&host.clock, &guest.handle, all, catch_up), Refusal_catch_up_too_long);
    catch_up = 0;
  }

  resume_guest(&host, &guest, catch_up);
  CHECK(deadlines_HostClock_guest_counter(&host.clock, &guest.handle) == (uint64_t)guest.ticks);
  CHECK((next_timer(&host, &timer.ok, 1).kind == deadlines_Next_due) == (!is_never && is_due(&guest, 0)));
}

// Saved numbers cross a network, so this tries every combination of awkward ones.
static void test_untrusted_numbers(void) {
  const uint64_t words[] = {0, 1, 2, HALF_RANGE - 1, HALF_RANGE, HALF_RANGE + 1, UINT64_MAX};
  enum { COUNTER, HZ, PHASE, HOST_HZ, IS_ARMED, AHEAD_HIGH, AHEAD_LOW, NEW_HOST_HZ, CATCH_UP, FIELDS };
  size_t combinations = 1;
  for (int i = 0; i < FIELDS; i++) combinations *= LENGTH(words);

  for (size_t choice = 0; choice < combinations; choice++) {
    uint64_t n[FIELDS];
    for (size_t i = 0, rest = choice; i < FIELDS; i++, rest /= LENGTH(words)) n[i] = words[rest % LENGTH(words)];
    deadlines_SavedGuest guest = {.counter = n[COUNTER], .hz = n[HZ], .phase = n[PHASE], .host_hz = n[HOST_HZ]};
    deadlines_SavedTimer timer = {.is_armed = n[IS_ARMED], .ahead_high = n[AHEAD_HIGH], .ahead_low = n[AHEAD_LOW]};
    check_restoring(guest, timer, n[NEW_HOST_HZ], n[CATCH_UP]);
  }
}

static Timers a_million_timers(void) {
  static deadlines_Timer real[1000000];
  static TimerModel model[LENGTH(real)];
  return (Timers){real, model, LENGTH(real)};
}

static void test_choosing_from_a_million_timers(void) {
  enum { EARLIEST = 765432 };
  Host host = new_host(3 * GHZ, UINT64_MAX - GHZ);
  Timers timers = a_million_timers();
  for (size_t i = 0; i < timers.count; i++) {
    Guest guest = new_guest(&host, random_below(UINT64_MAX), 1000 + random_below(5 * GHZ), one_of(timers, i));
    set_ahead(&host, &guest, 0, i == EARLIEST ? 1 : guest.hz / 10 + random_below(guest.hz));
    check_guest(&host, &guest);
  }

  deadlines_Next next = next_timer(&host, timers.real, timers.count);
  CHECK(next.kind == deadlines_Next_pending && next.pending.index == EARLIEST);
}

// Its timers are a tick apart, and the first thousand are overdue.
static Guest guest_with_a_million_timers(const Host *host) {
  Guest guest = new_guest(host, 0, 3 * GHZ + 1, a_million_timers());
  for (size_t i = 0; i < guest.timers.count; i++) set_ahead(host, &guest, i, (__int128)i - 1000);
  return guest;
}

static void test_moving_a_million_timers(void) {
  Host host = new_host(24000000, UINT64_MAX - 5);
  Guest guest = guest_with_a_million_timers(&host);
  pause_guest(&host, &guest);
  CHECK(next_timer(&host, guest.timers.real, guest.timers.count).kind == deadlines_Next_idle);
  save_and_restore(&guest);
  host = new_host(5 * GHZ, 7);
  resume_guest(&host, &guest, 0);
  check_guest(&host, &guest);
}

static void test_setting_a_counter_with_a_million_timers(void) {
  Host host = new_host(24000000, UINT64_MAX - 5);
  Guest guest = guest_with_a_million_timers(&host);
  set_counter(&host, &guest, guest.ticks + guest.timers.count / 2);
  check_guest(&host, &guest);
}

int main(void) {
  test_order_across_a_wrap();
  test_bad_frequencies();
  test_backwards_reading();
  test_wrapping_guests(1);
  test_wrapping_guests(24000000);
  test_wrapping_guests(3 * GHZ);
  test_wrapping_guests(HALF_RANGE - 25);
  test_limits();
  test_distant_deadline();
  test_zeroed_clock_and_guest();
  test_refusals();
  test_untrusted_numbers();
  test_choosing_from_a_million_timers();
  test_moving_a_million_timers();
  test_setting_a_counter_with_a_million_timers();
  return 0;
}
