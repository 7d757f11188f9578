// Tests the library through its C interface.
#include <stdio.h>
#include <stdlib.h>
#include "deadlines.h"
#include "testing.h"

// A release only defines these for a call that always returns, with no panic, heap or recursion.
#if !defined deadlines_stet_finishes_HostClock_convert || !defined deadlines_stet_finishes_HostClock_next_timer || \
    !defined deadlines_stet_finishes_HostClock_guest_counter || !defined deadlines_stet_finishes_HostClock_now ||  \
    !defined deadlines_stet_finishes_is_before || !defined deadlines_stet_finishes_HostClock_set_guest_counter ||        \
    !defined deadlines_stet_finishes_HostClock_set_timer
#error "A call on the interrupt path may not finish."
#endif

#if !defined deadlines_stet_finishes_HostClock_pause || !defined deadlines_stet_finishes_HostClock_resume || \
    !defined deadlines_stet_finishes_save_guest || !defined deadlines_stet_finishes_restore_guest ||         \
    !defined deadlines_stet_finishes_save_timer || !defined deadlines_stet_finishes_restore_timer
#error "A call that moves a guest may not finish."
#endif

#define GHZ UINT64_C(1000000000)
#define HALF_RANGE (UINT64_C(1) << 63)

// A host whose time the test sets. Its counter shows the low 64 bits of `ticks`.
typedef struct {
  uint64_t hz;
  __int128 ticks;
  long reads;
  deadlines_HostClock clock;
} Host;

static uint64_t read_counter(void *context) {
  Host *host = context;
  host->reads++;
  return (uint64_t)host->ticks;
}

static Host new_host(uint64_t hz, uint64_t counter) {
  deadlines_HostClockOrBadFrequency made = deadlines_HostClock_new(hz, counter);
  CHECK(made.kind == deadlines_HostClockOrBadFrequency_ok);
  return (Host){.hz = hz, .ticks = counter, .clock = made.ok};
}

static __int128 ticks_of(deadlines_HostTime time) {
  return time.wraps * ((__int128)1 << 64) + time.counter;
}

static void move_to(Host *host, __int128 ticks) {
  host->ticks = ticks;
  deadlines_NothingOrBadReading update = deadlines_HostClock_update(&host->clock, read_counter, host);
  CHECK(update.kind == deadlines_NothingOrBadReading_ok);
  CHECK(ticks_of(deadlines_HostClock_now(&host->clock)) == ticks);
}

typedef struct {
  uint64_t offset, hz;
  deadlines_Guest handle;
} Guest;

static Guest new_guest(uint64_t offset, uint64_t hz) {
  deadlines_GuestOrBadFrequency made = deadlines_Guest_new(offset, hz);
  CHECK(made.kind == deadlines_GuestOrBadFrequency_ok);
  return (Guest){.offset = offset, .hz = hz, .handle = made.ok};
}

// A guest's time without wrapping. A fast guest on a slow host needs all 128 bits.
typedef unsigned __int128 GuestTicks;

// Works out a guest's time apart from the library. Taking whole seconds first keeps it in range.
static GuestTicks guest_ticks_at(const Host *host, const Guest *guest, __int128 host_ticks) {
  __int128 seconds = host_ticks / host->hz, rest = host_ticks % host->hz;
  if (rest < 0) seconds--, rest += host->hz;
  return guest->offset + (GuestTicks)seconds * guest->hz + rest * guest->hz / host->hz;
}

// Makes a guest whose counter wraps in this many seconds.
static Guest guest_wrapping_in(const Host *host, uint64_t hz, uint64_t seconds) {
  Guest without_offset = new_guest(0, hz);
  return new_guest(0 - seconds * hz - (uint64_t)guest_ticks_at(host, &without_offset, host->ticks), hz);
}

// Arms a timer for a guest time, and checks that it's set for the first host tick that reaches it.
static deadlines_Timer arm(const Host *host, const Guest *guest, GuestTicks asked) {
  deadlines_HostTime deadline = deadlines_HostClock_convert(&host->clock, &guest->handle, (uint64_t)asked);

  // These take differences, since a deadline that has long passed is before time zero.
  CHECK((__int128)(guest_ticks_at(host, guest, ticks_of(deadline)) - asked) >= 0);
  CHECK((__int128)(guest_ticks_at(host, guest, ticks_of(deadline) - 1) - asked) < 0);
  return (deadlines_Timer){.is_armed = true, .deadline = deadline};
}

static deadlines_Next next_timer(const Host *host, const deadlines_Timer *timers, size_t count) {
  return deadlines_HostClock_next_timer(&host->clock, (deadlines_TimerSlice){timers, count});
}

static void test_order_across_a_wrap(void) {
  CHECK(deadlines_is_before(UINT64_MAX, 0));
  CHECK(!deadlines_is_before(0, UINT64_MAX));
  CHECK(!deadlines_is_before(5, 5));
}

static void test_bad_frequencies(void) {
  deadlines_HostClockOrBadFrequency clock = deadlines_HostClock_new(0, 0);
  CHECK(clock.kind == deadlines_HostClockOrBadFrequency_failed);
  CHECK(clock.failed == deadlines_BadFrequency_zero);

  deadlines_GuestOrBadFrequency guest = deadlines_Guest_new(0, HALF_RANGE);
  CHECK(guest.kind == deadlines_GuestOrBadFrequency_failed);
  CHECK(guest.failed == deadlines_BadFrequency_too_high);
}

static void test_backwards_reading(void) {
  Host host = new_host(GHZ, UINT64_MAX - 5);
  move_to(&host, host.ticks + 10);
  __int128 accepted = host.ticks;

  const uint64_t steps_back[] = {1, 10, HALF_RANGE - 1, HALF_RANGE};
  for (size_t i = 0; i < 4; i++) {
    host.ticks = accepted - steps_back[i];
    deadlines_NothingOrBadReading update = deadlines_HostClock_update(&host.clock, read_counter, &host);
    CHECK(update.kind == deadlines_NothingOrBadReading_failed);
    CHECK(update.failed == deadlines_BadReading_went_backwards);
    CHECK(ticks_of(deadlines_HostClock_now(&host.clock)) == accepted);
  }

  move_to(&host, accepted + 1);
  CHECK(host.reads == 6);  // One for each update.
}

// Runs guests that keep setting their timers for 20 simulated seconds, during which every counter
// wraps at least once, and the fastest do so every two seconds.
static void test_wrapping_guests(uint64_t host_hz) {
  enum { GUESTS = 6 };
  const uint64_t frequencies[GUESTS] = {1, 32768, 19200000, 2900000001, (HALF_RANGE >> 1) + 1, HALF_RANGE - 1};
  Host host = new_host(host_hz, 0 - host_hz);
  __int128 end = host.ticks + (__int128)20 * host_hz, last_fired = 0;

  Guest guests[GUESTS];
  deadlines_Timer timers[GUESTS];
  GuestTicks asked[GUESTS], first_asked[GUESTS];
  for (int i = 0; i < GUESTS; i++) {
    guests[i] = guest_wrapping_in(&host, frequencies[i], 2);
    first_asked[i] = asked[i] = guest_ticks_at(&host, &guests[i], host.ticks) + 1;
    timers[i] = arm(&host, &guests[i], asked[i]);
  }

  while (host.ticks < end) {
    deadlines_Next next = next_timer(&host, timers, GUESTS);
    if (next.kind == deadlines_Next_due) {
      int i = (int)next.due;
      GuestTicks now = guest_ticks_at(&host, &guests[i], host.ticks);
      CHECK(deadlines_HostClock_guest_counter(&host.clock, &guests[i].handle) == (uint64_t)now);
      CHECK(now >= asked[i]);
      CHECK(ticks_of(timers[i].deadline) >= last_fired);
      last_fired = ticks_of(timers[i].deadline);
      asked[i] = now + 1 + random_below(frequencies[i] / 100 + 1);
      timers[i] = arm(&host, &guests[i], asked[i]);
      continue;
    }

    // Sleep until the real timer goes off. No guest may reach its deadline before then.
    CHECK(next.kind == deadlines_Next_pending);
    __int128 alarm = host.ticks + (next.pending.counter - (uint64_t)host.ticks);
    CHECK(alarm == ticks_of(timers[next.pending.index].deadline));
    for (int i = 0; i < GUESTS; i++) CHECK(guest_ticks_at(&host, &guests[i], alarm - 1) < asked[i]);

    // Half of the interrupts come up to 5 ms late, so that several timers are due at once.
    move_to(&host, alarm + random_below(2) * random_below(host_hz / 200 + 1));
  }

  CHECK(deadlines_HostClock_now(&host.clock).wraps > 0);
  for (int i = 0; i < GUESTS; i++) CHECK(asked[i] >> 64 > first_asked[i] >> 64);
}

// Checks a guest's counter, a deadline that's `ahead` of it, and what the host is told to do.
static void check_deadline(const Host *host, const Guest *guest, __int128 ahead) {
  GuestTicks now = guest_ticks_at(host, guest, host->ticks);
  CHECK(deadlines_HostClock_guest_counter(&host->clock, &guest->handle) == (uint64_t)now);

  deadlines_Timer timer = arm(host, guest, now + ahead);
  deadlines_Next next = next_timer(host, &timer, 1);
  if (ahead <= 0) {
    CHECK(next.kind == deadlines_Next_due && next.due == 0);
  } else if (ticks_of(timer.deadline) - host->ticks < HALF_RANGE) {
    CHECK(next.kind == deadlines_Next_pending && next.pending.counter == timer.deadline.counter);
  } else {
    CHECK(next.kind == deadlines_Next_distant && next.distant == 0);
  }
}

// The proofs are about the source, so this tries the machine code's wide arithmetic at its limits.
static void test_limits(void) {
  const uint64_t frequencies[] = {1, 3, UINT64_C(1) << 32, HALF_RANGE - 2, HALF_RANGE - 1};
  const __int128 half = HALF_RANGE, distances[] = {1 - half, -1, 0, 1, half - 1, half};
  for (size_t i = 0; i < 5; i++) {
    Host host = new_host(frequencies[i], 0);
    for (int step = 0; step < 8; step++) {
      for (size_t j = 0; j < 5; j++) {
        Guest lowest = new_guest(0, frequencies[j]), highest = new_guest(UINT64_MAX, frequencies[j]);
        for (size_t k = 0; k < 6; k++) {
          check_deadline(&host, &lowest, distances[k]);
          check_deadline(&host, &highest, distances[k]);
        }
      }
      move_to(&host, host.ticks + half - 1);
    }
  }
}

static void test_distant_deadline(void) {
  Host host = new_host(3 * GHZ, 1000);
  Guest guest = new_guest(0, 32768);
  deadlines_Timer timers[2] = {0};
  CHECK(next_timer(&host, timers, 2).kind == deadlines_Next_idle);
  CHECK(next_timer(&host, NULL, 0).kind == deadlines_Next_idle);

  timers[1] = arm(&host, &guest, HALF_RANGE);
  deadlines_Next next = next_timer(&host, timers, 2);
  CHECK(next.kind == deadlines_Next_distant && next.distant == 1);
}

// A host may zero its guests and its clock along with its timers, and use one before it's made.
static void test_zeroed_clock_and_guest(void) {
  static deadlines_HostClock zeroed_clock;
  static deadlines_Guest zeroed_guest;
  Host host = new_host(3 * GHZ, 1000);
  Guest guest = new_guest(7, GHZ);

  const struct { const deadlines_HostClock *clock; const deadlines_Guest *guest; uint64_t shows; } pairs[] = {
      {&host.clock, &zeroed_guest, 0},
      {&zeroed_clock, &guest.handle, 7},
      {&zeroed_clock, &zeroed_guest, 0},
  };
  const uint64_t deadlines[] = {0, 1, 7, HALF_RANGE, UINT64_MAX};
  for (size_t i = 0; i < 3; i++) {
    CHECK(deadlines_HostClock_guest_counter(pairs[i].clock, pairs[i].guest) == pairs[i].shows);
    for (size_t j = 0; j < 5; j++) {
      deadlines_Timer timer = {true, deadlines_HostClock_convert(pairs[i].clock, pairs[i].guest, deadlines[j])};
      CHECK(timer.deadline.wraps == INT64_MAX && timer.deadline.counter == UINT64_MAX);
      deadlines_Next next = deadlines_HostClock_next_timer(pairs[i].clock, (deadlines_TimerSlice){&timer, 1});
      CHECK(next.kind == deadlines_Next_distant);
    }
  }

  deadlines_NothingOrBadReading update = deadlines_HostClock_update(&zeroed_clock, read_counter, &host);
  CHECK(update.kind == deadlines_NothingOrBadReading_failed);
  CHECK(update.failed == deadlines_BadReading_zeroed_clock);
  CHECK(ticks_of(deadlines_HostClock_now(&zeroed_clock)) == 0);
}

static void test_a_million_timers(void) {
  enum { COUNT = 1000000, EARLIEST = 765432 };
  static deadlines_Timer timers[COUNT];
  Host host = new_host(3 * GHZ, UINT64_MAX - GHZ);
  for (int i = 0; i < COUNT; i++) {
    Guest guest = new_guest(random_below(UINT64_MAX), 1000 + random_below(5 * GHZ));
    uint64_t ahead = i == EARLIEST ? 1 : guest.hz / 10 + random_below(guest.hz);
    timers[i] = arm(&host, &guest, guest_ticks_at(&host, &guest, host.ticks) + ahead);
  }

  deadlines_Next next = next_timer(&host, timers, COUNT);
  CHECK(next.kind == deadlines_Next_pending && next.pending.index == EARLIEST);
}

// A guest that can be paused and moved, with a model of its time and of what one timer asked for.
typedef struct {
  deadlines_Guest handle;
  bool is_paused;
  uint64_t hz;
  GuestTicks ticks, asked;
  uint64_t phase, host_hz;  // It's `phase / host_hz` of the way into its next tick.
} Mover;

static void run_for(Mover *guest, uint64_t host_ticks) {
  if (guest->is_paused) return;
  GuestTicks parts = (GuestTicks)host_ticks * guest->hz + guest->phase;
  guest->ticks += parts / guest->host_hz;
  guest->phase = parts % guest->host_hz;

  // A timer that's left overdue would in the end wrap even these 128 bits, and seem to be ahead.
  const __int128 long_ago = (__int128)1 << 64;
  if ((__int128)(guest->asked - guest->ticks) < -long_ago) guest->asked = guest->ticks - long_ago;
}

static Mover new_mover(const Host *host, uint64_t offset, uint64_t hz) {
  Mover guest = {.handle = new_guest(offset, hz).handle, .hz = hz, .ticks = offset, .host_hz = host->hz};
  run_for(&guest, (uint64_t)host->ticks);
  return guest;
}

static deadlines_Timer set_ahead(const Host *host, Mover *guest, __int128 ahead) {
  guest->asked = guest->ticks + ahead;
  deadlines_Timer timer = {0};
  deadlines_HostClock_set_timer(&host->clock, &guest->handle, &timer, (uint64_t)guest->asked);
  return timer;
}

static void pause_guest(const Host *host, Mover *guest, deadlines_Timer *timers, size_t count) {
  deadlines_MutableTimerSlice all = {timers, count};
  CHECK(deadlines_HostClock_pause(&host->clock, &guest->handle, all).kind == deadlines_NothingOrRefusal_ok);
  guest->is_paused = true;
}

static void resume_guest(const Host *host, Mover *guest, deadlines_Timer *timers, size_t count, uint64_t catch_up) {
  deadlines_MutableTimerSlice all = {timers, count};
  CHECK(deadlines_HostClock_resume(&host->clock, &guest->handle, all, catch_up).kind == deadlines_NothingOrRefusal_ok);
  guest->is_paused = false;
  guest->phase = (GuestTicks)guest->phase * host->hz / guest->host_hz;
  guest->host_hz = host->hz;
  run_for(guest, catch_up);
}

static void save_and_restore(Mover *guest, deadlines_Timer *timers, size_t count) {
  deadlines_SavedGuestOrRefusal saved = deadlines_save_guest(&guest->handle);
  CHECK(saved.kind == deadlines_SavedGuestOrRefusal_ok);
  CHECK(saved.ok.counter == (uint64_t)guest->ticks && saved.ok.hz == guest->hz);
  CHECK(saved.ok.phase == guest->phase && saved.ok.host_hz == guest->host_hz);
  deadlines_GuestOrBadSave restored = deadlines_restore_guest(&saved.ok);
  CHECK(restored.kind == deadlines_GuestOrBadSave_ok);
  guest->handle = restored.ok;

  for (size_t i = 0; i < count; i++) {
    deadlines_SavedTimerOrRefusal saved_timer = deadlines_save_timer(&timers[i]);
    CHECK(saved_timer.kind == deadlines_SavedTimerOrRefusal_ok);
    deadlines_TimerOrBadSave restored_timer = deadlines_restore_timer(&saved_timer.ok);
    CHECK(restored_timer.kind == deadlines_TimerOrBadSave_ok);
    timers[i] = restored_timer.ok;
  }
}

static bool is_due(const Mover *guest) { return !guest->is_paused && (__int128)(guest->asked - guest->ticks) <= 0; }

// Sets the counter to `value`. An armed timer's deadline that it had reached never gets later, and
// any other is the nearest time when the counter shows it.
static void set_counter(const Host *host, Mover *guest, deadlines_Timer *timers, size_t count, uint64_t value) {
  deadlines_MutableTimerSlice all = {timers, count};
  deadlines_NothingOrRefusal set = deadlines_HostClock_set_guest_counter(&host->clock, &guest->handle, all, value);
  CHECK(set.kind == deadlines_NothingOrRefusal_ok);

  bool had_reached = (__int128)(guest->asked - guest->ticks) <= 0;
  int64_t behind = (int64_t)((uint64_t)guest->ticks - value);
  guest->ticks -= behind;
  if (!had_reached || (count > 0 && !timers->is_armed)) {
    guest->asked = guest->ticks - (int64_t)(value - (uint64_t)guest->asked);
  } else if (behind > 0) {
    guest->asked -= behind;
  }
}

static void check_mover(const Host *host, const Mover *guest, const deadlines_Timer *timer) {
  CHECK(deadlines_HostClock_guest_counter(&host->clock, &guest->handle) == (uint64_t)guest->ticks);
  deadlines_Next next = next_timer(host, timer, 1);
  CHECK((next.kind == deadlines_Next_idle) == guest->is_paused);
  CHECK((next.kind == deadlines_Next_due) == is_due(guest));

  // Unless it's so overdue that it may tie, it's set for the first host tick that reaches it.
  __int128 ahead = guest->asked - guest->ticks;
  if (guest->is_paused || ahead < -(__int128)HALF_RANGE) return;
  __int128 distance = ahead * host->hz - guest->phase, wait = distance / guest->hz + (distance % guest->hz > 0);
  CHECK(ticks_of(timer->deadline) == host->ticks + wait);
}

#define CHECK_FAILS(Result, call, reason)                                                     \
  do {                                                                                        \
    deadlines_##Result result = deadlines_##call;                                             \
    CHECK(result.kind == deadlines_##Result##_failed && result.failed == deadlines_##reason); \
  } while (0)

// A host may have logged or stored these numbers.
_Static_assert(deadlines_Refusal_zeroed_clock == 0 && deadlines_Refusal_zeroed_guest == 1 &&
                   deadlines_Refusal_already_paused == 2 && deadlines_Refusal_not_paused == 3 &&
                   deadlines_Refusal_catch_up_too_long == 4,
               "A reason for a refusal has changed its number.");

static void test_refusals(void) {
  static deadlines_HostClock zeroed_clock;
  static deadlines_Guest zeroed_guest;
  Host host = new_host(1000, 15);
  Mover guest = new_mover(&host, 0, 300);
  deadlines_Timer timer = set_ahead(&host, &guest, 6);
  deadlines_MutableTimerSlice all = {&timer, 1};

  CHECK_FAILS(NothingOrRefusal, HostClock_pause(&zeroed_clock, &guest.handle, all), Refusal_zeroed_clock);
  CHECK_FAILS(NothingOrRefusal, HostClock_pause(&host.clock, &zeroed_guest, all), Refusal_zeroed_guest);
  CHECK_FAILS(NothingOrRefusal, HostClock_resume(&host.clock, &guest.handle, all, 100), Refusal_not_paused);
  CHECK_FAILS(NothingOrRefusal, HostClock_set_guest_counter(&zeroed_clock, &guest.handle, all, 9), Refusal_zeroed_clock);
  CHECK_FAILS(NothingOrRefusal, HostClock_set_guest_counter(&host.clock, &zeroed_guest, all, 9), Refusal_zeroed_guest);
  CHECK(deadlines_HostClock_guest_counter(&host.clock, &zeroed_guest) == 0);
  CHECK_FAILS(SavedGuestOrRefusal, save_guest(&guest.handle), Refusal_not_paused);
  CHECK_FAILS(SavedTimerOrRefusal, save_timer(&timer), Refusal_not_paused);
  CHECK_FAILS(SavedTimerOrRefusal, save_timer(&(deadlines_Timer){.deadline = timer.deadline}), Refusal_not_paused);
  deadlines_SavedTimerOrRefusal zeros = deadlines_save_timer(&(deadlines_Timer){0});
  CHECK(zeros.kind == deadlines_SavedTimerOrRefusal_ok);
  CHECK(zeros.ok.is_armed == 0 && zeros.ok.ahead_high == 0 && zeros.ok.ahead_low == 0);
  check_mover(&host, &guest, &timer);

  pause_guest(&host, &guest, &timer, 1);
  CHECK(timer.deadline.lead == deadlines_paused_lead);
  CHECK_FAILS(NothingOrRefusal, HostClock_pause(&host.clock, &guest.handle, all), Refusal_already_paused);
  CHECK_FAILS(NothingOrRefusal, HostClock_resume(&zeroed_clock, &guest.handle, all, 0), Refusal_zeroed_clock);
  CHECK_FAILS(NothingOrRefusal, HostClock_resume(&host.clock, &zeroed_guest, all, 0), Refusal_zeroed_guest);
  CHECK_FAILS(NothingOrRefusal, HostClock_resume(&host.clock, &guest.handle, all, -1), Refusal_catch_up_too_long);
  check_mover(&host, &guest, &timer);

  // A guest needn't have any timers.
  resume_guest(&host, &guest, NULL, 0, 0);
  set_counter(&host, &guest, NULL, 0, 9);
  pause_guest(&host, &guest, NULL, 0);
}

// Saved numbers cross a network, so this tries every combination of awkward ones.
static void test_untrusted_numbers(void) {
  const uint64_t words[] = {0, 1, 2, HALF_RANGE - 1, HALF_RANGE, HALF_RANGE + 1, UINT64_MAX};
  enum { WORDS = 7, FIELDS = 9 };
  for (long choice = 0; choice < 7L * 7 * 7 * 7 * 7 * 7 * 7 * 7 * 7; choice++) {
    uint64_t n[FIELDS];
    for (long i = 0, rest = choice; i < FIELDS; i++, rest /= WORDS) n[i] = words[rest % WORDS];

    deadlines_SavedGuest saved = {.counter = n[0], .hz = n[1], .phase = n[2], .host_hz = n[3]};
    deadlines_GuestOrBadSave guest = deadlines_restore_guest(&saved);
    bool is_good_guest = n[1] > 0 && n[1] < HALF_RANGE && n[2] < n[3] && n[3] < HALF_RANGE;
    CHECK((guest.kind == deadlines_GuestOrBadSave_ok) == is_good_guest);

    deadlines_SavedTimer saved_timer = {.is_armed = n[4], .ahead_high = (int64_t)n[5], .ahead_low = n[6]};
    deadlines_TimerOrBadSave timer = deadlines_restore_timer(&saved_timer);
    __int128 ahead = saved_timer.ahead_high * ((__int128)1 << 64) + n[6];
    bool is_never = n[5] == INT64_MAX && n[6] == UINT64_MAX;
    bool is_good_timer = n[4] <= 1 && (ahead <= HALF_RANGE || is_never);
    CHECK((timer.kind == deadlines_TimerOrBadSave_ok) == is_good_timer);
    if (!is_good_guest || !is_good_timer || n[7] == 0 || n[7] >= HALF_RANGE) continue;

    Host host = new_host(n[7], UINT64_MAX);
    Mover mover = {guest.ok, .is_paused = true, .hz = n[1], .ticks = n[0], .phase = n[2], .host_hz = n[3]};
    CHECK(next_timer(&host, &timer.ok, 1).kind == deadlines_Next_idle);
    if (n[8] >= HALF_RANGE) {
      deadlines_MutableTimerSlice all = {&timer.ok, 1};
      CHECK_FAILS(NothingOrRefusal, HostClock_resume(&host.clock, &mover.handle, all, n[8]), Refusal_catch_up_too_long);
      n[8] = 0;
    }

    resume_guest(&host, &mover, &timer.ok, 1, n[8]);
    CHECK(deadlines_HostClock_guest_counter(&host.clock, &mover.handle) == (uint64_t)mover.ticks);
    bool has_reached = !is_never && ahead <= (__int128)(mover.ticks - n[0]);
    CHECK((next_timer(&host, &timer.ok, 1).kind == deadlines_Next_due) == (n[4] && has_reached));
  }
}

static void test_moving_a_million_timers(void) {
  enum { COUNT = 1000000 };
  static deadlines_Timer timers[COUNT];
  Host host = new_host(24000000, UINT64_MAX - 5);
  Mover guest = new_mover(&host, 0, 3 * GHZ + 1);
  for (int i = 0; i < COUNT; i++) timers[i] = set_ahead(&host, &guest, i - 1000);

  pause_guest(&host, &guest, timers, COUNT);
  CHECK(next_timer(&host, timers, COUNT).kind == deadlines_Next_idle);
  save_and_restore(&guest, timers, COUNT);
  host = new_host(5 * GHZ, 7);
  resume_guest(&host, &guest, timers, COUNT, 0);
  for (int i = 0; i < COUNT; i++) {
    guest.asked = guest.ticks + i - 1000;
    check_mover(&host, &guest, &timers[i]);
  }
}

static void test_setting_a_counter_with_a_million_timers(void) {
  enum { COUNT = 1000000 };
  static deadlines_Timer timers[COUNT];
  Host host = new_host(24000000, UINT64_MAX - 5);
  Mover guest = new_mover(&host, 0, 3 * GHZ + 1);
  GuestTicks first_asked = guest.ticks - 1000;
  for (int i = 0; i < COUNT; i++) timers[i] = set_ahead(&host, &guest, i - 1000);

  set_counter(&host, &guest, timers, COUNT, (uint64_t)guest.ticks + COUNT / 2);
  for (int i = 0; i < COUNT; i++) {
    guest.asked = first_asked + i;
    check_mover(&host, &guest, &timers[i]);
  }
}

int main(void) {
  test_order_across_a_wrap();
  test_bad_frequencies();
  test_backwards_reading();
  test_wrapping_guests(1);
  test_wrapping_guests(24000000);
  test_wrapping_guests(3 * GHZ);
  test_wrapping_guests(HALF_RANGE - 25);
  test_limits();
  test_distant_deadline();
  test_zeroed_clock_and_guest();
  test_a_million_timers();
  test_refusals();
  test_untrusted_numbers();
  test_moving_a_million_timers();
  test_setting_a_counter_with_a_million_timers();
  puts("The C tests passed.");
  return 0;
}
