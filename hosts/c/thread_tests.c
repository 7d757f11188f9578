// Tests CPUs that share one clock and one array of timers as README.md says: a change to either is
// made alone, and the other calls overlap.
#include <pthread.h>
#include "rig.h"

enum { CPUS = 4, INTERRUPTS = 20000, TICKS_BETWEEN = 1001 };

// Each guest has one timer, at its own index.
static Host host;
static Guest guests[CPUS];
static Timers timers;
static pthread_rwlock_t lock = PTHREAD_RWLOCK_INITIALIZER;

#define WITH_LOCK(kind, ...)      \
  do {                            \
    pthread_rwlock_##kind(&lock); \
    __VA_ARGS__;                  \
    pthread_rwlock_unlock(&lock); \
  } while (0)

typedef struct {
  pthread_t thread;
  void (*work)(int cpu);
  int index;
} Cpu;

static void *start_cpu(void *context) {
  Cpu *cpu = context;
  cpu->work(cpu->index);
  return NULL;
}

static void run_on_cpus(int count, void (*work)(int cpu)) {
  Cpu cpus[count];
  for (int i = 0; i < count; i++) {
    cpus[i] = (Cpu){.work = work, .index = i};
    CHECK(pthread_create(&cpus[i].thread, NULL, start_cpu, &cpus[i]) == 0);
  }
  for (int i = 0; i < count; i++) CHECK(pthread_join(cpus[i].thread, NULL) == 0);
}

// ---- Every CPU takes interrupts for a guest of its own ----

static void check_from(int cpu) {
  check_guest(&host, &guests[cpu]);
  for (int ahead = -4; ahead <= 4; ahead++) check_deadline(&host, guests[cpu], ahead);

  bool is_any_due = false, is_any_live = false;
  for (int i = 0; i < CPUS; i++) {
    is_any_due |= is_due(&guests[i], 0);
    is_any_live |= timers.model[i].is_armed && !guests[i].is_paused;
  }

  deadlines_Next next = next_timer(&host, timers.real, timers.count);
  if (is_any_due) {
    CHECK(next.kind == deadlines_Next_due && is_due(&guests[next.due], 0));
  } else {
    CHECK(next.kind == (is_any_live ? deadlines_Next_pending : deadlines_Next_idle));
  }
}

static void (*handle_interrupt)(Guest *guest);

static void take_interrupts(int cpu) {
  for (int i = 0; i < INTERRUPTS; i++) {
    WITH_LOCK(wrlock, run_for(&host, guests, CPUS, TICKS_BETWEEN); handle_interrupt(&guests[cpu]));
    WITH_LOCK(rdlock, check_from(cpu));
  }
}

// The host's counter wraps half way through.
static void test_interrupts(void (*handler)(Guest *guest), uint64_t (*random_hz)(void)) {
  const uint64_t total = CPUS * INTERRUPTS * TICKS_BETWEEN;
  host = new_host(3 * GHZ, 0 - total / 2);
  timers = NEW_TIMERS(CPUS);
  for (int i = 0; i < CPUS; i++) {
    guests[i] = new_guest(&host, random_below(UINT64_MAX), random_hz(), one_of(timers, i));
    set_ahead(&host, &guests[i], 0, 1);
  }

  handle_interrupt = handler;
  run_on_cpus(CPUS, take_interrupts);
  deadlines_HostTime end = deadlines_HostClock_now(&host.clock);
  CHECK(end.wraps == 1 && end.counter == total / 2);
}

static void fire_all_and_set_again(Guest *guest) {
  for (int i = 0; i < CPUS; i++) {
    if (is_due(&guests[i], 0)) set_armed(timers, i, false);
  }
  set_ahead(&host, guest, 0, counted_in(guest, random_below(4 * CPUS * TICKS_BETWEEN)));
}

static void set_counter_and_pause_or_resume(Guest *guest) {
  if (is_due(guest, 0) && random_below(2)) set_ahead(&host, guest, 0, random_below(10 * TICKS_BETWEEN));
  if (random_below(4) == 0) set_counter(&host, guest, guest->ticks + random_below(10 * TICKS_BETWEEN) - 5 * TICKS_BETWEEN);
  if (guest->is_paused) {
    resume_guest(&host, guest, random_below(TICKS_BETWEEN));
  } else {
    pause_guest(&host, guest);
  }
}

static uint64_t random_hz_near_the_hosts(void) { return 1 + random_below(6 * GHZ); }

// ---- One CPU keeps setting a timer while another pauses and resumes its guest ----

// Neither holds the lock for more than one call.
static bool is_race_over;

static void check_race(void) {
  deadlines_Next next = next_timer(&host, timers.real, timers.count);
  if (guests[0].is_paused || !timers.model[0].is_armed) {
    CHECK(next.kind == deadlines_Next_idle);
  } else {
    CHECK(next.kind == deadlines_Next_pending && next.pending.counter == 334);
  }
}

static void keep_setting(void) {
  for (int i = 0; i < 1000000; i++) {
    WITH_LOCK(wrlock, set_ahead(&host, &guests[0], 0, 96));
    WITH_LOCK(rdlock, check_race());
  }
  WITH_LOCK(wrlock, is_race_over = true);
}

static void keep_pausing(void) {
  for (bool is_over = false; !is_over;) {
    WITH_LOCK(wrlock, pause_guest(&host, &guests[0]));
    WITH_LOCK(rdlock, check_race());
    WITH_LOCK(wrlock, resume_guest(&host, &guests[0], 0));
    WITH_LOCK(rdlock, check_race(); is_over = is_race_over);
  }
}

static void race(int cpu) {
  if (cpu == 0) {
    keep_setting();
  } else {
    keep_pausing();
  }
}

// The counter shows 4, so the timer is set for 100.
static void test_setting_a_timer_while_another_cpu_pauses(void) {
  host = new_host(1000, 0);
  timers = NEW_TIMERS(1);
  guests[0] = new_guest(&host, 0, 300, timers);
  run_for(&host, guests, 1, 15);
  run_on_cpus(2, race);
}

int main(void) {
  test_interrupts(fire_all_and_set_again, random_size);
  test_interrupts(set_counter_and_pause_or_resume, random_hz_near_the_hosts);
  test_setting_a_timer_while_another_cpu_pauses();
  return 0;
}
