// Compares the library's machine code with the rig's model, on random input.
#include "rig.h"

static void test_random_deadlines(void) {
  for (int run = 0; run < 1000; run++) {
    Host host = new_host(random_size(), random_below(UINT64_MAX));
    for (int step = 0; step < 500; step++) {
      run_for(&host, NULL, 0, random_size());
      Guest guest = new_guest(&host, random_below(UINT64_MAX), random_size(), NO_TIMERS);
      check_deadline(&host, guest, random_size());
      check_deadline(&host, guest, -(__int128)random_size());
    }
  }
}

// Gives a number from 1 to 2^63 - 1, which is often at one of those limits.
static uint64_t edgy_size(void) {
  return random_below(3) ? random_size() : random_below(2) ? 1 + random_below(2) : HALF_RANGE - 1 - random_below(2);
}

static Host random_host(void) { return new_host(edgy_size(), random_below(UINT64_MAX)); }

// Gives any distance that a deadline can be ahead, from 1 - 2^63 to 2^63.
static __int128 random_ahead(void) {
  switch (random_below(4)) {
    case 0: return (__int128)HALF_RANGE - random_below(UINT64_MAX);
    case 1: return -(__int128)edgy_size();
    default: return edgy_size() + random_below(3) - 1;
  }
}

// Gives a value at any distance from the counter or from a timer's deadline, and often 0 or 2^63.
static uint64_t random_value(const Guest *guest, size_t index) {
  uint64_t from = guest->ticks + (random_below(2) ? 0 : guest->timers.model[index].left);
  uint64_t distance = edgy_size() + random_below(3) - 1;
  return random_below(2) ? from + distance : from - distance;
}

enum Step { RUN, SET_TIMER, ARM_OR_DISARM, SET_COUNTER, PAUSE_OR_RESUME, MOVE, STEPS };

static void take_random_step(Host *host, Guest *guest) {
  size_t index = random_below(guest->timers.count);
  switch (random_below(STEPS)) {
    case RUN: run_for(host, guest, 1, edgy_size()); break;
    case SET_TIMER: set_ahead(host, guest, index, random_ahead()); break;
    case ARM_OR_DISARM: set_armed(guest->timers, index, !guest->timers.model[index].is_armed); break;
    case SET_COUNTER: set_counter(host, guest, random_value(guest, index)); break;
    case PAUSE_OR_RESUME:
      if (guest->is_paused) {
        resume_guest(host, guest, random_below(2) * edgy_size());
      } else {
        pause_guest(host, guest);
      }
      break;
    case MOVE:
      if (!guest->is_paused) break;
      save_and_restore(guest);
      if (random_below(2)) *host = random_host();
      break;
  }
}

static void test_random_steps(void) {
  for (int run = 0; run < 20000; run++) {
    Host host = random_host();
    Guest guest = new_guest(&host, random_below(UINT64_MAX), edgy_size(), NEW_TIMERS(3));
    for (size_t i = 0; i < guest.timers.count; i++) set_ahead(&host, &guest, i, random_ahead());

    // A few runs are long, so that the clock wraps often and timers get very overdue.
    for (int steps = run % 20 ? 100 : 1000; steps > 0; steps--) {
      take_random_step(&host, &guest);
      check_guest(&host, &guest);
    }
  }
}

int main(void) {
  test_random_deadlines();
  test_random_steps();
  return 0;
}
