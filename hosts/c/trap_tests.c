// Tests the misuses that README.md says will trap. Each runs in a process of its own.
#include <sys/resource.h>
#include <sys/wait.h>
#include <unistd.h>
#include "deadlines.h"
#include "testing.h"

static deadlines_HostClock host_clock;

// This lets a timer lie at the guest's own address.
static union {
  deadlines_Guest guest;
  deadlines_Timer timer;
} overlapping;

static void trap(void) { __builtin_trap(); }

static void update_with_no_reader(void) { (void)deadlines_HostClock_update(&host_clock, NULL, NULL); }

static void ask_with_too_many_timers(void) {
  deadlines_Timer timer = {0};
  (void)deadlines_HostClock_next_timer(&host_clock, (deadlines_TimerSlice){&timer, (size_t)1 << 48});
}

static void set_a_timer_on_top_of_its_guest(void) {
  deadlines_HostClock_set_timer(&host_clock, &overlapping.guest, &overlapping.timer, 100);
}

// Returns the signal that ends a process that makes this call, and fails if none does.
static int signal_from(void (*call)(void)) {
  pid_t child = fork();
  CHECK(child >= 0);
  if (child == 0) {
    setrlimit(RLIMIT_CORE, &(struct rlimit){0});
    call();
    _exit(0);
  }

  int status;
  CHECK(waitpid(child, &status, 0) == child && WIFSIGNALED(status));
  return WTERMSIG(status);
}

int main(void) {
  host_clock = deadlines_HostClock_new(1000, 0).ok;
  overlapping.guest = deadlines_Guest_new(0, 300).ok;

  // A trap's signal depends on the processor, but isn't that of a stray read or jump.
  int trap_signal = signal_from(trap);
  CHECK(signal_from(update_with_no_reader) == trap_signal);
  CHECK(signal_from(ask_with_too_many_timers) == trap_signal);
  CHECK(signal_from(set_a_timer_on_top_of_its_guest) == trap_signal);
  return 0;
}
