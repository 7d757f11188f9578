// The rig for the library's tests: a host and its guests, each beside a model of it. The model works
// in guest ticks, and takes no answer from the library.
#include "deadlines.h"
#include "testing.h"

#define GHZ UINT64_C(1000000000)
#define HALF_RANGE (UINT64_C(1) << 63)
#define RANGE ((__int128)1 << 64)

// Gives a number from 1 to 2^63 - 1, with any count of bits.
static inline uint64_t random_size(void) { return 1 + random_below((HALF_RANGE - 1) >> random_below(63)); }

// ---- The host ----

// A host whose time the test sets. Its counter shows the low 64 bits of `ticks`.
typedef struct {
  uint64_t hz;
  __int128 ticks;
  long reads;
  deadlines_HostClock clock;
} Host;

static inline uint64_t read_counter(void *context) {
  Host *host = context;
  host->reads++;
  return (uint64_t)host->ticks;
}

static inline Host new_host(uint64_t hz, uint64_t counter) {
  deadlines_HostClockOrBadFrequency made = deadlines_HostClock_new(hz, counter);
  CHECK(made.kind == deadlines_HostClockOrBadFrequency_ok);
  return (Host){.hz = hz, .ticks = counter, .clock = made.ok};
}

static inline __int128 ticks_of(deadlines_HostTime time) { return time.wraps * RANGE + time.counter; }

static inline deadlines_Next next_timer(const Host *host, const deadlines_Timer *timers, size_t count) {
  return deadlines_HostClock_next_timer(&host->clock, (deadlines_TimerSlice){timers, count});
}

// ---- Timers ----

typedef struct {
  bool is_armed;
  __int128 left;  // The ticks that its guest has to count, which is 0 or less once it has.
} TimerModel;

// Some timers that lie side by side, and a model of each.
typedef struct {
  deadlines_Timer *real;
  TimerModel *model;
  size_t count;
} Timers;

// These last until the end of the block. Set each one before checking it.
#define NEW_TIMERS(count) ((Timers){(deadlines_Timer[count]){{0}}, (TimerModel[count]){{0}}, count})
#define NO_TIMERS ((Timers){NULL, NULL, 0})

static inline Timers one_of(Timers timers, size_t index) { return (Timers){&timers.real[index], &timers.model[index], 1}; }

static inline deadlines_MutableTimerSlice slice_of(Timers timers) {
  return (deadlines_MutableTimerSlice){timers.real, timers.count};
}

static inline void set_armed(Timers timers, size_t index, bool is_armed) {
  timers.real[index].is_armed = timers.model[index].is_armed = is_armed;
}

// ---- A guest and its model ----

// A guest's time without wrapping. A fast guest on a slow host needs all 128 bits.
typedef unsigned __int128 GuestTicks;

typedef struct {
  deadlines_Guest handle;
  Timers timers;
  uint64_t hz;
  bool is_paused;
  GuestTicks ticks;
  uint64_t phase, host_hz;  // It's `phase / host_hz` of the way into its next tick.
} Guest;

// The ticks that a running guest counts in this many of the host's. Taking whole seconds first keeps
// the product in range.
static inline GuestTicks counted_in(const Guest *guest, GuestTicks host_ticks) {
  GuestTicks seconds = host_ticks / guest->host_hz, rest = host_ticks % guest->host_hz;
  return seconds * guest->hz + (rest * guest->hz + guest->phase) / guest->host_hz;
}

// The host ticks until the first at which a running guest has counted `left` more.
static inline __int128 wait_for(const Guest *guest, __int128 left) {
  __int128 distance = left * guest->host_hz - guest->phase;
  return distance / guest->hz + (distance % guest->hz > 0);
}

// Brings a deadline nearer. One that's more than 2^64 seconds overdue is taken to be just that old.
static inline void count_down(const Guest *guest, TimerModel *timer, __int128 ticks) {
  __int128 oldest = -RANGE * guest->hz;
  timer->left = timer->left < oldest + ticks ? oldest : timer->left - ticks;
}

static inline void run_model(Guest *guest, GuestTicks host_ticks) {
  if (guest->is_paused) return;
  GuestTicks counted = counted_in(guest, host_ticks);
  guest->ticks += counted;
  guest->phase = (host_ticks % guest->host_hz * guest->hz + guest->phase) % guest->host_hz;
  for (size_t i = 0; i < guest->timers.count; i++) count_down(guest, &guest->timers.model[i], counted);
}

static inline bool is_due(const Guest *guest, size_t index) {
  return !guest->is_paused && guest->timers.model[index].is_armed && guest->timers.model[index].left <= 0;
}

// ---- Calls, each made on the library and on the model ----

static inline Guest new_guest(const Host *host, uint64_t offset, uint64_t hz, Timers timers) {
  deadlines_GuestOrBadFrequency made = deadlines_Guest_new(offset, hz);
  CHECK(made.kind == deadlines_GuestOrBadFrequency_ok);
  Guest guest = {.handle = made.ok, .hz = hz, .ticks = offset, .host_hz = host->hz};
  run_model(&guest, host->ticks);
  guest.timers = timers;
  return guest;
}

// Lets time go by for a host and all of its guests.
static inline void run_for(Host *host, Guest *guests, size_t guest_count, uint64_t host_ticks) {
  host->ticks += host_ticks;
  deadlines_NothingOrBadReading update = deadlines_HostClock_update(&host->clock, read_counter, host);
  CHECK(update.kind == deadlines_NothingOrBadReading_ok);
  CHECK(ticks_of(deadlines_HostClock_now(&host->clock)) == host->ticks);
  for (size_t i = 0; i < guest_count; i++) run_model(&guests[i], host_ticks);
}

// Sets a timer this far ahead of the guest's counter, and checks that `convert` agrees.
static inline void set_ahead(const Host *host, Guest *guest, size_t index, __int128 ahead) {
  uint64_t deadline = guest->ticks + ahead;
  deadlines_Timer *timer = &guest->timers.real[index];
  deadlines_HostClock_set_timer(&host->clock, &guest->handle, timer, deadline);
  guest->timers.model[index] = (TimerModel){.is_armed = true, .left = ahead};

  deadlines_HostTime converted = deadlines_HostClock_convert(&host->clock, &guest->handle, deadline);
  CHECK(ticks_of(converted) == ticks_of(timer->deadline) && converted.lead == timer->deadline.lead);
}

static inline void pause_guest(const Host *host, Guest *guest) {
  deadlines_NothingOrRefusal paused = deadlines_HostClock_pause(&host->clock, &guest->handle, slice_of(guest->timers));
  CHECK(paused.kind == deadlines_NothingOrRefusal_ok);
  guest->is_paused = true;
}

static inline void resume_guest(const Host *host, Guest *guest, uint64_t catch_up) {
  deadlines_NothingOrRefusal resumed =
      deadlines_HostClock_resume(&host->clock, &guest->handle, slice_of(guest->timers), catch_up);
  CHECK(resumed.kind == deadlines_NothingOrRefusal_ok);
  guest->is_paused = false;
  guest->phase = (GuestTicks)guest->phase * host->hz / guest->host_hz;
  guest->host_hz = host->hz;
  run_model(guest, catch_up);
}

static inline void save_and_restore(Guest *guest) {
  deadlines_SavedGuestOrRefusal saved = deadlines_save_guest(&guest->handle);
  CHECK(saved.kind == deadlines_SavedGuestOrRefusal_ok);
  CHECK(saved.ok.counter == (uint64_t)guest->ticks && saved.ok.hz == guest->hz);
  CHECK(saved.ok.phase == guest->phase && saved.ok.host_hz == guest->host_hz);
  deadlines_GuestOrBadSave restored = deadlines_restore_guest(&saved.ok);
  CHECK(restored.kind == deadlines_GuestOrBadSave_ok);
  guest->handle = restored.ok;

  for (size_t i = 0; i < guest->timers.count; i++) {
    deadlines_SavedTimerOrRefusal saved_timer = deadlines_save_timer(&guest->timers.real[i]);
    CHECK(saved_timer.kind == deadlines_SavedTimerOrRefusal_ok);
    deadlines_TimerOrBadSave restored_timer = deadlines_restore_timer(&saved_timer.ok);
    CHECK(restored_timer.kind == deadlines_TimerOrBadSave_ok);
    guest->timers.real[i] = restored_timer.ok;
  }
}

// An armed timer's deadline that had been reached never gets later. Any other is the nearest time
// when the counter shows it.
static inline void set_counter(const Host *host, Guest *guest, uint64_t value) {
  deadlines_NothingOrRefusal set =
      deadlines_HostClock_set_guest_counter(&host->clock, &guest->handle, slice_of(guest->timers), value);
  CHECK(set.kind == deadlines_NothingOrRefusal_ok);

  // Negating these differences is what makes half the range count as ahead.
  __int128 jump = -(__int128)(int64_t)(guest->ticks - value);
  for (size_t i = 0; i < guest->timers.count; i++) {
    TimerModel *timer = &guest->timers.model[i];
    if (timer->is_armed && timer->left <= 0) {
      count_down(guest, timer, jump > 0 ? jump : 0);
    } else {
      uint64_t deadline = guest->ticks + timer->left;
      timer->left = -(__int128)(int64_t)(value - deadline);
    }
  }
  guest->ticks += jump;
}

// ---- Checks of the library against the model ----

// Checks a timer's deadline, and what the host would be told to do if it had no other.
static inline void check_timer(const Host *host, const Guest *guest, size_t index) {
  deadlines_Timer timer = guest->timers.real[index];
  TimerModel model = guest->timers.model[index];
  CHECK(timer.is_armed == model.is_armed);
  if (!timer.is_armed) CHECK(next_timer(host, &timer, 1).kind == deadlines_Next_idle);

  // A disarmed timer has to be ready for the host to arm it again.
  timer.is_armed = true;
  deadlines_Next next = next_timer(host, &timer, 1);
  if (guest->is_paused) {
    CHECK(next.kind == deadlines_Next_idle);
  } else if (model.left <= 0) {
    CHECK(next.kind == deadlines_Next_due && next.due == 0);
  } else if (wait_for(guest, model.left) < HALF_RANGE) {
    CHECK(next.kind == deadlines_Next_pending && next.pending.counter == timer.deadline.counter);
  } else {
    CHECK(next.kind == deadlines_Next_distant && next.distant == 0);
  }

  // It's set for the first host tick that reaches it. For an older one, `wait_for` could overflow.
  if (!guest->is_paused && model.left >= -(__int128)HALF_RANGE) {
    CHECK(ticks_of(timer.deadline) == host->ticks + wait_for(guest, model.left));
  }
}

static inline void check_guest(const Host *host, const Guest *guest) {
  CHECK(deadlines_HostClock_guest_counter(&host->clock, &guest->handle) == (uint64_t)guest->ticks);
  for (size_t i = 0; i < guest->timers.count; i++) check_timer(host, guest, i);
}

// Checks a deadline that's `ahead` of a guest's counter, and leaves the guest's own timers alone.
static inline void check_deadline(const Host *host, Guest guest, __int128 ahead) {
  guest.timers = NEW_TIMERS(1);
  set_ahead(host, &guest, 0, ahead);
  check_guest(host, &guest);
}
