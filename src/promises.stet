// What a host and its guests can rely on across several calls. Each is proved for all arguments, on
// the functions that C calls, and none is built into the library.
//
// There's a section for each rule in NOTES.md. It names the claims on single calls that keep the
// rule, and then has the promises that do.

part of deadlines

// ---- Rule 1: a timer fires on time ----
// `convert` claims the first host tick that reaches a deadline, and `set_timer` that it stores just
// that. The last claims of `pause`, `resume` and `set_guest_counter` carry each timer through them.

// A call that a host makes on a guest with one timer. Any other may come between two of them.
pub type Call =
  | update(u64)
  // This stands for as many good readings as it takes to bring the clock to a later time.
  | run_until(Elapsed)
  | set_timer(u64)
  | pause
  | resume(u64)
  | set_counter(u64)

// A timer is set, and the host then makes any calls in any order, some of which may be refused. The
// timer is left out just while its guest is paused, and is otherwise due if and only if the counter
// has reached its deadline. So it's never lost or early.
pub fn fires_on_time_after_any_calls(
  edit clock: HostClock,
  edit guest: Guest,
  first_deadline: u64,
  calls: [Call],
) -> ProofOnly<Bool> {
  require clock.hz > 0, guest.hz > 0

  claim succeeds and result

  var deadline = first_deadline
  var timers = [zeroed_timer]
  clock.set_timer(guest, edit timers[0], deadline)
  spec var left: Int = counter.nearest(deadline -% clock.guest_counter(guest))

  for call in calls {
    invariant clock.is_true_to(guest, timers[0], deadline, left)

    was = clock
    match call {
      :update(reading) => {
        clock.update(() => reading) catch _ { continue }
        proof stays_in_step(was, clock, guest, timers[0].deadline)
        spec left -= clock.counted_since(guest, was.elapsed)
      }
      :run_until(time) => {
        clock.elapsed = max(clock.elapsed, time)
        proof stays_in_step(was, clock, guest, timers[0].deadline)
        spec left -= clock.counted_since(guest, was.elapsed)
      }
      :set_timer(value) => {
        deadline = value
        clock.set_timer(guest, edit timers[0], deadline)
        spec left = counter.nearest(deadline -% clock.guest_counter(guest))
        prove clock.is_true_to(guest, timers[0], deadline, left)
      }
      :pause => {
        clock.pause(edit guest, edit timers) catch _ { continue }
      }
      :resume(catch_up) => {
        clock.resume(edit guest, edit timers, catch_up) catch _ { continue }
        spec left -= clock.counted_since(guest, clock.elapsed - catch_up)
      }
      :set_counter(value) => {
        clock.set_guest_counter(edit guest, edit timers, value)
        spec left = if left > 0 { counter.nearest(deadline -% value) } else { left }
        prove clock.is_true_to(guest, timers[0], deadline, left)
      }
    }
  }

  proof due_with_no_ticks_left(clock, guest, timers, 0)
  next = clock.next_timer(timers)
  proof_only(
    (next == :idle) == guest.is_paused()
      and (next == :due(0)) == (not guest.is_paused() and left <= 0),
  )
}

// That promise has one timer, and this has any number, for a guest that just runs on. A timer never
// fires before the guest's counter has reached its deadline, whenever the host asks and whatever
// the other timers are. If the counter has reached it, then some timer is due.
pub fn fires_once_reached(
  clock: HostClock,
  guest: Guest,
  deadline: u64,
  later: HostClock,
  edit timers: [Timer],
  index: Size,
) {
  require clock.hz > 0, guest.hz > 0, not guest.is_paused()
  require later.hz == clock.hz, index < timers.size

  spec has_reached = guest.ticks_at(later.elapsed, later.hz) >= clock.asked_for(guest, deadline)

  claim if later.next_timer(timers) == :due(index) { has_reached }
  claim if has_reached { later.next_timer(timers) is :due(_) }

  clock.set_timer(guest, edit timers[index], deadline)
  proof due_once_reached(clock, guest, deadline, later.elapsed)
}

// The same holds after any other calls, and for a restored timer, which was never set on this host.
// Any timer that's in step is due just when its guest is running and has no ticks left to count.
pub proof fn due_with_no_ticks_left(clock: HostClock, guest: Guest, timers: [Timer], index: Size) {
  require index < timers.size,
    timers[index].is_armed,
    clock.is_in_step(guest, timers[index].deadline)

  spec deadline = timers[index].deadline
  spec has_reached = not guest.is_paused() and clock.ticks_left(guest, deadline) <= 0

  claim clock.is_due(timers[index]) == has_reached
  claim if clock.next_timer(timers) == :due(index) { has_reached }
  claim if has_reached { clock.next_timer(timers) is :due(_) }

  if not guest.is_paused() { measured_from(guest, clock.hz, clock.elapsed, deadline) }
}

// A timer that's in step with its guest stays so as time goes by, and comes nearer by just what the
// guest has counted. With the claims of `convert`, `pause`, `resume` and `set_guest_counter`, this
// covers any run of those calls.
pub proof fn stays_in_step(clock: HostClock, later: HostClock, guest: Guest, deadline: HostTime) {
  require clock.is_in_step(guest, deadline), later.hz == clock.hz, later.elapsed >= clock.elapsed

  spec counted = later.counted_since(guest, clock.elapsed)

  claim later.is_in_step(guest, deadline)
  claim later.ticks_left(guest, deadline) == clock.ticks_left(guest, deadline) - counted

  guest_time_only_rises(guest, clock.hz, clock.elapsed, later.elapsed)
}

// A guest that reads its own counter never finds that its timer was early or late. On the tick that
// a deadline converts to, the counter isn't before it, and one tick sooner it is.
pub proof fn guest_sees_it_on_time(
  clock: HostClock,
  guest: Guest,
  deadline: u64,
  sooner: HostClock,
  then: HostClock,
) {
  require clock.runs(guest), sooner.hz == clock.hz, then.hz == clock.hz
  require then.elapsed == clock.convert(guest, deadline).host_ticks(),
    sooner.elapsed == then.elapsed - 1

  claim not counter.is_before(then.guest_counter(guest), deadline)
  claim counter.is_before(sooner.guest_counter(guest), deadline)

  one_tick_is_under_half_the_range(guest, clock.hz, then.elapsed)
}

// None of a paused guest's timers is the next timer, whether it was paused or set since.
pub fn paused_is_never_next(
  clock: HostClock,
  edit guest: Guest,
  edit timers: [Timer],
  index: Size,
  deadline: u64,
  later: HostClock,
) -> Bool {
  require clock.hz > 0, guest.hz > 0, not guest.is_paused()

  claim succeeds and result

  clock.pause(edit guest, edit timers)
  if index < timers.size { later.set_timer(guest, edit timers[index], deadline) }
  later.next_timer(timers) == :idle
}

// A guest sets a timer, runs on for up to 2^63 seconds, and may be paused. It disarms the timer,
// sets its counter, and arms the timer again. Whether or not the deadline had been reached, the
// timer is then true to it, just as if it had been set afterwards.
pub fn disarmed_keeps_its_deadline(
  first: HostClock,
  clock: HostClock,
  edit guest: Guest,
  deadline: u64,
  is_pausing: Bool,
  value: u64,
) -> ProofOnly<Bool> {
  require first.hz > 0, guest.hz > 0, not guest.is_paused()
  require clock.hz == first.hz, 0 <= clock.elapsed - first.elapsed <= (1 << 63) * i128(clock.hz)

  claim succeeds and result

  var timers = [zeroed_timer]
  first.set_timer(guest, edit timers[0], deadline)
  proof in_step_with_what_was_asked(first, clock, guest, deadline)
  proof guest_time_only_rises(guest, clock.hz, clock.elapsed, first.elapsed + (1 << 63) * clock.hz)
  proof counts_whole_seconds(guest, clock.hz, first.elapsed, 1 << 63)
  spec was_left = clock.ticks_left(guest, timers[0].deadline)
  prove was_left >= -(1 << 64) * guest.hz

  if is_pausing { clock.pause(edit guest, edit timers) }
  prove clock.is_in_step(guest, timers[0].deadline)
  prove shown(clock.guest_counter(guest) + was_left) == deadline
  spec jump = value -% clock.guest_counter(guest)
  timers[0].is_armed = false
  clock.set_guest_counter(edit guest, edit timers, value)
  spec left = clock.ticks_left(guest, timers[0].deadline)
  prove is_left_after(false, was_left, jump, guest.hz, left)
  prove shown(value + left) == deadline
  timers[0].is_armed = true
  proof_only(clock.is_true_to(guest, timers[0], deadline, counter.nearest(deadline -% value)))
}

// The whole of a move, in a guest's terms. It sets a timer `ahead` of its counter, runs on, and is
// paused, saved, restored and resumed elsewhere. At any later reading, the timer is due if and only
// if the ticks that it has counted on the two hosts add up to `ahead`.
pub fn fires_on_time_after_a_move(
  first: HostClock,
  from: HostClock,
  to: HostClock,
  later: HostClock,
  edit guest: Guest,
  ahead: i128,
  catch_up: u64,
) -> ProofOnly<Bool> {
  require first.hz > 0, guest.hz > 0, not guest.is_paused()
  require from.hz == first.hz, from.elapsed >= first.elapsed
  require to.hz > 0, later.hz == to.hz, later.elapsed >= to.elapsed
  require -(1 << 63) < ahead <= 1 << 63, catch_up < 1 << 63

  claim succeeds and result

  spec counted_before =
    guest.ticks_at(from.elapsed, from.hz) - guest.ticks_at(first.elapsed, from.hz)
  deadline = first.guest_counter(guest) +% u64.wrap(ahead)
  var timers = [zeroed_timer]
  first.set_timer(guest, edit timers[0], deadline)
  prove first.ticks_left(guest, timers[0].deadline) == ahead
  proof stays_in_step(first, from, guest, timers[0].deadline)

  from.pause(edit guest, edit timers)
  proof saving_loses_nothing(from, guest, timers[0])
  guest = restore_guest(save_guest(guest))
  timers[0] = restore_timer(save_timer(timers[0]))
  to.resume(edit guest, edit timers, catch_up)

  proof stays_in_step(to, later, guest, timers[0].deadline)
  proof due_with_no_ticks_left(later, guest, timers, 0)
  proof guest_time_only_rises(guest, to.hz, to.elapsed - catch_up, later.elapsed)

  spec counted_after =
    guest.ticks_at(later.elapsed, to.hz) - guest.ticks_at(to.elapsed - catch_up, to.hz)
  proof_only((later.next_timer(timers) == :due(0)) == (counted_before + counted_after >= ahead))
}

// Saving and restoring gives back the same guest and the same timer.
pub proof fn saving_loses_nothing(clock: HostClock, guest: Guest, timer: Timer) {
  require guest.is_paused(), guest.hz > 0
  require clock.is_in_step(guest, timer.deadline) or timer.deadline == paused_end_of_time

  claim restore_guest(save_guest(guest)) == guest
  claim restore_timer(save_timer(timer)) == timer
}

// Saving never drops a deadline. Whatever timer it accepts comes back the same, unless that was all
// zeros, and so had none.
pub proof fn saving_drops_no_deadline(timer: Timer) {
  claim if save_timer(timer) returns saved and restore_timer(saved) returns restored {
    restored == timer or timer == zeroed_timer
  }
}

// ---- Rule 2: no timer hides another ----
// `next_timer` claims that it picks the earliest, and that it's due if any is.
// `order_survives_wrapping`, in counter.stet, covers raw counter values.

// A host that lets no guest set a timer while it fires those that are due gets to the end of them.
// It has then fired every one that was due, whatever the others were set for, and no other.
pub fn fires_every_due_timer(clock: HostClock, edit timers: [Timer]) {
  claim terminates
  claim every index, was in old timers {
    timers[index] == Timer { ..was, is_armed: was.is_armed and not clock.is_due(was) }
  }

  while clock.next_timer(timers) is :due(next) {
    decreases timers.count(timer => timer.is_armed)

    timers[next].is_armed = false
  }
}

// A guest's deadlines keep their order on the host, even across a wrap of either counter. Here each
// is up to half the range ahead of the guest's counter, or less than that behind it.
pub proof fn deadlines_keep_their_order(
  clock: HostClock,
  guest: Guest,
  first: u64,
  second: u64,
  to_first: Int,
  to_second: Int,
) {
  require clock.runs(guest), -(1 << 63) < to_first <= to_second <= 1 << 63
  require first == shown(clock.guest_counter(guest) + to_first)
  require second == shown(clock.guest_counter(guest) + to_second)

  claim clock.convert(guest, first).host_ticks() <= clock.convert(guest, second).host_ticks()

  due_once_reached(clock, guest, first, clock.convert(guest, second).host_ticks())
}

// They also keep their order if they were set at different readings, whichever was set first.
pub proof fn order_survives_other_readings(
  clock: HostClock,
  other: HostClock,
  guest: Guest,
  first: u64,
  second: u64,
) {
  require clock.runs(guest), other.hz == clock.hz
  require clock.asked_for(guest, first) <= other.asked_for(guest, second)

  claim clock.convert(guest, first).host_ticks() <= other.convert(guest, second).host_ticks()

  due_once_reached(clock, guest, first, other.convert(guest, second).host_ticks())
}

// ---- Rule 3: time never runs backwards ----
// `update` claims that, and just which readings it rejects. No other call changes a clock.

// If the counter has really gone back by up to half the range, the host is told, and time stands
// still.
pub fn notices_a_step_back(edit clock: HostClock, step: u64) -> Bool {
  require clock.hz > 0, 0 < step <= 1 << 63

  claim result

  was = clock.now()
  clock.update(() => was.counter -% step) catch reason {
    return reason is :went_backwards and clock.now() == was
  }

  false
}

// If the host's time has really moved on by less than half the range, the clock keeps up with it
// exactly, even across a wrap.
pub fn keeps_up(edit clock: HostClock, step: u64) -> Bool {
  require clock.hz > 0, step < 1 << 63, clock.elapsed + step < 1 << 126

  claim succeeds and result

  real_time = clock.elapsed + step
  clock.update(() => u64.wrap(real_time))
  clock.now().host_ticks() == real_time
}

// The host's function is called exactly once, whether or not its reading is accepted.
pub fn reads_the_counter_once(edit clock: HostClock, reading: u64) -> Bool {
  claim result

  var reads = 0
  clock.update(() => {
    reads += 1
    reading
  }) catch _ {}

  reads == 1
}

// ---- Rule 4: a guest's counter is exact ----
// `guest_counter` claims the formula. `pause`, `resume` and `set_guest_counter` each claim where
// they leave the counter, to a part of a tick.

// Pauses a guest that has no timers, and resumes it on another clock, or on the same one later.
fn moved(take guest: Guest, from: HostClock, to: HostClock, catch_up: u64) -> Guest fails Refusal {
  var timers: [Timer; 0] = []
  from.pause(edit guest, edit timers)
  to.resume(edit guest, edit timers, catch_up)
  guest
}

// At one host frequency, a guest that was paused is exactly where it would be if it had only run on
// for the catch-up and the time since it resumed. So that can be done any number of times.
pub proof fn pausing_gains_and_loses_nothing(
  guest: Guest,
  from: HostClock,
  to: HostClock,
  catch_up: u64,
  later: HostClock,
) {
  require from.runs(guest), to.hz == from.hz, later.hz == from.hz, catch_up < 1 << 63

  spec time_run = from.elapsed + catch_up + later.elapsed - to.elapsed

  claim later.guest_counter(moved(guest, from, to, catch_up))
    == shown(guest.ticks_at(time_run, from.hz))
  claim moved(guest, from, to, catch_up).phase_at(later.elapsed, from.hz)
    == guest.phase_at(time_run, from.hz)

  resumed = moved(guest, from, to, catch_up)
  prove resumed.phase_at(to.elapsed - catch_up, to.hz) == guest.phase_at(from.elapsed, from.hz)
  runs_on(guest, from.hz, from.elapsed, time_run)
  runs_on(resumed, to.hz, to.elapsed - catch_up, later.elapsed)
}

// A move never gains time, and loses less than 1/(new host frequency) of a guest tick, so the
// counter itself doesn't change.
pub proof fn a_move_only_rounds_down(guest: Guest, from: HostClock, to: HostClock) {
  require from.runs(guest), to.hz > 0

  spec phase = moved(guest, from, to, 0).phase_at(to.elapsed, to.hz)

  claim to.guest_counter(moved(guest, from, to, 0)) == from.guest_counter(guest)
  claim phase * from.hz <= guest.phase_at(from.elapsed, from.hz) * to.hz < (phase + 1) * from.hz
}

// A host takes its catch-up from two wall clocks, which may disagree. If the guest is resumed, it
// has counted just the time between their readings. It's left as it was if that's negative, and
// only then.
pub fn catches_up_by_the_time_between(
  clock: HostClock,
  edit guest: Guest,
  edit timers: [Timer],
  between: i128,
) -> ProofOnly<Bool> {
  require clock.hz > 0, guest.hz > 0, guest.is_paused(), -(1 << 63) <= between < 1 << 63

  claim result

  was = guest
  clock.resume(edit guest, edit timers, u64.wrap(between)) catch _ {
    return proof_only(between < 0 and guest == was and timers == old timers)
  }

  proof_only(
    between >= 0 and shown(guest.ticks_at(clock.elapsed - between, clock.hz)) == was.offset
  )
}

// A counter that's set counts on from that value, and steps at the same host ticks as it would
// have. So that can be done any number of times.
pub fn setting_gains_and_loses_nothing(
  clock: HostClock,
  later: HostClock,
  edit guest: Guest,
  edit timers: [Timer],
  value: u64,
) -> ProofOnly<Bool> {
  require clock.hz > 0, guest.hz > 0, not guest.is_paused(), later.hz == clock.hz

  claim succeeds and result

  was = guest
  clock.set_guest_counter(edit guest, edit timers, value)
  proof runs_on(was, clock.hz, clock.elapsed, later.elapsed)
  proof runs_on(guest, clock.hz, clock.elapsed, later.elapsed)

  spec counted = was.ticks_at(later.elapsed, clock.hz) - was.ticks_at(clock.elapsed, clock.hz)
  proof_only(
    later.guest_counter(guest) == shown(value + counted)
      and guest.phase_at(later.elapsed, clock.hz) == was.phase_at(later.elapsed, clock.hz),
  )
}

// ---- Rule 5: saved numbers aren't trusted ----
// `restore_guest` and `restore_timer` claim just which numbers they refuse.

// Whatever numbers are accepted make a paused guest, and a timer that's in step or that never
// fires. So the claims about those cover them.
pub proof fn restored_is_in_step(
  clock: HostClock,
  saved_guest: SavedGuest,
  saved_timer: SavedTimer,
) {
  require clock.hz > 0

  claim if restore_guest(saved_guest) returns guest and restore_timer(saved_timer) returns timer {
    guest.is_paused()
      and guest.hz > 0
      and (clock.is_in_step(guest, timer.deadline) or timer.deadline == paused_end_of_time)
  }
}

// ---- Rule 6: a clock or a guest that's all zeros stays stopped ----
// `update` claims that such a clock rejects every reading, `guest_counter` that the counter stands
// still, and `convert` that it gives the end of time. The last claims of `pause`, `resume` and
// `set_guest_counter` keep a timer there, and so does `saving_loses_nothing`.

// A timer that was set with a zeroed clock or guest never fires, whichever clock is asked. Nor does
// one that was set for a paused guest, until that's resumed.
pub fn zeroed_never_fires(
  clock: HostClock,
  guest: Guest,
  deadline: u64,
  later: HostClock,
  edit timers: [Timer],
  index: Size,
) {
  require clock.hz == 0 or guest.hz == 0 or guest.is_paused()
  require index < timers.size

  claim later.next_timer(timers) != :due(index)

  clock.set_timer(guest, edit timers[index], deadline)
}

// ---- Rule 7: a refused call or a rejected reading changes nothing ----
// `update`, `pause`, `resume` and `set_guest_counter` each have a claim that begins `if fails`.

// ---- Rule 8: nothing overflows or crashes the host ----
// That's `must not panic`, in deadlines.stet.

// ---- Rule 9: the timer path never allocates or frees memory ----
// Each of its calls claims `never allocates` and `never frees`.
