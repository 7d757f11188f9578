// Keeps the timer deadlines of a hypervisor's guests, for a host that's written in C.

// A panic in an interrupt handler would take down the host and all of its guests.
must not panic

part src/pausing, src/saving, src/setting, src/promises

import ./src/counter { HostTime, end_of_time, half_range, paused_end_of_time, range, shown }
import ./src/scaling {
  BadFrequency, Elapsed, Hertz, HertzOrZero, divides_as, left_over, whole_ticks,
}
import ./src/earliest { Timer, find_earliest, is_earliest }

// Why a reading of the host's counter was rejected.
pub type BadReading =
  // It isn't in the 2^63 values from the last accepted reading on.
  | went_backwards
  // The counter has wrapped 2^62 times, which takes 290 billion years at the highest frequency.
  | too_many_wraps
  // The clock is all zeros, and wasn't made by `HostClock.new`.
  | zeroed_clock

// The host's time as of its last accepted reading. It owns no memory, so it can be stored anywhere.
// One that's all zeros is stopped: it rejects every reading, and no deadline that it converts is
// ever due.
pub type HostClock { hz: HertzOrZero, elapsed: Elapsed }

// Makes a clock for a host counter that runs at `hz` and now shows `reading`.
export fn HostClock.new(hz: u64, reading: u64) -> HostClock fails BadFrequency {
  claim succeeds == (1 <= hz < 1 << 63)
  claim if succeeds { result.hz == hz and result.elapsed == reading }

  HostClock { hz: scaling.check_frequency(hz), elapsed: reading }
}

// Reads the host's counter once, and moves the clock on to that reading. A rejected reading changes
// nothing. Call this at the start of each interrupt or trap, and at least every 2^63 - 1 host
// ticks.
export fn HostClock.update(edit self, read_counter: fn() -> u64) fails BadReading {
  // Time never runs backwards.
  claim @elapsed >= old @elapsed and @hz == old @hz

  // A rejected reading changes nothing.
  claim if fails { identical(self, old self) }

  // The counter is read once, and that reading is accepted unless it's behind the last one.
  claim take_reading.calls.size == 1
  claim every take_reading(_) returned reading {
    ahead = shown(reading - old @elapsed)
    if @hz == 0 {
      fails :zeroed_clock
    } else if ahead >= 1 << 63 {
      fails :went_backwards
    } else if old @elapsed + ahead >= 1 << 126 {
      fails :too_many_wraps
    } else {
      succeeds and @elapsed == old @elapsed + ahead and @now().counter == reading
    }
  }

  @accept(take_reading(read_counter))
}

// A claim can't name the calls of a parameter, so `update` makes its call through this.
fn take_reading(read_counter: fn() -> u64) -> u64 { read_counter() }

// This is apart from `update` because a claim about memory can't cover the host's function.
fn HostClock.accept(edit self, reading: u64) fails BadReading {
  claim never allocates
  claim never frees

  if @hz == 0 { fail :zeroed_clock }
  step = reading -% @now().counter
  if step >= half_range { fail :went_backwards }
  @elapsed = Elapsed.of(@elapsed + step) else fail :too_many_wraps
}

// Returns the time of the last accepted reading.
export fn HostClock.now(self) -> HostTime {
  claim result.ticks() == @elapsed

  HostTime.from_ticks(@elapsed)
}

// A guest's view of time. It owns no memory, so it can be stored anywhere. One that's all
// zeros is stopped: its counter stays at 0, and none of its deadlines is ever due.
pub type Guest {
  // What its counter would have shown at the host's time zero, if it had been running all along.
  // While it's paused, this is what its counter shows.
  offset: u64,
  hz: HertzOrZero,
  // How far it was into its next tick then, which is `phase / host hz` of the way.
  phase: u64 = 0,
  // The frequency of the host that paused it, or 0 if it isn't paused.
  paused_on_hz: HertzOrZero = 0,
} where paused_on_hz == 0 or phase < paused_on_hz

fn Guest.is_paused(self) -> Bool { @paused_on_hz > 0 }

// Makes a guest whose counter runs at `hz`, and showed `offset` at the host's time zero.
export fn Guest.new(offset: u64, hz: u64) -> Guest fails BadFrequency {
  claim succeeds == (1 <= hz < 1 << 63)
  claim if succeeds { result == Guest { offset, hz, phase: 0, paused_on_hz: 0 } }

  Guest { offset, hz: scaling.check_frequency(hz) }
}

// Whether the clock or the guest was just zeroed, and not made by `new`.
spec fn HostClock.is_zeroed(self, guest: Guest) -> Bool { @hz == 0 or guest.hz == 0 }

// Whether the guest's counter runs.
spec fn HostClock.runs(self, guest: Guest) -> Bool {
  not @is_zeroed(guest) and not guest.is_paused()
}

// The guest's time at a given time on the host. Both are in ticks, and neither wraps.
spec fn Guest.ticks_at(self, host_ticks: Int, host_hz: Hertz) -> Int {
  @offset + (host_ticks * @hz + @phase).floor_div(host_hz)
}

// How far the guest is into its next tick at that time, in units of 1/`host_hz` of a tick.
spec fn Guest.phase_at(self, host_ticks: Int, host_hz: Hertz) -> Int {
  (host_ticks * @hz + @phase).floor_mod(host_hz)
}

// Returns what the guest's counter showed at the last accepted reading. That's its offset plus
// `host ticks * guest hz / host hz`, rounded down and wrapped to 64 bits, until it's first paused
// or set. If the clock or the guest is all zeros, it's just the offset. A paused guest's counter
// stands still, whatever the clock.
export fn HostClock.guest_counter(self, guest: Guest) -> u64 {
  claim never allocates
  claim never frees
  claim if @runs(guest) { result == shown(guest.ticks_at(@elapsed, @hz)) }
  claim if not @runs(guest) { result == guest.offset }

  if @hz == 0 or guest.hz == 0 or guest.is_paused() { return guest.offset }
  guest.offset +% scaling.position_after(@elapsed, guest.phase, @hz, guest.hz).count
}

// The guest's time that a deadline stands for. Its counter shows that value once in each wrap, and
// this is the nearest such time. A tie goes to the future, so that the timer can't be early.
spec fn HostClock.asked_for(self, guest: Guest, deadline: u64) -> Int {
  require @runs(guest)

  claim shown(result) == deadline
  claim -half_range < result - guest.ticks_at(@elapsed, @hz) <= half_range

  now = guest.ticks_at(@elapsed, @hz)
  ahead = shown(deadline - now)
  if ahead <= half_range { now + ahead } else { now + ahead - range }
}

// A running guest's time when a converted deadline's lead begins, in units of 1/(host hz) of a
// tick, and before its offset is added.
spec fn Guest.scaled_time_of(self, deadline: HostTime) -> Int {
  deadline.ticks() * @hz - deadline.lead + @phase
}

// How many more ticks the guest has to count to reach the time that a timer's deadline stands for.
spec fn HostClock.ticks_left(self, guest: Guest, deadline: HostTime) -> Int {
  require not @is_zeroed(guest)

  if guest.is_paused() { return deadline.ticks() }
  guest.offset + guest.scaled_time_of(deadline).floor_div(@hz) - guest.ticks_at(@elapsed, @hz)
}

// Whether a timer's deadline stands for an exact time of this guest's, and is paused if the guest
// is. `convert` and `restore_timer` give such a deadline, and every other call keeps it so.
spec fn HostClock.is_set(self, guest: Guest, deadline: HostTime) -> Bool {
  not @is_zeroed(guest)
    and @ticks_left(guest, deadline) <= half_range
    and if guest.is_paused() {
      deadline.is_paused()
    } else {
      deadline.lead < guest.hz and guest.scaled_time_of(deadline).floor_mod(@hz) == 0
    }
}

// Returns the first host time at which the guest's counter reaches `deadline`. A deadline that's up
// to 2^63 ticks ahead of `guest_counter` is in the future. Any other has passed, and gives the time
// when it did. If the clock or the guest is all zeros, this gives the latest time that there is,
// which is never due. No other deadline has that value.
//
// If the guest is paused, the deadline is judged against its standing counter, and the result is
// only for storing in one of its timers.
//
// The result is only good until the guest is next paused or resumed, or its counter is set, since
// those calls can't move a deadline that isn't in a timer yet. `set_timer` leaves no such gap.
export fn HostClock.convert(self, guest: Guest, deadline: u64) -> HostTime {
  claim never allocates
  claim never frees

  // It's never early.
  claim if @runs(guest) {
    guest.ticks_at(result.ticks(), @hz) >= @asked_for(guest, deadline)
  }

  // It's less than one host tick late, since a tick sooner would have been early.
  claim if @runs(guest) {
    guest.ticks_at(result.ticks() - 1, @hz) < @asked_for(guest, deadline)
  }

  // It stands for the nearest time when the counter shows `deadline`, even if the guest is paused.
  claim if not @is_zeroed(guest) {
    @is_set(guest, result)
      and @ticks_left(guest, result) > -half_range
      and shown(@guest_counter(guest) + @ticks_left(guest, result)) == deadline
  }

  claim (result.ticks() == end_of_time.ticks()) == @is_zeroed(guest)
  claim if @is_zeroed(guest) and not guest.is_paused() { result == end_of_time }
  claim result.is_paused() == guest.is_paused()

  if guest.is_paused() {
    if @hz == 0 or guest.hz == 0 { return paused_end_of_time }
    return HostTime.paused(counter.nearest(deadline -% guest.offset))
  }

  if @hz == 0 or guest.hz == 0 { return end_of_time }
  position = scaling.position_after(@elapsed, guest.phase, @hz, guest.hz)
  now = guest.offset +% position.count
  wait = if deadline == now or counter.is_before(deadline, now) {
    scaling.wait_since(now -% deadline, position.phase, @hz, guest.hz)
  } else {
    scaling.wait_until(deadline -% now, position.phase, @hz, guest.hz)
  }

  spec ahead = @asked_for(guest, deadline) - guest.ticks_at(@elapsed, @hz)
  prove ahead
    == if deadline == now or counter.is_before(deadline, now) {
      -(now -% deadline)
    } else {
      deadline -% now
    }

  proof first_tick_to_reach(guest, @hz, @elapsed, ahead, wait.ticks)

  converted = HostTime.from_ticks(@elapsed + wait.ticks, wait.lead)
  proof measured_from(guest, @hz, @elapsed, converted)
  proof divides_as(wait.ticks * guest.hz + position.phase - wait.lead, @hz, ahead, 0)
  converted
}

// Sets one of a guest's timers for `deadline`, as `convert` judges it, and arms it. The guest may
// be paused. Call `next_timer` afterwards.
export fn HostClock.set_timer(self, guest: Guest, edit timer: Timer, deadline: u64) {
  claim never allocates
  claim never frees
  claim timer.is_armed and timer.deadline == @convert(guest, deadline)

  timer = Timer { is_armed: true, deadline: @convert(guest, deadline) }
}

// The guest time that a deadline stands for can be worked out from where the guest is at any time.
proof fn measured_from(guest: Guest, host_hz: Hertz, start: Int, deadline: HostTime) {
  spec scaled =
    (deadline.ticks() - start) * guest.hz + guest.phase_at(start, host_hz) - deadline.lead
  spec ticks = guest.ticks_at(start, host_hz) - guest.offset + whole_ticks(scaled, host_hz)

  claim guest.scaled_time_of(deadline).floor_div(host_hz) == ticks
  claim guest.scaled_time_of(deadline).floor_mod(host_hz) == left_over(scaled, host_hz)

  divides_as(guest.scaled_time_of(deadline), host_hz, ticks, left_over(scaled, host_hz))
}

// If `wait` host ticks only just cover the distance to a guest time that's `ahead`, then the guest
// reaches that time on the last of them.
proof fn first_tick_to_reach(guest: Guest, host_hz: Hertz, now: Elapsed, ahead: Int, wait: Int) {
  require (wait - 1) * guest.hz
    < ahead * host_hz - (now * guest.hz + guest.phase) % host_hz
    <= wait * guest.hz

  claim guest.ticks_at(now + wait, host_hz) >= guest.ticks_at(now, host_hz) + ahead
  claim guest.ticks_at(now + wait - 1, host_hz) < guest.ticks_at(now, host_hz) + ahead
}

// A timer's index, and the value of the host's counter at which it's due.
pub data Alarm { index: Size, counter: u64 }

// The earliest armed timer, and what the host should do about it.
pub type Next =
  // No timer is armed, apart from those of paused guests.
  | idle
  // Fire the timer at this index, disarm it, and ask again. Let no guest set a timer until none is
  // due, or one that keeps setting a passed deadline would always be next.
  | due(Size)
  // Arm the real timer with this counter value, which is 1 to 2^63 - 1 ticks after the last
  // reading.
  | pending(Alarm)
  // The timer at this index is 2^63 ticks away or more, so its counter value could be taken for an
  // earlier time. Don't arm the real timer with that, but ask again after a later `update`.
  | distant(Size)

// Finds the armed timer with the earliest deadline, or the first of several that tie, and compares
// it with the last accepted reading. It leaves out the timers of paused guests. Nothing may change
// a timer while this runs, since a deadline that's half written can be due early.
export fn HostClock.next_timer(self, timers: [Timer]) -> Next {
  claim never allocates
  claim never frees
  claim terminates

  claim match result {
    :idle => every timer in timers { not timer.is_live() }
    :due(index) => is_earliest(timers, index) and timers[index].deadline.ticks() <= @elapsed
    :pending(alarm) => is_earliest(timers, alarm.index)
      and 0 < timers[alarm.index].deadline.ticks() - @elapsed < half_range
      and alarm.counter == shown(timers[alarm.index].deadline.ticks())
    :distant(index) =>
      is_earliest(timers, index) and timers[index].deadline.ticks() - @elapsed >= half_range
  }

  // No other timer, whatever its deadline, can keep the host from seeing that one is due.
  claim every timer in timers {
    if timer.is_live() and timer.deadline.ticks() <= @elapsed { result is :due(_) }
  }

  index = find_earliest(timers) else return :idle
  deadline = timers[index].deadline
  if deadline.ticks() <= @elapsed { return :due(index) }
  if deadline.ticks() >= @elapsed + half_range { return :distant(index) }
  :pending(Alarm { index, counter: deadline.counter })
}

// A converted deadline counts as due at just those times when the guest's counter has reached it.
pub proof fn due_once_reached(clock: HostClock, guest: Guest, deadline: u64, host_ticks: Int) {
  require clock.runs(guest)

  claim (clock.convert(guest, deadline).ticks() <= host_ticks)
    == (guest.ticks_at(host_ticks, clock.hz) >= clock.asked_for(guest, deadline))

  converted = clock.convert(guest, deadline).ticks()

  // The guest has reached the deadline from then on.
  guest_time_only_rises(guest, clock.hz, converted, host_ticks)

  // It hadn't at any time before.
  guest_time_only_rises(guest, clock.hz, host_ticks, converted - 1)
}

proof fn guest_time_only_rises(guest: Guest, host_hz: Hertz, first: Int, second: Int) {
  claim if first <= second {
    guest.ticks_at(first, host_hz) <= guest.ticks_at(second, host_hz)
  }
}
