// What the tests of every part share, the tests of `set_timer`, and a model of the whole library.
// Each part's own tests are beside it, in src/.

import big { Integer }

// ---- Shared by every part's tests ----

const top: u64 = 0xffff_ffff_ffff_ffff
const gigahertz: u64 = 1_000_000_000
const longest_catch_up: u64 = (1 << 63) - 1

const zeroed_clock = HostClock { hz: 0, elapsed: 0 }
const zeroed_guest = Guest { offset: 0, hz: 0 }

fn HostClock.timer(self, guest: Guest, deadline: u64) -> Timer {
  var timer = zeroed_timer
  @set_timer(guest, edit timer, deadline)
  timer
}

fn pending(index: Size, counter: u64) -> Next { :pending(Alarm { index, counter }) }

// A host with one guest and its timers, so that a test needn't pass them to every call.
type Rig { clock: HostClock, guest: Guest, timers: List<Timer> }

// Sets a timer for each of these deadlines.
fn Rig.new(clock: HostClock, guest: Guest, deadlines: [u64]) -> Rig {
  Rig { clock, guest, timers: deadlines.map(deadline => clock.timer(guest, deadline)) }
}

// The host runs at 1000 Hz, and its clock is made at `reading`. The guest runs at 300 Hz with
// offset 0, so at reading 15 its counter shows 4, and is half way to 5.
fn usual_rig(deadlines: [u64], reading: u64 = 0) -> Rig {
  Rig(HostClock.new(1000, reading), Guest.new(0, 300), deadlines)
}

fn Rig.update(edit self, reading: u64) { @clock.update(() => reading) }
fn Rig.counter(self) -> u64 { @clock.guest_counter(@guest) }
fn Rig.next(self) -> Next { @clock.next_timer(@timers) }
fn Rig.pause(edit self) { @clock.pause(edit @guest, edit @timers) }
fn Rig.resume(edit self, catch_up: u64 = 0) { @clock.resume(edit @guest, edit @timers, catch_up) }

fn Rig.set_timer(edit self, index: Size, deadline: u64) {
  @clock.set_timer(@guest, edit @timers[index], deadline)
}

fn Rig.set_counter(edit self, value: u64) {
  @clock.set_guest_counter(edit @guest, edit @timers, value)
}

fn Rig.counter_at(edit self, reading: u64) -> u64 {
  @update(reading)
  @counter()
}

fn Rig.save_and_restore(edit self) {
  @guest = restore_guest(save_guest(@guest))
  for edit timer in @timers { timer = restore_timer(save_timer(timer)) }
}

// The model is of those that `new` makes. Zeroed ones have their own tests.
type MadeClock = HostClock where it.hz > 0
type MadeGuest = Guest where it.hz > 0 and not it.is_paused()

// ---- Arithmetic for the models, in integers of any size ----

fn whole(n: i128) -> Integer { Integer.from_i128(n) }

fn floor_ratio(n: Integer, hz: Hertz) -> Integer {
  n.div_rounded(whole(hz), :floor) else panic("hz isn't zero")
}

fn low_bits(n: Integer) -> u64 {
  u64(n.bit_and(whole(u64.max_value())).to_i128() else panic("it has only 64 bits"))
}

// A running guest's time at a given time on the host.
fn model_ticks(clock: HostClock, guest: Guest, host_ticks: i128) -> Integer {
  parts = whole(host_ticks).mul(whole(guest.hz)).add(whole(guest.phase))
  floor_ratio(parts, Hertz(clock.hz)).add(whole(guest.offset))
}

// ---- Setting a timer ----

test "setting a timer is converting, storing and arming, whatever it held" (
  clock: HostClock,
  guest: Guest,
  was: Timer,
  deadline: u64,
) {
  var timer = was
  clock.set_timer(guest, edit timer, deadline)
  expect timer == Timer { is_armed: true, deadline: clock.convert(guest, deadline) }
}

test "a timer that's set during a pause is pending once its guest resumes" {
  var rig = usual_rig([])
  rig.timers.push(zeroed_timer)
  rig.update(15)
  rig.pause()
  rig.set_timer(0, 100)
  rig.resume()
  expect rig.next() == pending(0, 334)
}

test "a timer that's set just before a pause doesn't fire during it" {
  var rig = usual_rig([])
  rig.timers.push(zeroed_timer)
  rig.update(15)
  rig.set_timer(0, 100)
  rig.pause()
  rig.update(334)
  expect rig.next() == :idle
}

test "a timer that's set just before its counter is set follows that counter" {
  var rig = usual_rig([])
  rig.timers.push(zeroed_timer)
  rig.update(15)
  rig.set_timer(0, 100)
  rig.set_counter(0)
  expect rig.next() == pending(0, 347)
}

// ---- A model of any run of pauses, moves, timers and settings of the counter ----

type Slot = Int where 0 <= it < 3
type Stride = u64 where it < 1 << 63

type Step =
  | advance(Stride)
  // Sets a timer this many ticks behind the guest's counter, which is negative for the future.
  | set(Slot, Int)
  | disarm(Slot)
  // Arms a timer again without setting it.
  | arm(Slot)
  // Sets the counter to this many ticks behind what it shows, which is negative to set it ahead.
  | set_counter(Int)
  | pause
  | resume(u64)
  // Pauses the guest if it's running, and takes it to a new clock with this frequency and reading.
  | move(Hertz, u64)

type Model {
  guest_hz: Hertz,
  // The guest's time is `parts / parts_per_tick` of its ticks, and never wraps.
  parts: Integer,
  parts_per_tick: Hertz,
  is_paused: Bool = false,
  // The guest time that each timer stands for, once it has been set.
  asked: List<Integer?> = [none, none, none],
  is_armed: List<Bool> = [false, false, false],
}

fn Model.ticks(self) -> Integer { floor_ratio(@parts, @parts_per_tick) }

fn Model.run_for(edit self, host_ticks: u64) {
  @parts = @parts.add(whole(host_ticks).mul(whole(@guest_hz)))
}

// A pause or a setting of the counter takes a deadline that's more than 2^64 seconds
// overdue to be just that old.
fn Model.limit_ages(edit self) {
  oldest = @ticks().sub(whole(range).mul(whole(@guest_hz)))
  for edit slot in @asked {
    if slot is some(asked) and asked.compare(oldest) < 0 { slot = oldest }
  }
}

fn Model.pause(edit self) {
  @is_paused = true
  @limit_ages()
}

fn Model.set_counter(edit self, behind: Int) {
  @limit_ages()
  was = @ticks()
  @parts = @parts.sub(whole(behind).mul(whole(@parts_per_tick)))
  now = @ticks()
  for index, edit slot in @asked {
    asked = slot else continue
    if @is_armed[index] and asked.compare(was) <= 0 {
      if behind > 0 { slot = asked.sub_int(behind) }
    } else {
      // It's the nearest time when the counter shows the same value.
      ahead = low_bits(asked.sub(now))
      slot = now.add(whole(ahead)).sub(whole(if ahead > half_range { range } else { 0 }))
    }
  }

  @limit_ages()
}

// How many host ticks it is until the first at which the guest has reached this time.
fn Model.wait_for(self, asked: Integer) -> Integer {
  gone_by = @parts.sub(asked.mul(whole(@parts_per_tick)))
  floor_ratio(gone_by, @guest_hz).neg()
}

type World { rig: Rig, model: Model }

fn World.take_step(edit self, step: Step) {
  match step {
    :advance(ticks) => {
      @rig.update(@rig.clock.now().counter +% ticks)
      if not @model.is_paused { @model.run_for(ticks) }
    }
    :set(slot, behind) => {
      asked = @model.ticks().sub_int(behind)
      @rig.set_timer(slot, low_bits(asked))
      @model.asked[slot] = asked
      @model.is_armed[slot] = true
    }
    :disarm(slot) => {
      @rig.timers[slot].is_armed = false
      @model.is_armed[slot] = false
    }
    :arm(slot) => {
      @model.is_armed[slot] = @model.asked[slot] is not none
      @rig.timers[slot].is_armed = @model.is_armed[slot]
    }
    :set_counter(behind) => {
      @model.set_counter(behind)
      @rig.set_counter(low_bits(@model.ticks()))
    }
    :pause if @model.is_paused => expect @rig.pause() fails :already_paused
    :pause => {
      @rig.pause()
      @model.pause()
    }
    :resume(catch_up) if not @model.is_paused => expect @rig.resume(catch_up) fails :not_paused
    :resume(catch_up) if catch_up >= 1 << 63 =>
      expect @rig.resume(catch_up) fails :catch_up_too_long
    :resume(catch_up) => {
      @rig.resume(catch_up)
      @model.parts = floor_ratio(@model.parts.mul(whole(@rig.clock.hz)), @model.parts_per_tick)
      @model.parts_per_tick = Hertz(@rig.clock.hz)
      @model.is_paused = false
      @model.run_for(catch_up)
    }
    :move(hz, reading) => {
      if not @model.is_paused { @rig.pause() }
      @model.pause()
      @rig.save_and_restore()
      @rig.clock = HostClock.new(hz, reading)
    }
  }
}

fn World.check(self) {
  expect @rig.counter() == low_bits(@model.ticks())
  for slot, timer in @rig.timers {
    expect timer.is_armed == @model.is_armed[slot]
    if not timer.is_armed { expect @rig.clock.next_timer([timer]) == :idle }

    // A disarmed timer has to be ready for the host to arm it again.
    next = @rig.clock.next_timer([Timer { ..timer, is_armed: @model.asked[slot] is not none }])
    if not @model.is_paused and @model.asked[slot] is some(asked) {
      expect (next == :due(0)) == (asked.compare(@model.ticks()) <= 0)
      wait = whole(timer.deadline.host_ticks()).sub(whole(@rig.clock.elapsed))
      expect wait.compare(@model.wait_for(asked)) == 0
    } else {
      expect next == :idle
    }
  }
}

fn follow_the_model(host_hz: Hertz, guest_hz: Hertz, offset: u64, steps: [Step]) {
  var world = World {
    rig: Rig {
      clock: HostClock.new(host_hz, 0),
      guest: Guest.new(offset, guest_hz),
      timers: List.filled(3, zeroed_timer),
    },
    model: Model { guest_hz, parts: whole(offset).mul(whole(host_hz)), parts_per_tick: host_hz },
  }

  for step in steps {
    world.take_step(step)
    world.check()
  }
}

test "any steps agree with the model" (
  host_hz: Hertz,
  guest_hz: Hertz,
  offset: u64,
  steps: List<Step>,
) {
  follow_the_model(host_hz, guest_hz, offset, steps)
}

test "moves agree with the model at every combination of limits" {
  frequencies: [Hertz; 4] = [1, 3, half_range - 2, half_range - 1]
  catch_up = each(u64(0), 1, half_range - 1)
  stride = each(u64(1), half_range - 1)
  steps: List<Step> = [
    :set(0, Int.min_value()),
    :set(1, Int.max_value()),
    :advance(stride),
    :move(each(frequencies), u64.max_value()),
    :set(2, Int.min_value()),
    :resume(u64.max_value()),
    :resume(catch_up),
    :advance(stride),
    :pause,
    :advance(stride),
    :resume(catch_up),
  ]

  follow_the_model(each(frequencies), each(frequencies), u64.max_value(), steps)
}

test "setting the counter agrees with the model at every combination of limits" {
  frequencies: [Hertz; 4] = [1, 3, half_range - 2, half_range - 1]
  behind = each(Int.min_value(), -1, 0, 1, Int.max_value())
  steps: List<Step> = [
    :set(0, Int.min_value()),
    :set(1, Int.max_value()),
    :set(2, -1),
    each(Step.arm(1), Step.disarm(1)),
    :set_counter(behind),
    :advance(each(u64(1), half_range - 1)),
    :set_counter(behind),
    :set(2, Int.min_value()),
    :pause,
    each(Step.arm(1), Step.disarm(1)),
    :set_counter(behind),
    :move(3, u64.max_value()),
    :set_counter(behind),
    :resume(1),
  ]

  follow_the_model(each(frequencies), each(frequencies), u64.max_value(), steps)
}
