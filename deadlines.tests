import big { Integer }

const top: u64 = 0xffff_ffff_ffff_ffff
const gigahertz: u64 = 1_000_000_000
const longest_catch_up: u64 = (1 << 63) - 1

test "a host's frequency is from 1 to 2^63 - 1" {
  expect HostClock.new(0, 0) fails :zero
  expect HostClock.new(each(half_range, top), 0) fails :too_high
  expect HostClock.new(each(u64(1), half_range - 1), 7).now() == HostTime { wraps: 0, counter: 7 }
}

test "the clock counts the counter's wraps" {
  var clock = HostClock.new(gigahertz, top - 1)
  clock.update(() => top)
  expect clock.now() == HostTime { wraps: 0, counter: top }
  clock.update(() => 3)
  expect clock.now() == HostTime { wraps: 1, counter: 3 }
}

test "a reading may stand still, or move on by just under half the range" {
  var clock = HostClock.new(gigahertz, 10)
  reading = 10 + each(u64(0), half_range - 1)
  clock.update(() => reading)
  expect clock.now() == HostTime { wraps: 0, counter: reading }
}

test "a reading that goes backwards is rejected, and the next good one is accepted" {
  start = each(u64(0), 1000, half_range, top)
  back = each(u64(1), 2000, half_range - 1, half_range)
  var clock = HostClock.new(gigahertz, start)
  expect clock.update(() => start -% back) fails :went_backwards
  expect clock.now() == HostTime { wraps: 0, counter: start }
  clock.update(() => start +% 1)
  expect clock.now().host_ticks() == i128(start) + 1
}

test "a clock that can count no further says so" {
  var clock = HostClock { hz: 1, elapsed: (1 << 126) - 2 }
  clock.update(() => top)
  expect clock.update(() => 0) fails :too_many_wraps
  expect clock.now() == HostTime { wraps: (1 << 62) - 1, counter: top }
}

test "a guest's frequency is from 1 to 2^63 - 1" {
  expect Guest.new(0, 0) fails :zero
  expect Guest.new(0, each(half_range, top)) fails :too_high
  expect Guest.new(0, half_range - 1).hz == half_range - 1
}

test "a guest's counter is the host's, scaled and rounded down, plus its offset" {
  clock = HostClock.new(3 * gigahertz, 3_000_000_124)
  expect clock.guest_counter(Guest.new(0, 24_000_000)) == 24_000_000
  expect clock.guest_counter(Guest.new(5, 6 * gigahertz)) == 6_000_000_253
  expect clock.guest_counter(Guest.new(top, gigahertz)) == 1_000_000_040
}

test "a guest's counter doesn't jump when the host's wraps" {
  var clock = HostClock.new(3 * gigahertz, top)
  guest = Guest.new(0, gigahertz)
  expect clock.guest_counter(guest) == top / 3
  clock.update(() => 2)
  expect clock.guest_counter(guest) == top / 3 + 1
}

// A plain model of the guest's time, in integers of any size.
fn model_ticks(clock: HostClock, guest: Guest, host_ticks: i128) -> Integer {
  product = Integer.from_i128(host_ticks).mul(Integer.from_i128(guest.hz))
  exact = product.add(Integer.from_i128(guest.phase))
  scaled = exact.div_rounded(Integer.from_i128(clock.hz), :floor) else panic("hz isn't zero")
  scaled.add(Integer.from_i128(guest.offset))
}

fn model_counter(ticks: Integer) -> u64 {
  u64(ticks.bit_and(Integer.from_i128(top)).to_i128() else panic("it has only 64 bits"))
}

// The model is of those that `new` makes. Zeroed ones have their own tests.
type MadeClock = HostClock where it.hz > 0
type MadeGuest = Guest where it.hz > 0 and not it.is_paused()

test "a guest's counter agrees with the model" (clock: MadeClock, guest: MadeGuest) {
  expect clock.guest_counter(guest) == model_counter(model_ticks(clock, guest, clock.elapsed))
}

test "a deadline between two host ticks is rounded up" {
  clock = HostClock.new(3, 0)
  guest = Guest.new(100, 2)
  expect [u64(100), 101, 102, 103].map(at => clock.convert(guest, at).counter) == [0, 2, 3, 5]
}

test "deadlines that fall on the same host tick can still be told apart" {
  clock = HostClock.new(1, each(u64(0), 1, 9))
  guest = Guest.new(0, 4)
  for deadline in u64(1)..=4 {
    expect clock.convert(guest, deadline) == HostTime { wraps: 0, counter: 1, lead: 4 - deadline }
  }
}

test "the part of a guest tick that has already gone by is counted" {
  clock = HostClock.new(gigahertz, 1999)
  expect clock.convert(Guest.new(0, 1_000_000), 2) == HostTime { wraps: 0, counter: 2000 }
}

test "a deadline may be beyond a wrap of both counters" {
  clock = HostClock.new(gigahertz, top - 4)
  guest = Guest.new(0, 2 * gigahertz)
  expect clock.guest_counter(guest) == top - 9
  expect clock.convert(guest, 10) == HostTime { wraps: 1, counter: 5 }
}

test "a deadline that has passed gives the time when it did" {
  clock = HostClock.new(1000, 5500)
  guest = Guest.new(10, 1)
  expect clock.convert(guest, 15).host_ticks() == 5000
  expect clock.convert(guest, 9) == HostTime { wraps: -1, counter: top - 999 }
}

test "a deadline that's exactly half the range away is in the future" {
  clock = HostClock.new(1, 0)
  guest = Guest.new(0, 1)
  expect clock.convert(guest, half_range).host_ticks() == half_range
  expect clock.convert(guest, half_range + 1).host_ticks() == 1 - i128(half_range)
}

test "a slow guest's deadline may be many host wraps away" {
  clock = HostClock.new(1024, 0)
  expect clock.convert(Guest.new(0, 1), 1 << 60) == HostTime { wraps: 64, counter: 0 }
}

// Whether a deadline that's `behind` the guest's counter converts to the first tick that reaches
// it. That's negative for one in the future.
fn converts_exactly(clock: HostClock, guest: Guest, behind: Int) -> Bool {
  asked = model_ticks(clock, guest, clock.elapsed).sub_int(behind)
  ticks = clock.convert(guest, model_counter(asked)).host_ticks()
  model_ticks(clock, guest, ticks).compare(asked) >= 0
    and model_ticks(clock, guest, ticks - 1).compare(asked) < 0
}

test "conversion agrees with the model" (clock: MadeClock, guest: MadeGuest, behind: Int) {
  expect converts_exactly(clock, guest, behind)
}

test "conversion is exact at every combination of limits" {
  frequencies: [Hertz; 4] = [1, 3, half_range - 2, half_range - 1]
  times: [Elapsed; 4] = [0, top, range, (1 << 126) - 1]
  clock = HostClock { hz: each(frequencies), elapsed: each(times) }
  guest = Guest.new(each(u64(0), top), each(frequencies))
  for behind in [Int.min_value(), -1, 0, 1, Int.max_value()] {
    expect converts_exactly(clock, guest, behind)
  }
}

fn HostClock.timer(self, guest: Guest, deadline: u64) -> Timer {
  var timer = zeroed_timer
  @set_timer(guest, edit timer, deadline)
  timer
}

test "setting a timer is converting, storing and arming, whatever it held" (
  clock: HostClock,
  guest: Guest,
  was: Timer,
  deadline: u64,
) {
  var timer = was
  clock.set_timer(guest, edit timer, deadline)
  expect timer == Timer { is_armed: true, deadline: clock.convert(guest, deadline) }
}

test "two guests' timers fire in order across the host's wrap" {
  var clock = HostClock.new(gigahertz, top - 9)
  guest = Guest.new(10, gigahertz)
  var timers = [clock.timer(guest, 15), clock.timer(Guest.new(110, gigahertz), 105)]
  expect clock.next_timer(timers) == :pending(Alarm { index: 1, counter: top - 4 })

  clock.update(() => 4)
  expect clock.next_timer(timers) == :due(1)
  timers[1].is_armed = false
  expect clock.next_timer(timers) == :pending(Alarm { index: 0, counter: 5 })

  clock.update(() => 5)
  expect clock.next_timer(timers) == :due(0)
  timers[0].is_armed = false
  expect clock.next_timer(timers) == :idle
}

test "a deadline isn't given to the real timer until it's within half the range" {
  var clock = HostClock.new(1, 0)
  timers = [clock.timer(Guest.new(0, 1), half_range)]
  expect clock.next_timer(timers) == :distant(0)
  clock.update(() => 1)
  expect clock.next_timer(timers) == :pending(Alarm { index: 0, counter: half_range })
}

test "a far deadline doesn't hide one that's overdue" {
  clock = HostClock.new(gigahertz, 1000)
  guest = Guest.new(0, gigahertz)
  expect clock.next_timer([clock.timer(guest, half_range + 999), clock.timer(guest, 995)])
    == :due(1)
}

test "a timer stays due however long it's left" {
  var clock = HostClock.new(1, 0)
  timers = [clock.timer(Guest.new(0, 1), 1)]
  for step in 1..=8 {
    clock.update(() => u64(step % 4) << 62)
    expect clock.next_timer(timers) == :due(0)
  }
}

const zeroed_clock = HostClock { hz: 0, elapsed: 0 }
const zeroed_guest = Guest { offset: 0, hz: 0 }

test "a zeroed guest's counter stays at 0, and its timer never fires" (clock: HostClock, at: u64) {
  expect clock.guest_counter(zeroed_guest) == 0
  expect clock.convert(zeroed_guest, at) == end_of_time
  expect clock.next_timer([clock.timer(zeroed_guest, at)]) == :distant(0)
}

test "a zeroed guest's timer doesn't hide another's" {
  clock = HostClock.new(gigahertz, 1000)
  timers = [clock.timer(zeroed_guest, 0), clock.timer(Guest.new(0, gigahertz), 1001)]
  expect clock.next_timer(timers) == :pending(Alarm { index: 1, counter: 1001 })
}

test "a zeroed clock rejects every reading, and its guests stand still" (guest: Guest, at: u64) {
  var clock = zeroed_clock
  expect clock.update(() => at) fails :zeroed_clock
  expect clock.now().host_ticks() == 0
  expect clock.guest_counter(guest) == guest.offset
  expect clock.convert(guest, at)
    == if guest.is_paused() { paused_end_of_time } else { end_of_time }
}

test "a paused guest's counter stands still, and none of its timers is next" {
  var clock = HostClock.new(1000, 0), guest = Guest.new(0, 300)
  var timers = [clock.timer(guest, 3), clock.timer(guest, 10)]
  clock.update(() => 15)
  expect clock.next_timer(timers) == :due(0)

  clock.pause(edit guest, edit timers)
  clock.update(() => each(u64(15), 500, half_range))
  expect clock.guest_counter(guest) == 4
  expect clock.next_timer(timers) == :idle

  timers[0] = clock.timer(guest, each(u64(0), 4, 7, top))
  expect clock.next_timer(timers) == :idle
}

test "a pause is refused for a zeroed clock or guest, or a paused guest, and changes nothing" {
  clock = HostClock.new(1000, 15)
  var guest = Guest.new(0, 300), zeroed = zeroed_guest
  var timers = [clock.timer(guest, 10)]
  running = (guest, timers)
  expect zeroed_clock.pause(edit guest, edit timers) fails :zeroed_clock
  expect zeroed_clock.pause(edit zeroed, edit timers) fails :zeroed_clock
  expect clock.pause(edit zeroed, edit timers) fails :zeroed_guest
  expect (guest, timers) == running and zeroed == zeroed_guest

  clock.pause(edit guest, edit timers)
  paused = (guest, timers)
  expect clock.pause(edit guest, edit timers) fails :already_paused
  expect (guest, timers) == paused
}

fn pending(index: Size, counter: u64) -> Next { :pending(Alarm { index, counter }) }

fn HostClock.counter_at(edit self, reading: u64, guest: Guest) -> u64 {
  @update(() => reading)
  @guest_counter(guest)
}

test "a guest goes on from where it stood, with the part of a tick that had passed" {
  var clock = HostClock.new(1000, 0), guest = Guest.new(0, 300)
  var timers = [clock.timer(guest, 10)]
  expect clock.next_timer(timers) == pending(0, 34)
  clock.update(() => 15)
  clock.pause(edit guest, edit timers)
  expect clock.counter_at(500, guest) == 4
  expect clock.next_timer(timers) == :idle

  // Refusals make no difference.
  is_refused = each(false, true)
  if is_refused {
    expect clock.pause(edit guest, edit timers) fails :already_paused
    expect zeroed_clock.resume(edit guest, edit timers, 0) fails :zeroed_clock
  }

  clock.resume(edit guest, edit timers, 0)
  if is_refused {
    expect clock.resume(edit guest, edit timers, 100) fails :not_paused
  }

  expect clock.next_timer(timers) == pending(0, 519)
  expect clock.counter_at(501, guest) == 4
  expect clock.counter_at(502, guest) == 5
}

test "a zeroed guest can't be resumed" {
  var guest = zeroed_guest, timers = List<Timer>()
  catch_up = each(u64(0), top)
  expect HostClock.new(1000, 0).resume(edit guest, edit timers, catch_up) fails :zeroed_guest
  expect zeroed_clock.resume(edit guest, edit timers, catch_up) fails :zeroed_clock
  expect guest == zeroed_guest
}

test "a thousand pauses gain and lose nothing" {
  var clock = HostClock.new(3 * gigahertz, 0), guest = Guest.new(0, 32_768), timers = List<Timer>()
  for _ in 0..1000 {
    paused_at = clock.now().counter + 60_000
    clock.update(() => paused_at)
    clock.pause(edit guest, edit timers)
    clock.update(() => paused_at + 1_000_003)
    clock.resume(edit guest, edit timers, 0)
  }

  expect clock.guest_counter(guest) == 655
}

test "a move rounds the part of a tick down" {
  var guest = Guest.new(0, 3), timers = List<Timer>()
  HostClock.new(10, 3).pause(edit guest, edit timers)
  HostClock.new(4, 0).resume(edit guest, edit timers, 0)
  HostClock.new(4, 0).pause(edit guest, edit timers)
  var clock = HostClock.new(10, 0)
  clock.resume(edit guest, edit timers, 0)
  for (reading, shows) in [(u64(0), u64(0)), (1, 1), (4, 1), (5, 2)] {
    expect clock.counter_at(reading, guest) == shows
  }
}

test "the timers that a catch-up passes are due in order" {
  var clock = HostClock.new(1000, 0), guest = Guest.new(0, 300)
  var timers = [clock.timer(guest, 10), clock.timer(guest, 6), clock.timer(guest, 200)]
  clock.update(() => 15)
  clock.pause(edit guest, edit timers)
  clock.update(() => 500)
  clock.resume(edit guest, edit timers, 485)
  expect clock.guest_counter(guest) == 150
  for index in [1, 0] {
    expect clock.next_timer(timers) == :due(index)
    timers[index].is_armed = false
  }

  expect clock.next_timer(timers) == pending(2, 667)
}

test "a catch-up of 2^63 or more is refused, and changes nothing" {
  var clock = HostClock.new(1000, 0), guest = Guest.new(0, 300)
  var timers = [clock.timer(guest, 100)]
  clock.update(() => 15)
  clock.pause(edit guest, edit timers)
  paused = (guest, timers)
  expect clock.resume(edit guest, edit timers, each(top, half_range)) fails :catch_up_too_long
  expect (guest, timers) == paused and clock.guest_counter(guest) == 4

  clock.resume(edit guest, edit timers, 0)
  expect clock.next_timer(timers) == pending(0, 334)
  expect clock.resume(edit guest, edit timers, half_range) fails :not_paused
}

test "a catch-up of 2^63 - 1 is counted in full" {
  var clock = HostClock.new(1000, 0), guest = Guest.new(0, 300), timers = List<Timer>()
  clock.update(() => 15)
  clock.pause(edit guest, edit timers)
  clock.resume(edit guest, edit timers, longest_catch_up)
  expect clock.guest_counter(guest) == 2_767_011_611_056_432_746
}

test "a paused guest's timers can be set and disarmed, and another guest's are untouched" {
  var clock = HostClock.new(1000, 0), guest = Guest.new(0, 300)
  other = clock.timer(Guest.new(0, 1000), 600)
  var timers = [clock.timer(guest, 3), clock.timer(guest, 10), zeroed_timer, other]
  clock.update(() => 15)
  expect clock.next_timer(timers) == :due(0)

  clock.pause(edit guest, edit timers[..3])
  timers[1].is_armed = false
  timers[2] = clock.timer(guest, 7)
  expect clock.next_timer(timers) == pending(3, 600)

  clock.update(() => 500)
  clock.resume(edit guest, edit timers[..3], 0)
  expect clock.next_timer(timers) == :due(0)
  timers[0].is_armed = false
  expect clock.next_timer(timers) == pending(2, 509)
  timers[2].is_armed = false
  expect clock.next_timer(timers) == pending(3, 600)
}

test "a disarmed timer can be armed again without being set" {
  var clock = HostClock.new(1000, 15), guest = Guest.new(0, 300)
  var timers = [Timer { ..clock.timer(guest, 10), is_armed: false }]
  clock.pause(edit guest, edit timers)
  expect clock.next_timer([Timer { ..timers[0], is_armed: true }]) == :idle

  save_and_restore(edit guest, edit timers)
  clock.update(() => 500)
  clock.resume(edit guest, edit timers, 0)
  expect clock.next_timer(timers) == :idle
  expect clock.next_timer([Timer { ..timers[0], is_armed: true }]) == pending(0, 519)
}

test "a fast guest's timer keeps its order with another's, though its counter has wrapped since" {
  var clock = HostClock.new(1, 0), guest = Guest.new(0, 1 << 62)
  var timers = [clock.timer(Guest.new(0, 1), 2), clock.timer(guest, 5)]
  clock.update(() => 100)
  clock.pause(edit guest, edit timers[1..])
  clock.resume(edit guest, edit timers[1..], 0)
  expect clock.next_timer(timers) == :due(1)
}

test "only timers that are 2^64 seconds overdue or more tie" {
  var clock = HostClock.new(1, 0), guest = Guest.new(0, 1)
  var timers = [u64(3), 2, 1].map(deadline => clock.timer(guest, deadline))
  clock.update(() => 4)
  for reading in [half_range + 3, 1, 2] { clock.update(() => reading) }
  clock.pause(edit guest, edit timers)
  HostClock.new(half_range - 1, 0).resume(edit guest, edit timers, longest_catch_up)
  expect timers[0].deadline.host_ticks() == (1 - range) * (half_range - 1) - longest_catch_up
  expect timers[1].deadline.host_ticks() == timers[0].deadline.host_ticks() - (half_range - 1)
  expect timers[2] == timers[1]
}

test "a timer that was set with a zeroed clock still never fires after a move" {
  var guest = Guest.new(0, each(u64(1), half_range - 1))
  var timers = [zeroed_clock.timer(guest, 0), zeroed_clock.timer(guest, 0)]
  clock = HostClock { hz: each(u64(1), half_range - 1), elapsed: each(i128(0), (1 << 126) - 1) }
  clock.pause(edit guest, edit timers)
  timers[1] = zeroed_clock.timer(guest, 0)
  expect clock.next_timer(timers) == :idle
  save_and_restore(edit guest, edit timers)
  HostClock.new(1, 0).resume(edit guest, edit timers, longest_catch_up)
  expect timers.all(timer => timer.deadline == end_of_time)
}

fn save_and_restore(edit guest: Guest, edit timers: [Timer]) {
  guest = restore_guest(save_guest(guest))
  for edit timer in timers { timer = restore_timer(save_timer(timer)) }
}

test "a saved guest moves to a host whose counter is about to wrap, as its own is" {
  var clock = HostClock.new(1000, 0), guest = Guest.new(top - 5, 300)
  var timers = [clock.timer(guest, 4)]
  clock.update(() => 15)
  clock.pause(edit guest, edit timers)
  expect save_guest(guest) == SavedGuest { counter: top - 1, hz: 300, phase: 500, host_hz: 1000 }
  expect save_timer(timers[0]) == SavedTimer { is_armed: 1, ahead_high: 0, ahead_low: 6 }
  save_and_restore(edit guest, edit timers)

  clock = HostClock.new(2500, top - 9)
  expect clock.next_timer(timers) == :idle
  clock.resume(edit guest, edit timers, 0)
  expect clock.guest_counter(guest) == top - 1
  expect clock.next_timer(timers) == pending(0, 36)
  expect clock.counter_at(35, guest) == 3
  expect clock.next_timer(timers) == pending(0, 36)
  expect clock.counter_at(36, guest) == 4
  expect clock.next_timer(timers) == :due(0)
}

test "a timer that's overdue by more than half the range is still due after a move" {
  var clock = HostClock.new(1, 0), guest = Guest.new(0, 1 << 62)
  var timers = [clock.timer(guest, 5)]
  clock.update(() => 3)
  clock.pause(edit guest, edit timers)
  expect clock.guest_counter(guest) == 3 << 62
  save_and_restore(edit guest, edit timers)

  clock = HostClock.new(gigahertz, 0)
  clock.resume(edit guest, edit timers, 0)
  expect clock.next_timer(timers) == :due(0)
}

test "only what's paused can be saved" {
  guest = Guest.new(0, 300)
  timer = HostClock.new(1000, 0).timer(guest, 10)
  expect save_guest(zeroed_guest) fails :zeroed_guest
  expect save_guest(guest) fails :not_paused
  expect save_timer(timer) fails :not_paused
  expect save_timer(Timer { ..timer, is_armed: false }) fails :not_paused
  expect save_timer(Timer { ..zeroed_timer, is_armed: true }) fails :not_paused
}

test "a disarmed timer that was left out of the pause isn't saved, unless it's all zeros" {
  var clock = HostClock.new(1000, 0), guest = Guest.new(0, 300)
  disarmed = Timer { ..clock.timer(guest, 100), is_armed: false }
  var timers = [disarmed, disarmed, zeroed_timer]
  clock.update(() => 15)
  clock.pause(edit guest, edit timers[..1])
  expect save_timer(timers[0]) == SavedTimer { is_armed: 0, ahead_high: 0, ahead_low: 96 }
  expect save_timer(timers[1]) fails :not_paused
  expect save_timer(timers[2]) == SavedTimer { is_armed: 0, ahead_high: 0, ahead_low: 0 }
}

test "a guest's saved numbers are refused if they're out of range" {
  saved = SavedGuest { counter: 4, hz: 300, phase: 500, host_hz: 1000 }
  bad_hz = each(u64(0), half_range, top)
  expect restore_guest(SavedGuest { ..saved, hz: bad_hz }) fails :bad_hz
  expect restore_guest(SavedGuest { ..saved, host_hz: bad_hz }) fails :bad_host_hz
  expect restore_guest(SavedGuest { ..saved, phase: each(u64(1000), top) }) fails :bad_phase
  expect save_guest(restore_guest(SavedGuest { ..saved, phase: 999 })).phase == 999
}

test "a timer's saved numbers are refused if they're out of range" {
  saved = SavedTimer { is_armed: 1, ahead_high: 0, ahead_low: half_range }
  expect save_timer(restore_timer(saved)) == saved
  expect restore_timer(SavedTimer { ..saved, is_armed: each(u64(2), 256, top) }) fails :bad_is_armed
  expect restore_timer(SavedTimer { ..saved, ahead_low: half_range + 1 }) fails :too_far_ahead
  expect restore_timer(SavedTimer {
    ..saved,
    ahead_high: each(1, Int.max_value()),
  }) fails :too_far_ahead
}

test "a counter that's set shows that value, and steps at the same host ticks as before" {
  var clock = HostClock.new(1000, 0), guest = Guest.new(0, 300), timers = List<Timer>()
  expect clock.counter_at(15, guest) == 4
  clock.set_guest_counter(edit guest, edit timers, 1000)
  for (reading, shows) in [(u64(15), u64(1000)), (16, 1000), (17, 1001), (20, 1002)] {
    expect clock.counter_at(reading, guest) == shows
  }
}

test "a counter that's set wraps as usual" {
  var clock = HostClock.new(1000, 0), guest = Guest.new(0, 300), timers = List<Timer>()
  clock.update(() => 15)
  clock.set_guest_counter(edit guest, edit timers, top - 1)
  timers.push(clock.timer(guest, 1))
  expect clock.next_timer(timers) == pending(0, 24)
  expect clock.counter_at(23, guest) == 0
  expect clock.next_timer(timers) == pending(0, 24)
  expect clock.counter_at(24, guest) == 1
  expect clock.next_timer(timers) == :due(0)
}

test "a deadline that's set after the counter is judged against its new value" {
  var clock = HostClock.new(1000, 0), guest = Guest.new(0, 300), timers = List<Timer>()
  expect clock.counter_at(500, guest) == 150
  clock.set_guest_counter(edit guest, edit timers, 0)
  expect clock.next_timer([clock.timer(guest, 100)]) == pending(0, 834)
}

test "a paused guest's counter stands at the value that it's set to, and resumes from it" {
  var clock = HostClock.new(1000, 0), guest = Guest.new(0, 300), timers = List<Timer>()
  clock.update(() => 15)
  clock.pause(edit guest, edit timers)
  clock.update(() => 200)
  clock.set_guest_counter(edit guest, edit timers, 70)
  expect clock.counter_at(500, guest) == 70
  expect save_guest(guest).counter == 70
  save_and_restore(edit guest, edit timers)

  clock = HostClock.new(2500, 0)
  clock.resume(edit guest, edit timers, 0)
  expect clock.counter_at(4, guest) == 70
  expect clock.counter_at(5, guest) == 71
}

test "setting a counter a thousand times gains and loses nothing" {
  var clock = HostClock.new(3 * gigahertz, 0), guest = Guest.new(0, 32_768), timers = List<Timer>()
  for round in u64(1)..=1000 {
    shows = clock.counter_at(round * 60_000, guest)
    clock.set_guest_counter(edit guest, edit timers, shows + 1)
  }

  expect clock.guest_counter(guest) == 1655
}

test "setting a counter leaves another guest's counter and timer alone" {
  var clock = HostClock.new(1000, 0), guest = Guest.new(0, 300)
  other = Guest.new(0, 1000)
  var timers = [zeroed_timer, zeroed_timer, zeroed_timer, clock.timer(other, 600)]
  clock.update(() => 15)
  clock.set_guest_counter(edit guest, edit timers[..3], half_range)
  expect clock.guest_counter(other) == 15
  expect clock.next_timer(timers) == pending(3, 600)
}

test "setting a counter is refused for a zeroed clock or guest, and changes nothing" {
  var clock = HostClock.new(1000, 0), guest = Guest.new(0, 300), zeroed = zeroed_guest
  var timers = [clock.timer(guest, 10)]
  clock.update(() => 15)
  if each(false, true) { clock.pause(edit guest, edit timers) }

  was = (guest, timers)
  expect zeroed_clock.set_guest_counter(edit guest, edit timers, 9) fails :zeroed_clock
  expect zeroed_clock.set_guest_counter(edit zeroed, edit timers, 9) fails :zeroed_clock
  expect clock.set_guest_counter(edit zeroed, edit timers, 9) fails :zeroed_guest
  expect (guest, timers) == was and zeroed == zeroed_guest
  expect clock.guest_counter(guest) == 4 and clock.guest_counter(zeroed) == 0
}

// Sets a running guest's counter, and in a second run of the test does that during a pause.
fn HostClock.set_either_way(self, edit guest: Guest, edit timers: [Timer], value: u64) {
  if each(false, true) { return @set_guest_counter(edit guest, edit timers, value) }

  @pause(edit guest, edit timers)
  @set_guest_counter(edit guest, edit timers, value)
  expect @next_timer(timers) == :idle
  save_and_restore(edit guest, edit timers)
  @resume(edit guest, edit timers, 0)
}

test "a waiting timer, armed or not, is judged again when the counter is set" {
  (value, expected) = each(
    (u64(0), pending(0, 1167)),
    (u64(150), pending(0, 667)),
    (u64(199), pending(0, 504)),
    (u64(200), Next.due(0)),
    (half_range + 199, Next.due(0)),
    (half_range + 200, Next.distant(0)),
    (top, pending(0, 1170)),
  )

  var clock = HostClock.new(1000, 500), guest = Guest.new(0, 300)
  is_armed = each(false, true)
  var timers = [Timer { ..clock.timer(guest, 200), is_armed }]
  clock.set_either_way(edit guest, edit timers, value)
  expect timers[0] == Timer { ..clock.timer(guest, 200), is_armed }
  expect clock.next_timer([Timer { ..timers[0], is_armed: true }]) == expected
}

test "a deadline that's left more than half the range ahead of the counter has passed" {
  var clock = HostClock.new(1000, 500), guest = Guest.new(0, 300)
  var timers = [clock.timer(guest, half_range + 100)]
  clock.set_either_way(edit guest, edit timers, 100)
  expect clock.next_timer(timers) == :distant(0)
  clock.set_either_way(edit guest, edit timers, 99)
  expect clock.next_timer(timers) == :due(0)
}

test "a due timer keeps its time on the host, unless the counter is set ahead" {
  var clock = HostClock.new(1000, 500), guest = Guest.new(0, 300)
  was = [clock.timer(guest, 100), clock.timer(guest, 150)]
  var timers = copy was
  clock.set_either_way(edit guest, edit timers, each(u64(150), 120, 0, half_range + 151))
  expect timers == was
  expect clock.next_timer(timers) == :due(0)
}

test "a reached deadline is judged again when the counter is set, unless its timer is armed" {
  (is_armed, value, expected) = each(
    (false, u64(0), pending(0, 834)),
    (false, u64(120), Next.due(0)),
    (true, u64(0), Next.due(0)),
  )

  var clock = HostClock.new(1000, 0), guest = Guest.new(0, 300)
  var timers = [clock.timer(guest, 100)]
  clock.update(() => 500)
  timers[0].is_armed = is_armed
  clock.set_either_way(edit guest, edit timers, value)
  timers[0].is_armed = true
  expect clock.next_timer(timers) == expected
}

test "a disarmed timer is saved with its deadline after a paused counter is set back" {
  var clock = HostClock.new(1000, 0), guest = Guest.new(0, 300)
  var timers = [clock.timer(guest, 100)]
  clock.update(() => 500)
  timers[0].is_armed = false
  clock.pause(edit guest, edit timers)
  clock.set_guest_counter(edit guest, edit timers, 0)
  expect save_timer(timers[0]) == SavedTimer { is_armed: 0, ahead_high: 0, ahead_low: 100 }
}

test "a slow guest's disarmed timer keeps a deadline that's over half the range behind" {
  var clock = HostClock.new(1, 0), guest = Guest.new(0, 1)
  var timers = [Timer { ..clock.timer(guest, half_range + 1), is_armed: false }]
  clock.update(() => 10)
  clock.set_either_way(edit guest, edit timers, half_range)
  timers[0].is_armed = true
  expect clock.next_timer(timers) == pending(0, 11)
}

test "the timers that a counter is set past are due in order, after those that already were" {
  var clock = HostClock.new(1000, 15), guest = Guest.new(0, 300)
  var timers = [u64(10), 6, 3].map(deadline => clock.timer(guest, deadline))
  clock.set_either_way(edit guest, edit timers, each(u64(10), 1000, half_range + 4))
  for index in [2, 1, 0] {
    expect clock.next_timer(timers) == :due(index)
    timers[index].is_armed = false
  }
}

test "the oldest timer that can be restored is still due after the counter is set" {
  var guest = restore_guest(SavedGuest { counter: 0, hz: half_range - 1, phase: 0, host_hz: 1 })
  var timers = [
    restore_timer(SavedTimer { is_armed: 1, ahead_high: Int.min_value(), ahead_low: 0 }),
  ]
  clock = HostClock.new(half_range - 1, 0)
  clock.set_guest_counter(edit guest, edit timers, each(u64(0), half_range, top))
  clock.resume(edit guest, edit timers, 0)
  expect clock.next_timer(timers) == :due(0)
}

test "a timer that was set with a zeroed clock still never fires after the counter is set" {
  var guest = Guest.new(0, 300)
  var timers = [zeroed_clock.timer(guest, 0)]
  HostClock.new(1000, 15).set_either_way(edit guest, edit timers, each(u64(0), half_range, top))
  expect timers[0].deadline == end_of_time
}

test "a timer that's set during a pause is pending once its guest resumes" {
  var clock = HostClock.new(1000, 0), guest = Guest.new(0, 300), timers = [zeroed_timer]
  clock.update(() => 15)
  clock.pause(edit guest, edit timers)
  clock.set_timer(guest, edit timers[0], 100)
  clock.resume(edit guest, edit timers, 0)
  expect clock.next_timer(timers) == pending(0, 334)
}

test "a timer that's set just before a pause doesn't fire during it" {
  var clock = HostClock.new(1000, 0), guest = Guest.new(0, 300), timers = [zeroed_timer]
  clock.update(() => 15)
  clock.set_timer(guest, edit timers[0], 100)
  clock.pause(edit guest, edit timers)
  clock.update(() => 334)
  expect clock.next_timer(timers) == :idle
}

test "a timer that's set just before its counter is set follows that counter" {
  var clock = HostClock.new(1000, 0), guest = Guest.new(0, 300), timers = [zeroed_timer]
  clock.update(() => 15)
  clock.set_timer(guest, edit timers[0], 100)
  clock.set_guest_counter(edit guest, edit timers, 0)
  expect clock.next_timer(timers) == pending(0, 347)
}

test "a host recovers from a counter that was reset, by moving its guests to a new clock" {
  var clock = HostClock.new(1000, 0), guest = Guest.new(0, 300)
  var timers = [clock.timer(guest, 100)]
  clock.update(() => 200)
  expect clock.update(() => 5) fails :went_backwards
  expect clock.guest_counter(guest) == 60

  clock.pause(edit guest, edit timers)
  clock = HostClock.new(1000, 5)
  clock.resume(edit guest, edit timers, 0)
  expect clock.guest_counter(guest) == 60
  expect clock.next_timer(timers) == pending(0, 139)
  expect clock.counter_at(138, guest) == 99
  expect clock.next_timer(timers) == pending(0, 139)
  expect clock.counter_at(139, guest) == 100
  expect clock.next_timer(timers) == :due(0)
}

test "an overdue timer is saved with how far behind it is" {
  var clock = HostClock.new(1000, 0), guest = Guest.new(0, 300)
  var timers = [clock.timer(guest, 100)]
  clock.update(() => 502)
  clock.pause(edit guest, edit timers)
  expect save_guest(guest) == SavedGuest { counter: 150, hz: 300, phase: 600, host_hz: 1000 }
  expect save_timer(timers[0]) == SavedTimer { is_armed: 1, ahead_high: -1, ahead_low: top - 49 }
  save_and_restore(edit guest, edit timers)

  clock = HostClock.new(2500, 1000)
  clock.resume(edit guest, edit timers, 0)
  expect clock.guest_counter(guest) == 150
  expect clock.next_timer(timers) == :due(0)
  expect timers[0].deadline.wraps == 0 and timers[0].deadline.counter == 579
}

test "timers that aren't side by side can be copied out and back" {
  var clock = HostClock.new(1000, 0), guest = Guest.new(0, 300)
  other = clock.timer(Guest.new(0, 1000), 600)
  var its_timers = [clock.timer(guest, 100), clock.timer(guest, 10)]
  clock.update(() => 15)
  clock.pause(edit guest, edit its_timers)
  expect clock.next_timer([its_timers[0], other, its_timers[1]]) == pending(1, 600)

  clock.update(() => 500)
  clock.resume(edit guest, edit its_timers, 0)
  var timers = [its_timers[0], other, its_timers[1]]
  for (index, counter) in [(2, u64(519)), (1, 600), (0, 819)] {
    expect clock.next_timer(timers) == pending(index, counter)
    timers[index].is_armed = false
  }
}

test "a paused counter that's set past a deadline and back leaves it due, unless it's disarmed" {
  (is_armed, expected) = each((true, Next.due(0)), (false, pending(0, 334)))
  var clock = HostClock.new(1000, 0), guest = Guest.new(0, 300)
  var timers = [Timer { ..clock.timer(guest, 100), is_armed }]
  clock.update(() => 15)
  clock.pause(edit guest, edit timers)
  clock.set_guest_counter(edit guest, edit timers, 200)
  clock.set_guest_counter(edit guest, edit timers, 4)
  clock.resume(edit guest, edit timers, 0)
  timers[0].is_armed = true
  expect clock.next_timer(timers) == expected
}

test "a timer that's restored after its guest has resumed doesn't fire" {
  var clock = HostClock.new(1000, 0), guest = Guest.new(0, 300)
  var timers = [clock.timer(guest, 100)]
  clock.update(() => 15)
  clock.pause(edit guest, edit timers)
  saved = save_timer(timers[0])
  clock.resume(edit guest, edit timers[..0], 0)
  timers[0] = restore_timer(saved)
  expect clock.counter_at(1000, guest) == 300
  expect clock.next_timer(timers) == :idle
}

test "all ones is an ordinary deadline" {
  var clock = HostClock.new(1000, 0), guest = Guest.new(0, 300)
  var timers = [clock.timer(guest, top)]
  expect clock.next_timer(timers) == :due(0)
  clock.set_guest_counter(edit guest, edit timers, top - 9)
  clock.set_timer(guest, edit timers[0], top)
  expect clock.next_timer(timers) == pending(0, 30)
}

test "of several saved numbers that are out of range, the first is reported" {
  saved = SavedGuest { counter: 0, hz: 0, phase: 5, host_hz: 0 }
  expect restore_guest(saved) fails :bad_hz
  expect restore_guest(SavedGuest { ..saved, hz: 300 }) fails :bad_host_hz
  expect restore_timer(SavedTimer { is_armed: 2, ahead_high: 1, ahead_low: 0 }) fails :bad_is_armed
}
