// Converts a guest's deadline into a time on the host.

part of deadlines

// Returns the first host time at which the guest's counter reaches `deadline`. A deadline that's up
// to 2^63 ticks ahead of `guest_counter` is in the future. Any other has passed, and gives the time
// when it did. If the clock or the guest is all zeros, this gives the latest time that there is,
// which is never due. No other deadline has that value.
//
// If the guest is paused, the deadline is judged against its standing counter, and the result is
// only for storing in one of its timers.
//
// The result is only good until the guest is next paused or resumed, or its counter is set, since
// those calls can't move a deadline that isn't in a timer yet. `set_timer` leaves no such gap.
export fn HostClock.convert(self, guest: Guest, deadline: u64) -> HostTime {
  claim never allocates
  claim never frees

  claim result.is_paused() == guest.is_paused()

  // It's never early.
  claim if @runs(guest) {
    guest.ticks_at(result.host_ticks(), @hz) >= @asked_for(guest, deadline)
  }

  // It's less than one host tick late, since a tick sooner would have been early.
  claim if @runs(guest) {
    guest.ticks_at(result.host_ticks() - 1, @hz) < @asked_for(guest, deadline)
  }

  // It stands for the nearest time when the counter shows `deadline`, even if the guest is paused.
  claim if not @is_zeroed(guest) {
    @is_in_step(guest, result)
      and @ticks_left(guest, result) > -half_range
      and shown(@guest_counter(guest) + @ticks_left(guest, result)) == deadline
  }

  claim result.is_end_of_time() == @is_zeroed(guest)
  claim if @is_zeroed(guest) and not guest.is_paused() { result == end_of_time }

  if @hz == 0 or guest.hz == 0 {
    return if guest.is_paused() { paused_end_of_time } else { end_of_time }
  }

  if guest.is_paused() {
    return HostTime.paused(counter.nearest(deadline -% guest.offset))
  }

  position = scaling.position_after(@elapsed, guest.phase, @hz, guest.hz)
  ahead = counter.nearest(deadline -% (guest.offset +% position.count))
  wait = scaling.wait_for(ahead, position.phase, @hz, guest.hz)

  prove ahead == @asked_for(guest, deadline) - guest.ticks_at(@elapsed, @hz)
  proof first_tick_to_reach(guest, @hz, @elapsed, ahead, wait.ticks)

  converted = HostTime.from_host_ticks(@elapsed + wait.ticks, wait.lead)
  proof measured_from(guest, @hz, @elapsed, converted)
  proof divides_as(wait.ticks * guest.hz + position.phase - wait.lead, @hz, ahead, 0)
  converted
}
