fn armed(ticks: i128) -> Timer {
  Timer { is_armed: true, deadline: HostTime.from_host_ticks(ticks) }
}

test "timers that aren't armed are left out" {
  disarmed = Timer { ..armed(1), is_armed: false }
  expect find_earliest([]) is none
  expect find_earliest([disarmed]) is none
  expect find_earliest([disarmed, armed(9), armed(5), disarmed]) == 2
}

test "a paused guest's timers are left out" {
  paused = Timer { is_armed: true, deadline: HostTime.paused(each(i128(-5), 0, 5)) }
  expect find_earliest([paused]) is none
  expect find_earliest([paused, armed(i128.max_value()), paused]) == 1
}

test "a deadline before a wrap is earlier than one after it" {
  expect find_earliest([armed((1 << 64) + 1), armed((1 << 64) - 1)]) == 1
  expect find_earliest([armed(0), armed(-1)]) == 1
}

test "a tie goes to the lowest index" {
  ticks = each(i128.min_value(), 7, i128.max_value())
  expect find_earliest([armed(ticks), armed(ticks)]) == 0
}

test "deadlines on the same host tick tie, whichever its guest reaches first" {
  sooner = Timer { is_armed: true, deadline: HostTime.from_host_ticks(7, lead: 3) }
  expect find_earliest([armed(7), sooner]) == 0
}

test "the earliest timer is the first after a stable sort" (timers: List<Timer>) {
  var order = List<(Int, u64, Int)>()
  for index, timer in timers {
    if timer.is_armed and timer.deadline.lead != u64.max_value() {
      order.push((timer.deadline.wraps, timer.deadline.counter, index))
    }
  }

  order.sort()
  expect (find_earliest(timers) else -1) == (order.first().map(entry => entry.2) else -1)
}
