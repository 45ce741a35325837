// Why the search that goes through the day misses no agenda.
part of packing

// The issues that are left can start at these times, none of which is before `now`.
spec fn can_finish(windows: [Window], left: [Size], now: Int, starts: [Int]) -> Bool {
  starts.size == windows.size
    and (every at in left {
      at < windows.size and now <= starts[at] and windows[at].holds(starts[at])
    })
    and every a in left {
      every b in left { can_both_start(windows, a, starts[a], b, starts[b]) }
    }
}

spec fn can_both_start(windows: [Window], a: Int, start_a: Int, b: Int, start_b: Int) -> Bool {
  require 0 <= a < windows.size, 0 <= b < windows.size

  start_a + windows[a].minutes <= start_b
    or (windows[b].discussion != a and (a == b or start_b + windows[b].minutes <= start_a))
}

spec fn is_stuck(windows: [Window], left: [Size], now: Int) -> Bool {
  every starts: List<Int> { not can_finish(windows, left, now, starts) }
}

spec fn Progress.is_true_of(self, windows: [Window]) -> Bool {
  every left, time in @stuck_from { is_stuck(windows, left, time) }
}

spec fn is_ready(windows: [Window], left: [Size], at: Size) -> Bool {
  left.has(at)
    and at < windows.size
    and (windows[at].discussion is not some(first) or not left.has(first))
}

// If this issue comes next, the others can't all follow it.
spec fn leads_nowhere(windows: [Window], left: [Size], now: Int, at: Size) -> Bool {
  at < windows.size
    and is_stuck(
      windows,
      left.filter(it => it != at),
      max(now, windows[at].from) + windows[at].minutes,
    )
}

proof fn one_comes_next(windows: [Window], left: [Size], now: Int) {
  require left.size > 0
  require every at in left {
    if is_ready(windows, left, at) { leads_nowhere(windows, left, now, at) }
  }

  claim is_stuck(windows, left, now)

  prove every starts: List<Int> { not can_finish(windows, left, now, starts) } by {
    if can_finish(windows, left, now, starts) {
      at = first_to_start(left, starts)
      end = max(now, windows[at].from) + windows[at].minutes
      prove is_ready(windows, left, at)
      prove can_finish(windows, left.filter(it => it != at), end, starts)
    }
  }
}

spec fn first_to_start(left: [Size], starts: [Int]) -> Size {
  require left.size > 0, every at in left { at < starts.size }
  claim left.has(result) and every at in left { starts[result] <= starts[at] }
  decreases left.size

  if left.size == 1 { return left[0] }
  other = first_to_start(left[1..], starts)
  if starts[left[0]] <= starts[other] { left[0] } else { other }
}

// If the rest could follow the second issue, they could follow the first, with the second in its
// place.
proof fn twin_leads_nowhere(windows: [Window], left: [Size], now: Int, first: Size, second: Size) {
  require is_ready(windows, left, first), is_ready(windows, left, second)
  require goes_before(windows[first], windows[second], now)
  require every at in left { at < windows.size and windows[at].discussion != second }
  require leads_nowhere(windows, left, now, first)
  claim leads_nowhere(windows, left, now, second)

  first_end = max(now, windows[first].from) + windows[first].minutes
  second_end = max(now, windows[second].from) + windows[second].minutes
  prove every starts: List<Int> {
    not can_finish(windows, left.filter(it => it != second), second_end, starts)
  } by {
    if first != second
        and can_finish(windows, left.filter(it => it != second), second_end, starts) {
      swapped = starts.with_item_at(second, starts[first])
      prove can_finish(windows, left.filter(it => it != first), first_end, swapped)
    }
  }
}

proof fn stays_under_ceiling(
  windows: [Window],
  limit: Ceiling,
  left: [Size],
  now: Int,
  starts: [Int],
) {
  require limit.bounds(windows), left.all_distinct(at => at), 0 <= now < limit.most.size
  claim if can_finish(windows, left, now, starts) {
    left.sum(at => limit.worths[at]) <= limit.most[now]
  }

  decreases left.size

  if left.size > 0 and can_finish(windows, left, now, starts) {
    first = first_to_start(left, starts)
    if left.find(first) is some(place) {
      rest = left.without(place)
      end = starts[first] + windows[first].minutes
      prove can_finish(windows, rest, end, starts)
      stays_under_ceiling(windows, limit, rest, end, starts)
    }
  }
}
