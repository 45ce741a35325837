// Why an issue can only use the minutes of a span that the span's own issues leave spare.
part of windows

// How much of an issue is between two times.
spec fn overlap(start: Int, minutes: Int, from: Int, until: Int) -> Int {
  max(min(start + minutes, until) - max(start, from), 0)
}

spec fn time_used(windows: [Window], starts: [Int], at: Int, from: Int, until: Int) -> Int {
  if 0 <= at < min(windows.size, starts.size) {
    overlap(starts[at], windows[at].minutes, from, until)
  } else {
    0
  }
}

spec fn time_needed(windows: [Window], at: Int, span: Span) -> Int {
  if 0 <= at < windows.size and windows[at].is_within(span) { windows[at].minutes } else { 0 }
}

spec fn Window.leaves_room(self, start: Int, span: Span, spare: Int) -> Bool {
  @is_within(span) or overlap(start, @minutes, span.from, span.until) <= spare
}

spec fn all_leave_room(windows: [Window], starts: [Int], span: Span, spare: Int) -> Bool {
  require starts.size == windows.size

  spare >= 0 and every at, window in windows { window.leaves_room(starts[at], span, spare) }
}

proof fn one_minute_is_used_once(windows: [Window], starts: [Int], count: Int, minute: Int) {
  require allow(windows, starts), 0 <= count <= windows.size

  spec used = range_list(0, count).sum(at => time_used(windows, starts, at, minute, minute + 1))
  claim used <= 0
    or (used == 1
      and any at in 0..count { starts[at] <= minute < starts[at] + windows[at].minutes })

  decreases count

  if count > 0 { one_minute_is_used_once(windows, starts, count - 1, minute) }
}

proof fn time_is_used_once(windows: [Window], starts: [Int], from: Int, until: Int) {
  require allow(windows, starts)

  spec all = range_list(0, windows.size)
  claim all.sum(at => time_used(windows, starts, at, from, until)) <= max(until - from, 0)

  decreases max(until - from, 0)

  if from < until {
    last = until - 1
    time_is_used_once(windows, starts, from, last)
    one_minute_is_used_once(windows, starts, windows.size, last)
    sum_le(
      all,
      at => time_used(windows, starts, at, from, until),
      at => time_used(windows, starts, at, from, last)
        + time_used(windows, starts, at, last, last + 1),
    )
  }
}

proof fn others_use_spare_minutes(windows: [Window], starts: [Int], span: Span, spare: Int) {
  spec busy = windows.sum(window => if window.is_within(span) { Int(window.minutes) } else { 0 })

  require allow(windows, starts), busy != 0, spare == span.until - span.from - busy

  claim all_leave_room(windows, starts, span, spare)

  all = range_list(0, windows.size)
  prove busy == all.sum(at => time_needed(windows, at, span))
  time_is_used_once(windows, starts, span.from, span.until)
  sum_le(
    all,
    at => time_needed(windows, at, span),
    at => time_used(windows, starts, at, span.from, span.until),
  )
}
