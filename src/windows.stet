// When each issue could be held, with the experts left out of it, and how one issue's window
// narrows the others'.
import ./clock { Length }

part proofs/windows

// An issue has to be held for `minutes`, somewhere between `from` and `until`.
pub data Window {
  minutes: Length,
  from: Int,
  until: Int,
  discussion: Size? = none,  // the position of a window whose issue has to come first
}

// The issues can start at these times: each in its window, after its discussion, and on its own.
pub spec fn allow(windows: [Window], starts: [Int]) -> Bool {
  starts.size == windows.size
    and (every at, window in windows { window.holds(starts[at]) })
    and (every at, window in windows {
      if window.discussion is some(first) {
        first < windows.size and starts[first] + windows[first].minutes <= starts[at]
      }
    })
    and every a, first in windows {
      every b, second in windows {
        a == b or starts[a] + first.minutes <= starts[b] or starts[b] + second.minutes <= starts[a]
      }
    }
}

pub spec fn Window.holds(self, start: Int) -> Bool { @from <= start and start + @minutes <= @until }

pub spec fn loses_nothing(before: [Window], after: [Window]) -> Bool {
  every starts: List<Int> {
    if allow(before, starts) { allow(after, starts) }
  }
}

pub spec fn allow_nothing(windows: [Window]) -> Bool {
  every starts: List<Int> { not allow(windows, starts) }
}

// A window's position, and when its issue ends.
pub data Placement { at: Size, end: Int }

// The windows' positions, by when they close. Short issues are last, as they can fill gaps later.
pub fn by_urgency(windows: [Window]) -> List<Size> {
  List
    .filled_by(windows.size, at => Size(at))
    .sorted_by(at => (windows[at].until, -windows[at].minutes))
}

fn Window.is_within(self, span: Span) -> Bool { span.from <= @from and @until <= span.until }

data Span { from: Int, until: Int }

// Narrows the windows as far as they force each other, and returns false if they can't all be kept.
pub fn narrow(edit windows: List<Window>) -> Bool {
  claim if result { loses_nothing(old windows, windows) } else { allow_nothing(old windows) }

  loop {
    invariant loses_nothing(old windows, windows)

    before = copy windows
    put_votes_last(edit windows)
    for span in crowded_spans(windows) {
      if not make_room(edit windows, span) { return false }
    }

    if windows == before { return true }
  }
}

fn put_votes_last(edit windows: List<Window>) {
  claim loses_nothing(old windows, windows)

  for at in 0..windows.size {
    vote = windows[at]
    first = vote.discussion else continue
    discussion = windows[first]
    windows[at].from = max(vote.from, discussion.from + discussion.minutes)
    windows[first].until = min(discussion.until, vote.until - vote.minutes)
  }
}

// The spans whose own issues leave too little room for the longest one.
fn crowded_spans(windows: [Window]) -> List<Span> {
  longest = windows.map(window => window.minutes).max() else return []
  by_deadline = windows.sorted_by(window => window.until)
  var spans = List<Span>()
  for from in Set.of(windows.map(window => window.from)) {
    var busy = 0
    for window in by_deadline {
      if window.from < from { continue }
      busy += window.minutes
      if from + busy + longest > window.until { spans.push(Span { from, until: window.until }) }
    }
  }

  spans.dedup()
  spans
}

// Some issues have to be held within the span, and this returns false if they don't fit. Any other
// can only use the minutes that they leave spare. So if it's longer than that, it has to end that
// soon after the span begins, or start that near to its end.
fn make_room(edit windows: List<Window>, span: Span) -> Bool {
  claim if result { loses_nothing(old windows, windows) } else { allow_nothing(old windows) }

  busy = windows.sum(window => if window.is_within(span) { Int(window.minutes) } else { 0 })
  if busy == 0 { return true }
  spare = span.until - span.from - busy
  prove every starts: List<Int> {
    if allow(windows, starts) { all_leave_room(windows, starts, span, spare) }
  } by {
    others_use_spare_minutes(windows, starts, span, spare)
  }

  if spare < 0 { return false }
  for edit window in windows { window = window.kept_clear(span, spare) }
  true
}

fn Window.kept_clear(self, span: Span, spare: Int) -> Window {
  claim result.minutes == @minutes and result.discussion == @discussion
  claim every start: Int {
    if @holds(start) and 0 <= spare < span.until - span.from and @leaves_room(start, span, spare) {
      result.holds(start)
    }
  }

  if @is_within(span) or @minutes <= spare { return self }
  end_if_before = span.from + spare
  start_if_after = span.until - spare
  Window {
    ..self,
    from: if @from + @minutes > end_if_before { max(@from, start_if_after) } else { @from },
    until: if @until - @minutes < start_if_after { min(@until, end_if_before) } else { @until },
  }
}
