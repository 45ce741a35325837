// How much can still be held from each minute on. This allows for the minutes that are bound to go
// unused, as when a gap of 45 can only take issues of 20 and 30.
import ./clock { Length }
import ./windows { Window }

pub data Ceiling {
  worths: List<Int>,  // what each issue counts for
  most: List<Int>,    // for each minute, the most that issues held from then on could be worth
}

pub spec fn Ceiling.bounds(self, windows: [Window]) -> Bool { @bounds_from(0, windows) }

// The ceiling never rises, and falls by at least an issue's worth while that's held.
spec fn Ceiling.bounds_from(self, from: Size, windows: [Window]) -> Bool {
  @worths.size == windows.size
    and (every window in windows { window.until < @most.size })
    and every now in from..@most.size {
      (every later in now..@most.size { 0 <= @most[later] <= @most[now] })
        and every at, window in windows {
          if window.holds(now) { @worths[at] + @most[now + window.minutes] <= @most[now] }
        }
    }
}

// Each issue may be held any number of times, which is what makes this quick to work out.
pub fn Ceiling.new(windows: [Window], grain: Length) -> Ceiling {
  claim result.bounds(windows)

  worths = windows.map(window => worth(window, grain))
  end = Size(windows.map(window => window.until).max() else 0)
  var most = List.filled(end + 1, 0)
  for now in reverse 0..end {
    // The ceiling is right for the minutes that have been filled in.
    invariant most.size == end + 1 and Ceiling { worths, most }.bounds_from(now, windows)

    var best = most[now + 1]
    for at, window in windows {
      invariant best >= most[now + 1]
      invariant every had in 0..at {
        if windows[had].holds(now) { worths[had] + most[now + windows[had].minutes] <= best }
      }

      if now < window.from or now + window.minutes > window.until { continue }
      best = max(best, worths[at] + most[now + window.minutes])
    }

    most[now] = best
  }

  Ceiling { worths, most }
}

// Any worths would give a true ceiling. An issue is worth its minutes, rounded down to the grain.
// If its window can't hold it twice it's worth a day more, so that nothing is run through its slot.
fn worth(window: Window, grain: Length) -> Int {
  is_tight = window.until < window.from + 2 * window.minutes
  window.minutes / grain * grain + if is_tight { 24 * 60 } else { 0 }
}

pub fn Ceiling.has_room(self, left: [Size], now: Int) -> Bool {
  left.sum(at => @worths[at]) <= @most[now]
}
