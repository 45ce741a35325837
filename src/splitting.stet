// The quick search's first method. It tries the agenda that always takes the most urgent issue
// next. If that runs late, some less urgent issue was in the way, and the search goes on once with
// that issue earlier and once with it later. This is Carlier's method for scheduling one machine.
import random
import ./answer { Answer }
import ./windows as narrowing { Placement, Window }

// Tries at most `width` sets of windows.
pub fn search(widest: [Window], width: Int) -> Answer<List<Placement>> {
  claim if result is :impossible { narrowing.allow_nothing(widest) }

  var untried: List<List<Window>> = [copy widest]
  var rng = random.new(0)  // The seed is fixed, so that a meeting always gets the same answer.
  for _ in 0..width {
    invariant cover(untried, widest)

    var windows = untried.pop() else break
    if not narrowing.narrow(edit windows) {
      // Going back just to the latest choice could spend the whole width under one early mistake.
      if not untried.is_empty() { untried.swap(rng.below(untried.size), untried.size - 1) }
      continue
    }

    placements = most_urgent_first(windows)
    late = placements.find_where(it => it.end > windows[it.at].until) else return :found(placements)

    untried.append(split(windows, obstacle(windows, placements[..late + 1])))
  }

  if untried.is_empty() { :impossible } else { :cut_short }
}

// Whatever times the windows allow, one of the options allows too.
spec fn cover(options: [List<Window>], windows: [Window]) -> Bool {
  every starts: List<Int> {
    if narrowing.allow(windows, starts) {
      any option in options { narrowing.allow(option, starts) }
    }
  }
}

// In narrowed windows a discussion is ready sooner than its vote and is more urgent, so it's first.
fn most_urgent_first(windows: [Window]) -> List<Placement> {
  var left = narrowing.by_urgency(windows), placements = List<Placement>(), now = 0
  while left.min_by(at => windows[at].from) is some(first_ready) {
    now = max(now, windows[first_ready].from)
    next = left.find_where(at => windows[at].from <= now) else panic("one is ready by now")
    at = left.remove(next)
    now += windows[at].minutes
    placements.push(Placement { at, end: now })
  }

  placements
}

// The last of these placements ends too late. Returns the nearest one before it that's less urgent,
// with the time by which that would have had to end.
fn obstacle(windows: [Window], placements: [Placement]) -> Placement {
  late = placements[placements.size - 1]
  deadline = windows[late.at].until
  found = placements.last_where(it => windows[it.at].until > deadline)
    else panic("narrowing finds any issues that are too long for the time that they share")
  Placement { at: found.at, end: found.end - (late.end - deadline) }
}

// Either the issue ends by that time, or it ends after it.
fn split(windows: [Window], limit: Placement) -> List<List<Window>> {
  claim cover(result, windows)

  var earlier = copy windows, later = copy windows
  earlier[limit.at].until = limit.end
  later[limit.at].from = limit.end + 1 - windows[limit.at].minutes
  [later, earlier]
}
