// The quick search's first method. It tries the agenda that always takes the most urgent issue
// next. If that runs late, some less urgent issue was in the way, and the search goes on once with
// that issue earlier and once with it later. This is Carlier's method for scheduling one machine.
import random
import ./answer { Answer }
import ./windows as narrowing { Turn, Window }

// Tries at most `width` sets of windows.
pub fn search(widest: [Window], width: Int) -> Answer<List<Turn>> {
  claim if result is :impossible { narrowing.allow_nothing(widest) }

  var untried: List<List<Window>> = [copy widest]
  var rng = random.new(0)  // The seed is fixed, so that a meeting always gets the same answer.
  for _ in 0..width {
    invariant cover(untried, widest)

    var windows = untried.pop() else break
    if not narrowing.narrow(edit windows) {
      // Going back just to the latest choice could spend the whole width under one early mistake.
      if not untried.is_empty() { untried.swap(rng.below(untried.size), untried.size - 1) }
      continue
    }

    turns = most_urgent_first(windows)
    late = turns.find_where(turn => turn.end > windows[turn.at].until) else return :found(turns)

    untried.append(split(windows, obstacle(windows, turns[..late + 1])))
  }

  if untried.is_empty() { :impossible } else { :cut_short }
}

// Whatever times the windows allow, one of the options allows too.
spec fn cover(options: [List<Window>], windows: [Window]) -> Bool {
  every starts: List<Int> {
    if narrowing.allow(windows, starts) {
      any option in options { narrowing.allow(option, starts) }
    }
  }
}

// In narrowed windows a discussion is ready sooner than its vote and is more urgent, so it's first.
fn most_urgent_first(windows: [Window]) -> List<Turn> {
  var left = narrowing.by_urgency(windows), turns = List<Turn>(), now = 0
  while left.min_by(at => windows[at].from) is some(first_ready) {
    now = max(now, windows[first_ready].from)
    next = left.find_where(at => windows[at].from <= now) else panic("one is ready by now")
    at = left.remove(next)
    now += windows[at].minutes
    turns.push(Turn { at, end: now })
  }

  turns
}

// The last of these turns ends too late. Returns the nearest one before it that's less urgent, with
// the time by which that would have had to end.
fn obstacle(windows: [Window], turns: [Turn]) -> Turn {
  late = turns[turns.size - 1]
  deadline = windows[late.at].until
  found = turns.last_where(turn => windows[turn.at].until > deadline)
    else panic("narrowing finds any issues that are too long for the time that they share")
  Turn { at: found.at, end: found.end - (late.end - deadline) }
}

// Either the issue ends by that time, or it ends after it.
fn split(windows: [Window], turn: Turn) -> List<List<Window>> {
  claim cover(result, windows)

  var earlier = copy windows, later = copy windows
  earlier[turn.at].until = turn.end
  later[turn.at].from = turn.end + 1 - windows[turn.at].minutes
  [later, earlier]
}
