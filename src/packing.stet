// The quick search's second method. It goes through the day, and tries each issue that could come
// next. It's quick where many issues are alike, as when a few lengths have to fill the gaps between
// guests. Of two that are as long it only tries the more urgent, and it remembers where it got
// stuck.
import ./answer { Answer }
import ./ceiling { Ceiling }
import ./windows as narrowing { Placement, Window }

part proofs/packing

// Keeps at most `width` partial agendas for each issue.
pub fn search(widest: [Window], width: Int) -> Answer<List<Placement>> {
  claim if result is :impossible { narrowing.allow_nothing(widest) }

  var windows = copy widest
  if not narrowing.narrow(edit windows) { return :impossible }
  start = windows.map(window => window.from).min() else return :found([])
  var progress = Progress { steps_left: i128(width) * windows.size, stuck_from: Map() }

  // Most lengths are multiples of five minutes, and a few others can spoil the first ceiling.
  ceilings = [Ceiling(windows, grain: 1), Ceiling(windows, grain: 5)]
  finish(windows, ceilings, narrowing.by_urgency(windows), start, edit progress)
}

data Progress {
  steps_left: i128,
  stuck_from: Map<List<Size>, Int>,  // These issues can't all be held from this time on.
}

// Tries to hold the issues that are left, from `now` on. They're listed most urgent first.
fn finish(
  windows: [Window],
  ceilings: [Ceiling],
  left: List<Size>,
  now: Int,
  edit progress: Progress,
) -> Answer<List<Placement>> {
  proved require every it in ceilings { it.bounds(windows) }
  proved require left.all_distinct(at => at)
  proved require progress.is_true_of(windows)
  claim progress.is_true_of(windows)
  claim if result is :impossible { is_stuck(windows, left, now) }

  if left.is_empty() { return :found([]) }
  if left.any(at => now + windows[at].minutes > windows[at].until) { return :impossible }
  if ceilings.first_where(it => not it.has_room(left, now)) is some(low) {
    prove every starts: List<Int> { not can_finish(windows, left, now, starts) } by {
      stays_under_ceiling(windows, low, left, now, starts)
    }

    return :impossible
  }

  if progress.stuck_from.get(left) is some(time) and time <= now { return :impossible }
  if progress.steps_left == 0 { return :cut_short }
  progress.steps_left -= 1

  discussions = left.filter_map(at => windows[at].discussion)
  choices = ready(windows, left, now)
  var tried = List<Size>()
  for done, at in choices {
    invariant progress.is_true_of(windows)
    invariant every had in tried { choices.has(had) and leads_nowhere(windows, left, now, had) }
    invariant every had in choices[..done] { leads_nowhere(windows, left, now, had) }

    if not discussions.has(at)
        and tried.find_where(it => goes_before(windows[it], windows[at], now)) is some(twin) {
      proof twin_leads_nowhere(windows, left, now, tried[twin], at)
      continue
    }

    end = max(now, windows[at].from) + windows[at].minutes
    match finish(windows, ceilings, left.filter(it => it != at), end, edit progress) {
      :found(placements) => return :found([Placement { at, end }] + placements)
      :impossible => tried.push(at)
      :cut_short => return :cut_short
    }
  }

  proof one_comes_next(windows, left, now)
  progress.stuck_from[left] = now
  :impossible
}

// The issues that aren't waiting for a discussion. Those that can start soonest are first.
fn ready(windows: [Window], left: [Size], now: Int) -> List<Size> {
  claim every at in result { is_ready(windows, left, at) }
  claim every at in left {
    if is_ready(windows, left, at) { result.has(at) }
  }

  left
    .filter(at => windows[at].discussion is not some(first) or not left.has(first))
    .sorted_by(at => max(now, windows[at].from))
}

// If the other issue came next and had no votes, the two could change places.
fn goes_before(first: Window, other: Window, now: Int) -> Bool {
  first.minutes == other.minutes
    and first.from <= max(now, other.from)
    and first.until <= other.until
}
