// Whether a meeting has any valid agenda, however much waiting it has. `--fit` asks this thousands
// of times, which the search for the least waiting is far too slow for.
//
// It has two ways to find out. Splitting windows is quick if the trouble is in a few issues, and
// packing is quick if it's in many that are alike.
import random
import ./agenda { Slot }
import ./backlog { Issue }
import ./meeting { Meeting }
import ./packing { Outcome }
import ./problem { Problem }
import ./widths { Width }
import ./windows as narrowing { Turn, Window }

pub type Answer = possible(List<Slot>) | impossible | cut_short

pub fn check(meeting: Meeting, width: Width) -> Answer {
  claim if result is :possible(slots) { agenda.is_valid(meeting, slots) }
  claim if result is :impossible { agenda.is_impossible(meeting) }

  match settle(windows_of(Problem(meeting)), width) {
    :found(turns) => :possible(timed(meeting, turns))
    :impossible => :impossible
    :cut_short => :cut_short
  }
}

// One try settles most meetings. After that the two ways take turns with more and more width, so
// that little time is spent on the one that doesn't suit.
fn settle(windows: [Window], width: Width) -> Outcome {
  claim if result is :impossible { narrowing.allow_nothing(windows) }

  first = search_by_splitting(windows, tries: 1)
  if first is not :cut_short { return first }
  for pass_width in widths.of_passes(width) {
    packed = packing.search(windows, pass_width)
    if packed is not :cut_short { return packed }
    outcome = search_by_splitting(windows, tries: pass_width)
    if outcome is not :cut_short { return outcome }
  }

  :cut_short
}

// Tries the agenda that always takes the most urgent issue next. If that runs late, some less
// urgent issue was in the way, and the search goes on once with that issue earlier and once with it
// later. This is Carlier's method for scheduling one machine.
fn search_by_splitting(widest: [Window], tries: Int) -> Outcome {
  claim if result is :impossible { narrowing.allow_nothing(widest) }

  var untried: List<List<Window>> = [copy widest]
  var rng = random.new(0)  // The seed is fixed, so that a meeting always gets the same answer.
  for _ in 0..tries {
    invariant cover(untried, widest)

    var windows = untried.pop() else break
    if not narrowing.narrow(edit windows) {
      // Going back just to the latest choice could spend the whole width under one early mistake.
      if not untried.is_empty() { untried.swap(rng.below(untried.size), untried.size - 1) }
      continue
    }

    turns = most_urgent_first(windows)
    late = turns.find_where(turn => turn.end > windows[turn.at].until) else return :found(turns)

    untried.append(split(windows, obstacle(windows, turns[..late + 1])))
  }

  if untried.is_empty() { :impossible } else { :cut_short }
}

// Whatever times the windows allow, one of the options allows too.
spec fn cover(options: [List<Window>], windows: [Window]) -> Bool {
  every starts: List<Int> {
    if narrowing.allow(windows, starts) {
      any option in options { narrowing.allow(option, starts) }
    }
  }
}

fn windows_of(problem: Problem) -> List<Window> {
  claim if narrowing.allow_nothing(result) { agenda.is_impossible(problem.meeting) }

  windows = problem.items.map(item => Window {
    minutes: item.minutes,
    from: item.earliest_start,
    until: item.latest_end,
    discussion: item.discussion,
  })

  prove every slots: List<Slot> {
    if agenda.is_valid(problem.meeting, slots) {
      narrowing.allow(windows, starts_of(problem.meeting, slots))
    }
  } by {
    agenda.has_one_slot_for_each_issue(problem.meeting, slots)
  }

  windows
}

spec fn starts_of(meeting: Meeting, slots: [Slot]) -> [Int] {
  meeting.issues.map(issue => start_of(issue, slots))
}

spec fn start_of(issue: Issue, slots: [Slot]) -> Int {
  claim if any slot in slots { slot.issue == issue } {
    any slot in slots { slot.issue == issue and slot.start == result }
  }

  at = slots.find_where(slot => slot.issue == issue) else return 0
  slots[at].start
}

// In narrowed windows a discussion is ready sooner than its vote and is more urgent, so it's first.
fn most_urgent_first(windows: [Window]) -> List<Turn> {
  var left = narrowing.by_urgency(windows), turns = List<Turn>(), now = 0
  while left.min_by(at => windows[at].from) is some(first_ready) {
    now = max(now, windows[first_ready].from)
    next = left.find_where(at => windows[at].from <= now) else panic("one is ready by now")
    at = left.remove(next)
    now += windows[at].minutes
    turns.push(Turn { at, end: now })
  }

  turns
}

// The last of these turns ends too late. Returns the nearest one before it that's less urgent, with
// the time by which that would have had to end.
fn obstacle(windows: [Window], turns: [Turn]) -> Turn {
  late = turns[turns.size - 1]
  deadline = windows[late.at].until
  found = turns.last_where(turn => windows[turn.at].until > deadline)
    else panic("narrowing finds any issues that are too long for the time that they share")
  Turn { at: found.at, end: found.end - (late.end - deadline) }
}

// Either the issue ends by that time, or it ends after it.
fn split(windows: [Window], turn: Turn) -> List<List<Window>> {
  claim cover(result, windows)

  var earlier = copy windows, later = copy windows
  earlier[turn.at].until = turn.end
  later[turn.at].from = turn.end + 1 - windows[turn.at].minutes
  [later, earlier]
}

// It isn't proved that these turns make a valid agenda, so that's checked here.
fn timed(meeting: Meeting, turns: [Turn]) -> List<Slot> {
  claim agenda.is_valid(meeting, result)

  slots = turns.map(turn => {
    issue = meeting.issues[turn.at]
    Slot { issue, start: turn.end - issue.minutes, end: turn.end }
  })

  agenda.assert_valid(meeting, slots, "the quick search")
  slots
}
