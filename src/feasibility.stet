// The "quick search" of the README: whether a meeting has any valid agenda, however much waiting it
// has. A plain run asks once, in plan.stet, to refuse an impossible meeting promptly. `--fit` asks
// thousands of times, which the search for less waiting is far too slow for.
//
// This file converts the meeting into windows, and shares the width between two methods. The one
// in splitting.stet is quick if the trouble is in a few issues, and the one in packing.stet if it's
// in many that are alike.
import ./agenda { Slot }
import ./answer { Answer }
import ./backlog { Issue }
import ./meeting { Meeting }
import ./packing
import ./problem { Problem }
import ./splitting
import ./widths { Width }
import ./windows as narrowing { Placement, Window }

pub fn check(meeting: Meeting, width: Width) -> Answer<List<Slot>> {
  claim if result is :found(slots) { agenda.is_valid(meeting, slots) }
  claim if result is :impossible { agenda.is_impossible(meeting) }

  match settle(windows_of(Problem(meeting)), width) {
    :found(placements) => :found(timed(meeting, placements))
    :impossible => :impossible
    :cut_short => :cut_short
  }
}

// One try settles most meetings. After that the two methods alternate, with more and more width, so
// that little time is spent on the one that doesn't suit.
fn settle(windows: [Window], width: Width) -> Answer<List<Placement>> {
  claim if result is :impossible { narrowing.allow_nothing(windows) }

  first = splitting.search(windows, width: 1)
  if first is not :cut_short { return first }
  for pass_width in widths.of_passes(width) {
    packed = packing.search(windows, pass_width)
    if packed is not :cut_short { return packed }
    split = splitting.search(windows, pass_width)
    if split is not :cut_short { return split }
  }

  :cut_short
}

fn windows_of(problem: Problem) -> List<Window> {
  claim if narrowing.allow_nothing(result) { agenda.is_impossible(problem.meeting) }

  windows = problem.items.map(item => Window {
    minutes: item.minutes,
    from: item.earliest_start,
    until: item.latest_end,
    discussion: item.discussion,
  })

  prove every slots: List<Slot> {
    if agenda.is_valid(problem.meeting, slots) {
      narrowing.allow(windows, starts_of(problem.meeting, slots))
    }
  } by {
    agenda.has_one_slot_for_each_issue(problem.meeting, slots)
  }

  windows
}

spec fn starts_of(meeting: Meeting, slots: [Slot]) -> [Int] {
  meeting.issues.map(issue => start_of(issue, slots))
}

spec fn start_of(issue: Issue, slots: [Slot]) -> Int {
  claim if any slot in slots { slot.issue == issue } {
    any slot in slots { slot.issue == issue and slot.start == result }
  }

  at = slots.find_where(slot => slot.issue == issue) else return 0
  slots[at].start
}

// It isn't proved that these placements make a valid agenda, so that's checked here.
fn timed(meeting: Meeting, placements: [Placement]) -> List<Slot> {
  claim agenda.is_valid(meeting, result)

  slots = placements.map(placement => {
    issue = meeting.issues[placement.at]
    Slot { issue, start: placement.end - issue.minutes, end: placement.end }
  })

  agenda.assert_valid(meeting, slots, "the quick search")
  slots
}
