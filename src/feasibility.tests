import ./backlog { Issue }
import ./clock { Length }
import ./drawn
import ./model
import ./samples { around_guests, expert }
import ./trial

// Two guests leave gaps of 12, 12 and 6 minutes, and the other issues take 30 in all.
fn answer_for(lengths: [Length], width: Width) -> Answer<List<Slot>> {
  backlog = around_guests([expert("Ana", 12, 17), expert("Bo", 29, 34)], lengths, end: 40)
  check(trial.meeting_of(backlog, backlog.issues), width)
}

test "issues have to fit in the gaps, and not just in the total time" {
  expect answer_for([5, 5, 6, 7, 7], 1000) is :found(_)
  expect answer_for([5, 5, 5, 5, 5, 5], 1000) is :impossible
}

test "a search that's cut short doesn't say either way" {
  expect answer_for([2, 4, 5, 5, 6, 8], 1000) is :found(_)
  expect answer_for([2, 4, 5, 5, 6, 8], 1) is :cut_short
  expect answer_for([1, 3, 6, 6, 7, 7], 1000) is :impossible
  expect answer_for([1, 3, 6, 6, 7, 7], 1) is :cut_short
}

test "a meeting with no issues can be held" {
  expect check(Meeting { start: 0, end: 1, experts: [], issues: [] }, 1) == :found([])
}

test "the answer is the model's, and a narrow search never gives the opposite" {
  var impossible = 0, cut_short = 0
  for seed in 0..1500 {
    meeting = drawn.random_meeting(u64(seed), issue_count: 1 + seed % 9, most_spare: 4)
    is_possible = model.least_waiting_by_table(meeting) is not none
    answer = check(meeting, 1000)
    expect if is_possible { answer is :found(_) } else { answer is :impossible }
    if not is_possible { impossible += 1 }

    narrow = check(meeting, 1)
    expect narrow == answer or narrow is :cut_short
    if narrow is :cut_short { cut_short += 1 }
  }

  expect 300 < impossible < 1200 and cut_short > 0
}

test "an agenda is found for large meetings that are known to have one" {
  for seed in 0..200 {
    day = drawn.crowded_meeting(u64(seed), issue_count: 25 + seed % 40)
    meeting = Meeting { ..day, issues: day.issues.reversed() }
    expect check(meeting, widths.default_for(meeting)) is :found(_)
  }
}

// A meeting's answer usually comes from whichever method is quicker, which could hide the other's
// slips.
test "splitting and packing each give the model's answer" {
  set_time_limit(120s)
  var impossible = 0
  for seed in 0..600 {
    day = drawn.gapped_backlog(u64(seed))
    length = day.end.minute - day.start.minute
    var issues = List<Issue>()
    for next in day.issues {
      if issues.size < 9 and (issues + [next]).sum(it => it.minutes) <= length { issues.push(next) }
    }

    meeting = Meeting { start: day.start.minute, end: day.end.minute, experts: day.experts, issues }
    windows = windows_of(Problem(meeting))
    is_possible = model.can_hold(day, issues)
    if not is_possible { impossible += 1 }
    for answer in [splitting.search(windows, 100_000), packing.search(windows, 100_000)] {
      match answer {
        :found(placements) => expect agenda.find_fault(meeting, timed(meeting, placements)) is none
        :impossible | :cut_short => expect answer is :impossible and not is_possible
      }
    }
  }

  expect 100 < impossible < 500
}
