// These call the real Go module.
import ./backlog { Expert }
import ./clock { Time }
import ./drawn
import ./legacy { Legacy }
import ./model
import ./samples { around_guests, expert, issue }
import ./feasibility

fn usual_plan(backlog: Backlog, width: Width) -> Plan? {
  selected = meeting.select(backlog)
  plan.make(selected, width) catch _ { none }
}

test "at any width, the plan is the usual one for the issues that aren't left out" {
  has_fixed_times = each(false, true)
  for seed in 0..400 {
    issue_count = 1 + seed % 16
    backlog = if has_fixed_times {
      drawn.announced_backlog(u64(seed), issue_count)
    } else {
      drawn.random_backlog(u64(seed), issue_count)
    }

    for width in [1, 2, 100] {
      fitted = make(backlog, width)
      listed = fitted.left_out.map(left => left.issue.id)
      held = fitted.plan.slots.map(slot => slot.issue.id)
      open = backlog.issues.filter(it => it.status == :open).map(it => it.id)
      expect (listed + held).sorted() == open.sorted()

      issues = backlog.issues.map(it => {
        Issue { ..it, status: if listed.has(it.id) { :deferred } else { it.status } }
      })

      if usual_plan(Backlog { ..backlog, issues }, width) is some(same) {
        expect fitted.plan == same
      }

      if usual_plan(backlog, width) is some(same) { expect fitted.plan == same }
    }
  }
}

test "a fixed time has no effect on an issue that's done, deferred or not selected" (seed: u64) {
  backlog = drawn.announced_backlog(seed, issue_count: 8)
  selected = meeting.select(backlog).issues
  expect usual_plan(backlog, 100) == usual_plan(times_only_for(backlog, selected), 100)

  open = backlog.issues.filter(it => it.status == :open)
  expect make(backlog, 100) == make(times_only_for(backlog, open), 100)
}

fn times_only_for(backlog: Backlog, kept: [Issue]) -> Backlog {
  issues = backlog.issues.map(it => if kept.has(it) { it } else { Issue { ..it, at: none } })
  Backlog { ..backlog, issues }
}

test "a meeting that gets an agenda keeps it, even if the quick search is cut short" {
  backlog = around_guests([expert("Ana", 10, 20)], [1, 3, 3, 8, 3], end: 28)
  expect feasibility.check(meeting.select(backlog), 1) is :cut_short
  fitted = make(backlog, 1)
  expect fitted.left_out.is_empty() and fitted.plan == usual_plan(backlog, 1)
}

test "if the search for less waiting finds no agenda, the one from choosing is kept" {
  backlog = around_guests([expert("Ana", 10, 20)], [8, 10, 8], end: 36)
  expect usual_plan(backlog, 1) is none
  fitted = make(backlog, 1)
  expect fitted.left_out.is_empty()
  expect fitted.plan.slots.map(slot => slot.issue.id) == [3, 1, 2, 4]
}

test "an issue that was taken can't be lost by the old module" {
  Legacy.agenda.answer_next([1, 2])
  Legacy.agenda.answer_next([1])
  expect make(around_guests([expert("Ana", 10, 20)], [10], end: 30), none) fails BadSelection {}
}

// Eight talks, each at a fixed time or by a guest who's there for just that long, and then Ana's
// issues. The last two have the lowest priority.
fn around_eight_talks(are_fixed: Bool) -> Backlog {
  talks = [(790, 20), (680, 20), (545, 15), (895, 30), (610, 15), (965, 30), (750, 20), (720, 15)]
  var experts: List<Expert> = [expert("Ana")], issues = List<Issue>()
  for (start, minutes) in talks {
    id = issues.size + 1
    experts.push(expert("Guest{id}", start, start + minutes))
    issues.push(
      if are_fixed { issue(id, minutes, "", at: start) } else { issue(id, minutes, "Guest{id}") }
    )
  }

  for minutes in [20, 20, 15, 15, 20, 15, 20, 20, 15, 15, 20, 20, 15, 20, 15, 20, 15, 15, 20] {
    issues.push(issue(issues.size + 1, minutes, "Ana"))
  }

  issues = issues.map(it => Issue { ..it, priority: if it.id <= 25 { 5 } else { 0 } })
  Backlog { start: Time { minute: 540 }, end: Time { minute: 1020 }, experts, issues }
}

test "#25's slot doesn't go to #27, which is longer and has a lower priority" {
  fitted = make(around_eight_talks(are_fixed: each(false, true)), 1000)
  expect fitted.left_out.map(left => left.issue.id) == [26, 27]
}

test "at any width, no issue is left out that could have the slot of one taken after its turn" {
  set_time_limit(120s)
  var cut_short = 0, wronged = List<(Int, Int, Int)>()
  for seed in 0..300 {
    backlog = drawn.gapped_backlog(u64(seed))
    for width in [1, 2, 5] {
      fitted = make(backlog, width)
      for left in fitted.left_out {
        if model.has_room_for(backlog, fitted.plan.slots, left.issue) {
          wronged.push((seed, width, left.issue.id))
        }
      }

      if fitted.left_out.any(left => left.reason is :not_found) { cut_short += 1 }
    }
  }

  expect wronged == []
  expect cut_short > 50
}
