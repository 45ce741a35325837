import ./backlog { Backlog, Issue }
import ./drawn
import ./model
import ./samples { expert, issue }

test "the old agenda is kept if nothing has less waiting" {
  issues = [issue(1, 10, "Ana"), issue(2, 10, "Bo"), issue(3, 10, "Bo")]
  plan = make(Meeting { start: 0, end: 60, experts: [expert("Ana"), expert("Bo")], issues }, 256)
  expect plan.slots == plan.by_topic
}

test "an old agenda that isn't valid is replaced, even by one with more waiting" {
  experts = [expert("Ana"), expert("Bo", until: 10), expert("Cy", from: 25)]
  issues = [issue(1, 10, "Ana Bo"), issue(2, 10, "Ana Cy")]
  plan = make(Meeting { start: 0, end: 60, experts, issues }, 256)
  expect attendance.total_waiting(plan.meeting, plan.by_topic) == 0
  expect attendance.total_waiting(plan.meeting, plan.slots) == 15
}

test "a plan has the model's least waiting, and is refused only if the model finds none" (
  seed: u64,
) {
  meeting = drawn.random_meeting(seed, issue_count: 4, most_spare: 5)
  match model.least_waiting(meeting) {
    some(least) => expect attendance.total_waiting(meeting, make(meeting, 256).slots) == least
    none => expect make(meeting, 256) fails :impossible | :overbooked(_)
  }
}

// From 09:00 to 14:40, with no minute to spare. The talk doesn't fit between the guests or after
// them. The issues can be held in this order, and they're numbered in it.
fn day_with_a_talk() -> Meeting {
  minutes_and_experts = """
    5 A, 10 F, 15 C E, 5 E, 15 D, 15 F E, 10 E C, 5 C, 10 D F, 15 E, 5 B, 5 C, 5 E, 15 E F, 5 D E,
    10 C D, 5 F D, 60 Speaker, 10 E F Guest1, 10 D C, 15 D B, 10 E, 10 C F Guest2, 15 C B, 10 F E,
    5 F A, 5 A Guest3, 15 C, 15 F, 5 C
    """

  var issues = List<Issue>()
  for entry in minutes_and_experts.split(',') {
    (digits, some(needed)) = entry.trim().cut(' ') else panic("each needs someone")
    minutes = digits.to_int() else panic("each begins with its minutes")
    issues.push(issue(issues.size + 1, minutes, needed))
  }

  visitors = [
    expert("Speaker", from: 600),
    expert("Guest1", 750, 770),
    expert("Guest2", 795, 815),
    expert("Guest3", 835, 850),
  ]
  regulars = "A B C D E F".words().map(name => expert(name))
  Meeting { start: 540, end: 880, experts: regulars + visitors, issues }
}

test "a long talk that has to come before three guests doesn't get the meeting refused" {
  set_time_limit(120s)
  day = day_with_a_talk()
  meeting = Meeting { ..day, issues: day.issues.reversed() }
  expect agenda.find_fault(meeting, agenda.by_topic(meeting)) is not none
  expect make(meeting, widths.default_for(meeting)).slots.size == 30
}

test "a long talk that has to come before three guests doesn't leave the old agenda unimproved" {
  set_time_limit(120s)
  meeting = day_with_a_talk()
  expect agenda.find_fault(meeting, agenda.by_topic(meeting)) is none
  plan = make(meeting, widths.default_for(meeting))
  expect 2 * attendance.total_waiting(meeting, plan.slots)
    < attendance.total_waiting(meeting, plan.by_topic)
}

test "with fixed times, a plan has the model's least waiting, and is refused only if it has none" {
  set_time_limit(120s)
  var impossible = 0, with_waiting = 0
  for seed in 0..1000 {
    meeting = drawn.announced_meeting(u64(seed), issue_count: 1 + seed % 10, most_spare: 12)
    least = model.least_waiting_by_table(meeting) else {
      expect make(meeting, 10_000) fails :impossible | :overbooked(_)
      impossible += 1
      continue
    }

    plan = make(meeting, 10_000)
    expect plan.is_least and attendance.total_waiting(meeting, plan.slots) == least
    fixed = plan.slots.filter(slot => slot.issue.at is not none)
    expect fixed.all(slot => slot.issue.at?.minute == slot.start)
    if least > 0 and not fixed.is_empty() { with_waiting += 1 }
  }

  expect impossible > 100 and with_waiting > 100
}

// The issues are multiples of one length, and come to one more of it than the gaps can take. So the
// meeting is impossible, even if there are enough minutes in all.
test "a day whose gaps plainly can't take its issues is called impossible, at any width" {
  var refused = 0
  for seed in 0..100 {
    Backlog { start, end, experts, issues: talks } = drawn.day_of_talks(u64(seed))
    unit = [10, 15, 20][seed % 3]
    var room = 0, now = Int(start.minute)
    for guest in experts[1..] {
      room += (guest.from.minute - now) / unit
      now = guest.until.minute
    }

    room += (end.minute - now) / unit
    var issues = copy talks, left = room + 1
    while left > 0 {
      units = min(1 + issues.size % (1 + seed % 4), left)
      issues.push(issue(issues.size + 1, units * unit, "Ana"))
      left -= units
    }

    if start.minute + issues.sum(it => it.minutes) > end.minute { continue }
    meeting = Meeting { start: start.minute, end: end.minute, experts, issues }
    for width in [1, 100] { expect make(meeting, width) fails :impossible }
    refused += 1
  }

  expect refused > 50
}
