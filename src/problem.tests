import ./drawn
import ./model
import ./samples { expert, issue }

fn overbooking(experts: List<Expert>, issues: List<Issue>) -> Overbooking? {
  Problem(Meeting { start: 0, end: 60, experts, issues }).find_overbooking()
}

test "an expert's issues have to fit in their time" {
  issues = [issue(1, 10, "Ana"), issue(2, 30, ""), issue(3, 11, "Ana")]
  expect overbooking([expert("Ana", 20, 41)], issues) is none
  expect overbooking([expert("Ana", 20, 40)], issues)
    == Overbooking { issues: [1, 3], minutes: 21, from: 20, until: 40 }
}

test "an issue's experts have to be there together" {
  expect overbooking([expert("Ana", until: 20), expert("Bo", from: 30)], [issue(1, 5, "Ana Bo")])
    == Overbooking { issues: [1], minutes: 5, from: 30, until: 20 }
}

test "a discussion has to leave room for its vote, even at the start of the day" {
  issues = [issue(1, 10, ""), issue(2, 5, "Ana", vote_on: 1)]
  expect overbooking([expert("Ana", until: 14)], issues)
    == Overbooking { issues: [1], minutes: 10, from: 0, until: 9 }
  expect overbooking([expert("Ana", until: 2)], issues)
    == Overbooking { issues: [1, 2], minutes: 15, from: 0, until: 2 }
}

test "a fixed time has to be inside the meeting, and clear of any other" {
  expect overbooking([], [issue(1, 10, "", at: 50), issue(2, 10, "", at: 40)]) is none
  expect overbooking([], [issue(1, 10, "", at: 50), issue(2, 10, "", at: 41)])
    == Overbooking { issues: [1, 2], minutes: 20, from: 41, until: 60 }
  from = each(51, 1440)
  expect overbooking([], [issue(1, 10, "", at: from)])
    == Overbooking { issues: [1], minutes: 10, from, until: 60 }
  expect Problem(Meeting { start: 30, end: 60, experts: [], issues: [issue(1, 10, "", at: 29)] })
      .find_overbooking()
    == Overbooking { issues: [1], minutes: 10, from: 30, until: 39 }
}

test "a meeting that has a valid agenda is never called overbooked" (seed: u64) {
  meeting = drawn.random_meeting(seed, issue_count: 4, most_spare: 5)
  if Problem(meeting).find_overbooking() is not none { expect model.least_waiting(meeting) is none }
}

fn window(meeting: Meeting, held: Issue) -> (Int, Int) {
  needed = meeting.experts.filter(person => held.experts.has(person.name))
  from = needed.map(person => Int(person.from.minute)) + [meeting.start]
  until = needed.map(person => Int(person.until.minute)) + [meeting.end]
  for_votes = meeting.issues
    .filter(it => it.vote_on == held.id)
    .map(vote => window(meeting, vote).1 - vote.minutes)
  (
    from.max() else panic("it has the start"),
    (until + for_votes).min() else panic("it has the end"),
  )
}

// What a refusal says is proved. This shows that it isn't kept back.
test "issues are named whenever some don't fit between two times" {
  var refusals = 0
  for seed in 0..600 {
    meeting = drawn.random_meeting(u64(seed), issue_count: 1 + seed % 20, most_spare: 5)
    windows = meeting.issues.map(it => (window(meeting, it), it.minutes))
    is_crowded = windows.any((((from, _), _)) => windows.any((((_, until), _)) => {
      inside = windows.filter(it => from <= it.0.0 and it.0.1 <= until)
      not inside.is_empty() and from + inside.sum(it => it.1) > until
    }))

    expect (Problem(meeting).find_overbooking() is not none) == is_crowded
    if is_crowded { refusals += 1 }
  }

  expect 100 < refusals < 500
}
