import ./backlog { Expert, Issue }
import ./model
import ./samples { expert, issue }

fn overbooking(experts: List<Expert>, issues: List<Issue>) -> Overbooking? {
  Problem(Meeting { start: 0, end: 60, experts, issues }).find_overbooking()
}

test "an expert's issues have to fit in their time" {
  issues = [issue(1, 10, "Ana"), issue(2, 30, ""), issue(3, 11, "Ana")]
  expect overbooking([expert("Ana", 20, 41)], issues) is none
  expect overbooking([expert("Ana", 20, 40)], issues)
    == Overbooking { issues: [1, 3], minutes: 21, from: 20, until: 40 }
}

test "an issue's experts have to be there together" {
  expect overbooking([expert("Ana", until: 20), expert("Bo", from: 30)], [issue(1, 5, "Ana Bo")])
    == Overbooking { issues: [1], minutes: 5, from: 30, until: 20 }
}

test "a discussion has to leave room for its vote, even at the start of the day" {
  issues = [issue(1, 10, ""), issue(2, 5, "Ana", vote_on: 1)]
  expect overbooking([expert("Ana", until: 14)], issues)
    == Overbooking { issues: [1], minutes: 10, from: 0, until: 9 }
  expect overbooking([expert("Ana", until: 2)], issues)
    == Overbooking { issues: [1, 2], minutes: 15, from: 0, until: 2 }
}

test "a meeting that has a valid agenda is never called overbooked" (seed: u64) {
  meeting = model.random_meeting(seed, issue_count: 4, most_spare: 5)
  if Problem(meeting).find_overbooking() is not none { expect model.least_waiting(meeting) is none }
}
