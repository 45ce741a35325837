import ./backlog { Issue }
import ./samples { expert, issue }

// The starts in an hour that already has #1 from minute 10 to 20, and #2 from 35 to 45.
fn starts(added: List<Issue>) -> List<(Int, Int)>? {
  placed = [
    Slot { issue: issue(1, 10, ""), start: 10, end: 20 },
    Slot { issue: issue(2, 10, ""), start: 35, end: 45 },
  ]

  issues = placed.map(slot => slot.issue) + added
  slots = try fill(Meeting { start: 0, end: 60, experts: [expert("Ana", 21, 55)], issues }, placed)
  slots.map(slot => (Int(slot.issue.id), Int(slot.start)))
}

test "an issue gets the first pause that's long enough, and nothing moves for it" {
  expect starts([issue(3, 10, "")]) == [(3, 0), (1, 10), (2, 35)]
  expect starts([issue(3, 15, "")]) == [(1, 10), (3, 20), (2, 35)]
  expect starts([issue(3, 16, "")]) is none
}

test "it keeps to its expert's times and its fixed time" {
  expect starts([issue(3, 14, "Ana")]) == [(1, 10), (3, 21), (2, 35)]
  expect starts([issue(3, 15, "Ana")]) is none
  expect starts([issue(3, 5, "", at: 50)]) == [(1, 10), (2, 35), (3, 50)]
  expect starts([issue(3, 5, "", at: 31)]) is none
}

test "a vote goes after its discussion, whether that's on the agenda or added too" {
  expect starts([issue(3, 5, "", vote_on: 2)]) == [(1, 10), (2, 35), (3, 45)]
  expect starts([issue(3, 12, ""), issue(4, 5, "", vote_on: 3)])
    == [(1, 10), (3, 20), (2, 35), (4, 45)]
}
