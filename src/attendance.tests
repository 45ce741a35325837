import ./samples { expert, issue }

fn with_a_pause() -> List<Slot> {
  [
    Slot { issue: issue(1, 10, "Ana"), start: 0, end: 10 },
    Slot { issue: issue(2, 20, "Bo Cy"), start: 10, end: 30 },
    Slot { issue: issue(3, 5, "Ana Bo"), start: 37, end: 42 },
  ]
}

test "an expert waits through other people's items, and through pauses" {
  expect stay("Ana", with_a_pause()) == Stay { joins: 0, leaves: 42, waiting: 27 }
  expect stay("Bo", with_a_pause()) == Stay { joins: 10, leaves: 42, waiting: 7 }
  expect stay("Cy", with_a_pause()) == Stay { joins: 10, leaves: 30, waiting: 0 }
  expect stay("Di", with_a_pause()) is none
}

test "the total counts each expert's minutes" {
  experts = [expert("Ana"), expert("Bo"), expert("Cy")]
  meeting = Meeting { start: 0, end: 60, experts, issues: with_a_pause().map(slot => slot.issue) }
  expect total_waiting(meeting, with_a_pause()) == 34
}
