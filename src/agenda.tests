import ./samples { expert, issue }

fn talk(start: Minute, end: Minute) -> Slot { Slot { issue: issue(1, 20, "Ana Bo"), start, end } }

fn vote(start: Minute, end: Minute) -> Slot {
  Slot { issue: issue(2, 5, "Bo", vote_on: 1), start, end }
}

fn sample() -> Meeting {
  experts = [expert("Ana", from: 15, until: 50), expert("Bo")]
  Meeting { start: 10, end: 60, experts, issues: [vote(0, 0).issue, talk(0, 0).issue] }
}

fn fault(slots: [Slot]) -> Fault? { find_fault(sample(), slots) }

test "an agenda may touch every boundary, and may pause" {
  expect fault([talk(15, 35), vote(35, 40)]) is none
  expect fault([talk(30, 50), vote(55, 60)]) is none
}

test "a missing, repeated or unselected issue is a fault" {
  extra = Slot { issue: issue(3, 5, ""), start: 40, end: 45 }
  expect fault([talk(15, 35)]) == :wrong_issues
  expect fault([talk(15, 35), vote(35, 40), vote(40, 45)]) == :wrong_issues
  expect fault([talk(15, 35), vote(35, 40), extra]) == :wrong_issues
}

test "a cut, an overlap or a time outside the meeting is a fault" {
  expect fault([talk(15, 34), vote(35, 40)]) == :wrong_times
  expect fault([talk(15, 35), vote(34, 39)]) == :wrong_times
  expect fault([talk(9, 29), vote(35, 40)]) == :wrong_times
  expect fault([talk(15, 35), vote(56, 61)]) == :wrong_times
}

test "an expert has to be available for the whole item" {
  expect fault([talk(14, 34), vote(35, 40)]) == :unavailable(1, "Ana")
  expect fault([talk(31, 51), vote(55, 60)]) == :unavailable(1, "Ana")
}

test "an issue with a fixed time can't start a minute early or late" {
  lunch = issue(1, 10, "", at: 30)
  meeting = Meeting { start: 0, end: 60, experts: [], issues: [lunch] }
  expect find_fault(meeting, [Slot { issue: lunch, start: 30, end: 40 }]) is none
  start = each(29, 31)
  expect find_fault(meeting, [Slot { issue: lunch, start, end: start + 10 }])
    == :moved(1, Time { minute: 30 })
}

test "the old agenda runs without pauses, even if that puts a vote first" {
  expect by_topic(sample()) == [vote(10, 15), talk(15, 35)]
  expect fault(by_topic(sample())) == :early_vote(2, 1)
}
