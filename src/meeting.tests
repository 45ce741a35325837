import ./clock { Time }
import ./samples { expert, issue }

fn hour_long() -> Backlog {
  Backlog {
    start: Time { minute: 540 },
    end: Time { minute: 600 },
    experts: [expert("Ana"), expert("Bo"), expert("Cy")],
    issues: [
      Issue { ..issue(1, 30, "Cy"), topic: "Layout" },
      issue(2, 20, "Bo"),
      Issue { ..issue(3, 15, "Ana"), topic: "Color", priority: 1 },
      Issue { ..issue(4, 5, "Bo"), status: :done },
      Issue { ..issue(5, 5, "Bo"), status: :deferred },
      issue(6, 5, "Ana", vote_on: 4),
      issue(7, 5, "Bo", vote_on: 5),
      issue(8, 5, "Bo", vote_on: 2),
    ],
  }
}

// This calls the real Go module, with every field that it reads making a difference.
test "the meeting has the old module's issues in its order, and the experts whom they need" {
  meeting = select(hour_long())
  expect meeting.issues.map(it => it.id) == [3, 6, 1]
  expect meeting.experts.map(it => it.name) == ["Ana", "Cy"]
}

test "a backlog may be empty" {
  expect select(Backlog { ..hour_long(), issues: [] }).issues.is_empty()
}

table Wrong           | ids: [Id] {
  unknown             | [9]
  repeated            | [3, 3]
  not_open            | [4]
  too_long            | [1, 2, 3]
  deferred_discussion | [7]
  missing_discussion  | [8]
}

test "a wrong answer from the old module is refused" {
  Legacy.agenda.answer_next(copy each(Wrong.all).ids)
  expect select(hour_long()) fails BadSelection {}
}
