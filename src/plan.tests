import ./model
import ./samples { expert, issue }

test "the old agenda is kept if nothing has less waiting" {
  issues = [issue(1, 10, "Ana"), issue(2, 10, "Bo"), issue(3, 10, "Bo")]
  plan = make(Meeting { start: 0, end: 60, experts: [expert("Ana"), expert("Bo")], issues }, 256)
  expect plan.slots == plan.by_topic
}

test "an old agenda that isn't valid is replaced, even by one with more waiting" {
  experts = [expert("Ana"), expert("Bo", until: 10), expert("Cy", from: 25)]
  issues = [issue(1, 10, "Ana Bo"), issue(2, 10, "Ana Cy")]
  plan = make(Meeting { start: 0, end: 60, experts, issues }, 256)
  expect attendance.total_waiting(plan.meeting, plan.by_topic) == 0
  expect attendance.total_waiting(plan.meeting, plan.slots) == 15
}

test "a plan has the model's least waiting, and is refused only if the model finds none" (
  seed: u64,
) {
  meeting = model.random_meeting(seed, issue_count: 4, most_spare: 5)
  match model.least_waiting(meeting) {
    some(least) => expect attendance.total_waiting(meeting, make(meeting, 256).slots) == least
    none => expect make(meeting, 256) fails :impossible | :overbooked(_)
  }
}
