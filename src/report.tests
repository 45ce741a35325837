import ./backlog { Expert, Issue }
import ./drawn
import ./model
import ./plan as plans
import ./samples { expert, issue }

fn report(experts: List<Expert>, issues: List<Issue>) -> Text {
  render(plans.make(Meeting { start: 0, end: 60, experts, issues }, 256))
}

test "a pause of one minute has its row" {
  experts = [expert("Ana", until: 10), expert("Bo", from: 11)]
  expect report(experts, [issue(1, 10, "Ana"), issue(2, 5, "Bo")]).lines()[1..4] == [
    "00:00-00:10  #1     General  Issue 1  Ana",
    "00:10-00:11                  (pause)",
    "00:11-00:16  #2     General  Issue 2  Bo",
  ]
}

test "an early vote in the order by topic is named, and then its discussion" {
  expect report([], [issue(7, 5, "", vote_on: 3), issue(3, 5, "")]).lines().last()
    == "The order by topic isn't valid: the vote #7 comes before its discussion, #3."
}

test "an order by topic that misses a fixed time isn't kept, and the issue is named" {
  lines = report([], [issue(1, 10, "", at: 5)]).lines()
  expect lines[1] == "00:05-00:15  #1     General  Issue 1"
  expect lines.last() == "The order by topic isn't valid: #1 doesn't start at 00:05."
}

test "no name, title or topic can send control codes to the terminal, or start a line" {
  name = "A{each("\u{1b}", "\n", "\r", "\u{7f}", "\u{9b}", "\u{202e}")}B"
  late = Issue { ..issue(1, 5, ""), title: name, topic: name, experts: [name] }
  printed = report([expert(name, from: 10)], [late])
  expect printed.count("A\u{fffd}B") == 5 and not printed.contains(name)
  expect printed.lines().last()
    == "The order by topic isn't valid: A\u{fffd}B isn't available for #1."
}

test "a refusal names each issue, both times and the minutes" {
  expect explain(Overbooking { issues: [3, 12], minutes: 25, from: 550, until: 570 })
    == "#3 #12 can't start before 09:10 and must end by 09:30, but would take 25 minutes"
}

test "a clash gives its fixed times by number, with the issue's own among them, then the experts" {
  backlog = Backlog {
    start: clock.Time { minute: 0 },
    end: clock.Time { minute: 60 },
    experts: [expert("Eli", until: 50), expert("Ana", from: 5)],
    issues: [],
  }

  others = [issue(10, 5, "Ana", at: 10), issue(4, 5, "Eli"), issue(2, 5, "", at: 40)]
  expect clash(backlog, issue(9, 5, "", at: 20), others)
    == "can't be held with #2 #4 #10: "
      + "#2 at 00:40, #9 at 00:20, #10 at 00:10, Eli until 00:50, Ana from 00:05"
  expect clash(backlog, issue(9, 5, "Ana", at: 0), [])
    == "can't be held: #9 at 00:00, Ana from 00:05"
}

// The tests below work out what each line should say, a minute at a time.

fn drawn_plan(seed: Int, width: Int) -> Plan? {
  meeting = drawn.random_meeting(u64(seed), issue_count: 1 + seed % 6, most_spare: 3)
  plans.make(meeting, width) catch _ { none }
}

// A section's lines, with one space between words.
fn section(plan: Plan, index: Size) -> List<Text> {
  render(plan).split_text("\n\n").list()[index].lines().map(line => line.words().list().join(" "))
}

fn slot_at(slots: [Slot], minute: Int) -> Slot? {
  slots.filter(slot => slot.start <= minute < slot.end).first()
}

fn minutes_where(is_wanted: fn(Int) -> Bool) -> List<Int> {
  List.filled_by(200, minute => minute).filter(is_wanted)
}

data Visit { joins: Minute, leaves: Minute, waiting: Int }

fn visit(name: Text, slots: [Slot]) -> Visit {
  busy = minutes_where(minute => slot_at(slots, minute) is some(it) and it.issue.experts.has(name))
  (joins, leaves) = (busy[0], busy[busy.size - 1] + 1)
  Visit { joins, leaves, waiting: leaves - joins - busy.size }
}

fn waiting_in(meeting: Meeting, slots: [Slot]) -> Int {
  meeting.experts.sum(person => visit(person.name, slots).waiting)
}

fn in_words(count: Int) -> Text {
  if count == 1 { "1 minute" } else { "{count} minutes" }
}

test "the timetable accounts for every minute from the first item to the last" {
  var pauses = 0
  for seed in 0..2400 {
    plan = drawn_plan(seed, 256) else continue
    busy = minutes_where(minute => slot_at(plan.slots, minute) is not none)
    all = minutes_where(minute => busy[0] <= minute <= busy[busy.size - 1])
    var rows: List<Text> = ["Time Issue Topic Title Experts"]
    for run in all.chunks_by(minute => slot_at(plan.slots, minute)?.issue.id) {
      times = "{clock.format(run[0])}-{clock.format(run[0] + run.size)}"
      if slot_at(plan.slots, run[0])?.issue is some(held) {
        vote = if held.vote_on is some(id) { " (vote on #{id})" } else { "" }
        rows.push("{times} #{held.id} General {held.title}{vote} {held.experts.join(", ")}".trim())
      } else {
        rows.push("{times} (pause)")
        pauses += 1
      }
    }

    expect section(plan, 0) == rows
  }

  expect pauses > 20
}

test "each expert is told their own times, and their waiting under both orders" {
  for seed in 0..600 {
    plan = drawn_plan(seed, 256) else continue
    expect section(plan, 1)[1..] == plan.meeting.experts.map(person => {
      Visit { joins, leaves, waiting } = visit(person.name, plan.slots)
      by_topic = visit(person.name, plan.by_topic).waiting
      "{person.name} {clock.format(joins)} {clock.format(leaves)} {waiting} {by_topic}"
    })
  }
}

test "the totals are right, and only the model's least waiting is called the least possible" {
  set_time_limit(120s)
  var missed = 0
  for seed in 0..600 {
    for width in [1, 256] {
      plan = drawn_plan(seed, width) else continue
      lines = section(plan, 2)
      waiting = waiting_in(plan.meeting, plan.slots)
      total = "Waiting in this order: {in_words(waiting)}"
      if waiting != model.least_waiting(plan.meeting) {
        expect lines[0] == "{total} (a larger --width may find less)"
        missed += 1
      } else if plan.is_least or width == 256 or waiting == 0 {
        expect lines[0] == "{total} (the least possible)"
      } else {
        expect lines[0] == "{total} (a larger --width may find less)"
      }

      old_total = in_words(waiting_in(plan.meeting, plan.by_topic))
      old_order = plan.meeting.issues.map(it => "#{it.id}").join(" ")
      expect lines[1] == "Waiting sorted by topic: {old_total} ({old_order})"
    }
  }

  expect missed > 5
}

fn true_complaints(meeting: Meeting, slots: [Slot]) -> List<Text> {
  var found = List<Text>()
  for at, slot in slots {
    for person in meeting.experts.filter(it => slot.issue.experts.has(it.name)) {
      if not (person.from.minute <= slot.start and slot.end <= person.until.minute) {
        found.push("{person.name} isn't available for #{slot.issue.id}")
      }
    }

    for later in slots[at..].filter(it => slot.issue.vote_on == it.issue.id) {
      found.push("the vote #{slot.issue.id} comes before its discussion, #{later.issue.id}")
    }
  }

  found.map(complaint => "The order by topic isn't valid: {complaint}.")
}

test "the order by topic is called invalid just when it is, and for a reason that's true" {
  for seed in 0..600 {
    plan = drawn_plan(seed, 256) else continue
    complaints = true_complaints(plan.meeting, plan.by_topic)
    said = section(plan, 2)[2..]
    expect said.size == min(complaints.size, 1) and said.all(line => complaints.has(line))
  }
}
