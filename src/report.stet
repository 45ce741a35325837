// The text that the command prints.
import printf
import unicode
import ./agenda { Slot }
import ./attendance
import ./backlog { Backlog, Expert, Issue }
import ./choice { LeftOut }
import ./clock { Minute }
import ./fit { Fitted }
import ./limits { Overbooking }
import ./meeting { Meeting }
import ./plan { Plan }

pub fn render(plan: Plan) -> Text {
  if plan.slots.is_empty() { return "No issue was selected for this meeting.\n" }
  [timetable(plan.slots), stays(plan), totals(plan)].join("\n")
}

fn timetable(slots: [Slot]) -> Text {
  var rows: List<List<Text>> = [["Time", "Issue", "Topic", "Title", "Experts"]]
  for at, slot in slots {
    if at > 0 and slots[at - 1].end < slot.start {
      rows.push([span(slots[at - 1].end, slot.start), "", "", "(pause)"])
    }

    issue = slot.issue
    rows.push([
      span(slot.start, slot.end),
      "#{issue.id}",
      issue.topic,
      title(issue),
      issue.experts.join(", "),
    ])
  }

  unicode.format_table(rows, [])
}

fn title(issue: Issue) -> Text {
  if issue.vote_on is some(id) { "{issue.title} (vote on #{id})" } else { issue.title }
}

fn stays(plan: Plan) -> Text {
  var rows: List<List<Text>> = [["Expert", "Joins", "Leaves", "Waits", "Waits by topic"]]
  for expert in plan.meeting.experts {
    stay = stay_of(expert.name, plan.slots)
    rows.push([
      expert.name,
      clock.format(stay.joins),
      clock.format(stay.leaves),
      "{stay.waiting}",
      "{stay_of(expert.name, plan.by_topic).waiting}",
    ])
  }

  unicode.format_table(rows, [:left, :left, :left, :right, :right])
}

fn stay_of(name: Text, slots: [Slot]) -> attendance.Stay {
  attendance.stay(name, slots) else panic("a meeting has only the experts whom it needs")
}

// The line that gives this agenda's waiting.
fn verdict(plan: Plan) -> Text {
  spec waiting = attendance.total_waiting(plan.meeting, plan.slots)
  claim result == "Waiting in this order: {minutes(waiting)} (a larger --width may find less)\n"
    or (result == "Waiting in this order: {minutes(waiting)} (the least possible)\n"
      and attendance.has_least_waiting(plan.meeting, plan.slots))

  total = minutes(attendance.total_waiting(plan.meeting, plan.slots))
  judgment = if plan.is_least { "the least possible" } else { "a larger --width may find less" }
  "Waiting in this order: {total} ({judgment})\n"
}

fn totals(plan: Plan) -> Text {
  old_waiting = attendance.total_waiting(plan.meeting, plan.by_topic)
  old_order = plan.by_topic.map(slot => "#{slot.issue.id}").join(" ")
  var text = verdict(plan)
  text.add("Waiting sorted by topic: {minutes(old_waiting)} ({old_order})\n")
  if agenda.find_fault(plan.meeting, plan.by_topic) is some(fault) {
    text.add("The order by topic isn't valid: {printf.replace_control_chars("{fault}")}.\n")
  }

  text
}

// A line for each open issue that was announced for a time, and isn't at the meeting.
pub fn warnings(backlog: Backlog, selected: Meeting) -> List<Text> {
  held = Set.of(selected.issues.map(issue => issue.id))
  backlog.issues
    .filter(issue => issue.status == :open and not held.has(issue.id))
    .sorted_by(issue => issue.id)
    .filter_map(it => it.at.map(time => "#{it.id} is fixed at {time} but wasn't selected"))
}

pub fn render_fitted(backlog: Backlog, fitted: Fitted) -> Text {
  if fitted.left_out.is_empty() { return render(fitted.plan) }
  var rows: List<List<Text>> = [["Left out", "Title", "Why"]]
  for left in fitted.left_out {
    rows.push(["#{left.issue.id}", title(left.issue), why_left_out(backlog, left)])
  }

  "{render(fitted.plan)}\n{unicode.format_table(rows, [])}"
}

fn why_left_out(backlog: Backlog, left: LeftOut) -> Text {
  match left.reason {
    :needs(discussion) => "needs #{discussion} first"
    :no_time => "no time left"
    :clash(others) => clash(backlog, left.issue, others)
    :not_found => "no agenda was found: try a larger --width"
  }
}

fn clash(backlog: Backlog, issue: Issue, others: [Issue]) -> Text {
  involved = (others + [issue]).sorted_by(it => it.id)
  fixed_times = involved.filter_map(it => it.at.map(time => "#{it.id} at {time}"))
  needed = Set.of(involved.flat_map(it => it.experts))
  part_timers = backlog.experts
    .filter(expert => needed.has(expert.name))
    .filter_map(expert => part_time(backlog, expert))

  causes = (fixed_times + part_timers).join(", ")
  if others.is_empty() { return "can't be held: {causes}" }
  numbers = others.map(other => other.id).sorted().map(id => "#{id}").join(" ")
  "can't be held with {numbers}: {causes}"
}

// Returns none for an expert who's available for the whole meeting.
fn part_time(backlog: Backlog, expert: Expert) -> Text? {
  var times = ""
  if expert.from.minute > backlog.start.minute { times.add(" from {expert.from}") }
  if expert.until.minute < backlog.end.minute { times.add(" until {expert.until}") }
  if times.is_empty() { none } else { "{expert.name}{times}" }
}

pub fn explain(overbooking: Overbooking) -> Text {
  Overbooking { issues, from, until, .. } = overbooking
  names = issues.map(id => "#{id}").join(" ")
  limits = "can't start before {clock.format(from)} and must end by {clock.format(until)}"
  "{names} {limits}, but would take {minutes(overbooking.minutes)}"
}

fn span(start: Minute, end: Minute) -> Text { "{clock.format(start)}-{clock.format(end)}" }

fn minutes(count: Int) -> Text { count.with_noun("minute", "minutes") }
