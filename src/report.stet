// The text that the command prints.
import unicode
import ./agenda { Slot }
import ./attendance
import ./clock { Minute }
import ./meeting { Meeting }

pub fn render(meeting: Meeting, slots: [Slot]) -> Text {
  if slots.is_empty() { return "No issue was selected for this meeting.\n" }
  total = attendance.total_waiting(meeting, slots)
  sections = [timetable(slots), stays(meeting, slots), "Waiting: {minutes(total)}.\n"]
  sections.join("\n")
}

fn timetable(slots: [Slot]) -> Text {
  var rows: List<List<Text>> = [["Time", "Issue", "Topic", "Title", "Experts"]]
  for at, slot in slots {
    if at > 0 and slots[at - 1].end < slot.start {
      rows.push([span(slots[at - 1].end, slot.start), "", "", "(pause)"])
    }

    issue = slot.issue
    title = if issue.vote_on is some(id) { "{issue.title} (vote on #{id})" } else { issue.title }
    rows.push([
      span(slot.start, slot.end),
      "#{issue.id}",
      issue.topic,
      title,
      issue.experts.join(", "),
    ])
  }

  unicode.format_table(rows, [])
}

fn stays(meeting: Meeting, slots: [Slot]) -> Text {
  var rows: List<List<Text>> = [["Expert", "Joins", "Leaves", "Waits"]]
  for expert in meeting.experts {
    stay =
      attendance.stay(expert.name, slots) else panic("a meeting has only experts whom it needs")
    rows.push([expert.name, clock.format(stay.joins), clock.format(stay.leaves), "{stay.waiting}"])
  }

  unicode.format_table(rows, [:left, :left, :left, :right])
}

fn span(start: Minute, end: Minute) -> Text { "{clock.format(start)}-{clock.format(end)}" }

fn minutes(count: Int) -> Text { count.with_noun("minute", "minutes") }
