// Adds issues to an agenda without moving any that it has. That takes no search, so unlike one it
// can't be cut short.
import ./agenda { Slot }
import ./meeting { Meeting }
import ./problem { Problem }

// `placed` is a valid agenda for the meeting's first issues. Each of the others gets the earliest
// time that's free, so a discussion has to be listed before its vote.
pub fn fill(meeting: Meeting, placed: [Slot]) -> List<Slot>? {
  claim if result is some(slots) { agenda.is_valid(meeting, slots) }

  problem = Problem(meeting)
  var slots = copy placed
  for at in placed.size..meeting.issues.size {
    issue = meeting.issues[at]
    var start = problem.items[at].earliest_start
    for slot in slots {
      if slot.start < start + issue.minutes or issue.vote_on == slot.issue.id {
        start = max(start, slot.end)
      }
    }

    end = start + issue.minutes
    if end > problem.items[at].latest_end { return none }
    slots.insert(slots.count(slot => slot.start < start), Slot { issue, start, end })
  }

  agenda.assert_valid(meeting, slots, "filling pauses")
  slots
}
