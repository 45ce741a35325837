// A meeting in the form that the search reads, with positions in place of names and numbers.
import bitset { BitSet }
import ./clock { Length, Minute }
import ./meeting { Meeting }

// An issue, at the same position as in the meeting.
pub data Item {
  minutes: Length,
  earliest_start: Minute,
  latest_end: Int,  // This leaves room for the issue's votes, so it can be before the day starts.
  experts: List<Size>,
  discussion: Size?,  // for a vote whose discussion is at this meeting
}

pub type Problem {
  pub readonly start: Minute,
  pub readonly items: List<Item>,
  end: Minute,
  expert_count: Size,
  by_deadline: List<Size>,
}

pub fn Problem.new(meeting: Meeting) -> Problem {
  var items = List<Item>()
  for issue in meeting.issues {
    var item = Item {
      minutes: issue.minutes,
      earliest_start: meeting.start,
      latest_end: meeting.end,
      experts: [],
      discussion: meeting.issues.find_where(other => issue.vote_on == other.id),
    }

    for at, expert in meeting.experts {
      if not issue.experts.has(expert.name) { continue }
      item.experts.push(at)
      item.earliest_start = max(item.earliest_start, expert.from.minute)
      item.latest_end = min(item.latest_end, expert.until.minute)
    }

    items.push(item)
  }

  for at in 0..items.size {
    discussion = items[at].discussion else continue
    latest_vote = items[at].latest_end - items[at].minutes
    items[discussion].latest_end = min(items[discussion].latest_end, latest_vote)
  }

  by_deadline = List.filled_by(items.size, at => Size(at)).sorted_by(at => items[at].latest_end)
  Problem {
    start: meeting.start,
    items,
    end: meeting.end,
    expert_count: meeting.experts.size,
    by_deadline,
  }
}

pub fn Problem.can_come_next(self, at: Size, held: BitSet) -> Bool {
  if held.has(at) { return false }
  discussion = @items[at].discussion else return true
  held.has(discussion)
}

// What follows from the set of items that have been held, in whatever order.
pub data Outlook {
  present: BitSet,       // the experts who have joined, and are still needed
  last_arrival: Minute,  // the latest time before which some item that's left can't start
  resume_by: Int,        // If the rest starts after this, some item will miss its deadline.
}

pub fn Problem.outlook(self, held: BitSet) -> Outlook {
  var joined = BitSet.new(), needed = BitSet.new()
  var last_arrival = @start, resume_by = Int(@end), minutes_left = 0
  for at in @by_deadline {
    item = @items[at]
    if held.has(at) {
      for expert in item.experts { joined.add(expert) }
    } else {
      for expert in item.experts { needed.add(expert) }
      last_arrival = max(last_arrival, item.earliest_start)
      minutes_left += item.minutes
      resume_by = min(resume_by, item.latest_end - minutes_left)
    }
  }

  joined.retain_all(needed)
  Outlook { present: joined, last_arrival, resume_by }
}
