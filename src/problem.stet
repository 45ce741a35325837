// A meeting in the form that the search reads, with positions in place of names and numbers.
import bitset { BitSet }
import ./backlog { Id }
import ./clock { Length, Minute }
import ./meeting { Meeting }

// An issue, at the same position as in the meeting.
pub data Item {
  id: Id,
  minutes: Length,
  earliest_start: Minute,
  latest_end: Int,  // This leaves room for the issue's votes, so it can be before the day starts.
  experts: List<Size>,
  discussion: Size?,  // for a vote whose discussion is at this meeting
}

pub type Problem {
  pub readonly start: Minute,
  pub readonly items: List<Item>,
  end: Minute,
  expert_count: Size,
  by_deadline: List<Size>,
}

pub fn Problem.new(meeting: Meeting) -> Problem {
  var items = List<Item>()
  for issue in meeting.issues {
    var item = Item {
      id: issue.id,
      minutes: issue.minutes,
      earliest_start: meeting.start,
      latest_end: meeting.end,
      experts: [],
      discussion: meeting.issues.find_where(other => issue.vote_on == other.id),
    }

    for at, expert in meeting.experts {
      if not issue.experts.has(expert.name) { continue }
      item.experts.push(at)
      item.earliest_start = max(item.earliest_start, expert.from.minute)
      item.latest_end = min(item.latest_end, expert.until.minute)
    }

    items.push(item)
  }

  for at in 0..items.size {
    discussion = items[at].discussion else continue
    latest_vote = items[at].latest_end - items[at].minutes
    items[discussion].latest_end = min(items[discussion].latest_end, latest_vote)
  }

  by_deadline = List.filled_by(items.size, at => Size(at)).sorted_by(at => items[at].latest_end)
  Problem {
    start: meeting.start,
    items,
    end: meeting.end,
    expert_count: meeting.experts.size,
    by_deadline,
  }
}

// Issues that all have to be held between two times, and don't fit there.
pub data Overbooking { issues: List<Id>, minutes: Int, from: Minute, until: Minute }

// Most impossible meetings have one of these, which tells the chair what to change.
pub fn Problem.find_overbooking(self) -> Overbooking? {
  starts = Set.of(@items.map(item => item.earliest_start)).keys().sorted()
  for from in reverse starts {
    var issues = List<Id>(), minutes = 0
    for at in @by_deadline {
      item = @items[at]
      if item.earliest_start < from { continue }
      issues.push(item.id)
      minutes += item.minutes

      // If a vote pushed this before the day starts, that vote doesn't fit either, and is found.
      until = Minute.of(item.latest_end) else continue
      if from + minutes > until {
        return Overbooking { issues: issues.sorted(), minutes, from, until }
      }
    }
  }

  none
}

pub fn Problem.can_come_next(self, at: Size, held: BitSet) -> Bool {
  if held.has(at) { return false }
  discussion = @items[at].discussion else return true
  held.has(discussion)
}

// What follows from the set of items that have been held, in whatever order.
pub data Outlook {
  present: BitSet,       // the experts who have joined, and are still needed
  last_arrival: Minute,  // the latest time before which some item that's left can't start
  least_to_come: Int,    // The items that are left will add at least this much waiting.
  resume_by: Int,        // If the rest starts after this, some item will miss its deadline.
}

pub fn Problem.outlook(self, held: BitSet) -> Outlook {
  var joined = BitSet.new(), needed = BitSet.new()
  var last_arrival = @start, resume_by = Int(@end), minutes_left = 0
  for at in @by_deadline {
    item = @items[at]
    if held.has(at) {
      for expert in item.experts { joined.add(expert) }
    } else {
      for expert in item.experts { needed.add(expert) }
      last_arrival = max(last_arrival, item.earliest_start)
      minutes_left += item.minutes
      resume_by = min(resume_by, item.latest_end - minutes_left)
    }
  }

  joined.retain_all(needed)
  Outlook { present: joined, last_arrival, least_to_come: @least_to_come(held, joined), resume_by }
}

// Shares are counted in these parts of a minute, which divide evenly among up to ten experts.
const parts_per_minute = 2520

// A lower bound on the waiting that's still to come for the experts who are present.
//
// Split each item's time evenly among those of them whom it needs. Nobody can leave until their own
// share and the shares of all who left earlier have passed, and that adds up to the least if the
// smallest shares go first. Of an item that needs k of them, this sum counts (k + 1) / 2 times its
// length for their own presence, which isn't waiting.
fn Problem.least_to_come(self, held: BitSet, present: BitSet) -> Int {
  var shares = List.filled(@expert_count, 0), busy = 0
  for at, item in @items {
    if held.has(at) { continue }
    sharers = item.experts.count(expert => present.has(expert))
    if sharers == 0 { continue }
    length = item.minutes * parts_per_minute
    busy += length * (sharers + 1) / 2
    for expert in item.experts {
      if present.has(expert) { shares[expert] += length / sharers }
    }
  }

  shares.retain(share => share > 0)
  shares.sort()
  var elapsed = 0, stays = 0
  for share in shares {
    elapsed += share
    stays += elapsed
  }

  max(stays - busy, 0).ceil_div(parts_per_minute)
}
