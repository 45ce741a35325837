// A meeting in the form that the search reads, with positions in place of names and numbers.
import bitset { BitSet }
import ./backlog { Expert, Id, Issue }
import ./clock { Length, Minute }
import ./course { Course, Leg }
import ./limits { Overbooking }
import ./meeting { Meeting }
import ./sums

part proofs/lower_bound, proofs/outlook

// An issue, at the same position as in the meeting.
pub data Item {
  id: Id,
  minutes: Length,
  earliest_start: Minute,
  latest_end: Int,  // This leaves room for the issue's votes, so it can be before the day starts.
  experts: List<Size>,
  discussion: Size?,  // for a vote whose discussion is at this meeting
}

pub spec fn Item.needs(self, expert: Int) -> Bool {
  any at in @experts { at == expert }
}

pub type Problem {
  pub readonly meeting: ProofOnly<Meeting>,
  pub readonly start: Minute,
  pub readonly end: Minute,
  pub readonly items: List<Item>,
  pub readonly expert_count: Size,
  by_deadline: List<Size>,
}
  claim @start == @meeting.start and @end == @meeting.end
  claim @expert_count == @meeting.experts.size and @items.size == @meeting.issues.size
  claim every at, item in @items { stands_for(item, @meeting.issues[at], @meeting) }
  claim is_by_deadline(@by_deadline, @items)

// The item asks for nothing that the issue doesn't, and has all of its experts.
pub spec fn stands_for(item: Item, issue: Issue, meeting: Meeting) -> Bool {
  item.id == issue.id
    and item.minutes == issue.minutes
    and limits.cannot_start_before(meeting, issue, item.earliest_start)
    and limits.must_end_by(meeting, issue, item.latest_end)
    and are_experts_of(item.experts, issue, meeting.experts)
    and (item.discussion is not some(at)
      or (at < meeting.issues.size and issue.vote_on == meeting.issues[at].id))
}

spec fn are_experts_of(positions: [Size], issue: Issue, experts: [Expert]) -> Bool {
  positions.all_distinct(at => at)
    and (every at in positions { at < experts.size })
    and (every at, expert in experts { positions.has(at) == issue.experts.has(expert.name) })
}

spec fn is_by_deadline(order: [Size], items: [Item]) -> Bool {
  order.all_distinct(at => at)
    and (every at in order { at < items.size })
    and (every at in 0..items.size { order.has(at) })
    and every later in 0..order.size {
      every earlier in 0..later {
        items[order[earlier]].latest_end <= items[order[later]].latest_end
      }
    }
}

pub fn Problem.new(meeting: Meeting) -> Problem {
  claim result.meeting == meeting

  var items = List<Item>()
  for issue in meeting.issues { items.push(item_for(issue, meeting)) }
  Problem {
    meeting: proof_only(meeting),
    start: meeting.start,
    by_deadline: by_deadline(items),
    items,
    end: meeting.end,
    expert_count: meeting.experts.size,
  }
}

fn item_for(issue: Issue, meeting: Meeting) -> Item {
  claim stands_for(result, issue, meeting)

  var experts = List<Size>(), earliest_start = meeting.start
  if issue.at is some(fixed) { earliest_start = max(earliest_start, fixed.minute) }
  for at, expert in meeting.experts {
    invariant are_experts_of(experts, issue, meeting.experts[..at])
    invariant limits.cannot_start_before(meeting, issue, earliest_start)

    if not issue.experts.has(expert.name) { continue }
    experts.push(at)
    earliest_start = max(earliest_start, expert.from.minute)
  }

  var latest_end = Int(own_deadline(issue, meeting))
  for vote in meeting.issues {
    if vote.vote_on != issue.id { continue }
    latest_end = min(latest_end, own_deadline(vote, meeting) - vote.minutes)
  }

  discussion = meeting.issues.find_where(other => issue.vote_on == other.id)
  Item { id: issue.id, minutes: issue.minutes, earliest_start, latest_end, experts, discussion }
}

// When the issue has to end, leaving aside any votes on it.
fn own_deadline(issue: Issue, meeting: Meeting) -> Minute {
  claim limits.cannot_run_past(meeting, issue, result)

  var first = meeting.end
  if issue.at is some(fixed) { first = min(first, fixed.minute + issue.minutes) }
  for expert in meeting.experts {
    if issue.experts.has(expert.name) { first = min(first, expert.until.minute) }
  }

  first
}

fn by_deadline(items: [Item]) -> List<Size> {
  claim is_by_deadline(result, items)

  List.filled_by(items.size, at => Size(at)).sorted_by(at => items[at].latest_end)
}

// Most impossible meetings have one of these, which tells the chair what to change.
pub fn Problem.find_overbooking(self) -> Overbooking? {
  claim if result is some(why) { limits.is_overbooked(@meeting, why) }

  starts = Set.of(@items.map(item => item.earliest_start)).keys().sorted()
  for from in reverse starts {
    if @overbooking_from(from) is some(why) { return why }
  }

  none
}

fn Problem.overbooking_from(self, from: Minute) -> Overbooking? {
  claim if result is some(why) { limits.is_overbooked(@meeting, why) }

  var issues = List<Id>(), minutes = 0
  for done, at in @by_deadline {
    invariant issues.all_distinct(id => id)
    invariant minutes == issues.sum(id => limits.minutes_of(@meeting, id))
    invariant every id in issues {
      any earlier in @by_deadline[..done] {
        @items[earlier].id == id and @items[earlier].earliest_start >= from
      }
    }

    item = @items[at]
    if item.earliest_start < from { continue }
    issues.push(item.id)
    minutes += item.minutes

    // If a vote pushed this before the day starts, that vote doesn't fit either, and is found.
    until = Minute.of(item.latest_end) else continue
    if from + minutes > until {
      prove every id in issues { limits.is_confined(@meeting, id, from, until) }
      return Overbooking { issues: issues.sorted(), minutes, from, until }
    }
  }

  none
}

pub fn Problem.can_come_next(self, at: Size, held: BitSet) -> Bool {
  if held.has(at) { return false }
  discussion = @items[at].discussion else return true
  held.has(discussion)
}

// What follows from the set of items that have been held, in whatever order.
pub data Outlook {
  present: BitSet,  // the experts who have joined, and are still needed
  present_count: Size,
  all_ready_at: Minute,  // when the last expert or fixed time comes, for the items that are left
  minutes_left: Int,     // the length of the items that are left
  least_to_come: Int,    // The items that are left will add at least this much waiting.
  resume_by: Int,        // If the rest starts after this, some item will miss its deadline.
}

// The legs are a way to hold just the items that haven't been held, from `now` on.
pub spec fn Problem.can_finish(self, held: BitSet, now: Int, left: [Leg]) -> Bool {
  course.can_follow(self, now, left)
    and every at in 0..@items.size { held.has(at) != course.is_left(at, left) }
}

// The outlook is true of every way to finish the meeting.
pub spec fn Problem.has_outlook(self, held: BitSet, outlook: Outlook) -> Bool {
  opaque
  every rest: Course {
    if @can_finish(held, rest.now, rest.left) { @foresees(outlook, rest.now, rest.left) }
  }
}

pub spec fn Problem.foresees(self, outlook: Outlook, now: Int, left: [Leg]) -> Bool {
  (every expert in 0..@expert_count {
    outlook.present.has(expert) == course.is_present(self, expert, left)
  })
    and outlook.present_count == course.present_count(self, left)
    and is_when_all_are_ready(outlook.all_ready_at, @start, left)
    and now <= outlook.resume_by
    and outlook.least_to_come <= course.waiting_to_come(self, now, left)
}

pub spec fn is_when_all_are_ready(time: Int, start: Int, left: [Leg]) -> Bool {
  start <= time
    and (every leg in left { leg.item.earliest_start <= time })
    and (time == start or any leg in left { leg.item.earliest_start == time })
}

pub fn Problem.outlook(self, held: BitSet) -> Outlook {
  claim @has_outlook(held, result)

  var joined = BitSet.new(), needed = BitSet.new()
  var all_ready_at = @start, resume_by = Int(@end), minutes_left = 0
  for done, at in @by_deadline {
    // Each of the loop's variables is right for the items that it has passed.
    invariant has_experts_of(joined, self, held, done, is_held: true)
      and has_experts_of(needed, self, held, done, is_held: false)
      and is_latest_start(all_ready_at, self, held, done)
    invariant minutes_left == minutes_due(self, held, done)
    invariant is_deadline(resume_by, self, held)

    item = @items[at]
    if held.has(at) {
      add_experts(edit joined, item)
    } else {
      add_experts(edit needed, item)
      all_ready_at = max(all_ready_at, item.earliest_start)
      minutes_left += item.minutes
      resume_by = min(resume_by, item.latest_end - minutes_left)
    }
  }

  spec all_joined = joined
  joined.retain_all(needed)
  var present_count: Size = 0
  for expert in 0..@expert_count { present_count += Int(joined.has(expert)) }

  least_to_come = @least_to_come(held, joined)
  outlook = Outlook {
    present: joined,
    present_count,
    all_ready_at,
    minutes_left,
    least_to_come,
    resume_by,
  }

  prove every rest: Course {
    if @can_finish(held, rest.now, rest.left) { @foresees(outlook, rest.now, rest.left) }
  } by {
    finds_who_is_present(self, held, rest, all_joined, needed, outlook)
    finds_when_all_are_ready(self, held, rest, all_ready_at)
    meets_deadline(self, held, rest, resume_by)
  }

  outlook
}

inline fn add_experts(edit experts: BitSet, item: Item) {
  claim every expert: Size {
    experts.has(expert) == ((old experts).has(expert) or item.needs(expert))
  }

  for added in item.experts { experts.add(added) }
}

// Shares are counted in these parts of a minute, which divide evenly among up to ten experts.
const parts_per_minute = 2520

// A lower bound on the waiting that's still to come for the experts who are present.
//
// Split each item's time evenly among those of them whom it needs. Nobody can leave until their own
// share and the shares of all who left earlier have passed, and that adds up to the least if the
// smallest shares go first. Of an item that needs k of them, this sum counts (k + 1) / 2 times its
// length for their own presence, which isn't waiting.
fn Problem.least_to_come(self, held: BitSet, present: BitSet) -> Int {
  claim every rest: Course {
    if @can_finish(held, rest.now, rest.left) and have_joined(self, present, rest.left) {
      result <= course.waiting_to_come(self, rest.now, rest.left)
    }
  }

  var shares = List.filled(@expert_count, 0), busy = 0
  for at, item in @items {
    invariant are_shares(shares, self, held, present, at)
    invariant busy == range_list(0, at).sum(it => own_time_left(self, held, present, it))

    if held.has(at) { continue }
    sharers = item.experts.count(expert => present.has(expert))
    if sharers == 0 { continue }
    length = item.minutes * parts_per_minute
    busy += length * (sharers + 1) / 2
    add_share(edit shares, item, present, length / sharers)
  }

  spec unsorted = shares
  stays = least_stays(shares)
  prove every rest: Course {
    if @can_finish(held, rest.now, rest.left) and have_joined(self, present, rest.left) {
      stays - busy <= parts_per_minute * course.waiting_to_come(self, rest.now, rest.left)
    }
  } by {
    bounds_the_rest(self, held, present, rest, unsorted)
  }

  max(stays - busy, 0).ceil_div(parts_per_minute)
}

inline fn add_share(edit shares: List<Int>, item: Item, present: BitSet, share: Int) {
  proved require item.experts.all_distinct(expert => expert)
  claim shares.size == old shares.size
  claim every expert in 0..shares.size {
    shares[expert]
      == (old shares)[expert] + if present.has(expert) and item.needs(expert) { share } else { 0 }
  }

  for sharer in item.experts {
    if present.has(sharer) { shares[sharer] += share }
  }
}

// Adds up when each expert leaves, if the smallest shares go first.
fn least_stays(take shares: List<Int>) -> Int {
  proved require every share in shares { share >= 0 }
  claim 2 * result == twice_stays(old shares, share => share)

  spec all = shares
  shares.retain(share => share > 0)
  spec unsorted = shares
  shares.sort()
  proof {
    zeros_add_nothing(all)
    order_is_ignored(shares, unsorted)
  }

  var elapsed = 0, stays = 0
  for done, share in shares {
    invariant elapsed == shares[..done].sum()
    invariant 2 * stays == twice_stays(shares[..done], it => it)

    proof largest_leaves_last(shares[..done], share)
    elapsed += share
    stays += elapsed
  }

  stays
}
