// What makes a timed agenda valid. The spec functions state the rules, and `find_fault` is proved
// to enforce exactly those.
import ./backlog { Expert, Id, Issue }
import ./clock { Minute, Time }
import ./meeting { Meeting }

// An agenda is a list of these. A gap between two of them is a pause.
pub data Slot { issue: Issue, start: Minute, end: Minute }

pub spec fn is_valid(meeting: Meeting, slots: [Slot]) -> Bool {
  holds_each_issue_once(meeting, slots)
    and gives_full_time(slots)
    and keeps_to_hours(meeting, slots)
    and never_overlaps(slots)
    and has_experts_available(meeting, slots)
    and votes_after_discussions(slots)
    and keeps_fixed_times(slots)
}

spec fn holds_each_issue_once(meeting: Meeting, slots: [Slot]) -> Bool {
  (every issue in meeting.issues { slots.count(slot => slot.issue == issue) == 1 })
    and (every slot in slots { meeting.issues.has(slot.issue) })
}

pub spec fn gives_full_time(slots: [Slot]) -> Bool {
  every slot in slots { slot.end == slot.start + slot.issue.minutes }
}

spec fn keeps_to_hours(meeting: Meeting, slots: [Slot]) -> Bool {
  every slot in slots { meeting.start <= slot.start and slot.end <= meeting.end }
}

pub spec fn never_overlaps(slots: [Slot]) -> Bool {
  every later in 0..slots.size {
    every earlier in 0..later { slots[earlier].end <= slots[later].start }
  }
}

spec fn has_experts_available(meeting: Meeting, slots: [Slot]) -> Bool {
  every slot in slots {
    every expert in meeting.experts {
      if slot.issue.experts.has(expert.name) {
        expert.from.minute <= slot.start and slot.end <= expert.until.minute
      }
    }
  }
}

spec fn votes_after_discussions(slots: [Slot]) -> Bool {
  every vote in slots {
    every discussion in slots {
      if vote.issue.vote_on == discussion.issue.id { discussion.end <= vote.start }
    }
  }
}

spec fn keeps_fixed_times(slots: [Slot]) -> Bool {
  every slot in slots {
    if slot.issue.at is some(time) { slot.start == time.minute }
  }
}

pub spec fn is_impossible(meeting: Meeting) -> Bool {
  every slots: List<Slot> { not is_valid(meeting, slots) }
}

// The meeting has these hours and these issues, perhaps among others, and each of these experts
// whom they need.
pub spec fn includes(
  meeting: Meeting,
  start: Int,
  end: Int,
  experts: [Expert],
  issues: [Issue],
) -> Bool {
  meeting.start == start and meeting.end == end and every issue in issues {
    meeting.issues.has(issue) and every expert in experts {
      if issue.experts.has(expert.name) { meeting.experts.has(expert) }
    }
  }
}

pub proof fn more_issues_never_help(smaller: Meeting, larger: Meeting) {
  require is_impossible(smaller)
  require includes(larger, smaller.start, smaller.end, smaller.experts, smaller.issues)
  claim is_impossible(larger)

  prove every slots: List<Slot> { not is_valid(larger, slots) } by {
    if is_valid(larger, slots) {
      fewer = slots.filter(slot => smaller.issues.has(slot.issue))
      prove holds_each_issue_once(smaller, fewer)
      prove never_overlaps(fewer)
      prove is_valid(smaller, fewer)
    }
  }
}

pub proof fn has_one_slot_for_each_issue(meeting: Meeting, slots: [Slot]) {
  require is_valid(meeting, slots)
  claim every issue in meeting.issues {
    any slot in slots { slot.issue == issue }
  }

  claim slots.all_distinct(slot => slot.issue.id)
}

// Whoever comes for an issue at its announced time finds it starting, and nothing else in its way.
pub proof fn announcement_is_true(meeting: Meeting, slots: [Slot], issue: Issue, time: Time) {
  require is_valid(meeting, slots), meeting.issues.has(issue), issue.at == time

  spec end = time.minute + issue.minutes
  claim any slot in slots {
    slot.issue == issue and slot.start == time.minute and slot.end == end
  }

  claim every slot in slots {
    (slot.issue.id == issue.id) == (slot.start < end and time.minute < slot.end)
  }
}

pub type Fault =
  | wrong_issues
  | wrong_times
  | unavailable(issue: Id, expert: Text)
  | early_vote(vote: Id, discussion: Id)
  | moved(issue: Id, at: Time)

pub Fault is Shown {
  fn text(self) -> Text {
    match self {
      :wrong_issues => "it doesn't have just the selected issues, once each"
      :wrong_times => "an item has the wrong length, overlaps another or is outside the meeting"
      :unavailable(issue, expert) => "{expert} isn't available for #{issue}"
      :early_vote(vote, discussion) => "the vote #{vote} comes before its discussion, #{discussion}"
      :moved(issue, at) => "#{issue} doesn't start at {at}"
    }
  }
}

pub fn find_fault(meeting: Meeting, slots: [Slot]) -> Fault? {
  claim (result is none) == is_valid(meeting, slots)

  if not has_right_issues(meeting, slots) { return :wrong_issues }
  if not has_right_times(meeting, slots) { return :wrong_times }
  find_absence(meeting, slots) else find_early_vote(slots) else find_moved(slots)
}

// For an agenda from code that isn't proved to keep the rules. A fault there is a bug, so this
// panics and names the source.
pub fn assert_valid(meeting: Meeting, slots: [Slot], source: Str) {
  claim is_valid(meeting, slots)

  if find_fault(meeting, slots) is some(fault) {
    panic("the agenda from {source} isn't valid: {fault}")
  }
}

fn has_right_issues(meeting: Meeting, slots: [Slot]) -> Bool {
  claim result == holds_each_issue_once(meeting, slots)

  meeting.issues.all(issue => slots.count(slot => slot.issue == issue) == 1)
    and slots.all(slot => meeting.issues.has(slot.issue))
}

fn has_right_times(meeting: Meeting, slots: [Slot]) -> Bool {
  claim result
    == (gives_full_time(slots) and keeps_to_hours(meeting, slots) and never_overlaps(slots))

  var free_from = meeting.start
  for done, slot in slots {
    invariant free_from == if done == 0 { meeting.start } else { slots[done - 1].end }

    if slot.start < free_from or slot.end > meeting.end { return false }
    if slot.end - slot.start != slot.issue.minutes { return false }
    free_from = slot.end
  }

  true
}

fn find_absence(meeting: Meeting, slots: [Slot]) -> Fault? {
  claim (result is none) == has_experts_available(meeting, slots)

  for slot in slots {
    for expert in meeting.experts {
      is_away = slot.start < expert.from.minute or slot.end > expert.until.minute
      if is_away and slot.issue.experts.has(expert.name) {
        return :unavailable(slot.issue.id, expert.name)
      }
    }
  }

  none
}

fn find_early_vote(slots: [Slot]) -> Fault? {
  claim (result is none) == votes_after_discussions(slots)

  for vote in slots {
    for other in slots {
      if vote.issue.vote_on == other.issue.id and vote.start < other.end {
        return :early_vote(vote.issue.id, other.issue.id)
      }
    }
  }

  none
}

fn find_moved(slots: [Slot]) -> Fault? {
  claim (result is none) == keeps_fixed_times(slots)

  for slot in slots {
    if slot.issue.at is some(time) and slot.start != time.minute {
      return :moved(slot.issue.id, time)
    }
  }

  none
}

// Whether these are the meeting's issues in the old order, from its start and with no pause.
pub spec fn is_old_agenda(meeting: Meeting, slots: [Slot]) -> Bool {
  slots.size == meeting.issues.size and gives_full_time(slots) and every at, slot in slots {
    slot.issue == meeting.issues[at]
      and slot.start == if at == 0 { meeting.start } else { slots[at - 1].end }
  }
}

pub fn by_topic(meeting: Meeting) -> List<Slot> {
  claim is_old_agenda(meeting, result)

  var slots = List<Slot>(), start = meeting.start
  for issue in meeting.issues {
    end = start + issue.minutes
    slots.push(Slot { issue, start, end })
    start = end
  }

  slots
}
