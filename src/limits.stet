// What fixed times and the experts' times say about when an issue can be held, and when that rules
// out a meeting.
import ./agenda { Slot }
import ./backlog { Id, Issue }
import ./clock { Minute }
import ./meeting { Meeting }
import ./sums

// Before then the meeting hasn't begun, the issue's fixed time hasn't come, or one of its experts
// hasn't arrived.
pub spec fn cannot_start_before(meeting: Meeting, issue: Issue, time: Int) -> Bool {
  time <= meeting.start
    or (issue.at is some(fixed) and time <= fixed.minute)
    or any expert in meeting.experts {
      issue.experts.has(expert.name) and time <= expert.from.minute
    }
}

// By then the meeting is over, so is the issue if it keeps its fixed time, or one of its experts
// has gone.
pub spec fn cannot_run_past(meeting: Meeting, issue: Issue, time: Int) -> Bool {
  meeting.end <= time
    or (issue.at is some(fixed) and fixed.minute + issue.minutes <= time)
    or any expert in meeting.experts {
      issue.experts.has(expert.name) and expert.until.minute <= time
    }
}

// The issue can't run past then, or if it did, there would be no time for a vote on it.
pub spec fn must_end_by(meeting: Meeting, issue: Issue, time: Int) -> Bool {
  cannot_run_past(meeting, issue, time) or any vote in meeting.issues {
    vote.vote_on == issue.id and cannot_run_past(meeting, vote, time + vote.minutes)
  }
}

pub proof fn valid_agenda_keeps_limits(
  meeting: Meeting,
  slots: [Slot],
  slot: Slot,
  from: Int,
  until: Int,
) {
  require agenda.is_valid(meeting, slots), slots.has(slot)
  claim if cannot_start_before(meeting, slot.issue, from) { from <= slot.start }
  claim if must_end_by(meeting, slot.issue, until) { slot.end <= until }
}

// Issues that all have to be held between two times, and don't fit there.
pub data Overbooking { issues: List<Id>, minutes: Int, from: Minute, until: Minute }

// Each thing that the refusal says is true.
pub spec fn is_overbooked(meeting: Meeting, why: Overbooking) -> Bool {
  why.issues.size > 0
    and why.issues.all_distinct(id => id)
    and (every id in why.issues { is_confined(meeting, id, why.from, why.until) })
    and why.minutes == why.issues.sum(id => minutes_of(meeting, id))
    and why.from + why.minutes > why.until
}

pub spec fn is_confined(meeting: Meeting, id: Int, from: Int, until: Int) -> Bool {
  any issue in meeting.issues {
    issue.id == id
      and cannot_start_before(meeting, issue, from)
      and must_end_by(meeting, issue, until)
  }
}

pub spec fn minutes_of(meeting: Meeting, id: Int) -> Int {
  claim every issue in meeting.issues {
    if issue.id == id { result == issue.minutes }
  }

  at = meeting.issues.find_where(issue => issue.id == id) else return 0
  meeting.issues[at].minutes
}

pub proof fn overbooked_has_no_agenda(meeting: Meeting, why: Overbooking, slots: [Slot]) {
  require is_overbooked(meeting, why)
  claim not agenda.is_valid(meeting, slots)

  if agenda.is_valid(meeting, slots) {
    agenda.has_one_slot_for_each_issue(meeting, slots)
    prove every slot in slots {
      if why.issues.has(slot.issue.id) { why.from <= slot.start and slot.end <= why.until }
    }

    sums.sum_of_some(slots, slot => slot.issue.id, why.issues, id => minutes_of(meeting, id))
    sum_le(
      slots,
      slot => if why.issues.has(slot.issue.id) { minutes_of(meeting, slot.issue.id) } else { 0 },
      slot => time_between(slot, why.from, why.until),
    )
    time_is_used_once(slots, why.from, why.until)
  }
}

spec fn time_between(slot: Slot, from: Int, until: Int) -> Int {
  if from <= slot.start and slot.end <= until { slot.end - slot.start } else { 0 }
}

proof fn time_is_used_once(slots: [Slot], from: Int, until: Int) {
  require agenda.never_overlaps(slots), agenda.gives_full_time(slots)
  claim slots.sum(slot => time_between(slot, from, until)) <= max(until - from, 0)
  decreases slots.size

  if slots.last() is some(last) {
    earlier = slots[..slots.size - 1]
    limit = if last.end <= until { Int(last.start) } else { until }
    time_is_used_once(earlier, from, limit)
  }
}
