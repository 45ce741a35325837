// Slow and obvious answers, written from the words of SPEC.md, README.md and NOTES.md. They share
// no code with what they check, even where the two look alike, so that one slip can't change both.
import ./agenda { Slot }
import ./backlog { Backlog, Issue }
import ./choice { LeftOut, Reason }
import ./drawn
import ./meeting { Meeting }

// Tries every order, with every start for every item. Returns none if no agenda is valid.
pub fn least_waiting(meeting: Meeting) -> Int? { best_completion(meeting, [], meeting.start) }

// `placed` has the position and the start of each issue so far.
fn best_completion(meeting: Meeting, placed: List<(Size, Int)>, now: Int) -> Int? {
  if placed.size == meeting.issues.size { return waiting(meeting, placed) }
  left =
    List.filled_by(meeting.issues.size, at => Size(at)).filter(at => placed.all(it => it.0 != at))
  latest = meeting.end - left.sum(at => meeting.issues[at].minutes)

  var totals = List<Int>()
  for at in left {
    next = meeting.issues[at]
    if left.any(other => next.vote_on == meeting.issues[other].id) { continue }
    for start in now..=latest {
      if not can_start(meeting, next, start) { continue }
      if best_completion(meeting, placed + [(at, start)], start + next.minutes) is some(total) {
        totals.push(total)
      }
    }
  }

  totals.min()
}

fn can_start(meeting: Meeting, held: Issue, start: Int) -> Bool {
  if held.at is some(time) and time.minute != start { return false }
  meeting.experts.all(person => {
    not held.experts.has(person.name)
      or (person.from.minute <= start and start + held.minutes <= person.until.minute)
  })
}

// Each expert's whole stay, less the time of their own items.
fn waiting(meeting: Meeting, placed: [(Size, Int)]) -> Int {
  var total = 0
  for person in meeting.experts {
    var joins: Int? = none, leaves = 0, busy = 0
    for (at, start) in placed {
      held = meeting.issues[at]
      if not held.experts.has(person.name) { continue }
      if joins is none { joins = start }
      leaves = start + held.minutes
      busy += held.minutes
    }

    if joins is some(first) { total += leaves - first - busy }
  }

  total
}

// The same answer for meetings that have too many orders to try. For each set of issues, it works
// out the least waiting with which they can be held by each minute. Nothing else is ever dropped.
pub fn least_waiting_by_table(meeting: Meeting) -> Int? {
  issues = meeting.issues
  length = meeting.end - meeting.start
  everything = (1 << issues.size) - 1
  needs = meeting.experts.map(person => bits_where(issues, it => it.experts.has(person.name)))
  discussions = issues.map(vote => bits_where(issues, it => vote.vote_on == it.id))
  is_possible = issues.map(it => {
    List.filled_by(length + 1, now => {
      now + it.minutes <= length and can_start(meeting, it, meeting.start + now)
    })
  })

  var least = List.filled_by(everything + 1, _ => List<Int?>.filled(length + 1, none))
  least[0][0] = 0
  for held in 0..=everything {
    staying = needs.filter(own => (own & held) != 0 and (own & ~held) != 0)
    for now in 0..length {
      so_far = least[held][now] else continue
      lower(edit least[held][now + 1], so_far + staying.size)
      for at, next in issues {
        bit = 1 << at
        if (held & bit) != 0 or (discussions[at] & ~held) != 0 or not is_possible[at][now] {
          continue
        }

        idle = staying.count(own => (own & bit) == 0)
        lower(edit least[held | bit][now + next.minutes], so_far + idle * next.minutes)
      }
    }
  }

  least[everything][length]
}

fn bits_where(issues: [Issue], is_wanted: fn(Issue) -> Bool) -> Int {
  var bits = 0
  for at, it in issues {
    if is_wanted(it) { bits |= 1 << at }
  }

  bits
}

fn lower(edit least: Int?, to: Int) { least = min(least else to, to) }

test "the two models agree" (seed: u64) {
  meeting = drawn.random_meeting(seed, issue_count: 5, most_spare: 5)
  expect least_waiting_by_table(meeting) == least_waiting(meeting)
  announced = drawn.announced_meeting(seed, issue_count: 5, most_spare: 5)
  expect least_waiting_by_table(announced) == least_waiting(announced)
}

// Whether an issue could be added to the agenda, with its discussion if that's missing, by dropping
// those that were taken after its turn and moving no others. It tries every start.
pub fn has_room_for(backlog: Backlog, slots: [Slot], left: Issue) -> Bool {
  earlier =
    slots.map(slot => slot.issue).filter(it => (-it.priority, it.id) < (-left.priority, left.id))
  kept = slots.filter(slot => earlier.any(it => it == slot.issue or it.vote_on == slot.issue.id))
  missing = backlog.issues.filter(it => {
    left.vote_on == it.id and it.status != :done and kept.all(slot => slot.issue != it)
  })

  missing.all(it => it.status == :open) and can_add(backlog, kept, missing + [left])
}

fn can_add(backlog: Backlog, slots: [Slot], issues: [Issue]) -> Bool {
  next = issues.first() else return true
  Backlog { start, end, experts, .. } = backlog
  hours = Meeting { start: start.minute, end: end.minute, experts, issues: [] }
  for now in hours.start..=hours.end - next.minutes {
    added = Slot { issue: next, start: now, end: now + next.minutes }
    is_clear = slots.all(slot => {
      slot.end <= now or (added.end <= slot.start and next.vote_on != slot.issue.id)
    })

    if is_clear and can_start(hours, next, now) and can_add(backlog, slots + [added], issues[1..]) {
      return true
    }
  }

  false
}

pub fn can_hold(backlog: Backlog, issues: List<Issue>) -> Bool {
  Backlog { start, end, experts, .. } = backlog
  least_waiting_by_table(Meeting { start: start.minute, end: end.minute, experts, issues })
    is not none
}

// What `--fit` takes and leaves out, if no search is ever cut short.
pub fn fit(backlog: Backlog) -> (List<Issue>, List<LeftOut>) {
  open = backlog.issues.filter(it => it.status == :open)
  turns = open.sorted_by(it => it.id).sorted_by(it => -it.priority)
  var taken = List<Issue>(), reasons = Map<Int, Reason>()
  for next in turns {
    wanted = backlog.issues.filter(it => next.vote_on == it.id and it.status != :done)
    if taken.has(next) or wanted.any(it => it.status == :deferred) { continue }
    others = taken + wanted.filter(it => not taken.has(it))
    if (others + [next]).sum(it => it.minutes) > backlog.end.minute - backlog.start.minute {
      reasons[next.id] = :no_time
    } else if can_hold(backlog, others + [next]) {
      taken = others + [next]
    } else {
      reasons[next.id] = :clash(remaining(backlog, [next], others))
    }
  }

  left_out = turns.filter(it => not taken.has(it)).map(left => {
    missing = backlog.issues.filter(
      it => left.vote_on == it.id and it.status != :done and not taken.has(it)
    )
    reason = if missing.first() is some(it) { Reason.needs(it.id) } else { reasons[left.id] }
    LeftOut { issue: left, reason }
  })

  (taken, left_out)
}

// Which of `undecided` can't be dropped. If the first issue can't be held alone, that's none.
fn remaining(backlog: Backlog, kept: List<Issue>, undecided: [Issue]) -> List<Issue> {
  first = undecided.first() else return kept[1..]
  is_needed = can_hold(backlog, kept + undecided[1..])
  remaining(backlog, if is_needed { kept + [first] } else { kept }, undecided[1..])
}
