// A slow and obvious answer, written from the spec's words. It shares no code with the search.
import random
import ./agenda { Slot }
import ./backlog { Backlog, Expert, Issue, Status }
import ./choice { LeftOut, Reason }
import ./clock { Time }
import ./meeting { Meeting }
import ./samples { expert, issue }

// Tries every order, with every start for every item. Returns none if no agenda is valid.
pub fn least_waiting(meeting: Meeting) -> Int? { best_completion(meeting, [], meeting.start) }

// `placed` has the position and the start of each issue so far.
fn best_completion(meeting: Meeting, placed: List<(Size, Int)>, now: Int) -> Int? {
  if placed.size == meeting.issues.size { return waiting(meeting, placed) }
  left =
    List.filled_by(meeting.issues.size, at => Size(at)).filter(at => placed.all(it => it.0 != at))
  latest = meeting.end - left.sum(at => meeting.issues[at].minutes)

  var totals = List<Int>()
  for at in left {
    next = meeting.issues[at]
    if left.any(other => next.vote_on == meeting.issues[other].id) { continue }
    for start in now..=latest {
      if not can_start(meeting, next, start) { continue }
      if best_completion(meeting, placed + [(at, start)], start + next.minutes) is some(total) {
        totals.push(total)
      }
    }
  }

  totals.min()
}

fn can_start(meeting: Meeting, held: Issue, start: Int) -> Bool {
  if held.at is some(time) and time.minute != start { return false }
  meeting.experts.all(person => {
    not held.experts.has(person.name)
      or (person.from.minute <= start and start + held.minutes <= person.until.minute)
  })
}

// Each expert's whole stay, less the time of their own items.
fn waiting(meeting: Meeting, placed: [(Size, Int)]) -> Int {
  var total = 0
  for person in meeting.experts {
    var joins: Int? = none, leaves = 0, busy = 0
    for (at, start) in placed {
      held = meeting.issues[at]
      if not held.experts.has(person.name) { continue }
      if joins is none { joins = start }
      leaves = start + held.minutes
      busy += held.minutes
    }

    if joins is some(first) { total += leaves - first - busy }
  }

  total
}

// A meeting with a few minutes to spare, some votes, and experts who come late or leave early.
pub fn random_meeting(seed: u64, issue_count: Int, most_spare: Int) -> Meeting {
  var rng = random.new(seed), issues = List<Issue>()
  names = ["A", "B", "C", "D", "E", "F"]
  for id in 1..=issue_count {
    needed = names.filter(_ => rng.below(5) < 2).join(" ")
    target = if rng.below(4) == 0 {
      rng.choice(issues.filter(it => it.vote_on is none))?.id
    } else {
      none
    }

    issues.push(issue(id, 1 + rng.below(4), needed, vote_on: target))
  }

  rng.shuffle(edit issues)
  start = 100
  length = issues.sum(it => it.minutes) + rng.below(most_spare + 1)
  end = start + length
  experts = names.map(name => {
    from = if rng.below(3) == 0 { start + rng.below(length * 2 / 3 + 1) } else { 0 }
    until = if rng.below(3) == 0 { end - rng.below(length * 2 / 3 + 1) } else { 1440 }
    expert(name, from, max(from, until))
  })

  needed = experts.filter(person => issues.any(it => it.experts.has(person.name)))
  Meeting { start, end, experts: needed, issues }
}

// Gives about a third of the issues a fixed time. Most of the times come from one agenda, so that
// they can often be kept together. The rest are anywhere, even just outside the meeting.
pub fn with_fixed_times(seed: u64, issues: [Issue], start: Int, end: Int) -> List<Issue> {
  var rng = random.new(seed +% 2), now = start
  issues.map(it => {
    if rng.below(4) == 0 { now += 1 }
    minute = if rng.below(8) == 0 { start - 1 + rng.below(end - start + 3) } else { now }
    now += it.minutes
    Issue { ..it, at: if rng.below(3) == 0 { Time { minute } } else { none } }
  })
}

// Only one expert keeps their own times, or else few of these meetings could be held.
pub fn announced_meeting(seed: u64, issue_count: Int, most_spare: Int) -> Meeting {
  Meeting { start, end, experts, issues } = random_meeting(seed, issue_count, most_spare)
  Meeting {
    start,
    end,
    experts: experts.map(it => if it.name == "A" { it } else { expert(it.name) }),
    issues: with_fixed_times(seed, issues, start, end),
  }
}

// The same answer for meetings that have too many orders to try. For each set of issues, it works
// out the least waiting with which they can be held by each minute. Nothing else is ever dropped.
pub fn least_waiting_by_table(meeting: Meeting) -> Int? {
  issues = meeting.issues
  length = meeting.end - meeting.start
  everything = (1 << issues.size) - 1
  needs = meeting.experts.map(person => bits_where(issues, it => it.experts.has(person.name)))
  discussions = issues.map(vote => bits_where(issues, it => vote.vote_on == it.id))
  is_possible = issues.map(it => {
    List.filled_by(length + 1, now => {
      now + it.minutes <= length and can_start(meeting, it, meeting.start + now)
    })
  })

  var least = List.filled_by(everything + 1, _ => List<Int?>.filled(length + 1, none))
  least[0][0] = 0
  for held in 0..=everything {
    staying = needs.filter(own => (own & held) != 0 and (own & ~held) != 0)
    for now in 0..length {
      so_far = least[held][now] else continue
      lower(edit least[held][now + 1], so_far + staying.size)
      for at, next in issues {
        bit = 1 << at
        if (held & bit) != 0 or (discussions[at] & ~held) != 0 or not is_possible[at][now] {
          continue
        }

        idle = staying.count(own => (own & bit) == 0)
        lower(edit least[held | bit][now + next.minutes], so_far + idle * next.minutes)
      }
    }
  }

  least[everything][length]
}

fn bits_where(issues: [Issue], is_wanted: fn(Issue) -> Bool) -> Int {
  var bits = 0
  for at, it in issues {
    if is_wanted(it) { bits |= 1 << at }
  }

  bits
}

fn lower(edit least: Int?, to: Int) { least = min(least else to, to) }

test "the two models agree" (seed: u64) {
  meeting = random_meeting(seed, issue_count: 5, most_spare: 5)
  expect least_waiting_by_table(meeting) == least_waiting(meeting)
  announced = announced_meeting(seed, issue_count: 5, most_spare: 5)
  expect least_waiting_by_table(announced) == least_waiting(announced)
}

// A large meeting that's built around a valid agenda, which is its issues in order and with no
// pause. Some are long talks by speakers who come late, and some need a guest who has a short slot.
pub fn crowded_meeting(seed: u64, issue_count: Int) -> Meeting {
  var rng = random.new(seed), issues = List<Issue>(), experts = List<Expert>()
  regulars = ["A", "B", "C", "D", "E", "F"]
  talks = List.filled_by(1 + rng.below(3), _ => 1 + rng.below(issue_count))
  grain = if rng.below(3) == 0 { 1 } else { 5 }
  margin = 5 * rng.below(3)
  start = 240
  var now = start
  for id in 1..=issue_count {
    var minutes = (3 + rng.below(13)).round_up(grain)
    var needed = regulars.filter(_ => rng.below(4) == 0).join(" ")
    if talks.has(id) {
      minutes = 45 + 15 * rng.below(4)
      needed = "Speaker{id}"
      experts.push(expert(needed, from: now - rng.below(180)))
    } else if rng.below(5) == 0 {
      needed.add(" Guest{id}")
      experts.push(expert("Guest{id}", now - margin, now + minutes + margin))
    }

    discussions = issues.filter(it => it.vote_on is none)
    target = if rng.below(10) == 0 { rng.choice(discussions)?.id } else { none }
    issues.push(issue(id, minutes, needed, vote_on: target))
    now += minutes
  }

  for name in regulars {
    if issues.any(it => it.experts.has(name)) { experts.push(expert(name)) }
  }

  Meeting { start, end: now + rng.below(11), experts, issues }
}

// A backlog with more than its meeting has time for, tied priorities, and every status.
pub fn random_backlog(seed: u64, issue_count: Int) -> Backlog {
  drawn = random_meeting(seed, issue_count, most_spare: 0)
  var rng = random.new(seed +% 1)
  statuses = [Status.open, :open, :open, :open, :open, :open, :deferred, :done]
  issues = drawn.issues.map(it => {
    Issue { ..it, priority: rng.below(3), status: statuses[rng.below(statuses.size)] }
  })

  end = drawn.end - rng.below((drawn.end - drawn.start) / 2 + 1)
  Backlog {
    start: Time { minute: drawn.start },
    end: Time { minute: end },
    experts: drawn.experts,
    issues,
  }
}

pub fn announced_backlog(seed: u64, issue_count: Int) -> Backlog {
  drawn = random_backlog(seed, issue_count)
  Backlog {
    ..drawn,
    issues: with_fixed_times(seed, drawn.issues, drawn.start.minute, drawn.end.minute),
  }
}

// A morning that a few talks cut into gaps, and more issues than the gaps can take. A talk has a
// fixed time, or a guest with little or no time to spare. Some issues are votes, or need Bo.
pub fn gapped_backlog(seed: u64) -> Backlog {
  var rng = random.new(seed), issues = List<Issue>(), now = 0
  var experts: List<Expert> = [expert("Ana"), expert("Bo", from: rng.below(60))]
  for id in 1..=2 + rng.below(4) {
    start = now + rng.below(25)
    minutes = 2 + rng.below(5)
    now = start + minutes
    experts.push(expert("Guest{id}", start, now + rng.below(2) * rng.below(4)))
    talk = if rng.below(2) == 0 {
      issue(id, minutes, "", at: start)
    } else {
      issue(id, minutes, "Guest{id}")
    }

    issues.push(Issue { ..talk, priority: 1 + rng.below(3) })
  }

  for id in issues.size + 1..=22 {
    discussions = issues.filter(it => it.vote_on is none)
    target = if rng.below(6) == 0 { rng.choice(discussions)?.id } else { none }
    needed = if rng.below(5) == 0 { "Bo" } else { "Ana" }
    issues.push(Issue { ..issue(id, 4 + rng.below(7), needed, target), priority: rng.below(3) })
  }

  Backlog { start: Time { minute: 0 }, end: Time { minute: now + rng.below(25) }, experts, issues }
}

// Eight hours with two to eight talks, each at a fixed time or by a guest who's there for just that
// long. Guest1's times are #1's, and so on, in order of time.
pub fn day_of_talks(seed: u64) -> Backlog {
  var rng = random.new(seed), issues = List<Issue>(), experts: List<Expert> = [expert("Ana")]
  var hours = List.filled_by(8, hour => 9 + hour)
  rng.shuffle(edit hours)
  for hour in hours[..2 + rng.below(7)].sorted() {
    id = issues.size + 1
    start = hour * 60 + 5 * rng.below(7)
    minutes = 10 + 5 * rng.below(5)
    experts.push(expert("Guest{id}", start, start + minutes))
    at = if rng.below(2) == 0 { start } else { none }
    issues.push(Issue {
      ..issue(id, minutes, if at is none { "Guest{id}" } else { "" }, at: at),
      priority: 9,
    })
  }

  Backlog { start: Time { minute: 540 }, end: Time { minute: 1020 }, experts, issues }
}

// Whether an issue could be added to the agenda, with its discussion if that's missing, by dropping
// those that were taken after its turn and moving no others. It tries every start.
pub fn has_room_for(backlog: Backlog, slots: [Slot], left: Issue) -> Bool {
  earlier =
    slots.map(slot => slot.issue).filter(it => (-it.priority, it.id) < (-left.priority, left.id))
  kept = slots.filter(slot => earlier.any(it => it == slot.issue or it.vote_on == slot.issue.id))
  missing = backlog.issues.filter(it => {
    left.vote_on == it.id and it.status != :done and kept.all(slot => slot.issue != it)
  })

  missing.all(it => it.status == :open) and can_add(backlog, kept, missing + [left])
}

fn can_add(backlog: Backlog, slots: [Slot], issues: [Issue]) -> Bool {
  next = issues.first() else return true
  Backlog { start, end, experts, .. } = backlog
  hours = Meeting { start: start.minute, end: end.minute, experts, issues: [] }
  for now in hours.start..=hours.end - next.minutes {
    added = Slot { issue: next, start: now, end: now + next.minutes }
    is_clear = slots.all(slot => {
      slot.end <= now or (added.end <= slot.start and next.vote_on != slot.issue.id)
    })

    if is_clear and can_start(hours, next, now) and can_add(backlog, slots + [added], issues[1..]) {
      return true
    }
  }

  false
}

pub fn can_hold(backlog: Backlog, issues: List<Issue>) -> Bool {
  Backlog { start, end, experts, .. } = backlog
  least_waiting_by_table(Meeting { start: start.minute, end: end.minute, experts, issues })
    is not none
}

// What `--fit` takes and leaves out, in the ticket's words, if no search is ever cut short.
pub fn fit(backlog: Backlog) -> (List<Issue>, List<LeftOut>) {
  open = backlog.issues.filter(it => it.status == :open)
  turns = open.sorted_by(it => it.id).sorted_by(it => -it.priority)
  var taken = List<Issue>(), reasons = Map<Int, Reason>()
  for next in turns {
    wanted = backlog.issues.filter(it => next.vote_on == it.id and it.status != :done)
    if taken.has(next) or wanted.any(it => it.status == :deferred) { continue }
    others = taken + wanted.filter(it => not taken.has(it))
    if (others + [next]).sum(it => it.minutes) > backlog.end.minute - backlog.start.minute {
      reasons[next.id] = :no_time
    } else if can_hold(backlog, others + [next]) {
      taken = others + [next]
    } else {
      reasons[next.id] = :clash(remaining(backlog, [next], others))
    }
  }

  left_out = turns.filter(it => not taken.has(it)).map(left => {
    missing = backlog.issues.filter(
      it => left.vote_on == it.id and it.status != :done and not taken.has(it)
    )
    reason = if missing.first() is some(it) { Reason.needs(it.id) } else { reasons[left.id] }
    LeftOut { issue: left, reason }
  })

  (taken, left_out)
}

// Which of `undecided` can't be dropped. If the first issue can't be held alone, that's none.
fn remaining(backlog: Backlog, kept: List<Issue>, undecided: [Issue]) -> List<Issue> {
  first = undecided.first() else return kept[1..]
  is_needed = can_hold(backlog, kept + undecided[1..])
  remaining(backlog, if is_needed { kept + [first] } else { kept }, undecided[1..])
}
