// A slow and obvious answer, written from the spec's words. It shares no code with the search.
import random
import ./backlog { Issue }
import ./meeting { Meeting }
import ./samples { expert, issue }

// Tries every order, with every start for every item. Returns none if no agenda is valid.
pub fn least_waiting(meeting: Meeting) -> Int? { best_completion(meeting, [], meeting.start) }

// `placed` has the position and the start of each issue so far.
fn best_completion(meeting: Meeting, placed: List<(Size, Int)>, now: Int) -> Int? {
  if placed.size == meeting.issues.size { return waiting(meeting, placed) }
  left =
    List.filled_by(meeting.issues.size, at => Size(at)).filter(at => placed.all(it => it.0 != at))
  latest = meeting.end - left.sum(at => meeting.issues[at].minutes)

  var totals = List<Int>()
  for at in left {
    next = meeting.issues[at]
    if left.any(other => next.vote_on == meeting.issues[other].id) { continue }
    for start in now..=latest {
      if not can_attend(meeting, next, start) { continue }
      if best_completion(meeting, placed + [(at, start)], start + next.minutes) is some(total) {
        totals.push(total)
      }
    }
  }

  totals.min()
}

fn can_attend(meeting: Meeting, held: Issue, start: Int) -> Bool {
  meeting.experts.all(person => {
    not held.experts.has(person.name)
      or (person.from.minute <= start and start + held.minutes <= person.until.minute)
  })
}

// Each expert's whole stay, less the time of their own items.
fn waiting(meeting: Meeting, placed: [(Size, Int)]) -> Int {
  var total = 0
  for person in meeting.experts {
    var joins: Int? = none, leaves = 0, busy = 0
    for (at, start) in placed {
      held = meeting.issues[at]
      if not held.experts.has(person.name) { continue }
      if joins is none { joins = start }
      leaves = start + held.minutes
      busy += held.minutes
    }

    if joins is some(first) { total += leaves - first - busy }
  }

  total
}

// A meeting with a few minutes to spare, some votes, and experts who come late or leave early.
pub fn random_meeting(seed: u64, issue_count: Int, most_spare: Int) -> Meeting {
  var rng = random.new(seed), issues = List<Issue>()
  names = ["A", "B", "C", "D", "E", "F"]
  for id in 1..=issue_count {
    needed = names.filter(_ => rng.below(5) < 2).join(" ")
    target = if rng.below(4) == 0 {
      rng.choice(issues.filter(it => it.vote_on is none))?.id
    } else {
      none
    }

    issues.push(issue(id, 1 + rng.below(4), needed, vote_on: target))
  }

  rng.shuffle(edit issues)
  start = 100
  length = issues.sum(it => it.minutes) + rng.below(most_spare + 1)
  end = start + length
  experts = names.map(name => {
    from = if rng.below(3) == 0 { start + rng.below(length * 2 / 3 + 1) } else { 0 }
    until = if rng.below(3) == 0 { end - rng.below(length * 2 / 3 + 1) } else { 1440 }
    expert(name, from, max(from, until))
  })

  needed = experts.filter(person => issues.any(it => it.experts.has(person.name)))
  Meeting { start, end, experts: needed, issues }
}
