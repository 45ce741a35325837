// Meetings and backlogs that are drawn at random for tests. The same seed gives the same one.
import random
import ./backlog { Backlog, Expert, Issue, Status }
import ./clock { Time }
import ./meeting { Meeting }
import ./samples { expert, issue }

// A meeting with a few minutes to spare, some votes, and experts who come late or leave early.
pub fn random_meeting(seed: u64, issue_count: Int, most_spare: Int) -> Meeting {
  var rng = random.new(seed), issues = List<Issue>()
  names = ["A", "B", "C", "D", "E", "F"]
  for id in 1..=issue_count {
    needed = names.filter(_ => rng.below(5) < 2).join(" ")
    target = if rng.below(4) == 0 {
      rng.choice(issues.filter(it => it.vote_on is none))?.id
    } else {
      none
    }

    issues.push(issue(id, 1 + rng.below(4), needed, vote_on: target))
  }

  rng.shuffle(edit issues)
  start = 100
  length = issues.sum(it => it.minutes) + rng.below(most_spare + 1)
  end = start + length
  experts = names.map(name => {
    from = if rng.below(3) == 0 { start + rng.below(length * 2 / 3 + 1) } else { 0 }
    until = if rng.below(3) == 0 { end - rng.below(length * 2 / 3 + 1) } else { 1440 }
    expert(name, from, max(from, until))
  })

  needed = experts.filter(person => issues.any(it => it.experts.has(person.name)))
  Meeting { start, end, experts: needed, issues }
}

// Gives about a third of the issues a fixed time. Most of the times come from one agenda, so that
// they can often be kept together. The rest are anywhere, even just outside the meeting.
fn with_fixed_times(seed: u64, issues: [Issue], start: Int, end: Int) -> List<Issue> {
  var rng = random.new(seed +% 2), now = start
  issues.map(it => {
    if rng.below(4) == 0 { now += 1 }
    minute = if rng.below(8) == 0 { start - 1 + rng.below(end - start + 3) } else { now }
    now += it.minutes
    Issue { ..it, at: if rng.below(3) == 0 { Time { minute } } else { none } }
  })
}

// Only one expert keeps their own times, or else few of these meetings could be held.
pub fn announced_meeting(seed: u64, issue_count: Int, most_spare: Int) -> Meeting {
  Meeting { start, end, experts, issues } = random_meeting(seed, issue_count, most_spare)
  Meeting {
    start,
    end,
    experts: experts.map(it => if it.name == "A" { it } else { expert(it.name) }),
    issues: with_fixed_times(seed, issues, start, end),
  }
}

// A large meeting that's built around a valid agenda, which is its issues in order and with no
// pause. Some are long talks by speakers who come late, and some need a guest who has a short slot.
pub fn crowded_meeting(seed: u64, issue_count: Int) -> Meeting {
  var rng = random.new(seed), issues = List<Issue>(), experts = List<Expert>()
  regulars = ["A", "B", "C", "D", "E", "F"]
  talks = List.filled_by(1 + rng.below(3), _ => 1 + rng.below(issue_count))
  grain = if rng.below(3) == 0 { 1 } else { 5 }
  margin = 5 * rng.below(3)
  start = 240
  var now = start
  for id in 1..=issue_count {
    var minutes = (3 + rng.below(13)).round_up(grain)
    var needed = regulars.filter(_ => rng.below(4) == 0).join(" ")
    if talks.has(id) {
      minutes = 45 + 15 * rng.below(4)
      needed = "Speaker{id}"
      experts.push(expert(needed, from: now - rng.below(180)))
    } else if rng.below(5) == 0 {
      needed.add(" Guest{id}")
      experts.push(expert("Guest{id}", now - margin, now + minutes + margin))
    }

    discussions = issues.filter(it => it.vote_on is none)
    target = if rng.below(10) == 0 { rng.choice(discussions)?.id } else { none }
    issues.push(issue(id, minutes, needed, vote_on: target))
    now += minutes
  }

  for name in regulars {
    if issues.any(it => it.experts.has(name)) { experts.push(expert(name)) }
  }

  Meeting { start, end: now + rng.below(11), experts, issues }
}

// A backlog with more than its meeting has time for, tied priorities, and every status.
pub fn random_backlog(seed: u64, issue_count: Int) -> Backlog {
  base = random_meeting(seed, issue_count, most_spare: 0)
  var rng = random.new(seed +% 1)
  statuses = [Status.open, :open, :open, :open, :open, :open, :deferred, :done]
  issues = base.issues.map(it => {
    Issue { ..it, priority: rng.below(3), status: statuses[rng.below(statuses.size)] }
  })

  end = base.end - rng.below((base.end - base.start) / 2 + 1)
  Backlog {
    start: Time { minute: base.start },
    end: Time { minute: end },
    experts: base.experts,
    issues,
  }
}

pub fn announced_backlog(seed: u64, issue_count: Int) -> Backlog {
  base = random_backlog(seed, issue_count)
  Backlog {
    ..base,
    issues: with_fixed_times(seed, base.issues, base.start.minute, base.end.minute),
  }
}

// A morning that a few talks cut into gaps, and more issues than the gaps can take. A talk has a
// fixed time, or a guest with little or no time to spare. Some issues are votes, or need Bo.
pub fn gapped_backlog(seed: u64) -> Backlog {
  var rng = random.new(seed), issues = List<Issue>(), now = 0
  var experts: List<Expert> = [expert("Ana"), expert("Bo", from: rng.below(60))]
  for id in 1..=2 + rng.below(4) {
    start = now + rng.below(25)
    minutes = 2 + rng.below(5)
    now = start + minutes
    experts.push(expert("Guest{id}", start, now + rng.below(2) * rng.below(4)))
    talk = if rng.below(2) == 0 {
      issue(id, minutes, "", at: start)
    } else {
      issue(id, minutes, "Guest{id}")
    }

    issues.push(Issue { ..talk, priority: 1 + rng.below(3) })
  }

  for id in issues.size + 1..=22 {
    discussions = issues.filter(it => it.vote_on is none)
    target = if rng.below(6) == 0 { rng.choice(discussions)?.id } else { none }
    needed = if rng.below(5) == 0 { "Bo" } else { "Ana" }
    issues.push(Issue { ..issue(id, 4 + rng.below(7), needed, target), priority: rng.below(3) })
  }

  Backlog { start: Time { minute: 0 }, end: Time { minute: now + rng.below(25) }, experts, issues }
}

// Eight hours with two to eight talks, each at a fixed time or by a guest who's there for just that
// long. Guest1's times are #1's, and so on, in order of time.
pub fn day_of_talks(seed: u64) -> Backlog {
  var rng = random.new(seed), issues = List<Issue>(), experts: List<Expert> = [expert("Ana")]
  var hours = List.filled_by(8, hour => 9 + hour)
  rng.shuffle(edit hours)
  for hour in hours[..2 + rng.below(7)].sorted() {
    id = issues.size + 1
    start = hour * 60 + 5 * rng.below(7)
    minutes = 10 + 5 * rng.below(5)
    experts.push(expert("Guest{id}", start, start + minutes))
    at = if rng.below(2) == 0 { start } else { none }
    issues.push(Issue {
      ..issue(id, minutes, if at is none { "Guest{id}" } else { "" }, at: at),
      priority: 9,
    })
  }

  Backlog { start: Time { minute: 540 }, end: Time { minute: 1020 }, experts, issues }
}
