// Short ways to write experts, issues and short meetings in tests.
import ./backlog { Backlog, Expert, Id, Issue }
import ./clock { Length, Minute, Time }

pub fn expert(name: Str, from: Minute = 0, until: Minute = 1440) -> Expert {
  Expert { name, from: Time { minute: from }, until: Time { minute: until } }
}

// `experts` has names with spaces between them.
pub fn issue(
  id: Id,
  minutes: Length,
  experts: Str,
  vote_on: Id? = none,
  at: Minute? = none,
) -> Issue {
  names = experts.words().map(name => "{name}")
  time = at.map(minute => Time { minute })
  Issue { id, title: "Issue {id}", topic: "General", minutes, experts: names, vote_on, at: time }
}

// A meeting that guests cut into gaps. The first issues are theirs, and fill their slots. Then come
// issues of these lengths, which need nobody.
pub fn around_guests(
  guests: List<Expert>,
  lengths: [Length],
  end: Minute,
  start: Minute = 0,
) -> Backlog {
  var issues = List<Issue>()
  for guest in guests {
    issues.push(issue(issues.size + 1, guest.until.minute - guest.from.minute, guest.name))
  }

  for minutes in lengths { issues.push(issue(issues.size + 1, minutes, "")) }
  Backlog { start: Time { minute: start }, end: Time { minute: end }, experts: guests, issues }
}
