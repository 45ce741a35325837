// Short ways to write experts and issues in tests.
import ./backlog { Expert, Id, Issue }
import ./clock { Length, Minute, Time }

pub fn expert(name: Str, from: Minute = 0, until: Minute = 1440) -> Expert {
  Expert { name, from: Time { minute: from }, until: Time { minute: until } }
}

// `experts` has names with spaces between them.
pub fn issue(
  id: Id,
  minutes: Length,
  experts: Str,
  vote_on: Id? = none,
  at: Minute? = none,
) -> Issue {
  names = experts.words().map(name => "{name}")
  time = at.map(minute => Time { minute })
  Issue { id, title: "Issue {id}", topic: "General", minutes, experts: names, vote_on, at: time }
}
