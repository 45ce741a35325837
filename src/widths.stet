// How far a search may go before it's cut short. Both searches take the same width.
import ./meeting { Meeting }

// About how many partial agendas a search keeps at each step.
pub type Width = Int where it >= 1

// Returns a width that takes a few seconds. Only a meeting of hundreds of issues takes longer.
pub fn default_for(meeting: Meeting) -> Width {
  count = meeting.issues.size
  work_per_set = count + meeting.issues.sum(issue => issue.experts.size) + 50
  max(2_000_000_000 / max(count * count * work_per_set, 1), 1)
}

pub fn given_or_default(given: Width?, meeting: Meeting) -> Width {
  given else default_for(meeting)
}

// A search makes up to three passes, each 16 times as wide as the one before.
pub fn of_passes(width: Width) -> List<Width> {
  [width / 256, width / 16, width].filter_map(it => Width.of(it))
}

expect of_passes(1000) == [3, 62, 1000]
expect of_passes(16) == [1, 16]
expect of_passes(15) == [15]
