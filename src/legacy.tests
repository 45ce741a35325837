// Compares the real Go module, through the port, with the rules in README.md and NOTES.md.
import random

// Each turn goes to the open issue with the highest priority, and then the lowest number.
fn model_selection(entries: [Entry], minutes: Int) -> List<Entry> {
  var undecided = entries.filter(entry => entry.status == :open), selected = List<Entry>()
  while undecided.find_min_by(entry => (-i128(entry.priority), entry.id)) is some(at) {
    entry = undecided.remove(at)
    discussions = entries.filter(other => entry.vote_on == other.id and other.status != :done)
    if discussions.any(discussion => discussion.status == :deferred) { continue }
    added = (discussions + [entry]).filter(it => not selected.has(it))
    if (selected + added).sum(it => it.minutes) <= minutes { selected += added }
  }

  selected
}

// In the order of their bytes. Ignoring case, accents, spaces or length would give another.
const topics: List<Text> = [
  "",
  " z",
  "A",
  "A ",
  "AB",
  "Aa",
  "B",
  "T10",
  "T9",
  "_",
  "a",
  "b",
  "É",
  "é",
  "\u{ff21}",
  "😀",
]

fn model_agenda(entries: [Entry], minutes: Int) -> List<Id> {
  by_number = model_selection(entries, minutes).sorted_by(entry => entry.id)
  topics.flat_map(topic => by_number.filter(entry => entry.topic == topic).map(entry => entry.id))
}

// It has ties, and numbers that wouldn't survive being narrowed or subtracted.
fn random_entries(seed: u64, count: Int) -> List<Entry> {
  priorities = [Int.min_value(), -1, 0, 0, 1, 1 << 32, Int.max_value()]
  statuses = [Status.open, :open, :open, :deferred, :done]
  var rng = random.new(seed), entries = List<Entry>()
  for number in 1..=count {
    discussions = entries.filter(entry => entry.vote_on is none)
    entries.push(Entry {
      id: number + 100 * rng.below(3) + (rng.below(2) << 60),
      topic: topics[rng.below(topics.size)],
      minutes: 1 + rng.below(6),
      priority: priorities[rng.below(priorities.size)],
      status: statuses[rng.below(statuses.size)],
      vote_on: if rng.below(3) == 0 { rng.choice(discussions)?.id } else { none },
    })
  }

  rng.shuffle(edit entries)
  entries
}

test "the selection and its order follow the rules, from too little time to more than enough" {
  for seed in 0..300 {
    entries = random_entries(u64(seed), count: seed % 40)
    for minutes in [1, 2 + seed % 7, 1 + entries.size, 1 + 2 * entries.size, 1440] {
      expect Legacy.agenda(entries, minutes) == model_agenda(entries, minutes)
    }
  }
}

test "capitals come first, and issues on one topic go by number" {
  entries = [(1, "a"), (10, "B"), (9, "B"), (2, "A")].map(((id, topic)) => {
    Entry { id, topic, minutes: 1, priority: id, status: :open, vote_on: none }
  })

  expect Legacy.agenda(entries, 60) == [2, 9, 10, 1]
}
