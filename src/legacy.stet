// Calls the old Go module in oldagenda/. legacy.go answers the port.
import ./backlog { Id, Status }
import ./clock { Length }

// The parts of an issue that the old module looks at.
pub data Entry { id: Id, topic: Text, minutes: Length, priority: Int, status: Status, vote_on: Id? }

pub port Legacy {
  // Selects issues for a meeting of this length, and returns their numbers sorted by topic.
  agenda(entries: [Entry], minutes: Int) readonly -> List<Id>
}
