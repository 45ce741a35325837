// The Go side of legacy.stet. stet adds its types and a main function to this package.
package main

import "oldagenda"

var statuses = map[Status]oldagenda.Status{
	StatusOpen:     oldagenda.Open,
	StatusDeferred: oldagenda.Deferred,
	StatusDone:     oldagenda.Done,
}

// Selects issues for a meeting of this length, and returns their numbers sorted by topic.
func Agenda(entries []Entry, minutes Int) []Int {
	issues := make([]oldagenda.Issue, len(entries))
	for i, entry := range entries {
		issues[i] = oldagenda.Issue{
			ID:       int64(entry.ID),
			Topic:    entry.Topic,
			Minutes:  int64(entry.Minutes),
			Priority: int64(entry.Priority),
			Status:   statuses[entry.Status],
		}
		if entry.VoteOn != nil {
			issues[i].VoteOn = int64(*entry.VoteOn)
		}
	}

	selected := oldagenda.Select(issues, int64(minutes))
	oldagenda.SortByTopic(selected)

	ids := make([]Int, len(selected))
	for i, issue := range selected {
		ids[i] = Int(issue.ID)
	}
	return ids
}
