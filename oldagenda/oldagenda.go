// Package oldagenda selects a working group's issues for a meeting and sorts them by topic.
//
// It knows nothing of who attends, and sorting can put a vote ahead of its discussion.
package oldagenda

import (
	"cmp"
	"slices"
)

// Status says whether an issue still needs meeting time.
type Status int

const (
	Open     Status = iota // ready for a meeting
	Deferred               // put off for now
	Done                   // dealt with at an earlier meeting
)

// Issue is a discussion or a vote.
type Issue struct {
	ID       int64 // positive and unique
	Topic    string
	Minutes  int64
	Priority int64 // the highest is selected first
	Status   Status
	VoteOn   int64 // for a vote, the ID of its discussion, and otherwise 0
}

// Select fills a meeting of the given length with open issues, by priority and then by ID. It
// passes over an issue that doesn't fit, and goes on to the next.
//
// A vote needs its discussion to be done or selected. If the discussion is open and hasn't been
// selected yet, the two are taken together or not at all.
func Select(issues []Issue, minutes int64) []Issue {
	byID := make(map[int64]Issue, len(issues))
	for _, issue := range issues {
		byID[issue.ID] = issue
	}

	queue := slices.Clone(issues)
	slices.SortFunc(queue, func(a, b Issue) int {
		return cmp.Or(cmp.Compare(b.Priority, a.Priority), cmp.Compare(a.ID, b.ID))
	})

	var selected []Issue
	isSelected := map[int64]bool{}
	for _, issue := range queue {
		if issue.Status != Open || isSelected[issue.ID] {
			continue
		}

		group, length := []Issue{issue}, issue.Minutes
		if issue.VoteOn != 0 && !isSelected[issue.VoteOn] {
			discussion, isKnown := byID[issue.VoteOn]
			if !isKnown || discussion.Status == Deferred {
				continue
			}
			if discussion.Status == Open {
				group, length = []Issue{discussion, issue}, length+discussion.Minutes
			}
		}
		if length > minutes {
			continue
		}

		minutes -= length
		for _, member := range group {
			isSelected[member.ID] = true
			selected = append(selected, member)
		}
	}
	return selected
}

// SortByTopic sorts issues in place by the bytes of their topics, and then by ID.
func SortByTopic(issues []Issue) {
	slices.SortFunc(issues, func(a, b Issue) int {
		return cmp.Or(cmp.Compare(a.Topic, b.Topic), cmp.Compare(a.ID, b.ID))
	})
}
