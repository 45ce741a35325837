package oldagenda

import (
	"slices"
	"testing"
)

func ids(issues []Issue) []int64 {
	var result []int64
	for _, issue := range issues {
		result = append(result, issue.ID)
	}
	return result
}

func TestSelect(t *testing.T) {
	cases := []struct {
		name   string
		issues []Issue
		want   []int64
	}{
		{"no issues", nil, nil},
		{"priority first, and then ID",
			[]Issue{{ID: 2, Minutes: 30}, {ID: 1, Minutes: 30}, {ID: 3, Minutes: 30, Priority: 1}},
			[]int64{3, 1}},
		{"one that doesn't fit is passed over",
			[]Issue{{ID: 1, Minutes: 40}, {ID: 2, Minutes: 21}, {ID: 3, Minutes: 20}},
			[]int64{1, 3}},
		{"only open issues",
			[]Issue{{ID: 1, Minutes: 5, Status: Done}, {ID: 2, Minutes: 5, Status: Deferred}},
			nil},
		{"a vote brings its discussion, once",
			[]Issue{{ID: 1, Minutes: 20}, {ID: 2, Minutes: 5, VoteOn: 1, Priority: 1}},
			[]int64{1, 2}},
		{"two votes share a discussion",
			[]Issue{{ID: 1, Minutes: 5, VoteOn: 3}, {ID: 2, Minutes: 5, VoteOn: 3}, {ID: 3, Minutes: 50}},
			[]int64{3, 1, 2}},
		{"a vote is left out if both don't fit",
			[]Issue{{ID: 1, Minutes: 60}, {ID: 2, Minutes: 5, VoteOn: 1, Priority: 1}},
			[]int64{1}},
		{"a vote stands alone once its discussion is done",
			[]Issue{{ID: 1, Minutes: 60, Status: Done}, {ID: 2, Minutes: 5, VoteOn: 1}},
			[]int64{2}},
		{"a vote waits for a deferred or unknown discussion",
			[]Issue{{ID: 1, Minutes: 5, Status: Deferred}, {ID: 2, Minutes: 5, VoteOn: 1}, {ID: 3, Minutes: 5, VoteOn: 9}},
			nil},
	}
	for _, c := range cases {
		if got := ids(Select(c.issues, 60)); !slices.Equal(got, c.want) {
			t.Errorf("%s: got %v, want %v", c.name, got, c.want)
		}
	}
}

func TestSortByTopic(t *testing.T) {
	issues := []Issue{{ID: 3, Topic: "Layout"}, {ID: 4, Topic: "Color"}, {ID: 1, Topic: "Layout"}}
	SortByTopic(issues)
	if got, want := ids(issues), []int64{4, 1, 3}; !slices.Equal(got, want) {
		t.Errorf("got %v, want %v", got, want)
	}
}
