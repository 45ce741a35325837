// What a meeting is, and how the one to be held is selected by the old module.
import ./backlog { Backlog, Expert, Id, Issue }
import ./clock { Minute }
import ./legacy { Entry, Legacy }

// Issues that have to be held between two times. They may be the old module's selection, which
// `select` gives, or any that `--fit` wants to try (trial.stet).
pub data Meeting { start: Minute, end: Minute, experts: List<Expert>, issues: List<Issue> }
  where start + issues.sum(issue => issue.minutes) <= end,
    every at, issue in issues {
      every earlier in 0..at { issues[earlier].id != issue.id }
    }

// The old module's answer isn't a set of issues that the meeting could take up.
pub data BadSelection {}

// The issues are in the old order, by topic, and the only experts are those whom they need. The
// report relies on both.
pub fn select(backlog: Backlog) -> Meeting {
  claim if succeeds {
    result.start == backlog.start.minute and result.end == backlog.end.minute
  }

  // The issues are the ones that the old module chose, in its order and as the file gives them.
  claim if succeeds {
    any Legacy.agenda(_, _) returned chosen { result.issues.map(issue => issue.id) == chosen }
  }

  claim if succeeds {
    every issue in result.issues { backlog.issues.has(issue) and issue.status == :open }
  }

  // An expert who was left out here would have their times ignored, and their waiting too.
  claim if succeeds {
    every expert in backlog.experts {
      result.experts.has(expert) == any issue in result.issues { issue.experts.has(expert.name) }
    }
  }

  start = backlog.start.minute
  end = backlog.end.minute
  ids = Legacy.agenda(backlog.issues.map(issue => entry_for(issue)), end - start)

  by_id = Map.of(backlog.issues, issue => (issue.id, issue))
  var issues = List<Issue>()
  for id in ids {
    issue = by_id.get(id) else fail BadSelection {}
    if issue.status != :open or lacks_discussion(issue, ids, by_id) { fail BadSelection {} }
    issues.push(issue)
  }

  is_too_long = start + issues.sum(issue => issue.minutes) > end
  if is_too_long or Set.of(ids).size != ids.size { fail BadSelection {} }

  needed = Set.of(issues.flat_map(issue => issue.experts))
  Meeting { start, end, experts: backlog.experts.filter(expert => needed.has(expert.name)), issues }
}

fn entry_for(issue: Issue) -> Entry {
  Issue { id, topic, minutes, priority, status, vote_on, .. } = issue
  Entry { id, topic, minutes, priority, status, vote_on }
}

// A discussion that's neither done nor selected would come after its vote, at some later meeting.
pub fn lacks_discussion(issue: Issue, selected: [Id], by_id: Map<Id, Issue>) -> Bool {
  issue.vote_on is some(id) and not selected.has(id) and by_id.get(id)?.status != :done
}
