// Which issues `--fit` takes, and why it leaves out the others. The turns are the old module's, but
// an issue is only taken if it can be held with those that were taken before it.
import ./agenda { Slot }
import ./backlog { Backlog, Id, Issue }
import ./fallback { Fallback }
import ./meeting
import ./trial { cannot_be_held, try_holding }
import ./widths { Width }

pub type Reason =
  | needs(discussion: Id)
  | no_time
  | clash(others: List<Issue>)  // With no others, it can't be held even alone.
  | not_found

pub data LeftOut { issue: Issue, reason: Reason }

pub data Choice {
  taken: List<Issue>,       // in the order in which they were taken
  left_out: List<LeftOut>,  // in the order of their turns
  fallback: Fallback,
}

pub spec fn is_real_clash(backlog: Backlog, left: LeftOut) -> Bool {
  left.reason is not :clash(others) or cannot_be_held(backlog, others + [left.issue])
}

pub spec fn is_listed(id: Int, left_out: [LeftOut]) -> Bool {
  any left in left_out { left.issue.id == id }
}

// The list has only open issues, and has none twice if the file doesn't.
pub spec fn lists_open_issues_once(backlog: Backlog, left_out: [LeftOut]) -> Bool {
  (every left in left_out {
    backlog.issues.has(left.issue) and left.issue.status == :open
  }) and (not backlog.issues.all_distinct(it => it.id) or left_out.all_distinct(it => it.issue.id))
}

// `known` is any valid agenda that has been found already. Its issues need no search.
pub fn choose(backlog: Backlog, width: Width?, known: List<Slot>? = none) -> Choice {
  claim every left in result.left_out { is_real_clash(backlog, left) }
  claim lists_open_issues_once(backlog, result.left_out)
  claim every issue in backlog.issues {
    if issue.status == :open {
      result.has_taken(issue) or is_listed(issue.id, result.left_out)
    }
  }

  by_id = Map.of(backlog.issues, issue => (issue.id, issue))
  var choice = Choice { taken: [], left_out: [], fallback: Fallback(known) }
  turns = in_turn(backlog)
  for done, issue in turns {
    invariant every left in choice.left_out { turns[..done].has(left.issue) }
    invariant lists_open_issues_once(backlog, choice.left_out)  // Each issue has only one turn.
    invariant every had in turns[..done] {
      choice.has_taken(had) or is_listed(had.id, choice.left_out)
    }

    if choice.has_taken(issue) { continue }
    reason = choice.give_turn(backlog, issue, by_id, width) else continue
    choice.left_out.push(LeftOut { issue, reason })
  }

  choice.left_out = choice.still_left_out(by_id)
  choice
}

fn in_turn(backlog: Backlog) -> List<Issue> {
  claim every issue in result { backlog.issues.has(issue) and issue.status == :open }
  claim every issue in backlog.issues { issue.status != :open or result.has(issue) }
  claim if backlog.issues.all_distinct(it => it.id) { result.all_distinct(it => it.id) }

  backlog.issues
    .filter(issue => issue.status == :open)
    .sorted_by(issue => (-i128(issue.priority), issue.id))
}

pub fn Choice.has_taken(self, issue: Issue) -> Bool { @taken.any(it => it.id == issue.id) }

// Returns the number of a vote's discussion, if that's neither done nor taken.
fn Choice.missing_discussion(self, issue: Issue, by_id: Map<Id, Issue>) -> Id? {
  id = try issue.vote_on
  if meeting.lacks_discussion(issue, @taken.map(it => it.id), by_id) { id } else { none }
}

// Takes the issue with any discussion that it brings, or else says why not.
fn Choice.give_turn(
  edit self,
  backlog: Backlog,
  issue: Issue,
  by_id: Map<Id, Issue>,
  width: Width?,
) -> Reason? {
  proved require every id, it in by_id { it.id == id }
  claim if result is some(:clash(others)) { cannot_be_held(backlog, others + [issue]) }
  claim @left_out == old @left_out

  // Nothing that was taken is ever given up, and only that or its own discussion stands in its way.
  claim if result is none {
    @taken.has(issue) and every had in old @taken { @taken.has(had) }
  } else {
    @taken == old @taken
  }

  claim if result is some(:clash(others)) {
    every other in others { @taken.has(other) or issue.vote_on == other.id }
  }

  brought = @brought_by(issue, by_id) catch reason { return reason }
  added = brought + [issue]
  if not @has_time_for(backlog, added) { return :no_time }

  match @fallback.try_adding(backlog, @taken, added, width) {
    :found(_) => @taken += added
    :impossible => return :clash(fewest_in_clash(backlog, issue, @taken + brought, width))
    :cut_short => return :not_found
  }

  none
}

// A vote brings its missing discussion along, and fails if that isn't open.
fn Choice.brought_by(self, issue: Issue, by_id: Map<Id, Issue>) -> List<Issue> {
  id = @missing_discussion(issue, by_id) else return []
  if by_id.get(id) is not some(discussion) or discussion.status != :open { fail Reason.needs(id) }
  [discussion]
}

fn Choice.has_time_for(self, backlog: Backlog, added: [Issue]) -> Bool {
  minutes = @taken.sum(it => it.minutes) + added.sum(it => it.minutes)
  backlog.start.minute + minutes <= backlog.end.minute
}

// The issue can't be held with all of `others`. Drops each in turn, if that's still so without it.
fn fewest_in_clash(backlog: Backlog, issue: Issue, others: [Issue], width: Width?) -> List<Issue> {
  proved require cannot_be_held(backlog, others + [issue])
  claim cannot_be_held(backlog, result + [issue])
  claim every named in result { others.has(named) }

  if try_holding(backlog, [issue], width) is :impossible { return [] }
  var kept = copy others
  for other in others {
    rest = kept.filter(it => it.id != other.id)
    if try_holding(backlog, rest + [copy issue], width) is :impossible { kept = rest }
  }

  kept
}

// Two things are only known after the last turn. A vote's discussion may never have been taken, and
// a discussion whose own search was cut short may have been brought along by a vote.
fn Choice.still_left_out(self, by_id: Map<Id, Issue>) -> List<LeftOut> {
  claim every left in @left_out { @has_taken(left.issue) or is_listed(left.issue.id, result) }

  @left_out.filter(left => not @has_taken(left.issue)).map(left => {
    id = @missing_discussion(left.issue, by_id) else return left
    LeftOut { issue: left.issue, reason: :needs(id) }
  })
}
