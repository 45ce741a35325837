// Which issues `--fit` takes, and why it leaves out the others. The turns are the old module's, but
// an issue is only taken if it can be held with those that were taken before it.
import ./agenda { Slot }
import ./backlog { Backlog, Id, Issue }
import ./feasibility { Answer }
import ./meeting { Meeting }
import ./search { Width }

pub type Reason =
  | needs(discussion: Id)
  | no_time
  | clash(others: List<Issue>)  // With no others, it can't be held even alone.
  | not_found

pub data LeftOut { issue: Issue, reason: Reason }

pub data Choice {
  taken: List<Issue>,       // in the order in which they were taken
  slots: List<Slot>,        // a valid agenda that holds them all
  left_out: List<LeftOut>,  // in the order of their turns
}

// No valid agenda holds these issues, whatever others it has.
pub spec fn cannot_be_held(backlog: Backlog, issues: [Issue]) -> Bool {
  every larger: Meeting {
    if agenda.includes(larger, backlog.start.minute, backlog.end.minute, backlog.experts, issues) {
      agenda.is_impossible(larger)
    }
  }
}

pub spec fn is_real_clash(backlog: Backlog, left: LeftOut) -> Bool {
  left.reason is not :clash(others) or cannot_be_held(backlog, others + [left.issue])
}

// `known` is a valid agenda, or empty. No search is needed for as long as the turns keep to its
// issues, so none can be cut short.
pub fn choose(backlog: Backlog, width: Width?, known: List<Slot>) -> Choice {
  claim every left in result.left_out { is_real_clash(backlog, left) }

  by_id = Map.of(backlog.issues, issue => (issue.id, issue))
  var choice = Choice { taken: [], slots: known, left_out: [] }
  for issue in in_turn(backlog) {
    invariant every left in choice.left_out { is_real_clash(backlog, left) }

    if choice.has_taken(issue) { continue }
    reason = choice.give_turn(backlog, issue, by_id, width) else continue
    choice.left_out.push(LeftOut { issue, reason })
  }

  choice.left_out = choice.still_left_out(by_id)
  choice
}

fn in_turn(backlog: Backlog) -> List<Issue> {
  backlog.issues
    .filter(issue => issue.status == :open)
    .sorted_by(issue => (-i128(issue.priority), issue.id))
}

fn Choice.has_taken(self, issue: Issue) -> Bool { @taken.any(it => it.id == issue.id) }

// Returns the number of a vote's discussion, if that's neither done nor taken.
fn Choice.missing_discussion(self, issue: Issue, by_id: Map<Id, Issue>) -> Id? {
  id = try issue.vote_on
  if meeting.lacks_discussion(issue, @taken.map(it => it.id), by_id) { id } else { none }
}

// Takes the issue with any discussion that it brings, or else says why not.
fn Choice.give_turn(
  edit self,
  backlog: Backlog,
  issue: Issue,
  by_id: Map<Id, Issue>,
  width: Width?,
) -> Reason? {
  claim if result is some(:clash(others)) { cannot_be_held(backlog, others + [issue]) }

  var brought = List<Issue>()
  if @missing_discussion(issue, by_id) is some(id) {
    if by_id.get(id) is not some(discussion) or discussion.status != :open { return :needs(id) }
    brought.push(discussion)
  }

  added = brought + [issue]
  minutes = @taken.sum(it => it.minutes) + added.sum(it => it.minutes)
  if backlog.start.minute + minutes > backlog.end.minute { return :no_time }

  if not added.all(it => @slots.any(slot => slot.issue == it)) {
    @slots = match try_holding(backlog, @taken + added, width) {
      :possible(slots) => slots
      :impossible => return :clash(fewest_in_clash(backlog, issue, @taken + brought, width))
      :cut_short => return :not_found
    }
  }

  @taken += added
  none
}

fn try_holding(backlog: Backlog, issues: List<Issue>, width: Width?) -> Answer {
  claim if result is :impossible { cannot_be_held(backlog, issues) }

  Backlog { start, end, experts, .. } = backlog
  trial = Meeting { start: start.minute, end: end.minute, experts, issues }
  prove every larger: Meeting {
    if agenda.is_impossible(trial)
        and agenda.includes(larger, start.minute, end.minute, experts, issues) {
      agenda.is_impossible(larger)
    }
  } by {
    agenda.more_issues_never_help(trial, larger)
  }

  feasibility.check(trial, width else search.default_width(trial))
}

// The issue can't be held with all of `others`. Drops each in turn, if that's still so without it.
fn fewest_in_clash(backlog: Backlog, issue: Issue, others: [Issue], width: Width?) -> List<Issue> {
  proved require cannot_be_held(backlog, others + [issue])
  claim cannot_be_held(backlog, result + [issue])

  if try_holding(backlog, [issue], width) is :impossible { return [] }
  var kept = copy others
  for other in others {
    invariant cannot_be_held(backlog, kept + [issue])

    rest = kept.filter(it => it.id != other.id)
    if try_holding(backlog, rest + [copy issue], width) is :impossible { kept = rest }
  }

  kept
}

// Two things are only known after the last turn. A vote's discussion may never have been taken, and
// a discussion whose own search was cut short may have been brought along by a vote.
fn Choice.still_left_out(self, by_id: Map<Id, Issue>) -> List<LeftOut> {
  @left_out.filter(left => not @has_taken(left.issue)).map(left => {
    id = @missing_discussion(left.issue, by_id) else return left
    LeftOut { issue: left.issue, reason: :needs(id) }
  })
}
