// The input file: a meeting's hours, the group's experts, and all of its issues.
import json { Json }
import ./clock { Length, Time }

pub type Id = Int where it >= 1
pub type Name = Text where not it.is_blank(), "can't be blank"
pub type Status = open | deferred | done

// An expert who gives no times is available all day.
pub data Expert { name: Name, from: Time = Time { minute: 0 }, until: Time = Time { minute: 1440 } }
  where from.minute <= until.minute, "has `until` before `from`"

pub data Issue {
  id: Id,
  title: Text,
  topic: Text,
  minutes: Length,
  experts: List<Text>,
  priority: Int = 0,
  status: Status = :open,
  vote_on: Id? = none,  // A vote names its discussion. Any other issue is a discussion.
  at: Time? = none,     // It has to start at exactly this time.
}

pub data Backlog { start: Time, end: Time, experts: List<Expert>, issues: List<Issue> }
  where start.minute < end.minute, "must have `start` before `end`"

Expert is Json
Issue is Json
Backlog is Json

pub type Mistake =
  | repeated_expert(name: Text)
  | repeated_issue(id: Id)
  | named_twice(id: Id, name: Text)
  | unknown_expert(id: Id, name: Text)
  | unknown_discussion(vote: Id, target: Id)
  | vote_on_vote(vote: Id, target: Id)

pub Mistake is Shown {
  fn text(self) -> Text {
    match self {
      :repeated_expert(name) => "two experts are named {json.quote(name)}"
      :repeated_issue(id) => "two issues are numbered {id}"
      :named_twice(id, name) => "#{id} names {json.quote(name)} twice"
      :unknown_expert(id, name) => "#{id} needs {json.quote(name)}, who isn't among the experts"
      :unknown_discussion(vote, target) => "#{vote} is a vote on #{target}, which isn't listed"
      :vote_on_vote(vote, target) => "#{vote} is a vote on #{target}, which is itself a vote"
    }
  }
}

// No list in the file has a name or a number twice.
pub spec fn has_no_repeats(backlog: Backlog) -> Bool {
  backlog.experts.all_distinct(expert => expert.name)
    and backlog.issues.all_distinct(issue => issue.id)
    and every issue in backlog.issues { issue.experts.all_distinct(name => name) }
}

// Unknown fields are refused, since a misspelled `until` or `vote_on` would silently drop a rule.
pub fn parse(source: [u8]) -> Backlog {
  claim if succeeds { has_no_repeats(result) }

  backlog = json.decode_strict<Backlog>(source)
  refuse_null_times(source)
  check_experts(backlog)
  check_issue_numbers(backlog.issues)
  backlog
}

// Decoding takes a null `at` for a missing one, which would silently drop an announced time. It can
// only be told to refuse every null in an issue, and `vote_on` may be one.
fn refuse_null_times(source: [u8]) {
  document = json.parse(source)
  for issue in document.at("issues").items() {
    if issue.get("at") is some(time) and time.value() is :null { fail time.error("is null") }
  }
}

fn check_experts(backlog: Backlog) {
  claim if succeeds { backlog.experts.all_distinct(expert => expert.name) }
  claim if succeeds {
    every issue in backlog.issues { issue.experts.all_distinct(name => name) }
  }

  var names = Set<Text>()
  for done, expert in backlog.experts {
    invariant every had in backlog.experts[..done] { names.has(had.name) }

    if not names.add(expert.name) { fail Mistake.repeated_expert(expert.name) }
  }

  for issue in backlog.issues {
    var named = Set<Text>()
    for name in issue.experts {
      if not names.has(name) { fail Mistake.unknown_expert(issue.id, name) }
      if not named.add(name) { fail Mistake.named_twice(issue.id, name) }
    }
  }
}

// No two issues may have one number, and a vote has to give the number of a discussion.
fn check_issue_numbers(issues: [Issue]) {
  claim if succeeds { issues.all_distinct(issue => issue.id) }

  var is_vote = Map<Id, Bool>()
  for done, issue in issues {
    invariant every had in issues[..done] { is_vote.has(had.id) }

    if is_vote.has(issue.id) { fail Mistake.repeated_issue(issue.id) }
    is_vote[issue.id] = issue.vote_on is not none
  }

  for issue in issues {
    target = issue.vote_on else continue
    target_is_vote = is_vote.get(target) else fail Mistake.unknown_discussion(issue.id, target)
    if target_is_vote { fail Mistake.vote_on_vote(issue.id, target) }
  }
}
