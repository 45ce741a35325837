import random
import ./backlog { Expert }
import ./clock { Time }
import ./drawn
import ./model
import ./samples { around_guests, expert, issue }

fn an_hour(experts: List<Expert>, issues: List<Issue>) -> Backlog {
  Backlog { start: Time { minute: 0 }, end: Time { minute: 60 }, experts, issues }
}

fn numbers(issues: [Issue]) -> Text { issues.map(it => "#{it.id}").join(" ") }

// The issues that were taken, and then a line for each that was left out.
fn summary(choice: Choice) -> List<Text> {
  [numbers(choice.taken)] + choice.left_out.map(left => match left.reason {
    :clash(others) => "#{left.issue.id} clash({numbers(others)})"
    :needs(id) => "#{left.issue.id} needs #{id}"
    :no_time => "#{left.issue.id} no time"
    :not_found => "#{left.issue.id} not found"
  })
}

fn chosen(experts: List<Expert>, issues: List<Issue>, width: Width? = none) -> List<Text> {
  summary(choose(an_hour(experts, issues), width))
}

test "an issue that can't be held leaves its minutes for later ones" {
  issues = [issue(1, 40, "Ana"), issue(2, 40, ""), issue(3, 21, "Ana"), issue(4, 20, "")]
  expect chosen([expert("Ana", from: 60)], issues) == ["#2 #4", "#1 clash()", "#3 no time"]
}

test "turns go by priority, however large, and then by number" {
  issues = [(4, 0), (1, Int.min_value()), (3, 0), (2, Int.max_value())].map(((id, priority)) => {
    Issue { ..issue(id, 20, ""), priority }
  })

  expect chosen([], issues) == ["#2 #3 #4", "#1 no time"]
}

test "a clash names the issues that remain when the earliest are dropped first" {
  issues = [issue(1, 10, "Ana"), issue(2, 5, ""), issue(3, 10, "Ana"), issue(4, 25, "Ana")]
  expect chosen([expert("Ana", from: 30)], issues) == ["#1 #2 #3", "#4 clash(#3)"]
}

test "a vote that's left out keeps the reason from its turn, if its discussion is taken later" {
  experts = [expert("Ana", until: 30), expert("Bo", from: 20)]
  vote = issue(1, 5, "Ana", vote_on: 2)
  expect chosen(experts, [vote, issue(2, 20, "Bo")]) == ["#2", "#1 clash(#2)"]
  expect chosen(experts, [vote, issue(2, 56, "")]) == ["#2", "#1 no time"]
  expect chosen(experts, [vote, issue(2, 41, "Bo")]) == ["", "#1 needs #2", "#2 clash()"]
}

test "a fixed time gives an issue no earlier turn, so those before it can crowd it out" {
  expect chosen([], [issue(1, 40, ""), issue(2, 10, "", at: 25)]) == ["#1", "#2 clash(#1)"]
  expect chosen([], [issue(1, 10, "", at: 25), issue(2, 40, "")]) == ["#1", "#2 clash(#1)"]
}

test "a vote's fixed time has to leave room for the discussion that it brings" {
  vote = issue(1, 5, "", vote_on: 2, at: 20)
  expect chosen([], [vote, issue(2, 20, "")]) == ["#2 #1"]
  expect chosen([], [vote, issue(2, 21, "")]) == ["#2", "#1 clash(#2)"]
  expect chosen([], [vote, issue(2, 5, "", at: 25)]) == ["#2", "#1 clash(#2)"]
}

test "a vote needs a deferred discussion first, but not one that's done" {
  vote = issue(2, 5, "", vote_on: 1)
  expect chosen([], [Issue { ..issue(1, 5, ""), status: :deferred }, vote]) == ["", "#2 needs #1"]
  expect chosen([], [Issue { ..issue(1, 5, ""), status: :done }, vote]) == ["#2"]
}

// Ana's slot leaves gaps of 12 and 13 minutes. A first try puts #2 in the first of them, and that
// leaves no pause for #6.
test "an issue whose search is cut short is left out as not found, unless an agenda is known" {
  backlog = around_guests([expert("Ana", 12, 17)], [8, 7, 5, 3, 2, 1], end: 30)
  expect summary(choose(backlog, 1)) == ["#1 #2 #3 #4 #5 #7", "#6 not found"]
  whole = choose(backlog, none)
  expect summary(whole) == ["#1 #2 #3 #4 #5 #6", "#7 no time"]
  expect choose(backlog, 1, known: whole.fallback.slots) == whole
}

test "a discussion whose own search was cut short isn't listed if a vote then brings it along" {
  var backlog = around_guests([expert("Ana", 9, 14)], [1, 4, 4, 6, 4], end: 25)
  backlog.experts.push(expert("Bo", until: 5))
  backlog.issues.push(issue(7, 1, "Bo", vote_on: 6))

  choice = choose(backlog, 1)
  expect choice.fallback.doubts.size == 1 and summary(choice) == ["#1 #2 #3 #4 #5 #6 #7"]
}

test "the issues and the reasons are the model's" {
  var kinds = Map<Text, Int>()
  for seed in 0..1000 {
    backlog = drawn.random_backlog(u64(seed), issue_count: 1 + seed % 10)
    choice = choose(backlog, none)
    expect (choice.taken, choice.left_out) == model.fit(backlog)
    for left in choice.left_out {
      kinds.increment(match left.reason {
        :clash(others) => "clash with {min(others.size, 2)}"
        :needs(_) => "needs"
        :no_time | :not_found => "no time"
      })
    }
  }

  expect kinds.size == 5 and kinds.all((_, count) => count > 30)
}

test "with fixed times too, the issues and the reasons are the model's" {
  var taken = 0, clashes = 0
  for seed in 0..1000 {
    backlog = drawn.announced_backlog(u64(seed), issue_count: 1 + seed % 10)
    choice = choose(backlog, none)
    expect (choice.taken, choice.left_out) == model.fit(backlog)
    taken += choice.taken.count(it => it.at is not none)
    clashes += choice.left_out.count(left => {
      left.reason is :clash(others) and others.any(it => it.at is not none)
    })
  }

  expect taken > 100 and clashes > 30
}

// If a later issue had any part in an earlier one's fate, removing it could change that fate.
test "at any width, no issue is left out for the sake of one whose turn is later" (seed: u64) {
  backlog = drawn.random_backlog(seed, issue_count: 12)
  early = backlog.issues.filter(it => it.priority > 0)
  kept = backlog.issues.filter(it => early.has(it) or early.any(vote => vote.vote_on == it.id))
  width = each(1, 1000)
  expect early_left_out(backlog, width)
    == early_left_out(Backlog { ..backlog, issues: kept }, width)
}

fn early_left_out(backlog: Backlog, width: Width) -> List<Id> {
  left_out = choose(backlog, width).left_out.map(left => left.issue)
  left_out.filter(it => it.priority > 0).map(it => it.id)
}

// A search that's cut short has used its whole width, which is what makes a run slow. This width is
// a small part of the default for these days.
test "on a working day with guests and fixed times, no search for an agenda is cut short" {
  set_time_limit(120s)
  kinds: List<List<Int>> = [
    [20, 30],
    [10, 20, 30],
    [15, 20],
    [15, 25, 40],
    [10, 15, 20, 30, 45],
    [6, 8, 10, 12, 14, 16, 18, 20, 22, 24],
  ]

  var clashes = 0
  for seed in 0..60 {
    var backlog = drawn.day_of_talks(u64(seed)), rng = random.new(u64(seed))
    lengths = kinds[seed % kinds.size]
    for id in backlog.issues.size + 1..=40 {
      backlog.issues.push(issue(id, lengths[rng.below(lengths.size)], "Ana"))
    }

    choice = choose(backlog, 1000)
    expect (seed, choice.fallback.doubts.size) == (seed, 0)
    clashes += choice.left_out.count(left => left.reason is :clash(_))
  }

  expect clashes > 100
}
