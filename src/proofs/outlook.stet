// Why an outlook is true of every way to finish the meeting. The spec functions say what its loop
// knows after `done` items, in the order of their deadlines.
part of problem

spec fn has_experts_of(
  experts: BitSet,
  problem: Problem,
  held: BitSet,
  done: Int,
  is_held: Bool,
) -> Bool {
  require 0 <= done <= problem.by_deadline.size

  every expert in 0..problem.expert_count {
    experts.has(expert) == any at in problem.by_deadline[..done] {
      held.has(at) == is_held and problem.items[at].needs(expert)
    }
  }
}

proof fn visits_every_leg(problem: Problem, held: BitSet, rest: Course) {
  require problem.can_finish(held, rest.now, rest.left)
  claim every leg in rest.left {
    any at in problem.by_deadline { not held.has(at) and problem.items[at] == leg.item }
  }

  prove every leg in rest.left {
    course.is_left(leg.at, rest.left) and problem.by_deadline.has(Size(leg.at))
  }
}

proof fn finds_who_is_present(
  problem: Problem,
  held: BitSet,
  rest: Course,
  joined: BitSet,
  needed: BitSet,
  outlook: Outlook,
) {
  require problem.can_finish(held, rest.now, rest.left)
  require has_experts_of(joined, problem, held, problem.by_deadline.size, is_held: true)
  require has_experts_of(needed, problem, held, problem.by_deadline.size, is_held: false)
  require every expert in 0..problem.expert_count {
    outlook.present.has(expert) == (joined.has(expert) and needed.has(expert))
  }

  require outlook.present_count
    == range_list(0, problem.expert_count).count(it => outlook.present.has(it))
  claim every expert in 0..problem.expert_count {
    outlook.present.has(expert) == course.is_present(problem, expert, rest.left)
  }

  claim outlook.present_count == course.present_count(problem, rest.left)

  visits_every_leg(problem, held, rest)
  prove every expert in 0..problem.expert_count {
    joined.has(expert) == course.has_joined(problem, expert, rest.left)
  }

  prove every expert in 0..problem.expert_count {
    needed.has(expert) == course.is_needed(expert, rest.left)
  }
}

spec fn is_latest_start(time: Int, problem: Problem, held: BitSet, done: Int) -> Bool {
  require 0 <= done <= problem.by_deadline.size

  problem.start <= time
    and (every at in problem.by_deadline[..done] {
      held.has(at) or problem.items[at].earliest_start <= time
    })
    and (time == problem.start or any at in 0..problem.items.size {
      not held.has(at) and problem.items[at].earliest_start == time
    })
}

proof fn finds_when_all_are_ready(problem: Problem, held: BitSet, rest: Course, time: Int) {
  require problem.can_finish(held, rest.now, rest.left)
  require is_latest_start(time, problem, held, problem.by_deadline.size)
  claim is_when_all_are_ready(time, problem.start, rest.left)

  visits_every_leg(problem, held, rest)
}

spec fn minutes_left_of(problem: Problem, held: BitSet, at: Int) -> Int {
  if 0 <= at < problem.items.size and not held.has(at) { problem.items[at].minutes } else { 0 }
}

spec fn minutes_due(problem: Problem, held: BitSet, done: Int) -> Int {
  require 0 <= done <= problem.by_deadline.size

  problem.by_deadline[..done].sum(at => minutes_left_of(problem, held, at))
}

// It's the end of the meeting, or just leaves time for some item and all that are due before it.
spec fn is_deadline(time: Int, problem: Problem, held: BitSet) -> Bool {
  time == problem.end or any last, at in problem.by_deadline {
    not held.has(at) and time == problem.items[at].latest_end - minutes_due(problem, held, last + 1)
  }
}

proof fn meets_deadline(problem: Problem, held: BitSet, rest: Course, time: Int) {
  require problem.can_finish(held, rest.now, rest.left), is_deadline(time, problem, held)
  claim rest.now <= time

  prove every last, at in problem.by_deadline {
    if not held.has(at) {
      rest.now + minutes_due(problem, held, last + 1) <= problem.items[at].latest_end
    }
  } by {
    due_items_fit(problem, held, rest, last)
  }
}

proof fn due_items_fit(problem: Problem, held: BitSet, rest: Course, last: Int) {
  require problem.can_finish(held, rest.now, rest.left)
  require 0 <= last < problem.by_deadline.size, not held.has(problem.by_deadline[last])

  spec until = problem.items[problem.by_deadline[last]].latest_end
  claim rest.now + minutes_due(problem, held, last + 1) <= until

  first = problem.by_deadline[..last + 1]
  due = first.filter(at => not held.has(at))
  prove due.all_distinct(at => at)
  prove due.sum(at => minutes_left_of(problem, held, at))
      == minutes_due(problem, held, last + 1) by {
    filter_sum(first, at => not held.has(at), at => minutes_left_of(problem, held, at))
  }

  prove every at in due {
    at < problem.items.size and problem.items[at].latest_end <= until
  }

  sums.sum_of_some(rest.left, leg => leg.at, due, at => minutes_left_of(problem, held, at))
  sum_le(
    rest.left,
    leg => if any at in due { at == leg.at } { minutes_left_of(problem, held, leg.at) } else { 0 },
    leg => minutes_by(leg, until),
  )
  legs_fit(problem, rest.now, rest.left, until)
  prove rest.now <= until
}

spec fn minutes_by(leg: Leg, until: Int) -> Int {
  if leg.end() <= until { leg.item.minutes } else { 0 }
}

proof fn legs_fit(problem: Problem, now: Int, left: [Leg], until: Int) {
  require course.can_follow(problem, now, left)
  claim left.sum(leg => minutes_by(leg, until)) <= max(until - now, 0)
  decreases left.size

  if left.size > 0 { legs_fit(problem, left[0].end(), left[1..], until) }
}
