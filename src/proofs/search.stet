// Why a complete search misses nothing. Take any course with less waiting than the search has to
// beat. After each of its legs, some draft has held the same items, and is as good.
part of search

spec fn Rivals.has_one_attendance(self) -> Bool {
  every draft in @drafts { draft.partial.present == @outlook.present_count }
}

spec fn Rivals.is_sound(self, problem: Problem) -> Bool {
  problem.has_outlook(@held, @outlook) and @has_one_attendance()
}

spec fn are_sound(problem: Problem, layer: [Rivals]) -> Bool {
  every rivals in layer { rivals.is_sound(problem) }
}

// Some draft is as good as the part of the course that's over.
spec fn Rivals.matches(self, rest: Course) -> Bool {
  any draft in @drafts {
    draft.partial.matches(rest.now, rest.waiting, @outlook.all_ready_at)
  }
}

spec fn Rivals.is_no_worse_than(self, earlier: Rivals) -> Bool {
  identical(@held, earlier.held) and identical(@outlook, earlier.outlook) and every rest: Course {
    if earlier.matches(rest) { @matches(rest) }
  }
}

spec fn Rivals.keeps(self, problem: Problem, rest: Course) -> Bool {
  opaque
  problem.can_finish(@held, rest.now, rest.left) and @matches(rest)
}

spec fn is_kept(problem: Problem, layer: [Rivals], rest: Course) -> Bool {
  any rivals in layer { rivals.keeps(problem, rest) }
}

spec fn loses_nothing(problem: Problem, before: [Rivals], after: [Rivals]) -> Bool {
  every rest: Course {
    if is_kept(problem, before, rest) { is_kept(problem, after, rest) }
  }
}

spec fn is_under(waiting: Int, to_beat: Int?) -> Bool {
  to_beat is not some(limit) or waiting < limit
}

// The course has legs left, and will end with less waiting than the search has to beat.
spec fn is_wanted(problem: Problem, rest: Course, to_beat: Int?) -> Bool {
  rest.left.size > 0 and is_under(rest.total(problem), to_beat)
}

// Each wanted course that one layer keeps, the next keeps too, a leg later.
spec fn carries_on(problem: Problem, layer: [Rivals], longer: [Rivals], to_beat: Int?) -> Bool {
  every rest: Course {
    if is_wanted(problem, rest, to_beat) and is_kept(problem, layer, rest) {
      is_kept(problem, longer, rest.advanced(problem))
    }
  }
}

// The same, for one set's courses whose next item is among the first `done`.
spec fn carries_on_with(
  problem: Problem,
  rivals: Rivals,
  done: Int,
  longer: [Rivals],
  to_beat: Int?,
) -> Bool {
  every rest: Course {
    if is_wanted(problem, rest, to_beat)
        and rivals.keeps(problem, rest)
        and (rest.left[0].at < done or done == problem.items.size) {
      is_kept(problem, longer, rest.advanced(problem))
    }
  }
}

// The same, for the courses that go on with one item, and that the first `done` drafts match.
spec fn Rivals.follows_drafts(
  self,
  problem: Problem,
  shorter: Rivals,
  done: Int,
  at: Int,
  to_beat: Int?,
) -> Bool {
  require 0 <= done <= shorter.drafts.size

  every rest: Course {
    if is_wanted(problem, rest, to_beat)
        and rest.left[0].at == at
        and problem.can_finish(shorter.held, rest.now, rest.left)
        and any i in 0..done {
          shorter.drafts[i].partial.matches(rest.now, rest.waiting, shorter.outlook.all_ready_at)
        } {
      @matches(rest.advanced(problem))
    }
  }
}

spec fn Rivals.has_promising(self, ways: [Partial?], to_beat: Int?) -> Bool {
  every rest: Course {
    if is_under(rest.waiting + @outlook.least_to_come, to_beat) and any way in ways {
      way is some(partial) and partial.matches(rest.now, rest.waiting, @outlook.all_ready_at)
    } {
      @matches(rest)
    }
  }
}

spec fn adds_one(problem: Problem, before: BitSet, added: Int, after: BitSet) -> Bool {
  0 <= added < problem.items.size
    and every at in 0..problem.items.size { after.has(at) == (before.has(at) or at == added) }
}

spec fn is_next(next: Next, item: Item, after: Outlook) -> Bool {
  next.minutes == item.minutes
    and next.earliest_start == item.earliest_start
    and next.latest_end == min(item.latest_end, after.resume_by)
    and next.idle == after.present_count - problems.sharer_count(item, after.present)
    and next.present == after.present_count
    and next.all_ready_at == after.all_ready_at
}

proof fn can_finish_later(problem: Problem, before: BitSet, after: BitSet, rest: Course) {
  require rest.left.size > 0, problem.can_finish(before, rest.now, rest.left)
  require adds_one(problem, before, rest.left[0].at, after)

  spec later = rest.advanced(problem)
  claim problem.can_finish(after, later.now, later.left)
}

proof fn counts_the_idle(problem: Problem, at: Int, outlook: Outlook, later: Course) {
  require 0 <= at < problem.items.size, problem.foresees(outlook, later.now, later.left)

  spec item = problem.items[at]
  claim outlook.present_count - problems.sharer_count(item, outlook.present)
    == course.idle_count(problem, item, later.left)

  problems.counts_sharers(problem, at, outlook.present)
}

// The figures that a draft is extended by are the course's real ones.
proof fn one_way_keeps_up(
  problem: Problem,
  shorter: Rivals,
  draft: Partial,
  target: Rivals,
  next: Next,
  ways: [Partial?],
  rest: Course,
) {
  require problem.has_outlook(shorter.held, shorter.outlook),
    problem.has_outlook(target.held, target.outlook)
  require rest.left.size > 0, problem.can_finish(shorter.held, rest.now, rest.left)
  require adds_one(problem, shorter.held, rest.left[0].at, target.held)
  require draft.present == shorter.outlook.present_count
  require draft.matches(rest.now, rest.waiting, shorter.outlook.all_ready_at)
  require is_next(next, problem.items[rest.left[0].at], target.outlook),
    partials.are_all_ways(draft, next, ways)

  spec later = rest.advanced(problem)
  claim later.waiting + target.outlook.least_to_come <= rest.total(problem)
  claim any way in ways {
    way is some(partial) and partial.matches(later.now, later.waiting, target.outlook.all_ready_at)
  }

  leg = rest.left[0]
  can_finish_later(problem, shorter.held, target.held, rest)

  counts_the_idle(problem, leg.at, target.outlook, later)
  prove later.waiting
    == rest.waiting + draft.present * (leg.start - rest.now) + next.idle * next.minutes
  partials.one_way_matches(
    draft, shorter.outlook.all_ready_at, rest.now, rest.waiting, next, leg.start, ways,
  )
}

proof fn follows_one_more(
  problem: Problem,
  shorter: Rivals,
  done: Int,
  at: Int,
  next: Next,
  ways: [Partial?],
  before: Rivals,
  after: Rivals,
  to_beat: Int?,
) {
  require shorter.is_sound(problem), problem.has_outlook(after.held, after.outlook)
  require 0 <= done < shorter.drafts.size, adds_one(problem, shorter.held, at, after.held)
  require is_next(next, problem.items[at], after.outlook),
    partials.are_all_ways(shorter.drafts[done].partial, next, ways)
  require before.follows_drafts(problem, shorter, done, at, to_beat)
  require after.is_no_worse_than(before), after.has_promising(ways, to_beat)
  claim after.follows_drafts(problem, shorter, done + 1, at, to_beat)

  draft = shorter.drafts[done].partial
  prove every rest: Course {
    if is_wanted(problem, rest, to_beat)
        and rest.left[0].at == at
        and problem.can_finish(shorter.held, rest.now, rest.left)
        and draft.matches(rest.now, rest.waiting, shorter.outlook.all_ready_at) {
      after.matches(rest.advanced(problem))
    }
  } by {
    one_way_keeps_up(problem, shorter, draft, after, next, ways, rest)
  }
}

proof fn one_set_improves(problem: Problem, before: [Rivals], after: [Rivals], position: Int) {
  require are_sound(problem, before), 0 <= position < before.size, after.size == before.size
  require every i, rivals in before { i == position or identical(after[i], rivals) }
  require after[position].is_no_worse_than(before[position]), after[position].has_one_attendance()
  claim are_sound(problem, after) and loses_nothing(problem, before, after)
}

proof fn no_course_goes_on(
  problem: Problem,
  rivals: Rivals,
  at: Size,
  longer: [Rivals],
  to_beat: Int?,
) {
  require at < problem.items.size, carries_on_with(problem, rivals, at, longer, to_beat)
  require rivals.held.has(at)
    or (problem.items[at].discussion is some(first) and not rivals.held.has(first))
  claim carries_on_with(problem, rivals, at + 1, longer, to_beat)

  prove every rest: Course {
    if rest.left.size > 0 and rivals.keeps(problem, rest) {
      rest.left[0].at != at and rest.left[0].at < problem.items.size
    }
  }
}

proof fn goes_on_with_one_more(
  problem: Problem,
  rivals: Rivals,
  at: Size,
  before: [Rivals],
  after: [Rivals],
  position: Size,
  to_beat: Int?,
) {
  require position < after.size, adds_one(problem, rivals.held, at, after[position].held)
  require carries_on_with(problem, rivals, at, before, to_beat),
    loses_nothing(problem, before, after)
  require after[position].follows_drafts(problem, rivals, rivals.drafts.size, at, to_beat)
  claim carries_on_with(problem, rivals, at + 1, after, to_beat)

  prove every rest: Course {
    if is_wanted(problem, rest, to_beat) and rivals.keeps(problem, rest) and rest.left[0].at == at {
      after[position].keeps(problem, rest.advanced(problem))
    }
  } by {
    can_finish_later(problem, rivals.held, after[position].held, rest)
  }
}

spec fn after_legs(problem: Problem, whole: Course, done: Int) -> Course {
  claim result.total(problem) == whole.total(problem)
  claim if 0 <= done <= whole.left.size { result.left.size == whole.left.size - done }

  if done <= 0 { whole } else { after_legs(problem, whole, done - 1).advanced(problem) }
}

// The layer keeps every course that's under the limit, once `done` of its legs are over.
spec fn keeps_all(problem: Problem, layer: [Rivals], done: Int, to_beat: Int?) -> Bool {
  every whole: Course {
    if whole.is_whole(problem) and is_under(whole.total(problem), to_beat) {
      is_kept(problem, layer, after_legs(problem, whole, done))
    }
  }
}

// No course that's under the limit has less waiting. If there's no draft, there's no such course.
spec fn is_unbeaten(problem: Problem, best: Draft?, to_beat: Int?) -> Bool {
  every whole: Course {
    if whole.is_whole(problem) and is_under(whole.total(problem), to_beat) {
      best is some(draft) and draft.partial.waiting <= whole.total(problem)
    }
  }
}

proof fn best_is_unbeaten(problem: Problem, layer: [Rivals], best: Draft?, to_beat: Int?) {
  require keeps_all(problem, layer, problem.items.size, to_beat)
  require every rivals in layer {
    every draft in rivals.drafts {
      best is some(least) and least.partial.waiting <= draft.partial.waiting
    }
  }

  claim is_unbeaten(problem, best, to_beat)
}
