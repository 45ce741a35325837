// An agenda in the search's terms, for proofs. Every valid agenda is a course with the same
// waiting, so what the search shows about all courses is true of all valid agendas.
import ./agenda { Slot }
import ./attendance
import ./meeting { Meeting }
import ./problem { Item, Problem }
import ./limits
import ./sums

part proofs/course

// One part of a course: an item, with its position in the problem and the time when it's held.
pub spec data Leg { at: Int, item: Item, start: Int }

pub spec fn Leg.end(self) -> Int { @start + @item.minutes }

// A meeting that's under way: the time, everyone's waiting so far, and how the rest will go.
pub spec data Course { now: Int, waiting: Int, left: List<Leg> }

pub spec fn is_left(at: Int, left: [Leg]) -> Bool {
  any leg in left { leg.at == at }
}

// These legs can be taken in this order, from `now` on.
pub spec fn can_follow(problem: Problem, now: Int, left: [Leg]) -> Bool {
  now <= problem.end
    and (every leg in left { now <= leg.start and is_on_time(problem, leg) })
    and every later in 0..left.size {
      every earlier in 0..later { can_precede(left[earlier], left[later]) }
    }
}

pub spec fn is_on_time(problem: Problem, leg: Leg) -> Bool {
  0 <= leg.at < problem.items.size
    and problem.items[leg.at] == leg.item
    and leg.item.discussion != leg.at
    and leg.item.earliest_start <= leg.start
    and leg.end() <= min(leg.item.latest_end, problem.end)
}

spec fn can_precede(earlier: Leg, later: Leg) -> Bool {
  earlier.at != later.at and earlier.end() <= later.start and earlier.item.discussion != later.at
}

pub spec fn is_needed(expert: Int, left: [Leg]) -> Bool {
  any leg in left { leg.item.needs(expert) }
}

pub spec fn has_joined(problem: Problem, expert: Int, left: [Leg]) -> Bool {
  any at in 0..problem.items.size { not is_left(at, left) and problem.items[at].needs(expert) }
}

pub spec fn is_present(problem: Problem, expert: Int, left: [Leg]) -> Bool {
  has_joined(problem, expert, left) and is_needed(expert, left)
}

// How many experts would wait through a pause, with these legs left.
pub spec fn present_count(problem: Problem, left: [Leg]) -> Int {
  range_list(0, problem.expert_count).count(expert => is_present(problem, expert, left))
}

// How many experts wait through an item, with these legs left after it.
pub spec fn idle_count(problem: Problem, item: Item, later: [Leg]) -> Int {
  range_list(0, problem.expert_count).count(expert => {
    is_present(problem, expert, later) and not item.needs(expert)
  })
}

// The waiting from `now` until the end of the first leg that's left.
pub spec fn next_waiting(problem: Problem, now: Int, left: [Leg]) -> Int {
  require left.size > 0

  present_count(problem, left) * (left[0].start - now)
    + idle_count(problem, left[0].item, left[1..]) * left[0].item.minutes
}

pub spec fn waiting_to_come(problem: Problem, now: Int, left: [Leg]) -> Int {
  claim if can_follow(problem, now, left) { result >= 0 }

  if left.size == 0 { return 0 }
  next_waiting(problem, now, left) + waiting_to_come(problem, left[0].end(), left[1..])
}

pub spec fn Course.total(self, problem: Problem) -> Int {
  @waiting + waiting_to_come(problem, @now, @left)
}

// The same course, once its next leg is over.
pub spec fn Course.advanced(self, problem: Problem) -> Course {
  claim result.total(problem) == @total(problem)
  claim result.left.size == max(@left.size - 1, 0)
  claim if can_follow(problem, @now, @left) { can_follow(problem, result.now, result.left) }

  if @left.size == 0 { return self }
  Course {
    now: @left[0].end(),
    waiting: @waiting + next_waiting(problem, @now, @left),
    left: @left[1..],
  }
}

// The course hasn't begun, and has every item.
pub spec fn Course.is_whole(self, problem: Problem) -> Bool {
  @now == problem.start
    and @waiting == 0
    and @left.size == problem.items.size
    and (every at in 0..problem.items.size { is_left(at, @left) })
    and can_follow(problem, @now, @left)
}

pub spec fn of_agenda(problem: Problem, slots: [Slot]) -> Course {
  require agenda.is_valid(problem.meeting, slots)
  claim result.is_whole(problem) by { legs_are_whole(problem, slots) }
  claim result.total(problem) == attendance.waiting_of_all(problem.meeting, slots) by {
    legs_wait_the_same(problem, slots)
  }

  Course { now: problem.start, waiting: 0, left: legs_of(problem, slots) }
}
