// Why a valid agenda is a whole course, and why the two have the same waiting.
part of course

spec fn position_of(meeting: Meeting, slot: Slot) -> Int {
  claim if meeting.issues.has(slot.issue) {
    0 <= result < meeting.issues.size and meeting.issues[result] == slot.issue
  }

  meeting.issues.find(slot.issue) else 0
}

spec fn leg_of(problem: Problem, slot: Slot) -> Leg {
  require problem.meeting.issues.has(slot.issue)

  at = position_of(problem.meeting, slot)
  Leg { at, item: problem.items[at], start: slot.start }
}

spec fn legs_of(problem: Problem, slots: [Slot]) -> [Leg] {
  require every slot in slots { problem.meeting.issues.has(slot.issue) }
  claim are_legs_of(problem, slots, result)

  slots.map(slot => leg_of(problem, slot))
}

spec fn are_legs_of(problem: Problem, slots: [Slot], legs: [Leg]) -> Bool {
  legs.size == slots.size and every i, leg in legs {
    0 <= leg.at < problem.items.size
      and problem.meeting.issues[leg.at] == slots[i].issue
      and problem.items[leg.at] == leg.item
      and leg.start == slots[i].start
  }
}

proof fn legs_are_whole(problem: Problem, slots: [Slot]) {
  require agenda.is_valid(problem.meeting, slots)

  spec legs = legs_of(problem, slots)
  claim legs.size == problem.items.size
  claim every at in 0..problem.items.size { is_left(at, legs) }
  claim can_follow(problem, problem.start, legs)

  agenda.has_one_slot_for_each_issue(problem.meeting, slots)
  prove every i in 0..legs.size { is_on_time(problem, legs[i]) }

  pigeonhole_in_range(legs, leg => leg.at, 0, problem.items.size)
  pigeonhole(range_list(0, problem.items.size), at => at, legs.map(leg => leg.at))
}

spec fn time_after(problem: Problem, slots: [Slot], done: Int) -> Int {
  require 0 <= done <= slots.size

  if done == 0 { problem.start } else { slots[done - 1].end }
}

spec fn name_of(problem: Problem, expert: Int) -> Text {
  if 0 <= expert < problem.meeting.experts.size { problem.meeting.experts[expert].name } else { "" }
}

spec fn all_waited(problem: Problem, slots: [Slot], done: Int) -> Int {
  require 0 <= done <= slots.size

  range_list(0, problem.expert_count)
    .sum(expert => { attendance.waited(name_of(problem, expert), slots, done) })
}

// `legs` has the slots' issues and times, and every item once.
spec fn is_same_agenda(problem: Problem, slots: [Slot], legs: [Leg]) -> Bool {
  are_legs_of(problem, slots, legs)
    and agenda.gives_full_time(slots)
    and legs.all_distinct(leg => leg.at)
    and every at in 0..problem.items.size { is_left(at, legs) }
}

proof fn same_experts_stay(problem: Problem, slots: [Slot], legs: [Leg], done: Int, expert: Int) {
  require is_same_agenda(problem, slots, legs)
  require 0 <= done <= slots.size, 0 <= expert < problem.expert_count

  spec name = name_of(problem, expert)
  claim every i in 0..slots.size {
    legs[i].item.needs(expert) == slots[i].issue.experts.has(name)
  }

  claim is_present(problem, expert, legs[done..]) == attendance.stays_on(name, slots, done)
}

proof fn one_leg_waits_the_same(problem: Problem, slots: [Slot], legs: [Leg], done: Int) {
  require is_same_agenda(problem, slots, legs), 0 <= done < slots.size

  spec now = time_after(problem, slots, done)
  claim all_waited(problem, slots, done + 1)
    == all_waited(problem, slots, done) + next_waiting(problem, now, legs[done..])

  leg = legs[done]
  prove every expert in 0..problem.expert_count {
    attendance.waited(name_of(problem, expert), slots, done + 1)
      == attendance.waited(name_of(problem, expert), slots, done)
        + (if is_present(problem, expert, legs[done..]) { leg.start - now } else { 0 })
        + (if is_present(problem, expert, legs[done + 1..]) and not leg.item.needs(expert) {
          leg.item.minutes
        } else {
          0
        })
  } by {
    same_experts_stay(problem, slots, legs, done, expert)
    same_experts_stay(problem, slots, legs, done + 1, expert)
    attendance.waits_through_one_slot(name_of(problem, expert), slots, done, now)
  }

  left = legs[done..]
  later = legs[done + 1..]
  sums.sum_of_two_rises(
    range_list(0, problem.expert_count),
    expert => attendance.waited(name_of(problem, expert), slots, done),
    expert => attendance.waited(name_of(problem, expert), slots, done + 1),
    expert => is_present(problem, expert, left),
    leg.start - now,
    expert => is_present(problem, expert, later) and not leg.item.needs(expert),
    leg.item.minutes,
  )
}

proof fn the_rest_waits_the_same(problem: Problem, slots: [Slot], legs: [Leg], done: Int) {
  require is_same_agenda(problem, slots, legs), 0 <= done <= slots.size
  claim all_waited(problem, slots, done)
      + waiting_to_come(problem, time_after(problem, slots, done), legs[done..])
    == all_waited(problem, slots, slots.size)
  decreases slots.size - done

  if done < slots.size {
    one_leg_waits_the_same(problem, slots, legs, done)
    the_rest_waits_the_same(problem, slots, legs, done + 1)
  }
}

proof fn legs_wait_the_same(problem: Problem, slots: [Slot]) {
  require agenda.is_valid(problem.meeting, slots)
  claim waiting_to_come(problem, problem.start, legs_of(problem, slots))
    == attendance.waiting_of_all(problem.meeting, slots)

  legs_are_whole(problem, slots)
  the_rest_waits_the_same(problem, slots, legs_of(problem, slots), 0)
}
