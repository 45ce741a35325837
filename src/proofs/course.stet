// Why a valid agenda is a whole course, and why the two have the same waiting.
part of course

spec fn position_of(meeting: Meeting, slot: Slot) -> Int {
  claim if meeting.issues.has(slot.issue) {
    0 <= result < meeting.issues.size and meeting.issues[result] == slot.issue
  }

  meeting.issues.find(slot.issue) else 0
}

spec fn turn_of(problem: Problem, slot: Slot) -> Turn {
  require problem.meeting.issues.has(slot.issue)

  at = position_of(problem.meeting, slot)
  Turn { at, item: problem.items[at], start: slot.start }
}

spec fn turns_of(problem: Problem, slots: [Slot]) -> [Turn] {
  require every slot in slots { problem.meeting.issues.has(slot.issue) }
  claim are_turns_of(problem, slots, result)

  slots.map(slot => turn_of(problem, slot))
}

spec fn are_turns_of(problem: Problem, slots: [Slot], turns: [Turn]) -> Bool {
  turns.size == slots.size and every i, turn in turns {
    0 <= turn.at < problem.items.size
      and problem.meeting.issues[turn.at] == slots[i].issue
      and problem.items[turn.at] == turn.item
      and turn.start == slots[i].start
  }
}

proof fn turns_are_whole(problem: Problem, slots: [Slot]) {
  require agenda.is_valid(problem.meeting, slots)

  spec turns = turns_of(problem, slots)
  claim turns.size == problem.items.size
  claim every at in 0..problem.items.size { is_left(at, turns) }
  claim can_follow(problem, problem.start, turns)

  agenda.has_one_slot_for_each_issue(problem.meeting, slots)
  prove every i in 0..turns.size { is_on_time(problem, turns[i]) }

  pigeonhole_in_range(turns, turn => turn.at, 0, problem.items.size)
  pigeonhole(range_list(0, problem.items.size), at => at, turns.map(turn => turn.at))
}

spec fn time_after(problem: Problem, slots: [Slot], done: Int) -> Int {
  require 0 <= done <= slots.size

  if done == 0 { problem.start } else { slots[done - 1].end }
}

spec fn name_of(problem: Problem, expert: Int) -> Text {
  if 0 <= expert < problem.meeting.experts.size { problem.meeting.experts[expert].name } else { "" }
}

spec fn all_waited(problem: Problem, slots: [Slot], done: Int) -> Int {
  require 0 <= done <= slots.size

  range_list(0, problem.expert_count)
    .sum(expert => { attendance.waited(name_of(problem, expert), slots, done) })
}

// `turns` has the slots' issues and times, and every item once.
spec fn is_same_agenda(problem: Problem, slots: [Slot], turns: [Turn]) -> Bool {
  are_turns_of(problem, slots, turns)
    and agenda.gives_full_time(slots)
    and turns.all_distinct(turn => turn.at)
    and every at in 0..problem.items.size { is_left(at, turns) }
}

proof fn same_experts_stay(problem: Problem, slots: [Slot], turns: [Turn], done: Int, expert: Int) {
  require is_same_agenda(problem, slots, turns)
  require 0 <= done <= slots.size, 0 <= expert < problem.expert_count

  spec name = name_of(problem, expert)
  claim every i in 0..slots.size {
    turns[i].item.needs(expert) == slots[i].issue.experts.has(name)
  }

  claim is_present(problem, expert, turns[done..]) == attendance.stays_on(name, slots, done)
}

proof fn one_turn_waits_the_same(problem: Problem, slots: [Slot], turns: [Turn], done: Int) {
  require is_same_agenda(problem, slots, turns), 0 <= done < slots.size

  spec now = time_after(problem, slots, done)
  claim all_waited(problem, slots, done + 1)
    == all_waited(problem, slots, done) + next_waiting(problem, now, turns[done..])

  turn = turns[done]
  prove every expert in 0..problem.expert_count {
    attendance.waited(name_of(problem, expert), slots, done + 1)
      == attendance.waited(name_of(problem, expert), slots, done)
        + (if is_present(problem, expert, turns[done..]) { turn.start - now } else { 0 })
        + (if is_present(problem, expert, turns[done + 1..]) and not turn.item.needs(expert) {
          turn.item.minutes
        } else {
          0
        })
  } by {
    same_experts_stay(problem, slots, turns, done, expert)
    same_experts_stay(problem, slots, turns, done + 1, expert)
    attendance.waits_through_one_slot(name_of(problem, expert), slots, done, now)
  }

  left = turns[done..]
  later = turns[done + 1..]
  sums.sum_of_two_rises(
    range_list(0, problem.expert_count),
    expert => attendance.waited(name_of(problem, expert), slots, done),
    expert => attendance.waited(name_of(problem, expert), slots, done + 1),
    expert => is_present(problem, expert, left),
    turn.start - now,
    expert => is_present(problem, expert, later) and not turn.item.needs(expert),
    turn.item.minutes,
  )
}

proof fn the_rest_waits_the_same(problem: Problem, slots: [Slot], turns: [Turn], done: Int) {
  require is_same_agenda(problem, slots, turns), 0 <= done <= slots.size
  claim all_waited(problem, slots, done)
      + waiting_to_come(problem, time_after(problem, slots, done), turns[done..])
    == all_waited(problem, slots, slots.size)
  decreases slots.size - done

  if done < slots.size {
    one_turn_waits_the_same(problem, slots, turns, done)
    the_rest_waits_the_same(problem, slots, turns, done + 1)
  }
}

proof fn turns_wait_the_same(problem: Problem, slots: [Slot]) {
  require agenda.is_valid(problem.meeting, slots)
  claim waiting_to_come(problem, problem.start, turns_of(problem, slots))
    == attendance.waiting_of_all(problem.meeting, slots)

  turns_are_whole(problem, slots)
  the_rest_waits_the_same(problem, slots, turns_of(problem, slots), 0)
}
