import random
import ./agenda
import ./attendance
import ./drawn
import ./model
import ./samples { expert, issue }

fn starts(meeting: Meeting) -> List<(Int, Int)> {
  slots = least_waiting(meeting, 256).best else panic("there's a valid agenda")
  slots.map(slot => (Int(slot.issue.id), Int(slot.start)))
}

test "an item moves later, so that its expert doesn't wait for a latecomer" {
  experts = [expert("Ana"), expert("Bo", from: 50)]
  issues = [issue(1, 10, "Ana Bo"), issue(2, 10, "Ana")]
  expect starts(Meeting { start: 0, end: 60, experts, issues }) == [(2, 40), (1, 50)]
}

test "a pause goes where the fewest experts wait through it" {
  experts = [expert("Ana"), expert("Bo"), expert("Early", until: 10), expert("Late", from: 50)]
  issues = [issue(1, 10, "Ana Early"), issue(2, 10, "Ana Bo"), issue(3, 10, "Ana Bo Late")]
  expect starts(Meeting { start: 0, end: 60, experts, issues }) == [(1, 0), (2, 40), (3, 50)]
}

test "a vote follows its discussion, even if it would cost less ahead of it" {
  experts = [expert("Ana", until: 30), expert("Bo", until: 10), expert("Cy", from: 10)]
  issues = [issue(1, 10, "Ana Bo"), issue(2, 10, "Cy"), issue(3, 10, "Ana", vote_on: 2)]
  expect starts(Meeting { start: 0, end: 30, experts, issues }) == [(1, 0), (2, 10), (3, 20)]
}

test "the other issues gather around one with a fixed time" {
  issues = [issue(1, 10, "Ana"), issue(2, 5, "Ana", at: 55), issue(3, 10, "", at: 0)]
  expect starts(Meeting { start: 0, end: 60, experts: [expert("Ana")], issues })
    == [(3, 0), (1, 45), (2, 55)]
}

// Returns the waiting of the agenda that was found, once it's known to be valid.
fn found_waiting(meeting: Meeting, width: Width = 256) -> Int? {
  outcome = least_waiting(meeting, width)
  expect outcome.is_complete
  slots = try outcome.best
  expect agenda.find_fault(meeting, slots) is none
  attendance.total_waiting(meeting, slots)
}

test "it finds the least waiting of any order and any pauses, or that nothing is valid" {
  set_time_limit(120s)
  var impossible = 0, with_waiting = 0
  for seed in 0..1500 {
    meeting = drawn.random_meeting(u64(seed), issue_count: seed % 6, most_spare: 8)
    least = model.least_waiting(meeting)
    expect found_waiting(meeting) == least
    if least is none { impossible += 1 } else if least != 0 { with_waiting += 1 }
  }

  // The samples would show little if they were nearly all impossible, or all easy.
  expect impossible > 100 and with_waiting > 100
}

test "a narrow search gives a valid agenda, and calls itself complete only if it's the best" {
  set_time_limit(120s)
  var missed = 0
  for seed in 0..400 {
    meeting = drawn.random_meeting(u64(seed), issue_count: 7, most_spare: 1)
    least = model.least_waiting(meeting)
    for width in [1, 2, 16] {
      outcome = least_waiting(meeting, width)
      if outcome.best is some(slots) { expect agenda.find_fault(meeting, slots) is none }
      if outcome.best.map(slots => attendance.total_waiting(meeting, slots)) != least {
        expect not outcome.is_complete
        missed += 1
      }
    }
  }

  expect missed > 10
}

// These meetings are too large for the model. The limit is as tight as it can be, so a lower bound
// that was too high by one minute would drop the best agenda.
test "the lower bound never drops the best agenda" (seed: u64) {
  problem = Problem(drawn.random_meeting(seed, issue_count: 9, most_spare: 12))
  best = run_pass(problem, 1_000_000, to_beat: none).best else return
  least = best.partial.waiting
  expect run_pass(problem, 1_000_000, to_beat: least + 1).best?.partial.waiting == least
}

test "it finds the least waiting in meetings of an ordinary size" {
  set_time_limit(120s)
  var impossible = 0, with_waiting = 0
  for seed in 0..210 {
    meeting = drawn.random_meeting(u64(seed), issue_count: 8 + seed % 7, most_spare: 25)
    least = model.least_waiting_by_table(meeting)
    expect found_waiting(meeting, widths.default_for(meeting)) == least
    if least is none { impossible += 1 } else if least != 0 { with_waiting += 1 }
  }

  expect impossible > 20 and with_waiting > 60
}

// It isn't proved that the search passes its own checks, and a failed check is a panic.
test "in meetings of up to 30 issues, its agenda is valid and has the waiting that it counted" {
  set_time_limit(120s)
  var with_pauses = 0
  for seed in 0..800 {
    meeting = drawn.random_meeting(u64(seed), issue_count: 15 + seed % 16, most_spare: 120)
    slots = least_waiting(meeting, 8).best else continue
    expect agenda.find_fault(meeting, slots) is none
    if slots.any(slot => slot.start > slots[0].start and slots.all(it => it.end != slot.start)) {
      with_pauses += 1
    }
  }

  expect with_pauses > 20
}

// No claim covers what a search finds once it's cut short. This width is a small part of the
// default for these meetings.
test "a large meeting that can be held gets an agenda, with less waiting than one made by chance" {
  set_time_limit(120s)
  var refused = List<Int>()
  for seed in 0..60 {
    var meeting = drawn.crowded_meeting(u64(seed), issue_count: 25 + seed % 20)
    by_chance = agenda.by_topic(meeting)
    expect agenda.find_fault(meeting, by_chance) is none

    // The search gets no hint from the order of the issues.
    var rng = random.new(u64(seed)), issues = copy meeting.issues
    rng.shuffle(edit issues)
    meeting = Meeting { ..meeting, issues }

    slots = least_waiting(meeting, 256).best else {
      refused.push(seed)
      continue
    }

    expect agenda.find_fault(meeting, slots) is none
    expect attendance.total_waiting(meeting, slots) < attendance.total_waiting(meeting, by_chance)
  }

  expect refused == []
}
