// The agenda that's printed. It isn't proved that the search's agenda is valid, so that's checked
// here, and the claims say that no Plan can skip the check.
import ./agenda { Slot }
import ./attendance
import ./feasibility
import ./limits { Overbooking }
import ./meeting { Meeting }
import ./problem { Problem }
import ./search
import ./widths { Width }

pub type Plan {
  pub readonly meeting: Meeting,
  pub readonly slots: List<Slot>,
  pub readonly by_topic: List<Slot>,
  pub readonly is_least: Bool,  // The search was complete, or nobody waits.
}
  claim agenda.is_valid(@meeting, @slots)
  claim agenda.is_old_agenda(@meeting, @by_topic)
  claim if agenda.is_valid(@meeting, @by_topic) {
    attendance.waiting_of_all(@meeting, @slots) <= attendance.waiting_of_all(@meeting, @by_topic)
  }
  claim if @is_least { attendance.has_least_waiting(@meeting, @slots) }

pub type NoPlan = overbooked(Overbooking) | impossible | not_found

pub fn make(meeting: Meeting, width: Width) -> Plan {
  claim if succeeds { result.meeting == meeting }
  claim if agenda.is_valid(meeting, agenda.by_topic(meeting)) { succeeds }
  claim if fails NoPlan.overbooked(why) {
    limits.is_overbooked(meeting, why) and agenda.is_impossible(meeting)
  }

  claim if fails NoPlan.impossible { agenda.is_impossible(meeting) }

  by_topic = agenda.by_topic(meeting)
  is_old_valid = agenda.find_fault(meeting, by_topic) is none
  if not is_old_valid and Problem(meeting).find_overbooking() is some(overbooking) {
    prove every slots: List<Slot> { not agenda.is_valid(meeting, slots) } by {
      limits.overbooked_has_no_agenda(meeting, overbooking, slots)
    }

    fail NoPlan.overbooked(overbooking)
  }

  // In a large meeting, the search for less waiting is cut short before it can show this.
  if not is_old_valid and feasibility.check(meeting, width) is :impossible {
    fail NoPlan.impossible
  }

  search.Outcome { best: found, is_complete } = search.least_waiting(meeting, width)
  if found is some(slots) {
    agenda.assert_valid(meeting, slots, "the search for less waiting")
  }

  // A tie goes to the old agenda, which keeps each topic together.
  slots = if is_old_valid and not waits_less(meeting, found, by_topic) {
    by_topic
  } else {
    found else fail if is_complete { NoPlan.impossible } else { NoPlan.not_found }
  }

  Plan { meeting, slots, by_topic, is_least: is_complete or nobody_waits(meeting, slots) }
}

// For a meeting that `make` refused, though an agenda is known for it. The old agenda is then
// invalid, so the known one needn't have less waiting.
pub fn without_search(meeting: Meeting, known: List<Slot>, by_topic: List<Slot>) -> Plan {
  proved require agenda.is_old_agenda(meeting, by_topic) and not agenda.is_valid(meeting, by_topic)
  claim result.meeting == meeting

  agenda.assert_valid(meeting, known, "the choice of issues")
  Plan { meeting, slots: known, by_topic, is_least: nobody_waits(meeting, known) }
}

fn nobody_waits(meeting: Meeting, slots: [Slot]) -> Bool {
  claim if result { attendance.has_least_waiting(meeting, slots) }

  prove every other: List<Slot> {
    if agenda.is_valid(meeting, other) { attendance.waiting_of_all(meeting, other) >= 0 }
  } by {
    attendance.is_never_negative(meeting, other)
  }

  attendance.total_waiting(meeting, slots) == 0
}

fn waits_less(meeting: Meeting, found: List<Slot>?, by_topic: [Slot]) -> Bool {
  found is some(slots)
    and attendance.total_waiting(meeting, slots) < attendance.total_waiting(meeting, by_topic)
}
