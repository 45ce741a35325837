// When each expert joins and leaves, and how long they wait in between.
import ./agenda { Slot }
import ./clock { Minute }
import ./meeting { Meeting }

pub data Stay { joins: Minute, leaves: Minute, waiting: Int }

// The minutes between one of an expert's items and their next, added up.
spec fn gaps(own: [Slot]) -> Int {
  if own.size < 2 { return 0 }
  gaps(own[..own.size - 1]) + own[own.size - 1].start - own[own.size - 2].end
}

spec fn items_of(name: Text, slots: [Slot]) -> [Slot] {
  slots.filter(slot => slot.issue.experts.has(name))
}

pub spec fn waiting_of(name: Text, slots: [Slot]) -> Int { gaps(items_of(name, slots)) }

pub spec fn waiting_of_all(meeting: Meeting, slots: [Slot]) -> Int {
  meeting.experts.sum(expert => waiting_of(expert.name, slots))
}

// No valid agenda has less waiting.
pub spec fn has_least_waiting(meeting: Meeting, slots: [Slot]) -> Bool {
  every other: List<Slot> {
    if agenda.is_valid(meeting, other) {
      waiting_of_all(meeting, slots) <= waiting_of_all(meeting, other)
    }
  }
}

pub proof fn is_never_negative(meeting: Meeting, slots: [Slot]) {
  require agenda.never_overlaps(slots)
  claim waiting_of_all(meeting, slots) >= 0
}

// Returns none for an expert whom no item needs.
pub fn stay(name: Text, slots: [Slot]) -> Stay? {
  claim (result is none) == every slot in slots { not slot.issue.experts.has(name) }
  claim (result?.waiting else 0) == waiting_of(name, slots)

  // Nobody is asked to come before their first item, or to stay after their last.
  claim if result is some(found) {
    (any slot in slots { slot.issue.experts.has(name) and slot.start == found.joins })
      and (any slot in slots { slot.issue.experts.has(name) and slot.end == found.leaves })
  }

  // Nobody misses an item by keeping to these times, and no wait is negative.
  claim if result is some(found)
      and agenda.never_overlaps(slots)
      and agenda.gives_full_time(slots) {
    found.waiting >= 0 and every slot in slots {
      if slot.issue.experts.has(name) { found.joins <= slot.start and slot.end <= found.leaves }
    }
  }

  var so_far: Stay? = none
  for at, slot in slots {
    invariant so_far?.leaves == items_of(name, slots[..at]).last()?.end

    if not slot.issue.experts.has(name) { continue }
    so_far = match so_far {
      none => Stay { joins: slot.start, leaves: slot.end, waiting: 0 }
      some(last) => Stay {
        ..last,
        leaves: slot.end,
        waiting: last.waiting + slot.start - last.leaves,
      }
    }
  }

  so_far
}

pub fn total_waiting(meeting: Meeting, slots: [Slot]) -> Int {
  claim result == waiting_of_all(meeting, slots)

  var total = 0
  for expert in meeting.experts { total += (stay(expert.name, slots)?.waiting else 0) }
  total
}

// The expert has had an item among the first `done`, and has another to come.
pub spec fn stays_on(name: Text, slots: [Slot], done: Int) -> Bool {
  require 0 <= done <= slots.size

  (any at in 0..done { slots[at].issue.experts.has(name) })
    and (any at in done..slots.size { slots[at].issue.experts.has(name) })
}

// How long the expert has waited, once `done` items are over.
pub spec fn waited(name: Text, slots: [Slot], done: Int) -> Int {
  claim if done == 0 { result == 0 }
  claim if done == slots.size { result == waiting_of(name, slots) }

  if done < 0 or done > slots.size { return 0 }
  own = items_of(name, slots[..done])
  last = own.last() else return 0
  gaps(own) + if stays_on(name, slots, done) { slots[done - 1].end - last.end } else { 0 }
}

pub proof fn waits_through_one_slot(name: Text, slots: [Slot], done: Int, now: Int) {
  require 0 <= done < slots.size, done == 0 or now == slots[done - 1].end

  spec slot = slots[done]
  spec is_idle = stays_on(name, slots, done + 1) and not slot.issue.experts.has(name)
  claim waited(name, slots, done + 1)
    == waited(name, slots, done)
      + (if stays_on(name, slots, done) { slot.start - now } else { 0 })
      + (if is_idle { slot.end - slot.start } else { 0 })
}
