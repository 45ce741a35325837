// Searches for the agenda with the least waiting. It grows partial agendas an item at a time, and
// among those that have held the same items, it drops any that another beats.
import bitset { BitSet }
import ./agenda { Slot }
import ./meeting { Meeting }
import ./partial { Next, Partial }
import ./problem { Item, Outlook, Problem }

// A partial agenda, with the way back to its start.
data Draft { partial: Partial, last: Step? }
data Step { item: Size, before: Frozen<Draft> }

// The unbeaten drafts that have held one set of items.
data Rivals { held: BitSet, outlook: Outlook, drafts: List<Draft> }

fn Rivals.offer(edit self, partial: Partial, item: Size, before: Frozen<Draft>) {
  last_arrival = @outlook.last_arrival
  if @drafts.any(draft => draft.partial.beats(partial, last_arrival)) { return }
  @drafts.retain(draft => not partial.beats(draft.partial, last_arrival))
  @drafts.push(Draft { partial, last: Step { item, before } })
}

// Returns none if there's no valid agenda.
pub fn least_waiting(meeting: Meeting) -> List<Slot>? {
  problem = Problem(meeting)
  var layer: List<Rivals> = [nothing_held(problem)]
  for _ in problem.items { layer = next_layer(problem, layer) }

  finished = try layer.first()
  best = try finished.drafts.min_by(draft => draft.partial.waiting)
  timed(meeting, best)
}

fn nothing_held(problem: Problem) -> Rivals {
  start = problem.start
  partial = Partial { end: start, waiting: 0, latest_end: start, stretch_cost: 0, present: 0 }
  held = BitSet.new()
  Rivals { held, outlook: problem.outlook(held), drafts: [Draft { partial, last: none }] }
}

// Adds one more item to each draft, in every way that's allowed.
fn next_layer(problem: Problem, layer: [Rivals]) -> List<Rivals> {
  var longer = List<Rivals>(), positions = Map<List<u64>, Size>()
  for rivals in layer {
    drafts = rivals.drafts.map(draft => Frozen.of(draft))
    var held = copy rivals.held
    for at in 0..problem.items.size {
      if not problem.can_come_next(at, held) { continue }
      held.add(at)
      position = positions.get_or_insert(held.key(), longer.size)
      if position == longer.size {
        longer.push(Rivals { held, outlook: problem.outlook(held), drafts: [] })
      }

      held.remove(at)
      edit target = longer[position]
      next = next_item(problem.items[at], target.outlook)
      for draft in drafts {
        draft.partial.extend(next, partial => target.offer(partial, at, draft))
      }
    }
  }

  longer.retain(rivals => not rivals.drafts.is_empty())
  longer
}

fn next_item(item: Item, after: Outlook) -> Next {
  present = after.present.count()
  Next {
    minutes: item.minutes,
    earliest_start: item.earliest_start,
    latest_end: min(item.latest_end, after.resume_by),
    idle: present - item.experts.count(expert => after.present.has(expert)),
    present,
    last_arrival: after.last_arrival,
  }
}

// Works back from the last item, stretching each pause as far as the items after it call for.
fn timed(meeting: Meeting, finished: Draft) -> List<Slot> {
  var slots = List<Slot>(), next_start = finished.partial.end, draft = Frozen.of(finished)
  while draft.last is some(step) {
    issue = meeting.issues[step.item]
    end = min(next_start, draft.partial.latest_end)
    next_start = end - issue.minutes
    slots.push(Slot { issue, start: next_start, end })
    draft = step.before
  }

  slots.reversed()
}
