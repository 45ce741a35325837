// Searches for the agenda with the least waiting. It grows partial agendas an item at a time, and
// among those that have held the same items, it drops any that another beats.
//
// The number of such sets can double with each issue, so past a given width it keeps only the most
// promising, and says that it wasn't complete.
import bitset { BitSet }
import ./agenda { Slot }
import ./meeting { Meeting }
import ./partial { Next, Partial }
import ./problem { Item, Outlook, Problem }

// A partial agenda, with the way back to its start.
data Draft { partial: Partial, last: Step? }
data Step { item: Size, before: Frozen<Draft> }

// The unbeaten drafts that have held one set of items.
data Rivals { held: BitSet, outlook: Outlook, drafts: List<Draft> }

fn Rivals.offer(edit self, partial: Partial, item: Size, before: Frozen<Draft>) {
  last_arrival = @outlook.last_arrival
  if @drafts.any(draft => draft.partial.beats(partial, last_arrival)) { return }
  @drafts.retain(draft => not partial.beats(draft.partial, last_arrival))
  @drafts.push(Draft { partial, last: Step { item, before } })
}

// No draft here can end with less waiting than the first number. The second prefers the set with
// the most time to spare.
fn Rivals.promise(self) -> (Int, Int) {
  best = @drafts.min_by(draft => draft.partial.waiting) else panic("empty sets have been dropped")
  (best.partial.waiting + @outlook.least_to_come, best.partial.end - @outlook.resume_by)
}

// About how many drafts the search keeps at each step.
pub type Width = Int where it >= 1

// Returns a width that takes a few seconds. Only a meeting of hundreds of issues takes longer.
pub fn default_width(meeting: Meeting) -> Width {
  count = meeting.issues.size
  work_per_set = count + meeting.issues.sum(issue => issue.experts.size) + 50
  max(2_000_000_000 / max(count * count * work_per_set, 1), 1)
}

pub data Outcome {
  best: List<Slot>?,
  is_complete: Bool,  // Every agenda was ruled on, so none is better, or none is valid.
}

// Narrow passes come first. They're cheap, and what they find lets a wide one drop far more.
pub fn least_waiting(meeting: Meeting, width: Width) -> Outcome {
  problem = Problem(meeting)
  var best: Draft? = none, is_complete = false
  for pass_width in [width / 256, width / 16, width] {
    if pass_width == 0 or is_complete { continue }
    pass = run_pass(problem, pass_width, to_beat: best?.partial.waiting)
    best = pass.best else best
    is_complete = pass.is_complete
  }

  Outcome { best: best.map(draft => timed(meeting, draft)), is_complete }
}

data Pass { best: Draft?, is_complete: Bool }

// Looks only for agendas with less waiting than `to_beat`.
fn run_pass(problem: Problem, width: Width, to_beat: Int?) -> Pass {
  var layer: List<Rivals> = [nothing_held(problem)], is_complete = true
  for _ in problem.items {
    layer = next_layer(problem, layer, to_beat)
    set_count = layer.size
    keep_most_promising(edit layer, width)
    if layer.size < set_count { is_complete = false }
  }

  finished = layer.first() else return Pass { best: none, is_complete }
  Pass { best: finished.drafts.min_by(draft => draft.partial.waiting), is_complete }
}

// A set's drafts are kept together, since one with more waiting may be the only one that's on time.
fn keep_most_promising(edit layer: List<Rivals>, width: Width) {
  layer.sort_by(rivals => rivals.promise())
  var sets: Size = 0, drafts = 0
  while sets < layer.size and drafts < width {
    drafts += layer[sets].drafts.size
    sets += 1
  }

  layer.truncate(sets)
}

fn nothing_held(problem: Problem) -> Rivals {
  start = problem.start
  partial = Partial { end: start, waiting: 0, latest_end: start, stretch_cost: 0, present: 0 }
  held = BitSet.new()
  Rivals { held, outlook: problem.outlook(held), drafts: [Draft { partial, last: none }] }
}

// Adds one more item to each draft, in every way that's allowed.
fn next_layer(problem: Problem, layer: [Rivals], to_beat: Int?) -> List<Rivals> {
  var longer = List<Rivals>(), positions = Map<List<u64>, Size>()
  for rivals in layer {
    drafts = rivals.drafts.map(draft => Frozen.of(draft))
    var held = copy rivals.held
    for at in 0..problem.items.size {
      if not problem.can_come_next(at, held) { continue }
      held.add(at)
      position = positions.get_or_insert(held.key(), longer.size)
      if position == longer.size {
        longer.push(Rivals { held, outlook: problem.outlook(held), drafts: [] })
      }

      held.remove(at)
      edit target = longer[position]
      next = next_item(problem.items[at], target.outlook)
      for draft in drafts {
        for way in draft.partial.extend(next) {
          partial = way else continue
          least = partial.waiting + target.outlook.least_to_come
          if to_beat is some(limit) and least >= limit { continue }
          target.offer(partial, at, draft)
        }
      }
    }
  }

  longer.retain(rivals => not rivals.drafts.is_empty())
  longer
}

fn next_item(item: Item, after: Outlook) -> Next {
  present = after.present_count
  Next {
    minutes: item.minutes,
    earliest_start: item.earliest_start,
    latest_end: min(item.latest_end, after.resume_by),
    idle: present - item.experts.count(expert => after.present.has(expert)),
    present,
    last_arrival: after.last_arrival,
  }
}

// Works back from the last item, stretching each pause as far as the items after it call for.
fn timed(meeting: Meeting, finished: Draft) -> List<Slot> {
  var slots = List<Slot>(), next_start = finished.partial.end, draft = Frozen.of(finished)
  while draft.last is some(step) {
    issue = meeting.issues[step.item]
    end = min(next_start, draft.partial.latest_end)
    next_start = end - issue.minutes
    slots.push(Slot { issue, start: next_start, end })
    draft = step.before
  }

  slots.reversed()
}
