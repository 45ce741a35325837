// Searches for the agenda with the least waiting. It grows partial agendas an item at a time, and
// among those that have held the same items, it drops any that another beats.
//
// The number of such sets can double with each issue, so past a given width it keeps only the most
// promising, and says that it wasn't complete.
import bitset { BitSet }
import ./agenda { Slot }
import ./attendance
import ./course { Course }
import ./meeting { Meeting }
import ./partial as partials { Next, Partial }
import ./problem as problems { Item, Outlook, Problem }
import ./widths { Width }

part proofs/search

// A partial agenda, with the way back to its start.
data Draft { partial: Partial, last: Step? }
data Step { item: Size, before: Frozen<Draft> }

// The unbeaten drafts that have held one set of items.
data Rivals { held: BitSet, outlook: Outlook, drafts: List<Draft> }

fn Rivals.offer(edit self, partial: Partial, item: Size, before: Frozen<Draft>) {
  proved require partial.present == @outlook.present_count and @has_one_attendance()
  claim @is_no_worse_than(old self) and @has_one_attendance()
  claim every rest: Course {
    if partial.matches(rest.now, rest.waiting, @outlook.all_ready_at) { @matches(rest) }
  }

  all_ready_at = @outlook.all_ready_at
  if @drafts.any(draft => draft.partial.beats(partial, all_ready_at)) { return }
  @drafts.retain(draft => not partial.beats(draft.partial, all_ready_at))
  @drafts.push(Draft { partial, last: Step { item, before } })
}

// No draft here can end with less waiting than the first number. The second prefers the set with
// the most time to spare.
fn Rivals.promise(self) -> (Int, Int) {
  best = @drafts.min_by(draft => draft.partial.waiting) else panic("empty sets have been dropped")
  (best.partial.waiting + @outlook.least_to_come, best.partial.end - @outlook.resume_by)
}

pub data Outcome {
  best: List<Slot>?,
  is_complete: Bool,  // Every agenda was ruled on, so none is better, or none is valid.
}

pub fn least_waiting(meeting: Meeting, width: Width) -> Outcome {
  claim if result.is_complete and result.best is none { agenda.is_impossible(meeting) }
  claim if result.is_complete and result.best is some(slots) {
    attendance.has_least_waiting(meeting, slots)
  }

  problem = Problem(meeting)
  Pass { best, is_complete } = run_passes(problem, width)
  prove every other: List<Slot> {
    if is_complete and agenda.is_valid(meeting, other) {
      best is some(draft) and draft.partial.waiting <= attendance.waiting_of_all(meeting, other)
    }
  } by {
    prove course.of_agenda(problem, other).is_whole(problem)
  }

  draft = best else return Outcome { best: none, is_complete }
  slots = timed(meeting, draft)

  // It's proved that no agenda beats the draft's figure, and tested here that this one meets it.
  if attendance.total_waiting(meeting, slots) != draft.partial.waiting {
    panic("the search miscounted its agenda's waiting")
  }

  Outcome { best: slots, is_complete }
}

data Pass { best: Draft?, is_complete: Bool }

// Narrow passes come first. They're cheap, and what they find lets a wide one drop far more.
fn run_passes(problem: Problem, width: Width) -> Pass {
  claim if result.is_complete { is_unbeaten(problem, result.best, to_beat: none) }

  var best: Draft? = none
  for pass_width in widths.of_passes(width) {
    pass = run_pass(problem, pass_width, to_beat: best?.partial.waiting)
    best = lesser(best, pass.best)
    if pass.is_complete { return Pass { best, is_complete: true } }
  }

  Pass { best, is_complete: false }
}

// A tie goes to the first.
fn lesser(first: Draft?, second: Draft?) -> Draft? {
  other = second else return first
  if first is some(draft) and draft.partial.waiting <= other.partial.waiting {
    first
  } else {
    second
  }
}

// Looks only for agendas with less waiting than `to_beat`.
fn run_pass(problem: Problem, width: Width, to_beat: Int?) -> Pass {
  claim if result.is_complete { is_unbeaten(problem, result.best, to_beat) }

  var layer: List<Rivals> = [nothing_held(problem)], is_complete = true
  for done in 0..problem.items.size {
    // While no set has been cut, every agenda that's worth finding has a draft that's as good.
    invariant if is_complete { keeps_all(problem, layer, done, to_beat) }

    layer = next_layer(problem, layer, to_beat)
    set_count = layer.size
    keep_most_promising(edit layer, width)
    if layer.size < set_count { is_complete = false }
  }

  best = layer.flat_map(rivals => rivals.drafts).min_by(draft => draft.partial.waiting)
  proof if is_complete { best_is_unbeaten(problem, layer, best, to_beat) }
  Pass { best, is_complete }
}

// A set's drafts are kept together, since one with more waiting may be the only one that's on time.
fn keep_most_promising(edit layer: List<Rivals>, width: Width) {
  claim every rivals in layer {
    any had in old layer { identical(rivals, had) }
  }

  claim if layer.size >= old layer.size { is_permutation(layer, old layer) }

  rank(edit layer)
  var sets: Size = 0, drafts = 0
  while sets < layer.size and drafts < width {
    drafts += layer[sets].drafts.size
    sets += 1
  }

  layer.truncate(sets)
}

// A set that has put off its long items has less waiting so far, but may have nowhere left to put
// them, and such sets could fill the whole width. So a set only competes with those that have as
// many minutes left. The best of each such group come first, then the second best, and so on.
fn rank(edit layer: List<Rivals>) {
  claim is_permutation(layer, old layer)

  layer.sort_by(rivals => rivals.promise())

  // This key counts off each group's sets, best first. That's safe because `sort_by` makes a key
  // with side effects once for each element, in order. `sort_by_int` doesn't promise that.
  var places = Map<Int, Int>()
  layer.sort_by(rivals => {
    edit place = places.get_or_insert(rivals.outlook.minutes_left, 0)
    place += 1
    place
  })
}

fn nothing_held(problem: Problem) -> Rivals {
  claim result.is_sound(problem)
  claim every whole: Course {
    if whole.is_whole(problem) { result.keeps(problem, whole) }
  }

  start = problem.start
  held = BitSet.new()
  outlook = problem.outlook(held)
  present = outlook.present_count
  partial = Partial { end: start, waiting: 0, latest_end: start, stretch_cost: 0, present }
  Rivals { held, outlook, drafts: [Draft { partial, last: none }] }
}

// Adds one more item to each draft, in every way that's allowed.
fn next_layer(problem: Problem, layer: [Rivals], to_beat: Int?) -> List<Rivals> {
  proved require are_sound(problem, layer)
  claim are_sound(problem, result)
  claim carries_on(problem, layer, result, to_beat)

  var longer = List<Rivals>(), positions = Positions()
  for done, rivals in layer {
    invariant carries_on(problem, layer[..done], longer, to_beat)

    add_each_item(problem, rivals, to_beat, edit longer, edit positions)
  }

  longer.retain(rivals => not rivals.drafts.is_empty())
  longer
}

// Where each set of items is in the layer that's being made, by the set's key.
type Positions = Map<List<u64>, Size>

fn add_each_item(
  problem: Problem,
  rivals: Rivals,
  to_beat: Int?,
  edit longer: List<Rivals>,
  edit positions: Positions,
) {
  proved require rivals.is_sound(problem) and are_sound(problem, longer)
  claim are_sound(problem, longer) and loses_nothing(problem, old longer, longer)
  claim carries_on_with(problem, rivals, problem.items.size, longer, to_beat)

  drafts = rivals.drafts.map(draft => Frozen.of(draft))
  var held = copy rivals.held
  for at in 0..problem.items.size {
    invariant every item in 0..problem.items.size { held.has(item) == rivals.held.has(item) }
    invariant carries_on_with(problem, rivals, at, longer, to_beat)

    if not problem.can_come_next(at, held) {
      proof no_course_goes_on(problem, rivals, at, longer, to_beat)
      continue
    }

    spec first = longer
    held.add(at)
    position = position_of(problem, held, edit longer, edit positions)
    held.remove(at)
    spec before = longer
    longer[position].follow(problem, rivals, drafts, at, to_beat)
    proof {
      one_set_improves(problem, before, longer, position)
      goes_on_with_one_more(problem, rivals, at, first, longer, position, to_beat)
    }
  }
}

// Finds the set of these items, and adds it if it's new.
inline fn position_of(
  problem: Problem,
  held: BitSet,
  edit layer: List<Rivals>,
  edit positions: Positions,
) -> Size {
  proved require are_sound(problem, layer)
  claim are_sound(problem, layer) and loses_nothing(problem, old layer, layer)
  claim result < layer.size
    and every at in 0..problem.items.size { layer[result].held.has(at) == held.has(at) }

  position = positions.get_or_insert(held.key(), layer.size)
  if position == layer.size {
    layer.push(Rivals { held, outlook: problem.outlook(held), drafts: [] })
  }

  // Proofs don't know what a key is, so they rest on this test.
  found = layer[position].held
  if not (found.has_all(held) and held.has_all(found)) { panic("two sets have the same key") }
  position
}

// Offers this set each of the drafts of `shorter`, followed by the item that they lack.
fn Rivals.follow(
  edit self,
  problem: Problem,
  shorter: Rivals,
  drafts: [Frozen<Draft>],
  at: Size,
  to_beat: Int?,
) {
  proved require shorter.is_sound(problem) and @is_sound(problem)
  proved require adds_one(problem, shorter.held, at, @held)
  proved require drafts.size == shorter.drafts.size
    and every i, draft in drafts { draft.partial == shorter.drafts[i].partial }
  claim @is_no_worse_than(old self) and @has_one_attendance()
  claim @follows_drafts(problem, shorter, shorter.drafts.size, at, to_beat)

  next = next_item(problem.items[at], @outlook)
  for done, draft in drafts {
    // Whatever course an earlier draft matched, this set matches a leg later.
    invariant @follows_drafts(problem, shorter, done, at, to_beat)

    spec before = self
    ways = draft.partial.extend(next)
    @offer_promising(ways, at, draft, to_beat)
    proof follows_one_more(problem, shorter, done, at, next, ways, before, self, to_beat)
  }
}

inline fn Rivals.offer_promising(
  edit self,
  ways: [Partial?],
  item: Size,
  before: Frozen<Draft>,
  to_beat: Int?,
) {
  proved require @has_one_attendance()
  proved require every way in ways {
    if way is some(partial) { partial.present == @outlook.present_count }
  }

  claim @is_no_worse_than(old self) and @has_one_attendance()
  claim @has_promising(ways, to_beat)

  for way in ways {
    partial = way else continue
    if to_beat is some(limit) and partial.waiting + @outlook.least_to_come >= limit { continue }
    @offer(partial, item, before)
  }
}

fn next_item(item: Item, after: Outlook) -> Next {
  claim is_next(result, item, after)

  present = after.present_count
  Next {
    minutes: item.minutes,
    earliest_start: item.earliest_start,
    latest_end: min(item.latest_end, after.resume_by),
    idle: present - item.experts.count(expert => after.present.has(expert)),
    present,
    all_ready_at: after.all_ready_at,
  }
}

// Works back from the last item, stretching each pause as far as the items after it call for.
fn timed(meeting: Meeting, finished: Draft) -> List<Slot> {
  var slots = List<Slot>(), next_start = finished.partial.end, draft = Frozen.of(finished)
  while draft.last is some(step) {
    issue = meeting.issues[step.item]
    end = min(next_start, draft.partial.latest_end)
    next_start = end - issue.minutes
    slots.push(Slot { issue, start: next_start, end })
    draft = step.before
  }

  slots.reversed()
}
