// What `--fit` does when a search is cut short. It keeps a valid agenda in hand, and falls back on
// that. A run goes through these steps, which are in the same order below.
//
// 1. Before the turns, it looks for an agenda of the old module's whole selection. No search is
//    needed for as long as the turns keep to that agenda's issues, so none can be cut short.
// 2. At a turn whose search is cut short, the issue is tried in the pauses of the agenda in hand.
//    If it doesn't fit there, it's left out, and the turn is recorded as a doubt.
// 3. After the turns, the search for less waiting may be cut short before it finds any agenda. Then
//    the one in hand is used.
// 4. The agenda that's about to be printed may have room for a doubt's issue after all. Then
//    `fit.make` gives the turns again, with an agenda in hand that holds it. This ends, since the
//    first turn that goes otherwise takes an issue that was left out.
import ./agenda { Slot }
import ./answer { Answer }
import ./backlog { Backlog, Issue }
import ./feasibility
import ./meeting { Meeting }
import ./pauses
import ./plan { Plan }
import ./trial
import ./widths { Width }

pub type Fallback {
  // A valid agenda that holds every issue taken so far. If it was known before the turns began, it
  // can also hold issues whose turns are still to come, or that were never taken.
  pub readonly slots: List<Slot>,
  pub readonly doubts: List<Doubt>,  // in the order of their turns
}

// A turn at which no agenda was found: how many issues had been taken, and what it would have
// added.
pub type Doubt { taken_count: Size, added: List<Issue> }

// `known` is an agenda from step 1 or step 4. Without one, the turns begin with nothing held.
pub fn Fallback.new(known: List<Slot>?) -> Fallback {
  Fallback { slots: known else [], doubts: [] }
}

// Step 1. A meeting that gets an agenda without `--fit` has to keep all of its issues. Either
// search can be cut short where the other isn't, so this only returns none if neither finds one.
pub fn usual_agenda(selected: Meeting, given_width: Width?) -> List<Slot>? {
  width = widths.given_or_default(given_width, selected)
  match feasibility.check(selected, width) {
    :found(slots) => slots
    :impossible => none
    :cut_short => {
      usual = plan.make(selected, width) catch _ { return none }
      usual.slots
    }
  }
}

// Step 2. If an agenda is found for both the taken issues and the added ones, it's kept in hand.
pub fn Fallback.try_adding(
  edit self,
  backlog: Backlog,
  taken: List<Issue>,
  added: List<Issue>,
  width: Width?,
) -> Answer<()> {
  claim if result is :impossible { trial.cannot_be_held(backlog, taken + added) }

  if added.all(issue => @slots.any(slot => slot.issue == issue)) { return :found(()) }
  @slots = match trial.try_holding(backlog, taken + added, width) {
    :found(slots) => slots
    :impossible => return :impossible
    :cut_short => in_pauses(backlog, @slots, taken, added) else {
      @doubts.push(Doubt { taken_count: taken.size, added })
      return :cut_short
    }
  }

  :found(())
}

// Step 3. The meeting is the old module's selection of the taken issues. The agenda in hand may
// have others too, which are dropped.
pub fn Fallback.plan_for(self, selected: Meeting, taken: [Issue], width: Width?) -> Plan {
  claim result.meeting == selected

  plan.make(selected, widths.given_or_default(width, selected)) catch _ {
    plan.without_search(selected, slots_of(taken, @slots), agenda.by_topic(selected))
  }
}

// Step 4. An issue that was left out may fit in a pause of the planned agenda, or in place of ones
// that were taken after its turn. Returns an agenda for the first such issue and those that were
// taken before it.
pub fn Fallback.find_missed(
  self,
  backlog: Backlog,
  taken: [Issue],
  planned: [Slot],
) -> List<Slot>? {
  for doubt in @doubts {
    if doubt.added.all(issue => taken.has(issue)) { continue }
    if in_pauses(backlog, planned, taken[..doubt.taken_count], doubt.added) is some(found) {
      return found
    }
  }

  none
}

// Leaves the kept issues where they are in `slots`, and drops any others to make room.
fn in_pauses(backlog: Backlog, slots: [Slot], kept: [Issue], added: [Issue]) -> List<Slot>? {
  pauses.fill(trial.meeting_of(backlog, kept + added), slots_of(kept, slots))
}

fn slots_of(issues: [Issue], slots: [Slot]) -> List<Slot> {
  slots.filter(slot => issues.has(slot.issue))
}
