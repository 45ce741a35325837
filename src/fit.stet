// What `--fit` does: it defers the issues that can't be held, and plans the meeting as usual.
import ./agenda { Slot }
import ./backlog { Backlog, Issue }
import ./choice as choices { Choice, LeftOut }
import ./feasibility
import ./meeting { BadSelection, Meeting }
import ./plan { Plan }
import ./widths { Width }

pub data Fitted { plan: Plan, left_out: List<LeftOut> }

pub fn make(backlog: Backlog, width: Width?) -> Fitted {
  // Nobody gives up on an issue that could have been held.
  claim if succeeds {
    every left in result.left_out { choices.is_real_clash(backlog, left) }
  }

  // No issue is forgotten, or is both held and put off.
  claim if succeeds { choices.lists_open_issues_once(backlog, result.left_out) }
  claim if succeeds {
    every issue in backlog.issues {
      if issue.status == :open {
        (any held in result.plan.meeting.issues { held.id == issue.id })
          != choices.is_listed(issue.id, result.left_out)
      }
    }
  }

  // No issue is made to fit by changing it, as by dropping its fixed time.
  claim if succeeds {
    every slot in result.plan.slots { backlog.issues.has(slot.issue) }
  }

  // If a search was cut short, the agenda to be printed may turn out to have room for its issue,
  // and the turns are given again with that known. This ends, since the first turn that goes
  // otherwise takes an issue that was left out.
  var known = usual_agenda(meeting.select(backlog), width)
  loop {
    choice = choices.choose(backlog, width, known)
    Choice { taken, slots, left_out, .. } = choice

    selected = meeting.select(deferring(backlog, left_out))
    if not taken.all(issue => selected.issues.has(issue)) { fail BadSelection {} }
    own_slots = slots.filter(slot => taken.has(slot.issue))
    chosen = plan.make_or_keep(selected, widths.given_or_default(width, selected), own_slots)
    prove every issue in selected.issues { backlog.issues.has(issue) }
    known = choice.find_missed(backlog, chosen.slots) else return Fitted { plan: chosen, left_out }
  }
}

// A meeting that gets an agenda without `--fit` has to keep all of its issues. Either search can be
// cut short where the other isn't, so this only returns no slots if neither finds an agenda.
fn usual_agenda(selected: Meeting, given_width: Width?) -> List<Slot> {
  width = widths.given_or_default(given_width, selected)
  match feasibility.check(selected, width) {
    :found(slots) => slots
    :impossible => []
    :cut_short => {
      usual = plan.make(selected, width) catch _ { return [] }
      usual.slots
    }
  }
}

fn deferring(backlog: Backlog, left_out: [LeftOut]) -> Backlog {
  ids = Set.of(left_out.map(left => left.issue.id))
  issues = backlog.issues.map(issue => {
    if ids.has(issue.id) { Issue { ..issue, status: :deferred } } else { issue }
  })

  Backlog { ..backlog, issues }
}
