// What `--fit` does: it defers the issues that can't be held, and plans the meeting as usual.
import ./backlog { Backlog, Issue }
import ./choice as choices { Choice, LeftOut }
import ./fallback as fallbacks
import ./meeting { BadSelection }
import ./plan { Plan }
import ./widths { Width }

pub data Fitted { plan: Plan, left_out: List<LeftOut> }

pub fn make(backlog: Backlog, width: Width?) -> Fitted {
  // Nobody gives up on an issue that could have been held.
  claim if succeeds {
    every left in result.left_out { choices.is_real_clash(backlog, left) }
  }

  // No issue is forgotten, or is both held and put off.
  claim if succeeds { choices.lists_open_issues_once(backlog, result.left_out) }
  claim if succeeds {
    every issue in backlog.issues {
      if issue.status == :open {
        (any held in result.plan.meeting.issues { held.id == issue.id })
          != choices.is_listed(issue.id, result.left_out)
      }
    }
  }

  // No issue is made to fit by changing it, as by dropping its fixed time.
  claim if succeeds {
    every slot in result.plan.slots { backlog.issues.has(slot.issue) }
  }

  // This only goes round again if a search was cut short. fallback.stet says why, and why it ends.
  var known = fallbacks.usual_agenda(meeting.select(backlog), width)
  loop {
    Choice { taken, left_out, fallback } = choices.choose(backlog, width, known)
    selected = meeting.select(deferring(backlog, left_out))
    if not taken.all(issue => selected.issues.has(issue)) { fail BadSelection {} }
    prove every issue in selected.issues { backlog.issues.has(issue) }
    planned = fallback.plan_for(selected, taken, width)

    known = fallback.find_missed(backlog, taken, planned.slots)
    if known is none { return Fitted { plan: planned, left_out } }
  }
}

fn deferring(backlog: Backlog, left_out: [LeftOut]) -> Backlog {
  ids = Set.of(left_out.map(left => left.issue.id))
  issues = backlog.issues.map(issue => {
    if ids.has(issue.id) { Issue { ..issue, status: :deferred } } else { issue }
  })

  Backlog { ..backlog, issues }
}
