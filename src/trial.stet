// Trial meetings, with which `--fit` finds out whether some of a backlog's issues can be held.
import ./agenda { Slot }
import ./answer { Answer }
import ./backlog { Backlog, Issue }
import ./feasibility
import ./meeting { Meeting }
import ./widths { Width }

// It has just these issues, in this order, and all of the backlog's experts.
pub fn meeting_of(backlog: Backlog, take issues: List<Issue>) -> Meeting {
  Backlog { start, end, experts, .. } = backlog
  Meeting { start: start.minute, end: end.minute, experts, issues }
}

// No valid agenda holds these issues, whatever others it has.
pub spec fn cannot_be_held(backlog: Backlog, issues: [Issue]) -> Bool {
  every larger: Meeting {
    if agenda.includes(larger, backlog.start.minute, backlog.end.minute, backlog.experts, issues) {
      agenda.is_impossible(larger)
    }
  }
}

pub fn try_holding(backlog: Backlog, issues: List<Issue>, width: Width?) -> Answer<List<Slot>> {
  claim if result is :impossible { cannot_be_held(backlog, issues) }

  trial = meeting_of(backlog, issues)
  prove every larger: Meeting {
    if agenda.is_impossible(trial)
        and agenda.includes(larger, trial.start, trial.end, trial.experts, issues) {
      agenda.is_impossible(larger)
    }
  } by {
    agenda.more_issues_never_help(trial, larger)
  }

  feasibility.check(trial, widths.given_or_default(width, trial))
}
