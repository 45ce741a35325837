// These tests run the real main, and the real Go module, on a simulated machine.
import json
import server/scenarios { CommandResult, run_command, start_command }
import ./clock
import ./drawn
import ./legacy { Legacy }
import ./samples { around_guests, expert }

const examples = embed "../examples/"
const styles = example("styles.json")
const styles_agenda = example("styles.txt")

fn example(wanted: Str) -> Text {
  (_, contents) = examples.first_where(((path, _)) => path == wanted) else panic("no example")
  contents.utf8_lossy()
}

// Ana comes for #1, from 09:10 to 09:20.
const ana = expert("Ana", 550, 560)

// #1 has to be second, after #3. A search of width 1 starts with #2, and then finds no way on.
const tight = around_guests([ana], [8, 10, 8], end: 576, start: 540)

// The other issues would have to make 10 minutes on each side of #1, and no choice of them does.
const uneven = around_guests([ana], [1, 3, 4, 4, 8], end: 570, start: 540)

// Only one of the other issues fits on each side of #1.
const gaps = around_guests([ana], [6, 6, 6], end: 570, start: 540)

fn with_tool(scene: fn()) {
  scenarios.run(main, autostart: false, files: [("styles.json", styles)], scene)
}

fn refused(exit_code: u8, why: Str) -> CommandResult {
  CommandResult { exit_code, stderr: "agenda: {why} (--fit puts off what can't be held)\n" }
}

test "the example's agenda, from a file or from standard input" with scenarios {
  with_tool(() => {
    expect run_command("styles.json") == CommandResult { stdout: styles_agenda }
    expect run_command("", input: styles) == CommandResult { stdout: styles_agenda }
  })
}

const readme: Str = embed "../README.md"

test "the README's first example runs as it's shown" with scenarios {
  input = example("small.json")
  stdout = example("small.txt")
  unindented = readme.replace("\n    ", "\n")
  expect unindented.contains(input) and unindented.contains(stdout)
  with_tool(() => {
    expect run_command("", input: input) == CommandResult { stdout }
  })
}

// By topic, the vote is first. Bo has to be heard first, and Cy isn't there until 09:20.
const awkward = """
  \{"start": "09:00", "end": "09:31",
   "experts": [\{"name": "Ana"}, \{"name": "Bo", "until": "09:10"}, \{"name": "Cy", "from": "09:20"}],
   "issues": [
    \{"id": 1, "title": "Gaps", "topic": "Grid", "minutes": 10, "experts": ["Ana", "Bo"]},
    \{"id": 2, "title": "Adopt", "topic": "Ballots", "minutes": 1, "experts": ["Ana"], "vote_on": 3},
    \{"id": 3, "title": "Ruby", "topic": "Text", "minutes": 10, "experts": ["Ana", "Cy"]}]}
  """

test "a pause is shown, and so is why the old agenda isn't valid" with scenarios {
  stdout = """
    Time         Issue  Topic    Title               Experts
    09:00-09:10  #1     Grid     Gaps                Ana, Bo
    09:10-09:20                  (pause)
    09:20-09:30  #3     Text     Ruby                Ana, Cy
    09:30-09:31  #2     Ballots  Adopt (vote on #3)  Ana

    Expert  Joins  Leaves  Waits  Waits by topic
    Ana     09:00  09:31      10               0
    Bo      09:00  09:10       0               0
    Cy      09:20  09:30       0               0

    Waiting in this order: 10 minutes (the least possible)
    Waiting sorted by topic: 0 minutes (#2 #1 #3)
    The order by topic isn't valid: Bo isn't available for #1.

    """
  with_tool(() => {
    expect run_command("", input: awkward) == CommandResult { stdout }
  })
}

test "a meeting with no valid agenda ends with 1, and names any issues that don't fit"
    with scenarios {
  why = "#3 can't start before 09:20 and must end by 09:29, but would take 10 minutes"
  with_tool(() => {
    expect run_command("", input: awkward.replace("09:31", "09:30")) == refused(1, why)

    // There's enough time in all, but no issue fits before Ana's.
    sooner = Backlog { ..tight, experts: [expert("Ana", 545, 555)] }
    expect run_command("", input: json.encode(sooner))
      == refused(1, "no agenda fits the experts' times")
  })
}

test "a search that was cut short doesn't claim to have found the least" with scenarios {
  with_tool(() => {
    expect run_command("styles.json --width 1").stdout.contains("(a larger --width may find less)")
    expect run_command("styles.json --width 0").exit_code == 2
  })
}

test "a search that was cut short doesn't call the meeting impossible" with scenarios {
  why = "no valid agenda was found, but there may be one: try a --width above 1"
  with_tool(() => {
    expect run_command("--width 1", input: json.encode(tight)) == refused(4, why)
    expect run_command("", input: json.encode(tight)).stdout.contains("09:10-09:20  #1")
  })
}

test "a meeting that's too short for any issue has no agenda" with scenarios {
  with_tool(() => {
    expect run_command("", input: styles.replace("11:30", "09:10"))
      == CommandResult { stdout: "No issue was selected for this meeting.\n" }
  })
}

test "input that's missing or wrong ends with 2" with scenarios {
  with_tool(() => {
    expect run_command("x")
      == CommandResult { exit_code: 2, stderr: "agenda: \"x\": no such file or folder\n" }
    expect run_command("", input: styles.replace(`"id": 20`, `"id": 19`))
      == CommandResult { exit_code: 2, stderr: "agenda: two issues are numbered 19\n" }
  })
}

test "an expert who's named twice on one issue ends with 2, even if it's done" with scenarios {
  input = awkward.replace(`["Ana", "Cy"]`, `["Cy", "Ana", "Cy"], "status": "done"`)
  stderr = "agenda: #3 names \"Cy\" twice\n"
  with_tool(() => {
    expect run_command("", input: input) == CommandResult { exit_code: 2, stderr }
    expect run_command("--fit", input: input) == CommandResult { exit_code: 2, stderr }
  })
}

test "a title can't send control codes to the terminal" with scenarios {
  with_tool(() => {
    printed = run_command("", input: styles.replace("Ruby ", `Ruby\u001b\n`)).stdout
    expect printed.contains("Ruby\u{fffd}\u{fffd}overhang")
  })
}

test "a reader that goes away ends the tool with 141" with scenarios {
  with_tool(() => {
    process = start_command("styles.json")
    process.close_output()
    expect process.wait_for_exit(1m) == 141
  })
}

test "a wrong selection by the old module ends with 5, and prints no agenda" with scenarios {
  stderr = "agenda: the old module's selection is wrong\n"
  with_tool(() => {
    Legacy.agenda.answer_next([11, 20])  // #20 is done.
    expect run_command("styles.json") == CommandResult { exit_code: 5, stderr }
    Legacy.agenda.answer_next([11, 20])
    expect run_command("styles.json --fit") == CommandResult { exit_code: 5, stderr }
  })
}

test "--fit prints the agenda of what can be held, and why the rest is left out" with scenarios {
  name =
    each("absent_expert", "clashes", "vote_clash", "guest", "nothing_taken", "nothing_left_out")
  input = example("fit/{name}.json")
  stdout = example("fit/{name}.txt")
  with_tool(() => {
    expect run_command("--fit", input: input) == CommandResult { stdout }
    expect run_command("--fit --width 1000", input: input) == CommandResult { stdout }
  })
}

test "without --fit, an absent expert still gets the meeting refused" with scenarios {
  why = "#1 can't start before 14:00 and must end by 09:55, but would take 25 minutes"
  with_tool(() => {
    expect run_command("", input: example("fit/absent_expert.json")) == refused(1, why)
  })
}

test "--fit only adds its list to a meeting that already gets an agenda" with scenarios {
  stdout = "{styles_agenda}\nLeft out  Title    Why\n#18       Masonry  no time left\n"
  with_tool(() => {
    expect run_command("--fit styles.json") == CommandResult { stdout }
    expect run_command("styles.json --fit") == CommandResult { stdout }
  })
}

test "--fit says when a search was cut short, and still prints an agenda" with scenarios {
  with_tool(() => {
    expect run_command("--fit --width 1", input: json.encode(tight)).stdout
      .contains("09:10-09:20  #1")
    narrow = run_command("--fit --width 1", input: json.encode(uneven))
    expect narrow.exit_code == 0
    expect narrow.stdout.ends_with("#6        Issue 6  no agenda was found: try a larger --width\n")
    expect run_command("--fit", input: json.encode(uneven)).stdout
      .ends_with("#6        Issue 6  can't be held with #1 #3 #4 #5: Ana from 09:10 until 09:20\n")
    expect run_command("--fit", input: json.encode(gaps)).stdout
      .ends_with("#4        Issue 4  can't be held with #1 #2 #3: Ana from 09:10 until 09:20\n")
  })
}

test "a reason gives only the times that are inside the meeting's hours" with scenarios {
  input = example("fit/absent_expert.json")
    .replace(`"from": "08:00", "until": "12:00"`, `"from": "09:00", "until": "10:00"`)
    .replace(`"from": "14:00"`, `"from": "09:36", "until": "10:00"`)
  with_tool(() => {
    expect run_command("--fit", input: input).stdout.contains("can't be held: Dara from 09:36\n")
  })
}

test "nothing in the list can send control codes to the terminal" with scenarios {
  input = example("fit/nothing_taken.json").replace("Eli", `E\u001b\n`).replace("Mas", `\u001b`)
  with_tool(() => {
    printed = run_command("--fit", input: input).stdout
    expect printed.contains("E\u{fffd}\u{fffd} until") and printed.contains("\u{fffd}onry")
  })
}

test "an issue starts at its fixed time, and the others go around it" with scenarios {
  name = each("lunch", "guest", "opening")
  input = example("at/{name}.json")
  stdout = example("at/{name}.txt")
  with_tool(() => {
    expect run_command("", input: input) == CommandResult { stdout }
    expect run_command("--fit", input: input) == CommandResult { stdout }
  })
}

test "an `at` that isn't a time ends with 2, even on an issue that isn't open" with scenarios {
  input = example("at/guest.json").replace(`"09:30"`, `"09:60", "status": "deferred"`)
  stderr = "agenda: \"issues[2].at\": must be a time from 00:00 to 24:00\n"
  with_tool(() => {
    expect run_command("", input: input) == CommandResult { exit_code: 2, stderr }
  })
}

test "--fit gives the fixed times in a reason, and they help no issue to be taken" with scenarios {
  name = each("overrun", "clash", "no_effect")
  with_tool(() => {
    expect run_command("--fit", input: example("at/{name}.json"))
      == CommandResult { stdout: example("at/{name}.txt") }
  })
}

test "a meeting that can't keep its fixed times is refused, and they're blamed" with scenarios {
  why = "#2 can't start before 09:45 and must end by 10:00, but would take 20 minutes"
  with_tool(() => {
    expect run_command("", input: example("at/overrun.json")) == refused(1, why)

    var announced = copy gaps
    announced.issues[0] = samples.issue(1, 10, "", at: 550)
    expect run_command("", input: json.encode(announced))
      == refused(1, "no agenda fits the experts' times and the fixed times")

    // There's no time to select this one.
    longer = Backlog { ..gaps, issues: gaps.issues + [samples.issue(5, 6, "", at: 540)] }
    expect run_command("", input: json.encode(longer))
      == refused(1, "no agenda fits the experts' times")
  })
}

const crowded_out = """
  \{"start": "11:00", "end": "14:00", "experts": [\{"name": "Ana"}],
   "issues": [
    \{"id": 1, "title": "Wide-gamut blending", "topic": "Color", "minutes": 60, "experts": ["Ana"]},
    \{"id": 2, "title": "Color fonts", "topic": "Fonts", "minutes": 60, "experts": ["Ana"]},
    \{"id": 3, "title": "Masonry", "topic": "Layout", "minutes": 60, "experts": ["Ana"]},
    \{"id": 4, "title": "Lunch", "topic": "General", "minutes": 60, "experts": [], "at": "12:00"}]}
  """

test "a lunch that wasn't selected gets a warning, and the agenda is as without it" with scenarios {
  stdout = """
    Time         Issue  Topic   Title                Experts
    11:00-12:00  #1     Color   Wide-gamut blending  Ana
    12:00-13:00  #2     Fonts   Color fonts          Ana
    13:00-14:00  #3     Layout  Masonry              Ana

    Expert  Joins  Leaves  Waits  Waits by topic
    Ana     11:00  14:00       0               0

    Waiting in this order: 0 minutes (the least possible)
    Waiting sorted by topic: 0 minutes (#1 #2 #3)

    """
  stderr = "agenda: #4 is fixed at 12:00 but wasn't selected\n"
  with_tool(() => {
    expect run_command("", input: crowded_out) == CommandResult { stdout, stderr }
  })
}

test "there's a warning even if nothing was selected, but only for an open issue" with scenarios {
  input = """
    \{"start": "09:00", "end": "09:30", "experts": [],
     "issues": [
      \{"id": 7, "title": "A", "topic": "T", "minutes": 45, "experts": [], "at": "09:00"},
      \{"id": 3, "title": "B", "topic": "T", "minutes": 10, "experts": [], "at": "09:05",
       "status": "done"},
      \{"id": 5, "title": "C", "topic": "T", "minutes": 10, "experts": [], "at": "09:20",
       "status": "deferred"}]}
    """
  stdout = "No issue was selected for this meeting.\n"
  stderr = "agenda: #7 is fixed at 09:00 but wasn't selected\n"
  with_tool(() => {
    expect run_command("", input: input) == CommandResult { stdout, stderr }
  })
}

test "an open issue with a fixed time is always held then, listed or warned of" with scenarios {
  with_tool(() => {
    var warned = 0
    for seed in 0..600 {
      var group = drawn.announced_backlog(u64(seed), issue_count: 1 + seed % 12)

      // With the experts' own times, most of these meetings are refused.
      if seed >= 200 { group.experts = group.experts.map(it => expert(it.name)) }

      plain = run_command("", input: json.encode(group))
      fitted = run_command("--fit", input: json.encode(group))
      var warnings = ""
      for issue in group.issues.sorted_by(it => it.id) {
        time = issue.at else continue
        if issue.status != :open { continue }
        row = "{time}-{clock.format(time.minute + issue.minutes)}  #{issue.id} "
        expect fitted.stdout.contains(row) or fitted.stdout.contains("\n#{issue.id} ")
        if not plain.stdout.contains(row) {
          warnings.add("agenda: #{issue.id} is fixed at {time} but wasn't selected\n")
        }
      }

      expect fitted.stderr == ""
      if plain.exit_code == 0 {
        expect plain.stderr == warnings
        if warnings.lines().size > 1 { warned += 1 }
      } else {
        expect plain.exit_code == 1 and plain.stderr.lines().size == 1
      }
    }

    expect warned > 5
  })
}

test "the whole report, with a pause, at the end of the day, and with one minute's waiting"
    with scenarios {
  name = each("pause", "end_of_day", "done_discussion")
  with_tool(() => {
    expect run_command("", input: example("plain/{name}.json"))
      == CommandResult { stdout: example("plain/{name}.txt") }
  })
}

test "the warnings go by number, and not by the order in the file" with scenarios {
  stderr = """
    agenda: #5 is fixed at 11:30 but wasn't selected
    agenda: #9 is fixed at 13:25 but wasn't selected

    """
  with_tool(() => {
    expect run_command("", input: example("at/not_selected.json"))
      == CommandResult { stdout: example("at/not_selected.txt"), stderr }
  })
}

test "a refusal names both of the issues that need a guest's short slot" with scenarios {
  why = "#1 #3 can't start before 09:20 and must end by 09:40, but would take 25 minutes"
  with_tool(() => {
    expect run_command("", input: example("plain/overbooked.json")) == refused(1, why)
  })
}

test "if only the quick search finds an agenda, a plain run ends with 4 and --fit prints it"
    with scenarios {
  input = example("fit/narrow.json")
  why = "no valid agenda was found, but there may be one: try a --width above 1"
  with_tool(() => {
    expect run_command("--width 1", input: input) == refused(4, why)
    expect run_command("--width 1 --fit", input: input)
      == CommandResult { stdout: example("fit/narrow.txt") }
  })
}

test "a vote on a vote ends with 2, even if it's deferred" with scenarios {
  stderr = "agenda: #3 is a vote on #2, which is itself a vote\n"
  with_tool(() => {
    expect run_command("", input: example("plain/vote_on_vote.json"))
      == CommandResult { exit_code: 2, stderr }
  })
}
