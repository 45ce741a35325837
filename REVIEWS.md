# Reviews

## 2027-01-07, of 3f1a24d
One bug was found, and it's about time. No run gave a wrong agenda, a false reason or a panic.

### Bug: `--fit` takes over two minutes on a working day with six fixed times
The day has opening remarks, two guests, two breaks and lunch, and a backlog of 20- and 30-minute issues. This prints the file:

```python
import json
fixed = [("09:00", 5), ("09:30", 20), ("10:45", 15), ("12:00", 60), ("14:15", 30), ("15:30", 15)]
issues = [dict(id=n, title="T", topic="A", minutes=30 if n % 2 else 20, experts=["Ana"]) for n in range(1, 81)]
for issue, (at, minutes) in zip(issues, fixed):
    issue.update(at=at, minutes=minutes, experts=[], priority=9)
print(json.dumps(dict(start="09:00", end="17:00", experts=[dict(name="Ana")], issues=issues)))
```

- **The right answer** is an agenda of #1 to #18, with the other 62 left out, in seconds. README.md says that a full day of 80 open issues usually takes under five seconds, and that the hardest that was tried took 15. The ticket for `--fit` (c51667e) asks for under half a minute. A short Python search shows in 0.01 s that none of the 62 can be added.
- **What it did.** `tmp/main --fit day.json` took 132 s on an idle machine, and then printed the right agenda. Of the 62, it said of 31 that they can't be held, and of 31 "no agenda was found: try a larger --width". With `--width 100` it prints the same timetable in 0.03 s, though it then settles none of the 62. Without `--fit`, it refuses the file in under 0.01 s and suggests `--fit`.
- **It isn't just this file.** Of 400 drawn days with one to six fixed times, 40 or 80 issues and 8 or 25 experts, nine took from 30 to 107 s, with four running at once. Each of the nine had 80 issues and five or six fixed times.

### For the owner to decide
README.md or NOTES.md allows each of these, but they could hurt a chair.

1. **An announced item can vanish without a word.** Take 11:00 to 14:00, three 60-minute issues #1 to #3, and a 60-minute lunch #4 at 12:00, with no priorities. The agenda puts #2 at 12:00, exits with 0 and never mentions lunch. The ticket asks for that selection, and `--fit` lists lunch as "no time left". Should a plain run warn of an open issue that has a fixed time and was passed over?
2. **One fixed time can make a plainly impossible day get "there may be one".** Take 09:00 to 17:00, a 60-minute lunch at 12:15 and 42 ten-minute issues that need one expert. Only 19 fit before lunch and 22 after. It exits with 4 and suggests a larger `--width`, and says the same at `--width 100000`. Of the 400 days above, which were drawn to be awkward, 46 got exit 4, and all 46 were impossible. With `--fit`, 79 of the 400 had issues listed as "no agenda was found". Should the message mention the gaps between fixed times?
3. **At a narrow width, `--fit` can print an agenda that was made with no thought of waiting.** One day of 09:00 to 17:00 got 2,145 minutes at `--width 1`, and 820 by default. Another got 2,185 at `--width 10`, and 915 by default. The report only says "a larger --width may find less", as it does of a good agenda. Should it say more?

### What was tried
- 6,000 small files against a separate model that tries every order and pause. They had votes, fixed times in and out of hours, part-time experts, ties, and meetings that start at 00:00 or end at 24:00. The selection, the least waiting, the stays, the exit codes and the words of `--fit`'s reasons all matched. At widths 1 to 3, `--fit` gave a valid agenda and accounted for every open issue.
- 1,300 days with no minute to spare, each built from a known agenda with fixed times and votes. All got a valid agenda at the default width.
- The 400 days above, where an exact search was asked about each "no agenda was found". It found no such issue that could have been held.
- Bad and repeated `at` fields, control codes and wide characters, the largest numbers and priorities, extreme widths, and a backlog of 50,000 issues.
- Input that's empty, cut short, doubled, a folder or the program's own output. Also a full disk, and the program reached through a link.

## 2027-01-07, second review, of e63f67f
This one looked where the first didn't: at full days with no `at`, long backlogs and the quality of large agendas. It found two bugs, both in `--fit` on days with guests who have short slots. No run gave an invalid agenda, a false "can't be held" or a panic.

### Bug 1: `--fit` leaves out an issue that can be held, and gives its slot to one of lower priority
Eight guests each come for one talk, and Ana has 19 issues of 15 or 20 minutes. #1 to #25 have priority 5, and #26 and #27 have priority 0. `python3 day.py N` prints the file with the first N issues:

```python
import json, sys
slots = [("13:10", "13:30", 20), ("11:20", "11:40", 20), ("09:05", "09:20", 15), ("14:55", "15:25", 30),
         ("10:10", "10:25", 15), ("16:05", "16:35", 30), ("12:30", "12:50", 20), ("12:00", "12:15", 15)]
lengths = [20, 20, 15, 15, 20, 15, 20, 20, 15, 15, 20, 20, 15, 20, 15, 20, 15, 15, 20]
experts = [{"name": "Ana"}] + [{"name": f"Guest {a}", "from": a, "until": b} for a, b, _ in slots]
rows = [(f"Guest {a}", minutes) for a, _, minutes in slots] + [("Ana", minutes) for minutes in lengths]
issues = [dict(id=n, title="T", topic="A", minutes=minutes, experts=[name], priority=5 if n < 26 else 0)
          for n, (name, minutes) in enumerate(rows, 1)]
print(json.dumps(dict(start="09:00", end="17:00", experts=experts, issues=issues[:int(sys.argv[1])])))
```

| N | What `tmp/main --fit` did |
|-|-|
| 25 | It held all 25, with #25 at 16:35-16:50. |
| 26 | It left out #25 and #26, each as "no agenda was found: try a larger --width". |
| 27 | It left out the same two, and held #27 at 16:35-16:55. |

- **The right answer** is #1 to #25 each time. The ticket for `--fit` (c51667e) takes an issue if some valid agenda holds it and everything taken so far, and the run with 25 prints such an agenda. So does the run with 27, in effect: #25 takes 15 minutes and #27 takes 20, and both need only Ana, so #25 fits in the very slot that #27 got.
- **Why it counts.** README.md allows a search to be cut short, and the list does say so. But rule 9 in NOTES.md says that an issue is never left out for the sake of one that was taken after its turn. Here, adding two issues of lower priority to the file takes #25 off the agenda and puts one of them in its place.
- The same happens with 27 if the eight talks have `at` in place of guests. `--width 100000` doesn't help. `--width 300000` gives the right answer, in 66 s.
- It's rare. Of 82 drawn days of this kind that were compared with an exact search, this one alone had the wrong issues.

### Bug 2: `--fit` takes four minutes on a working day with no fixed times
This looks like the first review's bug, but it needs no `at` and takes nearly twice as long, so try any cure on both files. A guest comes for the last quarter of each of seven hours, and Ana has a backlog of 10-, 20- and 30-minute issues:

```python
import json
experts = [dict(name="Ana")]
issues = [dict(id=n, title="T", topic="A", minutes=10 + n % 3 * 10, experts=["Ana"]) for n in range(1, 81)]
for issue, hour in zip(issues, range(9, 16)):
    experts.append({"name": f"Guest{hour}", "from": f"{hour:02}:45", "until": f"{hour + 1}:00"})
    issue.update(minutes=15, experts=[f"Guest{hour}"], priority=9)
print(json.dumps(dict(start="09:00", end="17:00", experts=experts, issues=issues)))
```

- **The right answer** is #1 to #24, in seconds. The ticket for `--fit` asks for under half a minute on eight hours, 80 open issues and 25 experts, half of them late or early, and this day has only eight experts. README.md says that the hardest that was tried took 15 s. A short Python search finds the same 24 in under 0.01 s.
- **What it did.** `tmp/main --fit day.json` took 246 s on an idle machine, and then printed the right issues. Of the other 56, it said of 19 that they can't be held, and of 37 "no agenda was found". With `--width 100` it holds the same issues with the same waiting in 0.15 s, though it then settles none of the 56.
- **It isn't just this file.** Of 160 drawn days with 80 issues and 2 to 12 guests, eight took over 30 s and six over a minute, with four running at once. One was stopped at 280 s. In all eight, each guest's slot was exactly as long as the talk.

### For the owner to decide
1. **`--fit` says "try a larger --width", but not larger than what.** The default depends on the meeting and isn't printed, as it is with exit 4. On bug 1's file 100,000 is too little, and on the 80-issue day that it came from, 1,000,000 was stopped after two minutes. Should the list give the width that was used?

### What else was tried, with no bug found
- `--fit` on 500 days of 80 issues and 25 experts, half of them late or early, with no `at`. The slowest took 7 s. Also on 80 backlogs of 200 to 1,000 issues whose chair leaves early (14 s at most), and on one of 3,000 issues and 300 experts (8 s).
- The issues that `--fit` chose on 300 crowded days, fed back without `--fit`. Each got the same report, so at the default width none needed the agenda that's made with no thought of waiting.
- 400 days of 24 to 96 issues, built from an agenda in which nobody waits. All got 0 minutes. And 160 full days of many short issues, built from a known agenda with guests and votes. All got an agenda.
- 100 days whose order by topic only needs a late start. The new agenda always had far less waiting than that order, and moving one issue at a time improved it by 7% at most.
- Time and memory: 150 meetings of 16 to 30 issues (8 s and 122 MB at most), a backlog of a million issues (2 s and 610 MB), and 40 issues at `--width 500000` (111 s and 1.3 GB).
- Other encodings, NULs and direction marks, numbers that aren't whole, nulls, ids above 2^53, an expert named twice in an issue, names that look alike, deep nesting and a 20 MB topic.
- Odd options, closed input and output, an empty environment, a missing tmp/main.foreign, and signals during a search, which left no process behind.
