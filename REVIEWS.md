# Reviews

## 2027-01-07, of 3f1a24d
One bug was found, and it's about time. No run gave a wrong agenda, a false reason or a panic.

### Bug: `--fit` takes over two minutes on a working day with six fixed times
The day has opening remarks, two guests, two breaks and lunch, and a backlog of 20- and 30-minute issues. This prints the file:

```python
import json
fixed = [("09:00", 5), ("09:30", 20), ("10:45", 15), ("12:00", 60), ("14:15", 30), ("15:30", 15)]
issues = [dict(id=n, title="T", topic="A", minutes=30 if n % 2 else 20, experts=["Ana"]) for n in range(1, 81)]
for issue, (at, minutes) in zip(issues, fixed):
    issue.update(at=at, minutes=minutes, experts=[], priority=9)
print(json.dumps(dict(start="09:00", end="17:00", experts=[dict(name="Ana")], issues=issues)))
```

- **The right answer** is an agenda of #1 to #18, with the other 62 left out, in seconds. README.md says that a full day of 80 open issues usually takes under five seconds, and that the hardest that was tried took 15. The ticket for `--fit` (c51667e) asks for under half a minute. A short Python search shows in 0.01 s that none of the 62 can be added.
- **What it did.** `tmp/main --fit day.json` took 132 s on an idle machine, and then printed the right agenda. Of the 62, it said of 31 that they can't be held, and of 31 "no agenda was found: try a larger --width". With `--width 100` it prints the same timetable in 0.03 s, though it then settles none of the 62. Without `--fit`, it refuses the file in under 0.01 s and suggests `--fit`.
- **It isn't just this file.** Of 400 drawn days with one to six fixed times, 40 or 80 issues and 8 or 25 experts, nine took from 30 to 107 s, with four running at once. Each of the nine had 80 issues and five or six fixed times.

### For the owner to decide
README.md or NOTES.md allows each of these, but they could hurt a chair.

1. **An announced item can vanish without a word.** Take 11:00 to 14:00, three 60-minute issues #1 to #3, and a 60-minute lunch #4 at 12:00, with no priorities. The agenda puts #2 at 12:00, exits with 0 and never mentions lunch. The ticket asks for that selection, and `--fit` lists lunch as "no time left". Should a plain run warn of an open issue that has a fixed time and was passed over?
2. **One fixed time can make a plainly impossible day get "there may be one".** Take 09:00 to 17:00, a 60-minute lunch at 12:15 and 42 ten-minute issues that need one expert. Only 19 fit before lunch and 22 after. It exits with 4 and suggests a larger `--width`, and says the same at `--width 100000`. Of the 400 days above, which were drawn to be awkward, 46 got exit 4, and all 46 were impossible. With `--fit`, 79 of the 400 had issues listed as "no agenda was found". Should the message mention the gaps between fixed times?
3. **At a narrow width, `--fit` can print an agenda that was made with no thought of waiting.** One day of 09:00 to 17:00 got 2,145 minutes at `--width 1`, and 820 by default. Another got 2,185 at `--width 10`, and 915 by default. The report only says "a larger --width may find less", as it does of a good agenda. Should it say more?

### What was tried
- 6,000 small files against a separate model that tries every order and pause. They had votes, fixed times in and out of hours, part-time experts, ties, and meetings that start at 00:00 or end at 24:00. The selection, the least waiting, the stays, the exit codes and the words of `--fit`'s reasons all matched. At widths 1 to 3, `--fit` gave a valid agenda and accounted for every open issue.
- 1,300 days with no minute to spare, each built from a known agenda with fixed times and votes. All got a valid agenda at the default width.
- The 400 days above, where an exact search was asked about each "no agenda was found". It found no such issue that could have been held.
- Bad and repeated `at` fields, control codes and wide characters, the largest numbers and priorities, extreme widths, and a backlog of 50,000 issues.
- Input that's empty, cut short, doubled, a folder or the program's own output. Also a full disk, and the program reached through a link.
