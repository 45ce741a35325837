# agenda

This command orders the issues for a working group's meeting so that its experts spend less time waiting. Each issue needs certain experts. An expert stays from their first item through their last, and waits through whatever comes between.

The group's old Go module, in oldagenda/, selects the issues and sorts them by topic. This command keeps that selection, and searches for a better order.

## Making an agenda
You need Stet, Go 1.23 or later, and a C compiler. Describe the meeting in a JSON file, like this one in examples/small.json:

    {
      "start": "09:00",
      "end": "10:00",
      "experts": [{"name": "Ana"}, {"name": "Bo"}],
      "issues": [
        {"id": 1, "title": "Contrast", "topic": "Color", "minutes": 15, "experts": ["Ana"]},
        {"id": 2, "title": "Color fonts", "topic": "Fonts", "minutes": 30, "experts": ["Bo"]},
        {"id": 3, "title": "Masonry", "topic": "Layout", "minutes": 15, "experts": ["Ana", "Bo"]}
      ]
    }

Then build the program, and give it the file. It reads standard input if you name none. If you move the program, keep tmp/main.foreign beside it.

    stet build
    tmp/main examples/small.json

It prints a timed agenda, when each expert joins and leaves, and the waiting under both orders:

    Time         Issue  Topic   Title        Experts
    09:00-09:15  #1     Color   Contrast     Ana
    09:15-09:30  #3     Layout  Masonry      Ana, Bo
    09:30-10:00  #2     Fonts   Color fonts  Bo

    Expert  Joins  Leaves  Waits  Waits by topic
    Ana     09:00  09:30       0              30
    Bo      09:15  10:00       0               0

    Waiting in this order: 0 minutes (the least possible)
    Waiting sorted by topic: 30 minutes (#1 #2 #3)

In the order by topic, Ana would have waited through Bo's half hour. There are more files to try in examples/.

## What is proved, and what is only tested
**These rules are checked on every run,** and an agenda that keeps them is called valid. It's proved that the check enforces exactly these, and that no agenda can skip it. The program panics if a search breaks one, or miscounts its waiting.
- Every selected issue appears once, for its full time, and no other does.
- Items keep to the meeting's hours and never overlap.
- Each item's experts are available for all of it.
- A vote starts only after its discussion has ended, if both are at this meeting.
- An issue with a fixed time starts at exactly that time.

**These are proved,** for a meeting of any size, in every run that passes those checks.
- If the waiting is called "the least possible", no valid agenda has less.
- If the order by topic is valid, the meeting is never refused, and the total waiting is no more than in that order.
- The command only exits with 1 if no agenda is valid. If it names issues that don't fit between two times, they really don't.
- The meeting has just the issues that the old module selected, and every expert whom they need.
- An expert joins at the start of their first item and leaves at the end of their last. Their waiting is the sum of the gaps between their items.
- An accepted file has no two experts with one name, no two issues with one number, and no issue that names an expert twice.

With the option `--fit`, which is described below, all of that applies to a copy of the file in which the left-out issues are deferred. These are proved too.
- The command never exits with 1 or 4.
- Every open issue is either on the agenda, as the file gives it, or listed once as left out.
- If an issue is listed as one that can't be held, alone or with certain others, no valid agenda holds them. Those others were already taken, or are its own discussion.
- An issue that was taken is never given up at a later turn, unless the turns are given again to make room for an earlier issue.

**The rest is only tested,** mostly by comparing drawn meetings with slow and simple models.
- It's only tested that the searches pass their checks, and that they finish on ordinary meetings. One that's cut short can miss an agenda. Nothing is proved about how long a run takes.
- The old module's selection is only tested. A run notices some wrong selections, but not one that just leaves out an issue or is in the wrong order.
- The rest of `--fit` is only tested. That covers the order of the turns, that an issue which can be held is taken, which reason is given, and that a clash names no more issues than it should. It also covers that the copy keeps the file's times, and that a meeting keeps the agenda that it gets without `--fit`.
- Reading the file is only tested, apart from the repeats above. So are the warnings, that a refusal names issues whenever it could, and printing each figure, name and time in its right place, except in the line that begins "Waiting in this order".

## The input
Times are written as HH:MM, from 00:00 to 24:00.

| In | Field | Meaning |
|-|-|-|
| the file | `start`, `end` | The meeting's hours |
| | `experts`, `issues` | Lists of the two things below |
| an expert | `name` | What the issues call them |
| | `from`, `until` | When they're available. Either may be left out. |
| an issue | `id`, `title`, `topic`, `minutes` | The id is a positive number. |
| | `experts` | The names of those who have to be there |
| | `priority` | The default is 0. |
| | `status` | `open` (the default), `deferred` or `done` |
| | `vote_on` | For a vote, the id of its discussion |
| | `at` | A fixed time, at which it has to start |

The old module gives each open issue a turn, highest priority first and then lowest number, and selects it if enough minutes are left.

A fixed time doesn't help an issue to be selected. So lunch is an issue with a fixed time, no experts and a high priority:

    {"id": 3, "title": "Lunch", "topic": "General", "minutes": 60, "experts": [], "at": "12:00", "priority": 9}

Without `--fit`, an agenda comes with a warning on standard error for each open issue that has a fixed time and wasn't selected.

## Pauses and the order by topic
An agenda may begin late or have pauses. A pause, like lunch, counts as waiting for everyone who has joined and can't leave yet.

The order by topic runs from the meeting's start with no pause, and ignores fixed times and the experts' times. If that isn't valid, the report says why, and the new agenda may have more waiting.

## Putting off what can't be held
If the selected issues can't all be held, the meeting is refused. With `--fit`, the issues have the same turns, but each is only taken if some valid agenda holds it and everything taken so far. The report is then followed by a list of the open issues that were left out.

    tmp/main --fit examples/fit/clashes.json
    …
    Left out  Title              Why
    #1        Vertical text      can't be held with #4: Dara from 10:00
    #2        Underline offsets  can't be held with #4 #5: Dara from 10:00
    #3        Color fonts        can't be held: Eli until 09:45, Dara from 10:00

Each gets the first of these reasons that applies. After a colon come the fixed times and the experts' times that are involved.

| Why | Meaning |
|-|-|
| `needs #12 first` | It's a vote whose discussion is neither done nor on the agenda. |
| `no time left` | Too few minutes remained at its turn. |
| `can't be held: …` | It couldn't be held even alone. |
| `can't be held with #4 #5: …` | It clashes with those issues. |
| `no agenda was found: try a larger --width` | A search was cut short before it could tell. |

## Large meetings
There are two searches. The quick search ignores waiting, and only asks whether some issues can be held. The other looks for less waiting. `--width N` sets how many partial agendas they keep at each step, so a larger one costs time and memory but may find more. The default is about 14,000 for 30 issues. If the search for less waiting is cut short, you get the best agenda that it found, and the report says that a larger width may find less.

At the default width, the searches seldom fail to settle whether a day can be held. A day on which they do has dozens of issues of many lengths, gaps between guests or fixed times, and hardly a minute to spare.

| Meeting | Usual time |
|-|-|
| Up to about 20 issues, searched in full | Under a second |
| A larger one | Five to ten seconds |
| A day of 80 open issues, with `--fit` | Under ten seconds, and 22 for the hardest that was tried |
| A day of 1,440 one-minute issues | Under a minute, or a few minutes if each needs dozens of experts or their fixed times clash |

## Exit codes
| Code | Meaning |
|-|-|
| 1 | No valid agenda exists. The message names the issues that don't fit, where it can. |
| 2 | The input or an option is wrong. |
| 3 | The output couldn't be written. |
| 4 | The search for less waiting was cut short before it found an agenda, and the quick search didn't rule one out. Try a larger `--width`, or `--fit`, which prints any agenda that the quick search found, though that was made with no thought of waiting. |
| 5 | The old module's selection was wrong. |

## Reading the code
The terms that the claims use are in src/agenda.stet, src/attendance.stet and src/limits.stet. The search for less waiting is in src/search.stet, and its proof is in src/course.stet and src/proofs/search.stet. The quick search begins in src/feasibility.stet. `--fit` begins in src/fit.stet, and src/fallback.stet tells what it does when a search is cut short.
