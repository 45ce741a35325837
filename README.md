# agenda

Orders a working group's issues so that its experts spend less time waiting. An expert stays from their first item through their last, and waits through whatever comes between.

The old Go module in oldagenda/ still selects the issues. In place of its sort by topic, this command searches partial agendas, dropping any that another clearly beats. It prints a timed agenda, when each expert joins and leaves, and the waiting under both orders.

## Running it
You need Stet, Go 1.23 or later, and a C compiler. Keep tmp/main.foreign beside the program.

    stet build
    tmp/main examples/styles.json

    Time         Issue  Topic   Title                             Experts
    09:00-09:15  #14    Color   Contrast function                 Bo
    09:15-09:40  #12    Layout  Gaps in subgrids                  Bo, Chen
    09:40-09:45  #15    Layout  Adopt subgrid gaps (vote on #12)  Ana, Bo, Chen
    09:45-10:00  #19    Text    Underline offsets                 Ana, Chen
    10:00-10:20  #11    Color   Wide-gamut blending               Ana, Eli
    10:20-10:40  #16    Fonts   Color fonts                       Ana, Eli
    10:40-10:55  #13    Fonts   Fallback metrics                  Chen, Dara
    10:55-11:15  #17    Text    Ruby overhang                     Dara

    Expert  Joins  Leaves  Waits  Waits by topic
    Ana     09:40  10:40       0              75
    Bo      09:00  09:45       0              35
    Chen    09:15  10:55      40              40
    Dara    10:40  11:15       0              50
    Eli     10:00  10:40       0              30

    Waiting in this order: 40 minutes (the least possible)
    Waiting sorted by topic: 230 minutes (#11 #14 #13 #16 #12 #15 #17 #19)

A meeting of up to about 20 issues is usually searched in full within a second. A larger one gets the best agenda found in five to ten seconds, and the output says so. `--width N` sets how many partial agendas are kept at each step, and so trades time and memory for a wider search. The default is about 14,000 for 30 issues. A day of 1,440 one-minute issues takes half a minute, or several minutes if each needs dozens of experts.

If the selected issues can't all be held, the meeting is refused, and the message suggests `--fit`. That's usually settled at once, by a quick search that ignores waiting.

| Exit code | Meaning |
|-|-|
| 1 | No valid agenda exists. The message names the issues that don't fit, where it can. |
| 2 | The input or an option is wrong. |
| 3 | The output couldn't be written. |
| 4 | No valid agenda was found, but the search was cut short. A larger `--width` might find one, or there may be none. |
| 5 | The old module's selection was wrong. |

At the default width, exit 4 is for days that are hard to settle. Such a day has dozens of issues and hardly a minute to spare. Guests or fixed times cut it into gaps, and the issues have so many different lengths that counting doesn't show whether they fit, as with lengths of 4, 6, 8 and so on up to 20 minutes, and one of 5. A tight day that can be held also gets exit 4 if the search for less waiting misses all of its agendas. `--fit` then prints any that the quick search finds.

## Starting an issue at its announced time
An issue with an `at` field starts at exactly that time, and the others go around it with as little waiting as can be found. Any number of issues may have one. Lunch is just an issue that needs no experts:

    {"id": 3, "title": "Lunch", "topic": "General", "minutes": 60, "experts": [], "at": "12:00", "priority": 9}

    tmp/main examples/at/lunch.json

    Time         Issue  Topic    Title                Experts
    11:00-11:40  #2     Fonts    Color fonts          Bo
    11:40-12:00  #5     Text     Ruby overhang        Ana, Bo
    12:00-13:00  #3     General  Lunch
    13:00-13:20  #1     Color    Wide-gamut blending  Ana, Eli
    13:20-14:00  #4     Layout   Masonry              Ana, Chen
    …

Ana is needed both before and after lunch, so she waits through it.

A fixed time doesn't help an issue to be selected, which is why this lunch has a high priority. If the selected issues can't all be held at their times, the meeting is refused.

On an issue that's done, deferred or not selected, a fixed time has no effect on the report. But a run without `--fit` that exits with 0 warns on standard error of each open one that wasn't selected, in order of number:

    agenda: #4 is fixed at 12:00 but wasn't selected

The order by topic ignores fixed times. If it misses one, the report says that it isn't valid, and it may have less waiting than any agenda that is.

## Putting off what can't be held
With `--fit`, the command never exits with 1 or 4. Open issues have their turns as in the old selection, by priority and then by number, but each is only taken if some valid agenda holds it and everything taken so far. The report is the one for the same file with the other issues deferred, so a meeting that gets an agenda without `--fit` gets the same one. A list of any open issues that were left out follows it.

    tmp/main --fit examples/fit/clashes.json
    …
    Left out  Title              Why
    #1        Vertical text      can't be held with #4: Dara from 10:00
    #2        Underline offsets  can't be held with #4 #5: Dara from 10:00
    #3        Color fonts        can't be held: Eli until 09:45, Dara from 10:00

Each gets the first of these reasons that applies. After a colon come any fixed times of that issue and the named ones, in order of number. Then come the experts whom they need, and who aren't there for the whole meeting, as in `can't be held with #7: #7 at 09:00, Eli until 09:30`.

| Why | Meaning |
|-|-|
| `needs #12 first` | It's a vote whose discussion is neither done nor on the agenda. |
| `no time left` | At its turn too few minutes remained for it, with any discussion that it brings. |
| `can't be held: …` | It couldn't be held even alone. |
| `can't be held with #4 #5: …` | It clashes with those issues. They're what remains of those taken before it, and of any discussion that it brings, once each that's surely not needed for the clash has been dropped, earliest first. |
| `no agenda was found: try a larger --width` | A search was cut short before it could tell. |

Whether some issues can be held is settled by the quick search, which `--width` limits too. At the default width it's seldom cut short, and then on days that are hard to settle, as for exit 4. Of 2,380 drawn days with up to 12 guests or fixed times, one had issues for which no agenda was found.

At any width, an issue is still taken if the agenda has room for it, in a pause or in the slots of issues that were taken after its turn, without moving any that was taken before it. The later issues then have their turns again.

A full day of 80 open issues and up to 25 experts usually takes under ten seconds, with or without guests and fixed times. Most of that is the search for less waiting. The hardest that was tried took 22. A day of 1,440 one-minute issues takes under a minute, or nearly two if all have fixed times and two of those clash.

## The input
It's JSON, from a file or standard input. [examples/styles.json](examples/styles.json) is a whole one. Times are HH:MM, from 00:00 to 24:00.

| In | Field | Meaning |
|-|-|-|
| the file | `start`, `end` | The meeting's hours |
| | `experts`, `issues` | Lists of the two things below |
| an expert | `name` | |
| | `from`, `until` | When they're available. Either may be left out. |
| an issue | `id`, `title`, `topic`, `minutes` | The id is a positive number. |
| | `experts` | The names of those who have to be there, once each |
| | `priority` | The highest is selected first. The default is 0. |
| | `status` | `open` (the default), `deferred` or `done`. Only open issues are selected. |
| | `vote_on` | Makes it a vote, and gives the id of its discussion |
| | `at` | The time at which it has to start, if that's been announced |

## How sure it is
**Checked on every run,** by a check that's proved to enforce exactly these rules, and that no agenda can skip. The program panics if the search breaks one.
- Every selected issue appears once, for its full time, and no other does.
- Items keep to the meeting's hours and never overlap.
- Each item's experts are available for all of it.
- A vote starts only after its discussion has ended, if both are at this meeting.
- An issue with a fixed time starts at exactly that time.

The search also checks its own bookkeeping, such as the waiting that it counted, and panics if that's wrong. Each agenda that the quick search finds, or that's made by adding an issue in a pause, is checked against the rules above.

**Proved,** for a meeting of any size, in every run that passes those checks
- If the waiting is called "the least possible", no valid agenda has less, in any order and with any pauses.
- The command only exits with 1 if no agenda is valid.
- If a refusal names issues, they really have to be held between the two times that it gives. Its minutes are their total, and that doesn't fit.
- If the order by topic is valid, when it's run from the meeting's start with no pause, the meeting is never refused and the total waiting is no more than in that order. With a fixed time, that order is seldom valid.
- A file that's accepted has no two experts with one name, no two issues with one number, and no issue that names an expert twice.
- The meeting has just the issues that the old module selected, and every expert whom they need. If the command finds fault with that selection, it exits with 5.
- An expert's joining and leaving times are the start of their first item and the end of their last. Their waiting is the sum of the gaps between their items.

With `--fit`, the checks and proofs above apply to a copy of the file in which the left-out issues are deferred. That the copy keeps the file's hours and the experts' times is only tested. These are proved too:
- If an issue is listed as one that can't be held, alone or with certain others, no valid agenda holds them, whatever else it has. The other reasons, such as `no time left`, are only tested.
- Every open issue is on the agenda or in the list, and not both. The list has only open issues, once each.
- Each issue on the agenda is as the file gives it, so none is made to fit by losing its fixed time.
- An issue that was taken is never given up at a later turn. (That leaves out turns that are given again, to make room for an earlier issue.) If the old module then drops one, the command exits with 5.
- An issue is only said to clash with issues that were already taken, or with its own discussion.
- The command never exits with 1 or 4.

The proofs are about what the command works out, once the file has been read. Apart from those repeats, reading the file is only tested. So is printing each figure, name and time in its right place, except in the line that begins "Waiting in this order". Nothing is proved about how long a run takes.

**Only tested**
- That the search passes its checks, and that it's complete on ordinary meetings and says so. Up to 7 issues, it's compared with a model that tries every order and every pause, and up to 14 with an exact table. On larger meetings, only its checks and the rules are tried.
- That a search which is cut short finds an agenda if there is one. It can miss one. It's tried on drawn meetings of 25 to 44 issues that are known to have one, with long talks and guests who have short slots.
- The rest of `--fit`'s choice: the order of the turns, that an issue which can be held is taken, which reason is given, and that a clash names no more issues than it should. Up to 10 issues, they're compared with a model that uses the exact table.
- That no issue is left out if it could have a later one's slot. At narrow widths on drawn days, a model tries every start for each left-out issue.
- That `--fit` prints the same report as the file with the left-out issues deferred, and keeps an agenda that the meeting gets without it. That's tried on drawn backlogs at narrow widths, and the first on full days too.
- That the quick search passes its check and is seldom cut short. It's compared with the exact table up to 9 issues, and tried on meetings of 25 to 64 issues that are known to have an agenda, on drawn working days with guests and fixed times, and on days whose gaps are plainly too small.
- That both searches do as well with fixed times. Up to 10 issues, the least waiting and `--fit`'s choice are compared with the exact table, and a few full days are tried. That a fixed time has no effect on the agenda if its issue is done, deferred or not selected is tried on drawn backlogs, and so are the warnings.
- That a refusal names issues whenever some don't fit between two times.
- The Go module and the call to it. The selection and the order by topic are compared with a model on drawn backlogs.
- That a wrong selection is refused, as when it has a vote whose discussion is neither done nor selected. A run doesn't notice one that only leaves out an issue, or is in the wrong order.
- Reading the input, and printing the result. The report's lines are compared with a model on drawn meetings, and a refusal's words and the list of left-out issues with a few examples.

The terms that the claims use are in src/agenda.stet, src/attendance.stet and src/limits.stet. To follow the proof about the search, read src/course.stet and then src/proofs/search.stet. For `--fit`, read src/choice.stet. The quick search is in src/feasibility.stet, and its parts are in src/windows.stet, src/packing.stet and src/ceiling.stet.
