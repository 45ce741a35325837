# agenda

Orders a working group's issues so that its experts spend less time waiting. An expert stays from their first item through their last, and waits through whatever comes between.

The old Go module in oldagenda/ still selects the issues. In place of its sort by topic, this command searches partial agendas, dropping any that another clearly beats. It prints a timed agenda, when each expert joins and leaves, and the waiting under both orders.

## Running it
You need Stet, Go 1.23 or later, and a C compiler. Keep tmp/main.foreign beside the program.

    stet build
    tmp/main examples/styles.json

    Time         Issue  Topic   Title                             Experts
    09:00-09:15  #14    Color   Contrast function                 Bo
    09:15-09:40  #12    Layout  Gaps in subgrids                  Bo, Chen
    09:40-09:45  #15    Layout  Adopt subgrid gaps (vote on #12)  Ana, Bo, Chen
    09:45-10:00  #19    Text    Underline offsets                 Ana, Chen
    10:00-10:20  #11    Color   Wide-gamut blending               Ana, Eli
    10:20-10:40  #16    Fonts   Color fonts                       Ana, Eli
    10:40-10:55  #13    Fonts   Fallback metrics                  Chen, Dara
    10:55-11:15  #17    Text    Ruby overhang                     Dara

    Expert  Joins  Leaves  Waits  Waits by topic
    Ana     09:40  10:40       0              75
    Bo      09:00  09:45       0              35
    Chen    09:15  10:55      40              40
    Dara    10:40  11:15       0              50
    Eli     10:00  10:40       0              30

    Waiting in this order: 40 minutes (the least possible)
    Waiting sorted by topic: 230 minutes (#11 #14 #13 #16 #12 #15 #17 #19)

A meeting of up to about 20 issues is usually searched in full within a second. A larger one gets the best agenda found in five to ten seconds, and the output says so. `--width N` sets how many partial agendas are kept at each step, and so trades time and memory for a wider search. The default is about 14,000 for 30 issues. A day of 1,440 one-minute issues takes half a minute, or several minutes if each needs dozens of experts.

| Exit code | Meaning |
|-|-|
| 1 | No valid agenda exists. The message names the issues that don't fit, where it can. |
| 2 | The input or an option is wrong. |
| 3 | The output couldn't be written. |
| 4 | No valid agenda was found, but the search was cut short. A larger `--width` might find one, or there may be none. |
| 5 | The old module's selection was wrong. |

## The input
It's JSON, from a file or standard input. [examples/styles.json](examples/styles.json) is a whole one. Times are HH:MM, from 00:00 to 24:00.

| In | Field | Meaning |
|-|-|-|
| the file | `start`, `end` | The meeting's hours |
| | `experts`, `issues` | Lists of the two things below |
| an expert | `name` | |
| | `from`, `until` | When they're available. Either may be left out. |
| an issue | `id`, `title`, `topic`, `minutes` | The id is a positive number. |
| | `experts` | The names of those who have to be there |
| | `priority` | The highest is selected first. The default is 0. |
| | `status` | `open` (the default), `deferred` or `done`. Only open issues are selected. |
| | `vote_on` | Makes it a vote, and gives the id of its discussion |

## How sure it is
**Checked on every run,** by a check that's proved to enforce exactly these rules, and that no agenda can skip. The program panics if the search breaks one.
- Every selected issue appears once, for its full time, and no other does.
- Items keep to the meeting's hours and never overlap.
- Each item's experts are available for all of it.
- A vote starts only after its discussion has ended, if both are at this meeting.

The run also checks that the search's agenda has just the waiting that the search counted for it, and that two sets of issues which it treats as one are the same. It panics if not.

**Proved,** for a meeting of any size, in every run that doesn't panic
- If the waiting is called "the least possible", no valid agenda has less, in any order and with any pauses. So nothing that the search drops, because it's beaten, too late or bound to wait too long, could have done better. This rests on the checks above.
- The command only exits with 1 if no agenda is valid.
- If a refusal names issues, they're different issues of this meeting, the minutes are their total, and that doesn't fit between the two times. None of them can start before the first time, given the meeting's hours and its experts' times. None can end after the second, given those and the time that a vote on it needs.
- If the old agenda is valid, the meeting is never refused, and the total waiting is no more than the old agenda's. The old agenda is the order by topic, from the start of the meeting and with no pause.
- The meeting has just the issues that the old module returned, and every listed expert whom they need. If that selection is refused, the command exits with 5.
- An expert's joining and leaving times are the start of their first item and the end of their last. Their waiting is the sum of the gaps between their items.

The proofs start from the file as it was read. They stop at the figures that are printed, except that the line which begins "Waiting in this order" is proved as text.

**Only tested**
- That the search passes its checks, and that it's complete on ordinary meetings and says so. Up to 7 issues, it's compared with a model that tries every order and every pause, and up to 14 with an exact table. On larger meetings, only its checks and the rules are tried.
- That a search which is cut short finds an agenda if there is one. It can miss one. It's tried on drawn meetings of 25 to 44 issues that are known to have one, with long talks and guests who have short slots.
- That a refusal names issues whenever some don't fit between two times.
- The Go module and the call to it. The selection and the order by topic are compared with a model on drawn backlogs.
- That a wrong selection is refused, as when it has a vote whose discussion is neither done nor selected. A run doesn't notice one that only leaves out an issue, or is in the wrong order.
- Reading the input, and printing the result. The report's lines are compared with a model on drawn meetings, and a refusal's words with a few examples.

The terms that the claims use are in src/agenda.stet, src/attendance.stet and src/limits.stet. To follow the proof about the search, read src/course.stet and then src/proofs/search.stet.
