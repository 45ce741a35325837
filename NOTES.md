# Notes

## Rules that must always hold
1. No issue goes missing. Every selected issue is on the agenda once, for its full time, and no other issue is. The old module selects them, and with `--fit` they're the issues that were taken. With `--fit`, every other open issue is listed once as left out. Without it, an agenda comes with a warning for every other open issue that has a fixed time.
2. An issue is only held inside the meeting's hours, while all of its experts are available, and at its fixed time if it has one. Items never overlap.
3. A vote never comes before the end of its discussion.
4. We never wait longer in total than we would under the old agenda, if that one is valid.
5. If I join and leave when I'm told to, I miss none of my items, and the rest of my stay is the waiting that's reported.
6. I'm only told that no agenda is possible, that none has less waiting, or that none holds an issue (alone or with certain others), if that's true.
7. With `--fit`, an issue is never left out for the sake of one that was taken after its turn. At no width is one left out if the printed agenda has room for it, without moving any that was taken before it.
8. With `--fit` the command never exits with 1 or 4, and a meeting that gets an agenda without it gets the same one.

## Other rules
- Each expert is available for one stretch of time, and a meeting can't pass midnight.
- A file is refused if it has an unknown field, an unlisted expert or discussion, or a vote on a vote. That holds even in an issue that isn't selected, as does the rule against repeats.
- `"at": null` isn't a time, so it's refused, as a null `from` or `until` is. A time outside the meeting's hours is read, and then its issue can't be held.
- A vote is selected only if its discussion is done or selected. A vote that outranks its open discussion brings it along, if both fit. With `--fit` the two are taken or left together, and the discussion counts as taken just before its vote.
- The old order compares topics by their bytes, so capitals come first, and then goes by issue number.
- If the old agenda is valid and the search finds nothing with less waiting, the old one is printed.
- An expert whom no selected issue needs isn't listed.
- A fixed time has no effect on the report if its issue is done, deferred or not selected.
- The warnings about fixed times come after the report, in order of number. A run that can't write its report gives none.
- The messages for exit codes 1 and 4 both suggest `--fit`.
- The searches are limited by their width and not by the clock, so the same input always gives the same output.
- With `--fit`, the report is the one for the same file with the left-out issues deferred, if that gets an agenda.
- With `--fit`, neither waiting nor a fixed time gives an issue any advantage. So one with a fixed time is left out if those taken before it leave it no room.
- A clash names what remains of the issues taken before it, and of any discussion that it brings, once each that's surely not needed for the clash has been dropped, earliest first. A vote is tried without its discussion unless that's named, so "alone" means just the vote.
- After its colon, a reason gives the fixed times of the issue and the named ones, in order of number. Then come the experts whom they need, and who aren't there for the whole meeting.
