# Notes

## Rules that must always hold
1. No issue goes missing. Every selected issue is on the agenda once, for its full time, and no other issue is. The old module selects them, and with `--fit` they're the issues that were taken. With `--fit`, every other open issue is listed once as left out. Without it, an agenda comes with a warning for every other open issue that has a fixed time.
2. An issue is only held inside the meeting's hours, while all of its experts are available, and at its fixed time if it has one. Items never overlap.
3. A vote never comes before the end of its discussion.
4. We never wait longer in total than we would under the old agenda, if that one is valid.
5. If I join and leave when I'm told to, I miss none of my items, and the rest of my stay is the waiting that's reported.
6. I'm only told that no agenda is possible, that none has less waiting, or that none holds an issue (alone or with certain others), if that's true.
7. With `--fit`, an issue is never left out for the sake of one that was taken after its turn. At no width is one left out if the printed agenda has room for it, without moving any that was taken before it.
8. With `--fit` the command never exits with 1 or 4, and a meeting that gets an agenda without it gets the same one.

## Other rules
- An agenda may have pauses, and may begin late. A pause counts as waiting for everyone who has joined and can't leave yet.
- The old agenda is the old module's order, run without pauses from the start of the meeting. If that isn't valid, its waiting is still shown, but the new agenda may have more, even if the old order would only need a late start or a break. It isn't valid unless each issue with a fixed time happens to start then.
- Each expert is available for one stretch of time, and a meeting can't pass midnight.
- The selection passes over an issue that doesn't fit, and goes on to the next. Equal priorities go by issue number.
- A vote is selected only if its discussion is done or selected. A vote that outranks its open discussion brings it along, if both fit.
- The old order compares topics by their bytes, so capitals come first, and then goes by issue number.
- A file is refused if it has an unknown field, a repeated name or number, an unlisted expert or discussion, or a vote on a vote, even in an issue that isn't selected. That includes an expert who's named twice on one issue.
- `"at": null` isn't a time, so it's refused, as a null `from` or `until` is. A time outside the meeting's hours is read, and then its issue can't be held.
- The warnings about fixed times come after the report. A run that can't write its report gives none.
- A fixed time plays no part in the selection or the turns. So with `--fit`, an issue that has one is left out if those taken before it leave it no room.
- If the old agenda is valid and the search finds nothing with less waiting, the old one is printed.
- An expert whom no selected issue needs isn't listed.
- The searches are limited by their width and not by the clock, so the same input always gives the same output.
- Without `--fit`, a meeting whose selected issues can't all be held is refused, and nothing is dropped. It gets exit code 4 if neither search shows that it's impossible and the one for less waiting finds no agenda, even if the quick one found one. Both refusals suggest `--fit`.
- With `--fit`, an issue and any discussion that it brings are taken only if some valid agenda holds them and everything taken so far. Waiting plays no part. The discussion counts as taken just before its vote.
- In a reason for leaving an issue out, a vote is tried without its discussion unless that's named. So "alone" means just the vote.
- If `--fit` takes issues for which the search for less waiting then finds no agenda, it prints the one that showed that they can be held. That one was made with no thought of waiting.
