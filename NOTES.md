# Notes

## Open questions
SPEC.md is a brief, so these were decided without the owner.

- **May an agenda have pauses?** Yes, and it may begin late, since otherwise an expert who arrives late could make a meeting impossible. A pause counts as waiting for everyone who has joined and can't leave yet.
- **What is the old agenda?** The old module's order, run without pauses from the start of the meeting. If that isn't valid, its waiting is still shown, but the new agenda may have more. That's so even if the old order would only need a late start or a break: in a meeting too large to search in full, the new agenda can have a little more waiting than that would.
- **May a large meeting get no answer?** Yes. From about 25 issues the search may be cut short, and if it has then found nothing, the command exits with 4. That also happens to a meeting that's impossible for a reason other than overbooking, as when a long talk fits in no gap between guests, and then no `--width` finds an agenda. The alternative is to search on until it's sure, with no limit on time.
- **What if the selected issues can't all be held?** The old selection knows nothing of availability. The command keeps that selection, so it refuses and drops nothing.
- **Can an expert be away in the middle?** No. Experts stay from their first item through their last, so each is available for one stretch of time.
- **Can a meeting pass midnight?** No. Times are whole minutes of one day, on one clock.

## Rules that must always hold
1. Every issue that the old module selects is on the agenda once, for its full time, and no other issue is.
2. Nobody is needed at a time when they aren't available.
3. A vote never comes before the end of its discussion.
4. Items never overlap, or fall outside the meeting's hours.
5. We never wait longer in total than we would under the old agenda, if that one is valid.
6. If I join and leave when I'm told to, I miss none of my items, and the rest of my stay is the waiting that's reported.
7. I'm only told that no agenda is possible, or that none has less waiting, if that's true.

## Other rules
- The selection passes over an issue that doesn't fit, and goes on to the next. Equal priorities go by issue number.
- A vote is selected only if its discussion is done or selected. A vote that outranks its open discussion brings it along, if both fit.
- The old order compares topics by their bytes, so capitals come first, and then goes by issue number.
- A file is refused if it has an unknown field, a repeated name or number, an unlisted expert or discussion, or a vote on a vote, even in an issue that isn't selected.
- If the old agenda is valid and the search finds nothing with less waiting, the old one is printed.
- An expert whom no selected issue needs isn't listed.
- The search is limited by its width and not by the clock, so the same input always gives the same agenda.
