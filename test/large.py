#!/usr/bin/env python3
"""Runs the built program on large meetings, and checks the rules against the text that it prints."""
import random
import re

from helpers import clock, minute, output_of, timetable


def make_meeting(lengths, expert_count, spare, limited_share, unselected, fixed_every):
    """Builds the meeting around a hidden valid agenda, so that there's always one to find."""
    rng = random.Random(len(lengths))
    names = [f"E{n}" for n in range(expert_count)]
    ids = rng.sample(range(1, len(lengths) + 1), len(lengths))
    issues, stays, now = [], {}, 0
    for number, length in zip(ids, lengths):
        needed = rng.sample(names, rng.randint(1, 3))
        issue = dict(id=number, title="T", topic=f"T{rng.randrange(6)}", minutes=length, experts=needed)
        if issues and rng.random() < 0.15:
            issue["vote_on"] = rng.choice([it["id"] for it in issues if "vote_on" not in it])
        if fixed_every and number % fixed_every == 0:
            issue["at"] = clock(now)
        for name in needed:
            stays[name] = (stays.get(name, (now,))[0], now + length)
        issues.append(issue)
        now += length

    experts = [{"name": name, "from": "00:00", "until": "24:00"} for name in names]
    for expert in experts:
        if expert["name"] in stays and rng.random() < limited_share:
            joins, leaves = stays[expert["name"]]
            expert["from"] = clock(max(joins - rng.randrange(30), 0))
            expert["until"] = clock(min(leaves + rng.randrange(30), 1440))

    # These come last, and are too long for the time that's left.
    for number in range(len(lengths) + 1, len(lengths) + 1 + unselected):
        issues.append(dict(id=number, title="T", topic="T", minutes=spare + 1, experts=[]))
    return dict(start="00:00", end=clock(now + spare), experts=experts, issues=issues)


def stays_in(order, starts):
    """Returns each expert's joining time, leaving time and waiting."""
    stays = {}
    for issue, start in zip(order, starts):
        for name in issue["experts"]:
            joins, leaves, waiting = stays.get(name, (start, start, 0))
            stays[name] = (joins, start + issue["minutes"], waiting + start - leaves)
    return stays


def check(meeting, selected_count, printed):
    selected = {issue["id"]: issue for issue in meeting["issues"][:selected_count]}
    rows = timetable(printed)
    order = [selected[row.number] for row in rows]
    assert sorted(issue["id"] for issue in order) == sorted(selected)

    now, held = 0, set()
    for (start, end, _), issue in zip(rows, order):
        assert minute(start) >= now and minute(end) - minute(start) == issue["minutes"], issue
        assert "vote_on" not in issue or issue["vote_on"] in held, issue
        assert issue.get("at", start) == start, issue
        now = minute(end)
        held.add(issue["id"])
    assert now <= minute(meeting["end"])

    stays = stays_in(order, [minute(row.start) for row in rows])
    for expert in meeting["experts"]:
        if expert["name"] in stays:
            joins, leaves, _ = stays[expert["name"]]
            assert minute(expert["from"]) <= joins and leaves <= minute(expert["until"]), expert

    old_order = sorted(order, key=lambda issue: (issue["topic"], issue["id"]))
    old_starts = [sum(it["minutes"] for it in old_order[:at]) for at in range(len(old_order))]
    old_stays = stays_in(old_order, old_starts)
    assert sorted(re.findall(r"^(E\d+) +(\S+) +(\S+) +(\d+) +(\d+)$", printed, re.M)) == sorted(
        (name, clock(joins), clock(leaves), str(waiting), str(old_stays[name][2]))
        for name, (joins, leaves, waiting) in stays.items()
    )

    total, old_total = (sum(stay[2] for stay in it.values()) for it in (stays, old_stays))
    assert f"Waiting in this order: {total:,} minutes" in printed
    assert f"Waiting sorted by topic: {old_total:,} minutes" in printed

    # Fixed times can force more waiting than in an order that ignores them.
    assert total < old_total or any("at" in issue for issue in order)


def check_drawn(lengths, expert_count, spare, limited_share, unselected=0, fixed_every=None):
    meeting = make_meeting(lengths, expert_count, spare, limited_share, unselected, fixed_every)
    printed = output_of(meeting)
    check(meeting, len(lengths), printed)
    return printed


# A usual meeting is searched in full, however long the backlog is.
assert "(the least possible)" in check_drawn([5, 10, 15, 25] * 5, 10, 30, 0.3, unselected=100_000)

# A long day, with experts who come and go.
check_drawn([5, 10, 15, 25] * 10, 20, 120, 0.5)

# The most issues that a day can hold.
check_drawn([1] * 1440, 50, 0, 0)

# A day with no minute to spare around five fixed times.
check_drawn([5, 10, 15, 25] * 10, 20, 0, 0, fixed_every=8)
