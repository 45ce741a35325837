#!/usr/bin/env python3
"""Runs --fit on full days, and checks what it prints against runs without --fit."""
import random
import re

from helpers import clock, output_of, run, timetable


def full_day(seed, lengths):
    """Eight hours, 80 open issues and 25 experts, half of whom are late or early."""
    rng = random.Random(seed)
    experts = [{"name": f"E{n}"} for n in range(25)]
    for expert in experts[::2]:
        expert[rng.choice(["from", "until"])] = clock(rng.randrange(555, 1005))

    issues = []
    for number in range(1, 81):
        needed = [expert["name"] for expert in rng.sample(experts, rng.randint(1, 4))]
        issue = dict(id=number, title="T", topic=f"T{rng.randrange(6)}", experts=needed)
        issue.update(minutes=rng.choice(lengths), priority=rng.randrange(5))
        if issues and rng.random() < 0.15:
            issue["vote_on"] = rng.choice([it["id"] for it in issues if "vote_on" not in it])
        issues.append(issue)
    return dict(start="09:00", end="17:00", experts=experts, issues=issues)


def keeping(meeting, numbers, others):
    """The same file, in which every other issue has the status `others`."""
    issues = [it if it["id"] in numbers else {**it, "status": others} for it in meeting["issues"]]
    return {**meeting, "issues": issues}


def check(meeting):
    report, table = output_of(meeting, "--fit", timeout=30).split("\nLeft out ")
    held = {row.number for row in timetable(report)}
    rows = [(int(number), why) for number, why in re.findall(r"^#(\d+) .*  (\S.*)$", table, re.M)]
    turns = sorted(meeting["issues"], key=lambda it: (-it.get("priority", 0), it["id"]))
    assert [number for number, _ in rows] == [it["id"] for it in turns if it["id"] not in held]
    assert report == output_of(keeping(meeting, held, "deferred"))

    fixed = {it["id"]: it["at"] for it in meeting["issues"] if "at" in it}
    for row in timetable(report):
        assert fixed.get(row.number, row.start) == row.start, row

    for number, why in rows:
        if why.startswith("can't be held"):
            named = {int(other) for other in re.findall(r"#(\d+)", why.split(":")[0])}
            assert named <= held and run(keeping(meeting, named | {number}, "done")).returncode == 1
            times = [f"#{it} at {fixed[it]}" for it in sorted(named | {number}) if it in fixed]
            assert re.findall(r"#\d+ at [\d:]+", why) == times, why
    return [why for _, why in rows]


for seed, lengths in enumerate([[5, 10, 15, 20, 30], [5, 5, 10], range(2, 11)]):
    reasons = check(full_day(seed, lengths))
    assert any(why.startswith("can't be held with") for why in reasons)
    assert not any(why.startswith("no agenda was found") for why in reasons)

# A day with lunch, in which every fifth issue has been announced for some half hour.
day = full_day(3, [5, 10, 15, 20, 30])
for issue in day["issues"][::5]:
    issue["at"] = clock(540 + issue["id"] * 210 % 450)
lunch = dict(id=81, title="Lunch", topic="T", minutes=60, experts=[], at="12:00", priority=9)
day["issues"].append(lunch)
assert any("#81 at 12:00" in why for why in check(day))

# A long backlog, in which a guest's half hour is asked for again and again.
issues = [dict(id=n + 1, title="T", topic="T", minutes=10, experts=["E"]) for n in range(10_000)]
experts = [{"name": "E", "from": "16:30"}]
printed = output_of(dict(start="09:00", end="17:00", experts=experts, issues=issues), "--fit")
assert printed.count("can't be held with #1 #2 #3: E from 16:30\n") == 9_997
