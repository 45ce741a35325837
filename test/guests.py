#!/usr/bin/env python3
"""Runs the built program on working days that guests or fixed times cut into gaps."""
import json
import os
import re
import subprocess
import time


def working_day(talks, lengths, guests=()):
    """The talks come first, and the other issues need Ana."""
    rows = [dict(talk, priority=9) for talk in talks]
    rows += [dict(minutes=minutes, experts=["Ana"]) for minutes in lengths]
    issues = [dict(row, id=number, title="T", topic="A") for number, row in enumerate(rows, 1)]
    return dict(start="09:00", end="17:00", experts=[dict(name="Ana"), *guests], issues=issues)


def run(meeting, *options):
    command = [os.environ["PROGRAM"], *options]
    began = time.monotonic()
    done = subprocess.run(command, input=json.dumps(meeting), text=True, capture_output=True, timeout=30)
    print(f"{len(meeting['issues'])} issues took {time.monotonic() - began:.1f} s")
    return done


def held_in(printed):
    return [int(number) for number in re.findall(r"^\d\S+ +#(\d+)", printed, re.M)]


def check_holds_first(meeting, count):
    printed = run(meeting, "--fit").stdout
    assert sorted(held_in(printed)) == list(range(1, count + 1)), printed
    assert "no agenda was found" not in printed


def listed(numbers):
    return " ".join(f"#{number}" for number in numbers)


# Eight talks leave room for #9 to #25 only, whether they have guests or fixed times.
slots = [("13:10", "13:30", 20), ("11:20", "11:40", 20), ("09:05", "09:20", 15), ("14:55", "15:25", 30),
         ("10:10", "10:25", 15), ("16:05", "16:35", 30), ("12:30", "12:50", 20), ("12:00", "12:15", 15)]
lengths = [20, 20, 15, 15, 20, 15, 20, 20, 15, 15, 20, 20, 15, 20, 15, 20, 15, 15, 20]
order = [3, 9, 11, 12, 5, 10, 13, 14, 2, 15, 8, 17, 7, 16, 1, 18, 19, 20, 21, 23, 4, 22, 24, 6, 25]
guests = [{"name": f"G{start}", "from": start, "until": end} for start, end, _ in slots]
for talks, causes in [
    ([dict(minutes=minutes, experts=[f"G{start}"]) for start, _, minutes in slots],
     [f"G{start} from {start} until {end}" for start, end, _ in slots]),
    ([dict(minutes=minutes, experts=[], at=start) for start, _, minutes in slots],
     [f"#{number} at {start}" for number, (start, _, _) in enumerate(slots, 1)]),
]:
    day = working_day(talks, lengths, guests)
    for issue in day["issues"]:
        issue["priority"] = 5 if issue["id"] <= 25 else 0

    printed = run(day, "--fit").stdout
    assert held_in(printed) == order and "Waiting in this order: 150 minutes" in printed, printed
    assert printed.splitlines()[-2:] == [
        f"#26       T      can't be held with {listed(range(1, 26))}: {', '.join(causes)}",
        "#27       T      no time left",
    ], printed

# Two days with 80 open issues, most of which have to be ruled out one by one.
fixed = [("09:00", 5), ("09:30", 20), ("10:45", 15), ("12:00", 60), ("14:15", 30), ("15:30", 15)]
talks = [dict(minutes=minutes, experts=[], at=at) for at, minutes in fixed]
check_holds_first(working_day(talks, [30 if number % 2 else 20 for number in range(7, 81)]), 18)

guests = [{"name": f"G{hour}", "from": f"{hour:02}:45", "until": f"{hour + 1}:00"} for hour in range(9, 16)]
talks = [dict(minutes=15, experts=[guest["name"]]) for guest in guests]
check_holds_first(working_day(talks, [10 + number % 3 * 10 for number in range(8, 81)], guests), 24)

# Only 19 issues fit before lunch, and 22 after it.
day = working_day([], [10] * 42)
day["issues"].append(dict(id=43, title="Lunch", topic="A", minutes=60, experts=[], at="12:15", priority=9))
for options in [], ["--width", "100000"], ["--width", "1"]:
    refused = run(day, *options)
    assert (refused.returncode, refused.stdout) == (1, "") and "--fit" in refused.stderr, refused

others = listed([*range(1, 42), 43])
assert run(day, "--fit").stdout.endswith(f"Why\n#42       T      can't be held with {others}: #43 at 12:15\n")
