#!/usr/bin/env python3
"""Runs the built program on working days that guests or fixed times cut into gaps."""
import json
import os
import re
import subprocess
import time


def working_day(talks, lengths, guests=()):
    """The talks come first, and the other issues need Ana."""
    rows = [dict(talk, priority=9) for talk in talks]
    rows += [dict(minutes=minutes, experts=["Ana"]) for minutes in lengths]
    issues = [dict(row, id=number, title="T", topic="A") for number, row in enumerate(rows, 1)]
    return dict(start="09:00", end="17:00", experts=[dict(name="Ana"), *guests], issues=issues)


def run(meeting, *options):
    command = [os.environ["PROGRAM"], *options]
    began = time.monotonic()
    done = subprocess.run(command, input=json.dumps(meeting), text=True, capture_output=True, timeout=30)
    print(f"{len(meeting['issues'])} issues took {time.monotonic() - began:.1f} s")
    return done


def check_holds_first(meeting, count):
    printed = run(meeting, "--fit").stdout
    held = sorted(int(number) for number in re.findall(r"^\d\S+ +#(\d+)", printed, re.M))
    assert held == list(range(1, count + 1)), held
    assert "no agenda was found" not in printed


fixed = [("09:00", 5), ("09:30", 20), ("10:45", 15), ("12:00", 60), ("14:15", 30), ("15:30", 15)]
talks = [dict(minutes=minutes, experts=[], at=at) for at, minutes in fixed]
check_holds_first(working_day(talks, [30 if number % 2 else 20 for number in range(7, 81)]), 18)

guests = [{"name": f"G{hour}", "from": f"{hour:02}:45", "until": f"{hour + 1}:00"} for hour in range(9, 16)]
talks = [dict(minutes=15, experts=[guest["name"]]) for guest in guests]
check_holds_first(working_day(talks, [10 + number % 3 * 10 for number in range(8, 81)], guests), 24)

# Only 19 issues fit before lunch, and 22 after it.
day = working_day([], [10] * 42)
day["issues"].append(dict(id=43, title="Lunch", topic="A", minutes=60, experts=[], at="12:15", priority=9))
for options in [], ["--width", "100000"], ["--width", "1"]:
    refused = run(day, *options)
    assert (refused.returncode, refused.stdout) == (1, "") and "--fit" in refused.stderr, refused

others = " ".join(f"#{number}" for number in [*range(1, 42), 43])
assert run(day, "--fit").stdout.endswith(f"Why\n#42       T      can't be held with {others}: #43 at 12:15\n")
