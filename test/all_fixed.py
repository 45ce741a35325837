#!/usr/bin/env python3
"""Runs the built program on the most fixed times that a day can have, one for every minute."""
import random

from helpers import clock, output_of, timetable

times = [clock(minute) for minute in range(1440)]
random.Random(0).shuffle(times)
issues = [dict(id=n + 1, title="T", topic="T", minutes=1, experts=[], at=at) for n, at in enumerate(times)]
meeting = dict(start="00:00", end="24:00", experts=[], issues=issues)

starts = [(row.start, row.number) for row in timetable(output_of(meeting))]
assert starts == sorted((issue["at"], issue["id"]) for issue in issues)
