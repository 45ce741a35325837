#!/usr/bin/env python3
"""Runs the built program on the most fixed times that a day can have, one for every minute."""
import json
import os
import random
import re
import subprocess

times = ["%02d:%02d" % divmod(minute, 60) for minute in range(1440)]
random.Random(0).shuffle(times)
issues = [dict(id=n + 1, title="T", topic="T", minutes=1, experts=[], at=at) for n, at in enumerate(times)]
meeting = dict(start="00:00", end="24:00", experts=[], issues=issues)

printed = subprocess.check_output([os.environ["PROGRAM"]], input=json.dumps(meeting), text=True)
rows = re.findall(r"^(\d\d:\d\d)\S+ +#(\d+)", printed, re.M)
assert rows == sorted((issue["at"], str(issue["id"])) for issue in issues)
