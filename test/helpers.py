"""What the Python scripts here share. It has no #! line, so it isn't run as a test."""
import collections
import json
import os
import re
import subprocess
import time

Row = collections.namedtuple("Row", "start end number")


def clock(minute):
    return "%02d:%02d" % divmod(minute, 60)


def minute(text):
    return int(text[:2]) * 60 + int(text[3:])


def run(meeting, *options, timeout=None):
    """Runs the built program, and prints how long that took. It fails after `timeout` seconds."""
    command = [os.environ["PROGRAM"], *options]
    began = time.monotonic()
    done = subprocess.run(command, input=json.dumps(meeting), text=True, capture_output=True, timeout=timeout)
    print(f"{len(meeting['issues'])} issues took {time.monotonic() - began:.1f} s")
    return done


def output_of(meeting, *options, timeout=None):
    """What the program prints, in a run that has to succeed."""
    done = run(meeting, *options, timeout=timeout)
    assert done.returncode == 0, done.stderr
    return done.stdout


def timetable(printed):
    """The timetable's rows, apart from pauses, with their times as they're printed."""
    rows = re.findall(r"^(\d\d:\d\d)-(\d\d:\d\d) +#(\d+)", printed, re.M)
    return [Row(start, end, int(number)) for start, end, number in rows]
