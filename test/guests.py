#!/usr/bin/env python3
"""Runs the built program on working days that guests or fixed times cut into gaps."""
from helpers import output_of, run, timetable

SECONDS_ALLOWED = 30


def working_day(talks, lengths, guests=()):
    """The talks come first, and the other issues need Ana."""
    rows = [dict(talk, priority=9) for talk in talks]
    rows += [dict(minutes=minutes, experts=["Ana"]) for minutes in lengths]
    issues = [dict(row, id=number, title="T", topic="A") for number, row in enumerate(rows, 1)]
    return dict(start="09:00", end="17:00", experts=[dict(name="Ana"), *guests], issues=issues)


def fitted(meeting):
    return output_of(meeting, "--fit", timeout=SECONDS_ALLOWED)


def held_in(printed):
    return [row.number for row in timetable(printed)]


def listed(numbers):
    return " ".join(f"#{number}" for number in numbers)


EIGHT_SLOTS = [("13:10", "13:30", 20), ("11:20", "11:40", 20), ("09:05", "09:20", 15), ("14:55", "15:25", 30),
               ("10:10", "10:25", 15), ("16:05", "16:35", 30), ("12:30", "12:50", 20), ("12:00", "12:15", 15)]


def check_eight_talks(talks, causes):
    """The talks leave room for #9 to #25 only, and `causes` are the times that #26's reason gives."""
    lengths = [20, 20, 15, 15, 20, 15, 20, 20, 15, 15, 20, 20, 15, 20, 15, 20, 15, 15, 20]
    guests = [{"name": f"G{start}", "from": start, "until": end} for start, end, _ in EIGHT_SLOTS]
    day = working_day(talks, lengths, guests)
    for issue in day["issues"]:
        issue["priority"] = 5 if issue["id"] <= 25 else 0

    printed = fitted(day)
    order = [3, 9, 11, 12, 5, 10, 13, 14, 2, 15, 8, 17, 7, 16, 1, 18, 19, 20, 21, 23, 4, 22, 24, 6, 25]
    assert held_in(printed) == order and "Waiting in this order: 150 minutes" in printed, printed
    assert printed.splitlines()[-2:] == [
        f"#26       T      can't be held with {listed(range(1, 26))}: {', '.join(causes)}",
        "#27       T      no time left",
    ], printed


def eight_guests_leave_room_for_25_issues():
    talks = [dict(minutes=minutes, experts=[f"G{start}"]) for start, _, minutes in EIGHT_SLOTS]
    check_eight_talks(talks, [f"G{start} from {start} until {end}" for start, end, _ in EIGHT_SLOTS])


def eight_fixed_times_leave_room_for_25_issues():
    talks = [dict(minutes=minutes, experts=[], at=start) for start, _, minutes in EIGHT_SLOTS]
    check_eight_talks(talks, [f"#{number} at {start}" for number, (start, _, _) in enumerate(EIGHT_SLOTS, 1)])


def check_holds_first(meeting, count):
    """The other issues have to be ruled out one by one, with no search cut short."""
    printed = fitted(meeting)
    assert sorted(held_in(printed)) == list(range(1, count + 1)), printed
    assert "no agenda was found" not in printed


def six_fixed_times_leave_room_for_18_issues_of_80():
    fixed = [("09:00", 5), ("09:30", 20), ("10:45", 15), ("12:00", 60), ("14:15", 30), ("15:30", 15)]
    talks = [dict(minutes=minutes, experts=[], at=at) for at, minutes in fixed]
    check_holds_first(working_day(talks, [30 if number % 2 else 20 for number in range(7, 81)]), 18)


def hourly_guests_leave_room_for_24_issues_of_80():
    guests = [{"name": f"G{hour}", "from": f"{hour:02}:45", "until": f"{hour + 1}:00"} for hour in range(9, 16)]
    talks = [dict(minutes=15, experts=[guest["name"]]) for guest in guests]
    check_holds_first(working_day(talks, [10 + number % 3 * 10 for number in range(8, 81)], guests), 24)


def day_with_lunch():
    """It has 42 short issues, but only 19 fit before lunch and 22 after it."""
    day = working_day([], [10] * 42)
    day["issues"].append(dict(id=43, title="Lunch", topic="A", minutes=60, experts=[], at="12:15", priority=9))
    return day


def the_day_with_lunch_is_refused_at_any_width():
    for options in [], ["--width", "100000"], ["--width", "1"]:
        refused = run(day_with_lunch(), *options, timeout=SECONDS_ALLOWED)
        assert (refused.returncode, refused.stdout) == (1, "") and "--fit" in refused.stderr, refused


def fit_blames_lunch_for_the_last_issue():
    others = listed([*range(1, 42), 43])
    assert fitted(day_with_lunch()).endswith(f"Why\n#42       T      can't be held with {others}: #43 at 12:15\n")


eight_guests_leave_room_for_25_issues()
eight_fixed_times_leave_room_for_25_issues()
six_fixed_times_leave_room_for_18_issues_of_80()
hourly_guests_leave_room_for_24_issues_of_80()
the_day_with_lunch_is_refused_at_any_width()
fit_blames_lunch_for_the_last_issue()
