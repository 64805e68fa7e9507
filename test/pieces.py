#!/usr/bin/env python3
"""Runs 100 stations for a whole day, with the summit's sky blocked for 4 seconds in every 10."""
import datetime
import json
import os
import subprocess


def at(second):
    time = datetime.datetime(2027, 5, 22, 12) + datetime.timedelta(seconds=second)
    return time.isoformat() + "Z"


directions = ["N", "NE", "E", "SE", "S", "SW", "W", "NW"]
stations = [
    {"name": f"S{i}", "direction": directions[i % 8], "battery_minutes": 1500, "reserve": i >= 24}
    for i in range(100)
]
blocked = [{"from": at(second + 6), "to": at(second + 10)} for second in range(0, 86400, 10)]
with open("conditions.json", "w") as file:
    json.dump({"summit": {"sky_blocked": blocked}}, file)


def survey(extra={}, **sessions):
    """Returns the exit code, the output and the processor time."""
    need = {"stations": 8, "minutes": 860, "satellites": 4, **sessions}
    plan = {"start": at(-3600), "arrival": at(0), "turnaround": at(86400), "need": need}
    with open("plan.json", "w") as file:
        json.dump({**plan, **extra, "stations": stations}, file)

    command = [os.environ["PROGRAM"], "plan.json", "conditions.json", "--speed", "100000000"]
    before = os.times().children_user
    result = subprocess.run(command, stdout=subprocess.PIPE, text=True)
    return result.returncode, result.stdout, os.times().children_user - before


code, output, usual_time = survey()
assert code == 0 and "  Summit + S0 (N): 860m" in output, output[-2000:]

code, output, scraps_time = survey(session_minutes=10, gap_seconds=3)
assert code == 1 and "  Summit + S0 (N): 864m00s in 8640 pieces\n" in output, output[-2000:]

code, output, session_time = survey(session_minutes=10, gap_seconds=4)
assert code == 0 and output.count("    Session 1: 860m") == 24, output[-2000:]
assert "Session 2" not in output and "Scraps" not in output

# They take about the same time. Going through the pieces in every second would take far longer.
assert max(scraps_time, session_time) < 3 * usual_time, (usual_time, scraps_time, session_time)

# Each summary from the summit has an hour of pieces, and the last comes after the turnaround.
code, output, hourly_time = survey({"summit_poll_minutes": 60}, session_minutes=10, gap_seconds=4)
assert code == 0 and output.count("    Session 1: 864m00s\n") == 24, output[-2000:]
assert "11:55:00  S0 828m00s" in output and "You can leave." not in output, output[-2000:]
assert hourly_time < 3 * usual_time, (usual_time, hourly_time)
