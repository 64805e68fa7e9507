#!/usr/bin/env python3
"""Runs 100 stations for a whole day over weak links, with nobody reading the output at first."""
import json
import os
import subprocess
import time

directions = ["N", "NE", "E", "SE", "S", "SW", "W", "NW"]
plan = {
    "start": "2027-05-22T11:00:00Z",
    "arrival": "2027-05-22T12:00:00Z",
    "turnaround": "2027-05-23T12:00:00Z",
    "need": {"stations": 8, "minutes": 20 * 60, "satellites": 4},
    "stations": [
        {"name": f"S{i}", "direction": directions[i % 8], "battery_minutes": 1500, "reserve": i >= 24}
        for i in range(100)
    ],
}
weak = {"loss_percent": 40, "max_delay_seconds": 90}
sites = {f"S{i}": dict(weak) for i in range(100)}
for i in (0, 8, 16):  # These are all of the main stations in the north.
    sites[f"S{i}"]["fails_at"] = "2027-05-22T13:00:00Z"

with open("plan.json", "w") as file:
    json.dump(plan, file)
with open("conditions.json", "w") as file:
    json.dump({"summit": weak, "stations": sites}, file)

command = [os.environ["PROGRAM"], "plan.json", "conditions.json", "--speed", "100000000"]
survey = subprocess.Popen(command, stdout=subprocess.PIPE, text=True)
time.sleep(2)
output, _ = survey.communicate()
assert survey.returncode == 0, output[-2000:]
assert "S24 (N): reserve told to switch on now" in output
assert "You can leave." in output and "turnaround time" not in output
assert "Success: 8 directions" in output
assert "  S99 (SE): 0m00s\n" in output
