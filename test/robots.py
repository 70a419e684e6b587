#!/usr/bin/env python3
"""Merges two robots' daily exports through the built program, and reports the time and the room.

usage: PROGRAM=path robots.py [COWS [DAYS]], in an empty folder
"""
import datetime
import os
import random
import statistics
import subprocess
import sys
import time

given = [int(word) for word in sys.argv[1:]]
herd_size, days = given + [100, 1096][len(given):]
rng = random.Random(1)


def run(*args, input=""):
    done = subprocess.run([os.environ["PROGRAM"], *args], input=input, capture_output=True, text=True)
    assert done.returncode == 0, (args, done.stderr)
    return done


run("init", "db")
histories = {f"cow-{number}": [] for number in range(herd_size)}
durations = ([], [])
for day in range(days):
    date = datetime.date(2015, 1, 1) + datetime.timedelta(day)
    exports = ([], [])
    for name, history in histories.items():
        for hour in [5, 13, 21]:
            history.append(f"{date}T{hour:02}:{rng.randrange(60):02}:00Z {rng.randrange(30)}.5\n")
            rng.choice(exports).append(f"{name} {history[-1]}")

    for export, taken in zip(exports, durations):
        began = time.monotonic()
        summary = run("merge", "db", input="".join(export)).stderr
        taken.append(time.monotonic() - began)
        assert summary.startswith(f"added {len(export)}, replaced 0, withdrew 0, skipped 0"), summary

for name, history in histories.items():
    assert run("read", "db", name).stdout == "".join(history), name

for robot, taken in zip(["first", "second"], durations):
    print(f"the {robot} export took {statistics.median(taken[-30:]):.3f} s in the last month")
size = os.path.getsize("db/pages")
overhead = size / (16 * 3 * days * herd_size)
print(f"the file is {size / 1e6:.1f} MB, or {overhead:.2f} times the size of its readings")
assert overhead < 3
