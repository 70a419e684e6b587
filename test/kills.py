#!/usr/bin/env python3
"""Kills the built program at random moments while it moves series, and reads them back."""
import datetime
import os
import random
import shutil
import subprocess
import time

PROGRAM = os.environ["PROGRAM"]
NAMES = [f"cow-{number}" for number in range(20)]
BEFORE, AFTER = 20_000, 20_300
start = datetime.datetime(2015, 1, 1)
times = [(start + datetime.timedelta(hours=hour)).isoformat() for hour in range(AFTER)]


def readings(name, first, end):
    return [f"{times[i]}Z {NAMES.index(name) * 100_000 + i}\n" for i in range(first, end)]


def write_batch(path, first, end):
    with open(path, "w") as file:
        for name in NAMES:
            file.writelines(f"{name} {reading}" for reading in readings(name, first, end))


def run(*args):
    return subprocess.run([PROGRAM, *args], capture_output=True, text=True, check=True)


def expect_histories(count):
    run("check", "db")
    assert run("list", "db").stdout.count(f" readings={count} ") == len(NAMES)
    name = rng.choice(NAMES)
    assert run("read", "db", name).stdout == "".join(readings(name, 0, count))


def restore():
    shutil.rmtree("db", ignore_errors=True)
    shutil.copytree("base", "db")


rng = random.Random(1)
write_batch("first", 0, BEFORE)
write_batch("second", BEFORE, AFTER)
run("init", "base", "--max-runs=1", "--reserve-days=1")
run("add", "base", "first")

restore()
began = time.monotonic()
assert "made 20 moves" in run("add", "db", "second").stderr
duration = time.monotonic() - began

cut_short = 0
for _ in range(40):
    restore()
    adding = subprocess.Popen([PROGRAM, "add", "db", "second"], stderr=subprocess.DEVNULL)
    time.sleep(rng.uniform(0, duration))
    adding.kill()
    if adding.wait() != 0 and f"readings={BEFORE} " in run("list", "db").stdout:
        cut_short += os.path.getsize("db/pages") > os.path.getsize("base/pages")
        expect_histories(BEFORE)
        run("add", "db", "second")
    expect_histories(AFTER)

print(f"{cut_short} of 40 kills came after the writing had begun, and before the switch")
