#!/usr/bin/env python3
"""Kills the built program at random moments while it moves series, and reads them back."""
import datetime
import os
import random
import shutil
import subprocess
import time

PROGRAM = os.environ["PROGRAM"]
NAMES = [f"cow-{number}" for number in range(20)]
BEFORE, AFTER = 20_000, 20_300
start = datetime.datetime(2015, 1, 1)
times = {hour: (start + datetime.timedelta(hours=hour)).isoformat() for hour in range(-300, AFTER)}


def readings(name, first, end):
    return [f"{times[i]}Z {NAMES.index(name) * 100_000 + i}\n" for i in range(first, end)]


def write_batch(path, first, end):
    with open(path, "w") as file:
        for name in NAMES:
            file.writelines(f"{name} {reading}" for reading in readings(name, first, end))


def run(*args):
    return subprocess.run([PROGRAM, *args], capture_output=True, text=True, check=True)


def expect_histories(first, end):
    run("check", "db")
    assert run("list", "db").stdout.count(f" readings={end - first} ") == len(NAMES)
    name = rng.choice(NAMES)
    assert run("read", "db", name).stdout == "".join(readings(name, first, end))


def restore():
    shutil.rmtree("db", ignore_errors=True)
    shutil.copytree("base", "db")


def kill_repeatedly(command, batch, first, end):
    restore()
    began = time.monotonic()
    assert "made 20 moves" in run(command, "db", batch).stderr
    duration = time.monotonic() - began

    cut_short = 0
    for _ in range(40):
        restore()
        adding = subprocess.Popen([PROGRAM, command, "db", batch], stderr=subprocess.DEVNULL)
        time.sleep(rng.uniform(0, duration))
        adding.kill()
        if adding.wait() != 0 and f"readings={BEFORE} " in run("list", "db").stdout:
            cut_short += os.path.getsize("db/pages") > os.path.getsize("base/pages")
            expect_histories(0, BEFORE)
            run(command, "db", batch)
        expect_histories(first, end)

    print(f"{command}: {cut_short} of 40 kills came after the writing had begun, and before the switch")


def kill_set_repeatedly():
    command = [PROGRAM, "set", "db", "--max-runs=1", "--reserve-days=7", "--idle-days=9"]
    restore()
    before = run("stats", "db").stdout
    began = time.monotonic()
    assert "made 20 moves" in run(*command[1:]).stderr
    duration = time.monotonic() - began
    after = run("stats", "db").stdout
    assert after.startswith("max-runs 1\nreserve-days 7\nidle-days 9\n") and "most-runs 1\n" in after

    cut_short = 0
    for _ in range(40):
        restore()
        setting = subprocess.Popen(command, stderr=subprocess.DEVNULL)
        time.sleep(rng.uniform(0, duration))
        setting.kill()
        if setting.wait() != 0 and run("stats", "db").stdout == before:
            cut_short += os.path.getsize("db/pages") > os.path.getsize("base/pages")
            expect_histories(0, AFTER)
            run(*command[1:])
        assert run("stats", "db").stdout == after
        expect_histories(0, AFTER)

    print(f"set: {cut_short} of 40 kills came after the writing had begun, and before the switch")


rng = random.Random(1)
write_batch("first", 0, BEFORE)
write_batch("second", BEFORE, AFTER)
write_batch("late", -300, 0)
run("init", "base", "--max-runs=1", "--reserve-days=1")
run("add", "base", "first")

kill_repeatedly("add", "second", 0, AFTER)
kill_repeatedly("merge", "late", -300, BEFORE)

run("set", "base", "--max-runs=2")
run("add", "base", "second")
kill_set_repeatedly()
