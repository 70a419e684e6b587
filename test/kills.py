#!/usr/bin/env python3
"""Kills the built program at random moments while it moves series, and reads them back."""
import datetime
import os
import random
import shutil
import subprocess
import time

PROGRAM = os.environ["PROGRAM"]
NAMES = [f"cow-{number}" for number in range(20)]
BEFORE, AFTER = 20_000, 20_300
start = datetime.datetime(2015, 1, 1)
times = {hour: (start + datetime.timedelta(hours=hour)).isoformat() for hour in range(-300, AFTER)}


def readings(name, first, end):
    return [f"{times[i]}Z {NAMES.index(name) * 100_000 + i}\n" for i in range(first, end)]


def write_batch(path, first, end):
    with open(path, "w") as file:
        for name in NAMES:
            file.writelines(f"{name} {reading}" for reading in readings(name, first, end))


def run(*args):
    return subprocess.run([PROGRAM, *args], capture_output=True, text=True, check=True)


def expect_histories(first, end):
    run("check", "db")
    assert run("list", "db").stdout.count(f" readings={end - first} ") == len(NAMES)
    name = rng.choice(NAMES)
    assert run("read", "db", name).stdout == "".join(readings(name, first, end))


def restore():
    shutil.rmtree("db", ignore_errors=True)
    shutil.copytree("base", "db")


def kill_repeatedly(arguments, before, after):
    """Kills a command that takes each series from one range of readings to another.

    Returns what `stats` prints once it has finished.
    """
    restore()
    stats_before = run("stats", "db").stdout
    began = time.monotonic()
    assert "made 20 moves" in run(*arguments).stderr
    duration = time.monotonic() - began
    stats_after = run("stats", "db").stdout

    cut_short = 0
    for _ in range(40):
        restore()
        process = subprocess.Popen([PROGRAM, *arguments], stderr=subprocess.DEVNULL)
        time.sleep(rng.uniform(0, duration))
        process.kill()
        if process.wait() != 0 and run("stats", "db").stdout == stats_before:
            cut_short += os.path.getsize("db/pages") > os.path.getsize("base/pages")
            expect_histories(*before)
            run(*arguments)
        assert run("stats", "db").stdout == stats_after
        expect_histories(*after)

    print(f"{arguments[0]}: {cut_short} of 40 kills came after the writing had begun, and before the switch")
    return stats_after


rng = random.Random(1)
write_batch("first", 0, BEFORE)
write_batch("second", BEFORE, AFTER)
write_batch("late", -300, 0)
run("init", "base", "--max-runs=1", "--reserve-days=1")
run("add", "base", "first")

kill_repeatedly(["add", "db", "second"], (0, BEFORE), (0, AFTER))
kill_repeatedly(["merge", "db", "late"], (0, BEFORE), (-300, BEFORE))

run("set", "base", "--max-runs=2")
run("add", "base", "second")
settings = ["--max-runs=1", "--reserve-days=7", "--idle-days=9"]
stats = kill_repeatedly(["set", "db", *settings], (0, AFTER), (0, AFTER))
assert stats.startswith("max-runs 1\nreserve-days 7\nidle-days 9\n") and "most-runs 1\n" in stats
