#!/usr/bin/env python3
"""Milks a herd for years through the built program, and checks the rules from outside.

usage: PROGRAM=path herd.py [COWS [DAYS [DAYS_PER_BATCH]]], in an empty folder
"""
import datetime
import os
import random
import subprocess
import sys

MAX_RUNS, IDLE_DAYS, PAGE_READINGS = 3, 30, 256
given = [int(word) for word in sys.argv[1:]]
herd_size, days, batch_days = given + [2000, 1100, 20][len(given):]
rng = random.Random(1)


def run(*args, input=""):
    done = subprocess.run([os.environ["PROGRAM"], *args], input=input, capture_output=True, text=True)
    assert done.returncode == 0, (args, done.stderr)
    return done


class Cow:
    def __init__(self, number):
        self.name = f"cow-{number}"
        self.per_day = rng.choice([2, 3, 3, 4, 6])
        self.season = rng.randrange(365)
        self.count = 0
        self.last_day = None
        self.history = [] if number % 50 == 0 else None  # Only some are kept, to save memory.

    def milk(self, day):
        if (day + self.season) % 365 >= 305:  # She's dry for two months of the year.
            return []
        date = datetime.date(2015, 1, 1) + datetime.timedelta(day)
        readings = [f"{date}T{3 * i:02}:00:00Z {rng.randrange(30)}.5\n" for i in range(self.per_day)]
        self.count += self.per_day
        self.last_day = day
        if self.history is not None:
            self.history += readings
        return [f"{self.name} {reading}" for reading in readings]


def listing():
    rows = [line.split() for line in run("list", "db").stdout.splitlines()]
    return {row[0]: dict(field.split("=") for field in row[2:]) for row in rows}


def page_count(pages):
    ranges = [part.split("-") for part in pages.split(",") if ":" not in part]
    return sum(int(ends[-1]) - int(ends[0]) + 1 for ends in ranges)


def expect_histories(listed):
    for cow in filter(lambda cow: cow.history, cows):
        read = run("read", "db", cow.name)
        assert read.stdout == "".join(cow.history), cow.name
        assert int(read.stderr.split()[2]) == listed[cow.name]["pages"].count(","), read.stderr

    run("check", "db")


run("init", "db", f"--max-runs={MAX_RUNS}", f"--idle-days={IDLE_DAYS}")
cows = [Cow(number) for number in range(herd_size)]
stalls = list(cows)
summaries = ""
for first_day in range(0, days, batch_days):
    lines = []
    for today in range(first_day, first_day + batch_days):
        for stall, cow in enumerate(stalls):
            lines += cow.milk(today)
            if rng.random() < 1 / 1500:  # She's sold, and a heifer takes her place.
                stalls[stall] = Cow(len(cows))
                cows.append(stalls[stall])

    size_before = os.path.getsize("db/pages")
    summaries += run("add", "db", input="".join(lines)).stderr
    has_grown = os.path.getsize("db/pages") > size_before
    listed = listing()
    for cow in filter(lambda cow: cow.count, cows):
        pages = listed[cow.name]["pages"]
        assert int(listed[cow.name]["readings"]) == cow.count
        assert len(pages.split(",")) <= MAX_RUNS, (cow.name, pages)
        if has_grown and today - cow.last_day > IDLE_DAYS:
            assert page_count(pages) * PAGE_READINGS - cow.count < PAGE_READINGS, (cow.name, pages)

for verb in ["extended", "started", "made", "reclaimed"]:
    assert verb in summaries, verb

expect_histories(listed)
print(run("stats", "db").stdout, end="")
overhead = os.path.getsize("db/pages") / (16 * sum(cow.count for cow in cows))
print(f"the file is {overhead:.2f} times the size of its readings")
assert overhead < 2

# Every cow that has more than one run is moved, and only a dry or sold one loses her reservation.
size_before = os.path.getsize("db/pages")
print(run("set", "db", "--max-runs=1", "--reserve-days=1").stderr, end="")
assert os.path.getsize("db/pages") > size_before
moved = listing()
for cow in filter(lambda cow: cow.count, cows):
    was, now = listed[cow.name], moved[cow.name]
    assert "," not in now["pages"] and now["readings"] == was["readings"], (cow.name, now)
    if today - cow.last_day != IDLE_DAYS:  # On that day, it depends on the hour.
        assert now["reserved"] == (was["reserved"] if today - cow.last_day < IDLE_DAYS else "0"), cow.name

expect_histories(moved)
print(f"that took the file from {size_before / 1e6:.0f} MB to {os.path.getsize('db/pages') / 1e6:.0f} MB")
