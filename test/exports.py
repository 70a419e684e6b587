#!/usr/bin/env python3
"""Changes an export while the built program reads it, for each way that a file can reach it.

The simulated machine's standard input is always a pipe, so only this tries a file there.
"""
import os
import shutil
import signal
import subprocess

PROGRAM = os.environ["PROGRAM"]
COWS = 100_000


def milking(day, value):
    return "".join(f"cow-{i:06} 2026-01-0{day}T06:00:00Z {value}\n" for i in range(COWS)).encode()


FIRST, SECOND = milking(1, "11.25"), milking(2, "29.75")
LINE = len(FIRST) // COWS


def overwrite():
    with open("export", "r+b") as file:
        file.write(SECOND)


def cut():
    os.truncate("export", LINE * (COWS - 1))
    os.utime("export", (1, 1))


def move_in():
    with open("next", "wb") as file:
        file.write(SECOND)
    os.rename("next", "export")


def bytes_read(process):
    with open(f"/proc/{process.pid}/io") as file:
        return int(file.readline().split()[1])


def stop_midway(process):
    """Stops the process, and returns whether it was partway through the export by then."""
    while process.poll() is None and bytes_read(process) < len(FIRST) // 10:
        pass
    process.send_signal(signal.SIGSTOP)
    if process.returncode is not None:
        return False
    os.waitid(os.P_PID, process.pid, os.WSTOPPED | os.WEXITED | os.WNOWAIT)
    return bytes_read(process) < len(FIRST) * 9 // 10


def run_disturbed(arguments, mode, start, disturb):
    for _ in range(100):
        shutil.rmtree("db", ignore_errors=True)
        subprocess.run([PROGRAM, "init", "db"], check=True)
        with open("export", "wb") as file:
            file.write(FIRST)
        os.utime("export", (1, 1))
        with open("export", mode, buffering=0) as file:
            file.seek(start)
            process = subprocess.Popen([PROGRAM, *arguments], stdin=file, stderr=subprocess.PIPE, text=True)
        is_midway = stop_midway(process)
        disturb()
        process.send_signal(signal.SIGCONT)
        message = process.communicate()[1]
        if is_midway:
            return process.returncode, message
    raise AssertionError("it was never stopped in time")


if not os.path.exists("/proc/self/io"):
    with open(os.environ["SKIP_FILE"], "w") as skip:
        skip.write("this machine doesn't say how much a process has read")
    raise SystemExit

# Standard input may have been partly read, or be open for writing too.
for operands, mode, start in [(["export"], "rb", 0), ([], "rb", 0), ([], "rb", LINE), (["-"], "r+b", 0)]:
    for command in ["add", "merge"]:
        for disturb in [overwrite, cut, move_in]:
            code, message = run_disturbed([command, "db", *operands], mode, start, disturb)
            listing = subprocess.check_output([PROGRAM, "list", "db"], text=True)
            case = (command, operands, mode, start, disturb.__name__, code, message)
            if disturb is move_in:
                assert code == 0 and listing.count("last=2026-01-01T") == COWS - start // LINE, case
            else:
                assert code == 3 and "changed" in message and listing == "", case

# A named pipe's modification time moves with every write.
os.mkfifo("pipe")
for line in [f'"$PROGRAM" merge db {source} & cat export > pipe; wait $!' for source in ["pipe", "< pipe"]]:
    subprocess.run(line, shell=True, check=True)
