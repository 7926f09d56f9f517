#!/usr/bin/env python3
"""Checks that the built program refuses a bill that changes while it's read, by whatever route.

This is a script because a simulated machine can't redirect, and the bill is read on all cores.
"""
import itertools
import os
import pathlib
import random
import re
import signal
import subprocess
import time

ROWS = 1_000_000
BILL, CHART, KEY = pathlib.Path("bill"), pathlib.Path("chart"), pathlib.Path("key")
REFUSAL = (2, "strata: the bill changed while it was read\n")

WAYS_TO_READ = [
    'exec "$PROGRAM" bill',
    'exec "$PROGRAM" /dev/stdin < bill',
    'exec "$PROGRAM" - < bill',
    'exec "$PROGRAM" - <> bill',
    'exec < bill; read blank; exec "$PROGRAM" -',
]


def costs(cost, rows=ROWS):
    """It starts with a blank line, which a script can read before the program starts."""
    return b"\ndate,service,cost\n" + b"2026-01-01,a,%d\n" % cost * rows


def charted(total):
    return 0, f"{total:,}.00"


def overwrite(text):
    with BILL.open("r+b") as bill:
        bill.write(text)
        bill.truncate()


def rename_over(text):
    pathlib.Path("other").write_bytes(text)
    os.replace("other", BILL)


def run(reading, change, text, delay):
    """Stops a run after `delay`, changes its bill, and returns how it ends once it goes on."""
    BILL.write_bytes(costs(1))
    os.utime(BILL, (0, 0))  # So the change isn't within a tick of the disk's clock.
    for output in CHART, KEY:
        output.write_text("old")
    command = f"{reading} --chart chart --key key --width 400 --height 200"
    program = subprocess.Popen(["sh", "-c", command], stderr=subprocess.PIPE, text=True)
    time.sleep(delay)
    os.kill(program.pid, signal.SIGSTOP)
    os.waitid(os.P_PID, program.pid, os.WSTOPPED | os.WEXITED | os.WNOWAIT)
    change(text)
    os.kill(program.pid, signal.SIGCONT)
    _, message = program.communicate(timeout=60)
    if program.returncode == 0:
        return 0, re.search(r"<h2>Charges: (.*?)<", KEY.read_text())[1]
    assert CHART.read_text() == KEY.read_text() == "old", reading
    return program.returncode, message


# The delay follows the machine's speed, so that most changes come while the bill is read.
delay = 0.005
for reading, (cost, rows) in itertools.product(WAYS_TO_READ, [(2, ROWS), (20, ROWS), (3, 10)]):
    for _ in range(200):
        ending = run(reading, overwrite, costs(cost, rows), delay)
        if ending == REFUSAL:
            break
        assert ending in (charted(cost * rows), charted(ROWS)), (reading, ending)
        delay *= random.uniform(0.5, 1) if ending == charted(ROWS) else random.uniform(1, 2)
    assert ending == REFUSAL, f"no change was noticed by: {reading}"

    ending = run(reading, rename_over, costs(cost, rows), delay)
    assert ending in (charted(cost * rows), charted(ROWS)), (reading, ending)
