#!/usr/bin/env python3
"""Checks that runs of the built program that start together all succeed, and leave one's pair."""
import os
import pathlib
import subprocess

DAYS = [f"2026-01-{day:02}" for day in range(1, 13)]
pathlib.Path("bill").write_text("date,service,cost\n" + "".join(f"{day},{day},1\n" for day in DAYS))
for folder in "charts", "keys":
    os.mkdir(folder)


def start(day, chart, key):
    command = f"- --chart {chart} --key {key} --from {day} --to {day} --width 400 --height 200"
    return subprocess.Popen([os.environ["PROGRAM"], *command.split()], stdin=subprocess.PIPE)


def files_after(days, chart, key):
    """No run has its bill until they've all started."""
    programs = [start(day, chart, key) for day in days]
    for program in programs:
        program.stdin.write(pathlib.Path("bill").read_bytes())
    for program in programs:
        program.stdin.close()
    assert [program.wait(60) for program in programs] == [0] * len(days)
    return {path: path.read_bytes() for path in pathlib.Path().glob("*/*")}


def remove(paths):
    for path in paths:
        path.unlink()


for outputs in ("charts/c", "charts/k"), ("charts/c", "keys/k"):
    alone = [files_after([day], *outputs) for day in DAYS]
    for count, tries in (2, 150), (len(DAYS), 15):
        for attempt in range(tries):
            found = files_after(DAYS[:count], *outputs)
            assert found in alone[:count], f"{count} runs left no run's pair, in try {attempt}"
            if attempt % 2 == 0:
                remove(found)
    remove(files_after(DAYS[:1], *outputs))
