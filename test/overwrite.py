#!/usr/bin/env python3
"""Checks that the built program changes nothing if two of its files are one, by whatever route.

This is a script because a simulated machine can't redirect.
"""
import itertools
import os
import pathlib
import subprocess
import tempfile

from helpers import contents

# It starts with a blank line, which a script can read before the program starts.
BILL = b"\ndate,service,cost\n2026-01-01,database,30\n"
SPREAD = b"service,over\ndatabase,2 days\n"
FILES = {"bill": BILL, "spread": SPREAD, "chart": b"old chart", "key": b"old key"}

WAYS_TO_READ = [
    '"$PROGRAM" bill',
    '"$PROGRAM" bill.symlink',
    '"$PROGRAM" /dev/stdin < bill',
    '"$PROGRAM" /dev/fd/3 3< bill',
    '"$PROGRAM" - < bill',
    '"$PROGRAM" - < bill.hardlink',
    '"$PROGRAM" - <> bill',
    'exec < bill; read blank; "$PROGRAM" -',
]

WAYS_TO_SPREAD = [
    "--spread spread",
    "--spread spread.symlink",
    "--spread spread.hardlink",
    "--spread /dev/stdin < spread",
    "--spread /dev/fd/3 3< spread",
]


def ways_to_write(name):
    return [name, f"./{name}", f"{name}.symlink", f"{name}.hardlink", f"/dev/stdout >> {name}"]


# These all lead to one file, which doesn't exist.
WAYS_TO_CREATE = [
    "new", "./new", '"$PWD/new"', "folder/../new", "here/new", "new.symlink", "new.chain",
    "folder/new.symlink",
]
LINKS = {"here": ".", "new.symlink": "new", "new.chain": "new.symlink", "folder/new.symlink": "../new"}


def run(command):
    """Returns how the command ended in a new folder, and the files there before and after."""
    with tempfile.TemporaryDirectory(dir=".") as temporary:
        folder = pathlib.Path(temporary)
        for name, text in FILES.items():
            (folder / name).write_bytes(text)
            os.symlink(name, folder / f"{name}.symlink")
            if f"{name}.hardlink" in command:  # Saving a file that has one prints a warning.
                os.link(folder / name, folder / f"{name}.hardlink")
        (folder / "folder").mkdir()
        for name, target in LINKS.items():
            os.symlink(target, folder / name)
        before = contents(folder)
        done = subprocess.run(command, shell=True, cwd=folder, stderr=subprocess.PIPE, text=True)
        return (done.returncode, done.stderr), before, contents(folder)


def check_refused(command, message):
    ending, before, after = run(command)
    assert after == before, f"a file was changed by: {command}"
    assert ending == (2, f"strata: {message}\n"), (command, ending)


def check_charted(command):
    ending, _, after = run(command)
    assert ending == (0, ""), (command, ending)
    bill, spread, chart, key = (after[name][1] for name in ("bill", "spread", "chart", "key"))
    assert bill == BILL and spread == SPREAD, command
    assert chart.startswith(b"\x89PNG") and b"database" in key, command
    assert (b"<h2>Spread" in key) == ("--spread" in command), command


for reading in WAYS_TO_READ + ['cat bill | "$PROGRAM" -']:
    check_charted(f"{reading} --chart chart --key key")

for reading, bill in itertools.product(WAYS_TO_READ, ways_to_write("bill")):
    for outputs in f"--chart {bill} --key key", f"--chart chart --key {bill}":
        check_refused(f"{reading} {outputs}", "an output would overwrite the bill")

check_charted('cat spread | "$PROGRAM" bill --spread /dev/stdin --chart chart --key key')
for spreading in WAYS_TO_SPREAD:
    check_charted(f'"$PROGRAM" bill {spreading} --chart chart --key key')

for spreading, spread in itertools.product(WAYS_TO_SPREAD, ways_to_write("spread")):
    for outputs in f"--chart {spread} --key key", f"--chart chart --key {spread}":
        command = f'"$PROGRAM" bill {spreading} {outputs}'
        check_refused(command, "an output would overwrite the spread file")

for ways in ways_to_write("key"), WAYS_TO_CREATE:
    for chart, key in itertools.product(ways, repeat=2):
        command = f'"$PROGRAM" bill --chart {chart} --key {key}'
        check_refused(command, "the key would overwrite the chart")
