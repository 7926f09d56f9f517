#!/usr/bin/env python3
"""Checks that the built program won't write over its bill. A simulated machine can't redirect."""
import pathlib
import subprocess

BILL = b"date,service,cost\n2026-01-01,database,30\n"

bill = pathlib.Path("bill.csv")
bill.write_bytes(BILL)
done = subprocess.run('"$PROGRAM" - --chart chart.png --key bill.csv < bill.csv', shell=True)
assert bill.read_bytes() == BILL, "the bill is lost"
assert done.returncode == 2
