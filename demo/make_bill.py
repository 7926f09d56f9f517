"""Prints a made-up cloud bill. Usage: python3 make_bill.py SERVICES DAYS"""
import datetime
import math
import random
import sys

# A name, a usual daily cost, and how that cost moves.
LARGEST = [
    ("Reserved compute", 5200, "flat"),
    ("Object storage", 3100, "growing"),
    ("Orders database", 2300, "flat"),
    ("Kubernetes nodes", 3600, "weekly"),
    ("Data warehouse", 1900, "seasonal"),
    ("Content delivery", 1300, "weekly"),
    ("Model training", 4200, "bursts"),
    ("Log ingestion", 1000, "growing"),
    ("Legacy data center link", 1500, "retired"),
    ("Inference API", 2600, "launched"),
    ("Zürich replica", 750, "flat"),
    ("Search cluster", 620, "seasonal"),
    ("Savings plan discount", -2400, "flat"),
    ("Migration credit", -2000, "retired"),
    ("Volume discount", -900, "growing"),
    ("Model training", -1500, "bursts"),
]
TEAMS = "ads billing checkout growth identity maps media mobile risk search".split()
PARTS = "api bucket cache cron db function gateway queue stream worker".split()
HABITS = ["flat"] * 3 + ["growing", "seasonal"] * 2 + ["weekly", "retired", "launched"]


def factors(habit, days, rng):
    phase, turn = rng.uniform(0, 2), rng.uniform(0.35, 0.65)
    noise = rng.uniform(0.002, 0.02)
    for day in range(days):
        part = day / days
        if habit == "growing":
            factor = 0.6 + 0.8 * part
        elif habit == "weekly":
            factor = 0.88 if day % 7 in (2, 3) else 1.04
        elif habit == "seasonal":
            factor = 1 + 0.3 * math.sin(day / 58 + phase)
        elif habit == "bursts":
            factor = max(0, min(1, 2.5 * math.sin(part * 17) - 0.3))
        elif habit == "retired":
            factor = max(0, min(1, (turn - part) * 8))
        elif habit == "launched":
            factor = max(0, min(1, (part - turn) * 3))
        else:
            factor = 1
        yield factor * (1 + noise * (2 * rng.random() - 1))


def main(services, days):
    rng = random.Random(1)
    series = LARGEST[:services]
    for n in range(len(series), services):
        name = f"{rng.choice(TEAMS)}-{rng.choice(PARTS)}-{n}"
        cost = 9000 / n**1.2 * (-1 if rng.random() < 0.08 else 1)
        series.append((name, cost, rng.choice(HABITS)))

    columns = [(name, cost, factors(habit, days, rng)) for name, cost, habit in series]
    sys.stdout.reconfigure(encoding="utf-8")
    print("date,service,cost")
    for day in range(days):
        date = str(datetime.date(2026, 1, 1) + datetime.timedelta(day))
        print("\n".join(f"{date},{name},{cost * next(f):.4f}" for name, cost, f in columns))


main(int(sys.argv[1]), int(sys.argv[2]))
