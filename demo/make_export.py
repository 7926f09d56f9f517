"""Prints a made-up provider's export. Usage: python3 make_export.py SERVICES DAYS

It goes day by day, with an account column and long names that share long parts. A few dozen
services are thick and the rest are hairlines, and one in ten has credits too.
"""
import datetime
import random
import sys

REGIONS = "us-east-1 us-west-2 eu-west-1 eu-central-1 ap-south-1".split()
PRODUCTS = "compute storage database network analytics".split()
TEAMS = "ads billing checkout growth identity maps media mobile risk search".split()
HABITS = ["fixed", "noisy", "weekly", "growing", "late", "occasional"]
THICK = 40


def factors(habit, days, rng):
    """Yields each day's part of the usual cost, which is 0 on a day with no row."""
    start, noise = rng.randrange(days), rng.uniform(0.02, 0.3)
    for day in range(days):
        jitter = 1 + noise * (2 * rng.random() - 1)
        if habit == "fixed":
            yield 1
        elif habit == "weekly":
            yield (0.6 if day % 7 in (2, 3) else 1.1) * (0.9 + 0.1 * jitter)
        elif habit == "growing":
            yield (0.4 + 1.2 * day / days) * (0.9 + 0.1 * jitter)
        elif habit == "late":
            yield jitter if day >= start else 0
        elif habit == "occasional":
            yield 3 * jitter if rng.random() < 0.3 else 0
        else:
            yield jitter


def main(services, days):
    rng = random.Random(1)
    series = []
    for n in range(services):
        account = 1000 + rng.randrange(300)
        name = f"prod/{rng.choice(REGIONS)}/{rng.choice(PRODUCTS)}/{rng.choice(TEAMS)}/worker-{n:05}"
        cost = rng.uniform(500, 4000) if n < THICK else rng.lognormvariate(-0.5, 1.3)
        credit = rng.uniform(0.05, 0.4) if rng.random() < 0.1 else 0
        series.append((account, name, cost, credit, factors(rng.choice(HABITS), days, rng)))
    rng.shuffle(series)

    print("date,account,service,cost")
    for day in range(days):
        date = str(datetime.date(2024, 1, 1) + datetime.timedelta(day))
        rows = []
        for account, name, cost, credit, parts in series:
            charge = cost * next(parts)
            if charge:
                rows.append(f"{date},{account},{name},{charge:.6f}\n")
                if credit and rng.random() < 0.8:
                    rows.append(f"{date},{account},{name},{-charge * credit:.6f}\n")
        sys.stdout.write("".join(rows))


main(int(sys.argv[1]), int(sys.argv[2]))
