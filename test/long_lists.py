#!/usr/bin/env python3
# Runs the built program on long lists, and checks each printed timeline against its input.
import os
import random
import re
import subprocess
from datetime import datetime, timedelta

START = datetime(2027, 1, 1)


def stamp(minutes):
    return f"{START + timedelta(minutes=minutes):%Y-%m-%d %H:%M}"


def mold_minutes(old, new):
    return 0 if old == new else 60 if new == "m1" else 30


def purge_table(rng, resins, is_listed):
    table = {}
    for old in range(resins):
        for new in range(resins):
            if old != new and is_listed(old, new):
                via = [("scrub", rng.randint(10, 40)), ("natural", 10)] if new < old else []
                table[f"r{old}", f"r{new}"] = (via, rng.randint(5, 20))
    return table


def feasible_jobs(rng, count, molds, purges, slack):
    """Makes up a schedule, and sets each due date up to `slack` after the job's end in it."""
    exits = {}
    for old, new in purges:
        exits.setdefault(old, []).append(new)
    jobs, now, mold, resin = [], 0, "m0", "r0"
    for number in range(count):
        next_mold = mold if rng.random() < 0.6 else f"m{rng.randrange(molds)}"
        next_resin = resin if rng.random() < 0.6 else rng.choice(exits.get(resin, [resin]))
        via, load = purges.get((resin, next_resin), ([], 0))
        run = rng.randint(30, 240)
        now += mold_minutes(mold, next_mold) + sum(minutes for _, minutes in via) + load + run
        mold, resin = next_mold, next_resin
        jobs.append((f"j{number}", mold, resin, run, now + rng.randint(0, slack)))
    rng.shuffle(jobs)
    return jobs


def run(jobs, purges, effort):
    files = {
        "jobs": ["id,mold,resin,run_minutes,due"]
        + [f"{name},{mold},{resin},{run},{stamp(due)}" for name, mold, resin, run, due in jobs],
        "machine": ["start,mold,resin", f"{stamp(0)},m0,r0"],
        "molds": ["from,to,minutes", "*,*,30", "*,m1,60"],
        "purges": ["from,to,via,load_minutes"]
        + [
            f"{old},{new},{';'.join(f'{name}:{minutes}' for name, minutes in via)},{load}"
            for (old, new), (via, load) in purges.items()
        ],
    }
    command = [os.environ["PROGRAM"], "--effort", str(effort)]
    for name, lines in files.items():
        with open(f"{name}.csv", "w") as file:
            file.write("\n".join(lines) + "\n")
        command += [f"--{name}", f"{name}.csv"]
    return subprocess.run(command, capture_output=True, text=True)


def count_late(jobs, purges, effort):
    """Works out every row again from the printed order alone, and returns how many are late."""
    result = run(jobs, purges, effort)
    assert result.returncode in (0, 1), result.stderr
    table, summary = result.stdout.split("\n\n")
    rows = [re.split(r"  +", line) for line in table.splitlines()[1:]]
    order = [row[4].split()[0] for row in rows if row[3] == "run"]
    by_name = {job[0]: job for job in jobs}
    assert sorted(order) == sorted(by_name)

    expected, late, now, mold, resin = [], [], 0, "m0", "r0"
    for name in order:
        _, next_mold, next_resin, run_minutes, due = by_name[name]
        steps = []
        if next_mold != mold:
            steps.append((mold_minutes(mold, next_mold), "change mold", f"{mold} to {next_mold}"))
        if next_resin != resin:
            via, load = purges[resin, next_resin]  # A forbidden transition fails here.
            steps += [(minutes, "purge", f"with {material}") for material, minutes in via]
            steps.append((load, "load resin", f"{resin} to {next_resin}"))
        for minutes, step, detail in steps + [(run_minutes, "run", name)]:
            expected.append([stamp(now), stamp(now + minutes), str(minutes), step, detail])
            now += minutes
        if now > due:
            late.append((name, now - due))
        mold, resin = next_mold, next_resin

    assert [row[:4] + [row[4].split(" (")[0]] for row in rows] == expected
    named = re.findall(r"  (\w+), by ([\d,]+) minute", summary)
    assert [(name, int(minutes.replace(",", ""))) for name, minutes in named] == late
    assert result.returncode == (1 if late else 0)
    return len(late)


rng = random.Random(1)
usual = purge_table(rng, 8, lambda old, new: new > old or (old + new) % 4 != 0)

# Where every due date can be met with some room to spare, every one is.
assert count_late(feasible_jobs(rng, 300, 12, usual, slack=2000), usual, effort=2) == 0

# With more work than time, the late jobs are named.
rushed = [job[:4] + (job[4] // 2,) for job in feasible_jobs(rng, 300, 12, usual, slack=0)]
assert 0 < count_late(rushed, usual, effort=1) < 150

# Resins that can only get darker, in small steps.
one_way = purge_table(rng, 200, lambda old, new: old < new <= old + 3)
count_late(feasible_jobs(rng, 300, 12, one_way, slack=2000), one_way, effort=1)

# A very long list, in which most molds are used just once or twice.
count_late(feasible_jobs(rng, 50_000, 50_000, usual, slack=2000), usual, effort=0)

# Odd and even resins have to alternate, and there are too many odd ones. The search can't see that,
# so it has to stop, and say that it doesn't know.
alternating = purge_table(rng, 60, lambda old, new: (old + new) % 2 == 1)
lopsided = [(f"j{n}", "m0", f"r{n}", 60, 0) for n in range(60) if n % 2 == 1 or n < 50]
result = run(lopsided, alternating, effort=1)
assert result.returncode == 3 and "there may be one" in result.stderr, result.stderr
