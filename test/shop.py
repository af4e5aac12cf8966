# What the scripts share: made-up shops, and a check of a printed timeline against its input.
import os
import re
import subprocess
import tempfile
from datetime import datetime, timedelta

START = datetime(2027, 1, 1)


def stamp(minutes):
    return f"{START + timedelta(minutes=minutes):%Y-%m-%d %H:%M}"


def mold_minutes(old, new):
    return 0 if old == new else 60 if new == "m1" else 30


def purge_table(rng, resins, is_listed):
    table = {}
    for old in range(resins):
        for new in range(resins):
            if old != new and is_listed(old, new):
                via = [("scrub", rng.randint(10, 40)), ("natural", 10)] if new < old else []
                table[f"r{old}", f"r{new}"] = (via, rng.randint(5, 20))
    return table


def feasible_jobs(rng, count, molds, purges, slack):
    """Makes up a schedule, and sets each due date up to `slack` after the job's end in it."""
    exits = {}
    for old, new in purges:
        exits.setdefault(old, []).append(new)
    jobs, now, mold, resin = [], 0, "m0", "r0"
    for number in range(count):
        next_mold = mold if rng.random() < 0.6 else f"m{rng.randrange(molds)}"
        next_resin = resin if rng.random() < 0.6 else rng.choice(exits.get(resin, [resin]))
        via, load = purges.get((resin, next_resin), ([], 0))
        run = rng.randint(30, 240)
        now += mold_minutes(mold, next_mold) + sum(minutes for _, minutes in via) + load + run
        mold, resin = next_mold, next_resin
        jobs.append((f"j{number}", mold, resin, run, now + rng.randint(0, slack)))
    rng.shuffle(jobs)
    return jobs


def run(jobs, purges, effort):
    files = {
        "jobs": ["id,mold,resin,run_minutes,due"]
        + [f"{name},{mold},{resin},{run},{stamp(due)}" for name, mold, resin, run, due in jobs],
        "machine": ["start,mold,resin", f"{stamp(0)},m0,r0"],
        "molds": ["from,to,minutes", "*,*,30", "*,m1,60"],
        "purges": ["from,to,via,load_minutes"]
        + [
            f"{old},{new},{';'.join(f'{name}:{minutes}' for name, minutes in via)},{load}"
            for (old, new), (via, load) in purges.items()
        ],
    }
    command = [os.environ["PROGRAM"], "--effort", str(effort)]
    with tempfile.TemporaryDirectory() as folder:
        for name, lines in files.items():
            with open(f"{folder}/{name}.csv", "w") as file:
                file.write("\n".join(lines) + "\n")
            command += [f"--{name}", f"{name}.csv"]
        return subprocess.run(command, cwd=folder, capture_output=True, text=True)


def changeover(purges, old, new):
    """The minutes between two (mold, resin) setups, or None if that's forbidden."""
    if old[1] != new[1] and (old[1], new[1]) not in purges:
        return None
    via, load = purges.get((old[1], new[1]), ([], 0))
    return mold_minutes(old[0], new[0]) + sum(minutes for _, minutes in via) + load


def totals(order, purges):
    """An order's late jobs, minutes late and changeover, or None if it isn't allowed."""
    late_jobs, minutes_late, changeovers, now, setup = 0, 0, 0, 0, ("m0", "r0")
    for _, mold, resin, run_minutes, due in order:
        minutes = changeover(purges, setup, (mold, resin))
        if minutes is None:
            return None
        changeovers += minutes
        now += minutes + run_minutes
        if now > due:
            late_jobs, minutes_late = late_jobs + 1, minutes_late + now - due
        setup = mold, resin
    return late_jobs, minutes_late, changeovers


def printed_order(result, jobs, purges):
    """Works out every row again from the printed order alone, and returns that order's jobs."""
    assert result.returncode in (0, 1), result.stderr
    table, summary = result.stdout.split("\n\n")
    rows = [re.split(r"  +", line) for line in table.splitlines()[1:]]
    order = [row[4].split()[0] for row in rows if row[3] == "run"]
    by_name = {job[0]: job for job in jobs}
    assert sorted(order) == sorted(by_name)

    expected, late, now, mold, resin = [], [], 0, "m0", "r0"
    for name in order:
        _, next_mold, next_resin, run_minutes, due = by_name[name]
        steps = []
        if next_mold != mold:
            steps.append((mold_minutes(mold, next_mold), "change mold", f"{mold} to {next_mold}"))
        if next_resin != resin:
            via, load = purges[resin, next_resin]  # A forbidden transition fails here.
            steps += [(minutes, "purge", f"with {material}") for material, minutes in via]
            steps.append((load, "load resin", f"{resin} to {next_resin}"))
        for minutes, step, detail in steps + [(run_minutes, "run", name)]:
            expected.append([stamp(now), stamp(now + minutes), str(minutes), step, detail])
            now += minutes
        if now > due:
            late.append((name, now - due))
        mold, resin = next_mold, next_resin

    assert [row[:4] + [row[4].split(" (")[0]] for row in rows] == expected
    named = re.findall(r"  (\w+), by ([\d,]+) minute", summary)
    assert [(name, int(minutes.replace(",", ""))) for name, minutes in named] == late
    assert result.returncode == (1 if late else 0)
    planned = [by_name[name] for name in order]
    assert f"with {totals(planned, purges)[2]:,} minute" in summary
    assert ("No order is better." in summary) == (len(jobs) <= 16)
    return planned
