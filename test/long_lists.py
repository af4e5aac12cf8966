#!/usr/bin/env python3
# Runs the built program on long lists, and checks each printed timeline against its input.
import random

from shop import feasible_jobs, printed_order, purge_table, run, totals


def count_late(jobs, purges, effort):
    return totals(printed_order(run(jobs, purges, effort), jobs, purges), purges)[0]


rng = random.Random(1)
usual = purge_table(rng, 8, lambda old, new: new > old or (old + new) % 4 != 0)

# Where every due date can be met with some room to spare, every one is.
assert count_late(feasible_jobs(rng, 300, 12, usual, slack=2000), usual, effort=2) == 0

# With more work than time, the late jobs are named.
rushed = [job[:4] + (job[4] // 2,) for job in feasible_jobs(rng, 300, 12, usual, slack=0)]
assert 0 < count_late(rushed, usual, effort=1) < 150

# Resins that can only get darker, in small steps.
one_way = purge_table(rng, 200, lambda old, new: old < new <= old + 3)
count_late(feasible_jobs(rng, 300, 12, one_way, slack=2000), one_way, effort=1)

# A very long list, in which most molds are used just once or twice.
count_late(feasible_jobs(rng, 50_000, 50_000, usual, slack=2000), usual, effort=0)

# Odd and even resins have to alternate, and there are too many odd ones. The search can't see that,
# so it has to stop, and say that it doesn't know.
alternating = purge_table(rng, 60, lambda old, new: (old + new) % 2 == 1)
lopsided = [(f"j{n}", "m0", f"r{n}", 60, 0) for n in range(60) if n % 2 == 1 or n < 50]
result = run(lopsided, alternating, effort=1)
assert result.returncode == 3 and "there may be one" in result.stderr, result.stderr
