#!/usr/bin/env python3
# Checks that the search for an allowed order doesn't run out of stack, however long that order is.
from shop import run

# Each of 4,000 special resins can only be reached through all of 60 others, in turn.
corridor = [f"r{n}" for n in range(60)]
purges = {pair: ([], 1) for pair in zip(corridor, corridor[1:])}
resins = []
for n in range(4000):
    purges[corridor[-1], f"x{n}"] = purges[f"x{n}", corridor[0]] = ([], 1)
    resins += corridor + [f"x{n}"]

jobs = [(f"j{at}", "m0", resin, 1, 10_000_000) for at, resin in enumerate(sorted(resins))]
result = run(jobs, purges, effort=0)
assert result.returncode == 3 and "there may be one" in result.stderr, result.stderr[:200]
