#!/usr/bin/env python3
# Compares what the built program prints for 7 to 16 jobs with the best of all their orders. The
# proof of that starts from a parsed problem, and this starts from the files.
import random
from functools import cache

from shop import changeover, printed_order, purge_table, run, totals


def best_totals(kinds, counts, purges):
    """Tries every order. Jobs of one kind are alike, so it only counts how many of each are left."""

    @cache
    def best_after(left, setup, now):
        if not any(left):
            return 0, 0, 0
        candidates = []
        for at, (mold, resin, run_minutes, due) in enumerate(kinds):
            minutes = changeover(purges, setup, (mold, resin))
            if left[at] == 0 or minutes is None:
                continue
            end = now + minutes + run_minutes
            rest = best_after(left[:at] + (left[at] - 1,) + left[at + 1 :], (mold, resin), end)
            if rest is not None:
                late = max(end - due, 0)
                candidates.append((rest[0] + (late > 0), rest[1] + late, rest[2] + minutes))
        return min(candidates, default=None)

    return best_after(tuple(counts), ("m0", "r0"), 0)


rng = random.Random(1)
outcomes = set()
for size in list(range(7, 17)) * 3:
    share = rng.choice([0.4, 0.7, 1])
    purges = purge_table(rng, 4, lambda old, new: rng.random() < share)

    # Round times and repeated jobs keep the model's work small.
    purges = {pair: (via[1:], load // 10 * 10) for pair, (via, load) in purges.items()}
    horizon = size * rng.choice([60, 150, 400])
    kinds = [
        (f"m{rng.randrange(3)}", f"r{rng.randrange(4)}", rng.randint(1, 90), rng.randrange(horizon))
        for _ in range(size if size <= 9 else 6)
    ]
    picks = [at % len(kinds) for at in range(size)]
    jobs = [(f"j{at}", *kinds[pick]) for at, pick in enumerate(picks)]

    best = best_totals(kinds, [picks.count(at) for at in range(len(kinds))], purges)
    result = run(jobs, purges, effort=0)
    if best is None:
        assert result.returncode == 3 and "no order is allowed" in result.stderr, (jobs, purges)
    else:
        assert totals(printed_order(result, jobs, purges), purges) == best, (jobs, purges)
    outcomes.add(result.returncode)

assert outcomes == {0, 1, 3}, outcomes
