#!/usr/bin/env python3
# Checks that a long list with time to spare saves changeover. The claims alone would permit its
# first draft at any effort.
import random

from shop import printed_order, purge_table, run, totals

RESINS = 12
QUICKEST = 10

improved = 0
for seed in range(4):
    # No purge is quicker than those along one chain of the resins, so that's the least changeover.
    # Others are as quick, and lead a greedy choice astray.
    rng = random.Random(seed)
    pairs = purge_table(rng, RESINS + 1, lambda old, new: True)
    purges = {pair: ([], QUICKEST if rng.random() < 0.2 else rng.randint(20, 60)) for pair in pairs}
    purges.update({(f"r{n}", f"r{n + 1}"): ([], QUICKEST) for n in range(RESINS)})
    jobs = [(f"j{n}", "m0", f"r{1 + n % RESINS}", 60, 1_000_000) for n in range(2 * RESINS)]
    rng.shuffle(jobs)

    scores = [totals(printed_order(run(jobs, purges, n), jobs, purges), purges) for n in (0, 1, 4)]
    assert scores == sorted(scores, reverse=True), scores
    assert scores[-1] == (0, 0, RESINS * QUICKEST), scores
    improved += scores[-1] < scores[0]

assert improved > 0
