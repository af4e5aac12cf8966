#!/usr/bin/env python3
# Checks that a list gets a plan if it can run as it's listed or by due date, however sparse the
# table is.
import random

from shop import printed_order, purge_table, run, totals

# The table allows a chain of 100 resins and little else, and the search alone gives up on it.
rng = random.Random(0)
purges = purge_table(rng, 101, lambda old, new: new == old + 1 or rng.random() < 0.02)
chain = [(f"j{n}", "m0", f"r{n}", 60, 10_000) for n in range(1, 101)]
result = run(chain[::-1], purges, effort=0)
assert result.returncode == 3 and "there may be one" in result.stderr, result.stderr

# The jobs are listed along the chain.
order = printed_order(run(chain, purges, effort=1), chain, purges)
assert totals(order, purges) <= totals(chain, purges)

# They're listed the other way, but are due along it.
due_in_turn = [job[:4] + (80 * (at + 1),) for at, job in enumerate(chain)]
order = printed_order(run(due_in_turn[::-1], purges, effort=0), due_in_turn, purges)
assert totals(order, purges) <= totals(due_in_turn, purges)
