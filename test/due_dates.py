#!/usr/bin/env python3
# Checks what a user can rely on for a long list's due dates, from the printed plan alone.
import random

from shop import feasible_jobs, printed_order, purge_table, run, totals

DAY = 24 * 60


def whole_day_list(seed, count):
    """A shuffled list that has an on-time order, in which each job is due at the end of a day."""
    rng = random.Random(seed)
    purges = purge_table(rng, 8, lambda old, new: new > old or (old + new) % 4 != 0)
    jobs = feasible_jobs(rng, count, 12, purges, slack=0)
    return [job[:4] + (-(-job[4] // DAY) * DAY,) for job in jobs], purges


def check_moves(order, purges, positions):
    """Moving any one of these jobs to any other place doesn't make the order less late."""
    lateness = totals(order, purges)[:2]
    for at in positions:
        others = order[:at] + order[at + 1 :]
        for place in range(len(order)):
            moved = totals(others[:place] + [order[at]] + others[place:], purges)
            assert moved is None or moved[:2] >= lateness, (order[at], place, moved, lateness)


# With more work than time, every job is tried in every place.
jobs, purges = whole_day_list(0, 150)
jobs = [job[:4] + (job[4] // 2,) for job in jobs]
order = printed_order(run(jobs, purges, effort=1), jobs, purges)
check_moves(order, purges, range(len(order)))

# The search leaves a job late here, and once missed a better place for it. The late jobs, and those
# just before them, are tried in every place.
jobs, purges = whole_day_list(1, 400)
order = printed_order(run(jobs, purges, effort=1), jobs, purges)
late_counts = [totals(order[:size], purges)[0] for size in range(len(order) + 1)]
assert late_counts[-1] <= 2, late_counts[-1]
near_late = [at for at in range(400) if late_counts[min(at + 20, 400)] > late_counts[at]]
check_moves(order, purges, near_late)

# The same jobs are all on time if they're listed in an order that is, at any effort.
jobs.sort(key=lambda job: int(job[0][1:]))
assert totals(jobs, purges)[0] == 0
for effort in 0, 1:
    order = printed_order(run(jobs, purges, effort), jobs, purges)
    assert totals(order, purges) <= totals(jobs, purges)
