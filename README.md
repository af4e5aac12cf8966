# Mold setup change sequencer

A library and a command, `moldseq`, that order one injection molding machine's jobs. The best order
has the fewest late jobs, then the fewest minutes late, then the least time in mold changes and
purges. It never makes a resin transition that the purge table leaves out.

## The command

    stet release
    cd example
    ../out/moldseq --jobs jobs.csv --machine machine.csv --molds molds.csv --purges purges.csv

This prints:

    start             end               minutes  step         detail
    2027-01-11 06:00  2027-01-11 06:40       40  purge        with scrub
    2027-01-11 06:40  2027-01-11 07:00       20  purge        with natural PP
    2027-01-11 07:00  2027-01-11 07:15       15  load resin   black to clear
    2027-01-11 07:15  2027-01-11 08:45       90  run          J104 (cup, clear), due 2027-01-12 24:00
    2027-01-11 08:45  2027-01-11 09:15       30  change mold  cup to lid
    2027-01-11 09:15  2027-01-11 11:15      120  run          J102 (lid, clear), due 2027-01-11 12:00
    ...

    5 jobs, done at 2027-01-11 23:05, with 245 minutes of changeover.
    No order is better.
    Every job is on time.

Late jobs are listed at the end. The exit code is 0 if every job is on time, 1 if some are late, 2
for bad input, 3 if it has no allowed order, and 4 if output was lost.

The files are CSV with a header row. Lengths of time are whole minutes.

| Option | Columns | Meaning |
|-|-|-|
| `--jobs` | `id,mold,resin,run_minutes,due` | `due` is like `2027-01-11 12:00`, or a date alone for the end of that day. |
| `--machine` | `start,mold,resin` | One row: when the machine is free, and what's on it. |
| `--molds` | `from,to,minutes` | `*` is any mold. An exact row wins, then `*,to`, then `from,*`, then `*,*`. |
| `--purges` | `from,to,via,load_minutes` | One row for each allowed direction. `via` is empty, or the purge materials in order, as in `scrub:40; natural PP:20`. Then the new resin is loaded, for `load_minutes`. |

## The library

Add it to your project with `stet add DIR shop/moldseq`, where DIR is this folder and `shop` is any
scope that you like, and then write `import shop/moldseq`.

`moldseq.plan(problem)` takes a `Problem` (src/problem.stet) and returns a `Plan` with its
`Timeline` (src/timeline.stet), or fails with `BadInput` or `NoOrder`. It reads no files and no
clock, and its times are minutes from any origin. `moldseq.lay_out(problem, order)` gives the
timeline of an order that you chose. [example/demo.stet](example/demo.stet) is a whole program.

## How it searches

- **Up to 16 jobs** get the best possible order, usually within a second. If every job is late and
  has its own mold, it can take 5 s and 500 MB.
- **Longer lists** get batched drafts, which simulated annealing improves. Up to 1,000 jobs, single
  jobs are then moved until no such move makes the plan less late. It takes about 2 s for 100 jobs,
  15 s for 1,000, 20 s for 10,000 and a minute for 100,000. `--effort N`, or `plan`'s second
  argument, scales that. The default is 4, and 0 gives just the draft, which takes a minute and 1 GB
  for a million jobs. It takes about three times as long if every job is late. With 100 resins and a
  very sparse table, even the draft can take most of a minute for 20,000 jobs.
- With some 25 resins or more, several of which have few transitions, the search for any allowed
  order may give up, unless the jobs can run as they're listed or by due date. It then says that
  there may still be one. More effort doesn't help with that.
- Memory grows with the square of the number of resins, and with the number of molds times those
  that the mold table names under `from`. 10,000 such molds take about 900 MB.

## What you can rely on for due dates

An order is *less late* if it has fewer late jobs, or as many and fewer minutes late. This table
is about allowed orders, however much changeover they take.

| Jobs | Effort | None of these is less late than your plan |
|-|-|-|
| Up to 16 | Any | Any order at all |
| Up to 1,000 | 1 or more | The plan with one job moved to another place |
| Any number | Any | The jobs as you listed them, or by due date with ties as listed |

So if you already have an on-time order, list the jobs in it, and the plan is on time too.

**Above 16 jobs, that's all that's promised.** A job can be late although an on-time order exists,
and the plan may have less changeover than that order. This is likeliest when due dates have almost
no slack or most transitions are forbidden. Of 12 shuffled lists of 400 jobs, each built round an
on-time order with whole-day due dates, 6 were left with one late job. With six resins that
can only follow one another in a ring, 3 of 12 such lists of 40 jobs had up to three late, and 9 of
12 lists of 100 had up to two.

## What's proved and what's tested

The proofs start from a `Problem` and end at what the library returns. The claims on `plan`, in
moldseq.stet, state them.

**Proved** of every timeline that the library returns:
- Each job runs exactly once, for its full time, and no resin transition is forbidden.
- Each mold change takes the time in the most specific row of the mold table that covers it.
- The purge materials are exactly the table's, in its order, each for its own time, and then the new
  resin is loaded for its full time.
- The steps follow one another with no gap or overlap, from the machine's starting time and setup.
- The late list has exactly the jobs that end after they're due, with their minutes late, and the
  changeover total is right.

**Proved** of the order that `plan` chooses:
- Every row of the table above.
- A plan is marked as the best just when it has up to 16 jobs, and then no order is better.
- If the jobs can run as listed or by due date, the plan is less late than that, or has no more
  changeover.
- The score that the search compares is the returned timeline's.
- The search only proposes an order that has each job once and is allowed, so laying it out is never
  refused.

**Proved** of `plan`'s refusals:
- "No order is allowed" is true, for a list of any length.
- It only gives up on more than 16 jobs, and only if they can run neither as listed nor by due date.
- A repeated id or a missing mold change is only reported if it's there.
- Times are never called too large for up to a million jobs, if no run, mold change or purge takes
  over 180 days.

**Proved** of `lay_out`: it keeps your order, accepts any that can run, and names only a fault that
the order has.

**Only tested:**
- That a call finishes, and doesn't panic. Sums, indexes and two internal lookups are checked at run
  time, so a slip there would stop the program and not give a wrong plan. A test runs the search on
  the largest times that are accepted.
- How good a long list's order is, beyond what's above, including how much changeover it saves, and
  how seldom the search gives up.
- That more effort never gives a worse plan.
- Which resins are named as the reason that no order is allowed.
- Reading the files, printing, and the exit codes. Scripts check printed timelines of up to 50,000
  jobs against their input, compare those of 7 to 16 jobs with the best of all orders, and try
  moving single jobs in those of 150 and 400.
