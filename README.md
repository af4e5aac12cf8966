# Mold setup change sequencer

A library and a command, `moldseq`, that order one injection molding machine's jobs. The best order
has the fewest late jobs, then the fewest minutes late, then the least time in mold changes and
purges. It never makes a resin transition that the purge table leaves out.

## The command

    stet release -o out/moldseq
    cd example
    ../out/moldseq --jobs jobs.csv --machine machine.csv --molds molds.csv --purges purges.csv

This prints:

    start             end               minutes  step         detail
    2027-01-11 06:00  2027-01-11 06:40       40  purge        with scrub
    2027-01-11 06:40  2027-01-11 07:00       20  purge        with natural PP
    2027-01-11 07:00  2027-01-11 07:15       15  load resin   black to clear
    2027-01-11 07:15  2027-01-11 08:45       90  run          J104 (cup, clear), due 2027-01-12 24:00
    2027-01-11 08:45  2027-01-11 09:15       30  change mold  cup to lid
    2027-01-11 09:15  2027-01-11 11:15      120  run          J102 (lid, clear), due 2027-01-11 12:00
    ...

    5 jobs, done at 2027-01-11 23:05, with 245 minutes of changeover.
    No order is better.
    Every job is on time.

Late jobs are listed at the end. The exit code is 0 if every job is on time, 1 if some are late, 2
for bad input, 3 if it has no allowed order, and 4 if output was lost.

The files are CSV with a header row. Lengths of time are whole minutes.

| Option | Columns | Meaning |
|-|-|-|
| `--jobs` | `id,mold,resin,run_minutes,due` | `due` is like `2027-01-11 12:00`, or a date alone for the end of that day. |
| `--machine` | `start,mold,resin` | One row: when the machine is free, and what's on it. |
| `--molds` | `from,to,minutes` | `*` is any mold. An exact row wins, then `*,to`, then `from,*`, then `*,*`. |
| `--purges` | `from,to,via,load_minutes` | One row for each allowed direction. `via` is empty, or the purge materials in order, as in `scrub:40; natural PP:20`. Then the new resin is loaded, for `load_minutes`. |

## The library

`sequencer.plan(problem)` takes a `Problem` (src/problem.stet) and returns a `Plan` with its
`Timeline` (src/timeline.stet), or fails with `BadInput` or `NoOrder`. It reads no files and no
clock, and its times are minutes from any origin. `timeline.lay_out(problem, order)` gives the
timeline of an order that you chose. [example/demo.stet](example/demo.stet) is a whole program.

## How it searches

- **Up to 16 jobs** get the best possible order, in about a second at most.
- **Longer lists** get batched drafts, which simulated annealing improves. That can miss the best
  order, and can leave jobs late that needn't be, most of all if the due dates have almost no slack or
  most transitions are forbidden. It takes about 2 s for 100 jobs, 15 s for 1,000, 20 s for 10,000
  and a minute for 100,000. `--effort N`, or `plan`'s second argument, scales that. The default is 4,
  and 0 gives just the draft, which takes a minute and 1 GB for a million jobs.
- With a long list and a very sparse table, the search for any allowed order may give up. It then
  says that there may still be one. Memory grows with the square of the number of resins.

## What's proved and what's tested

**Proved** of every timeline that the library returns:
- Each job runs for its full time, after a mold change and purge that take their full times.
- The purge materials are exactly the table's, in its order, each for its own time.
- The steps follow one another with no gap or overlap, from the machine's starting time and setup.
- The late list has exactly the jobs that end after they're due, and the changeover total is right.

It's also proved that comparing two scores never favors less changeover over fewer late jobs, or,
with equally many, over fewer minutes late.

**Checked on every call,** with a proof that no timeline gets past the check: each job appears
exactly once, and no transition is forbidden.

**Only tested:**
- That up to 16 jobs get the best order, and that "no order is allowed" is true. These are compared
  with trying every order, on lists of up to 6 jobs.
- How good the order of a longer list is, and the scores that the search compares.
- Which row of the mold table applies.
- Reading the files, and printing. A script checks printed timelines of up to 50,000 jobs against
  their input.
