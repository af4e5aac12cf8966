# Notes

## Open questions about the spec
- **How hard must a long list try to meet its due dates?** The spec puts due dates first, and leaves
  the search to the builder. Above 16 jobs we can't try every order, so a job can be late although
  another order, perhaps with more changeover, has it on time. That has been seen with 40 jobs and a
  sparse table, even at effort 100. Rule 6 says what does hold. We may also find no order at all
  although one is allowed, which has been seen with 25 resins.
- **Which order is best when some job has to be late?** The spec only says that due dates come first.
  We take the fewest late jobs, then the fewest minutes late in total, then the least changeover. So
  one job may be made very late to keep two others on time.
- **Does a purge's time include its intermediate materials?** We take it that it doesn't. Each
  material has its own time, and these are added to the time for loading the new resin.
- **Is a missing mold change forbidden, as a missing resin transition is?** We take it for a gap in
  the data, and refuse the input, naming the two molds. We do so even if the purge table would never
  let those two molds' jobs run one after the other.
- **Can a purge overlap a mold change?** We take it that it can't. The mold is changed first.

## Rules that must always hold
1. Every job I hand in is run exactly once, for its full run time.
2. The machine never goes from one resin to another unless my table lists that direction, and that
   includes the resin it starts with.
3. Every purge material I listed is run, in my order and for its full time, however urgent the job.
4. The times add up: every mold change and purge is counted, and nothing overlaps.
5. Every late job is named, and no job that's on time is.
6. A due date is never given up to save changeover time. An order is less late if it has fewer late
   jobs, or as many and fewer minutes late. However much changeover it would take:
   - Up to 16 jobs, no allowed order is less late than my plan.
   - Up to 1,000 jobs, with an effort of 1 or more, moving one job to another place never gives an
     allowed order that's less late.
   - At any length and effort, running the jobs as I listed them, or by due date, is never less
     late. If either of those is allowed, I'm never told that no order was found.
7. I'm told that no order exists, or that an order is the best possible, only when that's true.

## Other rules that a user would notice
- A job that ends exactly when it's due is on time.
- The machine runs without breaks, and the command's times have no time zone or clock changes.
- Staying with a resin takes no purge, unless the table has a row from that resin to itself.
- Rows of the purge table aren't chained. With only A to B and B to C listed, going from A to C takes
  a job in B between them.
- Keeping a mold takes no time, and the command refuses a row that says otherwise.
- A machine with no mold or an empty barrel is given a name for that, such as `none`, which the
  tables treat like any other.
- Names are compared exactly, including case, once any kind of space around them is dropped. A purge
  material's name can't have `:` or `;` in the command's files.
- A repeated job id, or a repeated row in either table, is refused.
- Columns may come in any order or case, and extra ones are ignored, but no two may share a name.
- Times in the files have two-digit hours, from 00 to 23. The end of a day is printed as 24:00, but
  is written as the date alone.
- The same input and effort always give the same plan, and more effort never gives a worse one.
- The search for an allowed order gives up once it has strung together 50,000 changes of resin. The
  jobs are then tried as listed and by due date.
- The command refuses a plan that would run past the year 9999.
