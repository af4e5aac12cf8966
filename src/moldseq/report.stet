// Writes a plan, or the reason that there's none, for a person to read.
import moldseq { BadInput, Entry, NoOrder, Plan, Span }
import printf
import unicode
import ./clock

pub data PastTheCalendar {}

pub fn plan_text(plan: Plan) -> Text {
  entries = plan.timeline.entries
  last = entries.last() else return "There are no jobs.\n"
  var rows: List<List<Text>> = [["start", "end", "minutes", "step", "detail"]]
  for entry in entries { add_rows(edit rows, entry) }

  var text = unicode.format_table(rows, [:left, :left, :right])
  text.add("\n{entries.size.with_noun("job", "jobs")}, done at {time_text(last.run.end)}, ")
  text.add("with {minutes_text(plan.timeline.changeover_minutes)} of changeover.\n")
  text.add(
    if plan.is_optimal { "No order is better.\n" } else { "This is the best order found.\n" }
  )

  late_jobs = plan.timeline.late_jobs
  if late_jobs.is_empty() { return text + "Every job is on time.\n" }
  text.add("{late_jobs.size.with_noun("job is", "jobs are")} late:\n")
  for late in late_jobs {
    text.add("  {printf.replace_control_chars(late.id)}, by {minutes_text(late.minutes_late)}\n")
  }

  text
}

// A change is shown even if it takes no time, since someone still has to make it.
fn add_rows(edit rows: List<List<Text>>, entry: Entry) {
  job = entry.job
  if entry.from.mold != job.mold {
    rows.push(row(entry.mold_change, "change mold", "{entry.from.mold} to {job.mold}"))
  }

  for step in entry.purge_steps { rows.push(row(step.span, "purge", "with {step.material}")) }
  if entry.from.resin != job.resin or entry.resin_load.minutes() > 0 or entry.purge_steps.size > 0 {
    rows.push(row(entry.resin_load, "load resin", "{entry.from.resin} to {job.resin}"))
  }

  mark = if entry.run.end > job.due { ", LATE" } else { "" }
  rows.push(
    row(entry.run, "run", "{job.id} ({job.mold}, {job.resin}), due {due_text(job.due)}{mark}")
  )
}

fn row(span: Span, step: Str, detail: Str) -> List<Text> {
  [time_text(span.start), time_text(span.end), "{span.minutes()}", step, detail]
}

fn time_text(minutes: Int) -> Text { clock.format(minutes) else fail PastTheCalendar {} }

// The end of a day is shown as that day's 24:00, so a job that's due on a date shows that date.
fn due_text(due: Int) -> Text {
  if clock.format(due - 1)?.strip_suffix("23:59") is some(day) {
    "{day}24:00"
  } else {
    time_text(due)
  }
}

fn minutes_text(minutes: Int) -> Text { minutes.with_noun("minute", "minutes") }

pub fn bad_input_text(problem: BadInput) -> Text {
  match problem {
    :duplicate_job(id) => "two jobs have the id {id}"
    :no_mold_change_time(from, to) => "there's no time for the mold change from {from} to {to}"
    :too_long => "the times are too large to add up"
  }
}

pub fn no_order_text(reason: NoOrder) -> Text {
  match reason {
    :impossible(some(:unreachable(resin))) =>
      "no order is allowed: no listed transitions lead from the machine's resin to {resin}"
    :impossible(some(:exclusive(first, second))) =>
      "no order is allowed: no listed transitions lead from {first} to {second}, or the other way"
    :impossible(none) => "no order is allowed: each one needs a transition that isn't listed"
    :gave_up => "no allowed order was found, though there may be one: try listing more transitions"
  }
}
