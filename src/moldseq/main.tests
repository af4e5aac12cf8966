// These tests run the real main on a simulated machine.
import server/scenarios { CommandResult, run_command, write_file }

const arguments = "--jobs jobs.csv --machine machine.csv --molds molds.csv --purges purges.csv"

const purges = """
  from,to,via,load_minutes
  black,clear,scrub:40; natural:20,15
  black,white,,50
  clear,black,,0

  """

fn with_shop(scene: fn()) {
  scenarios.run(
    main,
    autostart: false,
    files: [
      ("machine.csv", "start,mold,resin\n2027-01-06 22:00,cup,black\n"),
      ("molds.csv", "from,to,minutes\n*,lid,30\n*,cup,45\n"),
      ("purges.csv", purges),
    ],
    scene,
  )
}

fn run_jobs(rows: Str) -> CommandResult {
  write_file("jobs.csv", "id,mold,resin,run_minutes,due\n{rows}")
  run_command(arguments)
}

fn refused(exit_code: u8, message: Str) -> CommandResult {
  CommandResult { exit_code, stderr: "moldseq: {message}\n" }
}

test "the timeline shows every step, and names the late jobs" with scenarios {
  stdout = """
    start             end               minutes  step         detail
    2027-01-06 22:00  2027-01-06 22:30       30  change mold  cup to lid
    2027-01-06 22:30  2027-01-06 23:10       40  purge        with scrub
    2027-01-06 23:10  2027-01-06 23:30       20  purge        with natural
    2027-01-06 23:30  2027-01-06 23:45       15  load resin   black to clear
    2027-01-06 23:45  2027-01-07 00:45       60  run          rush (lid, clear), due 2027-01-06 24:00, LATE
    2027-01-07 00:45  2027-01-07 00:45        0  load resin   clear to black
    2027-01-07 00:45  2027-01-07 02:15       90  run          stock (lid, black), due 2027-01-08 12:00

    2 jobs, done at 2027-01-07 02:15, with 105 minutes of changeover.
    No order is better.
    1 job is late:
      rush, by 45 minutes

    """
  with_shop(() => {
    expect run_jobs("stock,lid,black,90,2027-01-08 12:00\nrush,lid,clear,60,2027-01-06\n")
      == CommandResult { exit_code: 1, stdout }
  })
}

test "a plan with nothing late exits with 0" with scenarios {
  with_shop(() => {
    outcome = run_jobs("a,cup,black,120,2027-01-06\n")
    expect outcome.exit_code == 0 and outcome.stdout.ends_with("Every job is on time.\n")
    expect not outcome.stdout.contains("LATE")
    expect run_jobs("") == CommandResult { stdout: "There are no jobs.\n" }
  })
}

test "bad input exits with 2" with scenarios {
  with_shop(() => {
    expect run_command(arguments) == refused(2, "jobs.csv: no such file or folder")
    expect run_jobs("a,,black,1,2027-01-06") == refused(2, "jobs.csv: line 2: mold is blank")
    expect run_jobs("a,cup,black,1,2027-01-06\n".repeat(2)) == refused(2, "two jobs have the id a")
    expect run_jobs("a,tray,black,1,2027-01-06")
      == refused(2, "there's no time for the mold change from cup to tray")
    expect run_jobs("a,cup,black,5000000000,9999-12-31")
      == refused(2, "the jobs would run past the year 9999")
  })
}

test "jobs that can't be ordered exit with 3" with scenarios {
  with_shop(() => {
    expect run_jobs("a,cup,red,1,2027-01-06") == refused(
      3,
      "no order is allowed: no listed transitions lead from the machine's resin to red",
    )
    expect run_jobs("a,cup,white,1,2027-01-06\nb,cup,clear,1,2027-01-06") == refused(
      3,
      "no order is allowed: no listed transitions lead from white to clear, or the other way",
    )
  })
}

test "a job's id can't put control characters on the terminal" with scenarios {
  with_shop(
    () => expect not run_jobs("a\u{1b}[2J,cup,black,1,2027-01-01").stdout.contains("\u{1b}")
  )
}
