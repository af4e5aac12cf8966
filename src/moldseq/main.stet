// The command: reads a problem from four CSV files, and prints its timeline.
import cli
import io
import moldseq { Problem }
import system
import ./input
import ./report

// Orders one injection molding machine's jobs, and prints the timeline. Exits with 0 if every job
// is on time, 1 if some are late, 2 for bad input, 3 if it has no order, and 4 if output was lost.
data Options {
  jobs: cli.File,                                   // CSV with id, mold, resin, run_minutes, due
  machine: cli.File,                                // CSV with start, mold, resin
  molds: cli.File,                                  // CSV with from, to, minutes
  purges: cli.File,                                 // CSV with from, to, via, load_minutes
  effort: moldseq.Effort = moldseq.default_effort,  // how long to search, for over 16 jobs
}

Options is cli.Cli

table Exit    | code: u8 {
  on_time     | 0
  late        | 1
  bad_input   | 2
  no_order    | 3
  output_lost | 4
}

data Failure { exit: Exit, message: Text }

fn read_file<T: Owned>(file: cli.File, parse: fn(Str) -> T fails input.BadFile) -> T {
  text = io.read_text(file.path()) catch e {
    fail Failure { exit: :bad_input, message: e.unquoted() }
  }

  parse(text) catch e {
    fail Failure { exit: :bad_input, message: "{file}: {e.message}" }
  }
}

fn read_problem(options: Options) -> Problem {
  jobs = read_file(options.jobs, input.read_jobs)
  (start, setup) = read_file(options.machine, input.read_machine)
  mold_changes = read_file(options.molds, input.read_mold_changes)
  purges = read_file(options.purges, input.read_purges)
  Problem { jobs, start, setup, mold_changes, purges }
}

fn run(options: Options) -> Exit {
  problem = read_problem(options)
  plan = moldseq.plan(problem, options.effort) catch e {
    fail match e {
      moldseq.BadInput(why) => Failure { exit: :bad_input, message: report.bad_input_text(why) }
      moldseq.NoOrder(why) => Failure { exit: :no_order, message: report.no_order_text(why) }
    }
  }

  text = report.plan_text(plan) catch _ {
    fail Failure { exit: :bad_input, message: "the jobs would run past the year 9999" }
  }

  io.with_stdout(add => add(text)) catch e {
    fail Failure { exit: :output_lost, message: "the output is incomplete: {e}" }
  }

  if plan.timeline.late_jobs.is_empty() { :on_time } else { :late }
}

fn main() -> u8 {
  options = cli.read<Options>("moldseq") catch e { return cli.report(e) }
  exit = run(options) catch failure {
    return io.report(failure.exit.code, "moldseq: {system.unquoted_line(failure.message)}")
  }

  exit.code
}
