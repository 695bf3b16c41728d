// quickchange SHOW
//
// Plans a play's costume changes, and reports any late entrance.
import cli
import io
import system
import ./lateness
import ./needs
import ./reader
import ./search
import ./show { Mistake }

// Plans the costume changes of the play in SHOW. Exits with 1 if an entrance is late.
data Options {
  show: cli.File,
  tries: Size = 200_000,  // how many plans to try
}

Options is cli.Cli { show as "SHOW" }

table Outcome  | exit_code: u8 {
  on_time      | 0
  late         | 1
  bad_input    | 2
  write_failed | 3
}

data Failure { outcome: Outcome, message: Text }

fn run(options: Options) -> Outcome {
  text = io.read_text(options.show.path()) catch e {
    fail Failure { outcome: :bad_input, message: "{e}" }
  }

  show = reader.read(text) catch mistake { fail refusal(options.show, mistake) }
  demands = needs.of(show) catch mistake { fail refusal(options.show, mistake) }
  plan = search.best_plan(show, demands, options.tries)

  io.write_stdout(lateness.report(show, demands, plan)) catch e {
    fail Failure { outcome: :write_failed, message: "{e}" }
  }

  if plan.late_entrances().is_empty() { :on_time } else { :late }
}

fn refusal(file: cli.File, mistake: Mistake) -> Failure {
  line = mistake.line.map(number => ":{number}") else ""
  Failure { outcome: :bad_input, message: "{file.text()}{line}: {mistake.message}" }
}

fn main() -> u8 {
  options = cli.read<Options>("quickchange") catch e { return cli.report(e) }
  outcome = run(options) catch failure {
    return io.report(
      failure.outcome.exit_code,
      "quickchange: {system.unquoted_line(failure.message)}",
    )
  }

  outcome.exit_code
}
