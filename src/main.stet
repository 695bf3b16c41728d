// quickchange SHOW FOLDER
//
// Plans a play's costume changes, saves the plan in a folder, and reports any late entrance.
import cli
import io
import system
import ./cast { Playback }
import ./clock
import ./lateness
import ./needs { Needs }
import ./picture
import ./plan { Plan }
import ./reader
import ./reel { Speed }
import ./rules
import ./search
import ./sheets
import ./show { Mistake, Show }

// The search keeps some memory for each try, and a billion take an hour or more.
type Tries = Int where 0 <= it <= 1_000_000_000

// Plans the costume changes of the play in SHOW, and saves the plan in FOLDER. Exits with 1 if an
// entrance is late.
data Options {
  show: cli.File,
  folder: cli.File,
  tries: Tries = 200_000,                        // how many plans to try
  from: clock.Time = clock.Time { seconds: 0 },  // where in the show the animation starts
  until: clock.Time?,                            // where it stops, if not at the end
  speed: Speed = 5,                              // how many times faster than life it plays
} where (until?.seconds else from.seconds) >= from.seconds, "--until is before --from"

Options is cli.Cli {
  show as "SHOW", folder as "FOLDER", from as "--from TIME", until as "--until TIME"
}

table Outcome  | exit_code: u8 {
  on_time      | 0
  late         | 1
  bad_input    | 2
  write_failed | 3
}

data Failure { outcome: Outcome, message: Text }

fn run(options: Options) -> Outcome {
  text = io.read_text(options.show.path()) catch e {
    fail Failure { outcome: :bad_input, message: "{e}" }
  }

  show = reader.read(text) catch mistake { fail refusal(options.show, mistake) }
  demands = needs.of(show) catch mistake { fail refusal(options.show, mistake) }
  plan = search.best_plan(show, demands, options.tries)
  publish(options, show, demands, plan)
  if plan.late_entrances().is_empty() { :on_time } else { :late }
}

// All that's saved or printed about a plan goes through here.
fn publish(options: Options, show: Show, demands: Needs, plan: Plan) {
  proved require needs.cover_script(show, demands.changes), rules.are_kept(show, demands, plan)

  playback = Playback {
    from: options.from.seconds,
    until: options.until.map(time => Int(time.seconds)),
    speed: options.speed,
  }

  files: List<(Text, Text)> = [
    ("floor-plan.svg", picture.draw(show, plan, playback)),
    ("set-out.txt", sheets.set_out_list(show, plan)),
    ("running-order.txt", sheets.running_order(show, demands, plan)),
  ]
  {
    save(options, files)
    io.write_stdout(lateness.report(show, demands, plan))
  } catch io.Error(e) {
    fail Failure { outcome: :write_failed, message: "{e}" }
  }
}

fn save(options: Options, files: [(Text, Text)]) {
  folder = options.folder.path()
  io.make_folders(folder)
  for (name, _) in files {
    if io.is_same_file(options.show.path(), "{folder}/{name}") {
      fail Failure {
        outcome: :bad_input,
        message: "saving {name} would replace the show's own file",
      }
    }
  }

  for (name, contents) in files { io.save("{folder}/{name}", contents) }
}

fn refusal(file: cli.File, mistake: Mistake) -> Failure {
  line = mistake.line.map(number => ":{number}") else ""
  Failure { outcome: :bad_input, message: "{file.text()}{line}: {mistake.message}" }
}

fn main() -> u8 {
  options = cli.read<Options>("quickchange") catch e { return cli.report(e) }
  outcome = run(options) catch failure {
    return io.report(
      failure.outcome.exit_code,
      "quickchange: {system.unquoted_line(failure.message)}",
    )
  }

  outcome.exit_code
}
