// Runs the real main on a simulated machine. The tests here are of the command itself: its options,
// its files and its exit codes. Other files use the helpers to test what it plans and draws.
import server/scenarios { CommandResult, read_file, run_command, write_file }
import ./audit
import ./fixtures { hall }
import ./projector { Film, Sight }
import ./rehearsal
import ./viewer

// A show of ten lines, with nothing wrong in it.
const one_hat = """
  pace: 1
  stage: 2 2, 10 8
  door L: 2 4
  station West: 0 4
  path: L, West
  helper Sam
  garment hat: on 3, off 2, covers head
  role Page: hat
  actor Ada
    plays Page: enters 0:00 L, exits 1:00 L
  """

pub const on_time = "Quick changes\nEvery entrance is on time.\n"

// Plays the scene on a machine that has this text in the file `play`.
pub fn with_show(text: Str, scene: fn()) {
  scenarios.run(main, autostart: false, files: [("play", text)], scene)
}

pub fn saved(name: Str) -> Text { read_file("out/{name}") else panic("{name} wasn't saved") }

// Plans the show, expects this report and the exit code that goes with it, and has the plan, the
// sheets and the picture checked. Returns the running order.
pub fn expect_report(text: Str, tries: Size = 8000, report: Str) -> ignorable Text {
  exit_code = if report.contains(" s late as ") { 1 } else { 0 }
  var running_order = ""
  with_show(text, () => {
    expect run_command("play out --tries {tries}") == CommandResult { exit_code, stdout: report }
    running_order = saved("running-order.txt")
    show = reader.read(text)
    plan = search.best_plan(show, needs.of(show), tries)
    audit.check(show, plan)
    rehearsal.check(show, saved("set-out.txt"), running_order, report)
    viewer.check(show, plan, Playback { from: 0, until: none, speed: 5 }, saved("floor-plan.svg"))
  })

  running_order
}

// A picture of just one moment, its floor plan, and how the command that saved it ended.
pub data Still { film: Film, floor: Sight, result: CommandResult }

pub fn still(text: Str, time: Str, tries: Size = 0) -> Still {
  var taken: Still? = none
  with_show(text, () => {
    result = run_command("play out --tries {tries} --from {time} --until {time}")
    film = projector.load(saved("floor-plan.svg"))
    taken = Still { film, floor: film.floor_at(0.0), result }
  })

  taken else panic("the scene was played")
}

test "a show that runs on time exits with 0" with scenarios {
  with_show("{hall}\n{fixtures.one_scene}", () => {
    expect run_command("play out") == CommandResult { stdout: on_time }
    expect read_file("out/set-out.txt") is some(list) and list.contains("[ ] Ada, at L: hat")
    expect read_file("out/running-order.txt") is not none
  })
}

test "a late entrance is reported, and exits with 1" with scenarios {
  with_show("{hall}\n{fixtures.swap.replace("1:40 R", "1:10 R")}", () => {
    result = run_command("play out --tries 800")
    expect result.exit_code == 1
      and result.stdout.contains("1:10  Ben is 16 s late as Prince, at R.")
  })
}

test "bad input exits with 2, and says where" with scenarios {
  with_show("{hall}\npath: L, Attic", () => {
    expect run_command("play out") == CommandResult {
      exit_code: 2,
      stderr: "quickchange: play:9: no place named \"Attic\" is declared above this line\n",
    }

    expect run_command("x out")
      == CommandResult { exit_code: 2, stderr: "quickchange: \"x\": no such file or folder\n" }
  })
}

test "two actors on stage in one garment are refused, with the later one's line" with scenarios {
  with_show("{one_hat}\nactor Ben\nplays Page: enters 0:59 L, exits 2:00 L", () => {
    expect run_command("play out") == CommandResult {
      exit_code: 2,
      stderr: "quickchange: play:12: Ben needs \"hat\", but Ada wears it on stage until 1:00. "
        + "Declare a second garment if there are two\n",
    }
  })
}

test "a door that can't be reached is refused, even if nobody uses it" with scenarios {
  with_show("{one_hat}\ndoor Trap: 6 8", () => {
    expect run_command("play out") == CommandResult {
      exit_code: 2,
      stderr: "quickchange: play: the show needs a path between \"L\" and \"Trap\"\n",
    }
  })
}

test "an --until that's just a second before --from exits with 2" with scenarios {
  with_show(one_hat, () => {
    result = run_command("play out --from 0:30 --until 0:29")
    expect result.exit_code == 2 and result.stdout == ""
    expect result.stderr.contains("--until is before --from")
  })
}

test "the show's own file is never replaced" with scenarios {
  text = "{hall}\n{fixtures.one_scene}"
  with_show(text, () => {
    write_file("set-out.txt", text)
    expect run_command("set-out.txt .").exit_code == 2 and read_file("set-out.txt") == text
  })
}

test "a folder that can't be made exits with 3, and no report is printed" with scenarios {
  with_show(each("{hall}\n{fixtures.one_scene}", "{one_hat}"), () => {
    result = run_command("play play/out")
    expect result.exit_code == 3 and result.stdout == ""
  })
}

test "one change can be played in real time" with scenarios {
  with_show("{hall}\n{fixtures.swap}", () => {
    expect run_command("play out --tries 0 --from 1:00 --until 1:20 --speed 1").exit_code == 1

    // That's a frame for each of 21 seconds, and a pause of 3 s.
    expect read_file("out/floor-plan.svg") is some(svg) and svg.contains("dur='24.000s'")
    expect run_command("play out --from 2:00 --until 1:00").stderr
      .contains("--until is before --from")
    expect run_command("play out --from 90").stderr.contains("must be a time such as 12:30")
  })
}

test "a long step takes just as long to watch, and the clock shows every second" with scenarios {
  text = """
    {fixtures.palace.cut_text("\ngarment").0}
    garment dress: on 10, off 10, covers torso legs
    garment wig: on 180, off 20, covers head
    role Maid: dress
    role Queen: dress, wig
    actor Ada
    plays Maid: enters 0:00 L, exits 1:00 L
    plays Queen: enters 4:10 L, exits 5:00 L
    """
  with_show(text, () => {
    expect run_command("play out --tries 800 --from 1:02 --until 4:02 --speed 1")
      == CommandResult { stdout: on_time }

    film = projector.load(saved("floor-plan.svg"))
    expect film.seconds == 184.0
    for second in 0..=180 {
      expect film.at(F64(second) + 0.5).find("clock")?.readout() == clock.text(62 + second)
    }
  })
}

test "what's saved, what's printed and the exit code all describe one sound plan" (
  seed: u32,
  from: u8?,
  length: u8?,
  speed: Speed?,
) with scenarios {
  start = Int(from else 0)
  playback = Playback {
    from: start,
    until: length.map(seconds => start + seconds),
    speed: speed else 5,
  }

  var command = "play out --tries 80"
  if from is not none { command.add(" --from {clock.text(start)}") }
  if playback.until is some(until) { command.add(" --until {clock.text(until)}") }
  if speed is some(times) { command.add(" --speed {times}") }

  show = fixtures.random_show(seed)
  with_show(fixtures.random_script(seed), () => {
    result = run_command(command)
    rehearsal.check(show, saved("set-out.txt"), saved("running-order.txt"), result.stdout)
    expect result.exit_code == if result.stdout.contains(" s late as ") { 1 } else { 0 }
    viewer.check(
      show,
      search.best_plan(show, needs.of(show), 80),
      playback,
      saved("floor-plan.svg"),
    )
  })
}

// Changes one byte of the example, or cuts it short there.
test "a damaged show is either planned or refused" (position: u16, new_byte: u8?) {
  var bytes = copy fixtures.cinderella.bytes
  index = Int(position) % bytes.size
  if new_byte is some(byte) { bytes[index] = byte } else { bytes.truncate(index) }
  show = reader.read(bytes.utf8_lossy()) catch _ { return }
  demands = needs.of(show) catch _ { return }
  audit.check(show, search.best_plan(show, demands, 0))
}

test "the longest times and distances are planned and drawn" with scenarios {
  text = """
    pace: 0.01
    stage: 0 0, 0 0
    door D: -10000 -10000
    station S: 10000 10000
    path: D, S
    helper Sam
    garment armour: on 86400, off 86400
    garment smock: on 86400, off 0
    role Knight: armour
    role Serf: smock
    actor Ada
    plays Knight: enters 0:00 D, exits 23:59:58 D
    plays Serf: enters 23:59:59 D, exits 24:00:00 D
    """
  with_show(text, () => {
    // Each way takes 2,828,428 s, and the change takes 172,800 s.
    expect run_command("play out --tries 80").stdout.contains("Ada is 5829655 s late")
  })
}
