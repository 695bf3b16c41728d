// These tests run the real main on a simulated machine.
import server/scenarios { CommandResult, read_file, run_command, write_file }
import ./audit
import ./fixtures { hall }
import ./projector
import ./rehearsal
import ./viewer

fn with_show(text: Str, scene: fn()) {
  scenarios.run(main, autostart: false, files: [("play", text)], scene)
}

test "a show that runs on time exits with 0" with scenarios {
  with_show("{hall}\n{fixtures.one_scene}", () => {
    expect run_command("play out")
      == CommandResult { stdout: "Quick changes\nEvery entrance is on time.\n" }
    expect read_file("out/set-out.txt") is some(list) and list.contains("[ ] Ada, at L: hat")
    expect read_file("out/running-order.txt") is not none
  })
}

test "a late entrance is reported, and exits with 1" with scenarios {
  with_show("{hall}\n{fixtures.swap.replace("1:40 R", "1:10 R")}", () => {
    result = run_command("play out --tries 800")
    expect result.exit_code == 1
      and result.stdout.contains("1:10  Ben is 16 s late as Prince, at R.")
  })
}

fn expect_late(text: Str, report: Str) {
  with_show(text, () => {
    expect run_command("play out --tries 800") == CommandResult { exit_code: 1, stdout: report }
    show = reader.read(text)
    plan = search.best_plan(show, needs.of(show), 800)
    rehearsal.check(show, saved("set-out.txt"), saved("running-order.txt"), report)
    viewer.check(show, plan, Playback { from: 0, until: none, speed: 5 }, saved("floor-plan.svg"))
  })
}

test "an actor who misses a whole scene still has to cross the stage" with scenarios {
  text = """
    {fixtures.palace}
    actor Ada
    plays Queen: enters 0:00 L, exits 1:00 L
    plays Herald: enters 1:15 L, exits 1:30 R
    plays Herald: enters 1:40 R, exits 2:30 R
    """
  expect_late(text, """
    Quick changes
    2 late entrances, with 25 s missing.

    1:15  Ada is 19 s late as Herald, at L.
      Has 15 s and needs 34 s: 4 s walking, 30 s changing.
      No plan can do better.

    1:40  Ada is 6 s late as Herald, at R.
      Has 10 s and needs 16 s: 16 s still late from the scene before.
      With a prompt exit, the nearest station and no waiting, it would be on time.

    """)
}

test "so does one who misses part of it, and the slanting line is rounded up" with scenarios {
  text = """
    {fixtures.palace.replace("R: 14 4", "R: 14 7")}
    actor Ada
    plays Queen: enters 0:00 L, exits 1:00 L
    plays Herald: enters 1:15 L, exits 1:40 R
    plays Herald: enters 2:12 L, exits 3:00 L
    """
  expect_late(text, """
    Quick changes
    2 late entrances, with 20 s missing.

    1:15  Ada is 19 s late as Herald, at L.
      Has 15 s and needs 34 s: 4 s walking, 30 s changing.
      No plan can do better.

    2:12  Ada is 1 s late as Herald, at L.
      Has 32 s and needs 33 s: 7 s still late from the scene before, 26 s walking.
      With a prompt exit, the nearest station and no waiting, it would be on time.

    """)
}

test "a scene that's shorter than the walk is crossed in its own length" with scenarios {
  text = """
    {fixtures.palace}
    actor Ada
    plays Queen: enters 0:00 L, exits 1:00 L
    plays Herald: enters 1:15 L, exits 1:20 R
    plays Herald: enters 1:35 R, exits 2:30 R
    """
  expect_late(text, """
    Quick changes
    2 late entrances, with 23 s missing.

    1:15  Ada is 19 s late as Herald, at L.
      Has 15 s and needs 34 s: 4 s walking, 30 s changing.
      No plan can do better.

    1:35  Ada is 4 s late as Herald, at R.
      Has 15 s and needs 19 s: 19 s still late from the scene before.
      With a prompt exit, the nearest station and no waiting, it would be on time.

    """)
}

test "a scene by one door takes no time to cross, and a short one on time ends on cue"
    with scenarios {
  text = """
    {fixtures.palace}
    actor Ada
    plays Queen: enters 0:00 L, exits 1:00 L
    plays Herald: enters 1:15 L, exits 1:30 L
    plays Herald: enters 1:34 L, exits 1:37 R
    plays Herald: enters 1:37 R, exits 2:30 R
    """
  expect_late(text, """
    Quick changes
    1 late entrance, with 19 s missing.

    1:15  Ada is 19 s late as Herald, at L.
      Has 15 s and needs 34 s: 4 s walking, 30 s changing.
      No plan can do better.

    """)
}

test "a garment isn't free until its wearer has crossed the stage" with scenarios {
  text = """
    {fixtures.palace}
    helper Jo
    actor Ada
    plays Queen: enters 0:00 L, exits 1:00 L
    plays Herald: enters 1:15 L, exits 1:30 R
    actor Ben
    plays Herald: enters 2:00 R, exits 3:00 R
    """
  expect_late(text, """
    Quick changes
    2 late entrances, with 24 s missing.

    1:15  Ada is 19 s late as Herald, at L.
      Has 15 s and needs 34 s: 4 s walking, 30 s changing.
      No plan can do better.

    2:00  Ben is 5 s late as Herald, at R.
      Has 120 s and needs 125 s: 2 s walking, 10 s changing, 113 s waiting for the tabard.
      With a prompt exit, the nearest station and no waiting, it would be on time.

    """)
}

test "the report says how much of a wait for a borrowed garment is certain" with scenarios {
  text = """
    {fixtures.palace}
    helper Jo
    actor Ada
    plays Queen: enters 0:00 L, exits 1:00 L
    plays Herald: enters 1:15 L, exits 1:30 R
    actor Ben
    plays Herald: enters 1:45 R, exits 3:00 R
    """
  expect_late(text, """
    Quick changes
    2 late entrances, with 39 s missing.

    1:15  Ada is 19 s late as Herald, at L.
      Has 15 s and needs 34 s: 4 s walking, 30 s changing.
      No plan can do better.

    1:45  Ben is 20 s late as Herald, at R.
      Has 105 s and needs 125 s: 2 s walking, 10 s changing, 113 s waiting for the tabard.
      At least 4 s would be missing in any plan: the script has Ada in the tabard until 1:30.

    """)
}

test "the stage is crossed at the show's pace" with scenarios {
  text = """
    {fixtures.palace.replace("pace: 1", "pace: 2")}
    actor Ada
    plays Queen: enters 0:00 L, exits 1:00 L
    plays Herald: enters 1:15 L, exits 1:30 R
    plays Herald: enters 1:36 R, exits 2:30 R
    """
  expect_late(text, """
    Quick changes
    2 late entrances, with 19 s missing.

    1:15  Ada is 17 s late as Herald, at L.
      Has 15 s and needs 32 s: 2 s walking, 30 s changing.
      No plan can do better.

    1:36  Ada is 2 s late as Herald, at R.
      Has 6 s and needs 8 s: 8 s still late from the scene before.
      With a prompt exit, the nearest station and no waiting, it would be on time.

    """)
}

test "bad input exits with 2, and says where" with scenarios {
  with_show("{hall}\npath: L, Attic", () => {
    expect run_command("play out") == CommandResult {
      exit_code: 2,
      stderr: "quickchange: play:9: no place named \"Attic\" is declared above this line\n",
    }

    expect run_command("x out")
      == CommandResult { exit_code: 2, stderr: "quickchange: \"x\": no such file or folder\n" }
  })
}

test "the show's own file is never replaced" with scenarios {
  text = "{hall}\n{fixtures.one_scene}"
  with_show(text, () => {
    write_file("set-out.txt", text)
    expect run_command("set-out.txt .").exit_code == 2 and read_file("set-out.txt") == text
  })
}

test "a folder that can't be made exits with 3" with scenarios {
  with_show("{hall}\n{fixtures.one_scene}", () => {
    expect run_command("play play/out").exit_code == 3
  })
}

test "one change can be played in real time" with scenarios {
  with_show("{hall}\n{fixtures.swap}", () => {
    expect run_command("play out --tries 0 --from 1:00 --until 1:20 --speed 1").exit_code == 1

    // That's a frame for each of 21 seconds, and a pause of 3 s.
    expect read_file("out/floor-plan.svg") is some(svg) and svg.contains("dur='24.000s'")
    expect run_command("play out --from 2:00 --until 1:00").stderr
      .contains("--until is before --from")
    expect run_command("play out --from 90").stderr.contains("must be a time such as 12:30")
  })
}

test "a long step takes just as long to watch, and the clock shows every second" with scenarios {
  text = """
    {fixtures.palace.cut_text("\ngarment").0}
    garment dress: on 10, off 10, covers torso legs
    garment wig: on 180, off 20, covers head
    role Maid: dress
    role Queen: dress, wig
    actor Ada
    plays Maid: enters 0:00 L, exits 1:00 L
    plays Queen: enters 4:10 L, exits 5:00 L
    """
  with_show(text, () => {
    expect run_command("play out --tries 800 --from 1:02 --until 4:02 --speed 1")
      == CommandResult { stdout: "Quick changes\nEvery entrance is on time.\n" }

    film = projector.load(saved("floor-plan.svg"))
    expect film.seconds == 184.0
    for second in 0..=180 {
      expect film.at(F64(second) + 0.5).find("clock")?.readout() == clock.text(62 + second)
    }
  })
}

fn saved(name: Str) -> Text { read_file("out/{name}") else panic("{name} wasn't saved") }

test "what's saved, what's printed and the exit code all describe one sound plan" (
  seed: u32,
  from: u8?,
  length: u8?,
  speed: Speed?,
) with scenarios {
  start = Int(from else 0)
  playback = Playback {
    from: start,
    until: length.map(seconds => start + seconds),
    speed: speed else 5,
  }

  var command = "play out --tries 80"
  if from is not none { command.add(" --from {clock.text(start)}") }
  if playback.until is some(until) { command.add(" --until {clock.text(until)}") }
  if speed is some(times) { command.add(" --speed {times}") }

  show = fixtures.random_show(seed)
  with_show(fixtures.random_script(seed), () => {
    result = run_command(command)
    rehearsal.check(show, saved("set-out.txt"), saved("running-order.txt"), result.stdout)
    expect result.exit_code == if result.stdout.contains(" s late as ") { 1 } else { 0 }
    viewer.check(
      show,
      search.best_plan(show, needs.of(show), 80),
      playback,
      saved("floor-plan.svg"),
    )
  })
}

// Changes one byte of the example, or cuts it short there.
test "a damaged show is either planned or refused" (position: u16, new_byte: u8?) {
  var bytes = copy fixtures.cinderella.bytes
  index = Int(position) % bytes.size
  if new_byte is some(byte) { bytes[index] = byte } else { bytes.truncate(index) }
  show = reader.read(bytes.utf8_lossy()) catch _ { return }
  demands = needs.of(show) catch _ { return }
  audit.check(show, search.best_plan(show, demands, 0))
}

test "the longest times and distances are planned and drawn" with scenarios {
  text = """
    pace: 0.01
    stage: 0 0, 0 0
    door D: -10000 -10000
    station S: 10000 10000
    path: D, S
    helper Sam
    garment armour: on 86400, off 86400
    garment smock: on 86400, off 0
    role Knight: armour
    role Serf: smock
    actor Ada
    plays Knight: enters 0:00 D, exits 23:59:58 D
    plays Serf: enters 23:59:59 D, exits 24:00:00 D
    """
  with_show(text, () => {
    // Each way takes 2,828,428 s, and the change takes 172,800 s.
    expect run_command("play out --tries 80").stdout.contains("Ada is 5829655 s late")
  })
}
