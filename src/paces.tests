// Shows whose helpers have paces of their own, run through the command.
import server/scenarios { CommandResult, read_file, run_command }
import ./main { expect_report, on_time, still, with_show }
import ./projector { Sight }

// From West to East by the corners, the stretches are 4, 24 and 4 m long.
const round_the_back = """
  pace: 1
  stage: 4 2, 24 8
  door L: 4 4
  door R: 24 4
  station West: 2 4
  station East: 26 4
  corner NW: 2 0
  corner NE: 26 0
  path: L, West, NW, NE, East, R
  """
const passage = "passage: West, East, 24"

// Ada is changed at West by 1:16, and Ben has to start at East by 1:34.
const two_sides = """
  garment smock: on 6, off 4, covers torso
  garment gown: on 10, off 5, covers torso
  garment apron: on 6, off 4, covers torso
  garment coat: on 10, off 5, covers torso
  role Maid: smock
  role Queen: gown
  role Cook: apron
  role Duke: coat
  actor Ada
    plays Maid: enters 0:00 L, exits 1:00 L
    plays Queen: enters 1:20 L, exits 3:00 L
  actor Ben
    plays Cook: enters 0:00 R, exits 1:30 R
    plays Duke: enters 1:50 R, exits 3:00 R
  """

const lent_crown = """
  garment shirt: on 6, off 4, covers torso
  garment gown: on 10, off 5, covers torso
  garment crown: on 3, off 2, covers head
  role King: shirt, crown
  role Beggar: shirt
  role Lady: gown
  role Queen: gown, crown
  actor Ben
    plays King: enters 0:00 L, exits 1:00 L
    plays Beggar: enters 1:10 L, exits 3:00 L
  actor Ada
    plays Lady: enters 0:00 R, exits 1:30 R
    plays Queen: enters 1:45 R, exits 3:00 R
  """

// Where the picture has Jo, in metres on the floor, going by the booths at 2 4 and 26 4.
fn where_jo_is(floor: Sight) -> (F64, F64) {
  west = floor.find("West") else panic("it's drawn")
  east = floor.find("East") else panic("it's drawn")
  jo = floor.find("Jo") else panic("she's drawn")
  scale = 24.0 / (east.x - west.x)
  ((2.0 + (jo.x - west.x) * scale).round(), (4.0 + (jo.y - west.y) * scale).round())
}

test "a fast helper gets round the back in time" with scenarios {
  expect_report("{round_the_back}\nhelper Jo: pace 2\n{two_sides}", report: on_time)
}

test "each stretch of a helper's walk is rounded up" with scenarios {
  text = "{round_the_back}\nhelper Jo: pace 1.8\n{two_sides}"
  expect_report(text, report: """
    Quick changes
    1 late entrance, with 2 s missing.

    1:50  Ben is 2 s late as Duke, at R.
      Has 20 s and needs 22 s: 4 s walking, 14 s changing, 4 s waiting for Jo.
      With a prompt exit, the nearest station and no waiting, it would be on time.

    """)
}

test "a fast helper goes round by the corners, though an actor would take the passage"
    with scenarios {
  text = "{round_the_back}\n{passage}\nhelper Jo: pace 2\n{two_sides}"
  expect_report(text, report: on_time)
  expect where_jo_is(still(text, "1:18", tries: 8000).floor) == (2.0, 0.0)
  expect where_jo_is(still(text, "1:24", tries: 8000).floor) == (14.0, 0.0)
  expect where_jo_is(still(text, "1:30", tries: 8000).floor) == (26.0, 0.0)
}

test "a slow helper takes the passage, in its set time" with scenarios {
  text = "{round_the_back}\n{passage}\nhelper Jo: pace 0.5\n{two_sides}"
  expect_report(text, report: """
    Quick changes
    1 late entrance, with 6 s missing.

    1:50  Ben is 6 s late as Duke, at R.
      Has 20 s and needs 26 s: 4 s walking, 14 s changing, 8 s waiting for Jo.
      With a prompt exit, the nearest station and no waiting, it would be on time.

    """)

  // She's half way along it, where it's drawn just behind the stage.
  expect where_jo_is(still(text, "1:28", tries: 8000).floor) == (14.0, 1.0)
}

test "a trip lasts as long as its helper takes" with scenarios {
  text = "{round_the_back}\nhelper Sam: pace 0.8\n{lent_crown}"
  running_order = expect_report(text, report: """
    Quick changes
    1 late entrance, with 4 s missing.

    1:45  Ada is 4 s late as Queen, at R.
      Has 15 s and needs 19 s: 4 s walking, 3 s changing, 12 s waiting for the crown.
      With a prompt exit, the nearest station and no waiting, it would be on time.

    """)
  expect running_order.contains("  1:04-1:44  Carry from West to East: crown\n")
}

test "a trip goes to the helper who can make it in time" with scenarios {
  text = "{round_the_back}\nhelper Sam: pace 0.8\nhelper Kit\n{lent_crown}"
  kits_duties = expect_report(text, report: on_time).cut_text("Kit's duties").1 else ""
  expect kits_duties.contains("  1:04-1:36  Carry from West to East: crown\n")
}

test "an actor keeps the show's pace, however fast their helper is" with scenarios {
  text = """
    {round_the_back}
    helper Jo: pace 4
    garment smock: on 6, off 4, covers torso
    garment gown: on 10, off 5, covers torso
    role Maid: smock
    role Queen: gown
    actor Ada
      plays Maid: enters 0:00 L, exits 1:00 L
      plays Queen: enters 1:45 R, exits 3:00 R
    """
  expect_report(text, report: """
    Quick changes
    1 late entrance, with 5 s missing.

    1:45  Ada is 5 s late as Queen, at R.
      Has 45 s and needs 50 s: 36 s walking, 14 s changing.
      No plan can do better.

    """)
}

test "a helper's pace of 0 is refused, with its line" with scenarios {
  with_show("{round_the_back}\nhelper Jo: pace 0\n{two_sides}", () => {
    expect run_command("play out") == CommandResult {
      exit_code: 2,
      stderr: "quickchange: play:10: \"0\" isn't a pace from 0.01 to 100 metres a second\n",
    }
  })
}

test "a pace without its colon is refused, with its line and the right form" with scenarios {
  with_show("{round_the_back}\nhelper Jo pace 0.5\n{two_sides.replace("1:50", "2:05")}", () => {
    expect run_command("play out") == CommandResult {
      exit_code: 2,
      stderr: "quickchange: play:10: a pace needs a colon before it, as in \"helper Jo: pace 2\"\n",
    }

    expect read_file("out/running-order.txt") is none
  })
}

test "a helper may be called Pace" with scenarios {
  with_show("{round_the_back}\nhelper Jo Pace\n{two_sides}", () => {
    expect run_command("play out --tries 8000") == CommandResult {
      exit_code: 1,
      stdout: """
        Quick changes
        1 late entrance, with 14 s missing.

        1:50  Ben is 14 s late as Duke, at R.
          Has 20 s and needs 34 s: 4 s walking, 14 s changing, 16 s waiting for Jo Pace.
          With a prompt exit, the nearest station and no waiting, it would be on time.

        """,
    }
  })
}
