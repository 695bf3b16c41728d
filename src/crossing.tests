// Shows in which a late actor still has to cross the stage, run through the command.
import server/scenarios
import ./fixtures
import ./main { expect_report }

test "an actor who misses a whole scene still has to cross the stage" with scenarios {
  text = """
    {fixtures.palace}
    actor Ada
    plays Queen: enters 0:00 L, exits 1:00 L
    plays Herald: enters 1:15 L, exits 1:30 R
    plays Herald: enters 1:40 R, exits 2:30 R
    """
  expect_report(text, tries: 800, report: """
    Quick changes
    2 late entrances, with 25 s missing.

    1:15  Ada is 19 s late as Herald, at L.
      Has 15 s and needs 34 s: 4 s walking, 30 s changing.
      No plan can do better.

    1:40  Ada is 6 s late as Herald, at R.
      Has 10 s and needs 16 s: 16 s still late from the scene before.
      With a prompt exit, the nearest station and no waiting, it would be on time.

    """)
}

test "an actor who misses part of a scene still crosses, and a slanting line is rounded up"
    with scenarios {
  text = """
    {fixtures.palace.replace("R: 14 4", "R: 14 7")}
    actor Ada
    plays Queen: enters 0:00 L, exits 1:00 L
    plays Herald: enters 1:15 L, exits 1:40 R
    plays Herald: enters 2:12 L, exits 3:00 L
    """
  expect_report(text, tries: 800, report: """
    Quick changes
    2 late entrances, with 20 s missing.

    1:15  Ada is 19 s late as Herald, at L.
      Has 15 s and needs 34 s: 4 s walking, 30 s changing.
      No plan can do better.

    2:12  Ada is 1 s late as Herald, at L.
      Has 32 s and needs 33 s: 7 s still late from the scene before, 26 s walking.
      With a prompt exit, the nearest station and no waiting, it would be on time.

    """)
}

test "a scene that's shorter than the walk is crossed in its own length" with scenarios {
  text = """
    {fixtures.palace}
    actor Ada
    plays Queen: enters 0:00 L, exits 1:00 L
    plays Herald: enters 1:15 L, exits 1:20 R
    plays Herald: enters 1:35 R, exits 2:30 R
    """
  expect_report(text, tries: 800, report: """
    Quick changes
    2 late entrances, with 23 s missing.

    1:15  Ada is 19 s late as Herald, at L.
      Has 15 s and needs 34 s: 4 s walking, 30 s changing.
      No plan can do better.

    1:35  Ada is 4 s late as Herald, at R.
      Has 15 s and needs 19 s: 19 s still late from the scene before.
      With a prompt exit, the nearest station and no waiting, it would be on time.

    """)
}

test "a scene by one door takes no time to cross, and a short one on time ends on cue"
    with scenarios {
  text = """
    {fixtures.palace}
    actor Ada
    plays Queen: enters 0:00 L, exits 1:00 L
    plays Herald: enters 1:15 L, exits 1:30 L
    plays Herald: enters 1:34 L, exits 1:37 R
    plays Herald: enters 1:37 R, exits 2:30 R
    """
  expect_report(text, tries: 800, report: """
    Quick changes
    1 late entrance, with 19 s missing.

    1:15  Ada is 19 s late as Herald, at L.
      Has 15 s and needs 34 s: 4 s walking, 30 s changing.
      No plan can do better.

    """)
}

test "the stage is crossed at the show's pace" with scenarios {
  text = """
    {fixtures.palace.replace("pace: 1", "pace: 2")}
    actor Ada
    plays Queen: enters 0:00 L, exits 1:00 L
    plays Herald: enters 1:15 L, exits 1:30 R
    plays Herald: enters 1:36 R, exits 2:30 R
    """
  expect_report(text, tries: 800, report: """
    Quick changes
    2 late entrances, with 19 s missing.

    1:15  Ada is 17 s late as Herald, at L.
      Has 15 s and needs 32 s: 2 s walking, 30 s changing.
      No plan can do better.

    1:36  Ada is 2 s late as Herald, at R.
      Has 6 s and needs 8 s: 8 s still late from the scene before.
      With a prompt exit, the nearest station and no waiting, it would be on time.

    """)
}

test "a garment isn't free until its wearer has crossed the stage" with scenarios {
  text = """
    {fixtures.palace}
    helper Jo
    actor Ada
    plays Queen: enters 0:00 L, exits 1:00 L
    plays Herald: enters 1:15 L, exits 1:30 R
    actor Ben
    plays Herald: enters 2:00 R, exits 3:00 R
    """
  expect_report(text, tries: 800, report: """
    Quick changes
    2 late entrances, with 24 s missing.

    1:15  Ada is 19 s late as Herald, at L.
      Has 15 s and needs 34 s: 4 s walking, 30 s changing.
      No plan can do better.

    2:00  Ben is 5 s late as Herald, at R.
      Has 120 s and needs 125 s: 2 s walking, 10 s changing, 113 s waiting for the tabard.
      With a prompt exit, the nearest station and no waiting, it would be on time.

    """)
}

test "the report says how much of a wait for a borrowed garment is certain" with scenarios {
  text = """
    {fixtures.palace}
    helper Jo
    actor Ada
    plays Queen: enters 0:00 L, exits 1:00 L
    plays Herald: enters 1:15 L, exits 1:30 R
    actor Ben
    plays Herald: enters 1:45 R, exits 3:00 R
    """
  expect_report(text, tries: 800, report: """
    Quick changes
    2 late entrances, with 39 s missing.

    1:15  Ada is 19 s late as Herald, at L.
      Has 15 s and needs 34 s: 4 s walking, 30 s changing.
      No plan can do better.

    1:45  Ben is 20 s late as Herald, at R.
      Has 105 s and needs 125 s: 2 s walking, 10 s changing, 113 s waiting for the tabard.
      At least 4 s would be missing in any plan: the script has Ada in the tabard until 1:30.

    """)
}
