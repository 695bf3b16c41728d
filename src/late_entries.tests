// The running order's entries for late entrances that have no change, run through the command.
import server/scenarios { run_command }
import ./fixtures { hall }
import ./main { expect_report, saved, with_show }

test "a late entrance with no change before it is in the running order" with scenarios {
  text = fixtures.under_the_stage("plays Maid: enters 1:10 R, exits 3:00 R")
  running_order = expect_report(text, report: """
    Quick changes
    1 late entrance, with 36 s missing.

    1:10  Ada is 36 s late as Maid, at R.
      Has 10 s and needs 46 s: 46 s walking.
      No plan can do better.

    """)
  expect running_order == """
    Quick changes: during the show

    1:00-1:46  Ada from L, with no change
      To R for 1:10 as Maid, 36 s LATE

    Jo's duties
      Nothing

    """
}

test "a late entry starts at the real exit, and an entrance on time needs no entry" with scenarios {
  text = fixtures.under_the_stage("""
    plays Queen: enters 1:10 L, exits 1:35 R
    plays Queen: enters 2:00 L, exits 3:00 L
    plays Queen: enters 4:00 R, exits 5:00 R
    """)
  running_order = expect_report(text, report: """
    Quick changes
    2 late entrances, with 36 s missing.

    1:10  Ada is 10 s late as Queen, at L.
      Has 10 s and needs 20 s: 6 s walking, 14 s changing.
      No plan can do better.

    2:00  Ada is 26 s late as Queen, at L.
      Has 25 s and needs 51 s: 5 s still late from the scene before, 46 s walking.
      Even with a prompt exit, the nearest station and no waiting, 21 s would be missing.

    """)
  expect running_order == """
    Quick changes: during the show

    1:03-1:17  Ada at West, with Jo
      Take off: smock
      Put on:   gown
      To L for 1:10 as Queen, 10 s LATE

    1:40-2:26  Ada from R, with no change
      To L for 2:00 as Queen, 26 s LATE

    Jo's duties
      1:03-1:17  Change Ada at West

    """
}

// Each scene is by one door, so Ada is off again in the second that she goes on.
test "an actor's entries keep their order when they all start in one second" with scenarios {
  text = """
    {hall.replace("West: 0 0", "West: 0 2")}
    garment armour: on 0, off 30
    garment cap: on 0, off 0
    garment hat: on 0, off 0
    role Knight: armour
    role Page: cap
    role Cook: hat
    actor Ada
    plays Knight: enters 0:00 L, exits 1:00 L
    plays Page: enters 1:01 L, exits 1:02 L
    plays Page: enters 1:03 L, exits 1:04 L
    plays Cook: enters 1:05 L, exits 1:06 L
    plays Cook: enters 1:07 L, exits 1:08 L
    """
  with_show(text, () => {
    expect run_command("play out --tries 800").exit_code == 1
    expect saved("running-order.txt").lines().filter(line => line.contains("  Ada ")) == [
      "1:00-1:30  Ada at West, with Sam",
      "1:30-1:30  Ada from L, with no change",
      "1:30-1:30  Ada at West, with Sam",
      "1:30-1:30  Ada from L, with no change",
    ]
  })
}
