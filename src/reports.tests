// Small shows that each pin down one rule by its report, run through the command.
import server/scenarios
import ./main { expect_report }

test "names match whatever their capitals, and a time with hours is reported in minutes"
    with scenarios {
  text = """
    # Names match whatever their capitals, and a time may have hours.
    title: The Lost Crown
    stage: 4 3, 12 8
    door Left: 4 6
    station Booth: 1 6
    path: left, BOOTH
    helper Sam

    garment shirt: on 9, off 5, covers torso
    garment cloak: on 6, off 3, covers torso legs, color red
    garment apron: on 5, off 2, covers torso
    garment crown: on 3, off 2, covers head, color gold
    role King: Shirt, Cloak, Crown
    role Cook: shirt, apron

    actor Ada
      plays king: enters 58:00 left, exits 1:02:00 LEFT
      plays COOK: enters 1:02:12 left, exits 64:00 Left
    """
  expect_report(text, report: """
    The Lost Crown
    1 late entrance, with 4 s missing.

    62:12  Ada is 4 s late as Cook, at Left.
      Has 12 s and needs 16 s: 6 s walking, 10 s changing.
      No plan can do better.

    """)
}

test "a garment that doesn't say what it covers comes off with any layer under it" with scenarios {
  text = """
    pace: 1
    stage: 2 2, 10 8
    door L: 2 4
    station West: 0 4
    path: L, West
    helper Sam
    garment boots: on 20, off 15, covers feet
    garment shirt: on 9, off 5, covers torso
    garment blouse: on 8, off 4, covers torso
    garment coat: on 7, off 4, covers torso
    garment mask: on 3, off 2
    role Thief: boots, shirt, coat, mask
    role Spy: boots, blouse, coat, mask
    actor Ada
      plays Thief: enters 0:00 L, exits 1:00 L
      plays Spy: enters 1:20 L, exits 2:00 L
    """
  expect_report(text, report: """
    Quick changes
    1 late entrance, with 13 s missing.

    1:20  Ada is 13 s late as Spy, at L.
      Has 20 s and needs 33 s: 4 s walking, 29 s changing.
      No plan can do better.

    """)
}

test "an actor who lends a garment between two scenes in one role waits for it to come back"
    with scenarios {
  text = """
    pace: 1
    stage: 2 2, 10 8
    door L: 2 4
    station West: 0 4
    path: L, West
    helper Sam
    garment gown: on 20, off 10, covers torso legs
    garment suit: on 15, off 5, covers torso legs
    garment crown: on 3, off 2, covers head
    garment veil: on 4, off 1, covers head
    role Queen: gown, crown, veil
    role King: suit, crown
    actor Ada
      plays Queen: enters 0:00 L, exits 1:00 L
      plays Queen: enters 2:08 L, exits 3:00 L
    actor Ben
      plays King: enters 1:20 L, exits 2:00 L
    """
  expect_report(text, report: """
    Quick changes
    1 late entrance, with 5 s missing.

    2:08  Ada is 5 s late as Queen, at L.
      Has 68 s and needs 73 s: 4 s walking, 10 s changing, 59 s waiting for the crown.
      No plan can do better: the script has Ben in the crown until 2:00.

    """)
}

test "the quicker of a path and a passage is used, even if the path crosses the stage"
    with scenarios {
  text = """
    pace: 1
    stage: 4 2, 24 8
    door L: 4 6
    door R: 24 6
    station West: 1 6
    station East: 27 6
    path: L, West, East, R
    passage: L, West, 1
    passage: West, East, 40
    helper Jo
    garment smock: on 6, off 4, covers torso
    role Maid: smock
    actor Ada
      plays Maid: enters 0:00 L, exits 1:00 L
      plays Maid: enters 1:10 R, exits 3:00 R
    """
  expect_report(text, report: """
    Quick changes
    1 late entrance, with 20 s missing.

    1:10  Ada is 20 s late as Maid, at R.
      Has 10 s and needs 30 s: 30 s walking.
      No plan can do better.

    """)
}
