// Shows whose changes are best divided into several visits, run through the command.
import server/scenarios
import ./main { expect_report, on_time }
import ./needs
import ./reader
import ./search

// In seconds, the walks are L -2- West -12- R, and L -2- West -15- East -2- R.
const one_station = """
  pace: 1
  stage: 2 2, 10 8
  door L: 2 4
  door R: 10 4
  station West: 0 4
  path: L, West
  passage: R, West, 12
  helper Sam
  """
const two_stations = """
  pace: 1
  stage: 2 2, 10 8
  door L: 2 4
  door R: 10 4
  station West: 0 4
  station East: 12 4
  passage: West, East, 15
  path: L, West
  path: R, East
  helper Sam
  """

const court_dress = """
  garment crown: on 3, off 2, covers head
  garment robe: on 10, off 20, covers torso legs
  garment rags: on 8, off 4, covers torso legs
  garment gown: on 40, off 9, covers torso legs
  """

test "a gown goes on while the crown is still on stage" with scenarios {
  text = """
    {two_stations}
    helper Jo
    {court_dress}
    role King: robe, crown
    role Maid: rags
    role Queen: gown, crown
    actor Ada
    plays Maid: enters 0:00 L, exits 1:00 L
    plays Queen: enters 5:30 L, exits 7:00 L
    actor Ben
    plays King: enters 0:00 R, exits 5:00 R
    """
  running_order = expect_report(text, report: on_time)
  expect running_order.contains("""
    1:02-1:46  Ada at West, with Sam
      Take off: rags
      Put on:   gown
      Still to put on: crown


    """)
}

test "a crown comes off and goes across before the robe comes off" with scenarios {
  text = """
    {two_stations}
    {court_dress}
    garment smock: on 8, off 4, covers torso legs
    role King: crown, robe
    role Beggar: smock
    role Maid: rags
    role Queen: crown, gown
    actor Ada
    plays Maid: enters 0:00 L, exits 1:00 L
    plays Queen: enters 5:24 L, exits 7:00 L
    actor Ben
    plays King: enters 0:00 R, exits 5:00 R
    plays Beggar: enters 6:30 R, exits 7:00 R
    """
  running_order = expect_report(text, report: on_time)
  expect running_order.contains("""
    5:02-5:04  Ben at East, with Sam
      Take off: crown
      Still to take off: robe
      Still to put on: smock


    """)
}

test "an actor gives up her gloves, and keeps her rags on until she can dress" with scenarios {
  text = """
    {one_station}
    {court_dress}
    garment gloves: on 8, off 4, covers hands
    garment frock: on 13, off 6, covers torso legs
    role King: robe, crown
    role Maid: rags, gloves
    role Lady: frock, gloves
    role Queen: gown, crown
    actor Ada
    plays Maid: enters 0:00 L, exits 1:00 L
    plays Queen: enters 7:00 L, exits 8:00 L
    actor Ben
    plays King: enters 0:00 R, exits 5:00 R
    actor Cleo
    plays Lady: enters 2:00 L, exits 3:00 L
    """
  expect_report(text, report: on_time)
  show = reader.read(text)
  expect search.best_plan(show, needs.of(show), 8000).visits.all(visit => visit.seconds_bare == 0)
}

test "a change takes three visits, to wait for two garments in turn" with scenarios {
  text = """
    {one_station}
    {court_dress}
    garment cloak: on 20, off 3, covers torso
    garment frock: on 13, off 6, covers torso legs
    role Duke: robe, cloak
    role Princess: frock, crown
    role Maid: rags
    role Queen: gown, cloak, crown
    actor Ada
    plays Maid: enters 0:00 L, exits 1:00 L
    plays Queen: enters 3:35 L, exits 5:00 L
    actor Ben
    plays Duke: enters 0:00 R, exits 3:00 R
    actor Cleo
    plays Princess: enters 0:00 R, exits 3:30 R
    """
  expect_report(text, report: """
    Quick changes
    1 late entrance, with 14 s missing.

    3:35  Ada is 14 s late as Queen, at L.
      Has 155 s and needs 169 s: 4 s walking, 67 s changing, 89 s waiting for the cloak, 9 s waiting for the crown.
      No plan can do better: the script has Cleo in the crown until 3:30.

    """)
}

test "a long change makes way for two quick ones" with scenarios {
  text = """
    {one_station}
    garment rags: on 8, off 4, covers torso legs
    garment petticoat: on 30, off 9, covers torso legs
    garment gown: on 40, off 9, covers torso legs
    garment train: on 20, off 5, covers torso
    garment suit: on 20, off 10, covers torso legs
    garment cap: on 3, off 2, covers head
    garment helmet: on 3, off 2, covers head
    role Maid: rags
    role Bride: petticoat, gown, train
    role Porter: suit, cap
    role Guard: suit, helmet
    actor Ada
    plays Maid: enters 0:00 L, exits 1:00 L
    plays Bride: enters 2:40 L, exits 4:00 L
    actor Ben
    plays Porter: enters 0:00 L, exits 1:34 L
    plays Guard: enters 1:43 L, exits 2:19 L
    plays Porter: enters 2:28 L, exits 4:00 L
    """
  expect_report(text, report: """
    Quick changes
    1 late entrance, with 8 s missing.

    2:40  Ada is 8 s late as Bride, at L.
      Has 100 s and needs 108 s: 4 s walking, 94 s changing, 10 s waiting for a turn at West.
      With a prompt exit, the nearest station and no waiting, it would be on time.

    """)
}

test "the report names the borrowed garment that no plan can bring in time" with scenarios {
  text = """
    {one_station}
    {court_dress}
    role King: robe, crown
    role Maid: rags
    role Queen: gown, crown
    actor Ada
    plays Maid: enters 0:00 L, exits 1:00 L
    plays Queen: enters 5:15 L, exits 7:00 L
    actor Ben
    plays King: enters 0:00 R, exits 5:00 R
    """
  expect_report(text, report: """
    Quick changes
    1 late entrance, with 4 s missing.

    5:15  Ada is 4 s late as Queen, at L.
      Has 255 s and needs 259 s: 4 s walking, 47 s changing, 208 s waiting for the crown.
      No plan can do better: the script has Ben in the crown until 5:00.

    """)
}

test "what's over a borrowed garment takes time at both ends" with scenarios {
  text = """
    {one_station}
    garment shift: on 6, off 4, covers torso legs
    garment rags: on 8, off 4, covers torso legs
    garment breeches: on 12, off 7, covers legs
    garment coat: on 9, off 6, covers torso legs
    garment sash: on 3, off 2, covers torso
    garment hat: on 3, off 2, covers head
    garment tunic: on 10, off 5, covers torso legs
    garment collar: on 4, off 2, covers torso
    garment boots: on 9, off 6, covers feet
    role Duke: breeches, coat, sash, hat
    role Maid: shift, rags
    role Page: shift, breeches, tunic, collar, boots
    actor Ada
    plays Maid: enters 0:00 L, exits 1:00 L
    plays Page: enters 5:45 L, exits 7:00 L
    actor Ben
    plays Duke: enters 0:00 R, exits 5:00 R
    """
  running_order = expect_report(text, report: """
    Quick changes
    1 late entrance, with 10 s missing.

    5:45  Ada is 10 s late as Page, at L.
      Has 285 s and needs 295 s: 4 s walking, 39 s changing, 252 s waiting for the breeches.
      No plan can do better: the script has Ben in the breeches until 5:00.

    """)
  expect running_order.contains("""
    1:02-1:15  Ada at West, with Sam
      Keep on:  shift
      Take off: rags
      Put on:   boots
      Still to put on: breeches, tunic, collar


    """)
}
