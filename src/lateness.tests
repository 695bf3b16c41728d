import ./choices { Choices }
import ./fixtures { in_hall }
import ./needs as demands { ChangeId }
import ./plan as planner
import ./reader
import ./search

fn report_for(show: Show) -> Text {
  needs = demands.of(show)
  report(show, needs, search.best_plan(show, needs, 0))
}

test "says so when nobody is late" {
  expect report_for(in_hall(fixtures.one_scene)) == "Quick changes\nEvery entrance is on time.\n"
}

test "names the garment that an actor waits for" {
  expect report_for(in_hall(fixtures.swap)) == """
    Quick changes
    1 late entrance, with 4 s missing.

    1:40  Ben is 4 s late as Prince, at R.
      Has 40 s and needs 44 s: 4 s walking, 10 s changing, 30 s waiting for the robe.
      With a prompt exit, the nearest station and no waiting, it would be on time.

    """
}

test "tells what can't be helped from what's carried over" {
  show = in_hall("""
    {fixtures.one_scene}
    plays Page: enters 1:01 L, exits 1:05 L
    plays Page: enters 1:10 R, exits 2:00 L
    """)
  expect report_for(show) == """
    Quick changes
    2 late entrances, with 31 s missing.

    1:01  Ada is 13 s late as Page, at L.
      Has 1 s and needs 14 s: 14 s walking.
      No plan can do better.

    1:10  Ada is 18 s late as Page, at R.
      Has 5 s and needs 23 s: 9 s still late from the scene before, 14 s walking.
      Even with a prompt exit, the nearest station and no waiting, 9 s would be missing.

    """
}

// Ada waits for Ben's change before she undresses, and for Cy's before she dresses.
test "two waits for the same thing are one item" {
  show = in_hall("""
    garment robe: on 8, off 4
    garment rags: on 6, off 2
    garment hat: on 5, off 5
    garment cap: on 7, off 7
    role Prince: robe
    role Pauper: rags
    role Page: hat
    role Groom: cap
    actor Ada
    plays Prince: enters 0:00 L, exits 1:00 L
    plays Pauper: enters 1:20 L, exits 2:00 L
    actor Ben
    plays Page: enters 0:00 L, exits 1:00 L
    actor Cy
    plays Groom: enters 0:00 L, exits 1:00 L
    actor Dev
    plays Page: enters 5:00 L, exits 6:00 L
    plays Groom: enters 7:00 L, exits 8:00 L
    """)
  needs = demands.of(show)
  var choices = Choices(show, needs)
  for (change, to) in [(ChangeId(1), Size(0)), (ChangeId(2), Size(2))] {
    choices.move(needs, choices.order.find(:stage(change, 0)) else panic("it's a job"), to)
  }

  expect report(show, needs, planner.make(show, needs, choices))
    .contains("needs 26 s: 4 s walking, 10 s changing, 12 s waiting for a turn at West.")
}

// The last line about Ada's entrance at R. Ben and Cy leave by L, which is 14 s from there.
fn outlook_for_queen(costume: Str, cue: Str, cy_exits: Str = "1:00") -> Text {
  text = report_for(in_hall("""
    helper Jo
    garment crown: on 3, off 2, covers head
    garment cloak: on 4, off 1, covers torso
    role King: crown
    role Duke: cloak
    role Queen: {costume}
    actor Ada
    plays Queen: enters {cue} R, exits 3:00 R
    actor Ben
    plays King: enters 0:00 L, exits 1:00 L
    actor Cy
    plays Duke: enters 0:00 L, exits {cy_exits} L
    """))
  "{(text.lines().last() else "").trim()}"
}

test "names the borrowed garment that can't make it" {
  expect outlook_for_queen("crown", "1:18")
    == "No plan can do better: the script has Ben in the crown until 1:00."
  expect outlook_for_queen("crown", "1:19") == "Every entrance is on time."
}

test "names the garment that's latest, and on a tie the first in the role" {
  expect outlook_for_queen("crown, cloak", "1:10")
    == "At least 9 s would be missing in any plan: the script has Ben in the crown until 1:00."
  expect outlook_for_queen("cloak, crown", "1:10")
    == "At least 9 s would be missing in any plan: the script has Cy in the cloak until 1:00."
  expect outlook_for_queen("crown, cloak", "1:10", cy_exits: "1:01")
    == "At least 10 s would be missing in any plan: the script has Cy in the cloak until 1:01."
}

test "a garment that could be there just on cue isn't blamed" {
  expect outlook_for_queen("crown, cloak", "1:19")
    == "With a prompt exit, the nearest station and no waiting, it would be on time."
}

// Ada's own change and walk take 20 s from her exit. The crown could have her there at 1:19.
test "a garment that's no later than the actor's own walking and changing isn't blamed" {
  (ada_exits, expected) = each(
    (
      "0:58",
      "At least 9 s would be missing in any plan: the script has Ben in the crown until 1:00.",
    ),
    ("0:59", "Even with a prompt exit, the nearest station and no waiting, 9 s would be missing."),
  )
  expect report_for(in_hall("""
    garment crown: on 3, off 2
    garment cap: on 1, off 13
    role King: crown
    role Page: cap
    actor Ada
    plays Page: enters 0:00 R, exits {ada_exits} R
    plays King: enters 1:10 R, exits 3:00 R
    actor Ben
    plays King: enters 0:00 L, exits 1:00 L
    """))
    .ends_with("{expected}\n")
}

// The crown could be worn across from West to East in 10 s. Here it's carried, in 5 s or in 20 s.
test "the certain seconds allow for the fastest helper, and for actors who are faster still" {
  (helpers, late, verdict) = each(
    ("helper Jo: pace 2\nhelper Sam", 4, "No plan can do better"),
    ("helper Sam: pace 0.5", 19, "At least 9 s would be missing in any plan"),
  )
  text = report_for(reader.read("""
    {fixtures.hall.replace("helper Sam", helpers)}
    garment crown: on 3, off 2
    role King: crown
    actor Ada
    plays King: enters 1:10 R, exits 3:00 R
    actor Ben
    plays King: enters 0:00 L, exits 1:00 L
    """))
  expect text.contains("Ada is {late} s late")
  expect text.ends_with("{verdict}: the script has Ben in the crown until 1:00.\n")
}

test "the seconds add up, and no plan beats those that are called certain" (seed: u32) {
  show = fixtures.random_show(seed)
  needs = demands.of(show)
  plan = search.best_plan(show, needs, 80)
  for entrance in plan.entrances {
    expect entrance.seconds_missing() >= shortfall.of(show, needs, entrance).seconds
  }

  for entrance in plan.late_entrances() {
    numbers = time_spent(show, plan, entrance).words().filter_map(word => word.to_int())
    expect numbers[1] - numbers[0] == entrance.seconds_missing()
      and numbers[2..].sum() == numbers[1]
  }
}
