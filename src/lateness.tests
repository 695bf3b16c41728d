import ./choices { Choices }
import ./fixtures { in_hall }
import ./needs as demands { ChangeId }
import ./plan as planner
import ./search

fn report_for(show: Show) -> Text {
  needs = demands.of(show)
  report(show, needs, search.best_plan(show, needs, 0))
}

test "says so when nobody is late" {
  expect report_for(in_hall(fixtures.one_scene)) == "Quick changes\nEvery entrance is on time.\n"
}

test "names the garment that an actor waits for" {
  expect report_for(in_hall(fixtures.swap)) == """
    Quick changes
    1 late entrance, with 4 s missing.

    1:40  Ben is 4 s late as Prince, at R.
      Has 40 s and needs 44 s: 4 s walking, 10 s changing, 30 s waiting for the robe.
      With a prompt exit, the nearest station and no waiting, it would be on time.

    """
}

test "tells what can't be helped from what's carried over" {
  show = in_hall("""
    {fixtures.one_scene}
    plays Page: enters 1:01 L, exits 1:05 L
    plays Page: enters 1:10 R, exits 2:00 L
    """)
  expect report_for(show) == """
    Quick changes
    2 late entrances, with 31 s missing.

    1:01  Ada is 13 s late as Page, at L.
      Has 1 s and needs 14 s: 14 s walking.
      No plan can do better.

    1:10  Ada is 18 s late as Page, at R.
      Has 5 s and needs 23 s: 9 s still late from the scene before, 14 s walking.
      Even with a prompt exit, the nearest station and no waiting, 9 s would be missing.

    """
}

// Ada waits for Ben's change before she undresses, and for Cy's before she dresses.
test "two waits for the same thing are one item" {
  show = in_hall("""
    garment robe: on 8, off 4
    garment rags: on 6, off 2
    garment hat: on 5, off 5
    garment cap: on 7, off 7
    role Prince: robe
    role Pauper: rags
    role Page: hat
    role Groom: cap
    actor Ada
    plays Prince: enters 0:00 L, exits 1:00 L
    plays Pauper: enters 1:20 L, exits 2:00 L
    actor Ben
    plays Page: enters 0:00 L, exits 1:00 L
    actor Cy
    plays Groom: enters 0:00 L, exits 1:00 L
    actor Dev
    plays Page: enters 5:00 L, exits 6:00 L
    plays Groom: enters 7:00 L, exits 8:00 L
    """)
  needs = demands.of(show)
  var choices = Choices(show, needs)
  for (change, to) in [(ChangeId(1), Size(0)), (ChangeId(2), Size(2))] {
    choices.move(needs, choices.order.find(:undress(change)) else panic("it's a job"), to)
  }

  expect report(show, needs, planner.make(show, needs, choices))
    .contains("needs 26 s: 4 s walking, 10 s changing, 12 s waiting for a turn at West.")
}

test "the seconds add up, and no plan beats the earliest arrival" (seed: u32) {
  show = fixtures.random_show(seed)
  needs = demands.of(show)
  plan = search.best_plan(show, needs, 80)
  for entrance in plan.entrances {
    expect entrance.arrival >= earliest_arrival(show, needs, entrance)
  }

  for entrance in plan.late_entrances() {
    numbers = time_spent(show, plan, entrance).words().filter_map(word => word.to_int())
    expect numbers[1] - numbers[0] == entrance.seconds_missing()
      and numbers[2..].sum() == numbers[1]
  }
}
