import ./choices { Choices }
import ./fixtures { in_hall }
import ./lateness
import ./needs as demands
import ./plan as planner
import ./reader
import ./rehearsal
import ./search

const play = """
  garment shirt: on 9, off 9, covers torso
  garment coat: on 6, off 3, covers torso
  garment cape: on 4, off 2, covers torso
  garment crown: on 3, off 2, covers head
  garment mask: on 1, off 1
  role King: shirt, coat, crown
  role Ghost: shirt, cape
  role Heir: crown
  actor Ada
  plays King: enters 0:00 L, exits 1:00 L
  plays Ghost: enters 1:30 L, exits 2:00 L
  actor Ben
  plays Heir: enters 1:40 R, exits 2:00 R
  """

test "the set-out list says where everything and everyone starts" {
  show = in_hall(play)
  expect set_out_list(show, search.best_plan(show, demands.of(show), 0)) == """
    Quick changes: before the show

    Set out at West
      [ ] cape, on Ada by 1:11
      [ ] mask, which nobody wears

    Set out at East
      Nothing

    Dress the actors, from the inside out
      [ ] Ada, at L: shirt, coat, crown
      [ ] Ben, at East: no costume yet

    Post the helpers
      [ ] Sam, at West

    """
}

test "the running order gives each change, and then each helper's duties" {
  show = in_hall(play)
  needs = demands.of(show)
  expect running_order(show, needs, search.best_plan(show, needs, 0)) == """
    Quick changes: during the show

    1:02-1:11  Ada at West, with Sam
      Keep on:  shirt
      Take off: crown, coat
      Put on:   cape
      To L for 1:30 as Ghost, 17 s to spare

    1:21-1:24  Ben at East, with Sam
      Put on:   crown
      To R for 1:40 as Heir, 14 s to spare

    Sam's duties
      1:02-1:11  Change Ada at West
      1:11-1:21  Carry from West to East: crown
      1:21-1:24  Change Ben at East

    """
}

test "a split change is given as two visits, and only the second sends the actor on" {
  show = in_hall(fixtures.swap)
  needs = demands.of(show)
  expect running_order(show, needs, search.best_plan(show, needs, 0)) == """
    Quick changes: during the show

    1:02-1:04  Ben at East, with Sam
      Take off: rags
      Still to put on: robe

    1:14-1:24  Ada at West, with Sam
      Take off: robe
      Put on:   rags
      To L for 1:40 as Pauper, 14 s to spare

    1:34-1:42  Ben at East, with Sam
      Put on:   robe
      To R for 1:40 as Prince, 4 s LATE

    Sam's duties
      1:02-1:04  Change Ben at East
      1:04-1:14  Carry from East to West: rags
      1:14-1:24  Change Ada at West
      1:24-1:34  Carry from West to East: robe
      1:34-1:42  Change Ben at East

    """
}

test "a helper takes a garment off before carrying it, even if both are in one second" {
  show = in_hall("""
    station Hook: 0 0
    path: West, Hook
    garment hat: on 1, off 0, covers head
    garment cape: on 1, off 0, covers torso
    role Page: hat
    role Monk: cape
    role Prince: hat, cape
    actor Cy
    plays Prince: enters 2:00 L, exits 3:00 L
    actor Ada
    plays Page: enters 0:00 L, exits 1:00 L
    actor Ben
    plays Monk: enters 0:00 L, exits 1:00 L
    """)
  needs = demands.of(show)
  var choices = Choices(show, needs)
  hook = show.floor.stations[2]
  choices.set_station(demands.ChangeId(0), 1, hook)
  duties = running_order(show, needs, planner.make(show, needs, choices)).lines().filter(line => {
    line.contains("Change Ben") or (line.contains("Carry") and line.contains("cape"))
  })

  expect duties.size == 2 and duties[0] == "  1:02-1:02  Change Ben at West"
}

fn rehearse(show: Show, needs: Needs, plan: Plan) {
  rehearsal.check(
    show,
    set_out_list(show, plan),
    running_order(show, needs, plan),
    lateness.report(show, needs, plan),
  )
}

fn rehearse_random_show(seed: Int, limits: fixtures.Limits) {
  show = fixtures.random_show(seed, limits)
  needs = demands.of(show)
  rehearse(show, needs, search.best_plan(show, needs, 80))
  rehearse(show, needs, fixtures.random_plan(show, needs, seed))
}

test "a crew that works from the sheets alone keeps every rule" (seed: u32) {
  rehearse_random_show(seed, fixtures.Limits {})
}

test "the sheets keep every rule when duties take no time" (seed: u32) {
  rehearse_random_show(seed, fixtures.instant)
}

test "the sheets keep every rule when actors often have nothing to change" (seed: u32) {
  rehearse_random_show(seed, fixtures.plain)
}

test "the sheets keep every rule when helpers have their own paces" (seed: u32) {
  rehearse_random_show(seed, fixtures.paced)
}

// Its costumes have more layers, and keep more of them on, than a random show's.
test "the example can be run from its sheets, whatever is chosen" (seed: u32) {
  show = reader.read(fixtures.cinderella)
  needs = demands.of(show)
  rehearse(show, needs, fixtures.random_plan(show, needs, seed))
}

test "random shows have every kind of line that the sheets can" {
  var text = ""
  for seed in 0..20 {
    show = fixtures.random_show(seed)
    needs = demands.of(show)
    plan = fixtures.random_plan(show, needs, seed)
    text += set_out_list(show, plan) + running_order(show, needs, plan)
  }

  phrases = [
    "Keep on", "Still to take off", "Still to put on", "Carry from", "LATE", "to spare",
    "nobody wears", "no costume yet", "isn't needed", "with no change",
  ]
  for phrase in phrases { expect text.contains(phrase) }
}
