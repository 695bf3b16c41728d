import ./audit
import ./fixtures { in_hall }
import ./needs as demands
import ./reader

fn planned(show: Show, tries: Size = 2000) -> Plan { best_plan(show, demands.of(show), tries) }

fn seconds_late(show: Show, tries: Size = 2000) -> Int {
  cost_of(planned(show, tries), :refining).0
}

const clothes = """
  garment robe: on 20, off 10
  garment rags: on 20, off 10
  garment mail: on 5, off 5
  garment habit: on 5, off 5
  role Prince: robe
  role Pauper: rags
  role Knight: mail
  role Monk: habit
  """

test "a quick change goes ahead of a leisurely one that could have started first" {
  show = in_hall("""
    {clothes}
    actor Ada
    plays Prince: enters 0:00 L, exits 1:00 L
    plays Pauper: enters 5:00 L, exits 6:00 L
    actor Ben
    plays Knight: enters 0:00 L, exits 1:05 L
    plays Monk: enters 1:19 L, exits 2:00 L
    """)
  expect seconds_late(show, tries: 0) == 25 and seconds_late(show) == 0
}

test "an actor goes to a farther station while the nearest is taken" {
  show = in_hall("""
    {clothes}
    helper Jo
    actor Ada
    plays Prince: enters 0:00 L, exits 1:00 L
    plays Pauper: enters 1:34 L, exits 6:00 L
    actor Ben
    plays Knight: enters 0:00 L, exits 1:00 L
    plays Monk: enters 1:34 L, exits 2:00 L
    """)
  expect seconds_late(show) == 0
  expect planned(show).visits.any(visit => show.floor.places[visit.booking.station].name == "East")
}

// If Ben went first, Ada would be 20 s late, and then as late again on the far side of the stage.
test "the lateness that's carried across the stage counts in choosing a plan" {
  show = reader.read("""
    {fixtures.palace}
    garment mail: on 10, off 10
    garment habit: on 10, off 10
    role Knight: mail
    role Monk: habit
    actor Ada
    plays Queen: enters 0:00 L, exits 1:00 L
    plays Herald: enters 1:34 L, exits 1:46 R
    plays Herald: enters 1:46 R, exits 2:30 R
    actor Ben
    plays Knight: enters 0:00 L, exits 1:00 L
    plays Monk: enters 1:24 L, exits 3:00 L
    """)
  expect planned(show).late_entrances().map(late => (late.cue, late.seconds_missing()))
    == [(84, 30)]
}

// Jo could take the hat over soonest, but then wouldn't be back in time for the crown.
test "the fast helper is kept for the trip that needs her" {
  show = reader.read("""
    {fixtures.hall.replace("helper Sam", "helper Jo: pace 2\nhelper Sam: pace 0.5")}
    garment hat: on 1, off 1
    garment crown: on 3, off 2
    role Page: hat
    role King: crown
    actor Ada
    plays Page: enters 0:00 L, exits 0:58 L
    actor Ben
    plays King: enters 0:00 L, exits 1:00 L
    actor Cy
    plays Page: enters 1:30 R, exits 3:00 R
    actor Dev
    plays King: enters 1:14 R, exits 3:00 R
    """)
  expect seconds_late(show, tries: 0) > 0 and seconds_late(show) == 0
}

test "a show with no changes has a plan" {
  expect planned(in_hall(fixtures.one_scene)).visits.is_empty()
}

test "the example's only late entrance is the one that nothing could save, and nobody is bare" {
  show = reader.read(fixtures.cinderella)
  found = planned(show, tries: 40_000)
  audit.check(show, found)
  expect found.late_entrances().map(late => (late.cue, late.seconds_missing())) == [(340, 5)]
  expect found.visits.all(visit => visit.seconds_bare == 0)
}

test "what's found keeps every rule, and is no later than the first guess" (seed: u32) {
  show = fixtures.random_show(seed, each(fixtures.Limits {}, fixtures.paced))
  found = planned(show, tries: 160)
  audit.check(show, found)
  expect cost_of(found, :refining).0 <= seconds_late(show, tries: 0)
}

// These are the seconds late of each show's outline, in which no change is divided any further.
test "stages make no show's plan later" {
  before = [
    0, 138, 0, 0, 54, 0, 0, 38, 185, 126, 35, 158, 40, 35, 56, 15, 0, 33, 37, 29, 67, 29, 0, 98, 0,
    28, 35, 87, 33, 84,
  ]
  for seed, seconds in before {
    show = fixtures.random_show(seed)
    needs = demands.of(show)
    outline = improve(show, needs, Choices(show, needs), :outlining, 400, seed: 0)
    expect cost_of(plan.make(show, needs, outline), :outlining).0 == seconds
    expect seconds_late(show, tries: 400) <= seconds
  }
}

test "however the search alters and restages them, choices give a plan that keeps every rule" (
  seed: u32,
) {
  show = fixtures.random_show(seed, each(fixtures.Limits { layers: 5 }, fixtures.instant))
  needs = demands.of(show)
  if needs.changes.is_empty() { return }
  var choices = Choices(show, needs), rng = random.new(seed)
  for _ in 0..100 {
    restage(show, needs, edit choices, rng.below(choices.order.size), edit rng)
    alter(show, needs, edit choices, rng.below(choices.order.size), edit rng)
  }

  audit.check(show, plan.make(show, needs, choices))
}
