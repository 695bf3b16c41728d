import ./audit
import ./fixtures { in_hall }
import ./needs as demands

fn first_plan(show: Show) -> Plan {
  needs = demands.of(show)
  make(show, needs, Choices(show, needs))
}

fn missing(plan: Plan) -> List<Int> { plan.late_entrances().map(late => late.seconds_missing()) }

const clothes = """
  garment robe: on 8, off 4
  garment rags: on 6, off 2
  garment mail: on 8, off 4
  garment habit: on 6, off 2
  role Prince: robe
  role Pauper: rags
  role Knight: mail
  role Monk: habit
  """

// Ada walks for 2 s, changes for 4 + 6 s, and walks back for 2 s.
fn quick_change(cue: Str) -> Text {
  "{clothes}\nactor Ada\nplays Prince: enters 0:00 L, exits 1:00 L\nplays Pauper: enters {cue} L, exits 2:00 L"
}

test "an entrance is late by just the seconds that are missing" {
  expect missing(first_plan(in_hall(quick_change("1:14")))) == []
  expect missing(first_plan(in_hall(quick_change("1:13")))) == [1]
  expect missing(first_plan(in_hall(quick_change("1:00")))) == [14]
}

test "an actor with no change can still be late, and one who misses a scene is late for the next" {
  plan = first_plan(in_hall("""
    {clothes}
    actor Ada
    plays Prince: enters 0:00 L, exits 1:00 L
    plays Prince: enters 1:01 R, exits 1:05 R
    plays Prince: enters 1:20 L, exits 2:00 L
    """))
  expect missing(plan) == [13, 8]
}

// Ada reaches L at 1:14. R is 10 s away across the stage, but the script gives the scene only 9 s.
test "an actor who misses a whole scene sets off from its exit door once they've crossed to it" {
  plan = first_plan(in_hall("""
    {clothes}
    actor Ada
    plays Prince: enters 0:00 R, exits 1:00 R
    plays Prince: enters 1:01 L, exits 1:10 R
    plays Prince: enters 1:15 R, exits 2:00 R
    """))
  expect plan.entrances.map(entrance => entrance.arrival) == [0, 74, 83]
}

const ben_at_the_other_side = """
  actor Ben
  plays Knight: enters 0:00 R, exits 1:00 R
  plays Monk: enters 1:14 R, exits 2:00 R
  """

test "one helper can't serve two changes at once, but two can" {
  both = "{quick_change("1:14")}\n{ben_at_the_other_side}"
  plan = first_plan(in_hall(both))
  expect missing(plan) == [20] and plan.visits[1].holdup == :helper
  expect missing(first_plan(in_hall("helper Jo\n{both}"))) == []
}

test "a helper carries a shared garment across, once it has come off" {
  plan = first_plan(in_hall(fixtures.swap))
  stays = plan.custody[GarmentId(1)].stays().map(stay => (stay.holder, stay.period.from))
  expect stays == [
    (:actor(ActorId(1)), 0),
    (:station(PlaceId(2)), 64),
    (:helper(HelperId(0)), 64),
    (:station(PlaceId(1)), 74),
    (:actor(ActorId(0)), 84),
  ]
  expect missing(plan) == [4]
}

// Ben undresses by 1:04, and starts on the robe at 1:34.
test "an actor is left bare only where both costumes would cover them" {
  (rags, robe, seconds) = each(
    ("torso legs", "torso legs", 30),
    ("legs", "torso legs", 30),
    ("torso", "legs", 0),
    ("head hands feet", "head hands feet", 0),
  )
  plan = first_plan(
    in_hall(
      fixtures.swap
        .replace("off 2", "off 2, covers {rags}")
        .replace("off 4", "off 4, covers {robe}")
    )
  )
  expect plan.visits.map(visit => visit.seconds_bare) == [0, 0, seconds]
}

test "garments from two changes share a trip" {
  plan = first_plan(in_hall("""
    {clothes}
    role Champion: robe, mail
    actor Ada
    plays Prince: enters 0:00 L, exits 1:30 L
    actor Ben
    plays Knight: enters 0:00 L, exits 1:00 L
    actor Cy
    plays Champion: enters 3:00 R, exits 4:00 R
    """))
  expect plan.trips.map(trip => trip.garments.size) == [2]
}

test "whatever is chosen, a plan keeps every rule" (seed: u32) {
  show = fixtures.random_show(seed, each(fixtures.Limits {}, fixtures.instant, fixtures.paced))
  needs = demands.of(show)
  audit.check(show, first_plan(show))
  audit.check(show, fixtures.random_plan(show, needs, seed))
}

test "a plan with many layers keeps every rule, however they're staged" (seed: u32) {
  show = fixtures.random_show(seed, fixtures.Limits { layers: 7 })
  audit.check(show, fixtures.random_plan(show, demands.of(show), seed))
}

// Each job keeps its helper, since whoever is handiest depends on the times.
test "with the same choices, a slower garment gets nobody anywhere sooner" (seed: u32, extra: u8) {
  var show = fixtures.random_show(seed, each(fixtures.Limits {}, fixtures.instant, fixtures.paced))
  needs = demands.of(show)
  var choices = Choices(show, needs)
  for position, job in copy choices.order {
    choices.set_helper(job, HelperId(position % show.helpers.size))
  }

  before = make(show, needs, choices)
  show.garments[Int(seed) % show.garments.size].seconds_on += extra
  after = make(show, needs, choices)
  for index, entrance in before.entrances {
    expect after.entrances[index].arrival >= entrance.arrival
  }
}

// Ben's hat is off at 1:04, and goes across while his robe is coming off.
test "a garment that's needed sooner can come off first, in the same visit" {
  show = in_hall("""
    helper Jo
    garment hat: on 3, off 2, covers head
    garment robe: on 9, off 20, covers torso
    role King: hat, robe
    role Page: hat
    role Monk: robe
    actor Ben
    plays King: enters 0:00 R, exits 1:00 R
    actor Ada
    plays Page: enters 1:19 L, exits 2:00 L
    actor Cy
    plays Monk: enters 3:00 R, exits 4:00 R
    """)
  needs = demands.of(show)
  var choices = Choices(show, needs)
  expect missing(make(show, needs, choices)) == [20]

  expect choices.split(show, ChangeId(0), 0, [0])
  choices.move(needs, choices.position_of(:stage(ChangeId(0), 1)), 1)
  plan = make(show, needs, choices)
  expect missing(plan) == [] and plan.visits.size == 3
}

test "a garment that goes the same way twice in one second makes two trips" {
  seed = 2362924257
  show = fixtures.random_show(seed, fixtures.instant)
  audit.check(show, fixtures.random_plan(show, demands.of(show), seed))
}

test "a veil that came off for a lent crown is brought to where the crown comes back" {
  show = in_hall("""
    garment crown: on 3, off 2
    garment veil: on 4, off 1
    role Queen: crown, veil
    role King: crown
    actor Ada
    plays Queen: enters 0:00 L, exits 1:00 L
    plays Queen: enters 4:00 R, exits 5:00 R
    actor Ben
    plays King: enters 2:00 R, exits 3:00 R
    """)
  needs = demands.of(show)
  var choices = Choices(show, needs)
  choices.set_station(ChangeId(0), 0, PlaceId(1))
  choices.set_station(ChangeId(0), 1, PlaceId(2))
  audit.check(show, make(show, needs, choices))
}
