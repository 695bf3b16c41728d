import ./fixtures { in_hall }
import ./needs
import ./search

test "follows a helper through a swap" {
  show = in_hall(fixtures.swap)
  sam = of_helper(show, search.best_plan(show, needs.of(show), 0), HelperId(0))
  expect sam.captions.map(caption => "{caption.period.from} {caption.text}") == [
    "0 waits to change Ben",
    "62 changes Ben",
    "64 carries the rags",
    "74 changes Ada",
    "84 carries the robe",
    "94 changes Ben",
    "102 has finished",
  ]
}

fn is_at(itinerary: Itinerary, place: PlaceId, time: Int) -> Bool {
  itinerary.marks.any(mark => mark.time == time and mark.position == :at(place))
}

test "people are where the plan needs them, and always have one caption" (seed: u32) {
  show = fixtures.random_show(seed, each(fixtures.Limits {}, fixtures.paced))
  plan = search.best_plan(show, needs.of(show), 80)
  actors = List.filled_by(show.actors.size, index => of_actor(show, plan, ActorId(index)))
  helpers = List.filled_by(show.helpers.size, index => of_helper(show, plan, HelperId(index)))
  for person in actors + helpers {
    expect person.marks.map(mark => mark.time).is_sorted()
    ends = person.captions.filter_map(caption => caption.period.until)
    expect person.captions.map(caption => caption.period.from) == [0] + ends
  }

  for visit in plan.visits {
    booking = visit.booking
    for time in [booking.start, booking.end] {
      expect is_at(actors[Int(visit.actor)], booking.station, time)
      expect is_at(helpers[Int(booking.helper)], booking.station, time)
    }
  }

  for trip in plan.trips {
    helper = helpers[Int(trip.booking.helper)]
    expect is_at(helper, trip.booking.station, trip.booking.start)
      and is_at(helper, trip.to, trip.booking.end)
  }

  for entrance in plan.entrances {
    cue = show.actors[entrance.actor].appearances[entrance.index].entrance
    expect is_at(actors[Int(entrance.actor)], cue.door, cue.time + entrance.seconds_missing())
  }
}

// It looks at the places' points and the show's lines, and not at any floor's walking times.
fn can_walk(show: Show, pace: Int, from: PlaceId, to: PlaceId, seconds: Int) -> Bool {
  (a, b) = (show.floor.places[from].point, show.floor.places[to].point)
  show.floor.walkways.any(way => {
    ((way.from, way.to) == (from, to) or (way.to, way.from) == (from, to))
      and if way.seconds is some(set_time) {
        seconds >= set_time
      } else {
        (seconds * pace).pow(2) >= (a.x - b.x).pow(2) + (a.y - b.y).pow(2)
      }
  })
}

test "no helper moves faster than their own pace and the passages allow" (seed: u32) {
  show = fixtures.random_show(seed, fixtures.paced)
  plan = fixtures.random_plan(show, needs.of(show), seed)
  for helper: HelperId, person in show.helpers {
    marks = of_helper(show, plan, helper).marks
    for index in 1..marks.size {
      (a, b) = (marks[index - 1], marks[index])
      (:at(from), :at(to)) = (a.position, b.position) else panic("a helper stays off stage")
      expect from == to or can_walk(show, person.floor.pace, from, to, b.time - a.time)
    }
  }
}
