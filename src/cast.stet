// Everyone in the picture, with what's needed to draw them.
import markup
import ./clock
import ./figures
import ./itinerary { Itinerary }
import ./period { Period }
import ./plan { Entrance, Plan }
import ./reel { Reel, Speed }
import ./show { ActorId, HelperId, Show }

// The clock doesn't skip through the last seconds before a cue.
const final_count_seconds = 5

// The wait for an entrance, from the real exit before it until the actor goes on.
pub data Countdown { period: Period, entrance: Entrance }

pub data Person { name: Text, itinerary: Itinerary, countdowns: List<Countdown>, figure: Html }

// The actors and then the helpers, and the reel that shows them.
pub data Cast { people: List<Person>, reel: Reel }

pub fn Cast.actor(self, id: ActorId) -> read Person { @people[Int(id)] }

// Which part of the show to play, and how fast. With no `until`, it plays to the end.
pub data Playback { from: Int, until: Int?, speed: Speed }

pub fn of(show: Show, plan: Plan, playback: Playback) -> Cast {
  actors = List.filled_by(show.actors.size, index => itinerary.of_actor(show, plan, ActorId(index)))
  helpers =
    List.filled_by(show.helpers.size, index => itinerary.of_helper(show, plan, HelperId(index)))
  reel = reel_for(plan, actors + helpers, playback)

  var people = List<Person>()
  for id: ActorId, actor in show.actors {
    people.push(Person {
      name: actor.name,
      itinerary: actors[Int(id)],
      countdowns: countdowns_of(plan, id),
      figure: figures.actor(show, plan, reel, id),
    })
  }

  for id: HelperId, helper in show.helpers {
    people.push(Person {
      name: helper.name,
      itinerary: helpers[Int(id)],
      countdowns: [],
      figure: figures.helper(show, plan, reel, id),
    })
  }

  Cast { people, reel }
}

fn reel_for(plan: Plan, itineraries: [Itinerary], playback: Playback) -> Reel {
  var beats = List<Int>(), busy = List<(Int, Int)>()
  for each in itineraries {
    for index, mark in each.marks {
      beats.push(mark.time)
      if each.marks.get(index + 1) is some(next) and next.position != mark.position {
        busy.push((mark.time, next.time))
      }
    }
  }

  for visit in plan.visits { busy.push((visit.booking.start, visit.booking.end)) }
  for entrance in plan.entrances {
    // These are two stretches, so that a very late entrance doesn't speed up the count before it.
    busy.push((entrance.cue - final_count_seconds, entrance.cue))
    busy.push((entrance.cue, entrance.goes_on()))
  }

  last = playback.until else max(beats.max() else 0, playback.from)
  Reel(playback.from, last, beats, busy, playback.speed)
}

fn countdowns_of(plan: Plan, actor: ActorId) -> List<Countdown> {
  var countdowns = List<Countdown>(), off_since = 0
  for entrance in plan.entrances.filter(entrance => entrance.actor == actor) {
    period = Period { from: off_since, until: entrance.goes_on() }
    countdowns.push(Countdown { period, entrance })
    off_since = entrance.exit
  }

  countdowns
}

// The time left before the next cue, or with a plus sign, the time since it was missed. It's empty
// while the person has no entrance ahead of them, or is on stage.
pub fn Person.countdown_at(self, time: Int) -> Text {
  countdown = @countdowns.first_where(each => each.period.includes(time)) else return ""
  left = countdown.entrance.cue - time
  if left >= 0 { clock.text(left) } else { "+{clock.text(-left)}" }
}

// When the person is counting down to an entrance that they'll be late for, or to one they'll make.
pub fn Person.counting(self, is_late: Bool) -> List<Period> {
  @countdowns
    .filter(each => (each.entrance.seconds_missing() > 0) == is_late)
    .map(each => each.period)
}
