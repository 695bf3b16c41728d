// Where each person is and what they're doing, all through a plan. People set off as soon as
// they're free, and do their waiting at the far end.
import ./floor { Floor, PlaceId, WalkwayId }
import ./lateness
import ./period { Period }
import ./plan { Plan }
import ./show { ActorId, HelperId, Show }

// How long the picture takes to move an actor between a door and their spot on the stage.
const seconds_to_cross = 3

pub type Position = at(PlaceId) | on_stage

// `via` is the walkway that the person takes from the mark before, if they take one.
pub data Mark { time: Int, position: Position, via: WalkwayId? = none }

// The last caption has no end.
pub data Caption { period: Period, text: Text, is_busy: Bool = false }

pub data Itinerary { marks: List<Mark> = [], captions: List<Caption> = [] }

pub fn Itinerary.end(self) -> Int { @marks.last()?.time else 0 }

fn Itinerary.stay(edit self, until: Int, text: Str, is_busy: Bool = false) {
  last = @marks.last() else panic("a person goes somewhere first")
  if until <= last.time { return }
  @captions.push(Caption { period: Period { from: last.time, until }, text, is_busy })
  @marks.push(Mark { time: until, position: last.position })
}

// A person's first walk is done before the show.
fn Itinerary.walk(edit self, floor: Floor, to: PlaceId, text: Str) {
  start = @end()
  position = @marks.last()?.position else :at(to)
  :at(from) = position else panic("an actor leaves the stage by a door")
  for waypoint in floor.route(from, to) {
    @marks.push(Mark {
      time: start + waypoint.seconds,
      position: :at(waypoint.place),
      via: waypoint.via,
    })
  }

  if @end() > start {
    @captions.push(Caption { period: Period { from: start, until: @end() }, text, is_busy: true })
  }
}

fn Itinerary.perform(edit self, until: Int, door: PlaceId, text: Str) {
  start = @end()
  crossing = min(seconds_to_cross, (until - start) / 2)
  @marks.push(Mark { time: start + crossing, position: :on_stage })
  @marks.push(Mark { time: until - crossing, position: :on_stage })
  @marks.push(Mark { time: until, position: :at(door) })
  if until > start {
    @captions.push(Caption { period: Period { from: start, until }, text })
  }
}

fn Itinerary.finish(edit self, text: Str) {
  @captions.push(Caption { period: Period { from: @end(), until: none }, text })
}

pub fn of_actor(show: Show, plan: Plan, actor: ActorId) -> Itinerary {
  var itinerary = Itinerary {}
  appearances = show.actors[actor].appearances
  visits = plan.visits.filter(visit => visit.actor == actor)
  entrances = plan.entrances.filter(entrance => entrance.actor == actor)
  for next in 0..=appearances.size {
    for visit in visits {
      if visit.next != next { continue }
      itinerary.walk(
        show.floor,
        visit.booking.station,
        "walks to {show.place_name(visit.booking.station)}",
      )
      if visit.holdup is some(holdup) {
        itinerary.stay(visit.booking.start, "waits for {lateness.awaited(show, visit, holdup)}")
      }

      for action in visit.actions {
        verb = if action.direction == :off { "takes off" } else { "puts on" }
        itinerary.stay(action.end, "{verb} the {show.garments[action.garment].name}", is_busy: true)
      }
    }

    appearance = appearances.get(next) else break
    (role, door) = (show.roles[appearance.role].name, appearance.entrance.door)
    itinerary.walk(show.floor, door, "walks to {show.place_name(door)} as {role}")
    itinerary.stay(appearance.entrance.time, "stands by as {role}")
    itinerary.perform(entrances[next].exit, appearance.exit.door, "on stage as {role}")
  }

  itinerary.finish("has finished")
  itinerary
}

// A helper who isn't needed has no marks.
pub fn of_helper(show: Show, plan: Plan, helper: HelperId) -> Itinerary {
  var itinerary = Itinerary {}
  floor = show.helpers[helper].floor
  for errand in plan.errands_of(helper) {
    booking = errand.booking()
    itinerary.walk(floor, booking.station, "walks to {show.place_name(booking.station)}")
    match errand {
      :visit(visit) => {
        actor = show.actors[visit.actor].name
        itinerary.stay(booking.start, "waits to change {actor}")
        itinerary.stay(booking.end, "changes {actor}", is_busy: true)
      }
      :trip(trip) => {
        garments = show.garment_names(trip.garments)
        itinerary.stay(booking.start, "waits to fetch the {garments}")
        itinerary.walk(floor, trip.to, "carries the {garments}")
      }
    }
  }

  itinerary.finish(if itinerary.marks.is_empty() { "isn't needed" } else { "has finished" })
  itinerary
}
