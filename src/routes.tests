// Checks how a picture draws the passages, and that people keep to them. It shares no logic with
// the drawing.
import ./floor { Floor, PlaceId, Walkway }
import ./plan { Plan, Visit }
import ./projector { Sight }
import ./show { ActorId, HelperId, Show }

// Each passage is on the floor plan, joins its two places, and has no stage or booth painted over
// it. It's clear of the stage unless one of its ends is inside it.
pub fn check_lines(show: Show, floor: Sight) {
  (ways, lines) = (passages(show), floor.all("passage"))
  expect lines.size == ways.size
  (panel, stage) = (floor.all("panel")[0], floor.all("stage")[0])
  for index, way in ways {
    line = lines[index]
    expect drawn_at(show, floor, way.from) == line.points.first()
      and drawn_at(show, floor, way.to) == line.points.last()
    may_cross = is_on_stage(show, way.from) or is_on_stage(show, way.to)
    for (x, y, _) in line.trace_line() {
      expect panel.surrounds(x, y) and (may_cross or not stage.surrounds(x, y))
    }
  }

  classes = floor.painted().map(sight => sight.class)
  first = classes.find("passage") else return
  expect not classes[first..].any(class => class is "panel" | "stage" | "booth" | "lit")
}

fn passages(show: Show) -> List<Walkway> {
  show.floor.walkways.filter(way => way.seconds is not none)
}

// None for a corner, which has no mark.
pub fn drawn_at(show: Show, floor: Sight, place: PlaceId) -> (F64, F64)? {
  sight = if show.floor.places[place].kind == :door {
    floor.all("door")[show.floor.places[..Int(place)].count(each => each.kind == :door)]
  } else {
    try floor.find(show.place_name(place))
  }

  (sight.x, sight.y)
}

pub fn is_on_stage(show: Show, place: PlaceId) -> Bool {
  (point, (a, b)) = (show.floor.places[place].point, show.stage)
  min(a.x, b.x) < point.x < max(a.x, b.x) and min(a.y, b.y) < point.y < max(a.y, b.y)
}

// Somebody's way from one place to the next, when only a passage takes just that long.
pub data Leg { person: Text, from: PlaceId, to: PlaceId, start: Int, end: Int }

pub fn legs_by_passage(show: Show, plan: Plan) -> List<Leg> {
  var legs = List<Leg>()
  for entrance in plan.entrances {
    actor = show.actors[entrance.actor]
    from = last_place(show, plan.visits, entrance.actor, entrance.index) else continue
    door = actor.appearances[entrance.index].entrance.door
    legs += legs_of(show.floor, actor.name, from, door, entrance.arrival - entrance.walked)
  }

  for index, visit in plan.visits {
    from = last_place(show, plan.visits[..index], visit.actor, visit.next) else continue
    name = show.actors[visit.actor].name
    legs += legs_of(show.floor, name, from, visit.booking.station, visit.arrival - visit.walked)
  }

  for helper: HelperId, person in show.helpers {
    duties = plan.errands_of(helper).map(errand => errand.booking())
    for index, duty in duties {
      place = if duty.duty is :carry(to) { to } else { duty.station }
      legs += legs_of(person.floor, person.name, duty.station, place, duty.start)
      next = duties.get(index + 1) else break
      legs += legs_of(person.floor, person.name, place, next.station, duty.end)
    }
  }

  legs
}

// Where an actor is after these visits, on the way to their appearance number `next`.
fn last_place(show: Show, visits: [Visit], actor: ActorId, next: Int) -> PlaceId? {
  visits.last_where(visit => visit.actor == actor and visit.next == next)?.booking.station
    else show.actors[actor].appearances.get(next - 1)?.exit.door
}

fn legs_of(floor: Floor, person: Str, from: PlaceId, to: PlaceId, start: Int) -> List<Leg> {
  route = floor.route(from, to)
  var legs = List<Leg>()
  for index in 1..route.size {
    (a, b) = (route[index - 1], route[index])
    leg = Leg {
      person,
      from: a.place,
      to: b.place,
      start: start + a.seconds,
      end: start + b.seconds,
    }

    has_path = floor.walkways.any(way => way.seconds is none and leg.joins(way))
    if not has_path or floor.straight_walk(leg.from, leg.to) > leg.end - leg.start {
      legs.push(leg)
    }
  }

  legs
}

fn Leg.joins(self, way: Walkway) -> Bool {
  (way.from, way.to) == (@from, @to) or (way.to, way.from) == (@from, @to)
}

// Whoever is in a passage at this moment is on its line, and as far along it as their time says, to
// within a third of a second.
pub fn check_walkers(show: Show, legs: [Leg], floor: Sight, moment: F64) {
  for leg in legs.filter(each => F64(each.start) < moment < F64(each.end)) {
    figure = floor.find(leg.person) else panic("they're drawn")
    seconds = F64(leg.end - leg.start)
    var is_on_a_line = false
    for index, way in passages(show) {
      if not leg.joins(way) or way.seconds != u32(leg.end - leg.start) { continue }
      trail = floor.all("passage")[index].trace_line()
      length = trail[trail.size - 1].2
      elapsed = if way.from == leg.from { moment - F64(leg.start) } else { F64(leg.end) - moment }
      is_on_a_line = is_on_a_line or trail.any(((x, y, travelled)) => {
        (x - figure.x).hypot(y - figure.y) <= 2.5
          and (travelled - length * elapsed / seconds).abs() <= 2.5 + length / seconds / 3.0
      })
    }

    expect is_on_a_line
  }
}
