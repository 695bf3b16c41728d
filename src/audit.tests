// Acts a plan out, and checks it against the rules in NOTES.md. It's written from those rules, and
// shares no logic with the planner. It takes walking times from the floor, which has its own tests.
import ./custody { Holder }
import ./floor { PlaceId }
import ./plan { Plan, Visit }
import ./show { ActorId, Appearance, BodyPart, GarmentId, HelperId, Show }
import ./stopwatch

pub fn check(show: Show, plan: Plan) {
  for helper: HelperId, _ in show.helpers { check_helper(show, plan, helper) }
  for actor: ActorId, _ in show.actors { check_actor(show, plan, actor) }
  for garment: GarmentId, _ in show.garments { check_garment(plan, garment) }
  for visit in plan.visits { check_holdup(show, plan, visit) }
  for index, a in plan.visits {
    for b in plan.visits[..index] {
      expect a.booking.station != b.booking.station
        or a.booking.end <= b.booking.start
        or b.booking.end <= a.booking.start
    }
  }
}

data Task { start: Int, end: Int, from: PlaceId, to: PlaceId }

// A helper does one thing at a time, and has time to walk from each to the next.
fn check_helper(show: Show, plan: Plan, helper: HelperId) {
  var tasks = List<Task>()
  for visit in plan.visits.filter(visit => visit.booking.helper == helper) {
    at = visit.booking
    tasks.push(Task { start: at.start, end: at.end, from: at.station, to: at.station })
  }

  for trip in plan.trips.filter(trip => trip.booking.helper == helper) {
    at = trip.booking
    tasks.push(Task { start: at.start, end: at.end, from: at.station, to: trip.to })
  }

  tasks.sort_by(task => (task.start, task.end))
  floor = show.helpers[helper].floor
  for index, task in tasks {
    expect task.end >= task.start + floor.walk(task.from, task.to)
    for earlier in tasks[..index] {
      expect task.start >= earlier.end + floor.walk(earlier.to, task.from)
    }
  }
}

// Follows an actor through the show with a stopwatch.
fn check_actor(show: Show, plan: Plan, actor: ActorId) {
  appearances = show.actors[actor].appearances
  var worn = List<GarmentId>(), now = 0, place: PlaceId? = none
  for garment in show.roles[appearances[0].role].costume {
    if plan.custody[garment].stays()[0].holder == :actor(actor) { worn.push(garment) }
  }

  for index in 0..=appearances.size {
    for turn, visit in plan.visits.filter(visit => visit.actor == actor and visit.next == index) {
      is_bare = turn > 0 and is_left_bare(show, appearances, index, worn)
      expect visit.seconds_bare == if is_bare { visit.booking.start - now } else { 0 }
      if place is some(from) { now += show.floor.walk(from, visit.booking.station) }
      expect visit.booking.start >= now
        and show.floor.places[visit.booking.station].kind == :station
      check_visit(show, visit, edit worn)
      now = visit.booking.end
      place = visit.booking.station
    }

    appearance = appearances.get(index) else break
    costume = show.roles[appearance.role].costume
    expect worn.size == costume.size
    for garment in costume {
      expect layers_at(show, worn, garment) == layers_at(show, costume, garment)
    }

    if place is some(from) { now += show.floor.walk(from, appearance.entrance.door) }
    reported = plan.late_entrances().filter(late => late.actor == actor and late.index == index)
    missing = now - appearance.entrance.time
    expect reported.map(late => late.seconds_missing())
      == if missing > 0 { [missing] } else { List<Int>() }
    now = stopwatch.exit_time(show, appearance, now)
    place = appearance.exit.door
  }
}

// Whether `worn` leaves the torso or the legs bare, though the costumes on both sides cover it.
fn is_left_bare(show: Show, appearances: [Appearance], next: Int, worn: [GarmentId]) -> Bool {
  if not 0 < next < appearances.size { return false }
  outfits = appearances[next - 1..=next].map(scene => show.roles[scene.role].costume[..]) + [worn]
  [BodyPart.torso, BodyPart.legs].any(body_part => {
    outfits.map(outfit => outfit.any(garment => show.garments[garment].covers.has(body_part)))
      == [true, true, false]
  })
}

// For each part of the body that a garment covers, all that's worn there, from the inside out.
fn layers_at(show: Show, worn: [GarmentId], garment: GarmentId) -> List<List<GarmentId>> {
  show.garments[garment].covers.map(covered => {
    worn.filter(other => show.garments[other].covers.has(covered))
  })
}

// Only an outermost garment comes off, and each step takes its full time. A garment goes on over
// just what the next costume has under it.
fn check_visit(show: Show, visit: Visit, edit worn: List<GarmentId>) {
  expect not visit.actions.is_empty()
  expect visit.actions.map(action => action.direction == :on).is_sorted()

  var now = visit.booking.start
  for action in visit.actions {
    if action.direction == :off {
      expect layers_at(show, worn, action.garment).all(stack => stack.last() == action.garment)
      worn.retain(garment => garment != action.garment)
      now += show.garments[action.garment].seconds_off
    } else {
      expect not worn.has(action.garment)
      worn.push(action.garment)
      costume = show.roles[show.actors[visit.actor].appearances[visit.next].role].costume
      depth = costume.find(action.garment) else panic("it's in the next costume")
      expect layers_at(show, worn, action.garment)
        == layers_at(show, costume[..=depth], action.garment)
      now += show.garments[action.garment].seconds_on
    }

    expect action.end == now
  }

  expect visit.booking.end == now
}

// A wait has a cause, and the change starts the moment that the cause is out of the way.
fn check_holdup(show: Show, plan: Plan, visit: Visit) {
  at = visit.booking
  expect match visit.holdup {
    none => at.start == visit.arrival
    some(_) if at.start == visit.arrival => false
    some(:garment(garment)) => visit.actions.any(action => action.garment == garment)
      and plan.custody[garment].stays()
        .any(stay => stay.holder == :station(at.station) and stay.period.from == at.start)
    some(:station) => plan.visits.any(
      other => other.booking.station == at.station and other.booking.end == at.start
    )
    some(:helper) => {
      ends = plan.visits.map(other => (other.booking, other.booking.station))
        + plan.trips.map(trip => (trip.booking, trip.to))
      ends.any(
        ((other, place)) => other.helper == at.helper
          and other.end + show.helpers[at.helper].floor.walk(place, at.station) == at.start
      )
    }
  }
}

// A garment moves exactly when a visit or a trip moves it, from whoever really has it.
fn check_garment(plan: Plan, garment: GarmentId) {
  var moves = List<(Int, Holder, Holder)>()
  stays = plan.custody[garment].stays()
  for visit in plan.visits {
    (person, rail) = (Holder.actor(visit.actor), Holder.station(visit.booking.station))
    for action in visit.actions.filter(action => action.garment == garment) {
      moves.push(
        if action.direction == :off {
          (action.end, person, rail)
        } else {
          (action.end, rail, person)
        }
      )

      // It's waiting when the visit starts, unless the actor came in wearing it.
      if not visit.actions.any(other => other.garment == garment and other.direction == :off) {
        expect stays.any(stay => {
          stay.holder == rail
            and stay.period.from <= visit.booking.start
            and stay.period.until == action.end
        })
      }
    }
  }

  for trip in plan.trips.filter(trip => trip.garments.has(garment)) {
    arms = Holder.helper(trip.booking.helper)
    moves.push((trip.booking.start, :station(trip.booking.station), arms))
    moves.push((trip.booking.end, arms, :station(trip.to)))
  }

  for index in 1..stays.size {
    (stay, next) = (stays[index - 1], stays[index])
    expect stay.period.from <= next.period.from and stay.period.until == next.period.from
    _ = moves.remove(
      moves.find((next.period.from, stay.holder, next.holder)) else panic("it moved by itself")
    )
  }

  expect moves.is_empty()
}
