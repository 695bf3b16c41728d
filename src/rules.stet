// The rules that every plan is proved to keep. `plan.make` claims them, and none of this is built.
import ./floor { PlaceId }
import ./needs { ChangeId, Needs }
import ./plan { Action, Entrance, Plan, Visit }
import ./rota { Booking }
import ./show { ActorId, Appearance, BodyPart, GarmentId, Show }
import ./staging { Step }

pub spec fn are_kept(show: Show, needs: Needs, plan: Plan) -> Bool {
  rota.is_workable(show, plan.rota)
    and follows_rota(plan, plan.rota)
    and serves_changes(show, needs, plan.visits)
    and (every id: ChangeId {
      if needs.changes.get(Int(id)) is some(change) {
        is_reordering(show, steps_in(plan.visits, id), steps(change.layers.off, change.layers.on))
      }
    })
    and follows_script(show, plan.entrances)
    and times_entrances(show, plan.entrances, plan.visits)
    and times_visits(show, plan.entrances, plan.visits)
    and every actor, person in show.actors {
      has_entered(plan.entrances, actor, person.appearances.size)
    }
}

// The plan's visits and trips are just the rota's duties, with none added or left out.
pub spec fn follows_rota(plan: Plan, bookings: [Booking]) -> Bool {
  plan.visits.map(visit => visit.booking) == bookings.filter(booking => booking.duty is :visit)
    and plan.trips.map(trip => trip.booking)
      == bookings.filter(booking => booking.duty is :carry(_))
    and every trip in plan.trips { trip.booking.duty == :carry(trip.to) }
}

// Each visit is for one of the actor's own changes, takes off before it puts on, and lasts for just
// as long as its steps.
pub spec fn serves_changes(show: Show, needs: Needs, visits: [Visit]) -> Bool {
  every visit in visits {
    needs.changes.get(Int(visit.change)) is some(change)
      and visit.actor == change.actor
      and visit.next == change.next
      and takes_off_first(steps_of(visit.actions))
      and fill(show, visit.actions, visit.booking.start, visit.booking.end)
  }
}

pub spec fn takes_off_first(done: [Step]) -> Bool {
  every later in 0..done.size {
    every earlier in 0..later {
      done[earlier].direction == :off or done[later].direction == :on
    }
  }
}

// The actions follow on from each other from `start` to `end`, and each takes its garment's time.
pub spec fn fill(show: Show, actions: [Action], start: Int, end: Int) -> Bool {
  end == (actions.last()?.end else start) and every position, action in actions {
    show.garments.get(Int(action.garment)) is some(garment)
      and action.start == (if position == 0 { start } else { actions[position - 1].end })
      and action.end - action.start
        == if action.direction == :off { garment.seconds_off } else { garment.seconds_on }
  }
}

// Taking off one list of garments, and then putting on another.
pub spec fn steps(off: [GarmentId], on: [GarmentId]) -> [Step] {
  off.map(garment => Step { direction: :off, garment })
    + on.map(garment => Step { direction: :on, garment })
}

// The same steps, with none missed or repeated, and on each part of the body in the same order.
pub spec fn is_reordering(show: Show, done: [Step], plain: [Step]) -> Bool {
  is_permutation(done, plain) and every body_part: BodyPart {
    on_part(show, done, body_part) == on_part(show, plain, body_part)
  }
}

pub spec fn on_part(show: Show, done: [Step], body_part: BodyPart) -> [Step] {
  done.filter(step => show.covers(step.garment, body_part))
}

pub spec fn steps_of(actions: [Action]) -> [Step] {
  actions.map(action => Step { direction: action.direction, garment: action.garment })
}

// All that's done for a change, over all of its visits.
pub spec fn steps_in(visits: [Visit], id: ChangeId) -> [Step] {
  last = visits.last() else return []
  earlier = steps_in(visits[..visits.size - 1], id)
  if last.change == id { earlier + steps_of(last.actions) } else { earlier }
}

// Each entrance is one of the script's, and has its cue.
pub spec fn follows_script(show: Show, entrances: [Entrance]) -> Bool {
  every entrance in entrances {
    scripted(show, entrance.actor, entrance.index) is some(appearance)
      and entrance.cue == appearance.entrance.time
  }
}

spec fn scripted(show: Show, actor: ActorId, index: Int) -> Appearance? {
  (try show.actors.get(Int(actor))).appearances.get(index)
}

// The actor has exactly one entrance for each of their first `count` appearances, in order.
pub spec fn has_entered(entrances: [Entrance], actor: Int, count: Int) -> Bool {
  entrances.filter(entrance => Int(entrance.actor) == actor).map(entrance => Int(entrance.index))
    == range_list(0, count)
}

// An actor gets to the door in just the time that it takes to walk from whatever they did last,
// and then has to get across the stage.
pub spec fn times_entrances(show: Show, entrances: [Entrance], visits: [Visit]) -> Bool {
  every entrance in entrances {
    from = departure(show, entrances, visits, entrance.actor, entrance.index)
    scripted(show, entrance.actor, entrance.index) is some(appearance)
      and entrance.walked == from.walk_to(show, appearance.entrance.door)
      and entrance.arrival == from.time + entrance.walked
      and entrance.exit == exit_time(show, appearance, entrance.arrival)
  }
}

// They get to a station in the same way, and their change doesn't start without them.
pub spec fn times_visits(show: Show, entrances: [Entrance], visits: [Visit]) -> Bool {
  every position, visit in visits {
    from = departure(show, entrances, visits[..position], visit.actor, visit.next)
    visit.walked == from.walk_to(show, visit.booking.station)
      and visit.arrival == from.time + visit.walked
      and visit.arrival <= visit.booking.start
  }
}

pub spec data Departure { time: Int, place: PlaceId? }

spec fn Departure.walk_to(self, show: Show, to: PlaceId) -> Int {
  if @place is some(from) { show.floor.walking_time(from, to) } else { 0 }
}

// When and where an actor sets off, on the way to their appearance number `next`. That's the end of
// their latest visit for it, or else their exit. Before all of those, they're wherever they're
// first needed.
pub spec fn departure(
  show: Show,
  entrances: [Entrance],
  visits: [Visit],
  actor: ActorId,
  next: Int,
) -> Departure {
  if latest_visit(visits, actor, next) is some(visit) {
    Departure { time: visit.booking.end, place: visit.booking.station }
  } else if entrance_for(entrances, actor, next - 1) is some(entrance)
      and scripted(show, actor, next - 1) is some(scene) {
    Departure { time: exit_time(show, scene, entrance.arrival), place: scene.exit.door }
  } else {
    Departure { time: 0, place: none }
  }
}

// When an actor leaves a scene, if they get to its entrance door at `arrival`.
pub spec fn exit_time(show: Show, scene: Appearance, arrival: Int) -> Int {
  crossing = min(
    show.floor.straight_time(scene.entrance.door, scene.exit.door),
    scene.exit.time - scene.entrance.time,
  )
  max(scene.exit.time, max(scene.entrance.time, arrival) + crossing)
}

// What that means on stage: being late is no short cut, and being on time costs nothing.
pub proof fn lateness_gains_nothing(show: Show, scene: Appearance, arrival: Int, later: Int) {
  require arrival <= later

  spec exit = exit_time(show, scene, arrival)
  spec walk = show.floor.straight_time(scene.entrance.door, scene.exit.door)

  // Only the script can make an actor cross faster than they walk.
  claim exit >= arrival + walk or scene.exit.time - scene.entrance.time < walk
  claim exit >= scene.exit.time, exit >= arrival
  claim if arrival <= scene.entrance.time { exit == scene.exit.time }
  claim exit <= exit_time(show, scene, later)
}

spec fn latest_visit(visits: [Visit], actor: ActorId, next: Int) -> Visit? {
  claim if result is some(visit) {
    visits.has(visit) and visit.actor == actor and visit.next == next
  }

  last = try visits.last()
  if last.actor == actor and last.next == next { return last }
  latest_visit(visits[..visits.size - 1], actor, next)
}

spec fn entrance_for(entrances: [Entrance], actor: ActorId, index: Int) -> Entrance? {
  last = try entrances.last()
  if last.actor == actor and last.index == index { return last }
  entrance_for(entrances[..entrances.size - 1], actor, index)
}

// What the rota means backstage: two changes that overlap have different helpers and different
// stations, and nobody helps with a change while they're out on a trip.
pub proof fn nobody_is_needed_twice(show: Show, needs: Needs, plan: Plan) {
  require are_kept(show, needs, plan)
  claim every later, b in plan.visits {
    every a in plan.visits[..later] {
      if overlap(a.booking, b.booking) {
        a.booking.helper != b.booking.helper and a.booking.station != b.booking.station
      }
    }
  }

  claim every visit in plan.visits {
    every trip in plan.trips {
      if overlap(visit.booking, trip.booking) { visit.booking.helper != trip.booking.helper }
    }
  }
}

spec fn overlap(a: Booking, b: Booking) -> Bool { a.start < b.end and b.start < a.end }
