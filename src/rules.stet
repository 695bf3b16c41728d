// The rules that every plan is proved to keep. `plan.make` claims them, and none of this is built.
import ./plan { Entrance, Plan }
import ./rota { Booking }
import ./show { Show }

pub spec fn are_kept(show: Show, plan: Plan) -> Bool {
  rota.is_workable(show.floor, plan.rota)
    and follows_rota(plan, plan.rota)
    and follows_script(show, plan.entrances)
    and every actor, person in show.actors {
      has_entered(plan.entrances, actor, person.appearances.size)
    }
}

// The visits are the rota's fittings and the trips are its other duties, with none added or left
// out.
pub spec fn follows_rota(plan: Plan, bookings: [Booking]) -> Bool {
  plan.visits.map(visit => visit.booking) == bookings.filter(booking => booking.duty is :fit)
    and plan.trips.map(trip => trip.booking)
      == bookings.filter(booking => booking.duty is :carry(_))
    and every trip in plan.trips { trip.booking.duty == :carry(trip.to) }
}

// Each entrance is one of the script's, and has its cue.
pub spec fn follows_script(show: Show, entrances: [Entrance]) -> Bool {
  every entrance in entrances {
    show.actors.get(Int(entrance.actor)) is some(actor)
      and actor.appearances.get(entrance.index) is some(appearance)
      and entrance.cue == appearance.entrance.time
  }
}

// The actor has exactly one entrance for each of their first `count` appearances, in order.
pub spec fn has_entered(entrances: [Entrance], actor: Int, count: Int) -> Bool {
  entrances.filter(entrance => Int(entrance.actor) == actor).map(entrance => Int(entrance.index))
    == range_list(0, count)
}

// What the rota means backstage: two changes that overlap have different helpers and different
// stations, and nobody helps with a change while they're out on a trip.
pub proof fn nobody_is_needed_twice(show: Show, plan: Plan) {
  require are_kept(show, plan)
  claim every later, b in plan.visits {
    every a in plan.visits[..later] {
      if overlap(a.booking, b.booking) {
        a.booking.helper != b.booking.helper and a.booking.station != b.booking.station
      }
    }
  }

  claim every visit in plan.visits {
    every trip in plan.trips {
      if overlap(visit.booking, trip.booking) { visit.booking.helper != trip.booking.helper }
    }
  }
}

spec fn overlap(a: Booking, b: Booking) -> Bool { a.start < b.end and b.start < a.end }
