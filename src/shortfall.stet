// Works out the seconds that an entrance would be missing in every plan (rule 10 in NOTES.md). It
// goes by the script and the floor, and not by anything that a plan chose.
import ./floor { PlaceId }
import ./layers
import ./needs { Change, Needs }
import ./plan { Entrance }
import ./show { ActorId, GarmentId, Show }

// `seconds` is 0 if none are certain. They're due to the `loan` if there is one, and otherwise to
// the actor's own walking and changing.
pub data Shortfall { seconds: Int, loan: Loan? }

// No plan beats either bound, so the later one counts. A loan is only blamed if it's later than
// both the cue and the other bound.
pub fn of(show: Show, needs: Needs, entrance: Entrance) -> Shortfall {
  without_loans = max(earliest_arrival(show, needs, entrance), entrance.cue)
  if latest_loan(show, needs, entrance) is some(loan) and loan.earliest_arrival > without_loans {
    Shortfall { seconds: loan.earliest_arrival - entrance.cue, loan }
  } else {
    Shortfall { seconds: without_loans - entrance.cue, loan: none }
  }
}

// The actor's own walking and changing keep them from the door until this, in any plan.
fn earliest_arrival(show: Show, needs: Needs, entrance: Entrance) -> Int {
  appearances = show.actors[entrance.actor].appearances
  exit = appearances.get(entrance.index - 1)?.exit
  backstage = if needs.change_before(entrance.actor, entrance.index) is some(change) {
    change.walk_via(show, change.nearest_station(show))
      + show.seconds_to_change(change.layers.off, change.layers.on)
  } else {
    exit.map(cue => show.floor.walk(cue.door, appearances[entrance.index].entrance.door)) else 0
  }

  (exit?.time else 0) + backstage
}

// A garment that another actor wears on stage `until` their exit cue. No plan gets the borrower to
// the door in it before `earliest_arrival`.
pub data Loan { garment: GarmentId, lender: ActorId, until: Int, earliest_arrival: Int }

// The loan that holds the entrance up longest. On a tie, it's the first in the role.
fn latest_loan(show: Show, needs: Needs, entrance: Entrance) -> Loan? {
  change = try needs.change_before(entrance.actor, entrance.index)
  change.layers.on
    .filter_map(garment => loan_of(show, needs, change, garment))
    .min_by(loan => -loan.earliest_arrival)
}

// None unless the garment's last wearer is another actor.
fn loan_of(show: Show, needs: Needs, change: Change, garment: GarmentId) -> Loan? {
  handover = try change.incoming.first_where(id => needs.handovers[id].garments.has(garment))
  giver = needs.changes[needs.handovers[handover].from]
  if giver.actor == change.actor { return none }

  exit = giver.exit(show) else panic("a giver has been on stage")
  door = change.entrance(show)?.door else panic("a garment goes on for an entrance")
  walking = quickest_transfer(show, exit.door, door)
  changing = show.seconds_to_change(
    layers.with_all_over(show, giver.layers.off.reversed(), garment),
    layers.with_all_over(show, change.layers.on, garment),
  )
  Loan {
    garment,
    lender: giver.actor,
    until: exit.time,
    earliest_arrival: exit.time + walking + changing,
  }
}

// The least time in which a garment gets from one door to another, by way of a station. Only a
// helper who is faster than the actors can save time, by carrying it on to a second station.
fn quickest_transfer(show: Show, exit: PlaceId, entrance: PlaceId) -> Int {
  fastest = show.helpers.max_by(helper => helper.floor.pace) else panic("a show has a helper")
  var times = List<Int>()
  for from in show.floor.stations {
    there = show.floor.walk(exit, from)
    times.push(there + show.floor.walk(from, entrance))
    if fastest.floor.pace <= show.floor.pace { continue }
    for to in show.floor.stations {
      times.push(there + fastest.floor.walk(from, to) + show.floor.walk(to, entrance))
    }
  }

  times.min() else panic("a show has a station")
}
