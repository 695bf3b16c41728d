// Reports each late entrance, and where its time goes.
import ./clock
import ./floor { PlaceId }
import ./layers
import ./needs { Change, Needs }
import ./plan { Entrance, Holdup, Plan, Visit }
import ./show { ActorId, GarmentId, Show }

pub fn headline(plan: Plan) -> Text {
  late = plan.late_entrances()
  if late.is_empty() { return "Every entrance is on time" }
  missing = late.sum(entrance => entrance.seconds_missing())
  "{late.size.with_noun("late entrance", "late entrances")}, with {missing} s missing"
}

pub fn report(show: Show, needs: Needs, plan: Plan) -> Text {
  var text = "{show.title}\n{headline(plan)}.\n"
  for entrance in plan.late_entrances() {
    actor = show.actors[entrance.actor]
    appearance = actor.appearances[entrance.index]
    role = show.roles[appearance.role].name
    door = show.place_name(appearance.entrance.door)
    text.add("""

      {clock.text(entrance.cue)}  {actor.name} is {entrance.seconds_missing()} s late as {role}, at {door}.
        {time_spent(show, plan, entrance)}
        {outlook(show, needs, entrance)}

      """)
  }

  text
}

fn time_spent(show: Show, plan: Plan, entrance: Entrance) -> Text {
  since: Int = show.actors[entrance.actor].appearances.get(entrance.index - 1)?.exit.time else 0
  visits =
    plan.visits.filter(visit => visit.actor == entrance.actor and visit.next == entrance.index)
  set_off = if visits.first() is some(visit) {
    visit.arrival - visit.walked
  } else {
    entrance.sets_off()
  }

  var items: List<(Int, Text)> = [
    (set_off - since, "still late from the scene before"),
    (entrance.walked + visits.sum(visit => visit.walked), "walking"),
    (visits.sum(visit => visit.booking.end - visit.booking.start), "changing"),
  ]
  var waits = Map<Text, Int>()
  for visit in visits {
    holdup = visit.holdup else continue
    waits.get_or_insert(awaited(show, visit, holdup), 0) += visit.booking.start - visit.arrival
  }

  for what, seconds in waits { items.push((seconds, "waiting for {what}")) }
  spent = items.filter(item => item.0 > 0).map(((seconds, what)) => "{seconds} s {what}")
  "Has {entrance.cue - since} s and needs {entrance.arrival - since} s: {spent.join(", ")}."
}

pub fn awaited(show: Show, visit: Visit, holdup: Holdup) -> Text {
  match holdup {
    :garment(garment) => "the {show.garments[garment].name}"
    :station => "a turn at {show.place_name(visit.booking.station)}"
    :helper => show.helpers[visit.booking.helper].name
  }
}

fn outlook(show: Show, needs: Needs, entrance: Entrance) -> Text {
  unavoidable = earliest_arrival(show, needs, entrance) - entrance.cue
  if latest_loan(show, needs, entrance) is some(loan)
      and loan.earliest_arrival - entrance.cue > max(unavoidable, 0) {
    (lender, garment) = (show.actors[loan.lender].name, show.garments[loan.garment].name)
    reason = "the script has {lender} in the {garment} until {clock.text(loan.until)}"
    if loan.earliest_arrival == entrance.arrival {
      "No plan can do better: {reason}."
    } else {
      "At least {loan.earliest_arrival - entrance.cue} s would be missing in any plan: {reason}."
    }
  } else if unavoidable == entrance.seconds_missing() {
    "No plan can do better."
  } else if unavoidable > 0 {
    "Even with a prompt exit, the nearest station and no waiting, {unavoidable} s would be missing."
  } else {
    "With a prompt exit, the nearest station and no waiting, it would be on time."
  }
}

// The actor's own walking and changing keep them from the door until this, in any plan.
fn earliest_arrival(show: Show, needs: Needs, entrance: Entrance) -> Int {
  appearances = show.actors[entrance.actor].appearances
  exit = appearances.get(entrance.index - 1)?.exit
  backstage = if needs.change_before(entrance.actor, entrance.index) is some(change) {
    change.walk_via(show, change.nearest_station(show))
      + show.seconds_to_change(change.layers.off, change.layers.on)
  } else {
    exit.map(cue => show.floor.walk(cue.door, appearances[entrance.index].entrance.door)) else 0
  }

  (exit?.time else 0) + backstage
}

// A garment that another actor wears on stage `until` their exit cue. No plan gets the borrower to
// the door in it before `earliest_arrival`.
data Loan { garment: GarmentId, lender: ActorId, until: Int, earliest_arrival: Int }

// The loan that holds the entrance up longest. On a tie, it's the first in the role.
fn latest_loan(show: Show, needs: Needs, entrance: Entrance) -> Loan? {
  change = try needs.change_before(entrance.actor, entrance.index)
  change.layers.on
    .filter_map(garment => loan_of(show, needs, change, garment))
    .min_by(loan => -loan.earliest_arrival)
}

// None unless the garment's last wearer is another actor.
fn loan_of(show: Show, needs: Needs, change: Change, garment: GarmentId) -> Loan? {
  handover = try change.incoming.first_where(id => needs.handovers[id].garments.has(garment))
  giver = needs.changes[needs.handovers[handover].from]
  if giver.actor == change.actor { return none }

  exit = giver.exit(show) else panic("a giver has been on stage")
  door = change.entrance(show)?.door else panic("a garment goes on for an entrance")
  walking = quickest_transfer(show, exit.door, door)
  changing = show.seconds_to_change(
    layers.with_all_over(show, giver.layers.off.reversed(), garment),
    layers.with_all_over(show, change.layers.on, garment),
  )
  Loan {
    garment,
    lender: giver.actor,
    until: exit.time,
    earliest_arrival: exit.time + walking + changing,
  }
}

// The least time in which a garment gets from one door to another, by way of a station. Only a
// helper who is faster than the actors can save time, by carrying it on to a second station.
fn quickest_transfer(show: Show, exit: PlaceId, entrance: PlaceId) -> Int {
  fastest = show.helpers.max_by(helper => helper.floor.pace) else panic("a show has a helper")
  var times = List<Int>()
  for from in show.floor.stations {
    there = show.floor.walk(exit, from)
    times.push(there + show.floor.walk(from, entrance))
    if fastest.floor.pace <= show.floor.pace { continue }
    for to in show.floor.stations {
      times.push(there + fastest.floor.walk(from, to) + show.floor.walk(to, entrance))
    }
  }

  times.min() else panic("a show has a station")
}
