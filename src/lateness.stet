// Reports each late entrance, and where its time goes.
import ./clock
import ./needs { Needs }
import ./plan { Entrance, Holdup, Plan, Visit }
import ./shortfall { Shortfall }
import ./show { Show }

pub fn headline(plan: Plan) -> Text {
  late = plan.late_entrances()
  if late.is_empty() { return "Every entrance is on time" }
  missing = late.sum(entrance => entrance.seconds_missing())
  "{late.size.with_noun("late entrance", "late entrances")}, with {missing} s missing"
}

pub fn report(show: Show, needs: Needs, plan: Plan) -> Text {
  var text = "{show.title}\n{headline(plan)}.\n"
  for entrance in plan.late_entrances() {
    actor = show.actors[entrance.actor]
    appearance = actor.appearances[entrance.index]
    role = show.roles[appearance.role].name
    door = show.place_name(appearance.entrance.door)
    text.add("""

      {clock.text(entrance.cue)}  {actor.name} is {entrance.seconds_missing()} s late as {role}, at {door}.
        {time_spent(show, plan, entrance)}
        {outlook(show, entrance, shortfall.of(show, needs, entrance))}

      """)
  }

  text
}

fn time_spent(show: Show, plan: Plan, entrance: Entrance) -> Text {
  since: Int = show.actors[entrance.actor].appearances.get(entrance.index - 1)?.exit.time else 0
  visits =
    plan.visits.filter(visit => visit.actor == entrance.actor and visit.next == entrance.index)
  set_off = if visits.first() is some(visit) {
    visit.arrival - visit.walked
  } else {
    entrance.sets_off()
  }

  var items: List<(Int, Text)> = [
    (set_off - since, "still late from the scene before"),
    (entrance.walked + visits.sum(visit => visit.walked), "walking"),
    (visits.sum(visit => visit.booking.end - visit.booking.start), "changing"),
  ]
  var waits = Map<Text, Int>()
  for visit in visits {
    holdup = visit.holdup else continue
    waits.get_or_insert(awaited(show, visit, holdup), 0) += visit.booking.start - visit.arrival
  }

  for what, seconds in waits { items.push((seconds, "waiting for {what}")) }
  spent = items.filter(item => item.0 > 0).map(((seconds, what)) => "{seconds} s {what}")
  "Has {entrance.cue - since} s and needs {entrance.arrival - since} s: {spent.join(", ")}."
}

pub fn awaited(show: Show, visit: Visit, holdup: Holdup) -> Text {
  match holdup {
    :garment(garment) => "the {show.garments[garment].name}"
    :station => "a turn at {show.place_name(visit.booking.station)}"
    :helper => show.helpers[visit.booking.helper].name
  }
}

fn outlook(show: Show, entrance: Entrance, certain: Shortfall) -> Text {
  is_all = certain.seconds == entrance.seconds_missing()
  if certain.loan is some(loan) {
    (lender, garment) = (show.actors[loan.lender].name, show.garments[loan.garment].name)
    reason = "the script has {lender} in the {garment} until {clock.text(loan.until)}"
    if is_all {
      "No plan can do better: {reason}."
    } else {
      "At least {certain.seconds} s would be missing in any plan: {reason}."
    }
  } else if is_all {
    "No plan can do better."
  } else if certain.seconds > 0 {
    "Even with a prompt exit, the nearest station and no waiting, {certain.seconds} s would be missing."
  } else {
    "With a prompt exit, the nearest station and no waiting, it would be on time."
  }
}
