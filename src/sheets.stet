// The papers for the wardrobe team: what to set out before the show, and what to do during it.
import ./clock
import ./floor { PlaceId }
import ./needs { Needs }
import ./plan { Action, Entrance, Errand, Plan, Visit }
import ./show { ActorId, GarmentId, HelperId, Show }
import ./staging { Direction }

pub fn set_out_list(show: Show, plan: Plan) -> Text {
  var text = "{show.title}: before the show\n"
  for station in show.floor.stations {
    text.add(section("Set out at {show.place_name(station)}", set_out_at(show, plan, station)))
  }

  var actors = List<Text>()
  for actor: ActorId, person in show.actors {
    first = person.appearances[0]
    worn = show.roles[first.role].costume.filter(garment => {
      plan.custody[garment].stays()[0].holder == :actor(actor)
    })

    visit = plan.visits.first_where(each => each.actor == actor and each.next == 0)
    place = show.place_name(visit?.booking.station else first.entrance.door)
    clothes = if worn.is_empty() { "no costume yet" } else { show.garment_names(worn) }
    actors.push("[ ] {person.name}, at {place}: {clothes}")
  }

  var helpers = List<Text>()
  for helper: HelperId, person in show.helpers {
    helpers.push(match plan.errands_of(helper).first() {
      some(errand) => "[ ] {person.name}, at {show.place_name(errand.booking().station)}"
      none => "{person.name} isn't needed"
    })
  }

  text
    + section("Dress the actors, from the inside out", actors)
    + section("Post the helpers", helpers)
}

// In the order that they're needed, with the spares last.
fn set_out_at(show: Show, plan: Plan, station: PlaceId) -> List<Text> {
  var items = List<(Int, Text)>()
  for garment: GarmentId, item in show.garments {
    stays = plan.custody[garment].stays()
    if stays[0].holder != :station(station) { continue }
    if stays.get(1) is some(next) and next.holder is :actor(actor) {
      time = next.period.from
      items.push((time, "[ ] {item.name}, on {show.actors[actor].name} by {clock.text(time)}"))
    } else {
      items.push((Int.max_value(), "[ ] {item.name}, which nobody wears"))
    }
  }

  items.sorted_by(item => item.0).map(item => item.1)
}

pub fn running_order(show: Show, needs: Needs, plan: Plan) -> Text {
  var text = "{show.title}: during the show\n"
  for entry in entries_of(plan) {
    text.add(match entry {
      :visit(visit) => section(visit_heading(show, visit), steps_of(show, needs, plan, visit))
      :late_walk(entrance) => section(walk_heading(show, entrance), [send_off(show, entrance)])
    })
  }

  for helper: HelperId, person in show.helpers {
    lines = plan.errands_of(helper).map(errand => {
      "{span(errand.booking().start, errand.booking().end)}  {instruction(show, errand)}"
    })

    text.add(section("{person.name}'s duties", lines))
  }

  text
}

// A late entrance is marked under the last visit before it, or has an entry of its own if there's
// no such visit.
type Entry = visit(Visit) | late_walk(Entrance)

// In order of their starts. Of those that share a second, the visits are in the plan's order, and
// each actor's entries are in the order that they happen.
fn entries_of(plan: Plan) -> List<Entry> {
  var entries = plan.visits.map(visit => Entry.visit(visit))
  for late in plan.late_entrances() {
    if plan.visits.any(visit => visit.actor == late.actor and visit.next == late.index) { continue }
    following = entries.find_where(entry => {
      entry is :visit(visit) and visit.actor == late.actor and visit.next > late.index
    })

    entries.insert(following else entries.size, :late_walk(late))
  }

  entries.sorted_by(entry => match entry {
    :visit(visit) => visit.booking.start
    :late_walk(entrance) => entrance.sets_off()
  })
}

fn visit_heading(show: Show, visit: Visit) -> Text {
  booking = visit.booking
  (actor, helper) = (show.actors[visit.actor].name, show.helpers[booking.helper].name)
  "{span(booking.start, booking.end)}  {actor} at {show.place_name(booking.station)}, with {helper}"
}

// Only a change can make an actor late for their first scene, so there's an exit before this.
fn walk_heading(show: Show, entrance: Entrance) -> Text {
  actor = show.actors[entrance.actor]
  door = show.place_name(actor.appearances[entrance.index - 1].exit.door)
  "{span(entrance.sets_off(), entrance.arrival)}  {actor.name} from {door}, with no change"
}

fn steps_of(show: Show, needs: Needs, plan: Plan, visit: Visit) -> List<Text> {
  later = plan.visits
    .filter(each => each.change == visit.change and each.booking.number > visit.booking.number)
    .flat_map(each => each.actions)
  steps = [
    ("Keep on: ", needs.changes[visit.change].layers.kept[..]),
    ("Take off:", garments_going(visit.actions, :off)[..]),
    ("Put on:  ", garments_going(visit.actions, :on)[..]),
    ("Still to take off:", garments_going(later, :off)[..]),
    ("Still to put on:", garments_going(later, :on)[..]),
  ]
  var lines = steps
    .filter(step => not step.1.is_empty())
    .map(((label, garments)) => "{label} {show.garment_names(garments)}")

  if not later.is_empty() { return lines }
  if plan.entrances.first_where(each => each.actor == visit.actor and each.index == visit.next)
      is some(entrance) {
    lines.push(send_off(show, entrance))
  }

  lines
}

fn send_off(show: Show, entrance: Entrance) -> Text {
  appearance = show.actors[entrance.actor].appearances[entrance.index]
  missing = entrance.seconds_missing()
  margin = if missing > 0 {
    "{missing} s LATE"
  } else {
    "{entrance.cue - entrance.arrival} s to spare"
  }

  cue = "{show.place_name(appearance.entrance.door)} for {clock.text(entrance.cue)}"
  "To {cue} as {show.roles[appearance.role].name}, {margin}"
}

fn garments_going(actions: [Action], direction: Direction) -> List<GarmentId> {
  actions.filter(action => action.direction == direction).map(action => action.garment)
}

fn instruction(show: Show, errand: Errand) -> Text {
  station = show.place_name(errand.booking().station)
  match errand {
    :visit(visit) => "Change {show.actors[visit.actor].name} at {station}"
    :trip(trip) =>
      "Carry from {station} to {show.place_name(trip.to)}: {show.garment_names(trip.garments)}"
  }
}

fn span(start: Int, end: Int) -> Text { "{clock.text(start)}-{clock.text(end)}" }

fn section(heading: Str, lines: [Text]) -> Text {
  "\n{heading}\n  {if lines.is_empty() { "Nothing" } else { lines.join("\n  ") }}\n"
}
