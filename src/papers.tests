// Reads set-out.txt and running-order.txt back, as the crew would. It panics at any line that it
// can't make sense of.
import ./clock
import ./floor { PlaceId }
import ./show { ActorId, GarmentId, HelperId, Show }

// `note` is the rest of its line, such as "on Ada by 1:11".
pub data SetOut { garment: GarmentId, station: PlaceId, note: Text }
pub data Dressed { place: PlaceId, garments: List<GarmentId> }

// What the running order's entry for a change and the helper's duty both say.
pub data Appointment { start: Int, end: Int, actor: ActorId, station: PlaceId }

pub data Visit {
  at: Appointment,
  helper: HelperId,
  kept: List<GarmentId> = [],
  off: List<GarmentId> = [],
  on: List<GarmentId> = [],
  still_off: List<GarmentId> = [],
  still_on: List<GarmentId> = [],
  afterwards: Text? = none,
}

pub fn Visit.is_unfinished(self) -> Bool { @still_off.size + @still_on.size > 0 }

// One of the running order's entries for an actor. `place` is a visit's station, or the door that
// an actor with no change sets off from.
pub data Entry { start: Int, end: Int, actor: ActorId, place: PlaceId, afterwards: Text? }

pub fn Visit.entry(self) -> Entry {
  Entry {
    start: @at.start,
    end: @at.end,
    actor: @at.actor,
    place: @at.station,
    afterwards: @afterwards,
  }
}

pub data Delivery { start: Int, end: Int, from: PlaceId, to: PlaceId, garments: List<GarmentId> }
pub type Duty = change(Appointment) | carry(Delivery)

pub data Papers {
  set_out: List<SetOut> = [],
  actors: Map<ActorId, Dressed> = Map(),
  posts: Map<HelperId, PlaceId?> = Map(),
  entries: List<Entry> = [],
  visits: List<Visit> = [],
  duties: Map<HelperId, List<Duty>> = Map(),
}

pub fn read(show: Show, set_out: Str, running_order: Str) -> Papers {
  var papers = Papers {}
  for (heading, lines) in sections(set_out) {
    for line in lines { papers.add_preparation(show, heading, line) }
  }

  for (heading, lines) in sections(running_order) {
    if heading.strip_suffix("'s duties") is some(name) {
      papers.duties[helper_named(show, name)] = lines.map(line => read_duty(show, line))
    } else if heading.strip_suffix(", with no change") is some(rest) {
      papers.entries.push(read_walk(show, rest, lines))
    } else {
      visit = read_visit(show, heading, lines)
      papers.entries.push(visit.entry())
      papers.visits.push(visit)
    }
  }

  papers
}

// Each heading after the title, with the lines under it.
fn sections(text: Str) -> List<(Text, List<Text>)> {
  text.split_text("\n\n")[1..].map(section => {
    lines: List<Text> = section.lines().map(line => "{line.trim()}")
    (lines[0], lines[1..].filter(line => line != "Nothing"))
  })
}

fn Papers.add_preparation(edit self, show: Show, heading: Str, line: Str) {
  item = line.trim_prefix("[ ] ")
  if heading.strip_prefix("Set out at ") is some(station) {
    (name, note) = divide(item, ", ")
    @set_out.push(SetOut {
      garment: garment_named(show, name),
      station: place_named(show, station),
      note,
    })
  } else if heading == "Dress the actors, from the inside out" {
    (name, rest) = divide(item, ", at ")
    (place, clothes) = divide(rest, ": ")
    garments = if clothes == "no costume yet" {
      List<GarmentId>()
    } else {
      garments_named(show, clothes)
    }

    @actors[actor_named(show, name)] = Dressed { place: place_named(show, place), garments }
  } else if item.strip_suffix(" isn't needed") is some(name) {
    @posts[helper_named(show, name)] = none
  } else {
    (name, place) = divide(item, ", at ")
    @posts[helper_named(show, name)] = place_named(show, place)
  }
}

fn read_visit(show: Show, heading: Str, lines: [Text]) -> Visit {
  (start, end, rest) = read_times(heading)
  (whom, helper) = divide(rest, ", with ")
  var visit = Visit {
    at: read_appointment(show, start, end, whom),
    helper: helper_named(show, helper),
  }

  for line in lines {
    // The crew works down the page.
    expect visit.afterwards is none and visit.still_on.is_empty()
    expect visit.still_off.is_empty() or line.starts_with("Still to put on: ")
    if line.strip_prefix("Still to take off: ") is some(names) {
      visit.still_off = garments_named(show, names)
    } else if line.strip_prefix("Still to put on: ") is some(names) {
      visit.still_on = garments_named(show, names)
    } else if line.strip_prefix("Keep on:") is some(names) {
      visit.kept = garments_named(show, names)
    } else if line.strip_prefix("Take off:") is some(names) {
      expect visit.on.is_empty()
      visit.off = garments_named(show, names)
    } else if line.strip_prefix("Put on:") is some(names) {
      visit.on = garments_named(show, names)
    } else {
      visit.afterwards = line
    }
  }

  visit
}

fn read_walk(show: Show, heading: Str, lines: [Text]) -> Entry {
  (start, end, rest) = read_times(heading)
  (actor, door) = divide(rest, " from ")
  [afterwards] = lines else panic("{heading} should have one line")
  Entry { start, end, actor: actor_named(show, actor), place: place_named(show, door), afterwards }
}

fn read_duty(show: Show, line: Str) -> Duty {
  (start, end, task) = read_times(line)
  if task.strip_prefix("Change ") is some(whom) {
    return :change(read_appointment(show, start, end, whom))
  }

  (way, names) = divide(divide(task, "Carry from ").1, ": ")
  (from, to) = divide(way, " to ")
  :carry(Delivery {
    start,
    end,
    from: place_named(show, from),
    to: place_named(show, to),
    garments: garments_named(show, names),
  })
}

fn read_appointment(show: Show, start: Int, end: Int, text: Str) -> Appointment {
  (actor, station) = divide(text, " at ")
  Appointment { start, end, actor: actor_named(show, actor), station: place_named(show, station) }
}

fn read_times(line: Str) -> (Int, Int, Str) {
  (span, rest) = divide(line, "  ")
  (start, end) = divide(span, "-")
  (read_time(start), read_time(end), rest)
}

pub fn read_time(text: Str) -> Int { clock.parse(text) else panic("{text} isn't a time") }

pub fn divide(text: Str, separator: Literal) -> (Str, Str) {
  (before, after) = text.cut_text(separator)
  (before, after else panic("{text} lacks {separator}"))
}

fn garments_named(show: Show, names: Str) -> List<GarmentId> {
  names.trim().split_text(", ").map(name => garment_named(show, name))
}

pub fn garment_named(show: Show, name: Str) -> GarmentId {
  GarmentId(show.garments.find_where(each => each.name == name) else panic("no garment {name}"))
}

fn place_named(show: Show, name: Str) -> PlaceId {
  PlaceId(show.floor.places.find_where(each => each.name == name) else panic("no place {name}"))
}

fn actor_named(show: Show, name: Str) -> ActorId {
  ActorId(show.actors.find_where(each => each.name == name) else panic("no actor {name}"))
}

fn helper_named(show: Show, name: Str) -> HelperId {
  HelperId(show.helpers.find_where(each => each.name == name) else panic("no helper {name}"))
}
