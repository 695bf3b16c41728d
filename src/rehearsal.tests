// Runs a show from its printed sheets, and checks the rules in NOTES.md and the report of late
// entrances. It never sees the plan, so whatever the sheets leave out or get wrong goes wrong here.
import ./clock
import ./custody { Holder }
import ./floor { PlaceId }
import ./papers { Delivery, Entry, Papers, Visit }
import ./show { ActorId, Appearance, GarmentId, HelperId, Show }
import ./stopwatch

pub fn check(show: Show, set_out: Str, running_order: Str, report: Str) {
  sheets = papers.read(show, set_out, running_order)
  check_late_marks(show, sheets, report)
  check_stations(show, sheets)
  for helper: HelperId, _ in show.helpers { check_helper(show, sheets, helper) }
  for garment: GarmentId, _ in show.garments { check_garment(show, sheets, garment) }

  var late = List<Late>()
  for actor: ActorId, _ in show.actors { late += rehearse_actor(show, sheets, actor) }
  check_report(report, late)
}

// The crew is told of each late entrance that the report has, once and with the same seconds.
fn check_late_marks(show: Show, sheets: Papers, report: Str) {
  marked = sheets.entries.filter_map(entry => {
    line = try (try entry.afterwards).strip_suffix(" s LATE")
    (door, rest) = papers.divide(line.trim_prefix("To "), " for ")
    (cue, role_and_seconds) = papers.divide(rest, " as ")
    (role, seconds) = papers.divide(role_and_seconds, ", ")
    "{cue}  {show.actors[entry.actor].name} is {seconds} s late as {role}, at {door}."
  })

  expect marked.sorted() == late_lines(report).sorted()
}

// The entries are in order of time, one at a time at each station. So is what's set out there.
fn check_stations(show: Show, sheets: Papers) {
  expect sheets.entries.map(entry => entry.start).is_sorted()
  for place: PlaceId, _ in show.floor.places {
    here = sheets.visits.filter(visit => visit.at.station == place)
    expect here.is_empty() or show.floor.places[place].kind == :station
    for index in 1..here.size { expect here[index - 1].at.end <= here[index].at.start }

    needed_by = sheets.set_out.filter(item => item.station == place).map(item => {
      item.note.cut_text(" by ").1.map(time => papers.read_time(time)) else Int.max_value()
    })

    expect needed_by.is_sorted()
  }
}

// A helper starts at their post, and has time to walk through their list of duties.
fn check_helper(show: Show, sheets: Papers, helper: HelperId) {
  duties = sheets.duties[helper]
  expect duties.filter_map(duty => if duty is :change(at) { at } else { none })
    == sheets.visits.filter(visit => visit.helper == helper).map(visit => visit.at)
  expect (sheets.posts[helper] is none) == duties.is_empty()

  var place = sheets.posts[helper] else return
  var now = 0
  floor = show.helpers[helper].floor
  for index, duty in duties {
    (start, end, from, to) = match duty {
      :change(at) => (at.start, at.end, at.station, at.station)
      :carry(trip) => (trip.start, trip.end, trip.from, trip.to)
    }

    expect if index == 0 { place == from } else { start >= now + floor.walk(place, from) }
    expect duty is :change(_) or end == start + floor.walk(from, to)
    now = end
    place = to
  }
}

// A helper does a delivery `after` one of the running order's changes and `before` another, which
// are given by their positions in it. Times can't say that, since many duties may share a second.
data Trip { delivery: Delivery, after: Int, before: Int }

fn trips_in(sheets: Papers) -> List<Trip> {
  var trips = List<Trip>()
  for helper, duties in sheets.duties {
    var bounds: List<Int> = [-1], done = 0
    for position, visit in sheets.visits {
      if visit.helper == helper { bounds.push(position) }
    }

    bounds.push(sheets.visits.size)
    for duty in duties {
      match duty {
        :change(_) => done += 1
        :carry(delivery) =>
          trips.push(Trip { delivery, after: bounds[done], before: bounds[done + 1] })
      }
    }
  }

  trips
}

// A garment starts in one place, and is always there when a line of the sheets calls for it.
fn check_garment(show: Show, sheets: Papers, garment: GarmentId) {
  listed = sheets.set_out.filter(item => item.garment == garment)
  starts = listed.map(item => Holder.station(item.station))
    + sheets.actors.filter_map((actor, dressed) => if dressed.garments.has(garment) {
      Holder.actor(actor)
    } else {
      none
    })

  expect starts.size == 1

  var trips = trips_in(sheets)
    .filter(trip => trip.delivery.garments.has(garment))
    .sorted_by(trip => (trip.delivery.start, trip.delivery.end, trip.before))
  var holder = starts[0], since = 0, came_off_in = 0, first_use: Text? = none
  for position, visit in sheets.visits {
    (person, rail) = (Holder.actor(visit.at.actor), Holder.station(visit.at.station))
    if visit.off.find(garment) is some(step) {
      expect holder == person
      holder = rail
      came_off_in = position
      since = visit.at.start + seconds_for(show, visit.off[..=step], [])
    }

    step = visit.on.find(garment) else continue
    if holder != rail {
      found = trips.find_where(each => {
        holder == :station(each.delivery.from)
          and each.delivery.to == visit.at.station
          and came_off_in < each.before
          and each.after < position
      })

      trip = trips.remove(found else panic("nobody brings {show.garments[garment].name}")).delivery
      expect trip.start >= since and trip.garments.count(each => each == garment) == 1
      since = trip.end
    }

    expect since <= visit.at.start or visit.off.has(garment)
    holder = person
    since = visit.at.start + seconds_for(show, visit.off, visit.on[..=step])
    if first_use is none {
      first_use = "on {show.actors[visit.at.actor].name} by {clock.text(since)}"
    }
  }

  expect trips.is_empty()
  for item in listed { expect item.note == (first_use else "which nobody wears") }
}

fn seconds_for(show: Show, off: [GarmentId], on: [GarmentId]) -> Int {
  var seconds = 0
  for garment in off { seconds += show.garments[garment].seconds_off }
  for garment in on { seconds += show.garments[garment].seconds_on }
  seconds
}

data Late { cue: Int, missing: Int, line: Text }

// Follows an actor through the show with a stopwatch, and returns their late entrances. The running
// order has to have just the entries that they meet on the way, in that order.
fn rehearse_actor(show: Show, sheets: Papers, actor: ActorId) -> List<Late> {
  person = show.actors[actor]
  var to_do = sheets.visits.filter(visit => visit.at.actor == actor), late = List<Late>()
  var worn = copy sheets.actors[actor].garments, place = sheets.actors[actor].place, now = 0
  var met = List<Entry>()
  for next in 0..=person.appearances.size {
    upcoming = person.appearances.get(next)
    visits = take_visits_before(upcoming, edit to_do)
    kept = worn.filter(garment => not visits.any(visit => visit.off.has(garment)))
    check_kept(show, actor, next, kept)
    if next == 0 {
      expect place == (visits.first()?.at.station else person.appearances[0].entrance.door)
    }

    for index, visit in visits {
      expect visit.at.start >= now + show.floor.walk(place, visit.at.station)
      expect visit.kept.sorted() == kept.sorted()
      expect visit.still_off == visits[index + 1..].flat_map(later => later.off)
      expect visit.still_on == visits[index + 1..].flat_map(later => later.on)
      change_clothes(show, visit, edit worn)
      met.push(visit.entry())
      now = visit.at.end
      place = visit.at.station
    }

    appearance = upcoming else {
      expect visits.all(visit => visit.afterwards is none and visit.on.is_empty())
      break
    }

    role = show.roles[appearance.role]
    expect worn.sorted() == role.costume.sorted()
    for garment in worn {
      expect under(show, worn, garment) == under(show, role.costume, garment)
    }

    (cue, door) = (appearance.entrance.time, show.floor.places[appearance.entrance.door].name)
    set_off = now
    now += show.floor.walk(place, appearance.entrance.door)
    margin = if now > cue { "{now - cue} s LATE" } else { "{cue - now} s to spare" }
    afterwards = "To {door} for {clock.text(cue)} as {role.name}, {margin}"
    if visits.last() is some(visit) {
      expect visit.afterwards == afterwards
    } else if now > cue {
      met.push(Entry { start: set_off, end: now, actor, place, afterwards })
    }

    if now > cue {
      line = "{clock.text(cue)}  {person.name} is {now - cue} s late as {role.name}, at {door}."
      late.push(Late { cue, missing: now - cue, line })
    }

    now = stopwatch.exit_time(show, appearance, now)
    place = appearance.exit.door
  }

  expect sheets.entries.filter(entry => entry.actor == actor) == met
  late
}

// The first visit that sends the actor to a door says which cue it's for.
fn take_visits_before(appearance: Appearance?, edit to_do: List<Visit>) -> List<Visit> {
  cue = appearance?.entrance.time else return replace(edit to_do, [])
  last = to_do.find_where(visit => not visit.is_unfinished()) else return []
  if not (to_do[last].afterwards else "").contains(" for {clock.text(cue)} as ") { return [] }
  rest = to_do.split_off(last + 1)
  replace(edit to_do, rest)
}

// Only a garment with nothing over it comes off, and the steps fill the time that's given.
fn change_clothes(show: Show, visit: Visit, edit worn: List<GarmentId>) {
  expect visit.off.size + visit.on.size > 0
  expect visit.at.end == visit.at.start + seconds_for(show, visit.off, visit.on)
  for garment in visit.off {
    expect worn.has(garment) and worn.all(other => not under(show, worn, other).has(garment))
    worn.retain(other => other != garment)
  }

  worn += visit.on
}

// A garment stays on just if both costumes have it, nobody else goes on in it meanwhile, and all
// that's under it stays on too. At either end of the show, the nearest costume counts as both.
fn check_kept(show: Show, actor: ActorId, next: Int, kept: [GarmentId]) {
  appearances = show.actors[actor].appearances
  before = show.roles[appearances[max(next - 1, 0)].role].costume
  after = show.roles[appearances[min(next, appearances.size - 1)].role].costume
  from: Int = appearances.get(next - 1)?.exit.time else 0
  until = appearances.get(next).map(each => Int(each.entrance.time)) else Int.max_value()
  meanwhile = show.actors
    .flat_map(person => person.appearances)
    .filter(each => from <= each.entrance.time < until)
  for garment in before {
    can_stay = after.has(garment)
      and not meanwhile.any(each => show.roles[each.role].costume.has(garment))
      and (under(show, before, garment) + under(show, after, garment)).all(inner => kept.has(inner))
    expect kept.has(garment) == can_stay
  }
}

// What went on before the garment and covers some of the same parts, in no particular order.
fn under(show: Show, worn: [GarmentId], garment: GarmentId) -> List<GarmentId> {
  covers = show.garments[garment].covers
  worn[..worn.find(garment) else panic("it's worn")]
    .filter(inner => show.garments[inner].covers.any(covered => covers.has(covered)))
    .sorted()
}

// The report has a line for each late entrance and no others, in order of their cues.
fn check_report(report: Str, late: [Late]) {
  lines = late_lines(report)
  expect lines.sorted() == late.map(each => each.line).sorted()
  expect lines.map(line => papers.read_time(line.cut(' ').0)) == late.map(each => each.cue).sorted()
  expect report.lines()[1] == match late.size {
    0 => "Every entrance is on time."
    1 => "1 late entrance, with {late[0].missing} s missing."
    else => "{late.size} late entrances, with {late.sum(each => each.missing)} s missing."
  }
}

fn late_lines(report: Str) -> List<Text> {
  report.lines().filter(line => line.contains(" s late as ")).map(line => "{line}")
}
