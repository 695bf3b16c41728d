// Watches the picture frame by frame, and compares what it shows with the plan. It learns the time
// from the picture's own clock, and shares no logic with the drawing.
import ./cast { Playback }
import ./clock
import ./custody { Holder }
import ./floor { PlaceId }
import ./papers
import ./plan { Entrance, Plan }
import ./projector { Sight }
import ./rota { Booking }
import ./routes
import ./show { ActorId, BodyPart, GarmentId, HelperId, Show }
import ./stopwatch

const closing_seconds = 3.0
const crossing_seconds = 3

pub fn check(show: Show, plan: Plan, playback: Playback, svg: Str) {
  film = projector.load(svg)
  expect film.smallest_font() * film.magnification() >= 12.0

  speed = F64(playback.speed)
  frame_count =
    ((film.seconds - closing_seconds) * speed).round().to_int() else panic("it's a number")

  legs = routes.legs_by_passage(show, plan)
  routes.check_lines(show, part(film.at(0.0), "floor"))

  var times = List<Int>()
  for index in 0..frame_count {
    frame = read_frame(film.at((F64(index) + 0.5) / speed))
    times.push(frame.time)
    for actor: ActorId, _ in show.actors { check_actor(show, plan, frame, actor) }
    for helper: HelperId, _ in show.helpers { check_helper(show, plan, frame, helper) }
    for station in show.floor.stations { check_station(show, plan, frame, station) }
    expect frame.floor.all("garment").size + counted(frame.floor) == show.garments.size
    check_in_view(frame)
    check_uncovered(frame)
    if index < frame_count - 1 { check_timeline(show, plan, frame) }

    // People move on through each frame but the last.
    moment = F64(frame.time) + if index < frame_count - 1 { 0.5 } else { 0.0 }
    routes.check_walkers(show, legs, frame.floor, moment)
  }

  check_panels(film.at(0.0))
  check_scenes_uncovered(part(film.at(0.0), "timeline"))
  check_times(show, plan, playback, times)
  (opening, closing) = (read_frame(film.at(0.0)), read_frame(film.at(film.seconds - 0.01)))
  expect closing.time == times.last()
  check_ticks(opening, closing)
  for actor: ActorId, _ in show.actors { check_roles(show, plan, opening, closing.time, actor) }
}

data Frame { time: Int, page: Sight, floor: Sight, cards: Sight }

fn read_frame(page: Sight) -> Frame {
  time = papers.read_time(part(page, "clock").readout())
  Frame { time, page, floor: part(page, "floor"), cards: part(page, "cards") }
}

fn part(sight: Sight, name: Str) -> Sight { sight.find(name) else panic("{name} isn't shown") }

// Every panel is on the page, and none is over another.
fn check_panels(page: Sight) {
  panels = page.all("panel")
  for index, a in panels {
    expect page.all("backdrop")[0].encloses(a)
    for b in panels[..index] {
      expect a.x >= b.x + b.width
        or b.x >= a.x + a.width
        or a.y >= b.y + b.height
        or b.y >= a.y + a.height
    }
  }
}

// Whatever belongs on the floor plan is on its panel, and not just at the edge.
fn check_in_view(frame: Frame) {
  panel = frame.floor.all("panel")[0]
  for class in ["booth", "late", "on-time"] {
    for box in frame.floor.all(class) { expect panel.encloses(box) }
  }

  for class in ["garment", "more", "person-name", "station-name"] {
    for sight in frame.floor.all(class) {
      expect panel.contains(sight.x - 10.0, sight.y - 10.0)
        and panel.contains(sight.x + 10.0, sight.y + 4.0)
    }
  }
}

// No part of the floor is painted over a garment, a person or a name.
fn check_uncovered(frame: Frame) {
  var points = List<(F64, F64)>()
  for sight in frame.floor.painted() {
    match sight.class.cut(' ').0 {
      "garment" | "person-name" | "station-name" | "door-name" => points.push((sight.x, sight.y))
      "panel" | "stage" | "booth" | "lit" => expect not points.any(((x, y)) => sight.contains(x, y))
      else => {}
    }
  }
}

// It plays just the part that was asked for, and skips no second of anything that's to be watched,
// unless more than half an hour of that is played.
pub fn check_times(show: Show, plan: Plan, playback: Playback, times: [Int]) {
  watched = stretches(show, plan)
  ends = watched.map(span => span.1) + plan.entrances.map(entrance => leaves(show, entrance))
  last = playback.until else max(playback.from, ends.max() else 0)
  expect times.first() == playback.from and times.last() == last
  for index in 1..times.size { expect times[index - 1] < times[index] }

  shown = Set.of(times)
  for (start, end) in watched {
    (from, until) = (max(start, playback.from), min(end, last))
    if until - from > 30 * 60 { continue }
    for time in from..=until { expect shown.has(time) }
  }
}

// The start and end of each walk, step of a change, trip, final count and spell of running late.
fn stretches(show: Show, plan: Plan) -> List<(Int, Int)> {
  var found = List<(Int, Int)>()
  for entrance in plan.entrances {
    found.push((entrance.arrival - entrance.walked, entrance.arrival))
    found.push((entrance.cue - 5, entrance.cue))
    found.push((entrance.cue, max(entrance.cue, entrance.arrival)))
  }

  for visit in plan.visits {
    found.push((visit.arrival - visit.walked, visit.arrival))
    for action in visit.actions { found.push((action.start, action.end)) }
  }

  for trip in plan.trips { found.push((trip.booking.start, trip.booking.end)) }
  for helper: HelperId, person in show.helpers {
    duties = plan.errands_of(helper).map(errand => errand.booking())
    for index in 1..duties.size {
      (done, next) = (duties[index - 1], duties[index])
      place = if done.duty is :carry(to) { to } else { done.station }
      found.push((done.end, done.end + person.floor.walk(place, next.station)))
    }
  }

  found
}

fn leaves(show: Show, entrance: Entrance) -> Int {
  scene = show.actors[entrance.actor].appearances[entrance.index]
  stopwatch.exit_time(show, scene, entrance.arrival)
}

fn check_actor(show: Show, plan: Plan, frame: Frame, actor: ActorId) {
  name = show.actors[actor].name
  (figure, card) = (part(frame.floor, name), part(frame.cards, name))
  worn = stacks(show, worn_at(show, plan, actor, frame.time))
  expect stacks(show, garments(show, figure)) == worn and stacks(show, garments(show, card)) == worn

  // A countdown runs whenever the actor is off stage and has an entrance to come.
  var countdown = "", colors = List<Text>()
  next = plan.entrances.first_where(each => each.actor == actor and frame.time < leaves(show, each))
  if next is some(entrance) and frame.time < max(entrance.cue, entrance.arrival) {
    (left, missing) = (entrance.cue - frame.time, entrance.arrival - entrance.cue)
    countdown = (if left < 0 { "+" } else { "" }) + clock.text(left.abs())
    colors.push(if missing > 0 { "late" } else { "on-time" })
    expect card.all("verdict").map(verdict => verdict.text)
      == [if missing > 0 { "{missing} s late" } else { "on in" }]
  } else {
    expect card.all("verdict").is_empty()
  }

  if next is some(entrance) {
    goes_on = max(entrance.cue, entrance.arrival)
    role = show.roles[show.actors[actor].appearances[entrance.index].role].name
    expect card.texts().has("on stage as {role}") == (goes_on <= frame.time)
    if goes_on + crossing_seconds <= frame.time < leaves(show, entrance) - crossing_seconds {
      check_is_on_stage(frame, figure)
    }
  }

  for sight in [figure, card] {
    expect sight.readout() == countdown
    expect (sight.all("late") + sight.all("on-time")).map(badge => badge.class) == colors
  }

  for visit in plan.visits.filter(
    each => each.actor == actor and is_under_way(each.booking, frame.time)
  ) {
    check_is_at(show, frame, figure, visit.booking.station)
    action = visit.actions.first_where(each => frame.time < each.end) else panic("it's under way")
    verb = if action.direction == :off { "takes off" } else { "puts on" }
    expect card.all("busy").map(caption => caption.text)
      == ["{verb} the {show.garments[action.garment].name}"]
  }
}

// In each actor's lane, the playhead is over a bar just while the actor does what the bar means.
fn check_timeline(show: Show, plan: Plan, frame: Frame) {
  timeline = part(frame.page, "timeline")
  head = timeline.all("playhead")[0].x
  for actor: ActorId, person in show.actors {
    entrances = plan.entrances.filter(each => each.actor == actor)
    meanings = [
      (
        "scene",
        entrances.any(each => max(each.cue, each.arrival) <= frame.time < leaves(show, each)),
      ),
      ("late", entrances.any(each => each.cue <= frame.time < each.arrival)),
      (
        "fitting",
        plan.visits.any(each => each.actor == actor and is_under_way(each.booking, frame.time)),
      ),
    ]
    for (class, is_so) in meanings {
      bars = part(timeline, person.name).all(class)

      // A bar is rounded to whole pixels, and widened to two if it's narrower.
      expect if is_so {
        bars.any(bar => bar.x <= head <= bar.x + bar.width)
      } else {
        not bars.any(bar => bar.width > 2.0 and bar.x < head < bar.x + bar.width)
      }
    }
  }
}

// The playhead goes from the first frame's time to the last's. Each time that's written along its
// way is within a pixel of where that time falls.
fn check_ticks(opening: Frame, closing: Frame) {
  (left, right) = (opening.page.all("playhead")[0].x, closing.page.all("playhead")[0].x)
  (ticks, length) = (opening.page.all("tick"), closing.time - opening.time)
  expect length < 10 or ticks.size >= 2
  for tick in ticks {
    elapsed = papers.read_time(tick.text) - opening.time
    expect 0 <= elapsed <= length
    expect (left + (right - left) * F64(elapsed) / F64(max(length, 1)) - tick.x).abs() <= 1.0
  }
}

// Each scene that's played has a bar with its role on it. A bar that's too narrow for that, at 7
// pixels a letter, may have just the start of it, and one of up to 30 pixels may have nothing.
fn check_roles(show: Show, plan: Plan, opening: Frame, last: Int, actor: ActorId) {
  person = show.actors[actor]
  played = plan.entrances.filter(each => {
    (from, until) = (max(each.cue, each.arrival), leaves(show, each))
    each.actor == actor and from < until and opening.time < until and from < last
  })

  lane = part(part(opening.page, "timeline"), person.name)
  bars = lane.all("scene")
  expect bars.size == played.size
  for index, bar in bars {
    role = show.roles[person.appearances[played[index].index].role].name
    written = lane.all("bar-label")
      .filter(label => not label.text.is_empty() and bar.x + 2.0 < label.x < bar.x + bar.width)
      .map(label => label.text)
    expect if bar.width > 30.0 and bar.width >= 7.0 * F64(role.char_count()) {
      written == [role]
    } else {
      written.all(text => role.starts_with(text.trim_suffix("…")))
    }
  }
}

// No bar is painted over the part of a scene's bar that has its label, which is the top 12 pixels.
// One that was widened to two pixels may overlap its neighbour by that much.
fn check_scenes_uncovered(timeline: Sight) {
  var scenes = List<Sight>()
  for bar in timeline.painted().filter(sight => sight.height > 0.0) {
    for scene in scenes {
      expect min(bar.x + bar.width, scene.x + scene.width) - max(bar.x, scene.x) <= 2.0
        or bar.y >= scene.y + 12.0
    }

    if bar.class == "scene" { scenes.push(bar) }
  }
}

// In the order that they went on.
fn worn_at(show: Show, plan: Plan, actor: ActorId, time: Int) -> List<GarmentId> {
  var worn = show.roles[show.actors[actor].appearances[0].role].costume.filter(garment => {
    plan.custody[garment].stays()[0].holder == :actor(actor)
  })

  for visit in plan.visits.filter(each => each.actor == actor) {
    for action in visit.actions.filter(each => each.end <= time) {
      worn.retain(garment => garment != action.garment)
      if action.direction == :on { worn.push(action.garment) }
    }
  }

  worn
}

// The layers on each part of the body, from the inside out.
fn stacks(show: Show, worn: [GarmentId]) -> List<List<GarmentId>> {
  BodyPart.all.map(covered => worn.filter(garment => show.garments[garment].covers.has(covered)))
}

fn check_helper(show: Show, plan: Plan, frame: Frame, helper: HelperId) {
  name = show.helpers[helper].name
  carried = held_by(show, plan, :helper(helper), frame.time)
  expect garments(show, part(frame.cards, name)).sorted() == carried
  if not carried.is_empty() {
    expect garments(show, part(frame.floor, name)).sorted() == carried
  }

  for visit in plan.visits {
    if visit.booking.helper == helper and is_under_way(visit.booking, frame.time) {
      check_is_at(show, frame, part(frame.floor, name), visit.booking.station)
    }
  }
}

fn check_station(show: Show, plan: Plan, frame: Frame, station: PlaceId) {
  name = show.floor.places[station].name
  booth = part(frame.floor, name)
  (list, held) = (part(frame.page, "At {name}"), held_by(show, plan, :station(station), frame.time))
  expect garments(show, list).sorted() == held

  // The rail shows each garment or counts it, and only counts once it's full.
  hung = garments(show, booth)
  expect hung.sorted() == held.filter(garment => hung.has(garment))
  expect hung.size + counted(booth) == held.size
  below = Sight { ..booth, x: booth.x - 66.0, y: booth.y + 42.0, width: 132.0, height: 88.0 }
  expect hung.size >= min(held.size, 23) or below.overlaps(frame.floor.all("stage")[0])

  // None hides another.
  for sight in [booth, list] {
    icons =
      sight.all("garment") + sight.all("more").map(count => Sight { ..count, y: count.y - 4.0 })
    for index, a in icons { expect icons[..index].all(b => a.x != b.x or a.y != b.y) }
  }

  // Clothes wait on the stage only if their station is there. An icon is 20 pixels across.
  for icon in booth.all("garment") {
    box = Sight { ..icon, x: icon.x - 10.0, y: icon.y - 10.0, width: 20.0, height: 20.0 }
    expect routes.is_on_stage(show, station) or not box.overlaps(frame.floor.all("stage")[0])
  }

  expect booth.all("lit").size == plan.visits.count(
    visit => visit.booking.station == station and is_under_way(visit.booking, frame.time)
  )
}

// How many garments its full rails count, and don't show.
fn counted(sight: Sight) -> Int {
  sight.all("more").map(count => count.readout()).filter(text => not text.is_empty()).sum(text => {
    text.strip_prefix("+")?.to_int() else panic("{text} isn't a count")
  })
}

// People at a station stand in a row, 38 pixels apart.
fn check_is_at(show: Show, frame: Frame, figure: Sight, station: PlaceId) {
  booth = part(frame.floor, show.floor.places[station].name)
  reach = 38 * ((show.actors.size + show.helpers.size) / 2)
  expect figure.y == booth.y and (figure.x - booth.x).abs() <= F64(reach)
}

// The stage's name is at the middle of its front edge.
fn check_is_on_stage(frame: Frame, figure: Sight) {
  (corner, front) = (frame.floor.all("stage")[0], frame.floor.all("stage-name")[0])
  expect corner.y <= figure.y <= front.y and (figure.x - front.x).abs() <= front.x - corner.x
}

fn is_under_way(booking: Booking, time: Int) -> Bool { booking.start <= time < booking.end }

fn held_by(show: Show, plan: Plan, holder: Holder, time: Int) -> List<GarmentId> {
  List.filled_by(show.garments.size, index => GarmentId(index)).filter(garment => {
    plan.custody[garment].stays().last_where(stay => stay.period.from <= time)?.holder == holder
  })
}

fn garments(show: Show, sight: Sight) -> List<GarmentId> {
  sight.all("garment").map(garment => papers.garment_named(show, garment.texts()[0]))
}
