// Draws the floor from above, with everyone moving about on it.
import markup
import unicode
import ./area { Area, Pixel }
import ./cast { Cast, Person }
import ./figures
import ./floor { Place, PlaceId, Walkway, WalkwayId }
import ./footprint
import ./itinerary { Mark, Position }
import ./period { Period }
import ./plan { Plan }
import ./projection { Projection, height, width }
import ./rail
import ./reel { Reel, Stop }
import ./show { Show }
import ./slots

// The view is grown to leave this much round each point, which is a little more than a booth needs.
const edge_room = footprint.booth.width() / 2 + 10

const shoulder_room = 38
const head_room = 88

// Whoever passes just behind the stage or in front of it leaves a gap this wide, so that their name
// or their countdown doesn't touch its edge.
const clearance = 4

const seconds_to_step_aside = 0.25

// How a walkway is drawn. Both a bent path and a passage go round the stage.
type CourseKind = straight_path | bent_path | passage

// `line` runs from the walkway's `from` to its `to`.
data Course { kind: CourseKind, line: List<Pixel> }

// Where the floor's features are in the view.
type Layout {
  places: SideTable<PlaceId, Pixel>,
  stage: Area,
  scenery: List<List<Pixel>>,
  courses: SideTable<WalkwayId, Course>,
}

fn Layout.new(show: Show) -> Layout {
  projection = Projection(show)
  stage = area.between(projection.of(show.stage.0), projection.of(show.stage.1))
  Layout {
    places: SideTable.filled_by(show.floor.places, place => projection.of(place.point)),
    stage,
    scenery: show.scenery.map(line => line.map(point => projection.of(point))),
    courses: SideTable.filled_by(
      show.floor.walkways,
      way => course_of(show, projection, stage, way),
    ),
  }
}

fn course_of(show: Show, projection: Projection, stage: Area, walkway: Walkway) -> Course {
  (start, end) = (show.floor.places[walkway.from].point, show.floor.places[walkway.to].point)
  (from, to) = (projection.of(start), projection.of(end))
  if walkway.seconds is not none {
    return Course { kind: :passage, line: stage.way_round(berth(stage), from, to) }
  }

  // Drawing a distant place nearer mustn't swing its path over the stage.
  is_swung = stage.is_crossed(from, to)
    and not stage.is_crossed(projection.to_scale(start), projection.to_scale(end))
  if is_swung {
    Course { kind: :bent_path, line: stage.way_round(berth(stage), from, to) }
  } else {
    Course { kind: :straight_path, line: [from, to] }
  }
}

// Nothing of a person who keeps out of this is over the stage.
fn berth(stage: Area) -> Area {
  Area {
    left: stage.left - footprint.token.right,
    top: stage.top - footprint.token.bottom - clearance,
    right: stage.right - footprint.token.left,
    bottom: stage.bottom - footprint.token.top + clearance,
  }
}

// The content's top left corner is at the origin.
pub data View { width: Int, height: Int, content: Html }

pub fn draw(show: Show, plan: Plan, cast: Cast) -> View {
  layout = Layout(show)
  var parts: List<Html> = [ground(layout)]
  var bounds = Area { left: 0, top: 0, right: width, bottom: height }
  for at in layout.places.items + layout.scenery.flat_map(line => line) {
    bounds.include(at.x - edge_room, at.y - edge_room)
    bounds.include(at.x + edge_room, at.y + edge_room)
  }

  // A name and a rail are below their booth, so going up the page, no booth is painted over one.
  for id in show.floor.stations.sorted_by(each => -layout.places[each].y) {
    parts.push(station(show, plan, cast.reel, id, layout, edit bounds))
  }

  for course in layout.courses.items {
    if course.kind == :passage { parts.push(passage(course.line)) }
    for at in course.line { bounds.include(at.x, at.y + footprint.token.bottom) }
  }

  for id: PlaceId, place in show.floor.places {
    at = layout.places[id]
    if place.kind == :door { parts.push(door(place, at, layout.stage.outwards(at))) }
  }

  stops = stops_of(show, layout, cast.people)
  tallest = max(-footprint.token.top, figures.tallest_pile(plan))
  for index, person in reverse cast.people {
    for (_, at) in stops[index] {
      bounds.include(at.x + footprint.token.left, at.y - tallest)
      bounds.include(at.x + footprint.token.right, at.y + footprint.token.bottom)
    }

    if not stops[index].is_empty() {
      parts.push(cast.reel.moving(stops[index], token(cast.reel, person)))
    }
  }

  (across, down) = (bounds.width(), bounds.height())
  View {
    width: across,
    height: down,
    content: """
      <g id='floor' transform='translate({-bounds.left} {-bounds.top})'>
      <rect class='panel' x='{bounds.left}' y='{bounds.top}' width='{across}' height='{down}' rx='10'/>{parts}</g>
      """,
  }
}

fn ground(layout: Layout) -> Html {
  var parts = List<Html>()
  for course in layout.courses.items {
    if course.kind == :passage { continue }
    parts.push("<polyline class='walkway' points='{points_of(course.line)}'/>")
  }

  stage = layout.stage
  parts.push("""
    <rect class='stage' x='{stage.left}' y='{stage.top}' width='{stage.width()}' height='{stage.height()}'/>
    <text class='stage-name' x='{stage.left + stage.width() / 2}' y='{stage.bottom - 14}'>STAGE</text>
    """)
  for line in layout.scenery {
    parts.push("<polyline class='scenery' points='{points_of(line)}'/>")
  }

  "{parts}"
}

fn points_of(line: [Pixel]) -> Text { line.map(at => "{at.x},{at.y}").join(" ") }

// A ring at each end shows even a passage that has no length on the plan, such as a ladder.
fn passage(line: [Pixel]) -> Html {
  (from, to) = (line[0], line[line.size - 1])
  """
    <polyline class='passage' points='{points_of(line)}'/>
    <circle class='passage-end' cx='{from.x}' cy='{from.y}' r='9'/><circle class='passage-end' cx='{to.x}' cy='{to.y}' r='9'/>
    """
}

// The name goes on the stage side, since people wait on the other.
fn door(place: Place, at: Pixel, outwards: Pixel) -> Html {
  anchor: Literal = if outwards.x < 0 { "start" } else if outwards.x > 0 { "end" } else { "middle" }
  (x, y) = (at.x - 10 * outwards.x, at.y + 4 - 15 * outwards.y)
  """
    <circle class='door' cx='{at.x}' cy='{at.y}' r='5'/>
    <text class='door-name' x='{x}' y='{y}' text-anchor='{anchor}'>{place.name}</text>
    """
}

fn station(
  show: Show,
  plan: Plan,
  reel: Reel,
  id: PlaceId,
  layout: Layout,
  edit bounds: Area,
) -> Html {
  at = layout.places[id]
  waiting = figures.holdings(plan, :station(id))
  clothes = rail.draw(show, reel, waiting, rail.hooks(at, layout.stage))
  bounds.include(at.x, at.y + clothes.depth)

  visits = plan.visits.filter(visit => visit.booking.station == id)
  in_use = visits.map(visit => Period { from: visit.booking.start, until: visit.booking.end })
  lamp = reel.during(in_use, booth("lit"))
  name = unicode.truncate(show.place_name(id), 20)
  """
    <g transform='translate({at.x} {at.y})'>{booth("booth")}
    {lamp}<text class='station-name' y='37'>{name}</text>{clothes.content}</g>
    """
}

fn booth(style: Literal) -> Html {
  box = footprint.booth
  "<rect class='{style}' x='{box.left}' y='{box.top}' width='{box.width()}' height='{box.height()}' rx='10'/>"
}

// A person with their name under them, and their countdown over them.
fn token(reel: Reel, person: Person) -> Html {
  var bubbles = List<Html>()
  for is_late in [false, true] {
    style: Literal = if is_late { "late" } else { "on-time" }
    bubble: Html = "<rect class='{style}' x='-19' y='-70' width='38' height='16' rx='8'/>"
    bubbles.push(reel.during(person.counting(is_late), bubble))
  }

  digits = reel.readout(7, time => person.countdown_at(time))
  name = unicode.truncate(person.name, 10)
  """
    {person.figure}<text class='person-name' y='15'>{name}</text>
    {bubbles}<g class='bubble' transform='translate(0 -58)'>{digits}</g>
    """
}

// A run of a person's marks that are all in one position.
data Stand { person: Int, first_mark: Int, last_mark: Int, period: Period }

// Each person's way through the view. People who stand in one place are given a spot each.
fn stops_of(show: Show, layout: Layout, people: [Person]) -> List<List<Stop>> {
  var stops = List<List<Stop>>(), stands = Map<Position, List<Stand>>()
  for index, person in people {
    marks = person.itinerary.marks
    stops.push(marks.map(mark => (F64(mark.time), layout.spot(show, mark.position, 0))))

    var first_mark = 0
    for run in marks.chunks_by(mark => mark.position) {
      last_mark = first_mark + run.size - 1
      until: Int? = if last_mark == marks.size - 1 { none } else { marks[last_mark].time }
      if until != run[0].time {
        period = Period { from: run[0].time, until }
        stands.get_or_insert(run[0].position, [])
          .push(Stand { person: index, first_mark, last_mark, period })
      }

      first_mark = last_mark + 1
    }
  }

  for position, unsorted in stands {
    crowd = unsorted.sorted_by(stand => stand.period.from)
    for index, slot in slots.share_freely(crowd.map(stand => stand.period)) {
      stand = crowd[index]
      for mark in stand.first_mark..=stand.last_mark {
        stops[stand.person][mark].1 = layout.spot(show, position, slot)
      }
    }
  }

  List.filled_by(people.size, index => {
    layout.with_bends(show, people[index].itinerary.marks, stops[index])
  })
}

// Takes a stop for each mark, and adds those between them that keep the person to a course. On a
// straight path, people go directly from one spot to the next.
fn Layout.with_bends(self, show: Show, marks: [Mark], stops: [Stop]) -> List<Stop> {
  var all = List<Stop>()
  for index, mark in marks {
    if mark.via is some(id) and @courses[id].kind != :straight_path {
      course = @courses[id].line
      is_forwards = mark.position == :at(show.floor.walkways[id].to)
      line = if is_forwards { course } else { course.reversed() }
      all += follow(line, stops[index - 1].0, stops[index].0)
    }

    all.push(stops[index])
  }

  all
}

// Goes along the line at a steady speed, but leaves a moment at each end for the step between the
// line and the person's own spot.
fn follow(line: [Pixel], start: F64, end: F64) -> List<Stop> {
  step = min(seconds_to_step_aside, (end - start) / 2.0)
  seconds_per_pixel = (end - start - 2.0 * step) / max(area.length(line), 1.0)
  List.filled_by(line.size, index => {
    (start + step + area.length(line[..=index]) * seconds_per_pixel, line[index])
  })
}

fn Layout.spot(self, show: Show, position: Position, slot: Int) -> Pixel {
  // Slots go to either side in turn: 0, 1, -1, 2, -2 and so on.
  aside = if slot % 2 == 1 { (slot + 1) / 2 } else { -slot / 2 }
  :at(place) = position else {
    spacing = @stage.width() / (show.actors.size + 3)
    x = @stage.left + @stage.width() / 2 + aside * spacing
    return Pixel { x, y: @stage.top + @stage.height() * 2 / 3 }
  }

  at = @places[place]
  if show.floor.places[place].kind != :door {
    return Pixel { x: at.x + aside * shoulder_room, y: at.y }
  }

  // At a side door, people queue in pairs, to keep clear of any station in the wings.
  outwards = @stage.outwards(at)
  if outwards.x == 0 {
    return Pixel { x: at.x + aside * shoulder_room, y: at.y + 20 * outwards.y }
  }

  Pixel { x: at.x + outwards.x * (22 + slot % 2 * shoulder_room), y: at.y + slot / 2 * head_room }
}
