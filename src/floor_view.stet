// Draws the floor from above, with everyone moving about on it.
import markup
import unicode
import ./area { Area, Pixel }
import ./cast { Cast, Person }
import ./figures
import ./floor { Place, PlaceId }
import ./footprint
import ./layout { Layout }
import ./movement
import ./period { Period }
import ./plan { Plan }
import ./projection { height, width }
import ./rail
import ./reel { Reel }
import ./show { Show }

// The view is grown to leave this much round each point, which is a little more than a booth needs.
const edge_room = footprint.booth.width() / 2 + 10

// The content's top left corner is at the origin.
pub data View { width: Int, height: Int, content: Html }

pub fn draw(show: Show, plan: Plan, cast: Cast) -> View {
  layout = Layout(show)
  var parts: List<Html> = [ground(layout)]
  var bounds = Area { left: 0, top: 0, right: width, bottom: height }
  for at in layout.places.items + layout.scenery.flat_map(line => line) {
    bounds.include(at.x - edge_room, at.y - edge_room)
    bounds.include(at.x + edge_room, at.y + edge_room)
  }

  // A name and a rail are below their booth, so going up the page, no booth is painted over one.
  for id in show.floor.stations.sorted_by(each => -layout.places[each].y) {
    parts.push(station(show, plan, cast.reel, id, layout, edit bounds))
  }

  for course in layout.courses.items {
    if course.kind == :passage { parts.push(passage(course.line)) }
    for at in course.line { bounds.include(at.x, at.y + footprint.token.bottom) }
  }

  for id: PlaceId, place in show.floor.places {
    at = layout.places[id]
    if place.kind == :door { parts.push(door(place, at, layout.stage.outwards(at))) }
  }

  stops = movement.stops_of(show, layout, cast.people)
  tallest = max(-footprint.token.top, figures.tallest_pile(plan))
  for index, person in reverse cast.people {
    for (_, at) in stops[index] {
      bounds.include(at.x + footprint.token.left, at.y - tallest)
      bounds.include(at.x + footprint.token.right, at.y + footprint.token.bottom)
    }

    if not stops[index].is_empty() {
      parts.push(cast.reel.moving(stops[index], token(cast.reel, person)))
    }
  }

  (across, down) = (bounds.width(), bounds.height())
  View {
    width: across,
    height: down,
    content: """
      <g id='floor' transform='translate({-bounds.left} {-bounds.top})'>
      <rect class='panel' x='{bounds.left}' y='{bounds.top}' width='{across}' height='{down}' rx='10'/>{parts}</g>
      """,
  }
}

fn ground(layout: Layout) -> Html {
  var parts = List<Html>()
  for course in layout.courses.items {
    if course.kind == :passage { continue }
    parts.push("<polyline class='walkway' points='{points_of(course.line)}'/>")
  }

  stage = layout.stage
  parts.push("""
    <rect class='stage' x='{stage.left}' y='{stage.top}' width='{stage.width()}' height='{stage.height()}'/>
    <text class='stage-name' x='{stage.left + stage.width() / 2}' y='{stage.bottom - 14}'>STAGE</text>
    """)
  for line in layout.scenery {
    parts.push("<polyline class='scenery' points='{points_of(line)}'/>")
  }

  "{parts}"
}

fn points_of(line: [Pixel]) -> Text { line.map(at => "{at.x},{at.y}").join(" ") }

// A ring at each end shows even a passage that has no length on the plan, such as a ladder.
fn passage(line: [Pixel]) -> Html {
  (from, to) = (line[0], line[line.size - 1])
  """
    <polyline class='passage' points='{points_of(line)}'/>
    <circle class='passage-end' cx='{from.x}' cy='{from.y}' r='9'/><circle class='passage-end' cx='{to.x}' cy='{to.y}' r='9'/>
    """
}

// The name goes on the stage side, since people wait on the other.
fn door(place: Place, at: Pixel, outwards: Pixel) -> Html {
  anchor: Literal = if outwards.x < 0 { "start" } else if outwards.x > 0 { "end" } else { "middle" }
  (x, y) = (at.x - 10 * outwards.x, at.y + 4 - 15 * outwards.y)
  """
    <circle class='door' cx='{at.x}' cy='{at.y}' r='5'/>
    <text class='door-name' x='{x}' y='{y}' text-anchor='{anchor}'>{place.name}</text>
    """
}

fn station(
  show: Show,
  plan: Plan,
  reel: Reel,
  id: PlaceId,
  layout: Layout,
  edit bounds: Area,
) -> Html {
  at = layout.places[id]
  waiting = figures.holdings(plan, :station(id))
  clothes = rail.draw(show, reel, waiting, rail.hooks(at, layout.stage))
  bounds.include(at.x, at.y + clothes.depth)

  visits = plan.visits.filter(visit => visit.booking.station == id)
  in_use = visits.map(visit => Period { from: visit.booking.start, until: visit.booking.end })
  lamp = reel.during(in_use, booth("lit"))
  name = unicode.truncate(show.place_name(id), 20)
  """
    <g transform='translate({at.x} {at.y})'>{booth("booth")}
    {lamp}<text class='station-name' y='37'>{name}</text>{clothes.content}</g>
    """
}

fn booth(style: Literal) -> Html {
  box = footprint.booth
  "<rect class='{style}' x='{box.left}' y='{box.top}' width='{box.width()}' height='{box.height()}' rx='10'/>"
}

// A person with their name under them, and their countdown over them.
fn token(reel: Reel, person: Person) -> Html {
  var bubbles = List<Html>()
  for is_late in [false, true] {
    style: Literal = if is_late { "late" } else { "on-time" }
    bubble: Html = "<rect class='{style}' x='-19' y='-70' width='38' height='16' rx='8'/>"
    bubbles.push(reel.during(person.counting(is_late), bubble))
  }

  digits = reel.readout(7, time => person.countdown_at(time))
  name = unicode.truncate(person.name, 10)
  """
    {person.figure}<text class='person-name' y='15'>{name}</text>
    {bubbles}<g class='bubble' transform='translate(0 -58)'>{digits}</g>
    """
}
