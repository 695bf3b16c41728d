// The panels around the floor: a card for each person, the timeline, and what's at each station.
import markup
import unicode
import ./area { Pixel }
import ./cast { Cast, Countdown, Person }
import ./clock
import ./figures
import ./floor { PlaceId }
import ./plan { Plan }
import ./reel { Reel }
import ./show { ActorId, Show }
import ./slots

pub const gap = 12
pub const card_width = 340
const card_height = 60
const card_spacing = 65

pub data Panel { height: Int, content: Html }

pub fn cards(cast: Cast) -> Panel {
  var drawn = List<Html>()
  for index, person in cast.people {
    drawn.push("<g transform='translate(0 {index * card_spacing})'>{card(cast.reel, person)}</g>")
  }

  Panel { height: cast.people.size * card_spacing, content: "<g id='cards'>{drawn}</g>" }
}

fn card(reel: Reel, person: Person) -> Html {
  var changing = List<Html>()
  for caption in person.itinerary.captions {
    style: Literal = if caption.is_busy { "busy" } else { "faint" }
    line: Html = "<text class='{style}' x='52' y='45'>{unicode.truncate(caption.text, 44)}</text>"
    changing.push(reel.during([caption.period], line))
  }

  for countdown in person.countdowns {
    missing = countdown.entrance.seconds_missing()
    style: Literal = if missing > 0 { "late" } else { "on-time" }
    verdict: Text = if missing > 0 { "{missing} s late" } else { "on in" }
    changing.push(reel.during([countdown.period], """
      <rect class='{style}' x='{card_width - 74}' y='7' width='66' height='22' rx='11'/>
      <text class='verdict' x='{card_width - 80}' y='23'>{verdict}</text>
      """))
  }

  digits = reel.readout(9, time => person.countdown_at(time))
  """
    <rect class='panel' width='{card_width}' height='{card_height}' rx='8'/>
    <g transform='translate(24 52) scale(0.9)'>{person.figure}</g>
    <text class='heading' x='52' y='23'>{unicode.truncate(person.name, 16)}</text>{changing}
    <g class='countdown' transform='translate({card_width - 41} 23)'>{digits}</g>
    """
}

const names_width = 90
const lane_height = 19
const strip_height = 4
const axis_height = 26

// The class of a visit's bar, as style.html and every saved picture spell it.
const visit_style: Literal = "fitting"

// Maps the part of the show that's played onto the width of the timeline.
type Axis { first: Int, last: Int, width: Int }

fn Axis.x(self, time: Int) -> Int {
  names_width + (time.clamp(@first, @last) - @first) * @width / max(@last - @first, 1)
}

fn Axis.bar(self, style: Literal, from: Int, until: Int, label: Str = "") -> Html {
  if until <= @first or from >= @last { return "" }
  (x, width) = (@x(from), max(@x(until) - @x(from), 2))
  fitted = if width > 30 { unicode.truncate(label, Size(width / 7)) } else { "" }
  """
    <rect class='{style}' x='{x}' width='{width}' height='{lane_height - 3}' rx='2'/>
    <text class='bar-label' x='{x + 4}' y='12'>{fitted}</text>
    """
}

// A thin bar along the foot of the lane, which leaves the bar that it's over in view.
fn Axis.strip(self, style: Literal, from: Int, until: Int) -> Html {
  if until <= @first or from >= @last { return "" }
  (x, width) = (@x(from), max(@x(until) - @x(from), 2))
  "<rect class='{style}' x='{x}' y='{lane_height - 2 - strip_height}' width='{width}' height='{strip_height}'/>"
}

pub fn timeline(show: Show, plan: Plan, cast: Cast, width: Int) -> Panel {
  reel = cast.reel
  axis = Axis {
    first: reel.frames[0],
    last: reel.frames[reel.frames.size - 1],
    width: width - names_width - 24,
  }

  height = axis_height + show.actors.size * lane_height + 30
  var parts: List<Html> = ["<rect class='panel' width='{width}' height='{height}' rx='10'/>"]

  length = axis.last - axis.first
  step =
    [5, 15, 30].first_where(seconds => length <= 20 * seconds) else (60 * length.ceil_div(20 * 60))
  for count in axis.first.ceil_div(step)..=axis.last / step {
    parts.push(
      "<text class='tick' x='{axis.x(count * step)}' y='18'>{clock.text(count * step)}</text>"
    )
  }

  for actor: ActorId, _ in show.actors {
    y = axis_height + Int(actor) * lane_height
    bars = lane(show, plan, axis, actor, cast.actor(actor).countdowns)
    parts.push("<g transform='translate(0 {y})'>{bars}</g>")
  }

  keys: List<(Literal, Str)> = [("scene", "on stage"), (visit_style, "changing"), ("late", "late")]
  for index, (style, meaning) in keys {
    parts.push("""
      <g transform='translate({names_width + 100 * index} {height - 22})'>
      <rect class='{style}' width='14' height='12' rx='2'/><text class='faint' x='20' y='11'>{meaning}</text></g>
      """)
  }

  playhead: Html = "<path class='playhead' d='M0 {axis_height - 4}V{height - 28}'/>"
  parts.push(
    reel.moving(reel.frames.map(time => (F64(time), Pixel { x: axis.x(time), y: 0 })), playhead)
  )
  Panel { height, content: "<g id='timeline'>{parts}</g>" }
}

fn lane(show: Show, plan: Plan, axis: Axis, actor: ActorId, countdowns: [Countdown]) -> Html {
  person = show.actors[actor]
  var bars: List<Html> = ["<text x='{gap}' y='13'>{unicode.truncate(person.name, 10)}</text>"]
  for visit in plan.visits.filter(visit => visit.actor == actor) {
    bars.push(axis.bar(visit_style, visit.booking.start, visit.booking.end))
  }

  for countdown in countdowns {
    (entrance, off_since) = (countdown.entrance, countdown.period.from)
    appearance = person.appearances[entrance.index]
    goes_on = entrance.goes_on()

    // The cue can pass while the actor is still crossing the stage in an earlier scene.
    late_backstage = max(entrance.cue, off_since)
    if entrance.cue < off_since { bars.push(axis.strip("late", entrance.cue, off_since)) }
    if late_backstage < goes_on { bars.push(axis.bar("late", late_backstage, goes_on)) }
    if goes_on < entrance.exit {
      bars.push(axis.bar("scene", goes_on, entrance.exit, show.roles[appearance.role].name))
    }
  }

  "{bars}"
}

const stations_per_row = 3
const label_width = 135
const label_height = 24

// Names each garment that's at each station.
pub fn station_lists(show: Show, plan: Plan, reel: Reel, width: Int) -> Panel {
  var parts = List<Html>(), top = 0
  for row in show.floor.stations.chunks(stations_per_row) {
    each_width = (width + gap) / row.size - gap
    panels = row.map(station => station_list(show, plan, reel, station, each_width))
    height = panels.map(panel => panel.height).max() else panic("a row has a station")
    for column, panel in panels {
      parts.push("""
        <g transform='translate({column * (each_width + gap)} {top})'>
        <rect class='panel' width='{each_width}' height='{height}' rx='10'/>{panel.content}</g>
        """)
    }

    top += height + gap
  }

  Panel { height: top - gap, content: "{parts}" }
}

fn station_list(show: Show, plan: Plan, reel: Reel, station: PlaceId, width: Int) -> Panel {
  waiting = figures.holdings(plan, :station(station))
  cells = slots.share_freely(waiting.map(holding => holding.period))
  columns = width / label_width
  name = unicode.truncate(show.place_name(station), 36)
  var parts: List<Html> = ["<text class='heading' x='{gap}' y='22'>At {name}</text>"]
  for index, holding in waiting {
    garment = show.garments[holding.garment]
    (x, y) = (22 + cells[index] % columns * label_width, 44 + cells[index] / columns * label_height)
    parts.push(reel.during([holding.period], """
      <g transform='translate({x} {y})'>{figures.icon(garment)}<text x='15' y='4'>{unicode.truncate(garment.name, 16)}</text></g>
      """))
  }

  rows = cells.max().map(cell => cell / columns + 1) else 0
  Panel { height: 38 + rows * label_height, content: "{parts}" }
}
