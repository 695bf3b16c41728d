// Works out where people stand and walk on the floor plan.
import ./area { Pixel }
import ./cast { Person }
import ./itinerary { Mark, Position }
import ./layout { Layout }
import ./period { Period }
import ./reel { Stop }
import ./show { Show }
import ./slots

// How far apart people stand, side by side and one behind the other.
const shoulder_room = 38
const head_room = 88

const seconds_to_step_aside = 0.25

// A run of a person's marks that are all in one position.
data Stand { person: Int, first_mark: Int, last_mark: Int, period: Period }

// Each person's way through the view. People who stand in one place are given a spot each.
pub fn stops_of(show: Show, layout: Layout, people: [Person]) -> List<List<Stop>> {
  var stops = List<List<Stop>>(), stands = Map<Position, List<Stand>>()
  for index, person in people {
    marks = person.itinerary.marks
    stops.push(marks.map(mark => (F64(mark.time), spot(show, layout, mark.position, 0))))

    var first_mark = 0
    for run in marks.chunks_by(mark => mark.position) {
      last_mark = first_mark + run.size - 1
      until: Int? = if last_mark == marks.size - 1 { none } else { marks[last_mark].time }
      if until != run[0].time {
        period = Period { from: run[0].time, until }
        stands.get_or_insert(run[0].position, [])
          .push(Stand { person: index, first_mark, last_mark, period })
      }

      first_mark = last_mark + 1
    }
  }

  for position, unsorted in stands {
    crowd = unsorted.sorted_by(stand => stand.period.from)
    for index, slot in slots.share_freely(crowd.map(stand => stand.period)) {
      stand = crowd[index]
      for mark in stand.first_mark..=stand.last_mark {
        stops[stand.person][mark].1 = spot(show, layout, position, slot)
      }
    }
  }

  List.filled_by(people.size, index => {
    with_bends(show, layout, people[index].itinerary.marks, stops[index])
  })
}

// Takes a stop for each mark, and adds those between them that keep the person to a course. On a
// straight path, people go directly from one spot to the next.
fn with_bends(show: Show, layout: Layout, marks: [Mark], stops: [Stop]) -> List<Stop> {
  var all = List<Stop>()
  for index, mark in marks {
    if mark.via is some(id) and layout.courses[id].kind != :straight_path {
      course = layout.courses[id].line
      is_forwards = mark.position == :at(show.floor.walkways[id].to)
      line = if is_forwards { course } else { course.reversed() }
      all += follow(line, stops[index - 1].0, stops[index].0)
    }

    all.push(stops[index])
  }

  all
}

// Goes along the line at a steady speed, but leaves a moment at each end for the step between the
// line and the person's own spot.
fn follow(line: [Pixel], start: F64, end: F64) -> List<Stop> {
  step = min(seconds_to_step_aside, (end - start) / 2.0)
  seconds_per_pixel = (end - start - 2.0 * step) / max(area.length(line), 1.0)
  List.filled_by(line.size, index => {
    (start + step + area.length(line[..=index]) * seconds_per_pixel, line[index])
  })
}

fn spot(show: Show, layout: Layout, position: Position, slot: Int) -> Pixel {
  stage = layout.stage

  // Slots go to either side in turn: 0, 1, -1, 2, -2 and so on.
  aside = if slot % 2 == 1 { (slot + 1) / 2 } else { -slot / 2 }
  :at(place) = position else {
    spacing = stage.width() / (show.actors.size + 3)
    x = stage.left + stage.width() / 2 + aside * spacing
    return Pixel { x, y: stage.top + stage.height() * 2 / 3 }
  }

  at = layout.places[place]
  if show.floor.places[place].kind != :door {
    return Pixel { x: at.x + aside * shoulder_room, y: at.y }
  }

  // At a side door, people queue in pairs, to keep clear of any station in the wings.
  outwards = stage.outwards(at)
  if outwards.x == 0 {
    return Pixel { x: at.x + aside * shoulder_room, y: at.y + 20 * outwards.y }
  }

  Pixel { x: at.x + outwards.x * (22 + slot % 2 * shoulder_room), y: at.y + slot / 2 * head_room }
}
