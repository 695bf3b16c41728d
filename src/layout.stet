// Lays the floor out in the view: its places, its stage, and the course of each walkway.
import ./area { Area, Pixel }
import ./floor { PlaceId, Walkway, WalkwayId }
import ./footprint
import ./projection { Projection }
import ./show { Show }

// Whoever passes just behind the stage or in front of it leaves a gap this wide, so that their name
// or their countdown doesn't touch its edge.
const clearance = 4

// How a walkway is drawn. Both a bent path and a passage go round the stage.
pub type CourseKind = straight_path | bent_path | passage

// `line` runs from the walkway's `from` to its `to`.
pub data Course { kind: CourseKind, line: List<Pixel> }

// Where the floor's features are in the view.
pub data Layout {
  places: SideTable<PlaceId, Pixel>,
  stage: Area,
  scenery: List<List<Pixel>>,
  courses: SideTable<WalkwayId, Course>,
}

pub fn Layout.new(show: Show) -> Layout {
  projection = Projection(show)
  stage = area.between(projection.of(show.stage.0), projection.of(show.stage.1))
  Layout {
    places: SideTable.filled_by(show.floor.places, place => projection.of(place.point)),
    stage,
    scenery: show.scenery.map(line => line.map(point => projection.of(point))),
    courses: SideTable.filled_by(
      show.floor.walkways,
      way => course_of(show, projection, stage, way),
    ),
  }
}

fn course_of(show: Show, projection: Projection, stage: Area, walkway: Walkway) -> Course {
  (start, end) = (show.floor.places[walkway.from].point, show.floor.places[walkway.to].point)
  (from, to) = (projection.of(start), projection.of(end))
  if walkway.seconds is not none {
    return Course { kind: :passage, line: stage.way_round(berth(stage), from, to) }
  }

  // Drawing a distant place nearer mustn't swing its path over the stage.
  is_swung = stage.is_crossed(from, to)
    and not stage.is_crossed(projection.to_scale(start), projection.to_scale(end))
  if is_swung {
    Course { kind: :bent_path, line: stage.way_round(berth(stage), from, to) }
  } else {
    Course { kind: :straight_path, line: [from, to] }
  }
}

// Nothing of a person who keeps out of this is over the stage.
fn berth(stage: Area) -> Area {
  Area {
    left: stage.left - footprint.token.right,
    top: stage.top - footprint.token.bottom - clearance,
    right: stage.right - footprint.token.left,
    bottom: stage.bottom - footprint.token.top + clearance,
  }
}
