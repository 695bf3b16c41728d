// Where each point of the floor goes in the view.
import ./area { Pixel }
import ./floor { Point }
import ./footprint
import ./show { Show }

// The stage and what's near it are scaled to fit this. Distant things may fall outside it.
pub const width = 900
pub const height = 520

// Room around the outermost places, for people and rails.
const margin = 84

// A point is distant if it's further than this from the stage, across or down.
const near_centimetres = 600

// Beyond what's near, no empty stretch of floor is drawn longer than this. It's a booth and a half,
// which leaves room for one booth's rail above the people in the next.
const longest_gap = 1.5 * F64(footprint.booth.width())

// It has one scale for both directions.
pub type Projection { across: Ruler, down: Ruler }

pub fn Projection.new(show: Show) -> Projection {
  (a, b) = show.stage
  points =
    show.floor.places.map(place => place.point) + show.scenery.flat_map(line => line) + [a, b]
  near = points.filter(point => is_near(point.x, a.x, b.x) and is_near(point.y, a.y, b.y))
  xs = near.map(point => Int(point.x)).sorted()
  ys = near.map(point => Int(point.y)).sorted()
  (left, right, top, bottom) = (xs[0], xs[xs.size - 1], ys[0], ys[ys.size - 1])
  scale = min(
    F64(width - 2 * margin) / F64(max(right - left, 1)),
    F64(height - 2 * margin) / F64(max(bottom - top, 1)),
  )
  Projection {
    across: Ruler(points.map(point => Int(point.x)), left, right, width, scale),
    down: Ruler(points.map(point => Int(point.y)), top, bottom, height, scale),
  }
}

fn is_near(at: Int, edge: Int, other_edge: Int) -> Bool {
  min(edge, other_edge) - near_centimetres <= at <= max(edge, other_edge) + near_centimetres
}

// Where one of the show's points is drawn.
pub fn Projection.of(self, point: Point) -> Pixel {
  Pixel { x: @across.drawn(point.x), y: @down.drawn(point.y) }
}

// Where it would be drawn if no gap were shortened.
pub fn Projection.to_scale(self, point: Point) -> Pixel {
  Pixel {
    x: @across.to_scale(point.x).to_int_clamped(),
    y: @down.to_scale(point.y).to_int_clamped(),
  }
}

// One direction of the view. `shifts` has how far each distant coordinate is moved, in pixels.
type Ruler { centre: Int, middle: Int, pixels_per_centimetre: F64, shifts: Map<Int, F64> = Map() }

// What's near the stage runs from `low` to `high`, and is centred in `size` pixels.
fn Ruler.new(coordinates: [Int], low: Int, high: Int, size: Int, scale: F64) -> Ruler {
  var ruler = Ruler { centre: (low + high) / 2, middle: size / 2, pixels_per_centimetre: scale }
  ruler.close_gaps(high, coordinates.filter(at => at > high).sorted())
  ruler.close_gaps(low, coordinates.filter(at => at < low).sorted().reversed())
  ruler
}

// The coordinates are in order of their distance from the edge.
fn Ruler.close_gaps(edit self, edge: Int, coordinates: [Int]) {
  var previous = edge, shift = 0.0
  for at in coordinates {
    gap = F64(at - previous) * @pixels_per_centimetre
    shift += gap.clamp(-longest_gap, longest_gap) - gap
    @shifts[at] = shift
    previous = at
  }
}

fn Ruler.to_scale(self, at: Int) -> F64 {
  F64(@middle) + F64(at - @centre) * @pixels_per_centimetre
}

fn Ruler.drawn(self, at: Int) -> Int {
  (@to_scale(at) + (@shifts.get(at) else 0.0)).to_int_clamped()
}
