// Points and rectangles in the picture, and how to get round a rectangle.

pub data Pixel { x: Int, y: Int }

pub data Area { left: Int, top: Int, right: Int, bottom: Int }

// `a` and `b` are opposite corners.
pub fn between(a: Pixel, b: Pixel) -> Area {
  Area { left: min(a.x, b.x), top: min(a.y, b.y), right: max(a.x, b.x), bottom: max(a.y, b.y) }
}

pub fn Area.width(self) -> Int { @right - @left }

pub fn Area.height(self) -> Int { @bottom - @top }

pub fn Area.include(edit self, x: Int, y: Int) {
  @left = min(@left, x)
  @top = min(@top, y)
  @right = max(@right, x)
  @bottom = max(@bottom, y)
}

// One step away from the area, across whichever of its edges is nearest.
pub fn Area.outwards(self, at: Pixel) -> Pixel {
  edges = [
    (at.x - @left, Pixel { x: -1, y: 0 }),
    (@right - at.x, Pixel { x: 1, y: 0 }),
    (at.y - @top, Pixel { x: 0, y: -1 }),
    (@bottom - at.y, Pixel { x: 0, y: 1 }),
  ]
  edges.sorted_by(edge => edge.0)[0].1
}

// Whether the straight line from `a` to `b` goes through the area, and not just along its edge.
pub fn Area.is_crossed(self, a: Pixel, b: Pixel) -> Bool {
  sides = @corners().map(corner => {
    ((b.x - a.x) * (corner.y - a.y) - (b.y - a.y) * (corner.x - a.x)).sign()
  })

  @overlaps(between(a, b)) and sides.has(1) and sides.has(-1)
}

// Whether the point is inside it, and not just on its edge.
pub fn Area.surrounds(self, at: Pixel) -> Bool { @left < at.x < @right and @top < at.y < @bottom }

// Two that only touch don't overlap.
pub fn Area.overlaps(self, other: Area) -> Bool {
  other.left < @right and @left < other.right and other.top < @bottom and @top < other.bottom
}

fn Area.corners(self) -> List<Pixel> {
  [(@left, @top), (@right, @top), (@right, @bottom), (@left, @bottom)].map(((x, y)) => Pixel {
    x,
    y,
  })
}

// A line from `from` to `to` that keeps out of `berth`, which is this area with some room round it.
// An end that's within the berth leaves it straight away from the area.
pub fn Area.way_round(self, berth: Area, from: Pixel, to: Pixel) -> List<Pixel> {
  (start, end) = (berth.way_out(from, @outwards(from)), berth.way_out(to, @outwards(to)))

  // Each end can see the whole of one side, so no way has to go round more than two corners.
  var ways: List<List<Pixel>> = [[start, end]]
  for first in berth.corners() {
    for second in berth.corners() { ways.push([start, first, second, end]) }
  }

  shortest = ways
      .filter(way => not stretches(way).any(((a, b)) => berth.is_crossed(a, b)))
      .min_by(way => length(way))
    else panic("there's a way round")
  var line: List<Pixel> = [from] + shortest + [to]
  line.dedup()
  line
}

// Where a walk in this direction gets out of the area. That's `at` itself, if it's not inside.
fn Area.way_out(self, at: Pixel, direction: Pixel) -> Pixel {
  if not @surrounds(at) { return at }
  Pixel {
    x: if direction.x < 0 { @left } else if direction.x > 0 { @right } else { at.x },
    y: if direction.y < 0 { @top } else if direction.y > 0 { @bottom } else { at.y },
  }
}

fn stretches(line: [Pixel]) -> List<(Pixel, Pixel)> {
  List.filled_by(line.size - 1, index => (line[index], line[index + 1]))
}

pub fn length(line: [Pixel]) -> F64 {
  stretches(line).sum(((a, b)) => F64(b.x - a.x).hypot(F64(b.y - a.y)))
}
