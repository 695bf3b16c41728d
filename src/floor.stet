// The floor plan: places, the paths between them, and how long it takes to walk anywhere.
import graph

// The bounds are far beyond any theatre, and keep the arithmetic exact.
pub type Centimetres = Int where -1_000_000 <= it <= 1_000_000
pub type Pace = Int where 1 <= it <= 10_000  // centimetres a second

// x runs to the right of the picture, and y runs down it.
pub data Point { x: Centimetres, y: Centimetres }

pub type PlaceId = index of Floor.places
pub type PlaceKind = door | station | corner
pub data Place { name: Text, kind: PlaceKind, point: Point }

pub type WalkwayId = index of Floor.walkways

// It can be walked either way. A passage has `seconds`, and a path's length gives its time.
pub data Walkway { from: PlaceId, to: PlaceId, seconds: u32? = none }

// A place along a route, the seconds that it takes to get there, and the way from the place before.
pub data Waypoint { place: PlaceId, seconds: Int, via: WalkwayId? }

pub type Floor {
  pub readonly places: List<Place>,
  pub readonly walkways: List<Walkway>,
  pub readonly stations: List<PlaceId>,
  pub readonly pace: Pace,
  routes: SideTable<PlaceId, graph.ShortestPaths>,
}

pub data Unreachable { from: Text, to: Text }

// Fails unless every place can be reached from every other.
pub fn Floor.new(take places: List<Place>, take walkways: List<Walkway>, pace: Pace) -> Floor {
  ends = walkways.map(walkway => (Int(walkway.from), Int(walkway.to)))
  network = graph.Network.undirected(places.size, ends) else panic("a walkway joins two places")
  costs = walkways.map(walkway => {
    walkway.seconds else u32(
      seconds_between(places[Int(walkway.from)].point, places[Int(walkway.to)].point, pace)
    )
  })

  routes = List.filled_by(places.size, start => network.shortest_paths([start], costs))

  var stations = List<PlaceId>()
  for index, place in places {
    if routes[0].cost(index) is none { fail Unreachable { from: places[0].name, to: place.name } }
    if place.kind == :station { stations.push(PlaceId(index)) }
  }

  Floor { places, walkways, stations, pace, routes: SideTable { items: routes } }
}

// The seconds that the quickest route takes.
pub fn Floor.walk(self, from: PlaceId, to: PlaceId) -> Size {
  claim result == @walking_time(from, to)

  Size(@routes[from].cost(Int(to)) else panic("`new` checked that every place can be reached"))
}

// The same for claims, which need a value even for a place that isn't on this floor.
pub spec fn Floor.walking_time(self, from: PlaceId, to: PlaceId) -> Int {
  opaque
  routes = @routes.items.get(Int(from)) else return 0
  routes.cost(Int(to)) else 0
}

// The seconds that it takes to walk in a straight line, as an actor can across the stage.
pub fn Floor.straight_walk(self, from: PlaceId, to: PlaceId) -> Int {
  claim result == @straight_time(from, to)

  seconds_between(@places[from].point, @places[to].point, @pace)
}

// The same for claims.
pub spec fn Floor.straight_time(self, from: PlaceId, to: PlaceId) -> Int {
  opaque

  claim result >= 0, if from == to { result == 0 }

  a = @places.get(Int(from)) else return 0
  b = @places.get(Int(to)) else return 0
  seconds_between(a.point, b.point, @pace)
}

// The places along the quickest route, including both ends.
pub fn Floor.route(self, from: PlaceId, to: PlaceId) -> List<Waypoint> {
  path = @routes[from].path(Int(to)) else panic("`new` checked that every place can be reached")
  List.filled_by(path.nodes.size, index => {
    place = PlaceId(path.nodes[index])
    via = path.edges.get(index - 1).map(edge => WalkwayId(edge))
    Waypoint { place, seconds: @walk(from, place), via }
  })
}

// Rounds up, so that a plan never counts on walking faster than the pace.
fn seconds_between(a: Point, b: Point, pace: Pace) -> Int {
  spec distance_squared = (a.x - b.x) * (a.x - b.x) + (a.y - b.y) * (a.y - b.y)
  claim result >= 0, (result * pace) * (result * pace) >= distance_squared
  claim result == 0 or ((result - 1) * pace) * ((result - 1) * pace) < distance_squared

  squared = (a.x - b.x) * (a.x - b.x) + (a.y - b.y) * (a.y - b.y)
  root = squared.isqrt()
  length = if root * root == squared { root } else { root + 1 }
  seconds = length.ceil_div(pace)
  proof squares_keep_order(length, seconds * pace)
  proof if seconds > 0 { squares_keep_order((seconds - 1) * pace, length - 1) }
  seconds
}

proof fn squares_keep_order(low: Int, high: Int) {
  require 0 <= low <= high
  claim low * low <= high * high
}
