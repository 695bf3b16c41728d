fn place(name: Str, x: Centimetres, y: Centimetres) -> Place {
  Place { name, kind: :corner, point: Point { x, y } }
}

fn walkway(from: u32, to: u32, seconds: u32? = none) -> Walkway {
  Walkway { from: PlaceId(from), to: PlaceId(to), seconds }
}

fn triangle(direct_seconds: u32) -> Floor {
  places = [place("a", 0, 0), place("b", 300, 400), place("c", 600, 0)]
  Floor(places, [walkway(0, 1), walkway(2, 1), walkway(0, 2, direct_seconds)], 100)
}

test "people take the quickest route, in either direction" {
  expect triangle(11).walk(PlaceId(2), PlaceId(0)) == 10
  expect triangle(11).route(PlaceId(2), PlaceId(0)).map(at => (Int(at.place), at.seconds))
    == [(2, 0), (1, 5), (0, 10)]
  expect triangle(9).walk(PlaceId(0), PlaceId(2)) == 9
  expect triangle(9).walk(PlaceId(1), PlaceId(1)) == 0
}

test "a place with no path to it is refused" {
  expect Floor([place("a", 0, 0), place("b", 1, 1)], [], 100) fails Unreachable {
    from: "a",
    to: "b",
  }
}

test "a walk takes the fewest whole seconds that cover it" (a: Point, b: Point, pace: Pace) {
  seconds = seconds_between(a, b, pace)
  squared = (a.x - b.x).pow(2) + (a.y - b.y).pow(2)
  expect (seconds * pace).pow(2) >= squared
  expect seconds == 0 or ((seconds - 1) * pace).pow(2) < squared
}

type Corner = u8 where it < 5

// The model tries every corner as a short cut between every two others.
test "a walk is the quickest that the paths allow, and its route keeps to them" (
  ring: [u8; 5],
  short_cuts: [(Corner, Corner, u8)],
) {
  paths = List.filled_by(5, from => walkway(u32(from), u32((from + 1) % 5), u32(ring[from])))
    + short_cuts.map(((from, to, seconds)) => walkway(from, to, u32(seconds)))
  floor = Floor(List.filled(5, place("corner", 0, 0)), paths, 100)

  var direct = List.filled(5, List.filled(5, 9999))
  for path in paths {
    (from, to) = (Int(path.from), Int(path.to))
    direct[from][to] = min(direct[from][to], Int(path.seconds else panic("it was given")))
    direct[to][from] = direct[from][to]
  }

  var quickest = copy direct
  for via in 0..5 {
    quickest[via][via] = 0
    for from in 0..5 {
      for to in 0..5 {
        quickest[from][to] = min(quickest[from][to], quickest[from][via] + quickest[via][to])
      }
    }
  }

  for from in 0..5 {
    for to in 0..5 {
      expect floor.walk(PlaceId(from), PlaceId(to)) == quickest[from][to]
      route = floor.route(PlaceId(from), PlaceId(to))
      expect route.first() == Waypoint { place: PlaceId(from), seconds: 0, via: none }
      expect route.last()?.place == PlaceId(to) and route.last()?.seconds == quickest[from][to]
      for step in 1..route.size {
        (a, b) = (route[step - 1], route[step])
        expect b.seconds - a.seconds == direct[Int(a.place)][Int(b.place)]
        taken = floor.walkways[b.via else panic("it has a way in")]
        expect [taken.from, taken.to].sorted() == [a.place, b.place].sorted()
        expect taken.seconds == u32(b.seconds - a.seconds)
      }
    }
  }
}
