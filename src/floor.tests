fn place(name: Str, x: Centimetres, y: Centimetres) -> Place {
  Place { name, kind: :corner, point: Point { x, y } }
}

fn walkway(from: u32, to: u32, seconds: u32? = none) -> Walkway {
  Walkway { from: PlaceId(from), to: PlaceId(to), seconds }
}

fn triangle(direct_seconds: u32) -> Floor {
  places = [place("a", 0, 0), place("b", 300, 400), place("c", 600, 0)]
  Floor(places, [walkway(0, 1), walkway(2, 1), walkway(0, 2, direct_seconds)], 100)
}

test "people take the quickest route, in either direction" {
  expect triangle(11).walk(PlaceId(2), PlaceId(0)) == 10
  expect triangle(11).route(PlaceId(2), PlaceId(0)).map(at => (Int(at.place), at.seconds))
    == [(2, 0), (1, 5), (0, 10)]
  expect triangle(9).walk(PlaceId(0), PlaceId(2)) == 9
  expect triangle(9).walk(PlaceId(1), PlaceId(1)) == 0
}

test "a place with no path to it is refused" {
  expect Floor([place("a", 0, 0), place("b", 1, 1)], [], 100) fails Unreachable {
    from: "a",
    to: "b",
  }
}

test "a walk takes the fewest whole seconds that cover it" (a: Point, b: Point, pace: Pace) {
  seconds = seconds_between(a, b, pace)
  squared = (a.x - b.x).pow(2) + (a.y - b.y).pow(2)
  expect (seconds * pace).pow(2) >= squared
  expect seconds == 0 or ((seconds - 1) * pace).pow(2) < squared
}
