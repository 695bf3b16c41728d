const stage = Area { left: 3, top: 3, right: 7, bottom: 6 }
const berth = Area { left: 2, top: 2, right: 8, bottom: 8 }

fn way(from: (Int, Int), to: (Int, Int)) -> List<(Int, Int)> {
  stage.way_round(berth, Pixel { x: from.0, y: from.1 }, Pixel { x: to.0, y: to.1 })
    .map(at => (at.x, at.y))
}

test "a way is straight if it can be, and otherwise goes round the shorter side" {
  expect way((0, 0), (9, 2)) == [(0, 0), (9, 2)]
  expect way((0, 4), (7, 0)) == [(0, 4), (2, 2), (7, 0)]
  expect way((0, 4), (10, 4)) == [(0, 4), (2, 2), (8, 2), (10, 4)]
  expect way((0, 6), (10, 6)) == [(0, 6), (2, 8), (8, 8), (10, 6)]
}

test "a way from the edge steps straight out first" {
  expect way((3, 4), (7, 4)) == [(3, 4), (2, 4), (2, 2), (8, 2), (8, 4), (7, 4)]
}

fn is_inside(x: Int, y: Int, scale: Int) -> Bool {
  3 * scale < x < 7 * scale and 3 * scale < y < 6 * scale
}

test "no way between two points that are off the stage goes over it" {
  points = List
    .filled_by(11 * 11, index => (index % 11, index / 11))
    .filter(((x, y)) => not is_inside(x, y, 1))
  for from in points {
    for to in points {
      line = way(from, to)
      expect line.first() == from and line.last() == to
      for index in 1..line.size {
        (a, b) = (line[index - 1], line[index])
        for step in 0..20 {
          expect not is_inside(20 * a.0 + step * (b.0 - a.0), 20 * a.1 + step * (b.1 - a.1), 20)
        }
      }
    }
  }
}
