import ./fixtures

const west = PlaceId(1)
const east = PlaceId(2)
const sam = HelperId(0)
const jo = HelperId(1)

fn hall() -> Floor { fixtures.in_hall(fixtures.one_scene).floor }

test "a helper finishes one duty, and walks over, before the next" {
  floor = hall()
  var rota = Rota(floor, 2)
  expect rota.book(sam, west, :fit, 60, 30).start == 60
  expect rota.book(sam, east, :carry(west), 60, 10).start == 100
  expect rota.book(sam, west, :fit, 60, 30).start == 110
}

test "a station takes one fitting at a time, though clothes can be fetched during one" {
  floor = hall()
  var rota = Rota(floor, 3)
  expect rota.book(sam, west, :fit, 60, 30).start == 60
  expect rota.book(jo, west, :fit, 70, 30).start == 90
  expect rota.book(HelperId(2), west, :carry(east), 70, 10).start == 70
}

test "the handiest helper is the soonest, and then the nearest" {
  floor = hall()
  var rota = Rota(floor, 2)
  _ = rota.book(sam, west, :fit, 0, 5)
  _ = rota.book(jo, east, :fit, 0, 30)
  expect rota.handiest(east, 29) == sam and rota.handiest(east, 30) == jo
}
