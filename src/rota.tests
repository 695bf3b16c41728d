import ./fixtures

const west = PlaceId(1)
const east = PlaceId(2)
const sam = HelperId(0)
const jo = HelperId(1)

// The hall has Sam already.
fn hall(helpers: Str) -> Show { fixtures.in_hall("{helpers}\n{fixtures.one_scene}") }

test "a helper finishes one duty, and walks over, before the next" {
  show = hall("helper Jo")
  var rota = Rota(show)
  expect rota.book(sam, west, :visit, 60, 30).start == 60
  expect rota.book(sam, east, :carry(west), 60, 10).start == 100
  expect rota.book(sam, west, :visit, 60, 30).start == 110
}

test "a station takes one visit at a time, though clothes can be fetched during one" {
  show = hall("helper Jo\nhelper Kit")
  var rota = Rota(show)
  expect rota.book(sam, west, :visit, 60, 30).start == 60
  expect rota.book(jo, west, :visit, 70, 30).start == 90
  expect rota.book(HelperId(2), west, :carry(east), 70, 10).start == 70
}

test "the handiest helper is the soonest, and then the nearest" {
  show = hall("helper Jo")
  var rota = Rota(show)
  _ = rota.book(sam, west, :visit, 0, 5)
  _ = rota.book(jo, east, :visit, 0, 30)
  expect rota.handiest(east, :visit, 29) == sam and rota.handiest(east, :visit, 30) == jo
}

test "a faster helper walks over sooner, and so can be the handiest" {
  show = hall("helper Jo: pace 2")
  var rota = Rota(show)
  _ = rota.book(sam, west, :visit, 0, 5)
  _ = rota.book(jo, west, :visit, 0, 4)
  expect rota.handiest(east, :visit, 0) == jo
  expect rota.book(jo, east, :visit, 0, 0).start == 14
  expect rota.book(sam, east, :visit, 0, 0).start == 15
}

// Sam is free, and takes 10 s. Jo takes 5 s, once she's done at 30 s.
test "the handiest for a trip is whoever would deliver soonest, even if they set off later" {
  show = hall("helper Jo: pace 2")
  var rota = Rota(show)
  _ = rota.book(jo, west, :visit, 0, 30)
  expect rota.handiest(west, :carry(east), 24) == sam
  expect rota.handiest(west, :carry(east), 26) == jo
}
