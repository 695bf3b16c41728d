import ./fixtures
import ./show { BodyPart }

table Item | covers: List<BodyPart> {
  shirt    | [:torso]
  blouse   | [:torso]
  coat     | [:torso]
  breeches | [:legs]
  gown     | [:torso, :legs]
  hat      | [:head]
}

fn wardrobe() -> Show {
  garments = Item.all.map(item => {
    "garment {item.name}: on 1, off 1, covers {item.covers.map(covered => covered.name).join(" ")}"
  })

  fixtures.in_hall(
    garments.join("\n") + "\nrole R: hat\nactor A\nplays R: enters 0:00 L, exits 0:01 L"
  )
}

fn ids(items: [Item]) -> List<GarmentId> { items.map(item => GarmentId(Int(item))) }

fn change(before: [Item], after: [Item], lent: [Item] = []) -> Layers {
  between(wardrobe(), ids(before), ids(after), ids(lent))
}

fn layers(kept: [Item], off: [Item], on: [Item]) -> Layers {
  Layers { kept: ids(kept), off: ids(off), on: ids(on) }
}

test "a shared inner layer stays on" {
  expect change([:shirt, :coat], [:shirt, :gown]) == layers([:shirt], [:coat], [:gown])
}

test "a shared outer layer comes off if what's under it changes, but a hat needn't" {
  expect change([:shirt, :coat, :hat], [:blouse, :coat, :hat])
    == layers([:hat], [:coat, :shirt], [:blouse, :coat])
  expect change([:coat], [:shirt, :coat]) == layers([], [:coat], [:shirt, :coat])
}

test "layers that trade places both come off" {
  expect change([:shirt, :coat], [:coat, :shirt]) == layers([], [:coat, :shirt], [:coat, :shirt])
}

test "a coat comes off for breeches, if the gown between them has to" {
  expect change([:breeches, :gown, :coat], [:gown, :coat])
    == layers([], [:coat, :gown, :breeches], [:gown, :coat])
}

test "a lent garment comes off, and so does all that's over it" {
  costume: List<Item> = [:shirt, :coat, :hat]
  expect change(costume, costume, lent: [:shirt])
    == layers([:hat], [:coat, :shirt], [:shirt, :coat])
}

test "a coat is over breeches by way of the gown between them, but a shirt under it isn't" {
  worn = ids([:breeches, :shirt, :gown, :hat, :coat])
  expect with_all_over(wardrobe(), worn, worn[0]) == ids([:breeches, :gown, :coat])
}

fn without_repeats(items: [Item]) -> List<Item> { Set.of(items).keys() }

// The model gives each part of the body a stack, and pops until each is a start of the new one.
test "keeps what a stack for each part of the body would" (first: [Item], second: [Item]) {
  before = without_repeats(first)
  after = without_repeats(second)
  var worn = copy before
  for _ in before {
    for body_part in BodyPart.all {
      stack = worn.filter(item => item.covers.has(body_part))
      wanted = after.filter(item => item.covers.has(body_part))
      for depth, item in stack {
        if stack[..=depth] != wanted.first_items(depth + 1) { worn.retain(other => other != item) }
      }

      // What was over a garment that came off had to come off first.
      was = before.filter(item => item.covers.has(body_part))
      if was.find_where(item => not worn.has(item)) is some(gone) {
        worn.retain(item => not was[gone..].has(item))
      }
    }
  }

  expect change(before, after).kept == ids(worn)
}
