import ./fixtures { in_hall }

const clothes = """
  garment crown: on 3, off 2, covers head
  garment veil: on 4, off 1, covers head
  garment gown: on 20, off 10, covers torso
  garment suit: on 15, off 5, covers torso
  garment apron: on 5, off 5, covers torso
  role Queen: gown, crown, veil
  role Widow: gown, veil
  role King: suit, crown
  """

fn described(show: Show) -> List<Text> {
  of(show).changes.map(change => {
    off = change.layers.off.map(garment => " -{show.garments[garment].name}").join("")
    on = change.layers.on.map(garment => " +{show.garments[garment].name}").join("")
    "{show.actors[change.actor].name} {change.next}{off}{on}"
  })
}

test "the same costume twice needs no change" {
  show = in_hall("""
    {clothes}
    actor Ada
    plays Queen: enters 0:00 L, exits 1:00 L
    plays Queen: enters 2:00 R, exits 3:00 L
    plays Widow: enters 4:00 R, exits 5:00 L
    """)
  expect described(show) == ["Ada 2 -veil -crown +veil"]
  expect of(show).handovers.is_empty()
}

test "a garment that's lent between two scenes comes off, even after a last exit" {
  show = in_hall("""
    {clothes}
    actor Ada
    plays Queen: enters 0:00 L, exits 1:00 L
    plays Queen: enters 4:00 R, exits 5:00 L
    actor Ben
    plays King: enters 2:00 R, exits 3:00 L
    """)
  expect described(show) == ["Ada 1 -veil -crown +crown +veil", "Ben 0 +crown", "Ben 1 -crown"]
  expect of(show).handovers.map(each => (Int(each.from), Int(each.to))) == [(0, 1), (2, 0)]
}

test "what goes over a borrowed garment has to wait for it" {
  show = in_hall("""
    {clothes}
    actor Ada
    plays Queen: enters 4:00 R, exits 5:00 L
    actor Ben
    plays King: enters 2:00 R, exits 3:00 L
    """)
  (ada, ben) = (ActorId(0), ActorId(1))
  expect of(show).first_uses.items
    == [:worn_by(ben), :waiting_for(ChangeId(0)), :worn_by(ada), :worn_by(ben), :spare]
}

test "two actors can't be on stage in one garment" {
  show = in_hall("""
    {clothes}
    actor Ada
    plays Queen: enters 0:59 R, exits 5:00 L
    actor Ben
    plays King: enters 0:00 R, exits 1:00 L
    """)
  expect of(show) fails Mistake {
    line: 18,
    message: "Ada needs \"crown\", but Ben wears it on stage until 1:00. Declare a second garment if there are two",
  }
}
