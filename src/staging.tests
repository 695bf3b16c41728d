import ./fixtures
import ./needs

fn maid_to_page() -> Show {
  fixtures.in_hall("""
    garment rags: on 1, off 1, covers torso legs
    garment cap: on 1, off 1, covers head
    garment breeches: on 1, off 1, covers legs
    garment tunic: on 1, off 1, covers torso legs
    garment collar: on 1, off 1, covers torso
    garment boots: on 1, off 1, covers feet
    role Maid: rags, cap
    role Page: breeches, tunic, collar, boots
    actor Ada
    plays Maid: enters 0:00 L, exits 1:00 L
    plays Page: enters 2:00 L, exits 3:00 L
    """)
}

// Its steps are -cap -rags +breeches +tunic +collar +boots, at positions 0 to 5.
fn two_stages(show: Show) -> Staging { Staging(needs.of(show).changes[0].layers, PlaceId(1)) }

fn described(show: Show, staging: Staging) -> List<Text> {
  List.filled_by(staging.stages.size, stage => {
    steps = staging.steps_in(stage, stage + 1).map(step => {
      "{if step.direction == :off { "-" } else { "+" }}{show.garments[step.garment].name}"
    })

    steps.join(" ")
  })
}

test "a step that's put off takes with it all that has to come after it, and nothing else" {
  show = maid_to_page()
  var staging = two_stages(show)
  staging.split(show, 1, [2])
  expect described(show, staging) == ["-cap -rags", "+boots", "+breeches +tunic +collar"]
  staging.split(show, 0, [0])
  expect described(show, staging) == ["-rags", "-cap", "+boots", "+breeches +tunic +collar"]
}

test "new boots can go on while the old rags are still on" {
  show = maid_to_page()
  var staging = two_stages(show)
  staging.join(0)
  expect described(show, staging) == ["-cap -rags +breeches +tunic +collar +boots"]
  staging.split(show, 0, [1])
  expect described(show, staging) == ["-cap +boots", "-rags +breeches +tunic +collar"]
}

test "a step needs those before it on its parts of the body, and whatever they need" {
  show = maid_to_page()
  staging = two_stages(show)
  expect staging.not_needed_for(show, 4).sorted() == [0, 5]
  expect staging.not_needed_for(show, 2).sorted() == [0, 3, 4, 5]
  expect staging.not_needed_for(show, 5).sorted() == [0, 1, 2, 3, 4]
}
