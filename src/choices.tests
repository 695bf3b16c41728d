import ./fixtures
import ./needs as demands

const ada = ChangeId(0)
const ben = ChangeId(1)

test "when two actors swap, one undresses ahead of the other's whole change" {
  show = fixtures.in_hall(fixtures.swap)
  needs = demands.of(show)
  choices = Choices(show, needs)
  expect choices.order == [
    :stage(ben, 0),
    :carry(HandoverId(1)),
    :stage(ada, 0),
    :stage(ada, 1),
    :carry(HandoverId(0)),
    :stage(ben, 1),
  ]
  expect choices.stagings.items.map(each => show.place_name(each.stages[1].station))
    == ["West", "East"]
}

test "moving jobs loses none, and never gets ahead of a garment" (moves: [(u8, u8)]) {
  show = fixtures.in_hall(fixtures.swap)
  needs = demands.of(show)
  var choices = Choices(show, needs)
  for (from, to) in moves { choices.move(needs, from % 6, to % 6) }

  expect choices.order.size == 6
  for id: HandoverId, handover in needs.handovers {
    jobs: List<Job> = [:stage(handover.from, 0), :carry(id), :stage(handover.to, 1)]
    expect choices.order.filter(job => jobs.has(job)) == jobs
  }
}

test "in a swap, just one of the two changes can be done in one stage" {
  show = fixtures.in_hall(fixtures.swap)
  needs = demands.of(show)
  var choices = Choices(show, needs)
  choices.join(needs, ben, 0)
  choices.join(needs, ada, 0)
  expect choices.order == [
    :stage(ada, 0),
    :carry(HandoverId(0)),
    :stage(ben, 0),
    :carry(HandoverId(1)),
    :stage(ada, 1),
  ]
}
