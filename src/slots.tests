test "a slot is used again once it's free" {
  times: List<(Int, Int?)> = [(0, 5), (0, none), (4, 6), (5, 9), (7, 8)]
  expect share_freely(times.map(((from, until)) => Period { from, until })) == [0, 1, 2, 0, 2]
}

test "a slot that comes free goes to whatever has waited longest" {
  times: List<(Int, Int?)> = [(0, 5), (0, none), (1, 5), (2, 9), (3, none), (9, 12)]
  expect share(times.map(((from, until)) => Period { from, until }), 2)
    == [(0, 0), (1, 0), none, (0, 5), (0, 9), none]
}

// With so few seconds, many periods start or end together.
type Second = u8 where it < 6

test "with as many slots as are needed, each period has the lowest free one from its start" (
  times: [(Second, Second?)],
) {
  periods = times
    .map(((from, extra)) => Period { from, until: extra.map(seconds => Int(from) + seconds + 1) })
    .sorted_by(period => period.from)

  var given = List<Int>()
  for index, period in periods {
    var taken = Set<Int>(), slot = 0
    for earlier in 0..index {
      if periods[earlier].includes(period.from) { taken.add(given[earlier]) }
    }

    while taken.has(slot) { slot += 1 }
    given.push(slot)
  }

  expect share_freely(periods) == given and needed(periods) == Set.of(given).size
  for index, turn in share(periods, needed(periods)) {
    expect turn == (given[index], periods[index].from)
  }
}
