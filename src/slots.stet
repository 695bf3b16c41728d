// Shares out numbered slots, such as hooks on a rail, so that things don't hide each other.
import ./reel { Period }

// Gives each period the lowest slot that's free. The periods have to be in order of their starts.
pub fn assign(periods: [Period]) -> List<Int> {
  var occupants = List<Period>(), assigned = List<Int>()
  for period in periods {
    slot = occupants.find_where(occupant => not occupant.includes(period.from)) else occupants.size
    if slot == occupants.size { occupants.push(period) } else { occupants[slot] = period }
    assigned.push(slot)
  }

  assigned
}

test "a slot is used again once it's free" {
  times: List<(Int, Int?)> = [(0, 5), (0, none), (4, 6), (5, 9), (7, 8)]
  expect assign(times.map(((from, until)) => Period { from, until })) == [0, 1, 2, 0, 2]
}
