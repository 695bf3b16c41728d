// Shares out numbered slots, such as hooks on a rail, so that things don't hide each other.
import ./period { Period }

// Gives each period the lowest slot that's free. The periods have to be in order of their starts.
pub fn assign(periods: [Period]) -> List<Int> {
  var occupants = List<Period>(), assigned = List<Int>()
  for period in periods {
    slot = occupants.find_where(occupant => not occupant.includes(period.from)) else occupants.size
    if slot == occupants.size { occupants.push(period) } else { occupants[slot] = period }
    assigned.push(slot)
  }

  assigned
}

// The same with just `count` slots. A period that finds none free waits its turn for the next, so
// each gets a slot and the time from which it has it, or none if it's over before then.
pub fn share(periods: [Period], count: Size) -> List<(Int, Int)?> {
  var free_from = List.filled(count, Int.min_value()), turns = List<(Int, Int)?>()
  for period in periods {
    if free_from.find_min_by(time => max(time, period.from)) is some(slot)
        and period.includes(max(free_from[slot], period.from)) {
      turns.push((slot, max(free_from[slot], period.from)))
      free_from[slot] = period.until else Int.max_value()
    } else {
      turns.push(none)
    }
  }

  turns
}

test "a slot is used again once it's free" {
  times: List<(Int, Int?)> = [(0, 5), (0, none), (4, 6), (5, 9), (7, 8)]
  expect assign(times.map(((from, until)) => Period { from, until })) == [0, 1, 2, 0, 2]
}

test "a slot that comes free goes to whatever has waited longest" {
  times: List<(Int, Int?)> = [(0, 5), (0, none), (1, 5), (2, 9), (3, none), (9, 12)]
  expect share(times.map(((from, until)) => Period { from, until }), 2)
    == [(0, 0), (1, 0), none, (0, 5), (0, 9), none]
}
