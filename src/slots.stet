// Shares out numbered slots, such as hooks on a rail, so that things don't hide each other. Each
// function takes periods that are in order of their starts, and of which none is empty.
import ./period { Period }

// Gives each period the lowest of `count` slots that's free. One that finds none free waits its
// turn for the next, so each gets a slot and the time from which it has it, or none if it's over
// before then.
pub fn share(periods: [Period], count: Size) -> List<(Int, Int)?> {
  var free_from = List.filled(count, Int.min_value()), turns = List<(Int, Int)?>()
  for period in periods {
    if free_from.find_min_by(time => max(time, period.from)) is some(slot)
        and period.includes(max(free_from[slot], period.from)) {
      turns.push((slot, max(free_from[slot], period.from)))
      free_from[slot] = period.until else Int.max_value()
    } else {
      turns.push(none)
    }
  }

  turns
}

// How many slots it takes for no period to wait, which is the most that are under way at once.
pub fn needed(periods: [Period]) -> Size {
  ends = periods.filter_map(period => period.until).sorted()
  var most = 0
  for index, period in periods {
    most = max(most, index + 1 - ends.partition_point(end => end <= period.from))
  }

  most
}

// Each period's slot, where there's room for as many as are needed.
pub fn share_freely(periods: [Period]) -> List<Int> {
  share(periods, needed(periods)).map(turn => (turn else panic("there are enough slots")).0)
}
