// A stretch of the show, in whole seconds.

// This includes `from`, and ends just before `until`, or never.
pub data Period { from: Int, until: Int? }

pub fn Period.includes(self, time: Int) -> Bool {
  @from <= time and (if @until is some(end) { time < end } else { true })
}
