// Animates parts of an SVG against the show's clock. A reel is a list of frames that each take the
// same time to play. While something is going on there's a frame for each second, and in between
// the clock skips ahead.
import markup
import ./area { Pixel }
import ./period { Period }

pub type Speed = Int where 1 <= it <= 60  // frames a second

const quiet_seconds_per_frame = 10

// However long two beats are apart, there are at most this many frames between them. So half an
// hour of a busy stretch still has a frame for each second.
const most_busy_frames = 30 * 60
const most_quiet_frames = 12

// The last frame stays up for this long, before the reel starts again.
const closing_seconds = 3

// `frames` has each frame's time in the show.
pub type Reel { pub readonly frames: List<Int>, speed: Speed } where not frames.is_empty()

// Each beat from `first` to `last` gets a frame, and so does each end of a busy stretch.
pub fn Reel.new(first: Int, last: Int, beats: [Int], busy: [(Int, Int)], speed: Speed) -> Reel {
  require first <= last

  var busy_changes = Map<Int, Int>()
  for beat in beats + [first, last] { busy_changes[beat] = 0 }
  for (from, until) in busy {
    busy_changes.get_or_insert(from, 0) += 1
    busy_changes.get_or_insert(until, 0) -= 1
  }

  times = busy_changes.keys().sorted()
  var frames = List<Int>(), busy_count = 0
  for index, time in times {
    busy_count += busy_changes[time]
    if not first <= time < last { continue }
    length = times[index + 1] - time
    step = if busy_count > 0 {
      length.ceil_div(most_busy_frames)
    } else {
      max(length.ceil_div(most_quiet_frames), quiet_seconds_per_frame)
    }

    for count in 0..length.ceil_div(step) { frames.push(time + count * step) }
  }

  Reel { frames: frames + [last], speed }
}

// Shows `content` only in these periods, which are in order.
pub fn Reel.during(self, periods: [Period], content: Html) -> Html {
  var switches = List<(Int, Bool)>()
  for period in periods {
    on = @frame_at(period.from)
    off = period.until.map(time => @frame_at(time)) else @frames.size
    if on == off { continue }
    if switches.last() == (on, false) { _ = switches.pop() } else { switches.push((on, true)) }
    if off < @frames.size { switches.push((off, false)) }
  }

  (first_frame, _) = switches.first() else return ""
  if first_frame > 0 { switches.insert(0, (0, false)) }
  if switches.size == 1 { return content }

  values = switches.map(((_, is_on)) => if is_on { "inline" } else { "none" }).join(";")
  timing = @timing(switches.map(switch => F64(switch.0)))

  // The values are fixed words and numbers, so there's nothing to escape.
  animation = markup.any_html(
    "<animate attributeName='display' calcMode='discrete' values='{values}' {timing}/>"
  )
  if first_frame > 0 {
    "<g display='none'>{animation}{content}</g>"
  } else {
    "<g>{animation}{content}</g>"
  }
}

// A time in the show, which may fall between two frames, and where something is then.
pub type Stop = (F64, Pixel)

// Moves `content` in a straight line from each stop to the next. The first frame can't be before
// the first stop.
pub fn Reel.moving(self, stops: [Stop], content: Html) -> Html {
  (first, last) = (F64(@frames[0]), F64(@frames[@frames.size - 1]))
  (start, end) = (position_at(stops, first), position_at(stops, last))
  var keys: List<(F64, Pixel)> = [(0.0, start)]
  for (time, pixel) in stops {
    if first < time <= last { keys.push((@frames_until(time), pixel)) }
  }

  keys.extend([(F64(@frames.size - 1), end), (F64(@length()), end)])
  keys.dedup()
  values = keys.map(((_, pixel)) => "{pixel.x} {pixel.y}").join(";")
  timing = @timing(keys.map(key => key.0))

  // The values are numbers, so there's nothing to escape.
  animation = markup.any_html(
    "<animateTransform attributeName='transform' type='translate' values='{values}' {timing}/>"
  )
  "<g transform='translate({start.x} {start.y})'>{animation}{content}</g>"
}

// Text that changes from frame to frame, centred on the origin. Each character is drawn just once
// for each place that it's ever in, which keeps a clock small.
pub fn Reel.readout(self, column_width: Int, text_at: fn(Int) -> Text) -> Html {
  var periods = Map<(Int, Char), List<Period>>()
  for time in @frames {
    characters = text_at(time).char_list()
    for column, character in characters {
      x = (2 * column + 1 - characters.size) * column_width / 2
      periods.get_or_insert((x, character), []).push(Period { from: time, until: time + 1 })
    }
  }

  glyphs = periods.map(((x, character), shown) => {
    glyph: Text = "{character}"
    @during(shown, "<text x='{x}'>{glyph}</text>")
  })

  "<g class='readout'>{glyphs}</g>"
}

// The first frame that isn't before `time`.
fn Reel.frame_at(self, time: Int) -> Int { @frames.partition_point(frame => frame < time) }

// How many frames have played by `time`, which is after the first and not after the last.
fn Reel.frames_until(self, time: F64) -> F64 {
  next = @frames.partition_point(frame => F64(frame) < time)
  F64(next) - (F64(@frames[next]) - time) / F64(@frames[next] - @frames[next - 1])
}

fn Reel.length(self) -> Int { @frames.size + closing_seconds * @speed }

fn Reel.timing(self, frames: [F64]) -> Text {
  length = F64(@length())
  times = frames.map(frame => (frame / length).to_fixed(7).without_trailing_zeros()).join(";")
  "keyTimes='{times}' dur='{(length / F64(@speed)).to_fixed(3)}s' repeatCount='indefinite'"
}

fn position_at(stops: [Stop], time: F64) -> Pixel {
  passed = stops.partition_point(stop => stop.0 <= time)
  (since, from) = stops[passed - 1]
  (until, to) = stops.get(passed) else return from
  Pixel {
    x: from.x + (F64(to.x - from.x) * (time - since) / (until - since)).to_int_clamped(),
    y: from.y + (F64(to.y - from.y) * (time - since) / (until - since)).to_int_clamped(),
  }
}
