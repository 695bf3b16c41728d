// Times in the show, as people write them.
import ./show { Seconds }

// Reads minutes and seconds, such as 75:05, or hours too, such as 1:15:05.
pub fn parse(text: Str) -> Seconds? {
  fields = text.split(':').list()
  if not 2 <= fields.size <= 3 { return none }

  var total: Int = try Seconds.of(try fields[0].parse_digits(10))
  for field in fields[1..] {
    count = try field.parse_digits(10)
    if field.size != 2 or count >= 60 { return none }
    total = total * 60 + Int(count)
  }

  Seconds.of(total)
}

pub fn text(time: Int) -> Text { "{time / 60}:{(time % 60).zero_pad(2)}" }

// A time on the command line.
pub data Time { seconds: Seconds }

pub Time is Shown {
  fn text(self) -> Text { text(@seconds) }
}

pub Time is FromText {
  misfit = "must be a time such as 12:30"
  fn read(written: Str) -> Time? { Time { seconds: try parse(written) } }
}

expect parse("1:15:05") == 4505 and parse("75:05") == 4505 and text(4505) == "75:05"
expect parse(each("90", "1:5", "1:60", "-1:00", "24:00:01", "1:00:00:00", ":00", "")) is none

test "a time reads back" (time: Seconds) { expect parse(text(time)) == time }
