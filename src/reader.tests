import ./fixtures { hall, in_hall }

const cast = """
  garment red cloak: on 6, off 3, covers torso legs, color red
  garment wig: off 2, on 4
  role Old Queen: red cloak, wig
  actor Ada
    plays Old Queen: enters 0:30 L, exits 1:02:10 R
  """

test "reads every kind of line, whatever the spacing and the capitals in names" {
  show = in_hall("""
    # A comment.
    Title:   Kings, and: Queens\r
    scenery: 1 2, 9.25 -2
    corner  Stair foot : 5 5
    passage: stair FOOT, l, 40
    {cast}
    """)
  expect show.title == "Kings, and: Queens"
  expect show.scenery == [[Point { x: 100, y: 200 }, Point { x: 925, y: -200 }]]
  expect show.floor.walk(PlaceId(4), PlaceId(3)) == 54
  expect show.garments[0] == Garment {
    name: "red cloak",
    seconds_on: 6,
    seconds_off: 3,
    covers: [:torso, :legs],
    color: :red,
  }

  expect show.garments[1].covers.size == 5 and show.garments[1].seconds_on == 4
  expect show.roles == [Role { name: "Old Queen", costume: [GarmentId(0), GarmentId(1)] }]
  expect show.actors[0].appearances[0].exit == Cue { time: 3730, door: PlaceId(3) }
}

test "a helper has their own pace, or else the show's, wherever that's given" {
  (last_line, pace) = each(("pace: 0.7", 70), ("", 120))
  show = read("""
    {hall.replace("pace: 1", "")}
    helper Jo: pace 2
    helper Kit :  pace  0.01
    helper Lee: pace 100
    helper Mo:
    {cast}
    {last_line}
    """)
  expect show.floor.pace == pace
  expect show.helpers.map(helper => Int(helper.floor.pace)) == [pace, 200, 1, 10_000, pace]
}

// The last helper's name and pace, or none if their line is refused.
fn helper_from(line: Str) -> (Text, Int)? {
  show = read("{hall}\n{cast}\n{line}") catch mistake {
    expect mistake.line == 14 and mistake.message.contains("\"helper Jo: pace 2\"")
    return none
  }

  (show.helpers[1].name, Int(show.helpers[1].floor.pace))
}

test "a helper's pace is never lost, whatever is written in place of its colon" {
  name = each("", "Jo", "Jo Pace", "Jo 2")
  before = each(" ", "\t ", "\u{a0}", ", ", "; ", " - ")
  word = each("pace", "Pace", "PACE", "pAcE")
  between = each(" ", "  \t", "\u{a0}")
  value = each("0.5", ".5", "0.50 m/s", "0.5m/s", "0.5:", "0,5")
  expect helper_from("helper {name}{before}{word}{between}{value}") is none | some((_, 50))
}

test "a helper's name that holds no pace is kept as it's written" {
  name =
    each("Pace", "Jo Pace", "Pace Jo 2", "2 Pace", "Jo Space 2", "Pacey 2", "Jo Pace II", "Jo 2")
  (ending, pace) = each(("", 100), (": pace 2", 200))
  expect helper_from("helper {name}{ending}") == (name, pace)
}

// From L to R, the stretches are 2, 10 and 2 m long.
test "a helper's stretches are each rounded up, and a passage takes its set time" {
  show = in_hall("""
    passage: L, R, 12
    helper Jo: pace 1.8
    helper Kit: pace 0.5
    {cast}
    """)
  expect show.helpers.map(helper => Int(helper.floor.walk(PlaceId(0), PlaceId(3)))) == [12, 10, 12]
}

const bad_lines: List<(Text, Text)> = [
  ("dor X: 1 1", "\"dor\" isn't one of: title, pace"),
  ("door: 1 1", "expected a line like \"door Left wing: 4 6\""),
  ("title Hamlet: Prince of Denmark", "expected a line like \"title: Twelfth Night\""),
  ("title:", "expected a line like \"title: Twelfth Night\""),
  ("role Ghost", "expected a line like \"role Queen: shift, gown, cloak\""),
  ("actor", "expected a line like \"actor Ada\""),
  ("door X: 1 1.005", "at most two decimals"),
  ("door X: 1 10000.01", "-10000 to 10000"),
  ("station west: 1 1", "the place \"west\" is declared twice"),
  ("pace: 0", "isn't a pace"),
  ("pace: 2", "already given"),
  ("path: L, Attic", "no place named \"Attic\""),
  ("helper Ada", "the person \"Ada\" is declared twice"),
  ("helper Jo, Kit", "expected a line like"),
  ("helper Jo: pace 0", "\"0\" isn't a pace from 0.01 to 100"),
  ("helper Jo: pace -1", "isn't a pace"),
  ("helper Jo: pace 100.01", "isn't a pace"),
  ("helper Jo: pace 1.005", "isn't a pace"),
  ("helper Jo: pace 2 m/s", "isn't a pace"),
  ("helper Jo: pace", "expected a line like \"helper Jo: pace 2\""),
  ("helper Jo: 2", "expected a line like"),
  ("helper Jo: speed 2", "expected a line like"),
  ("helper Jo: pace 2,", "expected a line like"),
  ("helper Jo: pace 2, pace 3", "expected a line like"),
  ("helper Jo pace 2: pace 2", "a pace needs a colon before it"),
  ("actor Bo: pace 2", "expected a line like"),
  ("helper J\u{1b}o", "control character"),
  ("garment hat: on 1", "expected a line like"),
  ("garment hat: on 1, off 1, on 2", "expected a line like"),
  ("garment hat: on -1, off 1", "whole number of seconds"),
  ("garment hat: on 1, off 1, covers ears", "isn't one of: head, torso"),
  ("garment hat: on 1, off 1, color puce", "isn't one of: red, blue"),
  ("role Twin: wig, Wig", "in this costume twice"),
  (
    "plays Old Queen: enters 62:09 L, exits 70:00 L",
    "Ada doesn't leave the last scene until 62:10",
  ),
  ("plays Old Queen: enters 70:00 L, exits 70:00 L", "the exit has to come after"),
  ("plays Old Queen: enters 70:00 West, exits 71:00 L", "\"West\" isn't a door"),
  ("plays Old Queen: enters 70 L, exits 71:00 L", "\"70\" isn't a time"),
]

fn mistake_in(text: Str) -> Mistake {
  _ = read(text) catch mistake { return mistake }
  panic("the show was accepted")
}

test "a mistake is reported with its line" {
  for (line, message) in bad_lines {
    mistake = mistake_in("{hall}\n{cast}\n{line}")
    expect mistake.line == 14 and mistake.message.contains(message)
  }
}

test "a show that lacks something is refused" {
  whole = "{hall}\n{cast}"
  expect mistake_in("") == lacks("a stage")
  expect mistake_in(hall) == lacks("an actor")
  expect mistake_in(whole.replace("station", "corner")) == lacks("a station")
  expect mistake_in(whole.replace("helper Sam", "")) == lacks("a helper")
  expect mistake_in("{whole}\nactor Bo") == lacks("a role for Bo to play")
  expect mistake_in("{whole}\ndoor Trap: 5 5") == lacks("a path between \"L\" and \"Trap\"")
}
