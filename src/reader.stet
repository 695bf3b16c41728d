// Reads a show's file. Each line is `keyword name: field, field`, and README.md lists them all.
import unicode
import ./clock
import ./floor { Centimetres, Floor, Pace, Place, PlaceId, PlaceKind, Point, Walkway }
import ./show {
  Actor, Appearance, BodyPart, Color, Cue, Garment, GarmentId, Helper, Mistake, Role, RoleId,
  Seconds, Show,
}

const default_pace: Pace = 120

// Whether a line has one of its parts.
type Presence = required | optional | absent

table allows(presence: Presence, is_there: Bool) -> Bool {
  :required | false => false
  :absent   | true  => false
  _         | _     => true
}

// A line's own name comes before its colon, and its fields after.
table Keyword | own_name: Presence | fields: Presence | example: Str {
  title       | :absent            | :required        | "title: Twelfth Night"
  pace        | :absent            | :required        | "pace: 1.2"
  stage       | :absent            | :required        | "stage: 4 3, 14 9"
  scenery     | :absent            | :required        | "scenery: 4 3, 14 3"
  door        | :required          | :required        | "door Left wing: 4 6"
  station     | :required          | :required        | "station Booth: 1.5 4"
  corner      | :required          | :required        | "corner Back left: 2 1"
  path        | :absent            | :required        | "path: Left wing, Booth, Back left"
  passage     | :absent            | :required        | "passage: Booth, Green room, 25"
  helper      | :required          | :optional        | "helper Jo: pace 2"
  garment     | :required          | :required        | "garment cloak: on 6, off 3, covers torso legs, color red"
  role        | :required          | :required        | "role Queen: shift, gown, cloak"
  actor       | :required          | :absent          | "actor Ada"
  plays       | :required          | :required        | "plays Queen: enters 0:30 Left wing, exits 2:10 Right wing"
}

type Metres = Decimal(2)

// What's wrong with the line that's being read.
type Problem = malformed | other(Text)

// The names of one kind of thing, in the order that they were declared.
type Names { kind: Text, positions: Map<Text, Int> = Map() }

fn Names.declare(edit self, name: Str) {
  key = unicode.name_key(name)
  if @positions.has(key) {
    fail Problem.other("the {@kind} \"{name}\" is declared twice")
  }

  @positions[key] = @positions.size
}

fn Names.find(self, name: Str) -> Int {
  @positions.get(unicode.name_key(name))
    else fail Problem.other("no {@kind} named \"{name}\" is declared above this line")
}

type Draft {
  title: Text? = none,
  pace: Pace? = none,
  stage: (Point, Point)? = none,
  scenery: List<List<Point>> = [],
  places: List<Place> = [],
  walkways: List<Walkway> = [],
  garments: List<Garment> = [],
  roles: List<Role> = [],
  actors: List<Actor> = [],
  helpers: List<(Text, Pace?)> = [],
  place_names: Names = Names { kind: "place" },
  garment_names: Names = Names { kind: "garment" },
  role_names: Names = Names { kind: "role" },
  person_names: Names = Names { kind: "person" },
}

pub fn read(text: Str) -> Show {
  var draft = Draft {}
  for index, raw in text.trim_prefix("\u{feff}").lines() {
    line = raw.words().list().join(" ")
    if line.is_empty() or line.starts_with("#") { continue }
    draft.add_line(line, index + 1)
  }

  draft.finish()
}

fn Draft.add_line(edit self, line: Str, number: Int) {
  if line.chars.any(c => c.is_unsafe_to_print()) {
    fail Mistake { line: number, message: "it has a control character" }
  }

  (head, body) = line.cut(':')
  (word, name) = head.trim().cut(' ')
  keyword = Keyword.from_name(word.lower_ascii()) else {
    known = Keyword.all.map(each => each.name).join(", ")
    fail Mistake { line: number, message: "\"{word}\" isn't one of: {known}" }
  }

  @add(keyword, name else "", (body else "").trim(), number) catch problem {
    message = match problem {
      :malformed => "expected a line like \"{keyword.example}\""
      :other(said) => said
    }

    fail Mistake { line: number, message }
  }
}

fn Draft.add(edit self, keyword: Keyword, name: Str, body: Str, line: Int) {
  fields = if body.is_empty() { List<Str>() } else { body.split(',').map(field => field.trim()) }
  if not allows(keyword.own_name, not name.is_empty()) or name.has(',') { fail Problem.malformed }
  if not allows(keyword.fields, not fields.is_empty()) { fail Problem.malformed }

  match keyword {
    :title => set_once(edit @title, "{body}")
    :pace => set_once(edit @pace, parse_pace(body))
    :stage => {
      [first, second] = fields else fail Problem.malformed
      set_once(edit @stage, (parse_point(first), parse_point(second)))
    }
    :scenery => {
      if fields.size < 2 { fail Problem.malformed }
      @scenery.push(fields.map(field => parse_point(field)))
    }
    :door => @add_place(name, :door, body)
    :station => @add_place(name, :station, body)
    :corner => @add_place(name, :corner, body)
    :path => {
      if fields.size < 2 { fail Problem.malformed }
      for at in 1..fields.size {
        @walkways.push(Walkway { from: @place(fields[at - 1]), to: @place(fields[at]) })
      }
    }
    :passage => {
      [from, to, time] = fields else fail Problem.malformed
      seconds = u32(parse_seconds(time))
      @walkways.push(Walkway { from: @place(from), to: @place(to), seconds })
    }
    :helper => @add_helper(name, fields)
    :garment => @add_garment(name, fields)
    :role => @add_role(name, fields)
    :actor => {
      @person_names.declare(name)
      @actors.push(Actor { name, appearances: [] })
    }
    :plays => @add_appearance(name, fields, line)
  }
}

fn set_once<T>(edit setting: T?, take value: T) {
  if setting is not none {
    fail Problem.other("this was already given on an earlier line")
  }

  setting = value
}

fn Draft.add_place(edit self, name: Str, kind: PlaceKind, point: Str) {
  @place_names.declare(name)
  @places.push(Place { name, kind, point: parse_point(point) })
}

fn Draft.place(self, name: Str) -> PlaceId { PlaceId(@place_names.find(name)) }

fn Draft.add_helper(edit self, name: Str, fields: [Str]) {
  if holds_a_pace(name) {
    fail Problem.other("a pace needs a colon before it, as in \"{Keyword.helper.example}\"")
  }

  pace: Pace? = match fields {
    [] => none
    [field] => parse_pace(field.strip_prefix("pace ") else fail Problem.malformed)
    else => fail Problem.malformed
  }

  @person_names.declare(name)
  @helpers.push((name, pace))
}

// "Jo pace 2" does, but "Jo Pace" is just a name.
fn holds_a_pace(name: Str) -> Bool {
  words = unicode.words(name)
  for at in 1..words.size {
    first = words[at].char_list()[0]
    if words[at - 1].equals_no_case_ascii("pace") and (unicode.is_digit(first) or first == '.') {
      return true
    }
  }

  false
}

fn Draft.add_garment(edit self, name: Str, fields: [Str]) {
  var labeled = Map<Str, Str>()
  for field in fields {
    (label, some(value)) = field.cut(' ') else fail Problem.malformed
    if label is not "on" | "off" | "covers" | "color" or labeled.has(label) {
      fail Problem.malformed
    }

    labeled[label] = value
  }

  // A garment that might cover anything is a layer of every other, which is always safe.
  var covers = copy BodyPart.all[..]
  if labeled.get("covers") is some(words) {
    covers = words.words().map(word => {
      BodyPart.from_name(word) else fail not_one_of(word, BodyPart.all.map(each => each.name))
    })
  }

  var color = Color.all[@garments.size % Color.all.size]
  if labeled.get("color") is some(word) {
    color = Color.from_name(word) else fail not_one_of(word, Color.all.map(each => each.name))
  }

  seconds_on = parse_seconds(labeled.get("on") else fail Problem.malformed)
  seconds_off = parse_seconds(labeled.get("off") else fail Problem.malformed)
  @garment_names.declare(name)
  @garments.push(Garment { name, seconds_on, seconds_off, covers, color })
}

fn not_one_of(word: Str, choices: [Str]) -> Problem {
  :other("\"{word}\" isn't one of: {choices.join(", ")}")
}

fn Draft.add_role(edit self, name: Str, fields: [Str]) {
  var costume = List<GarmentId>()
  for field in fields {
    garment = GarmentId(@garment_names.find(field))
    if costume.has(garment) { fail Problem.other("\"{field}\" is in this costume twice") }
    costume.push(garment)
  }

  @role_names.declare(name)
  @roles.push(Role { name, costume })
}

fn Draft.add_appearance(edit self, role_name: Str, fields: [Str], line: Int) {
  [enters, exits] = fields else fail Problem.malformed
  role = RoleId(@role_names.find(role_name))
  entrance = @parse_cue(enters.strip_prefix("enters ") else fail Problem.malformed)
  exit = @parse_cue(exits.strip_prefix("exits ") else fail Problem.malformed)
  if exit.time <= entrance.time {
    fail Problem.other("the exit has to come after the entrance")
  }

  edit actor = @actors.last() else fail Problem.other("an actor's line has to come before this one")
  if actor.appearances.last() is some(previous) and entrance.time < previous.exit.time {
    fail Problem.other(
      "{actor.name} doesn't leave the last scene until {clock.text(previous.exit.time)}"
    )
  }

  actor.appearances.push(Appearance { role, entrance, exit, line })
}

fn Draft.parse_cue(self, text: Str) -> Cue {
  (written, some(name)) = text.cut(' ') else fail Problem.malformed
  time =
    clock.parse(written) else fail Problem.other("\"{written}\" isn't a time from 0:00 to 24:00:00")
  door = @place(name)
  if @places[Int(door)].kind != :door { fail Problem.other("\"{name}\" isn't a door") }
  Cue { time, door }
}

fn parse_seconds(text: Str) -> Seconds {
  if text.to_int() is some(number) and Seconds.of(number) is some(seconds) { return seconds }
  fail Problem.other("\"{text}\" isn't a whole number of seconds from 0 to 86400")
}

fn parse_pace(text: Str) -> Pace {
  if Metres.read(text) is some(metres) and Pace.of(metres.units) is some(pace) { return pace }
  fail Problem.other("\"{text}\" isn't a pace from 0.01 to 100 metres a second")
}

fn parse_point(text: Str) -> Point {
  (x, some(y)) = text.cut(' ') else fail Problem.malformed
  Point { x: parse_distance(x), y: parse_distance(y) }
}

fn parse_distance(text: Str) -> Centimetres {
  if Metres.read(text) is some(metres) and Centimetres.of(metres.units) is some(it) { return it }
  fail Problem.other("\"{text}\" isn't from -10000 to 10000 metres, with at most two decimals")
}

fn Draft.finish(take self) -> Show {
  stage = @stage else fail lacks("a stage")
  if not @places.any(place => place.kind == :station) { fail lacks("a station") }
  if @helpers.is_empty() { fail lacks("a helper") }
  if @actors.is_empty() { fail lacks("an actor") }
  if @actors.first_where(actor => actor.appearances.is_empty()) is some(idle) {
    fail lacks("a role for {idle.name} to play")
  }

  floor = @floor_at(@pace else default_pace)
  var floors = Map.of_pairs([(floor.pace, floor)]), helpers = List<Helper>()
  for (name, own_pace) in @helpers {
    pace = own_pace else floor.pace
    helpers.push(Helper { name, floor: floors.get_or_insert_by(pace, () => @floor_at(pace)) })
  }

  Show {
    title: @title else "Quick changes",
    floor,
    stage,
    scenery: @scenery,
    garments: @garments,
    roles: @roles,
    actors: @actors,
    helpers,
  }
}

fn Draft.floor_at(self, pace: Pace) -> Frozen<Floor> {
  Frozen.of(Floor(@places, @walkways, pace)) catch apart {
    fail lacks("a path between \"{apart.from}\" and \"{apart.to}\"")
  }
}

fn lacks(what: Str) -> Mistake { Mistake { line: none, message: "the show needs {what}" } }
