// What the wardrobe manager tells us about a play.
import ./floor { Floor, PlaceId, Point }

// A time in the show, or how long something takes. A day is far more than any play needs, and the
// bound keeps every sum exact.
pub type Seconds = Int where 0 <= it <= 24 * 60 * 60

pub type GarmentId = index of Show.garments
pub type RoleId = index of Show.roles
pub type ActorId = index of Show.actors
pub type HelperId = index of Show.helpers

pub type BodyPart = head | torso | hands | legs | feet

pub table Color | hex: Literal {
  red           | "#d63c3c"
  blue          | "#3f74d6"
  green         | "#3d9b57"
  gold          | "#e8b421"
  purple        | "#8b52c4"
  orange        | "#ec812c"
  teal          | "#23a3a3"
  pink          | "#ee8fba"
  brown         | "#8d5f3a"
  silver        | "#bcc5cf"
  grey          | "#7b818a"
  white         | "#fbfaf4"
  black         | "#2b2b33"
}

// One physical item. If two costumes name it, they share it.
pub data Garment {
  name: Text,
  seconds_on: Seconds,
  seconds_off: Seconds,
  covers: List<BodyPart>,
  color: Color,
}

// Garments in the order that they go on, so the innermost is first.
pub type Costume = List<GarmentId>
  where every i in 0..it.size {
    every j in 0..i { it[j] != it[i] }
  }

pub data Role { name: Text, costume: Costume }

// An entrance or an exit, as the script has it.
pub data Cue { time: Seconds, door: PlaceId }

// One stretch on stage. `line` is where the show's file gives it.
pub data Appearance { role: RoleId, entrance: Cue, exit: Cue, line: Int }
  where entrance.time < exit.time

// The appearances are in order of time, and don't overlap.
pub data Actor { name: Text, appearances: List<Appearance> }

// `floor` is the show's, timed at this helper's pace. People who have the same pace share one.
pub data Helper { name: Text, floor: Frozen<Floor> }

pub data Show {
  title: Text,
  floor: Frozen<Floor>,   // timed at the pace of the actors
  stage: (Point, Point),  // opposite corners
  scenery: List<List<Point>>,
  garments: List<Garment>,
  roles: List<Role>,
  actors: List<Actor>,
  helpers: List<Helper>,
}

// Why a show can't be planned, and which line of its file to look at.
pub data Mistake { line: Int?, message: Text }

pub fn Show.place_name(self, place: PlaceId) -> Str { @floor.places[place].name }

// The seconds that a helper takes by their quickest route, for claims.
pub spec fn Show.helper_time(self, helper: HelperId, from: PlaceId, to: PlaceId) -> Int {
  person = @helpers.get(Int(helper)) else return 0
  person.floor.walking_time(from, to)
}

pub fn Show.garment_names(self, garments: [GarmentId]) -> Text {
  garments.map(garment => @garments[garment].name).join(", ")
}

pub fn Show.seconds_to_change(self, off: [GarmentId], on: [GarmentId]) -> Size {
  claim result == @time_to_change(off, on)

  off.sum(garment => Int(@garments[garment].seconds_off))
    + on.sum(garment => Int(@garments[garment].seconds_on))
}

pub spec fn Show.time_to_change(self, off: [GarmentId], on: [GarmentId]) -> Int {
  off.sum(garment => Int(@garments.get(Int(garment))?.seconds_off else 0))
    + on.sum(garment => Int(@garments.get(Int(garment))?.seconds_on else 0))
}

// Two garments are layers of each other only if they overlap. A hat is no obstacle to boots.
pub fn Show.overlap(self, a: GarmentId, b: GarmentId) -> Bool {
  claim result == @share_a_part(a, b)

  @garments[a].covers.any(body_part => @garments[b].covers.has(body_part))
}

pub spec fn Show.share_a_part(self, a: GarmentId, b: GarmentId) -> Bool {
  @garments.get(Int(a)) is some(first)
    and @garments.get(Int(b)) is some(second)
    and any body_part in first.covers { second.covers.has(body_part) }
}

pub spec fn Show.covers(self, garment: GarmentId, body_part: BodyPart) -> Bool {
  @garments.get(Int(garment)) is some(item) and item.covers.has(body_part)
}
