// What the wardrobe manager tells us about a play.

// A time in the show, or how long something takes. A day is far more than any play needs, and the
// bound keeps every sum exact.
pub type Seconds = Int where 0 <= it <= 24 * 60 * 60

pub type GarmentId = index of Show.garments

pub type BodyPart = head | torso | hands | legs | feet

// One physical item. If two costumes name it, they share it.
pub data Garment { name: Text, seconds_on: Seconds, seconds_off: Seconds, covers: List<BodyPart> }

pub data Show { garments: List<Garment> }

// Two garments are layers of each other only if they overlap. A hat is no obstacle to boots.
pub fn Show.overlap(self, a: GarmentId, b: GarmentId) -> Bool {
  claim result == @share_a_part(a, b)

  @garments[a].covers.any(body_part => @garments[b].covers.has(body_part))
}

pub spec fn Show.share_a_part(self, a: GarmentId, b: GarmentId) -> Bool {
  @garments.get(Int(a)) is some(first)
    and @garments.get(Int(b)) is some(second)
    and any body_part in first.covers { second.covers.has(body_part) }
}
