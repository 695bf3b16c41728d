// Works out which layers can stay on between two costumes, and the order of the rest.
import ./show { Costume, GarmentId, Show }

// `off` and `on` are in the order that they're done.
pub data Layers { kept: List<GarmentId>, off: List<GarmentId>, on: List<GarmentId> }

// `lent` is what somebody else needs in between, so it comes off even if both costumes have it.
pub fn between(show: Show, before: Costume, after: Costume, lent: [GarmentId]) -> Layers {
  // Nothing stays on over a layer that has to come off or go on.
  claim has_inner_layers(show, before, result.kept), has_inner_layers(show, after, result.kept)
  claim every garment in result.kept {
    before.has(garment) and after.has(garment) and not lent.has(garment)
  }

  // All the rest of the old costume comes off, from the outside in, and all the rest of the new one
  // goes on, from the inside out.
  claim result.off == before.filter(garment => not result.kept.has(garment)).reversed()
  claim result.on == after.filter(garment => not result.kept.has(garment))

  var kept = List<GarmentId>()
  for depth, garment in before {
    new_depth = after.find(garment) else continue
    if lent.has(garment) { continue }
    under_before = before[..depth].filter(inner => show.overlap(inner, garment))
    under_after = after[..new_depth].filter(inner => show.overlap(inner, garment))
    if under_before.all(inner => kept.has(inner)) and under_after.all(inner => kept.has(inner)) {
      kept.push(garment)
    }
  }

  off = before.filter(garment => not kept.has(garment)).reversed()
  on = after.filter(garment => not kept.has(garment))
  Layers { kept, off, on }
}

// Whatever `costume` has under a garment that's worn is worn too, and further in.
spec fn has_inner_layers(show: Show, costume: [GarmentId], worn: [GarmentId]) -> Bool {
  every outer in 0..costume.size {
    every inner in 0..outer {
      every depth, garment in worn {
        if garment == costume[outer] and show.share_a_part(costume[inner], garment) {
          worn[..depth].has(costume[inner])
        }
      }
    }
  }
}
