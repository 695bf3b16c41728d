// Works out which layers can stay on between two costumes, and the order of the rest.
import ./show { Costume, GarmentId, Show }

// `off` and `on` are in the order that they're done.
pub data Layers { kept: List<GarmentId>, off: List<GarmentId>, on: List<GarmentId> }

// `lent` is what somebody else needs in between, so it comes off even if both costumes have it.
pub fn between(show: Show, before: Costume, after: Costume, lent: [GarmentId]) -> Layers {
  // Nothing stays on over a layer that has to come off or go on.
  claim has_inner_layers(show, before, result.kept), has_inner_layers(show, after, result.kept)
  claim every garment in result.kept {
    before.has(garment) and after.has(garment) and not lent.has(garment)
  }

  // Nothing comes off needlessly: no other choice within those rules keeps a garment that this
  // doesn't.
  claim every other: Costume {
    if can_stay_on(show, before, after, lent, other) {
      every garment in other { result.kept.has(garment) }
    }
  }

  // All the rest of the old costume comes off, from the outside in, and all the rest of the new one
  // goes on, from the inside out.
  claim result.off == before.filter(garment => not result.kept.has(garment)).reversed()
  claim result.on == after.filter(garment => not result.kept.has(garment))

  var kept = List<GarmentId>()
  for depth, garment in before {
    invariant every other: Costume {
      if can_stay_on(show, before, after, lent, other) {
        every index in 0..depth {
          if other.has(before[index]) { kept.has(before[index]) }
        }
      }
    }

    new_depth = after.find(garment) else continue
    if lent.has(garment) { continue }
    under_before = before[..depth].filter(inner => show.overlap(inner, garment))
    under_after = after[..new_depth].filter(inner => show.overlap(inner, garment))
    prove every other: Costume {
      if can_stay_on(show, before, after, lent, other) and other.has(garment) {
        under_before.all(inner => kept.has(inner)) and under_after.all(inner => kept.has(inner))
      }
    } by {
      prove every inner in under_before { other.has(inner) and before[..depth].has(inner) }
      prove every inner in under_after { other.has(inner) and before[..depth].has(inner) } by {
        kept_layers_are_in_one_order(show, before, after, other, inner, depth, new_depth)
      }
    }

    if under_before.all(inner => kept.has(inner)) and under_after.all(inner => kept.has(inner)) {
      kept.push(garment)
    }
  }

  off = before.filter(garment => not kept.has(garment)).reversed()
  on = after.filter(garment => not kept.has(garment))
  Layers { kept, off, on }
}

// The garment, whatever is over it, whatever is over those, and so on. `worn` is from the inside
// out, and so is the result.
pub fn with_all_over(show: Show, worn: [GarmentId], garment: GarmentId) -> List<GarmentId> {
  var found = List<GarmentId>()
  for outer in worn {
    if outer == garment or found.any(inner => show.overlap(inner, outer)) { found.push(outer) }
  }

  found
}

pub spec fn can_stay_on(
  show: Show,
  before: [GarmentId],
  after: [GarmentId],
  lent: [GarmentId],
  worn: [GarmentId],
) -> Bool {
  has_inner_layers(show, before, worn)
    and has_inner_layers(show, after, worn)
    and every garment in worn {
      before.has(garment) and after.has(garment) and not lent.has(garment)
    }
}

// Whatever `costume` has under a garment that's worn is worn too, and further in.
pub spec fn has_inner_layers(show: Show, costume: [GarmentId], worn: [GarmentId]) -> Bool {
  every outer in 0..costume.size {
    every inner in 0..outer {
      every depth, garment in worn {
        if garment == costume[outer] and show.share_a_part(costume[inner], garment) {
          worn[..depth].has(costume[inner])
        }
      }
    }
  }
}

// A layer that stays on under another in the new costume was under it in the old one too.
proof fn kept_layers_are_in_one_order(
  show: Show,
  before: Costume,
  after: Costume,
  worn: Costume,
  inner: GarmentId,
  depth: Int,
  new_depth: Int,
) {
  require can_stay_on(show, before, after, [], worn)
  require 0 <= depth < before.size, 0 <= new_depth < after.size, before[depth] == after[new_depth]
  require worn.has(before[depth]), after[..new_depth].has(inner)
  require show.share_a_part(inner, before[depth])
  claim worn.has(inner) and before[..depth].has(inner)

  if worn.find(before[depth]) is some(outer_at) { prove worn[..outer_at].has(inner) }
}
