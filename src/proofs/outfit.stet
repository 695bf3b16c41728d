// The lemmas behind what's claimed of an actor's layers.
part of outfit

spec fn is_distinct(garments: [GarmentId]) -> Bool {
  every later in 0..garments.size {
    every earlier in 0..later { garments[earlier] != garments[later] }
  }
}

proof fn filtering_repeats_nothing(garments: [GarmentId], is_wanted: fn(GarmentId) -> Bool) {
  require is_distinct(garments)
  claim is_distinct(garments.filter(is_wanted))

  if garments.last() is some(last) {
    spec rest = garments[..garments.size - 1]
    filtering_repeats_nothing(rest, is_wanted)
  }
}

// A step makes no difference to the parts of the body that its garment doesn't cover.
proof fn parts_are_independent(show: Show, worn: [GarmentId], steps: [Step], body_part: BodyPart) {
  claim stack(show, worn_after(worn, steps), body_part)
    == worn_after(stack(show, worn, body_part), rules.on_part(show, steps, body_part))

  if steps.last() is some(last) {
    spec rest = steps[..steps.size - 1]
    parts_are_independent(show, worn, rest, body_part)
    taking_off(show, worn_after(worn, rest), last.garment, body_part)
  }
}

proof fn taking_off(show: Show, worn: [GarmentId], gone: GarmentId, body_part: BodyPart) {
  spec left = stack(show, worn.filter(garment => garment != gone), body_part)
  claim left == stack(show, worn, body_part).filter(garment => garment != gone)
  claim show.covers(gone, body_part) or left == stack(show, worn, body_part)
}

proof fn steps_on_part(show: Show, off: [GarmentId], on: [GarmentId], body_part: BodyPart) {
  claim rules.on_part(show, rules.steps(off, on), body_part)
    == rules.steps(stack(show, off, body_part), stack(show, on, body_part))
}

proof fn stack_reversed(show: Show, worn: [GarmentId], body_part: BodyPart) {
  claim stack(show, worn.reversed(), body_part).reversed() == stack(show, worn, body_part)
}

// On one part of the body, the old layers come off down to `base`, and the new ones go on over it.
proof fn off_and_then_on(base: [GarmentId], off: [GarmentId], on: [GarmentId], count: Int) {
  spec worn = base + off.reversed()

  require is_distinct(worn), 0 <= count <= off.size + on.size
  decreases count

  claim worn_after(worn, rules.steps(off, on)[..count])
    == if count <= off.size { worn[..worn.size - count] } else { base + on[..count - off.size] }

  if count > 0 {
    off_and_then_on(base, off, on, count - 1)
    if count <= off.size {
      spec left = worn[..worn.size - count]
      prove left.filter(garment => garment != off[count - 1]) == left
    }
  }
}

proof fn kept_layers_are_innermost(
  show: Show,
  costume: [GarmentId],
  kept: [GarmentId],
  body_part: BodyPart,
) {
  require layers.has_inner_layers(show, costume, kept)
  claim stack(show, costume, body_part)
    == stack(show, kept_of(costume, kept), body_part)
      + stack(show, costume.filter(garment => not kept.has(garment)), body_part)

  if costume.last() is some(last) {
    spec rest = costume[..costume.size - 1]
    kept_layers_are_innermost(show, rest, kept, body_part)
    if kept.has(last) and show.covers(last, body_part) {
      prove every inner in rest { kept.has(inner) or not show.covers(inner, body_part) }
      prove stack(show, rest.filter(garment => not kept.has(garment)), body_part).is_empty()
    }
  }
}

// What stays on is in the same order in both costumes.
proof fn kept_layers_match(
  show: Show,
  before: Costume,
  after: Costume,
  kept: [GarmentId],
  body_part: BodyPart,
) {
  require layers.can_stay_on(show, before, after, [], kept)

  spec first = stack(show, kept_of(before, kept), body_part)
  spec second = stack(show, kept_of(after, kept), body_part)
  claim first == second

  kept_layers_are_ranked(show, before, kept, body_part)
  kept_layers_are_ranked(show, after, kept, body_part)
  prove every garment: GarmentId { first.has(garment) == second.has(garment) }
  one_ranking(first, second, kept)
}

spec fn is_ranked(garments: [GarmentId], kept: [GarmentId]) -> Bool {
  every later in 0..garments.size {
    every earlier in 0..later { rank(kept, garments[earlier]) < rank(kept, garments[later]) }
  }
}

spec fn rank(kept: [GarmentId], garment: GarmentId) -> Int { kept.find(garment) else kept.size }

proof fn kept_layers_are_ranked(
  show: Show,
  costume: [GarmentId],
  kept: [GarmentId],
  body_part: BodyPart,
) {
  require layers.has_inner_layers(show, costume, kept)
  claim is_ranked(stack(show, kept_of(costume, kept), body_part), kept)

  if costume.last() is some(last) {
    spec rest = costume[..costume.size - 1]
    kept_layers_are_ranked(show, rest, kept, body_part)
    if kept.find(last) is some(depth) and show.covers(last, body_part) {
      prove every inner in rest {
        if show.covers(inner, body_part) { kept[..depth].has(inner) }
      }

      prove every inner in stack(show, kept_of(rest, kept), body_part) { rank(kept, inner) < depth }
    }
  }
}

proof fn one_ranking(first: [GarmentId], second: [GarmentId], kept: [GarmentId]) {
  require is_ranked(first, kept), is_ranked(second, kept)
  require every garment: GarmentId { first.has(garment) == second.has(garment) }
  claim first == second

  if first.last() is some(a) and second.last() is some(b) {
    // Each is the highest ranked of the same garments.
    prove a == b
    one_ranking(first[..first.size - 1], second[..second.size - 1], kept)
  }
}
