// What an actor is wearing at each step of a change. This is all proof, and none of it is built.
part proofs/outfit

import ./layers
import ./needs { ChangeId, Needs }
import ./plan { Plan }
import ./rules
import ./show { Appearance, BodyPart, Costume, GarmentId, Show }
import ./staging { Step }

// `worn` is in the order that it went on.
spec fn worn_after(worn: [GarmentId], steps: [Step]) -> [GarmentId] {
  last = steps.last() else return worn
  earlier = worn_after(worn, steps[..steps.size - 1])
  if last.direction == :on {
    earlier + [last.garment]
  } else {
    earlier.filter(garment => garment != last.garment)
  }
}

// The layers on one part of the body, from the inside out.
spec fn stack(show: Show, worn: [GarmentId], body_part: BodyPart) -> [GarmentId] {
  worn.filter(garment => show.covers(garment, body_part))
}

// What the rules mean for the actor. After any number of a change's steps, each part of their body
// has the innermost layers of the old costume or those of the new one, and never a mixture. After
// the last step, it has exactly the new one's.
pub proof fn layers_are_always_in_order(
  show: Show,
  demands: Needs,
  plan: Plan,
  id: ChangeId,
  body_part: BodyPart,
  count: Int,
  before: Costume,
  after: Costume,
) {
  require needs.cover_script(show, demands.changes), rules.are_kept(show, demands, plan)
  require Int(id) < demands.changes.size, Int(demands.changes[id].actor) < show.actors.size

  spec change = demands.changes[id]
  spec scenes = show.actors[change.actor].appearances
  spec steps = rules.steps_in(plan.visits, id)

  require needs.costume_in(show, scenes, max(change.next - 1, 0)) == before
  require needs.costume_in(show, scenes, min(change.next, scenes.size - 1)) == after
  require 0 <= count <= steps.size

  // Before their first scene, an actor starts in just what they needn't borrow or put on over it.
  spec start = if change.next == 0 { kept_of(before, change.layers.kept) } else { before[..] }
  spec now = stack(show, worn_after(start, steps[..count]), body_part)
  claim now.is_prefix_of(stack(show, before, body_part))
    or now.is_prefix_of(stack(show, after, body_part))
  claim if count == steps.size and change.next < scenes.size {
    now == stack(show, after, body_part)
  }

  spec kept = change.layers.kept
  spec base = stack(show, kept_of(before, kept), body_part)
  spec off = stack(show, change.layers.off, body_part)
  spec on = stack(show, change.layers.on, body_part)
  prove needs.suits(show, scenes, change.next, change.layers)
  prove layers.can_stay_on(show, before, after, [], kept)
  kept_layers_are_innermost(show, before, kept, body_part)
  kept_layers_are_innermost(show, after, kept, body_part)
  kept_layers_match(show, before, after, kept, body_part)
  stack_reversed(show, before.filter(garment => not kept.has(garment)), body_part)
  prove stack(show, start, body_part) == base + off.reversed()
  prove (base + off.reversed()).is_prefix_of(stack(show, before, body_part))
  prove (base + on).is_prefix_of(stack(show, after, body_part))
  prove change.next == scenes.size or base + on == stack(show, after, body_part)

  spec done = rules.on_part(show, steps[..count], body_part)
  parts_are_independent(show, start, steps[..count], body_part)
  steps_on_part(show, change.layers.off, change.layers.on, body_part)
  prove rules.on_part(show, steps, body_part) == rules.steps(off, on)
  prove steps == steps[..count] + steps[count..]
  prove done + rules.on_part(show, steps[count..], body_part) == rules.steps(off, on)
  prove done == rules.steps(off, on)[..done.size]
  filtering_repeats_nothing(before, garment => kept.has(garment))
  filtering_repeats_nothing(start, garment => show.covers(garment, body_part))
  off_and_then_on(base, off, on, done.size)
}

// An actor who has no change between two scenes is in the second one's costume already.
pub proof fn no_change_is_no_difference(
  show: Show,
  scenes: [Appearance],
  next: Int,
  before: Costume,
  after: Costume,
  body_part: BodyPart,
) {
  require needs.needs_no_change(show, scenes, next), 0 < next < scenes.size
  require needs.costume_in(show, scenes, next - 1) == before,
    needs.costume_in(show, scenes, next) == after
  claim stack(show, before, body_part) == stack(show, after, body_part)

  prove every work: layers.Layers {
    if work.off.is_empty() and work.on.is_empty() and needs.suits(show, scenes, next, work) {
      stack(show, before, body_part) == stack(show, after, body_part)
    }
  } by {
    kept_layers_are_innermost(show, before, work.kept, body_part)
    kept_layers_are_innermost(show, after, work.kept, body_part)
    kept_layers_match(show, before, after, work.kept, body_part)
  }
}

spec fn kept_of(costume: [GarmentId], kept: [GarmentId]) -> [GarmentId] {
  costume.filter(garment => kept.has(garment))
}
