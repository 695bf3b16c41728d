// Why a change's stages add up to the whole change.
part of staging

spec fn steps_below(placings: [Placing], count: Int) -> [Step] {
  placings.filter(placing => placing.stage < count).map(placing => placing.step)
}

proof fn no_step_is_lost(placings: [Placing], count: Int, step: Step) {
  decreases count
  claim steps_before(placings, count).count_of(step) == steps_below(placings, count).count_of(step)

  if count > 0 {
    no_step_is_lost(placings, count - 1, step)
    a_stage_adds_its_steps(placings, count - 1, step)
  }
}

proof fn a_stage_adds_its_steps(placings: [Placing], stage: Int, step: Step) {
  claim steps_below(placings, stage + 1).count_of(step)
    == steps_below(placings, stage).count_of(step) + steps_at(placings, stage).count_of(step)

  if placings.last() is some(last) {
    spec rest = placings[..placings.size - 1]
    a_stage_adds_its_steps(rest, stage, step)
  }
}

proof fn each_part_keeps_its_order(
  show: Show,
  placings: [Placing],
  count: Int,
  body_part: BodyPart,
) {
  require keeps_layers(show, placings)
  decreases count
  claim rules.on_part(show, steps_before(placings, count), body_part)
    == rules.on_part(show, steps_below(placings, count), body_part)

  if count > 0 {
    each_part_keeps_its_order(show, placings, count - 1, body_part)
    a_stage_follows_on(show, placings, count - 1, body_part)
  }
}

proof fn a_stage_follows_on(show: Show, placings: [Placing], stage: Int, body_part: BodyPart) {
  require keeps_layers(show, placings)
  claim rules.on_part(show, steps_below(placings, stage + 1), body_part)
    == rules.on_part(show, steps_below(placings, stage), body_part)
      + rules.on_part(show, steps_at(placings, stage), body_part)

  if placings.last() is some(last) {
    spec rest = placings[..placings.size - 1]
    a_stage_follows_on(show, rest, stage, body_part)
    prove placings == rest + [last]
    if last.stage < stage and show.covers(last.step.garment, body_part) {
      prove every each in rest {
        each.stage != stage or not show.covers(each.step.garment, body_part)
      }

      prove rules.on_part(show, steps_at(rest, stage), body_part).is_empty()
    }
  }
}
