// How a change is divided into stages, each of which is done at one station.
part proofs/staging

import ./floor { PlaceId }
import ./layers { Layers }
import ./rules
import ./show { BodyPart, GarmentId, HelperId, Show }

pub type Direction = off | on
pub data Step { direction: Direction, garment: GarmentId }

pub fn Step.seconds(self, show: Show) -> Int {
  claim result == @time(show)

  item = show.garments[@garment]
  if @direction == :off { item.seconds_off } else { item.seconds_on }
}

// The same for claims.
pub spec fn Step.time(self, show: Show) -> Int {
  item = show.garments.get(Int(@garment)) else return 0
  if @direction == :off { item.seconds_off } else { item.seconds_on }
}

// A step, and the number of the stage that it's in.
pub data Placing { step: Step, stage: Size }

fn Placing.covers(self, show: Show, body_part: BodyPart) -> Bool {
  show.garments[@step.garment].covers.has(body_part)
}

// With no helper, the stage goes to whoever is handiest.
pub data Stage { station: PlaceId, helper: HelperId? = none }

pub data Staging {
  // the old garments from the outside in, then the new from the inside out
  placings: List<Placing>,
  stages: List<Stage>,
}

// Each of the change's steps is in one stage, and none is in an earlier stage than a step that has
// to come before it.
pub spec fn Staging.suits(self, show: Show, work: Layers) -> Bool {
  @placings.map(placing => placing.step) == rules.steps(work.off, work.on)
    and @stages.size > 0
    and (every placing in @placings { placing.stage < @stages.size })
    and keeps_layers(show, @placings)
}

spec fn keeps_layers(show: Show, placings: [Placing]) -> Bool {
  every later in 0..placings.size {
    every earlier in 0..later {
      if show.share_a_part(placings[earlier].step.garment, placings[later].step.garment) {
        placings[earlier].stage <= placings[later].stage
      }
    }
  }
}

// The steps of the first `count` stages, in the order that they're done.
pub spec fn steps_before(placings: [Placing], count: Int) -> [Step] {
  if count <= 0 { return [] }
  steps_before(placings, count - 1) + steps_at(placings, count - 1)
}

spec fn steps_at(placings: [Placing], stage: Int) -> [Step] {
  placings.filter(placing => placing.stage == stage).map(placing => placing.step)
}

// Two stages, undressing and dressing, of which one may be empty.
pub fn Staging.new(work: Layers, station: PlaceId) -> Staging {
  claim result.stages.size == 2, every show: Show { result.suits(show, work) }

  off = work.off.map(garment => Placing { step: Step { direction: :off, garment }, stage: 0 })
  on = work.on.map(garment => Placing { step: Step { direction: :on, garment }, stage: 1 })
  Staging { placings: off + on, stages: [Stage { station }, Stage { station }] }
}

// The change has to have this step. One garment may come off and go back on, in that order.
pub fn Staging.stage_of(self, direction: Direction, garment: GarmentId) -> Size {
  found = match direction {
    :off => @placings.find_where(placing => placing.step.garment == garment)
    :on => @placings.find_last_where(placing => placing.step.garment == garment)
  }

  @placings[found else panic("it's one of the change's steps")].stage
}

// Where the garment has to be waiting.
pub fn Staging.station_for(self, garment: GarmentId) -> PlaceId {
  @stages[@stage_of(:on, garment)].station
}

pub fn Staging.is_empty(self, stage: Size) -> Bool {
  not @placings.any(placing => placing.stage == stage)
}

pub fn Staging.puts_on_in(self, stage: Size) -> Bool {
  claim result != only_takes_off(@placings, stage)

  @placings.any(placing => placing.stage == stage and placing.step.direction == :on)
}

pub spec fn only_takes_off(placings: [Placing], stage: Int) -> Bool {
  every placing in placings { placing.stage != stage or placing.step.direction == :off }
}

// Whether the actor has nothing on their torso, or nothing on their legs, just before this stage,
// though both costumes cover that part.
pub fn Staging.is_bare_before(self, show: Show, kept: [GarmentId], stage: Size) -> Bool {
  [BodyPart.torso, BodyPart.legs].any(body_part => {
    // On any one part of the body, all that comes off does so before anything goes on.
    done = @placings.last_where(each => each.stage < stage and each.covers(show, body_part))
    next = @placings.first_where(each => each.stage >= stage and each.covers(show, body_part))
    done?.step.direction == :off
      and next?.step.direction == :on
      and not kept.any(garment => show.garments[garment].covers.has(body_part))
  })
}

// The steps of the stages from `first` up to but not including `until`, in the order they're done.
pub fn Staging.steps_in(self, first: Size, until: Size) -> List<Step> {
  require first <= until
  claim steps_before(@placings, until) == steps_before(@placings, first) + result
  claim if rules.takes_off_first(@placings.map(placing => placing.step))
      and every stage in first..until - 1 { only_takes_off(@placings, stage) } {
    rules.takes_off_first(result)
  }

  var steps = List<Step>()
  steps.reserve(@placings.size)
  for stage in first..until {
    invariant if every done in first..stage { only_takes_off(@placings, done) } {
      steps.all(step => step.direction == :off)
    }

    invariant if rules.takes_off_first(@placings.map(placing => placing.step))
        and every done in first..stage - 1 { only_takes_off(@placings, done) } {
      rules.takes_off_first(steps)
    }

    spec before = steps
    for position, placing in @placings {
      invariant steps == before + steps_at(@placings[..position], stage)

      if placing.stage == stage { steps.push(placing.step) }
    }
  }

  steps
}

// The steps that can wait until after the one at `position`. Each is given by its position in
// `placings`.
pub fn Staging.not_needed_for(self, show: Show, position: Size) -> List<Int> {
  var needed = List<GarmentId>(), others = List<Int>()
  for each in reverse 0..@placings.size {
    garment = @placings[each].step.garment
    if each == position or needed.any(later => show.overlap(garment, later)) {
      needed.push(garment)
    } else {
      others.push(each)
    }
  }

  others
}

// Moves the stage's steps at these positions to a new stage just after it, along with those that
// have to come after them.
pub fn Staging.split(edit self, show: Show, stage: Size, put_off: [Int]) {
  claim @stages.size == old @stages.size + 1
  claim every work: Layers {
    if (old self).suits(show, work) { @suits(show, work) }
  }

  spec before = @placings
  @stages.insert(stage + 1, @stages[stage])
  for position in 0..@placings.size {
    invariant every each, was in before {
      @placings[each].step == was.step
        and if each >= position or was.stage < stage {
          @placings[each].stage == was.stage
        } else {
          @placings[each].stage == was.stage + 1
            or (was.stage == stage and @placings[each].stage == stage)
        }
    }

    invariant if keeps_layers(show, before) { keeps_layers(show, @placings[..position]) }

    placing = @placings[position]
    if placing.stage < stage { continue }
    is_later = placing.stage > stage
      or put_off.has(position)
      or @placings[..position].any(earlier => {
        earlier.stage > stage and show.overlap(earlier.step.garment, placing.step.garment)
      })

    if is_later { @placings[position].stage += 1 }
  }
}

// Makes the next stage's steps part of this one.
pub fn Staging.join(edit self, stage: Size) {
  claim @stages.size == old @stages.size - 1
  claim every show: Show {
    every work: Layers {
      if (old self).suits(show, work) { @suits(show, work) }
    }
  }

  _ = @stages.remove(stage + 1)
  for edit placing in @placings {
    if placing.stage > stage { placing.stage -= 1 }
  }
}

// Whatever the stages, doing them all does the change's steps in an order that its layers allow.
pub proof fn all_stages_make_the_change(show: Show, staging: Staging, work: Layers, count: Int) {
  require staging.suits(show, work), count >= staging.stages.size
  claim rules.is_reordering(
    show,
    steps_before(staging.placings, count),
    rules.steps(work.off, work.on),
  )

  spec placings = staging.placings
  prove placings.filter(each => each.stage < count) == placings
  prove every step: Step {
    steps_before(placings, count).count_of(step) == rules.steps(work.off, work.on).count_of(step)
  } by {
    no_step_is_lost(placings, count, step)
  }

  prove every body_part: BodyPart {
    rules.on_part(show, steps_before(placings, count), body_part)
      == rules.on_part(show, rules.steps(work.off, work.on), body_part)
  } by {
    each_part_keeps_its_order(show, placings, count, body_part)
  }
}
