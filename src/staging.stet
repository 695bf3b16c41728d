// How a change is divided into stages, each of which is done at one station.
import ./floor { PlaceId }
import ./layers { Layers }
import ./show { BodyPart, GarmentId, HelperId, Show }

pub type Direction = off | on
pub data Step { direction: Direction, garment: GarmentId }

pub fn Step.seconds(self, show: Show) -> Int {
  claim result == @time(show)

  item = show.garments[@garment]
  if @direction == :off { item.seconds_off } else { item.seconds_on }
}

// The same for claims.
pub spec fn Step.time(self, show: Show) -> Int {
  item = show.garments.get(Int(@garment)) else return 0
  if @direction == :off { item.seconds_off } else { item.seconds_on }
}

// A step, and the number of the stage that it's in.
pub data Placing { step: Step, stage: Size }

fn Placing.covers(self, show: Show, body_part: BodyPart) -> Bool {
  show.garments[@step.garment].covers.has(body_part)
}

// With no helper, the stage goes to whoever is handiest.
pub data Stage { station: PlaceId, helper: HelperId? = none }

pub data Staging {
  // the old garments from the outside in, then the new from the inside out
  placings: List<Placing>,
  stages: List<Stage>,
}

// Two stages, undressing and dressing, of which one may be empty.
pub fn Staging.new(work: Layers, station: PlaceId) -> Staging {
  off = work.off.map(garment => Placing { step: Step { direction: :off, garment }, stage: 0 })
  on = work.on.map(garment => Placing { step: Step { direction: :on, garment }, stage: 1 })
  Staging { placings: off + on, stages: [Stage { station }, Stage { station }] }
}

pub fn Staging.stage_of(self, direction: Direction, garment: GarmentId) -> Size {
  found = match direction {
    :off => @placings.find_where(placing => placing.step.garment == garment)
    :on => @placings.find_last_where(placing => placing.step.garment == garment)
  }

  @placings[found else panic("it's one of the change's steps")].stage
}

// Where the garment has to be waiting.
pub fn Staging.station_for(self, garment: GarmentId) -> PlaceId {
  @stages[@stage_of(:on, garment)].station
}

pub fn Staging.is_empty(self, stage: Size) -> Bool {
  not @placings.any(placing => placing.stage == stage)
}

pub fn Staging.puts_on_in(self, stage: Size) -> Bool {
  @placings.any(placing => placing.stage == stage and placing.step.direction == :on)
}

// Whether the actor has nothing on their torso, or nothing on their legs, just before this stage,
// though both costumes cover that part.
pub fn Staging.is_bare_before(self, show: Show, kept: [GarmentId], stage: Size) -> Bool {
  [BodyPart.torso, BodyPart.legs].any(body_part => {
    // On any one part of the body, all that comes off does so before anything goes on.
    done = @placings.last_where(each => each.stage < stage and each.covers(show, body_part))
    next = @placings.first_where(each => each.stage >= stage and each.covers(show, body_part))
    done?.step.direction == :off
      and next?.step.direction == :on
      and not kept.any(garment => show.garments[garment].covers.has(body_part))
  })
}

// The steps of the stages from `first` up to but not including `until`, in the order they're done.
pub fn Staging.steps_in(self, first: Size, until: Size) -> List<Step> {
  var steps = List<Step>()
  steps.reserve(@placings.size)
  for stage in first..until {
    for placing in @placings {
      if placing.stage == stage { steps.push(placing.step) }
    }
  }

  steps
}

// The steps that can wait until after the one at `position`. Each is given by its position in
// `placings`.
pub fn Staging.not_needed_for(self, show: Show, position: Size) -> List<Int> {
  var needed = List<Int>(), others = List<Int>()
  for each in reverse 0..@placings.size {
    if each == position or needed.any(later => @share_a_part(show, each, later)) {
      needed.push(each)
    } else {
      others.push(each)
    }
  }

  others
}

// Moves the stage's steps at these positions to a new stage just after it, along with those that
// have to come after them.
pub fn Staging.split(edit self, show: Show, stage: Size, put_off: [Int]) {
  @stages.insert(stage + 1, @stages[stage])
  for position in 0..@placings.size {
    now = @placings[position].stage
    if now < stage { continue }
    var is_later = now > stage or put_off.has(position)
    for earlier in 0..position {
      if @placings[earlier].stage > stage and @share_a_part(show, earlier, position) {
        is_later = true
      }
    }

    if is_later { @placings[position].stage += 1 }
  }
}

// Makes the next stage's steps part of this one.
pub fn Staging.join(edit self, stage: Size) {
  _ = @stages.remove(stage + 1)
  for edit placing in @placings {
    if placing.stage > stage { placing.stage -= 1 }
  }
}

fn Staging.share_a_part(self, show: Show, a: Int, b: Int) -> Bool {
  show.overlap(@placings[a].step.garment, @placings[b].step.garment)
}
