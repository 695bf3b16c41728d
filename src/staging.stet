// How a change is divided into stages, each of which is done at one station.
import ./floor { PlaceId }
import ./layers { Layers }
import ./show { GarmentId, HelperId, Show }

pub type Direction = off | on
pub data Step { direction: Direction, garment: GarmentId }

pub fn Step.seconds(self, show: Show) -> Int {
  claim result == @time(show)

  item = show.garments[@garment]
  if @direction == :off { item.seconds_off } else { item.seconds_on }
}

// The same for claims.
pub spec fn Step.time(self, show: Show) -> Int {
  item = show.garments.get(Int(@garment)) else return 0
  if @direction == :off { item.seconds_off } else { item.seconds_on }
}

// A step, and the number of the stage that it's in.
pub data Placing { step: Step, stage: Size }

// With no helper, the stage goes to whoever is handiest.
pub data Stage { station: PlaceId, helper: HelperId? = none }

pub data Staging {
  // the old garments from the outside in, then the new from the inside out
  placings: List<Placing>,
  stages: List<Stage>,
}

// Two stages, undressing and dressing, of which one may be empty.
pub fn Staging.new(work: Layers, station: PlaceId) -> Staging {
  off = work.off.map(garment => Placing { step: Step { direction: :off, garment }, stage: 0 })
  on = work.on.map(garment => Placing { step: Step { direction: :on, garment }, stage: 1 })
  Staging { placings: off + on, stages: [Stage { station }, Stage { station }] }
}

pub fn Staging.stage_of(self, direction: Direction, garment: GarmentId) -> Size {
  @placings.first_where(placing => placing.step == Step { direction, garment })?.stage
    else panic("it's one of the change's steps")
}

// Where the garment has to be waiting.
pub fn Staging.station_for(self, garment: GarmentId) -> PlaceId {
  @stages[@stage_of(:on, garment)].station
}

pub fn Staging.puts_on_in(self, stage: Size) -> Bool {
  @placings.any(placing => placing.stage == stage and placing.step.direction == :on)
}

// The steps of the stages from `first` up to but not including `until`, in the order they're done.
pub fn Staging.steps_in(self, first: Size, until: Size) -> List<Step> {
  var steps = List<Step>()
  steps.reserve(@placings.size)
  for stage in first..until {
    for placing in @placings {
      if placing.stage == stage { steps.push(placing.step) }
    }
  }

  steps
}
