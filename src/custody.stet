// Who or what has a garment, at each moment of the show.
import ./floor { PlaceId }
import ./period { Period }
import ./show { ActorId, HelperId }

pub type Holder = actor(ActorId) | helper(HelperId) | station(PlaceId)

// A garment's last stay has no end.
pub data Stay { holder: Holder, period: Period }

pub type Custody {
  pub readonly past: List<Stay>,
  pub readonly holder: Holder,
  pub readonly since: Int,
}
  claim @since >= 0
  claim every time: Int {
    @past.count(stay => stay.period.includes(time)) == if 0 <= time < @since { 1 } else { 0 }
  }

pub fn Custody.new(holder: Holder) -> Custody { Custody { past: [], holder, since: 0 } }

// Only whoever has the garment can pass it on, and not before they got it.
pub fn Custody.pass(edit self, from: Holder, to: Holder, time: Int) {
  require from == @holder and time >= @since

  // Growing this a little at a time was a sixth of the search's work.
  if @past.is_empty() { @past.reserve(16) }
  @past.push(Stay { holder: from, period: Period { from: @since, until: time } })
  @holder = to
  @since = time
}

pub fn Custody.stays(self) -> List<Stay> {
  // At any moment of the show, the garment is in exactly one place.
  claim every time: Int {
    if time >= 0 { result.count(stay => stay.period.includes(time)) == 1 }
  }

  @past + [Stay { holder: @holder, period: Period { from: @since, until: none } }]
}

test "a garment's stays follow on from each other" {
  (ada, rail) = (Holder.actor(ActorId(0)), Holder.station(PlaceId(1)))
  var crown = Custody(ada)
  crown.pass(ada, rail, 30)
  expect crown.stays() == [
    Stay { holder: ada, period: Period { from: 0, until: 30 } },
    Stay { holder: rail, period: Period { from: 30, until: none } },
  ]
}
