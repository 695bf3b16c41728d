// The helpers' work. All of it is booked here, so that nobody can be booked twice.
import ./floor { Floor, PlaceId }
import ./show { HelperId, Show }

// A helper either serves a visit at one station, or carries clothes from one to another.
pub type Duty = visit | carry(to: PlaceId)

// `number` is its place in the rota, which orders even duties that take no time.
pub data Booking {
  number: Size,
  helper: HelperId,
  station: PlaceId,
  duty: Duty,
  start: Int,
  end: Int,
}

// When and where somebody's last task ends. Until their first, they can start wherever suits.
pub data Whereabouts { free_at: Int = 0, place: PlaceId? = none }

pub fn Whereabouts.walk_to(self, floor: Floor, to: PlaceId) -> Size {
  if @place is some(from) { floor.walk(from, to) } else { 0 }
}

pub fn Whereabouts.arrival_at(self, floor: Floor, to: PlaceId) -> Int {
  @free_at + @walk_to(floor, to)
}

pub type Rota {
  pub readonly show: read Show,
  pub readonly bookings: List<Booking>,
  pub readonly helpers: List<Whereabouts>,
  pub readonly station_free_at: List<Int>,
}
  claim is_workable(@show, @bookings)
  claim every booking in @bookings {
    Int(booking.helper) < @helpers.size
      and booking.end <= @helpers[Int(booking.helper)].free_at
      and Int(booking.station) < @station_free_at.size
      and (booking.duty is :carry(_) or booking.end <= @station_free_at[Int(booking.station)])
  }
  // A helper sets off from wherever their latest duty ended.
  claim every number, booking in @bookings {
    if is_latest(@bookings, number, @bookings.size) {
      @helpers.get(Int(booking.helper))?.place == booking.ends_at()
    }
  }

pub spec fn is_workable(show: Show, bookings: [Booking]) -> Bool {
  has_no_clash(bookings)
    and leaves_time_to_walk(show, bookings)
    and every number, booking in bookings {
      booking.number == number
        and booking.start <= booking.end
        and Int(booking.helper) < show.helpers.size
    }
}

// No helper has two duties at once, and no station has two visits at once.
spec fn has_no_clash(bookings: [Booking]) -> Bool {
  every later in 0..bookings.size {
    every earlier in 0..later {
      if compete(bookings[earlier], bookings[later]) {
        bookings[earlier].end <= bookings[later].start
      }
    }
  }
}

pub spec fn compete(a: Booking, b: Booking) -> Bool {
  a.helper == b.helper or (a.station == b.station and a.duty is :visit and b.duty is :visit)
}

// At their own pace, a helper has time to walk through each duty, and from where it ends to where
// their next starts.
spec fn leaves_time_to_walk(show: Show, bookings: [Booking]) -> Bool {
  every later, next in bookings {
    (next.duty is :visit
        or next.start + show.helper_time(next.helper, next.station, next.ends_at()) <= next.end)
      and every earlier in 0..later {
        if bookings[earlier].helper == next.helper and is_latest(bookings, earlier, later) {
          bookings[earlier].end
              + show.helper_time(next.helper, bookings[earlier].ends_at(), next.station)
            <= next.start
        }
      }
  }
}

// The helper of booking `number` has no other between it and booking `until`.
spec fn is_latest(bookings: [Booking], number: Int, until: Int) -> Bool {
  0 <= number < until <= bookings.size
    and every other in number + 1..until { bookings[other].helper != bookings[number].helper }
}

spec fn Booking.ends_at(self) -> PlaceId {
  if @duty is :carry(to) { to } else { @station }
}

pub fn Rota.new(show: Show) -> Rota {
  Rota {
    show,
    bookings: [],
    helpers: List.filled(show.helpers.size, Whereabouts {}),
    station_free_at: List.filled(show.floor.places.size, 0),
  }
}

// The helper who could finish the duty soonest, and of those, the one with the shortest walk to it.
pub fn Rota.handiest(self, station: PlaceId, duty: Duty, not_before: Int) -> HelperId {
  var best = HelperId(0), least = (Int.max_value(), Int.max_value())
  for id: HelperId, helper in @show.helpers {
    whereabouts = @helpers[Int(id)]
    walk = whereabouts.walk_to(helper.floor, station)

    // A visit takes as long with anyone.
    trip = if duty is :carry(to) { helper.floor.walk(station, to) } else { 0 }
    times = (max(whereabouts.free_at + walk, not_before) + trip, Int(walk))
    if times < least {
      best = id
      least = times
    }
  }

  best
}

// Books the duty after the helper's others, as early as it can be done.
pub fn Rota.book(
  edit self,
  helper: HelperId,
  station: PlaceId,
  duty: Duty,
  not_before: Int,
  seconds: Size,
) -> Booking {
  require Int(helper) < @helpers.size, Int(station) < @station_free_at.size
  proved require if duty is :carry(to) { seconds >= @show.helper_time(helper, station, to) }
  claim identical(@show, old @show)
  claim @bookings == old @bookings + [result]
  claim result.helper == helper, result.station == station, result.duty == duty
  claim result.start >= not_before, result.end == result.start + seconds

  edit whereabouts = @helpers[Int(helper)]
  var start = max(not_before, whereabouts.arrival_at(@show.helpers[helper].floor, station))
  match duty {
    :visit => {
      start = max(start, @station_free_at[Int(station)])
      @station_free_at[Int(station)] = start + seconds
      whereabouts.place = station
    }
    :carry(to) => whereabouts.place = to
  }

  whereabouts.free_at = start + seconds
  booking = Booking { number: @bookings.size, helper, station, duty, start, end: start + seconds }
  @bookings.push(booking)
  booking
}
