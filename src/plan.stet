// Turns a set of choices into a timed plan, by running through the show and doing each job as early
// as it can be done.
import ./choices { Choices, Job }
import ./custody { Custody, Holder }
import ./floor { PlaceId }
import ./needs { ChangeId, Handover, Needs }
import ./rota { Booking, Rota, Whereabouts }
import ./rules
import ./show { ActorId, Appearance, GarmentId, HelperId, Show }
import ./staging { Direction, Step }

// Taking off or putting on one garment. It changes hands at `end`.
pub data Action { garment: GarmentId, direction: Direction, start: Int, end: Int }

// Why an actor had to wait at a station.
pub type Holdup = garment(GarmentId) | station | helper

// An actor's visit to a station.
pub data Visit {
  change: ChangeId,
  actor: ActorId,
  next: Size,  // the number of the appearance that it gets them ready for
  booking: Booking,
  walked: Int,
  arrival: Int,
  holdup: Holdup?,
  seconds_bare: Int,  // how long they've been left bare, since the change's last visit
  actions: List<Action>,
}

// A helper's walk from `booking.station` with an armful of clothes.
pub data Trip { booking: Booking, to: PlaceId, garments: List<GarmentId> }

// An actor gets to the door for their appearance number `index`. They really leave the stage at
// `exit`, which may be after the script's cue for it.
pub data Entrance { actor: ActorId, index: Size, cue: Int, walked: Int, arrival: Int, exit: Int }

pub fn Entrance.seconds_missing(self) -> Int {
  claim result >= 0
  claim if @arrival > @cue { @cue + result == @arrival } else { result == 0 }

  max(@arrival - @cue, 0)
}

// When the actor starts for the door, from their last visit or their real exit.
pub fn Entrance.sets_off(self) -> Int { @arrival - @walked }

// The show's clock doesn't wait, so a late actor goes on as soon as they arrive.
pub fn Entrance.goes_on(self) -> Int { max(@cue, @arrival) }

pub data Plan {
  visits: List<Visit>,
  trips: List<Trip>,
  entrances: List<Entrance>,  // each actor's are in order
  custody: SideTable<GarmentId, Custody>,
  rota: ProofOnly<List<Booking>> = proof_only([]),  // only the claims need it
}

// In order of their cues.
pub fn Plan.late_entrances(self) -> List<Entrance> {
  claim every entrance in @entrances { result.has(entrance) == (entrance.arrival > entrance.cue) }
  claim every entrance in result { @entrances.has(entrance) }

  // None is listed twice.
  claim is_permutation(result, @entrances.filter(entrance => entrance.arrival > entrance.cue))
  claim every later in 1..result.size { result[later - 1].cue <= result[later].cue }

  @entrances.filter(entrance => entrance.arrival > entrance.cue).sorted_by(entrance => entrance.cue)
}

pub type Errand = visit(Visit) | trip(Trip)

pub fn Errand.booking(self) -> Booking {
  match self {
    :visit(visit) => visit.booking
    :trip(trip) => trip.booking
  }
}

// In the order that they're done.
pub fn Plan.errands_of(self, helper: HelperId) -> List<Errand> {
  visits = @visits.filter(visit => visit.booking.helper == helper).map(visit => Errand.visit(visit))
  trips = @trips.filter(trip => trip.booking.helper == helper).map(trip => Errand.trip(trip))
  (visits + trips).sorted_by(errand => errand.booking().number)
}

data Progress { whereabouts: Whereabouts = Whereabouts {}, appearances_done: Size = 0 }

type RunThrough {
  show: read Show,
  needs: read Needs,
  choices: read Choices,
  rota: Rota,
  actors: SideTable<ActorId, Progress>,
  stages_done: SideTable<ChangeId, Size>,
  latest_trips: Map<(PlaceId, PlaceId), Size> = Map(),
  plan: Plan,
}
  // After each job, the plan so far keeps the rules, and each actor's progress agrees with it.
  claim identical(@rota.show, @show)
  claim rules.follows_rota(@plan, @rota.bookings)
  claim rules.serves_changes(@show, @needs, @plan.visits)
  claim rules.follows_script(@show, @plan.entrances)
  claim @actors.items.size == @show.actors.size
  claim every actor, progress in @actors.items {
    rules.has_entered(@plan.entrances, actor, progress.appearances_done)
  }
  claim every entrance in @plan.entrances {
    @actors.get(entrance.actor) is some(progress) and entrance.index < progress.appearances_done
  }
  claim every visit in @plan.visits {
    @actors.get(visit.actor) is some(progress) and visit.next <= progress.appearances_done
  }
  claim every actor: ActorId {
    if @actors.get(actor) is some(progress) {
      from = rules.departure(@show, @plan.entrances, @plan.visits, actor, progress.appearances_done)
      progress.whereabouts.free_at == from.time and progress.whereabouts.place == from.place
    }
  }
  claim rules.times_entrances(@show, @plan.entrances, @plan.visits)
  claim rules.times_visits(@show, @plan.entrances, @plan.visits)

pub fn make(show: Show, needs: Needs, choices: Choices) -> Plan {
  proved require choices.suit(show, needs)
  claim rules.are_kept(show, needs, result)

  custody = List.filled_by(needs.first_uses.items.size, garment => {
    Custody(match needs.first_uses.items[garment] {
      :worn_by(actor) => :actor(actor)
      :waiting_for(change) => :station(choices.stagings[change].station_for(GarmentId(garment)))
      :spare => :station(show.floor.stations[0])
    })
  })

  var run = RunThrough {
    show,
    needs,
    choices,
    rota: Rota(show),
    actors: SideTable.filled(show.actors, Progress {}),
    stages_done: SideTable.filled(needs.changes, 0),
    plan: Plan { visits: [], trips: [], entrances: [], custody: SideTable { items: custody } },
  }

  run.plan.visits.reserve(2 * needs.changes.size)
  run.plan.trips.reserve(needs.handovers.size)
  run.plan.entrances.reserve(show.actors.sum(person => person.appearances.size))

  var at = 0
  while at < choices.order.size {
    invariant identical(run.show, show),
      identical(run.needs, needs),
      identical(run.choices, choices)
    invariant run.has_done_its_stages()
    invariant every id: ChangeId {
      every number: Size {
        if run.stages_done.get(id) is some(done) {
          choices.order[..at].has(:stage(id, number)) == (number < done)
        }
      }
    }

    at += run.do_next(choices.order[at..])
  }

  spec visits = run.plan.visits
  prove choices.order[..at] == choices.order
  prove every id: ChangeId {
    if needs.changes.get(Int(id)) is some(change) {
      rules.is_reordering(
        show,
        rules.steps_in(visits, id),
        rules.steps(change.layers.off, change.layers.on),
      )
    }
  } by {
    if needs.changes.get(Int(id)) is some(change) {
      staging.all_stages_make_the_change(
        show,
        choices.stagings[id],
        change.layers,
        run.stages_done[id],
      )
    }
  }

  for actor: ActorId, person in show.actors {
    invariant identical(run.show, show), identical(run.needs, needs), run.plan.visits == visits
    invariant every done in 0..Int(actor) {
      run.actors.items[done].appearances_done == show.actors[done].appearances.size
    }

    run.perform_until(actor, person.appearances.size)
  }

  run.plan.rota = proof_only(run.rota.bookings)
  take run.plan
}

// Each change's visits have had just the steps of the stages that are done.
spec fn RunThrough.has_done_its_stages(self) -> Bool {
  @stages_done.items.size == @choices.stagings.items.size and every id: ChangeId {
    if @stages_done.get(id) is some(done) {
      rules.steps_in(@plan.visits, id) == staging.steps_before(@choices.stagings[id].placings, done)
    }
  }
}

// Does the first job, or the first few if they make one visit, and returns how many it did.
fn RunThrough.do_next(edit self, jobs: [Job]) -> Int {
  proved require @choices.suit(@show, @needs), @has_done_its_stages()
  proved require if jobs.first() is some(:stage(id, number))
      and @stages_done.get(id) is some(done) {
    number == done
  }

  claim 1 <= result <= jobs.size, @has_done_its_stages()
  claim every id: ChangeId {
    every number: Size {
      if @stages_done.get(id) is some(done) {
        (number < done)
          == (number < (old @stages_done)[id] or jobs[..result].has(:stage(id, number)))
      }
    }
  }

  helper = @choices.helper_for(jobs[0])
  match jobs[0] {
    :stage(id, first) => {
      staged = @choices.stagings[id]
      station = staged.stages[first].station
      var until = first + 1
      while jobs.get(until - first) == Job.stage(id, until)
          and staged.stages[until].station == station
          and not staged.puts_on_in(until - 1) {
        invariant every number in first..until - 1 {
          staging.only_takes_off(staged.placings, number)
        }

        until += 1
      }

      steps = staged.steps_in(first, until)
      @fetch(steps, station)
      @add_visit(id, steps, station, helper)
      @stages_done[id] = until
      until - first
    }
    :carry(id) => {
      @hand_over(@needs.handovers[id], helper)
      1
    }
  }
}

// Plays the actor's appearances, up to but not including number `next`.
fn RunThrough.perform_until(edit self, actor: ActorId, next: Size) {
  require @actors[actor].appearances_done <= next
  claim @actors[actor].appearances_done == next
  claim every other, progress in @actors.items {
    other == Int(actor) or progress == (old @actors.items)[other]
  }

  while @actors[actor].appearances_done < next { @perform_next(actor) }
}

fn RunThrough.perform_next(edit self, actor: ActorId) {
  edit progress = @actors[actor]
  index = progress.appearances_done
  appearance = @show.actors[actor].appearances[index]
  walked = progress.whereabouts.walk_to(@show.floor, appearance.entrance.door)
  arrival = progress.whereabouts.free_at + walked
  (cue, exit) = (appearance.entrance.time, real_exit(@show, appearance, arrival))
  @plan.entrances.push(Entrance { actor, index, cue, walked, arrival, exit })
  progress.appearances_done += 1
  progress.whereabouts = Whereabouts { free_at: exit, place: appearance.exit.door }
}

// A late actor still has to cross the stage, though never for longer than the script's scene.
fn real_exit(show: Show, scene: Appearance, arrival: Int) -> Int {
  claim result == rules.exit_time(show, scene, arrival)

  if arrival <= scene.entrance.time { return scene.exit.time }
  walk = show.floor.straight_walk(scene.entrance.door, scene.exit.door)
  max(scene.exit.time, arrival + min(walk, scene.exit.time - scene.entrance.time))
}

fn RunThrough.add_visit(
  edit self,
  id: ChangeId,
  steps: [Step],
  station: PlaceId,
  chosen: HelperId?,
) {
  proved require rules.takes_off_first(steps)
  claim every other: ChangeId {
    other == id or rules.steps_in(@plan.visits, other) == rules.steps_in(old @plan.visits, other)
  }

  claim rules.steps_in(@plan.visits, id) == rules.steps_in(old @plan.visits, id) + steps

  if steps.is_empty() { return }
  change = @needs.changes[id]
  @perform_until(change.actor, change.next)
  walked = @actors[change.actor].whereabouts.walk_to(@show.floor, station)
  arrival = @actors[change.actor].whereabouts.free_at + walked

  var ready = arrival, holdup: Holdup? = none
  for step in steps {
    invariant ready >= arrival

    if step.direction == :on and @plan.custody[step.garment].since > ready {
      ready = @plan.custody[step.garment].since
      holdup = :garment(step.garment)
    }
  }

  if @rota.station_free_at[Int(station)] > ready {
    ready = @rota.station_free_at[Int(station)]
    holdup = :station
  }

  helper = chosen else @rota.handiest(station, :visit, ready)
  seconds = steps.sum(step => step.seconds(@show))
  booking = @rota.book(helper, station, :visit, ready, seconds)
  if booking.start > ready { holdup = :helper }

  actions = timed_actions(@show, steps, booking.start)
  (person, rail) = (Holder.actor(change.actor), Holder.station(station))
  for action in actions {
    match action.direction {
      :off => @plan.custody[action.garment].pass(person, rail, action.end)
      :on => @plan.custody[action.garment].pass(rail, person, action.end)
    }
  }

  stage = @stages_done[id]
  is_bare = stage > 0 and @choices.stagings[id].is_bare_before(@show, change.layers.kept, stage)
  seconds_bare = if is_bare { booking.start - @actors[change.actor].whereabouts.free_at } else { 0 }

  @actors[change.actor].whereabouts = Whereabouts { free_at: booking.end, place: station }
  @plan.visits.push(Visit {
    change: id,
    actor: change.actor,
    next: change.next,
    booking,
    walked,
    arrival,
    holdup,
    seconds_bare,
    actions,
  })
}

fn timed_actions(show: Show, steps: [Step], start: Int) -> List<Action> {
  claim rules.steps_of(result) == steps
  claim rules.fill(show, result, start, start + steps.sum(step => step.time(show)))

  var actions = List<Action>(), now = start
  actions.reserve(steps.size)
  for step in steps {
    invariant rules.fill(show, actions, start, now)

    end = now + step.seconds(show)
    actions.push(Action { garment: step.garment, direction: step.direction, start: now, end })
    now = end
  }

  actions
}

// A garment on its way to the station where it goes on.
data Delivery { garment: GarmentId, from: PlaceId, to: PlaceId }

// Carries those of the garments that have come off. Any others are fetched when they're needed.
fn RunThrough.hand_over(edit self, handover: Handover, chosen: HelperId?) {
  (giver, taker) = (@choices.stagings[handover.from], @choices.stagings[handover.to])
  deliveries = handover.garments.filter_map(garment => {
    if giver.stage_of(:off, garment) >= @stages_done[handover.from] { return none }
    @delivery(garment, taker.station_for(garment))
  })

  @deliver(deliveries, chosen)
}

// Brings whatever these steps put on and is still at another station, such as an outer layer that
// came off there.
fn RunThrough.fetch(edit self, steps: [Step], station: PlaceId) {
  deliveries = steps.filter_map(step => {
    if step.direction == :on { @delivery(step.garment, station) } else { none }
  })

  @deliver(deliveries, none)
}

// None unless the garment is at some other station.
fn RunThrough.delivery(self, garment: GarmentId, to: PlaceId) -> Delivery? {
  :station(from) = @plan.custody[garment].holder else return none
  if from == to { none } else { Delivery { garment, from, to } }
}

// Garments that are going the same way go together, once the last of them is there.
fn RunThrough.deliver(edit self, deliveries: [Delivery], chosen: HelperId?) {
  for position, first in deliveries {
    if deliveries[..position].any(other => other.goes_with(first)) { continue }
    var ready = 0
    for other in deliveries {
      if other.goes_with(first) { ready = max(ready, @plan.custody[other.garment].since) }
    }

    index = @trip_for(first.from, first.to, ready, chosen)
    edit trip = @plan.trips[index]
    arms = Holder.helper(trip.booking.helper)
    for other in deliveries {
      if not other.goes_with(first) { continue }
      @plan.custody[other.garment].pass(:station(first.from), arms, trip.booking.start)
      @plan.custody[other.garment].pass(arms, :station(first.to), trip.booking.end)
      trip.garments.push(other.garment)
    }
  }
}

fn Delivery.goes_with(self, other: Delivery) -> Bool { @from == other.from and @to == other.to }

// Books a trip, unless nobody in particular was chosen and somebody is already going that way.
fn RunThrough.trip_for(
  edit self,
  from: PlaceId,
  to: PlaceId,
  ready: Int,
  chosen: HelperId?,
) -> Size {
  if chosen is none and @latest_trips.get((from, to)) is some(index) {
    // A trip that takes no time may be over by the second that it starts in.
    booked = @plan.trips[index].booking
    if ready <= booked.start and ready < booked.end { return index }
  }

  helper = chosen else @rota.handiest(from, :carry(to), ready)
  seconds = @show.helpers[helper].floor.walk(from, to)
  booking = @rota.book(helper, from, :carry(to), ready, seconds)
  @latest_trips[(from, to)] = @plan.trips.size
  @plan.trips.push(Trip { booking, to, garments: [] })
  @plan.trips.size - 1
}
