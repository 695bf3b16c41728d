// What the script demands of the wardrobe, before anything is decided about where or by whom.
import ./clock
import ./floor { PlaceId }
import ./layers
import ./show { ActorId, Appearance, Cue, GarmentId, Mistake, Show }

pub type ChangeId = index of Needs.changes
pub type HandoverId = index of Needs.handovers

// What an actor has to do before their appearance number `next`. An actor can have a change before
// their first, to put on a borrowed garment, or after their last, to give one up.
pub data Change {
  actor: ActorId,
  next: Size,
  layers: layers.Layers,
  incoming: List<HandoverId> = [],
}

// Garments that come off in one change, and next go on in a different one.
pub data Handover { from: ChangeId, to: ChangeId, garments: List<GarmentId> }

// Where a garment has to be when the show starts.
pub type FirstUse = worn_by(ActorId) | waiting_for(ChangeId) | spare

pub data Needs {
  changes: List<Change>,  // by actor, and then in order of time
  handovers: List<Handover>,
  first_uses: SideTable<GarmentId, FirstUse>,
}

// One of a garment's appearances on stage, which is the actor's appearance number `index`.
data Wearing { actor: ActorId, index: Size, appearance: Appearance }

// An actor, and the number of the appearance that they're getting ready for.
type Gap = (ActorId, Size)

// Fails if the script has two actors on stage in one garment.
pub fn of(show: Show) -> Needs {
  wearings = wearings_of(show)
  lent = lent_garments(wearings)

  var changes = List<Change>(), change_in = Map<Gap, ChangeId>()
  for actor: ActorId, person in show.actors {
    for next in 0..=person.appearances.size {
      work = layers_in(show, person.appearances, next, lent.get((actor, next)) else [])
      if work.off.is_empty() and work.on.is_empty() { continue }
      change_in[(actor, next)] = ChangeId(changes.size)
      changes.push(Change { actor, next, layers: work })
    }
  }

  var first_uses = SideTable<GarmentId, FirstUse>.filled(show.garments, :spare)
  var handed = Map<(ChangeId, ChangeId), List<GarmentId>>()
  for garment: GarmentId, _ in show.garments {
    for turn, wearing in wearings[garment] {
      if turn == 0 { first_uses[garment] = :worn_by(wearing.actor) }
      to = change_in.get((wearing.actor, wearing.index)) else continue
      if not changes[Int(to)].layers.on.has(garment) { continue }
      if turn == 0 {
        first_uses[garment] = :waiting_for(to)
        continue
      }

      previous = wearings[garment][turn - 1]
      from = change_in.get((previous.actor, Size(previous.index + 1)))
        else panic("a garment that goes on again has come off")
      if from != to { handed.get_or_insert((from, to), []).push(garment) }
    }
  }

  handovers = handed.map((ends, garments) => Handover { from: ends.0, to: ends.1, garments })
  for index, handover in handovers { changes[Int(handover.to)].incoming.push(HandoverId(index)) }

  Needs { changes, handovers, first_uses }
}

pub fn Needs.change_before(self, actor: ActorId, next: Size) -> read Change? {
  @changes.first_where(change => change.actor == actor and change.next == next)
}

// None for a change before the actor's first appearance.
pub fn Change.exit(self, show: Show) -> Cue? {
  show.actors[@actor].appearances.get(@next - 1)?.exit
}

// None for a change after the actor's last appearance.
pub fn Change.entrance(self, show: Show) -> Cue? {
  show.actors[@actor].appearances.get(@next)?.entrance
}

// The seconds from the exit to the entrance, by way of this station.
pub fn Change.walk_via(self, show: Show, station: PlaceId) -> Int {
  there = @exit(show).map(cue => show.floor.walk(cue.door, station)) else 0
  back = @entrance(show).map(cue => show.floor.walk(station, cue.door)) else 0
  there + back
}

pub fn Change.nearest_station(self, show: Show) -> PlaceId {
  show.floor.stations.min_by(station => @walk_via(show, station)) else panic("a show has a station")
}

// Each garment's wearings, in order of time.
fn wearings_of(show: Show) -> SideTable<GarmentId, List<Wearing>> {
  var wearings = SideTable<GarmentId, List<Wearing>>.filled(show.garments, [])
  for actor: ActorId, person in show.actors {
    for index, appearance in person.appearances {
      for garment in show.roles[appearance.role].costume {
        wearings[garment].push(Wearing { actor, index, appearance })
      }
    }
  }

  for garment: GarmentId, item in show.garments {
    edit turns = wearings[garment]
    turns.sort_by(wearing => wearing.appearance.entrance.time)
    for turn in 1..turns.size {
      (earlier, later) = (turns[turn - 1], turns[turn])
      if later.appearance.entrance.time < earlier.appearance.exit.time {
        fail Mistake {
          line: later.appearance.line,
          message: "{show.actors[later.actor].name} needs \"{item.name}\", but "
            + "{show.actors[earlier.actor].name} wears it on stage until "
            + "{clock.text(earlier.appearance.exit.time)}. Declare a second garment if there are two",
        }
      }
    }
  }

  wearings
}

// The garments that an actor can't keep on through a gap, because somebody else wears them in it.
fn lent_garments(wearings: SideTable<GarmentId, List<Wearing>>) -> Map<Gap, List<GarmentId>> {
  var lent = Map<Gap, List<GarmentId>>()
  for index, turns in wearings.items {
    for turn in 1..turns.size {
      (earlier, later) = (turns[turn - 1], turns[turn])
      if later.actor == earlier.actor and later.index == earlier.index + 1 { continue }
      lent.get_or_insert((earlier.actor, earlier.index + 1), []).push(GarmentId(index))
      lent.get_or_insert((later.actor, later.index), []).push(GarmentId(index))
    }
  }

  lent
}

fn layers_in(
  show: Show,
  appearances: [Appearance],
  next: Size,
  lent: [GarmentId],
) -> layers.Layers {
  // At either end of the show, an actor wears as much of the nearest costume as they can.
  before = show.roles[appearances[max(next - 1, 0)].role].costume
  after = show.roles[appearances[min(next, appearances.size - 1)].role].costume
  var work = layers.between(show, before, after, lent)
  if next == 0 { work.off.clear() }
  if next == appearances.size { work.on.clear() }
  work
}
