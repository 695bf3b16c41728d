// What the script demands of the wardrobe, before anything is decided about where or by whom.
import ./clock
import ./floor { PlaceId }
import ./layers
import ./show { ActorId, Appearance, Costume, Cue, GarmentId, Mistake, Show }

pub type ChangeId = index of Needs.changes
pub type HandoverId = index of Needs.handovers

// What an actor has to do before their appearance number `next`. An actor can have a change before
// their first, to put on a borrowed garment, or after their last, to give one up.
pub data Change {
  actor: ActorId,
  next: Size,
  layers: layers.Layers,
  incoming: List<HandoverId> = [],
}

// Garments that come off in one change, and next go on in a different one.
pub data Handover { from: ChangeId, to: ChangeId, garments: List<GarmentId> }

// Where a garment has to be when the show starts.
pub type FirstUse = worn_by(ActorId) | waiting_for(ChangeId) | spare

pub data Needs {
  changes: List<Change>,  // by actor, and then in order of time
  handovers: List<Handover>,
  first_uses: SideTable<GarmentId, FirstUse>,
}

// One of a garment's appearances on stage, which is the actor's appearance number `index`.
data Wearing { actor: ActorId, index: Size, appearance: Appearance }

// An actor, and the number of the appearance that they're getting ready for.
type Gap = (ActorId, Size)

// Fails if the script has two actors on stage in one garment.
pub fn of(show: Show) -> Needs {
  claim if succeeds { cover_script(show, result.changes) }

  wearings = wearings_of(show)
  var changes = changes_in(show, lent_garments(wearings)), change_in = Map<Gap, ChangeId>()
  for index, change in changes { change_in[(change.actor, change.next)] = ChangeId(index) }

  var first_uses = SideTable<GarmentId, FirstUse>.filled(show.garments, :spare)
  var handed = Map<(ChangeId, ChangeId), List<GarmentId>>()
  for garment: GarmentId, _ in show.garments {
    for turn, wearing in wearings[garment] {
      if turn == 0 { first_uses[garment] = :worn_by(wearing.actor) }
      to = change_in.get((wearing.actor, wearing.index)) else continue
      if not changes[Int(to)].layers.on.has(garment) { continue }
      if turn == 0 {
        first_uses[garment] = :waiting_for(to)
        continue
      }

      previous = wearings[garment][turn - 1]
      from = change_in.get((previous.actor, Size(previous.index + 1)))
        else panic("a garment that goes on again has come off")
      if from != to { handed.get_or_insert((from, to), []).push(garment) }
    }
  }

  handovers = handed.map((ends, garments) => Handover { from: ends.0, to: ends.1, garments })
  for index, handover in handovers { changes[Int(handover.to)].incoming.push(HandoverId(index)) }

  Needs { changes, handovers, first_uses }
}

fn changes_in(show: Show, lent: Map<Gap, List<GarmentId>>) -> List<Change> {
  claim cover_script(show, result)

  var changes = List<Change>()
  for actor: ActorId, person in show.actors {
    for next in 0..person.appearances.size + 1 {
      invariant cover_script_until(show, changes, Int(actor), next)

      work = layers_in(show, person.appearances, next, lent.get((actor, next)) else [])
      if work.off.is_empty() and work.on.is_empty() { continue }
      changes.push(Change { actor, next, layers: work })
    }
  }

  changes
}

// Each gap before, between or after an actor's appearances has one change that suits it, or needs
// none.
pub spec fn cover_script(show: Show, changes: [Change]) -> Bool {
  cover_script_until(show, changes, show.actors.size, 0)
}

// The same, for the gaps that come before this one.
spec fn cover_script_until(show: Show, changes: [Change], last_actor: Int, last_next: Int) -> Bool {
  (every later, change in changes {
    is_before(Int(change.actor), change.next, last_actor, last_next)
      and show.actors.get(Int(change.actor)) is some(person)
      and suits(show, person.appearances, change.next, change.layers)
      and every earlier in 0..later {
        is_before(
          Int(changes[earlier].actor),
          changes[earlier].next,
          Int(change.actor),
          change.next,
        )
      }
  })
    and every actor, person in show.actors {
      every next in 0..person.appearances.size + 1 {
        if is_before(actor, next, last_actor, last_next) {
          needs_no_change(show, person.appearances, next)
            or any change in changes { Int(change.actor) == actor and change.next == next }
        }
      }
    }
}

spec fn is_before(actor: Int, next: Int, other_actor: Int, other_next: Int) -> Bool {
  actor < other_actor or (actor == other_actor and next < other_next)
}

// What's kept can stay on. The rest of the old costume comes off from the outside in, and the rest
// of the new one goes on from the inside out. There's no old one before the first appearance, and
// no new one after the last.
pub spec fn suits(show: Show, appearances: [Appearance], next: Int, work: layers.Layers) -> Bool {
  opaque
  0 <= next <= appearances.size
    and costume_in(show, appearances, max(next - 1, 0)) is some(before)
    and costume_in(show, appearances, min(next, appearances.size - 1)) is some(after)
    and layers.can_stay_on(show, before, after, [], work.kept)
    and (if next == 0 {
      work.off.is_empty()
    } else {
      work.off == before.filter(garment => not work.kept.has(garment)).reversed()
    })
    and (if next == appearances.size {
      work.on.is_empty()
    } else {
      work.on == after.filter(garment => not work.kept.has(garment))
    })
}

pub spec fn needs_no_change(show: Show, appearances: [Appearance], next: Int) -> Bool {
  opaque
  any work: layers.Layers {
    work.off.is_empty() and work.on.is_empty() and suits(show, appearances, next, work)
  }
}

pub spec fn costume_in(show: Show, appearances: [Appearance], index: Int) -> Costume? {
  show.roles.get(Int((try appearances.get(index)).role))?.costume
}

pub fn Needs.change_before(self, actor: ActorId, next: Size) -> read Change? {
  @changes.first_where(change => change.actor == actor and change.next == next)
}

// None for a change before the actor's first appearance.
pub fn Change.exit(self, show: Show) -> Cue? {
  show.actors[@actor].appearances.get(@next - 1)?.exit
}

// None for a change after the actor's last appearance.
pub fn Change.entrance(self, show: Show) -> Cue? {
  show.actors[@actor].appearances.get(@next)?.entrance
}

// The seconds from the exit to the entrance, by way of this station.
pub fn Change.walk_via(self, show: Show, station: PlaceId) -> Int {
  there = @exit(show).map(cue => show.floor.walk(cue.door, station)) else 0
  back = @entrance(show).map(cue => show.floor.walk(station, cue.door)) else 0
  there + back
}

pub fn Change.nearest_station(self, show: Show) -> PlaceId {
  show.floor.stations.min_by(station => @walk_via(show, station)) else panic("a show has a station")
}

// Each garment's wearings, in order of time.
fn wearings_of(show: Show) -> SideTable<GarmentId, List<Wearing>> {
  var wearings = SideTable<GarmentId, List<Wearing>>.filled(show.garments, [])
  for actor: ActorId, person in show.actors {
    for index, appearance in person.appearances {
      for garment in show.roles[appearance.role].costume {
        wearings[garment].push(Wearing { actor, index, appearance })
      }
    }
  }

  for garment: GarmentId, item in show.garments {
    edit turns = wearings[garment]
    turns.sort_by(wearing => wearing.appearance.entrance.time)
    for turn in 1..turns.size {
      (earlier, later) = (turns[turn - 1], turns[turn])
      if later.appearance.entrance.time < earlier.appearance.exit.time {
        fail Mistake {
          line: later.appearance.line,
          message: "{show.actors[later.actor].name} needs \"{item.name}\", but "
            + "{show.actors[earlier.actor].name} wears it on stage until "
            + "{clock.text(earlier.appearance.exit.time)}. Declare a second garment if there are two",
        }
      }
    }
  }

  wearings
}

// The garments that an actor can't keep on through a gap, because somebody else wears them in it.
fn lent_garments(wearings: SideTable<GarmentId, List<Wearing>>) -> Map<Gap, List<GarmentId>> {
  var lent = Map<Gap, List<GarmentId>>()
  for index, turns in wearings.items {
    for turn in 1..turns.size {
      (earlier, later) = (turns[turn - 1], turns[turn])
      if later.actor == earlier.actor and later.index == earlier.index + 1 { continue }
      lent.get_or_insert((earlier.actor, earlier.index + 1), []).push(GarmentId(index))
      lent.get_or_insert((later.actor, later.index), []).push(GarmentId(index))
    }
  }

  lent
}

fn layers_in(
  show: Show,
  appearances: [Appearance],
  next: Size,
  lent: [GarmentId],
) -> layers.Layers {
  require next <= appearances.size
  claim suits(show, appearances, next, result)
  claim if result.off.is_empty() and result.on.is_empty() {
    needs_no_change(show, appearances, next)
  }

  // At either end of the show, an actor wears as much of the nearest costume as they can.
  before = show.roles[appearances[max(next - 1, 0)].role].costume
  after = show.roles[appearances[min(next, appearances.size - 1)].role].costume
  var work = layers.between(show, before, after, lent)
  if next == 0 { work.off.clear() }
  if next == appearances.size { work.on.clear() }
  work
}
