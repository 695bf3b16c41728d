// Shows that several modules' tests use.
import random
import ./choices { Choices }
import ./clock
import ./needs { ChangeId, Needs }
import ./plan { Plan }
import ./reader
import ./show { BodyPart, HelperId, Show }

pub const cinderella: Str = embed "../examples/cinderella.show"

// Distant places to add to it.
pub const dressing_room = "station Dressing room: 13 -25\npath: Dressing room, Back rail"
pub const store = "station Store: 900 -400\npassage: Store, Right booth, 600"

// 25 actors in 125 roles, on Cinderella's floor.
pub const large_cast: Str = embed "../test/large-cast.show"

// In seconds, the walk is: L -2- West -10- East -2- R.
pub const hall = """
  pace: 1
  stage: 1 2, 9 6
  door L: 0 2
  station West: 0 0
  station East: 10 0
  door R: 10 2
  path: L, West, East, R
  helper Sam
  """

pub fn in_hall(lines: Str) -> Show { reader.read("{hall}\n{lines}") }

pub const one_scene = """
  garment hat: on 1, off 1
  role Page: hat
  actor Ada
  plays Page: enters 0:00 L, exits 1:00 R
  """

// Two actors trade their only garments, from opposite sides of the stage.
pub const swap = """
  garment robe: on 8, off 4
  garment rags: on 6, off 2
  role Prince: robe
  role Pauper: rags
  actor Ada
  plays Prince: enters 0:00 L, exits 1:00 L
  plays Pauper: enters 1:40 L, exits 3:00 L
  actor Ben
  plays Pauper: enters 0:00 R, exits 1:00 R
  plays Prince: enters 1:40 R, exits 3:00 R
  """

// L and R are 12 s apart across the stage, and 24 s apart behind it.
pub const palace = """
  pace: 1
  stage: 2 2, 14 8
  door L: 2 4
  door R: 14 4
  station West: 0 4
  station East: 16 4
  passage: West, East, 20
  path: L, West
  path: R, East
  helper Sam
  garment gown: on 20, off 20
  garment tabard: on 10, off 5
  role Queen: gown
  role Herald: tabard
  """

// The only way round is a passage, and from L to R takes 46 s.
pub fn under_the_stage(adas_later_scenes: Str) -> Text {
  """
    pace: 1
    stage: 4 2, 24 8
    door L: 4 6
    door R: 24 6
    station West: 1 6
    station East: 27 6
    path: L, West
    path: R, East
    passage: West, East, 40
    helper Jo
    garment smock: on 6, off 4, covers torso
    garment gown: on 10, off 5, covers torso
    garment coat: on 10, off 5, covers torso
    role Maid: smock
    role Queen: gown
    role Duke: coat
    actor Ada
      plays Maid: enters 0:00 L, exits 1:00 L
      {adas_later_scenes}
    actor Ben
      plays Duke: enters 0:00 R, exits 3:00 R
    """
}

// The most that a random show has of each thing. Every cue is on a multiple of `beat` seconds.
pub data Limits {
  actors: Int = 4,
  roles: Int = 14,
  garments: Int = 10,
  layers: Int = 3,
  walk: Int = 11,
  on: Int = 8,
  off: Int = 4,
  beat: Int = 10,
  has_paces: Bool = false,
  stage: Text = "0 0, 9 9",
}

// Long queues, full rails and big armfuls.
pub const crowded = Limits { actors: 12, roles: 24, garments: 50, layers: 20 }

// Many duties fall in one second, so only their order on the page tells them apart.
pub const instant = Limits { walk: 0, on: 1, off: 0, beat: 1 }

// One garment in each costume and few to choose from, so many scenes have no change between them.
// An actor who is running late may do several things in one second.
pub const plain = Limits { actors: 2, garments: 3, layers: 1, walk: 3, on: 3, off: 0, beat: 1 }

// Steps and walks that last for minutes, and some for over half an hour.
pub const slow = Limits { roles: 6, walk: 2400, on: 2400, off: 600, beat: 600 }

// Paths beside the passages, and helpers who are faster or slower than the actors.
pub const paced = Limits { walk: 20, has_paces: true }

// Places on every side of the stage, as well as on its edges and inside it.
pub const in_the_round = Limits { has_paces: true, stage: "6 3, 2 6" }

// The same, with a large cast and a large wardrobe.
pub const pageant = Limits { ..in_the_round, actors: 40, roles: 50, garments: 150, layers: 6 }

// A small, hectic show, with many shared garments, ties, and steps that take no time.
pub fn random_script(seed: Int, limits: Limits = Limits {}) -> Text {
  var rng = random.new(seed)
  var lines: List<Text> = ["stage: {limits.stage}"]
  doors = rng.between(1, 3)
  places = doors + rng.between(1, 3)
  for place in 0..places {
    lines.push(
      "{if place < doors { "door" } else { "station" }} p{place}: {rng.below(9)} {rng.below(9)}"
    )
    for _ in 0..min(place, 2) {
      lines.push("passage: p{place}, p{rng.below(place)}, {rng.below(limits.walk + 1)}")
    }

    if limits.has_paces and place > 0 { lines.push("path: p{place}, p{rng.below(place)}") }
  }

  for helper in 0..rng.between(1, 3) {
    has_pace = limits.has_paces and rng.chance(0.8)
    pace = if has_pace { ": pace {rng.below(4)}.{rng.between(1, 9)}" } else { "" }
    lines.push("helper h{helper}{pace}")
  }

  var free_at = List.filled(rng.between(3, limits.garments), 0)
  for garment, _ in free_at {
    covers =
      rng.sample(BodyPart.all, Size(rng.between(1, 3))).map(covered => covered.name).join(" ")
    (on, off) = (rng.below(limits.on + 1), rng.below(limits.off + 1))
    lines.push("garment g{garment}: on {on}, off {off}, covers {covers}")
  }

  var scripts = List.filled(rng.between(1, limits.actors), Text())
  var exits = List.filled(scripts.size, 0)
  for role in 0..rng.between(1, limits.roles) {
    actor = rng.below(scripts.size)
    layers = Size(rng.between(1, min(limits.layers, free_at.size)))
    costume = rng.sample(List.filled_by(free_at.size, garment => garment), layers)
    possible_at = max(exits[actor], costume.map(garment => free_at[garment]).max() else 0)
    entrance = possible_at + limits.beat * rng.below(5)
    exits[actor] = entrance + limits.beat * rng.between(1, 4)
    for garment in costume { free_at[garment] = exits[actor] }
    lines.push("role r{role}: {costume.map(garment => "g{garment}").join(", ")}")
    scripts[actor] += "\nplays r{role}: enters {clock.text(entrance)} p{rng.below(doors)}, "
      + "exits {clock.text(exits[actor])} p{rng.below(doors)}"
  }

  for actor, script in scripts {
    if not script.is_empty() { lines.push("actor a{actor}{script}") }
  }

  lines.join("\n")
}

pub fn random_show(seed: Int, limits: Limits = Limits {}) -> Show {
  reader.read(random_script(seed, limits))
}

// Choices whose changes have been split and joined by lot.
pub fn random_stages(show: Show, needs: Needs, edit rng: random.Rng) -> Choices {
  var choices = Choices(show, needs)
  for _ in 0..rng.below(3 * needs.changes.size + 1) {
    id = ChangeId(rng.below(needs.changes.size))
    staging = copy choices.stagings[id]
    stage = Size(rng.below(staging.stages.size))
    if stage + 1 < staging.stages.size and rng.chance(0.5) {
      choices.join(needs, id, stage)
    } else {
      _ = choices.split(show, id, stage, [rng.below(staging.placings.size)])
    }
  }

  choices
}

// A plan with its stages, order, helpers and stations drawn by lot, so it has many visits and
// trips.
pub fn random_plan(show: Show, needs: Needs, seed: Int) -> Plan {
  var rng = random.new(seed)
  var choices = random_stages(show, needs, edit rng)
  for job in copy choices.order {
    choices.move(needs, Size(rng.below(choices.order.size)), Size(rng.below(choices.order.size)))
    if rng.chance(0.5) {
      choices.set_helper(job, HelperId(rng.below(show.helpers.size)))
    }
  }

  stations = show.floor.stations
  for id: ChangeId, _ in needs.changes {
    for stage in 0..choices.stagings[id].stages.size {
      choices.set_station(id, stage, stations[rng.below(stations.size)])
    }
  }

  plan.make(show, needs, choices)
}
