import random
import server/scenarios
import ./fixtures
import ./floor { PlaceId, Point }
import ./main { still }
import ./needs
import ./projector
import ./reader
import ./reel { Speed }
import ./routes
import ./search
import ./viewer

fn drawn(show: Show, playback: Playback = Playback { from: 0, until: none, speed: 5 }) -> Text {
  draw(show, search.best_plan(show, needs.of(show), 0), playback)
}

test "names can't add markup" {
  text = drawn(
    fixtures.in_hall("title: <b>\n{fixtures.swap}".replace("robe", "<b>&").replace("Ada", "<b>"))
  )
  expect not text.contains("<b>") and text.contains("&lt;b&gt;&amp;")
}

test "a picture that can be read whole still fills the window" {
  expect drawn(reader.read(fixtures.cinderella)).lines()[0].ends_with("width='100%' height='100%'>")
}

test "any part of any show can be drawn" (seed: u32, from: u8, length: u8?, speed: Speed) {
  playback = Playback { from, until: length.map(seconds => Int(from) + seconds), speed }
  expect drawn(fixtures.random_show(seed), playback).ends_with("</svg>\n")
}

fn watch(seed: Int, playback: Playback, limits: fixtures.Limits = fixtures.Limits {}) {
  show = fixtures.random_show(seed, limits)
  plan = fixtures.random_plan(show, needs.of(show), seed)
  viewer.check(show, plan, playback, draw(show, plan, playback))
}

test "every frame of a whole show agrees with its plan" (seed: u32, speed: Speed) {
  watch(seed, Playback { from: 0, until: none, speed })
}

test "so does every frame of a show whose helpers have their own paces" (seed: u32) {
  watch(seed, Playback { from: 0, until: none, speed: 5 }, fixtures.paced)
}

test "so does every frame of a show whose passages have the stage in their way" (seed: u32) {
  watch(seed, Playback { from: 0, until: none, speed: 5 }, fixtures.in_the_round)
}

// A random show is usually over by then.
type Start = Int where 0 <= it <= 600

test "so does every frame of any part of a show" (
  seed: u32,
  from: Start,
  length: u8?,
  speed: Speed,
) {
  watch(seed, Playback { from, until: length.map(seconds => from + seconds), speed })
}

test "so does a moment of a crowded show" (seed: u32, from: Start) {
  watch(seed, Playback { from, until: from + 3, speed: 1 }, fixtures.crowded)
}

test "so does a moment of a pageant" (seed: u32, from: Start) {
  watch(seed, Playback { from, until: from + 1, speed: 1 }, fixtures.pageant)
}

test "so does each stage of a large cast's show, as its rails fill and empty" {
  show = reader.read(fixtures.large_cast)
  plan = search.best_plan(show, needs.of(show), 0)
  for from in 0..3000 by 400 {
    playback = Playback { from, until: from + 10, speed: 5 }
    viewer.check(show, plan, playback, draw(show, plan, playback))
  }
}

// These have too many frames to look at, so just their times are checked.
test "a slow show skips no second of a stretch of up to half an hour" (
  seed: u32,
  from: u16,
  length: u16?,
) {
  show = fixtures.random_show(seed, fixtures.slow)
  plan = fixtures.random_plan(show, needs.of(show), seed)
  playback = Playback { from, until: length.map(seconds => Int(from) + seconds), speed: 1 }
  viewer.check_times(show, plan, playback, cast.of(show, plan, playback).reel.frames)
}

// Ada is putting on the tabard, right by the door, for half an hour either side of her cue.
test "half an hour of running late is played in full, and so is the count before it" {
  show = reader.read("""
    {fixtures.palace.replace("on 10, off 5", "on 3600, off 5").replace("West: 0 4", "West: 2 4")}
    actor Ada
    plays Queen: enters 0:00 L, exits 1:00 L
    plays Herald: enters 31:20 L, exits 32:00 L
    """)
  plan = search.best_plan(show, needs.of(show), 0)
  expect plan.late_entrances().map(late => late.seconds_missing()) == [1800]
  playback = Playback { from: 0, until: none, speed: 1 }
  viewer.check_times(show, plan, playback, cast.of(show, plan, playback).reel.frames)
}

test "layers that go on in one second are drawn in order, even after the scene is over" {
  show = fixtures.in_hall("""
    garment cape: on 0, off 1
    garment gown: on 30, off 1
    garment smock: on 1, off 1
    role Maid: smock
    role Queen: gown, cape
    actor Ada
    plays Maid: enters 0:00 L, exits 1:00 L
    plays Queen: enters 1:10 L, exits 1:20 L
    """)
  plan = search.best_plan(show, needs.of(show), 0)
  playback = Playback { from: 0, until: none, speed: 5 }
  viewer.check(show, plan, playback, draw(show, plan, playback))
}

test "a half-finished costume is drawn as it is" with scenarios {
  text = """
    {fixtures.hall}
    garment crown: on 3, off 2, covers head
    garment rags: on 8, off 4, covers torso legs
    garment gown: on 40, off 9, covers torso legs
    role King: crown
    role Maid: rags
    role Queen: gown, crown
    actor Ada
    plays Maid: enters 0:00 L, exits 1:00 L
    plays Queen: enters 5:30 L, exits 7:00 L
    actor Ben
    plays King: enters 0:00 R, exits 5:00 R
    """
  ada = still(text, "3:00", tries: 4000).floor.find("Ada") else panic("she's on the floor")
  expect ada.all("garment").flat_map(garment => garment.texts()) == ["gown"]
}

fn queen_then_herald() -> Show {
  reader.read("""
    {fixtures.palace}
    actor Ada
    plays Queen: enters 0:00 L, exits 1:00 L
    plays Herald: enters 2:00 L, exits 3:00 R
    """)
}

fn timeline_of(show: Show) -> projector.Sight {
  projector.load(drawn(show)).at(0.0).find("timeline") else panic("it has a timeline")
}

test "a scene's bar runs between the times that are written for its cues" {
  timeline = timeline_of(queen_then_herald())
  ticks = timeline.all("tick")
  lane = timeline.find("Ada") else panic("she has a lane")
  ends = lane.all("scene").flat_map(bar => [bar.x, bar.x + bar.width])
  expect ends.map(x => ticks.first_where(tick => tick.x == x)?.text else "")
    == ["0:00", "1:00", "2:00", "3:00"]
}

test "each scene's bar is labelled with its own role" {
  expect timeline_of(queen_then_herald()).find("Ada")?.texts() == ["Ada", "Queen", "Herald"]
}

// The whole cast changes at one station, and then waits at one door, both near the front.
fn curtain_call() -> Text {
  var text = """
    stage: 4 3, 14 9
    door Right: 14 8.5
    station Rail: 17 9
    corner Back left: 1 1
    path: Back left, Rail, Right
    helper Sam
    """
  for name in ["Ada", "Ben", "Cleo", "Dev", "Esme", "Finn"] {
    for act in 1..=2 {
      text.add("""

        garment {name}'s hat {act}: on 4, off 2, covers head
        garment {name}'s coat {act}: on 4, off 2, covers torso
        role {name} {act}: {name}'s hat {act}, {name}'s coat {act}
        """)
    }

    text.add("""

      actor {name}
      plays {name} 1: enters 0:20 Right, exits 1:00 Right
      plays {name} 2: enters 3:00 Right, exits 4:00 Right
      """)
  }

  text
}

test "a whole cast and its clothes fit on the floor plan" with scenarios {
  floor = still(curtain_call(), each("1:05", "2:50")).floor
  for sight in floor.all("person-name") + floor.all("garment") {
    expect floor.all("panel")[0].contains(sight.x, sight.y)
  }
}

test "a station doesn't hide the clothes of one that's just behind it" with scenarios {
  text = """
    {fixtures.hall}
    station Nook: 0 1.5
    path: West, Nook
    garment spare: on 1, off 1
    {fixtures.one_scene}
    """
  painted = still(text, "0:00").floor.painted()
  spare = painted.find_where(sight => sight.text == "spare") else panic("it's drawn")
  for sight in painted[spare..] {
    expect sight.class != "booth" or not sight.contains(painted[spare].x, painted[spare].y)
  }
}

fn cinderella_with(lines: Str) -> Text { "{fixtures.cinderella}\n{lines}" }

// The stage is nearly as large as in plain Cinderella, and no booth covers it, a door or another
// booth.
fn check_is_roomy(floor: projector.Sight) {
  (stage, booths) = (floor.all("stage")[0], floor.all("booth"))
  plain = still(fixtures.cinderella, "0:00").floor
  expect stage.width / booths[0].width
    >= 0.75 * plain.all("stage")[0].width / plain.all("booth")[0].width
  for index, booth in booths {
    expect not booth.overlaps(stage) and not booths[..index].any(other => booth.overlaps(other))
    expect not floor.all("door").any(door => booth.contains(door.x, door.y))
  }
}

test "a distant dressing room or store leaves the rest of the floor plan readable" with scenarios {
  floor = still(cinderella_with(each(fixtures.dressing_room, fixtures.store)), "5:20").floor
  check_is_roomy(floor)

  // She's going on by the Left door.
  esme = floor.find("Esme") else panic("she's drawn")
  expect not floor.all("booth").any(booth => booth.contains(esme.x, esme.y))
}

// Up to four distant things of any kind, from just beyond Cinderella's floor to 10 km off. They're
// on a grid of 5 m, so none is too close to another to be drawn.
fn distant_things(seed: Int) -> Text {
  var rng = random.new(seed), points = Set<(Int, Int)>(), lines = List<Text>()
  for number in 0..4 {
    reaches = [4, 8, 40, 2000]
    (across, down) = (reaches[rng.below(4)], reaches[rng.below(4)])
    (x, y) = (5 * rng.between(-across, across), 5 * rng.between(-down, down))
    if (0 <= x <= 25 and 0 <= y <= 15) or not points.add((x, y)) { continue }
    kind = ["station", "station", "door", "corner", "scenery"][rng.below(5)]
    if kind == "scenery" {
      lines.push("scenery: 7 5.5, {x} {y}")
      continue
    }

    ends =
      "Far {number}, {["Left", "Arch", "Left booth", "Back rail", "Right booth"][rng.below(5)]}"
    lines.push("{kind} Far {number}: {x} {y}")
    lines.push(if rng.chance(0.5) { "path: {ends}" } else { "passage: {ends}, 60" })
  }

  lines.join("\n")
}

test "so do distant things of any kind, and each is drawn in its true direction" (seed: u32)
    with scenarios {
  text = cinderella_with(distant_things(seed))
  (show, floor) = (reader.read(text), still(text, "0:00").floor)
  check_is_roomy(floor)
  for sight in floor.all("booth") + floor.all("door") {
    expect floor.all("panel")[0].encloses(sight)
  }

  for sight in floor.all("scenery") + floor.all("passage") {
    expect sight.points.all(((x, y)) => floor.all("panel")[0].surrounds(x, y))
  }

  var marked = List<(Point, (F64, F64))>()
  for id: PlaceId, place in show.floor.places {
    if routes.drawn_at(show, floor, id) is some(at) { marked.push((place.point, at)) }
  }

  for (a, (a_x, a_y)) in marked {
    for (b, (b_x, b_y)) in marked { expect (a.x < b.x, a.y < b.y) == (a_x < b_x, a_y < b_y) }
  }
}

test "what's within 6 m of the stage is to scale, and a longer gap is a booth and a half"
    with scenarios {
  text = cinderella_with("""
    station Near: 1 8.5
    station Far: -50 8.5
    station Next door: -55 8.5
    path: Left booth, Near, Far, Next door
    """)
  floor = still(text, "0:00").floor
  xs = ["Next door", "Far", "Near", "Left booth"].map(
    name => floor.find(name)?.x else panic("drawn")
  )

  // The 22 m from Near to Right booth fill 732 pixels.
  expect (floor.all("stage")[0].width - 12.0 * 732.0 / 22.0).abs() <= 1.0
  for index, apart in [5.0 * 732.0 / 22.0, 210.0, 2.0 * 732.0 / 22.0] {
    expect (xs[index + 1] - xs[index] - apart).abs() <= 1.0
  }
}

// The real path passes well to the left of the stage, but the shed is drawn beyond its right.
test "drawing a place nearer doesn't put its path, or anyone on it, over the stage" {
  show = reader.read("""
    stage: 4 2, 16 8
    door L: 4 6
    corner Wing: 1 6
    station Shed: 30 -200
    path: L, Wing, Shed
    helper Sam
    garment hat: on 1, off 1
    garment cap: on 1, off 1
    role Page: hat
    role Cook: cap
    actor Ada
    plays Page: enters 0:00 L, exits 1:00 L
    plays Cook: enters 9:00 L, exits 9:30 L
    """)

  // Ada leaves the wing at 1:03, and steps off the path to her spot beside Sam at 3:57.
  film = projector.load(drawn(show, Playback { from: 63, until: 237, speed: 1 }))
  for second in 0..174 {
    floor = film.floor_at(F64(second))
    (stage, ada) = (floor.all("stage")[0], floor.find("Ada") else panic("she's drawn"))
    trail = floor.all("walkway").flat_map(path => path.trace_line())
    expect not trail.any(((x, y, _)) => stage.surrounds(x, y))
    expect trail.any(((x, y, _)) => (x - ada.x).hypot(y - ada.y) <= 2.5)
  }
}
