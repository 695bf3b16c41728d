// How the floor plan is laid out, for large casts, distant places and passages.
import random
import server/scenarios { CommandResult, run_command }
import ./fixtures
import ./floor { PlaceId, Point }
import ./main { Still, on_time, saved, still, with_show }
import ./projector { Sight }
import ./reader
import ./routes

// The whole cast changes at one station, and then waits at one door, both near the front.
fn curtain_call() -> Text {
  var text = """
    stage: 4 3, 14 9
    door Right: 14 8.5
    station Rail: 17 9
    corner Back left: 1 1
    path: Back left, Rail, Right
    helper Sam
    """
  for name in ["Ada", "Ben", "Cleo", "Dev", "Esme", "Finn"] {
    for act in 1..=2 {
      text.add("""

        garment {name}'s hat {act}: on 4, off 2, covers head
        garment {name}'s coat {act}: on 4, off 2, covers torso
        role {name} {act}: {name}'s hat {act}, {name}'s coat {act}
        """)
    }

    text.add("""

      actor {name}
      plays {name} 1: enters 0:20 Right, exits 1:00 Right
      plays {name} 2: enters 3:00 Right, exits 4:00 Right
      """)
  }

  text
}

fn cinderella_with(lines: Str) -> Text { "{fixtures.cinderella}\n{lines}" }

// Up to four distant things of any kind, from just beyond Cinderella's floor to 10 km off. They're
// on a grid of 5 m, so none is too close to another to be drawn.
fn distant_things(seed: Int) -> Text {
  var rng = random.new(seed), points = Set<(Int, Int)>(), lines = List<Text>()
  for number in 0..4 {
    reaches = [4, 8, 40, 2000]
    (across, down) = (reaches[rng.below(4)], reaches[rng.below(4)])
    (x, y) = (5 * rng.between(-across, across), 5 * rng.between(-down, down))
    if (0 <= x <= 25 and 0 <= y <= 15) or not points.add((x, y)) { continue }
    kind = ["station", "station", "door", "corner", "scenery"][rng.below(5)]
    if kind == "scenery" {
      lines.push("scenery: 7 5.5, {x} {y}")
      continue
    }

    ends =
      "Far {number}, {["Left", "Arch", "Left booth", "Back rail", "Right booth"][rng.below(5)]}"
    lines.push("{kind} Far {number}: {x} {y}")
    lines.push(if rng.chance(0.5) { "path: {ends}" } else { "passage: {ends}, 60" })
  }

  lines.join("\n")
}

// The stage is nearly as large as in plain Cinderella, and no booth covers it, a door or another
// booth.
fn check_is_roomy(floor: Sight) {
  (stage, booths) = (floor.all("stage")[0], floor.all("booth"))
  plain = still(fixtures.cinderella, "0:00").floor
  expect stage.width / booths[0].width
    >= 0.75 * plain.all("stage")[0].width / plain.all("booth")[0].width
  for index, booth in booths {
    expect not booth.overlaps(stage) and not booths[..index].any(other => booth.overlaps(other))
    expect not floor.all("door").any(door => booth.contains(door.x, door.y))
  }
}

test "a whole cast and its clothes fit on the floor plan" with scenarios {
  floor = still(curtain_call(), each("1:05", "2:50")).floor
  for sight in floor.all("person-name") + floor.all("garment") {
    expect floor.all("panel")[0].contains(sight.x, sight.y)
  }
}

test "a large cast's captions are 12 pixels high, and its waiting clothes are clear of the stage"
    with scenarios {
  Still { film, floor, result } = still(fixtures.large_cast, "5:20", tries: 20_000)
  expect result == CommandResult { stdout: "Pageant\nEvery entrance is on time.\n" }
  expect film.smallest_font() * film.magnification() >= 12.0

  clothes = (floor.find("Back rail") else panic("it's drawn")).all("garment")
  expect not clothes.is_empty()
  for garment in clothes { expect garment.y + 10.0 <= floor.all("stage")[0].y }
}

test "a station doesn't hide the clothes of one that's just behind it" with scenarios {
  text = """
    {fixtures.hall}
    station Nook: 0 1.5
    path: West, Nook
    garment spare: on 1, off 1
    {fixtures.one_scene}
    """
  painted = still(text, "0:00").floor.painted()
  spare = painted.find_where(sight => sight.text == "spare") else panic("it's drawn")
  for sight in painted[spare..] {
    expect sight.class != "booth" or not sight.contains(painted[spare].x, painted[spare].y)
  }
}

// Ada is in the passage from 1:17 until 1:57, and her name and countdown reach 20 pixels below her
// feet and 70 above.
test "someone in a passage is drawn clear of the stage, and the passage can be seen"
    with scenarios {
  with_show(fixtures.under_the_stage("plays Queen: enters 2:30 R, exits 3:00 R"), () => {
    expect run_command("play out --tries 800 --from 1:00 --until 2:30 --speed 1")
      == CommandResult { stdout: on_time }

    film = projector.load(saved("floor-plan.svg"))
    for second in 17..=60 {
      floor = film.floor_at(F64(second))
      (stage, ada) = (floor.all("stage")[0], floor.find("Ada") else panic("she's drawn"))
      expect [-70.0, 0.0, 20.0].all(down => not stage.contains(ada.x, ada.y + down))
      expect floor.all("passage").size == 1
    }
  })
}

test "a distant place doesn't change the example's report" with scenarios {
  with_show(cinderella_with(each(fixtures.dressing_room, fixtures.store)), () => {
    expect run_command("play out --tries 8000") == CommandResult {
      exit_code: 1,
      stdout: """
        Cinderella
        1 late entrance, with 5 s missing.

        5:40  Ada is 5 s late as Princess, at Arch.
          Has 40 s and needs 45 s: 6 s walking, 39 s changing.
          No plan can do better.

        """,
    }
  })
}

test "a distant dressing room or store leaves the rest of the floor plan readable" with scenarios {
  floor = still(cinderella_with(each(fixtures.dressing_room, fixtures.store)), "5:20").floor
  check_is_roomy(floor)

  // She's going on by the Left door.
  esme = floor.find("Esme") else panic("she's drawn")
  expect not floor.all("booth").any(booth => booth.contains(esme.x, esme.y))
}

test "distant things of any kind leave the floor plan readable, and keep their directions" (
  seed: u32,
) with scenarios {
  text = cinderella_with(distant_things(seed))
  (show, floor) = (reader.read(text), still(text, "0:00").floor)
  check_is_roomy(floor)
  for sight in floor.all("booth") + floor.all("door") {
    expect floor.all("panel")[0].encloses(sight)
  }

  for sight in floor.all("scenery") + floor.all("passage") {
    expect sight.points.all(((x, y)) => floor.all("panel")[0].surrounds(x, y))
  }

  var marked = List<(Point, (F64, F64))>()
  for id: PlaceId, place in show.floor.places {
    if routes.drawn_at(show, floor, id) is some(at) { marked.push((place.point, at)) }
  }

  for (a, (a_x, a_y)) in marked {
    for (b, (b_x, b_y)) in marked { expect (a.x < b.x, a.y < b.y) == (a_x < b_x, a_y < b_y) }
  }
}

test "what's within 6 m of the stage is to scale, and a longer gap is a booth and a half"
    with scenarios {
  text = cinderella_with("""
    station Near: 1 8.5
    station Far: -50 8.5
    station Next door: -55 8.5
    path: Left booth, Near, Far, Next door
    """)
  floor = still(text, "0:00").floor
  xs = ["Next door", "Far", "Near", "Left booth"].map(
    name => floor.find(name)?.x else panic("drawn")
  )

  // The 22 m from Near to Right booth fill 732 pixels.
  expect (floor.all("stage")[0].width - 12.0 * 732.0 / 22.0).abs() <= 1.0
  for index, apart in [5.0 * 732.0 / 22.0, 210.0, 2.0 * 732.0 / 22.0] {
    expect (xs[index + 1] - xs[index] - apart).abs() <= 1.0
  }
}

// The real path passes well to the left of the stage, but the shed is drawn beyond its right.
test "drawing a place nearer doesn't put its path, or anyone on it, over the stage" with scenarios {
  text = """
    stage: 4 2, 16 8
    door L: 4 6
    corner Wing: 1 6
    station Shed: 30 -200
    path: L, Wing, Shed
    helper Sam
    garment hat: on 1, off 1
    garment cap: on 1, off 1
    role Page: hat
    role Cook: cap
    actor Ada
    plays Page: enters 0:00 L, exits 1:00 L
    plays Cook: enters 9:00 L, exits 9:30 L
    """

  // Ada leaves the wing at 1:03, and steps off the path to her spot beside Sam at 3:57.
  with_show(text, () => {
    expect run_command("play out --tries 0 --from 1:03 --until 3:57 --speed 1").exit_code == 0
    film = projector.load(saved("floor-plan.svg"))
    for second in 0..174 {
      floor = film.floor_at(F64(second))
      (stage, ada) = (floor.all("stage")[0], floor.find("Ada") else panic("she's drawn"))
      trail = floor.all("walkway").flat_map(path => path.trace_line())
      expect not trail.any(((x, y, _)) => stage.surrounds(x, y))
      expect trail.any(((x, y, _)) => (x - ada.x).hypot(y - ada.y) <= 2.5)
    }
  })
}
