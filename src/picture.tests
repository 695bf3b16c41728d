import server/scenarios
import ./fixtures
import ./main { still }
import ./needs
import ./projector
import ./reader
import ./reel { Speed }
import ./search
import ./viewer

fn drawn(show: Show, playback: Playback = Playback { from: 0, until: none, speed: 5 }) -> Text {
  draw(show, search.best_plan(show, needs.of(show), 0), playback)
}

test "names can't add markup" {
  text = drawn(
    fixtures.in_hall("title: <b>\n{fixtures.swap}".replace("robe", "<b>&").replace("Ada", "<b>"))
  )
  expect not text.contains("<b>") and text.contains("&lt;b&gt;&amp;")
}

test "a picture that can be read whole still fills the window" {
  expect drawn(reader.read(fixtures.cinderella)).lines()[0].ends_with("width='100%' height='100%'>")
}

test "any part of any show can be drawn" (seed: u32, from: u8, length: u8?, speed: Speed) {
  playback = Playback { from, until: length.map(seconds => Int(from) + seconds), speed }
  expect drawn(fixtures.random_show(seed), playback).ends_with("</svg>\n")
}

fn watch(seed: Int, playback: Playback, limits: fixtures.Limits = fixtures.Limits {}) {
  show = fixtures.random_show(seed, limits)
  plan = fixtures.random_plan(show, needs.of(show), seed)
  viewer.check(show, plan, playback, draw(show, plan, playback))
}

test "every frame of a whole show agrees with its plan" (seed: u32, speed: Speed) {
  watch(seed, Playback { from: 0, until: none, speed })
}

test "every frame agrees with the plan when helpers have their own paces" (seed: u32) {
  watch(seed, Playback { from: 0, until: none, speed: 5 }, fixtures.paced)
}

test "every frame agrees with the plan when passages have the stage in their way" (seed: u32) {
  watch(seed, Playback { from: 0, until: none, speed: 5 }, fixtures.in_the_round)
}

// A random show is usually over by then.
type Start = Int where 0 <= it <= 600

test "every frame of any part of a show agrees with its plan" (
  seed: u32,
  from: Start,
  length: u8?,
  speed: Speed,
) {
  watch(seed, Playback { from, until: length.map(seconds => from + seconds), speed })
}

test "a moment of a crowded show agrees with its plan" (seed: u32, from: Start) {
  watch(seed, Playback { from, until: from + 3, speed: 1 }, fixtures.crowded)
}

test "a moment of a pageant agrees with its plan" (seed: u32, from: Start) {
  watch(seed, Playback { from, until: from + 1, speed: 1 }, fixtures.pageant)
}

test "a large cast's picture agrees with its plan as its rails fill and empty" {
  show = reader.read(fixtures.large_cast)
  plan = search.best_plan(show, needs.of(show), 0)
  for from in 0..3000 by 400 {
    playback = Playback { from, until: from + 10, speed: 5 }
    viewer.check(show, plan, playback, draw(show, plan, playback))
  }
}

// These have too many frames to look at, so just their times are checked.
test "a slow show skips no second of a stretch of up to half an hour" (
  seed: u32,
  from: u16,
  length: u16?,
) {
  show = fixtures.random_show(seed, fixtures.slow)
  plan = fixtures.random_plan(show, needs.of(show), seed)
  playback = Playback { from, until: length.map(seconds => Int(from) + seconds), speed: 1 }
  viewer.check_times(show, plan, playback, cast.of(show, plan, playback).reel.frames)
}

// Ada is putting on the tabard, right by the door, for half an hour either side of her cue.
test "half an hour of running late is played in full, and so is the count before it" {
  show = reader.read("""
    {fixtures.palace.replace("on 10, off 5", "on 3600, off 5").replace("West: 0 4", "West: 2 4")}
    actor Ada
    plays Queen: enters 0:00 L, exits 1:00 L
    plays Herald: enters 31:20 L, exits 32:00 L
    """)
  plan = search.best_plan(show, needs.of(show), 0)
  expect plan.late_entrances().map(late => late.seconds_missing()) == [1800]
  playback = Playback { from: 0, until: none, speed: 1 }
  viewer.check_times(show, plan, playback, cast.of(show, plan, playback).reel.frames)
}

test "layers that go on in one second are drawn in order, even after the scene is over" {
  show = fixtures.in_hall("""
    garment cape: on 0, off 1
    garment gown: on 30, off 1
    garment smock: on 1, off 1
    role Maid: smock
    role Queen: gown, cape
    actor Ada
    plays Maid: enters 0:00 L, exits 1:00 L
    plays Queen: enters 1:10 L, exits 1:20 L
    """)
  plan = search.best_plan(show, needs.of(show), 0)
  playback = Playback { from: 0, until: none, speed: 5 }
  viewer.check(show, plan, playback, draw(show, plan, playback))
}

test "a half-finished costume is drawn as it is" with scenarios {
  text = """
    {fixtures.hall}
    garment crown: on 3, off 2, covers head
    garment rags: on 8, off 4, covers torso legs
    garment gown: on 40, off 9, covers torso legs
    role King: crown
    role Maid: rags
    role Queen: gown, crown
    actor Ada
    plays Maid: enters 0:00 L, exits 1:00 L
    plays Queen: enters 5:30 L, exits 7:00 L
    actor Ben
    plays King: enters 0:00 R, exits 5:00 R
    """
  ada = still(text, "3:00", tries: 4000).floor.find("Ada") else panic("she's on the floor")
  expect ada.all("garment").flat_map(garment => garment.texts()) == ["gown"]
}

fn queen_then_herald() -> Show {
  reader.read("""
    {fixtures.palace}
    actor Ada
    plays Queen: enters 0:00 L, exits 1:00 L
    plays Herald: enters 2:00 L, exits 3:00 R
    """)
}

fn timeline_of(show: Show) -> projector.Sight {
  projector.load(drawn(show)).at(0.0).find("timeline") else panic("it has a timeline")
}

test "a scene's bar runs between the times that are written for its cues" {
  timeline = timeline_of(queen_then_herald())
  ticks = timeline.all("tick")
  lane = timeline.find("Ada") else panic("she has a lane")
  ends = lane.all("scene").flat_map(bar => [bar.x, bar.x + bar.width])
  expect ends.map(x => ticks.first_where(tick => tick.x == x)?.text else "")
    == ["0:00", "1:00", "2:00", "3:00"]
}

test "each scene's bar is labelled with its own role" {
  expect timeline_of(queen_then_herald()).find("Ada")?.texts() == ["Ada", "Queen", "Herald"]
}
