import ./fixtures
import ./needs
import ./reel { Speed }
import ./search

fn drawn(show: Show, playback: Playback = Playback { from: 0, until: none, speed: 5 }) -> Text {
  draw(show, search.best_plan(show, needs.of(show), 0), playback)
}

test "names can't add markup" {
  text = drawn(
    fixtures.in_hall("title: <b>\n{fixtures.swap}".replace("robe", "<b>&").replace("Ada", "<b>"))
  )
  expect not text.contains("<b>") and text.contains("&lt;b&gt;&amp;")
}

test "any part of any show can be drawn" (seed: u32, from: u8, length: u8?, speed: Speed) {
  playback = Playback { from, until: length.map(seconds => Int(from) + seconds), speed }
  expect drawn(fixtures.random_show(seed), playback).ends_with("</svg>\n")
}
