// Seven frames and three seconds' rest make ten steps.
fn short_reel() -> Reel { Reel(10, 16, [], [(0, 99)], 1) }

test "the clock ticks while it's busy, skips while it's quiet, and stops at each beat" {
  expect Reel(0, 60, [25, 70], [(30, 33), (31, 34)], 5).frames
    == [0, 10, 20, 25, 30, 31, 32, 33, 34, 44, 54, 60]
  expect Reel(0, 86_400, [], [], 5).frames.size == 13
  expect Reel(7, 7, [], [], 5).frames == [7]
}

test "a busy stretch is only sped up if it's over half an hour long" {
  expect Reel(0, 1800, [], [(0, 1800)], 1).frames.size == 1801
  expect Reel(0, 86_400, [], [(0, 86_400)], 1).frames.size == 1801
}

fn shown(periods: [Period]) -> Text { short_reel().during(periods, "x").into_text() }

test "content is shown in just its periods" {
  expect shown([Period { from: 0, until: none }]) == "x"
  expect shown([Period { from: 0, until: 10 }, Period { from: 17, until: none }]) == ""
  text = shown([
    Period { from: 11, until: 12 },
    Period { from: 12, until: 14 },
    Period { from: 16, until: 17 },
  ])
  expect text.contains("values='none;inline;none;inline' keyTimes='0;0.1;0.4;0.6' dur='10.000s'")
}

test "a walk that's under way when the reel starts or ends is cut to fit" {
  stops = [
    (0.0, Pixel { x: 0, y: 0 }),
    (12.0, Pixel { x: 120, y: 0 }),
    (20.0, Pixel { x: 120, y: 80 }),
  ]
  expect short_reel()
    .moving(stops, "x")
    .text()
    .contains("values='100 0;120 0;120 40;120 40' keyTimes='0;0.2;0.6;1'")
}

// The frames are at 0, 10 and 20 s.
test "a stop that's between two frames is reached between them" {
  stops = [(0.0, Pixel { x: 0, y: 0 }), (12.5, Pixel { x: 9, y: 0 }), (20.0, Pixel { x: 9, y: 9 })]
  expect Reel(0, 20, [], [], 1)
    .moving(stops, "x")
    .text()
    .contains("values='0 0;9 0;9 9;9 9' keyTimes='0;0.2083333;0.3333333;1'")
}

test "a readout draws each character once" {
  text = short_reel().readout(10, time => "{time}").into_text()
  expect text.count("<text") == 8 and text.count("<animate") == 7
}
