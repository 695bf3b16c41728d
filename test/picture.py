#!/usr/bin/env python3
"""Plays the example's SVG frame by frame, and checks what a viewer would see on the floor."""
import os
import re
import subprocess
import xml.etree.ElementTree as xml
from pathlib import Path

example = Path(__file__).parent.parent / "examples" / "cinderella.show"
assert subprocess.run([os.environ["PROGRAM"], example, "plan"]).returncode == 1
svg = xml.parse("plan/floor-plan.svg").getroot()
SVG = "{http://www.w3.org/2000/svg}"


def key_times(animation):
    return [float(time) for time in animation.get("keyTimes").split(";")]


def visible(element, moment):
    """Yields the elements that are shown at this fraction of the way through the animation."""
    switch = element.find(SVG + "animate")
    if switch is not None:
        passed = sum(time <= moment for time in key_times(switch))
        if switch.get("values").split(";")[passed - 1] == "none":
            return
    yield element
    for child in element:
        yield from visible(child, moment)


def of_class(name, element, moment):
    return [each for each in visible(element, moment) if name in each.get("class", "").split()]


def garments(element, moment):
    return [each.find(SVG + "title").text for each in of_class("garment", element, moment)]


def readout(element, moment):
    (digits,) = of_class("readout", element, moment)
    glyphs = [each for each in visible(digits, moment) if each.tag == SVG + "text"]
    return "".join(glyph.text for glyph in sorted(glyphs, key=lambda glyph: int(glyph.get("x"))))


# A browser ignores an animation that breaks any of these.
for animation in svg.iterfind(".//*[@keyTimes]"):
    times = key_times(animation)
    assert times[0] == 0 and times == sorted(times) and times[-1] <= 1
    assert len(times) == len(animation.get("values").split(";"))
    assert animation.get("calcMode") == "discrete" or times[-1] == 1

clock, floor = svg.find(".//*[@id='clock']"), svg.find(".//*[@id='floor']")
ticks = sorted({time for switch in clock.iter(SVG + "animate") for time in key_times(switch)})
frames = {readout(clock, tick): tick for tick in ticks}
assert list(frames)[0] == "0:00" and list(frames)[-1] == "15:00"

wardrobe = sorted(re.findall(r"^garment (.*?):", example.read_text(), re.MULTILINE))
for time, moment in frames.items():
    assert sorted(garments(floor, moment)) == wardrobe, f"a garment is lost or doubled at {time}"

(ada,) = [each for each in floor if each.findtext(SVG + "text[@class='person-name']") == "Ada"]
assert garments(ada, frames["5:00"]) == ["shift", "rags", "apron", "clogs"]
assert garments(ada, frames["5:45"]) == ["shift", "ball gown", "glass slippers", "tiara"]
countdowns = [readout(ada, frames[time]) for time in ["5:00", "5:39", "5:40", "5:44", "5:45"]]
assert countdowns == ["0:40", "0:01", "0:00", "+0:04", ""], countdowns

# Cleo has two changes that wait for borrowed garments, and has a dress on between their visits.
cleos_card = svg.find(".//*[@id='cards']")[2]
for time, moment in frames.items():
    words = [each.text for each in visible(cleos_card, moment) if each.tag == SVG + "text"]
    if not words[1].startswith(("takes off", "puts on")):
        assert {"black dress", "star gown"} & set(garments(cleos_card, moment)), f"Cleo is bare at {time}"

adas_card = svg.find(".//*[@id='cards']")[0]
words = [each.text for each in visible(adas_card, frames["5:20"]) if each.tag == SVG + "text"]
assert words[:3] == ["Ada", "puts on the ball gown", "5 s late"], words
assert readout(adas_card, frames["5:20"]) == "0:20"
