#!/usr/bin/env python3
"""Plans and draws a pageant with thirty times the roles of a school play."""
import os
import random
import re
import subprocess
import xml.etree.ElementTree as xml
from pathlib import Path

ACTORS, ROLES, GARMENTS, STATIONS, HELPERS = 30, 600, 400, 8, 6
rng = random.Random(1)


def clock(seconds):
    return f"{seconds // 60}:{seconds % 60:02}"


lines = ["stage: 0 8, 42 20"]
for at in range(STATIONS):
    lines += [f"station s{at}: {6 * at} 0", f"door d{at}: {6 * at} 8", f"path: s{at}, d{at}"]
lines.append("path: " + ", ".join(f"s{at}" for at in range(STATIONS)))
lines += [f"helper h{helper}" for helper in range(HELPERS)]
for garment in range(GARMENTS):
    covers = rng.choice(["head", "torso", "torso legs", "legs", "hands", "feet"])
    lines.append(f"garment g{garment}: on {rng.randint(2, 12)}, off {rng.randint(1, 6)}, covers {covers}")

free_at, exits = [0] * GARMENTS, [0] * ACTORS
scripts = [[f"actor a{actor}"] for actor in range(ACTORS)]
for role in range(ROLES):
    actor = exits.index(min(exits))
    entrance = exits[actor] + rng.randint(60, 400)
    exits[actor] = entrance + rng.randint(60, 300)
    costume = rng.sample([each for each in range(GARMENTS) if free_at[each] + 60 <= entrance], 4)
    for garment in costume:
        free_at[garment] = exits[actor]
    lines.append(f"role r{role}: " + ", ".join(f"g{garment}" for garment in costume))
    on, off = rng.randrange(STATIONS), rng.randrange(STATIONS)
    scripts[actor].append(f"plays r{role}: enters {clock(entrance)} d{on}, exits {clock(exits[actor])} d{off}")
plain = "\n".join(lines + sum(scripts, []))
paced = re.sub(r"helper h(\d+)", r"\g<0>: pace \1.5", plain)

for text in [plain, paced]:
    Path("pageant.show").write_text(text)
    run = subprocess.run([os.environ["PROGRAM"], "pageant.show", "plan", "--tries", "2000"], capture_output=True, text=True)
    assert run.returncode == 1 and run.stderr == "", run.stderr
    assert run.stdout.count(" s late as ") == Path("plan/running-order.txt").read_text().count(" s LATE") > 0
    xml.parse("plan/floor-plan.svg")
