# Notes

## Open questions about the spec
None.

## Rules that must always hold
1. Every garment is on one person, in one helper's arms or at one station, between visits too.
2. Outer layers come off before inner ones, and go on after them, so after every step an actor's
   layers are in order.
3. No helper serves two visits at once, or serves one while carrying clothes somewhere else.
4. Any late entrance is reported with the exact seconds missing, including one that an earlier late
   entrance causes.
5. An actor goes on in exactly the role's costume, and takes off nothing that could have stayed on.
6. Whatever a visit needs is waiting at its station when it starts, and nobody gets anywhere
   faster than they can walk, on stage or off, except through a scene that the script itself makes
   shorter than the walk. For a helper, that's as fast as their own pace and the passages allow.
7. The sheets can be worked through from top to bottom, even where several lines share a second.
8. An actor who enters on time exits on cue, and being later never gets anyone anywhere sooner.
9. Walking backstage, changing, carrying, the last 5 s before a cue and running late all play at
   `--speed`, with every second on the clock, for up to 30 minutes at a stretch.
10. Seconds that the report calls certain are missing from that entrance in every plan, however
    it's staged and whoever carries.
11. Every late entrance is marked LATE in the running order, once, with the report's seconds.

## Other rules that a user would notice

### Reading a show
- Names match whatever their capitals. An actor and a helper can't have the same name.
- A helper's line is refused if it has anything but a pace after its colon, or if the name has the
  word `pace`, in any capitals, just before a word that starts with a digit or a point.
  `helper Jo Pace` is a name.
- A floor in two pieces is refused, since every place has to be reachable backstage. A long way
  round can be given as a `passage`.
- A script that has two actors on stage in one garment is refused.

### Changing and carrying
- A change may take any number of visits, and only layers fix the order of its steps. A garment
  comes off once nothing is over it. It goes on once the old garments that have to leave its body
  parts are off, and the new ones beneath it are on.
- A visit is unbroken work, and a garment's times are those with a helper. It starts as soon as the
  station, the helper, the actor and its own garments are ready. Between visits the helper and the
  station are free, and the actor may move to another station.
- An actor changes before their first scene if it needs a garment that someone else wears earlier,
  and after their last if someone else needs one later.
- A garment's first wearer has it on before the show, or finds it set out where they'll put it on,
  so only garments that have been worn are carried. One that nobody wears is left at the first
  station.
- Only helpers carry. A trip goes from one station to one other, and holds any number of garments.
- Each straight stretch of a path is rounded up to a whole second, and people don't block each
  other's way.
- Nobody crosses the stage except by a path, or in a scene of their own. There they walk at the
  show's pace, and a scene by one door takes no time to cross. The script's clock doesn't wait for a
  late actor, who has to cross whether they missed part of the scene or all of it. Their next walk,
  change and countdown, the garments that others wait for, and the choice of plan all follow from
  that real exit, and the picture has them on stage until then.

### Choosing a plan
- Each second that an actor or a carrying helper walks is 1 of bother, each second by which an
  entrance has under 10 to spare is 5, each second left bare is 10, and each visit is 30. An actor
  is left bare between two visits of a change, and not during one, if they have nothing on their
  torso or nothing on their legs, though both the old and the new costume cover that part.

### The report and the running order
- The time from an exit cue to the real exit is reported as "still late from the scene before".
- A wait is put down to whichever was ready last: a garment, the station or the helper, and on a tie
  the first of those. In the report, waits for the same thing add up to one item, in order of first
  wait.
- A garment is borrowed if its last wearer in the script is another actor. The earliest entrance in
  it is that wearer's exit cue, plus its quickest way from their exit door to the entrance's door,
  the time to take off the garment and all that must come off before it, and the time to put it on
  and all that must go on after it. Its way is an actor's walk to a station, the fastest helper's
  trip to another if that saves time, and an actor's walk from there. The report names the garment
  for which that's latest, and on a tie the first in the role, but only if it's later than the cue
  and than the actor's own walking and changing allow.
- The running order's entries are in order of their starts, and each actor's are in the order that
  they happen. One for a late entrance with no change runs from the actor's real exit until they
  reach the door. An entrance on time with no change has none.
- "Still to take off" comes before "Still to put on", and an empty one is left out. Each lists its
  garments in the order that they'll be done.

### The picture
- An actor's countdown runs whenever they're off stage with an entrance to come. It's red if they'll
  be late, and counts up with a plus sign once the cue has passed. If the cue passes while they're
  still on stage, the timeline has the lateness as a red strip along the foot of the scene's bar.
- Rule 6 doesn't cover how a figure moves within a scene. It's at each door at the true time, but
  slides to a spot near the middle, and from there to the exit door, in up to 3 s each way. The time
  between is quiet.
- A passage has a ring at each end, and is painted over the stage and the booths. It takes the
  shortest way that keeps a whole figure clear of the stage. From an end that's on the stage or
  close to it, it first goes straight out by the nearest edge. Whoever takes it goes along the line
  at a steady speed, after a quarter of a second to step from their spot, and with as long at the
  far end. A path is routed and followed in the same way if drawing a distant place nearer would
  swing it over the stage.
- The floor plan grows to hold its longest queue, but people and clothes at places that are close
  together may overlap.
- A picture that can be read whole in a window of 1920 by 1080 fills any window. One that can't has
  a fixed size, and scrolls in any window.
- A rail keeps its hooks over the stage if its station is inside the stage. On a rail that ever runs
  out, the count takes the place of the last hook, and a hook that comes free goes to the garment
  that has waited longest.
