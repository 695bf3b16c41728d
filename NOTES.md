# Notes

## Open questions about the spec
None.

## Rules that must always hold
1. Every garment is on one person, in one helper's arms or at one station, between visits too.
2. Outer layers come off before inner ones, and go on after them, so after every step an actor's
   layers are in order.
3. No helper serves two visits at once, or serves one while carrying clothes somewhere else.
4. Any late entrance is reported with the exact seconds missing, including one that an earlier late
   entrance causes.
5. An actor goes on in exactly the role's costume, and takes off nothing that could have stayed on.
6. Whatever a visit needs is waiting at its station when it starts, and nobody gets anywhere
   faster than they can walk, on stage or off, except through a scene that the script itself makes
   shorter than the walk. For a helper, that's as fast as their own pace and the passages allow.
7. The sheets can be worked through from top to bottom, even where several lines share a second.
8. An actor who enters on time exits on cue, and being later never gets anyone anywhere sooner.
9. Walking backstage, changing, carrying, the last 5 s before a cue and running late all play at
   `--speed`, with every second on the clock, for up to 30 minutes at a stretch.
10. Seconds that the report calls certain are missing from that entrance in every plan, however
    it's staged and whoever carries.
11. Every late entrance is marked LATE in the running order, once, with the report's seconds.

## Other rules that a user would notice
- The show doesn't wait for a late actor. The script's clock runs on.
- A change may take any number of visits, and only layers fix the order of its steps. A garment
  comes off once nothing is over it. It goes on once the old garments that have to leave its body
  parts are off, and the new ones beneath it are on.
- A visit is unbroken work at one station with one helper, taking off before putting on, and a
  garment's times are those with that help. It starts as soon as the station, the helper, the actor
  and its own garments are ready. Between visits the helper and the station are free, and the actor
  may move to another station.
- In the running order, an unfinished change's visit ends with "Still to take off" and then "Still
  to put on", leaving out an empty one. Each lists its garments in the order that they'll be done.
- The running order's entries are in order of their starts, and each actor's are in the order that
  they happen. One for a late entrance with no change runs from the actor's real exit until they
  reach the door. An entrance on time with no change has none.
- The seconds missing are this plan's, and not those of the best plan possible. The report also says
  how many of them are certain, because of the actor's own walking and changing or a borrowed
  garment.
- A garment is borrowed if its last wearer in the script is another actor. The earliest entrance in
  it is that wearer's exit cue, plus its quickest way from their exit door to the entrance's door,
  the time to take off the garment and all that must come off before it, and the time to put it on
  and all that must go on after it. Its way is an actor's walk to a station, the fastest helper's
  trip to another if that saves time, and an actor's walk from there. The report names the garment
  for which that's latest, and on a tie the first in the role, but only if it's later than the cue
  and than the actor's own walking and changing allow.
- A floor in two pieces is refused, since every place has to be reachable backstage. A long way
  round can be given as a `passage`.
- A save that fails or is killed leaves each file whole, either old or new, so the files may be from
  different plans.
- A scene's crossing time is the straight line from its entrance door to its exit door, at the
  show's pace, rounded up to a whole second. If the scene as scripted is shorter than that, it's the
  scene's length. By the same door it's 0.
- An actor's real exit is at the exit cue, or at the moment that they go on plus the crossing time,
  whichever is later, whether they missed part of the scene or all of it. Their next walk and
  change, the garments that others wait for, and the choice of the best plan all follow from it. The
  report counts the time from the exit cue to the real exit as "still late from the scene before".
- Rule 6 doesn't cover how a figure moves within a scene. It's at each door at the true time, but
  slides to a spot near the middle, and from there to the exit door, in up to 3 s each way. The time
  between is quiet.
- In the picture an actor is on stage until their real exit, on the floor plan and on the timeline,
  and their next countdown starts then.
- While an actor is still on stage and already late for their next cue, the timeline has the
  lateness as a red strip along the foot of the scene's bar.
- The best plan has the fewest seconds late in total. Ties go to the plan with the least bother,
  which counts entrances with under 10 s to spare, extra visits to stations, the walking of
  actors and of helpers who are carrying, and the seconds that an actor is left bare.
- An actor is left bare between two visits of a change if they have nothing on their torso or
  nothing on their legs, though both the old and the new costume cover that part.
- A second left bare is 10 of bother, where a second of walking is 1, a second short of 10 to spare
  is 5, and a visit is 30. Only the time between visits counts, and not the time during one.
- Stages never make a show's plan later than the one that's found without them, in as many tries.
- A garment's first wearer has it on before the show, or finds it set out where they'll put it on.
  So helpers only carry garments that have already been worn. One that nobody wears is left at the
  first station.
- An actor changes before their first scene if it needs a garment that someone else wears earlier,
  and after their last if someone else needs one later.
- Only helpers carry. A trip goes from one station to one other, holds any number of garments, and
  takes just its helper's walking time. A garment is carried straight to where it goes on, though a
  stop on the way might save time.
- A helper does all their walking at their pace, carrying or empty-handed, by the route that's
  quickest for them, in the plan and in the picture. A passage takes its set time for everyone.
  Actors keep the show's pace, and a garment's times are the same with any helper.
- A helper's line may have `pace` and a value after its colon, or nothing. Anything else is refused.
  So is a name that has the word `pace`, in any capitals, just before a word that starts with a
  digit or a point. `helper Jo Pace` is a name.
- Each straight stretch of a path is rounded up to a whole second, and people don't block each
  other's way.
- A path is trusted even where it crosses the stage, as behind a backcloth. So is a scene that's too
  short to cross. Otherwise nobody crosses the stage except in a scene of their own.
- Where a path and a passage join the same two places, the quicker is used.
- A wait is put down to whichever was ready last: a garment, the station or the helper, and on a tie
  the first of those. In the report, waits for the same thing add up to one item, in order of first
  wait.
- An actor's countdown runs whenever they're off stage with an entrance to come. It's red if they'll
  be late, and counts up with a plus sign once the cue has passed.
- A passage is a dashed line with a ring at each end, over the stage and the booths. It takes the
  shortest way that keeps a whole figure clear of the stage. From an end that's on the stage or
  close to it, it first goes straight out by the nearest edge. Whoever takes it goes along the line
  at a steady speed, after a quarter of a second to step from their spot, and with as long at the
  far end.
- The floor plan grows to hold its longest queue. Near the stage it's drawn to
  scale, so people and clothes at places that are close together may overlap.
- In a window of 1920 by 1080, all of the picture's text is at least 12 pixels high. A picture that
  fits that way fills any window. One that doesn't has a fixed size, and scrolls in any window.
- A rail on the floor plan has 24 hooks, less any that would be over the stage, unless its station
  is inside the stage. If it ever needs more, its last hook gives way to a count such as "+12", and
  a hook that comes free goes to the garment that has waited longest. The station's list names them
  all.
- If drawing a distant place nearer would swing its path over the stage, the path is drawn round the
  stage, and people follow it as they do a passage.
- The floor plan and the timeline cut people's names to ten characters.
- A long show may need more tries, and large costumes take longer to plan.
- A script that has two actors on stage in one garment is refused.
- Names match whatever their capitals. An actor and a helper can't have the same name.
- Times and durations go up to 24 hours, and points up to 10 km from the origin.
