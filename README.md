# Backstage Quick Change Preview

`quickchange` plans a play's costume changes, so that a wardrobe manager can see before the dress
rehearsal which ones are too quick. You describe the backstage paths, the entrances and exits, and
each costume as layers of garments. It finds which layers can stay on, chooses where each change
happens and who helps, and has shared garments carried there beforehand. It reports every late
entrance, and saves an animated floor plan and two sheets for the crew.

## A first show

Save this as `crown.show`. Ada leaves the stage as the King, and has 12 seconds to come back as the
Cook.

    title: The Lost Crown
    stage: 4 3, 12 8
    door Left: 4 6
    door Right: 12 6
    station Booth: 1 6
    corner Back left: 2 1
    corner Back right: 14 1
    path: Left, Booth, Back left, Back right, Right
    helper Sam

    garment shirt: on 9, off 5, covers torso
    garment cloak: on 6, off 3, covers torso legs, color red
    garment apron: on 5, off 2, covers torso
    garment crown: on 3, off 2, covers head, color gold
    role King: shirt, cloak, crown
    role Cook: shirt, apron

    actor Ada
      plays King: enters 0:00 Right, exits 2:00 Left
      plays Cook: enters 2:12 Left, exits 4:00 Right

Build the program, and give it the show and a folder for the plan:

    stet build -o quickchange
    ./quickchange crown.show plan

It prints this report:

    The Lost Crown
    1 late entrance, with 4 s missing.

    2:12  Ada is 4 s late as Cook, at Left.
      Has 12 s and needs 16 s: 6 s walking, 10 s changing.
      No plan can do better.

Her shirt stays on, but she still needs 16 seconds. Move her entrance to 2:16, and the report says
"Every entrance is on time."

For a whole play, with six actors in twenty roles, try this:

    ./quickchange examples/cinderella.show plan

## Writing a show

Declare each name before you use it. Names may have spaces, but no commas or colons. A line that
starts with `#` is a comment. A point is metres across and down, and durations are whole seconds.

| Line | Meaning |
|-|-|
| `title: TEXT` | Optional. |
| `pace: 1.2` | Optional. Walking speed in metres a second, from 0.01 to 100, which is 1.2 if it's left out. |
| `stage: X Y, X Y` | Two opposite corners of the stage. |
| `scenery: X Y, X Y, …` | Optional. A line of scenery, which is only drawn. |
| `door NAME: X Y` | A way on and off the stage. |
| `station NAME: X Y` | Where clothes wait, and one actor at a time can change. |
| `corner NAME: X Y` | A bend or a junction in the paths. |
| `path: PLACE, PLACE, …` | Straight walks from each place to the next, in either direction. |
| `passage: PLACE, PLACE, SECONDS` | A walk that takes a set time for everyone, such as stairs. |
| `helper NAME` | Someone who changes actors and carries clothes, and walks at the show's pace. |
| `helper NAME: pace 2` | A helper who walks at a pace of their own, carrying or not. It takes the same values as `pace:`. Without its colon, the line is refused. |
| `garment NAME: on SECONDS, off SECONDS` | One physical item, shared by all the roles that name it. It may also have `covers` and `color`. |
| `role NAME: GARMENT, GARMENT, …` | A costume, from the innermost layer out. |
| `actor NAME` | Followed by their `plays` lines, in order of time. |
| `plays ROLE: enters TIME DOOR, exits TIME DOOR` | One stretch on stage. A time is like `12:30` or `1:12:30`. |

Everyone goes by the route that's quickest for them, so a fast helper may go round by the corners
where a slow one takes a passage. Actors keep the show's pace, and a garment's times are the same
with any helper.

A garment `covers` any of head, torso, hands, legs and feet, or all of them if you don't say. Two
garments are layers only where they cover the same part, so a hat can stay on while a shirt changes.
The colors are red, blue, green, gold, purple, orange, teal, pink, brown, silver, grey, white and
black.

## Running it

    ./quickchange SHOW FOLDER [options]

| Option | What it does | Default |
|-|-|-|
| `--tries N` | Sets how many plans to try, from 0 to 1000000000. | 200000 |
| `--from TIME` | Starts the animation at this time in the show. | 0:00 |
| `--until TIME` | Stops the animation at this time, which can't be before `--from`. | The show's end |
| `--speed N` | Plays the animation this many times faster than life, from 1 to 60. | 5 |

One of Cinderella's changes is too quick, and this lets you watch it in real time:

    ./quickchange examples/cinderella.show plan --from 4:55 --until 5:50 --speed 1

The exit code is 0 if everyone is on time, 1 if someone is late, 2 for a mistake in the input, and 3
if the output couldn't be written. After a 3, or a run that was stopped, each file is whole, but the
folder may hold files from two different plans. So run it again before you use them.

## What you get

A change is done in one or more *visits*, each at one station with one helper. An actor might put on
a gown early, for example, and come back for a crown that someone else is still wearing. The best
plan has the fewest seconds late in total, and then the least bother, such as extra visits or an
actor left bare between two. The same input always gives the same plan.

### The report

The report gives each late entrance, the seconds that it's missing in this plan, and where the time
goes. Its last line about each says how many of those seconds are certain, which means that no
amount of planning will win them back. They may come from the actor's own walking and changing, or
from a borrowed garment that can't get there in time. Then the line names the garment, as in "No
plan can do better: the script has Ben in the crown until 5:00", or "At least 4 s would be missing
in any plan: …".

### The files

The program saves three files in the folder, and replaces any from an earlier run.

- `set-out.txt` is the checklist of what to set out before the show, and where everyone starts.
- `running-order.txt` has every visit, and each helper's duties. A visit that doesn't finish its
  change ends with what's still to take off and put on. Every late entrance is marked LATE, and one
  with no change before it has an entry of its own, such as `1:00-1:46  Ada from L, with no change`.
- `floor-plan.svg` is the animated floor plan, with countdowns. Open it in a browser.

### The animation

Walking backstage, changing, carrying, the last 5 s before a cue and running late all play at the
chosen speed, with every second on the clock. Quiet times skip ahead at any speed.

A path is a broad band, and a passage is a dashed green line. A passage is drawn round the stage,
wherever it really runs, and whoever takes it follows that line. Clothes wait on a rail under each
station's booth, and the station's list at the foot of the picture names them all.

## Limits

These affect the plan:

- The plan may not be the best possible. If someone is late and the report doesn't say "No plan can
  do better", try `--tries 2000000`. A long show is likelier to need that: Cinderella ten times over
  has 57 s missing as it stands, and 50 s with those tries.
- The search spends its tries on changes that are just undressing and dressing, and then a quarter
  as many again on dividing the best of those further, which never makes the plan later. That takes
  about a second for a school play, but large costumes take longer. On four cores, 600 roles take
  about 20 s with 4 garments each, under a minute with 8, and about 90 s with 12 garments each and
  20 helpers.
- A path is trusted even where it crosses the stage, as behind a backcloth. So is a scene that's too
  short to cross. Neither gets a warning, so a mistyped point, door or time can hide a late
  entrance.
- Where a path and a passage join the same two places, the quicker is used. To time stairs, give the
  passage and leave out the path.
- A garment is carried straight to where it goes on, though a stop on the way might save time. More
  tries won't find such a plan.
- Times and durations go up to 24 hours, and points up to 10 km from the origin.

These affect only the picture:

- Every second is played for up to 30 minutes at a stretch. A longer stretch may play faster, but
  `--from` and `--until` can pick out any 30 minutes of it. The file grows with each second that's
  played, so if a show is hours behind its script, draw just a part of it.
- The stage and all that's within 6 m of it, across and down, are drawn to scale and fill the floor
  plan. Further out, the plan grows to hold the rest, and no empty stretch of floor, across or down,
  is drawn longer than a booth and a half. So a distant place is on its true side of everything
  else, but may look nearer than it is. The walk to it still takes its true time.
- In a window of 1920 by 1080, all text is at least 12 pixels high, so a large cast's picture
  scrolls.
- A rail shows up to 24 garments, and fewer if they'd hang over the stage. A full one counts the
  rest, as in "+12".
- The floor plan and the timeline cut people's names to ten characters, so give them names that
  differ early.

## How sure it is

`stet prove` checks the proofs, and `stet test --scripts` runs the tests.

### What is proved

These are proved of every plan (src/rules.stet, src/outfit.stet, and `cover_script` in
src/needs.stet):

- Between two scenes, an actor's visits take off the old costume and put on the new one, apart from
  what stays on. No step is missed or repeated, each takes its garment's time, and a visit takes off
  before it puts on.
- On each part of the body, the old costume comes off from the outside in, and then the new one goes
  on from the inside out. Nothing stays on over a layer that changes.
- So an actor's layers are always in order, and they go on in exactly the role's costume, provided
  that they start the show in the right clothes. That they do is only tested.
- No helper has two visits or trips at once, and no station has two visits at once.
- A helper has time to walk each trip, and to get from each duty to their next.
- An actor reaches a station or a door in just the time that it takes to walk from their last exit
  or visit, and a visit doesn't start before they're there.
- Each `plays` line has exactly one entrance, with the script's cue.
- An actor who enters on time exits on cue. A late one exits on cue or when they've crossed the
  stage, whichever is later, so entering a scene later never gets them out of it sooner. Crossing
  takes the straight walk between the doors, rounded up, or the scene's length if that's less.
- Every late entrance is listed once, with the exact seconds from the cue to the actor's arrival at
  the door. No other entrance is listed.

Two rules are proved in part:

- Every layer that could stay on does, unless someone else needs it in between. Finding what others
  need, and using the answer in the plan, are only tested.
- The plan has each garment with exactly one actor, helper or station at every moment. That it's
  where the visits and trips would really leave it is only tested.

The proofs cover the plan itself, and not reading the show or writing the report, sheets and
picture. They take the backstage walking times as given. They don't limit how long an actor waits,
so another plan may do better. Nor do they promise that there is a plan: a run could still stop with
a panic.

### What is checked on every run

A garment is only passed on by whoever has it, and not before they got it, and an actor's changes
come in the script's order. If one of these checks fails, the program panics before saving anything.

### What is only tested

**The rest of the plan** is acted out by a separate checker, for random shows whose changes are
split up at random (src/audit.tests). It checks where each garment starts, what each trip carries,
that visits happen at stations with their clothes waiting, what a wait is put down to, and how long
anyone is left bare. Another test checks that a slower garment gets nobody anywhere sooner, if the
stations, helpers and order are kept. That one only tries changes that are just undressing and
dressing.

**Walking times** are compared with a plain model on random floors. On random shows, each stretch of
a helper's route is timed against its passage, or against its length at their pace. A trip has to
take no longer than that helper's walk.

**The search** is tried on examples for the quality of its plans. Thirty shows are compared with
their recorded results for plain undressing and dressing, to check that dividing changes further
makes no plan later.

**The sheets, the report and the exit code** are checked by running random shows from the printed
text, with no sight of the plan (src/rehearsal.tests). The running order has to mark each late
entrance once. Other tests cover reading the show, and the report's account of where the time goes.

**The certain seconds,** and with them "No plan can do better", are tested on random plans, none of
which may beat them. A borrowed garment's are also compared with a sum that's made from the script
alone (src/shortfall.tests).

**The picture** is played frame by frame for random shows, with any start, end and speed
(src/viewer.tests). Each frame's clock, garments, layers, countdowns and timeline are compared with
the plan, and so is where people stand during a change or a scene. The timeline has to have the
right times and roles written on it, and no text may be under 12 pixels. Nobody and nothing may be
off the floor plan or under a booth. Each waiting garment has to be on its station's list, and shown
or counted on its rail, clear of the stage.

Passages have to be drawn clear of the stage, and whoever takes one has to keep to its line and its
time (src/routes.tests). Distant places, up to 10 km off, have to leave Cinderella's stage nearly
its size and its doors uncovered. No second of a stretch of up to 30 minutes may be skipped, even in
shows with long steps.

Those tests play the SVG by its own rules, and not in a browser. Nothing checks whether text fits
its space, or how the picture looks.
