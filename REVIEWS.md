# Reviews

## 2027-01-09, after helpers got their own pace (0e13aea)

**No bug found.** Six things that could hurt a user are listed below, for the owner to decide.

### What was tried
- 3,000 random shows, each at 0, 400 and 12,000 tries, with mixed paces, passages, ties and steps of
  0 s. A checker that shares no code with the program acted out the printed sheets and the report:
  walks, layers, where each garment is, double bookings and the seconds missing. All were sound,
  and no plan beat the seconds that another's report called certain.
- Known answers, and one thing changed at a time: Cinderella repeated up to 25 times, with an extra
  slow or fast helper, and with up to 100 useless stations. Also 700 small shows, in which those
  with a late entrance were run again with a helper or a station less, or their lines reordered.
- Odd text: markup and unusual Unicode in names, CRLF, a BOM, tabs, the file twice over or cut
  short, and numbers and paces at and past their limits.
- Files: links, a pipe, the show in the output folder, a full disk for the report, six runs at once,
  runs killed part-way, and one core against four. No file was lost or left half written.
- Shows of up to 5,000 roles, and four frames of different pictures in Chromium.

### For the owner to decide
1. **A helper never carries a garment on from a stop along the way,** so an entrance can be called
   late when it needn't be. README.md allows that the plan may not be the best, but the remedy that
   it gives, more tries, doesn't help here.

       pace: 1
       stage: 0 2, 40 8
       door L: 0 2
       door M: 20 2
       door R: 40 2
       station West: 0 0
       station Middle: 20 0
       station East: 40 0
       path: L, West, Middle, East, R
       path: M, Middle
       helper Jo: pace 2
       garment hat: on 2, off 2, covers head
       garment boots: on 2, off 2, covers feet
       role King: hat, boots
       role Page: hat
       role Cook: boots
       actor Ada
         plays King: enters 0:00 L, exits 1:00 L
       actor Ben
         plays Page: enters 1:20 M, exits 3:00 M
       actor Cy
         plays Cook: enters 1:32 R, exits 3:00 R

   The program says "Cy is 8 s late", even with `--tries 20000000`. Everyone is on time if Jo changes
   Ada at West (1:02-1:06), carries both garments to Middle (1:16), changes Ben (1:18), carries the
   boots on to East (1:28) and changes Cy (1:30). That keeps every rule in NOTES.md.

2. **A path over the stage is used without warning,** though NOTES.md says "Nobody crosses the stage
   except in a scene of their own".

       pace: 1
       stage: 4 2, 24 8
       door L: 4 4
       door R: 24 4
       station West: 2 4
       station East: 26 4
       corner NW: 2 0
       corner NE: 26 0
       path: L, West, NW, NE, East, R
       path: West, East
       helper Jo: pace 1.5
       garment smock: on 6, off 4, covers torso
       garment gown: on 10, off 5, covers torso
       garment apron: on 6, off 4, covers torso
       garment coat: on 10, off 5, covers torso
       role Maid: smock
       role Queen: gown
       role Cook: apron
       role Duke: coat
       actor Ada
         plays Maid: enters 0:00 L, exits 1:00 L
         plays Queen: enters 1:20 L, exits 3:00 L
       actor Ben
         plays Cook: enters 0:00 R, exits 1:30 R
         plays Duke: enters 1:50 R, exits 3:00 R

   The program says "Every entrance is on time", and at 1:24 Jo is in the middle of the stage, during
   Ada's and Ben's scene. Without `path: West, East`, Ben is 4 s late. It isn't counted as a bug,
   since a path that the user gave could fairly be trusted, as behind a backcloth. If so, the
   sentence in NOTES.md says too much.

3. **A pace with its colon left out becomes part of the name.** In the show above, without
   `path: West, East`, `helper Jo: pace 2` has everyone on time. `helper Jo pace 2` is accepted, walks
   at the show's pace, and gives "Ben is 14 s late", with "16 s waiting for Jo pace 2".

4. **One distant place makes the floor plan unreadable.** NOTES.md allows that close places overlap,
   but an ordinary dressing room is enough. Add `station Dressing room: 13 -25` and
   `path: Dressing room, Back rail` to Cinderella. The stage is then smaller than one booth and mostly
   hidden, and at 5:20 Esme is drawn in Left booth as she goes on by the Left door.

5. **Names are cut to 10 characters on the floor plan and the timeline.** Actors named Charlotte
   Adams and Charlotte Brown are both "Charlotte…" there.

6. **A long show needs more tries, and may need more time, than README.md suggests.** Cinderella ten
   times over, 20 minutes apart with separate actors and garments, can be done with 50 s missing.
   The program finds 57 s, and 50 s with `--tries 2000000`. At 25 times over it finds 295 s, where
   125 s is possible. Two of the 700 small shows, one with only three roles, were also 4 s worse
   than with 2,000,000 tries. "Under a minute for 600 roles" held on four cores with 4 garments a
   role (22 s) and with 8 (54 s), but not with 12 garments and 20 helpers (91 s).

## 2027-01-09, a second look at the same code (9635d20)

**No bug found.** Five more things are listed below for the owner to decide, numbered on from those
above.

### What was tried
- The ticket's "exactly the same report and files as today": 600 random shows with no helper's pace,
  against a build from before the ticket (2b8976d). All matched byte for byte, and did again with
  the show's pace written on every helper's line. With mixed paces, turning and moving the floor
  changed neither the report nor the running order. These shows share garments heavily, with gaps
  and steps of 0 s, and none panicked, at 8,000 tries or, for one in ten, at the default.
- About 360 shows built from a known plan in which everyone is on time, most with no seconds to
  spare: 6 to 30 actors, 20 to 600 roles, borrowed garments and mixed paces. The program had everyone
  on time in all of them. In the 133 where that was counted, it left nobody bare between visits.
  Many are easy: of 30 school plays, only 9 were late with `--tries 0`.
- The picture as Chromium plays it: every frame of Cinderella at speeds 1, 7 and 60 and of six random
  shows, and every seventh frame of a show of two and a half hours. The clock, each garment being
  drawn once, who is at which booth, what's being carried and the costumes on stage all agreed with
  the script and the printed sheets.
- The options at and past their limits, `--from` after the show's end, the arguments swapped or
  empty, files in UTF-16, in Latin-1 or with bare CRs, Cinderella at a pace of 0.01, and the 24 given
  cases through the built program.

### For the owner to decide
Items 7 to 10 start from this show, in which the only way round is a passage under the stage.

    pace: 1
    stage: 4 2, 24 8
    door L: 4 6
    door R: 24 6
    station West: 1 6
    station East: 27 6
    path: L, West
    path: R, East
    passage: West, East, 40
    helper Jo
    garment smock: on 6, off 4, covers torso
    garment gown: on 10, off 5, covers torso
    garment coat: on 10, off 5, covers torso
    role Maid: smock
    role Queen: gown
    role Duke: coat
    actor Ada
      plays Maid: enters 0:00 L, exits 1:00 L
      plays Queen: enters 2:30 R, exits 3:00 R
    actor Ben
      plays Duke: enters 0:00 R, exits 3:00 R

7. **Someone in a passage is drawn walking over the stage.** With `--from 1:40 --until 1:40`, Ada is
   in the middle of the stage beside Ben, during his scene, and the passage is hidden beneath it.
   Only her countdown and her card show that she isn't on. Unlike item 2, the user gave no path over
   the stage, and did just what NOTES.md advises for a long way round. It isn't counted as a bug,
   since the times are right and a passage has no shape to draw.

8. **The running order leaves out a late entrance that has no change before it.** Make Ada's second
   line `plays Maid: enters 1:10 R, exits 3:00 R`. The report says that she's 36 s late, but
   running-order.txt has only "Jo's duties: Nothing". It marks other late entrances as LATE, so a
   crew that has only the sheets could take this one to be on time.

9. **A path silently overrides a passage between the same two places.** In item 8, write
   `path: West, East, R` for `path: R, East`, as someone might who lists the whole way round and then
   gives the time of its stairs. The 40 s are never used, and Ada is 22 s late instead of 36 s.
   README.md does say that everyone goes by their quickest route.

10. **A scene that's too short to cross is accepted without warning,** as NOTES.md allows. In item 8,
    make Ada's first line `plays Maid: enters 0:59 L, exits 1:00 R`. The program says "Every entrance
    is on time", which depends on her crossing 20 m in 1 s. So a mistyped time or door can hide a
    late entrance.

11. **A large cast makes the whole picture too small to read.** It grows downwards with each person,
    and the browser shrinks it to fit the window. With 25 actors, 4 helpers and 125 roles it's 1333
    by 3090, so in a window of 1920 by 1080 the captions are under 5 pixels high. The fuller rails
    also hang down over the stage.
