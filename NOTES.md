# Notes

## Open questions about the spec
- **Does the show wait for a late actor?** Taken as no. The script's clock runs on, so a late actor
  still exits on cue, or at once if the whole scene was missed.
- **Can an actor change without a helper?** Taken as no. Every change has exactly one helper, and a
  garment's times are those with that help.
- **Are "the exact seconds missing" those of this plan, or of the best plan possible?** Taken as
  this plan's.

## Rules that must always hold
1. Every garment is on one person, in one helper's arms or at one station.
2. Outer layers come off before inner ones, and go on after them.
3. No helper serves two changes at once, or serves one while carrying clothes somewhere else.
4. Any late entrance is reported with the exact seconds missing.
5. An actor goes on in exactly the role's costume, and takes off nothing that could have stayed on.
6. Whatever a change needs is waiting at its station when it starts, and nobody gets anywhere
   faster than they can walk.
