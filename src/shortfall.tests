import ./fixtures
import ./needs as demands
import ./search
import ./show { Appearance, BodyPart, Garment }

// The sum in NOTES.md for each borrowed garment, worked out from the script alone. It tries every
// helper between every two stations.
fn plain_loans(show: Show, entrance: Entrance) -> List<Loan> {
  scene = show.actors[entrance.actor].appearances[entrance.index]
  var loans = List<Loan>()
  for garment in show.roles[scene.role].costume {
    var earlier = List<(ActorId, Appearance)>()
    for actor: ActorId, person in show.actors {
      for other in person.appearances {
        if other.exit.time <= entrance.cue and show.roles[other.role].costume.has(garment) {
          earlier.push((actor, other))
        }
      }
    }

    (lender, last) = earlier.max_by(wearing => wearing.1.exit.time) else continue
    if lender == entrance.actor { continue }
    changing = pinning(show, last, garment).sum(item => Int(item.seconds_off))
      + pinning(show, scene, garment).sum(item => Int(item.seconds_on))
    var sums = List<Int>()
    for helper in show.helpers {
      for from in show.floor.stations {
        for to in show.floor.stations {
          sums.push(
            last.exit.time
              + show.floor.walk(last.exit.door, from)
              + helper.floor.walk(from, to)
              + show.floor.walk(to, scene.entrance.door)
              + changing
          )
        }
      }
    }

    loans.push(Loan { garment, lender, until: last.exit.time, earliest_arrival: sums.sorted()[0] })
  }

  loans
}

// The garments of the scene's costume that can't be on while this one is off.
fn pinning(show: Show, scene: Appearance, garment: GarmentId) -> List<Garment> {
  costume = show.roles[scene.role].costume
  var found: List<GarmentId> = [garment]
  for _ in costume {
    for body_part in BodyPart.all {
      stack = costume.filter(each => show.garments[each].covers.has(body_part))
      depth = stack.find_where(each => found.has(each)) else continue
      for outer in stack[depth..] { found.push_unique(outer) }
    }
  }

  found.map(each => show.garments[each])
}

test "a loan's earliest arrival agrees with a sum from the script, and no plan beats it" (
  seed: u32,
) {
  show = fixtures.random_show(
    seed,
    each(fixtures.Limits {}, fixtures.Limits { layers: 6 }, fixtures.paced),
  )
  needs = demands.of(show)
  for plan in [search.best_plan(show, needs, 80), fixtures.random_plan(show, needs, seed)] {
    for entrance in plan.entrances {
      loans = plain_loans(show, entrance)
      expect latest_loan(show, needs, entrance)
        == loans.sorted_by(loan => -loan.earliest_arrival).first().map(loan => loan)
      expect loans.all(loan => entrance.arrival >= loan.earliest_arrival)
      expect entrance.arrival >= earliest_arrival(show, needs, entrance)
      expect 0 <= of(show, needs, entrance).seconds <= entrance.seconds_missing()
    }
  }
}
