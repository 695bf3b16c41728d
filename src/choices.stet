// The decisions that make a plan: where each change happens, in what order, and with whom.
import ./floor { PlaceId }
import ./needs { Change, ChangeId, HandoverId, Needs }
import ./show { HelperId, Show }

// A change is two jobs, so that an actor can give up a garment before their next one is free. If
// they're next to each other in the order, and at one station, they're done in one visit.
pub type Job = undress(ChangeId) | dress(ChangeId) | carry(HandoverId)

pub data Stations { undress: PlaceId, dress: PlaceId }

pub type Choices {
  pub readonly change_count: Size,
  pub readonly order: List<Job>,  // each job comes after those that it depends on
  pub stations: SideTable<ChangeId, Stations>,
  pub helpers: Map<Job, HelperId>,  // a job that isn't here goes to whoever is handiest
}
  // However the jobs are moved about, every change is done once, and undressing comes first.
  claim is_orderly(@order)
  claim every id: ChangeId { Int(id) >= @change_count or @order.has(:dress(id)) }

pub spec fn is_orderly(jobs: [Job]) -> Bool {
  every position, job in jobs {
    not jobs[..position].has(job) and if job is :dress(id) { jobs[..position].has(:undress(id)) }
  }
}

// Each change is at its nearest station, and is done as soon as its garments have come off stage.
pub fn Choices.new(show: Show, needs: Needs) -> Choices {
  stations = needs.changes.map(change => {
    nearest = change.nearest_station(show)
    Stations { undress: nearest, dress: nearest }
  })

  var changes = List.filled_by(needs.changes.size, index => ChangeId(index))
  changes.sort_by(id => urgency(show, needs, needs.changes[id]))
  order = with_prerequisites(needs, changes.map(id => Job.dress(id)))
  Choices {
    change_count: changes.size,
    order,
    stations: SideTable { items: stations },
    helpers: Map(),
  }
}

fn urgency(show: Show, needs: Needs, change: Change) -> (Int, Int) {
  var possible_at: Int = change.exit(show)?.time else 0
  for handover in change.incoming {
    giver = needs.changes[needs.handovers[handover].from]
    possible_at = max(possible_at, giver.exit(show)?.time else panic("a giver has been on stage"))
  }

  (possible_at, change.entrance(show)?.time else Int.max_value())
}

// Moves a job as far as it can go towards position `to`. Going earlier, it takes along the jobs
// that it depends on.
pub fn Choices.move(edit self, needs: Needs, from: Size, to: Size) {
  job = @order.remove(from)
  @order.insert(to, job)
  @order = with_prerequisites(needs, @order)
}

// Keeps the order of `jobs`, except that what a job depends on is brought in just ahead of it.
fn with_prerequisites(needs: Needs, jobs: [Job]) -> List<Job> {
  claim is_orderly(result), every job in jobs { result.has(job) }

  var placed = Set<Job>()
  for position, job in jobs {
    invariant is_orderly(placed.keys()), every done in jobs[..position] { placed.has(done) }

    place(needs, job, edit placed)
  }

  placed.keys()
}

// This ends, since undressing depends only on jobs that are due before the actor's exit, and
// dressing only on exits that come no later than the actor's entrance.
fn place(needs: Needs, job: Job, edit placed: Set<Job>) {
  claim placed.has(job), every other in old placed { placed.has(other) }
  claim if is_orderly((old placed).keys()) { is_orderly(placed.keys()) }

  if placed.has(job) { return }
  match job {
    :undress(id) => if Int(id) > 0 {
      previous = ChangeId(Int(id) - 1)
      if needs.changes[previous].actor == needs.changes[id].actor {
        place(needs, :dress(previous), edit placed)
      }
    }
    :dress(id) => {
      for handover in needs.changes[id].incoming { place(needs, :carry(handover), edit placed) }
      place(needs, :undress(id), edit placed)
    }
    :carry(id) => place(needs, :undress(needs.handovers[id].from), edit placed)
  }

  spec before = placed.keys()
  prove if job is :dress(id) { before.has(:undress(id)) }
  placed.add(job)
  prove placed.keys() == if before.has(job) { before } else { before + [job] }
}
