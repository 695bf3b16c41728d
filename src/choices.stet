// The decisions that make a plan: where each change happens, in what order, and with whom.
part proofs/choices

import ./floor { PlaceId }
import ./needs { Change, ChangeId, HandoverId, Needs }
import ./show { HelperId, Show }
import ./staging { Staging }

// Each stage of a change is a job, so that other things can be done in between. A stage that only
// takes off is one visit with the next, if they're next to each other in the order and at one
// station.
pub type Job = stage(ChangeId, number: Size) | carry(HandoverId)

pub type Choices {
  pub readonly order: List<Job>,  // each job comes after those that it depends on
  pub readonly stagings: SideTable<ChangeId, Staging>,
  carriers: SideTable<HandoverId, HelperId?>,
}
  // However the jobs are moved about, every stage is done once, and in its turn.
  claim is_orderly(@order)
  claim every id: ChangeId {
    if @stagings.get(id) is some(staging) and Size.of(staging.stages.size - 1) is some(last) {
      @order.has(:stage(id, last))
    }
  }

pub spec fn is_orderly(jobs: [Job]) -> Bool {
  every position, job in jobs {
    not jobs[..position].has(job)
      and if job is :stage(id, number) and number > 0 {
        jobs[..position].has(:stage(id, number - 1))
      }
  }
}

// Every change has stages that suit it.
pub spec fn Choices.suit(self, show: Show, needs: Needs) -> Bool {
  @stagings.items.size == needs.changes.size
    and every index, change in needs.changes { @stagings.items[index].suits(show, change.layers) }
}

// Each change is at its nearest station, and is done as soon as its garments have come off stage.
pub fn Choices.new(show: Show, needs: Needs) -> Choices {
  claim result.suit(show, needs)

  stagings = SideTable<ChangeId, Staging>.filled_by(
    needs.changes,
    change => Staging(change.layers, change.nearest_station(show)),
  )

  var changes = List.filled_by(needs.changes.size, index => ChangeId(index))
  changes.sort_by(id => urgency(show, needs, needs.changes[id]))

  var queue = Queue { order: [], waiting: Set() }
  for id: HandoverId, _ in needs.handovers {
    invariant queue.is_sound(), queue.order.is_empty()

    queue.waiting.add(:carry(id))
  }

  for position, id in changes {
    invariant queue.is_sound(), queue.order.is_empty()
    invariant every done in changes[..position] { queue.has(:stage(done, 1)) }

    queue.waiting.add(:stage(id, 0))
    queue.waiting.add(:stage(id, 1))
  }

  for position, id in changes {
    invariant queue.is_sound(), every each in changes { queue.has(:stage(each, 1)) }
    invariant every done in changes[..position] { not queue.waiting.has(:stage(done, 1)) }

    queue.place(needs, stagings, :stage(id, 1))
  }

  prove every id: ChangeId { Int(id) >= needs.changes.size or changes.has(id) }
  Choices { order: take queue.order, stagings, carriers: SideTable.filled(needs.handovers, none) }
}

pub fn last_stage(stagings: SideTable<ChangeId, Staging>, id: ChangeId) -> Job {
  :stage(id, Size(stagings[id].stages.size - 1))
}

// None if the job goes to whoever is handiest.
pub fn Choices.helper_for(self, job: Job) -> HelperId? {
  match job {
    :stage(id, number) => @stagings[id].stages[number].helper
    :carry(id) => @carriers[id]
  }
}

pub fn Choices.set_helper(edit self, job: Job, helper: HelperId?) {
  match job {
    :stage(id, number) => @stagings[id].stages[number].helper = helper
    :carry(id) => @carriers[id] = helper
  }
}

pub fn Choices.set_station(edit self, id: ChangeId, stage: Size, station: PlaceId) {
  claim @stagings[id].stages[stage].station == station
  claim every show: Show {
    every needs: Needs {
      if (old self).suit(show, needs) { @suit(show, needs) }
    }
  }

  @stagings[id].stages[stage].station = station
}

fn urgency(show: Show, needs: Needs, change: Change) -> (Int, Int) {
  var possible_at: Int = change.exit(show)?.time else 0
  for handover in change.incoming {
    giver = needs.changes[needs.handovers[handover].from]
    possible_at = max(possible_at, giver.exit(show)?.time else panic("a giver has been on stage"))
  }

  (possible_at, change.entrance(show)?.time else Int.max_value())
}

// Moves a job as far as it can go towards position `to`. Going earlier, it takes along the jobs
// that it depends on.
pub fn Choices.move(edit self, needs: Needs, from: Size, to: Size) {
  if from == to { return }

  // The jobs outside this stretch stay where they are.
  (start, end) = (min(from, to), max(from, to) + 1)
  var stretch = copy @order[start..end]
  moved = stretch.remove(from - start)
  stretch.insert(to - start, moved)

  var queue = Queue { order: @order[..start], waiting: Set.of(stretch) }
  prove every job: Job { stretch.has(job) == @order[start..end].has(job) }
  prove every job: Job { queue.has(job) == @order[..end].has(job) }
  for position, job in stretch {
    invariant queue.is_sound(), every each: Job { queue.has(each) == @order[..end].has(each) }
    invariant every each in queue.waiting { stretch[position..].has(each) }

    queue.place(needs, @stagings, job)
  }

  prove every job: Job { queue.order.has(job) == @order[..end].has(job) }
  proof the_rest_can_follow(@order, end, queue.order)
  @order = queue.order + @order[end..]
}

// The same, by this many places, or to that end of the order.
pub fn Choices.shift(edit self, needs: Needs, from: Size, places: Int) {
  @move(needs, from, (from + places).clamp(0, @order.size - 1))
}

pub fn Choices.position_of(self, job: Job) -> Size { @order.find(job) else panic("it's a job") }

// Puts off some of a stage's steps until a new stage, which is the very next job. Returns false,
// and changes nothing, if that would be none of its steps or all of them.
pub fn Choices.split(edit self, show: Show, id: ChangeId, stage: Size, put_off: [Int]) -> Bool {
  claim every needs: Needs {
    if (old self).suit(show, needs) { @suit(show, needs) }
  }

  position = @position_of(:stage(id, stage))
  @stagings[id].split(show, stage, put_off)
  if @stagings[id].is_empty(stage) or @stagings[id].is_empty(stage + 1) {
    @stagings[id].join(stage)
    return false
  }

  spec before = @order
  @order = @order.map(job => renumbered(job, id, stage, 1))
  @order.insert(position + 1, :stage(id, stage + 1))
  proof splitting_is_orderly(before, @order, position, id, stage)
  true
}

// Brings the next stage forward and makes it part of this one. The two stay apart if something has
// to happen between them, such as a garment's being lent and coming back.
pub fn Choices.join(edit self, needs: Needs, id: ChangeId, stage: Size) {
  claim every show: Show {
    if (old self).suit(show, needs) { @suit(show, needs) }
  }

  (first, second) = (Job.stage(id, stage), Job.stage(id, stage + 1))
  @move(needs, @position_of(second), @position_of(first) + 1)
  @move(needs, @position_of(first), @position_of(second))
  position = @position_of(second)
  if @order[position - 1] != first { return }

  @stagings[id].join(stage)
  spec before = @order
  @order = @order.map(job => renumbered(job, id, stage, -1))
  _ = @order.remove(position)
  proof joining_is_orderly(before, @order, position, id, stage)
}

// The job's new name, once the change's stages after `stage` have moved up or down by one.
fn renumbered(job: Job, id: ChangeId, stage: Size, by: Int) -> Job {
  claim is_renumbered(job, result, id, stage, by)

  if job is :stage(change, number) and change == id and number > stage {
    :stage(id, number + by)
  } else {
    job
  }
}

// An order that's being drawn up, and the jobs that are waiting for a place in it.
data Queue { order: List<Job>, waiting: Set<Job> }

spec fn Queue.has(self, job: Job) -> Bool { @order.has(job) or @waiting.has(job) }

// The order so far is orderly, and it can be finished so that it stays that way.
spec fn Queue.is_sound(self) -> Bool {
  is_orderly(@order) and every job in @waiting {
    not @order.has(job)
      and if job is :stage(id, number) and number > 0 { @has(:stage(id, number - 1)) }
  }
}

// Gives the job the next place, after any that it depends on. This ends, since no job depends on
// itself by way of others. At first, undressing depends only on jobs that are due before the
// actor's exit, and dressing only on exits that come no later than the actor's entrance. After
// that, stages are only split and joined where they stand in a workable order.
fn Queue.place(edit self, needs: Needs, stagings: SideTable<ChangeId, Staging>, job: Job) {
  claim not @waiting.has(job), every other in @waiting { (old @waiting).has(other) }
  claim every other: Job { @has(other) == (old self).has(other) }
  claim if (old self).is_sound() { @is_sound() }

  if not @waiting.has(job) { return }
  match job {
    :stage(id, number) => {
      for incoming in needs.changes[id].incoming {
        handover = needs.handovers[incoming]
        for garment in handover.garments {
          if stagings[id].stage_of(:on, garment) != number { continue }
          giving = stagings[handover.from].stage_of(:off, garment)
          @place(needs, stagings, :carry(incoming))
          @place(needs, stagings, :stage(handover.from, giving))
        }
      }

      if number > 0 {
        @place(needs, stagings, :stage(id, number - 1))
      } else if Int(id) > 0 {
        previous = ChangeId(Int(id) - 1)
        if needs.changes[previous].actor == needs.changes[id].actor {
          @place(needs, stagings, last_stage(stagings, previous))
        }
      }
    }
    :carry(id) => {
      handover = needs.handovers[id]
      giving = handover.garments.map(garment => stagings[handover.from].stage_of(:off, garment))
      first = giving.min() else panic("a handover has a garment")
      @place(needs, stagings, :stage(handover.from, first))
    }
  }

  if @waiting.swap_remove(job) { @order.push(job) }
}
