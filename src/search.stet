// Looks for good choices, by trying small alterations to them. Any choices give a plan that keeps
// the rules, so all that's at stake here is how good it is.
import random
import ./choices { Choices, Job, last_stage }
import ./needs { ChangeId, Needs }
import ./plan { Entrance, Plan }
import ./rules
import ./show { HelperId, Show }

// One climb can end in a dead end, and several short ones do better than a long one.
const climb_count = 8

// An entrance with less than this to spare is uncomfortably tight.
const comfortable_seconds = 10

// These are weighed against one second of walking.
const tight_second_weight = 5
const visit_weight = 30

// The total seconds late, and then, to break ties, the bother that a plan causes.
type Cost = (Int, Int)

fn cost_of(plan: Plan) -> Cost {
  late = plan.entrances.sum(entrance => entrance.seconds_missing())
  tightness = plan.entrances.sum(entrance => {
    (entrance.arrival + comfortable_seconds - entrance.cue).clamp(0, comfortable_seconds)
  })

  walking = plan.entrances.sum(entrance => entrance.walked)
    + plan.visits.sum(visit => visit.walked)
    + plan.trips.sum(trip => trip.booking.end - trip.booking.start)
  (late, tightness * tight_second_weight + plan.visits.size * visit_weight + walking)
}

data Candidate { choices: Choices, cost: Cost, late: List<Entrance> }

fn assess(show: Show, needs: Needs, take choices: Choices) -> Candidate {
  made = plan.make(show, needs, choices)
  Candidate { choices, cost: cost_of(made), late: made.late_entrances() }
}

// The same show always gives the same plan.
pub fn best_plan(show: Show, needs: Needs, tries: Size) -> Plan {
  claim rules.are_kept(show, needs, result)

  first = assess(show, needs, Choices(show, needs))
  var results = List.filled(climb_count, first)
  if not needs.changes.is_empty() {
    results.parallel_each(
      (seed, edit best) => climb(show, needs, edit best, tries / climb_count, seed)
    )
  }

  winner = results.min_by(candidate => candidate.cost) else panic("there are several climbs")
  plan.make(show, needs, winner.choices)
}

// This is late-acceptance hill climbing. A worse candidate is taken if it's no worse than the one
// that was held some tries ago, which gets the search out of shallow dead ends.
fn climb(show: Show, needs: Needs, edit best: Candidate, tries: Size, seed: Int) {
  var current = copy best, rng = random.new(seed)
  var history = List.filled(tries / (20 * needs.changes.size) + 1, current.cost)
  for attempt in 0..tries {
    var altered = copy current.choices
    for _ in 0..rng.between(1, 3) {
      alter(show, needs, edit altered, pick_position(needs, current, edit rng), edit rng)
    }

    candidate = assess(show, needs, altered)
    edit earlier = history[attempt % history.size]
    if candidate.cost < best.cost { best = candidate }
    if candidate.cost <= max(current.cost, earlier) { current = candidate }
    earlier = current.cost
  }
}

// Half of the time, this is a job shortly before somebody is late, where a remedy is likeliest.
fn pick_position(needs: Needs, current: Candidate, edit rng: random.Rng) -> Size {
  order = current.choices.order
  if rng.chance(0.5) and rng.choice(current.late) is some(late) {
    found = order.find_where(job => {
      job is :stage(id, _)
        and needs.changes[id].actor == late.actor
        and needs.changes[id].next == late.index
        and job == last_stage(current.choices.stagings, id)
    })

    if found is some(position) { return max(position + 1 - distance(edit rng), 0) }
  }

  rng.below(order.size)
}

// From 1 to 32, and usually small.
fn distance(edit rng: random.Rng) -> Int { rng.between(1, 1 << rng.between(1, 5)) }

type Alteration = earlier | later | other_station | split_stations | other_helper | handiest_helper

fn alter(show: Show, needs: Needs, edit choices: Choices, position: Size, edit rng: random.Rng) {
  job = choices.order[position]
  station = show.floor.stations[rng.below(show.floor.stations.size)]
  (id, stage) = stage_served_by(needs, choices, job)
  match Alteration.all[rng.below(Alteration.all.size)] {
    :other_station => for each in 0..choices.stagings[id].stages.size {
      choices.set_station(id, each, station)
    }
    :split_stations => choices.set_station(id, stage, station)
    :earlier => choices.move(needs, position, max(position - distance(edit rng), 0))
    :later =>
      choices.move(needs, position, min(position + distance(edit rng), choices.order.size - 1))
    :other_helper => choices.set_helper(job, HelperId(rng.below(show.helpers.size)))
    :handiest_helper => choices.set_helper(job, none)
  }
}

fn stage_served_by(needs: Needs, choices: Choices, job: Job) -> (ChangeId, Size) {
  match job {
    :stage(id, number) => (id, number)
    :carry(id) => {
      handover = needs.handovers[id]
      (handover.to, choices.stagings[handover.to].stage_of(:on, handover.garments[0]))
    }
  }
}
