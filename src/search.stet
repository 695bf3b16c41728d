// Looks for good choices, by trying small alterations to them. Any choices give a plan that keeps
// the rules, so all that's at stake here is how good it is.
import random
import ./choices { Choices, Job, last_stage }
import ./needs { ChangeId, Needs }
import ./plan { Plan }
import ./rules
import ./show { ActorId, HelperId, Show }

// One climb can end in a dead end, and several short ones do better than a long one.
const climb_count = 8

// An entrance with less than this to spare is uncomfortably tight.
const comfortable_seconds = 10

// These are weighed against one second of walking.
const tight_second_weight = 5
const bare_second_weight = 10
const visit_weight = 30

// The search first outlines a plan, in which each change is just undressing and dressing. It then
// refines the best outline, by dividing changes into more stages and moving those. Refining keeps
// the outline unless it finds something better, so it never makes a plan later. Only refining
// counts the time that an actor is left bare, since reordering a change's steps is its remedy.
type Phase = outlining | refining

// Outlining gets all the tries that were asked for, and refining gets one more for every four. Its
// tries are slower, so this small share keeps it the shorter part of the search.
const tries_per_extra_try = 4

// Refining is done in rounds, each of which starts from the best of the one before.
const round_count = 4

// An outline is a dead end already, so each climb of a round may start out by getting later than
// it, by this much more than the climb before.
const leeway_seconds = 5

// The total seconds late, and then, to break ties, the bother that a plan causes.
type Cost = (Int, Int)

fn cost_of(plan: Plan, phase: Phase) -> Cost {
  late = plan.entrances.sum(entrance => entrance.seconds_missing())
  tightness = plan.entrances.sum(entrance => {
    (entrance.arrival + comfortable_seconds - entrance.cue).clamp(0, comfortable_seconds)
  })

  walking = plan.entrances.sum(entrance => entrance.walked)
    + plan.visits.sum(visit => visit.walked)
    + plan.trips.sum(trip => trip.booking.end - trip.booking.start)
  bare = if phase == :outlining { 0 } else { plan.visits.sum(visit => visit.seconds_bare) }
  (
    late,
    tightness * tight_second_weight
      + bare * bare_second_weight
      + plan.visits.size * visit_weight
      + walking,
  )
}

// `troubled` has an actor, and the number of an appearance, for each time that they're late or
// bare.
data Candidate { choices: Choices, cost: Cost, troubled: List<(ActorId, Size)> }

fn assess(show: Show, needs: Needs, take choices: Choices, phase: Phase) -> Candidate {
  proved require choices.suit(show, needs)
  claim result.choices.suit(show, needs)

  made = plan.make(show, needs, choices)
  var troubled = made.late_entrances().map(late => (late.actor, late.index))
  for visit in made.visits {
    if phase == :refining and visit.seconds_bare > 0 { troubled.push((visit.actor, visit.next)) }
  }

  Candidate { choices, cost: cost_of(made, phase), troubled }
}

// The same show always gives the same plan.
pub fn best_plan(show: Show, needs: Needs, tries: Size) -> Plan {
  claim rules.are_kept(show, needs, result)

  var choices = improve(show, needs, Choices(show, needs), :outlining, tries, seed: 0)
  tries_per_round = tries / (tries_per_extra_try * round_count)
  for round in 1..=round_count {
    choices = improve(show, needs, choices, :refining, tries_per_round, seed: round)
  }

  plan.make(show, needs, choices)
}

// The best that several climbs from `start` find, which may be `start` itself. Two calls with
// different seeds have no climb's seed in common.
fn improve(
  show: Show,
  needs: Needs,
  take start: Choices,
  phase: Phase,
  tries: Size,
  seed: Int,
) -> Choices {
  proved require start.suit(show, needs)
  claim result.suit(show, needs)

  var results = List.filled(climb_count, assess(show, needs, start, phase))
  if not needs.changes.is_empty() {
    results.parallel_each((number, edit best) => {
      leeway = if phase == :refining { number * leeway_seconds } else { 0 }
      terms = Climb { phase, tries: tries / climb_count, seed: seed * climb_count + number, leeway }
      climb(show, needs, edit best, terms)
    })
  }

  results.min_by(candidate => candidate.cost)?.choices else panic("there are several climbs")
}

data Climb { phase: Phase, tries: Size, seed: Int, leeway: Int }

// This is late-acceptance hill climbing. A worse candidate is taken if it's no worse than the one
// that was held some tries ago, which gets the search out of shallow dead ends.
fn climb(show: Show, needs: Needs, edit best: Candidate, terms: Climb) {
  proved require best.choices.suit(show, needs)
  claim best.choices.suit(show, needs)

  var current = copy best, rng = random.new(terms.seed)
  ceiling = (current.cost.0 + terms.leeway, current.cost.1)
  var history = List.filled(terms.tries / (20 * needs.changes.size) + 1, ceiling)
  for attempt in 0..terms.tries {
    var altered = copy current.choices
    for _ in 0..rng.between(1, 3) {
      // Joining stages may have made the order shorter.
      position = min(pick_position(needs, current, edit rng), altered.order.size - 1)
      if terms.phase == :refining and rng.chance(0.5) {
        restage(show, needs, edit altered, position, edit rng)
      } else {
        alter(show, needs, edit altered, position, edit rng)
      }
    }

    candidate = assess(show, needs, altered, terms.phase)
    edit earlier = history[attempt % history.size]
    if candidate.cost < best.cost { best = candidate }
    if candidate.cost <= max(current.cost, earlier) { current = candidate }
    earlier = current.cost
  }
}

// Half of the time, this is a job shortly before some trouble, where a remedy is likeliest.
fn pick_position(needs: Needs, current: Candidate, edit rng: random.Rng) -> Size {
  order = current.choices.order
  if rng.chance(0.5) and rng.choice(current.troubled) is some((actor, next)) {
    found = order.find_where(job => {
      job is :stage(id, _)
        and needs.changes[id].actor == actor
        and needs.changes[id].next == next
        and job == last_stage(current.choices.stagings, id)
    })

    if found is some(position) { return max(position + 1 - distance(edit rng), 0) }
  }

  rng.below(order.size)
}

// From 1 to 32, and usually small.
fn distance(edit rng: random.Rng) -> Int { rng.between(1, 1 << rng.between(1, 5)) }

type Alteration =
  | earlier
  | later
  | other_station_for_change
  | other_station_for_stage
  | other_helper
  | handiest_helper

fn alter(show: Show, needs: Needs, edit choices: Choices, position: Size, edit rng: random.Rng) {
  claim if (old choices).suit(show, needs) { choices.suit(show, needs) }

  job = choices.order[position]
  station = show.floor.stations[rng.below(show.floor.stations.size)]
  (id, stage) = stage_served_by(needs, choices, job)
  match Alteration.all[rng.below(Alteration.all.size)] {
    :other_station_for_change => for each in 0..choices.stagings[id].stages.size {
      choices.set_station(id, each, station)
    }
    :other_station_for_stage => choices.set_station(id, stage, station)
    :earlier => choices.shift(needs, position, -distance(edit rng))
    :later => choices.shift(needs, position, distance(edit rng))
    :other_helper => choices.set_helper(job, HelperId(rng.below(show.helpers.size)))
    :handiest_helper => choices.set_helper(job, none)
  }
}

// How a stage is split at one of its steps: not at all, with that step and what must follow it in
// the second part, or with that step and what must precede it in the first.
type Cut = whole | put_off_step | bring_step_forward

// One of these is drawn. Most are splits, since nothing else makes a new stage. A step may be
// waiting for a garment or holding one up, so the two ways are equally likely. The odd one out lets
// a stage be moved or joined as it is. Other odds would be as sound, but would give other plans.
const cuts: List<Cut> = [
  :whole,
  :put_off_step,
  :put_off_step,
  :bring_step_forward,
  :bring_step_forward,
]

// What becomes of one part of a stage, or of all of it.
type Restaging = earlier | later | with_previous | with_next

// Picks a step of the change, usually splits its stage there, and sends one of the parts away.
fn restage(show: Show, needs: Needs, edit choices: Choices, position: Size, edit rng: random.Rng) {
  claim if (old choices).suit(show, needs) { choices.suit(show, needs) }

  (id, _) = stage_served_by(needs, choices, choices.order[position])
  step = rng.below(choices.stagings[id].placings.size)
  first = choices.stagings[id].placings[step].stage
  is_split = match cuts[rng.below(cuts.size)] {
    :whole => false
    :put_off_step => choices.split(show, id, first, [step])
    :bring_step_forward =>
      choices.split(show, id, first, choices.stagings[id].not_needed_for(show, step))
  }

  last = if is_split { first + 1 } else { first }
  (first_at, last_at) =
    (choices.position_of(:stage(id, first)), choices.position_of(:stage(id, last)))
  match Restaging.all[rng.below(Restaging.all.size)] {
    :with_previous if first > 0 => choices.join(needs, id, first - 1)
    :with_next if choices.stagings[id].stages.get(last + 1)?.station is some(station) => {
      choices.set_station(id, last, station)
      choices.move(needs, last_at, choices.position_of(:stage(id, last + 1)))
      choices.join(needs, id, last)
    }
    :earlier | :with_previous => choices.shift(needs, first_at, -distance(edit rng))
    :later | :with_next => choices.shift(needs, last_at, distance(edit rng))
  }
}

fn stage_served_by(needs: Needs, choices: Choices, job: Job) -> (ChangeId, Size) {
  match job {
    :stage(id, number) => (id, number)
    :carry(id) => {
      handover = needs.handovers[id]
      (handover.to, choices.stagings[handover.to].stage_of(:on, handover.garments[0]))
    }
  }
}
