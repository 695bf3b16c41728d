// Paper dolls and their clothes. A doll stands on the origin, and is 46 units tall.
import markup
import ./custody
import ./period { Period }
import ./plan { Action, Plan }
import ./reel { Reel }
import ./show { ActorId, BodyPart, Garment, GarmentId, HelperId, Show }

table extent(body_part: BodyPart) -> (Int, Int) {
  :head  => (-51, -41)
  :torso => (-33, -17)
  :hands => (-26, -13)
  :legs  => (-18, -3)
  :feet  => (-7, 1)
}

// Under their costumes, everyone is in plain rehearsal clothes.
const body: Html = """
  <ellipse rx='11' ry='3' opacity='0.3'/>
  <path class='rehearsal' d='M-6-33h12l7 13l-3 2l-4-7v25h-5v-15h-2v15h-5v-25l-4 7l-3-2z'/>
  <g class='skin'><circle cy='-39' r='6'/><circle cx='-12' cy='-19' r='2'/><circle cx='12' cy='-19' r='2'/></g>
  """

// The more layers that a top is worn over, the lower its neckline, so that they all show.
fn shape(garment: Garment, layers_under: Int) -> Html {
  neck = min(2 + 5 * layers_under, 15)
  is_dress = garment.covers.has(:torso)
  pieces: List<Html> = BodyPart.all.filter(each => garment.covers.has(each)).map(body_part => {
    piece: Html = match body_part {
      :head => "<path d='M-9-41v-3h3l1-7h10l1 7h3v3z'/>"
      :torso => "<path d='M-4-33l4 {neck}l4 -{neck}h3l6 10l-4 2l-2-4v8h-14v-8l-2 4l-4-2l6-10z'/>"
      :hands =>
        "<path d='M-11-26l5 3l-2 4l2 2l-3 1l-1 3l-5-1l-1-4zM11-26l-5 3l2 4l-2 2l3 1l1 3l5-1l1-4z'/>"
      :legs if is_dress => "<path d='M-7-17h14l5 13h-24z'/>"
      :legs => "<path d='M-7-18h14v14h-6l-1-9l-1 9h-6z'/>"
      :feet => "<path d='M-1-6v7h-9v-3l3-1v-3zM1-6v7h9v-3l-3-1v-3z'/>"
    }

    piece
  })

  style: Literal = if garment.color == :black { "garment dark" } else { "garment" }
  "<g class='{style}' fill='{garment.color.hex}'><title>{garment.name}</title>{pieces}</g>"
}

// The garment by itself, centred on the origin and about 20 units across.
pub fn icon(garment: Garment) -> Html {
  top = garment.covers.map(body_part => extent(body_part).0).min() else panic("it covers something")
  bottom =
    garment.covers.map(body_part => extent(body_part).1).max() else panic("it covers something")
  percent = min(2000 / (bottom - top), 80)
  "<g transform='scale({F64(percent) / 100.0}) translate(0 {-(top + bottom) / 2})'>{shape(garment, 0)}</g>"
}

// A garment's time with one holder.
pub data Holding { garment: GarmentId, period: Period }

// In order of when they start.
pub fn holdings(plan: Plan, holder: custody.Holder) -> List<Holding> {
  var found = List<Holding>()
  for index, history in plan.custody.items {
    for stay in history.stays() {
      if stay.holder != holder or stay.period.until == stay.period.from { continue }
      found.push(Holding { garment: GarmentId(index), period: stay.period })
    }
  }

  found.sorted_by(holding => holding.period.from)
}

// Each garment is drawn over those that went on before it.
pub fn actor(show: Show, plan: Plan, reel: Reel, id: ActorId) -> Html {
  var worn = holdings(plan, :actor(id))
  actions = plan.visits.filter(visit => visit.actor == id).flat_map(visit => visit.actions)
  first_costume = show.roles[show.actors[id].appearances[0].role].costume
  worn.sort_by(holding => dressing_order(first_costume, actions, holding))

  var clothes = List<Html>()
  for index, holding in worn {
    tops_under = worn[..index].count(inner => {
      inner.period.includes(holding.period.from) and show.garments[inner.garment].covers.has(:torso)
    })

    clothes.push(reel.during([holding.period], shape(show.garments[holding.garment], tops_under)))
  }

  "{body}{clothes}"
}

// Times aren't enough, since several garments can go on in one second.
fn dressing_order(first_costume: [GarmentId], actions: [Action], holding: Holding) -> Int {
  step = actions.find_last_where(action => {
    action.garment == holding.garment
      and action.direction == :on
      and action.end == holding.period.from
  })

  if step is some(index) { return first_costume.size + index }
  first_costume.find(holding.garment) else panic("it was on before the show")
}

// How far above a helper's feet the middle of a garment is, with this many under it in their arms.
fn pile_height(under: Int) -> Int { 20 + 9 * under }

// No helper's armful reaches higher than this.
pub fn tallest_pile(plan: Plan) -> Int {
  pile_height((plan.trips.map(trip => trip.garments.size).max() else 0) + 1)
}

// A helper wears the crew's colour, and has whatever they're carrying piled up in their arms.
pub fn helper(show: Show, plan: Plan, reel: Reel, id: HelperId) -> Html {
  carried = holdings(plan, :helper(id))
  var pile = List<Html>()
  for index, holding in carried {
    height = pile_height(carried[..index].count(lower => lower.period == holding.period))
    item: Html = "<g transform='translate(12 {-height})'>{icon(show.garments[holding.garment])}</g>"
    pile.push(reel.during([holding.period], item))
  }

  "<g class='crew'>{body}</g>{pile}"
}
