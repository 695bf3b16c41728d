// Draws the clothes that wait under a booth. A full rail shows some, and counts the rest.
import markup
import ./area { Area, Pixel }
import ./figures { Holding }
import ./period { Period }
import ./reel { Reel }
import ./show { Show }
import ./slots

const rows = 4
const hooks_per_row = 6
const hook_spacing = 22
const first_row = 53

// Where a station at `at` can hang things, measured from there. One that's off the stage has no
// hook over it.
pub fn hooks(at: Pixel, stage: Area) -> List<Pixel> {
  all = List.filled_by(rows * hooks_per_row, hook => Pixel {
    x: (hook % hooks_per_row) * hook_spacing - (hooks_per_row - 1) * hook_spacing / 2,
    y: first_row + (hook / hooks_per_row) * hook_spacing,
  })

  if stage.surrounds(at) { return all }
  all.filter(hook => {
    (x, y, reach) = (at.x + hook.x, at.y + hook.y, hook_spacing / 2)
    not stage.overlaps(Area {
      left: x - reach,
      top: y - reach,
      right: x + reach,
      bottom: y + reach,
    })
  })
}

// `depth` is how far it ever reaches below the station.
pub data Rail { depth: Int, content: Html }

pub fn draw(show: Show, reel: Reel, waiting: [Holding], hooks: [Pixel]) -> Rail {
  periods = waiting.map(holding => holding.period)
  needed = slots.needed(periods)

  // If there are too few hooks, the count takes the place of the last.
  is_full = needed > hooks.size
  in_use = hooks.first_items(if is_full { max(hooks.size - 1, 0) } else { needed })

  var parts = List<Html>(), unhung = List<Period>()
  for index, turn in slots.share(periods, in_use.size) {
    period = periods[index]
    some((slot, from)) = turn else {
      unhung.push(period)
      continue
    }

    if from > period.from { unhung.push(Period { ..period, until: from }) }
    (hook, icon) = (in_use[slot], figures.icon(show.garments[waiting[index].garment]))
    hung: Html = "<g transform='translate({hook.x} {hook.y})'>{icon}</g>"
    parts.push(reel.during([Period { ..period, from }], hung))
  }

  last = hooks.first_items(needed).last() else Pixel { x: 0, y: first_row }
  if is_full {
    digits = reel.readout(7, time => {
      count = unhung.count(period => period.includes(time))
      if count > 0 { "+{count}" } else { "" }
    })

    parts.push("<g class='more' transform='translate({last.x} {last.y + 4})'>{digits}</g>")
  }

  Rail { depth: last.y + hook_spacing, content: "{parts}" }
}
