// The animated SVG as a whole.
import markup
import unicode
import ./cast { Playback }
import ./clock
import ./floor_view
import ./lateness
import ./panels { gap }
import ./plan { Plan }
import ./show { Show }

const style: Html = embed "style.html"

const header_height = 72

// The browser window that the picture has to be readable in. The smallest text is 11 units high, so
// at this many pixels to 100 units, it's 12 pixels.
const window_width = 1920
const window_height = 1080
const least_zoom = 110

pub fn draw(show: Show, plan: Plan, playback: Playback) -> Text {
  company = cast.of(show, plan, playback)
  floor = floor_view.draw(show, plan, company)
  cards = panels.cards(company)
  content_width = floor.width + gap + panels.card_width
  timeline = panels.timeline(show, plan, company, content_width)
  lists = panels.station_lists(show, plan, company.reel, content_width)

  timeline_top = header_height + max(floor.height, cards.height) + gap
  lists_top = timeline_top + timeline.height + gap
  (width, height) = (content_width + 2 * gap, lists_top + lists.height + gap)
  (shown_width, shown_height) = size_on_screen(width, height)
  clock_face = company.reel.readout(19, time => clock.text(time))
  page: Html = """
    <svg xmlns='http://www.w3.org/2000/svg' viewBox='0 0 {width} {height}' width='{shown_width}' height='{shown_height}'>
    <title>{show.title}</title>{style}
    <rect class='backdrop' width='{width}' height='{height}'/>
    <text class='title' x='{gap}' y='38'>{unicode.truncate(show.title, 50)}</text>
    <text class='faint' x='{gap}' y='59'>{lateness.headline(plan)}</text>
    <g id='clock' class='clock' transform='translate({width - gap - panels.card_width / 2} 52)'>{clock_face}</g>
    <g transform='translate({gap} {header_height})'>{floor.content}</g>
    <g transform='translate({width - gap - panels.card_width} {header_height})'>{cards.content}</g>
    <g transform='translate({gap} {timeline_top})'>{timeline.content}</g>
    <g transform='translate({gap} {lists_top})'>{lists.content}</g>
    </svg>

    """
  page.xml()
}

// A picture fills the window, unless that would shrink it too far. Then the browser has to scroll.
fn size_on_screen(width: Int, height: Int) -> (Text, Text) {
  (across, down) = ((width * least_zoom).ceil_div(100), (height * least_zoom).ceil_div(100))
  if across <= window_width and down <= window_height {
    ("100%", "100%")
  } else {
    ("{across}", "{down}")
  }
}
