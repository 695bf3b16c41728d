// The animated SVG as a whole.
import markup
import unicode
import ./cast { Playback }
import ./clock
import ./floor_view
import ./lateness
import ./plan { Plan }
import ./show { Show }

const style: Html = embed "style.html"

const gutter = 16
const header_height = 72

pub fn draw(show: Show, plan: Plan, playback: Playback) -> Text {
  company = cast.of(show, plan, playback)
  width = floor_view.width + 2 * gutter
  height = header_height + floor_view.height + gutter
  clock_face = company.reel.readout(19, time => clock.text(time))
  page: Html = """
    <svg xmlns='http://www.w3.org/2000/svg' viewBox='0 0 {width} {height}'>
    <title>{show.title}</title>{style}
    <rect class='backdrop' width='{width}' height='{height}'/>
    <text class='title' x='{gutter}' y='38'>{unicode.truncate(show.title, 50)}</text>
    <text class='faint' x='{gutter}' y='59'>{lateness.headline(plan)}</text>
    <g id='clock' class='clock' transform='translate({floor_view.width - 40} 52)'>{clock_face}</g>
    <g transform='translate({gutter} {header_height})'>{floor_view.draw(show, plan, company)}</g>
    </svg>

    """
  page.xml()
}
