// Plays an SVG's animations as a browser would, and says what can be seen at any moment.
import html

data Key { fraction: F64, value: Text }

data Element {
  tag: html.Tag,
  text: Text = "",
  children: List<Element> = [],
  display: List<Key> = [],
  motion: List<Key> = [],
}

// `seconds` is how long it takes to play once.
pub type Film { root: Element, pub readonly seconds: F64 }

pub fn load(svg: Str) -> Film {
  var open = [Element { tag: html.Tag { name: "document" } }][..].map(element => element)
  var durations = Set<Text>()
  for token in html.tokens(svg) {
    edit current = open[open.size - 1]
    match token {
      :start(tag) => if tag.get("dur") is some(duration) {
        durations.add("{duration}")
        current.animate(tag)
      } else if not tag.is_self_closing {
        open.push(Element { tag })
      } else if tag.name != "path" or tag.get("class") == "playhead" {
        current.children.push(Element { tag })
      }
      :end(name) => {
        closed = open.pop() else panic("the document is open")
        expect closed.tag.name == name
        open[open.size - 1].children.push(closed)
      }
      :text(text) => current.text += text
      :comment(_) => {}
    }
  }

  // Animations that took different times would drift apart.
  expect open.size == 1 and durations.size == 1
  Film { root: open[0], seconds: number(durations.keys()[0].trim_suffix("s")) }
}

// The pixels to a unit, in a window of 1920 by 1080. A picture is fitted into its own width and
// height, which are the window's unless it says otherwise.
pub fn Film.magnification(self) -> F64 {
  svg = @root.children[0].tag
  [_, _, width, height] =
    (svg.get("viewbox") else "").words().list() else panic("it has a view box")
  min(
    pixels(svg.get("width") else "100%", 1920.0) / number(width),
    pixels(svg.get("height") else "100%", 1080.0) / number(height),
  )
}

fn pixels(length: Str, window: F64) -> F64 {
  if length == "100%" { window } else { number(length) }
}

// The size of the style sheet's smallest text, in units.
pub fn Film.smallest_font(self) -> F64 {
  style = @root.children[0].children.first_where(child => child.tag.name == "style")
    else panic("it has a style sheet")
  style.text.split_text("font-size: ")[1..].map(rest => number(rest.cut('p').0)).min()
    else panic("it has a font size")
}

fn Element.animate(edit self, tag: html.Tag) {
  fractions = (tag.get("keytimes") else "").split(';').map(text => number(text))
  values = (tag.get("values") else "").split(';').list()

  // A browser ignores an animation that breaks any of these.
  expect fractions.size == values.size
    and fractions[0] == 0.0
    and fractions[fractions.size - 1] <= 1.0
  for index in 1..fractions.size { expect fractions[index - 1] <= fractions[index] }
  expect tag.get("repeatcount") == "indefinite"

  keys =
    List.filled_by(values.size, index => Key { fraction: fractions[index], value: values[index] })
  if tag.name == "animate" {
    expect tag.get("attributename") == "display" and tag.get("calcmode") == "discrete"
    @display = keys
  } else {
    expect tag.get("attributename") == "transform" and tag.get("type") == "translate"
    expect fractions.last() == 1.0
    @motion = keys
  }
}

fn number(text: Str) -> F64 { text.to_float() else panic("{text} isn't a number") }

// An element that's showing, and where it is on the page. Any scaling is left out.
// Only a rectangle has a width and a height, and only a line has points.
pub data Sight {
  id: Text,
  class: Text,
  text: Text,
  x: F64,
  y: F64,
  width: F64,
  height: F64,
  points: List<(F64, F64)>,
  children: List<Sight>,
}

pub fn Film.at(self, seconds: F64) -> Sight { @root.seen(seconds / @seconds, 0.0, 0.0) }

pub fn Film.floor_at(self, seconds: F64) -> Sight {
  @at(seconds).find("floor") else panic("it has a floor plan")
}

fn Element.seen(self, fraction: F64, left: F64, top: F64) -> Sight {
  (across, down) = @offset(fraction)
  (x, y) = (left + across, top + down)
  Sight {
    id: @tag.get("id") else "",
    class: @tag.get("class") else "",
    text: @text,
    x,
    y,
    width: pixels(@tag.get("width") else "0", 1920.0),
    height: pixels(@tag.get("height") else "0", 1080.0),
    points: (@tag.get("points") else "").words().map(pair => {
      (right, lower) = point(pair.replace(",", " "))
      (x + right, y + lower)
    }),
    children: @children.filter_map(child => if child.is_shown(fraction) {
      child.seen(fraction, x, y)
    } else {
      none
    }),
  }
}

fn Element.is_shown(self, fraction: F64) -> Bool {
  key = @display.last_where(each => each.fraction <= fraction)
    else return @tag.get("display") != "none"
  key.value != "none"
}

fn Element.offset(self, fraction: F64) -> (F64, F64) {
  if @motion.find_last_where(key => key.fraction <= fraction) is some(index) {
    (from, to) = (@motion[index], @motion[index + 1])
    (a, b) = (point(from.value), point(to.value))
    share = (fraction - from.fraction) / (to.fraction - from.fraction)
    return (a.0 + (b.0 - a.0) * share, a.1 + (b.1 - a.1) * share)
  }

  if (@tag.get("transform") else "").strip_prefix("translate(") is some(rest) {
    return point(rest.cut(')').0)
  }

  (x, y) = (@tag.get("x") else @tag.get("cx"), @tag.get("y") else @tag.get("cy"))
  (number(x else "0"), number(y else "0"))
}

fn point(text: Str) -> (F64, F64) {
  (x, y) = text.cut(' ')
  (number(x), number(y else ""))
}

// In the order that they're painted.
pub fn Sight.all(self, class: Str) -> List<Sight> {
  if @class.words().has(class) { return [self] }
  @children.flat_map(child => child.all(class))
}

// It and all that's in it, in the order that they're painted.
pub fn Sight.painted(self) -> List<Sight> { [self] + @children.flat_map(child => child.painted()) }

pub fn Sight.contains(self, x: F64, y: F64) -> Bool {
  @x <= x <= @x + @width and @y <= y <= @y + @height
}

// Whether the point is inside it, and not just on its edge.
pub fn Sight.surrounds(self, x: F64, y: F64) -> Bool {
  @x < x < @x + @width and @y < y < @y + @height
}

// A point at about every pixel of its line, each with its distance along the line.
pub fn Sight.trace_line(self) -> List<(F64, F64, F64)> {
  var found = List<(F64, F64, F64)>(), travelled = 0.0
  for index, (x, y) in @points {
    (next_x, next_y) = @points[min(index + 1, @points.size - 1)]
    length = (next_x - x).hypot(next_y - y)
    steps = length.to_int_clamped(1, 10_000)
    for step in 0..steps {
      share = F64(step) / F64(steps)
      found.push((x + (next_x - x) * share, y + (next_y - y) * share, travelled + length * share))
    }

    travelled += length
  }

  found
}

pub fn Sight.overlaps(self, box: Sight) -> Bool {
  @x < box.x + box.width
    and box.x < @x + @width
    and @y < box.y + box.height
    and box.y < @y + @height
}

pub fn Sight.encloses(self, box: Sight) -> Bool {
  @contains(box.x, box.y) and @contains(box.x + box.width, box.y + box.height)
}

// The element that has this id, or that's labeled by a child with this text.
pub fn Sight.find(self, name: Str) -> Sight? {
  if @id == name or @children.any(child => child.text == name) { return self }
  for child in @children {
    if child.find(name) is some(found) { return found }
  }

  none
}

pub fn Sight.texts(self) -> List<Text> {
  own: List<Text> = if @text.is_blank() { [] } else { [@text] }
  own + @children.flat_map(child => child.texts())
}

// The characters of its one readout, from left to right.
pub fn Sight.readout(self) -> Text {
  [readout] = @all("readout") else panic("it has one readout")
  readout.glyphs().sorted_by(glyph => glyph.x).map(glyph => glyph.text).join("")
}

fn Sight.glyphs(self) -> List<Sight> {
  if @text.is_blank() { @children.flat_map(child => child.glyphs()) } else { [self] }
}
