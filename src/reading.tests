// Reads a finished SVG as a traveler would, by what's drawn where. It knows nothing of the layout.
import ./text_width

// What the tests expect a poster to measure. These aren't the program's own constants, so that a
// slip in one of those is noticed.
pub const side_margin = 48      // From the edge of the page to what's printed on it.
pub const list_column_gap = 36  // Between the list's columns.
pub const rule_gap = 8          // From the end of a station's rule to its names.

// One line of the SVG.
pub data Element { source: Text }

pub fn elements(svg: Str) -> List<Element> { svg.lines().map(source => Element { source }) }

pub fn Element.get(self, attribute: Str) -> Str {
  (_, some(rest)) = @source.cut_text(" {attribute}=\"") else return ""
  rest.cut('"').0
}

fn number(text: Str) -> Int { text.to_int() else panic("'{text}' isn't a number") }

pub fn Element.int(self, attribute: Str) -> Int { number(@get(attribute)) }

pub fn Element.is_a(self, class: Str) -> Bool { @get("class") == class }

pub fn Element.words(self) -> Text {
  escaped = (@source.cut('>').1 else "").cut('<').0
  escaped.replace("&#39;", "'").replace("&lt;", "<").replace("&gt;", ">").replace("&amp;", "&")
}

pub data Bounds { left: Int, top: Int, right: Int, bottom: Int }

pub fn Bounds.width(self) -> Int { @right - @left }

pub fn Bounds.height(self) -> Int { @bottom - @top }

pub fn Bounds.touches(self, other: Bounds) -> Bool {
  @left < other.right and other.left < @right and @top < other.bottom and other.top < @bottom
}

pub fn Bounds.holds(self, inner: Bounds) -> Bool {
  @left <= inner.left and inner.right <= @right and @top <= inner.top and inner.bottom <= @bottom
}

pub fn Bounds.grown(self, border: Int) -> Bounds { around(@left, @top, @right, @bottom, border) }

// The bounds of a rectangle, a dot or a text.
pub fn Element.bounds(self) -> Bounds {
  if @source.starts_with("<circle") {
    radius = @int("r") + @int("stroke-width") / 2
    return around(@int("cx"), @int("cy"), @int("cx"), @int("cy"), radius)
  }

  x = @int("x")
  y = @int("y")
  if @source.starts_with("<rect") {
    return around(x, y, x + @int("width"), y + @int("height"), 0)
  }

  size = @int("font-size")
  width = text_width.room_for(@words(), size)
  left = match @get("text-anchor") {
    "middle" => x - width / 2
    "end" => x - width
    else => x
  }

  around(left, y - size * 8 / 10, left + width, y + size * 2 / 10, 0)
}

// Where an element puts paint. The file's title and the arrows have none that's counted.
pub fn Element.paint(self) -> List<Bounds> {
  if @get("class") is "" | "arrow" { return [] }

  if @get("d") == "" { [@bounds()] } else { @pieces(is_squared: false) }
}

// The color at an element's outside.
pub fn Element.color(self) -> Str {
  if @get("stroke") == "" { @get("fill") } else { @get("stroke") }
}

// How far apart two colors look, as WCAG measures it: from 1 for the same to 21 for black on white.
pub fn contrast(a: Str, b: Str) -> F64 {
  ratio = (light_of(a) + 0.05) / (light_of(b) + 0.05)
  if ratio < 1.0 { 1.0 / ratio } else { ratio }
}

fn light_of(color: Str) -> F64 {
  [red, green, blue] = color[1..].bytes.chunks(2).map(hex => {
    level = F64(hex.parse_digits(16) else panic("not hex")) / 255.0
    if level <= 0.04045 { level / 12.92 } else { ((level + 0.055) / 1.055).pow(2.4) }
  }) else panic("{color} isn't a color")

  0.2126 * red + 0.7152 * green + 0.0722 * blue
}

expect contrast("#000000", "#ffffff").to_fixed(2) == "21.00"
expect contrast("#ffffff", "#767676").to_fixed(2) == "4.54"

fn around(left: Int, top: Int, right: Int, bottom: Int, border: Int) -> Bounds {
  Bounds { left: left - border, top: top - border, right: right + border, bottom: bottom + border }
}

// The bounds of each piece of a lane, in order. With `is_squared`, its corners are right angles.
pub fn Element.pieces(self, is_squared: Bool) -> List<Bounds> {
  words = @get("d").words().list()
  border = @int("stroke-width") / 2
  var pieces = List<Bounds>(), x = number(words[1]), y = number(words[2])
  for at, word in words {
    (to_x, to_y) = match word {
      "V" => (x, number(words[at + 1]))
      "H" => (number(words[at + 1]), y)
      "A" => (number(words[at + 6]), number(words[at + 7]))
      else => continue
    }

    expect x <= to_x and y <= to_y  // A lane never goes back on itself.
    if word == "A" and is_squared {
      (corner_x, corner_y) = if words[at + 5] == "0" { (x, to_y) } else { (to_x, y) }
      pieces.push(around(x, y, corner_x, corner_y, border))
      pieces.push(around(corner_x, corner_y, to_x, to_y, border))
    } else {
      pieces.push(around(x, y, to_x, to_y, border))
    }

    x = to_x
    y = to_y
  }

  pieces
}

// A service's code, and the color of the plate that it's written on.
pub data Plate { code: Text, color: Text }

fn plates_in(drawing: [Element], area: Bounds) -> List<Plate> {
  texts_in(drawing, "code", area).map(code => {
    plate = drawing.last_where(badge => badge.is_a("badge") and badge.bounds().holds(code.anchor()))
      else panic("{code.words()} has no plate")

    Plate { code: code.words(), color: plate.get("fill") }
  })
}

// A station as it's shown: where its rule is, its two names, and its note's plates, arrows and
// words.
pub data Sign {
  rule: Bounds,
  names: List<Text>,
  is_bold: Bool,
  plates: List<Plate>,
  arrow_count: Int,
  note: List<Text>,
}

pub fn signs(drawing: [Element]) -> List<Sign> {
  drawing.filter(element => element.is_a("rule")).map(rule => sign_at(drawing, rule.bounds()))
}

// The list's entries, down each column and then to the right. They have no rules, so each is given
// an empty one, where a rule would end.
pub fn listed(drawing: [Element]) -> List<Sign> {
  if not drawing.any(element => element.is_a("divider")) { return [] }

  below = Bounds { ..view(drawing), top: area_of(drawing, "divider").bottom }
  names = texts_in(drawing, "station", below).sorted_by(name => name.int("x"))
  names.chunks(2).map(pair => {
    x = pair[0].int("x") - rule_gap
    y = pair[0].int("y") + 3
    sign_at(drawing, around(x, y, x, y, 0))
  })
}

// The same entries, a column at a time.
pub fn list_columns(drawing: [Element]) -> List<List<Sign>> {
  listed(drawing).chunks_by(sign => sign.rule.right).map(column => copy column)
}

fn sign_at(drawing: [Element], rule: Bounds) -> Sign {
  names = texts_in(drawing, "station", around(rule.right, rule.top, rule.right, rule.top, 20))
  area = note_area(drawing, rule)
  Sign {
    rule,
    names: names.map(name => name.words()),
    is_bold: names[0].get("font-weight") == "bold",
    plates: plates_in(drawing, area),
    arrow_count: arrow_count(drawing, area),
    note: note_words(drawing, area),
  }
}

// Counts a note's arrows. Each has to be between the next two badges, with its head at its right
// end.
fn arrow_count(drawing: [Element], area: Bounds) -> Int {
  var middles = List<Int>()
  for arrow in drawing.filter(element => element.is_a("arrow")) {
    ["M", x, y, "h", shaft, "m", _, _, "l", barb, ..] =
      arrow.get("d").words().list() else panic("{arrow.source} isn't an arrow")
    if not area.holds(around(number(x), number(y), number(x), number(y), 0)) { continue }

    expect number(shaft) > 0 and number(barb) > 0
    middles.push(number(x) + number(shaft) / 2)
  }

  codes = texts_in(drawing, "code", area)
  for at, x in middles.sorted() {
    expect codes[at].bounds().right < x < codes[at + 1].bounds().left
  }

  middles.size
}

// A note's words begin in its area, and go on down for as long as one line closely follows another.
fn note_words(drawing: [Element], area: Bounds) -> List<Text> {
  var words = List<Text>(), limit = area.bottom
  for text in texts_in(drawing, "note", Bounds {
    ..area,
    left: area.right - 10,
    bottom: view(drawing).bottom,
  }) {
    if text.int("y") > limit { break }
    words.push(text.words())
    limit = text.int("y") + 20
  }

  words
}

// A note begins right under the names, with a badge or with its words. The area reaches to where
// its words start, and is just that first spot if there's no note.
fn note_area(drawing: [Element], rule: Bounds) -> Bounds {
  start = around(rule.right, rule.top + 22, rule.right + 10, rule.top + 54, 0)
  if not drawing.any(element => element.is_a("badge") and element.bounds().touches(start)) {
    return start
  }

  words = drawing.filter(text => {
    text.is_a("note") and text.int("x") > start.left and start.top < text.int("y") < start.bottom
  })

  Bounds {
    ..start,
    right: words.map(text => text.int("x")).min() else panic("a note has no words"),
  }
}

// The part of the plane that a viewer shows.
pub fn view(drawing: [Element]) -> Bounds {
  [x, y, width, height] =
    drawing[0].get("viewBox").words().map(word => number(word)) else panic("no view")
  around(x, y, x + width, y + height, 0)
}

pub fn area_of(drawing: [Element], class: Str) -> Bounds {
  (drawing.first_where(element => element.is_a(class)) else panic("there's no {class}")).bounds()
}

// What's drawn between the title and the list or the key.
pub fn strip_in(drawing: [Element]) -> [Element] {
  title = drawing.find_last_where(element => element.is_a("title")) else panic("there's no title")
  end = drawing.find_where(element => element.get("class") is "divider" | "panel")
    else panic("there's no key")

  drawing[title + 1..end]
}

// The point that a text is set from.
fn Element.anchor(self) -> Bounds { around(@int("x"), @int("y"), @int("x"), @int("y"), 0) }

// The texts in an area as they're read, downward and then to the right, whatever the file's order.
fn texts_in(drawing: [Element], class: Str, area: Bounds) -> List<Element> {
  drawing
    .filter(text => text.is_a(class) and area.holds(text.anchor()))
    .sorted_by(text => (text.int("y"), text.int("x")))
}

pub fn words_in(drawing: [Element], class: Str, area: Bounds) -> List<Text> {
  texts_in(drawing, class, area).map(text => text.words())
}

// A lane's plates from top to bottom, and the signs that it passes, with whether each has a dot.
pub data Line {
  color: Text,
  plates: List<Plate>,
  dot_colors: List<Text>,
  passed: List<(Sign, Bool)>,
}

pub fn lines(drawing: [Element], all_signs: [Sign]) -> List<Line> {
  dots =
    drawing.filter(element => element.is_a("dot")).map(dot => (dot.bounds(), dot.get("stroke")))
  drawing.filter(element => element.is_a("lane")).map(lane => {
    var line = Line { color: lane.get("stroke"), plates: [], dot_colors: [], passed: [] }
    for piece in lane.pieces(is_squared: false) {
      line.plates.append(plates_in(drawing, piece))
      for (dot, color) in dots {
        if dot.touches(piece) { line.dot_colors.push(color) }
      }

      for sign in all_signs.sorted_by(each_sign => each_sign.rule.top) {
        if not sign.rule.touches(piece) { continue }
        crossing = Bounds { ..sign.rule, left: piece.left, right: piece.right }
        line.passed.push((sign, dots.any(((dot, _)) => dot.holds(crossing))))
      }
    }

    line
  })
}

pub type Symbol = service(Plate) | bare_line | dot | highlighted_dot

// The symbols on the key's panel, in reading order, each with the words that are next to its right.
pub fn key_entries(drawing: [Element]) -> List<(Symbol, List<Text>)> {
  panel = area_of(drawing, "panel")
  badges = drawing.filter(element => element.is_a("badge")).map(badge => badge.bounds())
  samples = drawing.filter(element => element.is_a("sample") and element.get("d") != "")
  spots = badges + samples.flat_map(sample => sample.pieces(is_squared: false))
  spots
    .filter(spot => panel.holds(spot))
    .sorted_by(spot => (spot.top + spot.bottom, spot.left))
    .map(spot => {
      row = Bounds {
        left: spot.right,
        top: spot.top - 8,
        right: panel.right,
        bottom: spot.bottom + 8,
      }

      nearest = texts_in(drawing, "key", row).map(text => text.int("x")).min() else row.left
      (symbol_at(drawing, spot), words_in(drawing, "key", Bounds { ..row, right: nearest }))
    })
}

fn symbol_at(drawing: [Element], spot: Bounds) -> Symbol {
  if plates_in(drawing, spot) is [plate] { return :service(plate) }

  has_dot =
    drawing.any(dot => dot.is_a("sample") and dot.get("r") != "" and dot.bounds().touches(spot))
  has_halo = drawing.any(halo => halo.is_a("halo") and halo.bounds().touches(spot))
  expect has_dot or not has_halo
  if has_halo { :highlighted_dot } else if has_dot { :dot } else { :bare_line }
}
