// The few SVG elements that a poster is made of. Each takes one line of the file.
import markup
import ./direction
import ./layout { Point, Turn }
import ./text_width

const fonts = "'Liberation Sans', Arial, Helvetica, sans-serif"

pub const line_width = 8
pub const ring_radius = 9  // To the outside of its rim.

pub data Area { x: Int, y: Int, width: Int, height: Int }

pub data Font { size: Int, is_bold: Bool = false }

pub fn Font.room_for(self, words: Str) -> Int { text_width.room_for(words, @size) }

// Makes a whole file, which shows the part of the plane that `page` covers, scaled to `file_width`.
pub fn document(title: Str, page: Area, file_width: Int, content: [Html]) -> Text {
  Area { x, y, width, height } = page

  // If this were rounded down, a viewer would fit the page to the height and leave it too narrow.
  file_height = (height * file_width).ceil_div(width)
  file: Html = """
    <svg xmlns="http://www.w3.org/2000/svg" width="{file_width}" height="{file_height}" viewBox="{x} {y} {width} {height}" font-family="{fonts}">
    <title>{title}</title>
    {rectangle("paper", page, "#ffffff")}{content}</svg>

    """

  file.xml()
}

pub fn rectangle(class: Str, area: Area, fill: Str, radius: Int = 0) -> Html {
  Area { x, y, width, height } = area
  """
    <rect class="{class}" x="{x}" y="{y}" width="{width}" height="{height}" rx="{radius}" fill="{fill}"/>

    """
}

// A white disk with a colored rim.
pub fn ring(class: Str, center: Point, color: Str) -> Html {
  """
    <circle class="{class}" cx="{center.x}" cy="{center.y}" r="{ring_radius - 2}" fill="#ffffff" stroke="{color}" stroke-width="4"/>

    """
}

// A small arrow that points right. It's drawn, since a font may lack the character.
pub fn arrow(center: Point, color: Str) -> Html {
  """
    <path class="arrow" d="M {center.x - 6} {center.y} h 11 m -4 -4 l 4 4 l -4 4" fill="none" stroke="{color}" stroke-width="2"/>

    """
}

pub type Anchor = start | middle | end

// Writes one line of text, whose middle is at the height of `at`.
pub fn text(
  class: Str,
  words: Str,
  at: Point,
  font: Font,
  color: Str,
  anchor: Anchor = :start,
) -> Html {
  baseline = at.y + font.size * 36 / 100
  weight = if font.is_bold { "bold" } else { "normal" }
  """
    <text class="{class}" x="{at.x}" y="{baseline}" font-size="{font.size}" font-weight="{weight}" text-anchor="{anchor.name}" fill="{color}">{direction.marked(words)}</text>

    """
}

// Draws a line from `start` down to the height `end_y`, moving right at each turn.
pub fn downward_line(
  class: Str,
  start: Point,
  turns: [Turn],
  end_y: Int,
  color: Str,
  width: Int = line_width,
) -> Html {
  var path = "M {start.x} {start.y}"
  for turn in turns {
    Turn { from_x, to_x, y, first_radius: first, second_radius: second } = turn
    path.add(" V {y - first} A {first} {first} 0 0 0 {from_x + first} {y}")
    path.add(" H {to_x - second} A {second} {second} 0 0 1 {to_x} {y + second}")
  }

  path.add(" V {end_y}")
  """
    <path class="{class}" d="{path}" fill="none" stroke="{color}" stroke-width="{width}"/>

    """
}
