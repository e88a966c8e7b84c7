// The colors, fonts and small symbols that the parts of a poster share.
import colors
import markup
import ./layout { Point, Turn }
import ./network { Names, Network, ServiceId }
import ./svg { Anchor, Area, Font }

pub const ink = "#16233b"
pub const soft_ink = "#4b566b"
pub const rule_color = "#d3d8e0"
pub const white = "#ffffff"
pub const yellow = "#ffd45c"

// How two names are set, one above the other.
pub data NameStyle {
  first: Font,
  second: Font,
  spacing: Int,
  first_color: Text = ink,
  second_color: Text = soft_ink,
  anchor: Anchor = :start,
}

pub fn NameStyle.room_for(self, names: Names) -> Int {
  max(@first.room_for(names.first), @second.room_for(names.second))
}

// Writes both names anchored at `at`, and centered on its height. A phrase may have only a first.
pub fn NameStyle.write(self, class: Str, names: Names, at: Point) -> Html {
  if names.second.is_empty() {
    return svg.text(class, names.first, at, @first, @first_color, @anchor)
  }

  first = svg.text(class, names.first, at.moved(0, -@spacing / 2), @first, @first_color, @anchor)
  second = svg.text(class, names.second, at.moved(0, @spacing / 2), @second, @second_color, @anchor)
  "{first}{second}"
}

// The highlight behind a dot where a change is suggested.
pub fn halo(center: Point) -> Html { disk("halo", center, 15, yellow) }

fn disk(class: Str, center: Point, radius: Int, color: Str) -> Html {
  area = Area { x: center.x - radius, y: center.y - radius, width: 2 * radius, height: 2 * radius }
  svg.rectangle(class, area, color, radius)
}

// Puts a shape on a slightly larger dark one, if its color alone would be lost on the paper.
fn edged(color: Str, shape: Html, edge: Html) -> Html {
  if contrast_with_white(color) < 2.0 { "{edge}{shape}" } else { shape }
}

// A service's line.
pub fn line(start: Point, turns: [Turn], end_y: Int, color: Str) -> Html {
  edge = svg.downward_line("edge", start, turns, end_y, soft_ink, svg.line_width + 2)
  edged(color, svg.downward_line("lane", start, turns, end_y, color), edge)
}

// A stop on a service's line.
pub fn dot(center: Point, color: Str) -> Html {
  edged(color, svg.ring("dot", center, color), disk("edge", center, svg.ring_radius + 1, soft_ink))
}

// A service's code on its color, which identifies it even to people who can't tell colors apart.
pub data Badge { service: ServiceId, code: Text, color: Text }

const badge_font = Font { size: 12, is_bold: true }
const badge_height = 20

// Whether a badge has its own service's code and color.
pub spec fn is_true_badge(badge: Badge, railway: Network) -> Bool {
  service = railway.services.get(Int(badge.service)) else return false
  badge.code == service.code and badge.color == service.color
}

pub fn Badge.new(railway: Network, id: ServiceId) -> Badge {
  claim result.service == id and is_true_badge(result, railway)

  service = railway.services[id]
  Badge { service: id, code: service.code, color: service.color }
}

pub fn Badge.width(self) -> Int {
  max(badge_font.room_for(@code) + 4, badge_height).round_up(2)
}

pub fn Badge.draw(self, center: Point) -> Html {
  width = @width()
  area = Area {
    x: center.x - width / 2,
    y: center.y - badge_height / 2,
    width,
    height: badge_height,
  }

  around = Area { x: area.x - 1, y: area.y - 1, width: width + 2, height: badge_height + 2 }
  edge = svg.rectangle("edge", around, soft_ink, radius: 5)
  plate = edged(@color, svg.rectangle("badge", area, @color, radius: 4), edge)
  code =
    svg.text("code", @code, center, badge_font, if is_light(@color) { ink } else { white }, :middle)
  "{plate}{code}"
}

// How well a color and white stand out from each other, by WCAG's measure, from 1 to 21.
fn contrast_with_white(color: Str) -> F64 {
  rgb = colors.parse(color) else panic("a color is #rrggbb")
  luminance = 0.2126 * light(rgb.red()) + 0.7152 * light(rgb.green()) + 0.0722 * light(rgb.blue())
  1.05 / (luminance + 0.05)
}

fn light(channel: u8) -> F64 { colors.srgb_to_linear(F64(channel) / 255.0) }

// Whether a color is too light for white text.
fn is_light(color: Str) -> Bool { contrast_with_white(color) < 3.0 }

expect is_light("#ffd400") and not is_light("#1668B8")
