// Draws one station's poster.
import markup
import ./layout { Extent, Layout, Point }
import ./network { Names, Network, StationId }
import ./runs { Run }
import ./strip { Strip }
import ./style { Badge, NameStyle, ink, rule_color, white }
import ./svg { Area, Font }

const margin = 48
const header_height = 124
const title_gap = 40
const label_depth = 20
const lane_gap = 4     // Between the badges of neighboring lanes.
const badge_drop = 27  // From a lane's first or last dot down to its badge.

const origin_style = NameStyle {
  first: Font { size: 34, is_bold: true },
  second: Font { size: 26 },
  spacing: 38,
  first_color: white,
  second_color: white,
}

const title_style = NameStyle {
  first: Font { size: 18, is_bold: true },
  second: Font { size: 16 },
  spacing: 22,
  first_color: "#ffd45c",
  second_color: "#ffd45c",
}

const station_style = NameStyle {
  first: Font { size: 16, is_bold: true },
  second: Font { size: 14 },
  spacing: 18,
}

// The header ends at y = 0, where the lanes begin.
type Poster { title: Names, strip: Strip, names: List<Names>, badges: List<Badge>, layout: Layout }

pub fn draw(railway: Network, runs: [Run], origin: StationId) -> Text {
  strip = Strip(runs, origin)
  names = strip.places.map(place => railway.stations[place.station].names)
  badges = strip.lanes.map(lane => Badge(railway, lane.ride.service(runs)))
  extents = names.map(name => Extent { width: station_style.room_for(name), depth: label_depth })
  pitch = (badges.map(badge => badge.width()).max() else 0) + lane_gap
  title = railway.phrases.say(if strip.lanes.is_empty() { :no_trains } else { :title })
  Poster { title, layout: Layout(strip, extents, pitch), strip, names, badges }.document()
}

fn Poster.document(self) -> Text {
  left = -@layout.pitch / 2
  header_width = origin_style.room_for(@names[0]) + title_gap + title_style.room_for(@title)
  width = max(@layout.width - left, header_width)
  page = Area {
    x: left - margin,
    y: -header_height,
    width: width + 2 * margin,
    height: header_height + @layout.height + margin,
  }

  var content: List<Html> = [@header(page)]
  for place in 1..@strip.places.size { content.push(@row(place)) }
  for lane in 0..@strip.lanes.size { content.push(@lane(lane)) }

  svg.document("{@names[0].first} / {@names[0].second}", page, content)
}

fn Poster.header(self, page: Area) -> Html {
  y = -header_height / 2
  title_x = page.x + page.width - margin - title_style.room_for(@title)
  Html.join([
    svg.rectangle("header", Area { ..page, height: header_height }, ink),
    origin_style.write("origin", @names[0], Point { x: page.x + margin, y }),
    title_style.write("title", @title, Point { x: title_x, y }),
  ])
}

// A station's names, and a thin rule that leads the eye to them across the lanes.
fn Poster.row(self, place: Size) -> Html {
  row = @layout.rows[place]
  label = Point { x: @layout.label_x(place), y: row.y }
  Html.join([
    svg.rectangle(
      "rule",
      Area { x: row.x, y: row.y - 1, width: label.x - 8 - row.x, height: 2 },
      rule_color,
    ),
    station_style.write("station", @names[place], label),
  ])
}

// A departure's line, with its dots and a badge at each end.
fn Poster.lane(self, lane: Size) -> Html {
  marks = @strip.lanes[lane].marks
  badge = @badges[lane]
  start = Point { x: @layout.point(marks[1].place, lane).x, y: 0 }
  end = @layout.point(marks[marks.size - 1].place, lane).moved(0, badge_drop)

  var turns = List<layout.Turn>()
  for at in 2..marks.size {
    if @layout.turn(marks[at - 1].place, marks[at].place, lane) is some(turn) { turns.push(turn) }
  }

  dots =
    [start] + marks[1..].filter(mark => mark.has_dot).map(mark => @layout.point(mark.place, lane))
  Html.join([
    svg.downward_line("lane", start, turns, end.y, badge.color),
    Html.join(dots.map(center => svg.ring("dot", center, badge.color))),
    badge.draw(start.moved(0, badge_drop)),
    badge.draw(end),
  ])
}
