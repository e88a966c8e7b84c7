// The list below the strip, of the stations that are reached by changing.
import markup
import ./changes { Planner, reach_is_travel }
import ./label { Label, starts_from }
import ./layout { Extent, Point }
import ./network { Names, Network, StationId, is_within_reach }
import ./runs { are_runs_of }
import ./strip { Strip, is_on_strip }
import ./style { NameStyle, rule_color }
import ./svg { Area, Font }

// These are measured down from the bottom of the strip.
const divider_y = 24
const heading_y = 62
const first_row_y = 122

const row_gap = 32  // From the bottom of an entry to the middle of the next one's names.
const column_gap = 36

const heading_style = NameStyle {
  first: Font { size: 20, is_bold: true },
  second: Font { size: 17 },
  spacing: 23,
}

pub type StationList {
  heading: Names,
  pub readonly stations: List<StationId>,
  pub readonly labels: List<Label>,  // One for each station.
  extents: List<Extent>,             // One for each label.
}

// Lists the destinations that can be reached and aren't on the strip, in the order given.
pub fn StationList.new(
  railway: Network,
  planner: Planner,
  strip: Strip,
  destinations: Set<StationId>,
) -> StationList {
  proved require are_runs_of(planner.runs, railway)
  claim result.stations == destinations.keys().filter(station => {
    not is_on_strip(strip, station)
      and is_within_reach(railway, planner.origin, station, planner.max_changes)
  })

  // This follows from the first claim, but without it `Poster.new` needs a long search to prove
  // `list_is_exact`.
  claim every station: StationId {
    result.stations.has(station)
      == (destinations.has(station)
        and not is_on_strip(strip, station)
        and is_within_reach(railway, planner.origin, station, planner.max_changes))
  }

  claim every station: StationId { result.stations.count_of(station) <= 1 }

  // Each entry has its own station's names and advice.
  claim result.labels.size == result.stations.size
  claim every at, station in result.stations {
    result.labels[at] == Label(railway, planner, station, false)
  }

  claim every label in result.labels { starts_from(label, railway, planner.origin) }

  on_strip = Set.of(strip.places.map(place => place.station))
  prove every station: StationId { on_strip.has(station) == is_on_strip(strip, station) }
  prove every station: StationId {
    planner.reaches(station)
      == is_within_reach(railway, planner.origin, station, planner.max_changes)
  } by {
    reach_is_travel(railway, planner, station)
  }

  stations =
    destinations.keys().filter(station => not on_strip.has(station) and planner.reaches(station))
  labels = stations.map(station => Label(railway, planner, station, has_dot: false))
  StationList {
    heading: railway.phrases.say(:other_stations),
    extents: labels.map(label => label.extent()),
    stations,
    labels,
  }
}

// For a poster that has no list. It takes no room, and nothing of it is drawn.
pub fn StationList.empty() -> StationList {
  StationList { heading: Names { first: "", second: "" }, stations: [], labels: [], extents: [] }
}

// The least width that holds the heading and one column.
pub fn StationList.min_width(self) -> Int {
  if @labels.is_empty() { 0 } else { max(heading_style.room_for(@heading), @entry_width()) }
}

fn StationList.entry_width(self) -> Int { @extents.map(extent => extent.width).max() else 0 }

// Where each entry goes, from the list's corner. The columns are as even as they can be, since
// filling each in turn could leave the last ones empty.
fn StationList.positions(self, width: Int) -> List<Point> {
  // No entry is left out, whatever the number of columns.
  claim if width >= @entry_width() >= 0 { result.size == @extents.size }

  pitch = @entry_width() + column_gap
  columns = min((width + column_gap) / pitch, @extents.size)
  var positions = List<Point>()
  for column in 0..columns {
    left_over = @extents[positions.size..]
    var y = first_row_y
    for extent in left_over.first_items(left_over.size.ceil_div(columns - column)) {
      positions.push(Point { x: column * pitch, y })
      y += extent.depth + row_gap
    }
  }

  positions
}

pub fn StationList.height(self, width: Int) -> Int {
  var height = 0
  for at, position in @positions(width) { height = max(height, position.y + @extents[at].depth) }

  height
}

pub fn StationList.draw(self, corner: Point, width: Int) -> Html {
  require width >= @min_width()

  if @labels.is_empty() { return "" }

  divider = Area { x: corner.x, y: corner.y + divider_y, width, height: 2 }
  var parts: List<Html> = [
    svg.rectangle("divider", divider, rule_color),
    heading_style.write("heading", @heading, corner.moved(0, heading_y)),
  ]

  for at, position in @positions(width) {
    parts.push(@labels[at].draw(corner.moved(position.x, position.y)))
  }

  Html.join(parts)
}
