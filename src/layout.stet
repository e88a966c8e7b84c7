// Positions a strip on the page, in pixels from the origin's first lane, with y growing downward.
//
// The trunk runs straight down, with labels on its right. Each branch turns off to the right and
// down into a column of its own. Lanes that end come first, then the trunk's, then each branch's,
// so that no two lanes ever cross.
import ./strip { Strip }

const first_row_y = 84
const row_gap = 32    // From the bottom of a label to the middle of the next row.
const turn_gap = 18   // From the bottom of a label to the first lane that turns off below it.
const label_gap = 28  // From a row's last lane to its label.
const column_gap = 36
const end_room = 44  // Below a lane's last dot, for its badge.
const min_radius = 14

pub data Point { x: Int, y: Int }

pub fn Point.moved(self, right: Int, down: Int) -> Point { Point { x: @x + right, y: @y + down } }

// The room that a place's label needs. Its depth is measured down from the middle of its row.
pub data Extent { width: Int, depth: Int }

// A place's position. `lanes` are the ones that pass it, from left to right, starting at `x`.
pub data Row { x: Int, y: Int, lanes: List<Size>, extent: Extent }

// A lane's move to the right: down, around a corner, across at `y`, and around another corner.
pub data Turn { from_x: Int, to_x: Int, y: Int, first_radius: Int, second_radius: Int }

// There's a row for each place. `pitch` is the distance between neighboring lanes.
pub data Layout { rows: List<Row>, pitch: Int, width: Int, height: Int }

// A band of the page that's taken as far as `right`.
data Band { top: Int, bottom: Int, right: Int }

pub fn Layout.new(strip: Strip, extents: [Extent], pitch: Int) -> Layout {
  require extents.size == strip.places.size

  onward = onward_places(strip)
  order = depth_first(onward)
  var layout = Layout {
    rows: extents.map(extent => Row { x: 0, y: 0, lanes: [], extent }),
    pitch,
    width: 0,
    height: 0,
  }

  layout.order_lanes(strip, order)
  for place in order {
    y = if place == 0 { first_row_y } else { layout.next_row_y(place, onward[place]) }
    for next in onward[place] { layout.rows[next].y = y }
  }

  // Depth first, a column's places are consecutive, and its last one is the end of a line.
  var taken = List<Band>(), column = List<Size>()
  for place in order[1..] {
    column.push(place)
    if onward[place].is_empty() {
      layout.place_column(strip, replace(edit column, []), edit taken)
    }
  }

  layout
}

// Lists the places that follow each one. The trunk is first: the busiest way, and then the longest.
fn onward_places(strip: Strip) -> List<List<Size>> {
  var weights = List.filled(strip.places.size, (0, 0))
  for lane in strip.lanes {
    for mark in lane.marks {
      (lane_count, reach) = weights[mark.place]
      weights[mark.place] = (lane_count + 1, max(reach, lane.marks.size))
    }
  }

  var onward = List.filled(strip.places.size, List<Size>())
  for at, place in strip.places {
    if place.previous is some(previous) { onward[previous].push(at) }
  }

  for edit places in onward { places.sort_by(at => (-weights[at].0, -weights[at].1)) }

  onward
}

fn depth_first(onward: [List<Size>]) -> List<Size> {
  var order = List<Size>(), pending: List<Size> = [0]
  while pending.pop() is some(place) {
    order.push(place)
    pending.append(onward[place].reversed())
  }

  order
}

fn Layout.order_lanes(edit self, strip: Strip, order: [Size]) {
  var ending = List.filled(strip.places.size, List<Size>())
  for index, lane in strip.lanes { ending[lane.marks[lane.marks.size - 1].place].push(index) }

  for place in order {
    for index in ending[place] {
      for mark in strip.lanes[index].marks { @rows[mark.place].lanes.push(index) }
    }
  }
}

// Leaves room below a place for its label, and for the lanes that turn off there.
fn Layout.next_row_y(self, place: Size, onward: [Size]) -> Int {
  bottom = @rows[place].y + @rows[place].extent.depth
  if onward.size < 2 { return bottom + row_gap }

  turning = onward[1..].sum(next => @rows[next].lanes.size)
  bottom + turn_gap + (turning - 1) * @pitch + min_radius + row_gap
}

// Puts a column as far left as it can go while staying right of all that's already beside it.
fn Layout.place_column(edit self, strip: Strip, column: [Size], edit taken: List<Band>) {
  fork = strip.places[column[0]].previous else panic("the origin is in no column")
  var top = @rows[fork].y
  bottom = @rows[column[column.size - 1]].bottom()

  var x = 0
  for band in taken {
    if band.top < bottom and top < band.bottom { x = max(x, band.right + column_gap + @pitch / 2) }
  }

  var previous = column[0]
  for place in column {
    x += @position(previous, @rows[place].lanes[0]) * @pitch
    @rows[place].x = x
    band = Band {
      top,
      bottom: @rows[place].bottom(),
      right: @label_x(place) + @rows[place].extent.width,
    }

    taken.push(band)
    @width = max(@width, band.right)
    @height = max(@height, band.bottom)
    top = @rows[place].y
    previous = place
  }
}

fn Row.bottom(self) -> Int { @y + max(@extent.depth, end_room) }

fn Layout.position(self, place: Size, lane: Size) -> Size {
  @rows[place].lanes.find(lane) else panic("the lane passes this place")
}

// Where a lane passes a place other than the origin.
pub fn Layout.point(self, place: Size, lane: Size) -> Point {
  Point { x: @rows[place].x + @position(place, lane) * @pitch, y: @rows[place].y }
}

pub fn Layout.last_lane_x(self, place: Size) -> Int {
  @rows[place].x + (@rows[place].lanes.size - 1) * @pitch
}

pub fn Layout.label_x(self, place: Size) -> Int { @last_lane_x(place) + @pitch / 2 + label_gap }

// How a lane gets from one place to the next, or none if it goes straight down. The radii make the
// lanes of a branch turn around the same centers.
pub fn Layout.turn(self, from: Size, to: Size, lane: Size) -> Turn? {
  from_x = @point(from, lane).x
  to_x = @point(to, lane).x
  if from_x == to_x { return none }

  inset = @last_lane_x(from) - from_x
  Turn {
    from_x,
    to_x,
    y: @rows[from].y + @rows[from].extent.depth + turn_gap + inset,
    first_radius: min_radius + inset,
    second_radius: min_radius + to_x - @rows[to].x,
  }
}
