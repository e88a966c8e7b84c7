// Draws one station's poster.
part poster_rules, proofs/poster

import markup
import ./changes { MaxChanges, Planner }
import ./direction
import ./key { Key, explains }
import ./label { Label, Note, is_good_advice, starts_from }
import ./layout { Layout, Point, Turn }
import ./network {
  Names, Network, ServiceId, StationId, carries, has_direct_train, is_within_reach,
}
import ./runs { Ride, Run, are_runs_of, fit_in_memory, goes, offer_has_ride }
import ./station_list { StationList }
import ./strip {
  Strip, dot_is_offered, dotted_is_direct, has_dot_at, is_dotted, is_on_strip, is_true_lane,
}
import ./style { Badge, NameStyle, ink, is_true_badge, rule_color, white, yellow }
import ./svg { Area, Font }

pub type Width = Int where 400 <= it <= 10_000

// What the command line chooses for every poster.
pub data Settings { changes: MaxChanges? = none, width: Width? = none }

// Without --changes there's no list, but a skipped station can still have a journey with a change.
const default_max_changes: MaxChanges = 1

const margin = 48
const header_height = 124
const title_gap = 40
const key_gap = 24  // Above the key's panel, and inside its top and bottom.
const key_color = "#eef1f5"
const lane_gap = 4     // Between the badges of neighboring lanes.
const badge_drop = 27  // From a lane's first or last dot down to its badge.

const origin_style = NameStyle {
  first: Font { size: 34, is_bold: true },
  second: Font { size: 26 },
  spacing: 38,
  first_color: white,
  second_color: white,
}

const title_style = NameStyle {
  first: Font { size: 18, is_bold: true },
  second: Font { size: 16 },
  spacing: 22,
  first_color: yellow,
  second_color: yellow,
  anchor: :end,
}

// The header ends at y = 0, where the lanes begin.
type Poster {
  origin: Names,
  title: Names,
  strip: Strip,
  labels: List<Label>,  // One for each place.
  badges: List<Badge>,  // One for each lane.
  interchanges: Set<StationId>,
  layout: Layout,
  others: StationList,
  key: Key,
}

pub fn draw(
  railway: Network,
  runs: [Run],
  origin: StationId,
  settings: Settings = Settings {},
) -> Text {
  proved require are_runs_of(runs, railway)

  // The file has the width that's asked for, and is never enlarged to it. With none, it isn't
  // scaled.
  claim svg.document returned _
  claim before svg.document(_, page, file_width, _) {
    file_width == (settings.width else page.width) and file_width <= page.width
  }

  Poster(railway, runs, origin, settings.changes).document(settings.width)
}

// Works out all that a poster says. What's left for `document` is to draw it.
fn Poster.new(railway: Network, runs: [Run], origin: StationId, changes: MaxChanges?) -> Poster {
  proved require are_runs_of(runs, railway)

  // These rules are in poster_rules.stet.
  claim lanes_are_trains(result, railway, runs, origin)
  claim dots_are_true(result, railway, origin) by { lanes_give_dots(result, railway, runs, origin) }

  claim names_are_true(result, railway, origin)
  claim has_dot_or_note(result, origin)
  claim notes_are_good(result, railway, origin, changes) by {
    dotted_places_are_direct(result, railway, runs, origin)
  }

  claim direct_trains_are_shown(result) by {
    dots_show_direct_trains(result, railway, origin, changes)
  }

  claim first_changes_are_shown(result)
  claim list_is_exact(result, railway, origin, changes)
  claim list_needs_changes(result, railway, origin)
  claim key_is_exact(result, railway)

  // The strip, its labels and the list are kept as they're made, so their own claims hold too.
  claim result.strip == Strip(runs, origin)
  claim every at, place in result.strip.places {
    result.labels[at] == Label(
      railway,
      Planner(railway, runs, origin, allowed_changes(changes)),
      place.station,
      result.strip.dotted_places().has(at),
    )
  }

  claim if changes is some(max_changes) {
    result.others == StationList(
      railway,
      Planner(railway, runs, origin, max_changes),
      result.strip,
      railway.destinations,
    )
  }

  strip = Strip(runs, origin)
  planner = Planner(railway, runs, origin, changes else default_max_changes)
  dotted = strip.dotted_places()
  labels = List.filled_by(strip.places.size, at => {
    Label(railway, planner, strip.places[at].station, has_dot: dotted.has(at))
  })

  others = match changes {
    some(_) => StationList(railway, planner, strip, railway.destinations)
    none => StationList.empty()
  }

  printed = labels + others.labels
  prove is_on_strip(strip, origin)
  prove every label in printed { starts_from(label, railway, origin) }
  interchanges = first_changes(printed)
  badges = strip.lanes.map(lane => Badge(railway, lane.ride.service(runs)))
  services = services_on(badges, printed)

  pitch = (badges.map(badge => badge.width()).max() else 0) + lane_gap
  Poster {
    origin: railway.stations[origin].names,
    title: railway.phrases.say(if strip.lanes.is_empty() { :no_trains } else { :title }),
    layout: Layout(strip, labels.map(label => label.extent()), pitch),
    key: Key(railway, services, has_changes: not interchanges.is_empty()),
    interchanges,
    strip,
    labels,
    others,
    badges,
  }
}

fn first_changes(labels: [Label]) -> Set<StationId> {
  claim every station: StationId {
    result.has(station) == any label in labels { label.legs().first()?.end == station }
  }

  Set.of(labels.filter_map(label => label.legs().first()?.end))
}

// The services of the lanes and of the journeys, in the file's order.
fn services_on(badges: [Badge], labels: [Label]) -> List<ServiceId> {
  claim every id: ServiceId { result.has(id) == has_badge(badges, labels, id) }

  var services = Set.of(badges.map(badge => badge.service))
  for at, label in labels {
    invariant every id: ServiceId { services.has(id) == has_badge(badges, labels[..at], id) }

    services.extend(label.legs().map(leg => leg.badge.service))
  }

  services.keys().sorted()
}

// A poster that needs more than `file_width` is laid out at the width that it needs, and scaled
// down.
fn Poster.document(self, file_width: Width?) -> Text {
  left = -@layout.pitch / 2
  header_width = origin_style.room_for(@origin) + title_gap + title_style.room_for(@title)
  needed = max(max(@layout.width - left, header_width), max(@others.min_width(), @key.column_width))
  width = if file_width is some(given) { max(needed, given - 2 * margin) } else { needed }
  panel = Area {
    x: left - margin,
    y: @layout.height + @others.height(width) + key_gap,
    width: width + 2 * margin,
    height: @key.height(width) + 2 * key_gap,
  }

  page = Area { ..panel, y: -header_height, height: header_height + panel.y + panel.height }

  var content: List<Html> = [@header(page)]
  for place in 1..@strip.places.size { content.push(@row(place)) }
  for lane in 0..@strip.lanes.size { content.push(@halos(lane)) }
  for lane in 0..@strip.lanes.size { content.push(@lane(lane)) }

  content.push(@others.draw(Point { x: left, y: @layout.height }, width))
  content.push(svg.rectangle("panel", panel, key_color))
  content.push(@key.draw(Point { x: left, y: panel.y + key_gap }, width))
  both_names = "{direction.marked(@origin.first)} / {direction.marked(@origin.second)}"
  svg.document(both_names, page, file_width else page.width, content)
}

fn Poster.header(self, page: Area) -> Html {
  y = -header_height / 2
  Html.join([
    svg.rectangle("header", Area { ..page, height: header_height }, ink),
    origin_style.write("origin", @origin, Point { x: page.x + margin, y }),
    title_style.write("title", @title, Point { x: page.x + page.width - margin, y }),
  ])
}

// A station's label, and a thin rule that leads the eye to it across the lanes.
fn Poster.row(self, place: Size) -> Html {
  row = @layout.rows[place]
  label = Point { x: @layout.label_x(place), y: row.y }
  Html.join([
    svg.rectangle(
      "rule",
      Area { x: row.x, y: row.y - 1, width: label.x - 8 - row.x, height: 2 },
      rule_color,
    ),
    @labels[place].draw(label),
  ])
}

// Only dots are highlighted, so that no train seems to stop at a change that it runs through.
fn Poster.halos(self, lane: Size) -> Html {
  marks = @strip.lanes[lane].marks.filter(mark => {
    mark.has_dot and @interchanges.has(@strip.places[mark.place].station)
  })

  Html.join(marks.map(mark => style.halo(@layout.point(mark.place, lane))))
}

// A departure's line, with its dots and a badge at each end.
fn Poster.lane(self, lane: Size) -> Html {
  marks = @strip.lanes[lane].marks
  badge = @badges[lane]
  start = Point { x: @layout.point(marks[1].place, lane).x, y: 0 }
  end = @layout.point(marks[marks.size - 1].place, lane).moved(0, badge_drop)

  var turns = List<Turn>()
  for at in 2..marks.size {
    if @layout.turn(marks[at - 1].place, marks[at].place, lane) is some(turn) { turns.push(turn) }
  }

  dots =
    [start] + marks[1..].filter(mark => mark.has_dot).map(mark => @layout.point(mark.place, lane))
  Html.join([
    style.line(start, turns, end.y, badge.color),
    Html.join(dots.map(center => style.dot(center, badge.color))),
    badge.draw(start.moved(0, badge_drop)),
    badge.draw(end),
  ])
}
