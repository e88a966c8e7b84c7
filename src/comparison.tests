// Reads every poster of a generated railway back from its SVG, and compares it with the model.
import ./changes { MaxChanges }
import ./legibility
import ./model { Call, Chosen, Leg, Plan, Plans, Wording }
import ./network { StationId }
import ./network_file
import ./poster { Settings, Width, draw }
import ./reading { Bounds, Element, Plate, Sign, Symbol }
import ./runs { all_runs }

test "what a traveler reads from a poster agrees with the model" (plans: Plans, wording: Wording) {
  set_time_limit(120s)
  check_every_poster(plans, wording)
}

test "a busy railway's posters agree with the model" {
  set_time_limit(120s)
  for seed in 0..100 {
    check_every_poster(model.busy_plans(u64(seed)), model.wording_of(seed))
  }
}

test "posters agree with the model when the file lists little but the stops" {
  set_time_limit(120s)
  for seed in 0..40 {
    check_every_poster(model.ring_plans(u64(seed)), model.wording_of(255 - seed))
  }
}

test "posters with --changes agree with the model" (
  plans: Plans,
  wording: Wording,
  changes: MaxChanges,
  chosen: Chosen,
) {
  set_time_limit(120s)
  check_every_poster(plans, wording, changes, Set.of(chosen.map(at => Int(at))).keys())
}

test "posters agree with the model when short services need several changes" {
  set_time_limit(120s)
  for seed in 0..40 {
    check_every_poster(model.short_plans(u64(seed)), model.wording_of(seed * 13), 3 - seed % 3)
  }
}

test "posters of any width agree with the model" (
  plans: Plans,
  wording: Wording,
  changes: MaxChanges?,
  width: Width,
) {
  set_time_limit(120s)
  check_every_poster(plans, wording, changes, width: width)
}

// Most generated widths have room to spare, so these are around what the posters need.
test "posters with a list agree with the model, at widths around what they need" {
  set_time_limit(120s)
  for seed in 0..40 {
    plans = model.short_plans(u64(seed))
    check_every_poster(plans, model.wording_of(seed * 13), 3 - seed % 3, width: 400 + seed * 53)
  }
}

fn check_every_poster(
  plans: [Plan],
  wording: Wording,
  changes: MaxChanges? = none,
  chosen: [Int] = [],
  width: Width? = none,
) {
  railway = network_file.parse(model.network_text(plans, wording, chosen))
  runs = all_runs(railway)
  for origin in 0..model.station_count {
    drawing = reading.elements(draw(railway, runs, StationId(origin), Settings { changes, width }))
    if width is some(given) {
      own = reading.elements(draw(railway, runs, StationId(origin), Settings { changes }))
      check_width(drawing, own, given)
    }

    best = model.best_journeys(plans, origin, changes else 1)
    signs = reading.signs(drawing)
    check_header(plans, wording, origin, drawing)
    check_edges(drawing)
    check_lines(plans, origin, drawing, signs)
    passed = reading.lines(drawing, signs).flat_map(line => line.passed)
    for sign in signs {
      check_note(plans, wording, origin, best, sign, has_dot: passed.has((sign, true)))
    }

    listed = reading.listed(drawing)
    destinations = if chosen.is_empty() {
      List.filled_by(model.station_count, at => Int(at))
    } else {
      copy chosen
    }

    expect listed.map(sign => station_of(sign)) == destinations.filter(station => {
      changes is not none
        and not best[station].is_empty()
        and not signs.any(sign => station_of(sign) == station)
    })

    for sign in listed {
      check_note(plans, wording, origin, best, sign, has_dot: false)
    }

    check_list(wording, drawing, listed)
    check_halos(wording, drawing, signs + listed)
    check_key(plans, wording, drawing, signs + listed)
    legibility.check(drawing)
  }
}

// Which station a sign is for. It has to have both names, whole.
fn station_of(sign: Sign) -> Int {
  station = model.first_names.find(sign.names[0]) else panic("{sign.names} isn't a station")
  expect sign.names == [model.first_names[station], model.second_names[station]]
  station
}

// Which service a plate is for. It has to have that service's color.
fn service_of(plans: [Plan], plate: Plate) -> Int {
  service = model.service_codes.find(plate.code) else panic("{plate.code} isn't a service")
  expect plate.color == model.color_of(plans, service)
  service
}

fn check_lines(plans: [Plan], origin: Int, drawing: [Element], signs: [Sign]) {
  var drawn = List<(Int, List<Call>)>(), dot_count = 0
  var ways = Set<List<Int>>()
  for line in reading.lines(drawing, signs) {
    expect line.plates.size == 2 and line.plates[0] == line.plates[1]
    service = service_of(plans, line.plates[0])
    trip: List<Call> = line.passed.map(((sign, has_dot)) => (station_of(sign), has_dot))
    expect plans[service].trips_from(origin).has(trip)
    drawn.push((service, trip))
    expect line.color == model.color_of(plans, service)
    expect line.dot_colors == List.filled(1 + trip.count(call => call.1), line.color)
    dot_count += line.dot_colors.size
    for end in 1..=trip.size { ways.add(trip[..end].map(call => call.0)) }
  }

  // No dot is off the lines, and lines that have come the same way share their signs.
  expect drawing.count(element => element.is_a("dot")) == dot_count
  expect signs.size == ways.size

  // Every trip is on a line, and every line shows something that no other of its service does.
  for service, plan in plans {
    for trip in plan.trips_from(origin) {
      showing = drawn.count(line => line.0 == service and line.1.first_items(trip.size) == trip)
      expect if drawn.has((service, trip)) { showing == 1 } else { showing >= 1 }
    }
  }
}

fn check_note(
  plans: [Plan],
  wording: Wording,
  origin: Int,
  best: [List<List<Leg>>],
  sign: Sign,
  has_dot: Bool,
) {
  destination = station_of(sign)
  if destination == origin or has_dot {
    expect sign.is_bold and sign.note.is_empty() and sign.plates.is_empty()
    return
  }

  expect not sign.is_bold
  services = sign.plates.map(plate => service_of(plans, plate))
  direct =
    List.filled_by(plans.size, at => Int(at)).filter(at => plans[at].carries(origin, destination))
  if not direct.is_empty() {
    expect sign.note == wording.say(:direct) and services == direct and sign.arrow_count == 0
    return
  }

  if best[destination].is_empty() {
    expect sign.note == wording.say(:no_direct) and sign.plates.is_empty()
    return
  }

  named = best[destination].first_where(legs => {
    legs.map(leg => leg.service) == services
      and sign.note == legs[..legs.size - 1].flat_map(leg => wording.change_at(leg.end))
  }) else panic("{services} and {sign.note} aren't among {best[destination]}")

  // A tie goes to the earliest last service, then to the earliest one to that change, and so on.
  for leg in named {
    expect best[leg.end].map(legs => legs[legs.size - 1].service).min() == leg.service
  }

  expect sign.arrow_count == services.size - 1
}

// The list is under its heading, between the strip and the key, in as many columns as fit.
fn check_list(wording: Wording, drawing: [Element], listed: [Sign]) {
  heading = reading.words_in(drawing, "heading", reading.view(drawing))
  if listed.is_empty() {
    expect heading.is_empty() and not drawing.any(element => element.is_a("divider"))
    return
  }

  expect heading == wording.say(:other_stations)
  divider = reading.area_of(drawing, "divider")
  panel = reading.area_of(drawing, "panel")
  expect drawing.all(element => {
    not element.is_a("lane") or element.paint().all(piece => piece.bottom < divider.top)
  })

  texts = drawing.filter(element => {
    element.get("class") is "heading" | "station" | "note" and element.int("y") > divider.top
  })

  expect texts.all(text => Bounds { ..divider, bottom: panel.top }.holds(text.bounds()))
  expect texts.sorted_by(text => text.int("y"))[..heading.size].all(text => text.is_a("heading"))

  columns = reading.list_columns(drawing).map(column => column.size)
  expect columns.reversed().is_sorted() and columns[0] <= columns[columns.size - 1] + 1

  lefts = listed.map(sign => sign.rule.right + reading.rule_gap)
  entry_width = texts
      .filter(text => not text.is_a("heading"))
      .map(text => {
        text.bounds().right
          - (lefts.last_where(left => left <= text.int("x")) else panic("it's in no column"))
      })
      .max()
    else panic("the list has no words")

  room_for_another = (columns.size + 1) * entry_width + columns.size * reading.list_column_gap
  expect columns.size == listed.size or room_for_another > divider.right - divider.left
}

// Every dot at a journey's first change is highlighted, and nothing else on the strip is.
fn check_halos(wording: Wording, drawing: [Element], signs: [Sign]) {
  changes = signs.filter(
    sign => signs.any(other => other.note.first_items(2) == wording.change_at(station_of(sign)))
  )
  strip = drawing[..drawing.find_where(element => element.is_a("panel")) else panic("no key")]
  halos = strip.filter(element => element.is_a("halo")).map(halo => halo.bounds())
  dots = strip.filter(element => element.is_a("dot")).map(dot => dot.bounds())
  change_dots = dots.filter(dot => changes.any(sign => sign.rule.touches(dot)))
  expect halos.size == change_dots.size
  expect change_dots.all(dot => halos.any(halo => halo.holds(dot)))
}

// The key has each service that's on the strip beside its own names, and then the symbols in use.
fn check_key(plans: [Plan], wording: Wording, drawing: [Element], signs: [Sign]) {
  on_lines = reading.lines(drawing, signs).flat_map(line => line.plates)
  in_notes = signs.flat_map(sign => sign.plates)
  var expected = List<(Symbol, List<Text>)>()
  for service, code in model.service_codes {
    if (on_lines + in_notes).any(plate => plate.code == code) {
      plate = Plate { code, color: model.color_of(plans, service) }
      expected.push((:service(plate), model.service_names(service)))
    }
  }

  if not on_lines.is_empty() {
    expected.push((:dot, wording.say(:stops)))
    expected.push((:bare_line, wording.say(:passes)))
  }

  if signs.any(sign => sign.arrow_count > 0) {
    expected.push((:highlighted_dot, wording.say(:change_here)))
  }

  expect reading.key_entries(drawing) == expected
  expect drawing.count(element => element.is_a("key")) == expected.sum(entry => entry.1.size)
}

fn check_header(plans: [Plan], wording: Wording, origin: Int, drawing: [Element]) {
  header = reading.area_of(drawing, "header")
  expect reading.words_in(drawing, "origin", header)
    == [model.first_names[origin], model.second_names[origin]]

  has_trains = plans.any(plan => not plan.trips_from(origin).is_empty())
  expect reading.words_in(drawing, "title", header)
    == wording.say(if has_trains { :title } else { :no_trains })
}

// The header and the key's panel reach the edges, with the title at the right margin and the panel
// at the foot.
fn check_edges(drawing: [Element]) {
  page = reading.view(drawing)
  header = reading.area_of(drawing, "header")
  panel = reading.area_of(drawing, "panel")
  expect header == Bounds { ..page, bottom: header.bottom }
  expect panel == Bounds { ..page, top: panel.top }

  // A text's width depends on the viewer's font, so only its anchor is sure to be where it's put.
  for title in drawing.filter(element => element.is_a("title")) {
    expect title.get("text-anchor") == "end" and title.int("x") == page.right - reading.side_margin
  }
}

// Compares a poster of a given width with the same one at its own width.
fn check_width(drawing: [Element], own: [Element], width: Int) {
  page = reading.view(drawing)
  height = drawing[0].int("height")
  expect drawing[0].int("width") == width

  if width <= own[0].int("width") {
    expect page == reading.view(own) and drawing[1..] == own[1..]

    // It keeps its proportions, to within a unit, and it's the width that sets the scale.
    expect (height - 1) * page.width() < page.height() * width <= height * page.width()
  } else {
    expect page.width() == width and page.height() == height
    expect page.left == reading.view(own).left
      and reading.strip_in(drawing) == reading.strip_in(own)
    expect drawing.map(element => (element.words(), element.get("font-size")))
      == own.map(element => (element.words(), element.get("font-size")))
  }
}
