// Reads the text file that describes a railway. README.md has its format.
import unicode
import ./characters {
  as_seen, is_gap, is_printable, looks_blank, split_word, trim_gaps, trim_white_space, words,
}
import ./network { Color, Names, Network, Service, Station, StationId, Visit }
import ./palette
import ./phrases { Phrase, Phrases, slot }
import ./tracks { Tracks }

pub data Error { line_number: Int, message: Text }

// What's wrong with a line, before its number is added.
data Mistake { message: Text }

// A service whose lines are still being read. It's routed last, so tracks may come after it.
data ServiceDraft {
  line_number: Int,
  code: Text,
  names: Names,
  color: Color? = none,
  listed: List<Visit> = [],
  is_one_way: Bool = false,
  is_circular: Bool = false,
}

type Reader {
  stations: List<Station> = [],
  station_ids: Map<Text, StationId> = Map(),  // The keys are codes in lower case.
  tracks: Tracks = Tracks(),
  drafts: List<ServiceDraft> = [],
  service_codes: Set<Text> = Set(),  // As they're seen.
  withdrawn_line: Int? = none,  // The number of the latest `service` line, if it's commented out.
  destinations: Set<StationId> = Set(),
  phrases: Phrases = Phrases {},
}

pub fn parse(text: Str) -> Network {
  plain = text.trim_prefix("\u{feff}").replace("\r\n", "\n").replace("\r", "\n")
  var reader = Reader {}
  for index, line in plain.lines() {
    line_number = index + 1
    reader.read_line(trim_gaps(line), line_number) catch e {
      fail Error { line_number, message: e.message }
    }
  }

  colors = palette.choose_colors(reader.drafts.map(draft => draft.color_request()))
  var services = List<Service>()
  for at, draft in reader.drafts {
    services.push(reader.finish_service(draft, colors[at]) catch e {
      fail Error { line_number: draft.line_number, message: "service {draft.code} {e.message}" }
    })
  }

  destinations = if reader.destinations.is_empty() {
    Set.of(List.filled_by(reader.stations.size, at => StationId(at)))
  } else {
    reader.destinations
  }

  Network { stations: reader.stations, services, destinations, phrases: reader.phrases }
}

fn mistake(message: Str) -> Mistake { Mistake { message } }

fn Reader.read_line(edit self, line: Str, line_number: Int) {
  if is_withdrawn_service(line) { @withdrawn_line = line_number }
  if line.is_empty() or line.starts_with("#") { return }

  (keyword, rest) = split_word(line)
  match keyword {
    "station" => @add_station(rest)
    "track" => @add_track(rest)
    "service" => @add_service(rest, line_number)
    "destinations" => @add_destinations(rest)
    "phrase" => @add_phrase(rest)
    "stops" => @add_stops(@current_draft(keyword), rest)
    "color" => @drafts[@current_draft(keyword)].set_color(rest)
    "one-way" => {
      @drafts[@current_draft(keyword)].is_one_way = true
      check_alone(keyword, rest)
    }
    "circular" => {
      @drafts[@current_draft(keyword)].is_circular = true
      check_alone(keyword, rest)
    }
    else => fail mistake("a line can't begin with '{keyword}'")
  }
}

// Whether a trimmed line is a `service` line that has been made a comment.
fn is_withdrawn_service(line: Str) -> Bool {
  (_, comment) = unicode.split_prefix_where(line, char => char == '#' or is_gap(char))
  (keyword, _) = split_word(comment)
  line.starts_with("#") and keyword == "service" and line.contains("|")
}

fn Reader.add_station(edit self, text: Str) {
  (code, names) = split_word(text)
  if not code.bytes.all(byte => byte.is_letter() or byte.is_digit() or byte is '-' | '_') {
    fail mistake("a station's code can only have ASCII letters, digits, - and _")
  }

  // A code names a file, and on some disks two names that differ in case are the same file.
  key = code.lower_ascii()
  if @station_ids.get(key) is some(other) {
    fail mistake("there's already a station {@stations[Int(other)].code}")
  }

  @stations.push(Station { code, names: parse_names(names) })
  @station_ids[key] = StationId(@stations.size - 1)
}

fn Reader.station(self, code: Str) -> StationId {
  @station_ids.get(code.lower_ascii())
    else fail mistake("there's no station {code} above this line")
}

fn Reader.add_track(edit self, text: Str) {
  var stations = List<StationId>()
  for code in words(text) { stations.push(@station(code)) }

  if stations.size < 2 { fail mistake("a track needs at least two stations") }
  for at in 1..stations.size {
    if stations[at - 1] == stations[at] { fail mistake("a track can't join a station to itself") }
    @tracks.connect(stations[at - 1], stations[at])
  }
}

fn Reader.add_destinations(edit self, text: Str) {
  if text.is_empty() { fail mistake("'destinations' needs at least one station") }
  for code in words(text) {
    station = @station(code)
    if @destinations.has(station) { fail mistake("{code} is already a destination") }
    @destinations.add(station)
  }
}

fn Reader.add_phrase(edit self, text: Str) {
  (keyword, rest) = split_word(text)
  phrase = Phrase.all.first_where(known => known.keyword == keyword) else fail mistake(
    "expected one of the phrases {Phrase.all.map(known => known.keyword).join(", ")}"
  )

  if @phrases.given.has(phrase) { fail mistake("there's already a phrase {keyword}") }
  wording = parse_names(rest)
  if phrase == :change_at and not (wording.first.contains(slot) and wording.second.contains(slot)) {
    fail mistake("{keyword} needs {slot} in both languages")
  }

  @phrases.given[phrase] = wording
}

fn Reader.add_service(edit self, text: Str, line_number: Int) {
  (code, names) = split_word(text)
  check_printable(code)
  if looks_blank(code) { fail mistake("a service's code is blank") }
  seen = as_seen(code)
  if @service_codes.has(seen) { fail mistake("there's already a service {code}") }
  @service_codes.add(seen)
  @drafts.push(ServiceDraft { line_number, code, names: parse_names(names) })
  @withdrawn_line = none
}

// The position of the service that a line with this keyword describes, which is the latest one.
fn Reader.current_draft(self, keyword: Str) -> Size {
  if @withdrawn_line is some(line_number) {
    fail mistake("'{keyword}' is under the service that's withdrawn on line {line_number}")
  }

  if @drafts.is_empty() { fail mistake("'{keyword}' has to follow a service") }
  @drafts.size - 1
}

fn check_alone(keyword: Str, rest: Str) {
  if not rest.is_empty() { fail mistake("'{keyword}' has to be alone on its line") }
}

fn ServiceDraft.set_color(edit self, text: Str) {
  if @color is not none { fail mistake("service {@code} already has a color") }
  @color = Color.of(text) else fail mistake("expected a color such as #d7263d")
}

fn Reader.add_stops(edit self, draft: Size, text: Str) {
  for word in words(text) { @drafts[draft].listed.push(@visit(word)) }
}

// Reads ABC as a stop, and (ABC) as a station that the train runs through.
fn Reader.visit(self, word: Str) -> Visit {
  if word.strip_prefix("(") is some(rest) and rest.strip_suffix(")") is some(code) {
    return Visit { station: @station(code), is_stop: false }
  }

  Visit { station: @station(word), is_stop: true }
}

fn ServiceDraft.color_request(self) -> palette.Request {
  stops = @listed.filter(visit => visit.is_stop).map(visit => visit.station)
  palette.Request { own_color: @color, stops }
}

fn Reader.finish_service(self, draft: ServiceDraft, color: Color) -> Service {
  // A service stops just where its lines say, and runs along the tracks in between.
  claim if succeeds {
    result.route.filter(visit => visit.is_stop) == draft.listed.filter(visit => visit.is_stop)
      and @tracks.is_along(result.route)
      and result.is_one_way == draft.is_one_way
      and result.is_circular == draft.is_circular
  }

  // It goes the way that its lines say, under its own code and names, in the color that it's given.
  claim if succeeds {
    (result.code, result.names, result.color) == (draft.code, draft.names, color)
      and every visit in draft.listed { result.route.has(visit) }
  }

  check_stops(draft.listed, draft.is_circular)
  route = @tracks.route(draft.listed) catch e {
    span = "from {@stations[Int(e.from)].code} to {@stations[Int(e.to)].code}"
    fail mistake(match e.obstacle {
      :no_track => "has no track {span}"
      :several_ways => "has several ways {span}: list a station that it passes, as (CODE)"
    })
  }

  ServiceDraft { code, names, is_one_way, is_circular, .. } = draft
  Service { code, names, color, route, is_one_way, is_circular }
}

fn check_stops(listed: [Visit], is_circular: Bool) {
  [first, .., last] = listed else fail mistake("needs at least two stops")
  if not first.is_stop or not last.is_stop { fail mistake("has to begin and end with a stop") }
  if is_circular and first != last {
    fail mistake("is circular, so it has to end where it begins")
  }

  for at in 1..listed.size {
    if listed[at - 1].station == listed[at].station {
      fail mistake("lists a station twice in a row")
    }
  }
}

fn parse_names(text: Str) -> Names {
  [first, second] = text.split('|').map(name => trim_white_space(name))
    else fail mistake("expected two names with a | between them")

  if looks_blank(first) or looks_blank(second) { fail mistake("a name is blank") }
  check_printable(first)
  check_printable(second)
  Names { first, second }
}

// A name or a code with an unprintable character wouldn't be printed whole.
fn check_printable(text: Str) {
  for char in text.chars {
    if not is_printable(char) {
      fail mistake("U+{Int(char).hex(4).upper_ascii()} can't be printed")
    }
  }
}
