// Reads the services' colors from their posters: first in a few examples, and then on generated
// railways that have more services than colors.
import random
import server/scenarios
import ./command/railways { express, line, local, stations }
import ./command/tool { drawing_of }
import ./main { with_tool }
import ./network { StationId }
import ./poster { Settings }
import ./reading
import ./runs { all_runs }
import ./samples

test "the palette has ten colors, and repeats once they're all at a stop" {
  services = List.filled_by(12, at => "service S{at} a | b; stops A B").join("; ")
  drawing = reading.elements(samples.poster_of("A", "track A B; {services}"))
  colors = reading.lines(drawing, reading.signs(drawing)).map(lane => lane.color)
  expect Set.of(colors[..10]).size == 10 and colors[10..] == colors[..2]
}

test "a station that a service only runs through isn't one of its stops" {
  lines = "service X a | b; stops A (B) C; color #1668b8; service L a | b; stops B D"
  expect samples.railway("track A B C D; {lines}").services[1].color == "#1668b8"
}

// The code and the color of each line on A's poster.
fn colors_from_a(file: Str) -> List<Text> {
  drawing = drawing_of("A", file)
  reading.lines(drawing, reading.signs(drawing)).map(lane => "{lane.plates[0].code} {lane.color}")
}

test "the palette passes over the color that the file gives a neighbor" with scenarios {
  with_tool(() => {
    expect colors_from_a(line(3) + express + "  color #1668B8\n" + local)
      == ["X #1668B8", "L #1a8a4a"]
  })
}

test "the 11th service doesn't get the color of the 1st, if they share a stop" with scenarios {
  elsewhere = List.filled_by(9, at => "service S{at + 1} Gwennol | Shuttle\n  stops D E\n").join("")
  file = stations(5) + "track A B C\ntrack D E\n" + express + elsewhere + local
  with_tool(() => { expect colors_from_a(file) == ["X #d7263d", "L #1668b8"] })
}

const ten_colors: List<Text> = [
  "#d7263d", "#1668b8", "#1a8a4a", "#ee8a00", "#7b3fa0",
  "#00929f", "#d1459a", "#8a5a2b", "#6f7f12", "#56647a",
]

// A service along the line from A to H. It runs through the stations between its stops.
data Train { stops: List<Text>, own_color: Text? }

fn random_trains(seed: u64) -> List<Train> {
  var rng = random.new(seed), trains = List<Train>()
  choices = ten_colors + ten_colors.map(color => color.upper_ascii()) + ["#000000"]
  for _ in 0..2 + rng.below(24) {
    var stops = samples.letters.char_list().map(letter => "{letter}")
    rng.shuffle(edit stops)
    stops.truncate(2 + rng.below(2))
    own_color: Text? = if rng.below(4) == 0 { choices[rng.below(choices.size)] } else { none }
    trains.push(Train { stops, own_color })
  }

  trains
}

// Each service's color, which has to be the same wherever its badge is printed.
fn printed_colors(trains: [Train]) -> List<Text> {
  var lines = "track A B C D E F G H"
  for at, train in trains {
    lines.add("; service {at} a | b; stops {train.stops.join(" ")}")
    if train.own_color is some(color) { lines.add("; color {color}") }
  }

  railway = samples.railway(lines)
  runs = all_runs(railway)
  var printed = Map<Text, Text>()
  for origin in 0..samples.letters.size {
    drawing =
      reading.elements(poster.draw(railway, runs, StationId(origin), Settings { changes: 1 }))
    for at, code in drawing {
      if not code.is_a("code") { continue }
      color = drawing[at - 1].get("fill")
      expect printed.get_or_insert(code.words(), color) == color
    }
  }

  List.filled_by(trains.size, at => printed.get("{at}") else panic("{at} is on no poster"))
}

fn Train.meets(self, other: Train) -> Bool { @stops.any(stop => other.stops.has(stop)) }

// The rule, as README.md gives it.
fn expected_colors(trains: [Train]) -> List<Text> {
  var colors = trains.map(train => "{train.own_color else ""}")
  for at, train in trains {
    if train.own_color is not none { continue }
    var in_use = List<Text>()
    for other, color in colors {
      if train.meets(trains[other]) { in_use.push(color.lower_ascii()) }
    }

    round = ten_colors[at % 10..] + ten_colors[..at % 10]
    colors[at] = round.first_where(color => not in_use.has(color)) else round[0]
  }

  colors
}

test "each service has the color that the rule gives it, on every poster" (seed: u64) {
  set_time_limit(120s)
  trains = random_trains(seed)
  expect printed_colors(trains) == expected_colors(trains)
}

test "two services at a stop look alike only by the file's choice, or for want of colors" (
  seed: u64,
) {
  set_time_limit(120s)
  trains = random_trains(seed)
  colors = printed_colors(trains).map(color => color.lower_ascii())
  ids = List.filled_by(trains.size, at => at)
  for a in ids {
    for b in ids[..a] {
      if not trains[a].meets(trains[b]) or colors[a] != colors[b] { continue }
      from_palette = [a, b].first_where(id => trains[id].own_color is none) else continue
      around = ids.filter(id => id != from_palette and trains[id].meets(trains[from_palette]))
      expect ten_colors.all(color => around.any(id => colors[id] == color))
    }
  }
}
