// Small examples of the key, the list and the width. Generated posters are in comparison.tests.
import ./network_file
import ./reading
import ./runs { all_runs }
import ./samples { poster_of }

test "the key names the services that leave or are changed to, once each, and no others" {
  lines = """
    track A B C D E
    service X Cyflym | Express; stops A B D
    service L Lleol | Local; stops C D
    service S Gwennol | Shuttle; stops D E
    """

  poster = poster_of("B", lines)
  for words in ["Cyflym", "Express", "Lleol", "Local", "Train stops", "Change here"] {
    expect poster.count(">{words}<") == 1
  }

  expect not poster.contains("Shuttle")
  expect not poster_of("E", lines).contains("Change here")
  expect not poster_of("H", lines).contains("Train stops")
}

test "each name in the file's title keeps its own direction" {
  railway = network_file.parse("station A חיפה | 2 Haifa")
  expect draw(railway, all_runs(railway), StationId(0))
    .contains("<title>\u{2068}חיפה\u{2069} / 2 Haifa</title>")
}

// A shuttle from A to B, where there's a train for C to H.
const feeder = """
  track A B C D E F G H
  service X a | b; stops A B
  service L a | b; stops B C D E F G H

  """

fn column_sizes(poster: Str) -> List<Int> {
  reading.list_columns(reading.elements(poster)).map(column => Int(column.size))
}

fn width_of(poster: Str) -> Int { reading.elements(poster)[0].int("width") }

test "the list uses every column that fits, and doesn't widen the poster for more" {
  var seen = List<List<Int>>()
  for length in 1..90 {
    lines = "{feeder}phrase title {"W".repeat(length)} | b"
    poster = poster_of("A", lines, 1)
    expect width_of(poster) == width_of(poster_of("A", lines))
    seen.push_unique(column_sizes(poster))
  }

  expect seen == [[6], [3, 3], [2, 2, 2], [2, 2, 1, 1], [2, 1, 1, 1, 1], [1, 1, 1, 1, 1, 1]]
}

test "the poster is widened just enough for a long entry or heading, if it's printed" {
  lines =
    "{feeder}phrase {each("other-stations", "change-at")} {"W".repeat(60)} \{station} | \{station}"
  drawing = reading.elements(poster_of("A", lines, 1))
  texts = drawing.filter(element => element.get("class") is "heading" | "note")
  expect texts.map(text => text.bounds().right).max()
    == reading.view(drawing).right - reading.side_margin
  expect poster_of("A", "{lines}; destinations A B", 1) == poster_of("A", feeder)
}

// All of a file but its first line, which has its size.
fn picture_in(poster: Str) -> Str { poster.cut('\n').1 else panic("the poster is one line") }

test "a poster is padded or scaled down by as little as one unit, and left alone if it fits" {
  own = poster_of("A", feeder, 1)
  width = width_of(own)
  expect poster_of("A", feeder, 1, width) == own

  wider = poster_of("A", feeder, 1, width + 1)
  expect width_of(wider) == width + 1
  expect reading.view(reading.elements(wider)).width() == width + 1

  narrower = poster_of("A", feeder, 1, width - 1)
  expect width_of(narrower) == width - 1 and picture_in(narrower) == picture_in(own)
}

test "a given width has room for more columns, until the list is one row" {
  var seen = List<List<Int>>()
  for width in 400..2000 by 20 {
    seen.push_unique(column_sizes(poster_of("A", feeder, 1, width)))
  }

  expect seen == [[6], [3, 3], [2, 2, 2], [2, 2, 1, 1], [2, 1, 1, 1, 1], [1, 1, 1, 1, 1, 1]]
}
