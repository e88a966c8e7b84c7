import ./runs { all_runs }
import ./samples

const pitch = 20

// Lays out the strip from a station, with labels that are 100 wide. It gives each station's row.
fn rows_from(origin: Str, lines: Str) -> Map<Text, Row> {
  strip = Strip(all_runs(samples.railway(lines)), samples.station(origin))
  layout = Layout(strip, strip.places.map(_ => Extent { width: 100, depth: 20 }), pitch)
  var rows = Map<Text, Row>()
  for at, place in strip.places { rows[samples.code(place.station)] = layout.rows[at] }
  rows
}

test "the busiest way is the trunk, and a branch clears its labels" {
  rows = rows_from(
    "A",
    """
      track A B C; track B D E
      service X a | b; stops A E
      service Y a | b; stops A C
      service Z a | b; stops A B C
      """,
  )

  expect rows["B"].lanes == [1, 2, 0]
  expect rows["C"].x == rows["B"].x and rows["C"].y > rows["B"].y
  expect rows["D"].x > rows["B"].x + 2 * pitch + 100 and rows["D"].y == rows["C"].y
  expect rows["E"].x == rows["D"].x and rows["E"].y > rows["D"].y
}

test "a lane that ends early is on the left, and the others run straight on" {
  rows = rows_from("A", "track A B C; service X a | b; stops A C; service Y a | b; stops A B")
  expect rows["B"].lanes == [1, 0]
  expect rows["C"].lanes == [0] and rows["C"].x == rows["B"].x + pitch
}

test "the two directions hang side by side, with the longer first" {
  rows = rows_from("B", "track A B C D; service X a | b; stops A B C D")
  expect rows["C"].x == 0 and rows["A"].x > 100
  expect rows["A"].y == rows["C"].y
}

test "a short branch doesn't go around one that starts below its end" {
  rows = rows_from(
    "A",
    """
      track A B C D E F; track B G; track E H
      service X a | b; stops A F
      service Y a | b; stops A G
      service Z a | b; stops A H
      """,
  )

  expect rows["G"].x < rows["H"].x + 100
}
