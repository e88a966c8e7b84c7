import ./runs { all_runs }
import ./samples

fn strip_from(origin: Str, lines: Str) -> Strip {
  Strip(all_runs(samples.railway(lines)), samples.station(origin))
}

// Writes the tree below a place, as in A[B[C D]].
fn outline(strip: Strip, at: Size = 0) -> Text {
  below = strip.places.filter(place => place.previous == at).map(place => {
    outline(strip, strip.places.find(place) else panic("it's one of the places"))
  })

  code = samples.code(strip.places[at].station)
  if below.is_empty() { code } else { "{code}[{below.join(" ")}]" }
}

test "routes share a trunk until they part, whatever they skip" {
  strip = strip_from(
    "A",
    """
      track A B C D; track C E
      service X a | b; stops A D
      service Y a | b; stops A B C E
      """,
  )

  expect outline(strip) == "A[B[C[D E]]]"
  expect strip.lanes.map(lane => lane.marks.map(mark => mark.has_dot))
    == [[true, false, false, true], [true, true, true, true]]
}

test "a station that's reached in two ways is on both branches" {
  strip = strip_from(
    "A",
    """
      track A B C E; track B D E
      service X a | b; stops A C E
      service Y a | b; stops A D E
      """,
  )

  expect outline(strip) == "A[B[C[E] D[E]]]"
}

test "a station with no trains has a strip with no lanes" {
  strip = strip_from("B", "track A B C; service X a | b; stops A C")
  expect outline(strip) == "B" and strip.lanes.is_empty()
}
