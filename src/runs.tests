import ./samples

// Lists the departures of one service, which `lines` describes.
fn leaving(origin: Str, lines: Str) -> List<Text> {
  runs = all_runs(samples.railway("service X a | b; {lines}"))
  departures(runs, samples.station(origin)).map(ride => samples.spell(ride.visits(runs)))
}

test "a departure has only what lies ahead" {
  line = "track A B C D E; stops A B D E"
  expect leaving("B", line) == ["B (C) D E", "B A"]
  expect leaving("E", line) == ["E D (C) B A"]
  expect leaving("B", "{line}; one-way") == ["B (C) D E"]
}

test "a train can't be boarded where it runs through or ends" {
  expect leaving("B", "track A B C; stops A C").is_empty()
  expect leaving("C", "track A B C; stops A C; one-way").is_empty()
}

test "a circle is shown once in each direction, and ends before it's back" {
  circle = "track A B C D E A; stops A B C D A; circular"
  expect leaving("B", circle) == ["B C D (E) A", "B A (E) D C"]
  expect leaving("A", circle) == ["A B C D", "A (E) D C B"]
  expect leaving("C", "{circle}; one-way") == ["C D (E) A B"]
}

test "a train that calls twice leaves twice" {
  lasso = "track A B C D B; stops A B C D B A"
  expect leaving("B", lasso) == ["B C D", "B A", "B D C"]
}

test "a train that turns back may run through where it was boarded" {
  expect leaving("B", "track A B C; stops B C A; one-way") == ["B C (B) A"]
}
