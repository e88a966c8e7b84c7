import ./runs { all_runs }
import ./samples

fn label_from_b(station: Str, lines: Str, has_dot: Bool = false) -> Label {
  railway = samples.railway("track A B C D E; {lines}")
  runs = all_runs(railway)
  Label(railway, Planner(railway, runs, samples.station("B"), 1), samples.station(station), has_dot)
}

const express = "service X a | b; stops B E; "

test "a skipped station says which trains to take, and names the change in both languages" {
  label = label_from_b("D", express + "service L a | b; stops D E")
  expect label.note?.phrases == [Names { first: "Change at Gorsaf E", second: "Station E" }]
  expect label.legs().map(leg => leg.badge.code) == ["X", "L"]
}

test "a skipped station that one change can't reach says that there's no direct train" {
  label = label_from_b("D", express)
  expect label.note?.phrases == [Names { first: "No direct train", second: "" }]
  expect label.legs().is_empty()
}

test "a station that only some trains skip has no note" {
  expect label_from_b("D", express + "service L a | b; stops B D", has_dot: true).note is none
}

test "nobody is told how to get to where they are" {
  expect label_from_b("B", "service X a | b; stops B C A; one-way").note is none
}
