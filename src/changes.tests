import ./runs { all_runs }
import ./samples

// The railway is one line from A to H, unless `lines` adds to it.
fn advice(origin: Str, destination: Str, lines: Str, max_changes: MaxChanges = 1) -> Text {
  railway = samples.railway("track A B C D E F G H; {lines}")
  runs = all_runs(railway)
  match Planner(railway, runs, samples.station(origin), max_changes)
      .advise(samples.station(destination)) {
    :direct => "direct"
    :out_of_reach => "out of reach"
    :change(rides) => rides
      .map(ride => "{railway.services[ride.service(runs)].code} to {samples.code(ride.end(runs))}")
      .join(", then ")
      .trim_suffix(" to {destination}")
  }
}

const express = "service X a | b; stops A C E H; "

test "a direct train is never passed over, however slow" {
  expect advice("A", "G", express + "service L a | b; stops A B C D E F G") == "direct"
  expect advice("A", "B", express + "service L a | b; stops A H B; one-way") == "direct"
}

test "a traveler stays on the faster train for as long as they can" {
  local = "service L a | b; stops B C D E F G H"
  expect advice("A", "G", express + local) == "X to E, then L"
  expect advice("A", "D", express + local) == "X to C, then L"
}

test "a traveler doubles back only if they have to" {
  expect advice("A", "B", express + "service L a | b; stops B C D E") == "X to C, then L"
  expect advice("A", "G", express + "service L a | b; stops C D F G H") == "X to C, then L"
}

test "both trains have to call at the change" {
  expect advice("A", "D", express + "service L a | b; stops B D F") == "out of reach"
}

test "both trains have to go the right way" {
  expect advice("A", "B", express + "service L a | b; stops B C; one-way") == "out of reach"
  expect advice("C", "D", express + "one-way; service L a | b; stops A D") == "out of reach"
  expect advice("C", "D", express + "service L a | b; stops A D") == "X to A, then L"
}

test "a tie goes to the service that's first in the file" {
  twins = "service L a | b; stops C D; service M a | b; stops C D"
  expect advice("A", "D", express + twins) == "X to C, then L"
}

// Takes services such as "K A B", which is a code and then the stops.
fn services(listed: [Str]) -> Text {
  listed.map(service => "service {service[..1]} a | b; stops {service[2..]}").join("; ")
}

test "a journey has no more changes than are allowed" {
  chain = services(["K A B", "L B C", "M C D", "N D E", "P E F"])
  expect advice("A", "D", chain, 1) == "out of reach"
  expect advice("A", "D", chain, each(2, 3)) == "K to B, then L to C, then M"
  expect advice("A", "E", chain, 2) == "out of reach"
  expect advice("A", "E", chain, 3) == "K to B, then L to C, then M to D, then N"
  expect advice("A", "F", chain, 3) == "out of reach"
}

test "fewer changes come first, then fewer stations, and then fewer stops" {
  expect advice("A", "D", services(["K A B H", "L B C", "M C D", "N H D"]), 3) == "K to H, then N"
  expect advice("A", "F", services(["K A B", "L B H", "M H F", "N B C D E", "P E F"]), 3)
    == "K to B, then N to E, then P"

  expect advice("A", "F", services(["K A B", "L B C D E", "M B E", "N E F"]), 3)
    == "K to B, then M to E, then N"
}

test "a tie is settled from the last train back" {
  expect advice("A", "F", services(["K A B", "L B C", "M B D", "N D F", "P C F"]), 2)
    == "K to B, then M to D, then N"

  expect advice("A", "F", services(["K A B", "L A C", "M C E", "N B E", "P E F"]), 2)
    == "L to C, then M to E, then P"
}

test "of two changes that are as good, the traveler gets on the last train earlier" {
  expect advice("A", "E", services(["K A B C D", "L B C D E"])) == "K to B, then L"
  expect advice("A", "F", services(["J A B", "K B C D E", "L C D E F"]), 2)
    == "J to B, then K to C, then L"
}
