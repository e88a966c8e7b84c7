import ./runs { all_runs }
import ./samples

// The railway is one line from A to H, unless `lines` adds to it.
fn advice(origin: Str, destination: Str, lines: Str) -> Text {
  railway = samples.railway("track A B C D E F G H; {lines}")
  runs = all_runs(railway)
  match Planner(runs, samples.station(origin)).advise(samples.station(destination)) {
    :direct => "direct"
    :no_single_change => "no single change"
    :change(change) => {
      first = railway.services[change.first.service(runs)].code
      second = railway.services[change.second.service(runs)].code
      "{first} to {samples.code(change.first.end(runs))}, then {second}"
    }
  }
}

const express = "service X a | b; stops A C E H; "

test "a direct train is never passed over, however slow" {
  expect advice("A", "G", express + "service L a | b; stops A B C D E F G") == "direct"
  expect advice("A", "B", express + "service L a | b; stops A H B; one-way") == "direct"
}

test "a traveler stays on the faster train for as long as they can" {
  local = "service L a | b; stops B C D E F G H"
  expect advice("A", "G", express + local) == "X to E, then L"
  expect advice("A", "D", express + local) == "X to C, then L"
}

test "a traveler doubles back only if they have to" {
  expect advice("A", "B", express + "service L a | b; stops B C D E") == "X to C, then L"
  expect advice("A", "G", express + "service L a | b; stops C D F G H") == "X to C, then L"
}

test "both trains have to call at the change" {
  expect advice("A", "D", express + "service L a | b; stops B D F") == "no single change"
}

test "both trains have to go the right way" {
  expect advice("A", "B", express + "service L a | b; stops B C; one-way") == "no single change"
  expect advice("C", "D", express + "one-way; service L a | b; stops A D") == "no single change"
  expect advice("C", "D", express + "service L a | b; stops A D") == "X to A, then L"
}

test "a tie goes to the service that's first in the file" {
  twins = "service L a | b; stops C D; service M a | b; stops C D"
  expect advice("A", "D", express + twins) == "X to C, then L"
}
