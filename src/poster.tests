import ./runs { all_runs }
import ./samples

fn poster_of(origin: Str, lines: Str) -> Text {
  railway = samples.railway(lines)
  draw(railway, all_runs(railway), samples.station(origin))
}

test "the key names the services that leave or are changed to, once each, and no others" {
  lines = """
    track A B C D E
    service X Cyflym | Express; stops A B D
    service L Lleol | Local; stops C D
    service S Gwennol | Shuttle; stops D E
    """

  poster = poster_of("B", lines)
  for words in ["Cyflym", "Express", "Lleol", "Local", "Train stops", "Change here"] {
    expect poster.count(">{words}<") == 1
  }

  expect not poster.contains("Shuttle")
  expect not poster_of("E", lines).contains("Change here")
  expect not poster_of("H", lines).contains("Train stops")
}
