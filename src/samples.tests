// Small railways for the tests, whose stations are the letters A to H.
import ./changes { MaxChanges }
import ./network { Network, StationId, Visit }
import ./network_file
import ./poster { Settings, Width }
import ./runs { all_runs }

pub const letters = "ABCDEFGH"

// Takes lines of a network file that are separated by semicolons.
pub fn railway(lines: Str) -> Network {
  var text = ""
  for letter in letters.chars {
    text.add("station {letter} Gorsaf {letter} | Station {letter}\n")
  }

  network_file.parse(text + lines.replace(";", "\n"))
}

pub fn station(code: Str) -> StationId {
  StationId(letters.find_bytes(code) else panic("{code} isn't a sample station"))
}

pub fn code(id: StationId) -> Text { "{Char(letters[Int(id)])}" }

// Writes visits as a file would list them in full.
pub fn spell(visits: [Visit]) -> Text {
  visits
    .map(visit => if visit.is_stop { code(visit.station) } else { "({code(visit.station)})" })
    .join(" ")
}

pub fn poster_of(
  origin: Str,
  lines: Str,
  changes: MaxChanges? = none,
  width: Width? = none,
) -> Text {
  sample = railway(lines)
  poster.draw(sample, all_runs(sample), station(origin), Settings { changes, width })
}
