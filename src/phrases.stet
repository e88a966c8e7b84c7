// The poster's own words, which a railway can give in its two languages.
import ./direction { has_right_to_left, isolate }
import ./network { Names }

// Where a station's name goes in a phrase.
pub const slot = `{station}`

// A phrase that the railway doesn't give is in English alone, but names a station in both
// languages.
pub table Phrase | keyword: Str     | first: Str                  | second: Str {
  title          | "title"          | "Trains from here"          | ""
  no_trains      | "no-trains"      | "No trains leave from here" | ""
  stops          | "stops"          | "Train stops"               | ""
  passes         | "passes"         | "Train doesn't stop"        | ""
  change_here    | "change-here"    | "Change here"               | ""
  change_at      | "change-at"      | `Change at {station}`       | `{station}`
  no_direct      | "no-direct"      | "No direct train"           | ""
  direct         | "direct"         | "Direct train"              | ""
  other_stations | "other-stations" | "Other stations"            | ""
}

pub data Phrases { given: Map<Phrase, Names> = Map() }

pub fn Phrases.say(self, phrase: Phrase) -> Names {
  @given.get(phrase) else Names { first: phrase.first, second: phrase.second }
}

pub fn Phrases.change_at(self, station: Names) -> Names {
  Names { first, second } = @say(:change_at)
  Names { first: fill(first, station.first), second: fill(second, station.second) }
}

// A name keeps its own direction, and doesn't decide the phrase's.
fn fill(wording: Str, name: Str) -> Text {
  may_turn = has_right_to_left(wording) or has_right_to_left(name)
  wording.replace(slot, if may_turn { isolate(name) } else { name })
}

test "a station's names go where the railway's wording puts them" {
  kyoto = Names { first: "京都", second: "Kyōto" }
  expect Phrases {}.change_at(kyoto) == Names { first: "Change at 京都", second: "Kyōto" }

  wording = Names { first: `{station}で乗り換え`, second: `Change at {station}` }
  expect Phrases { given: Map.of_pairs([(Phrase.change_at, wording)]) }.change_at(kyoto)
    == Names { first: "京都で乗り換え", second: "Change at Kyōto" }
}
