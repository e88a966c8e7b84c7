import random
import ./samples

const stations = """
  station A Un | One
  station B Dau | Two
  station C Tri | Three
  station D Pedwar | Four

  """

// Returns the route of the first service, as a file would list it in full.
fn route_of(lines: Str) -> Text { samples.spell(parse(stations + lines).services[0].route) }

fn refusal(lines: Str) -> Text {
  _ = parse(stations + lines) catch e { return "{e.line_number}: {e.message}" }
  "accepted"
}

test "names are kept as they're written" {
  railway = parse("\u{feff}# A comment\r\n\r\n  station\tK-1  京都 #1 |  Kyōto & <Co>\r\n")
  expect railway.stations
    == [Station { code: "K-1", names: Names { first: "京都 #1", second: "Kyōto & <Co>" } }]
}

test "a comment ends at a carriage return" {
  expect parse("# A railway\rstation A Un | One\r").stations.size == 1
}

table Ending | text: Str {
  lf         | "\n"
  cr_lf      | "\r\n"
  cr         | "\r"
}

test "a file says the same however each of its lines ends" (endings: [Ending; 7]) {
  lines = ["# Tracks", "track A B", " ", "service X a | b", "# Stops", "stops A B", "one-way"]
  var text = ""
  for at, line in lines { text.add(line + endings[at].text) }

  expect parse(stations + text) == parse(stations + lines.join("\n"))
  expect refusal(text + "oops") == "12: a line can't begin with 'oops'"
}

test "a service is described by the lines below it" {
  railway = parse(stations + "track A B\nservice X a | b\ncolor #A0b1c2\none-way\nstops A B")
  expect railway.services[0] is Service { code: "X", is_one_way: true, is_circular: false, .. }
  expect railway.services[0].color == "#A0b1c2"
}

test "the stations between stops are filled in from the tracks" {
  expect route_of("track A B C D\nservice X a | b\nstops A D") == "A (B) (C) D"
  expect route_of("service X a | b\nstops a c\nstops B\ntrack A B C") == "A (B) C B"
  expect route_of("track A B D C A\nservice X a | b\nstops A (C) D") == "A (C) D"
}

test "a mistake in a station or a track is refused with its line" {
  expect refusal("statoin E a | b") == "5: a line can't begin with 'statoin'"
  expect refusal("station") == "5: expected two names with a | between them"
  expect refusal("station E a | b | c") == "5: expected two names with a | between them"
  expect refusal("station E a | \u{3000}") == "5: a name is blank"
  expect refusal("station E a | \u{200b}") == "5: a name is blank"
  expect refusal("station E a | b\u{1b}c") == "5: U+001B can't be printed"
  expect refusal("station E a\u{ffff} | b") == "5: U+FFFF can't be printed"
  expect refusal("station a a | b") == "5: there's already a station A"
  expect refusal("station ../E a | b")
    == "5: a station's code can only have ASCII letters, digits, - and _"

  expect refusal("track A") == "5: a track needs at least two stations"
  expect refusal("track A A") == "5: a track can't join a station to itself"
  expect refusal("\ntrack A E") == "6: there's no station E above this line"
}

const invisible: List<Text> = [
  " ",
  "\u{a0}",
  "\u{ad}",
  "\u{200b}",
  "\u{200c}",
  "\u{200f}",
  "\u{202b}",
  "\u{2060}",
  "\u{3164}",
  "\u{fe0f}",
  "\u{feff}",
  "\u{e0020}",
]

test "a name is blank just if nothing in it can be seen" {
  start = each("station E", "service X", "phrase title")
  unseen = each(invisible) + " " + each(invisible)
  expect refusal("{start} {unseen} | b") == "5: a name is blank"
  expect refusal("{start} a | {unseen}") == "5: a name is blank"

  name = "a{unseen}b"
  expect parse("station E {name} | 1").stations[0].names == Names { first: name, second: "1" }
}

test "a service's code can't be a zero-width space" {
  expect refusal("track A B\nservice \u{200b} Lleol | Local\nstops A B")
    == "6: a service's code is blank"
}

test "no word of a file can be made of characters that can't be seen" {
  lines = [
    "phrase title a | b",
    "station E a | b",
    "track A B",
    "destinations A B",
    "service X a | b",
    "stops A B",
    "color #d7263d",
  ]

  expect refusal(lines.join("\n")) == "accepted"

  // The first two of the invisible characters are spaces, which would leave no word at all.
  unseen = each(invisible[2..]) + each("", each(invisible[2..]))
  for at, line in lines {
    for word in line.words() {
      var changed = lines.map(unchanged => "{unchanged}")
      changed[at] =
        line.words().map(other => if other == word { "{unseen}" } else { "{other}" }).join(" ")
      expect refusal(changed.join("\n")).starts_with("{5 + at}: ")
    }
  }
}

test "a code keeps its invisible characters, if something in it can be seen" {
  unseen = each(invisible[2..])
  code = "{unseen}X{unseen}"
  expect parse("{stations}track A B\nservice {code} a | b\nstops A B").services[0].code == code
}

test "a mistake in a service is refused with its line" {
  service = "track A B D C A\nservice X a | b\n"
  expect refusal("stops A B") == "5: 'stops' has to follow a service"
  expect refusal(service + "service X c | d") == "7: there's already a service X"
  expect refusal(service + "color #12345g") == "7: expected a color such as #d7263d"
  expect refusal(service + "one-way no") == "7: 'one-way' has to be alone on its line"
  expect refusal(service + "circular no") == "7: 'circular' has to be alone on its line"
  expect refusal(service + "stops A") == "6: service X needs at least two stops"
  expect refusal(service + "stops A (B)") == "6: service X has to begin and end with a stop"
  expect refusal(service + "stops A B B") == "6: service X lists a station twice in a row"
  expect refusal(service + "stops A B\ncircular")
    == "6: service X is circular, so it has to end where it begins"

  expect refusal(service + "stops A D")
    == "6: service X has several ways from A to D: list a station that it passes, as (CODE)"

  expect refusal("service X a | b\nstops A B") == "5: service X has no track from A to B"
}

test "a line that has no service to describe is refused for that, whatever else is wrong" {
  keyword = each("stops", "color", "one-way", "circular")
  line = "{keyword} {each("", "oops")}"
  expect refusal(line) == "5: '{keyword}' has to follow a service"
  expect refusal("# service X a | b\n{line}")
    == "6: '{keyword}' is under the service that's withdrawn on line 5"
}

test "a second color is refused with its line" {
  expect refusal("track A B\nservice L Lleol | Local\ncolor #d7263d\nstops A B\ncolor #1668b8")
    == "9: service L already has a color"
}

// Each kind of line that gives something its one value, with two values that it could give.
table Setting | start: Str     | values: [Str; 2] {
  station     | "station E"    | ["a | b", "c | d"]
  service     | "service Y"    | ["a | b\nstops A B", "c | d\nstops A B"]
  phrase      | "phrase title" | ["a | b", "c | d"]
  color       | "color"        | ["#d7263d", "#1668b8"]
}

test "nothing can be given twice, even if it's the same both times" {
  setting = each(Setting.all)
  between = each("", "# A comment", "stops C", "one-way", "track A D", "station F a | b")
  once = "track A B C\nservice X a | b\nstops A B\n{setting.start} {setting.values[0]}\n{between}\n"
  expect refusal(once) == "accepted"

  second_line = (stations + once).count("\n") + 1
  expect refusal("{once}{setting.start} {setting.values[each(0, 1)]}")
    .starts_with("{second_line}: ")
}

test "each service can have its own color" {
  service = "a | b\nstops A B\ncolor"
  railway = parse("{stations}track A B\nservice X {service} #d7263d\nservice Y {service} #1668b8")
  expect railway.services[0].color == "#d7263d" and railway.services[1].color == "#1668b8"
}

fn destinations_of(lines: Str) -> Text {
  railway = parse(stations + lines)
  railway.destinations.map(id => "{railway.stations[id].code}").join(" ")
}

test "every station is a destination, unless the file chooses some" {
  expect destinations_of("station E a | b") == "A B C D E"
  expect destinations_of("destinations D b\nstation E a | b\ndestinations\tA") == "D B A"
}

test "a mistake in the destinations is refused with its line" {
  expect refusal("destinations") == "5: 'destinations' needs at least one station"
  expect refusal("destinations A\ndestinations ") == "6: 'destinations' needs at least one station"
  expect refusal("destinations A B a") == "5: a is already a destination"
  expect refusal("destinations C B\n\ndestinations C") == "7: C is already a destination"
  expect refusal("destinations E\nstation E a | b") == "5: there's no station E above this line"
}

test "a phrase replaces the English one" {
  wording = parse("phrase no-direct Dim trên | No train").phrases
  expect wording.say(:no_direct) == Names { first: "Dim trên", second: "No train" }
  expect wording.say(:title) == Names { first: "Trains from here", second: "" }
}

test "a mistake in a phrase is refused with its line" {
  expect refusal("phrase hello a | b")
    .starts_with("5: expected one of the phrases title, no-trains,")
  expect refusal("phrase title a | b\nphrase title a | b") == "6: there's already a phrase title"
  expect refusal(`phrase change-at Newid | Change at {station}`)
    == `5: change-at needs {station} in both languages`
}

// What's put before a `service` line to withdraw it.
table Withdrawal | text: Str {
  touching       | "#"
  spaced         | "# "
  pasted         | "\u{3000}#\u{a0}"
  doubled        | "## "
  scattered      | "  #\t# #  "
}

// What may be under a `service` line. Each service puts its number in place of the %.
table Below      | text: Str                   | is_about_service: Bool {
  stops          | "stops A B"                 | true
  color          | "color #d7263d"             | true
  one_way        | "one-way"                   | true
  circular       | "  circular"                | true
  blank          | ""                          | false
  station        | "station E% a | b"          | false
  track          | "track C D"                 | false
  old_stops      | "#  stops A D"              | false
  no_bar         | "# service extended in May" | false
  longer_word    | "# services a | b"          | false
  capital        | "# Service Z a | b"         | false
  not_first_word | "# the service Z a | b"     | false
}

data Block { withdrawal: Withdrawal?, below: List<Below> }

test "a line under a withdrawn service is refused, or else it's as if that had been deleted" (
  blocks: List<Block>,
) {
  var file = "track A B C\n", deleted = "track A B C\n"
  var stray_lines = List<Int>()
  for at, block in blocks {
    heading = "service S{at} a | b\n"
    file.add("{block.withdrawal?.text else ""}{heading}")
    if block.withdrawal is none { deleted.add(heading) }

    for below in Set.of(block.below) {
      line = below.text.replace("%", "{at}") + "\n"
      file.add(line)
      if block.withdrawal is not none and below.is_about_service {
        stray_lines.push((stations + file).count("\n"))
      } else {
        deleted.add(line)
      }
    }

    if block.withdrawal is none {
      file.add("stops A C A\n")
      deleted.add("stops A C A\n")
    }
  }

  match stray_lines.first() {
    some(line_number) => expect refusal(file).starts_with("{line_number}: ")
    none => expect parse(stations + file) == parse(stations + deleted)
  }
}

// Unicode's category Zs.
const space_separators = " \u{a0}\u{1680}\u{2000}\u{2001}\u{2002}\u{2003}\u{2004}\u{2005}\u{2006}"
  + "\u{2007}\u{2008}\u{2009}\u{200a}\u{202f}\u{205f}\u{3000}"

// Every kind of line, with a ~ wherever there can be a space outside a name.
const spaced_file = """
  ~#~A~comment~
  ~
  ~phrase~title~a b~|~c d~
  ~station~E~a b~|~c d~
  ~track~A~B~C~A~
  ~destinations~A~B~
  ~service~X~a b~|~c d~
  ~stops~A~(B)~C~A~
  ~color~#d7263d~
  ~one-way~
  ~circular~
  ~#~#~service~Y~a b~|~c d~

  """

test "a file says the same, and is refused the same, with any of Unicode's spaces" {
  space = "{each(space_separators.char_list())}"
  gap = each(space, "{space} \t{space}")
  expect parse(stations + spaced_file.replace("~", gap))
    == parse(stations + spaced_file.replace("~", " "))

  for wrong in ["stops~A", "~oops~A", "destinations~", "track~A~", "service~X~a|b", "service~~|b"] {
    plain = refusal((spaced_file + wrong).replace("~", " "))
    expect plain.starts_with("17: ") and refusal((spaced_file + wrong).replace("~", gap)) == plain
  }
}

test "a space inside a name or a phrase is kept as it's written" {
  name = "a{each(space_separators.char_list())}b"
  both = "{name} | {name}"
  railway =
    parse("{stations}station E {both}\nphrase title {both}\ntrack A B\nservice X {both}\nstops A B")

  names = Names { first: name, second: name }
  expect railway.stations[4].names == names and railway.services[0].names == names
  expect railway.phrases.say(:title) == names
}

test "the rest of Unicode's white space doesn't part words" {
  other = each("\u{b}", "\u{85}", "\u{2028}", "\u{2029}")
  line = each("~", "~track A B", "track~A B", "track A~B", "track A B~", "service X~a b | c")
  expect refusal(line.replace("~", other)).starts_with("5: ")
}

test "the rest of Unicode's white space is trimmed from a name's ends, and refused inside it" {
  other = each("\u{b}", "\u{85}", "\u{2028}", "\u{2029}")
  expect parse("station E ~a~|~b~".replace("~", other)) == parse("station E a | b")
  expect refusal("station E a | {other}") == "5: a name is blank"
  expect refusal("station E a{other}a | b").ends_with("can't be printed")
}

// Each row has the ways to spell what a passenger sees as one letter.
const spellings: List<List<Text>> = [
  ["X"],
  ["x"],
  ["\u{425}"],   // Cyrillic
  ["\u{ff38}"],  // Full-width
  ["e"],
  ["\u{e9}", "e\u{301}", "e\u{341}", "e\u{34f}\u{301}"],
  ["\u{e8}", "e\u{300}"],
  ["\u{1ec7}", "\u{ea}\u{323}", "e\u{323}\u{302}", "e\u{302}\u{323}", "e\u{302}\u{200b}\u{323}"],
  ["\u{c5}", "\u{212b}", "A\u{30a}"],
  ["\u{d55c}", "\u{1112}\u{1161}\u{11ab}"],
]

// Spells these rows' letters in any way, with invisible characters here and there.
fn spelled(edit rng: random.Rng, letters: [Int]) -> Text {
  unseen = invisible[2..] + List.filled(10, "")
  var code = "{unseen[rng.below(unseen.size)]}"
  for letter in letters {
    code.add(spellings[letter][rng.below(spellings[letter].size)])
    code.add(unseen[rng.below(unseen.size)])
  }

  code
}

test "a code is refused just if it reads like an earlier one" (seed: u64) {
  var rng = random.new(seed), file = "track A B\n"
  var seen = Set<List<Int>>()
  loop {
    letters = List.filled_by(1 + rng.below(2), _ => Int(rng.below(spellings.size)))
    code = spelled(edit rng, letters)
    file.add("service {code} a | b\nstops A B\n")
    if seen.has(letters) {
      expect refusal(file) == "{6 + 2 * seen.size}: there's already a service {code}"
      return
    }

    expect parse(stations + file).services.last()?.code == code
    seen.add(letters)
  }
}
