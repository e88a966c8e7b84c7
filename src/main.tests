// These tests run the real main on a simulated machine.
import server/scenarios {
  CommandResult, main_host, read_file, run_command, start_command, write_file,
}
import ./reading

const line = """
  station A Aber | Mouth
  station B Bryn <1> | Hill & Dale
  station C Cwm | Valley
  track A B C
  service X Cyflym | Express
    stops A C
  """

fn with_tool(scene: fn()) {
  scenarios.run(main, autostart: false, files: [("line", line), ("bad", "\ntrack A B")], scene)
}

test "a station's poster is printed" with scenarios {
  with_tool(() => {
    printed = run_command("line --station a")
    expect printed.exit_code == 0 and printed.stderr == ""
    expect printed.stdout.starts_with("<svg ") and printed.stdout.ends_with("</svg>\n")
    expect printed.stdout.contains("<title>Aber / Mouth</title>")
    expect printed.stdout.contains(">Bryn &lt;1&gt;<")
      and printed.stdout.contains(">Hill &amp; Dale<")
    expect printed.stdout.count(`class="dot"`) == 2
  })
}

test "a station where no train stops has a poster that says so" with scenarios {
  with_tool(() => {
    expect run_command("line -s A").stdout.contains(">Trains from here<")
    expect run_command("line -s B").stdout.contains(">No trains leave from here<")
  })
}

test "a file with stations and no services is accepted" with scenarios {
  with_tool(() => {
    write_file("rail.txt", "station A Canol | Central\nstation B Bryn | Hill\ntrack A B\n")
    expect run_command("rail.txt --out posters") == CommandResult {}
    expect read_file("posters/A.svg") is not none and read_file("posters/B.svg") is not none
  })
}

test "every station's poster is saved" with scenarios {
  with_tool(() => {
    expect run_command("line --out new/posters") == CommandResult {}
    for code in ["A", "B", "C"] {
      expect read_file("new/posters/{code}.svg") == run_command("line -s {code}").stdout
    }
  })
}

test "one station's poster is saved alone" with scenarios {
  with_tool(() => {
    expect run_command("line -s c -o posters") == CommandResult {}
    expect read_file("posters/C.svg") is not none and read_file("posters/A.svg") is none
  })
}

test "old posters are replaced, and other files are left alone" with scenarios {
  with_tool(() => {
    expect run_command("line -o posters") == CommandResult {}
    for code in ["A", "B", "Closed"] { write_file("posters/{code}.svg", "old") }

    expect run_command("line -o posters -s A") == CommandResult {}
    expect read_file("posters/A.svg") == run_command("line -s A").stdout
    expect read_file("posters/B.svg") == "old"

    expect run_command("line -o posters") == CommandResult {}
    expect read_file("posters/B.svg") == run_command("line -s B").stdout
    expect read_file("posters/Closed.svg") == "old"
  })
}

test "the network file is never replaced" with scenarios {
  with_tool(() => {
    write_file("B.svg", line)
    expect run_command("B.svg -o .")
      == CommandResult { exit_code: 2, stderr: "strips: B.svg would replace the network file\n" }

    expect read_file("B.svg") == line and read_file("A.svg") is none
  })
}

test "each kind of failure has its message and exit code" with scenarios {
  with_tool(() => {
    expect run_command("bad -s A") == CommandResult {
      exit_code: 1,
      stderr: "strips: line 2: there's no station A above this line\n",
    }

    expect run_command("line").exit_code == 2
    expect run_command("line -o bad").exit_code == 3
    expect run_command("line -s Z")
      == CommandResult { exit_code: 2, stderr: "strips: there's no station Z\n" }

    expect run_command("x -s A")
      == CommandResult { exit_code: 2, stderr: "strips: \"x\": no such file or folder\n" }
  })
}

test "a file with no stations is refused" with scenarios {
  with_tool(() => {
    write_file("rail.txt", "# Exported from the timetable.\n\nphrase title Trenau | Trains\n")
    for options in ["--out posters", "--station A"] {
      expect run_command("rail.txt {options}")
        == CommandResult { exit_code: 1, stderr: "strips: the network file has no stations\n" }
    }
  })
}

// A service with no stops is a mistake that's only found once the whole file has been read.
table FileLine | text: Str {
  blank        | " \r"
  comment      | "# station B b | b"
  phrase       | "phrase title a | b"
  station      | "station A a | b"
  service      | "service X a | b"
  nonsense     | "oops"
}

test "a run either saves a poster, or says why not and makes no folder" (kinds: List<FileLine>)
    with scenarios {
  lines = Set.of(kinds).keys()
  with_tool(() => {
    write_file("rail.txt", lines.map(kind => kind.text).join("\n"))
    ended = run_command("rail.txt --out posters {each("", "--station A")}")
    if (lines.find(:nonsense) else lines.find(:service)) is some(at) {
      expect ended.exit_code == 1 and ended.stderr.starts_with("strips: line {at + 1}: ")
    } else if lines.has(:station) {
      expect ended == CommandResult {} and read_file("posters/A.svg") is not none
    } else {
      expect ended.exit_code == 1 and ended.stderr.contains("no stations")
    }

    expect main_host().edit_disk(disk => disk.folders.has("posters")) == (ended.exit_code == 0)
  })
}

test "a reader that goes away ends the tool with 141" with scenarios {
  with_tool(() => {
    process = start_command("line -s A")
    process.close_output()
    expect process.wait_for_exit(1m) == 141
  })
}

// Saves A's poster, and reads down each line: its code, and each station with its dot or its note.
fn lines_from_a(file: Str) -> List<Text> {
  write_file("rail.txt", file)
  expect run_command("rail.txt --station A --out posters") == CommandResult {}
  drawing = reading.elements(read_file("posters/A.svg") else panic("no poster was saved"))
  expect not drawing.any(element => element.get("class") is "arrow" | "halo")

  reading.lines(drawing, reading.signs(drawing)).map(lane => {
    stations = lane.passed.map(((sign, has_dot)) => {
      dot: List<Text> = if has_dot { ["•"] } else { [] }
      (sign.names.first_items(1) + dot + sign.plates.map(plate => plate.code) + sign.note).join(" ")
    })

    "{lane.plates[0].code}: {stations.join(", ")}"
  })
}

const two_ways = """
  station A Canol | Central
  station B Bryn | Hill
  station C Cwm | Valley
  station D Dôl | Meadow
  station E Eglwys | Church
  station F Ffordd | Road
  track A B C D
  track A E F B
  service X Cyflym | Express
  stops A D

  """

test "a skipped station points to the train that gets there another way" with scenarios {
  with_tool(() => {
    expect lines_from_a(two_ways + "service L Lleol | Local\nstops A E F B\n")
      == ["X: Bryn L Direct train, Cwm No direct train, Dôl •", "L: Eglwys •, Ffordd •, Bryn •"]
  })
}

test "it has every direct service in the file's order, and the railway's words" with scenarios {
  services = """
    service M Canolig | Semi-fast
    stops A (E) F B
    service S Gwennol | Shuttle
    stops A E
    service L Lleol | Local
    stops A E F B
    """

  with_tool(() => {
    expect lines_from_a("phrase direct Trên uniongyrchol | Direct train\n" + two_ways + services)
      == [
        "X: Bryn M L Trên uniongyrchol Direct train, Cwm No direct train, Dôl •",
        "M: Eglwys, Ffordd •, Bryn •",
        "S: Eglwys •",
        "L: Eglwys •, Ffordd •, Bryn •",
      ]
  })
}

test "it points to the same train, if that turns back and stops there" with scenarios {
  file = """
    station A Canol | Central
    station B Bryn | Hill
    station C Cwm | Valley
    track A B C
    service T Tro | Turnback
    stops A C B
    one-way
    """

  with_tool(() => {
    expect lines_from_a(file) == ["T: Bryn T Direct train, Cwm •, Bryn •"]
  })
}

test "a train that turns back has one line, whichever end its stops are listed from"
    with scenarios {
  file = """
    station A Canol | Central
    station B Bryn | Hill
    station C Cwm | Valley
    station D Dôl | Meadow
    track A B C D
    service T Tro | Turnback

    """

  with_tool(() => {
    for stops in ["B A B C D", "D C B A B"] {
      expect lines_from_a("{file}stops {stops}\n") == ["T: Bryn •, Cwm •, Dôl •"]
    }
  })
}

test "a repeated destination is refused, even without --changes" with scenarios {
  file = """
    station A Aber | Rivermouth
    station B Bryn | Hill
    station C Cwm | Valley
    track A B C
    service L Lleol | Local
      stops A B C
    destinations C B
    destinations C
    """

  with_tool(() => {
    write_file("railway.txt", file)
    expect run_command("railway.txt --out posters")
      == CommandResult { exit_code: 1, stderr: "strips: line 8: C is already a destination\n" }
  })
}

test "--changes is 1, 2 or 3" with scenarios {
  with_tool(() => {
    for count in ["1", "2", "3"] {
      expect run_command("--changes {count} line -s A").exit_code == 0
    }

    for count in ["0", "4", "-1", "1.5", "two", "99999999999999999999", ""] {
      refused = run_command("line --station A --changes {count}")
      expect refused.exit_code == 2 and refused.stdout == "" and refused.stderr.contains("changes")
    }
  })
}

// What A's poster says of changes. A journey is a station's first name, its badges and its words.
data Advice {
  skipped: List<Text> = [],
  heading: List<Text> = ["Other stations"],
  listed: List<Text>,
  highlighted: List<Text>,
  key: Text,
}

fn journey_on(sign: reading.Sign) -> Text {
  expect sign.arrow_count == max(sign.plates.size - 1, 0)
  "{sign.names[0]} [{sign.plates.map(plate => plate.code).join(" ")}] {sign.note.join("/")}"
}

fn advice_from_a(file: Str, changes: Int) -> Advice {
  write_file("railway.txt", file)
  expect run_command("railway.txt --station A --changes {changes} --out posters")
    == CommandResult {}
  drawing = reading.elements(read_file("posters/A.svg") else panic("no poster was saved"))
  signs = reading.signs(drawing)
  halos = drawing.filter(element => element.is_a("halo")).map(halo => halo.bounds())
  Advice {
    skipped: signs.filter(sign => not sign.note.is_empty()).map(sign => journey_on(sign)),
    heading: reading.words_in(drawing, "heading", reading.view(drawing)),
    listed: reading.listed(drawing).map(sign => journey_on(sign)),
    highlighted: signs
      .filter(sign => halos.any(halo => halo.touches(sign.rule)))
      .map(sign => sign.names[0]),
    key: reading.words_in(drawing, "code", reading.area_of(drawing, "panel")).join(" "),
  }
}

const five_stations = """
  station A Aber | Rivermouth
  station B Bryn | Hill
  station C Cwm | Valley
  station D Dôl | Meadow
  station E Eglwys | Church

  """

const eight_stations = """
  {five_stations}station F Ffordd | Road
  station G Glan | Shore
  station H Hafod | Upland

  """

const shuttles = """
  {eight_stations}station I Ynys | Island
  track A B C D E
  track B F G H I
  service X Cyflym | Express
    stops A B D
  service M Gwennol | Shuttle
    stops D E
  service N Lein y Cwm | Valley Line
    stops E C
  service P Lein y Ffordd | Road Line
    stops B F
  service Q Lein y Glannau | Shore Line
    stops F G
  service R Lein Hafod | Upland Line
    stops G H
  service S Lein yr Ynys | Island Line
    stops H I

  """

test "each change that's allowed adds to the list, and to the strip's notes" with scenarios {
  one = Advice {
    skipped: ["Cwm [] No direct train"],
    listed: ["Eglwys [X M] Change at Dôl/Meadow", "Ffordd [X P] Change at Bryn/Hill"],
    highlighted: ["Bryn", "Dôl"],
    key: "X M P",
  }

  two = Advice {
    ..one,
    skipped: ["Cwm [X M N] Change at Dôl/Meadow/Change at Eglwys/Church"],
    listed: one.listed + ["Glan [X P Q] Change at Bryn/Hill/Change at Ffordd/Road"],
    key: "X M N P Q",
  }

  hafod = "Hafod [X P Q R] Change at Bryn/Hill/Change at Ffordd/Road/Change at Glan/Shore"
  with_tool(() => {
    expect advice_from_a(shuttles, 1) == one
    expect advice_from_a(shuttles, 2) == two
    expect advice_from_a(shuttles, 3)
      == Advice { ..two, listed: two.listed + [hafod], key: "X M N P Q R" }
    expect run_command("railway.txt --station A --changes 4").exit_code == 2
  })
}

test "the file chooses the list's stations, their order and its words" with scenarios {
  choices = """
    destinations I H B
    destinations A E
    phrase other-stations Gorsafoedd eraill | Other stations
    phrase change-at Newid: \{station} | Change at \{station}
    """

  with_tool(() => {
    expect advice_from_a(shuttles + choices, 3) == Advice {
      skipped: ["Cwm [X M N] Newid: Dôl/Change at Meadow/Newid: Eglwys/Change at Church"],
      heading: ["Gorsafoedd eraill", "Other stations"],
      listed: [
        "Hafod [X P Q R] Newid: Bryn/Change at Hill/Newid: Ffordd/Change at Road/"
          + "Newid: Glan/Change at Shore",
        "Eglwys [X M] Newid: Dôl/Change at Meadow",
      ],
      highlighted: ["Bryn", "Dôl"],
      key: "X M N P Q R",
    }
  })
}

test "a longer journey is listed if it has fewer changes" with scenarios {
  services = """
    track A B C D
    track A E F G H D
    service K Un | One
      stops A B
    service L Dau | Two
      stops B C
    service M Tri | Three
      stops C D
    service P Pedwar | Four
      stops A E
    service Q Lleol | Local
      stops E F G H D
    service R Cyflym | Express
      stops E H
    """

  with_tool(() => {
    expect advice_from_a(eight_stations + services, 2) == Advice {
      listed: [
        "Cwm [K L] Change at Bryn/Hill",
        "Dôl [P Q] Change at Eglwys/Church",
        "Ffordd [P Q] Change at Eglwys/Church",
        "Glan [P Q] Change at Eglwys/Church",
        "Hafod [P R] Change at Eglwys/Church",
      ],
      highlighted: ["Bryn", "Eglwys"],
      key: "K L P Q R",
    }
  })
}

test "the list has a station that a circle's strip leaves out, but none that trains only leave"
    with scenarios {
  services = """
    track A B C D A
    track B E
    service O Cylch | Circle
      stops A B C (D) A
      one-way
      circular
    service S Gwennol | Shuttle
      stops C D
    service T Tua Bryn | To Hill
      stops E B
      one-way
    """

  with_tool(() => {
    expect advice_from_a(five_stations + services, 3)
      == Advice { listed: ["Dôl [O S] Change at Cwm/Valley"], highlighted: ["Cwm"], key: "O S" }
  })
}
