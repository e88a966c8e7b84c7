// What `--changes` accepts, and the journeys and the list that it adds to a poster.
import server/scenarios { CommandResult, run_command, write_file }
import ../main { with_tool }
import ../reading
import ./railways { express, line, stations }
import ./tool { drawing_of, run_on }

test "--changes is 1, 2 or 3" with scenarios {
  with_tool(() => {
    write_file("railway.txt", line(3) + express)
    for count in ["1", "2", "3"] {
      expect run_command("--changes {count} railway.txt -s A").exit_code == 0
    }

    for count in ["0", "4", "-1", "1.5", "two", "99999999999999999999", ""] {
      refused = run_on(line(3) + express, "--station A --changes {count}")
      expect refused.exit_code == 2 and refused.stdout == "" and refused.stderr.contains("changes")
    }
  })
}

// What A's poster says of changes. A journey is a station's first name, its badges and its words.
data Advice {
  skipped: List<Text> = [],
  heading: List<Text> = ["Other stations"],
  listed: List<Text>,
  highlighted: List<Text>,
  key: Text,
}

fn journey_on(sign: reading.Sign) -> Text {
  expect sign.arrow_count == max(sign.plates.size - 1, 0)
  "{sign.names[0]} [{sign.plates.map(plate => plate.code).join(" ")}] {sign.note.join("/")}"
}

fn advice_from_a(file: Str, changes: Int) -> Advice {
  drawing = drawing_of("A", file, "--changes {changes}")
  signs = reading.signs(drawing)
  halos = drawing.filter(element => element.is_a("halo")).map(halo => halo.bounds())
  Advice {
    skipped: signs.filter(sign => not sign.note.is_empty()).map(sign => journey_on(sign)),
    heading: reading.words_in(drawing, "heading", reading.view(drawing)),
    listed: reading.listed(drawing).map(sign => journey_on(sign)),
    highlighted: signs
      .filter(sign => halos.any(halo => halo.touches(sign.rule)))
      .map(sign => sign.names[0]),
    key: reading.words_in(drawing, "code", reading.area_of(drawing, "panel")).join(" "),
  }
}

const shuttles = """
  {stations(9)}track A B C D E
  track B F G H I
  service X Cyflym | Express
    stops A B D
  service M Gwennol | Shuttle
    stops D E
  service N Lein y Cwm | Valley Line
    stops E C
  service P Lein y Ffordd | Road Line
    stops B F
  service Q Lein y Glannau | Shore Line
    stops F G
  service R Lein Hafod | Upland Line
    stops G H
  service S Lein yr Ynys | Island Line
    stops H I

  """

test "each change that's allowed adds to the list, and to the strip's notes" with scenarios {
  one = Advice {
    skipped: ["Cwm [] No direct train"],
    listed: ["Eglwys [X M] Change at Dôl/Meadow", "Ffordd [X P] Change at Bryn/Hill"],
    highlighted: ["Bryn", "Dôl"],
    key: "X M P",
  }

  two = Advice {
    ..one,
    skipped: ["Cwm [X M N] Change at Dôl/Meadow/Change at Eglwys/Church"],
    listed: one.listed + ["Glan [X P Q] Change at Bryn/Hill/Change at Ffordd/Road"],
    key: "X M N P Q",
  }

  hafod = "Hafod [X P Q R] Change at Bryn/Hill/Change at Ffordd/Road/Change at Glan/Shore"
  with_tool(() => {
    expect advice_from_a(shuttles, 1) == one
    expect advice_from_a(shuttles, 2) == two
    expect advice_from_a(shuttles, 3)
      == Advice { ..two, listed: two.listed + [hafod], key: "X M N P Q R" }
    expect run_on(shuttles, "--station A --changes 4").exit_code == 2
  })
}

test "the file chooses the list's stations, their order and its words" with scenarios {
  choices = """
    destinations I H B
    destinations A E
    phrase other-stations Gorsafoedd eraill | Other stations
    phrase change-at Newid: \{station} | Change at \{station}
    """

  with_tool(() => {
    expect advice_from_a(shuttles + choices, 3) == Advice {
      skipped: ["Cwm [X M N] Newid: Dôl/Change at Meadow/Newid: Eglwys/Change at Church"],
      heading: ["Gorsafoedd eraill", "Other stations"],
      listed: [
        "Hafod [X P Q R] Newid: Bryn/Change at Hill/Newid: Ffordd/Change at Road/"
          + "Newid: Glan/Change at Shore",
        "Eglwys [X M] Newid: Dôl/Change at Meadow",
      ],
      highlighted: ["Bryn", "Dôl"],
      key: "X M N P Q R",
    }
  })
}

test "a longer journey is listed if it has fewer changes" with scenarios {
  services = """
    track A B C D
    track A E F G H D
    service K Un | One
      stops A B
    service L Dau | Two
      stops B C
    service M Tri | Three
      stops C D
    service P Pedwar | Four
      stops A E
    service Q Lleol | Local
      stops E F G H D
    service R Cyflym | Express
      stops E H
    """

  with_tool(() => {
    expect advice_from_a(stations(8) + services, 2) == Advice {
      listed: [
        "Cwm [K L] Change at Bryn/Hill",
        "Dôl [P Q] Change at Eglwys/Church",
        "Ffordd [P Q] Change at Eglwys/Church",
        "Glan [P Q] Change at Eglwys/Church",
        "Hafod [P R] Change at Eglwys/Church",
      ],
      highlighted: ["Bryn", "Eglwys"],
      key: "K L P Q R",
    }
  })
}

test "the list has a station that a circle's strip leaves out, but none that trains only leave"
    with scenarios {
  services = """
    track A B C D A
    track B E
    service O Cylch | Circle
      stops A B C (D) A
      one-way
      circular
    service S Gwennol | Shuttle
      stops C D
    service T Tua Bryn | To Hill
      stops E B
      one-way
    """

  with_tool(() => {
    expect advice_from_a(stations(5) + services, 3)
      == Advice { listed: ["Dôl [O S] Change at Cwm/Valley"], highlighted: ["Cwm"], key: "O S" }
  })
}

const two_changes_poster: Str = embed "expected/two_changes.svg"

test "a list with a journey of two changes is drawn to the byte" with scenarios {
  services = """
    service K Un | One
      stops A B
    service L Dau | Two
      stops B C
    service M Tri | Three
      stops C D
    """

  with_tool(() => {
    expect run_on(line(4) + services, "--station A --changes 2")
      == CommandResult { stdout: two_changes_poster }
  })
}
