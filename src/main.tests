// These tests run the real main on a simulated machine.
import server/scenarios { CommandResult, read_file, run_command, start_command, write_file }
import ./command/railways { express, line, local, stations, valleys }
import ./command/tool { has_folder, poster_of, run_on, saved }
import ./reading

pub fn with_tool(scene: fn()) { scenarios.run(main, autostart: false, scene) }

// No train stops at B.
const railway = line(3) + express

test "a station's poster is printed" with scenarios {
  with_tool(() => {
    printed = run_on(railway.replace("Bryn | Hill", "Bryn <1> | Hill & Dale"), "--station a")
    expect printed.exit_code == 0 and printed.stderr == ""
    expect printed.stdout.starts_with("<svg ") and printed.stdout.ends_with("</svg>\n")
    expect printed.stdout.contains("<title>Aber / Rivermouth</title>")
    expect printed.stdout.contains(">Bryn &lt;1&gt;<")
      and printed.stdout.contains(">Hill &amp; Dale<")
    expect printed.stdout.count(`class="dot"`) == 2
  })
}

test "a station where no train stops has a poster that says so" with scenarios {
  with_tool(() => {
    expect run_on(railway, "-s A").stdout.contains(">Trains from here<")
    expect run_on(railway, "-s B").stdout.contains(">No trains leave from here<")
  })
}

test "a file with stations and no services is accepted" with scenarios {
  with_tool(() => {
    expect run_on(line(2), "--out posters") == CommandResult {}
    expect read_file("posters/A.svg") is not none and read_file("posters/B.svg") is not none
  })
}

test "every station's poster is saved" with scenarios {
  with_tool(() => {
    expect run_on(railway, "--out new/posters") == CommandResult {}
    for code in ["A", "B", "C"] {
      expect read_file("new/posters/{code}.svg") == run_on(railway, "-s {code}").stdout
    }
  })
}

test "one station's poster is saved alone" with scenarios {
  with_tool(() => {
    expect run_on(railway, "-s c -o posters") == CommandResult {}
    expect read_file("posters/C.svg") is not none and read_file("posters/A.svg") is none
  })
}

test "old posters are replaced, and other files are left alone" with scenarios {
  with_tool(() => {
    expect run_on(railway, "-o posters") == CommandResult {}
    for code in ["A", "B", "Closed"] { write_file("posters/{code}.svg", "old") }

    expect run_on(railway, "-o posters -s A") == CommandResult {}
    expect read_file("posters/A.svg") == run_on(railway, "-s A").stdout
    expect read_file("posters/B.svg") == "old"

    expect run_on(railway, "-o posters") == CommandResult {}
    expect read_file("posters/B.svg") == run_on(railway, "-s B").stdout
    expect read_file("posters/Closed.svg") == "old"
  })
}

test "the network file is never replaced" with scenarios {
  with_tool(() => {
    write_file("B.svg", line(3) + local)
    expect run_command("B.svg -o .")
      == CommandResult { exit_code: 2, stderr: "strips: B.svg would replace the network file\n" }

    expect read_file("B.svg") == line(3) + local and read_file("A.svg") is none
  })
}

test "each kind of failure has its message and exit code" with scenarios {
  with_tool(() => {
    expect run_on("\ntrack A B", "-s A") == CommandResult {
      exit_code: 1,
      stderr: "strips: line 2: there's no station A above this line\n",
    }

    expect run_on(railway, "").exit_code == 2
    write_file("not-a-folder", "")
    expect run_on(railway, "-o not-a-folder").exit_code == 3
    expect run_on(railway, "-s Z")
      == CommandResult { exit_code: 2, stderr: "strips: there's no station Z\n" }

    expect run_command("x -s A")
      == CommandResult { exit_code: 2, stderr: "strips: \"x\": no such file or folder\n" }
  })
}

test "a file with no stations is refused" with scenarios {
  file = "# Exported from the timetable.\n\nphrase title Trenau | Trains\n"
  with_tool(() => {
    for options in ["--out posters", "--station A"] {
      expect run_on(file, options)
        == CommandResult { exit_code: 1, stderr: "strips: the network file has no stations\n" }
    }
  })
}

// A service with no stops is a mistake that's only found once the whole file has been read.
table FileLine | text: Str {
  blank        | " \r"
  comment      | "# station B b | b"
  phrase       | "phrase title a | b"
  station      | "station A a | b"
  service      | "service X a | b"
  nonsense     | "oops"
}

test "a run either saves a poster, or says why not and makes no folder" (kinds: List<FileLine>)
    with scenarios {
  lines = Set.of(kinds).keys()
  file = lines.map(kind => kind.text).join("\n")
  with_tool(() => {
    ended = run_on(file, "--out posters {each("", "--station A")}")
    if (lines.find(:nonsense) else lines.find(:service)) is some(at) {
      expect ended.exit_code == 1 and ended.stderr.starts_with("strips: line {at + 1}: ")
    } else if lines.has(:station) {
      expect ended == CommandResult {} and read_file("posters/A.svg") is not none
    } else {
      expect ended.exit_code == 1 and ended.stderr.contains("no stations")
    }

    expect has_folder("posters") == (ended.exit_code == 0)
  })
}

test "a reader that goes away ends the tool with 141" with scenarios {
  with_tool(() => {
    write_file("railway.txt", railway)
    process = start_command("railway.txt -s A")
    process.close_output()
    expect process.wait_for_exit(1m) == 141
  })
}

test "a repeated destination is refused, even without --changes" with scenarios {
  file = line(3) + local + "destinations C B\ndestinations C"
  with_tool(() => {
    expect run_on(file, "--out posters")
      == CommandResult { exit_code: 1, stderr: "strips: line 8: C is already a destination\n" }
  })
}

// How many entries are in each of the key's rows.
fn key_rows(drawing: [reading.Element]) -> List<Int> {
  drawing
    .filter(text => text.is_a("key") and text.get("font-weight") == "bold")
    .chunks_by(text => text.int("y"))
    .map(row => Int(row.size))
}

// Each of the list's columns, as the English name at its top and its number of entries.
fn list_columns(drawing: [reading.Element]) -> List<Text> {
  reading.listed(drawing)
    .chunks_by(sign => sign.rule.right)
    .map(column => "{column[0].names[1]}: {column.size}")
}

test "the list and the key take as many columns as fit --width" with scenarios {
  with_tool(() => {
    wide = poster_of("MEL", valleys, "--changes 2 --width 1200")
    expect wide[0].int("width") == 1200 and key_rows(wide) == [4, 2, 3]
    expect list_columns(wide) == ["Whitehaven Quay: 5", "University: 5", "Newmarket: 4"]

    narrow = poster_of("MEL", valleys, "--changes 2 --width 900")
    expect narrow[0].int("width") == 900 and key_rows(narrow) == [3, 3, 3]
    expect list_columns(narrow) == ["Whitehaven Quay: 7", "Red Castle: 7"]
  })
}

test "--width leaves a strip as it was, and gives its key the room" with scenarios {
  with_tool(() => {
    expect run_on(valleys, "--width 1600 --out posters") == CommandResult {}
    central = reading.elements(saved("CAN"))
    expect reading.strip_in(central) == reading.strip_in(poster_of("CAN", valleys))
    expect key_rows(central) == [6, 3]
  })
}

test "every poster is as wide as --width, saved or printed, even if it needs more" with scenarios {
  width = each(400, 1200, 1600)
  options = "--width {width} {each("", "--changes 2")}"
  with_tool(() => {
    expect run_on(valleys, "{options} --out posters") == CommandResult {}
    codes =
      valleys.split('\n').filter_map(row => row.strip_prefix("station ")?.first_items(3).utf8())
    expect codes.size == 21
    for code in codes {
      expect reading.elements(saved(code))[0].int("width") == width
    }

    expect saved("PON") == run_on(valleys, "{options} --station PON").stdout
  })
}

test "a poster with no trains is as wide as --width, and no taller for it" with scenarios {
  with_tool(() => {
    drawing = poster_of("D", line(4) + local, "--width 800")
    expect drawing[0].int("width") == 800 and drawing[0].int("height") == 196
    expect reading.words_in(drawing, "title", reading.view(drawing))
      == ["No trains leave from here"]
  })
}

test "--width is a whole number from 400 to 10000, or nothing is written" with scenarios {
  with_tool(() => {
    for width in [400, 10_000] {
      printed = run_on(line(4) + local, "--station A --width {width}")
      expect printed.exit_code == 0 and reading.elements(printed.stdout)[0].int("width") == width
    }

    for width in ["399", "10001", "0", "-500", "90cm", "500.5", "1e3", "99999999999999999999", ""] {
      for target in ["--out posters", "--station A"] {
        refused = run_on(line(4) + local, "{target} --width {width}")
        expect refused.exit_code == 2 and refused.stdout == "" and refused.stderr.contains("width")
      }
    }

    expect not has_folder("posters")
  })
}

const rivermouth_poster = """
  <svg xmlns="http://www.w3.org/2000/svg" width="502" height="508" viewBox="-60 -124 502 508" font-family="&#39;Liberation Sans&#39;, Arial, Helvetica, sans-serif">
  <title>Aber / Rivermouth</title>
  <rect class="paper" x="-60" y="-124" width="502" height="508" rx="0" fill="#ffffff"/>
  <rect class="header" x="-60" y="-124" width="502" height="124" rx="0" fill="#16233b"/>
  <text class="origin" x="-12" y="-69" font-size="34" font-weight="bold" text-anchor="start" fill="#ffffff">Aber</text>
  <text class="origin" x="-12" y="-34" font-size="26" font-weight="normal" text-anchor="start" fill="#ffffff">Rivermouth</text>
  <text class="title" x="394" y="-56" font-size="18" font-weight="bold" text-anchor="end" fill="#ffd45c">Trains from here</text>
  <rect class="rule" x="0" y="83" width="32" height="2" rx="0" fill="#d3d8e0"/>
  <text class="station" x="40" y="80" font-size="16" font-weight="bold" text-anchor="start" fill="#16233b">Bryn</text>
  <text class="station" x="40" y="98" font-size="14" font-weight="normal" text-anchor="start" fill="#4b566b">Hill</text>
  <rect class="rule" x="0" y="135" width="32" height="2" rx="0" fill="#d3d8e0"/>
  <text class="station" x="40" y="132" font-size="16" font-weight="bold" text-anchor="start" fill="#16233b">Cwm</text>
  <text class="station" x="40" y="150" font-size="14" font-weight="normal" text-anchor="start" fill="#4b566b">Valley</text>
  <path class="lane" d="M 0 0 V 163" fill="none" stroke="#d7263d" stroke-width="8"/>
  <circle class="dot" cx="0" cy="0" r="7" fill="#ffffff" stroke="#d7263d" stroke-width="4"/>
  <circle class="dot" cx="0" cy="84" r="7" fill="#ffffff" stroke="#d7263d" stroke-width="4"/>
  <circle class="dot" cx="0" cy="136" r="7" fill="#ffffff" stroke="#d7263d" stroke-width="4"/>
  <rect class="badge" x="-10" y="17" width="20" height="20" rx="4" fill="#d7263d"/>
  <text class="code" x="0" y="31" font-size="12" font-weight="bold" text-anchor="middle" fill="#ffffff">L</text>
  <rect class="badge" x="-10" y="153" width="20" height="20" rx="4" fill="#d7263d"/>
  <text class="code" x="0" y="167" font-size="12" font-weight="bold" text-anchor="middle" fill="#ffffff">L</text>
  <rect class="panel" x="-60" y="204" width="502" height="180" rx="0" fill="#eef1f5"/>
  <rect class="badge" x="-7" y="240" width="20" height="20" rx="4" fill="#d7263d"/>
  <text class="code" x="3" y="254" font-size="12" font-weight="bold" text-anchor="middle" fill="#ffffff">L</text>
  <text class="key" x="28" y="246" font-size="13" font-weight="bold" text-anchor="start" fill="#16233b">Lleol</text>
  <text class="key" x="28" y="262" font-size="13" font-weight="normal" text-anchor="start" fill="#4b566b">Local</text>
  <path class="sample" d="M 3 278 V 310" fill="none" stroke="#4b566b" stroke-width="8"/>
  <circle class="sample" cx="3" cy="294" r="7" fill="#ffffff" stroke="#4b566b" stroke-width="4"/>
  <text class="key" x="28" y="298" font-size="13" font-weight="bold" text-anchor="start" fill="#16233b">Train stops</text>
  <path class="sample" d="M 3 322 V 354" fill="none" stroke="#4b566b" stroke-width="8"/>
  <text class="key" x="28" y="342" font-size="13" font-weight="bold" text-anchor="start" fill="#16233b">Train doesn&#39;t stop</text>
  </svg>

  """

test "a poster that's already as wide as --width is the same as without it" with scenarios {
  with_tool(() => {
    expect run_on(line(4) + local, "--station A {each("--width 502", "")}")
      == CommandResult { stdout: rivermouth_poster }
  })
}

test "the stops under a withdrawn service are refused" with scenarios {
  with_tool(() => {
    expect run_on(valleys.replace("service P", "#service P"), "--station MEL") == CommandResult {
      exit_code: 1,
      stderr: "strips: line 56: 'stops' is under the service that's withdrawn on line 55\n",
    }
  })
}

test "a service can be withdrawn whole, and other comments don't matter" with scenarios {
  file = """
    {line(3)}# service X Cyflym | Express
    #   stops A C
    service L Trên Lleol | Local
      stops A B

    # service extended in May
      stops C
    ## service P Parc | Park
    ##   stops B C

    """

  with_tool(() => {
    expect run_on(file, "--station A")
      == CommandResult { stdout: rivermouth_poster.replace("Lleol", "Trên Lleol") }
  })
}

test "a pasted space is read as a space, and kept inside a name" with scenarios {
  file = """
    station\u{3000}A\u{a0}Aber | Rivermouth
    \u{a0}
    station B Bryn\u{a0}Mawr | Hill
    station C Cwm | Valley
    \u{3000}# The line
    track A\u{3000}B\u{2009}C
    service L\u{a0}Trên Lleol | Local
    \u{3000}\u{3000}stops\u{a0}A B\u{a0}C\u{a0}

    """

  poster = rivermouth_poster.replace("Lleol", "Trên Lleol").replace("Bryn", "Bryn\u{a0}Mawr")
  with_tool(() => {
    expect run_on(file, "--station A") == CommandResult { stdout: poster }
  })
}

test "a pasted space after a code leaves the sample's poster as it is" with scenarios {
  pasted = valleys.replace("L Trên", "L{each("\u{a0}", "\u{3000}")}Trên")
  with_tool(() => {
    expect run_on(pasted, "--station MEL") == run_on(valleys, "--station MEL")
  })
}

fn colors_from_a(file: Str) -> List<Text> {
  drawing = poster_of("A", file)
  reading.lines(drawing, reading.signs(drawing)).map(lane => "{lane.plates[0].code} {lane.color}")
}

test "the palette passes over the color that the file gives a neighbor" with scenarios {
  with_tool(() => {
    expect colors_from_a(line(3) + express + "  color #1668B8\n" + local)
      == ["X #1668B8", "L #1a8a4a"]
  })
}

test "the 11th service doesn't get the color of the 1st, if they share a stop" with scenarios {
  elsewhere = List.filled_by(9, at => "service S{at + 1} Gwennol | Shuttle\n  stops D E\n").join("")
  file = stations(5) + "track A B C\ntrack D E\n" + express + elsewhere + local
  with_tool(() => { expect colors_from_a(file) == ["X #d7263d", "L #1668b8"] })
}

test "an Arabic title ends at the right margin" with scenarios {
  file = """
    phrase title القطارات المغادرة من هذه المحطة | Trains from here
    station A فاس | Fes
    station B مكناس | Meknes
    track A B
    service L محلي | Local
      stops A B
    """

  with_tool(() => {
    drawing = poster_of("A", file, "--width 1200")
    expect drawing[0].get("viewBox") == "-60 -124 1200 412"

    // The page begins at -60, so this is 1152 from its left edge.
    titles = drawing.filter(element => element.is_a("title"))
    expect titles.map(title => "{title.get("text-anchor")} at {title.get("x")}")
      == ["end at 1092", "end at 1092"]
  })
}

test "a code that reads like an earlier one is refused" with scenarios {
  (first, second) = each(("X", "X\u{200b}"), ("\u{e9}", "e\u{301}"))
  file = line(3)
    + express.replace("service X", "service {first}")
    + local.replace("service L", "service {second}")

  with_tool(() => {
    refused = run_on(file, "--station A")
    expect refused.exit_code == 1 and refused.stdout == ""
    expect refused.stderr.starts_with("strips: line 7: there's already a service ")
  })
}
