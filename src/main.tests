// These tests run the real main on a simulated machine.
import server/scenarios { CommandResult, read_file, run_command, start_command, write_file }
import ./command/railways { express, line, local, local_poster, stations, valleys }
import ./command/tool { has_folder, poster_of, run_on, saved }
import ./reading

pub fn with_tool(scene: fn()) { scenarios.run(main, autostart: false, scene) }

// No train stops at B.
const railway = line(3) + express

test "a station's poster is printed" with scenarios {
  with_tool(() => {
    printed = run_on(railway.replace("Bryn | Hill", "Bryn <1> | Hill & Dale"), "--station a")
    expect printed.exit_code == 0 and printed.stderr == ""
    expect printed.stdout.starts_with("<svg ") and printed.stdout.ends_with("</svg>\n")
    expect printed.stdout.contains("<title>Aber / Rivermouth</title>")
    expect printed.stdout.contains(">Bryn &lt;1&gt;<")
      and printed.stdout.contains(">Hill &amp; Dale<")
    expect printed.stdout.count(`class="dot"`) == 2
  })
}

test "a station where no train stops has a poster that says so" with scenarios {
  with_tool(() => {
    expect run_on(railway, "-s A").stdout.contains(">Trains from here<")
    expect run_on(railway, "-s B").stdout.contains(">No trains leave from here<")
  })
}

test "a file with stations and no services is accepted" with scenarios {
  with_tool(() => {
    expect run_on(line(2), "--out posters") == CommandResult {}
    expect read_file("posters/A.svg") is not none and read_file("posters/B.svg") is not none
  })
}

test "every station's poster is saved" with scenarios {
  with_tool(() => {
    expect run_on(railway, "--out new/posters") == CommandResult {}
    for code in ["A", "B", "C"] {
      expect read_file("new/posters/{code}.svg") == run_on(railway, "-s {code}").stdout
    }
  })
}

test "one station's poster is saved alone" with scenarios {
  with_tool(() => {
    expect run_on(railway, "-s c -o posters") == CommandResult {}
    expect read_file("posters/C.svg") is not none and read_file("posters/A.svg") is none
  })
}

test "old posters are replaced, and other files are left alone" with scenarios {
  with_tool(() => {
    expect run_on(railway, "-o posters") == CommandResult {}
    for code in ["A", "B", "Closed"] { write_file("posters/{code}.svg", "old") }

    expect run_on(railway, "-o posters -s A") == CommandResult {}
    expect read_file("posters/A.svg") == run_on(railway, "-s A").stdout
    expect read_file("posters/B.svg") == "old"

    expect run_on(railway, "-o posters") == CommandResult {}
    expect read_file("posters/B.svg") == run_on(railway, "-s B").stdout
    expect read_file("posters/Closed.svg") == "old"
  })
}

test "the network file is never replaced" with scenarios {
  with_tool(() => {
    write_file("B.svg", line(3) + local)
    expect run_command("B.svg -o .")
      == CommandResult { exit_code: 2, stderr: "strips: B.svg would replace the network file\n" }

    expect read_file("B.svg") == line(3) + local and read_file("A.svg") is none
  })
}

test "each kind of failure has its message and exit code" with scenarios {
  with_tool(() => {
    expect run_on("\ntrack A B", "-s A") == CommandResult {
      exit_code: 1,
      stderr: "strips: line 2: there's no station A above this line\n",
    }

    expect run_on(railway, "").exit_code == 2
    write_file("not-a-folder", "")
    expect run_on(railway, "-o not-a-folder").exit_code == 3
    expect run_on(railway, "-s Z")
      == CommandResult { exit_code: 2, stderr: "strips: there's no station Z\n" }

    expect run_command("x -s A")
      == CommandResult { exit_code: 2, stderr: "strips: \"x\": no such file or folder\n" }
  })
}

test "a file with no stations is refused" with scenarios {
  file = "# Exported from the timetable.\n\nphrase title Trenau | Trains\n"
  with_tool(() => {
    for options in ["--out posters", "--station A"] {
      expect run_on(file, options)
        == CommandResult { exit_code: 1, stderr: "strips: the network file has no stations\n" }
    }
  })
}

// A service with no stops is a mistake that's only found once the whole file has been read.
table FileLine | text: Str {
  blank        | " \r"
  comment      | "# station B b | b"
  phrase       | "phrase title a | b"
  station      | "station A a | b"
  service      | "service X a | b"
  nonsense     | "oops"
}

test "a run either saves a poster, or says why not and makes no folder" (kinds: List<FileLine>)
    with scenarios {
  lines = Set.of(kinds).keys()
  file = lines.map(kind => kind.text).join("\n")
  with_tool(() => {
    ended = run_on(file, "--out posters {each("", "--station A")}")
    if (lines.find(:nonsense) else lines.find(:service)) is some(at) {
      expect ended.exit_code == 1 and ended.stderr.starts_with("strips: line {at + 1}: ")
    } else if lines.has(:station) {
      expect ended == CommandResult {} and read_file("posters/A.svg") is not none
    } else {
      expect ended.exit_code == 1 and ended.stderr.contains("no stations")
    }

    expect has_folder("posters") == (ended.exit_code == 0)
  })
}

test "a reader that goes away ends the tool with 141" with scenarios {
  with_tool(() => {
    write_file("railway.txt", railway)
    process = start_command("railway.txt -s A")
    process.close_output()
    expect process.wait_for_exit(1m) == 141
  })
}

test "a repeated destination is refused, even without --changes" with scenarios {
  file = line(3) + local + "destinations C B\ndestinations C"
  with_tool(() => {
    expect run_on(file, "--out posters")
      == CommandResult { exit_code: 1, stderr: "strips: line 8: C is already a destination\n" }
  })
}

test "the stops under a withdrawn service are refused" with scenarios {
  with_tool(() => {
    expect run_on(valleys.replace("service P", "#service P"), "--station MEL") == CommandResult {
      exit_code: 1,
      stderr: "strips: line 56: 'stops' is under the service that's withdrawn on line 55\n",
    }
  })
}

test "a service can be withdrawn whole, and other comments don't matter" with scenarios {
  file = """
    {line(3)}# service X Cyflym | Express
    #   stops A C
    service L Trên Lleol | Local
      stops A B

    # service extended in May
      stops C
    ## service P Parc | Park
    ##   stops B C

    """

  with_tool(() => {
    expect run_on(file, "--station A")
      == CommandResult { stdout: local_poster.replace("Lleol", "Trên Lleol") }
  })
}

test "a pasted space is read as a space, and kept inside a name" with scenarios {
  file = """
    station\u{3000}A\u{a0}Aber | Rivermouth
    \u{a0}
    station B Bryn\u{a0}Mawr | Hill
    station C Cwm | Valley
    \u{3000}# The line
    track A\u{3000}B\u{2009}C
    service L\u{a0}Trên Lleol | Local
    \u{3000}\u{3000}stops\u{a0}A B\u{a0}C\u{a0}

    """

  poster = local_poster.replace("Lleol", "Trên Lleol").replace("Bryn", "Bryn\u{a0}Mawr")
  with_tool(() => {
    expect run_on(file, "--station A") == CommandResult { stdout: poster }
  })
}

test "a pasted space after a code leaves the sample's poster as it is" with scenarios {
  pasted = valleys.replace("L Trên", "L{each("\u{a0}", "\u{3000}")}Trên")
  with_tool(() => {
    expect run_on(pasted, "--station MEL") == run_on(valleys, "--station MEL")
  })
}

fn colors_from_a(file: Str) -> List<Text> {
  drawing = poster_of("A", file)
  reading.lines(drawing, reading.signs(drawing)).map(lane => "{lane.plates[0].code} {lane.color}")
}

test "the palette passes over the color that the file gives a neighbor" with scenarios {
  with_tool(() => {
    expect colors_from_a(line(3) + express + "  color #1668B8\n" + local)
      == ["X #1668B8", "L #1a8a4a"]
  })
}

test "the 11th service doesn't get the color of the 1st, if they share a stop" with scenarios {
  elsewhere = List.filled_by(9, at => "service S{at + 1} Gwennol | Shuttle\n  stops D E\n").join("")
  file = stations(5) + "track A B C\ntrack D E\n" + express + elsewhere + local
  with_tool(() => { expect colors_from_a(file) == ["X #d7263d", "L #1668b8"] })
}

test "a code that reads like an earlier one is refused" with scenarios {
  (first, second) = each(("X", "X\u{200b}"), ("\u{e9}", "e\u{301}"))
  file = line(3)
    + express.replace("service X", "service {first}")
    + local.replace("service L", "service {second}")

  with_tool(() => {
    refused = run_on(file, "--station A")
    expect refused.exit_code == 1 and refused.stdout == ""
    expect refused.stderr.starts_with("strips: line 7: there's already a service ")
  })
}
