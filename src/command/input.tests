// Which network files the command accepts, and what it says of the others. The grammar's details
// are in network_file.tests.
import server/scenarios { CommandResult, read_file }
import ../main { with_tool }
import ./railways { express, line, local, local_poster, stations, valleys }
import ./tool { has_folder, run_on }

test "a file with stations and no services is accepted" with scenarios {
  with_tool(() => {
    expect run_on(line(2), "--out posters") == CommandResult {}
    expect read_file("posters/A.svg") is not none and read_file("posters/B.svg") is not none
  })
}

test "a file with no stations is refused" with scenarios {
  file = "# Exported from the timetable.\n\nphrase title Trenau | Trains\n"
  with_tool(() => {
    for options in ["--out posters", "--station A"] {
      expect run_on(file, options)
        == CommandResult { exit_code: 1, stderr: "strips: the network file has no stations\n" }
    }
  })
}

// A service with no stops is a mistake that's only found once the whole file has been read.
table FileLine | text: Str {
  blank        | " \r"
  comment      | "# station B b | b"
  phrase       | "phrase title a | b"
  station      | "station A a | b"
  service      | "service X a | b"
  nonsense     | "oops"
}

test "a run either saves a poster, or says why not and makes no folder" (kinds: List<FileLine>)
    with scenarios {
  lines = Set.of(kinds).keys()
  file = lines.map(kind => kind.text).join("\n")
  with_tool(() => {
    ended = run_on(file, "--out posters {each("", "--station A")}")
    if (lines.find(:nonsense) else lines.find(:service)) is some(at) {
      expect ended.exit_code == 1 and ended.stderr.starts_with("strips: line {at + 1}: ")
    } else if lines.has(:station) {
      expect ended == CommandResult {} and read_file("posters/A.svg") is not none
    } else {
      expect ended.exit_code == 1 and ended.stderr.contains("no stations")
    }

    expect has_folder("posters") == (ended.exit_code == 0)
  })
}

test "a service that could go either way round is refused" with scenarios {
  with_tool(() => {
    expect run_on(stations(4) + "track A B C D A\n" + express, "--station A") == CommandResult {
      exit_code: 1,
      stderr: "strips: line 6: service X has several ways from A to C: "
        + "list a station that it passes, as (CODE)\n",
    }
  })
}

test "a repeated destination is refused, even without --changes" with scenarios {
  file = line(3) + local + "destinations C B\ndestinations C"
  with_tool(() => {
    expect run_on(file, "--out posters")
      == CommandResult { exit_code: 1, stderr: "strips: line 8: C is already a destination\n" }
  })
}

test "the stops under a withdrawn service are refused" with scenarios {
  with_tool(() => {
    expect run_on(valleys.replace("service P", "#service P"), "--station MEL") == CommandResult {
      exit_code: 1,
      stderr: "strips: line 56: 'stops' is under the service that's withdrawn on line 55\n",
    }
  })
}

test "a service can be withdrawn whole, and other comments don't matter" with scenarios {
  file = """
    {line(3)}# service X Cyflym | Express
    #   stops A C
    service L Trên Lleol | Local
      stops A B

    # service extended in May
      stops C
    ## service P Parc | Park
    ##   stops B C

    """

  with_tool(() => {
    expect run_on(file, "--station A")
      == CommandResult { stdout: local_poster.replace("Lleol", "Trên Lleol") }
  })
}

test "a pasted space is read as a space, and kept inside a name" with scenarios {
  file = """
    station\u{3000}A\u{a0}Aber | Rivermouth
    \u{a0}
    station B Bryn\u{a0}Mawr | Hill
    station C Cwm | Valley
    \u{3000}# The line
    track A\u{3000}B\u{2009}C
    service L\u{a0}Trên Lleol | Local
    \u{3000}\u{3000}stops\u{a0}A B\u{a0}C\u{a0}

    """

  poster = local_poster.replace("Lleol", "Trên Lleol").replace("Bryn", "Bryn\u{a0}Mawr")
  with_tool(() => {
    expect run_on(file, "--station A") == CommandResult { stdout: poster }
  })
}

test "a pasted space after a code leaves the sample's poster as it is" with scenarios {
  pasted = valleys.replace("L Trên", "L{each("\u{a0}", "\u{3000}")}Trên")
  with_tool(() => {
    expect run_on(pasted, "--station MEL") == run_on(valleys, "--station MEL")
  })
}

test "a line separator after a name is trimmed" with scenarios {
  file = line(3).replace("Bryn", "Bryn\u{2028}") + local
  with_tool(() => {
    expect run_on(file, "--station A") == CommandResult { stdout: local_poster }
  })
}

test "a code that reads like an earlier one is refused" with scenarios {
  (first, second) = each(("X", "X\u{200b}"), ("\u{e9}", "e\u{301}"))
  file = line(3)
    + express.replace("service X", "service {first}")
    + local.replace("service L", "service {second}")

  with_tool(() => {
    refused = run_on(file, "--station A")
    expect refused.exit_code == 1 and refused.stdout == ""
    expect refused.stderr.starts_with("strips: line 7: there's already a service ")
  })
}
