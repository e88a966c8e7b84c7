// A poster's lines, and the notes that point to a direct train.
import server/scenarios { CommandResult }
import ../main { with_tool }
import ../reading
import ./railways { line, stations }
import ./tool { drawing_of, run_on }

// Reads down each line of A's poster: its code, and each station with its dot or its note.
fn lines_from_a(file: Str) -> List<Text> {
  drawing = drawing_of("A", file)
  expect not drawing.any(element => element.get("class") is "arrow" | "halo")

  reading.lines(drawing, reading.signs(drawing)).map(lane => {
    stations = lane.passed.map(((sign, has_dot)) => {
      dot: List<Text> = if has_dot { ["•"] } else { [] }
      (sign.names.first_items(1) + dot + sign.plates.map(plate => plate.code) + sign.note).join(" ")
    })

    "{lane.plates[0].code}: {stations.join(", ")}"
  })
}

// The express skips B, and there's another way to get there.
const two_ways = """
  {stations(6)}track A B C D
  track A E F B
  service X Cyflym | Express
  stops A D

  """

test "a skipped station points to the train that gets there another way" with scenarios {
  with_tool(() => {
    expect lines_from_a(two_ways + "service L Lleol | Local\nstops A E F B\n")
      == ["X: Bryn L Direct train, Cwm No direct train, Dôl •", "L: Eglwys •, Ffordd •, Bryn •"]
  })
}

test "a note has every direct service in the file's order, and the railway's words" with scenarios {
  services = """
    service M Canolig | Semi-fast
    stops A (E) F B
    service S Gwennol | Shuttle
    stops A E
    service L Lleol | Local
    stops A E F B
    """

  with_tool(() => {
    expect lines_from_a("phrase direct Trên uniongyrchol | Direct train\n" + two_ways + services)
      == [
        "X: Bryn M L Trên uniongyrchol Direct train, Cwm No direct train, Dôl •",
        "M: Eglwys, Ffordd •, Bryn •",
        "S: Eglwys •",
        "L: Eglwys •, Ffordd •, Bryn •",
      ]
  })
}

test "a skipped station points to the same train, if that turns back and stops there"
    with scenarios {
  file = line(3) + "service T Tro | Turnback\nstops A C B\none-way"
  with_tool(() => {
    expect lines_from_a(file) == ["T: Bryn T Direct train, Cwm •, Bryn •"]
  })
}

test "a train that turns back has one line, whichever end its stops are listed from"
    with scenarios {
  file = line(4) + "service T Tro | Turnback\n"
  with_tool(() => {
    for stops in ["B A B C D", "D C B A B"] {
      expect lines_from_a("{file}stops {stops}\n") == ["T: Bryn •, Cwm •, Dôl •"]
    }
  })
}

// This is README.md's example, and the picture that it shows.
const branch_poster: Str = embed "expected/branch.svg"

test "a poster with a branch and a change is drawn to the byte" with scenarios {
  file = """
    {stations(5)}track A B C D
    track B E
    service X Cyflym | Express
      stops A B D
    service R Cangen | Branch
      stops A E
    service L Lleol | Local
      stops B C D
    """

  with_tool(() => {
    expect run_on(file, "--station A") == CommandResult { stdout: branch_poster }
  })
}

const circle_poster: Str = embed "expected/circle.svg"

test "a circle hangs from the header in both directions, with an edge if it's pale" with scenarios {
  file = """
    {stations(4)}track A B C D A
    service O Cylch | Circle
      color #ffd400
      stops A B C D A
      circular
    """

  with_tool(() => {
    expect run_on(file, "-s b") == CommandResult { stdout: circle_poster }
  })
}
