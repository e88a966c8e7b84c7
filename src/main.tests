// How the command prints and saves posters, and how it fails. The tests of its other topics are in
// command/, and those of its colors are in palette.tests.
import server/scenarios { CommandResult, read_file, run_command, start_command, write_file }
import ./command/railways { express, line, local }
import ./command/tool { has_folder, run_on }

// Runs a scene on a simulated machine that has the real main.
pub fn with_tool(scene: fn()) { scenarios.run(main, autostart: false, scene) }

// No train stops at B.
const railway = line(3) + express

test "a station's poster is printed" with scenarios {
  with_tool(() => {
    printed = run_on(railway.replace("Bryn | Hill", "Bryn <1> | Hill & Dale"), "--station a")
    expect printed.exit_code == 0 and printed.stderr == ""
    expect printed.stdout.starts_with("<svg ") and printed.stdout.ends_with("</svg>\n")
    expect printed.stdout.contains("<title>Aber / Rivermouth</title>")
    expect printed.stdout.contains(">Bryn &lt;1&gt;<")
      and printed.stdout.contains(">Hill &amp; Dale<")
    expect printed.stdout.count(`class="dot"`) == 2
  })
}

test "a station where no train stops has a poster that says so" with scenarios {
  with_tool(() => {
    expect run_on(railway, "-s A").stdout.contains(">Trains from here<")
    expect run_on(railway, "-s B").stdout.contains(">No trains leave from here<")
  })
}

test "every station's poster is saved" with scenarios {
  with_tool(() => {
    expect run_on(railway, "--out new/posters") == CommandResult {}
    for code in ["A", "B", "C"] {
      expect read_file("new/posters/{code}.svg") == run_on(railway, "-s {code}").stdout
    }
  })
}

test "one station's poster is saved alone" with scenarios {
  with_tool(() => {
    expect run_on(railway, "-s c -o posters") == CommandResult {}
    expect read_file("posters/C.svg") is not none and read_file("posters/A.svg") is none
  })
}

test "old posters are replaced, and other files are left alone" with scenarios {
  with_tool(() => {
    expect run_on(railway, "-o posters") == CommandResult {}
    for code in ["A", "B", "Closed"] { write_file("posters/{code}.svg", "old") }

    expect run_on(railway, "-o posters -s A") == CommandResult {}
    expect read_file("posters/A.svg") == run_on(railway, "-s A").stdout
    expect read_file("posters/B.svg") == "old"

    expect run_on(railway, "-o posters") == CommandResult {}
    expect read_file("posters/B.svg") == run_on(railway, "-s B").stdout
    expect read_file("posters/Closed.svg") == "old"
  })
}

test "the network file is never replaced" with scenarios {
  with_tool(() => {
    write_file("B.svg", line(3) + local)
    expect run_command("B.svg {each("-o", "--out")} .")
      == CommandResult { exit_code: 2, stderr: "strips: B.svg would replace the network file\n" }

    expect read_file("B.svg") == line(3) + local
    expect read_file("A.svg") is none and read_file("C.svg") is none
  })
}

test "each kind of failure has its message and exit code" with scenarios {
  with_tool(() => {
    expect run_on("\ntrack A B", "-s A") == CommandResult {
      exit_code: 1,
      stderr: "strips: line 2: there's no station A above this line\n",
    }

    expect run_on(railway, "").exit_code == 2
    write_file("not-a-folder", "")
    expect run_on(railway, "-o not-a-folder").exit_code == 3
    expect run_command("x -s A")
      == CommandResult { exit_code: 2, stderr: "strips: \"x\": no such file or folder\n" }
  })
}

test "a station that isn't in the file is refused, and nothing is saved" with scenarios {
  options = each("-s Z", "--station Z", "--station Z --out posters")
  with_tool(() => {
    expect run_on(line(3) + each(express, local), options)
      == CommandResult { exit_code: 2, stderr: "strips: there's no station Z\n" }

    expect not has_folder("posters")
  })
}

test "a reader that goes away ends the tool with 141" with scenarios {
  with_tool(() => {
    write_file("railway.txt", railway)
    process = start_command("railway.txt -s A")
    process.close_output()
    expect process.wait_for_exit(1m) == 141
  })
}
