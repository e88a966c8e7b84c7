// What `--width` accepts, and how a poster fills that width or is scaled down to it.
import server/scenarios { CommandResult }
import ../main { with_tool }
import ../reading
import ./railways { line, local, local_poster, valleys }
import ./tool { has_folder, drawing_of, run_on, saved }

// How many entries are in each of the key's rows.
fn key_rows(drawing: [reading.Element]) -> List<Int> {
  drawing
    .filter(text => text.is_a("key") and text.get("font-weight") == "bold")
    .chunks_by(text => text.int("y"))
    .map(row => Int(row.size))
}

// Each of the list's columns, as the English name at its top and its number of entries.
fn column_tops(drawing: [reading.Element]) -> List<Text> {
  reading.list_columns(drawing).map(column => "{column[0].names[1]}: {column.size}")
}

test "the list and the key take as many columns as fit --width" with scenarios {
  with_tool(() => {
    wide = drawing_of("MEL", valleys, "--changes 2 --width 1200")
    expect wide[0].int("width") == 1200 and key_rows(wide) == [4, 2, 3]
    expect column_tops(wide) == ["Whitehaven Quay: 5", "University: 5", "Newmarket: 4"]

    narrow = drawing_of("MEL", valleys, "--changes 2 --width 900")
    expect narrow[0].int("width") == 900 and key_rows(narrow) == [3, 3, 3]
    expect column_tops(narrow) == ["Whitehaven Quay: 7", "Red Castle: 7"]
  })
}

test "--width leaves a strip as it was, and gives its key the room" with scenarios {
  with_tool(() => {
    expect run_on(valleys, "--width 1600 --out posters") == CommandResult {}
    central = reading.elements(saved("CAN"))
    expect reading.strip_in(central) == reading.strip_in(drawing_of("CAN", valleys))
    expect key_rows(central) == [6, 3]
  })
}

test "every poster is as wide as --width, saved or printed, even if it needs more" with scenarios {
  width = each(400, 1200, 1600)
  options = "--width {width} {each("", "--changes 2")}"
  with_tool(() => {
    expect run_on(valleys, "{options} --out posters") == CommandResult {}
    codes =
      valleys.split('\n').filter_map(row => row.strip_prefix("station ")?.first_items(3).utf8())
    expect codes.size == 21
    for code in codes {
      expect reading.elements(saved(code))[0].int("width") == width
    }

    expect saved("PON") == run_on(valleys, "{options} --station PON").stdout
  })
}

test "a poster with no trains is as wide as --width, and no taller for it" with scenarios {
  with_tool(() => {
    drawing = drawing_of("D", line(4) + local, "--width 800")
    expect drawing[0].int("width") == 800 and drawing[0].int("height") == 196
    expect reading.words_in(drawing, "title", reading.view(drawing))
      == ["No trains leave from here"]
  })
}

test "--width is a whole number from 400 to 10000, or nothing is written" with scenarios {
  with_tool(() => {
    for width in [400, 10_000] {
      printed = run_on(line(4) + local, "--station A --width {width}")
      expect printed.exit_code == 0 and reading.elements(printed.stdout)[0].int("width") == width
    }

    for width in ["399", "10001", "0", "-500", "90cm", "500.5", "1e3", "99999999999999999999", ""] {
      for target in ["--out posters", "--station A"] {
        refused = run_on(line(4) + local, "{target} --width {width}")
        expect refused.exit_code == 2 and refused.stdout == "" and refused.stderr.contains("width")
      }
    }

    expect not has_folder("posters")
  })
}

test "a poster that's already as wide as --width is the same as without it" with scenarios {
  with_tool(() => {
    expect run_on(line(4) + local, "--station A {each("--width 502", "")}")
      == CommandResult { stdout: local_poster }
  })
}

test "a poster that's scaled down differs only in its size, whose height is rounded up"
    with scenarios {
  scaled =
    local_poster.replace(`width="502" height="508" viewBox`, `width="400" height="405" viewBox`)
  with_tool(() => {
    expect run_on(line(3) + local, "--station A --width 400") == CommandResult { stdout: scaled }
  })
}

test "an Arabic title ends at the right margin" with scenarios {
  file = """
    phrase title القطارات المغادرة من هذه المحطة | Trains from here
    station A فاس | Fes
    station B مكناس | Meknes
    track A B
    service L محلي | Local
      stops A B
    """

  with_tool(() => {
    drawing = drawing_of("A", file, "--width 1200")
    expect drawing[0].get("viewBox") == "-60 -124 1200 412"

    // The page begins at -60, so this is 1152 from its left edge.
    titles = drawing.filter(element => element.is_a("title"))
    expect titles.map(title => "{title.get("text-anchor")} at {title.get("x")}")
      == ["end at 1092", "end at 1092"]
  })
}
