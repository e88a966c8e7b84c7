// Checks that all of a poster can be made out, whatever it says.
import ./reading { Element }
import ./samples { poster_of }

pub fn check(drawing: [Element]) {
  check_nothing_is_covered(drawing)
  check_all_is_visible(drawing)
  check_shapes_stand_out(drawing)
}

fn check_nothing_is_covered(drawing: [Element]) {
  page = reading.area_of(drawing, "paper")
  expect reading.view(drawing) == page

  lanes = drawing.filter(element => element.is_a("lane"))
  texts = drawing
    .filter(element => element.get("text-anchor") is "start" | "end")
    .map(text => text.bounds())

  symbols = drawing.filter(element => element.get("class") is "dot" | "badge" | "halo" | "rule")
  shapes =
    symbols.map(symbol => symbol.bounds()) + lanes.flat_map(lane => lane.pieces(is_squared: false))

  expect (texts + shapes).all(bounds => page.holds(bounds))
  for at, text in texts {
    expect not texts[..at].any(other => other.touches(text))
    expect not shapes.any(shape => shape.touches(text))
  }

  badges = symbols.filter(symbol => symbol.is_a("badge")).map(badge => badge.bounds())
  for at, badge in badges { expect not badges[..at].any(other => other.touches(badge)) }

  squared = lanes.map(lane => lane.pieces(is_squared: true))
  for at, lane in squared {
    expect not squared[..at].any(other => other.any(a => lane.any(b => a.touches(b))))
  }
}

// An SVG is painted in order, so what's in the right place could still be hidden.
fn check_all_is_visible(drawing: [Element]) {
  paints = drawing.map(element => element.paint())
  for at, element in drawing {
    is_text = element.get("font-size") != ""
    is_dot = element.get("r") != ""
    if not is_text and not is_dot { continue }

    bounds = element.bounds()
    expect not paints[at + 1..].any(paint => paint.any(piece => piece.touches(bounds)))
    if is_text {
      ground = paints[..at].find_last_where(paint => paint.any(piece => piece.touches(bounds)))
        else panic("{element.words()} is off the paper")

      expect drawing[ground].bounds().holds(bounds)
      expect reading.contrast(element.get("fill"), drawing[ground].get("fill")) >= 3.0
    }
  }
}

// A line, a dot or a badge stands out from the paper by its own color, or by a rim all around it.
fn check_shapes_stand_out(drawing: [Element]) {
  paper = drawing.first_where(element => element.is_a("paper")) else panic("there's no paper")
  stands_out = drawing.map(element => {
    not element.paint().is_empty() and reading.contrast(element.color(), paper.get("fill")) >= 2.0
  })

  for at, shape in drawing {
    if shape.get("class") is not "lane" | "dot" | "badge" or stands_out[at] { continue }
    for piece in shape.paint() {
      rim = piece.grown(1)
      ground = drawing[..at].find_last_where(under => under.paint().any(paint => paint.holds(rim)))
        else panic("{shape.source} is off the paper")

      expect stands_out[ground]
    }
  }
}

test "a code can be read on bright green" {
  poster = poster_of("A", "track A B; service X a | b; stops A B; color #00ff00")
  codes = reading.elements(poster).filter(element => element.is_a("code"))
  expect codes.size == 3
  for code in codes { expect reading.contrast(code.get("fill"), "#00ff00") >= 3.0 }
}

test "a white line can be seen on the white paper" {
  drawing = reading.elements(poster_of("A", "track A B; service X a | b; stops A B; color #ffffff"))
  lane = drawing.first_where(element => element.is_a("lane")) else panic("there's no lane")
  expect drawing.any(path => {
    path.get("d") == lane.get("d") and reading.contrast(path.get("stroke"), "#ffffff") >= 2.0
  })
}

// This poster has the color on a line that turns, on a highlighted dot, in a note and in the key.
fn check_color(red: u8, green: u8, blue: u8) {
  color = "color #{red.hex(2)}{green.hex(2)}{blue.hex(2)}"
  lines = """
    track A B C D; track C E
    service X a | b; stops A C D; {color}
    service Y a | b; stops A E; {color}
    service L a | b; stops B C; {color}
    """

  check(reading.elements(poster_of("A", lines)))
}

test "a poster can be read whatever color its services have" (red: u8, green: u8, blue: u8) {
  check_color(red, green, blue)
}

test "a poster can be read in colors from all over the range" {
  levels: List<u8> = [0, 51, 102, 153, 204, 255]
  check_color(each(levels), each(levels), each(levels))
}
