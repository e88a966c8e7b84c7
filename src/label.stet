// What's written beside a station: its names and, if no train from here stops there, what to do.
import markup
import ./changes { Planner }
import ./layout { Extent, Point }
import ./network { Names, Network, StationId }
import ./style { Badge, NameStyle, ink, soft_ink }
import ./svg { Font }

const names_depth = 20
const note_drop = 36  // From the middle of the names to the middle of the note.
const note_depth = 56
const arrow_room = 20  // Between the two badges of a change.
const words_gap = 8

const served_style = NameStyle {
  first: Font { size: 16, is_bold: true },
  second: Font { size: 14 },
  spacing: 18,
}

const skipped_style = NameStyle { ..served_style, first: Font { size: 16 }, first_color: soft_ink }

const note_style = NameStyle {
  first: Font { size: 12, is_bold: true },
  second: Font { size: 12 },
  spacing: 14,
}

pub data Transfer { first: Badge, second: Badge, station: StationId }

// Advice for a skipped station. It has no transfer if a single change can't get there.
pub data Note { transfer: Transfer?, words: Names }

pub data Label { names: Names, note: Note? }

pub fn Label.new(railway: Network, planner: Planner, station: StationId) -> Label {
  // A train that turns back may run through the origin, and nobody needs advice to get there.
  note = if station == planner.origin { none } else { note_for(railway, planner, station) }
  Label { names: railway.stations[station].names, note }
}

fn note_for(railway: Network, planner: Planner, destination: StationId) -> Note? {
  match planner.advise(destination) {
    :direct => none
    :no_single_change => Note { transfer: none, words: railway.phrases.say(:no_direct) }
    :change(change) => {
      station = change.first.end(planner.runs)
      first = Badge(railway, change.first.service(planner.runs))
      second = Badge(railway, change.second.service(planner.runs))
      words = railway.phrases.change_at(railway.stations[station].names)
      Note { transfer: Transfer { first, second, station }, words }
    }
  }
}

pub fn Label.transfer(self) -> Transfer? { (try @note).transfer }

pub fn Label.extent(self) -> Extent {
  note = @note else return Extent { width: served_style.room_for(@names), depth: names_depth }
  note_width = note.indent() + note_style.room_for(note.words)
  Extent { width: max(skipped_style.room_for(@names), note_width), depth: note_depth }
}

pub fn Label.draw(self, at: Point) -> Html {
  note = @note else return served_style.write("station", @names, at)
  Html.join([skipped_style.write("station", @names, at), note.draw(at.moved(0, note_drop))])
}

// How far the badges push the words to the right.
fn Note.indent(self) -> Int {
  transfer = @transfer else return 0
  transfer.first.width() + arrow_room + transfer.second.width() + words_gap
}

fn Note.draw(self, at: Point) -> Html {
  words = note_style.write("note", @words, at.moved(@indent(), 0))
  Transfer { first, second, .. } = @transfer else return words
  Html.join([
    first.draw(at.moved(first.width() / 2, 0)),
    svg.arrow(at.moved(first.width() + arrow_room / 2, 0), ink),
    second.draw(at.moved(first.width() + arrow_room + second.width() / 2, 0)),
    words,
  ])
}
