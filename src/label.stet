// What's written beside a station: its names and, if no line has a dot there, how to get to it.
import markup
import ./changes { Planner }
import ./layout { Extent, Point }
import ./network { Names, Network, ServiceId, StationId, carries, has_direct_train }
import ./runs { are_runs_of, offer_has_ride, rides_are_journeys }
import ./style { Badge, NameStyle, ink, is_true_badge, soft_ink }
import ./svg { Font }

const names_depth = 20
const note_drop = 36  // From the middle of the names to the middle of the note.
const note_depth = 56
const arrow_room = 20  // Between the two badges of a change.
const badge_gap = 4    // Between the badges of direct trains.
const words_gap = 8

const served_style = NameStyle {
  first: Font { size: 16, is_bold: true },
  second: Font { size: 14 },
  spacing: 18,
}

const skipped_style = NameStyle { ..served_style, first: Font { size: 16 }, first_color: soft_ink }

const note_style = NameStyle {
  first: Font { size: 12, is_bold: true },
  second: Font { size: 12 },
  spacing: 14,
}

pub data Transfer { first: Badge, second: Badge, station: StationId }

// How to get to a skipped station.
pub type Journey = direct(List<Badge>) | change(Transfer) | no_single_change

pub data Note { journey: Journey, words: Names }

pub data Label { names: Names, note: Note? }

// Whether the first badge's service goes to the change, and the second's goes on from there.
spec fn works(transfer: Transfer, railway: Network, from: StationId, to: StationId) -> Bool {
  is_true_badge(transfer.first, railway)
    and is_true_badge(transfer.second, railway)
    and carries(railway.services[transfer.first.service], from, transfer.station)
    and carries(railway.services[transfer.second.service], transfer.station, to)
}

// Whether the badges are those of just the services that go direct, once each, in the file's order.
spec fn are_direct(badges: [Badge], railway: Network, from: StationId, to: StationId) -> Bool {
  are_true = every badge in badges { is_true_badge(badge, railway) }
  are_in_order = every at in 1..badges.size {
    Int(badges[at - 1].service) < Int(badges[at].service)
  }

  are_true and are_in_order and every id, service in railway.services {
    carries(service, from, to) == any badge in badges { Int(badge.service) == id }
  }
}

// Whether the advice is the direct trains if there are any, or else a working change if any exists.
pub spec fn is_good_advice(
  journey: Journey,
  railway: Network,
  from: StationId,
  to: StationId,
) -> Bool {
  if has_direct_train(railway, from, to) {
    return journey is :direct(badges) and are_direct(badges, railway, from, to)
  }

  match journey {
    :direct(_) => false
    :change(transfer) => works(transfer, railway, from, to)
    :no_single_change => every change: StationId {
      not (has_direct_train(railway, from, change) and has_direct_train(railway, change, to))
    }
  }
}

pub fn Label.new(railway: Network, planner: Planner, station: StationId, has_dot: Bool) -> Label {
  proved require are_runs_of(planner.runs, railway)
  claim result.names == railway.stations[station].names
  claim (result.note is none) == (has_dot or station == planner.origin)
  claim if result.note is some(note) {
    is_good_advice(note.journey, railway, planner.origin, station)
  }

  // The words name the station where the two badges meet.
  claim if result.note is some(note) {
    note.words == match note.journey {
      :direct(_) => railway.phrases.say(:direct)
      :change(transfer) => railway.phrases.change_at(railway.stations[transfer.station].names)
      :no_single_change => railway.phrases.say(:no_direct)
    }
  }

  // The change is the planner's, so it's the best one.
  claim if result.note is some(Note { journey: :change(transfer), .. }) {
    planner.advise(station) is :change(rides)
      and transfer.first.service == planner.runs[rides[0].run].service
      and transfer.second.service == planner.runs[rides[1].run].service
      and transfer.station == planner.runs[rides[0].run].visits[rides[0].alight].station
  }

  proof rides_are_journeys(railway, planner.runs)

  // A train that turns back may run through the origin, and nobody needs advice to get there.
  note = if has_dot or station == planner.origin {
    none
  } else {
    note_for(railway, planner, station)
  }

  Label { names: railway.stations[station].names, note }
}

fn note_for(railway: Network, planner: Planner, destination: StationId) -> Note {
  proved require are_runs_of(planner.runs, railway)

  match planner.advise(destination) {
    :direct => {
      badges = direct_badges(railway, planner, destination)
      Note { journey: :direct(badges), words: railway.phrases.say(:direct) }
    }
    :out_of_reach => Note { journey: :no_single_change, words: railway.phrases.say(:no_direct) }
    :change(rides) => {
      station = rides[0].end(planner.runs)
      first = Badge(railway, rides[0].service(planner.runs))
      second = Badge(railway, rides[1].service(planner.runs))
      words = railway.phrases.change_at(railway.stations[station].names)
      Note { journey: :change(Transfer { first, second, station }), words }
    }
  }
}

fn direct_badges(railway: Network, planner: Planner, destination: StationId) -> List<Badge> {
  proved require are_runs_of(planner.runs, railway)
  claim are_direct(result, railway, planner.origin, destination)

  services = planner.direct_services(destination)
  proof rides_are_journeys(railway, planner.runs)
  prove every id, service in railway.services {
    carries(service, planner.origin, destination) == services.has(ServiceId(id))
  } by {
    if carries(service, planner.origin, destination) {
      offer_has_ride(railway, planner.runs, id, planner.origin, destination)
    }
  }

  services.map(service => Badge(railway, service))
}

pub fn Label.transfer(self) -> Transfer? {
  :change(transfer) = (try @note).journey else return none
  transfer
}

pub fn Label.extent(self) -> Extent {
  note = @note else return Extent { width: served_style.room_for(@names), depth: names_depth }
  note_width = note.journey.width() + note_style.room_for(note.words)
  Extent { width: max(skipped_style.room_for(@names), note_width), depth: note_depth }
}

pub fn Label.draw(self, at: Point) -> Html {
  note = @note else return served_style.write("station", @names, at)
  Html.join([skipped_style.write("station", @names, at), note.draw(at.moved(0, note_drop))])
}

fn Note.draw(self, at: Point) -> Html {
  Html.join([@journey.draw(at), note_style.write("note", @words, at.moved(@journey.width(), 0))])
}

// How far the badges push the words to the right.
fn Journey.width(self) -> Int {
  match self {
    :direct(badges) => badges.sum(badge => badge.width() + badge_gap) - badge_gap + words_gap
    :change(Transfer { first, second, .. }) =>
      first.width() + arrow_room + second.width() + words_gap
    :no_single_change => 0
  }
}

fn Journey.draw(self, at: Point) -> Html {
  match self {
    :direct(badges) => draw_in_row(badges, at)
    :change(Transfer { first, second, .. }) => Html.join([
      first.draw(at.moved(first.width() / 2, 0)),
      svg.arrow(at.moved(first.width() + arrow_room / 2, 0), ink),
      second.draw(at.moved(first.width() + arrow_room + second.width() / 2, 0)),
    ])
    :no_single_change => ""
  }
}

fn draw_in_row(badges: [Badge], at: Point) -> Html {
  var parts = List<Html>(), left = 0
  for badge in badges {
    parts.push(badge.draw(at.moved(left + badge.width() / 2, 0)))
    left += badge.width() + badge_gap
  }

  Html.join(parts)
}
