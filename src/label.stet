// What's written beside a station: its names and, if no line has a dot there, how to get to it.
import markup
import ./changes { Planner, allowed_journeys_exist, rides_follow_on }
import ./layout { Extent, Point }
import ./network {
  Names, Network, ServiceId, StationId, can_travel, carries, has_direct_train, is_within_reach,
}
import ./runs { Ride, Run, are_runs_of, offer_has_ride, ride_is_offered, rides_are_journeys }
import ./style { Badge, NameStyle, ink, is_true_badge, soft_ink }
import ./svg { Font }

const names_depth = 20
const note_drop = 36  // From the middle of the names to the middle of the note.
const note_depth = 56
const phrase_pitch = 32  // From one change's phrase down to the next.
const arrow_room = 20    // Between the badges of a journey with changes.
const badge_gap = 4      // Between the badges of direct trains.
const words_gap = 8

const served_style = NameStyle {
  first: Font { size: 16, is_bold: true },
  second: Font { size: 14 },
  spacing: 18,
}

const skipped_style = NameStyle { ..served_style, first: Font { size: 16 }, first_color: soft_ink }

const note_style = NameStyle {
  first: Font { size: 12, is_bold: true },
  second: Font { size: 12 },
  spacing: 14,
}

// One train of a journey, and the station where the traveler leaves it.
pub data Leg { badge: Badge, end: StationId }

// How to get to a station that has no dot.
pub type Journey = direct(List<Badge>) | change(List<Leg>) | out_of_reach

// There's a phrase for each change, or else just one.
pub data Note { journey: Journey, phrases: List<Names> }

pub data Label { names: Names, note: Note? }

// Whether each badge's service goes on from where the last one was left, and they get there.
spec fn works(legs: [Leg], railway: Network, from: StationId, to: StationId) -> Bool {
  legs.last()?.end == to and every at, leg in legs {
    start = if at == 0 { from } else { legs[at - 1].end }
    is_true_badge(leg.badge, railway)
      and carries(railway.services[leg.badge.service], start, leg.end)
  }
}

// Whether the badges are those of just the services that go direct, once each, in the file's order.
spec fn are_direct(badges: [Badge], railway: Network, from: StationId, to: StationId) -> Bool {
  are_true = every badge in badges { is_true_badge(badge, railway) }
  are_in_order = every at in 1..badges.size {
    Int(badges[at - 1].service) < Int(badges[at].service)
  }

  are_true and are_in_order and every id, service in railway.services {
    carries(service, from, to) == any badge in badges { Int(badge.service) == id }
  }
}

// Whether the advice is the direct trains if there are any, or else a working journey with as few
// changes as can be, if one has no more than are allowed.
pub spec fn is_good_advice(
  journey: Journey,
  railway: Network,
  from: StationId,
  to: StationId,
  max_changes: Int,
) -> Bool {
  if has_direct_train(railway, from, to) {
    return journey is :direct(badges) and are_direct(badges, railway, from, to)
  }

  match journey {
    :direct(_) => false
    :change(legs) => 2 <= legs.size <= max_changes + 1
      and works(legs, railway, from, to)
      and every trains in 1..legs.size { not can_travel(railway, from, to, trains) }
    :out_of_reach => not is_within_reach(railway, from, to, max_changes)
  }
}

// Whether a journey with changes begins with a train from this station to another.
pub spec fn starts_from(label: Label, railway: Network, origin: StationId) -> Bool {
  leg = label.legs().first() else return true
  service = railway.services.get(Int(leg.badge.service)) else return false
  leg.end != origin and carries(service, origin, leg.end)
}

pub fn Label.new(railway: Network, planner: Planner, station: StationId, has_dot: Bool) -> Label {
  proved require are_runs_of(planner.runs, railway)
  claim result.names == railway.stations[station].names
  claim (result.note is none) == (has_dot or station == planner.origin)
  claim if result.note is some(note) {
    is_good_advice(note.journey, railway, planner.origin, station, planner.max_changes)
  }

  claim starts_from(result, railway, planner.origin)

  // The phrases name the stations where the badges meet, in order.
  claim if result.note is some(note) {
    match note.journey {
      :direct(_) => note.phrases == [railway.phrases.say(:direct)]
      :change(legs) => note.phrases.size == legs.size - 1 and every at, phrase in note.phrases {
        phrase == railway.phrases.change_at(railway.stations[legs[at].end].names)
      }
      :out_of_reach => note.phrases == [railway.phrases.say(:no_direct)]
    }
  }

  // The journey is the planner's, so it's the best one.
  claim if result.note is some(Note { journey: :change(legs), .. }) {
    planner.advise(station) is :change(rides)
      and legs.size == rides.size
      and every at, ride in rides {
        legs[at].badge.service == planner.runs[ride.run].service
          and legs[at].end == planner.runs[ride.run].visits[ride.alight].station
      }
  }

  // A train that turns back may run through the origin, and nobody needs advice to get there.
  note = if has_dot or station == planner.origin {
    none
  } else {
    note_for(railway, planner, station)
  }

  Label { names: railway.stations[station].names, note }
}

fn note_for(railway: Network, planner: Planner, destination: StationId) -> Note {
  proved require are_runs_of(planner.runs, railway)
  claim is_good_advice(result.journey, railway, planner.origin, destination, planner.max_changes)

  proof rides_are_journeys(railway, planner.runs)
  proof allowed_journeys_exist(
    railway, planner.runs, planner.origin, destination, planner.max_changes,
  )

  match planner.advise(destination) {
    :direct => {
      badges = direct_badges(railway, planner, destination)
      Note { journey: :direct(badges), phrases: [railway.phrases.say(:direct)] }
    }
    :out_of_reach => Note { journey: :out_of_reach, phrases: [railway.phrases.say(:no_direct)] }
    :change(rides) => {
      legs = legs_of(railway, planner.runs, rides)
      prove not has_direct_train(railway, planner.origin, destination)

      prove works(legs, railway, planner.origin, destination) by {
        rides_follow_on(planner.runs, rides, planner.origin, destination)
        prove every at, leg in legs {
          carries(
            railway.services[leg.badge.service],
            if at == 0 { planner.origin } else { legs[at - 1].end },
            leg.end,
          )
        } by {
          ride_is_offered(
            railway,
            planner.runs,
            rides[at],
            if at == 0 { planner.origin } else { legs[at - 1].end },
            leg.end,
          )
        }
      }

      phrases =
        legs[..legs.size - 1].map(leg => railway.phrases.change_at(railway.stations[leg.end].names))
      Note { journey: :change(legs), phrases }
    }
  }
}

fn legs_of(railway: Network, runs: [Run], rides: [Ride]) -> List<Leg> {
  claim result.size == rides.size
  claim every at, ride in rides {
    result[at].badge.service == runs[ride.run].service
      and is_true_badge(result[at].badge, railway)
      and result[at].end == runs[ride.run].visits[ride.alight].station
  }

  rides.map(ride => Leg { badge: Badge(railway, ride.service(runs)), end: ride.end(runs) })
}

fn direct_badges(railway: Network, planner: Planner, destination: StationId) -> List<Badge> {
  proved require are_runs_of(planner.runs, railway)
  claim are_direct(result, railway, planner.origin, destination)

  services = planner.direct_services(destination)
  proof rides_are_journeys(railway, planner.runs)
  prove every id, service in railway.services {
    carries(service, planner.origin, destination) == services.has(ServiceId(id))
  } by {
    if carries(service, planner.origin, destination) {
      offer_has_ride(railway, planner.runs, id, planner.origin, destination)
    }
  }

  services.map(service => Badge(railway, service))
}

// The trains of the note's journey, if it has a change.
pub fn Label.legs(self) -> [Leg] {
  claim match @note?.journey {
    some(:change(legs)) => result == legs
    else => result.is_empty()
  }

  if @note is some(Note { journey: :change(legs), .. }) { legs } else { [] }
}

pub fn Label.extent(self) -> Extent {
  note = @note else return Extent { width: served_style.room_for(@names), depth: names_depth }
  words_width = note.phrases.map(phrase => note_style.room_for(phrase)).max() else 0
  Extent {
    width: max(skipped_style.room_for(@names), note.journey.row().width + words_width),
    depth: note_depth + (note.phrases.size - 1) * phrase_pitch,
  }
}

pub fn Label.draw(self, at: Point) -> Html {
  note = @note else return served_style.write("station", @names, at)
  Html.join([skipped_style.write("station", @names, at), note.draw(at.moved(0, note_drop))])
}

fn Note.draw(self, at: Point) -> Html {
  row = @journey.row()
  var parts: List<Html> = [row.draw(at)]
  for line, phrase in @phrases {
    parts.push(note_style.write("note", phrase, at.moved(row.width, line * phrase_pitch)))
  }

  Html.join(parts)
}

// A badge in a note. The middles of it and of any arrow before it are measured from the note's
// left.
data PlacedBadge { badge: Badge, x: Int, arrow_x: Int? }

// A note's badges, side by side. `width` is how far they push its words to the right.
data BadgeRow { badges: List<PlacedBadge>, width: Int }

fn Journey.row(self) -> BadgeRow {
  match self {
    :direct(badges) => BadgeRow(badges, has_arrows: false)
    :change(legs) => BadgeRow(legs.map(leg => leg.badge), has_arrows: true)
    :out_of_reach => BadgeRow { badges: [], width: 0 }
  }
}

fn BadgeRow.new(take badges: List<Badge>, has_arrows: Bool) -> BadgeRow {
  gap = if has_arrows { arrow_room } else { badge_gap }
  var placed = List<PlacedBadge>(), left = 0
  for badge in take badges {
    width = badge.width()
    arrow_x: Int? = if has_arrows and not placed.is_empty() { left - gap / 2 } else { none }
    placed.push(PlacedBadge { badge, x: left + width / 2, arrow_x })
    left += width + gap
  }

  BadgeRow { badges: placed, width: left - gap + words_gap }
}

fn BadgeRow.draw(self, at: Point) -> Html {
  var parts = List<Html>()
  for placed in @badges {
    if placed.arrow_x is some(x) { parts.push(svg.arrow(at.moved(x, 0), ink)) }
    parts.push(placed.badge.draw(at.moved(placed.x, 0)))
  }

  Html.join(parts)
}
