// Merges the onward routes from one station into a tree.
part proofs/strip

import ./network { Network, StationId, Visit, carries, has_direct_train }
import ./runs { Ride, Run, are_runs_of, departures, goes, leaves, ride_is_offered, stops_at }

// A station's position on a strip. A station that's reached in two ways has two places. The first
// place is the origin, which alone has no previous one.
pub data Place { station: StationId, previous: Size? }

// What a lane shows at one place.
pub data Mark { place: Size, has_dot: Bool }

// One departure's line, with a mark for the origin and for each station after it.
pub data Lane { ride: Ride, marks: List<Mark> }

pub data Strip { places: List<Place>, lanes: List<Lane> }

// Whether the marks are just these visits, with a dot at each stop and nowhere else.
spec fn shows(places: [Place], marks: [Mark], visits: [Visit]) -> Bool {
  marks.size == visits.size and every at in 0..marks.size {
    marks[at].place < places.size
      and places[marks[at].place].station == visits[at].station
      and marks[at].has_dot == visits[at].is_stop
  }
}

// Whether the marks go down the tree from the origin, one place at a time.
spec fn descends(places: [Place], marks: [Mark]) -> Bool {
  marks.size > 0 and marks[0].place == 0 and every at in 1..marks.size {
    marks[at].place < places.size and places[marks[at].place].previous == marks[at - 1].place
  }
}

// Whether a lane has a dot at a station, below the origin.
pub spec fn has_dot_at(places: [Place], lane: Lane, station: StationId) -> Bool {
  any at in 1..lane.marks.size {
    lane.marks[at].has_dot and places.get(lane.marks[at].place)?.station == station
  }
}

// Whether any lane has a dot at a place.
pub spec fn is_dotted(strip: Strip, place: Size) -> Bool {
  any lane in strip.lanes { lane.marks.has(Mark { place, has_dot: true }) }
}

pub spec fn is_on_strip(strip: Strip, station: StationId) -> Bool {
  any place in strip.places { place.station == station }
}

// Whether a lane is a true picture of a train that leaves the origin.
pub spec fn is_true_lane(places: [Place], lane: Lane, runs: [Run], origin: StationId) -> Bool {
  Ride { run, board, alight } = lane.ride
  leaves(runs, lane.ride, origin)
    and shows(places, lane.marks, runs[run].visits[board..alight + 1])
    and descends(places, lane.marks)
}

pub fn Strip.new(runs: [Run], origin: StationId) -> Strip {
  claim result.places.first()?.station == origin
  claim result.lanes.map(lane => lane.ride) == departures(runs, origin)
  claim every lane in result.lanes { is_true_lane(result.places, lane, runs, origin) }

  // Wherever a train from here stops, a line of its service has a dot.
  claim every ride: Ride {
    every station: StationId {
      if goes(runs, ride, origin, station) and station != origin {
        any lane in result.lanes {
          runs[lane.ride.run].service == runs[ride.run].service
            and has_dot_at(result.places, lane, station)
        }
      }
    }
  } by {
    // The lane is the one for the departure that stops there.
    service = runs[ride.run].service
    if departures(runs, origin).find_where(listed => stops_at(runs, listed, service, station))
        is some(at) {
      dots_are_stops(result.places, result.lanes[at], runs, origin, station)
    }
  }

  // Lanes that have come the same way share their places, and there's no place without a lane.
  claim every at, place in result.places { not result.places[..at].has(place) }
  claim every at in 1..result.places.size {
    any lane in result.lanes { lane.marks.any(mark => mark.place == at) }
  }

  root = Place { station: origin, previous: none }
  var tree = Tree { places: [root], positions: Map.of_pairs([(root, Size(0))]) }
  var lanes = List<Lane>()
  for ride in departures(runs, origin) {
    lanes.push(Lane { ride, marks: tree.follow(ride.visits(runs)) })
  }

  Strip { places: tree.places, lanes }
}

// The places where some lane has a dot.
pub fn Strip.dotted_places(self) -> Set<Size> {
  claim every place: Size { result.has(place) == is_dotted(self, place) }

  var dotted = Set<Size>()
  for lane in @lanes {
    for mark in lane.marks {
      if mark.has_dot { dotted.add(mark.place) }
    }
  }

  dotted
}

type Tree { places: List<Place>, positions: Map<Place, Size> }
  claim every place, at in @positions { at < @places.size and @places[at] == place }
  claim every at, place in @places { @positions.get(place) == at }

// Follows a train from the origin, and adds the places that no earlier train has reached.
fn Tree.follow(edit self, visits: [Visit]) -> List<Mark> {
  proved require visits.size > 0 and @places.size > 0 and @places[0].station == visits[0].station
  claim @places.size >= (old @places).size and @places[..(old @places).size] == old @places
  claim shows(@places, result, visits) and descends(@places, result)
  claim every at in (old @places).size..@places.size { result.any(mark => mark.place == at) }

  var marks: List<Mark> = [Mark { place: 0, has_dot: visits[0].is_stop }]
  for at in 1..visits.size {
    place = @find_or_add(Place { station: visits[at].station, previous: marks[at - 1].place })
    marks.push(Mark { place, has_dot: visits[at].is_stop })
  }

  marks
}

fn Tree.find_or_add(edit self, place: Place) -> Size {
  if @positions.get(place) is some(at) { return at }
  @positions[place] = @places.size
  @places.push(place)
  @places.size - 1
}
