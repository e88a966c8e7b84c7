// Lemmas that tie a lane's dots to its train's stops.
part of strip

proof fn dots_are_stops(
  places: [Place],
  lane: Lane,
  runs: [Run],
  origin: StationId,
  station: StationId,
) {
  require is_true_lane(places, lane, runs, origin)
  claim has_dot_at(places, lane, station)
    == stops_at(runs, lane.ride, runs[lane.ride.run].service, station)
}

// A lane has a dot only where its service takes a traveler from the origin.
pub proof fn dot_is_offered(
  railway: Network,
  runs: [Run],
  places: [Place],
  lane: Lane,
  origin: StationId,
  station: StationId,
) {
  require are_runs_of(runs, railway), is_true_lane(places, lane, runs, origin)
  require has_dot_at(places, lane, station)
  claim carries(railway.services[runs[lane.ride.run].service], origin, station)

  Ride { run, board, alight } = lane.ride
  at = runs[run].visits[..alight + 1].find_last_where(
    visit => visit == Visit { station, is_stop: true }
  ) else return
  ride_is_offered(railway, runs, Ride { run, board, alight: at }, origin, station)
}

// So a direct train goes to any place that has a dot.
pub proof fn dotted_is_direct(
  railway: Network,
  runs: [Run],
  strip: Strip,
  origin: StationId,
  place: Size,
) {
  require are_runs_of(runs, railway),
    every lane in strip.lanes { is_true_lane(strip.places, lane, runs, origin) }
  require is_dotted(strip, place), place < strip.places.size, strip.places[place].station != origin
  claim has_direct_train(railway, origin, strip.places[place].station)

  lane = strip.lanes.first_where(lane => lane.marks.has(Mark { place, has_dot: true })) else return
  dot_is_offered(railway, runs, strip.places, lane, origin, strip.places[place].station)
}
