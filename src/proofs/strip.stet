// Lemmas that tie a lane's dots to its train's stops.
part of strip

proof fn dots_are_stops(
  places: [Place],
  lane: Lane,
  runs: [Run],
  origin: StationId,
  station: StationId,
) {
  require is_true_lane(places, lane, runs, origin)
  claim has_dot_at(places, lane, station)
    == stops_at(runs, lane.ride, runs[lane.ride.run].service, station)
}

// A lane has a dot only where its service takes a traveler from the origin.
pub proof fn dot_is_offered(
  railway: Network,
  runs: [Run],
  places: [Place],
  lane: Lane,
  origin: StationId,
  station: StationId,
) {
  require are_runs_of(runs, railway), is_true_lane(places, lane, runs, origin)
  require has_dot_at(places, lane, station)
  claim carries(railway.services[runs[lane.ride.run].service], origin, station)

  Ride { run, board, alight } = lane.ride
  at = runs[run].visits[..alight + 1].find_last_where(
    visit => visit == Visit { station, is_stop: true }
  ) else return
  ride_is_offered(railway, runs, Ride { run, board, alight: at }, origin, station)
}
