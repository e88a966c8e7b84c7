// Lemmas that lead from a poster's lanes and labels to its rules.
part of poster

proof fn lanes_give_dots(poster: Poster, railway: Network, runs: [Run], origin: StationId) {
  require are_runs_of(runs, railway), fit_in_memory(runs)
  require lanes_are_trains(poster, railway, runs, origin)
  require every ride: Ride {
    every station: StationId {
      if goes(runs, ride, origin, station) and station != origin {
        any lane in poster.strip.lanes {
          runs[lane.ride.run].service == runs[ride.run].service
            and has_dot_at(poster.strip.places, lane, station)
        }
      }
    }
  }

  claim dots_are_true(poster, railway, origin)

  prove every id, service in railway.services {
    every station: StationId {
      if station != origin {
        shows_stop(poster, id, station) == carries(service, origin, station)
      }
    }
  } by {
    if carries(service, origin, station) { offer_has_ride(railway, runs, id, origin, station) }
    prove every lane in poster.strip.lanes {
      if has_dot_at(poster.strip.places, lane, station) {
        carries(railway.services[runs[lane.ride.run].service], origin, station)
      }
    } by {
      dot_is_offered(railway, runs, poster.strip.places, lane, origin, station)
    }
  }
}

proof fn dotted_places_are_direct(
  poster: Poster,
  railway: Network,
  runs: [Run],
  origin: StationId,
) {
  require are_runs_of(runs, railway), lanes_are_trains(poster, railway, runs, origin)
  claim every at, place in poster.strip.places {
    if is_dotted(poster.strip, at) and place.station != origin {
      has_direct_train(railway, origin, place.station)
    }
  } by {
    dotted_is_direct(railway, runs, poster.strip, origin, at)
  }
}

proof fn dots_show_direct_trains(
  poster: Poster,
  railway: Network,
  origin: StationId,
  changes: MaxChanges?,
) {
  require dots_are_true(poster, railway, origin), has_dot_or_note(poster, origin)
  require notes_are_good(poster, railway, origin, changes)
  claim direct_trains_are_shown(poster)
}
