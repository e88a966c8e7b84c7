// Lemmas that tie rides on the runs to the journeys that the services offer.
part of runs

// A list in a proof can be of any size, but a Ride can only point into one that the program could
// hold. So a lemma that has to come up with a ride requires this, which is true of any real list.
pub spec fn fit_in_memory(runs: [Run]) -> Bool { runs.size <= Size.max_items() }

// No ride takes a traveler anywhere that its service doesn't.
pub proof fn ride_is_offered(
  railway: Network,
  runs: [Run],
  ride: Ride,
  from: StationId,
  to: StationId,
) {
  require are_runs_of(runs, railway), goes(runs, ride, from, to)
  claim Int(runs[ride.run].service) < railway.services.size
  claim carries(railway.services[runs[ride.run].service], from, to)
}

// Every journey that a service offers is a ride, even backward or past the end of a circle.
pub proof fn offer_has_ride(
  railway: Network,
  runs: [Run],
  id: Size,
  from: StationId,
  to: StationId,
) {
  require are_runs_of(runs, railway), fit_in_memory(runs), id < railway.services.size
  require carries(railway.services[id], from, to)
  claim any ride: Ride {
    goes(runs, ride, from, to) and Int(runs[ride.run].service) == id
  }

  service = railway.services[id]
  lap = service.route.size - 1
  start = Visit { station: from, is_stop: true }
  end = Visit { station: to, is_stop: true }
  on = service.route.find(start) else return
  off = service.route.find_last_where(visit => visit == end) else return
  if on < off or service.is_circular {
    run = runs.find_where(run => Int(run.service) == id and goes_forward(run.visits, service))
      else return
    alight = if on < off { off } else { off + lap }
    prove goes(runs, Ride { run, board: on, alight }, from, to)
  } else {
    run = runs.find_where(run => Int(run.service) == id and goes_backward(run.visits, service))
      else return
    prove goes(runs, Ride { run, board: lap - on, alight: lap - off }, from, to)
  }
}

// Both of those, for every journey and every ride.
pub proof fn rides_are_journeys(railway: Network, runs: [Run]) {
  require are_runs_of(runs, railway), fit_in_memory(runs)
  claim every from: StationId {
    every to: StationId {
      if has_direct_train(railway, from, to) {
        any ride: Ride { goes(runs, ride, from, to) }
      }
    }
  } by {
    if railway.services.find_where(service => carries(service, from, to)) is some(id) {
      offer_has_ride(railway, runs, id, from, to)
    }
  }

  claim every ride: Ride {
    every from: StationId {
      every to: StationId {
        if goes(runs, ride, from, to) {
          Int(runs[ride.run].service) < railway.services.size
            and carries(railway.services[runs[ride.run].service], from, to)
        }
      }
    }
  } by {
    // This half is the first lemma, for each ride.
    ride_is_offered(railway, runs, ride, from, to)
  }
}

// A traveler on a train that calls at the origin again could as well have got on at its last call.
proof fn departure_reaches(
  runs: [Run],
  listed: [Ride],
  ride: Ride,
  origin: StationId,
  to: StationId,
) {
  require goes(runs, ride, origin, to), to != origin
  require every other: Ride {
    if leaves(runs, other, origin) and not comes_back(runs, other) {
      any longer in listed { includes(runs, longer, other) }
    }
  }

  claim any longer in listed { stops_at(runs, longer, runs[ride.run].service, to) }

  visits = runs[ride.run].visits
  board = visits[..ride.alight].find_last_where(visit => visit == visits[ride.board]) else return
  last = Ride { ..ride, board }
  prove leaves(runs, last, origin) and not comes_back(runs, last)
  longer = listed.first_where(longer => includes(runs, longer, last)) else return
  prove runs[longer.run].visits[longer.board + (ride.alight - board)] == visits[ride.alight]
}
