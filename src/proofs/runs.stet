// Lemmas that tie rides on the runs to the journeys that the services offer.
part of runs

// No ride takes a traveler anywhere that its service doesn't.
pub proof fn ride_is_offered(
  railway: Network,
  runs: [Run],
  ride: Ride,
  from: StationId,
  to: StationId,
) {
  require are_runs_of(runs, railway), goes(runs, ride, from, to)
  claim Int(runs[ride.run].service) < railway.services.size
  claim carries(railway.services[runs[ride.run].service], from, to)
}

// Every journey that a service offers is a ride, even backward or past the end of a circle.
pub proof fn offer_has_ride(
  railway: Network,
  runs: [Run],
  id: Size,
  from: StationId,
  to: StationId,
) {
  require are_runs_of(runs, railway), runs.size <= 1 << 48, id < railway.services.size
  require carries(railway.services[id], from, to)
  claim any ride: Ride {
    goes(runs, ride, from, to) and Int(runs[ride.run].service) == id
  }

  service = railway.services[id]
  lap = service.route.size - 1
  start = Visit { station: from, is_stop: true }
  end = Visit { station: to, is_stop: true }
  on = service.route.find(start) else return
  off = service.route.find_last_where(visit => visit == end) else return
  if on < off or service.is_circular {
    run = runs.find_where(run => Int(run.service) == id and goes_forward(run.visits, service))
      else return
    alight = if on < off { off } else { off + lap }
    prove goes(runs, Ride { run, board: on, alight }, from, to)
  } else {
    run = runs.find_where(run => Int(run.service) == id and goes_backward(run.visits, service))
      else return
    prove goes(runs, Ride { run, board: lap - on, alight: lap - off }, from, to)
  }
}
