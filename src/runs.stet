// The trips that trains make, and the parts of them that lie ahead of a traveler.
part proofs/runs

import ./network { Network, Service, ServiceId, StationId, Visit, carries }

// A service's trip in one direction.
pub data Run { service: ServiceId, visits: List<Visit> }

// Getting on a run at one of its visits and off at a later one. All three are positions in lists.
pub data Ride { run: Size, board: Size, alight: Size }

// Whether a ride starts and ends where the train stops, and goes the way that the train does.
spec fn is_ride(runs: [Run], ride: Ride) -> Bool {
  ride.run < runs.size
    and ride.board < ride.alight < runs[ride.run].visits.size
    and runs[ride.run].visits[ride.board].is_stop
    and runs[ride.run].visits[ride.alight].is_stop
}

pub spec fn leaves(runs: [Run], ride: Ride, station: StationId) -> Bool {
  is_ride(runs, ride) and runs[ride.run].visits[ride.board].station == station
}

pub spec fn arrives(runs: [Run], ride: Ride, station: StationId) -> Bool {
  is_ride(runs, ride) and runs[ride.run].visits[ride.alight].station == station
}

pub spec fn goes(runs: [Run], ride: Ride, from: StationId, to: StationId) -> Bool {
  leaves(runs, ride, from) and arrives(runs, ride, to)
}

// Whether a train follows the service's route from end to end, or twice around a circle.
spec fn goes_forward(visits: [Visit], service: Service) -> Bool {
  lap = service.route.size - 1
  visits.size == (if service.is_circular { 2 * lap + 1 } else { lap + 1 })
    and every at in 0..visits.size {
      visits[at] == service.route[if at <= lap { at } else { at - lap }]
    }
}

spec fn goes_backward(visits: [Visit], service: Service) -> Bool {
  goes_forward(visits.reversed(), service)
}

spec fn is_trip_of(visits: [Visit], service: Service) -> Bool {
  goes_forward(visits, service) or (not service.is_one_way and goes_backward(visits, service))
}

spec fn runs_each_way(runs: [Run], id: Int, service: Service) -> Bool {
  forward = any run in runs { Int(run.service) == id and goes_forward(run.visits, service) }
  backward = any run in runs {
    Int(run.service) == id and goes_backward(run.visits, service)
  }

  forward and (backward or service.is_one_way)
}

// Whether each run is a trip that its service makes, and each such trip is a run.
pub spec fn are_runs_of(runs: [Run], railway: Network) -> Bool {
  are_real = every run in runs {
    Int(run.service) < railway.services.size
      and is_trip_of(run.visits, railway.services[run.service])
  }

  are_real and every id, service in railway.services { runs_each_way(runs, id, service) }
}

pub fn all_runs(railway: Network) -> List<Run> {
  claim are_runs_of(result, railway)

  // They're in the file's order, which settles ties between changes.
  claim every at in 1..result.size { Int(result[at - 1].service) <= Int(result[at].service) }

  // No run stops or passes anywhere that its service doesn't.
  claim every run in result {
    Int(run.service) < railway.services.size
      and every visit in run.visits { railway.services[run.service].route.has(visit) }
  }

  var runs = List<Run>()
  for id: ServiceId, service in railway.services {
    visits = whole_trip(service)
    runs.push(Run { service: id, visits })
    if not service.is_one_way { runs.push(Run { service: id, visits: visits.reversed() }) }
  }

  runs
}

// A circular service goes around twice, so that every stop is followed by a whole lap.
fn whole_trip(service: Service) -> List<Visit> {
  if service.is_circular { service.route + service.route[1..] } else { service.route }
}

// Returns the longest useful ride on each train that leaves `origin`. A ride that would show
// nothing new about its service, such as a circle's second lap, is left out.
pub fn departures(runs: [Run], origin: StationId) -> List<Ride> {
  claim every ride in result { leaves(runs, ride, origin) }

  var rides = List<Ride>()
  for index, run in runs {
    for board, visit in run.visits {
      if not visit.is_stop or visit.station != origin { continue }
      ride = Ride { run: index, board, alight: last_stop(run.visits, board) else continue }
      if not rides.any(earlier => covers(runs, earlier, ride)) { rides.push(ride) }
    }
  }

  rides
}

// Finds a train's last stop after `board`, before it ends or calls at the same station again.
fn last_stop(visits: [Visit], board: Size) -> Size? {
  claim if result is some(at) { board < at < visits.size and visits[at].is_stop }

  var last: Size? = none
  for at in board + 1..visits.size {
    if visits[at] == visits[board] { break }
    if visits[at].is_stop { last = at }
  }

  last
}

fn covers(runs: [Run], longer: Ride, shorter: Ride) -> Bool {
  runs[longer.run].service == runs[shorter.run].service
    and longer.visits(runs).first_items(shorter.length() + 1) == shorter.visits(runs)
}

// The visits from boarding to alighting, including both.
pub fn Ride.visits(self, runs: [Run]) -> [Visit] {
  claim result.size == @alight - @board + 1
  claim every at in 0..result.size { result[at] == runs[@run].visits[@board + at] }

  runs[@run].visits[@board..@alight + 1]
}

// How many stations further on the ride ends.
pub fn Ride.length(self) -> Int { @alight - @board }

// How many times the train stops after boarding, including at the end of the ride.
pub fn Ride.stop_count(self, runs: [Run]) -> Int {
  @visits(runs)[1..].count(visit => visit.is_stop)
}

pub fn Ride.service(self, runs: [Run]) -> ServiceId { runs[@run].service }

pub fn Ride.start(self, runs: [Run]) -> StationId { runs[@run].visits[@board].station }

pub fn Ride.end(self, runs: [Run]) -> StationId { runs[@run].visits[@alight].station }
