// The trips that trains make, and the parts of them that lie ahead of a traveler.
part proofs/runs

import ./network { Network, Service, ServiceId, StationId, Visit, carries, has_direct_train }

// A service's trip in one direction.
pub data Run { service: ServiceId, visits: List<Visit> }

// Getting on a run at one of its visits and off at a later one. All three are positions in lists.
pub data Ride { run: Size, board: Size, alight: Size }

// Whether a ride starts and ends where the train stops, and goes the way that the train does.
pub spec fn is_ride(runs: [Run], ride: Ride) -> Bool {
  ride.run < runs.size
    and ride.board < ride.alight < runs[ride.run].visits.size
    and runs[ride.run].visits[ride.board].is_stop
    and runs[ride.run].visits[ride.alight].is_stop
}

pub spec fn leaves(runs: [Run], ride: Ride, station: StationId) -> Bool {
  is_ride(runs, ride) and runs[ride.run].visits[ride.board].station == station
}

pub spec fn arrives(runs: [Run], ride: Ride, station: StationId) -> Bool {
  is_ride(runs, ride) and runs[ride.run].visits[ride.alight].station == station
}

pub spec fn goes(runs: [Run], ride: Ride, from: StationId, to: StationId) -> Bool {
  leaves(runs, ride, from) and arrives(runs, ride, to)
}

// Whether the train calls again, during a ride, at the station where it was boarded.
pub spec fn comes_back(runs: [Run], ride: Ride) -> Bool {
  visits = runs[ride.run].visits
  any at in ride.board + 1..=ride.alight { visits[at] == visits[ride.board] }
}

// Whether a ride is on this service, and stops at this station after it's boarded.
pub spec fn stops_at(runs: [Run], ride: Ride, service: ServiceId, station: StationId) -> Bool {
  is_ride(runs, ride)
    and runs[ride.run].service == service
    and any at in ride.board + 1..=ride.alight {
      runs[ride.run].visits[at] == Visit { station, is_stop: true }
    }
}

// Whether two rides are on the same service, and the longer begins with all of the shorter.
pub spec fn includes(runs: [Run], longer: Ride, shorter: Ride) -> Bool {
  is_ride(runs, longer)
    and is_ride(runs, shorter)
    and runs[longer.run].service == runs[shorter.run].service
    and shorter.alight - shorter.board <= longer.alight - longer.board
    and every at in 0..=shorter.alight - shorter.board {
      runs[longer.run].visits[longer.board + at] == runs[shorter.run].visits[shorter.board + at]
    }
}

// Whether no ride is the same as another in the list, or the start of one.
spec fn each_adds_something(runs: [Run], rides: [Ride]) -> Bool {
  every at, ride in rides {
    every other_at, other in rides { other_at == at or not includes(runs, other, ride) }
  }
}

// Whether a train follows the service's route from end to end, or twice around a circle.
spec fn goes_forward(visits: [Visit], service: Service) -> Bool {
  lap = service.route.size - 1
  visits.size == (if service.is_circular { 2 * lap + 1 } else { lap + 1 })
    and every at in 0..visits.size {
      visits[at] == service.route[if at <= lap { at } else { at - lap }]
    }
}

spec fn goes_backward(visits: [Visit], service: Service) -> Bool {
  goes_forward(visits.reversed(), service)
}

spec fn is_trip_of(visits: [Visit], service: Service) -> Bool {
  goes_forward(visits, service) or (not service.is_one_way and goes_backward(visits, service))
}

spec fn runs_each_way(runs: [Run], id: Int, service: Service) -> Bool {
  forward = any run in runs { Int(run.service) == id and goes_forward(run.visits, service) }
  backward = any run in runs {
    Int(run.service) == id and goes_backward(run.visits, service)
  }

  forward and (backward or service.is_one_way)
}

// Whether each run is a trip that its service makes, and each such trip is a run.
pub spec fn are_runs_of(runs: [Run], railway: Network) -> Bool {
  are_real = every run in runs {
    Int(run.service) < railway.services.size
      and is_trip_of(run.visits, railway.services[run.service])
  }

  are_real and every id, service in railway.services { runs_each_way(runs, id, service) }
}

pub fn all_runs(railway: Network) -> List<Run> {
  claim are_runs_of(result, railway)

  // They're in the file's order, which settles ties between changes.
  claim every at in 1..result.size { Int(result[at - 1].service) <= Int(result[at].service) }

  var runs = List<Run>()
  for id: ServiceId, service in railway.services {
    visits = whole_trip(service)
    runs.push(Run { service: id, visits })
    if not service.is_one_way { runs.push(Run { service: id, visits: visits.reversed() }) }
  }

  runs
}

// A circular service goes around twice, so that every stop is followed by a whole lap.
fn whole_trip(service: Service) -> List<Visit> {
  if service.is_circular { service.route + service.route[1..] } else { service.route }
}

// Returns the longest useful ride on each train that leaves `origin`. A ride that adds nothing
// to another of its service, such as a circle's second lap, is left out.
pub fn departures(runs: [Run], origin: StationId) -> List<Ride> {
  claim every ride in result { leaves(runs, ride, origin) and not comes_back(runs, ride) }

  // Each ride goes as far as it can without coming back.
  claim every ride in result {
    every alight: Size {
      longer = Ride { ..ride, alight }
      if alight > ride.alight and is_ride(runs, longer) { comes_back(runs, longer) }
    }
  }

  // No train and no stop is left out, and no ride is just the start of another.
  claim every ride: Ride {
    if leaves(runs, ride, origin) and not comes_back(runs, ride) {
      any listed in result { includes(runs, listed, ride) }
    }
  }

  claim each_adds_something(runs, result)

  // So they reach every station that a train from here does, on the same service.
  claim every ride: Ride {
    every station: StationId {
      if goes(runs, ride, origin, station) and station != origin {
        any listed in result { stops_at(runs, listed, runs[ride.run].service, station) }
      }
    }
  } by {
    departure_reaches(runs, result, ride, origin, station)
  }

  var rides = List<Ride>()
  for index, run in runs {
    for board, visit in run.visits {
      invariant every ride: Ride {
        if leaves(runs, ride, origin)
            and not comes_back(runs, ride)
            and (ride.run, ride.board) < (index, board) {
          any listed in rides { includes(runs, listed, ride) }
        }
      }

      if not visit.is_stop or visit.station != origin { continue }
      ride = Ride { run: index, board, alight: last_stop(run.visits, board) else continue }

      // Any other ride from this visit is a part of this one.
      prove every other: Ride {
        if (other.run, other.board) == (index, board)
            and is_ride(runs, other)
            and not comes_back(runs, other) {
          includes(runs, ride, other)
        }
      }

      keep_longest(runs, edit rides, ride)
    }
  }

  rides
}

// Adds a ride unless one in the list covers it, and drops those that it covers.
fn keep_longest(runs: [Run], edit rides: List<Ride>, ride: Ride) {
  proved require is_ride(runs, ride) and every listed in rides { is_ride(runs, listed) }
  proved require each_adds_something(runs, rides)
  claim each_adds_something(runs, rides)
  claim every listed in rides { listed == ride or (old rides).has(listed) }
  claim every part: Ride {
    if includes(runs, ride, part) or any earlier in old rides { includes(runs, earlier, part) } {
      any listed in rides { includes(runs, listed, part) }
    }
  }

  if rides.any(earlier => covers(runs, earlier, ride)) { return }

  var kept = List<Ride>()
  for at, earlier in rides {
    // So far, it has kept only rides that the new one doesn't cover.
    invariant every other in kept { rides[..at].has(other) and not includes(runs, ride, other) }

    // None of the others is lost.
    invariant every other in rides[..at] { kept.has(other) or includes(runs, ride, other) }

    if not covers(runs, ride, earlier) { kept.push(earlier) }
  }

  rides = kept + [ride]
}

// Finds a train's last stop after `board`, before it ends or calls at the same station again.
fn last_stop(visits: [Visit], board: Size) -> Size? {
  claim if result is some(at) { board < at < visits.size and visits[at].is_stop }
  claim if result is some(last) {
    every at in board + 1..=last { visits[at] != visits[board] }
  }

  claim every stop in board + 1..visits.size {
    if visits[stop].is_stop and every at in board + 1..=stop { visits[at] != visits[board] } {
      result is some(last) and stop <= last
    }
  }

  var last: Size? = none
  for at in board + 1..visits.size {
    if visits[at] == visits[board] { break }
    if visits[at].is_stop { last = at }
  }

  last
}

fn covers(runs: [Run], longer: Ride, shorter: Ride) -> Bool {
  proved require is_ride(runs, longer) and is_ride(runs, shorter)
  claim result == includes(runs, longer, shorter)

  runs[longer.run].service == runs[shorter.run].service
    and longer.visits(runs).first_items(shorter.length() + 1) == shorter.visits(runs)
}

// The visits from boarding to alighting, including both.
pub fn Ride.visits(self, runs: [Run]) -> [Visit] {
  claim result.size == @alight - @board + 1
  claim every at in 0..result.size { result[at] == runs[@run].visits[@board + at] }

  runs[@run].visits[@board..@alight + 1]
}

// How many stations further on the ride ends.
pub fn Ride.length(self) -> Int { @alight - @board }

pub fn Ride.service(self, runs: [Run]) -> ServiceId { runs[@run].service }

pub fn Ride.start(self, runs: [Run]) -> StationId { runs[@run].visits[@board].station }

pub fn Ride.end(self, runs: [Run]) -> StationId { runs[@run].visits[@alight].station }
