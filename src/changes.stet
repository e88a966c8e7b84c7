// Works out how to get to a skipped station: on a direct train, or else with a change.
import ./network { ServiceId, StationId }
import ./runs { Ride, Run, arrives, goes, is_ride, leaves }

pub data Change { first: Ride, second: Ride }

pub type Advice = direct | change(Change) | no_single_change

// Whether the first train goes from the origin to a station where both call, and the second goes on
// from there to the destination.
spec fn connects(runs: [Run], first: Ride, second: Ride, from: StationId, to: StationId) -> Bool {
  leaves(runs, first, from) and goes(runs, second, runs[first.run].visits[first.alight].station, to)
}

spec fn distance(ride: Ride) -> Int { ride.alight - ride.board }

spec fn stops(runs: [Run], ride: Ride) -> Int {
  runs[ride.run].visits[ride.board + 1..ride.alight + 1].count(visit => visit.is_stop)
}

// Whether a ride passes fewer stations than another, or as many with no more stops.
spec fn is_as_short(runs: [Run], ride: Ride, other: Ride) -> Bool {
  (distance(ride), stops(runs, ride)) <= (distance(other), stops(runs, other))
}

// The same, for a change against another pair of rides.
spec fn is_as_good(runs: [Run], change: Change, first: Ride, second: Ride) -> Bool {
  its_distance = distance(change.first) + distance(change.second)
  its_stops = stops(runs, change.first) + stops(runs, change.second)
  (its_distance, its_stops)
    <= (distance(first) + distance(second), stops(runs, first) + stops(runs, second))
}

// Advises travelers who start at one station. It keeps the best ride to each direct destination.
pub type Planner {
  pub readonly runs: [Run],
  pub readonly origin: StationId,
  direct: Map<StationId, Ride>,
}
  claim every station, ride in @direct { goes(@runs, ride, @origin, station) }
  claim every ride: Ride {
    if leaves(@runs, ride, @origin) { @direct.has(@runs[ride.run].visits[ride.alight].station) }
  }
  claim every station, best in @direct {
    every ride: Ride {
      if goes(@runs, ride, @origin, station) { is_as_short(@runs, best, ride) }
    }
  }

pub fn Planner.new(runs: [Run], origin: StationId) -> Planner {
  claim result.runs == runs and result.origin == origin

  var direct = Map<StationId, Ride>()
  rides = rides_from(runs, origin)
  for at, ride in rides {
    invariant every station, best in direct { goes(runs, best, origin, station) }
    invariant every done in rides[..at] {
      direct.get(runs[done.run].visits[done.alight].station) is some(best)
        and is_as_short(runs, best, done)
    }

    station = ride.end(runs)
    if direct.get(station) is some(best) and effort(runs, [best]) <= effort(runs, [ride]) {
      continue
    }

    direct[station] = ride
  }

  Planner { runs, origin, direct }
}

pub fn Planner.advise(self, destination: StationId) -> Advice {
  // Nobody is told to change, or that there's no way, when a direct train would take them.
  claim every ride: Ride {
    if goes(@runs, ride, @origin, destination) { result is :direct }
  }

  claim if result is :direct {
    any ride: Ride { goes(@runs, ride, @origin, destination) }
  }

  // A suggested change works, and one is suggested whenever one would.
  claim if result is :change(change) {
    connects(@runs, change.first, change.second, @origin, destination)
  }

  claim if result is :no_single_change {
    every first: Ride {
      every second: Ride { not connects(@runs, first, second, @origin, destination) }
    }
  }

  // No other change passes fewer stations, or as many with fewer stops.
  claim if result is :change(change) {
    every first: Ride {
      every second: Ride {
        if connects(@runs, first, second, @origin, destination) {
          is_as_good(@runs, change, first, second)
        }
      }
    }
  }

  if @direct.has(destination) { return :direct }

  changes = rides_to(@runs, destination).filter_map(second => {
    Change { first: try @direct.get(second.start(@runs)), second }
  })

  best = changes.min_by(change => effort(@runs, [change.first, change.second]))
  prove if best is some(chosen) {
    every change in changes { is_as_good(@runs, chosen, change.first, change.second) }
  }

  // Any change can begin with the shortest ride to its station, and then it's one of these.
  prove every first: Ride {
    every second: Ride {
      if connects(@runs, first, second, @origin, destination) {
        @direct.get(@runs[second.run].visits[second.board].station) is some(shortest)
          and is_as_short(@runs, shortest, first)
          and changes.has(Change { first: shortest, second })
      }
    }
  }

  if best is some(change) { :change(change) } else { :no_single_change }
}

// The services that go there without a change, once each and in the file's order.
pub fn Planner.direct_services(self, destination: StationId) -> List<ServiceId> {
  claim every id: ServiceId {
    result.has(id) == any ride: Ride {
      goes(@runs, ride, @origin, destination) and @runs[ride.run].service == id
    }
  }

  claim every at in 1..result.size { Int(result[at - 1]) < Int(result[at]) }

  rides = rides_from(@runs, @origin).filter(ride => ride.end(@runs) == destination)
  Set.of(rides.map(ride => ride.service(@runs))).keys().sorted()
}

// Ranks journeys by distance, so that nobody doubles back without need, and then by stops, so that
// they stay on the faster train for as long as they can.
fn effort(runs: [Run], rides: [Ride]) -> (Int, Int) {
  proved require every ride in rides { is_ride(runs, ride) }
  claim result.0 == rides.sum(ride => distance(ride))
  claim result.1 == rides.sum(ride => stops(runs, ride))

  (rides.sum(ride => ride.length()), rides.sum(ride => ride.stop_count(runs)))
}

fn rides_from(runs: [Run], origin: StationId) -> List<Ride> {
  claim every ride in result { leaves(runs, ride, origin) }
  claim every ride: Ride {
    if leaves(runs, ride, origin) { result.has(ride) }
  }

  var rides = List<Ride>()
  for index, run in runs {
    for board, visit in run.visits {
      if not visit.is_stop or visit.station != origin { continue }
      for alight in board + 1..run.visits.size {
        invariant every ride: Ride {
          if leaves(runs, ride, origin)
              and (ride.run, ride.board, ride.alight) < (index, board, alight) {
            rides.has(ride)
          }
        }

        if run.visits[alight].is_stop { rides.push(Ride { run: index, board, alight }) }
      }
    }
  }

  rides
}

fn rides_to(runs: [Run], destination: StationId) -> List<Ride> {
  claim every ride in result { arrives(runs, ride, destination) }
  claim every ride: Ride {
    if arrives(runs, ride, destination) { result.has(ride) }
  }

  var rides = List<Ride>()
  for index, run in runs {
    for alight, visit in run.visits {
      if not visit.is_stop or visit.station != destination { continue }
      for board in 0..alight {
        invariant every ride: Ride {
          if arrives(runs, ride, destination)
              and (ride.run, ride.alight, ride.board) < (index, alight, board) {
            rides.has(ride)
          }
        }

        if run.visits[board].is_stop { rides.push(Ride { run: index, board, alight }) }
      }
    }
  }

  rides
}
