// Works out how to get to a station: on a direct train, or else with as few changes as will do.
part proofs/changes

import ./network {
  Network, ServiceId, StationId, Visit, can_travel, has_direct_train, is_within_reach,
}
import ./runs {
  Ride, Run, are_runs_of, arrives, fit_in_memory, goes, is_ride, leaves, ride_is_offered,
  rides_are_journeys,
}

pub type MaxChanges = Int where 1 <= it <= 3

pub type Advice = direct | change(List<Ride>) | out_of_reach

// Whether the rides go from one station to another, each beginning where the one before it ends.
pub spec fn connects(runs: [Run], rides: [Ride], from: StationId, to: StationId) -> Bool {
  last = rides.last() else return from == to
  arrives(runs, last, to)
    and connects(runs, rides[..rides.size - 1], from, runs[last.run].visits[last.board].station)
}

spec fn distance(rides: [Ride]) -> Int { rides.sum(ride => ride.alight - ride.board) }

spec fn stops_on(runs: [Run], ride: Ride) -> Int {
  if not is_ride(runs, ride) { return 0 }
  runs[ride.run].visits[ride.board + 1..ride.alight + 1].count(visit => visit.is_stop)
}

spec fn stops(runs: [Run], rides: [Ride]) -> Int { rides.sum(ride => stops_on(runs, ride)) }

// Whether a journey has fewer changes than another, or else passes fewer stations, or else makes no
// more stops.
spec fn is_as_good(runs: [Run], rides: [Ride], other: [Ride]) -> Bool {
  (rides.size, distance(rides), stops(runs, rides))
    <= (other.size, distance(other), stops(runs, other))
}

// The stations that a journey passes, and then its stops. Distance comes first so that nobody
// doubles back without need, and stops so that they stay on the faster train as long as they can.
data Effort { stations: Int = 0, stops: Int = 0 }

Effort is Ordered

// The best way to a station on some number of trains. With no trains, there's no last ride.
data Arrival { effort: Effort, last_ride: Ride? }

// There's an item for each station, since a Map's lookups would be much of a poster's time.
type Round = List<Arrival?>

fn arrival_at(round: Round, station: StationId) -> Arrival? { try round.get(Int(station)) }

// Advises travelers who start at one station.
pub type Planner {
  pub readonly runs: [Run],
  pub readonly origin: StationId,
  pub readonly max_changes: MaxChanges,
  rounds: List<Round>,  // Where they can be after no trains, after one, after two and so on.
}
  claim @rounds.size == @max_changes + 2 and is_first_round(@rounds[0], @origin)
  claim every trains in 1..@rounds.size {
    is_next_round(@runs, @rounds[trains - 1], @rounds[trains])
  }

pub fn Planner.new(
  railway: Network,
  runs: [Run],
  origin: StationId,
  max_changes: MaxChanges,
) -> Planner {
  claim result.runs == runs and result.origin == origin and result.max_changes == max_changes

  var start: Round = List.filled(railway.stations.size, none)
  start[Int(origin)] = Arrival { effort: Effort {}, last_ride: none }
  var rounds: List<Round> = [start]
  for trains in 0..max_changes + 1 { rounds.push(next_round(runs, rounds[trains])) }

  Planner { runs, origin, max_changes, rounds }
}

// Finds the best way to each station with one more train. A tie goes to the first that's found.
fn next_round(runs: [Run], before: Round) -> Round {
  claim is_next_round(runs, before, result)

  var after: Round = List.filled(before.size, none)
  for index in 0..runs.size {
    invariant every ride: Ride {
      if ride.run < index { is_matched(runs, before, after, ride) }
    }

    follow_run(runs, index, before, edit after)
  }

  after
}

// Of the travelers who could be on a train, the one who has come the shortest way.
data Rider { board: Size, effort: Effort }

// Goes along one train's trip, and keeps any better way that it gives to each of its stops.
fn follow_run(runs: [Run], run: Size, before: Round, edit after: Round) {
  proved require is_sound(runs, before, after)
  claim is_sound(runs, before, after)
  claim every ride: Ride {
    if ride.run == run or is_matched(runs, before, old after, ride) {
      is_matched(runs, before, after, ride)
    }
  }

  visits = runs[run].visits
  var aboard: Rider? = none
  for at, visit in visits {
    // Every ride that ends before here has been tried, and no better way has been lost.
    invariant every ride: Ride {
      if (ride.run == run and ride.alight < at) or is_matched(runs, before, old after, ride) {
        is_matched(runs, before, after, ride)
      }
    }

    // The rider could really be aboard, and nobody who got on elsewhere has come a shorter way.
    invariant if aboard is some(rider) {
      effort_aboard(visits, before, rider.board, at) == rider.effort.exact()
    }

    invariant every board in 0..at {
      if effort_aboard(visits, before, board, at) is some(effort) {
        aboard is some(rider) and rider.effort.exact() <= effort
      }
    }

    if edit aboard is some(rider) {
      rider.effort.stations += 1
      rider.effort.stops += Int(visit.is_stop)
    }

    if not visit.is_stop { continue }
    if aboard is some(rider)
        and not (arrival_at(after, visit.station) is some(best) and best.effort <= rider.effort) {
      last_ride = Ride { run, board: rider.board, alight: at }
      after[Int(visit.station)] = Arrival { effort: rider.effort, last_ride }
    }

    if arrival_at(before, visit.station) is some(waiting)
        and not (aboard is some(rider) and rider.effort <= waiting.effort) {
      aboard = Rider { board: at, effort: waiting.effort }
    }
  }
}

pub fn Planner.advise(self, destination: StationId) -> Advice {
  // Nobody is told to change, or that there's no way, when a direct train would take them.
  claim every ride: Ride {
    if goes(@runs, ride, @origin, destination) { result is :direct }
  } by {
    journey_is_matched(self, [ride], destination)
  }

  claim if result is :direct {
    any ride: Ride { goes(@runs, ride, @origin, destination) }
  }

  // A suggested journey works, and one is suggested whenever one would.
  claim if result is :change(rides) {
    2 <= rides.size <= @max_changes + 1 and connects(@runs, rides, @origin, destination)
  }

  claim every other: List<Ride> {
    if 1 <= other.size <= @max_changes + 1 and connects(@runs, other, @origin, destination) {
      result is not :out_of_reach
    }
  } by {
    journey_is_matched(self, other, destination)
  }

  // Its first change isn't where the traveler is already.
  claim if result is :change(rides) { not arrives(@runs, rides[0], @origin) } by {
    if result is :change(rides) and arrives(@runs, rides[0], @origin) {
      rest_connects(@runs, rides, @origin, destination)
      journey_is_matched(self, rides[1..], destination)
    }
  }

  // No other journey is better.
  claim every other: List<Ride> {
    if other.size >= 1
        and connects(@runs, other, @origin, destination)
        and result is :change(rides) {
      is_as_good(@runs, rides, other)
    }
  } by {
    // Either it has too many trains, or the round for that many has found one as good.
    if other.size < @rounds.size { journey_is_matched(self, other, destination) }
  }

  changes = @rounds[1..].find_where(round => arrival_at(round, destination) is not none)
    else return :out_of_reach
  if changes == 0 { :direct } else { :change(@journey_to(destination, changes + 1)) }
}

pub fn Planner.reaches(self, destination: StationId) -> Bool {
  @rounds[1..].any(round => arrival_at(round, destination) is not none)
}

fn Planner.journey_to(self, station: StationId, trains: Size) -> List<Ride> {
  proved require trains < @rounds.size and arrival_at(@rounds[trains], station) is not none
  claim result.size == trains and connects(@runs, result, @origin, station)
  claim arrival_at(@rounds[trains], station) is some(best)
    and best.effort.exact() == effort_of(@runs, result)

  last = arrival_at(@rounds[trains], station)?.last_ride else return []
  @journey_to(last.start(@runs), trains - 1) + [last]
}

// The services that go there without a change, once each and in the file's order.
pub fn Planner.direct_services(self, destination: StationId) -> List<ServiceId> {
  claim every id: ServiceId {
    result.has(id) == any ride: Ride {
      goes(@runs, ride, @origin, destination) and @runs[ride.run].service == id
    }
  }

  claim every at in 1..result.size { Int(result[at - 1]) < Int(result[at]) }

  rides = rides_from(@runs, @origin).filter(ride => ride.end(@runs) == destination)
  Set.of(rides.map(ride => ride.service(@runs))).keys().sorted()
}

fn rides_from(runs: [Run], origin: StationId) -> List<Ride> {
  claim every ride in result { leaves(runs, ride, origin) }
  claim every ride: Ride {
    if leaves(runs, ride, origin) { result.has(ride) }
  }

  var rides = List<Ride>()
  for index, run in runs {
    for board, visit in run.visits {
      if not visit.is_stop or visit.station != origin { continue }
      for alight in board + 1..run.visits.size {
        invariant every ride: Ride {
          if leaves(runs, ride, origin)
              and (ride.run, ride.board, ride.alight) < (index, board, alight) {
            rides.has(ride)
          }
        }

        if run.visits[alight].is_stop { rides.push(Ride { run: index, board, alight }) }
      }
    }
  }

  rides
}
