// What holds of each round of the search, and lemmas that tie the rounds to whole journeys.
part of changes

// An Effort for the proofs, whose sums have no limit and so may not fit in the code's own type.
spec data ExactEffort { stations: Int, stops: Int }

ExactEffort is Ordered

spec fn Effort.exact(self) -> ExactEffort { ExactEffort { stations: @stations, stops: @stops } }

spec fn effort_of(runs: [Run], rides: [Ride]) -> ExactEffort {
  ExactEffort { stations: distance(rides), stops: stops(runs, rides) }
}

// The effort of someone who got on a train at `board`, once it has made the visits before `next`.
spec fn effort_aboard(visits: [Visit], before: Round, board: Int, next: Int) -> ExactEffort? {
  if not (0 <= board < next <= visits.size and visits[board].is_stop) { return none }
  waiting = try arrival_at(before, visits[board].station)
  ExactEffort {
    stations: waiting.effort.stations + next - 1 - board,
    stops: waiting.effort.stops + visits[board + 1..next].count(visit => visit.is_stop),
  }
}

spec fn effort_after(runs: [Run], before: Round, ride: Ride) -> ExactEffort? {
  if not is_ride(runs, ride) { return none }
  effort_aboard(runs[ride.run].visits, before, ride.board, ride.alight + 1)
}

// Whether each arrival is one ride on from an arrival in the round before.
spec fn is_sound(runs: [Run], before: Round, after: Round) -> Bool {
  every station: StationId {
    if arrival_at(after, station) is some(arrival) {
      arrival.last_ride is some(ride)
        and arrives(runs, ride, station)
        and effort_after(runs, before, ride) == arrival.effort.exact()
    }
  }
}

// Whether a ride is no better than the way that's been found to its end.
spec fn is_matched(runs: [Run], before: Round, after: Round, ride: Ride) -> Bool {
  effort = effort_after(runs, before, ride) else return true
  arrival_at(after, runs[ride.run].visits[ride.alight].station) is some(best)
    and best.effort.exact() <= effort
}

spec fn is_next_round(runs: [Run], before: Round, after: Round) -> Bool {
  is_sound(runs, before, after) and every ride: Ride { is_matched(runs, before, after, ride) }
}

spec fn is_first_round(round: Round, origin: StationId) -> Bool {
  every station: StationId {
    arrival_at(round, station)
      == if station == origin {
        some(Arrival { effort: Effort { stations: 0, stops: 0 }, last_ride: none })
      } else {
        none
      }
  }
}

// The round for a journey's number of trains has a way there that's at least as good.
proof fn journey_is_matched(planner: Planner, rides: [Ride], to: StationId) {
  require rides.size < planner.rounds.size, connects(planner.runs, rides, planner.origin, to)
  claim arrival_at(planner.rounds[rides.size], to) is some(best)
    and best.effort.exact() <= effort_of(planner.runs, rides)

  last = rides.last() else return
  earlier = rides[..rides.size - 1]
  journey_is_matched(planner, earlier, planner.runs[last.run].visits[last.board].station)
}

// Any way to travel on the services is a journey on the runs, if a list can hold its rides.
proof fn travel_has_rides(
  railway: Network,
  runs: [Run],
  from: StationId,
  to: StationId,
  trains: Int,
) {
  require are_runs_of(runs, railway), fit_in_memory(runs), 0 <= trains <= Size.max_items()
  require can_travel(railway, from, to, trains)
  claim any rides: List<Ride> { rides.size == trains and connects(runs, rides, from, to) }

  if trains == 0 {
    prove connects(runs, [], from, to)
    return
  }

  rides_are_journeys(railway, runs)
  prove every change: StationId {
    if has_direct_train(railway, change, to) and can_travel(railway, from, change, trains - 1) {
      any rides: List<Ride> { rides.size == trains and connects(runs, rides, from, to) }
    }
  } by {
    travel_has_rides(railway, runs, from, change, trains - 1)
    prove every earlier: List<Ride> {
      every last: Ride {
        if earlier.size == trains - 1
            and connects(runs, earlier, from, change)
            and goes(runs, last, change, to) {
          any rides: List<Ride> { rides.size == trains and connects(runs, rides, from, to) }
        }
      }
    } by {
      prove connects(runs, earlier + [last], from, to)
    }
  }
}

// The same, for each number of trains that's allowed, which is up to one more than the changes.
pub proof fn allowed_journeys_exist(
  railway: Network,
  runs: [Run],
  from: StationId,
  to: StationId,
  max_changes: MaxChanges,
) {
  require are_runs_of(runs, railway), fit_in_memory(runs)
  claim every trains in 1..=max_changes + 1 {
    if can_travel(railway, from, to, trains) {
      any rides: List<Ride> { rides.size == trains and connects(runs, rides, from, to) }
    }
  } by {
    travel_has_rides(railway, runs, from, to, trains)
  }
}

// Each arrival that's found is a way to travel on the services.
proof fn arrival_is_travel(railway: Network, planner: Planner, to: StationId, trains: Size) {
  require are_runs_of(planner.runs, railway), trains < planner.rounds.size
  require arrival_at(planner.rounds[trains], to) is not none
  claim can_travel(railway, planner.origin, to, trains)

  if trains == 0 { return }
  last = arrival_at(planner.rounds[trains], to)?.last_ride else return
  change = planner.runs[last.run].visits[last.board].station
  ride_is_offered(railway, planner.runs, last, change, to)
  arrival_is_travel(railway, planner, change, trains - 1)
}

pub proof fn reach_is_travel(railway: Network, planner: Planner, to: StationId) {
  require are_runs_of(planner.runs, railway)
  claim planner.reaches(to) == is_within_reach(railway, planner.origin, to, planner.max_changes)

  allowed_journeys_exist(railway, planner.runs, planner.origin, to, planner.max_changes)
  prove every rides: List<Ride> {
    if 1 <= rides.size < planner.rounds.size and connects(planner.runs, rides, planner.origin, to) {
      planner.reaches(to)
    }
  } by {
    journey_is_matched(planner, rides, to)
  }

  if planner.rounds[1..].find_where(round => arrival_at(round, to) is not none) is some(changes) {
    arrival_is_travel(railway, planner, to, changes + 1)
  }
}

// Each ride of a journey begins where the one before it ends.
pub proof fn rides_follow_on(runs: [Run], rides: [Ride], from: StationId, to: StationId) {
  require connects(runs, rides, from, to)
  claim every ride in rides { is_ride(runs, ride) }
  claim if rides.first() is some(first) { leaves(runs, first, from) }
  claim every at in 1..rides.size {
    arrives(runs, rides[at - 1], runs[rides[at].run].visits[rides[at].board].station)
  }

  last = rides.last() else return
  rides_follow_on(runs, rides[..rides.size - 1], from, runs[last.run].visits[last.board].station)
}

// A journey whose first ride comes back could do without it.
proof fn rest_connects(runs: [Run], rides: [Ride], from: StationId, to: StationId) {
  require connects(runs, rides, from, to), rides.size >= 1, arrives(runs, rides[0], from)
  claim connects(runs, rides[1..], from, to)

  if rides.size == 1 { return }
  last = rides[rides.size - 1]
  rest_connects(runs, rides[..rides.size - 1], from, runs[last.run].visits[last.board].station)
}
