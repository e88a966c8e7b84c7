// The track connections, and the way that a train takes along them.
import ./network { StationId, Visit }

pub type Tracks { neighbors: Map<StationId, Set<StationId>> = Map() }

pub type Obstacle = no_track | several_ways
pub data RouteError { from: StationId, to: StationId, obstacle: Obstacle }

// How a search first reached a station, and whether another way there is just as short.
data Arrival { previous: StationId, distance: Int, is_tied: Bool }

pub fn Tracks.new() -> Tracks { Tracks {} }

spec fn Tracks.joins(self, a: StationId, b: StationId) -> Bool {
  @neighbors.get(a) is some(neighbors) and neighbors.has(b)
}

// Whether a track joins each visit to the next.
pub spec fn Tracks.is_along(self, route: [Visit]) -> Bool {
  every at in 1..route.size { @joins(route[at - 1].station, route[at].station) }
}

pub fn Tracks.connect(edit self, a: StationId, b: StationId) {
  claim every from: StationId {
    every to: StationId {
      @joins(from, to)
        == ((old self).joins(from, to) or (from, to) == (a, b) or (from, to) == (b, a))
    }
  }

  @neighbors.get_or_insert(a, Set()).add(b)
  @neighbors.get_or_insert(b, Set()).add(a)
}

// Fills in the stations that a train runs through between the ones that are listed for it.
pub fn Tracks.route(self, listed: [Visit]) -> List<Visit> {
  proved require every at in 1..listed.size { listed[at - 1].station != listed[at].station }

  // Routing adds no stop, loses none and keeps their order.
  claim if succeeds {
    result.filter(visit => visit.is_stop) == listed.filter(visit => visit.is_stop)
  }

  // It goes by every station that's listed, even one that it runs through.
  claim if succeeds {
    every visit in listed { result.has(visit) }
  }

  // The train never leaves the tracks, or jumps over a station.
  claim if succeeds {
    @is_along(result) and result.first() == listed.first() and result.last() == listed.last()
  }

  var route = List<Visit>()
  for at, next in listed {
    invariant @is_along(route)
      and route.first() == listed[..at].first()
      and route.last() == listed[..at].last()

    if at > 0 {
      passed = @between(listed[at - 1].station, next.station)
      route.append(passed.map(station => Visit { station, is_stop: false }))
    }

    route.push(next)
  }

  route
}

// Returns the stations strictly between two others, in travel order, on the way that passes the
// fewest. A tie fails, since a guess could draw a train on a branch that it never runs on.
fn Tracks.between(self, from: StationId, to: StationId) -> List<StationId> {
  proved require from != to
  claim if succeeds {
    @joins(from, result.first() else to) and @joins(result.last() else from, to)
  }

  claim if succeeds {
    every at in 1..result.size { @joins(result[at - 1], result[at]) }
  }

  arrivals = @search(from, to)
  arrival = arrivals.get(to) else fail RouteError { from, to, obstacle: :no_track }
  if arrival.is_tied { fail RouteError { from, to, obstacle: :several_ways } }

  var passed = List<StationId>(), station = arrival.previous
  while station != from {
    invariant @joins(station, passed.last() else to) and @joins(passed.first() else station, to)
    invariant every at in 1..passed.size { @joins(passed[at], passed[at - 1]) }

    passed.push(station)
    station = (arrivals.get(station) else panic("the search came through here")).previous
  }

  passed.reversed()
}

// Searches breadth first, until every shortest way to `goal` has been seen.
fn Tracks.search(self, start: StationId, goal: StationId) -> Map<StationId, Arrival> {
  claim every station, arrival in result { station == start or @joins(arrival.previous, station) }

  var arrivals = Map.of_pairs([(start, Arrival { previous: start, distance: 0, is_tied: false })])
  var frontier: List<StationId> = [start], distance = 0
  while not frontier.is_empty() and not arrivals.has(goal) {
    distance += 1
    for previous in replace(edit frontier, []) {
      is_tied = (arrivals.get(previous) else panic("the frontier has been reached")).is_tied
      for station in @neighbors.get(previous) else continue {
        if edit arrivals.get(station) is some(earlier) {
          if earlier.distance == distance { earlier.is_tied = true }
        } else {
          arrivals[station] = Arrival { previous, distance, is_tied }
          frontier.push(station)
        }
      }
    }
  }

  arrivals
}
