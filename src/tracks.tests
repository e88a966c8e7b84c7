fn tracks_of(connections: [(Int, Int)]) -> Tracks {
  var tracks = Tracks()
  for (a, b) in connections { tracks.connect(StationId(a), StationId(b)) }
  tracks
}

fn between(connections: [(Int, Int)], from: Int, to: Int) -> List<Int> {
  tracks_of(connections).between(StationId(from), StationId(to)).map(station => Int(station))
}

test "a train passes the stations between two stops, in either direction" {
  line = [(0, 1), (1, 2), (2, 3), (1, 4)]
  expect between(line, 0, 3) == [1, 2]
  expect between(line, 3, 4) == [2, 1]
  expect between(line, 1, 2).is_empty()
  expect between(line, 0, 5) fails RouteError { obstacle: :no_track, .. }
}

test "a tie is refused, even if the two ways join before the end" {
  diamond = [(0, 1), (0, 2), (1, 3), (2, 3), (3, 4)]
  expect between(diamond, 0, 4) fails RouteError { obstacle: :several_ways, .. }
  expect between(diamond, 1, 4) == [3]
}

test "a connection that's given twice isn't a tie" {
  expect between([(0, 1), (1, 0), (1, 2)], 0, 2) == [1]
}

type Place = Int where 0 <= it <= 5

// Lists every way to `goal` that continues `start` and visits no station twice.
fn all_ways(connections: [(Int, Int)], start: List<Int>, goal: Int) -> List<List<Int>> {
  here = start[start.size - 1]
  if here == goal { return [start] }

  var ways = List<List<Int>>()
  for next in 0..=5 {
    is_connected = connections.has((here, next)) or connections.has((next, here))
    if is_connected and not start.has(next) {
      ways.append(all_ways(connections, start + [next], goal))
    }
  }

  ways
}

test "the way agrees with trying them all" (pairs: List<(Place, Place)>) {
  connections = pairs.map(((a, b)) => (Int(a), Int(b)))
  ways = all_ways(connections, [0], 5)
  shortest = ways.filter(way => ways.all(other => way.size <= other.size))
  match shortest[..] {
    [] => expect between(connections, 0, 5) fails RouteError { obstacle: :no_track, .. }
    [way] => expect between(connections, 0, 5) == way[1..way.size - 1]
    else => expect between(connections, 0, 5) fails RouteError { obstacle: :several_ways, .. }
  }
}
