// Chooses the services' colors, so that those which share a stop can be told apart.
import ./network { Color, StationId }

const palette: List<Color> = [
  "#d7263d", "#1668b8", "#1a8a4a", "#ee8a00", "#7b3fa0",
  "#00929f", "#d1459a", "#8a5a2b", "#6f7f12", "#56647a",
]

// The claims below count by `palette.size`, and README.md promises ten.
claim palette.size == 10

// What the file says of a service that bears on its color.
pub data Request { own_color: Color?, stops: List<StationId> }

// Whether a service at this stop has the color, by its own line or as one of the `earlier` colors.
spec fn is_held(services: [Request], earlier: [Color], stop: StationId, color: Text) -> Bool {
  any at, service in services {
    service.stops.has(stop)
      and (service.own_color else earlier.get(at)) is some(held)
      and held.lower_ascii() == color
  }
}

spec fn is_taken(services: [Request], earlier: [Color], stops: [StationId], color: Text) -> Bool {
  any stop in stops { is_held(services, earlier, stop, color) }
}

// Whether the service after the `earlier` ones has its own color, or else the first from its turn
// round the palette that isn't taken. If they all are, it has the one of its turn.
spec fn follows_rule(services: [Request], earlier: [Color], color: Color) -> Bool {
  turn = earlier.size
  service = services.get(turn) else return false
  if service.own_color is some(own) { return color == own }
  if every known in palette { is_taken(services, earlier, service.stops, known) } {
    return color == palette[turn % palette.size]
  }

  not is_taken(services, earlier, service.stops, color) and any step in 0..palette.size {
    color == palette[(turn + step) % palette.size] and every passed in 0..step {
      is_taken(services, earlier, service.stops, palette[(turn + passed) % palette.size])
    }
  }
}

// Whether another service, which shares a stop with the one at `at`, ends up in this color.
spec fn is_beside(services: [Request], colors: [Color], at: Int, other: Int, color: Text) -> Bool {
  service = services.get(at) else return false
  neighbor = services.get(other) else return false
  other != at
    and (colors.get(other) is some(its) and its.lower_ascii() == color)
    and any stop in service.stops { neighbor.stops.has(stop) }
}

// The colors that services have at each stop, in lower case.
type InUse { colors: Set<(StationId, Text)> = Set() }

fn InUse.add(edit self, stops: [StationId], color: Color) {
  claim every stop: StationId {
    every held: Text {
      @colors.has((stop, held))
        == ((old @colors).has((stop, held)) or (stops.has(stop) and held == color.lower_ascii()))
    }
  }

  lower = color.lower_ascii()
  for stop in stops { @colors.add((stop, lower)) }
}

fn InUse.has(self, stops: [StationId], color: Color) -> Bool {
  stops.any(stop => @colors.has((stop, color)))
}

// The first color round the palette from `start` that's at none of the stops, or else that one.
fn InUse.next_free(self, stops: [StationId], start: Size) -> Color {
  claim if every known in palette { @has(stops, known) } {
    result == palette[start % palette.size]
  } else {
    not @has(stops, result) and any step in 0..palette.size {
      result == palette[(start + step) % palette.size]
        and every passed in 0..step { @has(stops, palette[(start + passed) % palette.size]) }
    }
  }

  for step in 0..palette.size {
    invariant every passed in 0..step { @has(stops, palette[(start + passed) % palette.size]) }

    color = palette[(start + step) % palette.size]
    if not @has(stops, color) { return color }
  }

  prove every at, known in palette { @has(stops, known) } by {
    prove (start + (at - start).floor_mod(palette.size)) % palette.size == at
  }

  palette[start % palette.size]
}

// Takes the services in the file's order, and returns a color for each.
pub fn choose_colors(services: [Request]) -> List<Color> {
  claim result.size == services.size
  claim every at, color in result { follows_rule(services, result[..at], color) }

  // The palette never makes a service look like one that it shares a stop with, unless its
  // neighbors have all ten colors. If both are colored from the palette, that's said of the later
  // one.
  claim every at, service in services {
    every other, neighbor in services {
      if service.own_color is none
          and (other < at or neighbor.own_color is not none)
          and is_beside(services, result, at, other, result[at].lower_ascii()) {
        every known in palette {
          any user in 0..services.size { is_beside(services, result, at, user, known) }
        }
      }
    }
  }

  var in_use = InUse {}
  for at, service in services {
    invariant every stop: StationId {
      every held: Text {
        in_use.colors.has((stop, held)) == is_held(services[..at], [], stop, held)
      }
    }

    if service.own_color is some(color) { in_use.add(service.stops, color) }
  }

  var colors = List<Color>()
  for at, service in services {
    invariant colors.size == at
    invariant every done, color in colors { follows_rule(services, colors[..done], color) }
    invariant every stop: StationId {
      every held: Text {
        in_use.colors.has((stop, held)) == is_held(services, colors, stop, held)
      }
    }

    color = service.own_color else in_use.next_free(service.stops, at)
    prove every known: Color {
      in_use.has(service.stops, known) == is_taken(services, colors, service.stops, known)
    }

    prove follows_rule(services, colors, color)
    in_use.add(service.stops, color)
    colors.push(color)
  }

  colors
}
