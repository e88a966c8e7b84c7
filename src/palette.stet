// Chooses the services' colors, so that those which share a stop can be told apart.
import ./network { Color, StationId }

const palette: List<Color> = [
  "#d7263d", "#1668b8", "#1a8a4a", "#ee8a00", "#7b3fa0",
  "#00929f", "#d1459a", "#8a5a2b", "#6f7f12", "#56647a",
]

// What the file says of a service that bears on its color.
pub data Request { own_color: Color?, stops: List<StationId> }

// The colors that services have at each stop, in lower case.
type InUse { colors: Set<(StationId, Text)> = Set() }

fn InUse.add(edit self, stops: [StationId], color: Color) {
  lower = color.lower_ascii()
  for stop in stops { @colors.add((stop, lower)) }
}

// The first color round the palette from `start` that's at none of the stops, or else that one.
fn InUse.next_free(self, stops: [StationId], start: Size) -> Color {
  for step in 0..palette.size {
    color = palette[(start + step) % palette.size]
    if not stops.any(stop => @colors.has((stop, color))) { return color }
  }

  palette[start % palette.size]
}

// Takes the services in the file's order, and returns a color for each.
pub fn choose_colors(services: [Request]) -> List<Color> {
  var in_use = InUse {}
  for service in services {
    if service.own_color is some(color) { in_use.add(service.stops, color) }
  }

  var colors = List<Color>()
  for at, service in services {
    color = service.own_color else in_use.next_free(service.stops, at)
    in_use.add(service.stops, color)
    colors.push(color)
  }

  colors
}
