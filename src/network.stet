// A railway: its stations, and the services that run between them.
import ./phrases { Phrases }

pub type StationId = index of Network.stations
pub type ServiceId = index of Network.services

// Something's name in each of the railway's two languages.
pub data Names { first: Text, second: Text }

pub data Station { code: Text, names: Names }

// A station on a train's way, where it either stops or runs through.
pub data Visit { station: StationId, is_stop: Bool }

// A color as #rrggbb.
pub type Color = Text where is_color(it)

pub data Service {
  code: Text,
  names: Names,
  color: Color,
  route: List<Visit>,
  is_one_way: Bool,
  is_circular: Bool,
} where route.size >= 2 and (not is_circular or route[0] == route[route.size - 1])

pub data Network {
  stations: List<Station>,
  services: List<Service>,
  destinations: Set<StationId>,  // The stations that a poster may list, in the order to list them.
  phrases: Phrases,
}

// Whether a traveler can get on a service at one station and off at another, by its list of stops
// alone.
pub spec fn carries(service: Service, from: StationId, to: StationId) -> Bool {
  any on, start in service.route {
    any off, end in service.route {
      start == Visit { station: from, is_stop: true }
        and end == Visit { station: to, is_stop: true }
        and (on < off or (off < on and not service.is_one_way) or service.is_circular)
    }
  }
}

pub spec fn has_direct_train(railway: Network, from: StationId, to: StationId) -> Bool {
  any service in railway.services { carries(service, from, to) }
}

// Whether a traveler can get from one station to another on just this many trains.
pub spec fn can_travel(railway: Network, from: StationId, to: StationId, trains: Int) -> Bool {
  if trains <= 0 { return from == to }
  any change: StationId {
    has_direct_train(railway, change, to) and can_travel(railway, from, change, trains - 1)
  }
}

pub spec fn is_within_reach(
  railway: Network,
  from: StationId,
  to: StationId,
  max_changes: Int,
) -> Bool {
  any trains in 1..=max_changes + 1 { can_travel(railway, from, to, trains) }
}

fn is_color(text: Str) -> Bool {
  text.size == 7 and text[0] == '#' and text.bytes[1..].all(byte => byte.to_digit(16) is not none)
}

pub fn Network.find_station(self, code: Str) -> StationId? {
  StationId.at(
    @stations,
    try @stations.find_where(station => station.code.equals_no_case_ascii(code)),
  )
}
