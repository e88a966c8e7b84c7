// A railway: its stations, and the services that run between them.

pub type StationId = index of Network.stations

// Something's name in each of the railway's two languages.
pub data Names { first: Text, second: Text }

pub data Station { code: Text, names: Names }

pub data Network { stations: List<Station> = [] }

pub fn Network.find_station(self, code: Str) -> StationId? {
  StationId.at(@stations, try @stations.find_where(station => station.code == code))
}
