// strips NETWORK [--station CODE] [--out FOLDER] [--changes N] [--width N]
import cli
import io
import system
import ./changes { MaxChanges }
import ./network { Network, Station, StationId }
import ./network_file
import ./poster { Settings, Width }
import ./runs { all_runs }

// Draws where the trains from each station go, as an SVG per station.
data Options {
  network: cli.File,     // the file of stations, tracks and services
  station: Text?,        // draw only this station, and print it unless there's an --out
  out: cli.File?,        // save each poster in this folder, as CODE.svg
  changes: MaxChanges?,  // also list the stations that up to N changes reach
  width: Width?,         // make each poster N wide, and scale down any that needs more
} where station is not none or out is not none, "give --out, --station or both"

Options is cli.Cli {
  network as "NETWORK",
  station as "-s --station CODE",
  out as "-o --out FOLDER",
  changes as "--changes N",
  width as "--width N"
}

data Failure { exit_code: u8, message: Text }

const bad_network: u8 = 1
const bad_request: u8 = 2
const lost_output: u8 = 3

fn read_network(file: cli.File) -> Network {
  text = io.read_text(file.path()) catch e {
    fail Failure { exit_code: bad_request, message: "{e}" }
  }

  railway = network_file.parse(text) catch e {
    fail Failure { exit_code: bad_network, message: "line {e.line_number}: {e.message}" }
  }

  if railway.stations.is_empty() {
    fail Failure { exit_code: bad_network, message: "the network file has no stations" }
  }

  railway
}

fn find_station(railway: Network, code: Str) -> StationId {
  railway.find_station(code)
    else fail Failure { exit_code: bad_request, message: "there's no station {code}" }
}

fn chosen_stations(railway: Network, code: Text?) -> List<StationId> {
  wanted = code else return List.filled_by(railway.stations.size, at => StationId(at))
  [find_station(railway, wanted)]
}

fn poster_path(folder: Path, station: Station) -> Path { "{folder}/{station.code}.svg" }

fn save_posters(
  railway: Network,
  stations: [StationId],
  settings: Settings,
  folder: Path,
  input: Path,
) {
  for id in stations {
    if io.is_same_file(poster_path(folder, railway.stations[id]), input) {
      message = "{railway.stations[id].code}.svg would replace the network file"
      fail Failure { exit_code: bad_request, message }
    }
  }

  io.make_folders(folder)
  runs = all_runs(railway)
  for id in stations {
    svg = poster.draw(railway, runs, id, settings)
    io.save(poster_path(folder, railway.stations[id]), svg)
  }
}

fn print_poster(railway: Network, station: StationId, settings: Settings) {
  svg = poster.draw(railway, all_runs(railway), station, settings)
  io.with_stdout(add => add(svg))
}

fn run(options: Options) {
  railway = read_network(options.network)
  settings = Settings { changes: options.changes, width: options.width }
  {
    if options.out is some(folder) {
      stations = chosen_stations(railway, options.station)
      save_posters(railway, stations, settings, folder.path(), options.network.path())
    } else {
      code = options.station else panic("Options requires --station if there's no --out")
      print_poster(railway, find_station(railway, code), settings)
    }
  } catch io.Error(e) {
    fail Failure { exit_code: lost_output, message: "{e}" }
  }
}

fn main() -> u8 {
  options = cli.read<Options>("strips") catch e { return cli.report(e) }
  run(options) catch e {
    return io.report(e.exit_code, "strips: {system.unquoted_line(e.message)}")
  }

  0
}
