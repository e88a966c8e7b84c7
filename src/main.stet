// strips NETWORK --station CODE
import cli
import io
import system
import ./network { Network }
import ./network_file
import ./poster
import ./runs { all_runs }

// Draws where the trains from a station go, as an SVG.
data Options {
  network: cli.File,  // the file of stations, tracks and services
  station: Text,      // the station to draw
}

Options is cli.Cli { network as "NETWORK", station as "-s --station CODE" }

data Failure { exit_code: u8, message: Text }

const bad_network: u8 = 1
const bad_request: u8 = 2
const lost_output: u8 = 3

fn read_network(file: cli.File) -> Network {
  text = io.read_text(file.path()) catch e {
    fail Failure { exit_code: bad_request, message: "{e}" }
  }

  network_file.parse(text) catch e {
    fail Failure { exit_code: bad_network, message: "line {e.line_number}: {e.message}" }
  }
}

fn run(options: Options) {
  railway = read_network(options.network)
  origin = railway.find_station(options.station)
    else fail Failure { exit_code: bad_request, message: "there's no station {options.station}" }

  io.with_stdout(add => add(poster.draw(railway, all_runs(railway), origin))) catch e {
    fail Failure { exit_code: lost_output, message: "{e}" }
  }
}

fn main() -> u8 {
  options = cli.read<Options>("strips") catch e { return cli.report(e) }
  run(options) catch e {
    return io.report(e.exit_code, "strips: {system.unquoted_line(e.message)}")
  }

  0
}
