// shelter-map --radius METERS [--min-shelters N] [--csv] [FILE]
//
// Groups the shelters in a CSV file into settlements, and lists those that are isolated.
import cli
import io
import system
import ./dbscan { MinShelters }
import ./intake { Shelters }
import ./report
import ./shelters
import ./survey { Survey }
import ./warnings

// The exit code of a program that SIGPIPE ends, as after `| head`.
const closed_pipe = 141

type Meters = Decimal(3)
type RadiusInMeters = Meters where 0.001 <= it <= 1_000_000_000

// Groups shelters into settlements by density, and lists the isolated ones.
data Options {
  file: cli.FileOrDash?,          // CSV with the columns id, x and y, in meters (default: stdin)
  radius: RadiusInMeters,         // shelters this close, or closer, are neighbors
  min_shelters: MinShelters = 4,  // a core has this many within the radius, counting itself
  csv: Bool,                      // print each shelter's settlement as CSV, in place of the summary
}

Options is cli.Cli {
  file as "FILE", radius as "-r --radius METERS", min_shelters as "-m --min-shelters N"
}

fn report_error(exit_code: u8, message: Str) -> u8 {
  io.report(exit_code, "shelter-map: {system.unquoted_line(message)}")
}

fn main() -> u8 {
  options = cli.read<Options>("shelter-map") catch e { return cli.report(e) }
  input = shelters.read(options.file?.path(), options.radius.units) catch e {
    return match e {
      shelters.InputError(error) => report_error(1, error.message())
      io.Error(error) => report_error(2, "{error}")
    }
  }

  for warning in warnings.find(input) { Log.line("shelter-map: warning: {warning.message}") }
  Shelters { ids, piles, .. } = take input.shelters
  found = Survey.of(piles, options.min_shelters, if options.csv { :all } else { :isolated })
  report.write(ids, found) catch e {
    if e.reason is :closed { return closed_pipe }
    return report_error(3, "the output is incomplete: {e}")
  }

  0
}
