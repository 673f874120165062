// shelter-map --radius METERS [--min-shelters N] [--csv] [FILE]
//   [--water [--walk METERS] [--capacity PEOPLE] [--household PEOPLE] [--grid METERS]]
//
// Groups the shelters in a CSV file into settlements, and lists those that are isolated. It can
// also plan their water points.
import cli
import io
import system
import ./census { Census, HouseholdSize }
import ./crossings { Spacing }
import ./dbscan { MinShelters }
import ./intake { Shelters }
import ./population { Population }
import ./report
import ./shelters { ReadOptions }
import ./stops { Capacity, Limits }
import ./survey { Survey }
import ./warnings
import ./water { WaterPlan }

// The exit code of a program that SIGPIPE ends, as after `| head`.
const closed_pipe = 141

type Meters = Decimal(3)
type DistanceInMeters = Meters where 0.001 <= it <= 1_000_000_000

type SpacingInMeters = Meters
  where Spacing.of(it.units) is not none, "has to be 1, 2, 4, 5, 10, 20, 25, 50 or 100"

const default_walk: DistanceInMeters = 500
const default_capacity = 250

// Groups shelters into settlements by density, and lists the isolated ones.
data Options {
  file: cli.FileOrDash?,  // CSV with the columns id, x and y, in meters (default: stdin)
  radius: DistanceInMeters,  // shelters this close, or closer, are neighbors
  min_shelters: MinShelters = 4,  // a core has this many within the radius, counting itself
  csv: Bool,  // print each shelter's settlement as CSV, in place of the summary
  water: Bool,  // plan water points from the column people, and print the stops as CSV
  walk: DistanceInMeters?,  // the longest straight walk to a point, 500 by default
  capacity: Capacity?,  // the most people for one point, 250 by default
  household: HouseholdSize?,  // stands in for a blank or missing count of people
  grid: SpacingInMeters?,  // round each point's x and y to a multiple of this, if the walk allows
}
  where water or (walk is none and capacity is none and household is none),
    "--walk, --capacity and --household need --water",
    water or grid is none, "--grid needs --water"

Options is cli.Cli {
  file as "FILE",
  radius as "-r --radius METERS",
  min_shelters as "-m --min-shelters N",
  walk as "--walk METERS",
  capacity as "--capacity PEOPLE",
  household as "--household PEOPLE",
  grid as "--grid METERS"
}

fn Options.for_reading(self) -> ReadOptions {
  census = if @water { Census { household: @household } } else { none }
  ReadOptions { radius: @radius.units, census }
}

fn plan_water(found: Survey, people: Population, options: Options) -> WaterPlan {
  limits = Limits {
    walk: (options.walk else default_walk).units,
    capacity: options.capacity else default_capacity,
  }

  WaterPlan.of(found, people, limits, options.grid?.units)
}

type Output = summary | csv | stops | water_csv

table output_for(water: Bool, csv: Bool) -> Output {
  false | false => :summary
  false | true  => :csv
  true  | false => :stops
  true  | true  => :water_csv
}

fn write_results(take input: Shelters, options: Options) {
  Shelters { ids, piles, people } = take input
  output = output_for(options.water, options.csv)
  found = Survey.of(piles, options.min_shelters, if output is :summary { :isolated } else { :all })
  match output {
    :summary => report.write_summary(ids, found)
    :csv => report.write_csv(ids, found)
    :stops => report.write_stops(ids, plan_water(found, people, options))
    :water_csv => report.write_water_csv(ids, found, people, plan_water(found, people, options))
  }
}

fn report_error(exit_code: u8, message: Str) -> u8 {
  io.report(exit_code, "shelter-map: {system.unquoted_line(message)}")
}

fn main() -> u8 {
  options = cli.read<Options>("shelter-map") catch e { return cli.report(e) }
  input = shelters.read(options.file?.path(), options.for_reading()) catch e {
    return match e {
      shelters.InputError(error) => report_error(1, error.message())
      io.Error(error) => report_error(2, "{error}")
    }
  }

  for warning in warnings.find(input) { Log.line("shelter-map: warning: {warning.message}") }
  write_results(take input.shelters, options) catch e {
    if e.reason is :closed { return closed_pipe }
    return report_error(3, "the output is incomplete: {e}")
  }

  0
}
