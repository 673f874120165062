// Compares the command's whole output with the models', on generated and shuffled maps.
import random
import server/scenarios { CommandResult, run_command }
import ./command { degrees_warning, meters, stops_header, with_tool, zero_warning }
import ./geometry
import ./layouts
import ./model { Site }
import ./tiling
import ./water_model { Home }

// Returns what the command should print without --csv and with it.
fn expected_outputs(unsorted: [Site], radius: Int, min_shelters: Int) -> (Text, Text) {
  sites = unsorted.sorted_by(site => site.id[..])
  verdicts = model.verdicts(sites, radius, min_shelters)
  groups = model.settlements(sites, verdicts)
  var isolated = List<Site>()
  for i, site in sites {
    if verdicts[i].settlement is none { isolated.push(site) }
  }

  var summary = "{sites.size} shelter{if sites.size == 1 { "" } else { "s" }}: "
  summary += "{groups.size} settlement{if groups.size == 1 { "" } else { "s" }}, "
  summary += "{isolated.size} isolated\n"
  if groups.size > 0 {
    summary += "\nsettlement  shelters         center x         center y\n"
  }

  for i, group in groups {
    summary += "{i + 1}".pad_start(10) + "{group.members.size}".pad_start(10)
    summary += "{meters(group.x).pad_start(17)}{meters(group.y).pad_start(17)}\n"
  }

  if isolated.size > 0 {
    summary += "\n              x                y  isolated shelter\n"
  }

  for site in isolated {
    summary += "{meters(site.x).pad_start(15)}{meters(site.y).pad_start(17)}  {site.id}\n"
  }

  var table = "id,x,y,settlement,role\n"
  for i, site in sites {
    table += "{site.id},{meters(site.x)},{meters(site.y)},"
    table += match groups.find_where(group => group.members.has(i)) {
      some(at) => "{at + 1},{if verdicts[i].is_core { "core" } else { "edge" }}\n"
      none => ",isolated\n"
    }
  }

  (summary, table)
}

type SmallRadius = Int where 1 <= it <= 15
type SmallMinimum = Int where 1 <= it <= 8

test "the whole output matches the model, however the rows are shuffled" (
  seed: u32,
  count: u8,
  radius: SmallRadius,
  min_shelters: SmallMinimum,
) with scenarios {
  var sites = List<Site>(), rng = random.new(seed)

  // The ids are sorted as text, numbered, or numbered and long. Some maps are in UTM's range, and
  // some are where four tiles meet.
  (prefix, digit_count) = each(("s", 1), ("SH-", 8), ("the long valley ", 10))
  corner = tiling.max_width / 2 * geometry.cell_side(radius)
  (dx, dy) = each((0, if digit_count == 8 { 4_512_345_678 } else { 0 }), (corner, -corner))
  for i, point in layouts.camps(seed, count / 3) {
    sites.push(Site { id: prefix + i.zero_pad(digit_count), x: point.x + dx, y: point.y + dy })
  }

  (summary, table) = expected_outputs(sites, radius, min_shelters)
  is_small = sites.size > 0 and sites.all(site => max(site.x.abs(), site.y.abs()) <= 180_000)
  var stderr: Text = if is_small { degrees_warning } else { "" }
  if sites.any(site => site.x == 0 and site.y == 0) { stderr += zero_warning }
  with_tool(() => {
    for (option, expected) in [("", summary), (" --csv", table)] {
      rng.shuffle(edit sites)
      rows = sites.map(site => "{site.id},{meters(site.x)},{meters(site.y)}\n")
      input = "id,x,y\n{rows.join("")}"
      expect run_command("-r {meters(radius)} -m {min_shelters}{option}", input: input)
        == CommandResult { stdout: expected, stderr }
    }
  })
}

fn id_and_position(site: Site) -> Text { "{site.id},{meters(site.x)},{meters(site.y)}" }

fn expected_stops(points: [water_model.Numbered], visits: [Home]) -> Text {
  var stops: Text = stops_header
  for k, point in points {
    stops += "{k + 1},{point.settlement},{id_and_position(point.site)},{point.homes.size},"
    stops += "{water_model.people_in(point.homes)},{meters(water_model.longest_walk(point))}\n"
  }

  for home in visits {
    stops += ",,{id_and_position(home.place)},1,{home.people},0.000\n"
  }

  stops
}

// Adds two columns to the table without water. Its rows and the homes are both in order of id.
fn expected_table(plain: Str, homes: [Home], points: [water_model.Numbered]) -> Text {
  var table = "{plain.lines()[0]},people,point\n"
  for i, home in homes {
    point = points.find_where(point => point.homes.has(home)).map(k => "{k + 1}") else ""
    table += "{plain.lines()[i + 1]},{home.people},{point}\n"
  }

  table
}

// The radius and the walk are in millimeters, and the grid is in meters.
data WaterOptions { radius: Int, min_shelters: Int, walk: Int, capacity: Int, grid: Int? = none }

fn WaterOptions.command_line(self) -> Text {
  "-r {meters(@radius)} -m {@min_shelters} --water --walk {meters(@walk)} --capacity {@capacity}"
    + (@grid.map(spacing => " --grid {spacing}") else "")
}

// Returns what the command should print with --water, without --csv and with it.
fn expected_plan(unsorted: [Home], options: WaterOptions) -> (Text, Text) {
  WaterOptions { radius, min_shelters, walk, capacity, grid } = options
  homes = unsorted.sorted_by(home => home.place.id[..])
  (points, visits) = water_model.plan(homes, radius, min_shelters, walk, capacity)
  moved = match grid {
    some(spacing) => points.map(point => water_model.on_grid(point, 1000 * spacing, walk))
    none => points
  }

  (_, plain) = expected_outputs(homes.map(home => home.place), radius, min_shelters)
  (expected_stops(moved, visits), expected_table(plain, homes, points))
}

fn check_shuffled_plan(take homes: List<Home>, options: WaterOptions, edit rng: random.Rng) {
  (stops, table) = expected_plan(homes, options)
  with_tool(() => {
    for (option, expected) in [("", stops), (" --csv", table)] {
      rng.shuffle(edit homes)
      rows = homes.map(home => "{id_and_position(home.place)},{home.people}\n")
      expect run_command(options.command_line() + option, input: "id,x,y,people\n{rows.join("")}")
        == CommandResult { stdout: expected }
    }
  })
}

test "the whole plan matches the model, however the rows are shuffled" (
  seed: u32,
  count: u8,
  radius: SmallRadius,
  min_shelters: SmallMinimum,
) with scenarios {
  var homes = List<Home>(), rng = random.new(seed)
  (digit_count, first) = each((1, 0), (8, 1000))
  for i, point in layouts.camps(seed, count / 2) {
    place = Site {
      id: "s{(first + 2 * i).zero_pad(digit_count)}",
      x: point.x - 512_000_000,
      y: point.y,
    }

    homes.push(Home { place, people: if rng.below(20) == 0 { 40 } else { rng.below(6) } })
  }

  (walk, capacity) = (rng.between(1, each(10, 150)), rng.between(1, each(12, 100)))
  check_shuffled_plan(homes, WaterOptions { radius, min_shelters, walk, capacity }, edit rng)
}

test "the plan on a grid matches the model, however the rows are shuffled" (
  seed: u32,
  count: u8,
  steps: SmallRadius,
  min_shelters: SmallMinimum,
) with scenarios {
  // The shelters are whole steps apart, so that many are halfway between two lines.
  step = 100
  var homes = List<Home>(), rng = random.new(seed)
  for i, point in layouts.camps(seed, count / 3) {
    place = Site { id: "s{i}", x: step * point.x + 512_000_000, y: step * point.y }
    homes.push(Home { place, people: rng.below(6) })
  }

  (radius, grid) = (step * steps, each(1, 2, 5))
  (walk, capacity) = (step * rng.between(1, each(10, 60)), rng.between(1, 50))
  check_shuffled_plan(homes, WaterOptions { radius, min_shelters, walk, capacity, grid }, edit rng)
}
