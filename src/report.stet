// Writes the results. Settlements are numbered from 1 here.
import parallel
import printf
import ./geometry { Point }
import ./shelters { Shelters }
import ./survey { Survey }

type Meters = Decimal(3)

const needs_quotes = ascii_set(",\"\r\n")
const rows_per_piece = 4096
const pieces_at_once = 64

// Lists the settlements and the isolated shelters, for a person to read.
pub fn write_summary<E>(shelters: Shelters, survey: Survey, add: fn([u8]) fails E) {
  isolated = survey.isolated_count()
  add("{survey.places.size.with_noun("shelter", "shelters")}: ")
  add("{survey.settlements.size.with_noun("settlement", "settlements")}, ")
  add("{isolated.with_commas()} isolated\n")

  if survey.settlements.size > 0 {
    add("\nsettlement  shelters         center x         center y\n")
    write_rows(survey.settlements.size, add, (number, edit out) => {
      settlement = survey.settlements[number]
      add_right(edit out, "{number + 1}", 10)
      out.add("  ")
      add_right(edit out, "{settlement.size}", 8)
      out.add("  ")
      add_position(edit out, settlement.center)
      out.push('\n')
    })
  }

  if isolated > 0 {
    add("\n              x                y  isolated shelter\n")
    write_rows(survey.places.size, add, (shelter, edit out) => {
      if survey.places[shelter] is :isolated {
        add_position(edit out, shelters.points[shelter])
        out.add("  {printf.replace_control_chars(shelters.id(shelter))}\n")
      }
    })
  }
}

// Writes a row of CSV for each shelter, for a map or another program to read.
pub fn write_csv<E>(shelters: Shelters, survey: Survey, add: fn([u8]) fails E) {
  add("id,x,y,settlement,role\n")
  write_rows(survey.places.size, add, (shelter, edit out) => {
    add_csv_cell(edit out, shelters.id(shelter))
    point = shelters.points[shelter]
    out.add(",{Meters.units(point.x)},{Meters.units(point.y)},")
    match survey.places[shelter] {
      :core(number) => out.add("{number + 1},core\n")
      :edge(number) => out.add("{number + 1},edge\n")
      :isolated => out.add(",isolated\n")
    }
  })
}

fn add_csv_cell(edit out: Text, cell: Str) {
  if cell.find_in(needs_quotes) is none {
    out.add(cell)
  } else {
    out.add("\"{cell.replace("\"", "\"\"")}\"")
  }
}

// The columns are wide enough for any coordinate.
fn add_position(edit out: Text, point: Point) {
  add_right(edit out, "{Meters.units(point.x)}", 15)
  add_right(edit out, "{Meters.units(point.y)}", 17)
}

fn add_right(edit out: Text, cell: Str, width: Int) {
  for _ in cell.size..width { out.push(' ') }
  out.add(cell)
}

// Formats rows on all cores, and holds only a few megabytes of them at a time.
inline fn write_rows<E>(count: Int, add: fn([u8]) fails E, format: pure fn(Int, edit Text)) {
  for start in 0..count by rows_per_piece * pieces_at_once {
    end = min(start + rows_per_piece * pieces_at_once, count)
    pieces = parallel.filled_by((end - start).ceil_div(rows_per_piece), piece => {
      var out = ""
      first = start + piece * rows_per_piece
      for row in first..min(first + rows_per_piece, end) { format(row, edit out) }
      out
    })

    for piece in pieces { add(piece) }
  }
}
