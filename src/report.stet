// Writes the results. Settlements are numbered from 1 here.
import parallel
import printf
import ./geometry { Point }
import ./ids { Ids }
import ./roster { Placed }
import ./survey { Survey }

type Meters = Decimal(3)

const needs_quotes = ascii_set(",\"\r\n")
const rows_per_piece = 4096
const pieces_at_once = 16

// Lists the settlements and the isolated shelters, for a person to read.
pub fn write_summary<E>(ids: Ids, survey: Survey, add: fn([u8]) fails E) {
  isolated = survey.isolated_count
  add("{survey.shelter_count.with_noun("shelter", "shelters")}: ")
  add("{survey.settlements.size.with_noun("settlement", "settlements")}, ")
  add("{isolated.with_commas()} isolated\n")

  if survey.settlements.size > 0 {
    add("\nsettlement  shelters         center x         center y\n")
    write_pieces(survey.settlements.size.ceil_div(rows_per_piece), add, (piece, edit out) => {
      for i, settlement in survey.settlements.chunk_up_to(piece, rows_per_piece) {
        add_right(edit out, "{piece * rows_per_piece + i + 1}", 10)
        out.add("  ")
        add_right(edit out, "{settlement.size}", 8)
        out.add("  ")
        add_position(edit out, settlement.center)
        out.push('\n')
      }
    })
  }

  if isolated > 0 {
    add("\n              x                y  isolated shelter\n")
    write_pieces(survey.range_count(), add, (range, edit out) => {
      survey.each_in_range(range, placed => {
        add_position(edit out, placed.shelter.point)
        out.add("  {printf.replace_control_chars(ids.get(placed.shelter.serial))}\n")
      })
    })
  }
}

// Writes a row of CSV for each shelter, for a map or another program to read.
pub fn write_csv<E>(ids: Ids, survey: Survey, add: fn([u8]) fails E) {
  add("id,x,y,settlement,role\n")
  write_pieces(survey.range_count(), add, (range, edit out) => {
    survey.each_in_range(range, placed => {
      Placed { shelter, place } = placed
      add_csv_cell(edit out, ids.get(shelter.serial))
      out.add(",{Meters.units(shelter.point.x)},{Meters.units(shelter.point.y)},")
      if place.is_isolated() {
        out.add(",isolated\n")
      } else {
        out.add("{place.group()},{if place.is_core() { "core" } else { "edge" }}\n")
      }
    })
  })
}

fn add_csv_cell(edit out: Text, cell: Str) {
  if cell.find_in(needs_quotes) is none {
    out.add(cell)
  } else {
    out.add("\"{cell.replace("\"", "\"\"")}\"")
  }
}

// The columns are wide enough for any coordinate.
fn add_position(edit out: Text, point: Point) {
  add_right(edit out, "{Meters.units(point.x)}", 15)
  add_right(edit out, "{Meters.units(point.y)}", 17)
}

fn add_right(edit out: Text, cell: Str, width: Int) {
  for _ in cell.size..width { out.push(' ') }
  out.add(cell)
}

// Formats pieces on all cores, and holds only a few of them at a time.
inline fn write_pieces<E>(count: Int, add: fn([u8]) fails E, format: pure fn(Int, edit Text)) {
  for start in 0..count by pieces_at_once {
    pieces = parallel.filled_by(min(pieces_at_once, count - start), piece => {
      var out = ""
      format(start + piece, edit out)
      out
    })

    for piece in pieces { add(piece) }
  }
}
