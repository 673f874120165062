// Writes the results to standard output.
import cores
import io
import ./geometry { Point }
import ./ids { Ids }
import ./population { Population }
import ./printer { Position, Printer, put_meters, put_number, put_text }
import ./roster { Gathered, Placed }
import ./stops { Stop }
import ./survey { Survey }
import ./water { WaterPlan }

const settlements_per_piece = 4096
const stops_per_piece = 4096

// These only size the buffers.
const usual_row_size = 48
const settlement_row_size = 55
const water_row_size = 64

// The end of a row of CSV, as two words.
type Ending { first: u64, second: u64, size: Int where 0 <= it <= 16 }

fn Ending.of(text: [u8]) -> Ending {
  padded = concat([text, [0; 16]])
  Ending { first: padded.load_le64(0), second: padded.load_le64(8), size: text.size }
}

const endings = [Ending.of(",edge\n"), Ending.of(",core\n"), Ending.of(",isolated\n")]

// Lists the settlements and the isolated shelters, for a person to read.
pub fn write_summary(ids: Ids, survey: Survey) {
  shelters = survey.shelter_count.with_noun("shelter", "shelters")
  settlements = survey.settlements.size.with_noun("settlement", "settlements")
  io.write_stdout("{shelters}: {settlements}, {survey.isolated_count.with_commas()} isolated\n")

  if survey.settlements.size > 0 {
    io.write_stdout("\nsettlement  shelters         center x         center y\n")
    piece_count = survey.settlements.size.ceil_div(settlements_per_piece)
    write_pieces(piece_count, piece => settlement_rows(survey, piece))
  }

  if survey.isolated_count > 0 {
    io.write_stdout("\n              x                y  isolated shelter\n")
    write_pieces(survey.range_count(), range => isolated_rows(ids, survey.gather(range)))
  }
}

// Writes a row of CSV for each shelter, for a map or another program to read.
pub fn write_csv(ids: Ids, survey: Survey) {
  io.write_stdout("id,x,y,settlement,role\n")
  write_pieces(survey.range_count(), range => csv_rows(ids, survey.gather(range)))
}

// Writes a row of CSV for each water point, and then for each separate visit.
pub fn write_stops(ids: Ids, plan: WaterPlan) {
  io.write_stdout("point,settlement,id,x,y,shelters,people,longest_walk\n")
  write_pieces(plan.points.size.ceil_div(stops_per_piece), piece => point_rows(ids, plan, piece))
  write_pieces(plan.visits.size.ceil_div(stops_per_piece), piece => visit_rows(ids, plan, piece))
}

// Writes a row of CSV for each shelter, with its people and its water point.
pub fn write_water_csv(ids: Ids, survey: Survey, people: Population, plan: WaterPlan) {
  io.write_stdout("id,x,y,settlement,role,people,point\n")
  write_pieces(
    survey.range_count(),
    range => water_csv_rows(ids, survey.gather(range), people, plan),
  )
}

// Formats pieces on all cores, and writes each while the next few are made.
inline fn write_pieces(count: Size, format: pure fn(Size) -> List<u8>) {
  cores.fold(
    List<Size>.filled_by(count, piece => piece),
    :in_order,
    (),
    piece => format(piece),
    (edit _, take text) => io.write_stdout(text),
  )
}

// The columns for x and y are wide enough for any coordinate.
simd fn settlement_rows(survey: Survey, piece: Size) -> List<u8> {
  settlements = survey.settlements.chunk_up_to(piece, settlements_per_piece)
  var out = Printer.new(settlements.size * settlement_row_size)
  for i, settlement in settlements {
    out.add_line((edit line) => {
      var at = put_number(edit line, 0, piece * settlements_per_piece + i + 1, 10)
      at = put_number(edit line, put_text(edit line, at, "  "), settlement.size, 8)
      at = put_meters(edit line, at, settlement.center.x, 17)
      put_text(edit line, put_meters(edit line, at, settlement.center.y, 17), "\n")
    })
  }

  out.finish()
}

simd fn isolated_rows(ids: Ids, found: Gathered) -> List<u8> {
  var out = Printer.new(found.count() * usual_row_size)
  if ids is :numbered(numbering) and numbering.is_short() {
    found.each(placed => {
      out.add_line((edit line) => {
        at = numbering.put_short(
          edit line,
          put_position(edit line, placed.shelter.point),
          placed.shelter.serial,
        )
        put_text(edit line, at, "\n")
      })
    })
  } else {
    found.each(placed => {
      out.add_line((edit line) => put_position(edit line, placed.shelter.point))
      ids.print(placed.shelter.serial, :terminal, edit out)
      out.add("\n")
    })
  }

  out.finish()
}

inline fn put_position(edit line: [u8], point: Point) -> Int {
  at = put_meters(edit line, 0, point.x, 15)
  put_text(edit line, put_meters(edit line, at, point.y, 17), "  ")
}

simd fn csv_rows(ids: Ids, found: Gathered) -> List<u8> {
  var out = Printer.new(found.count() * usual_row_size)
  if ids is :numbered(numbering) and numbering.is_short() {
    found.each(placed => {
      out.add_line((edit line) => {
        put_cells(edit line, numbering.put_short(edit line, 0, placed.shelter.serial), placed)
      })
    })
  } else {
    found.each(placed => {
      ids.print(placed.shelter.serial, :csv, edit out)
      out.add_line((edit line) => put_cells(edit line, 0, placed))
    })
  }

  out.finish()
}

// Puts what comes after the id. The roles are in no order, so it doesn't branch on them.
inline fn put_cells(edit line: [u8], start: Position, placed: Placed) -> Int {
  Placed { shelter, place } = placed
  var at = put_meters(edit line, put_text(edit line, start, ","), shelter.point.x)
  at = put_meters(edit line, put_text(edit line, at, ","), shelter.point.y)

  // An isolated shelter's settlement is 0, and the ending is put over that.
  at = put_number(edit line, put_text(edit line, at, ","), place.group()) - Int(place.is_isolated())
  ending = endings[Int(place.is_core()) + 2 * Int(place.is_isolated())]
  line.store_le64(at, ending.first)
  line.store_le64(at + 8, ending.second)
  at + ending.size
}

fn water_csv_rows(ids: Ids, found: Gathered, people: Population, plan: WaterPlan) -> List<u8> {
  var out = Printer.new(found.count() * water_row_size)
  found.each(placed => {
    serial = placed.shelter.serial
    ids.print(serial, :csv, edit out)
    out.add_line((edit line) => {
      // This comma is put over the line feed of a row without water.
      var at = put_text(edit line, put_cells(edit line, 0, placed) - 1, ",")
      at = put_text(edit line, put_number(edit line, at, people.at(serial)), ",")
      if plan.numbers.at(serial) > 0 { at = put_number(edit line, at, plan.numbers.at(serial)) }
      put_text(edit line, at, "\n")
    })
  })

  out.finish()
}

fn point_rows(ids: Ids, plan: WaterPlan, piece: Size) -> List<u8> {
  points = plan.points.chunk_up_to(piece, stops_per_piece)
  var out = Printer.new(points.size * water_row_size)
  for i, point in points {
    out.add_line((edit line) => {
      at = put_text(edit line, put_number(edit line, 0, piece * stops_per_piece + i + 1), ",")
      put_text(edit line, put_number(edit line, at, point.settlement), ",")
    })

    print_stop(ids, point.stop, edit out)
  }

  out.finish()
}

fn visit_rows(ids: Ids, plan: WaterPlan, piece: Size) -> List<u8> {
  visits = plan.visits.chunk_up_to(piece, stops_per_piece)
  var out = Printer.new(visits.size * water_row_size)
  for dwelling in visits {
    out.add(",,")
    print_stop(ids, Stop.alone(dwelling), edit out)
  }

  out.finish()
}

fn print_stop(ids: Ids, stop: Stop, edit out: Printer) {
  ids.print(stop.site, :csv, edit out)
  out.add_line((edit line) => {
    var at = put_meters(edit line, put_text(edit line, 0, ","), stop.point.x)
    at = put_meters(edit line, put_text(edit line, at, ","), stop.point.y)
    at = put_number(edit line, put_text(edit line, at, ","), stop.shelters)
    at = put_number(edit line, put_text(edit line, at, ","), stop.people)
    put_text(
      edit line,
      put_meters(edit line, put_text(edit line, at, ","), stop.longest_walk),
      "\n",
    )
  })
}
