// Writes the results to standard output.
import cores
import io
import ./ids { Ids }
import ./printer { Printer }
import ./survey { Survey }

const settlements_per_piece = 4096

// These only size the buffers.
const usual_row_size = 48
const settlement_row_size = 55

const core_ending = ",core\n".bytes.load_le64_padded()
const edge_ending = ",edge\n".bytes.load_le64_padded()

// Lists the settlements and the isolated shelters, for a person to read. The survey has to be of
// the isolated shelters alone.
pub fn write_summary(ids: Ids, survey: Survey) {
  shelters = survey.shelter_count.with_noun("shelter", "shelters")
  settlements = survey.settlements.size.with_noun("settlement", "settlements")
  io.write_stdout("{shelters}: {settlements}, {survey.isolated_count.with_commas()} isolated\n")

  if survey.settlements.size > 0 {
    io.write_stdout("\nsettlement  shelters         center x         center y\n")
    piece_count = survey.settlements.size.ceil_div(settlements_per_piece)
    write_pieces(piece_count, piece => settlement_rows(survey, piece))
  }

  if survey.isolated_count > 0 {
    io.write_stdout("\n              x                y  isolated shelter\n")
    write_pieces(survey.range_count(), range => isolated_rows(ids, survey, range))
  }
}

// Writes a row of CSV for each shelter, for a map or another program to read.
pub fn write_csv(ids: Ids, survey: Survey) {
  io.write_stdout("id,x,y,settlement,role\n")
  write_pieces(survey.range_count(), range => csv_rows(ids, survey, range))
}

// Formats pieces on all cores, and writes each while the next few are made.
inline fn write_pieces(count: Size, format: pure fn(Size) -> List<u8>) {
  cores.fold(
    List<Size>.filled_by(count, piece => piece),
    :in_order,
    (),
    piece => format(piece),
    (edit _, take text) => io.write_stdout(text),
  )
}

// The columns for x and y are wide enough for any coordinate.
simd fn settlement_rows(survey: Survey, piece: Size) -> List<u8> {
  settlements = survey.settlements.chunk_up_to(piece, settlements_per_piece)
  var out = Printer.new(settlements.size * settlement_row_size)
  for i, settlement in settlements {
    out.add_number(piece * settlements_per_piece + i + 1, 10)
    out.add("  ")
    out.add_number(settlement.size, 8)
    out.add_meters(settlement.center.x, 17)
    out.add_meters(settlement.center.y, 17)
    out.add("\n")
  }

  out.finish()
}

simd fn isolated_rows(ids: Ids, survey: Survey, range: Size) -> List<u8> {
  found = survey.gather(range)
  var out = Printer.new(found.count() * usual_row_size)
  found.each(placed => {
    out.add_meters(placed.shelter.point.x, 15)
    out.add_meters(placed.shelter.point.y, 17)
    out.add("  ")
    ids.print(placed.shelter.serial, :terminal, edit out)
    out.add("\n")
  })

  out.finish()
}

simd fn csv_rows(ids: Ids, survey: Survey, range: Size) -> List<u8> {
  found = survey.gather(range)
  var out = Printer.new(found.count() * usual_row_size)
  found.each(placed => {
    ids.print(placed.shelter.serial, :csv, edit out)
    out.add(",")
    out.add_meters(placed.shelter.point.x)
    out.add(",")
    out.add_meters(placed.shelter.point.y)
    out.add(",")
    if placed.place.is_isolated() {
      out.add(",isolated\n")
    } else {
      out.add_number(placed.place.group())
      out.add_word(if placed.place.is_core() { core_ending } else { edge_ending }, 6)
    }
  })

  out.finish()
}
