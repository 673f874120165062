type Meters = Decimal(3)

fn printed(put: fn(edit [u8], Position) -> Int) -> Text {
  var out = Printer.new(0)
  out.add("<")
  out.add_line(
    (edit line) => put_word(edit line, put(edit line, put_text(edit line, 0, "=")), 0x7878_3e, 1)
  )
  out.finish().utf8_lossy()
}

test "numbers are printed as the library prints them" (large: Coordinate, width: FieldWidth) {
  for power in 0..=12 {
    for n in [large / 10.pow(power), 10.pow(power), 1 - 10.pow(power)] {
      expect printed((edit line, at) => put_meters(edit line, at, n, width))
        == "<={"{Meters.units(n)}".pad_start(width)}>"
      for count in [n.abs(), n.abs() * 9999] {
        expect printed((edit line, at) => put_number(edit line, at, count, width))
          == "<={"{count}".pad_start(width)}>"
      }
    }
  }
}

test "a printer grows past the size that was expected" {
  var out = Printer.new(0)
  for _ in 0..100 { out.add_line((edit line) => put_meters(edit line, 0, -1500)) }
  expect out.finish() == "-1.500".repeat(100).bytes
}
