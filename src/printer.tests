fn printed(print: fn(edit Printer)) -> Text {
  var out = Printer.new(0)
  out.add("<")
  print(edit out)
  out.add_word(0x7878_3e, 1)
  out.finish().utf8_lossy()
}

test "numbers are printed as the library prints them" (large: Coordinate, width: FieldWidth) {
  for power in 0..=12 {
    for n in [large / 10.pow(power), 10.pow(power), 1 - 10.pow(power)] {
      expect printed((edit out) => out.add_meters(n, width))
        == "<{"{Meters.units(n)}".pad_start(width)}>"
      expect printed((edit out) => out.add_number(n.abs(), width))
        == "<{"{n.abs()}".pad_start(width)}>"
    }
  }
}

test "it grows past the size that was expected" {
  expect printed((edit out) => {
    for _ in 0..100 { out.add_meters(-1500) }
  }) == "<{"-1.500".repeat(100)}>"
}
