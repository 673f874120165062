test "three decimals are read exactly" (x: Coordinate) {
  meters = "{if x < 0 { "-" } else { "" }}{x.abs() / 1000}.{(x.abs() % 1000).zero_pad(3)}"
  expect millimeters(meters, "x") == x
}

test "a plain decimal is read as a float would be" (x: Coordinate, scale: u8, places: u8) {
  meters = (F64(x / 10.pow(scale % 12)) / 1000.0).to_fixed(places % 4)
  padded = " ".repeat(16).bytes + meters.bytes
  found = plain_decimal(
    padded.load_le64(meters.size),
    padded.load_le64(meters.size + 8),
    u64(meters.size),
  )
  expect found == if meters.cut('.').0.size <= 8 { millimeters(meters, "x") } else { unread }
}
