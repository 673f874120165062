import ./vectors { lanes }

const samples: List<Text> = [
  "7",
  "007",
  "SH-00412345",
  "é1",
  "1234567890123456",
  "x12345678901234567890",
  "prefix-1",
  "a longer prefix 123456789",
]

// Vector code has to agree, unless the id is too long for it.
fn number_in(numbering: Numbering, id: [u8], padding: Str) -> Size? {
  (high, low) = last_words(concat([padding, id]))
  var numbers: List<Serials> = [[0; lanes]]
  endings = Endings { sizes: [id.size; lanes], highs: [high; lanes], lows: [low; lanes] }

  is_read = numbering.read_numbers([endings], edit numbers)
  number = numbering.number_of(id)
  expect is_read == (id.size <= 16 and number is not none)
  if is_read { expect numbers[0][0] == number }
  number
}

// Each byte of the id is changed in turn.
test "an id has a number only if the number gives it back" {
  sample = each(samples)
  numbering = Numbering.of(sample) else panic("it ends in digits")
  padding = each("", "123456789")
  expect number_in(numbering, sample + "0", padding) is none
  expect number_in(numbering, sample.bytes[1..], padding) is none
  for at in 0..sample.size {
    for byte in concat(["09/:+-_ a", [sample[at], 0, 0xb1, 0xff]]) {
      var id = copy sample.bytes
      id[at] = byte
      found = number_in(numbering, id, padding)
      fits = byte == sample[at] or (byte.is_digit() and at >= numbering.prefix.size)
      expect (found is not none) == fits
      number = found else continue
      expect numbering.id(number).bytes == id
      var line = [u8(0); 32]
      if numbering.is_short() {
        end = numbering.put_short(edit line, 3, number)
        expect line[3..end] == id
      }
    }
  }
}

test "an id that has no digits at its end, or has to be escaped, has no numbering" {
  expect Numbering.of(each("a", "1a", "a,1", "\"1", "a\n1", "a\u{202e}1")) is none
}
