// What counts as a column's name or an id, whatever spaces were typed or pasted around it.

const no_break_space = "\u{a0}"

const ordinary_spaces = " \t\n\u{c}\r"

spec fn has_space_around(text: [u8]) -> Bool {
  text.starts_with(no_break_space)
    or text.ends_with(no_break_space)
    or (text.size > 0
      and (ordinary_spaces.bytes.has(text[0]) or ordinary_spaces.bytes.has(text[text.size - 1])))
}

// Other invisible characters are part of a name, so this can't be `unicode.trim`.
pub inline fn trim_name(cell: [u8]) -> [u8] {
  from cell
  claim not has_space_around(result)
  claim if not has_space_around(cell) { result == cell }

  var rest = cell.trim()
  while (rest.strip_prefix(no_break_space) else rest.strip_suffix(no_break_space)) is some(inner) {
    rest = inner.trim()
  }

  rest
}

pub fn column_name(cell: Str) -> Text { trim_name(cell).utf8_lossy().lower_ascii() }
