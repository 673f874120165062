// Reads CSV as text, a row at a time, for the header and for the rows that vector code can't read.
import csv
import ./mistakes { Mistake }

pub fn utf8_of(bytes: [u8]) -> Str {
  bytes.utf8() else {
    at = bytes.find_invalid_utf8() else panic("it isn't UTF-8")
    fail Mistake { line: line_at(bytes, at), problem: :not_utf8 }
  }
}

pub fn line_at(bytes: [u8], offset: Int) -> Int { 1 + bytes[..offset].count(byte => byte == '\n') }

// Skips the lines that have only spaces. The CSV library skips just those that are empty.
pub fn next_row(edit reader: csv.Reader) -> Bool {
  while reader.next() {
    [cell] = reader.row else return true
    if not cell.trim().is_empty() { return true }
  }

  false
}
