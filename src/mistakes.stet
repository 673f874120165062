// What can be wrong with a line of the input.
import csv
import ./census { max_people }
import ./geometry { max_millimeters }

// What gave a stray quote away.
pub table QuoteSign | message: Str {
  lone_header       | "the header spans lines and has no shelter after it"
  every_row_joined  | "the header and every row span lines and may each be two rows"
  joined_row        | "the row spans lines and has enough commas for two"
}

pub type Problem =
  | not_utf8
  | bad_csv(csv.ErrorKind)
  | stray_quote(QuoteSign)
  | missing_column(Text)
  | repeated_column(Text)
  | blank_id
  | not_a_number(Text)
  | off_the_map(Text)
  | blank_people
  | bad_people

pub fn Problem.message(self) -> Text {
  match self {
    :not_utf8 => "the text isn't UTF-8"
    :bad_csv(kind) => "{kind.message()}"
    :stray_quote(sign) => "a stray quote may be hiding shelters: {sign.message}"
    :missing_column(name) => "the header has no column named {name}"
    :repeated_column(name) => "the header has more than one column named {name}"
    :blank_id => "the id is blank"
    :not_a_number(name) => "{name} isn't a number"
    :off_the_map(name) => "{name} is more than {(max_millimeters / 1000).with_commas()} m from 0"
    :blank_people => "people is blank, and there's no --household to stand in for it"
    :bad_people => "people isn't a number from 0 to {max_people.with_commas()}, in digits alone"
  }
}

// The line is counted from the start of the piece.
pub data Mistake { line: Int, problem: Problem }
