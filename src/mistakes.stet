// What can be wrong with a line of the input.
import csv
import ./census { max_people }
import ./geometry { max_millimeters }

pub type Problem =
  | not_utf8
  | bad_csv(csv.ErrorKind)
  | stray_quote
  | lone_header
  | joined_header
  | missing_column(Text)
  | repeated_column(Text)
  | blank_id
  | not_a_number(Text)
  | off_the_map(Text)
  | blank_people
  | bad_people

pub fn Problem.message(self) -> Text {
  match self {
    :not_utf8 => "the text isn't UTF-8"
    :bad_csv(kind) => "{kind.message()}"
    :stray_quote =>
      "a stray quote may be hiding shelters: the row spans lines and has enough commas for two"
    :lone_header =>
      "a stray quote may be hiding shelters: the header spans lines and has no shelter after it"
    :joined_header => "a stray quote may be hiding shelters: "
      + "the header and every row span lines and may each be two rows"
    :missing_column(name) => "the header has no column named {name}"
    :repeated_column(name) => "the header has more than one column named {name}"
    :blank_id => "the id is blank"
    :not_a_number(name) => "{name} isn't a number"
    :off_the_map(name) => "{name} is more than {(max_millimeters / 1000).with_commas()} m from 0"
    :blank_people => "people is blank, and there's no --household to stand in for it"
    :bad_people => "people isn't a number from 0 to {max_people.with_commas()}, in digits alone"
  }
}

// The line is counted from the start of the piece.
pub data Mistake { line: Int, problem: Problem }
