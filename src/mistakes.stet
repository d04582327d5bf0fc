// What can be wrong with a list. Any of these stops the run.
import csv
import ./numbers
import ./tent { Measure }

pub type Mistake =
  | not_utf8
  | not_csv(csv.ParseError)
  | ditto_mark(line: Size)
  | no_header
  | missing_column(Text)
  | repeated_column(Text)
  | wrong_cell_count(line: Size, found: Size, expected: Size)
  | bad_amount(line: Size, measure: Measure, cell: Text)

pub fn Mistake.message(self) -> Text {
  match self {
    :not_utf8 => "the list isn't UTF-8 text"
    :not_csv(error) => "line {error.line}: {error.kind.message()}"
    :ditto_mark(line) =>
      "line {line}: a quote by itself looks like a ditto mark, so write out what it stands for"
    :no_header => "the list is empty, without even a header"
    :missing_column(name) => "the header has no column called {name}"
    :repeated_column(name) => "the header has more than one column called {name}"
    :wrong_cell_count(line, found, expected) =>
      "line {line}: found {found.with_noun("cell", "cells")}, but the header has {expected}"
    :bad_amount(line, measure, cell) =>
      "line {line}: {measure.name} is \"{cell}\", but should be {numbers.valid_amount}"
  }
}
