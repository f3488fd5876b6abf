// Something wrong in a layout, a log or a sheet.
import csv

// Lines are counted from 1.
pub data Mistake { line: Int, message: Text }

// A mistake in the row that was just read.
pub fn in_row(reader: csv.Reader, message: Str) -> Mistake {
  Mistake { line: reader.line, message }
}

// The mistake in a text that isn't CSV.
pub fn from_csv(failure: csv.ParseError) -> Mistake {
  Mistake { line: failure.line, message: "{failure.kind.message()}" }
}
