// Reads the CSV files that the birder keeps, and says where a mistake is.
import csv
import time
import unicode
import ./clock { Minutes }

pub data Mistake { line: Int, message: Text }

// A file that's being read, a row at a time. The first row has the headings.
pub type Sheet { reader: csv.Reader, headings: List<Text>, heading_line: Int }

pub data Column { index: Size, heading: Text }

pub fn Sheet.new(text: Str) -> Sheet {
  // This isn't a named reader, since eBird's export leaves the empty cells off the end of a row.
  var reader = csv.reader(text, ',')
  if not advance(edit reader) { fail Mistake { line: 1, message: "there are no headings" } }

  // A spreadsheet pads the headings with empty cells, out to its widest row.
  var headings = reader.row.map(heading => unicode.name_key(heading))
  while headings.last() is some(last) and last.is_empty() { _ = headings.pop() }
  heading_line = reader.line
  Sheet { reader, headings, heading_line }
}

fn advance(edit reader: csv.Reader) -> Bool {
  reader.next() catch e { fail Mistake { line: e.line, message: "{e.kind.message()}" } }
}

// Finds the column that has any one of these headings, which are in lower case.
pub fn Sheet.optional_column(self, names: [Str]) -> Column? {
  index = try @headings.find_where(heading => names.has(heading))
  if @headings[index + 1..].any(heading => names.has(heading)) {
    fail Mistake { line: @heading_line, message: "there are two columns for \"{names[0]}\"" }
  }

  Column { index, heading: @headings[index] }
}

pub fn Sheet.column(self, names: [Str]) -> Column {
  @optional_column(names)
    else fail Mistake { line: @heading_line, message: "there's no column for \"{names[0]}\"" }
}

// Moves to the next row that isn't blank, or returns false.
pub fn Sheet.next(edit self) -> Bool {
  while advance(edit @reader) {
    last_filled = @reader.row.find_last_where(cell => not cell.is_blank()) else continue
    if last_filled >= @headings.size {
      fail @mistake(
        "there are more cells than headings (put ; between species or hours, and quotes around a site's name that has a comma)"
      )
    }

    return true
  }

  false
}

pub fn Sheet.cell(self, column: Column) -> Str {
  if column.index < @reader.row.size { unicode.trim(@reader.row[column.index]) } else { "" }
}

pub fn Sheet.line(self) -> Int { @reader.line }

pub fn Sheet.mistake(self, message: Str) -> Mistake { Mistake { line: @line(), message } }

pub fn Sheet.bad_cell(self, column: Column, expected: Str) -> Mistake {
  @mistake("{column.heading} should be {expected}, not \"{@cell(column)}\"")
}

pub fn Sheet.date(self, column: Column) -> time.Date {
  time.Date.parse(@cell(column)) else fail @bad_cell(column, "a date such as 2027-05-15")
}

pub fn Sheet.time(self, column: Column) -> Minutes {
  clock.parse(@cell(column)) else fail @bad_cell(column, "a time such as 05:30")
}

pub fn Sheet.minutes(self, column: Column) -> Minutes {
  if @cell(column).to_int() is some(number) and Minutes.of(number) is some(minutes) {
    return minutes
  }

  fail @bad_cell(column, "a whole number from 0 to {clock.minutes_per_day}")
}
