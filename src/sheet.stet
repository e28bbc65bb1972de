// Reads the rows and cells of a CSV file, as a Spanish or an English spreadsheet would save it.
import csv
import time { TimeOfDay }
import unicode
import ./chances { Chance, Fraction }
import ./station { Docks }

// Something that the planner has to correct. It has no line if it's about the file as a whole.
pub data Mistake { line: Int? = none, message: Text }

pub fn Mistake.describe(self) -> Text {
  if @line is some(line) { "line {line}: {@message}" } else { @message }
}

fn mistake_from(error: csv.ParseError) -> Mistake {
  Mistake { line: error.line, message: "{error.kind.message()}" }
}

// A file's header, and the row that was read last.
pub type Sheet { reader: csv.Reader }

// The header has to have each of `columns`, in any order and any case.
pub fn Sheet.new(text: Str, columns: [Str]) -> Sheet {
  var reader = csv.named_reader(text, csv.guess_separator(text)) catch e { fail mistake_from(e) }
  reader.rename_columns(name => unicode.name_key(name)) catch e { fail mistake_from(e) }
  if columns.first_where(column => not reader.names.has(column)) is some(missing) {
    fail Mistake { message: "the header has no column \"{missing}\"" }
  }

  Sheet { reader }
}

// Moves to the next row that isn't blank, or returns false if there's none.
pub fn Sheet.next_row(edit self) -> Bool {
  loop {
    has_row = @reader.next() catch e { fail mistake_from(e) }
    if not has_row { return false }
    if @reader.row.any(cell => not cell.is_blank()) { return true }
  }
}

pub fn Sheet.mistake(self, message: Str) -> Mistake { Mistake { line: @reader.line, message } }

// Returns none if the cell is blank, or the file has no such column.
pub fn Sheet.cell(self, column: Str) -> Str? {
  text = unicode.trim(try @reader.get(column))
  if text.is_empty() { none } else { text }
}

pub fn Sheet.text(self, column: Str) -> Str {
  @cell(column) else fail @mistake("{column} is blank")
}

fn Sheet.misfit(self, column: Str, wanted: Str) -> Mistake {
  @mistake("{column} is \"{@text(column)}\", but must be {wanted}")
}

pub fn Sheet.docks(self, column: Str) -> Docks {
  if @text(column).to_int() is some(number) and Docks.of(number) is some(docks) { return docks }
  fail @misfit(column, "a whole number, at least 0 and not too large")
}

// Either a point or a comma may come before the decimals.
pub fn Sheet.chance(self, column: Str) -> Chance {
  number = Fraction.read(@text(column).replace(",", "."))
  if number is some(fraction) and Chance.of(fraction) is some(chance) { return chance }
  fail @misfit(column, "a chance from 0 to 1, with at most 18 decimal places")
}

// Spreadsheets drop an hour's leading zero, so it's optional.
pub fn Sheet.time(self, column: Str) -> TimeOfDay {
  text = @text(column)
  TimeOfDay.parse(text)
    else TimeOfDay.parse("0{text}")
    else fail @misfit(column, "a time of day, such as 07:05 or 07:05:30")
}
