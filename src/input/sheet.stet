// Reads the rows and cells of a CSV file, as a Spanish or an English spreadsheet would save it.
import csv
import time { TimeOfDay }
import unicode
import ../chances { Chance, read_written_chance }
import ../station { Docks, max_docks }
import ./mistake { Mistake }
import ./rows { Lines, Reader }

fn mistake_from(error: csv.ParseError) -> Mistake {
  Mistake { line: error.line, message: "{error.kind.message()}" }
}

// The first wins a tie. Tab is last, since tabs may also be the spaces around another separator.
const separators: List<csv.Separator> = [',', ';', '|', '\t']
const any_separator = ascii_set_where(byte => separators.any(separator => separator == byte))

// A file's header, as the keys of its names, and the row that was read last.
pub type Sheet { reader: Reader, header: List<Text> }

spec fn Sheet.times_named(self, column: Str) -> Int { @header.count(name => name == column) }

// The header has to have each of `columns` once, and may have each of `optional` once, in any order
// and any case. Its other names don't matter.
pub fn Sheet.new(text: Str, columns: [Str], optional: [Str] = []) -> Sheet {
  claim if succeeds {
    (every column in columns { result.times_named(column) == 1 })
      and every column in optional { result.times_named(column) <= 1 }
  }

  sheet = read_header(text, separator_for(text, columns))
  if columns.first_where(column => not sheet.header.has(column)) is some(missing) {
    fail Mistake { message: "the header has no column \"{missing}\"" }
  }

  for column in columns + optional {
    if sheet.header.count(name => name == column) > 1 {
      fail sheet.mistake("the header has the column \"{column}\" twice")
    }
  }

  sheet
}

// Returns the separator that finds the most of `columns` in the header. A guess from the shape of
// the rows could be misled by blank rows, or by the commas in a column that isn't read.
fn separator_for(text: Str, columns: [Str]) -> csv.Separator {
  best = separators.max_by(separator => {
    (names, is_readable) = names_found_by(separator, text)
    (columns.count(column => names.has(column)), is_readable)
  })

  best else panic("there are separators to try")
}

// A header that can't be read still has to find its own separator, or the wrong mistake would be
// reported. So then its names are taken from the lines up to the mistake, without their quotes.
fn names_found_by(separator: csv.Separator, text: Str) -> (List<Text>, Bool) {
  row = first_filled_row(text, separator) catch e {
    unquoted = Lines(text).list().first_items(e.line).map(line => line.replace("\"", ""))
    return (unquoted.flat_map(line => line.split(separator).map(column_key)), false)
  }

  (row.map(column_key), true)
}

// This lets a cell run over several lines, since the names after it help to find the separator too.
fn first_filled_row(text: Str, separator: csv.Separator) -> List<Text> {
  var reader = Reader(text, separator)
  while reader.next() {
    if not is_blank_row(reader.row()) { return reader.row() }
  }

  []
}

fn read_header(text: Str, separator: csv.Separator) -> Sheet {
  var reader = Reader(text, separator), header = List<Text>()
  if next_filled_row(edit reader) { header = reader.row().map(column_key) }
  Sheet { reader, header }
}

fn column_key(name: Str) -> Text { unicode.name_key(without_spaces(name)) }

// `unicode.trim` would leave the zero-width spaces, which come along with pasted text.
fn without_spaces(cell: Str) -> Str { unicode.trim_where(cell, char => "{char}".is_blank()) }

spec fn is_one_line(row: [Text]) -> Bool {
  every cell in row { not cell.has('\n') and not cell.has('\r') }
}

fn next_filled_row(edit reader: Reader) -> Bool {
  claim if succeeds and result { is_one_line(reader.row()) }

  while next_line(edit reader) {
    if not is_blank_row(reader.row()) { return true }
  }

  false
}

// CSV lets a quoted cell run over several lines, but then two lone quotes, such as ditto marks,
// would swallow the rows between them. The first such cell begins on its row's own line.
fn next_line(edit reader: Reader) -> Bool {
  claim if succeeds and result { is_one_line(reader.row()) }

  has_row = reader.next() catch e {
    // The row can only have reached a later line through such a cell, so that's the first mistake.
    fail if e.line > reader.line() { line_break_at(reader.line()) } else { mistake_from(e) }
  }

  if has_row and reader.row().any(cell => cell.has('\n') or cell.has('\r')) {
    fail line_break_at(reader.line())
  }

  has_row
}

fn line_break_at(line: Int) -> Mistake {
  Mistake {
    line,
    message: "a cell has a line break in it, or a quote that isn't closed on its line",
  }
}

// A blank row may have been written with another separator than the file's.
fn is_blank_row(row: [Text]) -> Bool {
  row.all(cell => cell.split_in(any_separator).all(part => part.is_blank()))
}

// Moves to the next row that isn't blank, or returns false if there's none.
pub fn Sheet.next_row(edit self) -> Bool {
  claim @header == old @header
  claim if succeeds and result {
    @reader.row().size == @header.size and is_one_line(@reader.row())
  }

  has_row = next_filled_row(edit @reader)
  if not has_row { return false }

  // With a cell too few or too many, the others may be under the wrong names.
  if @reader.row().size != @header.size {
    fail mistake_from(csv.ParseError { line: @reader.line(), kind: :wrong_cell_count })
  }

  true
}

pub fn Sheet.mistake(self, message: Str) -> Mistake { Mistake { line: @reader.line(), message } }

// Returns none if the cell is blank, or the file has no such column.
pub fn Sheet.cell(self, column: Str) -> Str? {
  // It's the cell under that name. A blank one is never taken for a value, and a filled one is
  // never passed over.
  claim if not @header.has(column) {
    result is none
  } else {
    any at, name in @header {
      name == column
        and at < @reader.row().size
        and (result is none) == @reader.row()[at].is_blank()
        and if result is some(found) { found == without_spaces(@reader.row()[at]) }
    }
  }

  cell = @reader.row()[try @header.find(column)]
  if cell.is_blank() { none } else { without_spaces(cell) }
}

pub fn Sheet.text(self, column: Str) -> Str {
  claim if @cell(column) is some(cell) { succeeds and result == cell } else { fails }

  @cell(column) else fail @mistake("{column} is blank")
}

fn Sheet.misfit(self, column: Str, wanted: Str) -> Mistake {
  @mistake("{column} is \"{@text(column)}\", but must be {wanted}")
}

pub fn Sheet.docks(self, column: Str) -> Docks {
  claim if @cell(column) is some(cell) and parsed_int(cell) is some(count) and 0 <= count <= 1000 {
    succeeds and result == count
  } else {
    fails
  }

  if @text(column).to_int() is some(number) and Docks.of(number) is some(docks) { return docks }
  fail @misfit(column, "a whole number from 0 to {max_docks}")
}

// Reads the bikes that stand at a station with this many working docks.
pub fn Sheet.bikes(self, column: Str, docks: Docks) -> Int {
  claim if @cell(column) is some(cell) and parsed_int(cell) is some(count) and 0 <= count <= docks {
    succeeds and result == count
  } else {
    fails
  }

  if @text(column).to_int() is some(bikes) and 0 <= bikes <= docks { return bikes }
  fail @misfit(column, "a whole number from 0 to {docks}, the station's working docks")
}

pub fn Sheet.chance(self, column: Str) -> Chance {
  read_written_chance(@text(column)) else fail @misfit(column, "a chance from 0 to 1")
}

// Spreadsheets drop an hour's leading zero, so it's optional.
pub fn Sheet.time(self, column: Str) -> TimeOfDay {
  text = @text(column)
  TimeOfDay.parse(text)
    else TimeOfDay.parse("0{text}")
    else fail @misfit(column, "a time of day, such as 07:05 or 07:05:30")
}
