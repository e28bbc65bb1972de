// Reads a CSV file's rows, and finds their cells by the names in its header.
part cells

import csv
import time { TimeOfDay }
import ../chances { Chance, parse_written_chance }
import ../station { Docks, max_docks }
import ./mistake { Mistake }
import ./rows { Reader, column_key, is_one_line, without_spaces }
import ./separator { separator_for }

// A file's header, as the keys of its names, and the row that was read last.
pub type Sheet { reader: Reader, header: List<Text> }

spec fn Sheet.times_named(self, column: Str) -> Int { @header.count(name => name == column) }

// The header has to have each of `columns` once, and may have each of `optional` once, in any order
// and any case. Its other names don't matter.
pub fn Sheet.new(text: Str, columns: [Str], optional: [Str] = []) -> Sheet {
  claim if succeeds {
    (every column in columns { result.times_named(column) == 1 })
      and every column in optional { result.times_named(column) <= 1 }
  }

  var reader = Reader(text, separator_for(text, columns))
  has_header = reader.next() catch flaw { fail flaw.mistake() }
  header: List<Text> = if has_header { reader.row().map(column_key) } else { [] }
  sheet = Sheet { reader, header }
  if columns.first_where(column => not sheet.header.has(column)) is some(missing) {
    fail Mistake { message: "the header has no column \"{missing}\"" }
  }

  for column in columns + optional {
    if sheet.header.count(name => name == column) > 1 {
      fail sheet.mistake("the header has the column \"{column}\" twice")
    }
  }

  sheet
}

// Moves to the next row that isn't blank, or returns false if there's none.
pub fn Sheet.next_row(edit self) -> Bool {
  claim @header == old @header
  claim if succeeds and result {
    @reader.row().size == @header.size and is_one_line(@reader.row())
  }

  has_row = @reader.next() catch flaw { fail flaw.mistake() }
  if not has_row { return false }

  // With a cell too few or too many, the others may be under the wrong names.
  if @reader.row().size != @header.size {
    fail @mistake("{csv.ErrorKind.wrong_cell_count.message()}")
  }

  true
}

pub fn Sheet.mistake(self, message: Str) -> Mistake { Mistake { line: @reader.line(), message } }

// Returns none if the cell is blank, or the file has no such column.
pub fn Sheet.cell(self, column: Str) -> Str? {
  // It's the cell under that name. A blank one is never taken for a value, and a filled one is
  // never passed over.
  claim if not @header.has(column) {
    result is none
  } else {
    any at, name in @header {
      name == column
        and at < @reader.row().size
        and (result is none) == @reader.row()[at].is_blank()
        and if result is some(found) { found == without_spaces(@reader.row()[at]) }
    }
  }

  cell = @reader.row()[try @header.find(column)]
  if cell.is_blank() { none } else { without_spaces(cell) }
}

pub fn Sheet.text(self, column: Str) -> Str {
  claim if @cell(column) is some(cell) { succeeds and result == cell } else { fails }

  @cell(column) else fail @mistake("{column} is blank")
}
