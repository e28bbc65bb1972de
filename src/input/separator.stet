// Guesses which character separates a file's cells.
import csv
import ./rows { Lines, Reader, column_key, is_blank_row, separators }

// Returns the separator that finds the most of `columns` in the header. A guess from the shape of
// the rows could be misled by blank rows, or by the commas in a column that isn't read.
pub fn separator_for(text: Str, columns: [Str]) -> csv.Separator {
  best = separators.max_by(separator => {
    (names, is_readable) = names_found_by(separator, text)
    (columns.count(column => names.has(column)), is_readable)
  })

  best else panic("there are separators to try")
}

// Returns the header's names with this separator, and whether they're sound CSV. A header that will
// be refused still has to find its own separator, or the wrong mistake would be reported.
fn names_found_by(separator: csv.Separator, text: Str) -> (List<Text>, Bool) {
  var reader = Reader(text, separator)
  loop {
    has_row = reader.next() catch flaw {
      if flaw.error is some(error) { return (loose_names(text, error.line, separator), false) }
      true  // The names on both sides of a line break count.
    }

    if not has_row { return ([], true) }
    if not is_blank_row(reader.row()) { return (reader.row().map(column_key), true) }
  }
}

// Takes names from the file's first lines, without their quotes.
fn loose_names(text: Str, line_count: Size, separator: csv.Separator) -> List<Text> {
  unquoted = Lines(text).list().first_items(line_count).map(line => line.replace("\"", ""))
  unquoted.flat_map(line => line.split(separator).map(column_key))
}
