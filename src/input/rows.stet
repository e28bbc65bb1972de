// Splits a CSV file into lines, and each line into a row of cells.
import csv
import system
import unicode
import ./mistake { Mistake }

// A line ends at an LF together with any CRs just before it, or else at a CR. So the text is cut at
// its next LF, and what's before that is then cut at each CR.
pub type Lines { before_lf: Str? = none, after_lf: Str? }

pub fn Lines.new(text: Str) -> Lines { Lines { after_lf: text } }

pub Lines is Iterator {
  fn next(edit self) -> Str? {
    part = @before_lf else {
      (before, after) = (try @after_lf).cut('\n')
      @after_lf = after
      before.trim_end_chars("\r")
    }

    (line, rest) = part.cut('\r')
    @before_lf = rest
    line
  }
}

// The library's readers know only LF and CR LF, so this gives one its lines without their ends.
pub type Reader { lines: Lines, parser: csv.LineReader }

pub fn Reader.new(text: Str, separator: csv.Separator) -> Reader {
  leniency = csv.Leniency { quotes: :allow_bare, trim_around_quotes: true }
  options = csv.Options { separator, leniency, max_row_bytes: system.no_limit }
  Reader { lines: Lines(text), parser: csv.line_reader_with(options) }
}

pub fn Reader.row(self) -> [Text] { @parser.row }

// Returns the line on which the row begins.
pub fn Reader.line(self) -> Int { @parser.line }

pub spec fn is_one_line(row: [Text]) -> Bool {
  every cell in row { not cell.has('\n') and not cell.has('\r') }
}

// Moves to the next row that isn't blank, or returns false if there's none.
//
// A row is one line. CSV lets a quoted cell run over several, but then two lone quotes, such as
// ditto marks, would swallow the rows between them.
pub fn Reader.next(edit self) -> Bool {
  claim if succeeds and result { is_one_line(@row()) }

  while @lines.next() is some(line) {
    outcome = @parser.add_line(line)
    if outcome is :invalid(_) or @parser.is_mid_row() { fail @diagnose(outcome) }
    if outcome is not :row or is_blank_row(@row()) { continue }

    // No line has a CR or an LF in it, so no cell can. But the library makes no claim about the
    // cells of a lenient reader, so the claim above rests on this check.
    if @row().any(cell => cell.has('\n') or cell.has('\r')) { panic("a row is one line") }
    return true
  }

  false
}

// Why a line isn't a row. There's no `error` if it begins a row that CSV would allow.
pub data Flaw { line: Int, error: csv.ParseError? }

// Takes what the parser made of a line that isn't a row. If a quote is still open, this reads on to
// see whether it's ever closed, and `row` then has the cells of all those lines.
fn Reader.diagnose(edit self, first: csv.LineResult) -> Flaw {
  var outcome = first
  while outcome is :need_input {
    outcome = if @lines.next() is some(line) { @parser.add_line(line) } else { @parser.end() }
  }

  :invalid(kind) = outcome else return Flaw { line: @line(), error: none }
  Flaw { line: @line(), error: csv.ParseError { line: @parser.error_line(), kind } }
}

// An error on a later line can only be reached through a line break, so that's the first mistake.
pub fn Flaw.mistake(self) -> Mistake {
  message = if @error is some(error) and error.line == @line {
    "{error.kind.message()}"
  } else {
    "a cell has a line break in it, or a quote that isn't closed on its line"
  }

  Mistake { line: @line, message }
}

// The first wins a tie. Tab is last, since tabs may also be the spaces around another separator.
pub const separators: List<csv.Separator> = [',', ';', '|', '\t']
const any_separator = ascii_set_where(byte => separators.any(separator => separator == byte))

// A blank row may have been written with another separator than the file's.
pub fn is_blank_row(row: [Text]) -> Bool {
  row.all(cell => cell.split_in(any_separator).all(part => part.is_blank()))
}

// `unicode.trim` would leave the zero-width spaces, which come along with pasted text.
pub fn without_spaces(cell: Str) -> Str { unicode.trim_where(cell, char => "{char}".is_blank()) }

// Two names are the same column if they have the same key.
pub fn column_key(name: Str) -> Text { unicode.name_key(without_spaces(name)) }
