// Splits a CSV file into lines, and those into rows of cells.
import csv
import system

// A line ends at an LF together with any CRs just before it, or else at a CR. So the text is cut at
// its next LF, and what's before that is then cut at each CR.
pub type Lines { before_lf: Str? = none, after_lf: Str? }

pub fn Lines.new(text: Str) -> Lines { Lines { after_lf: text } }

pub Lines is Iterator {
  fn next(edit self) -> Str? {
    part = @before_lf else {
      (before, after) = (try @after_lf).cut('\n')
      @after_lf = after
      before.trim_end_chars("\r")
    }

    (line, rest) = part.cut('\r')
    @before_lf = rest
    line
  }
}

// The library's readers know only LF and CR LF, so this gives one its lines without their ends.
pub type Reader { lines: Lines, parser: csv.LineReader }

pub fn Reader.new(text: Str, separator: csv.Separator) -> Reader {
  leniency = csv.Leniency { quotes: :allow_bare, trim_around_quotes: true }
  options = csv.Options { separator, leniency, max_row_bytes: system.no_limit }
  Reader { lines: Lines(text), parser: csv.line_reader_with(options) }
}

pub fn Reader.row(self) -> [Text] { @parser.row }

// Returns the line on which the row begins.
pub fn Reader.line(self) -> Int { @parser.line }

// Moves to the next row, or returns false if there's none. Empty lines are skipped, and a quoted
// cell that runs over several lines has an LF for each of their ends.
pub fn Reader.next(edit self) -> Bool {
  while @lines.next() is some(line) {
    match @parser.add_line(line) {
      :row => return true
      :need_input => {}
      :invalid(kind) => fail csv.ParseError { line: @parser.error_line(), kind }
    }
  }

  if @parser.end() is :invalid(kind) { fail csv.ParseError { line: @parser.error_line(), kind } }
  false
}
