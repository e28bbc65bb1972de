import ./rows { separators }

fn first_row(text: Str) -> Sheet {
  var sheet = Sheet(text, ["a", "b"])
  has_row = sheet.next_row()
  expect has_row
  sheet
}

fn line_break_at(line: Int) -> Mistake {
  Mistake {
    line,
    message: "a cell has a line break in it, or a quote that isn't closed on its line",
  }
}

test "a row is read however a spreadsheet saved it" {
  sheet = first_row(
    each(
      "a,b\nÓpera,0.25",
      "a,b\nÓpera,\"0,25\"\n",
      "\u{feff}A;B\r\n;\r\nÓpera;0,25\r\n",
      "b\tdistrict\ta\n2.5e-1\tCentro\tÓpera\n",
      "a, b\n\n Ópera , .25\n",
    )
  )

  expect sheet.text("a") == "Ópera"
  expect sheet.chance("b") == 0.25
}

test "a file with a missing column or cell is refused" {
  expect first_row("") fails Mistake { line: none, message: `the header has no column "a"` }
  expect first_row("a,c\n") fails Mistake { line: none, message: `the header has no column "b"` }

  expect first_row("a,b\nSol\n") fails Mistake { line: some(2), .. }
  expect first_row("a;b\nx; \n").chance("b") fails Mistake { line: some(2), message: "b is blank" }
}

test "a decimal comma between commas isn't taken for a chance of 0" {
  expect first_row("a,b\nSol,0,25\n") fails Mistake { line: some(2), .. }
}

// Returns each row's cells in the columns a and b.
fn read_all(text: Str) -> List<(Text, Text)> {
  var sheet = Sheet(text, ["a", "b"]), rows = List<(Text, Text)>()
  while sheet.next_row() { rows.push((sheet.text("a"), sheet.text("b"))) }
  rows
}

test "blank rows are ignored, whatever their width and wherever they are" {
  separator = each(",", ";", "\t", "|")
  blank = each("", "   ", "\u{a0}", "\"\"", ";", ",,,", " ; ; ", "\t", "|")
  var lines: List<Text> = ["a{separator}b\n", "Sol{separator}2\n", "Luna{separator}3\n"]
  lines.insert(each(0..4), "{blank}\n".repeat(each(1, 25)))
  expect read_all(lines.join("")) == [("Sol", "2"), ("Luna", "3")]
}

test "a row that's only partly blank is refused, and blank rows count toward its line" {
  expect read_all(";\na;b\n  \n;2\n") fails Mistake { line: some(4), message: "a is blank" }
  expect read_all("a;b;nota\n;;obras\n") fails Mistake { line: some(2), message: "a is blank" }
}

test "other columns are ignored, whatever their names" {
  text = each(
    "a;b;nota;nota\nSol;2;x;y",
    "Nota;b;nota;a\nx;2;y;Sol",
    ";a;;b;\n;Sol;x;2;",
    "a;b;calle, número, piso, puerta\nSol;2;Mayor, 1, bajo, B",
  )

  expect read_all(text) == [("Sol", "2")]
}

test "a row with a cell too few or too many is refused, even beside a column that's ignored" {
  expect read_all("a,b,nota\n{each("Sol,2", "Sol,0,25,x", "Sol,0,25,")}") fails Mistake {
    line: some(2),
    ..,
  }
}

test "a quote that isn't closed is refused, and doesn't swallow the rows after it" {
  expect read_all("a;b;\"nota\nSol;2;x") fails Mistake { line: some(1), .. }
  expect read_all("a;b;nota\nSol;2;\"x\nLuna;3;y") fails Mistake { line: some(2), .. }
}

table Note     | cell: Str          | is_sound: Bool {
  empty        | ""                 | true
  plain        | "rain"             | true
  quoted       | `"rain, heavy;"`   | true
  spaced       | ` "rain, heavy;" ` | true
  quoted_ditto | `""""`             | true
  closing      | `rain"`            | true
  inches       | `26" or 28"`       | true
  ditto        | `"`                | false
  spaced_ditto | `  " `             | false
  opening      | `"rain`            | false
  text_after   | `"rain" heavy`     | false
  two_quoted   | `"rain" "heavy"`   | false
  with_lf      | "\"x\ny\""         | false
  with_cr_lf   | "\"x\r\ny\""       | false
  with_cr      | "\"x\ry\""         | false
}

type Position = Int where 0 <= it <= 2

// What may stand between two lines that aren't empty, and how many lines it ends.
table LineEnd | text: Str      | lines: Int {
  lf          | "\n"           | 1
  cr          | "\r"           | 1
  cr_lf       | "\r\n"         | 1
  cr_cr_lf    | "\r\r\n"       | 1
  many_crs_lf | "\r\r\r\r\n"   | 1
  lf_cr       | "\n\r"         | 2
  cr_cr       | "\r\r"         | 2
  cr_lf_lf    | "\r\n\n"       | 2
  mixed       | "\n\r\r\n\r\r" | 4
}

// The first note is the name of its column, which is at `column`. The blank rows above a row end as
// it does.
data NotedFile {
  notes: [Note; 4],
  ends: [LineEnd; 4],
  column: Position,
  blank_rows: Position,
  has_last_end: Bool,
}

test "every line is read as a row, or the first that can't be is named" (file: NotedFile) {
  between = "{Char(each(separators))}"
  rows: List<(Text, Text)> = [("a", "b"), ("Sol", "1"), ("Luna", "2"), ("Mar", "3")]
  var text = ""
  for at, (a, b) in rows {
    var cells: List<Text> = [a, b]
    cells.insert(file.column, file.notes[at].cell)
    text += "{between}{file.ends[at].text}".repeat(file.blank_rows) + cells.join(between)
    if at < 3 or file.has_last_end { text += file.ends[at].text }
  }

  if file.notes.find_where(note => not note.is_sound) is some(at) {
    lines_above = file.ends[..at].sum(end => end.lines) * (file.blank_rows + 1)
      + file.ends[at].lines * file.blank_rows
    expect read_all(text) fails mistake and mistake.line == lines_above + 1
  } else {
    expect read_all(text) == rows[1..]
  }
}

test "no run of CRs and LFs changes the rows, and a mistake after it has its line" (
  runs: [List<Bool>; 2],
) {
  [first, second] = runs.map(run => run.map(is_cr => if is_cr { "\r" } else { "\n" }).join(""))
    else panic("there are two runs")
  text = "{first}a;b\r{second}Sol;2"
  expect read_all(text + first) == [("Sol", "2")]

  // Each LF ends a line, and so does each CR that comes after a run's last LF.
  ended =
    [first, "\r{second}"].sum(run => run.count("\n") + run.size - run.trim_end_chars("\r").size)
  expect read_all("{text};x") fails mistake and mistake.line == ended + 1
}

test "a line break is refused even in a row that's otherwise blank" {
  blank = each("\"\n\"", ";\"\r\n\"", "\";\n\";", "\"\r\"")
  at = each(0..3)
  var lines: List<Text> = ["a;b", "Sol;2"]
  lines.insert(at, blank)
  expect read_all(lines.join("\n")) fails mistake and mistake.line == at + 1
}

// These are all the characters that a blank row can be made of, apart from separators.
const spaces: List<Char> = List
  .filled_by(0x10000, code => code)
  .filter_map(code => Char.of(u32(code)))
  .filter(char => "{char}".is_blank() and char != '\n' and char != '\r')

fn spaces_from(picks: [u8]) -> Text {
  picks.map(pick => "{spaces[Int(pick) % spaces.size]}").join("")
}

test "no kind of space around a name or a cell changes what's read" (left: [u8], right: [u8]) {
  before = spaces_from(left)
  after = spaces_from(right)
  [a, b, sol, blank] = ["a", "b", "Sol", ""].map(cell => "\"{before}{cell}{after}\"")
    else panic("there are four cells")
  sheet = first_row("{a},{b}\n{sol},{blank}")
  expect sheet.cell("a") == "Sol"
  expect sheet.cell("b") is none
}

table Padding | text: Str {
  nothing     | ""
  space       | " "
  tab         | "\t"
  mixed       | " \t  \t"
}

data Style { before: Padding, is_quoted: Bool, after: Padding }

// A cell is quoted if the style says so, or if it couldn't be written otherwise.
fn Style.write(self, cell: Str, separator: csv.Separator) -> Text {
  needs_quotes = cell.starts_with("\"") or cell.has(separator)
  written = if @is_quoted or needs_quotes { "\"{cell.replace("\"", "\"\"")}\"" } else { "{cell}" }
  [before, after] = [@before, @after].map(padding => padding.text.replace("{Char(separator)}", ""))
    else panic("there are two sides")
  before + written + after
}

table Piece    | text: Str {
  letter       | "x"
  quote        | `"`
  comma        | ","
  semicolon    | ";"
  spaced_quote | `x "x`
}

// The styles are for the header and two rows, whose cells under "a" begin with the pieces.
data StyledFile { styles: [[Style; 2]; 3], pieces: [List<Piece>; 2], has_mark: Bool }

test "spaces, tabs and quotes around cells never change what's read" (file: StyledFile) {
  separator = each(separators)
  rows: List<(Text, Text)> =
    file.pieces.map(pieces => ("{pieces.map(piece => piece.text).join("")}Sol", "2"))
  var text = if file.has_mark { "\u{feff}" } else { "" }
  for at, (a, b) in [("a", "b")] + rows {
    [left, right] = file.styles[at]
    text += "{left.write(a, separator)}{Char(separator)}{right.write(b, separator)}\n"
  }

  expect read_all(text) == rows
}

test "a tab that's the separator isn't dropped beside a quote" {
  expect read_all("a\tnota\tb\n \"Sol\" \t\t \"2\"") == [("Sol", "2")]
}

test "tabs around a header's names aren't taken for its separator" {
  between = each(",", ";", "|")
  expect read_all("a\t{between}\tb\nSol{between}2") == [("Sol", "2")]
}

test "only plain spaces and tabs are dropped beside a quote" {
  expect read_all("a,b\n\u{a0}\"Sol\",2") == [("\"Sol\"", "2")]
  expect read_all("a,b\n\"Sol\"\u{a0},2") fails Mistake { line: some(2), .. }
}

test "a header with a wrong quote is told of that quote, on its own line" {
  unclosed = "a quote isn't closed"
  expect read_all("a;b;\"nota\nSol;2;x") fails mistake
    and mistake.describe() == "line 1: {unclosed}"
  expect read_all("\"\";\"\"\n\"a\";\"b\";\"nota\nSol;2;x") fails other
    and other.describe() == "line 2: {unclosed}"
}

test "a header with a wrong quote isn't told that it lacks a column that it has" {
  expect read_all("a,b,calle;\"piso\"\nSol,2,x") == [("Sol", "2")]
  expect read_all("a,b,\"calle\";piso\nSol,2,x") fails mistake
    and mistake.describe() == "line 1: there's text after a cell's closing quote"
}

// With any other separator than these, the cell's quotes are ordinary characters.
table Flaw          | cell: Str  | separators: Str {
  unclosed          | "\"x"      | ",;\t|"
  bare              | "x\"y"     | ""
  text_after        | "\"x\"y"   | ",;\t|"
  after_a_comma     | "x,\"y\"z" | ","
  after_a_semicolon | "x;\"y\"z" | ";"
}

data FlawedHeader { flaw: Flaw, at: Position, blank_rows: Position, is_quoted: Bool }

test "a header's flaw is reported as if the separator were known" (header: FlawedHeader) {
  separator = each(separators)
  between = "{Char(separator)}"
  quote = if header.is_quoted { "\"" } else { "" }
  var names: List<Text> = ["{quote}a{quote}", "{quote}b{quote}"]
  names.insert(header.at, header.flaw.cell)
  blank_row = "{quote}{quote}{between}{quote}{quote}\n"
  text = blank_row.repeat(header.blank_rows) + names.join(between)

  saved = text.replace("\n", each("\n", "\r", "\r\r\n"))
  if header.flaw.separators.has(separator) {
    expect csv.rows(text, separator) fails error
      and Sheet(saved, ["a", "b"]) fails mistake
      and mistake.describe() == "line {error.line}: {error.kind.message()}"
  } else {
    expect Sheet(saved, ["a", "b"]).header[header.at] == header.flaw.cell
  }
}

test "a header's line break is reported first, with any separator and in any column" {
  between = "{Char(each(separators))}"
  var names: List<Text> = ["nota", "a", "b"]
  names.insert(each(0..=3), each("\"x\ny\"", "\"x\ny\"z", "\"x\ny\"{between}\"z"))
  text = "\"\"{between}\"\"\n{names.join(between)}"
  expect Sheet(text, ["a", "b"]) fails mistake and mistake == line_break_at(2)
}

type Visible = u8 where '!' <= it <= '~'
type Millisecond = Int where 0 <= it < 24 * 60 * 60 * 1000
type Units = Int where 0 <= it <= 1_000_000_000_000_000_000

// The name is `middle` between two visible characters.
data Written { ends: [Visible; 2], middle: Text, docks: Docks, time: Millisecond, chance: Units }

fn Written.name(self) -> Text { "{Char(@ends[0])}{@middle}{Char(@ends[1])}" }

fn Written.cells(self, decimal_mark: Str) -> List<Text> {
  one = 1_000_000_000_000_000_000
  chance = "{@chance / one}{decimal_mark}{(@chance % one).zero_pad(18)}"
  [@name(), "{@docks}", "{TimeOfDay.from_ms_since_midnight(@time)}", chance]
}

test "every row of one line that's written is read back, to its last digit" (rows: [Written]) {
  decimal_mark = each(".", ",")
  var writer = csv.Writer.for_programs(each(separators))
  writer.write_row(["name", "docks", "time", "chance"])
  for row in rows { writer.write_row(row.cells(decimal_mark)) }

  text = writer.take_text()
  var sheet = Sheet(text, ["name", "docks", "time", "chance"])
  for at, row in rows {
    if row.middle.has('\n') or row.middle.has('\r') {
      expect sheet.next_row() fails mistake and mistake == line_break_at(at + 2)
      return
    }

    has_row = sheet.next_row()
    expect has_row
    expect sheet.text("name") == row.name()
    expect sheet.docks("docks") == row.docks
    expect sheet.time("time").ms_since_midnight() == row.time
    expect sheet.chance("chance").units == row.chance
  }

  has_more = sheet.next_row()
  expect not has_more
}
