// A CSV file with a header, whose mistakes are reported by file and line.
import csv
import unicode
import ../batch { Figure, Length, is_reading }
import ./names { name_key }

pub type Source = allowances | chart | orders | inspection | rework

pub data Mistake { source: Source, line: Int, message: Text }

// Any file may have this column, which is only looked at for what a stray comma pushed into it.
pub const note_column = "note"

// Cells are trimmed, and kept by the `name_key` of their column. `notes` has the items of every
// note, since a header may have both "note" and "Note".
pub type Row {
  source: Source,
  line: Int,
  cells: Map<Text, Text>,
  pub readonly notes: List<Text> = [],
}

pub fn decoded(source: Source, bytes: [u8]) -> Text {
  if bytes.utf8() is some(text) { return text }
  at = bytes.split('\n').list().find_where(line => line.utf8() is none)
    else panic("lines of UTF-8 make a file of UTF-8")
  fail Mistake { source, line: at + 1, message: "this isn't UTF-8, so save the file as UTF-8 CSV" }
}

// Reads a file that has exactly these columns, in any order. An unknown column is refused, because
// it could be a measurement that would go unchecked.
pub fn rows(source: Source, text: Str, columns: [Text]) -> List<Row> {
  check_line_breaks(source, text)
  {
    var reader = csv.named_reader(text, ',')
    header = Row { source, line: reader.line, cells: Map() }
    keys = reader.names.map(name => name_key(name))
    check_header(header, reader.names, columns)

    var found = List<Row>()
    while reader.next() {
      var row = Row { source, line: reader.line, cells: Map() }
      for at, cell in reader.row {
        row.cells[keys[at]] = unicode.trim(cell)
        if keys[at] == note_column { row.notes += items_of(cell) }
      }

      for note in row.notes {
        if is_number(note) { fail row.stray_note(note, "only a number") }
      }

      // Spreadsheets write an empty row as a line of commas.
      if row.cells.any((_, cell) => not cell.is_empty()) or not row.notes.is_empty() {
        found.push(row)
      }
    }

    found
  } catch csv.ParseError(e) {
    fail Mistake { source, line: e.line, message: "{e.kind.message()}" }
  }
}

// CSV lets a quoted cell run over several lines, so two stray quotes would hide the rows between.
// This comes before the rows are read, since the joined row may also be broken in some other way.
fn check_line_breaks(source: Source, text: Str) {
  for at, line in text.lines() {
    cause = if line.has('\r') {
      "a CR isn't followed by an LF"
    } else if ends_inside_quotes(line) {
      "a quote isn't closed on this line"
    } else {
      continue
    }

    fail Mistake { source, line: at + 1, message: "{cause}, and a cell can't hold a line break" }
  }
}

fn ends_inside_quotes(line: Str) -> Bool {
  if not line.has('"') { return false }
  _ = csv.rows(line, ',') catch e { return e.kind == :unclosed_quote }
  false
}

fn check_header(header: Row, headings: [Text], columns: [Text]) {
  for column in columns {
    count = headings.count(heading => name_key(heading) == name_key(column))
    if count == 0 { fail header.mistake("there's no column \"{column}\"") }
    if count > 1 {
      fail header.mistake("the column \"{column}\" is there twice")
    }
  }

  for heading in headings {
    key = name_key(heading)
    if key != note_column and not columns.any(column => name_key(column) == key) {
      shown = unicode.name_key(heading)  // This keeps the spacing that was typed.
      fail header.mistake("unknown column \"{shown}\": the columns are {columns.join(", ")}")
    }
  }
}

// Whether the row has this text in the column.
pub spec fn Row.has_text(self, column: Str, text: Str) -> Bool {
  @cells.get(name_key(column)) is some(cell) and cell == text
}

// Whether it has a name with this `name_key` there.
pub spec fn Row.has_key(self, column: Str, key: Str) -> Bool {
  @cells.get(name_key(column)) is some(cell) and name_key(cell) == key
}

pub spec fn Row.has_length(self, column: Str, length: Length) -> Bool {
  @cells.get(name_key(column)) is some(cell) and Length.read(cell) == length
}

pub fn Row.mistake(self, message: Str) -> Mistake {
  Mistake { source: @source, line: @line, message }
}

// In a row that leaves its note off, a stray comma still gives the right number of cells.
pub fn Row.stray_note(self, note: Str, what: Str) -> Mistake {
  hint = "is there a comma for a semicolon or a decimal point?"
  @mistake("the note has \"{note}\", which is {what}: {hint}")
}

pub fn Row.cell(self, column: Str) -> Str {
  claim @has_text(column, result)

  @cells.get(name_key(column)) else panic("the header was checked for this column")
}

pub fn Row.items(self, column: Str) -> List<Text> { items_of(@cell(column)) }

// The items of a cell that's a list, with semicolons between them.
fn items_of(cell: Str) -> List<Text> {
  cell.split(';').filter(part => not part.is_blank()).map(part => "{unicode.trim(part)}")
}

pub fn Row.filled(self, column: Str) -> Str {
  claim if succeeds { @has_text(column, result) }

  cell = @cell(column)
  if cell.is_empty() { fail @mistake("{column} is blank") }
  cell
}

pub fn Row.figure(self, column: Str) -> Figure {
  claim if succeeds { @has_length(column, result) }

  @parse_figure(column, @filled(column))
}

pub fn Row.positive(self, column: Str) -> Figure {
  claim if succeeds { @has_length(column, result) and result > 0 }
  claim succeeds == (Length.read(@cell(column)) is some(length) and is_reading(length))

  figure = @figure(column)
  if figure <= 0 { fail @mistake("{column} has to be more than 0") }
  figure
}

pub fn Row.parse_figure(self, what: Str, text: Str) -> Figure {
  length = Length.read(text)
    else fail @mistake("{what} is \"{text}\", which isn't a number with at most 4 decimal places")
  Figure.of(length) else fail @mistake("{what} is {text}, which is beyond a million")
}

// Digits, with perhaps a sign and a decimal point. It may be too fine or too large for a Figure.
pub fn is_number(text: Str) -> Bool {
  unsigned = text.strip_prefix("+") else text.strip_prefix("-") else text
  digits = unsigned.bytes.count(byte => byte.is_digit())
  digits > 0 and unsigned.size == digits + (if unsigned.has('.') { 1 } else { 0 })
}
