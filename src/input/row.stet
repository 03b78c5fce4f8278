// One row of a file, whose mistakes are reported by file and line.
import unicode
import ../batch { Figure, Layer, Length, is_reading }
import ./names { name_key }

pub type Source = allowances | chart | orders | inspection | rework

pub data Mistake { source: Source, line: Int, message: Text }

// Any file may have this column, which only notes.stet looks at.
pub const note_column = "note"

// Cells are trimmed, and kept by the `name_key` of their column. `notes` has the items of every
// note, since a header may have both "note" and "Note".
pub type Row {
  source: Source,
  line: Int,
  cells: Map<Text, Text>,
  pub readonly notes: List<Text> = [],
}

// `keys` has the `name_key` of each cell's column.
pub fn Row.new(source: Source, line: Int, keys: [Text], cells: [Text]) -> Row {
  var row = Row { source, line, cells: Map() }
  for at, cell in cells {
    row.cells[keys[at]] = unicode.trim(cell)
    if keys[at] == note_column { row.notes += items_of(cell) }
  }

  row
}

pub fn Row.is_empty(self) -> Bool {
  @cells.all((_, cell) => cell.is_empty()) and @notes.is_empty()
}

// Whether the row has this text in the column.
pub spec fn Row.has_text(self, column: Str, text: Str) -> Bool {
  @cells.get(name_key(column)) is some(cell) and cell == text
}

// Whether it has a name with this `name_key` there.
pub spec fn Row.has_key(self, column: Str, key: Str) -> Bool {
  @cells.get(name_key(column)) is some(cell) and name_key(cell) == key
}

pub spec fn Row.has_length(self, column: Str, length: Length) -> Bool {
  @cells.get(name_key(column)) is some(cell) and Length.read(cell) == length
}

pub fn Row.mistake(self, message: Str) -> Mistake {
  Mistake { source: @source, line: @line, message }
}

pub fn Row.cell(self, column: Str) -> Str {
  claim @has_text(column, result)

  @cells.get(name_key(column)) else panic("the header was checked for this column")
}

pub fn Row.items(self, column: Str) -> List<Text> { items_of(@cell(column)) }

// The items of a cell that's a list, with semicolons between them.
fn items_of(cell: Str) -> List<Text> {
  cell.split(';').filter(part => not part.is_blank()).map(part => "{unicode.trim(part)}")
}

pub fn Row.filled(self, column: Str) -> Str {
  claim if succeeds { @has_text(column, result) }

  cell = @cell(column)
  if cell.is_empty() { fail @mistake("{column} is blank") }
  cell
}

pub fn Row.layer(self) -> Layer {
  claim if succeeds { @has_key("layer", result.name) }

  cell = @cell("layer")
  Layer.from_name(name_key(cell)) else fail @mistake("layer is \"{cell}\", and not shell or liner")
}

// `seen` has the `name_key` of the column's earlier names.
pub fn Row.unique_name(self, column: Str, edit seen: Set<Text>) -> Text {
  claim if succeeds { @has_text(column, result) }

  name = @filled(column)
  if not seen.add(name_key(name)) { fail @mistake("{column} {name} is listed twice") }
  name
}

pub fn Row.figure(self, column: Str) -> Figure {
  claim if succeeds { @has_length(column, result) }

  @parse_figure(column, @filled(column))
}

pub fn Row.positive(self, column: Str) -> Figure {
  claim if succeeds { @has_length(column, result) and result > 0 }
  claim succeeds == (Length.read(@cell(column)) is some(length) and is_reading(length))

  figure = @figure(column)
  if figure <= 0 { fail @mistake("{column} has to be more than 0") }
  figure
}

pub fn Row.parse_figure(self, what: Str, text: Str) -> Figure {
  length = Length.read(text)
    else fail @mistake("{what} is \"{text}\", which isn't a number with at most 4 decimal places")
  Figure.of(length) else fail @mistake("{what} is {text}, which is beyond a million")
}

// Digits, with perhaps a sign and a decimal point. It may be too fine or too large for a Figure.
pub fn is_number(text: Str) -> Bool {
  unsigned = text.strip_prefix("+") else text.strip_prefix("-") else text
  digits = unsigned.bytes.count(byte => byte.is_digit())
  digits > 0 and unsigned.size == digits + (if unsigned.has('.') { 1 } else { 0 })
}
