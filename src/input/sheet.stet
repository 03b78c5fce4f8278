// Splits a CSV file with a header into its rows.
import csv
import unicode
import ./names { name_key }
import ./notes
import ./row { Mistake, Row, Source, note_column }

pub fn decoded(source: Source, bytes: [u8]) -> Text {
  if bytes.utf8() is some(text) { return text }
  at = bytes.split('\n').list().find_where(line => line.utf8() is none)
    else panic("lines of UTF-8 make a file of UTF-8")
  fail Mistake { source, line: at + 1, message: "this isn't UTF-8, so save the file as UTF-8 CSV" }
}

// Reads a file that has exactly these columns, in any order. An unknown column is refused, because
// it could be a measurement that would go unchecked.
pub fn rows(source: Source, text: Str, columns: [Text]) -> List<Row> {
  check_line_breaks(source, text)
  {
    var reader = csv.named_reader(text, ',')
    header = Row(source, reader.line, keys: [], cells: [])
    keys = reader.names.map(name => name_key(name))
    check_header(header, reader.names, columns)

    var found = List<Row>()
    while reader.next() {
      row = Row(source, reader.line, keys, reader.row)
      notes.refuse_numbers(row)

      // Spreadsheets write an empty row as a line of commas.
      if not row.is_empty() { found.push(row) }
    }

    found
  } catch csv.ParseError(e) {
    fail Mistake { source, line: e.line, message: "{e.kind.message()}" }
  }
}

// CSV lets a quoted cell run over several lines, so two stray quotes would hide the rows between.
// This comes before the rows are read, since the joined row may also be broken in some other way.
fn check_line_breaks(source: Source, text: Str) {
  for at, line in text.lines() {
    cause = if line.has('\r') {
      "a CR isn't followed by an LF"
    } else if ends_inside_quotes(line) {
      "a quote isn't closed on this line"
    } else {
      continue
    }

    fail Mistake { source, line: at + 1, message: "{cause}, and a cell can't hold a line break" }
  }
}

fn ends_inside_quotes(line: Str) -> Bool {
  if not line.has('"') { return false }
  _ = csv.rows(line, ',') catch e { return e.kind == :unclosed_quote }
  false
}

fn check_header(header: Row, headings: [Text], columns: [Text]) {
  for column in columns {
    count = headings.count(heading => name_key(heading) == name_key(column))
    if count == 0 { fail header.mistake("there's no column \"{column}\"") }
    if count > 1 {
      fail header.mistake("the column \"{column}\" is there twice")
    }
  }

  for heading in headings {
    key = name_key(heading)
    if key != note_column and not columns.any(column => name_key(column) == key) {
      shown = unicode.name_key(heading)  // This keeps the spacing that was typed.
      fail header.mistake("unknown column \"{shown}\": the columns are {columns.join(", ")}")
    }
  }
}
