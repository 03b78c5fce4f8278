// What a note may not hold. In a row that leaves its note off, a comma that's typed for a semicolon
// or a decimal point still gives the right number of cells, with the rest of the last in the note.
import ../batch { Allowance }
import ./alterations
import ./row { Mistake, Row, is_number }

// This is for a row of any file.
pub fn refuse_numbers(row: Row) {
  for note in row.notes {
    if is_number(note) { fail stray(row, note, "only a number") }
  }
}

// This is for a row of the orders, where an alteration in a note would never be made.
pub fn refuse_alterations(row: Row, allowances: [Allowance]) {
  for note in row.notes {
    if alterations.looks_like_one(allowances, note) { fail stray(row, note, "an alteration") }
  }
}

fn stray(row: Row, note: Str, what: Str) -> Mistake {
  hint = "is there a comma for a semicolon or a decimal point?"
  row.mistake("the note has \"{note}\", which is {what}: {hint}")
}
