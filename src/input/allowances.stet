// The allowances file, whose rows name the measurements.
import ../batch { Allowance }
import ./chart { chart_columns }
import ./inspection { inspection_columns }
import ./names { name_key }
import ./row { Mistake, Row, note_column }
import ./written

pub const allowance_columns: List<Text> = ["measurement", "under", "over", "min_gap", "max_gap"]

pub fn read_allowances(rows: [Row]) -> List<Allowance> {
  claim if succeeds {
    result.size == rows.size and every at, row in rows { written.is_allowance_in(row, result[at]) }
  }

  var allowances = List<Allowance>(), seen = Set<Text>()
  for row in rows { allowances.push(read_allowance(row, edit seen)) }

  // With nothing to measure, every coat would be cleared.
  if allowances.is_empty() {
    fail Mistake { source: :allowances, line: 1, message: "there are no measurements" }
  }

  allowances
}

fn read_allowance(row: Row, edit seen: Set<Text>) -> Allowance {
  claim if succeeds { written.is_allowance_in(row, result) }

  name = row.unique_name("measurement", edit seen)
  key = name_key(name)
  if chart_columns.has(key) or inspection_columns.has(key) or key == note_column {
    fail row.mistake("a measurement can't be called \"{name}\", which is another column's name")
  }

  under = row.figure("under")
  over = row.figure("over")
  min_gap = row.figure("min_gap")
  max_gap = row.figure("max_gap")
  if under < 0 or over < 0 { fail row.mistake("under and over can't be negative") }
  if min_gap > max_gap { fail row.mistake("min_gap is more than max_gap") }
  Allowance { name, under, over, min_gap, max_gap }
}
