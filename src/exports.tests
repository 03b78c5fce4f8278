// Rewrites the model's tidy files as people and their spreadsheets might, with the same meaning.
import random
import ./input { Files }

pub fn untidy(files: Files, seed: u64) -> Files {
  var rng = random.new(seed)
  var chart = grid_of(files.chart), orders = grid_of(files.orders)
  rng.shuffle(edit chart[1..])
  for edit row in orders[1..] { row[4] = reworded(edit rng, row[4]) }

  Files {
    allowances: exported(edit rng, grid_of(files.allowances)),
    chart: exported(edit rng, chart),
    orders: exported(edit rng, orders),
    inspection: exported(edit rng, grid_of(files.inspection)),
    rework: files.rework.map(text => exported(edit rng, grid_of(text))),
  }
}

// The rows and cells of a tidy file, which has no quotes.
pub fn grid_of(text: Str) -> List<List<Text>> {
  text.lines().map(line => line.split(',').map(cell => "{cell}"))
}

// Puts the alterations in any order, and leaves out some that change nothing.
fn reworded(edit rng: random.Rng, alterations: Str) -> Text {
  var parts = List<Text>()
  for part in alterations.split(';') {
    if not part.ends_with(" +0") or rng.below(4) == 0 { parts.push(part) }
  }

  rng.shuffle(edit parts)
  parts.join(if rng.below(2) == 0 { ";" } else { " ; " })
}

fn exported(edit rng: random.Rng, take grid: List<List<Text>>) -> Text {
  if rng.below(2) == 0 {
    for edit row in grid { row.push("Engine 4, Ladder 2") }
    grid[0][grid[0].size - 1] = "note"
  }

  var columns = List.filled_by(grid[0].size, at => at)
  rng.shuffle(edit columns)
  line_end = if rng.below(2) == 0 { "\n" } else { "\r\n" }
  var text = if rng.below(4) == 0 { "\u{feff}" } else { "" }
  for row in grid {
    text += columns.map(at => retyped(edit rng, row[at])).join(",") + line_end
    if rng.below(8) == 0 { text += ",".repeat(columns.size - 1) + line_end }
  }

  text
}

fn retyped(edit rng: random.Rng, cell: Str) -> Text {
  typed: Text = match rng.below(6) {
    0 => cell.lower_ascii()
    1 => cell.upper_ascii()
    2 => " {cell}  "
    3 if cell.to_int() is not none => "{cell}.00"
    else => cell
  }

  if typed.contains(",") or rng.below(6) == 0 { "\"{typed}\"" } else { typed }
}

const name_columns: List<Text> = [
  "order", "label", "piece", "size", "fabric", "shell_fabric", "liner_fabric",
]

// Gives each order, piece, size and fabric of the tidy files a name of three words.
pub fn with_long_names(files: Files) -> Files {
  Files {
    ..files,
    chart: lengthened(files.chart),
    orders: lengthened(files.orders),
    inspection: lengthened(files.inspection),
  }
}

fn lengthened(text: Str) -> Text {
  var grid = grid_of(text)
  for at, column in copy grid[0] {
    for edit row in grid[1..] {
      if name_columns.has(column) and not row[at].is_empty() { row[at] = "the new {row[at]}" }
    }
  }

  grid.map(row => row.join(",")).join("\n")
}

pub const spaces: List<Text> = [" ", "\t", "\u{a0}", "\u{2009}", "\u{202f}", "\u{3000}"]

// Puts a run of spaces of any kind in place of each space.
pub fn respaced(files: Files, seed: u64) -> Files {
  var rng = random.new(seed)
  Files {
    allowances: with_any_spaces(edit rng, files.allowances),
    chart: with_any_spaces(edit rng, files.chart),
    orders: with_any_spaces(edit rng, files.orders),
    inspection: with_any_spaces(edit rng, files.inspection),
    rework: files.rework.map(text => with_any_spaces(edit rng, text)),
  }
}

fn with_any_spaces(edit rng: random.Rng, text: Str) -> Text {
  var typed = ""
  for char in text.chars {
    if char == ' ' {
      for _ in 0..=rng.below(3) { typed += spaces[rng.below(spaces.size)] }
    } else {
      typed.push_char(char)
    }
  }

  typed
}
