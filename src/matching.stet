// The best way to share out the pieces, if every shell fitted every liner.
//
// That's one assignment problem. Its rows are the shells and then each order's need for a liner,
// and its columns are each order's need for a shell and then the liners. An order's two needs may
// be matched with each other, which leaves it with nothing and gains `coat`. A placed piece gains
// `coat + piece`. So an order gains `coat` with no piece, `coat + piece` with one, and twice that
// with both, which pays one extra `coat` for each complete coat.
import graph
import ./assignment { Cell }
import ./batch { Batch }
import ./openings { Opening }
import ./plan { Coat }
import ./sewing
import ./scores

// With any more openings, the gains wouldn't fit the assignment's costs.
pub const max_openings = 32_767

pub proof fn gains_fit_costs(count: Size) {
  claim (scores.Score { complete: 1, placed: 1, unchanged: 1 }.gain(count, weighs_reworks: false)
      <= u32.max_value())
    == (count <= max_openings)
}

// Whether some candidate needs rework.
fn foresees_rework(batch: Batch, openings: [Opening]) -> Bool {
  batch.rework is not none and openings.any(opening => {
    (opening.shells + opening.liners).any(piece => opening.reworks(batch, piece) > 0)
  })
}

// Returns a coat for each opening. No way to fill the openings has a higher `hoped_score`.
pub fn ignoring_fit(batch: Batch, openings: [Opening]) -> List<Coat> {
  claim result.size == openings.size

  if foresees_rework(batch, openings) {
    weighing_reworks(batch, openings)
  } else {
    without_reworks(batch, openings)
  }
}

fn without_reworks(batch: Batch, openings: [Opening]) -> List<Coat> {
  claim result.size == openings.size

  count = openings.size
  shells = numbered(openings.flat_map(opening => opening.shells))
  liners = numbered(openings.flat_map(opening => opening.liners))
  rows = shells.pieces.size + count
  columns = count + liners.pieces.size

  // A label that stays gains 1.
  piece_gain = scores.Score { placed: 1 }.gain(count, weighs_reworks: false)
  coat_gain = scores.Score { complete: 1 }.gain(count, weighs_reworks: false)

  // A cost is the largest gain minus the cell's own.
  unmatched = u32(coat_gain + piece_gain + 1)
  var costs = List.filled(rows * columns, unmatched)
  for at, opening in openings {
    liner_row = (shells.pieces.size + at) * columns
    costs[liner_row + at] = u32(piece_gain + 1)
    for shell in opening.shells {
      costs[shells.numbers[shell] * columns + at] = relabelings(batch, shell, opening.order)
    }

    for liner in opening.liners {
      costs[liner_row + count + liners.numbers[liner]] = relabelings(batch, liner, opening.order)
    }
  }

  assigned = graph.min_cost_assignment(rows, columns, costs)
  matched = List.filled_by<Size?>(rows, row => {
    column = Size(try assigned[row])
    if costs[row * columns + column] == unmatched { none } else { column }
  })

  coats_of(matched, count, shells, liners)
}

// With reworks to weigh too, the gains of about 800 openings would be too large for the library's
// costs. So the same rows and columns go to assignment.stet.
fn weighing_reworks(batch: Batch, openings: [Opening]) -> List<Coat> {
  claim result.size == openings.size

  count = openings.size
  shells = numbered(openings.flat_map(opening => opening.shells))
  liners = numbered(openings.flat_map(opening => opening.liners))
  var rows = List.filled(shells.pieces.size + count, List<Cell>())
  for at, opening in openings {
    for shell in opening.shells {
      rows[shells.numbers[shell]].push(Cell {
        column: at,
        gain: placing(batch, opening, shell).gain(count, weighs_reworks: true),
      })
    }

    edit liner_row = rows[shells.pieces.size + at]
    liner_row.push(Cell {
      column: at,
      gain: scores.Score { complete: 1 }.gain(count, weighs_reworks: true),
    })

    for liner in opening.liners {
      liner_row.push(Cell {
        column: count + liners.numbers[liner],
        gain: placing(batch, opening, liner).gain(count, weighs_reworks: true),
      })
    }
  }

  coats_of(assignment.best(rows, count + liners.pieces.size), count, shells, liners)
}

// What a cell gains by giving this piece to the opening.
pub fn placing(batch: Batch, opening: Opening, piece: Size) -> scores.Score {
  unchanged = 1 - Int(relabelings(batch, piece, opening.order))
  scores.Score { complete: 1, placed: 1, minus_reworks: -opening.reworks(batch, piece), unchanged }
}

// `columns` has each row's column, if it has one.
fn coats_of(columns: [Size?], count: Size, shells: Numbering, liners: Numbering) -> List<Coat> {
  claim result.size == count

  var coats = List.filled(count, Coat {})
  for row, assigned in columns {
    column = assigned else continue
    if row < shells.pieces.size {
      coats[column].shell = shells.pieces[row]
    } else if column >= count {
      coats[row - shells.pieces.size].liner = liners.pieces[column - count]
    }
  }

  coats
}

pub type Work = Int where it > 0

// Roughly what one call of `ignoring_fit` costs: its cells, and a fixed part for setting them up.
pub fn work(openings: [Opening]) -> Work {
  shells = Set.of(openings.flat_map(opening => opening.shells))
  liners = Set.of(openings.flat_map(opening => opening.liners))
  (shells.size + openings.size) * (liners.size + openings.size) + 500
}

fn relabelings(batch: Batch, piece: Size, order: Size) -> u32 {
  if batch.pieces[piece].label == :order(order) { 0 } else { 1 }
}

// Distinct pieces, numbered from 0.
pub data Numbering { pieces: List<Size>, numbers: Map<Size, Size> }

pub fn numbered(wanted: [Size]) -> Numbering {
  pieces = Set.of(wanted).keys()
  var numbers = Map<Size, Size>()
  for at, piece in pieces { numbers[piece] = at }
  Numbering { pieces, numbers }
}
