// The best way to share out the pieces, if every shell fitted every liner. This solves the
// assignment problem that grid.stet lays out.
import graph
import ./assignment
import ./batch { Batch }
import ./grid { Grid }
import ./openings { Opening }
import ./plan { Coat }
import ./scores { Score }

// With any more openings, the gains wouldn't fit the assignment's costs.
pub const max_openings = 32_767

pub proof fn gains_fit_costs(count: Size) {
  claim (Score { complete: 1, placed: 1, unchanged: 1 }.gain(count, weighs_reworks: false)
      <= u32.max_value())
    == (count <= max_openings)
}

// Returns a coat for each opening. No way to fill the openings has a higher `scores.hoped`.
pub fn ignoring_fit(batch: Batch, openings: [Opening]) -> List<Coat> {
  claim result.size == openings.size

  grid = Grid(openings)
  columns = if foresees_rework(batch, openings) {
    weighing_reworks(batch, grid)
  } else {
    without_reworks(batch, grid)
  }

  grid.coats(columns)
}

// Whether some candidate needs rework.
fn foresees_rework(batch: Batch, openings: [Opening]) -> Bool {
  batch.rework is not none and openings.any(opening => {
    (opening.shells + opening.liners).any(piece => opening.reworks(batch, piece) > 0)
  })
}

// Returns each row's column, if it has one. The library takes costs, and a cell's is the largest
// gain minus its own.
fn without_reworks(batch: Batch, grid: Grid) -> List<Size?> {
  (rows, columns) = (grid.row_count(), grid.column_count())
  largest =
    Score { complete: 1, placed: 1, unchanged: 1 }.gain(grid.openings.size, weighs_reworks: false)
  unmatched = u32(largest)
  var costs = List.filled(rows * columns, unmatched)
  grid.each_cell(batch, weighs_reworks: false, cell => {
    costs[cell.row * columns + cell.column] = u32(largest - cell.gain)
  })

  assigned = graph.min_cost_assignment(rows, columns, costs)
  List.filled_by<Size?>(rows, row => {
    column = Size(try assigned[row])
    if costs[row * columns + column] == unmatched { none } else { column }
  })
}

// With reworks to weigh too, the gains of about 800 openings would be too large for the library's
// costs. So the cells go to assignment.stet.
fn weighing_reworks(batch: Batch, grid: Grid) -> List<Size?> {
  var rows = List.filled(grid.row_count(), List<assignment.Cell>())
  grid.each_cell(batch, weighs_reworks: true, cell => {
    rows[cell.row].push(assignment.Cell { column: cell.column, gain: cell.gain })
  })

  assignment.best(rows, grid.column_count())
}

pub type Work = Int where it > 0

// Roughly what one call of `ignoring_fit` costs: its cells, and a fixed part for setting them up.
pub fn work(openings: [Opening]) -> Work {
  grid = Grid(openings)
  grid.row_count() * grid.column_count() + 500
}
