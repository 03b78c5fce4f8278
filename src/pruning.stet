// Rules out, all at once, the candidates that can't be in a plan with a given score.
//
// Any way to fill the openings differs from matching.stet's best assignment by cycles, whose steps
// take up unused cells and give up used ones. With the right price on each node, no step gains
// anything, and each cycle loses what it did. So an unused cell is only of use if it's on a cycle
// whose every step can be afforded.
import graph
import ./batch { Batch }
import ./grid { Cell, Grid }
import ./matching
import ./openings { Opening }
import ./plan { Coat }
import ./scores { Score }

// The nodes are the grid's rows, then its columns, and last a hub.
data Step { from: Size, to: Size, loss: Int }

// Keeps every candidate that's in some way to fill the openings that scores `target` or more.
pub fn pruned(batch: Batch, openings: [Opening], target: Score) -> List<Opening> {
  best = matching.ignoring_fit(batch, openings)

  // The target may count reworks for gaps, even if no candidate foresees any.
  weighs_reworks = batch.rework is not none
  to_spare = scores.hoped(batch, openings, best).gain(openings.size, weighs_reworks)
    - target.gain(openings.size, weighs_reworks)

  grid = Grid(openings)
  var cells = List<Cell>()
  grid.each_cell(batch, weighs_reworks, cell => cells.push(cell))
  node_count: Size = hub_node(grid) + 1
  steps = priced(steps_of(grid, cells, best), node_count)
    else panic("a cycle betters the assignment that was meant to be the best")
  affordable =
    steps.filter(step => step.loss <= to_spare).map(step => (Int(step.from), Int(step.to)))
  network = graph.Graph.from_edges(node_count, affordable) else panic("steps join known nodes")
  components = network.strongly_connected_components().labels

  var kept = openings.map(opening => Opening { ..opening, shells: [], liners: [] })
  for at, cell in cells {
    piece = cell.piece else continue
    step = steps[at]
    is_on_cycle = step.loss <= to_spare and components[step.from] == components[step.to]
    if is_used(cell, best) or is_on_cycle {
      kept[cell.at].candidates(batch.pieces[piece].layer).push(piece)
    }
  }

  kept
}

fn is_used(cell: Cell, best: [Coat]) -> Bool {
  coat = best[cell.at]
  if cell.piece is none {
    coat == Coat {}
  } else {
    coat.shell == cell.piece or coat.liner == cell.piece
  }
}

fn hub_node(grid: Grid) -> Size { grid.row_count() + grid.column_count() }

// A step for each cell, in order. The rest pass through the hub, and let a matched node go without,
// or an unmatched one join in.
fn steps_of(grid: Grid, cells: [Cell], best: [Coat]) -> List<Step> {
  hub = hub_node(grid)
  var steps = List<Step>(), is_matched = List.filled(hub, false)
  for cell in cells {
    column_node: Size = grid.row_count() + cell.column
    if is_used(cell, best) {
      is_matched[cell.row] = true
      is_matched[column_node] = true
      steps.push(Step { from: column_node, to: cell.row, loss: cell.gain })
    } else {
      steps.push(Step { from: cell.row, to: column_node, loss: -cell.gain })
    }
  }

  for node in 0..hub {
    is_row = node < grid.row_count()
    (from, to) = if is_row == is_matched[node] { (node, hub) } else { (hub, node) }
    steps.push(Step { from, to, loss: 0 })
  }

  steps
}

// Adds to each step's loss the difference in its nodes' prices, so that no step gains anything.
// Returns none if a cycle gains, since there are then no such prices.
fn priced(take steps: List<Step>, node_count: Size) -> List<Step>? {
  claim terminates
  claim if result is some(found) {
    every step in found { step.loss >= 0 }
  }

  prices = try prices_for(steps, node_count)
  steps.map(step => Step { ..step, loss: step.loss + prices[step.from] - prices[step.to] })
}

// This is Bellman and Ford's method. Unless a cycle gains, the best paths have fewer steps than
// there are nodes, so one of these rounds changes nothing.
fn prices_for(steps: [Step], node_count: Size) -> List<Int>? {
  claim if result is some(prices) {
    every step in steps { prices[step.from] + step.loss >= prices[step.to] }
  }

  var prices = List.filled(node_count, 0)
  for _ in 0..node_count {
    var has_changed = false
    for step in steps {
      if prices[step.from] + step.loss < prices[step.to] {
        prices[step.to] = prices[step.from] + step.loss
        has_changed = true
      }
    }

    if not has_changed { return prices }
  }

  none
}
