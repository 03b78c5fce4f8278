// Rules out, all at once, the candidates that can't be in a plan with a given score.
//
// Any way to fill the openings differs from matching.stet's best assignment by cycles, whose steps
// take up unused cells and give up used ones. With the right price on each node, no step gains
// anything, and each cycle loses what it did. So an unused cell is only of use if it's on a cycle
// whose every step can be afforded.
import graph
import ./batch { Batch }
import ./matching
import ./openings { Opening }
import ./plan { Coat }
import ./scores

// A piece for the opening at `at`, or none to leave it empty. Rows and columns are numbered
// together, as nodes: the needs for a shell, the needs for a liner, and then the pieces.
data Cell { at: Size, piece: Size?, row: Size, column: Size, gain: Int, is_used: Bool }

data Step { from: Size, to: Size, loss: Int }

// Keeps every candidate that's in some way to fill the openings that scores `target` or more.
pub fn pruned(batch: Batch, openings: [Opening], target: scores.Score) -> List<Opening> {
  best = matching.ignoring_fit(batch, openings)

  // The target may count reworks for gaps, even if no candidate foresees any.
  weighs_reworks = batch.rework is not none
  to_spare = scores.hoped(batch, openings, best).gain(openings.size, weighs_reworks)
    - target.gain(openings.size, weighs_reworks)
  (cells, node_count) = cells_of(batch, openings, best, weighs_reworks)
  steps = priced(steps_of(cells, node_count), node_count + 1)
    else panic("a cycle betters the assignment that was meant to be the best")
  affordable =
    steps.filter(step => step.loss <= to_spare).map(step => (Int(step.from), Int(step.to)))
  network = graph.Graph.from_edges(node_count + 1, affordable) else panic("steps join known nodes")
  components = network.strongly_connected_components().labels

  var kept = openings.map(opening => Opening { ..opening, shells: [], liners: [] })
  for at, cell in cells {
    piece = cell.piece else continue
    is_on_cycle = steps[at].loss <= to_spare and components[cell.row] == components[cell.column]
    if cell.is_used or is_on_cycle {
      kept[cell.at].candidates(batch.pieces[piece].layer).push(piece)
    }
  }

  kept
}

// Also returns the count of nodes.
fn cells_of(
  batch: Batch,
  openings: [Opening],
  best: [Coat],
  weighs_reworks: Bool,
) -> (List<Cell>, Size) {
  count = openings.size
  var cells = List<Cell>(), nodes = Map<Size, Size>()
  for at, opening in openings {
    cells.push(Cell {
      at,
      piece: none,
      row: count + at,
      column: at,
      gain: scores.Score { complete: 1 }.gain(count, weighs_reworks),
      is_used: best[at] == Coat {},
    })

    for piece in opening.shells + opening.liners {
      node: Size = nodes.get_or_insert(piece, 2 * count + nodes.size)
      layer = batch.pieces[piece].layer
      (row, column) = if layer == :shell { (node, at) } else { (count + at, node) }
      gain = matching.placing(batch, opening, piece).gain(count, weighs_reworks)
      cells.push(Cell { at, piece, row, column, gain, is_used: best[at].piece(layer) == piece })
    }
  }

  (cells, 2 * count + nodes.size)
}

// A step for each cell, in order. The rest pass through one more node, `hub`, and let a matched
// node go without, or an unmatched one join in.
fn steps_of(cells: [Cell], hub: Size) -> List<Step> {
  var steps = List<Step>(), is_row = List.filled(hub, false), is_matched = List.filled(hub, false)
  for cell in cells {
    is_row[cell.row] = true
    if cell.is_used {
      is_matched[cell.row] = true
      is_matched[cell.column] = true
      steps.push(Step { from: cell.column, to: cell.row, loss: cell.gain })
    } else {
      steps.push(Step { from: cell.row, to: cell.column, loss: -cell.gain })
    }
  }

  for node in 0..hub {
    (from, to) = if is_row[node] == is_matched[node] { (node, hub) } else { (hub, node) }
    steps.push(Step { from, to, loss: 0 })
  }

  steps
}

// Adds to each step's loss the difference in its nodes' prices, so that no step gains anything.
// Returns none if a cycle gains, since there are then no such prices.
fn priced(take steps: List<Step>, node_count: Size) -> List<Step>? {
  claim terminates
  claim if result is some(found) {
    every step in found { step.loss >= 0 }
  }

  prices = try prices_for(steps, node_count)
  steps.map(step => Step { ..step, loss: step.loss + prices[step.from] - prices[step.to] })
}

// This is Bellman and Ford's method. Unless a cycle gains, the best paths have fewer steps than
// there are nodes, so one of these rounds changes nothing.
fn prices_for(steps: [Step], node_count: Size) -> List<Int>? {
  claim if result is some(prices) {
    every step in steps { prices[step.from] + step.loss >= prices[step.to] }
  }

  var prices = List.filled(node_count, 0)
  for _ in 0..node_count {
    var has_changed = false
    for step in steps {
      if prices[step.from] + step.loss < prices[step.to] {
        prices[step.to] = prices[step.from] + step.loss
        has_changed = true
      }
    }

    if not has_changed { return prices }
  }

  none
}
