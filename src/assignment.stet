// The assignment problem, for gains that are too large for `graph.min_cost_assignment`.
//
// This is the Hungarian method. Each column has a price, and each row holds the column that leaves
// it the most profit. Rows join one at a time, by the chain of moves that loses the least.

pub data Cell { column: Size, gain: Int }

// A way to reach a column: `row` takes it, and the chain so far loses `loss`.
data Path { row: Size, loss: Int }

type Market {
  prices: List<Int>,
  holders: List<Size?>,  // for each column, its row
  profits: List<Int>,
  columns: List<Size?>,  // for each row, its column
  paths: List<Path?>,    // for each column, while a row joins
}

// Gives each row one of its cells' columns, or none, and no column to two rows, for the most gain.
pub fn best(take rows: List<List<Cell>>, column_count: Size) -> List<Size?> {
  claim terminates
  claim result.size == old rows.size

  // Each row has one more column, which stands for going without.
  for at, edit cells in rows { cells.push(Cell { column: column_count + at, gain: 0 }) }
  var market = Market {
    prices: List.filled(column_count + rows.size, 0),
    holders: List.filled<Size?>(column_count + rows.size, none),
    profits: List.filled(rows.size, 0),
    columns: List.filled<Size?>(rows.size, none),
    paths: List.filled<Path?>(column_count + rows.size, none),
  }

  for row in 0..rows.size { market.join(rows, row) }
  List.filled_by<Size?>(rows.size, row => {
    if market.columns[row] is some(column) and column < column_count { column } else { none }
  })
}

// This is Dijkstra's search, from the new row to the nearest free column.
fn Market.join(edit self, rows: [List<Cell>], new_row: Size) {
  var waiting = List<Size>(), passed = List<Size>(), row = new_row, loss = 0
  for _ in 0..=new_row {
    for Cell { column, gain } in rows[row] {
      path = Path { row, loss: loss + @profits[row] + @prices[column] - gain }
      if @paths[column] is none {
        waiting.push(column)
      } else if @loss(column) <= path.loss {
        continue
      }

      @paths[column] = path
    }

    nearest = waiting.find_min_by(column => (@loss(column), @holders[column] is not none))
      else panic("the new row can go without")
    column = waiting.swap_remove(nearest)
    loss = @loss(column)
    row = @holders[column] else {
      @reprice(passed, new_row, loss)
      @move_along(column, moves: passed.size + 1)
      for reached in waiting + passed + [column] { @paths[reached] = none }
      return
    }

    passed.push(column)
  }

  panic("only the earlier rows hold columns")
}

fn Market.loss(self, column: Size) -> Int {
  @paths[column]?.loss else panic("the column was reached")
}

// Raises the prices of the columns that the search passed, so that the chain's moves lose nothing.
fn Market.reprice(edit self, passed: [Size], new_row: Size, loss: Int) {
  @profits[new_row] = -loss
  for column in passed {
    rise = loss - @loss(column)
    @prices[column] += rise
    @profits[@holders[column] else panic("the search only passes held columns")] -= rise
  }
}

// Gives each row on the path to `free` the column that it reached, in at most this many moves.
fn Market.move_along(edit self, free: Size, moves: Size) {
  var column = free
  for _ in 0..moves {
    row = @paths[column]?.row else panic("the column was reached")
    @holders[column] = row
    column = replace(edit @columns[row], column) else return
  }
}
