import graph
import random

type Count = Size where it <= 12

test "the gain is the library's, with gains that are scaled far past its range" (
  seed: u64,
  row_count: Count,
  column_count: Count,
) {
  var rng = random.new(seed)
  top = [1, 3, 1_000][rng.below(3)]
  gains = List.filled_by(row_count * column_count, _ => rng.below(2) * rng.below(top + 1))
  rows = List.filled_by(row_count, row => {
    List
      .filled_by(column_count, column => Cell {
        column,
        gain: gains[row * column_count + column] << 38,
      })
      .filter(cell => cell.gain > 0)
  })

  var total = 0, used = Set<Size>()
  for row, assigned in best(rows, column_count) {
    column = assigned else continue
    expect used.add(column) and gains[row * column_count + column] > 0
    total += gains[row * column_count + column]
  }

  costs = gains.map(gain => u32(top - gain))
  for row, assigned in graph.min_cost_assignment(row_count, column_count, costs) {
    total -= gains[row * column_count + Int(assigned else continue)]
  }

  expect total == 0
}
