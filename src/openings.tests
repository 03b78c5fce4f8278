import ./model { Shop }
import ./runs { read_shop }
import ./samples { batch_of }

test "an opening is offered only the free pieces of its own fabric and measurements" {
  batch = batch_of(
    ["A,M,PBI,quilt,", "B,M,PBI,quilt,"],
    [
      "passing,shell,PBI,A,110,64",
      "passing too,liner,quilt,A,104,62",
      "second,shell,PBI,A,110,64",
      "unlabeled,liner,quilt,,104,62",
      "own,liner,quilt,B,104,62",
      "nomex,shell,Nomex,B,110,64",
      "large,shell,PBI,B,118,66",
      "stranger,shell,PBI,Z,110,64",
    ],
  )
  expect find(batch, labels.passing_coats(batch))
    == [Opening { order: 1, shells: [2], liners: [3, 4] }]
}

test "orders are rivals if a chain of wanted pieces links them" {
  groups = rivals([
    Opening { order: 0, shells: [1], liners: [] },
    Opening { order: 1, shells: [2], liners: [] },
    Opening { order: 2, shells: [], liners: [3] },
    Opening { order: 3, shells: [1], liners: [3] },
    Opening { order: 4, shells: [], liners: [] },
  ])
  expect groups.map(group => group.map(opening => opening.order)) == [[0, 2, 3], [1], [4]]
}

fn opening_count(shop: Shop) -> Size {
  batch = read_shop(shop)
  find(batch, labels.passing_coats(batch)).size
}

type OrderCount = Size where it <= 4

test "once there are more alike orders than pieces, further ones add nothing to the search" (
  seed: u64,
  orders: OrderCount,
) {
  for shop in [model.random_shop(seed, orders), model.varied_shop(seed, orders)] {
    enough = shop.pieces.size
    expect opening_count(shop.with_backlog(2 * enough)) == opening_count(shop.with_backlog(enough))
  }
}
