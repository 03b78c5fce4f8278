import ./labels
import ./matching
import ./model
import ./runs { read_shop }
import ./scores

type OrderCount = Size where it <= 6

test "the model's best plan is never above the ceilings" (seed: u64, orders: OrderCount) {
  for shop in [
    model.random_shop(seed, orders),
    model.varied_shop(seed, orders),
    model.careless_shop(seed, orders),
    model.stock_shop(seed, orders),
  ].flat_map(drawn => drawn.without_and_with_rework(seed)) {
    batch = read_shop(shop)
    passing = labels.passing_coats(batch)
    ready = passing.count(coat => coat is not none)
    var total = (ready, 2 * ready, 0, 2 * ready)
    for group in openings.rivals(openings.find(batch, passing)) {
      top = of(batch, group, scores.hoped(batch, group, matching.ignoring_fit(batch, group)))
      total = model.added(total, (top.complete, top.placed, top.minus_reworks, top.unchanged))
    }

    expect shop.best_score() <= total
  }
}
