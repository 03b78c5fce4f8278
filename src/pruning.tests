import ./labels
import ./model
import ./runs { read_shop }
import ./scores { Score }

// The best score, ignoring fit, with this piece given to the opening at `at`.
fn score_placing(batch: Batch, take wanted: List<Opening>, at: Size, piece: Size) -> Score {
  layer = batch.pieces[piece].layer
  for edit opening in wanted { opening.candidates(layer).retain(other => other != piece) }
  wanted[at].candidates(layer).clear()
  wanted[at].candidates(layer).push(piece)
  scores.hoped(batch, wanted, matching.ignoring_fit(batch, wanted))
}

type OrderCount = Size where it <= 10
type Shortfall = Size where it <= 2

test "a candidate that can reach the target is kept, and if that's the best score, no other is" (
  seed: u64,
  orders: OrderCount,
  relabelings: Shortfall,
  reworks: Shortfall,
  remakes: Shortfall,
  may_rework: Bool,
) {
  shop = model.careless_shop(seed, orders)
  batch = read_shop((if may_rework { shop.with_rework(seed) } else { shop }))
  wanted = openings.find(batch, labels.passing_coats(batch))
  best = scores.hoped(batch, wanted, matching.ignoring_fit(batch, wanted))
  lower = Score {
    ..best,
    placed: max(best.placed - remakes, 0),
    minus_reworks: if may_rework { max(best.minus_reworks - reworks, -2 * wanted.size) } else { 0 },
    unchanged: max(best.unchanged - relabelings, 0),
  }

  for target in [best, lower] {
    for at, kept in pruned(batch, wanted, target) {
      for piece in wanted[at].shells + wanted[at].liners {
        can_reach = score_placing(batch, wanted, at, piece) >= target
        if can_reach or target == best {
          expect (kept.shells + kept.liners).has(piece) == can_reach
        }
      }
    }
  }
}

// Each step gains 1, and they're listed so that a round of pricing only gets one step further.
fn chain(node_count: Size) -> List<Step> {
  List.filled_by(node_count - 1, at => Step { from: at + 1, to: at, loss: -1 })
}

test "prices are found for a chain that needs every round" {
  node_count: Size = each(1, 2, 50)
  expect priced(chain(node_count), node_count)
    == chain(node_count).map(step => Step { ..step, loss: 0 })
}

test "pricing stops if a cycle gains, and not if it only breaks even" {
  expect priced(chain(50) + [Step { from: 0, to: 49, loss: 48 }], 50) is none
  expect priced(chain(50) + [Step { from: 0, to: 49, loss: 49 }], 50) is not none
}
