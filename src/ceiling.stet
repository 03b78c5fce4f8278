// A score that no way to fill a group can beat, so that its search can end there.
import graph
import ./batch { Batch }
import ./fit
import ./matching { Score }
import ./openings { Opening }

// `hoped` is the score of `matching.ignoring_fit`, which has both the most coats and the most
// placed pieces. Where few layers fit, no plan comes near it.
pub fn of(batch: Batch, group: [Opening], hoped: Score) -> Score {
  complete = min(hoped.complete, most_pairs(batch, group))

  // An order that isn't complete holds one piece at most.
  placed = min(hoped.placed, group.size + complete)

  // So does any order, of the pieces with its own label, or it would already have passed.
  unchanged = group.count(opening => {
    (opening.shells + opening.liners).any(
      piece => batch.pieces[piece].label == :order(opening.order)
    )
  })

  min(hoped, Score { complete, placed, unchanged })
}

// How many of the group's shells could each have a liner that fits, whatever the orders.
fn most_pairs(batch: Batch, group: [Opening]) -> Int {
  shells = Set.of(group.flat_map(opening => opening.shells)).keys()
  liners = Set.of(group.flat_map(opening => opening.liners)).keys()
  var fitting = List<(Int, Int)>()
  for one, shell in shells {
    for other, liner in liners {
      if fit.fit_together(batch.allowances, batch.pieces[shell], batch.pieces[liner]) {
        fitting.push((one, shells.size + other))
      }
    }
  }

  network = graph.Network.undirected(shells.size + liners.size, fitting)
    else panic("pairs join known pieces")
  network.maximum_matching().count(mate => mate is not none) / 2
}
