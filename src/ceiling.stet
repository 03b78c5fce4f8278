// A score that no way to fill a group can beat, so that its search can end there.
import graph
import ./batch { Batch }
import ./fit
import ./grid { Grid }
import ./labels { Pair }
import ./openings { Opening }
import ./plan { Coat }
import ./scores { Score }
import ./sewing

// `hoped` is the score of `matching.ignoring_fit`, which has both the most coats and the most
// placed pieces. Where few layers fit, no plan comes near it.
pub fn of(batch: Batch, group: [Opening], hoped: Score) -> Score {
  as_they_are = most_pairs(batch, group, mended: [])
  mended = if batch.rework is none {
    List<Pair>()
  } else {
    group.flat_map(opening => mended_pairs(batch, opening))
  }

  complete = min(
    hoped.complete,
    if mended.is_empty() { as_they_are } else { most_pairs(batch, group, mended) },
  )

  // An order that isn't complete holds one piece at most.
  placed = min(hoped.placed, group.size + complete)

  // Each coat beyond the pairs that fit as they are needs a rework.
  var reworks = max(complete - as_they_are, 0)
  if (complete, placed) == (hoped.complete, hoped.placed) {
    reworks = max(reworks, -hoped.minus_reworks)
  }

  // Without a rework, an order holds at most one piece with its own label, or it would already have
  // passed.
  unchanged = reworks + group.count(opening => {
    (opening.shells + opening.liners).any(piece => batch.pieces[piece].has_label_of(opening.order))
  })

  min(hoped, Score { complete, placed, minus_reworks: -reworks, unchanged })
}

// The opening's shells and liners that make a coat, where one of them may be reworked.
fn mended_pairs(batch: Batch, opening: Opening) -> List<Pair> {
  var pairs = List<Pair>()
  for own in opening.shells + opening.liners {
    if batch.pieces[own].label != :order(opening.order) { continue }
    is_shell = batch.pieces[own].layer == :shell
    for mate in if is_shell { opening.liners } else { opening.shells } {
      (shell, liner) = if is_shell { (own, mate) } else { (mate, own) }
      if sewing.will_do(batch, opening.order, Coat { shell, liner }, :both) {
        pairs.push(Pair { shell, liner })
      }
    }
  }

  pairs
}

// How many of the group's shells could each have a liner that fits, whatever the orders, or else
// make one of the `mended` pairs.
fn most_pairs(batch: Batch, group: [Opening], mended: [Pair]) -> Int {
  grid = Grid(group)
  Grid { shells, liners, .. } = grid
  first_liner = shells.pieces.size
  var fitting: List<(Int, Int)> =
    mended.map(pair => (Int(shells.numbers[pair.shell]), first_liner + liners.numbers[pair.liner]))
  for one, shell in shells.pieces {
    for other, liner in liners.pieces {
      if fit.fit_together(batch.allowances, batch.pieces[shell], batch.pieces[liner]) {
        fitting.push((one, first_liner + other))
      }
    }
  }

  network = graph.Network.undirected(first_liner + liners.pieces.size, fitting)
    else panic("pairs join known pieces")
  network.maximum_matching().count(mate => mate is not none) / 2
}
