// What a plan costs the shop. The search scores plans for itself, and this is the check on it.
import ./batch { Batch }
import ./labels
import ./plan { Coat }
import ./sewing

pub spec fn coats_waiting(coats: [Coat]) -> Int {
  coats.count(coat => coat.shell is none or coat.liner is none)
}

spec fn pieces_remade(coats: [Coat]) -> Int {
  coats.count(coat => coat.shell is none) + coats.count(coat => coat.liner is none)
}

spec fn pieces_reworked(batch: Batch, coats: [Coat]) -> Int {
  range_list(0, coats.size).sum(order => sewing.fewest_reworks(batch, order, coats[order]))
}

spec fn needs_label(batch: Batch, slot: Size?, order: Int) -> Bool {
  slot is some(piece) and not labels.is_labeled(batch, piece, order)
}

spec fn pieces_relabeled(batch: Batch, coats: [Coat]) -> Int {
  range_list(0, coats.size).count(order => needs_label(batch, coats[order].shell, order))
    + range_list(0, coats.size).count(order => needs_label(batch, coats[order].liner, order))
}

// The first count that differs decides: coats, then remakes, then reworks, and then relabelings.
pub spec fn is_no_worse(batch: Batch, coats: [Coat], other: [Coat]) -> Bool {
  if coats_waiting(coats) != coats_waiting(other) {
    coats_waiting(coats) < coats_waiting(other)
  } else if pieces_remade(coats) != pieces_remade(other) {
    pieces_remade(coats) < pieces_remade(other)
  } else if pieces_reworked(batch, coats) != pieces_reworked(batch, other) {
    pieces_reworked(batch, coats) < pieces_reworked(batch, other)
  } else {
    pieces_relabeled(batch, coats) <= pieces_relabeled(batch, other)
  }
}

// Less is better, field by field.
pub data Tally { waiting: Int = 0, remakes: Int = 0, reworks: Int = 0, relabelings: Int = 0 }

Tally is Ordered

// `coats` has an item for each order.
pub fn of(batch: Batch, coats: [Coat]) -> Tally {
  claim result.waiting == coats_waiting(coats) and result.remakes == pieces_remade(coats)
  claim result.reworks == pieces_reworked(batch, coats)
  claim result.relabelings == pieces_relabeled(batch, coats)

  var reworks = 0, relabelings = 0
  for order, coat in coats {
    invariant reworks
      == range_list(0, order).sum(done => sewing.fewest_reworks(batch, done, coats[done]))
    invariant relabelings
      == range_list(0, order).count(done => needs_label(batch, coats[done].shell, done))
        + range_list(0, order).count(done => needs_label(batch, coats[done].liner, done))

    reworks += sewing.reworks(batch, order, coat)
    if is_relabeled(batch, coat.shell, order) { relabelings += 1 }
    if is_relabeled(batch, coat.liner, order) { relabelings += 1 }
  }

  Tally {
    waiting: waiting(coats),
    remakes: coats.count(coat => coat.shell is none) + coats.count(coat => coat.liner is none),
    reworks,
    relabelings,
  }
}

// The orders that wait for a remake.
pub fn waiting(coats: [Coat]) -> Int {
  claim result == coats_waiting(coats)

  coats.count(coat => not coat.is_complete())
}

fn is_relabeled(batch: Batch, slot: Size?, order: Size) -> Bool {
  claim result == needs_label(batch, slot, order)

  slot is some(piece) and batch.pieces[piece].label != :order(order)
}
