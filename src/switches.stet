// Labels that were switched between two pieces.
import ./batch { Batch, Layer }
import ./labels
import ./plan { Coat }

// If `order` gets a piece with another order's label, and that order gets one with this label in
// return, returns the second piece.
pub fn partner(batch: Batch, coats: [Coat], order: Size, layer: Layer) -> Size? {
  other = try taken_from(batch, coats, order, layer)
  if taken_from(batch, coats, other, layer) == order { coats[other].piece(layer) } else { none }
}

// The other order whose label is on the piece that `order` gets.
fn taken_from(batch: Batch, coats: [Coat], order: Size, layer: Layer) -> Size? {
  :order(labeled) = batch.pieces[try coats[order].piece(layer)].label else return none
  if labeled == order { none } else { labeled }
}

// Among alike orders, the search may pass labels around a long ring where plain switches would do.
// This trades pieces to bring those switches out. It adds no relabeling and no remake.
pub fn untangle(batch: Batch, edit coats: List<Coat>) {
  by_label = labels.pieces_by_label(batch)
  var holders = plan.holders_of(batch, coats)
  for order in 0..coats.size {
    for layer in Layer.all {
      giver = taken_from(batch, coats, order, layer) else continue
      present = coats[giver].piece(layer) else continue
      if batch.pieces[present].label == :order(giver) { continue }
      if partner(batch, coats, giver, layer) is not none { continue }

      // Look for a piece with this order's label that `giver` could have in return.
      for returned in by_label[order] {
        holder = holders[returned] else continue
        if batch.pieces[returned].layer != layer { continue }
        if partner(batch, coats, holder, layer) is not none { continue }
        if not can_take(batch, coats[giver], giver, returned) { continue }
        if not can_take(batch, coats[holder], holder, present) { continue }
        coats[giver] = coats[giver].using(layer, returned)
        coats[holder] = coats[holder].using(layer, present)
        holders[returned] = giver
        holders[present] = holder
        break
      }
    }
  }
}

fn can_take(batch: Batch, coat: Coat, order: Size, piece: Size) -> Bool {
  plan.is_sound_coat(batch, order, coat.using(batch.pieces[piece].layer, piece))
}
