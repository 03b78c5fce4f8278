// Labels that were switched between two pieces.
import ./batch { Batch, Layer, Piece }
import ./fit
import ./labels
import ./openings { Opening }
import ./plan { Coat, Plan }
import ./sewing

// A piece, and the order that it would go to.
pub data Move { piece: Size, order: Size }

// The plain switches between orders that don't pass: two pieces of one layer, where each fails the
// order on its own label and meets the order on the other's.
pub fn plain(batch: Batch, failing: [Opening]) -> List<[Move; 2]> {
  by_label = labels.pieces_by_label(batch)

  // For each order, the pieces that carry its label and fail it.
  var strays = List.filled(batch.orders.size, List<Size>())
  for opening in failing {
    strays[opening.order] =
      by_label[opening.order].filter(piece => not meets(batch, opening.order, piece))
  }

  var found = List<[Move; 2]>()
  for opening in failing {
    for wanted in opening.shells + opening.liners {
      :order(other) = batch.pieces[wanted].label else continue
      if other <= opening.order or not strays[other].has(wanted) { continue }
      for given in strays[opening.order] {
        if batch.pieces[given].layer == batch.pieces[wanted].layer and meets(batch, other, given) {
          found.push([
            Move { piece: wanted, order: opening.order },
            Move { piece: given, order: other },
          ])
        }
      }
    }
  }

  found
}

fn meets(batch: Batch, order: Size, piece: Size) -> Bool {
  fit.meets(batch.allowances, batch.orders[order], batch.pieces[piece])
}

spec fn goes_to_label_of(batch: Batch, coats: [Coat], piece: Int, other: Int) -> Bool {
  batch.pieces.get(other) is some(Piece { label: :order(order), .. })
    and order < coats.size
    and plan.is_in(piece, coats[order])
}

// Two pieces of one layer, where each goes to the order on the other's label.
pub spec fn look_switched(plan: Plan, one: Int, other: Int) -> Bool {
  0 <= one < plan.batch.pieces.size
    and 0 <= other < plan.batch.pieces.size
    and one != other
    and plan.batch.pieces[one].layer == plan.batch.pieces[other].layer
    and goes_to_label_of(plan.batch, plan.coats, one, other)
    and goes_to_label_of(plan.batch, plan.coats, other, one)
}

// The piece whose label looks switched with this one's, if there is one.
pub fn switched_with(plan: Plan, piece: Size) -> Size? {
  require piece < plan.batch.pieces.size
  claim if result is some(other) { look_switched(plan, piece, other) }
  claim every other in 0..plan.batch.pieces.size {
    if look_switched(plan, piece, other) { result == other }
  }

  partner(plan.batch, plan.coats, try plan.holders[piece], plan.batch.pieces[piece].layer)
}

// If `order` gets a piece with another order's label, and that order gets one with this label in
// return, returns the second piece.
fn partner(batch: Batch, coats: [Coat], order: Size, layer: Layer) -> Size? {
  other = try taken_from(batch, coats, order, layer)
  if taken_from(batch, coats, other, layer) == order { coats[other].piece(layer) } else { none }
}

// The other order whose label is on the piece that `order` gets.
fn taken_from(batch: Batch, coats: [Coat], order: Size, layer: Layer) -> Size? {
  :order(labeled) = batch.pieces[try coats[order].piece(layer)].label else return none
  if labeled == order { none } else { labeled }
}

// Among alike orders, the search may pass labels around a long ring where switches would do.
// This trades pieces to bring those switches out, even ones that aren't plain. It adds no
// relabeling, rework or remake, and undoes no switch.
pub fn untangle(batch: Batch, edit coats: List<Coat>) {
  by_label = labels.pieces_by_label(batch)
  var holders = plan.holders_of(batch, coats)
  for order in 0..coats.size {
    for layer in Layer.all {
      giver = taken_from(batch, coats, order, layer) else continue
      present = coats[giver].piece(layer) else continue
      if batch.pieces[present].has_label_of(giver) { continue }
      if partner(batch, coats, giver, layer) is not none { continue }

      // Look for a piece with this order's label that `giver` could have in return. It can't be in
      // a switch now, since that would be with this order, whose piece has the giver's label.
      for returned in by_label[order] {
        holder = holders[returned] else continue
        if batch.pieces[returned].layer != layer { continue }
        if not can_take(batch, coats[giver], giver, returned) { continue }
        if not can_take(batch, coats[holder], holder, present) { continue }
        added = reworks_added(batch, coats[giver], giver, returned)
          + reworks_added(batch, coats[holder], holder, present)
        if added > 0 { continue }
        coats[giver] = coats[giver].using(layer, returned)
        coats[holder] = coats[holder].using(layer, present)
        holders[returned] = giver
        holders[present] = holder
        break
      }
    }
  }
}

fn can_take(batch: Batch, coat: Coat, order: Size, piece: Size) -> Bool {
  plan.is_sound_coat(batch, order, coat.using(batch.pieces[piece].layer, piece))
}

fn reworks_added(batch: Batch, coat: Coat, order: Size, piece: Size) -> Int {
  sewing.reworks(batch, order, coat.using(batch.pieces[piece].layer, piece))
    - sewing.reworks(batch, order, coat)
}
