// Pieces that a search has left out of its plan.
import ./batch { Batch }
import ./plan { Coat, is_in }
import ./tally

// The order lacks the piece's layer, and could have this piece beside any that it has.
spec fn would_do(batch: Batch, piece: Size, order: Size, coat: Coat) -> Bool {
  piece < batch.pieces.size and match batch.pieces[piece].layer {
    :shell => coat.shell is none and plan.is_sound(batch, order, Coat { ..coat, shell: piece })
    :liner => coat.liner is none and plan.is_sound(batch, order, Coat { ..coat, liner: piece })
  }
}

spec fn is_used(coats: [Coat], piece: Size) -> Bool {
  any coat in coats { is_in(piece, coat) }
}

spec fn is_of_no_use(batch: Batch, coats: [Coat], piece: Size) -> Bool {
  every order, coat in coats { not would_do(batch, piece, order, coat) }
}

// No layer is remade while a piece that would do is set aside.
pub spec fn wastes_no_piece(batch: Batch, coats: [Coat]) -> Bool {
  every piece in 0..batch.pieces.size { is_used(coats, piece) or is_of_no_use(batch, coats, piece) }
}

// Gives each unused piece to the first order that it would do for. The best plan has no such piece,
// but one from a search that stopped early may.
pub fn place(batch: Batch, edit coats: List<Coat>) {
  require coats.size == batch.orders.size
  claim terminates
  claim wastes_no_piece(batch, coats)
  claim tally.is_no_worse(batch, coats, old coats)

  for piece, holder in plan.holders_of(batch, coats) {
    // Coats only gain pieces, so one that was of no use earlier stays so.
    invariant every order, coat in old coats {
      (coat.shell is none or coats[order].shell == coat.shell)
        and (coat.liner is none or coats[order].liner == coat.liner)
    }

    if holder is not none { continue }
    order = first_taker(batch, coats, piece) else continue
    coats[order] = coats[order].using(batch.pieces[piece].layer, piece)
  }
}

fn first_taker(batch: Batch, coats: [Coat], piece: Size) -> Size? {
  require coats.size == batch.orders.size, piece < batch.pieces.size
  claim match result {
    some(order) => order < coats.size and would_do(batch, piece, order, coats[order])
    none => is_of_no_use(batch, coats, piece)
  }

  layer = batch.pieces[piece].layer
  for order, coat in coats {
    if coat.piece(layer) is none and plan.is_sound_coat(batch, order, coat.using(layer, piece)) {
      return order
    }
  }

  none
}
