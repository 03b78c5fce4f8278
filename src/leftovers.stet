// Pieces that a search has left out of its plan.
import ./batch { Batch }
import ./plan { Coat, is_in }

// The order lacks the piece's layer, and could have this piece beside any that it has.
spec fn would_do(batch: Batch, piece: Size, order: Size, coat: Coat) -> Bool {
  piece < batch.pieces.size and match batch.pieces[piece].layer {
    :shell => coat.shell is none and plan.is_sound(batch, order, Coat { ..coat, shell: piece })
    :liner => coat.liner is none and plan.is_sound(batch, order, Coat { ..coat, liner: piece })
  }
}

// No layer is remade while a piece that would do is set aside.
pub spec fn wastes_no_piece(batch: Batch, coats: [Coat]) -> Bool {
  every piece in 0..batch.pieces.size {
    (any coat in coats { is_in(piece, coat) })
      or every order, coat in coats { not would_do(batch, piece, order, coat) }
  }
}
