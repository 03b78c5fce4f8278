// What the labels say, before anything is changed.
import ./batch { Batch, Length, Order, Piece }
import ./fit

// A shell and a liner, by their positions in the batch.
pub data Pair { shell: Size, liner: Size }

pub spec fn is_labeled(batch: Batch, piece: Int, order: Int) -> Bool {
  0 <= piece < batch.pieces.size and batch.pieces[piece].label is :order(named) and named == order
}

pub spec fn passes_as_labeled(batch: Batch, order: Int, shell: Int, liner: Int) -> Bool {
  0 <= order < batch.orders.size
    and is_labeled(batch, shell, order)
    and is_labeled(batch, liner, order)
    and fit.is_good_coat(
      batch.allowances,
      batch.orders[order],
      batch.pieces[shell],
      batch.pieces[liner],
    )
}

pub spec fn has_passing_coat(batch: Batch, order: Int) -> Bool {
  any shell in 0..batch.pieces.size {
    any liner in 0..batch.pieces.size { passes_as_labeled(batch, order, shell, liner) }
  }
}

// The shop can ship all that it has, going by the labels alone. Every order has a coat that passes,
// and every piece is the only one of its layer with some order's label.
pub spec fn can_all_ship(batch: Batch) -> Bool {
  (every order in 0..batch.orders.size { has_passing_coat(batch, order) })
    and every at, piece in batch.pieces {
      piece.label is :order(order) and every other in 0..batch.pieces.size {
        if is_labeled(batch, other, order) and batch.pieces[other].layer == piece.layer {
          other == at
        }
      }
    }
}

// For each order, the pieces that carry its label.
pub type ByLabel = List<List<Size>>

pub fn pieces_by_label(batch: Batch) -> ByLabel {
  claim result.size == batch.orders.size
  claim every order, pieces in result {
    every piece in pieces { is_labeled(batch, piece, order) }
  }

  claim every at, piece in batch.pieces {
    if piece.label is :order(order) { result[order].has(at) }
  }

  var by_label = List.filled(batch.orders.size, List<Size>())
  for at, piece in batch.pieces {
    if piece.label is :order(order) { by_label[order].push(at) }
  }

  by_label
}

// For each order, the coat that already passes under its label, if there is one.
pub fn passing_coats(batch: Batch) -> List<Pair?> {
  claim result.size == batch.orders.size
  claim every order, coat in result {
    if coat is some(pair) { passes_as_labeled(batch, order, pair.shell, pair.liner) }
  }

  claim every order, coat in result {
    every shell in 0..batch.pieces.size {
      every liner in 0..batch.pieces.size {
        if passes_as_labeled(batch, order, shell, liner) { coat is not none }
      }
    }
  }

  var coats = List<Pair?>()
  for order, pieces in pieces_by_label(batch) {
    coats.push(closest_pair(batch, batch.orders[order], pieces))
  }

  coats
}

// A label can be on several pieces. The pair nearest the order is the likeliest to be its own.
fn closest_pair(batch: Batch, order: Order, pieces: [Size]) -> Pair? {
  require order.cuts.size == batch.allowances.size, pieces.all(piece => piece < batch.pieces.size)
  claim if result is some(pair) {
    pieces.has(pair.shell)
      and pieces.has(pair.liner)
      and fit.is_good_coat(
        batch.allowances,
        order,
        batch.pieces[pair.shell],
        batch.pieces[pair.liner],
      )
  }

  claim every shell in pieces {
    every liner in pieces {
      if fit.is_good_coat(batch.allowances, order, batch.pieces[shell], batch.pieces[liner]) {
        result is not none
      }
    }
  }

  var closest: Pair? = none, least: Length = 0
  for shell in pieces {
    for liner in pieces {
      if not fit.clears(batch.allowances, order, batch.pieces[shell], batch.pieces[liner]) {
        continue
      }

      distance = deviation(order, batch.pieces[shell]) + deviation(order, batch.pieces[liner])
      if closest is none or distance < least {
        closest = Pair { shell, liner }
        least = distance
      }
    }
  }

  closest
}

fn deviation(order: Order, piece: Piece) -> Length {
  var total: Length = 0
  for at, cut in order.cuts {
    total += (piece.readings[at] - cut.intended(piece.layer)).abs()
  }

  total
}
