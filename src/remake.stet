// The measurements that a new piece has to have.
import ./batch { Allowance, Batch, Figure, Layer, Order, Piece }
import ./fit { Window }
import ./plan { Coat, Plan }

// A piece to make for an order. `held` is the coat's other layer, unless that's remade too.
pub data Ticket { order: Size, layer: Layer, fabric: Text, held: Size?, windows: List<Window> }

spec fn is_made_to(ticket: Ticket, piece: Piece) -> Bool {
  piece.layer == ticket.layer
    and piece.fabric == ticket.fabric
    and piece.readings.size == ticket.windows.size
    and every at, window in ticket.windows { window.low <= piece.readings[at] <= window.high }
}

// Whether a new piece is what the order lacks in this layer, beside any piece that it has.
spec fn fills(plan: Plan, order: Size, layer: Layer, piece: Piece) -> Bool {
  Batch { allowances, orders, pieces } = plan.batch
  order < orders.size and piece.layer == layer and match (layer, plan.coats[order]) {
    (:shell, Coat { liner: some(held), .. }) =>
      fit.is_good_coat(allowances, orders[order], piece, pieces[held])
    (:liner, Coat { shell: some(held), .. }) =>
      fit.is_good_coat(allowances, orders[order], pieces[held], piece)
    else => fit.is_as_ordered(allowances, orders[order], piece)
  }
}

// A piece will do exactly when it's made to the ticket, and no range on the ticket is empty.
pub spec fn is_right(plan: Plan, ticket: Ticket) -> Bool {
  ticket.order < plan.coats.size
    and ticket.held
      == (if ticket.layer == :shell {
        plan.coats[ticket.order].liner
      } else {
        plan.coats[ticket.order].shell
      })
    and ticket.windows.size == plan.batch.allowances.size
    and (every window in ticket.windows { window.low <= window.high })
    and every piece: Piece {
      is_made_to(ticket, piece) == fills(plan, ticket.order, ticket.layer, piece)
    }
}

// Whether the coat could end up with this piece, which the plan gives it or is made to its ticket.
spec fn is_supplied(
  plan: Plan,
  tickets: [Ticket],
  order: Size,
  layer: Layer,
  piece: Piece,
) -> Bool {
  order < plan.coats.size and match plan.coats[order].piece(layer) {
    some(given) => piece == plan.batch.pieces[given]
    none => any ticket in tickets {
      ticket.order == order and ticket.layer == layer and is_made_to(ticket, piece)
    }
  }
}

// However the new pieces are sewn within their ranges, every coat then passes.
pub spec fn complete_every_coat(plan: Plan, tickets: [Ticket]) -> Bool {
  every at, order in plan.batch.orders {
    every shell: Piece {
      every liner: Piece {
        if is_supplied(plan, tickets, at, :shell, shell)
            and is_supplied(plan, tickets, at, :liner, liner) {
          fit.is_good_coat(plan.batch.allowances, order, shell, liner)
        }
      }
    }
  }
}

pub fn ticket(plan: Plan, at: Size, layer: Layer) -> Ticket {
  require at < plan.coats.size
  claim result.order == at and result.layer == layer
  claim is_right(plan, result)

  batch = plan.batch
  order = batch.orders[at]
  held = plan.coats[at].piece(layer.other())
  windows = if held is some(piece) {
    windows_beside(batch.allowances, order, batch.pieces[piece])
  } else {
    windows_alone(batch.allowances, order, layer)
  }

  Ticket { order: at, layer, fabric: order.fabric(layer), held, windows }
}

// The readings that meet the order, for a coat that has neither layer.
fn windows_alone(allowances: [Allowance], order: Order, layer: Layer) -> List<Window> {
  require order.cuts.size == allowances.size

  List.filled_by(allowances.size, at => fit.order_window(allowances[at], order.cuts[at], layer))
}

// The readings that meet the order and also fit `held`, which is the coat's other layer.
fn windows_beside(allowances: [Allowance], order: Order, held: Piece) -> List<Window> {
  require order.cuts.size == allowances.size, held.readings.size == allowances.size

  List.filled_by(allowances.size, at => {
    ordered = fit.order_window(allowances[at], order.cuts[at], held.layer.other())
    fitting = fitting_window(allowances[at], held.layer, held.readings[at])
    Window { low: max(ordered.low, fitting.low), high: min(ordered.high, fitting.high) }
  })
}

fn fitting_window(allowance: Allowance, held: Layer, reading: Figure) -> Window {
  match held {
    :shell => Window { low: reading - allowance.max_gap, high: reading - allowance.min_gap }
    :liner => Window { low: reading + allowance.min_gap, high: reading + allowance.max_gap }
  }
}

// Any piece that meets its order is worth holding, since some other layer would complete it. That
// relies on the chart's own layers fitting, which is checked as the chart is read.
pub proof fn held_piece_can_be_completed(
  allowances: [Allowance],
  order: Order,
  held: Piece,
  at: Size,
) {
  require fit.is_as_ordered(allowances, order, held), at < allowances.size
  require fit.allows_gap(allowances[at], order.cuts[at].shell, order.cuts[at].liner)
  claim {
    window = windows_beside(allowances, order, held)[at]
    window.low <= window.high
  }
}

// A new piece in the order's fabric completes the coat exactly when it's within the windows.
pub proof fn remade_piece_completes_the_coat(
  allowances: [Allowance],
  order: Order,
  held: Piece,
  remade: Piece,
) {
  require fit.is_as_ordered(allowances, order, held), remade.readings.size == allowances.size
  require remade.layer != held.layer, remade.fabric == order.fabric(remade.layer)
  claim {
    windows = windows_beside(allowances, order, held)
    (shell, liner) = if held.layer == :shell { (held, remade) } else { (remade, held) }
    fit.is_good_coat(allowances, order, shell, liner) == every at in 0..allowances.size {
      windows[at].low <= remade.readings[at] <= windows[at].high
    }
  }
}
