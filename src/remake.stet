// The measurements that a new piece has to have.
import ./batch { Allowance, Batch, Cut, Figure, Layer, Length, Order, Piece }
import ./fit { Window }
import ./plan { Coat, Plan }

// A piece to make for an order. `held` is the coat's other layer, unless that's remade too.
pub data Ticket { order: Size, layer: Layer, fabric: Text, held: Size?, windows: List<Window> }

spec fn is_made_to(ticket: Ticket, piece: Piece) -> Bool {
  piece.layer == ticket.layer
    and piece.fabric == ticket.fabric
    and piece.readings.size == ticket.windows.size
    and every at, window in ticket.windows { window.low <= piece.readings[at] <= window.high }
}

// Whether a new piece is what the order lacks in this layer, beside any piece that it has.
spec fn fills(plan: Plan, order: Size, layer: Layer, piece: Piece) -> Bool {
  Batch { allowances, orders, pieces, .. } = plan.batch
  order < orders.size and piece.layer == layer and match (layer, plan.coats[order]) {
    (:shell, Coat { liner: some(held), .. }) =>
      fit.is_good_coat(allowances, orders[order], piece, pieces[held])
    (:liner, Coat { shell: some(held), .. }) =>
      fit.is_good_coat(allowances, orders[order], pieces[held], piece)
    else => fit.is_as_ordered(allowances, orders[order], piece)
  }
}

// A piece that's made to the ticket will do, and beside a held piece no other will. No range on the
// ticket is empty.
pub spec fn is_right(plan: Plan, ticket: Ticket) -> Bool {
  ticket.order < plan.coats.size
    and ticket.held
      == (if ticket.layer == :shell {
        plan.coats[ticket.order].liner
      } else {
        plan.coats[ticket.order].shell
      })
    and ticket.windows.size == plan.batch.allowances.size
    and (every window in ticket.windows { window.low <= window.high })
    and every piece: Piece {
      will_do = fills(plan, ticket.order, ticket.layer, piece)
      if is_made_to(ticket, piece) { will_do } else { ticket.held is none or not will_do }
    }
}

// If these are for one coat's shell and its liner, their ranges only allow gaps that are allowed.
pub spec fn fit_each_other(plan: Plan, shell: Ticket, liner: Ticket) -> Bool {
  if shell.order == liner.order and shell.layer == :shell and liner.layer == :liner {
    every at, allowance in plan.batch.allowances {
      at < shell.windows.size
        and at < liner.windows.size
        and shell.windows[at].low - liner.windows[at].high >= allowance.min_gap
        and shell.windows[at].high - liner.windows[at].low <= allowance.max_gap
    }
  }
}

// Whether the coat could end up with this piece, which the plan gives it or is made to its ticket.
spec fn is_supplied(
  plan: Plan,
  tickets: [Ticket],
  order: Size,
  layer: Layer,
  piece: Piece,
) -> Bool {
  order < plan.coats.size and match plan.coats[order].piece(layer) {
    some(given) => piece == plan.batch.pieces[given]
    none => any ticket in tickets {
      ticket.order == order and ticket.layer == layer and is_made_to(ticket, piece)
    }
  }
}

// However the new pieces are sewn within their ranges, every coat then passes.
pub spec fn complete_every_coat(plan: Plan, tickets: [Ticket]) -> Bool {
  every at, order in plan.batch.orders {
    every shell: Piece {
      every liner: Piece {
        if is_supplied(plan, tickets, at, :shell, shell)
            and is_supplied(plan, tickets, at, :liner, liner) {
          fit.is_good_coat(plan.batch.allowances, order, shell, liner)
        }
      }
    }
  }
}

pub fn ticket(plan: Plan, at: Size, layer: Layer) -> Ticket {
  require at < plan.coats.size
  claim result.order == at and result.layer == layer
  claim is_right(plan, result)

  batch = plan.batch
  order = batch.orders[at]
  held = plan.coats[at].piece(layer.other())
  windows = if held is some(piece) {
    windows_beside(batch.allowances, order, batch.pieces[piece])
  } else {
    windows_alone(batch.allowances, order, layer)
  }

  Ticket { order: at, layer, fabric: order.fabric(layer), held, windows }
}

// The readings for a coat that has neither layer. The two are sewn separately, so each reading here
// meets the order and also fits all of the other layer's.
fn windows_alone(allowances: [Allowance], order: Order, layer: Layer) -> List<Window> {
  require order.cuts.size == allowances.size

  List.filled_by(allowances.size, at => shared_window(allowances[at], order.cuts[at], layer))
}

// The gap grows toward the top of the shell's window and the bottom of the liner's, and shrinks
// toward their other ends.
fn shared_window(allowance: Allowance, cut: Cut, layer: Layer) -> Window {
  gap = cut.intended(:shell) - cut.intended(:liner)
  (to_grow, to_shrink) = (allowance.max_gap - gap, gap - allowance.min_gap)
  (below, above) = if layer == :shell { (to_shrink, to_grow) } else { (to_grow, to_shrink) }
  Window {
    low: cut.intended(layer) - share(below, limit: allowance.under, other_limit: allowance.over),
    high: cut.intended(layer) + share(above, limit: allowance.over, other_limit: allowance.under),
  }
}

// One end gets half of the room, or all that the other end can't use, up to its own limit.
fn share(room: Length, limit: Length, other_limit: Length) -> Length {
  min(limit, max(room.div(2, :down), room - other_limit))
}

// The readings that meet the order and also fit `held`, which is the coat's other layer.
fn windows_beside(allowances: [Allowance], order: Order, held: Piece) -> List<Window> {
  require order.cuts.size == allowances.size, held.readings.size == allowances.size

  List.filled_by(allowances.size, at => {
    ordered = fit.order_window(allowances[at], order.cuts[at], held.layer.other())
    fitting = fitting_window(allowances[at], held.layer, held.readings[at])
    Window { low: max(ordered.low, fitting.low), high: min(ordered.high, fitting.high) }
  })
}

fn fitting_window(allowance: Allowance, held: Layer, reading: Figure) -> Window {
  match held {
    :shell => Window { low: reading - allowance.max_gap, high: reading - allowance.min_gap }
    :liner => Window { low: reading + allowance.min_gap, high: reading + allowance.max_gap }
  }
}

// Any piece that meets its order is worth holding, since some other layer would complete it. That
// relies on the chart's own layers fitting, which is checked as the chart is read.
pub proof fn held_piece_can_be_completed(
  allowances: [Allowance],
  order: Order,
  held: Piece,
  at: Size,
) {
  require fit.is_as_ordered(allowances, order, held), at < allowances.size
  require fit.allows_gap(allowances[at], order.cuts[at].shell, order.cuts[at].liner)
  claim {
    window = windows_beside(allowances, order, held)[at]
    window.low <= window.high
  }
}

// A new piece in the order's fabric completes the coat exactly when it's within the windows.
pub proof fn remade_piece_completes_the_coat(
  allowances: [Allowance],
  order: Order,
  held: Piece,
  remade: Piece,
) {
  require fit.is_as_ordered(allowances, order, held), remade.readings.size == allowances.size
  require remade.layer != held.layer, remade.fabric == order.fabric(remade.layer)
  claim {
    windows = windows_beside(allowances, order, held)
    (shell, liner) = if held.layer == :shell { (held, remade) } else { (remade, held) }
    fit.is_good_coat(allowances, order, shell, liner) == every at in 0..allowances.size {
      windows[at].low <= remade.readings[at] <= windows[at].high
    }
  }
}

// Two new layers may have their intended lengths, and are held no tighter than their fit needs.
// Where an end stops short of the order's allowance, the gap is at its limit, but for rounding.
pub proof fn two_new_layers_waste_no_room(plan: Plan, order: Size, at: Size) {
  require order < plan.coats.size, plan.coats[order] == Coat {}, at < plan.batch.allowances.size
  claim {
    Allowance { under, over, min_gap, max_gap, .. } = plan.batch.allowances[at]
    cut = plan.batch.orders[order].cuts[at]
    shell = ticket(plan, order, :shell).windows[at]
    liner = ticket(plan, order, :liner).windows[at]
    (outer, inner) = (cut.shell + cut.alteration, cut.liner + cut.alteration)
    shell.low <= outer <= shell.high
      and liner.low <= inner <= liner.high
      and (if shell.high < outer + over or liner.low > inner - under {
        shell.high - liner.low >= max_gap - 0.0001
      })
      and (if shell.low > outer - under or liner.high < inner + over {
        shell.low - liner.high <= min_gap + 0.0001
      })
  }
}
