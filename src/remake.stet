// The measurements that a new piece has to have.
import ./batch { Allowance, Batch, Cut, Layer, Length, Order, Piece }
import ./fit { Window }
import ./rework { Job, is_reworked_to }
import ./plan { Coat, Plan }
import ./ranges
import ./sewing

// A piece to make for an order. `held` is the coat's other layer, unless that's remade too.
pub data Ticket { order: Size, layer: Layer, fabric: Text, held: Size?, windows: List<Window> }

spec fn is_made_to(ticket: Ticket, piece: Piece) -> Bool {
  piece.layer == ticket.layer
    and piece.fabric == ticket.fabric
    and piece.readings.size == ticket.windows.size
    and every at, window in ticket.windows { window.low <= piece.readings[at] <= window.high }
}

// Whether a new piece is what the order lacks in this layer, beside any piece that it has.
spec fn fills(plan: Plan, order: Size, layer: Layer, piece: Piece) -> Bool {
  Batch { allowances, orders, pieces, .. } = plan.batch
  order < orders.size and piece.layer == layer and match (layer, plan.coats[order]) {
    (:shell, Coat { liner: some(held), .. }) =>
      fit.is_good_coat(allowances, orders[order], piece, pieces[held])
    (:liner, Coat { shell: some(held), .. }) =>
      fit.is_good_coat(allowances, orders[order], pieces[held], piece)
    else => fit.is_as_ordered(allowances, orders[order], piece)
  }
}

// No range on the ticket is empty. Unless the held piece is reworked, a piece that's made to the
// ticket will do as things stand, and beside a held piece no other will.
pub spec fn is_right(plan: Plan, ticket: Ticket) -> Bool {
  ticket.order < plan.coats.size
    and ticket.held
      == (if ticket.layer == :shell {
        plan.coats[ticket.order].liner
      } else {
        plan.coats[ticket.order].shell
      })
    and ticket.windows.size == plan.batch.allowances.size
    and (every window in ticket.windows { window.low <= window.high })
    and (is_beside_rework(plan, ticket) or every piece: Piece {
      will_do = fills(plan, ticket.order, ticket.layer, piece)
      if is_made_to(ticket, piece) { will_do } else { ticket.held is none or not will_do }
    })
}

spec fn is_beside_rework(plan: Plan, ticket: Ticket) -> Bool {
  ticket.held is some(held)
    and plan.batch.pieces.get(held) is some(piece)
    and plan.batch.orders.get(ticket.order) is some(order)
    and not fit.is_as_ordered(plan.batch.allowances, order, piece)
}

// Beside a held piece, the ticket asks for the lengths that the coat's ranges have.
pub spec fn has_the_ranges(plan: Plan, ticket: Ticket) -> Bool {
  ticket.order < plan.coats.size
    and ticket.fabric == plan.batch.orders[ticket.order].fabric(ticket.layer)
    and ticket.windows.size == plan.batch.allowances.size
    and (ticket.held is none or every at, window in ticket.windows {
      window == ranges.of(plan, ticket.order, at).of(ticket.layer)
    })
}

// If these are for one coat's shell and its liner, their ranges only allow gaps that are allowed.
pub spec fn fit_each_other(plan: Plan, shell: Ticket, liner: Ticket) -> Bool {
  if shell.order == liner.order and shell.layer == :shell and liner.layer == :liner {
    every at, allowance in plan.batch.allowances {
      at < shell.windows.size
        and at < liner.windows.size
        and shell.windows[at].low - liner.windows[at].high >= allowance.min_gap
        and shell.windows[at].high - liner.windows[at].low <= allowance.max_gap
    }
  }
}

// Whether the coat could end up with this piece. It's the one that the plan gives it, reworked if
// it has a job, or else it's made to the coat's ticket.
spec fn is_supplied(
  plan: Plan,
  reworks: [Job],
  tickets: [Ticket],
  order: Size,
  layer: Layer,
  piece: Piece,
) -> Bool {
  order < plan.coats.size and match plan.coats[order].piece(layer) {
    some(given) => if any job in reworks { job.piece == given } {
      any job in reworks {
        job.piece == given and is_reworked_to(job, plan.batch.pieces[given], piece)
      }
    } else {
      piece == plan.batch.pieces[given]
    }
    none => any ticket in tickets {
      ticket.order == order and ticket.layer == layer and is_made_to(ticket, piece)
    }
  }
}

// However the pieces are sewn within their ranges, every coat then passes.
pub spec fn complete_every_coat(plan: Plan, reworks: [Job], tickets: [Ticket]) -> Bool {
  every at, order in plan.batch.orders {
    every shell: Piece {
      every liner: Piece {
        if is_supplied(plan, reworks, tickets, at, :shell, shell)
            and is_supplied(plan, reworks, tickets, at, :liner, liner) {
          fit.is_good_coat(plan.batch.allowances, order, shell, liner)
        }
      }
    }
  }
}

pub fn ticket(plan: Plan, at: Size, layer: Layer) -> Ticket {
  require at < plan.coats.size, plan.coats[at].piece(layer) is none
  claim result.order == at and result.layer == layer
  claim is_right(plan, result)
  claim has_the_ranges(plan, result)
  claim every window in result.windows { window.has_only_readings() }

  batch = plan.batch
  order = batch.orders[at]
  held = plan.coats[at].piece(layer.other())
  windows = List.filled_by(batch.allowances.size, index => ranges.of(plan, at, index).of(layer))
  Ticket { order: at, layer, fabric: order.fabric(layer), held, windows }
}

// Any piece that meets its order is worth holding, since some other layer would complete it. That
// relies on the order's intended lengths fitting, which is checked as the files are read.
pub proof fn held_piece_can_be_completed(batch: Batch, order: Size, held: Size) {
  require order < batch.orders.size, held < batch.pieces.size
  require fit.is_as_ordered(batch.allowances, batch.orders[order], batch.pieces[held])
  claim sewing.can_be_finished(
    batch,
    order,
    Coat {}.using(batch.pieces[held].layer, held),
    :neither,
  )

  spec coat = Coat {}.using(batch.pieces[held].layer, held)
  prove every at in 0..batch.allowances.size {
    sewing.can_be_finished_at(batch, order, coat, :neither, at)
  } by {
    // A mate that's off its intended length by as much as this piece fits it.
    cut = batch.orders[order].cuts[at]
    error = batch.pieces[held].readings[at] - cut.intended(batch.pieces[held].layer)
    prove sewing.may_end_at(
      batch,
      order,
      :shell,
      coat.shell,
      at,
      false,
      cut.intended(:shell) + error,
    )
    prove sewing.may_end_at(
      batch,
      order,
      :liner,
      coat.liner,
      at,
      false,
      cut.intended(:liner) + error,
    )
  }
}

// Beside a piece that meets the order, a new one in the order's fabric completes the coat exactly
// when it's within the windows.
pub proof fn remade_piece_completes_the_coat(plan: Plan, at: Size, piece: Size, remade: Piece) {
  require at < plan.coats.size, plan.coats[at] == Coat {}.using(remade.layer.other(), piece)
  require fit.is_as_ordered(plan.batch.allowances, plan.batch.orders[at], plan.batch.pieces[piece])
  require remade.readings.size == plan.batch.allowances.size
  require remade.fabric == plan.batch.orders[at].fabric(remade.layer)
  claim {
    Batch { allowances, orders, pieces, .. } = plan.batch
    windows = ticket(plan, at, remade.layer).windows
    (shell, liner) = if remade.layer == :liner {
      (pieces[piece], remade)
    } else {
      (remade, pieces[piece])
    }

    fit.is_good_coat(allowances, orders[at], shell, liner)
      == every index, window in windows { window.low <= remade.readings[index] <= window.high }
  }
}

// Two new layers may have their intended lengths, and are held no tighter than their fit needs.
// Where an end stops short of the order's allowance, the gap is at its limit, but for rounding.
pub proof fn two_new_layers_waste_no_room(plan: Plan, order: Size, at: Size) {
  require order < plan.coats.size, plan.coats[order] == Coat {}, at < plan.batch.allowances.size
  claim {
    Allowance { under, over, min_gap, max_gap, .. } = plan.batch.allowances[at]
    cut = plan.batch.orders[order].cuts[at]
    shell = ticket(plan, order, :shell).windows[at]
    liner = ticket(plan, order, :liner).windows[at]
    (outer, inner) = (cut.shell + cut.shell_alteration, cut.liner + cut.liner_alteration)
    shell.low <= outer <= shell.high
      and liner.low <= inner <= liner.high
      and (if shell.high < outer + over or liner.low > inner - under {
        shell.high - liner.low >= max_gap - 0.0001
      })
      and (if shell.low > outer - under or liner.high < inner + over {
        shell.low - liner.high <= min_gap + 0.0001
      })
  }
}
