// The measurements that a new piece has to have.
import ./batch { Allowance, Batch, Layer, Piece }
import ./fit { Window }
import ./plan { Coat, Plan }
import ./ranges

// A piece to make for an order. `mate` is the coat's other layer, unless that's remade too.
pub data Ticket { order: Size, layer: Layer, fabric: Text, mate: Size?, windows: List<Window> }

pub spec fn is_made_to(ticket: Ticket, piece: Piece) -> Bool {
  piece.layer == ticket.layer
    and piece.fabric == ticket.fabric
    and piece.readings.size == ticket.windows.size
    and every at, window in ticket.windows { window.low <= piece.readings[at] <= window.high }
}

// Whether a new piece is what the order lacks in this layer, beside any piece that it has.
spec fn fills(plan: Plan, order: Size, layer: Layer, piece: Piece) -> Bool {
  Batch { allowances, orders, pieces, .. } = plan.batch
  order < orders.size and piece.layer == layer and match (layer, plan.coats[order]) {
    (:shell, Coat { liner: some(mate), .. }) =>
      fit.is_good_coat(allowances, orders[order], piece, pieces[mate])
    (:liner, Coat { shell: some(mate), .. }) =>
      fit.is_good_coat(allowances, orders[order], pieces[mate], piece)
    else => fit.is_as_ordered(allowances, orders[order], piece)
  }
}

// No range on the ticket is empty. Unless the mate is reworked, a piece that's made to the
// ticket will do as things stand, and beside a mate no other will.
pub spec fn is_right(plan: Plan, ticket: Ticket) -> Bool {
  ticket.order < plan.coats.size
    and ticket.mate
      == (if ticket.layer == :shell {
        plan.coats[ticket.order].liner
      } else {
        plan.coats[ticket.order].shell
      })
    and ticket.windows.size == plan.batch.allowances.size
    and (every window in ticket.windows { window.low <= window.high })
    and (is_beside_rework(plan, ticket) or every piece: Piece {
      will_do = fills(plan, ticket.order, ticket.layer, piece)
      if is_made_to(ticket, piece) { will_do } else { ticket.mate is none or not will_do }
    })
}

spec fn is_beside_rework(plan: Plan, ticket: Ticket) -> Bool {
  ticket.mate is some(mate)
    and plan.batch.pieces.get(mate) is some(piece)
    and plan.batch.orders.get(ticket.order) is some(order)
    and not fit.is_as_ordered(plan.batch.allowances, order, piece)
}

// Beside a mate, the ticket asks for the lengths that the coat's ranges have.
pub spec fn has_the_ranges(plan: Plan, ticket: Ticket) -> Bool {
  ticket.order < plan.coats.size
    and ticket.fabric == plan.batch.orders[ticket.order].fabric(ticket.layer)
    and ticket.windows.size == plan.batch.allowances.size
    and (ticket.mate is none or every at, window in ticket.windows {
      window == ranges.of(plan, ticket.order, at).of(ticket.layer)
    })
}

// If these are for one coat's shell and its liner, their ranges only allow gaps that are allowed.
pub spec fn fit_each_other(plan: Plan, shell: Ticket, liner: Ticket) -> Bool {
  if shell.order == liner.order and shell.layer == :shell and liner.layer == :liner {
    every at, allowance in plan.batch.allowances {
      at < shell.windows.size
        and at < liner.windows.size
        and shell.windows[at].low - liner.windows[at].high >= allowance.min_gap
        and shell.windows[at].high - liner.windows[at].low <= allowance.max_gap
    }
  }
}

pub fn ticket(plan: Plan, at: Size, layer: Layer) -> Ticket {
  require at < plan.coats.size, plan.coats[at].piece(layer) is none
  claim result.order == at and result.layer == layer
  claim is_right(plan, result)
  claim has_the_ranges(plan, result)
  claim every window in result.windows { window.has_only_readings() }

  batch = plan.batch
  order = batch.orders[at]
  mate = plan.coats[at].piece(layer.other())
  windows = List.filled_by(batch.allowances.size, index => ranges.of(plan, at, index).of(layer))
  Ticket { order: at, layer, fabric: order.fabric(layer), mate, windows }
}

// Two new layers may have their intended lengths, and are narrowed no more than their fit needs.
// Where an end stops short of the order's allowance, the gap is at its limit, but for rounding.
pub proof fn two_new_layers_waste_no_room(plan: Plan, order: Size, at: Size) {
  require order < plan.coats.size, plan.coats[order] == Coat {}, at < plan.batch.allowances.size
  claim {
    Allowance { under, over, min_gap, max_gap, .. } = plan.batch.allowances[at]
    cut = plan.batch.orders[order].cuts[at]
    shell = ticket(plan, order, :shell).windows[at]
    liner = ticket(plan, order, :liner).windows[at]
    (outer, inner) = (cut.shell + cut.shell_alteration, cut.liner + cut.liner_alteration)
    shell.low <= outer <= shell.high
      and liner.low <= inner <= liner.high
      and (if shell.high < outer + over or liner.low > inner - under {
        shell.high - liner.low >= max_gap - 0.0001
      })
      and (if shell.low > outer - under or liner.high < inner + over {
        shell.low - liner.high <= min_gap + 0.0001
      })
  }
}
