// The measurements that a new piece has to have.
import ./batch { Allowance, Figure, Layer, Order, Piece }
import ./fit { Window }

// The readings that meet the order, for a coat that has neither layer.
pub fn windows_alone(allowances: [Allowance], order: Order, layer: Layer) -> List<Window> {
  require order.cuts.size == allowances.size

  List.filled_by(allowances.size, at => fit.order_window(allowances[at], order.cuts[at], layer))
}

// The readings that meet the order and also fit `held`, which is the coat's other layer.
pub fn windows_beside(allowances: [Allowance], order: Order, held: Piece) -> List<Window> {
  require order.cuts.size == allowances.size, held.readings.size == allowances.size

  List.filled_by(allowances.size, at => {
    ordered = fit.order_window(allowances[at], order.cuts[at], held.layer.other())
    fitting = fitting_window(allowances[at], held.layer, held.readings[at])
    Window { low: max(ordered.low, fitting.low), high: min(ordered.high, fitting.high) }
  })
}

fn fitting_window(allowance: Allowance, held: Layer, reading: Figure) -> Window {
  match held {
    :shell => Window { low: reading - allowance.max_gap, high: reading - allowance.min_gap }
    :liner => Window { low: reading + allowance.min_gap, high: reading + allowance.max_gap }
  }
}

// Any piece that meets its order is worth holding, since some other layer would complete it. That
// relies on the chart's own layers fitting, which is checked as the chart is read.
pub proof fn held_piece_can_be_completed(
  allowances: [Allowance],
  order: Order,
  held: Piece,
  at: Size,
) {
  require fit.is_as_ordered(allowances, order, held), at < allowances.size
  require fit.allows_gap(allowances[at], order.cuts[at].shell, order.cuts[at].liner)
  claim {
    window = windows_beside(allowances, order, held)[at]
    window.low <= window.high
  }
}

// A new piece in the order's fabric completes the coat exactly when it's within the windows.
pub proof fn remade_piece_completes_the_coat(
  allowances: [Allowance],
  order: Order,
  held: Piece,
  remade: Piece,
) {
  require fit.is_as_ordered(allowances, order, held), remade.readings.size == allowances.size
  require remade.layer != held.layer, remade.fabric == order.fabric(remade.layer)
  claim {
    windows = windows_beside(allowances, order, held)
    (shell, liner) = if held.layer == :shell { (held, remade) } else { (remade, held) }
    fit.is_good_coat(allowances, order, shell, liner) == every at in 0..allowances.size {
      windows[at].low <= remade.readings[at] <= windows[at].high
    }
  }
}
