// When a piece meets an order, and when a shell and a liner fit each other.
import ./batch { Allowance, Cut, Layer, Length, Order, Piece, is_reading, show }

// The rule for clearing a coat, written from the spec. It shares nothing with the code below.
pub spec fn is_as_ordered(allowances: [Allowance], order: Order, piece: Piece) -> Bool {
  order.cuts.size == allowances.size
    and piece.readings.size == allowances.size
    and piece.fabric
      == (if piece.layer == :shell { order.shell_fabric } else { order.liner_fabric })
    and every at in 0..allowances.size {
      cut = order.cuts[at]
      charted = if piece.layer == :shell { cut.shell } else { cut.liner }
      alteration = if piece.layer == :shell { cut.shell_alteration } else { cut.liner_alteration }
      error = piece.readings[at] - (charted + alteration)
      -allowances[at].under <= error <= allowances[at].over
    }
}

pub spec fn is_nested(allowances: [Allowance], shell: Piece, liner: Piece) -> Bool {
  shell.readings.size == allowances.size
    and liner.readings.size == allowances.size
    and every at in 0..allowances.size {
      allowances[at].min_gap <= shell.readings[at] - liner.readings[at] <= allowances[at].max_gap
    }
}

pub spec fn is_good_coat(
  allowances: [Allowance],
  order: Order,
  shell: Piece,
  liner: Piece,
) -> Bool {
  shell.layer == :shell
    and liner.layer == :liner
    and is_as_ordered(allowances, order, shell)
    and is_as_ordered(allowances, order, liner)
    and is_nested(allowances, shell, liner)
}

// The lengths from `low` to `high`, including both. There are none if `low` is above `high`.
pub data Window { low: Length, high: Length }

pub fn Window.has(self, length: Length) -> Bool { @low <= length <= @high }

pub spec fn Window.has_only_readings(self) -> Bool { is_reading(@low) and is_reading(@high) }

// The window's lengths that are also from `low` to `high`.
pub fn Window.between(self, low: Length, high: Length) -> Window {
  Window { low: max(@low, low), high: min(@high, high) }
}

pub fn Window.text(self) -> Text { "{show(@low)} to {show(@high)}" }

// The readings that meet one measurement of an order.
pub fn order_window(allowance: Allowance, cut: Cut, layer: Layer) -> Window {
  intended = cut.intended(layer)
  Window { low: intended - allowance.under, high: intended + allowance.over }
}

// The gaps that are allowed between a shell's reading and a liner's.
pub fn gap_window(allowance: Allowance) -> Window {
  Window { low: allowance.min_gap, high: allowance.max_gap }
}

pub fn meets(allowances: [Allowance], order: Order, piece: Piece) -> Bool {
  require order.cuts.size == allowances.size, piece.readings.size == allowances.size
  claim result == is_as_ordered(allowances, order, piece)

  for at, allowance in allowances {
    if not order_window(allowance, order.cuts[at], piece.layer).has(piece.readings[at]) {
      return false
    }
  }

  piece.fabric == order.fabric(piece.layer)
}

pub fn fit_together(allowances: [Allowance], shell: Piece, liner: Piece) -> Bool {
  require shell.readings.size == allowances.size, liner.readings.size == allowances.size
  claim result == is_nested(allowances, shell, liner)

  for at, allowance in allowances {
    if not gap_window(allowance).has(shell.readings[at] - liner.readings[at]) { return false }
  }

  true
}

pub fn clears(allowances: [Allowance], order: Order, shell: Piece, liner: Piece) -> Bool {
  require order.cuts.size == allowances.size
  require shell.readings.size == allowances.size, liner.readings.size == allowances.size
  claim result == is_good_coat(allowances, order, shell, liner)

  shell.layer == :shell
    and liner.layer == :liner
    and meets(allowances, order, shell)
    and meets(allowances, order, liner)
    and fit_together(allowances, shell, liner)
}
