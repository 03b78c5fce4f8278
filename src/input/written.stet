// What it means for a value to be the one that's written in a row. The readers are proved against
// these, since the audit has to trust what was read.
import ../batch { Allowance, Cut, Figure, Label, Layer, Leeway, Leeways, Length, Order, Piece }
import ./names { cut_first_word, cut_last_word, name_key }
import ./row { Row }

pub spec fn is_allowance_in(row: Row, allowance: Allowance) -> Bool {
  row.has_text("measurement", allowance.name)
    and row.has_length("under", allowance.under)
    and row.has_length("over", allowance.over)
    and row.has_length("min_gap", allowance.min_gap)
    and row.has_length("max_gap", allowance.max_gap)
}

pub spec fn is_row_for(row: Row, size_key: Str, layer: Layer) -> Bool {
  row.has_key("size", size_key) and row.has_key("layer", layer.name)
}

// The cuts have these two rows' lengths, which fit each other.
pub spec fn are_cuts_in(shell: Row, liner: Row, allowances: [Allowance], cuts: [Cut]) -> Bool {
  cuts.size == allowances.size and every at, allowance in allowances {
    shell.has_length(allowance.name, cuts[at].shell)
      and liner.has_length(allowance.name, cuts[at].liner)
      and allowance.min_gap <= cuts[at].shell - cuts[at].liner <= allowance.max_gap
  }
}

pub spec fn is_charted(
  chart_rows: [Row],
  allowances: [Allowance],
  size_key: Str,
  cuts: [Cut],
) -> Bool {
  opaque
  any shell in chart_rows {
    any liner in chart_rows {
      is_row_for(shell, size_key, :shell)
        and is_row_for(liner, size_key, :liner)
        and are_cuts_in(shell, liner, allowances, cuts)
    }
  }
}

pub spec fn is_order_in(
  row: Row,
  chart_rows: [Row],
  allowances: [Allowance],
  order: Order,
) -> Bool {
  opaque
  row.has_text("order", order.id)
    and row.has_text("size", order.size)
    and row.has_key("shell_fabric", name_key(order.shell_fabric))
    and row.has_key("liner_fabric", name_key(order.liner_fabric))
    and is_charted(chart_rows, allowances, name_key(order.size), order.cuts)
    and are_alterations(row.items("alterations"), allowances, order.cuts)
}

// All that an alteration has before its amount.
spec fn words_of(text: Str) -> Str { cut_last_word(text).0 }

spec fn names_no_layer(text: Str, allowances: [Allowance]) -> Bool {
  any allowance in allowances { name_key(words_of(text)) == name_key(allowance.name) }
}

// An alteration is for both layers if all its words are a measurement's name. Otherwise it's for
// the layer that its first word names.
pub spec fn is_for(text: Str, allowances: [Allowance], layer: Layer) -> Bool {
  opaque
  names_no_layer(text, allowances) or name_key(cut_first_word(words_of(text)).0) == layer.name
}

// Whether the text, after any layer, is this measurement's name and then this amount with its sign.
pub spec fn is_alteration(text: Str, allowances: [Allowance], at: Int, amount: Figure) -> Bool {
  opaque
  allowance = allowances.get(at) else return false
  Length.read(cut_last_word(text).1) == amount
    and if names_no_layer(text, allowances) {
      name_key(words_of(text)) == name_key(allowance.name)
    } else {
      name_key(cut_first_word(words_of(text)).1) == name_key(allowance.name)
    }
}

// Each alteration that's written is made in the layers that it's for, and no other is. So one
// that's for just the shell never changes the liner, or the other way round.
pub spec fn are_alterations(written: [Text], allowances: [Allowance], cuts: [Cut]) -> Bool {
  opaque
  cuts.size == allowances.size
    and (every text in written {
      (is_for(text, allowances, :shell) or is_for(text, allowances, :liner))
        and any at, cut in cuts {
          (if is_for(text, allowances, :shell) {
            is_alteration(text, allowances, at, cut.shell_alteration)
          })
            and (if is_for(text, allowances, :liner) {
              is_alteration(text, allowances, at, cut.liner_alteration)
            })
        }
    })
    and every at, cut in cuts {
      is_asked_for(written, allowances, :shell, at, cut.shell_alteration)
        and is_asked_for(written, allowances, :liner, at, cut.liner_alteration)
    }
}

spec fn is_asked_for(
  written: [Text],
  allowances: [Allowance],
  layer: Layer,
  at: Int,
  amount: Figure,
) -> Bool {
  amount == 0 or any text in written {
    is_for(text, allowances, layer) and is_alteration(text, allowances, at, amount)
  }
}

// If no alteration of a measurement is for this layer, the layer keeps the chart's length there,
// whatever is asked of the other one.
pub proof fn other_layer_is_left_alone(
  written: [Text],
  allowances: [Allowance],
  cuts: [Cut],
  layer: Layer,
  at: Size,
) {
  require are_alterations(written, allowances, cuts), at < cuts.size
  require every text in written {
    every amount: Figure {
      not (is_for(text, allowances, layer) and is_alteration(text, allowances, at, amount))
    }
  }

  claim cuts[at].intended(layer) == if layer == :shell { cuts[at].shell } else { cuts[at].liner }
}

pub spec fn is_label_in(row: Row, orders: [Order], label: Label) -> Bool {
  match label {
    :order(order) => order < orders.size and row.has_key("label", name_key(orders[order].id))
    :blank => row.has_key("label", "")
    :unknown(name) => row.has_text("label", name)
      and every order in orders { not row.has_key("label", name_key(order.id)) }
  }
}

pub spec fn is_piece_in(row: Row, allowances: [Allowance], orders: [Order], piece: Piece) -> Bool {
  opaque
  row.has_text("piece", piece.id)
    and row.has_key("layer", piece.layer.name)
    and row.has_key("fabric", name_key(piece.fabric))
    and is_label_in(row, orders, piece.label)
    and piece.readings.size == allowances.size
    and every at, allowance in allowances { row.has_length(allowance.name, piece.readings[at]) }
}

pub spec fn is_leeway_in(row: Row, allowance: Allowance, layer: Layer, leeway: Leeway) -> Bool {
  row.has_key("layer", layer.name)
    and row.has_key("measurement", name_key(allowance.name))
    and row.has_length("shorten", leeway.shorten)
    and row.has_length("lengthen", leeway.lengthen)
}

// Each row's limits are its reading's, and a reading with no row can't change.
pub spec fn are_leeways_in(rows: [Row], allowances: [Allowance], leeways: [Leeways]) -> Bool {
  leeways.size == allowances.size
    and (every row in rows {
      any at, both in leeways {
        is_leeway_in(row, allowances[at], :shell, both.shell)
          or is_leeway_in(row, allowances[at], :liner, both.liner)
      }
    })
    and every at, both in leeways {
      (both.shell == Leeway {}
          or any row in rows { is_leeway_in(row, allowances[at], :shell, both.shell) })
        and (both.liner == Leeway {}
          or any row in rows { is_leeway_in(row, allowances[at], :liner, both.liner) })
    }
}
