// What sewing can do for a coat: the lengths that its layers can reach, and the pieces that
// have to be reworked.
import ./batch { Allowance, Batch, Layer, Leeway, Length }
import ./fit { Window }
import ./plan { Coat }

// Whether the order's layer could meet it with this length in one measurement. A new piece can be
// made to any length. One that's in the batch has its reading, unless it's reworked, which is only
// done for the order on its label.
pub spec fn may_end_at(
  batch: Batch,
  order: Int,
  layer: Layer,
  slot: Size?,
  at: Int,
  is_reworked: Bool,
  length: Length,
) -> Bool {
  if not (0 <= order < batch.orders.size and 0 <= at < batch.allowances.size) { return false }
  cut = batch.orders[order].cuts[at]
  charted = if layer == :shell { cut.shell } else { cut.liner }
  alteration = if layer == :shell { cut.shell_alteration } else { cut.liner_alteration }
  error = length - (charted + alteration)
  if error < -batch.allowances[at].under or error > batch.allowances[at].over { return false }
  given = slot else return true
  piece = batch.pieces.get(given) else return false
  if length == piece.readings[at] { return true }
  leeways = batch.rework else return false
  leeway = if layer == :shell { leeways[at].shell } else { leeways[at].liner }
  is_reworked
    and piece.label is :order(named)
    and named == order
    and -leeway.shorten <= length - piece.readings[at] <= leeway.lengthen
}

// Whether the coat could be finished, if just the layers in `change` may be reworked.
pub spec fn can_be_finished(batch: Batch, order: Int, coat: Coat, change: Change) -> Bool {
  every at in 0..batch.allowances.size { can_be_finished_at(batch, order, coat, change, at) }
}

pub spec fn can_be_finished_at(
  batch: Batch,
  order: Int,
  coat: Coat,
  change: Change,
  at: Int,
) -> Bool {
  0 <= at < batch.allowances.size and any shell: Length {
    any liner: Length {
      may_end_at(batch, order, :shell, coat.shell, at, change.shell, shell)
        and may_end_at(batch, order, :liner, coat.liner, at, change.liner, liner)
        and batch.allowances[at].min_gap <= shell - liner <= batch.allowances[at].max_gap
    }
  }
}

// The fewest pieces to rework, in a coat that can be finished.
pub spec fn fewest_reworks(batch: Batch, order: Int, coat: Coat) -> Int {
  if can_be_finished(batch, order, coat, :neither)
      or not can_be_finished(batch, order, coat, :both) {
    return 0
  }

  if can_be_finished(batch, order, coat, :just_shell)
      or can_be_finished(batch, order, coat, :just_liner) {
    1
  } else {
    2
  }
}

// The layers that are reworked, in a coat or in one of its measurements. Of the cases that will do,
// the first is chosen.
pub table Change | shell: Bool | liner: Bool | pieces: Size {
  neither        | false       | false       | 0
  just_liner     | false       | true        | 1
  just_shell     | true        | false       | 1
  both           | true        | true        | 2
}

// The lengths that each layer may have, in one measurement.
pub data Ranges { shell: Window, liner: Window }

pub fn Ranges.of(self, layer: Layer) -> Window {
  if layer == :shell { @shell } else { @liner }
}

// The least that lets the coat's pieces meet the order, and fit each other or a new layer. Returns
// none if no rework does. Fabrics aren't looked at.
pub fn least_change(batch: Batch, order: Size, coat: Coat) -> Change? {
  claim (result is not none) == can_be_finished(batch, order, coat, :both)
  claim if result is some(change) {
    can_be_finished(batch, order, coat, change)
      and change.pieces == fewest_reworks(batch, order, coat)
  }

  // Where either layer would do, it's the liner.
  claim if result == :just_shell { not can_be_finished(batch, order, coat, :just_liner) }

  for change in Change.all {
    if will_do(batch, order, coat, change) { return change }
  }

  none
}

// Whether any of the coat's pieces is one that may be reworked for this order.
pub fn may_rework(batch: Batch, order: Size, coat: Coat) -> Bool {
  batch.rework is not none and [coat.shell, coat.liner].any(slot => {
    slot is some(piece) and batch.pieces[piece].has_label_of(order)
  })
}

// How many pieces are reworked, in a coat that can be finished.
pub fn reworks(batch: Batch, order: Size, coat: Coat) -> Size {
  claim result == fewest_reworks(batch, order, coat)

  if not may_rework(batch, order, coat) { return 0 }
  least_change(batch, order, coat)?.pieces else panic("the coat can be finished")
}

pub fn will_do(batch: Batch, order: Size, coat: Coat, change: Change) -> Bool {
  claim result == can_be_finished(batch, order, coat, change)

  for at in 0..batch.allowances.size {
    if not will_do_at(batch, order, coat, change, at) { return false }
  }

  true
}

pub fn will_do_at(batch: Batch, order: Size, coat: Coat, change: Change, at: Size) -> Bool {
  claim result == can_be_finished_at(batch, order, coat, change, at)

  found = within_reach(batch, order, coat, at, change)
  allowance = batch.allowances[at]

  // If any two lengths fit, the lowest that are left after trimming do.
  spec lowest = found.trimmed(allowance)
  prove if found.can_fit(allowance) {
    may_end_at(batch, order, :shell, coat.shell, at, change.shell, lowest.shell.low)
      and may_end_at(batch, order, :liner, coat.liner, at, change.liner, lowest.liner.low)
  }

  found.can_fit(allowance)
}

pub fn within_reach(batch: Batch, order: Size, coat: Coat, at: Size, change: Change) -> Ranges {
  Ranges {
    shell: reach(batch, order, :shell, coat.shell, at, change.shell),
    liner: reach(batch, order, :liner, coat.liner, at, change.liner),
  }
}

// The lengths that meet the order, of those that the layer could be given.
fn reach(
  batch: Batch,
  order: Size,
  layer: Layer,
  slot: Size?,
  at: Size,
  is_reworked: Bool,
) -> Window {
  ordered = fit.order_window(batch.allowances[at], batch.orders[order].cuts[at], layer)
  piece = batch.pieces[slot else return ordered]
  leeway = if is_reworked and piece.has_label_of(order) and batch.rework is some(leeways) {
    leeways[at].of(layer)
  } else {
    Leeway {}
  }

  ordered.between(piece.readings[at] - leeway.shorten, piece.readings[at] + leeway.lengthen)
}

// Whether some length in one range fits some length in the other.
fn Ranges.can_fit(self, allowance: Allowance) -> Bool {
  @shell.low <= @shell.high
    and @liner.low <= @liner.high
    and @shell.high - @liner.low >= allowance.min_gap
    and @shell.low - @liner.high <= allowance.max_gap
}

// Drops the lengths that fit none in the other range.
pub fn Ranges.trimmed(self, allowance: Allowance) -> Ranges {
  Ranges {
    shell: @shell.between(@liner.low + allowance.min_gap, @liner.high + allowance.max_gap),
    liner: @liner.between(@shell.low - allowance.max_gap, @shell.high - allowance.min_gap),
  }
}

// Any piece that meets its order is worth keeping, since some other layer would complete it. That
// relies on the order's intended lengths fitting, which is checked as the files are read.
pub proof fn lone_piece_can_be_completed(batch: Batch, order: Size, piece: Size) {
  require order < batch.orders.size, piece < batch.pieces.size
  require fit.is_as_ordered(batch.allowances, batch.orders[order], batch.pieces[piece])
  claim can_be_finished(batch, order, Coat {}.using(batch.pieces[piece].layer, piece), :neither)

  spec coat = Coat {}.using(batch.pieces[piece].layer, piece)
  prove every at in 0..batch.allowances.size {
    can_be_finished_at(batch, order, coat, :neither, at)
  } by {
    // A mate that's off its intended length by as much as this piece fits it.
    cut = batch.orders[order].cuts[at]
    error = batch.pieces[piece].readings[at] - cut.intended(batch.pieces[piece].layer)
    prove may_end_at(batch, order, :shell, coat.shell, at, false, cut.intended(:shell) + error)
    prove may_end_at(batch, order, :liner, coat.liner, at, false, cut.intended(:liner) + error)
  }
}
