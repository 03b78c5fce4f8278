// What sewing can do for a coat: which of its pieces have to change, and to what lengths.
import ./batch { Allowance, Batch, Layer, Leeway, Length }
import ./fit { Window }
import ./plan { Coat }

// Whether the order's layer could meet it with this length in one measurement. A new piece can be
// made to any length. One that's in the batch has its reading, unless it's reworked, which is only
// done for the order on its label.
pub spec fn may_end_at(
  batch: Batch,
  order: Int,
  layer: Layer,
  slot: Size?,
  at: Int,
  is_reworked: Bool,
  length: Length,
) -> Bool {
  if not (0 <= order < batch.orders.size and 0 <= at < batch.allowances.size) { return false }
  cut = batch.orders[order].cuts[at]
  charted = if layer == :shell { cut.shell } else { cut.liner }
  alteration = if layer == :shell { cut.shell_alteration } else { cut.liner_alteration }
  error = length - (charted + alteration)
  if error < -batch.allowances[at].under or error > batch.allowances[at].over { return false }
  held = slot else return true
  piece = batch.pieces.get(held) else return false
  if length == piece.readings[at] { return true }
  leeways = batch.rework else return false
  leeway = if layer == :shell { leeways[at].shell } else { leeways[at].liner }
  is_reworked
    and piece.label is :order(named)
    and named == order
    and -leeway.shorten <= length - piece.readings[at] <= leeway.lengthen
}

// Whether the coat could be finished, if just the layers in `change` may be reworked.
pub spec fn can_be_finished(batch: Batch, order: Int, coat: Coat, change: Change) -> Bool {
  every at in 0..batch.allowances.size { can_be_finished_at(batch, order, coat, change, at) }
}

pub spec fn can_be_finished_at(
  batch: Batch,
  order: Int,
  coat: Coat,
  change: Change,
  at: Int,
) -> Bool {
  0 <= at < batch.allowances.size and any shell: Length {
    any liner: Length {
      may_end_at(batch, order, :shell, coat.shell, at, change.shell, shell)
        and may_end_at(batch, order, :liner, coat.liner, at, change.liner, liner)
        and batch.allowances[at].min_gap <= shell - liner <= batch.allowances[at].max_gap
    }
  }
}

// The fewest pieces to rework, in a coat that can be finished.
pub spec fn fewest_reworks(batch: Batch, order: Int, coat: Coat) -> Int {
  if can_be_finished(batch, order, coat, :neither)
      or not can_be_finished(batch, order, coat, :both) {
    return 0
  }

  if can_be_finished(batch, order, coat, :just_shell)
      or can_be_finished(batch, order, coat, :just_liner) {
    1
  } else {
    2
  }
}

// The layers that are reworked, in a coat or in one of its measurements. Of the cases that will do,
// the first is chosen.
pub table Change | shell: Bool | liner: Bool | pieces: Size {
  neither        | false       | false       | 0
  just_liner     | false       | true        | 1
  just_shell     | true        | false       | 1
  both           | true        | true        | 2
}

// The lengths that each layer may have, in one measurement.
pub data Ranges { shell: Window, liner: Window }

pub fn Ranges.of(self, layer: Layer) -> Window {
  if layer == :shell { @shell } else { @liner }
}

spec fn is_in_batch(batch: Batch, order: Int, coat: Coat) -> Bool {
  0 <= order < batch.orders.size
    and (if coat.shell is some(shell) { shell < batch.pieces.size })
    and (if coat.liner is some(liner) { liner < batch.pieces.size })
}

// The least that lets the coat's pieces meet the order, and fit each other or a new layer. Returns
// none if no rework does. Fabrics aren't looked at.
pub fn least_change(batch: Batch, order: Size, coat: Coat) -> Change? {
  claim (result is not none) == can_be_finished(batch, order, coat, :both)
  claim if result is some(change) {
    can_be_finished(batch, order, coat, change)
      and change.pieces == fewest_reworks(batch, order, coat)
  }

  // Where either layer would do, it's the liner.
  claim if result == :just_shell { not can_be_finished(batch, order, coat, :just_liner) }

  for change in Change.all {
    if will_do(batch, order, coat, change) { return change }
  }

  none
}

// Whether any of the coat's pieces is one that may be reworked for this order.
pub fn may_rework(batch: Batch, order: Size, coat: Coat) -> Bool {
  batch.rework is not none and [coat.shell, coat.liner].any(slot => {
    slot is some(piece) and batch.pieces[piece].label == :order(order)
  })
}

// How many pieces are reworked, in a coat that can be finished.
pub fn reworks(batch: Batch, order: Size, coat: Coat) -> Size {
  claim result == fewest_reworks(batch, order, coat)

  if not may_rework(batch, order, coat) { return 0 }
  least_change(batch, order, coat)?.pieces else panic("the coat can be finished")
}

pub fn will_do(batch: Batch, order: Size, coat: Coat, change: Change) -> Bool {
  claim result == can_be_finished(batch, order, coat, change)

  for at in 0..batch.allowances.size {
    if not will_do_at(batch, order, coat, change, at) { return false }
  }

  true
}

fn will_do_at(batch: Batch, order: Size, coat: Coat, change: Change, at: Size) -> Bool {
  claim result == can_be_finished_at(batch, order, coat, change, at)

  found = within_reach(batch, order, coat, at, change)
  allowance = batch.allowances[at]

  // If any two lengths fit, the lowest that are left after trimming do.
  spec lowest = found.trimmed(allowance)
  prove if found.can_fit(allowance) {
    may_end_at(batch, order, :shell, coat.shell, at, change.shell, lowest.shell.low)
      and may_end_at(batch, order, :liner, coat.liner, at, change.liner, lowest.liner.low)
  }

  found.can_fit(allowance)
}

// No range is empty, and any two lengths in them are within reach, meet the order and fit.
spec fn are_safe(
  batch: Batch,
  order: Int,
  coat: Coat,
  at: Int,
  change: Change,
  found: Ranges,
) -> Bool {
  0 <= at < batch.allowances.size
    and found.shell.low <= found.shell.high
    and found.liner.low <= found.liner.high
    and may_end_at(batch, order, :shell, coat.shell, at, change.shell, found.shell.low)
    and may_end_at(batch, order, :shell, coat.shell, at, change.shell, found.shell.high)
    and may_end_at(batch, order, :liner, coat.liner, at, change.liner, found.liner.low)
    and may_end_at(batch, order, :liner, coat.liner, at, change.liner, found.liner.high)
    and found.shell.low - found.liner.high >= batch.allowances[at].min_gap
    and found.shell.high - found.liner.low <= batch.allowances[at].max_gap
}

spec fn is_left_alone(batch: Batch, slot: Size?, at: Int, window: Window) -> Bool {
  slot is some(held)
    and batch.pieces.get(held) is some(piece)
    and piece.readings.get(at) is some(reading)
    and window.low <= reading <= window.high
}

// Beside a reading that's left alone, a range for a new or a changed one has every length that
// would do.
spec fn is_whole(
  batch: Batch,
  order: Int,
  coat: Coat,
  at: Int,
  layer: Layer,
  found: Ranges,
) -> Bool {
  (own, other) = (found.of(layer), found.of(layer.other()))
  if is_left_alone(batch, coat.piece(layer), at, own) { return true }
  if not is_left_alone(batch, coat.piece(layer.other()), at, other) { return true }
  other.low == other.high and every length: Length {
    gap = if layer == :shell { length - other.low } else { other.low - length }
    if may_end_at(batch, order, layer, coat.piece(layer), at, true, length)
        and batch.allowances[at].min_gap <= gap <= batch.allowances[at].max_gap {
      own.low <= length <= own.high
    }
  }
}

// One measurement's ranges, where the layers in `allowed` may be reworked. As few readings change
// as will do. One that's left alone is the only length in its range, and one that changes is
// outside.
pub fn ranges(batch: Batch, order: Size, coat: Coat, at: Size, allowed: Change) -> Ranges {
  proved require is_in_batch(batch, order, coat)
    and can_be_finished_at(batch, order, coat, allowed, at)
  claim never panics
  claim are_safe(batch, order, coat, at, allowed, result)
  claim is_whole(batch, order, coat, at, :shell, result)
    and is_whole(batch, order, coat, at, :liner, result)

  change: Change = if will_do_at(batch, order, coat, :neither, at) {
    :neither
  } else if allowed.liner and will_do_at(batch, order, coat, :just_liner, at) {
    :just_liner
  } else if allowed.shell and will_do_at(batch, order, coat, :just_shell, at) {
    :just_shell
  } else {
    allowed
  }

  allowance = batch.allowances[at]
  within_reach(batch, order, coat, at, change).trimmed(allowance).shared(allowance)
}

fn within_reach(batch: Batch, order: Size, coat: Coat, at: Size, change: Change) -> Ranges {
  Ranges {
    shell: reach(batch, order, :shell, coat.shell, at, change.shell),
    liner: reach(batch, order, :liner, coat.liner, at, change.liner),
  }
}

// The lengths that meet the order, of those that the layer could be given.
fn reach(
  batch: Batch,
  order: Size,
  layer: Layer,
  slot: Size?,
  at: Size,
  is_reworked: Bool,
) -> Window {
  ordered = fit.order_window(batch.allowances[at], batch.orders[order].cuts[at], layer)
  piece = batch.pieces[slot else return ordered]
  leeway = if is_reworked and piece.label == :order(order) and batch.rework is some(leeways) {
    leeways[at].of(layer)
  } else {
    Leeway {}
  }

  ordered.between(piece.readings[at] - leeway.shorten, piece.readings[at] + leeway.lengthen)
}

// Whether some length in one range fits some length in the other.
fn Ranges.can_fit(self, allowance: Allowance) -> Bool {
  @shell.low <= @shell.high
    and @liner.low <= @liner.high
    and @shell.high - @liner.low >= allowance.min_gap
    and @shell.low - @liner.high <= allowance.max_gap
}

// Drops the lengths that fit none in the other range.
fn Ranges.trimmed(self, allowance: Allowance) -> Ranges {
  Ranges {
    shell: @shell.between(@liner.low + allowance.min_gap, @liner.high + allowance.max_gap),
    liner: @liner.between(@shell.low - allowance.max_gap, @shell.high - allowance.min_gap),
  }
}

// Where the gap could still pass a limit, takes half of the excess off each of the two ends that
// allow that. An odd 0.0001 comes off the top, so between them the two cuts never empty a range.
fn Ranges.shared(self, allowance: Allowance) -> Ranges {
  above: Length = max(@shell.high - @liner.low - allowance.max_gap, 0)
  below: Length = max(allowance.min_gap - (@shell.low - @liner.high), 0)
  Ranges {
    shell: Window { low: @shell.low + below.div(2, :down), high: @shell.high - above.div(2, :up) },
    liner: Window { low: @liner.low + above.div(2, :down), high: @liner.high - below.div(2, :up) },
  }
}
