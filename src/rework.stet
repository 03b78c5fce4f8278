// What sewing can do for a coat: which of its pieces have to change, and to what lengths.
import ./batch { Allowance, Batch, Layer, Leeway, Length, Piece }
import ./fit { Window }
import ./plan { Coat, Plan }

// Whether the order's layer could meet it with this length in one measurement. A new piece can be
// made to any length. One that's in the batch has its reading, unless it's reworked, which is only
// done for the order on its label.
pub spec fn may_end_at(
  batch: Batch,
  order: Int,
  layer: Layer,
  slot: Size?,
  at: Int,
  is_reworked: Bool,
  length: Length,
) -> Bool {
  if not (0 <= order < batch.orders.size and 0 <= at < batch.allowances.size) { return false }
  cut = batch.orders[order].cuts[at]
  error = length - ((if layer == :shell { cut.shell } else { cut.liner }) + cut.alteration)
  if error < -batch.allowances[at].under or error > batch.allowances[at].over { return false }
  held = slot else return true
  piece = batch.pieces.get(held) else return false
  if length == piece.readings[at] { return true }
  leeways = batch.rework else return false
  leeway = if layer == :shell { leeways[at].shell } else { leeways[at].liner }
  is_reworked
    and piece.label is :order(named)
    and named == order
    and -leeway.shorten <= length - piece.readings[at] <= leeway.lengthen
}

// Whether the coat could be finished, if just the layers in `change` may be reworked.
pub spec fn can_be_finished(batch: Batch, order: Int, coat: Coat, change: Change) -> Bool {
  every at in 0..batch.allowances.size { can_be_finished_at(batch, order, coat, change, at) }
}

pub spec fn can_be_finished_at(
  batch: Batch,
  order: Int,
  coat: Coat,
  change: Change,
  at: Int,
) -> Bool {
  0 <= at < batch.allowances.size and any shell: Length {
    any liner: Length {
      may_end_at(batch, order, :shell, coat.shell, at, change.shell, shell)
        and may_end_at(batch, order, :liner, coat.liner, at, change.liner, liner)
        and batch.allowances[at].min_gap <= shell - liner <= batch.allowances[at].max_gap
    }
  }
}

// The fewest pieces to rework, in a coat that can be finished.
pub spec fn fewest(batch: Batch, order: Int, coat: Coat) -> Int {
  if can_be_finished(batch, order, coat, :neither)
      or not can_be_finished(batch, order, coat, :both) {
    return 0
  }

  if can_be_finished(batch, order, coat, :just_shell)
      or can_be_finished(batch, order, coat, :just_liner) {
    1
  } else {
    2
  }
}

// The layers that are reworked, in a coat or in one of its measurements. Of the cases that will do,
// the first is chosen.
pub table Change | shell: Bool | liner: Bool | pieces: Size {
  neither        | false       | false       | 0
  just_liner     | false       | true        | 1
  just_shell     | true        | false       | 1
  both           | true        | true        | 2
}

pub fn Change.has(self, layer: Layer) -> Bool {
  if layer == :shell { @shell } else { @liner }
}

// The lengths that each layer may have, in one measurement.
pub data Ranges { shell: Window, liner: Window }

pub fn Ranges.of(self, layer: Layer) -> Window {
  if layer == :shell { @shell } else { @liner }
}

// The least that lets the coat's pieces meet the order, and fit each other or a new layer. Returns
// none if no rework does. Fabrics aren't looked at.
pub fn least_change(batch: Batch, order: Size, coat: Coat) -> Change? {
  for change in Change.all {
    if will_do(batch, order, coat, change) { return change }
  }

  none
}

// Whether any of the coat's pieces is one that may be reworked for this order.
pub fn is_allowed(batch: Batch, order: Size, coat: Coat) -> Bool {
  batch.rework is not none and [coat.shell, coat.liner].any(slot => {
    slot is some(piece) and batch.pieces[piece].label == :order(order)
  })
}

// How many pieces are reworked, in a coat that can be finished.
pub fn count(batch: Batch, order: Size, coat: Coat) -> Size {
  claim result == fewest(batch, order, coat)

  if not is_allowed(batch, order, coat) { return 0 }
  least_change(batch, order, coat)?.pieces else panic("the coat can be finished")
}

pub fn will_do(batch: Batch, order: Size, coat: Coat, change: Change) -> Bool {
  claim result == can_be_finished(batch, order, coat, change)

  for at, allowance in batch.allowances {
    if not within_reach(batch, order, coat, at, change).can_fit(allowance) { return false }
  }

  true
}

// A piece to rework. `mate` is the coat's other layer, unless that's remade. A reading with no
// window is left alone.
pub data Job { order: Size, piece: Size, mate: Size?, windows: List<Window?> }

pub fn job(plan: Plan, order: Size, piece: Size) -> Job {
  require order < plan.coats.size, piece < plan.batch.pieces.size

  Piece { layer, readings, .. } = plan.batch.pieces[piece]
  allowed = windows(plan, order, layer)
  Job {
    order,
    piece,
    mate: plan.coats[order].piece(layer.other()),
    windows: List.filled_by<Window?>(allowed.size, at => if allowed[at].has(readings[at]) {
      none
    } else {
      allowed[at]
    }),
  }
}

// For each measurement, the lengths that this layer of the order's coat may end up with.
pub fn windows(plan: Plan, order: Size, layer: Layer) -> List<Window> {
  require order < plan.coats.size

  change = plan.change(order)
  List.filled_by(
    plan.batch.allowances.size,
    at => ranges(plan.batch, order, plan.coats[order], at, change).of(layer),
  )
}

// Any two lengths in these ranges meet the order and fit each other. A reading that's left alone is
// the only length in its range, and one that changes is outside its range.
fn ranges(batch: Batch, order: Size, coat: Coat, at: Size, allowed: Change) -> Ranges {
  allowance = batch.allowances[at]
  for change in Change.all {
    if (change.shell and not allowed.shell) or (change.liner and not allowed.liner) { continue }
    found = within_reach(batch, order, coat, at, change)
    if found.can_fit(allowance) { return found.trimmed(allowance).shared(allowance) }
  }

  panic("the change that's allowed will do")
}

fn within_reach(batch: Batch, order: Size, coat: Coat, at: Size, change: Change) -> Ranges {
  Ranges {
    shell: reach(batch, order, :shell, coat.shell, at, change.shell),
    liner: reach(batch, order, :liner, coat.liner, at, change.liner),
  }
}

// The lengths that meet the order, of those that the layer could be given.
fn reach(
  batch: Batch,
  order: Size,
  layer: Layer,
  slot: Size?,
  at: Size,
  is_reworked: Bool,
) -> Window {
  ordered = fit.order_window(batch.allowances[at], batch.orders[order].cuts[at], layer)
  piece = batch.pieces[slot else return ordered]
  leeway = if is_reworked and piece.label == :order(order) and batch.rework is some(leeways) {
    leeways[at].of(layer)
  } else {
    Leeway {}
  }

  ordered.between(piece.readings[at] - leeway.shorten, piece.readings[at] + leeway.lengthen)
}

// Whether some length in one range fits some length in the other.
fn Ranges.can_fit(self, allowance: Allowance) -> Bool {
  @shell.low <= @shell.high
    and @liner.low <= @liner.high
    and @shell.high - @liner.low >= allowance.min_gap
    and @shell.low - @liner.high <= allowance.max_gap
}

// Drops the lengths that fit none in the other range.
fn Ranges.trimmed(self, allowance: Allowance) -> Ranges {
  Ranges {
    shell: @shell.between(@liner.low + allowance.min_gap, @liner.high + allowance.max_gap),
    liner: @liner.between(@shell.low - allowance.max_gap, @shell.high - allowance.min_gap),
  }
}

// Where the gap could still pass a limit, takes half of the excess off each of the two ends that
// allow that. An odd 0.0001 comes off the top, so between them the two cuts never empty a range.
fn Ranges.shared(self, allowance: Allowance) -> Ranges {
  above: Length = max(@shell.high - @liner.low - allowance.max_gap, 0)
  below: Length = max(allowance.min_gap - (@shell.low - @liner.high), 0)
  Ranges {
    shell: Window { low: @shell.low + below.div(2, :down), high: @shell.high - above.div(2, :up) },
    liner: Window { low: @liner.low + above.div(2, :down), high: @liner.high - below.div(2, :up) },
  }
}
