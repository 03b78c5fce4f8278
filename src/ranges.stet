// The lengths that a remake or a rework asks for. A coat's layers are sewn separately, so their
// ranges are narrowed until any two lengths in them fit. There's one rule for a coat that has a
// piece, and another for two new layers.
import ./batch { Allowance, Batch, Cut, Layer, Length }
import ./fit { Window }
import ./plan { Coat, Plan }
import ./sewing { Change, Ranges, can_be_finished_at, may_end_at, will_do_at }

// The lengths that the order's layers may end up with in one measurement.
pub fn of(plan: Plan, order: Size, at: Size) -> Ranges {
  require order < plan.coats.size, at < plan.batch.allowances.size
  claim never panics

  batch = plan.batch
  if plan.coats[order] == Coat {} {
    for_two_new_layers(batch.allowances[at], batch.orders[order].cuts[at])
  } else {
    with_a_piece(batch, order, plan.coats[order], at, plan.change(order))
  }
}

spec fn is_in_batch(batch: Batch, order: Int, coat: Coat) -> Bool {
  0 <= order < batch.orders.size
    and (if coat.shell is some(shell) { shell < batch.pieces.size })
    and (if coat.liner is some(liner) { liner < batch.pieces.size })
}

// No range is empty, and any two lengths in them are within reach, meet the order and fit.
spec fn are_safe(
  batch: Batch,
  order: Int,
  coat: Coat,
  at: Int,
  change: Change,
  found: Ranges,
) -> Bool {
  0 <= at < batch.allowances.size
    and found.shell.low <= found.shell.high
    and found.liner.low <= found.liner.high
    and may_end_at(batch, order, :shell, coat.shell, at, change.shell, found.shell.low)
    and may_end_at(batch, order, :shell, coat.shell, at, change.shell, found.shell.high)
    and may_end_at(batch, order, :liner, coat.liner, at, change.liner, found.liner.low)
    and may_end_at(batch, order, :liner, coat.liner, at, change.liner, found.liner.high)
    and found.shell.low - found.liner.high >= batch.allowances[at].min_gap
    and found.shell.high - found.liner.low <= batch.allowances[at].max_gap
}

spec fn is_left_alone(batch: Batch, slot: Size?, at: Int, window: Window) -> Bool {
  slot is some(given)
    and batch.pieces.get(given) is some(piece)
    and piece.readings.get(at) is some(reading)
    and window.low <= reading <= window.high
}

// Beside a reading that's left alone, a range for a new or a changed one has every length that
// would do.
spec fn is_whole(
  batch: Batch,
  order: Int,
  coat: Coat,
  at: Int,
  layer: Layer,
  found: Ranges,
) -> Bool {
  (own, other) = (found.of(layer), found.of(layer.other()))
  if is_left_alone(batch, coat.piece(layer), at, own) { return true }
  if not is_left_alone(batch, coat.piece(layer.other()), at, other) { return true }
  other.low == other.high and every length: Length {
    gap = if layer == :shell { length - other.low } else { other.low - length }
    if may_end_at(batch, order, layer, coat.piece(layer), at, true, length)
        and batch.allowances[at].min_gap <= gap <= batch.allowances[at].max_gap {
      own.low <= length <= own.high
    }
  }
}

// One measurement's ranges, where the layers in `allowed` may be reworked. As few readings change
// as will do. One that's left alone is the only length in its range, and one that changes is
// outside.
fn with_a_piece(batch: Batch, order: Size, coat: Coat, at: Size, allowed: Change) -> Ranges {
  proved require is_in_batch(batch, order, coat)
    and can_be_finished_at(batch, order, coat, allowed, at)
  claim never panics
  claim are_safe(batch, order, coat, at, allowed, result)
  claim is_whole(batch, order, coat, at, :shell, result)
    and is_whole(batch, order, coat, at, :liner, result)

  change: Change = if will_do_at(batch, order, coat, :neither, at) {
    :neither
  } else if allowed.liner and will_do_at(batch, order, coat, :just_liner, at) {
    :just_liner
  } else if allowed.shell and will_do_at(batch, order, coat, :just_shell, at) {
    :just_shell
  } else {
    allowed
  }

  allowance = batch.allowances[at]
  without_excess(sewing.within_reach(batch, order, coat, at, change).trimmed(allowance), allowance)
}

// Where the gap could still pass a limit, takes half of the excess off each of the two ends that
// allow that. An odd 0.0001 comes off the top, so between them the two cuts never empty a range.
fn without_excess(wide: Ranges, allowance: Allowance) -> Ranges {
  Ranges { shell, liner } = wide
  above: Length = max(shell.high - liner.low - allowance.max_gap, 0)
  below: Length = max(allowance.min_gap - (shell.low - liner.high), 0)
  Ranges {
    shell: Window { low: shell.low + below.div(2, :down), high: shell.high - above.div(2, :up) },
    liner: Window { low: liner.low + above.div(2, :down), high: liner.high - below.div(2, :up) },
  }
}

// Each range starts from its intended length. The gap grows toward the top of the shell's range and
// the bottom of the liner's, and shrinks toward their other ends.
fn for_two_new_layers(allowance: Allowance, cut: Cut) -> Ranges {
  (shell, liner) = (cut.intended(:shell), cut.intended(:liner))
  to_grow = allowance.max_gap - (shell - liner)
  to_shrink = (shell - liner) - allowance.min_gap
  Ranges {
    shell: around(shell, allowance, room_below: to_shrink, room_above: to_grow),
    liner: around(liner, allowance, room_below: to_grow, room_above: to_shrink),
  }
}

fn around(
  intended: Length,
  allowance: Allowance,
  room_below: Length,
  room_above: Length,
) -> Window {
  Window {
    low: intended - share(room_below, limit: allowance.under, other_limit: allowance.over),
    high: intended + share(room_above, limit: allowance.over, other_limit: allowance.under),
  }
}

// One end gets half of the room, or all that the other end can't use, up to its own limit.
fn share(room: Length, limit: Length, other_limit: Length) -> Length {
  min(limit, max(room.div(2, :down), room - other_limit))
}
