// A plan says which pieces each order gets. The audit here is the only way to make one, so nothing
// that the search proposes is printed unless it keeps the rules.
import ./batch { Batch, Layer }
import ./fit
import ./labels
import ./sewing { Change }

// An order's pieces, by their positions in the batch. A missing one has to be remade, and one
// that's there may have to be reworked.
pub data Coat { shell: Size? = none, liner: Size? = none }

pub fn Coat.piece(self, layer: Layer) -> Size? {
  if layer == :shell { @shell } else { @liner }
}

pub fn Coat.using(self, layer: Layer, piece: Size) -> Coat {
  if layer == :shell { Coat { ..self, shell: piece } } else { Coat { ..self, liner: piece } }
}

pub fn Coat.is_complete(self) -> Bool { @shell is not none and @liner is not none }

// For each piece, the order that gets it.
pub fn holders_of(batch: Batch, coats: [Coat]) -> List<Size?> {
  claim if shares_no_piece(coats) { are_holders(batch, coats, result) }
  claim result.size == batch.pieces.size
  claim every piece, holder in result {
    if holder is some(order) { order < coats.size and is_in(piece, coats[order]) }
  }

  var holders = List.filled<Size?>(batch.pieces.size, none)
  for order, coat in coats {
    for layer in Layer.all { holders[coat.piece(layer) else continue] = order }
  }

  holders
}

pub spec fn is_in(piece: Int, coat: Coat) -> Bool {
  (coat.shell is some(shell) and shell == piece) or (coat.liner is some(liner) and liner == piece)
}

spec fn are_holders(batch: Batch, coats: [Coat], holders: [Size?]) -> Bool {
  holders.size == batch.pieces.size
    and (every piece, holder in holders {
      if holder is some(order) { order < coats.size and is_in(piece, coats[order]) }
    })
    and every order, coat in coats {
      (if coat.shell is some(shell) { shell < holders.size and holders[shell] == order })
        and (if coat.liner is some(liner) { liner < holders.size and holders[liner] == order })
    }
}

spec fn may_serve(batch: Batch, order: Int, piece: Int, layer: Layer) -> Bool {
  0 <= order < batch.orders.size
    and 0 <= piece < batch.pieces.size
    and batch.pieces[piece].layer == layer
    and batch.pieces[piece].label is not :unknown(_)
    and batch.pieces[piece].fabric
      == (if layer == :shell {
        batch.orders[order].shell_fabric
      } else {
        batch.orders[order].liner_fabric
      })
}

// The pieces meet the order and fit each other, as they are or with the rework that's allowed.
pub spec fn is_sound(batch: Batch, order: Int, coat: Coat) -> Bool {
  (if coat.shell is some(shell) { may_serve(batch, order, shell, :shell) })
    and (if coat.liner is some(liner) { may_serve(batch, order, liner, :liner) })
    and sewing.can_be_finished(batch, order, coat, :both)
}

spec fn shares_no_piece(coats: [Coat]) -> Bool {
  every first in 0..coats.size {
    every second in 0..first {
      (if coats[first].shell is some(shell) { not is_in(shell, coats[second]) })
        and (if coats[first].liner is some(liner) { not is_in(liner, coats[second]) })
    }
  }
}

spec fn keeps_passing_coats(batch: Batch, coats: [Coat]) -> Bool {
  every order, coat in coats {
    every shell in 0..batch.pieces.size {
      every liner in 0..batch.pieces.size {
        if labels.passes_as_labeled(batch, order, shell, liner) {
          coat.shell is some(kept_shell)
            and coat.liner is some(kept_liner)
            and labels.passes_as_labeled(batch, order, kept_shell, kept_liner)
        }
      }
    }
  }
}

pub type Plan {
  pub readonly batch: Batch,
  pub readonly coats: List<Coat>,
  pub readonly holders: List<Size?>,  // for each piece, the order that gets it
}
  claim @coats.size == @batch.orders.size
  claim every order, coat in @coats { is_sound(@batch, order, coat) }
  claim shares_no_piece(@coats)
  claim keeps_passing_coats(@batch, @coats)
  claim are_holders(@batch, @coats, @holders)

// Returns none if the coats break a rule.
pub fn audit(take batch: Batch, take coats: List<Coat>) -> Plan? {
  claim if result is some(plan) { plan.batch == old batch and plan.coats == old coats }

  if coats.size != batch.orders.size { return none }
  for order, coat in coats {
    if not is_sound_coat(batch, order, coat) { return none }
  }

  if has_shared_piece(coats) or disturbs_passing_coat(batch, coats) { return none }
  holders = holders_of(batch, coats)
  Plan { batch, coats, holders }
}

pub type Status = ready | ready_after_relabeling | waiting_for_rework | waiting_for_remake

pub fn Plan.status(self, order: Size) -> Status {
  require order < @coats.size
  claim (result == :waiting_for_remake)
    == (@coats[order].shell is none or @coats[order].liner is none)
  claim (result == :ready)
    == (@coats[order] is Coat { shell: some(shell), liner: some(liner) }
      and labels.passes_as_labeled(@batch, order, shell, liner))

  Coat { shell: some(shell), liner: some(liner) } = @coats[order] else return :waiting_for_remake
  if @change(order) != :neither {
    :waiting_for_rework
  } else if @is_relabeled(shell, order) or @is_relabeled(liner, order) {
    :ready_after_relabeling
  } else {
    :ready
  }
}

// The layers of the order's coat that are reworked.
pub fn Plan.change(self, order: Size) -> Change {
  require order < @coats.size
  claim never panics

  sewing.least_change(@batch, order, @coats[order]) else panic("a plan's coats can be finished")
}

pub fn Plan.is_relabeled(self, piece: Size, order: Size) -> Bool {
  not @batch.pieces[piece].has_label_of(order)
}

// Whether every order ships as it's labeled, with no piece left over.
pub fn Plan.is_all_clear(self) -> Bool {
  claim result == labels.can_all_ship(@batch)

  for order in 0..@coats.size {
    if @status(order) != :ready { return false }
  }

  @holders.all(holder => holder is not none)
}

// The harms that the rules are there to prevent.
pub proof fn no_wrong_coat_ships(plan: Plan, order: Size, shell: Size, liner: Size) {
  require order < plan.coats.size, plan.coats[order] == Coat { shell, liner }
  require plan.status(order) is :ready | :ready_after_relabeling
  claim fit.is_good_coat(
    plan.batch.allowances,
    plan.batch.orders[order],
    plan.batch.pieces[shell],
    plan.batch.pieces[liner],
  )
}

pub proof fn no_relabeled_piece_is_wrong(plan: Plan, order: Size, piece: Size) {
  require order < plan.coats.size, is_in(piece, plan.coats[order])
  claim labels.is_labeled(plan.batch, piece, order)
    or fit.is_as_ordered(plan.batch.allowances, plan.batch.orders[order], plan.batch.pieces[piece])
}

pub proof fn nobody_gets_another_fabric(plan: Plan, order: Size) {
  require order < plan.coats.size
  claim if plan.coats[order].shell is some(shell) {
    plan.batch.pieces[shell].fabric == plan.batch.orders[order].shell_fabric
  }

  claim if plan.coats[order].liner is some(liner) {
    plan.batch.pieces[liner].fabric == plan.batch.orders[order].liner_fabric
  }
}

pub proof fn no_piece_is_promised_twice(plan: Plan, piece: Size, first: Size, second: Size) {
  require first < plan.coats.size, second < plan.coats.size
  claim if is_in(piece, plan.coats[first]) and is_in(piece, plan.coats[second]) { first == second }
}

pub fn is_sound_coat(batch: Batch, order: Size, coat: Coat) -> Bool {
  require order < batch.orders.size
  claim result == is_sound(batch, order, coat)

  if coat.shell is some(shell) and not can_serve(batch, order, shell, :shell) { return false }
  if coat.liner is some(liner) and not can_serve(batch, order, liner, :liner) { return false }
  sewing.will_do(batch, order, coat, :both)
}

fn can_serve(batch: Batch, order: Size, piece: Size, layer: Layer) -> Bool {
  require order < batch.orders.size
  claim result == may_serve(batch, order, piece, layer)

  found = batch.pieces.get(piece) else return false
  found.layer == layer
    and found.label is not :unknown(_)
    and found.fabric == batch.orders[order].fabric(layer)
}

fn has_shared_piece(coats: [Coat]) -> Bool {
  claim result or shares_no_piece(coats)

  var used = Set<Int>()
  for at, coat in coats {
    invariant every earlier in coats[..at] {
      (if earlier.shell is some(shell) { used.has(shell) })
        and (if earlier.liner is some(liner) { used.has(liner) })
    }

    if coat.shell is some(shell) and not used.add(shell) { return true }
    if coat.liner is some(liner) and not used.add(liner) { return true }
  }

  false
}

fn disturbs_passing_coat(batch: Batch, coats: [Coat]) -> Bool {
  require coats.size == batch.orders.size
  claim result or keeps_passing_coats(batch, coats)

  for order, passing in labels.passing_coats(batch) {
    if passing is some(pair) and coats[order] != Coat { shell: pair.shell, liner: pair.liner } {
      return true
    }
  }

  false
}
