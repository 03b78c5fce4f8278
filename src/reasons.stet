// Says in words why a piece isn't shipping under the label that it carries.
import ./batch { Batch, Order, Piece, show }
import ./faults { Fault }
import ./fit
import ./labels { ByLabel }
import ./plan { Plan }
import ./switches

// A stock size can meet hundreds of orders, so the rest are only counted.
const orders_named = 3

pub fn against_label(plan: Plan, by_label: ByLabel, at: Size) -> List<Text> {
  batch = plan.batch
  piece = batch.pieces[at]
  own = match piece.label {
    :order(order) => order
    :blank => return []
    :unknown(_) => return ["no order here has that name; blank the label to let the piece be used"]
  }

  order = batch.orders[own]
  failed = failures(plan, at)
  if not failed.is_empty() { return failed }

  // What the inspector saw comes first: a misfit with the layer that has the same label.
  misfit = by_label[own]
    .filter_map(other => {
      mate = batch.pieces[other]
      if fit.meets(batch.allowances, order, mate) { gap_fault(batch, piece, mate) } else { none }
    })
    .first()
  if misfit is some(gap) { return ["it meets {order.id}, but {gap}"] }
  ["it meets {order.id}, but {obstacle(plan, own, piece, plan.holders[at])}"]
}

// Each way in which the piece fails the order on its label.
pub fn failures(plan: Plan, at: Size) -> List<Text> {
  piece = plan.batch.pieces[at]
  :order(own) = piece.label else return []
  faults_under_label(plan, at, own)
    .map(fault => describe(plan.batch, plan.batch.orders[own], piece, fault))
}

// Every fault that the report gives comes from here. `own` is the order on the piece's label.
fn faults_under_label(plan: Plan, at: Size, own: Size) -> List<Fault> {
  require at < plan.batch.pieces.size, own < plan.batch.orders.size
  proved require labels.is_labeled(plan.batch, at, own)
  claim {
    looks_switched = any other in 0..plan.batch.pieces.size {
      switches.look_switched(plan, at, other)
    }

    faults.are_faults(
      plan.batch.allowances,
      plan.batch.orders[own],
      plan.batch.pieces[at],
      looks_switched,
      result,
    )
  }

  batch = plan.batch
  looks_switched = switches.switched_with(plan, at) is not none
  faults.find(batch.allowances, batch.orders[own], batch.pieces[at], looks_switched)
}

// The other orders that an unused piece meets, starting with those that still lack its layer.
pub fn other_orders(plan: Plan, at: Size) -> List<Text> {
  batch = plan.batch
  piece = batch.pieces[at]
  var met = List<Size>()
  for order, wanted in batch.orders {
    if fit.meets(batch.allowances, wanted, piece) and not piece.has_label_of(order) {
      met.push(order)
    }
  }

  met.sort_by(order => plan.coats[order].piece(piece.layer) is not none)
  var lines = met.first_items(orders_named).map(order => {
    "it would meet {batch.orders[order].id}, but {obstacle(plan, order, piece, holder: none)}"
  })

  if met.size > orders_named {
    lines.push("it would meet {(met.size - orders_named).with_noun("more order", "more orders")}")
  }

  lines
}

fn describe(batch: Batch, order: Order, piece: Piece, fault: Fault) -> Text {
  match fault {
    :wrong_fabric =>
      "the fabric is {piece.fabric}, and {order.id} needs {order.fabric(piece.layer)}"
    :out_of_allowance(at) => misreading(batch, order, piece, at)
    :omitted_alteration(at) => {
      amount = order.cuts[at].alteration(piece.layer)
      signed = if amount > 0 { "+{show(amount)}" } else { show(amount) }
      "{misreading(batch, order, piece, at)}: the {signed} alteration looks omitted"
    }
  }
}

fn misreading(batch: Batch, order: Order, piece: Piece, at: Size) -> Text {
  allowance = batch.allowances[at]
  window = fit.order_window(allowance, order.cuts[at], piece.layer)
  "{allowance.name} is {show(piece.readings[at])}, and {order.id} needs {window.text()}"
}

// Why the plan doesn't give an order a piece that meets it.
fn obstacle(plan: Plan, at: Size, piece: Piece, holder: Size?) -> Text {
  batch = plan.batch
  order = batch.orders[at]
  coat = plan.coats[at]
  if coat.piece(piece.layer) is some(chosen) {
    "{order.id} has {batch.pieces[chosen].title()}"
  } else if coat.piece(piece.layer.other()) is some(mate)
      and gap_fault(batch, piece, batch.pieces[mate]) is some(gap) {
    gap
  } else if piece.label is :unknown(_) {
    "may belong to another batch"
  } else {
    other = holder else panic("a piece that would do for a remade layer isn't set aside")
    "is of more use to {batch.orders[other].id}"
  }
}

// Describes each gap that's out of allowance, if these are a shell and a liner that don't fit.
fn gap_fault(batch: Batch, piece: Piece, mate: Piece) -> Text? {
  if mate.layer == piece.layer { return none }
  (shell, liner) = if piece.layer == :shell { (piece, mate) } else { (mate, piece) }
  var gaps = List<Text>()
  for at, allowance in batch.allowances {
    allowed = fit.gap_window(allowance)
    gap = shell.readings[at] - liner.readings[at]
    if allowed.has(gap) { continue }
    gaps.push("{allowance.name} gap {show(gap)}, allowed {allowed.text()}")
  }

  if gaps.is_empty() { none } else { "doesn't fit {mate.title()} ({gaps.join("; ")})" }
}
