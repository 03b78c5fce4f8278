// The printed report, with its sections in the order that the work is done.
import printf
import unicode
import ./batch { Batch, Layer }
import ./labels
import ./plan { Plan, Status }
import ./reasons { ByLabel }
import ./remake { Ticket }
import ./search { Outcome }
import ./switches

pub fn render(outcome: Outcome) -> Text {
  plan = outcome.plan
  by_label = labels.pieces_by_label(plan.batch)
  sections = [
    ("READY TO SHIP", coat_table(plan, :ready)),
    ("RELABEL", relabelings(plan, by_label)),
    ("READY TO SHIP AFTER RELABELING", coat_table(plan, :ready_after_relabeling)),
    ("REMAKE", remakes(plan, by_label)),
    ("SET ASIDE", set_aside(plan, by_label)),
  ]

  var text = summary(outcome)
  for (title, lines) in sections {
    if lines.is_empty() { continue }
    text += "\n{title}\n"

    // Names come from the files, and mustn't be able to forge a line.
    for line in lines { text += "  {printf.replace_control_chars(line)}\n" }
  }

  text
}

// Whether every order ships as it's labeled, with no piece left over.
pub fn is_all_clear(plan: Plan) -> Bool {
  orders_with(plan, :ready).size == plan.coats.size
    and plan.batch.pieces.size == 2 * plan.coats.size
}

fn summary(outcome: Outcome) -> Text {
  plan = outcome.plan
  var text = "{plan.coats.size.with_noun("order", "orders")}: "
  text += "{orders_with(plan, :ready).size.with_commas()} ready to ship, "
  text += "{orders_with(plan, :ready_after_relabeling).size.with_commas()} ready after relabeling, "
  text += "{orders_with(plan, :waiting).size.with_commas()} waiting for a remake\n"
  if outcome.unsettled > 0 {
    text += "The search stopped early for {outcome.unsettled.with_noun("order", "orders")}. "
    text += if outcome.may_waste_pieces {
      "This plan keeps every rule, but a better one may exist.\n"
    } else {
      "No plan completes more coats, but one may relabel fewer pieces.\n"
    }
  }

  text
}

fn orders_with(plan: Plan, status: Status) -> List<Size> {
  var orders = List<Size>()
  for order in 0..plan.coats.size {
    if plan.status(order) == status { orders.push(order) }
  }

  orders
}

fn coat_table(plan: Plan, status: Status) -> List<Text> {
  orders = orders_with(plan, status)
  if orders.is_empty() { return [] }
  var rows: List<List<Text>> = [["Order", "Size", "Shell", "Liner"]]
  for at in orders {
    var row: List<Text> = [plan.batch.orders[at].id, plan.batch.orders[at].size]
    for layer in Layer.all {
      piece = plan.coats[at].piece(layer) else panic("a coat that's ready has both layers")
      row.push(plan.batch.pieces[piece].id)
    }

    rows.push(row)
  }

  unicode.format_table(rows, []).lines().map(line => "{line}")
}

fn relabelings(plan: Plan, by_label: ByLabel) -> List<Text> {
  var lines = List<Text>()
  for order, coat in plan.coats {
    for layer in Layer.all {
      piece = coat.piece(layer) else continue
      if not plan.is_relabeled(piece, order) { continue }
      lines.push("{with_label(plan.batch, piece)}: relabel as {plan.batch.orders[order].id}")
      if switches.switched_with(plan, piece) is some(partner) {
        lines.push("  its label looks switched with that of {plan.batch.pieces[partner].title()}")
      }

      lines.append(indented(reasons.against_label(plan, by_label, piece)))
    }
  }

  lines
}

fn remakes(plan: Plan, by_label: ByLabel) -> List<Text> {
  var lines = List<Text>()
  for order, coat in plan.coats {
    for layer in Layer.all {
      if coat.piece(layer) is not none { continue }
      lines.append(ticket_lines(plan.batch, remake.ticket(plan, order, layer)))
      lines.append(indented(remake_causes(plan, by_label, order, layer)))
    }
  }

  lines
}

fn ticket_lines(batch: Batch, ticket: Ticket) -> List<Text> {
  order = batch.orders[ticket.order]
  mate = if ticket.held is some(held) {
    batch.pieces[held].title()
  } else {
    "the new {ticket.layer.other().name}"
  }

  lengths = List.filled_by(
    ticket.windows.size,
    at => "{batch.allowances[at].name} {ticket.windows[at].text()}",
  )
  [
    "{order.id}: new {ticket.layer.name}, size {order.size} in {ticket.fabric}, to fit {mate}",
    "  make it to {lengths.join(", ")}",
  ]
}

// What's wrong with each piece that was meant for this layer of the order.
fn remake_causes(plan: Plan, by_label: ByLabel, order: Size, layer: Layer) -> List<Text> {
  meant = by_label[order].filter(piece => plan.batch.pieces[piece].layer == layer)
  if meant.is_empty() { return ["no {layer.name} was inspected with this label"] }
  meant.flat_map(piece => {
    title = plan.batch.pieces[piece].title()
    reasons.against_label(plan, by_label, piece).map(reason => "{title}: {reason}")
  })
}

fn set_aside(plan: Plan, by_label: ByLabel) -> List<Text> {
  var lines = List<Text>()
  for piece, holder in plan.holders {
    if holder is not none { continue }
    lines.push(with_label(plan.batch, piece))
    others = reasons.other_orders(plan, piece)
    lines.append(indented(reasons.against_label(plan, by_label, piece)))
    lines.append(indented(if others.is_empty() { ["it meets no other order"] } else { others }))
  }

  lines
}

fn indented(lines: [Text]) -> List<Text> { lines.map(line => "  {line}") }

fn with_label(batch: Batch, at: Size) -> Text {
  piece = batch.pieces[at]
  match piece.label {
    :order(order) => "{piece.title()}, labeled {batch.orders[order].id}"
    :unknown(label) => "{piece.title()}, labeled {label}"
    :blank => "{piece.title()}, with no label"
  }
}
