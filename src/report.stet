// The printed report, with its sections in the order that the work is done.
import printf
import unicode
import ./batch { Batch, Layer, show }
import ./contents { Contents }
import ./labels { ByLabel }
import ./plan { Plan }
import ./planner { Outcome }
import ./reasons
import ./remake { Ticket }
import ./rework { Job }
import ./switches { Move }

pub fn render(outcome: Outcome) -> Text {
  plan = outcome.plan
  by_label = labels.pieces_by_label(plan.batch)
  listed = contents.of(plan)
  sections = [
    ("READY TO SHIP", coat_table(plan, listed.ready)),
    ("RELABEL", listed.relabelings.flat_map(move => relabeling(plan, by_label, move))),
    ("READY TO SHIP AFTER RELABELING", coat_table(plan, listed.ready_after_relabeling)),
    ("REWORK", listed.reworks.flat_map(job => reworking(plan, job))),
    ("REMAKE", listed.remakes.flat_map(ticket => remaking(plan, by_label, ticket))),
    ("SET ASIDE", listed.set_aside.flat_map(piece => set_aside(plan, by_label, piece))),
  ]

  var text = summary(outcome, listed)
  for (title, lines) in sections {
    if lines.is_empty() { continue }
    text += "\n{title}\n"

    // Names come from the files, and mustn't be able to forge a line.
    for line in lines { text += "  {printf.replace_control_chars(line)}\n" }
  }

  text
}

fn summary(outcome: Outcome, listed: Contents) -> Text {
  orders = outcome.plan.coats.size
  for_rework = listed.waiting_for_rework.size
  for_remake = orders - listed.ready.size - listed.ready_after_relabeling.size - for_rework
  var text = "{orders.with_noun("order", "orders")}: "
  text += "{listed.ready.size.with_commas()} ready to ship, "
  text += "{listed.ready_after_relabeling.size.with_commas()} ready after relabeling, "
  if outcome.plan.batch.rework is not none {
    text += "{for_rework.with_commas()} waiting for rework, "
  }

  text += "{for_remake.with_commas()} waiting for a remake\n"
  if outcome.orders_stopped_early > 0 {
    text += "The search stopped early for {outcome.orders_stopped_early.with_noun("order", "orders")}. "
    text += match outcome.may_save {
      :pieces => "This plan keeps every rule, but a better one may exist.\n"
      :relabelings => "No plan completes more coats, but one may relabel fewer pieces.\n"
      :nothing => "No plan is better, but a switched label may have been missed.\n"
    }
  }

  text
}

fn coat_table(plan: Plan, orders: [Size]) -> List<Text> {
  if orders.is_empty() { return [] }
  var rows: List<List<Text>> = [["Order", "Size", "Shell", "Liner"]]
  for at in orders {
    var row: List<Text> = [plan.batch.orders[at].id, plan.batch.orders[at].size]
    for layer in Layer.all {
      piece = plan.coats[at].piece(layer) else panic("a coat that's ready has both layers")
      row.push(plan.batch.pieces[piece].id)
    }

    rows.push(row)
  }

  unicode.format_table(rows, []).lines().map(line => "{line}")
}

fn relabeling(plan: Plan, by_label: ByLabel, move: Move) -> List<Text> {
  batch = plan.batch
  var lines: List<Text> = [
    "{with_label(batch, move.piece)}: relabel as {batch.orders[move.order].id}",
  ]
  if switches.switched_with(plan, move.piece) is some(partner) {
    lines.push("  its label looks switched with that of {batch.pieces[partner].title()}")
  }

  lines + indented(reasons.against_label(plan, by_label, move.piece))
}

fn reworking(plan: Plan, job: Job) -> List<Text> {
  batch = plan.batch
  piece = batch.pieces[job.piece]
  mate = mate_title(batch, piece.layer, job.mate)
  var lines: List<Text> = ["{batch.orders[job.order].id}: {piece.title()}, to fit {mate}"]
  for at, reading in piece.readings {
    window = job.windows[at] else continue
    verb = if reading > window.high { "shorten" } else { "lengthen" }
    range = "between {show(window.low)} and {show(window.high)}"
    lines.push("  {verb} {batch.allowances[at].name} from {show(reading)} to {range}")
  }

  lines + indented(reasons.failures(plan, job.piece))
}

// Names the layer that this one has to fit.
fn mate_title(batch: Batch, layer: Layer, mate: Size?) -> Text {
  if mate is some(piece) { batch.pieces[piece].title() } else { "the new {layer.other().name}" }
}

fn remaking(plan: Plan, by_label: ByLabel, ticket: Ticket) -> List<Text> {
  ticket_lines(plan.batch, ticket)
    + indented(remake_causes(plan, by_label, ticket.order, ticket.layer))
}

fn ticket_lines(batch: Batch, ticket: Ticket) -> List<Text> {
  order = batch.orders[ticket.order]
  mate = mate_title(batch, ticket.layer, ticket.mate)
  lengths = List.filled_by(
    ticket.windows.size,
    at => "{batch.allowances[at].name} {ticket.windows[at].text()}",
  )
  [
    "{order.id}: new {ticket.layer.name}, size {order.size} in {ticket.fabric}, to fit {mate}",
    "  make it to {lengths.join(", ")}",
  ]
}

// What's wrong with each piece that was meant for this layer of the order.
fn remake_causes(plan: Plan, by_label: ByLabel, order: Size, layer: Layer) -> List<Text> {
  meant = by_label[order].filter(piece => plan.batch.pieces[piece].layer == layer)
  if meant.is_empty() { return ["no {layer.name} was inspected with this label"] }
  meant.flat_map(piece => {
    title = plan.batch.pieces[piece].title()
    reasons.against_label(plan, by_label, piece).map(reason => "{title}: {reason}")
  })
}

fn set_aside(plan: Plan, by_label: ByLabel, piece: Size) -> List<Text> {
  others = reasons.other_orders(plan, piece)
  [with_label(plan.batch, piece)]
    + indented(reasons.against_label(plan, by_label, piece))
    + indented(if others.is_empty() { ["it meets no other order"] } else { others })
}

fn indented(lines: [Text]) -> List<Text> { lines.map(line => "  {line}") }

fn with_label(batch: Batch, at: Size) -> Text {
  piece = batch.pieces[at]
  match piece.label {
    :order(order) => "{piece.title()}, labeled {batch.orders[order].id}"
    :unknown(label) => "{piece.title()}, labeled {label}"
    :blank => "{piece.title()}, with no label"
  }
}
