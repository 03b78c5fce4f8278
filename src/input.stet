// Turns the files into a batch, or refuses them at the first mistake.
import ./batch { Allowance, Batch, Cut, Figure, Label, Layer, Leeway, Leeways, Order, Piece }
import ./input/alterations
import ./input/lengths
import ./input/names { find_measurement, name_key }
import ./input/notes
import ./input/row { Mistake, Row, note_column }
import ./input/sheet
import ./input/written

pub data Files {
  allowances: Text,
  chart: Text,
  orders: Text,
  inspection: Text,
  rework: Text? = none,
}

const allowance_columns: List<Text> = ["measurement", "under", "over", "min_gap", "max_gap"]
const order_columns: List<Text> = ["order", "size", "shell_fabric", "liner_fabric", "alterations"]
const rework_columns: List<Text> = ["layer", "measurement", "shorten", "lengthen"]

// The chart and the inspection table have these columns, and then one for each measurement.
const chart_columns: List<Text> = ["size", "layer"]
const inspection_columns: List<Text> = ["piece", "layer", "fabric", "label"]

// Each size's unaltered cuts, by its `name_key`.
type Chart = Map<Text, List<Cut>>

// Gives every spelling of a fabric as the first one seen, so that fabrics compare with `==`.
type Fabrics { spellings: Map<Text, Text> = Map() }
  claim every key, spelling in @spellings { name_key(spelling) == key }

fn Fabrics.named(edit self, name: Str) -> Text {
  claim name_key(result) == name_key(name)

  @spellings.get_or_insert(name_key(name), name)
}

pub fn read_batch(files: Files) -> Batch {
  // The batch has an allowance, an order and a piece for each row of their files, as it's written.
  claim if succeeds {
    measurements = result.allowances.map(allowance => allowance.name)
    allowance_rows = sheet.rows(:allowances, files.allowances, allowance_columns)
    chart_rows = sheet.rows(:chart, files.chart, chart_columns + measurements)
    order_rows = sheet.rows(:orders, files.orders, order_columns)
    piece_rows = sheet.rows(:inspection, files.inspection, inspection_columns + measurements)
    result.allowances.size == allowance_rows.size
      and result.orders.size == order_rows.size
      and result.pieces.size == piece_rows.size
      and (every at, row in allowance_rows { written.is_allowance_in(row, result.allowances[at]) })
      and (every at, row in order_rows {
        written.is_order_in(row, chart_rows, result.allowances, result.orders[at])
      })
      and (every at, row in piece_rows {
        written.is_piece_in(row, result.allowances, result.orders, result.pieces[at])
      })
  }

  // It allows just the rework that's written.
  claim if succeeds {
    match files.rework {
      some(text) => result.rework is some(leeways)
        and written.are_leeways_in(
          sheet.rows(:rework, text, rework_columns),
          result.allowances,
          leeways,
        )
      none => result.rework is none
    }
  }

  var fabrics = Fabrics {}
  allowances = read_allowances(sheet.rows(:allowances, files.allowances, allowance_columns))
  measurements = allowances.map(allowance => allowance.name)
  chart_rows = sheet.rows(:chart, files.chart, chart_columns + measurements)
  chart = read_chart(chart_rows, allowances)
  order_rows = sheet.rows(:orders, files.orders, order_columns)
  orders = read_orders(order_rows, allowances, chart, proof_only(chart_rows[..]), edit fabrics)
  piece_rows = sheet.rows(:inspection, files.inspection, inspection_columns + measurements)
  pieces = read_pieces(piece_rows, allowances, orders, edit fabrics)
  rework =
    files.rework.map(text => read_rework(sheet.rows(:rework, text, rework_columns), allowances))
  Batch { allowances, orders, pieces, rework }
}

fn read_allowances(rows: [Row]) -> List<Allowance> {
  claim if succeeds {
    result.size == rows.size and every at, row in rows { written.is_allowance_in(row, result[at]) }
  }

  var allowances = List<Allowance>(), seen = Set<Text>()
  for row in rows { allowances.push(read_allowance(row, edit seen)) }

  // With nothing to measure, every coat would be cleared.
  if allowances.is_empty() {
    fail Mistake { source: :allowances, line: 1, message: "there are no measurements" }
  }

  allowances
}

fn read_allowance(row: Row, edit seen: Set<Text>) -> Allowance {
  claim if succeeds { written.is_allowance_in(row, result) }

  name = unique_name(row, "measurement", edit seen)
  key = name_key(name)
  if chart_columns.has(key) or inspection_columns.has(key) or key == note_column {
    fail row.mistake("a measurement can't be called \"{name}\", which is another column's name")
  }

  under = row.figure("under")
  over = row.figure("over")
  min_gap = row.figure("min_gap")
  max_gap = row.figure("max_gap")
  if under < 0 or over < 0 { fail row.mistake("under and over can't be negative") }
  if min_gap > max_gap { fail row.mistake("min_gap is more than max_gap") }
  Allowance { name, under, over, min_gap, max_gap }
}

spec fn is_chart_in(rows: [Row], allowances: [Allowance], chart: Chart) -> Bool {
  every key, cuts in chart {
    written.is_charted(rows, allowances, key, cuts) and every cut in cuts { cut == cut.unaltered() }
  }
}

fn read_chart(rows: [Row], allowances: [Allowance]) -> Chart {
  claim if succeeds { is_chart_in(rows, allowances, result) }

  layers = by_size_and_layer(rows)
  var chart = Map<Text, List<Cut>>()
  for (key, layer), row in layers {
    invariant is_chart_in(rows, allowances, chart)

    other = layers.get((key, layer.other()))
      else fail row.mistake("size {row.cell("size")} has no {layer.other().name}")
    if layer == :shell { chart[key] = read_cuts(row, other, allowances) }
  }

  chart
}

fn by_size_and_layer(rows: [Row]) -> Map<(Text, Layer), Row> {
  claim if succeeds {
    every key, found in result {
      written.is_row_for(found, key.0, key.1) and any row in rows { identical(row, found) }
    }
  }

  var layers = Map<(Text, Layer), Row>()
  for row in rows {
    size = row.filled("size")
    layer = read_layer(row)
    if layers.has((name_key(size), layer)) {
      fail row.mistake("size {size} has a second {layer.name}")
    }

    layers[(name_key(size), layer)] = row
  }

  layers
}

// A size whose own layers don't fit is refused, since sewing it again wouldn't help.
fn read_cuts(shell: Row, liner: Row, allowances: [Allowance]) -> List<Cut> {
  claim if succeeds {
    written.are_cuts_in(shell, liner, allowances, result)
      and every cut in result { cut == cut.unaltered() }
  }

  var cuts = List<Cut>()
  for allowance in allowances {
    cut = Cut { shell: shell.positive(allowance.name), liner: liner.positive(allowance.name) }
    lengths.check_size(liner, allowance, cut)
    cuts.push(cut)
  }

  cuts
}

fn read_orders(
  rows: [Row],
  allowances: [Allowance],
  chart: Chart,
  chart_rows: ProofOnly<[Row]>,
  edit fabrics: Fabrics,
) -> List<Order> {
  proved require is_chart_in(chart_rows, allowances, chart)
  claim if succeeds {
    result.size == rows.size
      and every at, row in rows { written.is_order_in(row, chart_rows, allowances, result[at]) }
  }

  var orders = List<Order>(), seen = Set<Text>()
  for row in rows {
    notes.refuse_alterations(row, allowances)
    id = unique_name(row, "order", edit seen)
    orders.push(read_order(row, id, allowances, chart, chart_rows, edit fabrics))
  }

  orders
}

fn read_order(
  row: Row,
  id: Str,
  allowances: [Allowance],
  chart: Chart,
  chart_rows: ProofOnly<[Row]>,
  edit fabrics: Fabrics,
) -> Order {
  proved require row.has_text("order", id) and is_chart_in(chart_rows, allowances, chart)
  claim if succeeds { written.is_order_in(row, chart_rows, allowances, result) }

  size = row.filled("size")
  charted = chart.get(name_key(size)) else fail row.mistake("size {size} isn't in the chart")
  shell_fabric = fabrics.named(row.filled("shell_fabric"))
  liner_fabric = fabrics.named(row.filled("liner_fabric"))
  prove row.has_key("shell_fabric", name_key(shell_fabric))
    and row.has_key("liner_fabric", name_key(liner_fabric))
  cuts = alterations.applied(row, allowances, charted)
  lengths.check_order(row, allowances, cuts)
  prove written.is_charted(chart_rows, allowances, name_key(size), cuts)
  order = Order { id, size, shell_fabric, liner_fabric, cuts }
  prove written.are_alterations(row.items("alterations"), allowances, order.cuts)
  prove written.is_order_in(row, chart_rows, allowances, order) by {
    unfold written.is_order_in(row, chart_rows, allowances, order)
  }

  order
}

fn read_pieces(
  rows: [Row],
  allowances: [Allowance],
  orders: [Order],
  edit fabrics: Fabrics,
) -> List<Piece> {
  claim if succeeds {
    result.size == rows.size
      and every at, row in rows { written.is_piece_in(row, allowances, orders, result[at]) }
  }

  labels = labels_of(orders)
  var pieces = List<Piece>(), seen = Set<Text>()
  for at, row in rows {
    invariant pieces.size == at and every done in 0..at {
      written.is_piece_in(rows[done], allowances, orders, pieces[done])
    }

    piece = Piece {
      id: unique_name(row, "piece", edit seen),
      layer: read_layer(row),
      fabric: fabrics.named(row.filled("fabric")),
      label: read_label(row, proof_only(orders), labels),
      readings: read_readings(row, allowances),
    }

    prove written.is_piece_in(row, allowances, orders, piece)
    pieces.push(piece)
  }

  pieces
}

spec fn are_labels_of(orders: [Order], labels: Map<Text, Size>) -> Bool {
  (every key, order in labels { order < orders.size and name_key(orders[order].id) == key })
    and every order in orders { labels.has(name_key(order.id)) }
}

fn labels_of(orders: [Order]) -> Map<Text, Size> {
  claim are_labels_of(orders, result)

  var labels = Map<Text, Size>()
  for at, order in orders { labels[name_key(order.id)] = at }
  labels
}

fn read_label(row: Row, orders: ProofOnly<[Order]>, labels: Map<Text, Size>) -> Label {
  proved require are_labels_of(orders, labels)
  claim written.is_label_in(row, orders, result)

  cell = row.cell("label")
  key = name_key(cell)
  if labels.get(key) is some(order) {
    :order(order)
  } else if key.is_empty() {
    :blank
  } else {
    :unknown(cell)
  }
}

fn read_readings(row: Row, allowances: [Allowance]) -> List<Figure> {
  claim if succeeds {
    result.size == allowances.size
      and every at, allowance in allowances { row.has_length(allowance.name, result[at]) }
  }

  allowances.map(allowance => row.positive(allowance.name))
}

fn read_rework(rows: [Row], allowances: [Allowance]) -> List<Leeways> {
  claim if succeeds { written.are_leeways_in(rows, allowances, result) }

  var leeways = List.filled(allowances.size, Leeways {}), seen = List<(Layer, Size)>()
  for count, row in rows {
    invariant seen.size == count and leeways.size == allowances.size
    invariant every done, (layer, at) in seen {
      at < leeways.size
        and written.is_leeway_in(rows[done], allowances[at], layer, leeways[at].of(layer))
    }

    invariant every at, both in leeways {
      (both.shell == Leeway {} or seen.has((:shell, at)))
        and (both.liner == Leeway {} or seen.has((:liner, at)))
    }

    layer = read_layer(row)
    name = row.filled("measurement")
    at = find_measurement(allowances, name)
      else fail row.mistake("there's no measurement \"{name}\" to rework")
    if seen.has((layer, at)) { fail row.mistake("{layer.name} {name} is listed twice") }
    seen.push((layer, at))
    leeway = read_leeway(row)
    if layer == :shell { leeways[at].shell = leeway } else { leeways[at].liner = leeway }
  }

  leeways
}

fn read_leeway(row: Row) -> Leeway {
  claim if succeeds {
    row.has_length("shorten", result.shorten) and row.has_length("lengthen", result.lengthen)
  }

  shorten = row.figure("shorten")
  lengthen = row.figure("lengthen")
  if shorten < 0 or lengthen < 0 { fail row.mistake("shorten and lengthen can't be negative") }
  Leeway { shorten, lengthen }
}

fn read_layer(row: Row) -> Layer {
  claim if succeeds { row.has_key("layer", result.name) }

  cell = row.cell("layer")
  Layer.from_name(name_key(cell))
    else fail row.mistake("layer is \"{cell}\", and not shell or liner")
}

fn unique_name(row: Row, column: Str, edit seen: Set<Text>) -> Text {
  claim if succeeds { row.has_text(column, result) }

  name = row.filled(column)
  if not seen.add(name_key(name)) { fail row.mistake("{column} {name} is listed twice") }
  name
}
