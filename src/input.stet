// Turns the four files into a batch, or refuses them at the first mistake.
import unicode { name_key }
import ./batch { Allowance, Batch, Cut, Figure, Label, Layer, Order, Piece, show }
import ./fit
import ./sheet { Mistake, Row }

pub data Files { allowances: Text, chart: Text, orders: Text, inspection: Text }

// The chart and the inspection table have these columns, and then one for each measurement.
const chart_columns: List<Text> = ["size", "layer"]
const inspection_columns: List<Text> = ["piece", "layer", "fabric", "label"]

// Each size's unaltered cuts, by its `name_key`.
type Chart = Map<Text, List<Cut>>

// Gives every spelling of a fabric as the first one seen, so that fabrics compare with `==`.
type Fabrics { spellings: Map<Text, Text> = Map() }

fn Fabrics.named(edit self, name: Str) -> Text { @spellings.get_or_insert(name_key(name), name) }

pub fn read_batch(files: Files) -> Batch {
  var fabrics = Fabrics {}
  allowances = read_allowances(files.allowances)
  chart = read_chart(files.chart, allowances)
  orders = read_orders(files.orders, allowances, chart, edit fabrics)
  pieces = read_pieces(files.inspection, allowances, orders, edit fabrics)
  Batch { allowances, orders, pieces }
}

fn read_allowances(text: Str) -> List<Allowance> {
  columns: List<Text> = ["measurement", "under", "over", "min_gap", "max_gap"]
  var allowances = List<Allowance>(), seen = Set<Text>()
  for row in sheet.rows(:allowances, text, columns) {
    name = unique_name(row, "measurement", edit seen)
    key = name_key(name)
    if chart_columns.has(key) or inspection_columns.has(key) or key == sheet.note_column {
      fail row.mistake("a measurement can't be called \"{name}\", which is another column's name")
    }

    under = row.figure("under")
    over = row.figure("over")
    min_gap = row.figure("min_gap")
    max_gap = row.figure("max_gap")
    if under < 0 or over < 0 { fail row.mistake("under and over can't be negative") }
    if min_gap > max_gap { fail row.mistake("min_gap is more than max_gap") }
    allowances.push(Allowance { name, under, over, min_gap, max_gap })
  }

  // With nothing to measure, every coat would be cleared.
  if allowances.is_empty() {
    fail Mistake { source: :allowances, line: 1, message: "there are no measurements" }
  }

  allowances
}

fn read_chart(text: Str, allowances: [Allowance]) -> Chart {
  var rows = Map<(Text, Layer), Row>()
  for row in sheet.rows(:chart, text, chart_columns + allowances.map(allowance => allowance.name)) {
    size = row.filled("size")
    layer = read_layer(row)
    if rows.has((name_key(size), layer)) {
      fail row.mistake("size {size} has a second {layer.name}")
    }

    rows[(name_key(size), layer)] = row
  }

  var chart = Map<Text, List<Cut>>()
  for (key, layer), row in rows {
    other = rows.get((key, layer.other()))
      else fail row.mistake("size {row.cell("size")} has no {layer.other().name}")
    if layer == :shell { chart[key] = read_cuts(row, other, allowances) }
  }

  chart
}

// A size whose own layers don't fit is refused, since sewing it again wouldn't help.
fn read_cuts(shell: Row, liner: Row, allowances: [Allowance]) -> List<Cut> {
  var cuts = List<Cut>()
  for allowance in allowances {
    cut = Cut { shell: shell.positive(allowance.name), liner: liner.positive(allowance.name) }
    if not fit.allows_gap(allowance, cut.shell, cut.liner) {
      gap = "a {allowance.name} gap of {show(cut.shell - cut.liner)}"
      allowed = "{show(allowance.min_gap)} to {show(allowance.max_gap)}"
      fail liner.mistake("size {liner.cell("size")} has {gap}, and the allowance is {allowed}")
    }

    cuts.push(cut)
  }

  cuts
}

fn read_orders(
  text: Str,
  allowances: [Allowance],
  chart: Chart,
  edit fabrics: Fabrics,
) -> List<Order> {
  columns: List<Text> = ["order", "size", "shell_fabric", "liner_fabric", "alterations"]
  var orders = List<Order>(), seen = Set<Text>()
  for row in sheet.rows(:orders, text, columns) {
    id = unique_name(row, "order", edit seen)
    size = row.filled("size")
    charted = chart.get(name_key(size)) else fail row.mistake("size {size} isn't in the chart")
    shell_fabric = fabrics.named(row.filled("shell_fabric"))
    liner_fabric = fabrics.named(row.filled("liner_fabric"))
    orders.push(Order {
      id,
      size,
      shell_fabric,
      liner_fabric,
      cuts: altered(row, allowances, charted),
    })
  }

  orders
}

// Applies the row's alterations, which are written as in "sleeve +3; back length -1.5".
fn altered(row: Row, allowances: [Allowance], take cuts: List<Cut>) -> List<Cut> {
  var seen = Set<Int>()
  for part in row.cell("alterations").split(';') {
    if part.is_blank() { continue }
    (name, amount) = read_alteration(row, part.trim())
    at = allowances.find_where(allowance => name_key(allowance.name) == name_key(name))
      else fail row.mistake("there's no measurement \"{name}\" to alter")
    if not seen.add(at) { fail row.mistake("{name} is altered twice") }
    cuts[at].alteration = amount
    if cuts[at].intended(:shell) <= 0 or cuts[at].intended(:liner) <= 0 {
      fail row.mistake("the alteration leaves no {name}")
    }
  }

  cuts
}

// The sign is required, because "sleeve 34" could mean a finished length.
fn read_alteration(row: Row, text: Str) -> (Text, Figure) {
  if text.cut_last(' ') is (name, some(amount)) and amount.get(0) is some('+' | '-') {
    return (name.trim(), row.parse_figure("the alteration", amount))
  }

  fail row.mistake("write an alteration as in \"sleeve +1.5\", and not \"{text}\"")
}

fn read_pieces(
  text: Str,
  allowances: [Allowance],
  orders: [Order],
  edit fabrics: Fabrics,
) -> List<Piece> {
  var labels = Map<Text, Label>()
  labels[""] = :blank
  for at, order in orders { labels[name_key(order.id)] = :order(at) }

  columns = inspection_columns + allowances.map(allowance => allowance.name)
  var pieces = List<Piece>(), seen = Set<Text>()
  for row in sheet.rows(:inspection, text, columns) {
    pieces.push(Piece {
      id: unique_name(row, "piece", edit seen),
      layer: read_layer(row),
      fabric: fabrics.named(row.filled("fabric")),
      label: labels.get(name_key(row.cell("label"))) else :unknown(row.cell("label")),
      readings: allowances.map(allowance => row.positive(allowance.name)),
    })
  }

  pieces
}

fn read_layer(row: Row) -> Layer {
  cell = row.cell("layer")
  Layer.from_name(name_key(cell))
    else fail row.mistake("layer is \"{cell}\", and not shell or liner")
}

fn unique_name(row: Row, column: Str, edit seen: Set<Text>) -> Text {
  name = row.filled(column)
  if not seen.add(name_key(name)) { fail row.mistake("{column} {name} is listed twice") }
  name
}
