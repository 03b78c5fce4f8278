// The size chart, which has a row for each size's shell and another for its liner.
import ../batch { Allowance, Cut, Layer }
import ./lengths
import ./names { name_key }
import ./row { Row }
import ./written

// There's also a column for each measurement.
pub const chart_columns: List<Text> = ["size", "layer"]

// Each size's unaltered cuts, by its `name_key`.
pub type Chart = Map<Text, List<Cut>>

pub spec fn is_chart_in(rows: [Row], allowances: [Allowance], chart: Chart) -> Bool {
  every key, cuts in chart {
    written.is_charted(rows, allowances, key, cuts) and every cut in cuts { cut == cut.unaltered() }
  }
}

pub fn read_chart(rows: [Row], allowances: [Allowance]) -> Chart {
  claim if succeeds { is_chart_in(rows, allowances, result) }

  layers = by_size_and_layer(rows)
  var chart = Map<Text, List<Cut>>()
  for (key, layer), row in layers {
    invariant is_chart_in(rows, allowances, chart)

    other = layers.get((key, layer.other()))
      else fail row.mistake("size {row.cell("size")} has no {layer.other().name}")
    if layer == :shell { chart[key] = read_cuts(row, other, allowances) }
  }

  chart
}

fn by_size_and_layer(rows: [Row]) -> Map<(Text, Layer), Row> {
  claim if succeeds {
    every key, found in result {
      written.is_row_for(found, key.0, key.1) and any row in rows { identical(row, found) }
    }
  }

  var layers = Map<(Text, Layer), Row>()
  for row in rows {
    size = row.filled("size")
    layer = row.layer()
    if layers.has((name_key(size), layer)) {
      fail row.mistake("size {size} has a second {layer.name}")
    }

    layers[(name_key(size), layer)] = row
  }

  layers
}

// A size whose own layers don't fit is refused, since sewing it again wouldn't help.
fn read_cuts(shell: Row, liner: Row, allowances: [Allowance]) -> List<Cut> {
  claim if succeeds {
    written.are_cuts_in(shell, liner, allowances, result)
      and every cut in result { cut == cut.unaltered() }
  }

  var cuts = List<Cut>()
  for allowance in allowances {
    cut = Cut { shell: shell.positive(allowance.name), liner: liner.positive(allowance.name) }
    lengths.check_size(liner, allowance, cut)
    cuts.push(cut)
  }

  cuts
}
