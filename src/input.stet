// Turns the files into a batch, or refuses them at the first mistake.
import ./batch { Batch }
import ./input/allowances { allowance_columns, read_allowances }
import ./input/chart { chart_columns, read_chart }
import ./input/fabrics { Fabrics }
import ./input/inspection { inspection_columns, read_pieces }
import ./input/leeways { read_rework, rework_columns }
import ./input/orders { order_columns, read_orders }
import ./input/sheet
import ./input/written

pub data Files {
  allowances: Text,
  chart: Text,
  orders: Text,
  inspection: Text,
  rework: Text? = none,
}

pub fn read_batch(files: Files) -> Batch {
  // The batch has an allowance, an order and a piece for each row of their files, as it's written.
  claim if succeeds {
    measurements = result.allowances.map(allowance => allowance.name)
    allowance_rows = sheet.rows(:allowances, files.allowances, allowance_columns)
    chart_rows = sheet.rows(:chart, files.chart, chart_columns + measurements)
    order_rows = sheet.rows(:orders, files.orders, order_columns)
    piece_rows = sheet.rows(:inspection, files.inspection, inspection_columns + measurements)
    result.allowances.size == allowance_rows.size
      and result.orders.size == order_rows.size
      and result.pieces.size == piece_rows.size
      and (every at, row in allowance_rows { written.is_allowance_in(row, result.allowances[at]) })
      and (every at, row in order_rows {
        written.is_order_in(row, chart_rows, result.allowances, result.orders[at])
      })
      and (every at, row in piece_rows {
        written.is_piece_in(row, result.allowances, result.orders, result.pieces[at])
      })
  }

  // It allows just the rework that's written.
  claim if succeeds {
    match files.rework {
      some(text) => result.rework is some(leeways)
        and written.are_leeways_in(
          sheet.rows(:rework, text, rework_columns),
          result.allowances,
          leeways,
        )
      none => result.rework is none
    }
  }

  var fabrics = Fabrics()
  allowances = read_allowances(sheet.rows(:allowances, files.allowances, allowance_columns))
  measurements = allowances.map(allowance => allowance.name)
  chart_rows = sheet.rows(:chart, files.chart, chart_columns + measurements)
  chart = read_chart(chart_rows, allowances)
  order_rows = sheet.rows(:orders, files.orders, order_columns)
  orders = read_orders(order_rows, allowances, chart, proof_only(chart_rows[..]), edit fabrics)
  piece_rows = sheet.rows(:inspection, files.inspection, inspection_columns + measurements)
  pieces = read_pieces(piece_rows, allowances, orders, edit fabrics)
  rework =
    files.rework.map(text => read_rework(sheet.rows(:rework, text, rework_columns), allowances))
  Batch { allowances, orders, pieces, rework }
}
