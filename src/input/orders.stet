// The orders file, which has a row for each coat.
import ../batch { Allowance, Order }
import ./alterations
import ./chart { Chart, is_chart_in }
import ./fabrics { Fabrics }
import ./lengths
import ./names { name_key }
import ./notes
import ./row { Row }
import ./written

pub const order_columns: List<Text> = [
  "order", "size", "shell_fabric", "liner_fabric", "alterations",
]

pub fn read_orders(
  rows: [Row],
  allowances: [Allowance],
  chart: Chart,
  chart_rows: ProofOnly<[Row]>,
  edit fabrics: Fabrics,
) -> List<Order> {
  proved require is_chart_in(chart_rows, allowances, chart)
  claim if succeeds {
    result.size == rows.size
      and every at, row in rows { written.is_order_in(row, chart_rows, allowances, result[at]) }
  }

  var orders = List<Order>(), seen = Set<Text>()
  for row in rows {
    notes.refuse_alterations(row, allowances)
    id = row.unique_name("order", edit seen)
    orders.push(read_order(row, id, allowances, chart, chart_rows, edit fabrics))
  }

  orders
}

fn read_order(
  row: Row,
  id: Str,
  allowances: [Allowance],
  chart: Chart,
  chart_rows: ProofOnly<[Row]>,
  edit fabrics: Fabrics,
) -> Order {
  proved require row.has_text("order", id) and is_chart_in(chart_rows, allowances, chart)
  claim if succeeds { written.is_order_in(row, chart_rows, allowances, result) }

  size = row.filled("size")
  charted = chart.get(name_key(size)) else fail row.mistake("size {size} isn't in the chart")
  shell_fabric = fabrics.named(row.filled("shell_fabric"))
  liner_fabric = fabrics.named(row.filled("liner_fabric"))
  prove row.has_key("shell_fabric", name_key(shell_fabric))
    and row.has_key("liner_fabric", name_key(liner_fabric))
  cuts = alterations.applied(row, allowances, charted)
  lengths.check_order(row, allowances, cuts)
  prove written.is_charted(chart_rows, allowances, name_key(size), cuts)
  order = Order { id, size, shell_fabric, liner_fabric, cuts }
  prove written.are_alterations(row.items("alterations"), allowances, order.cuts)
  prove written.is_order_in(row, chart_rows, allowances, order) by {
    unfold written.is_order_in(row, chart_rows, allowances, order)
  }

  order
}
