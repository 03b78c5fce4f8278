// The inspection table, which has a row for each piece.
import ../batch { Allowance, Figure, Label, Order, Piece }
import ./fabrics { Fabrics }
import ./names { name_key }
import ./row { Row }
import ./written

// There's also a column for each measurement.
pub const inspection_columns: List<Text> = ["piece", "layer", "fabric", "label"]

pub fn read_pieces(
  rows: [Row],
  allowances: [Allowance],
  orders: [Order],
  edit fabrics: Fabrics,
) -> List<Piece> {
  claim if succeeds {
    result.size == rows.size
      and every at, row in rows { written.is_piece_in(row, allowances, orders, result[at]) }
  }

  labels = labels_of(orders)
  var pieces = List<Piece>(), seen = Set<Text>()
  for at, row in rows {
    invariant pieces.size == at and every done in 0..at {
      written.is_piece_in(rows[done], allowances, orders, pieces[done])
    }

    piece = Piece {
      id: row.unique_name("piece", edit seen),
      layer: row.layer(),
      fabric: fabrics.named(row.filled("fabric")),
      label: read_label(row, proof_only(orders), labels),
      readings: read_readings(row, allowances),
    }

    prove written.is_piece_in(row, allowances, orders, piece)
    pieces.push(piece)
  }

  pieces
}

spec fn are_labels_of(orders: [Order], labels: Map<Text, Size>) -> Bool {
  (every key, order in labels { order < orders.size and name_key(orders[order].id) == key })
    and every order in orders { labels.has(name_key(order.id)) }
}

fn labels_of(orders: [Order]) -> Map<Text, Size> {
  claim are_labels_of(orders, result)

  var labels = Map<Text, Size>()
  for at, order in orders { labels[name_key(order.id)] = at }
  labels
}

fn read_label(row: Row, orders: ProofOnly<[Order]>, labels: Map<Text, Size>) -> Label {
  proved require are_labels_of(orders, labels)
  claim written.is_label_in(row, orders, result)

  cell = row.cell("label")
  key = name_key(cell)
  if labels.get(key) is some(order) {
    :order(order)
  } else if key.is_empty() {
    :blank
  } else {
    :unknown(cell)
  }
}

fn read_readings(row: Row, allowances: [Allowance]) -> List<Figure> {
  claim if succeeds {
    result.size == allowances.size
      and every at, allowance in allowances { row.has_length(allowance.name, result[at]) }
  }

  allowances.map(allowance => row.positive(allowance.name))
}
