// Hand-written files for the tests.
import ./batch { Batch }
import ./input { Files }

// What stays the same from one of a maker's batches to the next: the rows of its allowances and its
// chart, and whether its orders and its inspection table end with a column for notes.
pub data Maker { allowances: List<Text>, chart: List<Text>, has_notes: Bool = false }

// Each order, piece and limit on rework is a row of its file. Lengths go in the allowances' order.
pub fn Maker.files(self, orders: [Str], pieces: [Str], rework: List<Text>? = none) -> Files {
  measurements = @allowances.map(row => row.cut(',').0).join(",")
  note = if @has_notes { ",note" } else { "" }
  Files {
    allowances: "measurement,under,over,min_gap,max_gap\n{@allowances.join("\n")}",
    chart: "size,layer,{measurements}\n{@chart.join("\n")}",
    orders: "order,size,shell_fabric,liner_fabric,alterations{note}\n{orders.join("\n")}",
    inspection: "piece,layer,fabric,label,{measurements}{note}\n{pieces.join("\n")}",
    rework: rework.map(rows => "layer,measurement,shorten,lengthen\n{rows.join("\n")}"),
  }
}

pub const metric = Maker {
  allowances: ["chest,1,1,5,7", "sleeve,0.5,1,1,3"],
  chart: ["M,shell,110,64", "M,liner,104,62", "L,shell,118,66", "L,liner,112,64"],
}

// The chart and the allowances of example/.
pub const inches = Maker {
  allowances: ["chest,0.5,0.5,1.5,2.5", "sleeve,0.25,0.5,0.25,1.25", "back length,0.5,0.5,1,3"],
  chart: [
    "42,shell,50,34,32", "42,liner,48,33.25,30", "46,shell,54,35,32", "46,liner,52,34.25,30",
    "50,shell,58,36,35", "50,liner,56,35.25,33",
  ],
}

pub const chest_and_sleeve = Maker {
  allowances: ["chest,0.5,0.5,1.5,2.5", "sleeve,0.25,0.5,0.25,1.25"],
  chart: ["42,shell,50,34", "42,liner,48,33.25", "46,shell,54,35", "46,liner,52,34.25"],
}

pub const noted = Maker {
  allowances: ["sleeve,0.25,0.5,0.25,1.25", "back length,0.5,0.5,1,3"],
  chart: ["42,shell,34,32", "42,liner,33.25,30", "46,shell,35,32", "46,liner,34.25,30"],
  has_notes: true,
}

// A batch of the metric maker's.
pub fn batch_of(orders: [Str], pieces: [Str], rework: List<Text>? = none) -> Batch {
  input.read_batch(metric.files(orders, pieces, rework)) catch e {
    panic("line {e.line}: {e.message}")
  }
}
