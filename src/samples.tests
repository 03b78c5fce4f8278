// A small shop for the tests. In size M a shell is 110 by 64 and a liner 104 by 62, and size L is 8
// wider and 2 longer.
import ./batch { Batch }
import ./input { Files }

pub const allowances_header = "measurement,under,over,min_gap,max_gap\n"
pub const chart_header = "size,layer,chest,sleeve\n"
pub const rework_header = "layer,measurement,shorten,lengthen\n"

// Each order and each piece is a line of its file.
pub fn files_of(orders: [Str], pieces: [Str]) -> Files {
  Files {
    allowances: "{allowances_header}chest,1,1,5,7\nsleeve,0.5,1,1,3\n",
    chart: "{chart_header}M,shell,110,64\nM,liner,104,62\nL,shell,118,66\nL,liner,112,64\n",
    orders: "order,size,shell_fabric,liner_fabric,alterations\n{orders.join("\n")}",
    inspection: "piece,layer,fabric,label,chest,sleeve\n{pieces.join("\n")}",
  }
}

pub fn batch_of(orders: [Str], pieces: [Str]) -> Batch { parsed(files_of(orders, pieces)) }

// Each limit is a line of the rework file.
pub fn rework_batch_of(orders: [Str], pieces: [Str], limits: [Str]) -> Batch {
  parsed(Files { ..files_of(orders, pieces), rework: rework_header + limits.join("\n") })
}

fn parsed(files: Files) -> Batch {
  input.read_batch(files) catch e { panic("line {e.line}: {e.message}") }
}
