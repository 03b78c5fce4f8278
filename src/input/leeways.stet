// The rework file, which has a row for each reading that may be changed.
import ../batch { Allowance, Layer, Leeway, Leeways }
import ./names { find_measurement }
import ./row { Row }
import ./written

pub const rework_columns: List<Text> = ["layer", "measurement", "shorten", "lengthen"]

pub fn read_rework(rows: [Row], allowances: [Allowance]) -> List<Leeways> {
  claim if succeeds { written.are_leeways_in(rows, allowances, result) }

  var leeways = List.filled(allowances.size, Leeways {}), seen = List<(Layer, Size)>()
  for count, row in rows {
    invariant seen.size == count and leeways.size == allowances.size
    invariant every done, (layer, at) in seen {
      at < leeways.size
        and written.is_leeway_in(rows[done], allowances[at], layer, leeways[at].of(layer))
    }

    invariant every at, both in leeways {
      (both.shell == Leeway {} or seen.has((:shell, at)))
        and (both.liner == Leeway {} or seen.has((:liner, at)))
    }

    layer = row.layer()
    name = row.filled("measurement")
    at = find_measurement(allowances, name)
      else fail row.mistake("there's no measurement \"{name}\" to rework")
    if seen.has((layer, at)) { fail row.mistake("{layer.name} {name} is listed twice") }
    seen.push((layer, at))
    leeway = read_leeway(row)
    if layer == :shell { leeways[at].shell = leeway } else { leeways[at].liner = leeway }
  }

  leeways
}

fn read_leeway(row: Row) -> Leeway {
  claim if succeeds {
    row.has_length("shorten", result.shorten) and row.has_length("lengthen", result.lengthen)
  }

  shorten = row.figure("shorten")
  lengthen = row.figure("lengthen")
  if shorten < 0 or lengthen < 0 { fail row.mistake("shorten and lengthen can't be negative") }
  Leeway { shorten, lengthen }
}
