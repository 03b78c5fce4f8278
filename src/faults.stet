// Why a piece doesn't meet an order.
import ./batch { Allowance, Cut, Order, Piece }
import ./fit

// A measurement is named by its position among the allowances.
pub type Fault = wrong_fabric | omitted_alteration(Size) | out_of_allowance(Size)

pub fn find(
  allowances: [Allowance],
  order: Order,
  piece: Piece,
  looks_switched: Bool,
) -> List<Fault> {
  require order.cuts.size == allowances.size, piece.readings.size == allowances.size
  claim result.is_empty() == fit.is_as_ordered(allowances, order, piece)

  // An omitted alteration is blamed only where it explains all that's wrong with the piece, and
  // never on a piece whose label looks switched.
  claim if result.any(fault => fault is :omitted_alteration(_)) {
    not looks_switched
      and piece.fabric == order.fabric(piece.layer)
      and every at, reading in piece.readings {
        error = reading - order.cuts[at].charted(piece.layer)
        -allowances[at].under <= error <= allowances[at].over
          or -allowances[at].under <= error - order.cuts[at].alteration <= allowances[at].over
      }
  }

  var faults = List<Fault>(), looks_omitted = not looks_switched
  if piece.fabric != order.fabric(piece.layer) {
    faults.push(:wrong_fabric)
    looks_omitted = false
  }

  var failed = List<Size>()
  for at, allowance in allowances {
    cut = order.cuts[at]
    reading = piece.readings[at]
    if fit.order_window(allowance, cut, piece.layer).has(reading) { continue }
    failed.push(at)
    unaltered = fit.order_window(allowance, Cut { ..cut, alteration: 0 }, piece.layer)
    if not unaltered.has(reading) { looks_omitted = false }
  }

  for at in failed {
    faults.push(if looks_omitted { :omitted_alteration(at) } else { :out_of_allowance(at) })
  }

  faults
}
