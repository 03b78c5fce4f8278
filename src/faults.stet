// Why a piece doesn't meet an order.
import ./batch { Allowance, Cut, Figure, Order, Piece }
import ./fit

// A measurement is named by its position among the allowances.
pub type Fault = wrong_fabric | omitted_alteration(Size) | out_of_allowance(Size)

// The alteration that the order asks for in this piece's layer.
spec fn asked_of(cut: Cut, piece: Piece) -> Figure {
  if piece.layer == :shell { cut.shell_alteration } else { cut.liner_alteration }
}

// Whether a reading would pass, had the order asked for this alteration.
spec fn would_pass(
  allowance: Allowance,
  cut: Cut,
  piece: Piece,
  reading: Figure,
  alteration: Figure,
) -> Bool {
  charted = if piece.layer == :shell { cut.shell } else { cut.liner }
  -allowance.under <= reading - (charted + alteration) <= allowance.over
}

// The piece's faults, as README.md gives the rule. An omitted alteration is blamed just where it
// explains all that's wrong with the piece, and never on a piece whose label looks switched.
pub spec fn are_faults(
  allowances: [Allowance],
  order: Order,
  piece: Piece,
  looks_switched: Bool,
  faults: [Fault],
) -> Bool {
  if order.cuts.size != allowances.size or piece.readings.size != allowances.size { return false }
  fabric = if piece.layer == :shell { order.shell_fabric } else { order.liner_fabric }
  is_blamed = not looks_switched and piece.fabric == fabric and every at, cut in order.cuts {
    would_pass(allowances[at], cut, piece, piece.readings[at], asked_of(cut, piece))
      or would_pass(allowances[at], cut, piece, piece.readings[at], 0)
  }

  faults.has(:wrong_fabric) == (piece.fabric != fabric)
    and (every fault in faults {
      if fault is :omitted_alteration(at) | :out_of_allowance(at) { at < allowances.size }
    })
    and every at, cut in order.cuts {
      has_failed =
        not would_pass(allowances[at], cut, piece, piece.readings[at], asked_of(cut, piece))
      faults.has(:omitted_alteration(at)) == (has_failed and is_blamed)
        and faults.has(:out_of_allowance(at)) == (has_failed and not is_blamed)
    }
}

pub fn find(
  allowances: [Allowance],
  order: Order,
  piece: Piece,
  looks_switched: Bool,
) -> List<Fault> {
  require order.cuts.size == allowances.size, piece.readings.size == allowances.size
  claim result.is_empty() == fit.is_as_ordered(allowances, order, piece)
  claim are_faults(allowances, order, piece, looks_switched, result)

  // Nobody is blamed for leaving out an alteration that wasn't ordered for the piece's own layer.
  claim every fault in result {
    if fault is :omitted_alteration(at) { asked_of(order.cuts[at], piece) != 0 }
  }

  // An omitted alteration is blamed only where it explains all that's wrong with the piece, and
  // never on a piece whose label looks switched.
  claim if result.any(fault => fault is :omitted_alteration(_)) {
    not looks_switched
      and piece.fabric == order.fabric(piece.layer)
      and every at, reading in piece.readings {
        error = reading - order.cuts[at].charted(piece.layer)
        -allowances[at].under <= error <= allowances[at].over
          or -allowances[at].under <= error - asked_of(order.cuts[at], piece) <= allowances[at].over
      }
  }

  var faults = List<Fault>(), looks_omitted = not looks_switched
  if piece.fabric != order.fabric(piece.layer) {
    faults.push(:wrong_fabric)
    looks_omitted = false
  }

  var failed = List<Size>()
  for at, allowance in allowances {
    invariant every done in failed { done < at }
    invariant every done, cut in order.cuts[..at] {
      failed.has(done)
        != would_pass(allowances[done], cut, piece, piece.readings[done], asked_of(cut, piece))
    }

    invariant looks_omitted
      == (not looks_switched
        and piece.fabric == order.fabric(piece.layer)
        and every done in failed {
          would_pass(allowances[done], order.cuts[done], piece, piece.readings[done], 0)
        })

    cut = order.cuts[at]
    reading = piece.readings[at]
    if fit.order_window(allowance, cut, piece.layer).has(reading) { continue }
    failed.push(at)
    unaltered = fit.order_window(allowance, cut.unaltered(), piece.layer)
    if not unaltered.has(reading) { looks_omitted = false }
  }

  faults + failed.map(at => if looks_omitted {
    Fault.omitted_alteration(at)
  } else {
    Fault.out_of_allowance(at)
  })
}
