// Every rule on the lengths that a size or an order asks for. Each check fails with a mistake in
// the row that it's given.
import ../batch { Allowance, Cut, Layer, show }
import ../fit
import ./row { Row }

// A size whose own layers don't fit is refused, since sewing it again wouldn't help.
pub fn check_size(row: Row, allowance: Allowance, cut: Cut) {
  if misfit(allowance, cut) is some(gap) { fail row.mistake("size {row.cell("size")} has {gap}") }
}

// `cut` has just had the alteration called `name`. `check_order` would refuse it too, but this
// names the alteration, ahead of any mistake in a later one.
pub fn check_alteration(row: Row, name: Str, cut: Cut) {
  if cut.intended(:shell) <= 0 or cut.intended(:liner) <= 0 {
    fail row.mistake("the alteration leaves no {name}")
  }
}

// `cuts` have had all of the order's alterations.
pub fn check_order(row: Row, allowances: [Allowance], cuts: [Cut]) {
  require cuts.size == allowances.size

  check_gaps(row, allowances, cuts)
  for layer in Layer.all { check_windows(row, allowances, cuts, layer) }
}

// Like a size, an order whose own layers don't fit is refused. Remakes and rework rely on that.
fn check_gaps(row: Row, allowances: [Allowance], cuts: [Cut]) {
  require cuts.size == allowances.size
  claim succeeds == every at, cut in cuts {
    gap = (cut.shell + cut.shell_alteration) - (cut.liner + cut.liner_alteration)
    allowances[at].min_gap <= gap <= allowances[at].max_gap
  }

  for at, allowance in allowances {
    if misfit(allowance, cuts[at]) is some(gap) { fail row.mistake("the alterations leave {gap}") }
  }
}

// A remake or a rework may be asked for any length that the order allows, and is then measured.
fn check_windows(row: Row, allowances: [Allowance], cuts: [Cut], layer: Layer) {
  require cuts.size == allowances.size
  claim succeeds == every at, cut in cuts {
    cut.intended(layer) - allowances[at].under > 0
      and cut.intended(layer) + allowances[at].over <= 1_000_000
  }

  for at, allowance in allowances {
    window = fit.order_window(allowance, cuts[at], layer)
    if window.low <= 0 or window.high > 1_000_000 {
      allowed = "the {layer.name}'s {allowance.name} could be {window.text()}"
      fail row.mistake("{allowed}, and a reading has to be more than 0 and at most a million")
    }
  }
}

// Describes the gap between the cut's intended lengths, if it isn't allowed.
fn misfit(allowance: Allowance, cut: Cut) -> Text? {
  gap = cut.intended(:shell) - cut.intended(:liner)
  allowed = fit.gap_window(allowance)
  if allowed.has(gap) { return none }
  "a {allowance.name} gap of {show(gap)}, and the allowance is {allowed.text()}"
}
