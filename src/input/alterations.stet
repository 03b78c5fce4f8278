// An order's alterations, which are written as in "sleeve +3; liner back length -1.5".
import ../batch { Allowance, Cut, Figure, Layer, Length }
import ./lengths
import ./names { cut_first_word, cut_last_word, find_measurement, name_key }
import ./row { Row, is_number }
import ./written

// Returns the chart's cuts, with the row's alterations made.
pub fn applied(row: Row, allowances: [Allowance], take cuts: List<Cut>) -> List<Cut> {
  proved require cuts.size == allowances.size and every cut in cuts { cut == cut.unaltered() }
  claim if succeeds {
    written.are_alterations(row.items("alterations"), allowances, result)
  }

  claim if succeeds {
    every at, cut in old cuts {
      result[at].shell == cut.shell and result[at].liner == cut.liner
    }
  }

  texts = row.items("alterations")
  var made = List<Alteration>()
  for count, text in texts {
    invariant made.size == count and cuts.size == allowances.size
    invariant every done, earlier in made {
      earlier.is_written(texts[done], allowances) and earlier.is_made(cuts)
    }

    invariant every at, cut in cuts {
      (cut.shell_alteration == 0
          or any earlier in made { earlier.at == at and earlier.is_for(:shell) })
        and (cut.liner_alteration == 0
          or any earlier in made { earlier.at == at and earlier.is_for(:liner) })
    }

    alteration = read_alteration(row, allowances, text)
    Alteration { name, at, amount, .. } = alteration
    if made.any(earlier => earlier.overlaps(alteration)) {
      fail row.mistake("{name} is altered twice")
    }

    made.push(alteration)
    if alteration.is_for(:shell) { cuts[at].shell_alteration = amount }
    if alteration.is_for(:liner) { cuts[at].liner_alteration = amount }
    lengths.check_alteration(row, name, cuts[at])
  }

  cuts
}

// `name` is all that was typed before the amount, and `at` is the measurement's position among the
// allowances. With no `layer`, it's for both.
data Alteration { name: Text, layer: Layer?, at: Size, amount: Figure }

fn Alteration.is_for(self, layer: Layer) -> Bool { @layer is none or @layer == layer }

fn Alteration.overlaps(self, other: Alteration) -> Bool {
  @at == other.at and (@layer is none or other.layer is none or @layer == other.layer)
}

spec fn Alteration.is_written(self, text: Str, allowances: [Allowance]) -> Bool {
  @at < allowances.size
    and written.is_alteration(text, allowances, @at, @amount)
    and written.is_for(text, allowances, :shell) == @is_for(:shell)
    and written.is_for(text, allowances, :liner) == @is_for(:liner)
}

spec fn Alteration.is_made(self, cuts: [Cut]) -> Bool {
  @at < cuts.size
    and (if @is_for(:shell) { cuts[@at].shell_alteration == @amount })
    and (if @is_for(:liner) { cuts[@at].liner_alteration == @amount })
}

fn read_alteration(row: Row, allowances: [Allowance], text: Str) -> Alteration {
  claim if succeeds { result.is_written(text, allowances) }

  (name, signed) = cut_alteration(text)
    else fail row.mistake("write an alteration as in \"sleeve +1.5\", and not \"{text}\"")
  amount = row.parse_figure("the alteration", signed)
  (layer, at) = find_altered(allowances, name)
    else fail row.mistake("there's no measurement \"{name}\" to alter")
  Alteration { name, layer, at, amount }
}

// Whether the text is written as an alteration, even one whose amount would be refused.
pub fn looks_like_one(allowances: [Allowance], text: Str) -> Bool {
  (name, signed) = cut_alteration(text) else return false

  // Neither test covers the other. "+0.03125" is a number that's too fine for a Length, and "+1e0"
  // is accepted as an amount though it isn't plain digits.
  has_amount = is_number(signed) or Length.read(signed) is not none
  has_amount and find_altered(allowances, name) is not none
}

// An alteration's name and its amount. The sign is required, because "sleeve 34" could mean a
// finished length.
fn cut_alteration(text: Str) -> (Str, Str)? {
  (name, signed) = cut_last_word(text)
  if not name.is_empty() and signed.get(0) is some('+' | '-') { (name, signed) } else { none }
}

// The layer that an alteration's name begins with, if any, and its measurement.
fn find_altered(allowances: [Allowance], name: Str) -> (Layer?, Size)? {
  // A measurement's own name may begin with "shell" or "liner", so that's tried first.
  if find_measurement(allowances, name) is some(at) { return (none, at) }
  (word, rest) = cut_first_word(name)
  layer = try Layer.from_name(name_key(word))
  (layer, try find_measurement(allowances, rest))
}
