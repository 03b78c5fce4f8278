// What a run is given: the allowances, the orders, the inspected pieces and any limits on rework.
// Each list of lengths has one item for each allowance, in the same order.

// Lengths are exact, so a reading on the edge of an allowance is never lost to rounding. Four
// places hold a sixteenth of an inch.
pub type Length = Decimal(4)

// A length from a file. The bound is far beyond any coat in any unit, and keeps sums in range.
pub type Figure = Length where -1_000_000 <= it <= 1_000_000

// Whether the inspection table may have this length.
pub spec fn is_reading(length: Length) -> Bool { 0 < length <= 1_000_000 }

pub type Layer = shell | liner

pub fn Layer.other(self) -> Layer {
  if self == :shell { :liner } else { :shell }
}

// The limits on one measurement. A reading may be `under` or `over` the intended length by so much.
// The gap is the shell's reading minus the liner's.
pub data Allowance { name: Text, under: Figure, over: Figure, min_gap: Figure, max_gap: Figure }

// One measurement of an order: the chart's length for each layer, and the customer's alterations.
pub data Cut {
  shell: Figure,
  liner: Figure,
  shell_alteration: Figure = 0,
  liner_alteration: Figure = 0,
}

pub fn Cut.charted(self, layer: Layer) -> Figure {
  if layer == :shell { @shell } else { @liner }
}

pub fn Cut.alteration(self, layer: Layer) -> Figure {
  if layer == :shell { @shell_alteration } else { @liner_alteration }
}

pub fn Cut.intended(self, layer: Layer) -> Length { @charted(layer) + @alteration(layer) }

pub fn Cut.unaltered(self) -> Cut { Cut { shell: @shell, liner: @liner } }

pub data Order { id: Text, size: Text, shell_fabric: Text, liner_fabric: Text, cuts: List<Cut> }

pub fn Order.fabric(self, layer: Layer) -> Str {
  if layer == :shell { @shell_fabric } else { @liner_fabric }
}

// What's sewn into a piece. An order is named by its position in the batch.
pub type Label = order(Size) | blank | unknown(Text)

pub data Piece { id: Text, layer: Layer, fabric: Text, label: Label, readings: List<Figure> }

pub fn Piece.has_label_of(self, order: Size) -> Bool { @label == :order(order) }

pub fn Piece.title(self) -> Text { "{@layer.name} {@id}" }

// The most that rework may take off one reading, or add to it.
pub data Leeway { shorten: Figure = 0, lengthen: Figure = 0 } where shorten >= 0, lengthen >= 0

// One measurement's leeway in each layer.
pub data Leeways { shell: Leeway = Leeway {}, liner: Leeway = Leeway {} }

pub fn Leeways.of(self, layer: Layer) -> Leeway {
  if layer == :shell { @shell } else { @liner }
}

pub data Batch {
  allowances: List<Allowance>,
  orders: List<Order>,
  pieces: List<Piece>,
  rework: List<Leeways>? = none,  // none unless the run is given a rework file
}
  where not (rework is some(leeways) and leeways.size != allowances.size),
    orders.all(order => order.cuts.size == allowances.size),
    pieces.all(piece => piece.readings.size == allowances.size),
    pieces.all(piece => not (piece.label is :order(order) and order >= orders.size)),
    allowances.all(allowance => allowance.under >= 0 and allowance.over >= 0),
    every order in orders {
      // Layers that are sewn just as they're ordered fit each other.
      every at, cut in order.cuts {
        allowances[at].min_gap
          <= cut.intended(:shell) - cut.intended(:liner)
          <= allowances[at].max_gap
      }
    },
    every order in orders {
      // Each length that an order allows is one that the inspection table may have.
      every at, cut in order.cuts {
        min(cut.intended(:shell), cut.intended(:liner)) - allowances[at].under > 0
          and max(cut.intended(:shell), cut.intended(:liner)) + allowances[at].over <= 1_000_000
      }
    }

pub fn show(length: Length) -> Text { length.text().without_trailing_zeros() }
