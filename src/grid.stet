// The assignment problem that shares out the pieces, if every shell fitted every liner.
//
// Its rows are the shells and then each order's need for a liner, and its columns are each order's
// need for a shell and then the liners. An order's two needs may be matched with each other, which
// leaves it with nothing and gains `coat`. A placed piece gains `coat + piece`. So an order gains
// `coat` with no piece, `coat + piece` with one, and twice that with both, which pays one extra
// `coat` for each complete coat.
import ./batch { Batch }
import ./openings { Opening }
import ./plan { Coat }
import ./scores { Score }

pub type Grid {
  pub readonly openings: [Opening],
  pub readonly shells: Numbering,
  pub readonly liners: Numbering,
}

// Matching this row and column gives `piece` to the opening at `at`, or with none, leaves it empty.
pub data Cell { row: Size, column: Size, at: Size, piece: Size?, gain: Int }

pub fn Grid.new(openings: [Opening]) -> Grid {
  Grid {
    openings,
    shells: numbered(openings.flat_map(opening => opening.shells)),
    liners: numbered(openings.flat_map(opening => opening.liners)),
  }
}

pub fn Grid.row_count(self) -> Size { @shells.pieces.size + @openings.size }

pub fn Grid.column_count(self) -> Size { @openings.size + @liners.pieces.size }

// Visits each row and column that may be matched. There can be many millions, so they aren't kept.
// Their order decides between equally good plans.
pub fn Grid.each_cell(self, batch: Batch, weighs_reworks: Bool, visit: fn(Cell)) {
  count = @openings.size
  gains = Gains {
    coat: Score { complete: 1 }.gain(count, weighs_reworks),
    piece: Score { placed: 1 }.gain(count, weighs_reworks),
    rework: Score { minus_reworks: -1 }.gain(count, weighs_reworks),
  }

  for at, opening in @openings {
    liner_row: Size = @shells.pieces.size + at
    visit(Cell { row: liner_row, column: at, at, piece: none, gain: gains.coat })
    for piece in opening.shells {
      gain = gains.placing(batch, opening, piece)
      visit(Cell { row: @shells.numbers[piece], column: at, at, piece, gain })
    }

    for piece in opening.liners {
      gain = gains.placing(batch, opening, piece)
      visit(Cell { row: liner_row, column: count + @liners.numbers[piece], at, piece, gain })
    }
  }
}

// What one of each adds to a cell's gain, worked out once for all the cells. A label that stays
// adds 1.
data Gains { coat: Int, piece: Int, rework: Int }

fn Gains.placing(self, batch: Batch, opening: Opening, piece: Size) -> Int {
  gain = @coat + @piece + (if batch.pieces[piece].has_label_of(opening.order) { 1 } else { 0 })
  if @rework == 0 { gain } else { gain + @rework * opening.reworks(batch, piece) }
}

// A coat for each opening. `columns` has each row's column, if it has one.
pub fn Grid.coats(self, columns: [Size?]) -> List<Coat> {
  claim result.size == @openings.size

  var coats = List.filled(@openings.size, Coat {})
  for row, assigned in columns {
    column = assigned else continue
    if row < @shells.pieces.size {
      coats[column].shell = @shells.pieces[row]
    } else if column >= @openings.size {
      coats[row - @shells.pieces.size].liner = @liners.pieces[column - @openings.size]
    }
  }

  coats
}

// Distinct pieces, numbered from 0.
pub data Numbering { pieces: List<Size>, numbers: Map<Size, Size> }

fn numbered(wanted: [Size]) -> Numbering {
  var numbers = Map<Size, Size>()
  for piece in wanted { _ = numbers.get_or_insert(piece, numbers.size) }
  Numbering { pieces: numbers.keys(), numbers }
}
