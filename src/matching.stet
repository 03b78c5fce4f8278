// The best way to share out the pieces, if every shell fitted every liner.
//
// That's one assignment problem. Its rows are the shells and then each order's need for a liner,
// and its columns are each order's need for a shell and then the liners. An order's two needs may
// be matched with each other, which leaves it with nothing and gains `coat`. A placed piece gains
// `coat + piece`. So an order gains `coat` with no piece, `coat + piece` with one, and twice that
// with both, which pays one extra `coat` for each complete coat.
import graph
import ./batch { Batch }
import ./openings { Opening }
import ./plan { Coat }

// Scores are compared field by field: the most complete coats, then the fewest remakes, and then
// the fewest relabelings.
pub data Score { complete: Int = 0, placed: Int = 0, unchanged: Int = 0 }

Score is Ordered

// The score of `count` openings as one number. Each field outweighs all the later ones together.
pub fn Score.gain(self, count: Size) -> Int {
  base = 2 * count + 1
  (@complete * base + @placed) * base + @unchanged
}

pub spec fn is_possible(score: Score, count: Int) -> Bool {
  0 <= score.complete <= count
    and 0 <= score.placed <= 2 * count
    and 0 <= score.unchanged <= 2 * count
}

// No number of saved relabelings can pay for a remake, nor any number of remakes for a coat.
pub proof fn gain_ranks_scores(better: Score, worse: Score, count: Size) {
  require is_possible(better, count), is_possible(worse, count), better > worse
  claim better.gain(count) > worse.gain(count)
}

pub fn score(batch: Batch, openings: [Opening], coats: [Coat]) -> Score {
  claim is_possible(result, coats.size)

  var total = Score {}
  for at, coat in coats {
    if coat.is_complete() { total.complete += 1 }
    for slot in [coat.shell, coat.liner] {
      piece = slot else continue
      total.placed += 1
      if batch.pieces[piece].label == :order(openings[at].order) { total.unchanged += 1 }
    }
  }

  total
}

// With any more openings, the gains wouldn't fit the assignment's costs.
pub const max_openings = 32_767

pub proof fn gains_fit_costs(count: Size) {
  claim (Score { complete: 1, placed: 1, unchanged: 1 }.gain(count) <= u32.max_value())
    == (count <= max_openings)
}

// Returns a coat for each opening. No way to fill the openings has a higher score.
pub fn ignoring_fit(batch: Batch, openings: [Opening]) -> List<Coat> {
  claim result.size == openings.size

  count = openings.size
  shells = numbered(openings.flat_map(opening => opening.shells))
  liners = numbered(openings.flat_map(opening => opening.liners))
  rows = shells.pieces.size + count
  columns = count + liners.pieces.size

  // A label that stays gains 1.
  piece_gain = Score { placed: 1 }.gain(count)
  coat_gain = Score { complete: 1 }.gain(count)

  // A cost is the largest gain minus the cell's own.
  unmatched = u32(coat_gain + piece_gain + 1)
  var costs = List.filled(rows * columns, unmatched)
  for at, opening in openings {
    liner_row = (shells.pieces.size + at) * columns
    costs[liner_row + at] = u32(piece_gain + 1)
    for shell in opening.shells {
      costs[shells.numbers[shell] * columns + at] = relabelings(batch, shell, opening.order)
    }

    for liner in opening.liners {
      costs[liner_row + count + liners.numbers[liner]] = relabelings(batch, liner, opening.order)
    }
  }

  var coats = List.filled(count, Coat {})
  for row, assigned in graph.min_cost_assignment(rows, columns, costs) {
    column = Int(assigned else continue)
    if costs[row * columns + column] == unmatched { continue }
    if row < shells.pieces.size {
      coats[column].shell = shells.pieces[row]
    } else if column >= count {
      coats[row - shells.pieces.size].liner = liners.pieces[column - count]
    }
  }

  coats
}

pub type Work = Int where it > 0

// Roughly what one call of `ignoring_fit` costs: its cells, and a fixed part for setting them up.
pub fn work(openings: [Opening]) -> Work {
  shells = Set.of(openings.flat_map(opening => opening.shells))
  liners = Set.of(openings.flat_map(opening => opening.liners))
  (shells.size + openings.size) * (liners.size + openings.size) + 500
}

fn relabelings(batch: Batch, piece: Size, order: Size) -> u32 {
  if batch.pieces[piece].label == :order(order) { 0 } else { 1 }
}

// Distinct pieces, numbered from 0.
data Numbering { pieces: List<Size>, numbers: Map<Size, Size> }

fn numbered(wanted: [Size]) -> Numbering {
  pieces = Set.of(wanted).keys()
  var numbers = Map<Size, Size>()
  for at, piece in pieces { numbers[piece] = at }
  Numbering { pieces, numbers }
}
