// The orders that don't pass, and the free pieces that could fill them.
import graph
import ./batch { Batch, Layer }
import ./fit
import ./labels { Pair }
import ./plan { Coat }
import ./sewing

// An order that doesn't pass, with the free pieces that meet it, or would once they're reworked. If
// a search has settled on a piece for it, that's `pinned`, and the other layer's all go with that
// one.
pub data Opening { order: Size, shells: List<Size>, liners: List<Size>, pinned: Size? = none }

// The reworks that this candidate adds to the order's coat. That's exact beside a pinned piece.
// Otherwise it leaves out any that the gaps may need.
pub fn Opening.reworks(self, batch: Batch, piece: Size) -> Int {
  if batch.rework is none { return 0 }
  layer = batch.pieces[piece].layer
  beside = if @pinned is some(pinned) and pinned != piece {
    Coat {}.using(layer.other(), pinned)
  } else {
    Coat {}
  }

  sewing.reworks(batch, @order, beside.using(layer, piece)) - sewing.reworks(batch, @order, beside)
}

pub fn Opening.foreseen_reworks(self, batch: Batch, coat: Coat) -> Int {
  [coat.shell, coat.liner].sum(slot => if slot is some(piece) { @reworks(batch, piece) } else { 0 })
}

pub fn Opening.candidates(edit self, layer: Layer) -> edit List<Size> {
  if layer == :shell { @shells } else { @liners }
}

// `passing` has an item for each order, as `labels.passing_coats` returns it.
//
// Orders that no label names, and that the same pieces meet, can stand in for each other. No more
// of them can get a piece than there are such pieces, so the rest are left out.
pub fn find(batch: Batch, passing: [Pair?]) -> List<Opening> {
  free = free_pieces(batch, passing)
  by_label = labels.pieces_by_label(batch)
  var openings = List<Opening>(), stand_ins = Map<List<Size>, Int>()
  for at, order in batch.orders {
    if passing[at] is not none { continue }
    var opening = Opening { order: at, shells: [], liners: [] }
    for candidate in free {
      piece = batch.pieces[candidate]
      if fit.meets(batch.allowances, order, piece) {
        opening.candidates(piece.layer).push(candidate)
      }
    }

    for own in by_label[at] {
      piece = batch.pieces[own]
      if not fit.meets(batch.allowances, order, piece)
          and plan.is_sound_coat(batch, at, Coat {}.using(piece.layer, own)) {
        opening.candidates(piece.layer).push(own)
      }
    }

    if by_label[at].is_empty() {
      candidates = opening.shells + opening.liners
      edit count = stand_ins.get_or_insert(candidates, 0)
      if count == candidates.size { continue }
      count += 1
    }

    openings.push(opening)
  }

  openings
}

fn free_pieces(batch: Batch, passing: [Pair?]) -> List<Size> {
  var free = List<Size>()
  for at, piece in batch.pieces {
    is_free = match piece.label {
      :order(order) => not (passing[order] is some(pair) and (pair.shell == at or pair.liner == at))
      :blank => true
      :unknown(_) => false
    }

    if is_free { free.push(at) }
  }

  free
}

// Splits the openings into groups that want none of the same pieces, and so can be planned apart.
pub fn rivals(take openings: List<Opening>) -> List<List<Opening>> {
  var sets = graph.UnionFind.new(), first_wanted_by = Map<Size, Size>()
  for at, opening in openings {
    for piece in opening.shells + opening.liners {
      _ = sets.union(at, first_wanted_by.get_or_insert(piece, at))
    }
  }

  var groups = Map<Size, List<Opening>>()
  for at, opening in take openings { groups.get_or_insert(sets.find(at), []).push(opening) }
  groups.values()
}
