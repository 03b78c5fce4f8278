// Chooses among equally good plans, so as to make the plain switches that cost nothing.
//
// Each switch in turn is promised its two pieces, if some plan as good keeps that promise and all
// the earlier ones. Promises are only added, so a switch that's impossible now stays impossible.
import ./batch { Batch, Layer }
import ./matching
import ./openings { Opening }
import ./plan { Coat }
import ./pruning
import ./scores { Score }
import ./search { Attempt }
import ./switches { Move }

// The work allowed for one search among just the orders that a switch touches.
const nearby_effort = 200_000

// Rival orders. If `stopped_early`, their plan may not be the best, or may miss a switch.
pub data Group {
  openings: List<Opening>,
  effort_left: Int,
  stopped_early: Bool,
  needs_pruning: Bool = true,
}

// Which orders may get other pieces for the sake of a switch.
type Scope = nearby | whole_group

// New coats for some orders.
type Changes = List<(Size, Coat)>

type Ties {
  coats: List<Coat>,
  holders: List<Size?>,
  promises: List<Coat>,             // for each order, the pieces that it has to get
  is_promised: List<Bool>,          // for each piece
  places: Map<Size, (Size, Size)>,  // for each failing order, its group and its position there
}

pub fn make_plain_switches(batch: Batch, edit groups: List<Group>, edit coats: List<Coat>) {
  var ties = Ties {
    coats,
    holders: plan.holders_of(batch, coats),
    promises: List.filled(coats.size, Coat {}),
    is_promised: List.filled(batch.pieces.size, false),
    places: Map(),
  }

  for number, group in groups {
    for at, opening in group.openings { ties.places[opening.order] = (number, at) }
  }

  // The easiest go first, starting with those that the plan already makes. Each uses up two pieces,
  // so few are left to search a whole group for.
  var found = switches.plain(batch, groups.flat_map(group => group.openings))
  found.sort_by(moves => not moves.all(move => ties.makes(move)))
  for scope in Scope.all {
    for moves in found { ties.try_switch(batch, edit groups, moves, scope) }
  }

  coats = ties.coats
}

fn Ties.makes(self, move: Move) -> Bool { @holders[move.piece] == move.order }

fn Ties.try_switch(edit self, batch: Batch, edit groups: List<Group>, moves: [Move], scope: Scope) {
  if not moves.all(move => @can_promise(batch, move)) { return }
  needed = moves.filter(move => not @makes(move))
  for move in needed {
    (number, at) = @places[move.order]
    edit group = groups[number]
    if group.needs_pruning and not group.stopped_early { @prune(batch, edit group) }
    if not group.openings[at].candidates(batch.pieces[move.piece].layer).has(move.piece) { return }
  }

  earlier = moves.map(move => @promises[move.order])
  for move in moves {
    @promises[move.order] = @promises[move.order].using(batch.pieces[move.piece].layer, move.piece)
    @is_promised[move.piece] = true
  }

  if @replan(batch, edit groups, needed, scope) is some(changes) {
    @apply(changes)
  } else {
    for at, move in moves {
      @promises[move.order] = earlier[at]
      @is_promised[move.piece] = false
    }
  }
}

fn Ties.can_promise(self, batch: Batch, move: Move) -> Bool {
  layer = batch.pieces[move.piece].layer
  promised = @promises[move.order]
  not @is_promised[move.piece]
    and promised.piece(layer) is none
    and plan.is_sound_coat(batch, move.order, promised.using(layer, move.piece))
}

// Among alike orders, thousands of switches can be impossible for one reason. This spares them a
// search each.
fn Ties.prune(self, batch: Batch, edit group: Group) {
  wanted = group.openings.map(opening => @narrowed(batch, opening))
  group.openings = pruning.pruned(batch, wanted, @score(batch, wanted))
  group.needs_pruning = false
}

// Returns none if no plan as good was found. Groups share no piece, so each is asked by itself.
fn Ties.replan(
  self,
  batch: Batch,
  edit groups: List<Group>,
  moves: [Move],
  scope: Scope,
) -> Changes? {
  var changes: Changes = []
  for number, within in moves.group_by(move => @places[move.order].0) {
    edit group = groups[number]
    if group.effort_left <= 0 {
      group.stopped_early = true
      return none
    }

    var found = @replan_nearby(batch, edit group, within)
    if found is none and scope == :whole_group and not group.stopped_early {
      found = @replan_group(batch, edit group)
    }

    changes += try found
  }

  changes
}

// Most moves only need the order to trade with the piece's holder, or to take up a spare piece.
fn Ties.replan_nearby(self, batch: Batch, edit group: Group, moves: [Move]) -> Changes? {
  var orders = moves.map(move => move.order)
  for move in moves { orders.push_unique(@holders[move.piece] else continue) }
  wanted = orders.map(order => {
    var opening = copy group.openings[@places[order].1]
    for layer in Layer.all {
      opening.candidates(layer).retain(piece => orders.has(@holders[piece] else order))
    }

    @narrowed(batch, opening)
  })

  attempt = search.try_for(batch, wanted, @score(batch, wanted), nearby_effort)
  group.effort_left -= attempt.effort_used
  changes_of(wanted, attempt)
}

fn Ties.replan_group(self, batch: Batch, edit group: Group) -> Changes? {
  wanted = group.openings.map(opening => @narrowed(batch, opening))
  attempt = search.try_for(batch, wanted, @score(batch, wanted), group.effort_left)
  group.effort_left -= attempt.effort_used
  if attempt.coats is none {
    group.stopped_early = attempt.stopped_early
    group.needs_pruning = true
  }

  changes_of(wanted, attempt)
}

fn changes_of(wanted: [Opening], attempt: Attempt) -> Changes? {
  coats = try attempt.coats
  List.filled_by(wanted.size, at => (wanted[at].order, coats[at]))
}

// What the plan now scores for these orders.
fn Ties.score(self, batch: Batch, wanted: [Opening]) -> Score {
  scores.of(batch, wanted, wanted.map(opening => @coats[opening.order]))
}

// Leaves a promised piece as its order's only choice, and nobody else's, with only what fits beside
// it. Placing it then always raises the score, so the search does.
fn Ties.narrowed(self, batch: Batch, take opening: Opening) -> Opening {
  for layer in Layer.all {
    if @promises[opening.order].piece(layer) is some(piece) {
      opening = search.pinned(batch, opening, layer, piece)
    } else {
      opening.candidates(layer).retain(piece => not @is_promised[piece])
    }
  }

  opening
}

fn Ties.apply(edit self, changes: Changes) {
  for (order, _) in changes {
    for layer in Layer.all { @holders[@coats[order].piece(layer) else continue] = none }
  }

  for (order, coat) in changes {
    @coats[order] = coat
    for layer in Layer.all { @holders[coat.piece(layer) else continue] = order }
  }
}
