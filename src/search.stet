// Finds the best way to fill one group of rival orders. Matching orders, shells and liners all at
// once is NP-hard, so this is a branch and bound: it shares out the pieces as if all layers fitted,
// and wherever a shell doesn't fit its liner, or only with more rework, tries each way to narrow
// that order's choices, the most promising first.
import ./batch { Batch, Layer }
import ./ceiling
import ./fit
import ./matching { Work }
import ./openings { Opening }
import ./plan { Coat }
import ./scores { Score }
import ./sewing

// Once only relabelings or switches are left to gain, each step counts this many times.
const polish_price = 20

// `best` has a coat for each opening in the group, and all of them can be finished. The search ends
// once it scores `ceiling`.
pub type Search {
  pub readonly best: List<Coat>,
  score: Score = Score {},
  ceiling: Score,
  effort_left: Int,
  step_effort: Work,
  pub readonly stopped_early: Bool = false,
}

// Whether only relabelings are left to save.
pub fn Search.is_polishing(self) -> Bool {
  @score.complete == @ceiling.complete
    and @score.placed == @ceiling.placed
    and @score.minus_reworks == @ceiling.minus_reworks
}

// `known` is a plan to improve on, with a coat for each order.
pub fn search_group(
  batch: Batch,
  take group: List<Opening>,
  effort: Int,
  known: List<Coat>? = none,
) -> Search {
  hoped = matching.ignoring_fit(batch, group)
  var search = Search {
    ceiling: scores.hoped(batch, group, hoped),
    best: List.filled(group.size, Coat {}),
    effort_left: effort,
    step_effort: matching.work(group),
  }

  if first_surprise(batch, group, hoped) is not none {
    search.ceiling = ceiling.of(batch, group, search.ceiling)
    search.repair(batch, group, hoped)
  }

  // On a tie the known coats stay, so that rework which doesn't help changes no choice.
  if known is some(all) {
    coats = group.map(opening => all[opening.order])
    score = scores.of(batch, group, coats)
    if score >= search.score {
      search.best = coats
      search.score = score
    }
  }

  search.explore(batch, edit group, hoped)

  // The best so far may be from a branch that ruled out some useful pieces.
  if search.stopped_early {
    for layer in Layer.all { search.repair(batch, group, search.best, first_fixed: layer) }
  }

  search
}

// If there are no `coats` and the search didn't stop early, there's no way to reach the target.
pub data Attempt { coats: List<Coat>?, effort_used: Int, stopped_early: Bool = false }

// Looks for a way to fill the group that scores `target` or more, and stops at the first.
pub fn try_for(batch: Batch, take group: List<Opening>, target: Score, effort: Int) -> Attempt {
  step_effort = matching.work(group)
  effort_used = polish_price * step_effort
  hoped = matching.ignoring_fit(batch, group)
  if scores.hoped(batch, group, hoped) < target { return Attempt { coats: none, effort_used } }

  if first_surprise(batch, group, hoped) is none { return Attempt { coats: hoped, effort_used } }

  var search = Search {
    best: List.filled(group.size, Coat {}),
    ceiling: target,
    effort_left: effort - effort_used,
    step_effort,
  }

  search.repair(batch, group, hoped)

  // A branch that falls short of the target is of no use, however near it comes.
  if search.score < target {
    search.score = Score { ..target, unchanged: target.unchanged - 1 }
  }

  search.explore(batch, edit group, hoped)
  Attempt {
    coats: if search.score >= target { search.best } else { none },
    effort_used: effort - search.effort_left,
    stopped_early: search.stopped_early,
  }
}

// Finds a good plan quickly, to prune with and to fall back on. With the shells fixed, choosing the
// liners is an exact matching, and the other way round, so this takes turns while that helps.
fn Search.repair(
  edit self,
  batch: Batch,
  group: [Opening],
  take coats: List<Coat>,
  first_fixed: Layer = :shell,
) {
  proved require scores.is_possible(@score, group.size)
  claim scores.is_possible(@score, group.size)

  var fixed = first_fixed
  loop {
    decreases (
      group.size - @score.complete,
      2 * group.size - @score.placed,
      -@score.minus_reworks,
      2 * group.size - @score.unchanged,
    )

    var narrowed = copy group
    for at, coat in coats {
      narrowed[at] = pinned(batch, group[at], fixed, coat.piece(fixed))
    }

    coats = matching.ignoring_fit(batch, narrowed)
    score = scores.of(batch, group, coats)
    if score <= @score { return }
    @best = coats
    @score = score
    fixed = fixed.other()
  }
}

// `hoped` is `ignoring_fit` of the group as it stands. The group is left as it was found.
fn Search.explore(edit self, batch: Batch, edit group: List<Opening>, hoped: [Coat]) {
  claim @effort_left <= old @effort_left and group.size == old group.size
  claim if hoped.size == group.size and scores.is_possible(old @score, group.size) {
    scores.is_possible(@score, group.size)
  }

  decreases max(@effort_left, 0)

  bound = scores.hoped(batch, group, hoped)
  if bound <= @score or @score >= @ceiling { return }
  (at, shell) = first_surprise(batch, group, hoped) else {
    @best = hoped
    @score = scores.of(batch, group, hoped)
    return
  }

  if @effort_left <= 0 {
    @stopped_early = true
    return
  }

  whole = copy group[at]
  var branches = List<(Score, Opening, List<Coat>)>()
  for narrowed in alternatives(batch, whole, shell) {
    group[at] = narrowed
    @effort_left -= if @is_polishing() { polish_price * @step_effort } else { @step_effort }
    next = matching.ignoring_fit(batch, group)
    branches.push((scores.hoped(batch, group, next), narrowed, next))
  }

  branches.sort_with((a, b) => a.0 > b.0)
  for (_, narrowed, next) in branches {
    group[at] = narrowed
    @explore(batch, edit group, next)
  }

  group[at] = whole
}

// Narrower openings that between them allow every good way to fill this one, whose `shell` was
// given a liner that doesn't fit, or only with more rework.
fn alternatives(batch: Batch, opening: Opening, shell: Size) -> List<Opening> {
  // A piece that fits none of the other layer's can only be used alone, so that's settled first.
  paired = Opening {
    ..opening,
    shells: opening.shells.filter(
      one => opening.liners.any(other => fits(batch, opening.order, one, other))
    ),
    liners: opening.liners.filter(
      one => opening.shells.any(other => fits(batch, opening.order, other, one))
    ),
  }

  if paired == opening {
    others = opening.shells.filter(other => other != shell)
    return [pinned(batch, opening, :shell, shell), Opening { ..opening, shells: others }]
  }

  var found = List<Opening>()
  if not paired.shells.is_empty() { found.push(paired) }
  if paired.shells != opening.shells { found.push(Opening { ..opening, liners: [] }) }
  if paired.liners != opening.liners { found.push(Opening { ..opening, shells: [] }) }
  found
}

// Narrows one layer to `piece` or to nothing, and the other layer to what fits.
pub fn pinned(batch: Batch, take opening: Opening, layer: Layer, piece: Size?) -> Opening {
  opening.candidates(layer).retain(candidate => piece == candidate)
  opening.pinned = piece
  chosen = piece else return opening
  order = opening.order
  opening.candidates(layer.other()).retain(other => {
    if layer == :shell {
      fits(batch, order, chosen, other)
    } else {
      fits(batch, order, other, chosen)
    }
  })

  opening
}

// Returns the position and the shell of the first coat whose layers don't fit, or else of the first
// that needs more reworks than its opening foresees.
fn first_surprise(batch: Batch, group: [Opening], coats: [Coat]) -> (Size, Size)? {
  var found: (Size, Size)? = none
  for at, coat in coats {
    Coat { shell: some(shell), liner: some(liner) } = coat else continue
    order = group[at].order
    if not fits(batch, order, shell, liner) { return (at, shell) }
    if found is none
        and sewing.reworks(batch, order, coat) > group[at].foreseen_reworks(batch, coat) {
      found = (at, shell)
    }
  }

  found
}

// Whether two of the order's candidates make a coat, with rework if need be. If they fit as they
// are, they still can once their failed readings are mended, since the intended lengths fit.
fn fits(batch: Batch, order: Size, shell: Size, liner: Size) -> Bool {
  coat = Coat { shell, liner }
  fit.fit_together(batch.allowances, batch.pieces[shell], batch.pieces[liner])
    or (sewing.may_rework(batch, order, coat) and sewing.will_do(batch, order, coat, :both))
}
