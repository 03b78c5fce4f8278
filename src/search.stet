// Finds the best plan. Matching orders, shells and liners all at once is NP-hard, so this is a
// branch and bound: it shares out the pieces as if all layers fitted, and wherever a shell doesn't
// fit its liner, or only with more rework, tries each way to narrow that order's choices, the most
// promising first.
import ./batch { Batch, Layer }
import ./ceiling
import ./fit
import ./labels
import ./leftovers
import ./matching { Work }
import ./openings { Opening }
import ./plan { Coat, Plan }
import ./sewing
import ./switches
import ./tally
import ./ties { Group }
import ./scores

// The work allowed for each group of rival orders, as `matching.work` counts it. It's a few
// seconds' worth, and isn't a time so that the same files always give the same plan. A group gets
// as much again for finding its plain switches.
pub const usual_effort = 100_000_000

// Once only relabelings or switches are left to gain, each step counts this many times.
const polish_price = 20

// The most that a better plan might save. Saving pieces means more coats, or fewer remakes or
// reworks.
pub type Saving = nothing | relabelings | pieces

// `unsettled` counts the orders in groups whose search ran out of effort. Their coats keep every
// rule, but a plain switch may be missed, and unless `may_save` is nothing, so may a better plan.
pub data Outcome { plan: Plan, unsettled: Size, may_save: Saving }

pub data TooManyRivals { orders: Size }

pub fn best_plan(take batch: Batch, effort: Int = usual_effort) -> Outcome {
  claim terminates
  claim if succeeds { result.plan.batch == old batch }

  // However early the search stops, no layer is remade while a piece that would do is set aside.
  claim if succeeds {
    leftovers.wastes_no_piece(result.plan.batch, result.plan.coats)
  }

  // The outcome is one of `plan_from`'s, whose claims therefore hold of it.
  claim if succeeds {
    any plan_from(_, _, _) returned outcome {
      result == outcome and outcome.plan.batch == old batch
    }
  }

  if batch.rework is none { return plan_from(batch, effort, known: none) }

  // A search with more choices may stop at a worse plan, so it starts from the one without rework.
  known = plan_from(Batch { ..batch, rework: none }, effort, known: none).plan.coats
  outcome = plan_from(batch, effort, known)
  if tally.waiting(outcome.plan.coats) > tally.waiting(known) {
    panic("rework left more orders waiting for a remake")
  }

  outcome
}

// However early the searches stop, allowing rework never leaves more orders waiting for a remake.
pub proof fn rework_adds_no_wait(batch: Batch, effort: Int) {
  claim if best_plan(batch, effort) returns outcome
      and best_plan(Batch { ..batch, rework: none }, effort) returns plain {
    tally.coats_waiting(outcome.plan.coats) <= tally.coats_waiting(plain.plan.coats)
  }
}

// `known` is a plan to improve on, with a coat for each order.
fn plan_from(take batch: Batch, effort: Int, known: List<Coat>?) -> Outcome {
  claim terminates
  claim if succeeds { result.plan.batch == old batch }
  claim if succeeds {
    leftovers.wastes_no_piece(result.plan.batch, result.plan.coats)
  }

  // Making the switches never leaves a worse plan than the one that was found without them.
  claim if succeeds and without_switches(old batch, effort, known) returns draft {
    tally.is_no_worse(old batch, result.plan.coats, draft.coats)
  }

  // A better plan is ruled out just when no search had stopped early before the switches.
  claim if succeeds and without_switches(old batch, effort, known) returns draft {
    (result.may_save == :nothing) == every group in draft.groups { not group.gave_up }
  }

  var draft = without_switches(batch, effort, known)
  before = tally.of(batch, draft.coats)
  ties.make_plain_switches(batch, edit draft.groups, edit draft.coats)
  switches.untangle(batch, edit draft.coats)
  if tally.of(batch, draft.coats) > before { panic("the switches left the plan worse") }

  leftovers.place(batch, edit draft.coats)

  unsettled = draft.groups.sum(group => if group.gave_up { group.openings.size } else { 0 })
  plan = plan.audit(batch, draft.coats) else panic("the search proposed a plan that breaks a rule")
  Outcome { plan, unsettled, may_save: draft.may_save }
}

// A coat for each order, before any choice among equally good plans.
data Draft { coats: List<Coat>, groups: List<Group>, may_save: Saving }

fn without_switches(batch: Batch, effort: Int, known: List<Coat>? = none) -> Draft {
  claim if succeeds {
    (result.may_save == :nothing) == every group in result.groups { not group.gave_up }
  }

  passing = labels.passing_coats(batch)
  var coats = passing.map(found => Coat { shell: found?.shell, liner: found?.liner })
  var groups = List<Group>(), may_save = Saving.nothing
  for group in openings.rivals(openings.find(batch, passing)) {
    if group.size > matching.max_openings { fail TooManyRivals { orders: group.size } }
    search = search_group(batch, group, effort, known)
    if search.gave_up and may_save != :pieces {
      may_save = if search.is_polishing() { :relabelings } else { :pieces }
    }

    for at, opening in group { coats[opening.order] = search.best[at] }
    groups.push(Group { openings: group, effort_left: effort, gave_up: search.gave_up })
  }

  Draft { coats, groups, may_save }
}

// `best` has a coat for each opening in the group, and all of them can be finished. The search ends
// once it scores `ceiling`.
type Search {
  best: List<Coat>,
  score: scores.Score = scores.Score {},
  ceiling: scores.Score,
  effort_left: Int,
  step_effort: Work,
  gave_up: Bool = false,
}

fn Search.is_polishing(self) -> Bool {
  @score.complete == @ceiling.complete
    and @score.placed == @ceiling.placed
    and @score.minus_reworks == @ceiling.minus_reworks
}

fn search_group(
  batch: Batch,
  take group: List<Opening>,
  effort: Int,
  known: List<Coat>? = none,
) -> Search {
  hoped = matching.ignoring_fit(batch, group)
  var search = Search {
    ceiling: scores.hoped(batch, group, hoped),
    best: List.filled(group.size, Coat {}),
    effort_left: effort,
    step_effort: matching.work(group),
  }

  if first_surprise(batch, group, hoped) is not none {
    search.ceiling = ceiling.of(batch, group, search.ceiling)
    search.repair(batch, group, hoped)
  }

  // On a tie the known coats stay, so that rework which doesn't help changes no choice.
  if known is some(all) {
    coats = group.map(opening => all[opening.order])
    score = scores.of(batch, group, coats)
    if score >= search.score {
      search.best = coats
      search.score = score
    }
  }

  search.explore(batch, edit group, hoped)

  // The best so far may be from a branch that ruled out some useful pieces.
  if search.gave_up {
    for layer in Layer.all { search.repair(batch, group, search.best, first_fixed: layer) }
  }

  search
}

// If there are no `coats` and the search didn't give up, there's no way to reach the target.
pub data Attempt { coats: List<Coat>?, effort_used: Int, gave_up: Bool = false }

// Looks for a way to fill the group that scores `target` or more, and stops at the first.
pub fn reach(
  batch: Batch,
  take group: List<Opening>,
  target: scores.Score,
  effort: Int,
) -> Attempt {
  step_effort = matching.work(group)
  effort_used = polish_price * step_effort
  hoped = matching.ignoring_fit(batch, group)
  if scores.hoped(batch, group, hoped) < target { return Attempt { coats: none, effort_used } }

  if first_surprise(batch, group, hoped) is none { return Attempt { coats: hoped, effort_used } }

  var search = Search {
    best: List.filled(group.size, Coat {}),
    ceiling: target,
    effort_left: effort - effort_used,
    step_effort,
  }

  search.repair(batch, group, hoped)

  // A branch that falls short of the target is of no use, however near it comes.
  if search.score < target {
    search.score = scores.Score { ..target, unchanged: target.unchanged - 1 }
  }

  search.explore(batch, edit group, hoped)
  Attempt {
    coats: if search.score >= target { search.best } else { none },
    effort_used: effort - search.effort_left,
    gave_up: search.gave_up,
  }
}

// Finds a good plan quickly, to prune with and to fall back on. With the shells fixed, choosing the
// liners is an exact matching, and the other way round, so this takes turns while that helps.
fn Search.repair(
  edit self,
  batch: Batch,
  group: [Opening],
  take coats: List<Coat>,
  first_fixed: Layer = :shell,
) {
  proved require scores.is_possible(@score, group.size)
  claim scores.is_possible(@score, group.size)

  var fixed = first_fixed
  loop {
    decreases (
      group.size - @score.complete,
      2 * group.size - @score.placed,
      -@score.minus_reworks,
      2 * group.size - @score.unchanged,
    )

    var narrowed = copy group
    for at, coat in coats {
      narrowed[at] = pinned(batch, group[at], fixed, coat.piece(fixed))
    }

    coats = matching.ignoring_fit(batch, narrowed)
    score = scores.of(batch, group, coats)
    if score <= @score { return }
    @best = coats
    @score = score
    fixed = fixed.other()
  }
}

// `hoped` is `ignoring_fit` of the group as it stands. The group is left as it was found.
fn Search.explore(edit self, batch: Batch, edit group: List<Opening>, hoped: [Coat]) {
  claim @effort_left <= old @effort_left and group.size == old group.size
  claim if hoped.size == group.size and scores.is_possible(old @score, group.size) {
    scores.is_possible(@score, group.size)
  }

  decreases max(@effort_left, 0)

  bound = scores.hoped(batch, group, hoped)
  if bound <= @score or @score >= @ceiling { return }
  (at, shell) = first_surprise(batch, group, hoped) else {
    @best = hoped
    @score = scores.of(batch, group, hoped)
    return
  }

  if @effort_left <= 0 {
    @gave_up = true
    return
  }

  whole = copy group[at]
  var branches = List<(scores.Score, Opening, List<Coat>)>()
  for narrowed in alternatives(batch, whole, shell) {
    group[at] = narrowed
    @effort_left -= if @is_polishing() { polish_price * @step_effort } else { @step_effort }
    next = matching.ignoring_fit(batch, group)
    branches.push((scores.hoped(batch, group, next), narrowed, next))
  }

  branches.sort_with((a, b) => a.0 > b.0)
  for (_, narrowed, next) in branches {
    group[at] = narrowed
    @explore(batch, edit group, next)
  }

  group[at] = whole
}

// Narrower openings that between them allow every good way to fill this one, whose `shell` was
// given a liner that doesn't fit, or only with more rework.
fn alternatives(batch: Batch, opening: Opening, shell: Size) -> List<Opening> {
  // A piece that fits none of the other layer's can only be used alone, so that's settled first.
  paired = Opening {
    ..opening,
    shells: opening.shells.filter(
      one => opening.liners.any(other => fits(batch, opening.order, one, other))
    ),
    liners: opening.liners.filter(
      one => opening.shells.any(other => fits(batch, opening.order, other, one))
    ),
  }

  if paired == opening {
    others = opening.shells.filter(other => other != shell)
    return [pinned(batch, opening, :shell, shell), Opening { ..opening, shells: others }]
  }

  var found = List<Opening>()
  if not paired.shells.is_empty() { found.push(paired) }
  if paired.shells != opening.shells { found.push(Opening { ..opening, liners: [] }) }
  if paired.liners != opening.liners { found.push(Opening { ..opening, shells: [] }) }
  found
}

// Narrows one layer to `piece` or to nothing, and the other layer to what fits.
pub fn pinned(batch: Batch, take opening: Opening, layer: Layer, piece: Size?) -> Opening {
  opening.candidates(layer).retain(candidate => piece == candidate)
  opening.pinned = piece
  chosen = piece else return opening
  order = opening.order
  opening.candidates(layer.other()).retain(other => {
    if layer == :shell {
      fits(batch, order, chosen, other)
    } else {
      fits(batch, order, other, chosen)
    }
  })

  opening
}

// Returns the position and the shell of the first coat whose layers don't fit, or else of the first
// that needs more reworks than its opening foresees.
fn first_surprise(batch: Batch, group: [Opening], coats: [Coat]) -> (Size, Size)? {
  var found: (Size, Size)? = none
  for at, coat in coats {
    Coat { shell: some(shell), liner: some(liner) } = coat else continue
    order = group[at].order
    if not fits(batch, order, shell, liner) { return (at, shell) }
    if found is none
        and sewing.reworks(batch, order, coat) > group[at].foreseen_reworks(batch, coat) {
      found = (at, shell)
    }
  }

  found
}

// Whether two of the order's candidates make a coat, with rework if need be. If they fit as they
// are, they still can once their failed readings are mended, since the intended lengths fit.
fn fits(batch: Batch, order: Size, shell: Size, liner: Size) -> Bool {
  coat = Coat { shell, liner }
  fit.fit_together(batch.allowances, batch.pieces[shell], batch.pieces[liner])
    or (sewing.may_rework(batch, order, coat) and sewing.will_do(batch, order, coat, :both))
}
