// The stages of a run. Coats that pass are kept, each group of rival orders is searched, the
// switches are made, any leftovers are placed, and the plan is audited.
import ./batch { Batch }
import ./labels
import ./leftovers
import ./matching
import ./openings
import ./plan { Coat, Plan }
import ./search { search_group }
import ./switches
import ./tally
import ./ties { Group }

// The work allowed for each group of rival orders, as `matching.work` counts it. It's a few
// seconds' worth, and isn't a time so that the same files always give the same plan. A group gets
// as much again for finding its plain switches.
pub const usual_effort = 100_000_000

// The most that a better plan might save. Saving pieces means more coats, or fewer remakes or
// reworks.
pub type Saving = nothing | relabelings | pieces

// `orders_stopped_early` counts the orders in groups whose search ran out of effort. Their coats
// keep every rule, but a plain switch may be missed, and unless `may_save` is nothing, so may a
// better plan.
pub data Outcome { plan: Plan, orders_stopped_early: Size, may_save: Saving }

pub data TooManyRivals { orders: Size }

pub fn best_plan(take batch: Batch, effort: Int = usual_effort) -> Outcome {
  claim terminates
  claim if succeeds { result.plan.batch == old batch }

  // However early the search stops, no layer is remade while a piece that would do is set aside.
  claim if succeeds {
    leftovers.wastes_no_piece(result.plan.batch, result.plan.coats)
  }

  // The outcome is one of `plan_from`'s, whose claims therefore hold of it.
  claim if succeeds {
    any plan_from(_, _, _) returned outcome {
      result == outcome and outcome.plan.batch == old batch
    }
  }

  if batch.rework is none { return plan_from(batch, effort, known: none) }

  // A search with more choices may stop at a worse plan, so it starts from the one without rework.
  known = plan_from(Batch { ..batch, rework: none }, effort, known: none).plan.coats
  outcome = plan_from(batch, effort, known)
  if tally.waiting(outcome.plan.coats) > tally.waiting(known) {
    panic("rework left more orders waiting for a remake")
  }

  outcome
}

// However early the searches stop, allowing rework never leaves more orders waiting for a remake.
pub proof fn rework_adds_no_wait(batch: Batch, effort: Int) {
  claim if best_plan(batch, effort) returns outcome
      and best_plan(Batch { ..batch, rework: none }, effort) returns plain {
    tally.coats_waiting(outcome.plan.coats) <= tally.coats_waiting(plain.plan.coats)
  }
}

// `known` is a plan to improve on, with a coat for each order.
fn plan_from(take batch: Batch, effort: Int, known: List<Coat>?) -> Outcome {
  claim terminates
  claim if succeeds { result.plan.batch == old batch }
  claim if succeeds {
    leftovers.wastes_no_piece(result.plan.batch, result.plan.coats)
  }

  // Making the switches never leaves a worse plan than the one that was found without them.
  claim if succeeds and without_switches(old batch, effort, known) returns draft {
    tally.is_no_worse(old batch, result.plan.coats, draft.coats)
  }

  // A better plan is ruled out just when no search had stopped early before the switches.
  claim if succeeds and without_switches(old batch, effort, known) returns draft {
    (result.may_save == :nothing) == every group in draft.groups { not group.stopped_early }
  }

  var draft = without_switches(batch, effort, known)
  before = tally.of(batch, draft.coats)
  ties.make_plain_switches(batch, edit draft.groups, edit draft.coats)
  switches.untangle(batch, edit draft.coats)
  if tally.of(batch, draft.coats) > before { panic("the switches left the plan worse") }

  leftovers.place(batch, edit draft.coats)

  orders_stopped_early =
    draft.groups.sum(group => if group.stopped_early { group.openings.size } else { 0 })
  plan = plan.audit(batch, draft.coats) else panic("the search proposed a plan that breaks a rule")
  Outcome { plan, orders_stopped_early, may_save: draft.may_save }
}

// A coat for each order, before any choice among equally good plans.
data Draft { coats: List<Coat>, groups: List<Group>, may_save: Saving }

fn without_switches(batch: Batch, effort: Int, known: List<Coat>? = none) -> Draft {
  claim if succeeds {
    (result.may_save == :nothing) == every group in result.groups { not group.stopped_early }
  }

  passing = labels.passing_coats(batch)
  var coats = passing.map(found => Coat { shell: found?.shell, liner: found?.liner })
  var groups = List<Group>(), may_save = Saving.nothing
  for group in openings.rivals(openings.find(batch, passing)) {
    if group.size > matching.max_openings { fail TooManyRivals { orders: group.size } }
    search = search_group(batch, group, effort, known)
    if search.stopped_early and may_save != :pieces {
      may_save = if search.is_polishing() { :relabelings } else { :pieces }
    }

    for at, opening in group { coats[opening.order] = search.best[at] }
    groups.push(Group { openings: group, effort_left: effort, stopped_early: search.stopped_early })
  }

  Draft { coats, groups, may_save }
}
