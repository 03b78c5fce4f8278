import ./input
import ./model { Counts, Shop }
import ./report
import ./runs { plan_shop, read_shop, rivals_in }
import ./samples { Maker, batch_of }

const two_mediums: List<Str> = ["A,M,PBI,quilt,", "B,M,PBI,quilt,"]

fn coats_of(orders: [Str], pieces: [Str]) -> List<Coat> {
  best_plan(batch_of(orders, pieces)).plan.coats
}

test "two coats whose layers don't fit trade one layer" {
  coats = coats_of(two_mediums, [
    "SA,shell,PBI,A,109,64", "LA,liner,quilt,A,105,62", "SB,shell,PBI,B,111,64",
    "LB,liner,quilt,B,103,62",
  ])
  expect coats == [Coat { shell: 0, liner: 3 }, Coat { shell: 2, liner: 1 }]
}

test "a passing coat isn't broken up, even though trading with it would complete another" {
  coats = coats_of(two_mediums, [
    "SA,shell,PBI,A,110,64", "LA,liner,quilt,A,104,62", "SB,shell,PBI,B,109,64",
    "LB,liner,quilt,B,105,62",
  ])
  expect coats == [Coat { shell: 0, liner: 1 }, Coat { shell: 2 }]
}

test "a piece of another fabric is never used" {
  coats = coats_of(
    ["A,M,PBI,quilt,", "B,L,Nomex,quilt,"],
    ["SA,shell,PBI,A,118,66", "SB,shell,Nomex,B,110,64"],
  )
  expect coats == [Coat {}, Coat {}]
}

// Checks the plan against the model's rules, and returns its score.
fn checked_score(shop: Shop, plan: Plan) -> Counts {
  var total = (0, 0, 0, 0), used = Set<Size>()
  expect plan.coats.size == shop.orders.size
  for order, coat in plan.coats {
    choice = (coat.shell, coat.liner)
    expect shop.allows(order, choice)
    if shop.passing(order) is some(passing) { expect choice == passing }
    for piece in model.pieces_of(choice) { expect used.add(piece) }
    total = model.added(total, shop.score(order, choice))
  }

  // No piece that's set aside would do for a layer that's remade.
  for piece in 0..shop.pieces.size {
    if used.has(piece) { continue }
    for order, coat in plan.coats {
      expect coat.shell is not none or not shop.allows(order, (piece, coat.liner))
      expect coat.liner is not none or not shop.allows(order, (coat.shell, piece))
    }
  }

  total
}

type OrderCount = Size where it <= 6

test "the plan is as good as the best that trying everything finds" (
  seed: u64,
  orders: OrderCount,
) {
  for shop in [model.random_shop(seed, orders), model.varied_shop(seed, orders)] {
    outcome = plan_shop(shop, effort: Int.max_value())
    expect outcome.orders_stopped_early == 0
    expect checked_score(shop, outcome.plan) == shop.best_score()
  }
}

test "seven orders whose layers seldom fit are settled with the usual effort" {
  shop = model.random_shop(19, 7)
  outcome = plan_shop(shop)
  expect outcome.orders_stopped_early == 0
  expect checked_score(shop, outcome.plan) == shop.best_score()
}

test "a search that's cut short keeps the rules, and says so whenever its plan isn't the best" {
  var worse = 0
  for seed in 0..400 {
    shop = model.random_shop(u64(seed), 5)
    batch = read_shop(shop)
    best = shop.best_score()
    expect checked_score(shop, best_plan(batch).plan) == best

    hurried = best_plan(batch, effort: seed % 2)
    score = checked_score(shop, hurried.plan)
    if (score.0, score.1) != (best.0, best.1) { expect hurried.may_save == :pieces }
    if score != best {
      expect hurried.orders_stopped_early > 0
      worse += 1
    }
  }

  // These shops have to include some that need the branching.
  expect worse >= 10
}

test "among alike orders, a search knows just when it has the most coats and the fewest remakes" (
  seed: u64,
  orders: OrderCount,
) {
  shop = model.stock_shop(seed, orders)
  outcome = plan_shop(shop, effort: 0)
  (score, best) = (checked_score(shop, outcome.plan), shop.best_score())
  expect (outcome.may_save == :pieces) == ((score.0, score.1) != (best.0, best.1))
  expect outcome.orders_stopped_early > 0 or score == best
}

type Effort = Size where it <= 50_000

test "however early the search stops, it keeps the rules and wastes no piece" (
  seed: u64,
  effort: Effort,
) {
  for shop in [model.random_shop(seed, 12), model.careless_shop(seed, 12)] {
    _ = checked_score(shop, plan_shop(shop, effort).plan)
  }
}

// Checks that the plan is one of the best, that the report names each plain switch that it makes,
// and that no plan as good makes those and one more. Returns how many are made, and left out.
fn checked_switches(shop: Shop, outcome: Outcome) -> (Int, Int) {
  best = shop.best_score()
  expect checked_score(shop, outcome.plan) == best

  text = report.render(outcome)
  holders = outcome.plan.holders
  switches = shop.plain_switches()
  made = switches.filter(((first, second)) => {
    holders[first] == shop.pieces[second].label and holders[second] == shop.pieces[first].label
  })

  for (first, second) in switches {
    if made.has((first, second)) {
      layer = if shop.pieces[first].is_shell { "shell" } else { "liner" }
      for (piece, partner) in [(first, second), (second, first)] {
        move =
          "P{piece}, labeled O{shop.pieces[piece].label}: relabel as O{shop.pieces[partner].label}"
        expect text.contains(
          "{move}\n    its label looks switched with that of {layer} P{partner}\n"
        )
      }
    } else {
      expect shop.best_score_making(made + [(first, second)]) != best
    }
  }

  (made.size, switches.size - made.size)
}

test "a plain switch is left out only if no plan as good makes it too" (
  seed: u64,
  orders: OrderCount,
) {
  for shop in model.mixed_shops(seed, orders) {
    outcome = plan_shop(shop, effort: Int.max_value())
    expect outcome.orders_stopped_early == 0
    _ = checked_switches(shop, outcome)
  }
}

test "a search that's cut short says so whenever it misses a plain switch" {
  set_time_limit(120s)
  var made = 0, left_out = 0
  for seed in 0..600 {
    shop = model.careless_shop(u64(seed), 6)
    batch = read_shop(shop)
    counts = checked_switches(shop, best_plan(batch))
    made += counts.0
    left_out += counts.1

    hurried = best_plan(batch, effort: seed % 2)
    if hurried.orders_stopped_early == 0 {
      _ = checked_switches(shop, hurried)
    } else {
      _ = checked_score(shop, hurried.plan)
    }
  }

  // These shops have to include switches of both kinds.
  expect made >= 100 and left_out >= 100
}

test "on larger batches, the switches leave the counts of coats, remakes and relabelings alone" {
  set_time_limit(120s)
  var changed = 0
  for seed in 0..150 {
    for shop in [
      model.careless_shop(u64(seed), 10 + seed % 30),
      model.varied_shop(u64(seed), 20 + seed % 60),
    ] {
      batch = read_shop(shop)
      draft = without_switches(batch, effort: 300_000)
      plan = best_plan(batch, effort: 300_000).plan
      (before, after) = (tally.of(batch, draft.coats), tally.of(batch, plan.coats))

      // Looking for switches can come upon a better plan than a search that was cut short did.
      if draft.groups.any(group => group.stopped_early) {
        expect after <= before
      } else {
        expect after == before
        if plan.coats != draft.coats { changed += 1 }
      }
    }
  }

  // These shops have to include some where the switches change the plan.
  expect changed >= 30
}

// In the first of these shops it saves a remake, and in the second it completes a coat.
test "a better plan that the search for switches comes upon is kept, even with more relabelings" {
  batch = read_shop(model.careless_shop(each(140, 876), 8))
  before = tally.of(batch, without_switches(batch, effort: 20_000).coats)
  after = tally.of(batch, best_plan(batch, effort: 20_000).plan.coats)
  expect after < before and after.relabelings > before.relabelings
}

test "on batches of dozens of orders, the plan is the best and misses no plain switch" {
  set_time_limit(120s)
  var made = 0, left_out = 0, settled = 0, most_rivals = 0
  for seed in 0..40 {
    shop = model.graded_shop(u64(seed), 20 + seed)
    batch = read_shop(shop)
    outcome = best_plan(batch)
    if outcome.orders_stopped_early > 0 {
      score = checked_score(shop, outcome.plan)
      best = shop.best_score()
      expect outcome.may_save == :pieces or (score.0, score.1) == (best.0, best.1)
      continue
    }

    counts = checked_switches(shop, outcome)
    made += counts.0
    left_out += counts.1
    settled += 1
    for group in rivals_in(batch) { most_rivals = max(most_rivals, group.size) }
  }

  expect settled >= 30 and made >= 100 and left_out >= 100 and most_rivals >= 30
}

test "with many orders still to be sewn, the plan is the best and misses no plain switch" {
  set_time_limit(120s)
  var settled = 0
  for seed in 0..100 {
    for drawn in [model.careless_shop(u64(seed), 3), model.random_shop(u64(seed), 1 + seed % 2)] {
      shop = drawn.with_backlog(5)
      outcome = plan_shop(shop, effort: 1_000_000)
      score = checked_score(shop, outcome.plan)
      best = shop.best_score()
      expect outcome.may_save == :pieces or (score.0, score.1) == (best.0, best.1)
      if outcome.orders_stopped_early > 0 { continue }
      _ = checked_switches(shop, outcome)
      settled += 1
    }
  }

  expect settled >= 100
}

// In each of these shops, some efforts run out in the middle of the search for the last switch.
test "however soon the work runs out, a missed switch is reported" {
  (seed, orders) = each((1566, 4), (2777, 5), (1538, 6), (1389, 7))
  shop = model.careless_shop(u64(seed), Size(orders))
  batch = read_shop(shop)
  var settled = 0
  for effort in List.filled_by(40, at => at * 10_000) + [usual_effort] {
    outcome = best_plan(batch, effort)
    if outcome.orders_stopped_early > 0 { continue }
    _ = checked_switches(shop, outcome)
    settled += 1
  }

  expect settled > 0
}

// The searches that stopped early: those for the best plan, those for switches, or some of each.
type Stopped = neither | for_plan | for_switches | both

// Checks that the report's warning names what those searches may have missed, and that the model
// finds nothing that it rules out.
fn checked_warning(shop: Shop, effort: Int) -> Stopped {
  batch = read_shop(shop)
  outcome = best_plan(batch, effort)
  (score, best) = (checked_score(shop, outcome.plan), shop.best_score())
  warning = report.render(outcome).cut_text("\n\n").0.lines().get(1)?.cut_text(". ").1
  known = batch.rework.map(_ => best_plan(Batch { ..batch, rework: none }, effort).plan.coats)
  unplanned = without_switches(batch, effort, known).groups
    .sum(group => if group.stopped_early { group.openings.size } else { 0 })
  if unplanned == 0 {
    expect score == best
    if outcome.orders_stopped_early == 0 {
      expect warning is none
      return :neither
    }

    expect warning == "No plan is better, but a switched label may have been missed."
    return :for_switches
  }

  if warning == "No plan completes more coats, but one may relabel fewer pieces." {
    expect (score.0, score.1, score.2) == (best.0, best.1, best.2)
  } else {
    expect warning == "This plan keeps every rule, but a better one may exist."
  }

  if outcome.orders_stopped_early > unplanned { :both } else { :for_plan }
}

test "the warning names the search that stopped early, and what it rules out is so" (
  seed: u64,
  orders: OrderCount,
  effort: Effort,
) {
  for shop in model.mixed_shops(seed, orders) { _ = checked_warning(shop, effort) }
}

test "the warning is right for each mix of searches that stop early" {
  set_time_limit(120s)
  var seen = List<Stopped>()
  for seed in 0..600 {
    effort = [0, 1, 20_000][seed % 3]
    seen.push(checked_warning(model.careless_shop(u64(seed), 7), effort))
    seen.push(checked_warning(model.graded_shop(u64(seed), 20), effort))
  }

  for stopped in Stopped.all {
    expect (stopped, seen.count(one => one == stopped) >= 10) == (stopped, true)
  }
}

test "an early stop counts each order in the group that it stopped in, and no other" {
  batch = batch_of(
    ["A,M,PBI,quilt,", "B,M,PBI,wool,", "C,L,PBI,quilt,"],
    [
      "S,shell,PBI,,109,64", "LA,liner,quilt,A,105,62", "L,liner,quilt,,103,62",
      "SC,shell,PBI,C,118,66",
    ],
  )
  expect best_plan(batch, effort: 0).orders_stopped_early == 2
}

test "a ring of liners is reported as switches, though they aren't plain ones" {
  shop = model.careless_shop(2795, 4)
  expect shop.plain_switches().all(((piece, _)) => shop.pieces[piece].is_shell)
  text = report.render(plan_shop(shop))
  expect text.contains("its label looks switched with that of liner")
}

test "a search that stops early doesn't remake a liner while one that would do is set aside" {
  set_time_limit(120s)
  maker = Maker {
    allowances: ["chest,10,10,55,65", "sleeve,10,10,55,65", "back,10,10,55,65"],
    chart: ["M,shell,1100,640,800", "M,liner,1040,580,740"],
  }

  files = maker.files(
    [
      "O0,M,F,F,back +20",
      "O1,M,F,F,back +20",
      "O2,M,F,F,sleeve +20; back +10",
      "O3,M,F,F,",
      "O4,M,F,F,back +10",
      "O5,M,F,F,",
      "O6,M,F,F,back +10",
      "O7,M,F,F,sleeve +10",
      "O8,M,F,F,sleeve +20; back +20",
      "O9,M,F,F,",
      "O10,M,F,F,sleeve +10",
      "O11,M,F,F,sleeve +10; back +20",
    ],
    [
      "S0,shell,F,O0,1094,645,811", "L0,liner,F,O0,1049,586,755", "S1,shell,F,O1,1090,637,814",
      "L1,liner,F,O1,1034,576,769", "S2,shell,F,O2,1108,650,800", "L2,liner,F,O2,1039,607,757",
      "S3,shell,F,O3,1109,647,800", "L3,liner,F,O3,1040,583,743", "S4,shell,F,O4,1109,642,813",
      "L4,liner,F,O4,1049,586,744", "S5,shell,F,O5,1107,647,791", "L5,liner,F,O5,1031,583,736",
      "S6,shell,F,O6,1103,631,813", "L6,liner,F,O6,1044,588,742", "S7,shell,F,O7,1092,644,798",
      "L7,liner,F,O7,1041,599,743", "S8,shell,F,O8,1091,654,828", "L8,liner,F,O8,1030,606,753",
      "S9,shell,F,O9,1090,643,791", "L9,liner,F,O9,1039,583,735", "S10,shell,F,O10,1092,659,791",
      "L10,liner,F,O10,1030,593,747", "S11,shell,F,O11,1110,660,827",
      "L11,liner,F,O11,1042,580,753",
    ],
  )

  // Several liners meet O2, and not all of them are needed elsewhere.
  expect best_plan(input.read_batch(files)).plan.coats[2] != Coat {}
}

// A shop of each kind, which may rework some of its readings.
fn rework_shops(seed: u64, orders: Size) -> List<Shop> {
  (model.mixed_shops(seed, orders) + [model.stock_shop(seed, orders)]).map(
    shop => shop.with_rework(seed)
  )
}

type FewOrders = Size where it <= 5

test "with rework, the plan is the best by all four counts, and misses no plain switch" (
  seed: u64,
  orders: FewOrders,
) {
  set_time_limit(120s)
  for shop in rework_shops(seed, orders) {
    outcome = plan_shop(shop, effort: Int.max_value())
    expect outcome.orders_stopped_early == 0
    _ = checked_switches(shop, outcome)
  }
}

test "with rework, a search that stops early wastes no piece, and what it rules out is so" (
  seed: u64,
  orders: FewOrders,
  effort: Effort,
) {
  set_time_limit(120s)
  for shop in rework_shops(seed, orders) { _ = checked_warning(shop, effort) }
}

test "a search that stops while looking for fewer reworks says that a better plan may exist" {
  set_time_limit(120s)
  var stopped = 0
  for seed in 0..300 {
    shop = model.random_shop(u64(seed), 5).with_rework(u64(seed))
    outcome = plan_shop(shop, effort: 0)
    (score, best) = (checked_score(shop, outcome.plan), shop.best_score())
    if (score.0, score.1) == (best.0, best.1) and score.2 < best.2 {
      expect report.render(outcome).lines()[1].ends_with("a better one may exist.")
      stopped += 1
    }
  }

  expect stopped >= 5
}

test "however early the search stops, rework never makes the plan worse" {
  set_time_limit(120s)
  var stopped = 0
  for seed in 0..150 {
    for shop in rework_shops(u64(seed), 8 + seed % 12) {
      effort = [0, 1, 5_000, 50_000][seed % 4]
      plain = Shop { ..shop, rework: none }
      outcome = plan_shop(shop, effort)
      without = plan_shop(plain, effort)
      expect checked_score(shop, outcome.plan) >= checked_score(plain, without.plan)
      if outcome.may_save == :pieces { stopped += 1 }
    }
  }

  expect stopped >= 50
}

test "with rework, on a dozen orders or more, the plan is the best and misses no plain switch" {
  set_time_limit(120s)
  var made = 0, left_out = 0, reworks = 0
  for seed in 0..100 {
    var shop = model.graded_shop(u64(seed), 12 + seed % 10).with_rework(u64(seed))
    for at in 0..shop.pieces.size by 5 { shop.pieces[at].readings[1] += 2 }
    batch = read_shop(shop)
    outcome = best_plan(batch, effort: 1_000_000)
    if outcome.orders_stopped_early > 0 {
      _ = checked_warning(shop, effort: 1_000_000)
      continue
    }

    counts = checked_switches(shop, outcome)
    made += counts.0
    left_out += counts.1
    reworks += tally.of(batch, outcome.plan.coats).reworks
  }

  expect made >= 30 and left_out >= 30 and reworks >= 100
}

test "a rework file that lets nothing change leaves the plan as it is" (
  seed: u64,
  orders: FewOrders,
) {
  shop = model.careless_shop(seed, orders)
  expect plan_shop(Shop { ..shop, rework: some([]) }).plan.coats == plan_shop(shop).plan.coats
}
