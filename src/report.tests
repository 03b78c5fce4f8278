import random
import unicode
import ./batch { Length }
import ./exports
import ./input
import ./input/row { Mistake }
import ./model
import ./planner
import ./runs { plan_shop, read_shop }
import ./samples { batch_of }
import ./transcript { Transcript }

fn report_of(orders: [Str], pieces: [Str]) -> Text {
  render(planner.best_plan(batch_of(orders, pieces)))
}

test "an order with no pieces has both layers made" {
  expect report_of(["A,M,PBI,quilt,sleeve +3"], []) == """
    1 order: 0 ready to ship, 0 ready after relabeling, 1 waiting for a remake

    REMAKE
      A: new shell, size M in PBI, to fit the new liner
        make it to chest 109.5 to 110.5, sleeve 66.5 to 67.5
        no shell was inspected with this label
      A: new liner, size M in quilt, to fit the new shell
        make it to chest 103.5 to 104.5, sleeve 64.5 to 65.5
        no liner was inspected with this label

    """
}

test "an empty batch has only a summary" {
  expect report_of([], [])
    == "0 orders: 0 ready to ship, 0 ready after relabeling, 0 waiting for a remake\n"
}

test "a name can't forge a line or send an escape" {
  var batch = batch_of([], ["S,shell,PBI,,110,64"])
  batch.pieces[0].id = "S\nREADY TO SHIP\u{1b}[2J"
  text = render(planner.best_plan(batch))
  expect text.lines().size == 5 and not text.contains("\u{1b}")
}

// Only a search can tell that neither of A's own pieces is of use, since neither fits anything.
test "a search that stopped early is reported" {
  batch = batch_of(
    ["A,M,PBI,quilt,"],
    [
      "S,shell,PBI,A,109,65", "L,liner,quilt,A,105,61.5", "T,shell,PBI,,109,63.5",
      "M,liner,quilt,,104,61.5",
    ],
  )
  expect render(planner.best_plan(batch, effort: 0))
    .contains("The search stopped early for 1 order.")
  expect not render(planner.best_plan(batch)).contains("stopped")
}

test "a search that could only have saved relabelings says so" {
  batch = batch_of(
    ["A,M,PBI,quilt,"],
    ["S,shell,PBI,,109,64", "L,liner,quilt,A,105,62", "spare,liner,quilt,,103,62"],
  )
  expect render(planner.best_plan(batch, effort: 0)).contains("No plan completes more coats, but")
}

// A section's entries, without their explanations or a table's heading.
fn entries(text: Str, title: Str) -> List<Text> {
  (_, some(rest)) = text.cut_text("\n{title}\n") else return []
  rest.cut_text("\n\n").0
    .lines()
    .filter(line => not line.starts_with("    ") and not line.starts_with("  Order "))
    .map(line => line.words().list().join(" "))
}

type OrderCount = Size where it <= 8

test "the report gives each order and piece just what the plan does" (
  seed: u64,
  orders: OrderCount,
) {
  shop = model.random_shop(seed, orders)
  outcome = plan_shop(shop, effort: 1_000_000)
  var ready = List<Text>(), later = List<Text>(), moves = List<Text>(), remade = List<Text>()
  var used = Set<Size>()
  for order, coat in outcome.plan.coats {
    moves_before = moves.size
    for (layer, slot, other, mate) in [
      ("shell", coat.shell, "liner", coat.liner),
      ("liner", coat.liner, "shell", coat.shell),
    ] {
      if slot is some(piece) {
        _ = used.add(piece)
        if shop.pieces[piece].label != order {
          moves.push("{tag(shop, piece)}: relabel as O{order}")
        }
      } else {
        fabric = "F{shop.orders[order].fabric(layer == "shell")}"
        beside = if mate is some(held) { "{other} P{held}" } else { "the new {other}" }
        remade.push("O{order}: new {layer}, size M in {fabric}, to fit {beside}")
      }
    }

    if coat.shell is some(shell) and coat.liner is some(liner) {
      row = "O{order} M P{shell} P{liner}"
      if moves.size == moves_before { ready.push(row) } else { later.push(row) }
    }
  }

  var unused = List<Text>()
  for piece in 0..shop.pieces.size {
    if not used.has(piece) { unused.push(tag(shop, piece)) }
  }

  text = render(outcome)
  expect entries(text, "READY TO SHIP") == ready
  expect entries(text, "RELABEL") == moves
  expect entries(text, "READY TO SHIP AFTER RELABELING") == later
  expect entries(text, "REMAKE") == remade
  expect entries(text, "SET ASIDE") == unused
  expect text.contains("The search stopped early") == (outcome.orders_stopped_early > 0)
}

fn tag(shop: model.Shop, piece: Size) -> Text {
  made = shop.pieces[piece]
  label = if made.label < 0 { "with no label" } else { "labeled O{made.label}" }
  "{if made.is_shell { "shell" } else { "liner" }} P{piece}, {label}"
}

// The reasons that the report gives for a piece, in all of its sections.
fn reasons_given(text: Str, shop: model.Shop, piece: Size) -> List<Text> {
  heading = tag(shop, piece)
  prefix = "    {heading.cut(',').0}: "
  var found = List<Text>(), is_under_heading = false
  for line in text.lines() {
    if not line.starts_with("    ") {
      is_under_heading = line.trim().cut(':').0 == heading
    } else if is_under_heading or line.starts_with(prefix) {
      found.push(line.trim_prefix(prefix).trim())
    }
  }

  found
}

test "an omitted alteration is blamed just where it explains all, and no switch is named" {
  var blamed = 0, spared = 0
  for seed in 0..300 {
    shop = model.careless_shop(u64(seed), 5)
    text = render(plan_shop(shop))
    for piece in 0..shop.pieces.size {
      said = reasons_given(text, shop, piece)
      is_switched = said.any(line => line.contains("looks switched"))
      for line in said.filter(line => line.starts_with("x is ") or line.starts_with("y is ")) {
        is_blamed = line.ends_with("alteration looks omitted")
        expect is_blamed == (shop.is_just_unaltered(piece) and not is_switched)
        if is_blamed { blamed += 1 }
        if is_switched and shop.is_just_unaltered(piece) { spared += 1 }
      }
    }
  }

  // These shops have to include both outcomes.
  expect blamed >= 50 and spared >= 50
}

test "a piece is blamed for its own layer's amount, and never for the other layer's" {
  var blamed = 0, spared = 0
  for seed in 0..300 {
    shop = model.varied_shop(u64(seed), 8)
    text = render(plan_shop(shop, effort: 100_000))
    for piece, made in shop.pieces {
      want = shop.orders.get(made.label) else continue
      for line in reasons_given(text, shop, piece) {
        at = model.measurement_names.find(line.cut_text(" is ").0) else continue
        own = want.alteration(made.is_shell, at)
        if own == want.alteration(not made.is_shell, at) { continue }
        if line.ends_with("looks omitted") {
          expect own != 0 and line.ends_with(": the {shop.signed(own)} alteration looks omitted")
          blamed += 1
        } else if own == 0 {
          spared += 1
        }
      }
    }
  }

  // These shops have to include both outcomes.
  expect blamed >= 20 and spared >= 20
}

// Compares the report with the model's, word for word, and returns it.
fn checked_report(shop: model.Shop, outcome: Outcome) -> Text {
  expected = Transcript { shop, choices: outcome.plan.coats.map(coat => (coat.shell, coat.liner)) }
  text = render(Outcome { ..outcome, orders_stopped_early: 0 })
  expect text == expected.text()
  expect outcome.plan.is_all_clear() == expected.is_all_clear()
  text
}

test "every reading, range, gap and reason that's printed is the model's" (
  seed: u64,
  orders: OrderCount,
) {
  for shop in model.mixed_shops(seed, orders) {
    for drawn in shop.without_and_with_rework(seed) {
      _ = checked_report(drawn, plan_shop(drawn, effort: 100_000))
    }
  }
}

// The words of each line of the report. A tab in a name is printed as U+FFFD.
fn words_reported(files: input.Files) -> List<Text> {
  render(planner.best_plan(input.read_batch(files), effort: 100_000))
    .replace("\u{fffd}", " ")
    .lines()
    .map(line => unicode.words(line).join(" "))
}

test "the kind and number of spaces between two words change no word of the report" (
  seed: u64,
  orders: OrderCount,
) {
  for shop in model.varied_shop(seed, orders).without_and_with_rework(seed) {
    files = exports.with_long_names(shop.files())
    expect words_reported(exports.respaced(files, seed)) == words_reported(files)
  }
}

// The ends of each range that the report gives for a new piece.
fn printed_ranges(text: Str, order: Int, layer: Layer) -> List<[Text; 2]> {
  lines = text.lines()
  at = lines.find_where(line => line.starts_with("  O{order}: new {layer.name},"))
    else panic("a missing layer is remade")
  lines[at + 1].split(',').map(range => {
    [.., low, "to", high] = range.words().list() else panic("a range has two ends")
    ["{low}", "{high}"]
  })
}

// The ends of the range that the report gives for reworking a reading, if it asks for that.
fn printed_rework(text: Str, order: Int, title: Str, at: Int) -> [Text; 2]? {
  entry = try text.cut_text("\n  O{order}: {title}, to fit ").1
  for line in entry.lines()[1..] {
    if not line.starts_with("    ") { break }
    if line.contains(" {model.measurement_names[at]} from ") {
      [.., low, "and", high] = line.words().list() else panic("a range has two ends")
      return ["{low}", "{high}"]
    }
  }

  none
}

test "once the pieces are sewn to either end of the printed ranges, the next run clears all" (
  seed: u64,
  orders: OrderCount,
) {
  var rng = random.new(seed)
  drawn = model.varied_shop(seed, orders).with_backlog(1)
  for shop in [drawn, drawn.with_rework(seed), model.random_shop(seed, orders).with_rework(seed)] {
    expect planner.best_plan(input.read_batch(sewn_as_printed(shop, edit rng))).plan.is_all_clear()
  }
}

test "near 0 and a million, an order is refused, or else its ranges are readings for the next run" {
  set_time_limit(120s)
  var rng = random.new(1), refused = 0, sewn = 0
  for seed in 0..100 {
    drawn = model.varied_shop(u64(seed), 1).with_rework(u64(seed))
    (shortest, longest) = drawn.extremes(0)
    million = 1_000_000 * 10_000 / drawn.step
    for (shift, is_past_limit) in [
      (1 - shortest, false),
      (-shortest, true),
      (million - longest, false),
      (million + 1 - longest, true),
    ] {
      // A chart that's past a limit itself is refused before the orders are read.
      var shop = drawn.shifted(shift)
      shop.chart = [shop.chart[shop.orders[0].size]]
      shop.orders[0].size = 0
      if not (shop.chart[0].shell + shop.chart[0].liner).all(length => 0 < length <= million) {
        continue
      }

      shop.pieces.retain(made => made.readings.all(reading => 0 < reading <= million))
      if is_past_limit {
        expect read_shop(shop) fails Mistake { source: :orders, line: 2, .. }
        refused += 1
      } else {
        next = input.read_batch(sewn_as_printed(shop, edit rng))
        expect planner.best_plan(next).plan.is_all_clear()
        sewn += 1
      }
    }
  }

  // These shops have to include both outcomes.
  expect refused >= 100 and sewn >= 100
}

// The shop's files once the report's work is done. No rework may go past its limits.
fn sewn_as_printed(shop: model.Shop, edit rng: random.Rng) -> input.Files {
  files = shop.files()
  outcome = planner.best_plan(input.read_batch(files), effort: 100_000)
  text = render(outcome)
  var inspection = "{files.inspection.lines()[0]}\n"
  for order, coat in outcome.plan.coats {
    for layer in Layer.all {
      readings = if coat.piece(layer) is some(piece) {
        shop.measurements().map(at => {
          reading = shop.pieces[piece].readings[at]
          ends = printed_rework(text, order, "{layer.name} P{piece}", at)
            else return shop.written(reading)
          (shorten, lengthen) = shop.leeway(layer == :shell, at)
          for end in ends {
            units = Length.read(end)?.units else panic("a range ends at a length")
            expect (reading - shorten) * shop.step <= units <= (reading + lengthen) * shop.step
          }

          ends[rng.below(2)]
        })
      } else {
        printed_ranges(text, order, layer).map(ends => ends[rng.below(2)])
      }

      fabric = shop.orders[order].fabric(layer == :shell)
      inspection += "{layer.name}{order},{layer.name},F{fabric},O{order},{readings.join(",")}\n"
    }
  }

  input.Files { ..files, inspection, rework: none }
}

test "the drawn reports have every kind of line" {
  set_time_limit(120s)
  var reports = List<Text>()
  for seed in 0..400 {
    shop = model.varied_shop(u64(seed), seed % 12)
    reports.push(checked_report(shop, plan_shop(shop, effort: 100_000)))
  }

  for words in [
    "READY TO SHIP\n",
    "AFTER RELABELING",
    "looks switched",
    "with no label",
    "the fabric is",
    ": the +",
    ": the -",
    "to fit shell",
    "to fit liner",
    "to fit the new",
    "no liner was inspected",
    "doesn't fit shell",
    "doesn't fit liner",
    " gap -",
    " has shell",
    "is of more use",
    "no order here",
    "another batch",
    "1 more order\n",
    "more orders",
    "meets no other",
  ] {
    expect (words, reports.count(text => text.contains(words)) >= 5) == (words, true)
  }
}

test "the drawn reports have every kind of rework" {
  set_time_limit(120s)
  var reworks = List<Text>()
  for seed in 0..300 {
    shop = model.varied_shop(u64(seed), seed % 12).with_rework(u64(seed))
    text = checked_report(shop, plan_shop(shop, effort: 100_000))
    reworks.push((text.cut_text("\nREWORK\n").1 else continue).cut_text("\n\n").0)
  }

  for words in [
    "shorten",
    "lengthen",
    "to fit shell",
    "to fit liner",
    "to fit the new shell",
    "to fit the new liner",
    "looks omitted",
  ] {
    expect (words, reworks.count(text => text.contains(words)) >= 5) == (words, true)
  }
}

test "an early stop that may have cost a coat or a remake says so" {
  plan = planner.best_plan(batch_of(["A,M,PBI,quilt,"], ["S,shell,PBI,A,110,64"])).plan
  text = render(Outcome { plan, orders_stopped_early: 1, may_save: :pieces })
  expect text.lines()[1]
    == "The search stopped early for 1 order. This plan keeps every rule, but a better one may exist."
}
