import ./batch { Allowance, Figure, Layer, Leeway, Leeways, Order, Piece, show }
import ./exports
import ./input/row { Source }
import ./model { Shop }
import ./samples { Maker, batch_of, metric }

fn refusal(files: Files) -> Text {
  _ = read_batch(files) catch e { return "{e.source.name} {e.line}: {e.message}" }
  "accepted"
}

fn allowances_refusal(rows: [Text]) -> Text {
  refusal(Maker { ..metric, allowances: rows }.files([], []))
}

fn chart_refusal(rows: [Text]) -> Text { refusal(Maker { ..metric, chart: rows }.files([], [])) }

fn alterations_refusal(cell: Str) -> Text { refusal(metric.files(["A,M,PBI,quilt,{cell}"], [])) }

fn pieces_refusal(rows: [Str]) -> Text { refusal(metric.files([], rows)) }

fn rework_refusal(rows: [Text]) -> Text { refusal(metric.files([], [], rework: rows)) }

test "the intended lengths are the chart's plus the alterations, in both layers" {
  cuts = batch_of(["A,l,PBI,quilt,Sleeve  +2.5; chest -1;"], []).orders[0].cuts
  expect cuts.map(cut => show(cut.intended(:shell))) == ["117", "68.5"]
  expect cuts.map(cut => show(cut.intended(:liner))) == ["111", "66.5"]
}

// Each measurement's intended lengths, the shell's and then the liner's.
fn intended_in(files: Files) -> List<Text> {
  read_batch(files).orders[0].cuts
    .map(cut => "{show(cut.intended(:shell))}/{show(cut.intended(:liner))}")
}

fn intended_with(cell: Str) -> List<Text> {
  intended_in(metric.files(["A,M,PBI,quilt,{cell}"], []))
}

test "an alteration that begins with a layer changes only that layer" {
  expect intended_with(each("liner sleeve -0.75", "LINER   Sleeve  -0.75"))
    == ["110/104", "64/61.25"]
  expect intended_with("Shell sleeve +1; chest +2") == ["112/106", "65/62"]
  expect intended_with("shell sleeve +1.5; liner sleeve +1") == ["110/104", "65.5/63"]
}

test "words that are all a measurement's name mean that measurement, in both layers" {
  maker = Maker {
    allowances: ["cuff,1,1,0,2", "liner cuff,1,1,0,2", "shell,1,1,0,2"],
    chart: ["M,shell,10,12,20", "M,liner,9,11,19"],
  }

  space = each(exports.spaces) + each("", " ")
  for (cell, expected) in [
    ("liner cuff +1", "10/9 13/12 20/19"),
    ("shell liner cuff +1", "10/9 13/11 20/19"),
    ("liner Liner cuff +1", "10/9 12/12 20/19"),
    ("shell cuff +1", "11/9 12/11 20/19"),
    ("shell +1", "10/9 12/11 21/20"),
    ("liner shell +1", "10/9 12/11 20/20"),
  ] {
    expect intended_in(maker.files(["A,M,PBI,quilt,{cell.replace(" ", space)}"], [])).join(" ")
      == expected
  }
}

test "labels and fabrics are matched whatever their case" {
  pieces = batch_of(
    ["A,M,PBI,quilt,", "B,M,PBI,quilt,"],
    ["S1,Shell,pbi,b,110,64", "S2,shell,Nomex,,110,64", "L1,liner,QUILT,Z,104,62.5"],
  ).pieces
  expect pieces.map(piece => piece.label) == [:order(1), :blank, :unknown("Z")]
  expect pieces.map(piece => piece.fabric) == ["PBI", "Nomex", "quilt"]
  expect pieces[2].readings == [104, 62.5]
}

test "names that differ only in spacing are repeats, and a mistake shows a name as it's typed" {
  name = "a{each(exports.spaces)}{each(exports.spaces)}b"
  expect allowances_refusal(["a b,1,1,5,7", "{name},1,1,5,7"])
    == "allowances 3: measurement {name} is listed twice"
  expect chart_refusal(["a b,shell,110,64", "{name},shell,110,64"])
    == "chart 3: size {name} has a second shell"
  expect refusal(metric.files(["a b,M,PBI,quilt,", "{name},M,PBI,quilt,"], []))
    == "orders 3: order {name} is listed twice"
  expect pieces_refusal(["a b,shell,PBI,,110,64", "{name},shell,PBI,,110,64"])
    == "inspection 3: piece {name} is listed twice"
  expect alterations_refusal("{name} +1") == "orders 2: there's no measurement \"{name}\" to alter"

  files = Maker { ..metric, allowances: ["a b,1,1,5,7"] }.files([], [])
  expect refusal(Files { ..files, chart: "size,layer,a b,{name}" })
    == "chart 1: the column \"a b\" is there twice"
  expect refusal(Files { ..files, chart: "size,layer,a b,{name}c" })
    == "chart 1: unknown column \"{name}c\": the columns are size, layer, a b"
}

test "allowances have to make sense" {
  expect allowances_refusal([]) == "allowances 1: there are no measurements"
  expect allowances_refusal([each("chest,-1,1,5,7", "chest,1,-1,5,7")])
    == "allowances 2: under and over can't be negative"
  expect allowances_refusal(["chest,1,1,7,5"]) == "allowances 2: min_gap is more than max_gap"
  expect allowances_refusal(["chest,1,1,5,7", "Chest,1,1,5,7"])
    == "allowances 3: measurement Chest is listed twice"
  expect allowances_refusal(["{each("Size", "label", "note")},1,1,5,7"])
    .starts_with("allowances 2: a measurement can't be called")
}

test "each size has one shell and one liner, which fit each other" {
  expect chart_refusal(["M,shell,110,64"]) == "chart 2: size M has no liner"
  expect chart_refusal(["M,liner,104,62"]) == "chart 2: size M has no shell"
  expect chart_refusal(["M,shell,110,64", "m,shell,110,64"]) == "chart 3: size m has a second shell"
  expect chart_refusal(["M,shell,110,64", "M,liner,106,62"])
    == "chart 3: size M has a chest gap of 4, and the allowance is 5 to 7"
}

test "an order needs its own name, a known size and its fabrics" {
  expect refusal(metric.files(["A,M,PBI,quilt,", "a,L,PBI,quilt,"], []))
    == "orders 3: order a is listed twice"
  expect refusal(metric.files(["A,XL,PBI,quilt,"], [])) == "orders 2: size XL isn't in the chart"
  expect refusal(metric.files(["A,M,,quilt,"], [])) == "orders 2: shell_fabric is blank"
}

test "an unclear alteration is refused" {
  unclear = each("sleeve 34", "sleeve", "+2", "sleeve + 2")
  expect alterations_refusal(unclear)
    == "orders 2: write an alteration as in \"sleeve +1.5\", and not \"{unclear}\""
  expect alterations_refusal("cuff +1") == "orders 2: there's no measurement \"cuff\" to alter"
  expect alterations_refusal("sleeve +1; sleeve +1") == "orders 2: sleeve is altered twice"
  expect alterations_refusal("sleeve +1; chest +1; Sleeve -1")
    == "orders 2: Sleeve is altered twice"
  expect alterations_refusal("sleeve -62") == "orders 2: the alteration leaves no sleeve"
}

test "a layer needs a space and a measurement after it" {
  name =
    each("liner", "liner cuff", "linersleeve", "hood sleeve", "sleeve liner", "shell liner sleeve")
  expect alterations_refusal("{name} +1") == "orders 2: there's no measurement \"{name}\" to alter"
}

test "no layer's measurement is altered twice, even by 0" {
  names: List<Str> = ["sleeve", "shell sleeve", "Liner sleeve"]
  (first, second) = (each(names), each(names))
  are_apart = first != second and first != "sleeve" and second != "sleeve"
  expect alterations_refusal("{first} +{each(0, 1)}; liner chest +1; {second} +0.5")
    == if are_apart { "accepted" } else { "orders 2: {second} is altered twice" }
}

test "an order's layers have to fit each other, once all of its alterations are made" {
  expect alterations_refusal(
    each("shell sleeve +1", "liner sleeve +1", "shell sleeve +9; liner sleeve +8")
  ) == "accepted"
  expect alterations_refusal(each("shell sleeve +1.0001", "chest +2; liner sleeve -1.0001"))
    == "orders 2: the alterations leave a sleeve gap of 3.0001, and the allowance is 1 to 3"
  expect alterations_refusal("shell chest -0.5; liner chest +0.5001")
    == "orders 2: the alterations leave a chest gap of 4.9999, and the allowance is 5 to 7"
  expect alterations_refusal("shell sleeve +1000000")
    == "orders 2: the alterations leave a sleeve gap of 1000002, and the allowance is 1 to 3"
}

test "a piece needs its own name, a layer and every reading" {
  expect pieces_refusal(["1,shell,PBI,,110,64", "1,liner,quilt,,104,62"])
    == "inspection 3: piece 1 is listed twice"
  expect pieces_refusal(["1,hood,PBI,,110,64"])
    == "inspection 2: layer is \"hood\", and not shell or liner"
  expect pieces_refusal(["1,shell,PBI,,110,"]) == "inspection 2: sleeve is blank"
}

test "a rework row needs a layer and a measurement of its own, and amounts of 0 or more" {
  expect rework_refusal([]) == "accepted"
  expect rework_refusal(["shell,sleeve,0,0", "liner,sleeve,2,0", "liner,chest,0,1"]) == "accepted"
  expect rework_refusal(["hood,sleeve,1,1"])
    == "rework 2: layer is \"hood\", and not shell or liner"
  expect rework_refusal(["shell,cuff,1,1"]) == "rework 2: there's no measurement \"cuff\" to rework"
  expect rework_refusal(["shell,sleeve,0,0", "Shell, Sleeve,1,0"])
    == "rework 3: shell Sleeve is listed twice"
  expect rework_refusal([each("shell,sleeve,-0.0001,1", "shell,sleeve,1,-1")])
    == "rework 2: shorten and lengthen can't be negative"
}

// Whether the batch has these lengths, which the shop counts in steps.
fn are_lengths(shop: Shop, found: [Figure], lengths: [Int]) -> Bool {
  found.map(figure => figure.units) == lengths.map(length => length * shop.step)
}

fn expect_orders(shop: Shop, orders: [Order]) {
  expect orders.size == shop.orders.size
  for at, want in shop.orders {
    order = orders[at]
    expect [order.id, order.size, order.shell_fabric, order.liner_fabric].map(
      name => name.upper_ascii()
    ) == ["O{at}", model.size_names[want.size], "F{want.shell_fabric}", "F{want.liner_fabric}"]
    expect are_lengths(shop, order.cuts.map(cut => cut.shell), shop.chart[want.size].shell)
    expect are_lengths(shop, order.cuts.map(cut => cut.liner), shop.chart[want.size].liner)
    expect are_lengths(shop, order.cuts.map(cut => cut.shell_alteration), want.alterations.shell)
    expect are_lengths(shop, order.cuts.map(cut => cut.liner_alteration), want.alterations.liner)
  }
}

fn expect_pieces(shop: Shop, pieces: [Piece]) {
  expect pieces.size == shop.pieces.size
  for at, made in shop.pieces {
    piece = pieces[at]
    expect piece.id.upper_ascii() == "P{at}" and piece.fabric.upper_ascii() == "F{made.fabric}"
    expect (piece.layer == :shell) == made.is_shell
    expect are_lengths(shop, piece.readings, made.readings)
    match piece.label {
      :order(order) => expect made.label == order
      :blank => expect made.label == -1
      :unknown(name) =>
        expect made.label == shop.orders.size and name.upper_ascii() == "O{made.label}"
    }
  }
}

fn expect_leeways(shop: Shop, leeways: [Leeways]) {
  expect leeways.size == shop.limits.size
  for at, both in leeways {
    for layer in Layer.all {
      Leeway { shorten, lengthen } = both.of(layer)
      expected = shop.leeway(layer == :shell, at)
      expect are_lengths(shop, [shorten, lengthen], [expected.0, expected.1])
    }
  }
}

type OrderCount = Size where it <= 8

test "a drawn batch is read back exactly, however its files are laid out" (
  seed: u64,
  orders: OrderCount,
) {
  shop = model.varied_shop(seed, orders).with_rework(seed)
  for files in [shop.files(), exports.untidy(shop.files(), seed)] {
    batch = read_batch(files)
    expect batch.allowances.size == shop.limits.size
    for at, limits in shop.limits {
      Allowance { name, under, over, min_gap, max_gap } = batch.allowances[at]
      expect name.lower_ascii() == model.measurement_names[at]
      expect are_lengths(
        shop,
        [under, over, min_gap, max_gap],
        [limits.under, limits.over, limits.min_gap, limits.max_gap],
      )
    }

    expect_orders(shop, batch.orders)
    expect_pieces(shop, batch.pieces)
    expect_leeways(shop, batch.rework else panic("there's a rework file"))
    expect read_batch(Files { ..files, rework: none }) == Batch { ..batch, rework: none }

    // The audit compares fabrics with `==`, so each has to come out in one spelling.
    fabrics = batch.pieces.map(piece => piece.fabric)
      + batch.orders.flat_map(order => [order.shell_fabric, order.liner_fabric])
    expect Set.of(fabrics).size == Set.of(fabrics.map(fabric => fabric.upper_ascii())).size
  }
}

fn text_of(edit files: Files, source: Source) -> edit Text {
  match source {
    :allowances => files.allowances
    :chart => files.chart
    :orders => files.orders
    :inspection => files.inspection
    :rework => files.rework else panic("there's a rework file")
  }
}

test "any cell but a label or an alteration is refused if it's blank, at its own line" {
  var files = model.varied_shop(each(0, 1, 2), 3).with_rework(1).files()
  source = each(Source.all)
  var grid = exports.grid_of(text_of(edit files, source))
  for line in 2..=grid.size {
    for at, column in copy grid[0] {
      cell = replace(edit grid[line - 1][at], "")
      text_of(edit files, source) = grid.map(row => row.join(",")).join("\n")
      is_optional = column == "label" or column == "alterations"
      expect refusal(files)
        == if is_optional { "accepted" } else { blank_refusal(source, line, column) }
      grid[line - 1][at] = cell
    }
  }
}

fn blank_refusal(source: Source, line: Int, column: Str) -> Text {
  problem = if column == "layer" { "is \"\", and not shell or liner" } else { "is blank" }
  "{source.name} {line}: {column} {problem}"
}

test "any cell is refused if it holds a line break, at the line on which its row begins" {
  var files = model.varied_shop(0, 2).with_rework(1).files()
  source = each(Source.all)
  line_break = each("\n", "\r\n", "\r")
  var grid = exports.grid_of(text_of(edit files, source)).map(row => row + ["note"])
  for line in 1..=grid.size {
    for at, cell in copy grid[line - 1] {
      for cut in [0, cell.size / 2, cell.size] {
        grid[line - 1][at] = "\"{cell[..cut]}{line_break}{cell[cut..]}\""
        text_of(edit files, source) = grid.map(row => row.join(",")).join("\n")
        said = refusal(files)
        expect said.starts_with("{source.name} {line}: ") and said.contains("line break")
      }

      grid[line - 1][at] = cell
    }
  }
}

test "a comma for any semicolon or decimal point is refused, in a row that leaves its note off" (
  seed: u64,
) {
  good = exports.respaced(model.varied_shop(seed, 3).with_rework(seed).files(), seed)
  for source in Source.all {
    var files = copy good
    lines = text_of(edit files, source).lines().map(line => "{line}")
    var noted = lines.map(line => "{line},")
    noted[0] += "note"
    for row, line in lines {
      for at, byte in line.bytes {
        if byte is not ';' | '.' { continue }
        var slipped = copy noted
        slipped[row] = "{line[..at]},{line[at + 1..]}"
        text_of(edit files, source) = slipped.join("\n")
        expect refusal(files).starts_with("{source.name} {row + 1}: the note has ")
      }
    }
  }
}

// Gives every row of one file these cells, under these headings.
fn notes_refusal(source: Source, headings: Str, notes: Str) -> Text {
  var files =
    metric.files(["A,M,PBI,quilt,"], ["S,shell,PBI,A,110,64"], rework: ["shell,sleeve,1,1"])
  lines = text_of(edit files, source).lines().map(line => "{line}")
  text_of(edit files, source) =
    "{headings},{lines[0]}\n" + lines[1..].map(line => "{notes},{line}").join("\n")
  refusal(files)
}

// The part alone, among others, and in either of two columns for notes.
fn notes_with(part: Str) -> List<(Text, Text)> {
  [
    ("note", "{part}"),
    ("note", "Engine 4;\u{a0}{part}\t; rush;"),
    ("note,Note", "{part},"),
    ("note,Note", "rush,{part}"),
  ]
}

test "in any file, no part of a note is only a number" {
  source = each(Source.all)
  number = each("", "+", "-") + each("9", "007", "0.5", ".5", "5.", "0.03125", "9".repeat(30))
  for (headings, notes) in notes_with(number) {
    expect notes_refusal(source, headings, notes)
      .starts_with("{source.name} 2: the note has \"{number}\", which is only a number")
  }
}

test "in the orders, no part of a note is an alteration, even one with too fine or large an amount" {
  space = each(" ", "\u{a0}\t")
  words = each("", "shell ", "LINER ") + each("sleeve", "Chest")
  part = "{words} {each("+1", "-.5", "+0", "+1e0", "+0.03125", "-2000000")}".replace(" ", space)
  for (headings, notes) in notes_with(part) {
    expect notes_refusal(:orders, headings, notes)
      .starts_with("orders 2: the note has \"{part}\", which is an alteration")
    expect notes_refusal(:inspection, headings, notes) == "accepted"
  }
}

test "any other note is accepted" {
  part = each(
    "",
    "-",
    ".",
    "+.",
    "+-1",
    "1.2.3",
    "1e3",
    "4 5",
    "12-25",
    "#4",
    "PO 4471",
    "sleeve",
    "sleeve 34",
    "sleeve +",
    "sleeve -ish",
    "sleeve +1 maybe",
    "asked about sleeve +1",
    "hood +1",
    "liner +1",
  )
  source = each(Source.all)
  for (headings, notes) in notes_with(part) {
    expect notes_refusal(source, headings, notes) == "accepted"
  }
}

test "every length has to be above 0, in the chart, the readings and both altered layers" {
  expect chart_refusal(["M,shell,0,64", "M,liner,-6,62"]) == "chart 2: chest has to be more than 0"
  expect chart_refusal(["M,shell,6,64", "M,liner,0,62"]) == "chart 3: chest has to be more than 0"
  expect pieces_refusal(["1,shell,PBI,,110,{each(0, -64)}"])
    == "inspection 2: sleeve has to be more than 0"
  expect alterations_refusal("shell sleeve -61; liner sleeve -62")
    == "orders 2: the alteration leaves no liner sleeve"

  // Here it's the shell that's the shorter layer.
  maker = Maker {
    allowances: ["chest,1,1,5,7", "sleeve,1,1,-3,-1"],
    chart: ["M,shell,110,62", "M,liner,104,64"],
  }

  expect refusal(maker.files(["A,M,PBI,quilt,sleeve -62"], []))
    == "orders 2: the alteration leaves no sleeve"
}

test "an order has to keep its allowance above 0 and up to a million, in both layers" {
  limits = "and a reading has to be more than 0 and at most a million"
  expect alterations_refusal(each("sleeve -61.4999", "sleeve +999935")) == "accepted"
  for (alteration, range) in [
    ("sleeve -61.5", "the liner's sleeve could be 0 to 1.5"),
    ("sleeve -61.9999", "the liner's sleeve could be -0.4999 to 1.0001"),
    ("sleeve +999935.0001", "the shell's sleeve could be 999998.5001 to 1000000.0001"),
    ("sleeve +1000000", "the shell's sleeve could be 1000063.5 to 1000065"),
  ] {
    expect alterations_refusal(alteration) == "orders 2: {range}, {limits}"
  }
}

test "each alteration is checked in turn, then the order's gaps, and then its ranges" {
  for (cell, message) in [
    ("sleeve -62; hood +1", "the alteration leaves no sleeve"),
    ("hood +1; sleeve -62", "there's no measurement"),
    ("shell chest +9; hood +1", "there's no measurement"),
    ("chest +1000000; shell sleeve +9", "the alterations leave a sleeve gap"),
    ("chest -103.5; sleeve +1000000", "the shell's sleeve could be"),
  ] {
    expect alterations_refusal(cell).starts_with("orders 2: {message}")
  }
}
