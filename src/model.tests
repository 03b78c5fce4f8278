// A slow, plain model of the spec, which tries every way to give out the pieces. It works in whole
// numbers, and calls nothing of the program's.
import random
import ./input { Files }

// Lengths are counted in steps, and a step is `step` ten-thousandths of the files' unit. `limits`
// has an item for each measurement, and so has each list of lengths.
pub data Shop {
  step: Int = 10_000,
  limits: List<Limits>,
  chart: List<Pattern>,
  orders: List<Want> = [],
  pieces: List<Made> = [],
  rework: List<Sewing>? = none,
}

// A row of the rework file.
pub data Sewing { is_shell: Bool, at: Int, shorten: Int, lengthen: Int }

pub data Limits { under: Int, over: Int, min_gap: Int, max_gap: Int }

// One size of the chart.
pub data Pattern { shell: List<Int>, liner: List<Int> }

pub data Want { size: Size = 0, shell_fabric: Int, liner_fabric: Int, alterations: Alterations }

// What the customer adds to each layer's lengths.
pub data Alterations { shell: List<Int>, liner: List<Int> }

fn in_both(amounts: [Int]) -> Alterations { Alterations { shell: amounts, liner: amounts } }

pub fn Want.alteration(self, is_shell: Bool, at: Int) -> Int {
  if is_shell { @alterations.shell[at] } else { @alterations.liner[at] }
}

pub fn Want.fabric(self, is_shell: Bool) -> Int {
  if is_shell { @shell_fabric } else { @liner_fabric }
}

// A label is an order's position, or -1 for none, or the count of orders for an unknown one.
pub data Made { is_shell: Bool, fabric: Int, label: Int, readings: List<Int> }

// An order's shell and liner.
pub type Choice = (Size?, Size?)

pub const measurement_names: List<Text> = ["x", "y", "back length"]
pub const size_names: List<Text> = ["M", "L", "XL"]

// One size, with two measurements that have the same limits.
fn one_size_shop(limits: Limits) -> Shop {
  Shop { limits: [limits, limits], chart: [Pattern { shell: [20, 20], liner: [10, 10] }] }
}

// The lengths are close together, so that pieces often suit several orders and misfit each other.
pub fn random_shop(seed: u64, order_count: Size) -> Shop {
  var rng = random.new(seed)
  var shop = one_size_shop(Limits {
    under: rng.below(2) + 1,
    over: rng.below(3),
    min_gap: 10 - rng.below(2),
    max_gap: 10 + rng.below(2),
  })

  for order in 0..order_count {
    fabric = rng.below(6) / 5
    alterations = in_both([rng.below(3), rng.below(2)])
    shop.orders.push(Want { shell_fabric: fabric, liner_fabric: fabric, alterations })
    for is_shell in [true, false] {
      for _ in 0..[0, 1, 1, 1, 1, 2][rng.below(6)] {
        label = if rng.below(2) == 0 { order } else { rng.below(order_count + 2) - 1 }
        readings =
          shop.measurements().map(at => shop.intended(order, is_shell, at) + rng.below(3) - 1)
        shop.pieces.push(Made { is_shell, fabric, label, readings })
      }
    }
  }

  rng.shuffle(edit shop.pieces)
  shop
}

// A shop with two or three kinds of order. Some of its alterations are left out, and some of its
// labels are traded between two pieces of one layer.
pub fn careless_shop(seed: u64, order_count: Size) -> Shop {
  var rng = random.new(seed)
  var shop = one_size_shop(Limits {
    under: 1,
    over: 1,
    min_gap: 10 - rng.below(3),
    max_gap: 10 + rng.below(3),
  })

  for order in 0..order_count {
    alterations = in_both([[0, 0, 1, 3, 3][rng.below(5)], [0, 0, 0, 2][rng.below(4)]])
    fabric = rng.below(10) / 9
    shop.orders.push(Want { shell_fabric: fabric, liner_fabric: fabric, alterations })
    for is_shell in [true, false] {
      for _ in 0..[0, 1, 1, 1, 1, 1, 1, 2][rng.below(8)] {
        readings = shop.measurements().map(at => {
          amount = if rng.below(5) == 0 { 0 } else { shop.orders[order].alteration(is_shell, at) }
          shop.charted(order, is_shell, at) + amount + rng.below(3) - 1
        })

        label = if rng.below(12) == 0 { -1 } else { order }
        shop.pieces.push(Made { is_shell, fabric, label, readings })
      }
    }
  }

  rng.shuffle(edit shop.pieces)
  shop.trade_labels(shop.pieces.size)
  shop
}

// A shop in which no two things have to be alike, so that mixing them up shows. It has up to three
// sizes and three measurements, each with its own limits, and lengths that may have decimals. Its
// layers' fabrics differ, and its alterations and gaps may be negative. In about half of these
// shops, some alterations are for just one layer, or differ between the two.
pub fn varied_shop(seed: u64, order_count: Size) -> Shop {
  var rng = random.new(seed)
  limits = List.filled_by(rng.below(3) + 1, _ => {
    min_gap = rng.below(9) - 3
    Limits { under: rng.below(3), over: rng.below(3), min_gap, max_gap: min_gap + rng.below(5) }
  })

  chart = List.filled_by(rng.below(3) + 1, size => {
    shell = List.filled_by(limits.size, at => 30 + 35 * at + size * rng.below(3))
    liner = List.filled_by(limits.size, at => {
      shell[at] - limits[at].min_gap - rng.below(limits[at].max_gap - limits[at].min_gap + 1)
    })

    Pattern { shell, liner }
  })

  var shop = Shop { step: [10_000, 2_500, 1_000, 625, 1][rng.below(5)], limits, chart }
  alters_apart = rng.below(2) == 0
  for order in 0..order_count {
    shop.orders.push(Want {
      size: rng.below(chart.size),
      shell_fabric: [0, 0, 0, 1][rng.below(4)],
      liner_fabric: [1, 1, 1, 2][rng.below(4)],
      alterations: in_both(limits.map(_ => [0, 0, 0, 0, -3, -1, 1, 3][rng.below(8)])),
    })

    if alters_apart { shop.alter_apart(edit rng, order) }

    for is_shell in [true, false] {
      for _ in 0..[0, 1, 1, 1, 1, 1, 1, 2][rng.below(8)] {
        label = if rng.below(4) > 0 { order } else { rng.below(order_count + 2) - 1 }
        shop.pieces.push(Made { ..shop.sewn(edit rng, order, is_shell), label })
      }
    }
  }

  rng.shuffle(edit shop.pieces)
  shop.trade_labels(shop.pieces.size / 2)
  shop
}

// Each order is a little longer than the last, or the same, so a piece only suits a few neighbors.
// They make long chains of rivals, whose best plan the model can still find.
pub fn graded_shop(seed: u64, order_count: Size) -> Shop {
  var rng = random.new(seed), length = 0
  slack = rng.below(2) + 1
  var shop = one_size_shop(Limits { under: 1, over: 1, min_gap: 10 - slack, max_gap: 12 })
  for order in 0..order_count {
    length += [0, 1, 1, 1][rng.below(4)]
    shop.orders.push(Want { shell_fabric: 0, liner_fabric: 0, alterations: in_both([length, 0]) })
    for is_shell in [true, false] {
      for _ in 0..[0, 1, 1, 1, 1, 1, 1, 2][rng.below(8)] {
        readings =
          shop.measurements().map(at => shop.intended(order, is_shell, at) + rng.below(3) - 1)
        shop.pieces.push(Made { is_shell, fabric: 0, label: order, readings })
      }
    }
  }

  rng.shuffle(edit shop.pieces)
  shop.trade_labels(shop.pieces.size)
  shop
}

// Every order is the same, and every piece meets it, but few of the layers fit each other.
pub fn stock_shop(seed: u64, order_count: Size) -> Shop {
  var rng = random.new(seed)
  var shop = one_size_shop(Limits { under: 1, over: 1, min_gap: 10, max_gap: 10 + rng.below(2) })
  for order in 0..order_count {
    shop.orders.push(Want { shell_fabric: 0, liner_fabric: 0, alterations: in_both([0, 0]) })
    for is_shell in [true, false] {
      for _ in 0..[0, 1, 1, 1, 1, 2][rng.below(6)] {
        readings =
          shop.measurements().map(at => shop.intended(order, is_shell, at) + rng.below(3) - 1)
        shop.pieces.push(Made { is_shell, fabric: 0, label: order, readings })
      }
    }
  }

  shop
}

pub fn mixed_shops(seed: u64, order_count: Size) -> List<Shop> {
  [careless_shop(seed, order_count), random_shop(seed, order_count), varied_shop(seed, order_count)]
}

// The same pieces, with `copies` more of each order, which haven't been sewn yet.
pub fn Shop.with_backlog(self, copies: Size) -> Shop {
  var shop = copy self
  for _ in 0..copies { shop.orders += @orders }
  for edit made in shop.pieces {
    if made.label == @orders.size { made.label = shop.orders.size }
  }

  shop
}

// The same shop, where about two readings in three may be reworked by up to a few steps.
pub fn Shop.with_rework(self, seed: u64) -> Shop {
  var rng = random.new(~seed), rows = List<Sewing>()
  for at in @measurements() {
    for is_shell in [true, false] {
      if rng.below(3) == 0 { continue }
      rows.push(Sewing { is_shell, at, shorten: rng.below(5), lengthen: rng.below(4) })
    }
  }

  rng.shuffle(edit rows)
  Shop { ..self, rework: rows }
}

// The same shop, with this much added to each length in the chart and to each reading.
pub fn Shop.shifted(self, amount: Int) -> Shop {
  var shop = copy self
  for at in @measurements() {
    for edit pattern in shop.chart {
      pattern.shell[at] += amount
      pattern.liner[at] += amount
    }

    for edit made in shop.pieces { made.readings[at] += amount }
  }

  shop
}

pub fn Shop.without_and_with_rework(self, seed: u64) -> List<Shop> { [self, @with_rework(seed)] }

// In about half of the order's measurements, alters one layer so as to leave any gap that's
// allowed.
fn Shop.alter_apart(edit self, edit rng: random.Rng, order: Size) {
  for at in @measurements() {
    Limits { min_gap, max_gap, .. } = @limits[at]
    gap = @intended(order, true, at) - @intended(order, false, at)
    growth = min_gap + rng.below(max_gap - min_gap + 1) - gap
    match rng.below(4) {
      0 => @orders[order].alterations.shell[at] += growth
      1 => @orders[order].alterations.liner[at] -= growth
      else => {}
    }
  }
}

// A piece for the order. Now and then it's unaltered, in any fabric, or a step past a limit.
fn Shop.sewn(self, edit rng: random.Rng, order: Size, is_shell: Bool) -> Made {
  want = @orders[order]
  is_altered = rng.below(6) > 0
  readings = @measurements().map(at => {
    Limits { under, over, .. } = @limits[at]
    error = match rng.below(20) {
      0 => -under - 1
      1 => over + 1
      else => rng.below(under + over + 1) - under
    }

    @charted(order, is_shell, at)
      + (if is_altered { want.alteration(is_shell, at) } else { 0 })
      + error
  })

  fabric = if rng.below(10) > 0 { want.fabric(is_shell) } else { rng.below(3) }
  Made { is_shell, fabric, label: order, readings }
}

// Among the first `count` pieces, neighbors of one layer trade labels.
fn Shop.trade_labels(edit self, count: Size) {
  for at in 1..count by 2 {
    if @pieces[at - 1].is_shell != @pieces[at].is_shell { continue }
    @pieces.edit_two(at - 1, at, (one, other) => swap(edit one.label, edit other.label))
  }
}

pub fn layer_name(is_shell: Bool) -> Str {
  if is_shell { "shell" } else { "liner" }
}

// A length as people write it, worked out digit by digit.
pub fn Shop.written(self, length: Int) -> Text {
  units = (length * @step).abs()
  var text = "{if length < 0 { "-" } else { "" }}{units / 10_000}", rest = units % 10_000
  if rest > 0 { text += "." }
  while rest > 0 {
    text += "{rest / 1_000}"
    rest = rest % 1_000 * 10
  }

  text
}

pub fn Shop.signed(self, length: Int) -> Text {
  "{if length < 0 { "" } else { "+" }}{@written(length)}"
}

fn Shop.cells(self, lengths: [Int]) -> Text { lengths.map(length => @written(length)).join(",") }

pub fn Shop.files(self) -> Files {
  var allowances = "measurement,under,over,min_gap,max_gap\n"
  for at, limits in @limits {
    cells = @cells([limits.under, limits.over, limits.min_gap, limits.max_gap])
    allowances += "{measurement_names[at]},{cells}\n"
  }

  names = measurement_names[..@limits.size].join(",")
  var chart = "size,layer,{names}\n"
  for at, pattern in @chart {
    chart += "{size_names[at]},shell,{@cells(pattern.shell)}\n"
    chart += "{size_names[at]},liner,{@cells(pattern.liner)}\n"
  }

  var orders = "order,size,shell_fabric,liner_fabric,alterations\n"
  for order, want in @orders {
    changes = @measurements().flat_map(at => @written_alterations(want, at))
    fabrics = "F{want.shell_fabric},F{want.liner_fabric}"
    orders += "O{order},{size_names[want.size]},{fabrics},{changes.join("; ")}\n"
  }

  var inspection = "piece,layer,fabric,label,{names}\n"
  for at, made in @pieces {
    label = if made.label < 0 { "" } else { "O{made.label}" }
    inspection += "P{at},{layer_name(made.is_shell)},F{made.fabric},{label},{@cells(made.readings)}\n"
  }

  Files { allowances, chart, orders, inspection, rework: @rework.map(rows => @rework_file(rows)) }
}

// The layers are only named where their amounts differ.
fn Shop.written_alterations(self, want: Want, at: Int) -> List<Text> {
  name = measurement_names[at]
  (shell, liner) = (@signed(want.alteration(true, at)), @signed(want.alteration(false, at)))
  if shell == liner { ["{name} {shell}"] } else { ["shell {name} {shell}", "liner {name} {liner}"] }
}

fn Shop.rework_file(self, rows: [Sewing]) -> Text {
  var text = "layer,measurement,shorten,lengthen\n"
  for row in rows {
    cells = @cells([row.shorten, row.lengthen])
    text += "{layer_name(row.is_shell)},{measurement_names[row.at]},{cells}\n"
  }

  text
}

// The most that may be taken off this reading, and added to it.
pub fn Shop.leeway(self, is_shell: Bool, at: Int) -> (Int, Int) {
  rows = @rework else return (0, 0)
  row = rows.first_where(row => row.is_shell == is_shell and row.at == at) else return (0, 0)
  (row.shorten, row.lengthen)
}

pub fn Shop.measurements(self) -> List<Int> { List.filled_by(@limits.size, at => at) }

fn Shop.charted(self, order: Int, is_shell: Bool, at: Int) -> Int {
  pattern = @chart[@orders[order].size]
  if is_shell { pattern.shell[at] } else { pattern.liner[at] }
}

pub fn Shop.intended(self, order: Int, is_shell: Bool, at: Int) -> Int {
  @charted(order, is_shell, at) + @orders[order].alteration(is_shell, at)
}

pub fn Shop.is_within(self, order: Int, is_shell: Bool, at: Int, reading: Int) -> Bool {
  -@limits[at].under <= reading - @intended(order, is_shell, at) <= @limits[at].over
}

// The shortest and the longest reading that the order allows, in any layer and measurement.
pub fn Shop.extremes(self, order: Int) -> (Int, Int) {
  lengths = @measurements()
    .flat_map(at => {
      @lengths(order, true, none, at, false) + @lengths(order, false, none, at, false)
    })
    .sorted()
  (lengths[0], lengths[lengths.size - 1])
}

pub fn Shop.allows_gap(self, at: Int, gap: Int) -> Bool {
  @limits[at].min_gap <= gap <= @limits[at].max_gap
}

// The piece is in the fabric of the order on its label, and each reading that fails that order
// would pass against the unaltered chart.
pub fn Shop.is_just_unaltered(self, piece: Size) -> Bool {
  made = @pieces[piece]
  want = @orders[made.label]
  made.fabric == want.fabric(made.is_shell) and @measurements().all(at => {
    @is_within(made.label, made.is_shell, at, made.readings[at])
      or @is_within(
        made.label,
        made.is_shell,
        at,
        made.readings[at] + want.alteration(made.is_shell, at),
      )
  })
}

// The piece meets the order, and some other layer that meets the order would fit it.
fn Shop.is_usable(self, order: Int, piece: Int, is_shell: Bool) -> Bool {
  made = @pieces[piece]
  if made.is_shell != is_shell or made.fabric != @orders[order].fabric(is_shell) { return false }
  if made.label == @orders.size { return false }
  for at, reading in made.readings {
    var has_mate = false
    for gap in @limits[at].min_gap..=@limits[at].max_gap {
      mate = if is_shell { reading - gap } else { reading + gap }
      if @is_within(order, not is_shell, at, mate) { has_mate = true }
    }

    if not has_mate or not @is_within(order, is_shell, at, reading) { return false }
  }

  true
}

pub fn Shop.allows(self, order: Int, choice: Choice) -> Bool { @changes(order, choice) is not none }

// Whether the shell's reading changes, and whether the liner's does.
pub type Changed = (Bool, Bool)

const ways_to_change: List<Changed> = [(false, false), (true, false), (false, true), (true, true)]

// For each measurement, the readings to rework. Of all the ways that will do, this has the fewest
// pieces, then the fewest readings, and then the fewest of the shell's.
pub fn Shop.changes(self, order: Int, choice: Choice) -> List<Changed>? {
  if @needs_no_rework(order, choice) { return @limits.map(_ => (false, false)) }
  if @rework is none { return none }
  for (slot, is_shell) in [(choice.0, true), (choice.1, false)] {
    made = @pieces[slot else continue]
    if made.is_shell != is_shell or made.fabric != @orders[order].fabric(is_shell) { return none }
    if made.label == @orders.size { return none }
  }

  var ways: List<List<Changed>> = [[]]
  for at in @measurements() {
    good = ways_to_change.filter(changed => not @fitting(order, choice, at, changed).is_empty())
    ways = ways.flat_map(way => good.map(changed => way + [changed]))
  }

  ways.min_by(way => {
    (shells, liners) = (way.count(changed => changed.0), way.count(changed => changed.1))
    (pieces_changed(way), shells + liners, shells)
  })
}

fn pieces_changed(way: [Changed]) -> Int {
  [way.any(changed => changed.0), way.any(changed => changed.1)].count(is_changed => is_changed)
}

// Every shell's length and liner's length that the coat could have, and pass in this measurement.
pub fn Shop.fitting(
  self,
  order: Int,
  choice: Choice,
  at: Int,
  changed: Changed,
) -> List<(Int, Int)> {
  liners = @lengths(order, false, choice.1, at, changed.1)
  @lengths(order, true, choice.0, at, changed.0)
    .flat_map(shell => liners.map(liner => (shell, liner)))
    .filter(((shell, liner)) => @allows_gap(at, shell - liner))
}

// The lengths that meet the order, of those that the piece could have, or a new one.
fn Shop.lengths(
  self,
  order: Int,
  is_shell: Bool,
  slot: Size?,
  at: Int,
  is_changed: Bool,
) -> List<Int> {
  Limits { under, over, .. } = @limits[at]
  ordered = List.filled_by(under + over + 1, step => @intended(order, is_shell, at) - under + step)
  made = @pieces[slot else return ordered]
  (shorten, lengthen) = if is_changed and made.label == order {
    @leeway(is_shell, at)
  } else {
    (0, 0)
  }

  ordered.filter(length => made.readings[at] - shorten <= length <= made.readings[at] + lengthen)
}

fn Shop.needs_no_rework(self, order: Int, choice: Choice) -> Bool {
  if choice.0 is some(shell) and not @is_usable(order, shell, true) { return false }
  if choice.1 is some(liner) and not @is_usable(order, liner, false) { return false }
  (some(shell), some(liner)) = choice else return true
  @measurements()
    .all(at => @allows_gap(at, @pieces[shell].readings[at] - @pieces[liner].readings[at]))
}

// The coat that passes under the order's label. Of several, it's the first that's nearest the
// order.
pub fn Shop.passing(self, order: Int) -> Choice? {
  @choices(order)
    .filter(choice => @score(order, choice) == (1, 2, 0, 2))
    .min_by(choice => @error(order, choice.0) + @error(order, choice.1))
}

fn Shop.error(self, order: Int, piece: Size?) -> Int {
  made = @pieces[piece else return 0]
  @measurements().sum(at => (made.readings[at] - @intended(order, made.is_shell, at)).abs())
}

fn Shop.choices(self, order: Int) -> List<Choice> {
  var slots: List<Size?> = [none], found = List<Choice>()
  for piece, made in @pieces {
    if made.label == order or @is_usable(order, piece, made.is_shell) { slots.push(piece) }
  }

  for shell in slots {
    for liner in slots {
      if @allows(order, (shell, liner)) { found.push((shell, liner)) }
    }
  }

  found
}

// Complete coats, pieces used, minus the pieces reworked, and pieces that keep their labels.
pub type Counts = (Int, Int, Int, Int)

pub fn Shop.score(self, order: Int, choice: Choice) -> Counts {
  reworks = pieces_changed(@changes(order, choice) else panic("the choice is allowed"))
  pieces = pieces_of(choice)
  (pieces.size / 2, pieces.size, -reworks, pieces.count(piece => @pieces[piece].label == order))
}

pub fn pieces_of(choice: Choice) -> List<Size> { [choice.0, choice.1].filter_map(slot => slot) }

pub fn added(a: Counts, b: Counts) -> Counts { (a.0 + b.0, a.1 + b.1, a.2 + b.2, a.3 + b.3) }

// Two pieces of one layer, where each fails the order on its own label and meets the other's.
pub fn Shop.plain_switches(self) -> List<(Size, Size)> {
  var found = List<(Size, Size)>()
  for second, made in @pieces {
    for first in 0..second {
      (one, other) = (@pieces[first].label, made.label)
      if [one, other].all(label => 0 <= label < @orders.size)
          and not @is_usable(one, first, made.is_shell)
          and not @is_usable(other, second, made.is_shell)
          and @is_usable(other, first, made.is_shell)
          and @is_usable(one, second, made.is_shell) {
        found.push((first, second))
      }
    }
  }

  found
}

pub fn Shop.best_score(self) -> Counts {
  @best_score_making([]) else panic("leaving every failing order empty is always possible")
}

// The best score of the plans that make all of these switches, if any plan does.
pub fn Shop.best_score_making(self, switches: [(Size, Size)]) -> Counts? {
  var options = List<List<Choice>>(), last_wanted_by = Map<Size, Int>()
  for order in 0..@orders.size {
    var choices = @choices(order)
    if @passing(order) is some(choice) { choices = [choice] }
    for (first, second) in switches {
      if @pieces[first].label == order { choices.retain(choice => pieces_of(choice).has(second)) }
      if @pieces[second].label == order { choices.retain(choice => pieces_of(choice).has(first)) }
    }

    for piece in choices.flat_map(pieces_of) { last_wanted_by[piece] = order }
    options.push(choices)
  }

  // For each set of pieces that later orders could want, the best score of the orders so far that
  // uses just those of them.
  var best = Map<List<Size>, Counts>()
  best[List<Size>()] = (0, 0, 0, 0)
  for order, choices in options {
    var next = Map<List<Size>, Counts>()
    for choice in choices {
      wanted = pieces_of(choice)
      gain = @score(order, choice)
      for used, score in best {
        if wanted.any(piece => used.has(piece)) { continue }
        contested = (used + wanted).filter(piece => last_wanted_by[piece] > order).sorted()
        edit known = next.get_or_insert(contested, (0, 0, 0, 0))
        if added(score, gain) > known { known = added(score, gain) }
      }
    }

    best = next
  }

  best.values().max()
}
