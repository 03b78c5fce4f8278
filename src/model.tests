// A slow, plain model of the spec, which tries every way to give out the pieces. It works in whole
// numbers, and calls nothing of the program's.
import random
import ./input { Files }

// Every shell is charted at 20 and every liner at 10, in both measurements.
pub data Shop {
  under: Int,
  over: Int,
  min_gap: Int,
  max_gap: Int,
  orders: List<Want>,
  pieces: List<Made>,
}

pub data Want { fabric: Int, alterations: List<Int> }

// A label is an order's position, or -1 for none, or the count of orders for an unknown one.
pub data Made { is_shell: Bool, fabric: Int, label: Int, readings: List<Int> }

// An order's shell and liner.
pub type Choice = (Size?, Size?)

// The lengths are close together, so that pieces often suit several orders and misfit each other.
pub fn random_shop(seed: u64, order_count: Size) -> Shop {
  var rng = random.new(seed)
  var shop = Shop {
    under: rng.below(2) + 1,
    over: rng.below(3),
    min_gap: 10 - rng.below(2),
    max_gap: 10 + rng.below(2),
    orders: [],
    pieces: [],
  }

  for order in 0..order_count {
    want = Want { fabric: rng.below(6) / 5, alterations: [rng.below(3), rng.below(2)] }
    shop.orders.push(want)
    for is_shell in [true, false] {
      for _ in 0..[0, 1, 1, 1, 1, 2][rng.below(6)] {
        label = if rng.below(2) == 0 { order } else { rng.below(order_count + 2) - 1 }
        readings = want.alterations.map(amount => charted(is_shell) + amount + rng.below(3) - 1)
        shop.pieces.push(Made { is_shell, fabric: want.fabric, label, readings })
      }
    }
  }

  rng.shuffle(edit shop.pieces)
  shop
}

// A shop with two or three kinds of order. Some of its alterations are left out, and some of its
// labels are traded between two pieces of one layer.
pub fn careless_shop(seed: u64, order_count: Size) -> Shop {
  var rng = random.new(seed)
  var shop = Shop {
    under: 1,
    over: 1,
    min_gap: 10 - rng.below(3),
    max_gap: 10 + rng.below(3),
    orders: [],
    pieces: [],
  }

  for order in 0..order_count {
    alterations: List<Int> = [[0, 0, 1, 3, 3][rng.below(5)], [0, 0, 0, 2][rng.below(4)]]
    want = Want { fabric: rng.below(10) / 9, alterations }
    shop.orders.push(want)
    for is_shell in [true, false] {
      for _ in 0..[0, 1, 1, 1, 1, 1, 1, 2][rng.below(8)] {
        readings = alterations.map(amount => {
          charted(is_shell) + (if rng.below(5) == 0 { 0 } else { amount }) + rng.below(3) - 1
        })

        label = if rng.below(12) == 0 { -1 } else { order }
        shop.pieces.push(Made { is_shell, fabric: want.fabric, label, readings })
      }
    }
  }

  rng.shuffle(edit shop.pieces)
  for at in 1..shop.pieces.size by 2 {
    if shop.pieces[at - 1].is_shell != shop.pieces[at].is_shell { continue }
    shop.pieces.edit_two(at - 1, at, (one, other) => swap(edit one.label, edit other.label))
  }

  shop
}

fn charted(is_shell: Bool) -> Int {
  if is_shell { 20 } else { 10 }
}

pub fn Shop.files(self) -> Files {
  limits = "{@under},{@over},{@min_gap},{@max_gap}"
  var orders = "order,size,shell_fabric,liner_fabric,alterations\n"
  for at, want in @orders {
    orders += "O{at},M,F{want.fabric},F{want.fabric},x +{want.alterations[0]}; y +{want.alterations[1]}\n"
  }

  var inspection = "piece,layer,fabric,label,x,y\n"
  for at, made in @pieces {
    layer = if made.is_shell { "shell" } else { "liner" }
    label = if made.label < 0 { "" } else { "O{made.label}" }
    inspection += "P{at},{layer},F{made.fabric},{label},{made.readings[0]},{made.readings[1]}\n"
  }

  Files {
    allowances: "measurement,under,over,min_gap,max_gap\nx,{limits}\ny,{limits}\n",
    chart: "size,layer,x,y\nM,shell,20,20\nM,liner,10,10\n",
    orders,
    inspection,
  }
}

fn Shop.is_within(self, order: Int, is_shell: Bool, measurement: Int, reading: Int) -> Bool {
  -@under <= reading - charted(is_shell) - @orders[order].alterations[measurement] <= @over
}

// The piece is in the fabric of the order on its label, and each reading that fails that order
// would pass against the unaltered chart.
pub fn Shop.is_just_unaltered(self, piece: Size) -> Bool {
  made = @pieces[piece]
  made.fabric == @orders[made.label].fabric and [0, 1].all(at => {
    @is_within(made.label, made.is_shell, at, made.readings[at])
      or -@under <= made.readings[at] - charted(made.is_shell) <= @over
  })
}

// The piece meets the order, and some other layer that meets the order would fit it.
fn Shop.is_usable(self, order: Int, piece: Int, is_shell: Bool) -> Bool {
  made = @pieces[piece]
  if made.is_shell != is_shell or made.fabric != @orders[order].fabric { return false }
  if made.label == @orders.size { return false }
  for at, reading in made.readings {
    var has_mate = false
    for gap in @min_gap..=@max_gap {
      mate = if is_shell { reading - gap } else { reading + gap }
      if @is_within(order, not is_shell, at, mate) { has_mate = true }
    }

    if not has_mate or not @is_within(order, is_shell, at, reading) { return false }
  }

  true
}

pub fn Shop.allows(self, order: Int, choice: Choice) -> Bool {
  if choice.0 is some(shell) and not @is_usable(order, shell, true) { return false }
  if choice.1 is some(liner) and not @is_usable(order, liner, false) { return false }
  (some(shell), some(liner)) = choice else return true
  [0, 1].all(
    at => @min_gap <= @pieces[shell].readings[at] - @pieces[liner].readings[at] <= @max_gap
  )
}

// The coat that passes under the order's label. Of several, it's the first that's nearest the
// order.
pub fn Shop.passing(self, order: Int) -> Choice? {
  @choices(order)
    .filter(choice => @score(order, choice) == (1, 2, 2))
    .min_by(choice => @error(order, choice.0) + @error(order, choice.1))
}

fn Shop.error(self, order: Int, piece: Size?) -> Int {
  made = @pieces[piece else return 0]
  [0, 1].sum(
    at => (made.readings[at] - charted(made.is_shell) - @orders[order].alterations[at]).abs()
  )
}

fn Shop.choices(self, order: Int) -> List<Choice> {
  var slots: List<Size?> = [none], found = List<Choice>()
  for piece in 0..@pieces.size { slots.push(piece) }
  for shell in slots {
    for liner in slots {
      if @allows(order, (shell, liner)) { found.push((shell, liner)) }
    }
  }

  found
}

// Complete coats, pieces used, and pieces that keep their labels.
pub fn Shop.score(self, order: Int, choice: Choice) -> (Int, Int, Int) {
  pieces = pieces_of(choice)
  (pieces.size / 2, pieces.size, pieces.count(piece => @pieces[piece].label == order))
}

pub fn pieces_of(choice: Choice) -> List<Size> { [choice.0, choice.1].filter_map(slot => slot) }

pub fn added(a: (Int, Int, Int), b: (Int, Int, Int)) -> (Int, Int, Int) {
  (a.0 + b.0, a.1 + b.1, a.2 + b.2)
}

// Two pieces of one layer, where each fails the order on its own label and meets the other's.
pub fn Shop.plain_switches(self) -> List<(Size, Size)> {
  var found = List<(Size, Size)>()
  for second, made in @pieces {
    for first in 0..second {
      (one, other) = (@pieces[first].label, made.label)
      if [one, other].all(label => 0 <= label < @orders.size)
          and not @is_usable(one, first, made.is_shell)
          and not @is_usable(other, second, made.is_shell)
          and @is_usable(other, first, made.is_shell)
          and @is_usable(one, second, made.is_shell) {
        found.push((first, second))
      }
    }
  }

  found
}

pub fn Shop.best_score(self) -> (Int, Int, Int) {
  @best_score_making([]) else panic("leaving every failing order empty is always possible")
}

// The best score of the plans that make all of these switches, if any plan does.
pub fn Shop.best_score_making(self, switches: [(Size, Size)]) -> (Int, Int, Int)? {
  // For each set of pieces, the best score of the orders so far that uses just those.
  var best = Map<u64, (Int, Int, Int)>()
  best[0] = (0, 0, 0)
  for order in 0..@orders.size {
    var choices = @choices(order), next = Map<u64, (Int, Int, Int)>()
    if @passing(order) is some(choice) { choices = [choice] }
    for (first, second) in switches {
      if @pieces[first].label == order { choices.retain(choice => pieces_of(choice).has(second)) }
      if @pieces[second].label == order { choices.retain(choice => pieces_of(choice).has(first)) }
    }

    for choice in choices {
      var wanted: u64 = 0
      for piece in pieces_of(choice) { wanted |= u64(1) << piece }
      gain = @score(order, choice)
      for used, score in best {
        if (used & wanted) != 0 { continue }
        edit known = next.get_or_insert(used | wanted, (0, 0, 0))
        if added(score, gain) > known { known = added(score, gain) }
      }
    }

    best = next
  }

  best.values().max()
}
