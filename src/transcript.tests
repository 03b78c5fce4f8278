// The model's report: what should be printed for a shop, given the pieces that each order gets. It
// works each range out the long way, and calls nothing of the program's.
import ./model { Changed, Choice, Limits, Shop, layer_name, measurement_names, size_names }

pub data Transcript { shop: Shop, choices: List<Choice> }

const both_layers: List<Bool> = [true, false]

// Everything but the line about a search that stopped early.
pub fn Transcript.text(self) -> Text {
  var ready = List<Int>(), later = List<Int>(), moves = List<Text>(), remakes = List<Text>()
  var mended = 0, reworks = List<Text>()
  for order, choice in @choices {
    pieces = model.pieces_of(choice)
    moved = pieces.filter(piece => @shop.pieces[piece].label != order)
    sewing = pieces.flat_map(piece => @rework(order, piece))
    reworks += sewing
    if pieces.size == 2 and not sewing.is_empty() { mended += 1 }
    if pieces.size == 2 and sewing.is_empty() {
      if moved.is_empty() { ready.push(order) } else { later.push(order) }
    }

    for piece in moved { moves += @relabeling(piece, order) }
    for is_shell in both_layers {
      if @given(order, is_shell) is none { remakes += @remake(order, is_shell) }
    }
  }

  unused = @pieces().filter(piece => @holder(piece) is none)
  count = @choices.size
  "{count} order{if count == 1 { "" } else { "s" }}: {ready.size} ready to ship, "
    + "{later.size} ready after relabeling, "
    + (if @shop.rework is none { "" } else { "{mended} waiting for rework, " })
    + "{count - ready.size - later.size - mended} waiting for a remake\n"
    + section("READY TO SHIP", @coat_table(ready))
    + section("RELABEL", moves)
    + section("READY TO SHIP AFTER RELABELING", @coat_table(later))
    + section("REWORK", reworks)
    + section("REMAKE", remakes)
    + section("SET ASIDE", unused.flat_map(piece => @set_aside(piece)))
}

// Whether every order has two pieces that carry its label and need no rework, and there are no
// others.
pub fn Transcript.is_all_clear(self) -> Bool {
  @orders().all(order => @shop.score(order, @choices[order]) == (1, 2, 0, 2))
    and @pieces().all(piece => @holder(piece) == @shop.pieces[piece].label)
}

fn section(title: Str, lines: [Text]) -> Text {
  if lines.is_empty() { "" } else { "\n{title}\n{under(lines).join("\n")}\n" }
}

fn under(lines: [Text]) -> List<Text> { lines.map(line => "  {line}") }

// No name in a drawn shop is wider than its heading.
fn Transcript.coat_table(self, orders: [Int]) -> List<Text> {
  var lines = List<Text>()
  for order in orders {
    if lines.is_empty() { lines.push("Order  Size  Shell  Liner") }
    pieces = model.pieces_of(@choices[order])
    size = size_names[@shop.orders[order].size]
    lines.push("{"O{order}".pad_end(7)}{size.pad_end(6)}{"P{pieces[0]}".pad_end(7)}P{pieces[1]}")
  }

  lines
}

fn Transcript.relabeling(self, piece: Size, order: Int) -> List<Text> {
  var lines: List<Text> = ["{@tag(piece)}: relabel as O{order}"]
  if @partner(piece) is some(other) {
    lines.push("  its label looks switched with that of {@title(other)}")
  }

  lines + under(@reasons(piece))
}

fn Transcript.changes(self, order: Int) -> List<Changed> {
  @shop.changes(order, @choices[order]) else panic("the coat can't be finished")
}

// There are no lines for a piece that isn't reworked.
fn Transcript.rework(self, order: Int, piece: Size) -> List<Text> {
  made = @shop.pieces[piece]
  var lines = List<Text>()
  for at, changed in @changes(order) {
    if not (if made.is_shell { changed.0 } else { changed.1 }) { continue }
    (low, high) = @narrowed(order, made.is_shell, at)
    verb = if low < made.readings[at] * @shop.step { "shorten" } else { "lengthen" }
    from = "{measurement_names[at]} from {@shop.written(made.readings[at])}"
    lines.push("{verb} {from} to between {@fine(low)} and {@fine(high)}")
  }

  if lines.is_empty() { return [] }
  heading: List<Text> = ["O{order}: {@title(piece)}, to fit {@mate(order, made.is_shell)}"]
  heading + under(lines + @faults(order, piece, is_blamed: @shop.is_just_unaltered(piece)))
}

// The ends of one layer's range where a reading is reworked, in ten-thousandths.
fn Transcript.narrowed(self, order: Int, is_shell: Bool, at: Int) -> (Int, Int) {
  pairs = @shop.fitting(order, @choices[order], at, @changes(order)[at])
  shells = pairs.map(pair => pair.0 * @shop.step).sorted()
  liners = pairs.map(pair => pair.1 * @shop.step).sorted()
  var shell = (shells[0], shells[shells.size - 1]), liner = (liners[0], liners[liners.size - 1])

  // The excess comes off 0.0001 at a time, from a top and a bottom in turn.
  var is_top_next = true
  while shell.1 - liner.0 > @shop.limits[at].max_gap * @shop.step {
    if is_top_next { shell.1 -= 1 } else { liner.0 += 1 }
    is_top_next = not is_top_next
  }

  is_top_next = true
  while shell.0 - liner.1 < @shop.limits[at].min_gap * @shop.step {
    if is_top_next { liner.1 -= 1 } else { shell.0 += 1 }
    is_top_next = not is_top_next
  }

  if is_shell { shell } else { liner }
}

// A length in ten-thousandths, as people write it.
fn Transcript.fine(self, length: Int) -> Text { Shop { ..@shop, step: 1 }.written(length) }

fn Transcript.mate(self, order: Int, is_shell: Bool) -> Text {
  if @given(order, not is_shell) is some(piece) {
    @title(piece)
  } else {
    "the new {layer_name(not is_shell)}"
  }
}

fn Transcript.remake(self, order: Int, is_shell: Bool) -> List<Text> {
  want = @shop.orders[order]
  held = @given(order, not is_shell)
  mate = @mate(order, is_shell)
  ranges = @shop.measurements().map(at => {
    range = if held is none {
      @shared_range(order, is_shell, at)
    } else if @changes(order)[at] != (false, false) {
      (low, high) = @narrowed(order, is_shell, at)
      "{@fine(low)} to {@fine(high)}"
    } else {
      @range(order, is_shell, at, held)
    }

    "{measurement_names[at]} {range}"
  })

  meant = @labeled(order, is_shell)
  var causes = meant.flat_map(piece => @reasons(piece).map(reason => "{@title(piece)}: {reason}"))
  if meant.is_empty() {
    causes = ["no {layer_name(is_shell)} was inspected with this label"]
  }

  what = "new {layer_name(is_shell)}, size {size_names[want.size]} in F{want.fabric(is_shell)}"
  ticket: List<Text> = ["O{order}: {what}, to fit {mate}", "  make it to {ranges.join(", ")}"]
  ticket + under(causes)
}

// The readings that meet the order, and fit `held` if there is such a piece.
fn Transcript.range(self, order: Int, is_shell: Bool, at: Int, held: Size?) -> Text {
  var good = List<Int>()
  intended = @shop.intended(order, is_shell, at)
  for reading in intended - 10..intended + 10 {
    if not @shop.is_within(order, is_shell, at, reading) { continue }
    if held is some(piece) {
      other = @shop.pieces[piece].readings[at]
      if not @shop.allows_gap(at, if is_shell { reading - other } else { other - reading }) {
        continue
      }
    }

    good.push(reading)
  }

  "{@shop.written(good[0])} to {@shop.written(good[good.size - 1])}"
}

// The readings for one of two new layers, which needn't end on a whole step.
fn Transcript.shared_range(self, order: Int, is_shell: Bool, at: Int) -> Text {
  gap = @shop.intended(order, true, at) - @shop.intended(order, false, at)
  (shell_top, liner_bottom) = @shares(at, room: @shop.limits[at].max_gap - gap)
  (liner_top, shell_bottom) = @shares(at, room: gap - @shop.limits[at].min_gap)
  (bottom, top) = if is_shell { (shell_bottom, shell_top) } else { (liner_bottom, liner_top) }
  intended = @shop.intended(order, is_shell, at) * @shop.step
  "{@fine(intended - bottom)} to {@fine(intended + top)}"
}

// What a top and a bottom get of the room, in ten-thousandths. It's worked out in half steps, so
// that nothing is rounded until the end.
fn Transcript.shares(self, at: Int, room: Int) -> (Int, Int) {
  Limits { under, over, .. } = @shop.limits[at]
  var top = room, bottom = room
  if top > 2 * over {
    bottom += top - 2 * over
    top = 2 * over
  }

  if bottom > 2 * under {
    top = min(top + bottom - 2 * under, 2 * over)
    bottom = 2 * under
  }

  (top * @shop.step / 2, bottom * @shop.step / 2)
}

fn Transcript.set_aside(self, piece: Size) -> List<Text> {
  made = @shop.pieces[piece]
  met = @orders().filter(order => order != made.label and @faults(order, piece).is_empty())
  neediest = met.filter(order => @given(order, made.is_shell) is none)
    + met.filter(order => @given(order, made.is_shell) is not none)
  var lines =
    neediest.first_items(3).map(order => "it would meet O{order}, but {@obstacle(order, piece)}")
  if met.is_empty() { lines.push("it meets no other order") }
  if met.size == 4 { lines.push("it would meet 1 more order") }
  if met.size > 4 { lines.push("it would meet {met.size - 3} more orders") }
  [@tag(piece)] + under(@reasons(piece) + lines)
}

// Why the piece doesn't ship under its own label.
fn Transcript.reasons(self, piece: Size) -> List<Text> {
  made = @shop.pieces[piece]
  if made.label < 0 { return [] }
  if made.label == @choices.size {
    return ["no order here has that name; blank the label to let the piece be used"]
  }

  is_blamed = @shop.is_just_unaltered(piece) and @partner(piece) is none
  faults = @faults(made.label, piece, is_blamed)
  if not faults.is_empty() { return faults }
  mates =
    @labeled(made.label, not made.is_shell).filter(mate => @faults(made.label, mate).is_empty())
  misfit = mates.filter_map(mate => @misfit(piece, mate)).first()
  ["it meets O{made.label}, but {misfit else @obstacle(made.label, piece)}"]
}

fn Transcript.faults(self, order: Int, piece: Size, is_blamed: Bool = false) -> List<Text> {
  made = @shop.pieces[piece]
  want = @shop.orders[order]
  var lines = List<Text>()
  if made.fabric != want.fabric(made.is_shell) {
    lines.push("the fabric is F{made.fabric}, and O{order} needs F{want.fabric(made.is_shell)}")
  }

  for at, reading in made.readings {
    if @shop.is_within(order, made.is_shell, at, reading) { continue }
    needs = @range(order, made.is_shell, at, held: none)
    var line = "{measurement_names[at]} is {@shop.written(reading)}, and O{order} needs {needs}"
    if is_blamed {
      line += ": the {@shop.signed(want.alteration(made.is_shell, at))} alteration looks omitted"
    }

    lines.push(line)
  }

  lines
}

// Why an order doesn't get a piece that meets it.
fn Transcript.obstacle(self, order: Int, piece: Size) -> Text {
  made = @shop.pieces[piece]
  if @given(order, made.is_shell) is some(chosen) { return "O{order} has {@title(chosen)}" }
  if @given(order, not made.is_shell) is some(held) and @misfit(piece, held) is some(misfit) {
    return misfit
  }

  if made.label == @choices.size { return "may belong to another batch" }
  holder = @holder(piece) else panic("a piece that would do is set aside")
  "is of more use to O{holder}"
}

fn Transcript.misfit(self, piece: Size, mate: Size) -> Text? {
  var gaps = List<Text>()
  for at, limits in @shop.limits {
    difference = @shop.pieces[piece].readings[at] - @shop.pieces[mate].readings[at]
    gap = if @shop.pieces[piece].is_shell { difference } else { -difference }
    if @shop.allows_gap(at, gap) { continue }
    allowed = "{@shop.written(limits.min_gap)} to {@shop.written(limits.max_gap)}"
    gaps.push("{measurement_names[at]} gap {@shop.written(gap)}, allowed {allowed}")
  }

  if gaps.is_empty() { none } else { "doesn't fit {@title(mate)} ({gaps.join("; ")})" }
}

// Another piece of its layer, where each goes to the order on the other's label.
fn Transcript.partner(self, piece: Size) -> Size? {
  made = @shop.pieces[piece]
  holder = try @holder(piece)
  @labeled(holder, made.is_shell)
    .first_where(other => other != piece and @holder(other) == made.label)
}

fn Transcript.orders(self) -> List<Int> { List.filled_by(@choices.size, at => at) }

fn Transcript.pieces(self) -> List<Size> { List.filled_by(@shop.pieces.size, at => at) }

fn Transcript.labeled(self, order: Int, is_shell: Bool) -> List<Size> {
  @pieces().filter(
    piece => @shop.pieces[piece].label == order and @shop.pieces[piece].is_shell == is_shell
  )
}

fn Transcript.given(self, order: Int, is_shell: Bool) -> Size? {
  if is_shell { @choices[order].0 } else { @choices[order].1 }
}

fn Transcript.holder(self, piece: Size) -> Int? {
  @choices.find_where(choice => model.pieces_of(choice).has(piece))
}

fn Transcript.title(self, piece: Size) -> Text {
  "{layer_name(@shop.pieces[piece].is_shell)} P{piece}"
}

fn Transcript.tag(self, piece: Size) -> Text {
  label = @shop.pieces[piece].label
  "{@title(piece)}, {if label < 0 { "with no label" } else { "labeled O{label}" }}"
}
