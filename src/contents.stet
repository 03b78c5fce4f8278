// What each section of the report lists, before it's put into words.
import ./batch { Layer, Piece }
import ./fit
import ./labels
import ./plan { Coat, Plan, Status, is_in }
import ./remake { Ticket, is_made_to }
import ./rework { Job, is_reworked_to }
import ./sewing
import ./switches { Move }

// Orders and pieces are named by their positions in the batch.
pub data Contents {
  ready: List<Size>,
  relabelings: List<Move>,
  ready_after_relabeling: List<Size>,
  waiting_for_rework: List<Size>,  // the orders that need rework, and no remake
  reworks: List<Job>,
  remakes: List<Ticket>,
  set_aside: List<Size>,
}

spec fn ships_as_labeled(plan: Plan, order: Int) -> Bool {
  plan.coats.get(order) is some(Coat { shell: some(shell), liner: some(liner) })
    and labels.passes_as_labeled(plan.batch, order, shell, liner)
}

// Whether the coat could end up with this piece. It's the one that the plan gives it, reworked if
// it has a job, or else it's made to the coat's ticket.
spec fn is_supplied(
  plan: Plan,
  reworks: [Job],
  tickets: [Ticket],
  order: Size,
  layer: Layer,
  piece: Piece,
) -> Bool {
  order < plan.coats.size and match plan.coats[order].piece(layer) {
    some(given) => if any job in reworks { job.piece == given } {
      any job in reworks {
        job.piece == given and is_reworked_to(job, plan.batch.pieces[given], piece)
      }
    } else {
      piece == plan.batch.pieces[given]
    }
    none => any ticket in tickets {
      ticket.order == order and ticket.layer == layer and is_made_to(ticket, piece)
    }
  }
}

// However the pieces are sewn within their ranges, every coat then passes.
spec fn complete_every_coat(plan: Plan, reworks: [Job], tickets: [Ticket]) -> Bool {
  every at, order in plan.batch.orders {
    every shell: Piece {
      every liner: Piece {
        if is_supplied(plan, reworks, tickets, at, :shell, shell)
            and is_supplied(plan, reworks, tickets, at, :liner, liner) {
          fit.is_good_coat(plan.batch.allowances, order, shell, liner)
        }
      }
    }
  }
}

pub fn of(plan: Plan) -> Contents {
  // Each order is in just one of the sections for orders.
  claim every order in 0..plan.coats.size {
    is_remade = any ticket in result.remakes { ticket.order == order }
    result.ready.count_of(order)
        + result.ready_after_relabeling.count_of(order)
        + result.waiting_for_rework.count_of(order)
      == if is_remade { 0 } else { 1 }
  }

  // Each piece is set aside, or else named in its order's coat, job or ticket.
  claim every piece in 0..plan.batch.pieces.size {
    is_shipped = any order in result.ready + result.ready_after_relabeling {
      is_in(piece, plan.coats[order])
    }

    is_beside_remake = any ticket in result.remakes { ticket.mate == piece }
    is_in_rework = any job in result.reworks { job.piece == piece or job.mate == piece }
    result.set_aside.has(piece) != (is_shipped or is_beside_remake or is_in_rework)
  }

  // A coat is called ready just when it passes under the labels that it has now.
  claim every order: Size { result.ready.has(order) == ships_as_labeled(plan, order) }

  // One that's to ship after relabeling passes as it was measured, too.
  claim every order in result.ready_after_relabeling {
    plan.coats.get(order) is some(Coat { shell: some(shell), liner: some(liner) })
      and fit.is_good_coat(
        plan.batch.allowances,
        plan.batch.orders[order],
        plan.batch.pieces[shell],
        plan.batch.pieces[liner],
      )
  }

  // Each relabeling that's needed is asked for, and each missing layer has the right ticket.
  claim every move: Move { result.relabelings.has(move) == is_needed(plan, move) }
  claim are_tickets(plan, result.remakes)

  // Each coat has as few pieces reworked as will do.
  claim every order, coat in plan.coats {
    (if has_job(result.reworks, coat.shell) { 1 } else { 0 })
        + (if has_job(result.reworks, coat.liner) { 1 } else { 0 })
      == sewing.fewest_reworks(plan.batch, order, coat)
  }

  // No rework goes past the limits, or is for another order than the one on the piece's label.
  claim every job in result.reworks { rework.keeps_the_limits(plan, job) }

  // Pieces that are reworked and remade within their ranges complete their coats.
  claim complete_every_coat(plan, result.reworks, result.remakes)

  // Every length in those ranges is a reading that the next run accepts.
  claim every ticket in result.remakes {
    every window in ticket.windows { window.has_only_readings() }
  }

  claim every job in result.reworks {
    every found in job.windows {
      if found is some(window) { window.has_only_readings() }
    }
  }

  Contents {
    ready: orders_with(plan, :ready),
    relabelings: relabelings(plan),
    ready_after_relabeling: orders_with(plan, :ready_after_relabeling),
    waiting_for_rework: orders_with(plan, :waiting_for_rework),
    reworks: reworks(plan),
    remakes: remakes(plan),
    set_aside: unused_pieces(plan),
  }
}

fn orders_with(plan: Plan, status: Status) -> List<Size> {
  claim every order in result { order < plan.coats.size }
  claim every order in 0..plan.coats.size {
    result.count_of(order) == if plan.status(order) == status { 1 } else { 0 }
  }

  var orders = List<Size>()
  for order in 0..plan.coats.size {
    if plan.status(order) == status { orders.push(order) }
  }

  orders
}

spec fn is_needed(plan: Plan, move: Move) -> Bool {
  move.order < plan.coats.size
    and is_in(move.piece, plan.coats[move.order])
    and not labels.is_labeled(plan.batch, move.piece, move.order)
}

fn relabelings(plan: Plan) -> List<Move> {
  claim every move: Move { result.has(move) == is_needed(plan, move) }

  var moves = List<Move>()
  for order, coat in plan.coats {
    if coat.shell is some(piece) and plan.is_relabeled(piece, order) {
      moves.push(Move { piece, order })
    }

    if coat.liner is some(piece) and plan.is_relabeled(piece, order) {
      moves.push(Move { piece, order })
    }
  }

  moves
}

spec fn has_job(listed: [Job], slot: Size?) -> Bool {
  any job in listed { slot == job.piece }
}

fn reworks(plan: Plan) -> List<Job> {
  claim every job in result {
    rework.is_right(plan, job) and rework.keeps_the_limits(plan, job)
  }

  claim every order, coat in plan.coats {
    has_job(result, coat.shell) == plan.change(order).shell
      and has_job(result, coat.liner) == plan.change(order).liner
  }

  var found = List<Job>()
  for order in 0..plan.coats.size {
    invariant every job in found { job.order < order and rework.is_right(plan, job) }
    invariant every done, coat in plan.coats[..order] {
      has_job(found, coat.shell) == plan.change(done).shell
        and has_job(found, coat.liner) == plan.change(done).liner
    }

    change = plan.change(order)
    if change.shell { found.push(rework.job(plan, order, :shell)) }
    if change.liner { found.push(rework.job(plan, order, :liner)) }
  }

  found
}

spec fn has_ticket(tickets: [Ticket], order: Int, layer: Layer) -> Bool {
  any ticket in tickets { ticket.order == order and ticket.layer == layer }
}

spec fn are_tickets(plan: Plan, tickets: [Ticket]) -> Bool {
  (every ticket in tickets { remake.is_right(plan, ticket) }) and every order, coat in plan.coats {
    has_ticket(tickets, order, :shell) == (coat.shell is none)
      and has_ticket(tickets, order, :liner) == (coat.liner is none)
  }
}

fn remakes(plan: Plan) -> List<Ticket> {
  claim are_tickets(plan, result)
  claim every ticket in result { remake.has_the_ranges(plan, ticket) }
  claim every ticket in result {
    every window in ticket.windows { window.has_only_readings() }
  }

  claim every one in result {
    every other in result { remake.fit_each_other(plan, one, other) }
  }

  var tickets = List<Ticket>()
  for order, coat in plan.coats {
    if coat.shell is none { tickets.push(remake.ticket(plan, order, :shell)) }
    if coat.liner is none { tickets.push(remake.ticket(plan, order, :liner)) }
  }

  tickets
}

fn unused_pieces(plan: Plan) -> List<Size> {
  claim every piece, holder in plan.holders { result.has(piece) == (holder is none) }

  var pieces = List<Size>()
  for piece, holder in plan.holders {
    if holder is none { pieces.push(piece) }
  }

  pieces
}
