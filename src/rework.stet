// The readings that a reworked piece has to have.
import ./batch { Layer, Piece }
import ./fit { Window }
import ./labels
import ./plan { Plan }
import ./ranges

// A piece to rework. `mate` is the coat's other layer, unless that's remade. A reading with no
// window is left alone.
pub data Job { order: Size, piece: Size, mate: Size?, windows: List<Window?> }

pub spec fn is_reworked_to(job: Job, before: Piece, after: Piece) -> Bool {
  after.layer == before.layer
    and after.fabric == before.fabric
    and after.readings.size == before.readings.size
    and job.windows.size == before.readings.size
    and every at, reading in after.readings {
      match job.windows[at] {
        some(window) => window.low <= reading <= window.high
        none => reading == before.readings[at]
      }
    }
}

// Each range on the job has some length, and is for a piece with the order's label, within the
// limits on rework.
pub spec fn keeps_the_limits(plan: Plan, job: Job) -> Bool {
  piece = plan.batch.pieces.get(job.piece) else return false
  job.windows.size == piece.readings.size and every at, found in job.windows {
    if found is some(window) {
      labels.is_labeled(plan.batch, job.piece, job.order)
        and plan.batch.rework is some(leeways)
        and {
          leeway = if piece.layer == :shell { leeways[at].shell } else { leeways[at].liner }
          piece.readings[at] - leeway.shorten
            <= window.low
            <= window.high
            <= piece.readings[at] + leeway.lengthen
        }
    }
  }
}

// The job is for a piece of its order's coat, and asks for the lengths that the coat's ranges have.
pub spec fn is_right(plan: Plan, job: Job) -> Bool {
  coat = plan.coats.get(job.order) else return false
  piece = plan.batch.pieces.get(job.piece) else return false
  coat.piece(piece.layer) == job.piece
    and job.mate == coat.piece(piece.layer.other())
    and job.windows.size == piece.readings.size
    and every at, found in job.windows {
      allowed = ranges.of(plan, job.order, at).of(piece.layer)
      if allowed.has(piece.readings[at]) { found is none } else { found == allowed }
    }
}

pub fn job(plan: Plan, order: Size, layer: Layer) -> Job {
  require order < plan.coats.size
  claim result.order == order and plan.coats[order].piece(layer) == result.piece
  claim is_right(plan, result)
  claim keeps_the_limits(plan, result)

  piece = plan.coats[order].piece(layer) else panic("only a piece that's there is reworked")
  readings = plan.batch.pieces[piece].readings
  windows = List.filled_by<Window?>(readings.size, at => {
    allowed = ranges.of(plan, order, at).of(layer)
    if allowed.has(readings[at]) { none } else { allowed }
  })

  Job { order, piece, mate: plan.coats[order].piece(layer.other()), windows }
}
