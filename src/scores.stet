// How the search ranks the ways to fill some openings.
import ./batch { Batch }
import ./openings { Opening }
import ./plan { Coat }
import ./sewing

// Scores are compared field by field: the most complete coats, then the fewest remakes, then the
// fewest reworks, and then the fewest relabelings.
pub data Score { complete: Int = 0, placed: Int = 0, minus_reworks: Int = 0, unchanged: Int = 0 }

Score is Ordered

// The score of `count` openings as one number. Each field outweighs all the later ones together.
// Unless it `weighs_reworks`, that field is left out, which keeps the number smaller.
pub fn Score.gain(self, count: Size, weighs_reworks: Bool) -> Int {
  base = 2 * count + 1
  pieces = @complete * base + @placed
  (if weighs_reworks { pieces * base + @minus_reworks } else { pieces }) * base + @unchanged
}

pub spec fn is_possible(score: Score, count: Int) -> Bool {
  0 <= score.complete <= count
    and 0 <= score.placed <= 2 * count
    and 0 <= -score.minus_reworks <= 2 * count
    and 0 <= score.unchanged <= 2 * count
}

// No number of saved relabelings can pay for a rework, nor of reworks for a remake, nor of remakes
// for a coat.
pub proof fn gain_ranks_scores(better: Score, worse: Score, count: Size, weighs_reworks: Bool) {
  require is_possible(better, count), is_possible(worse, count), better > worse
  require weighs_reworks or better.minus_reworks == worse.minus_reworks
  claim better.gain(count, weighs_reworks) > worse.gain(count, weighs_reworks)
}

// The score of coats that can all be finished.
pub fn of(batch: Batch, openings: [Opening], coats: [Coat]) -> Score {
  claim is_possible(result, coats.size)

  var total = before_reworks(batch, openings, coats)
  for at, coat in coats {
    total.minus_reworks -= sewing.reworks(batch, openings[at].order, coat)
  }

  total
}

// What the coats would score, if they needed just the reworks that their openings foresee.
pub fn hoped(batch: Batch, openings: [Opening], coats: [Coat]) -> Score {
  var total = before_reworks(batch, openings, coats)
  for at, coat in coats {
    total.minus_reworks -= openings[at].foreseen_reworks(batch, coat)
  }

  total
}

fn before_reworks(batch: Batch, openings: [Opening], coats: [Coat]) -> Score {
  claim is_possible(result, coats.size) and result.minus_reworks == 0

  var total = Score {}
  for at, coat in coats {
    if coat.is_complete() { total.complete += 1 }
    for slot in [coat.shell, coat.liner] {
      piece = slot else continue
      total.placed += 1
      if batch.pieces[piece].has_label_of(openings[at].order) { total.unchanged += 1 }
    }
  }

  total
}
