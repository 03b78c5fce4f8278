// Runs the program on the model's shops. These are kept out of model.tests, which calls nothing of
// the program's.
import ./batch { Batch }
import ./input
import ./labels
import ./model { Shop }
import ./openings { Opening }
import ./planner { Outcome }

pub fn read_shop(shop: Shop) -> Batch { input.read_batch(shop.files()) }

pub fn plan_shop(shop: Shop, effort: Int = planner.usual_effort) -> Outcome {
  planner.best_plan(read_shop(shop), effort)
}

pub fn rivals_in(batch: Batch) -> List<List<Opening>> {
  openings.rivals(openings.find(batch, labels.passing_coats(batch)))
}
