import ./model
import ./runs { read_shop, rivals_in }

test "a search that stops early leaves nothing to gain by sharing out one layer afresh" {
  set_time_limit(120s)
  var stopped = 0
  for seed in 0..200 {
    batch = read_shop(model.random_shop(u64(seed), 12))
    for group in rivals_in(batch) {
      search = search_group(batch, group, effort: 200 * seed)
      if search.stopped_early { stopped += 1 }
      for fixed in Layer.all {
        narrowed = List.filled_by(
          group.size,
          at => pinned(batch, group[at], fixed, search.best[at].piece(fixed)),
        )
        expect scores.of(batch, group, matching.ignoring_fit(batch, narrowed)) <= search.score
      }
    }
  }

  expect stopped >= 50
}
