import ./labels { Pair }
import ./planner
import ./samples { batch_of }

// Makes the switches, starting from these coats. Also returns whether the search stopped early.
fn switched(batch: Batch, take coats: List<Coat>, effort: Int) -> (List<Coat>, Bool) {
  var groups = openings.rivals(openings.find(batch, List.filled<Pair?>(coats.size, none)))
    .map(group => Group { openings: group, effort_left: effort, stopped_early: false })
  make_plain_switches(batch, edit groups, edit coats)
  (coats, groups.any(group => group.stopped_early))
}

// Shells 0 and 1 are a plain switch. Shell 0 also meets C, shell 2 meets A and D, and shell 3 meets
// C and D.
fn chained_shells() -> Batch {
  batch_of(
    [
      "A,M,PBI,quilt,",
      "B,L,PBI,quilt,",
      "C,M,PBI,quilt,chest +2",
      "D,M,PBI,quilt,chest +1; sleeve +1",
    ],
    ["0,shell,PBI,B,111,64", "1,shell,PBI,A,118,66", "2,shell,PBI,,110,65", "3,shell,PBI,,112,65"],
  )
}

const unswitched: List<Coat> = [
  Coat { shell: 2 },
  Coat { shell: 1 },
  Coat { shell: 0 },
  Coat { shell: 3 },
]

test "a switch is made even if a chain of other orders has to take other pieces" {
  expect switched(chained_shells(), unswitched, planner.usual_effort)
    == ([Coat { shell: 0 }, Coat { shell: 1 }, Coat { shell: 3 }, Coat { shell: 2 }], false)
}

test "running out of effort leaves the plan as it was, and is reported" {
  expect switched(chained_shells(), unswitched, each(0, 1)) == (unswitched, true)
}

test "of two switches whose pieces wouldn't fit each other, just one is made" {
  batch = batch_of(
    ["A,M,PBI,quilt,", "B,L,PBI,quilt,"],
    [
      "0,shell,PBI,B,109,64", "1,shell,PBI,A,118,66", "2,liner,quilt,B,105,62",
      "3,liner,quilt,A,112,64", "4,shell,PBI,,110,64", "5,liner,quilt,,104,62",
    ],
  )
  (coats, stopped_early) = switched(
    batch,
    [Coat { shell: 4, liner: 5 }, Coat { shell: 1, liner: 3 }],
    planner.usual_effort,
  )
  expect [Coat { shell: 0, liner: 5 }, Coat { shell: 4, liner: 2 }].has(coats[0])
  expect coats[1] == Coat { shell: 1, liner: 3 } and not stopped_early
}
