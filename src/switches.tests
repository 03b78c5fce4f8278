import ./batch { Leeway, Leeways }
import ./samples { batch_of }

// Shell 0 has A's label and so on, but each is the other size. A's liner needs a roomy shell.
fn crossed_shells(chest_of_b: Int) -> Batch {
  batch_of(
    ["A,M,PBI,quilt,", "B,L,PBI,quilt,", "C,M,PBI,quilt,", "D,L,PBI,quilt,"],
    [
      "0,shell,PBI,A,118,66",
      "1,shell,PBI,B,{chest_of_b},64",
      "2,shell,PBI,C,118,66",
      "3,shell,PBI,D,110,64",
      "4,liner,quilt,A,105,62",
    ],
  )
}

const ring: List<Coat> = [
  Coat { shell: 3, liner: 4 },
  Coat { shell: 0 },
  Coat { shell: 1 },
  Coat { shell: 2 },
]

test "a ring of four labels becomes two switches" {
  batch = crossed_shells(110)
  var coats = copy ring
  expect partner(batch, coats, each(0..4), :shell) is none
  untangle(batch, edit coats)
  expect [0, 1, 2, 3].all(order => partner(batch, coats, order, :shell) is not none)
  expect partner(batch, coats, 0, :liner) is none
}

test "a switch isn't brought out at the cost of a coat" {
  batch = crossed_shells(109)
  var coats = copy ring
  untangle(batch, edit coats)
  expect coats[0] == ring[0]
  expect plan.audit(batch, coats) is not none
}

test "a switch isn't brought out at the cost of a rework" {
  batch = Batch {
    ..crossed_shells(109),
    rework: [Leeways { liner: Leeway { shorten: 1 } }, Leeways {}],
  }

  var coats = copy ring
  expect can_take(batch, coats[0], 0, 1)
  untangle(batch, edit coats)
  expect coats[0] == ring[0]
}
