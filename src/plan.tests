import ./samples { batch_of }

// A passes as it's labeled. B and C are the same coat as A, and have no pieces of their own.
fn accepts(coats: [Coat]) -> Bool {
  batch = batch_of(
    ["A,M,PBI,quilt,", "B,M,PBI,quilt,", "C,M,PBI,quilt,"],
    [
      "0,shell,PBI,A,110,64",
      "1,liner,quilt,A,104,62",
      "2,shell,PBI,,109,64",
      "3,liner,quilt,,104,62",
      "wide,liner,quilt,,105,62",
      "nomex,shell,Nomex,B,110,64",
      "large,shell,PBI,B,118,66",
      "stranger,shell,PBI,Z,110,64",
    ],
  )
  audit(batch, coats) is not none
}

const passing = Coat { shell: 0, liner: 1 }

test "the audit accepts whole coats and halves" {
  expect accepts([passing, Coat { shell: 2, liner: 3 }, Coat { liner: 4 }])
  expect accepts([passing, Coat {}, Coat {}])
}

test "the audit refuses layers that don't fit each other" {
  expect not accepts([passing, Coat { shell: 2, liner: 4 }, Coat {}])
}

test "the audit refuses a shell of the wrong layer, fabric, size or batch, or one that isn't there" {
  expect not accepts([passing, Coat { shell: each(3, 5, 6, 7, 8) }, Coat {}])
}

test "the audit refuses a piece that's used twice" {
  expect not accepts([passing, Coat { shell: 2 }, Coat { shell: 2 }])
  expect not accepts([passing, Coat {}, Coat { liner: 1 }])
}

test "the audit refuses to break up a coat that passes" {
  expect not accepts([Coat { shell: 2, liner: 1 }, Coat { shell: 0, liner: 3 }, Coat {}])
}

test "the audit refuses a plan that leaves out an order" { expect not accepts([passing, Coat {}]) }

// B is the same coat as A, and a liner's sleeve may lose up to 2. Returns none if the audit
// refuses.
fn statuses(coats: [Coat]) -> List<Status>? {
  batch = batch_of(
    ["A,M,PBI,quilt,", "B,M,PBI,quilt,"],
    [
      "0,shell,PBI,,110,63.5",
      "long,liner,quilt,A,104,64",
      "misfit,liner,quilt,A,104,63",
      "too long,liner,quilt,A,104,65",
      "wool,liner,wool,A,104,64",
    ],
    rework: ["liner,sleeve,2,0"],
  )
  plan = try audit(batch, coats)
  [plan.status(0), plan.status(1)]
}

test "a coat whose reading or gap can be mended waits for rework, unless it lacks a layer too" {
  expect statuses([Coat { shell: 0, liner: each(1, 2) }, Coat {}])?.first() == :waiting_for_rework
  expect statuses([Coat { liner: each(1, 3) }, Coat {}])?.first() == :waiting_for_remake
}

test "the audit refuses rework past the limits, in another fabric, or for another order" {
  expect statuses([Coat { shell: 0, liner: each(3, 4) }, Coat {}]) is none
  expect statuses([Coat {}, Coat { shell: 0, liner: each(1, 2) }]) is none
}
