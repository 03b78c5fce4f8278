import ./samples { batch_of }

fn tally_of(coats: [Coat]) -> Tally {
  batch = batch_of(
    ["A,M,PBI,quilt,", "B,M,PBI,quilt,"],
    ["0,shell,PBI,A,110,64", "1,liner,quilt,B,104,62", "2,shell,PBI,,110,64"],
  )
  of(batch, coats)
}

test "a blank label and another order's both count as relabelings" {
  expect tally_of([Coat { shell: 2, liner: 1 }, Coat {}])
    == Tally { waiting: 1, remakes: 2, relabelings: 2 }
  expect tally_of([Coat { shell: 0 }, Coat { liner: 1 }]) == Tally { waiting: 2, remakes: 2 }
}

test "a coat outweighs a remake, a remake a rework, and a rework a relabeling" {
  expect Tally { waiting: 1, remakes: 9, relabelings: 9 } < Tally { waiting: 2 }
  expect Tally { remakes: 1, reworks: 9, relabelings: 9 } < Tally { remakes: 2 }
  expect Tally { reworks: 1, relabelings: 9 } < Tally { reworks: 2 }
}
