import ./samples { batch_of }

test "a coat passes only with two pieces under its own label" {
  batch = batch_of(
    ["A,M,PBI,quilt,", "B,M,PBI,quilt,", "C,M,PBI,quilt,"],
    [
      "SA,shell,PBI,A,110,64", "LA,liner,quilt,A,104,62", "SB,shell,PBI,B,110,64",
      "L,liner,quilt,,104,62",
    ],
  )
  expect pieces_by_label(batch) == [[0, 1], [2], []]
  expect passing_coats(batch) == [Pair { shell: 0, liner: 1 }, none, none]
}

test "of two shells with one label, the coat has the one nearer its order" {
  near = "near,shell,PBI,A,110,64"
  far = "far,shell,PBI,A,109,65"
  liner = "L,liner,quilt,A,104,62"
  expect passing_coats(batch_of(["A,M,PBI,quilt,"], [near, far, liner]))
    == [Pair { shell: 0, liner: 2 }]
  expect passing_coats(batch_of(["A,M,PBI,quilt,"], [far, near, liner]))
    == [Pair { shell: 1, liner: 2 }]
}

test "a rejected piece doesn't hide its replacement" {
  batch = batch_of(
    ["A,M,PBI,quilt,sleeve +3"],
    ["old,shell,PBI,A,110,64", "new,shell,PBI,A,110,67", "L,liner,quilt,A,104,65"],
  )
  expect passing_coats(batch) == [Pair { shell: 1, liner: 2 }]
}
