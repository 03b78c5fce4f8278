// Which order gets each piece, and what's said of the pieces that are left.
import server/scenarios
import ../main { expect_work }
import ../samples { chest_and_sleeve, inches }

test "of two pairs that pass, the coat is the nearer, even if that costs a remake" with scenarios {
  files = inches.files(
    ["A,42,PBI,Glide,", "B,42,PBI,Glide,chest +0.5"],
    [
      "S1,shell,PBI,A,49.75,34,32", "S2,shell,PBI,A,50.125,34,32", "LA,liner,Glide,A,48,33.25,30",
      "LB,liner,Glide,B,48.5,33.25,30",
    ],
  )
  expect_work(files, """
    2 orders: 1 ready to ship, 0 ready after relabeling, 1 waiting for a remake

    READY TO SHIP
      Order  Size  Shell  Liner
      A      42    S2     LA

    REMAKE
      B: new shell, size 42 in PBI, to fit liner LB
        make it to chest 50 to 51, sleeve 33.75 to 34.5, back length 31.5 to 32.5
        no shell was inspected with this label

    SET ASIDE
      shell S1, labeled A
        it meets A, but A has shell S2
        it meets no other order

    """)
}

test "a piece with an unknown label is set aside, and names three orders that it would meet"
    with scenarios {
  files = chest_and_sleeve.files(
    ["A,42,PBI,Glide,", "B,42,PBI,Glide,", "C,42,PBI,Glide,", "D,42,PBI,Glide,"],
    [
      "SA,shell,PBI,A,50,34", "LA,liner,Glide,A,48,33.25", "SB,shell,PBI,B,50,34",
      "LB,liner,Glide,B,48,33.25", "SC,shell,PBI,C,50,34", "LC,liner,Glide,C,48,33.25",
      "LD,liner,Glide,D,48,33.25", "SZ,shell,PBI,Z,50,34",
    ],
  )
  expect_work(files, """
    4 orders: 3 ready to ship, 0 ready after relabeling, 1 waiting for a remake

    READY TO SHIP
      Order  Size  Shell  Liner
      A      42    SA     LA
      B      42    SB     LB
      C      42    SC     LC

    REMAKE
      D: new shell, size 42 in PBI, to fit liner LD
        make it to chest 49.5 to 50.5, sleeve 33.75 to 34.5
        no shell was inspected with this label

    SET ASIDE
      shell SZ, labeled Z
        no order here has that name; blank the label to let the piece be used
        it would meet D, but may belong to another batch
        it would meet A, but A has shell SA
        it would meet B, but B has shell SB
        it would meet 1 more order

    """)
}

test "a liner that doesn't fit its shell gives way to a spare that does" with scenarios {
  files = chest_and_sleeve.files(
    ["A,42,PBI,Glide,"],
    ["S1,shell,PBI,A,49.5,34.5", "L1,liner,Glide,A,48.5,33", "L2,liner,Glide,,47.75,33.5"],
  )
  expect_work(files, """
    1 order: 0 ready to ship, 1 ready after relabeling, 0 waiting for a remake

    RELABEL
      liner L2, with no label: relabel as A

    READY TO SHIP AFTER RELABELING
      Order  Size  Shell  Liner
      A      42    S1     L2

    SET ASIDE
      liner L1, labeled A
        it meets A, but doesn't fit shell S1 (chest gap 1, allowed 1.5 to 2.5; sleeve gap 1.5, allowed 0.25 to 1.25)
        it meets no other order

    """)
}

test "a good piece leaves its own order to complete another coat" with scenarios {
  files = chest_and_sleeve.files(
    ["A,42,PBI,Glide,", "B,42,PBI,Quilt,"],
    ["S1,shell,PBI,A,50,34", "L2,liner,Quilt,B,48,33.25"],
  )
  expect_work(files, """
    2 orders: 0 ready to ship, 1 ready after relabeling, 1 waiting for a remake

    RELABEL
      shell S1, labeled A: relabel as B
        it meets A, but is of more use to B

    READY TO SHIP AFTER RELABELING
      Order  Size  Shell  Liner
      B      42    S1     L2

    REMAKE
      A: new shell, size 42 in PBI, to fit the new liner
        make it to chest 49.75 to 50.25, sleeve 33.75 to 34.25
        shell S1: it meets A, but is of more use to B
      A: new liner, size 42 in Glide, to fit the new shell
        make it to chest 47.75 to 48.25, sleeve 33 to 33.5
        no liner was inspected with this label

    """)
}
