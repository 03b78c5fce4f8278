// Which order gets each piece, and what's said of the pieces that are left.
import server/scenarios
import ../main { expect_work }
import ../samples { inches }

test "of two pairs that pass, the coat is the nearer, even if that costs a remake" with scenarios {
  files = inches.files(
    ["A,42,PBI,Glide,", "B,42,PBI,Glide,chest +0.5"],
    [
      "S1,shell,PBI,A,49.75,34,32", "S2,shell,PBI,A,50.125,34,32", "LA,liner,Glide,A,48,33.25,30",
      "LB,liner,Glide,B,48.5,33.25,30",
    ],
  )
  expect_work(files, """
    2 orders: 1 ready to ship, 0 ready after relabeling, 1 waiting for a remake

    READY TO SHIP
      Order  Size  Shell  Liner
      A      42    S2     LA

    REMAKE
      B: new shell, size 42 in PBI, to fit liner LB
        make it to chest 50 to 51, sleeve 33.75 to 34.5, back length 31.5 to 32.5
        no shell was inspected with this label

    SET ASIDE
      shell S1, labeled A
        it meets A, but A has shell S2
        it meets no other order

    """)
}
