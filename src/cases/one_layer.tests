// Alterations that are for just one layer.
import server/scenarios
import ../main { expect_all_clear, expect_mistake, expect_work }
import ../samples { Maker }

// The gaps have room to alter just one layer.
const roomy = Maker {
  allowances: ["sleeve,0.25,0.25,0.25,2", "back length,0.5,0.5,0.5,3.5"],
  chart: ["42,shell,34,32", "42,liner,33,30"],
}

test "coats with just one layer altered, or each by its own amount, ship" with scenarios {
  files = roomy.files(
    [
      "A,42,PBI,Glide,liner sleeve -0.75",
      "B,42,PBI,Glide,SHELL  Back Length +1; sleeve +1",
      "C,42,PBI,Glide,shell sleeve +1.5; liner sleeve +1",
    ],
    [
      "S1,shell,PBI,A,34,32", "L1,liner,Glide,A,32.25,30", "S2,shell,PBI,B,35,33",
      "L2,liner,Glide,B,34,30", "S3,shell,PBI,C,35.5,32", "L3,liner,Glide,C,34,30",
    ],
  )
  expect_all_clear(files, """
    3 orders: 3 ready to ship, 0 ready after relabeling, 0 waiting for a remake

    READY TO SHIP
      Order  Size  Shell  Liner
      A      42    S1     L1
      B      42    S2     L2
      C      42    S3     L3

    """)
}

test "a measurement whose name begins with a layer reads as it did" with scenarios {
  maker = Maker {
    allowances: ["cuff,0.25,0.25,0,2", "liner cuff,0.25,0.25,0,2"],
    chart: ["42,shell,10,12", "42,liner,9,11"],
  }

  files = maker.files(
    ["A,42,PBI,Glide,liner cuff +1", "B,42,PBI,Glide,shell liner cuff +0.75"],
    [
      "S1,shell,PBI,A,10,13", "L1,liner,Glide,A,9,12", "S2,shell,PBI,B,10,12.75",
      "L2,liner,Glide,B,9,11",
    ],
  )

  expect_all_clear(files, """
    2 orders: 2 ready to ship, 0 ready after relabeling, 0 waiting for a remake

    READY TO SHIP
      Order  Size  Shell  Liner
      A      42    S1     L1
      B      42    S2     L2

    """)
}

test "a layer that's altered twice, or can't fit the other, stops the run" with scenarios {
  (alterations, message) = each(
    ("sleeve +1; liner sleeve +0.5", "liner sleeve is altered twice"),
    ("liner sleeve -0.25; Liner sleeve -0.25", "Liner sleeve is altered twice"),
    ("liner sleeve +2", "the alterations leave a sleeve gap of -1, and the allowance is 0.25 to 2"),
  )
  files = roomy.files(
    ["A,42,PBI,Glide,", "B,42,PBI,Glide,{alterations}"],
    ["S1,shell,PBI,A,34,32", "L1,liner,Glide,A,33,30"],
  )
  expect_mistake(files, "orders.csv, line 3: {message}")
}

test "a liner is blamed for omitting the liner's alteration, and a shell isn't" with scenarios {
  files = roomy.files(
    ["A,42,PBI,Glide,liner sleeve -0.75", "B,42,Nomex,Quilt,liner sleeve -0.75"],
    [
      "S1,shell,PBI,A,34,32", "L1,liner,Glide,A,33,30", "S2,shell,Nomex,B,33.25,32",
      "L2,liner,Quilt,B,32.25,30",
    ],
  )
  expect_work(files, """
    2 orders: 0 ready to ship, 0 ready after relabeling, 2 waiting for a remake

    REMAKE
      A: new liner, size 42 in Glide, to fit shell S1
        make it to sleeve 32 to 32.5, back length 29.5 to 30.5
        liner L1: sleeve is 33, and A needs 32 to 32.5: the -0.75 alteration looks omitted
      B: new shell, size 42 in Nomex, to fit liner L2
        make it to sleeve 33.75 to 34.25, back length 31.5 to 32.5
        shell S2: sleeve is 33.25, and B needs 33.75 to 34.25

    SET ASIDE
      liner L1, labeled A
        sleeve is 33, and A needs 32 to 32.5: the -0.75 alteration looks omitted
        it meets no other order
      shell S2, labeled B
        sleeve is 33.25, and B needs 33.75 to 34.25
        it meets no other order

    """)
}

test "each layer is blamed for its own amount, and remade to its own length" with scenarios {
  files = roomy.files(
    ["A,42,PBI,Glide,shell sleeve +1.5; liner sleeve +0.75"],
    ["S1,shell,PBI,A,34,32", "L1,liner,Glide,A,33,30"],
  )
  expect_work(files, """
    1 order: 0 ready to ship, 0 ready after relabeling, 1 waiting for a remake

    REMAKE
      A: new shell, size 42 in PBI, to fit the new liner
        make it to sleeve 35.25 to 35.625, back length 31.5 to 32.5
        shell S1: sleeve is 34, and A needs 35.25 to 35.75: the +1.5 alteration looks omitted
      A: new liner, size 42 in Glide, to fit the new shell
        make it to sleeve 33.625 to 34, back length 29.5 to 30.5
        liner L1: sleeve is 33, and A needs 33.5 to 34: the +0.75 alteration looks omitted

    SET ASIDE
      shell S1, labeled A
        sleeve is 34, and A needs 35.25 to 35.75: the +1.5 alteration looks omitted
        it meets no other order
      liner L1, labeled A
        sleeve is 33, and A needs 33.5 to 34: the +0.75 alteration looks omitted
        it meets no other order

    """)
}

test "a relabeling goes by each layer's own intended lengths" with scenarios {
  files = roomy.files(
    ["A,42,PBI,Glide,shell back length +1.25", "B,42,PBI,Glide,liner sleeve -0.75"],
    [
      "S1,shell,PBI,A,34,33.25", "L1,liner,Glide,A,32.25,30", "S2,shell,PBI,B,34,32",
      "L2,liner,Glide,B,33,30",
    ],
  )
  expect_work(files, """
    2 orders: 0 ready to ship, 2 ready after relabeling, 0 waiting for a remake

    RELABEL
      liner L2, labeled B: relabel as A
        its label looks switched with that of liner L1
        sleeve is 33, and B needs 32 to 32.5
      liner L1, labeled A: relabel as B
        its label looks switched with that of liner L2
        sleeve is 32.25, and A needs 32.75 to 33.25

    READY TO SHIP AFTER RELABELING
      Order  Size  Shell  Liner
      A      42    S1     L2
      B      42    S2     L1

    """)
}

test "a rework goes by each layer's own intended lengths" with scenarios {
  files = roomy.files(
    ["A,42,PBI,Glide,liner sleeve -0.75; shell back length -1"],
    ["S1,shell,PBI,A,34.25,32", "L1,liner,Glide,A,33,30"],
    rework: ["liner,sleeve,2,0", "shell,back length,1.25,0"],
  )
  expect_work(files, """
    1 order: 0 ready to ship, 0 ready after relabeling, 1 waiting for rework, 0 waiting for a remake

    REWORK
      A: shell S1, to fit liner L1
        shorten back length from 32 to between 30.75 and 31.5
        back length is 32, and A needs 30.5 to 31.5: the -1 alteration looks omitted
      A: liner L1, to fit shell S1
        shorten sleeve from 33 to between 32.25 and 32.5
        sleeve is 33, and A needs 32 to 32.5: the -0.75 alteration looks omitted

    """)
}
