// Which pieces are reworked, and to what lengths.
import server/scenarios
import ../main { expect_all_clear, expect_mistake, expect_work }
import ../samples { chest_and_sleeve }

test "a sleeve is shortened as far as its limit, and remade if that's not enough" with scenarios {
  files = chest_and_sleeve.files(
    [
      "A,42,PBI,Glide,",
      "B,42,PBI,Glide,sleeve -1.5",
      "C,46,PBI,Glide,sleeve -2.5",
      "D,46,Nomex,Quilt,sleeve -2.5",
    ],
    [
      "S1,shell,PBI,A,50.25,34.25", "L1,liner,Glide,A,48,33.25", "S2,shell,PBI,B,50,32.5",
      "L2,liner,Glide,B,48,33.25", "S3,shell,PBI,C,54,32.5", "L3,liner,Glide,C,52,34.25",
      "S4,shell,Nomex,D,54,32.5", "L4,liner,Quilt,D,52,34.375",
    ],
    rework: ["liner,sleeve,2,0"],
  )
  expect_work(files, """
    4 orders: 1 ready to ship, 0 ready after relabeling, 2 waiting for rework, 1 waiting for a remake

    READY TO SHIP
      Order  Size  Shell  Liner
      A      42    S1     L1

    REWORK
      B: liner L2, to fit shell S2
        shorten sleeve from 33.25 to between 31.5 and 32.25
        sleeve is 33.25, and B needs 31.5 to 32.25: the -1.5 alteration looks omitted
      C: liner L3, to fit shell S3
        shorten sleeve from 34.25 to between 32.25 and 32.25
        sleeve is 34.25, and C needs 31.5 to 32.25: the -2.5 alteration looks omitted

    REMAKE
      D: new liner, size 46 in Quilt, to fit shell S4
        make it to chest 51.5 to 52.5, sleeve 31.5 to 32.25
        liner L4: sleeve is 34.375, and D needs 31.5 to 32.25: the -2.5 alteration looks omitted

    SET ASIDE
      liner L4, labeled D
        sleeve is 34.375, and D needs 31.5 to 32.25: the -2.5 alteration looks omitted
        it meets no other order

    """)
}

test "a gap is mended in the liner if that will do, or else in the shell alone" with scenarios {
  files = chest_and_sleeve.files(
    ["A,42,PBI,Glide,", "B,42,Nomex,Quilt,", "C,46,PBI,Glide,"],
    [
      "S1,shell,PBI,A,50,33.75", "L1,liner,Glide,A,48,33.75", "S2,shell,Nomex,B,49.5,34",
      "L2,liner,Quilt,B,48.5,33.25", "S3,shell,PBI,C,53.5,34.75", "L3,liner,Glide,C,52.5,34.75",
    ],
    rework: ["shell,chest,0,0.75", "shell,sleeve,1,0.5", "liner,sleeve,1,0"],
  )
  expect_work(files, """
    3 orders: 0 ready to ship, 0 ready after relabeling, 3 waiting for rework, 0 waiting for a remake

    REWORK
      A: liner L1, to fit shell S1
        shorten sleeve from 33.75 to between 33 and 33.5
      B: shell S2, to fit liner L2
        lengthen chest from 49.5 to between 50 and 50.25
      C: shell S3, to fit liner L3
        lengthen chest from 53.5 to between 54 and 54.25
        lengthen sleeve from 34.75 to between 35 and 35.25

    """)
}

test "two layers reworked in one measurement share the gap's room" with scenarios {
  files = chest_and_sleeve.files(
    ["A,42,PBI,Glide,sleeve -1.5", "B,42,Nomex,Quilt,sleeve -2.5"],
    [
      "L2,liner,Quilt,B,48,32.5", "S2,shell,Nomex,B,50,33.875", "S1,shell,PBI,A,50,34",
      "L1,liner,Glide,A,48,33.25",
    ],
    rework: ["shell,sleeve,2,0", "liner,sleeve,2,0"],
  )
  expect_work(files, """
    2 orders: 0 ready to ship, 0 ready after relabeling, 2 waiting for rework, 0 waiting for a remake

    REWORK
      A: shell S1, to fit liner L1
        shorten sleeve from 34 to between 32.375 and 32.875
        sleeve is 34, and A needs 32.25 to 33: the -1.5 alteration looks omitted
      A: liner L1, to fit shell S1
        shorten sleeve from 33.25 to between 31.625 and 32.125
        sleeve is 33.25, and A needs 31.5 to 32.25: the -1.5 alteration looks omitted
      B: shell S2, to fit liner L2
        shorten sleeve from 33.875 to between 31.875 and 31.9375
        sleeve is 33.875, and B needs 31.25 to 32: the -2.5 alteration looks omitted
      B: liner L2, to fit shell S2
        shorten sleeve from 32.5 to between 30.6875 and 31.25
        sleeve is 32.5, and B needs 30.5 to 31.25

    """)
}

test "a rework and a remake in one measurement share the gap's room, and wait for the remake"
    with scenarios {
  files = chest_and_sleeve.files(
    ["A,42,PBI,Glide,sleeve -1.5", "B,46,PBI,Glide,"],
    ["S1,shell,PBI,A,50.25,34", "L1,liner,Glide,A,46,31.75", "L2,liner,Glide,B,52,36.2499"],
    rework: ["shell,sleeve,2,0", "liner,sleeve,2,0"],
  )
  expect_work(files, """
    2 orders: 0 ready to ship, 0 ready after relabeling, 0 waiting for rework, 2 waiting for a remake

    REWORK
      A: shell S1, to fit the new liner
        shorten sleeve from 34 to between 32.375 and 32.875
        sleeve is 34, and A needs 32.25 to 33: the -1.5 alteration looks omitted
      B: liner L2, to fit the new shell
        shorten sleeve from 36.2499 to between 34.2499 and 34.625
        sleeve is 36.2499, and B needs 34 to 34.75

    REMAKE
      A: new liner, size 42 in Glide, to fit shell S1
        make it to chest 47.75 to 48.5, sleeve 31.625 to 32.125
        liner L1: chest is 46, and A needs 47.5 to 48.5
      B: new shell, size 46 in PBI, to fit liner L2
        make it to chest 53.5 to 54.5, sleeve 34.875 to 35.4999
        no shell was inspected with this label

    SET ASIDE
      liner L1, labeled A
        chest is 46, and A needs 47.5 to 48.5
        it meets no other order

    """)
}

test "a switch comes before rework, and no piece is reworked in another fabric or without its label"
    with scenarios {
  files = chest_and_sleeve.files(
    ["A,42,PBI,Glide,sleeve +1", "B,42,PBI,Glide,", "C,46,PBI,Glide,", "D,46,Nomex,Quilt,"],
    [
      "S1,shell,PBI,A,50,34", "L1,liner,Glide,A,48,34.25", "S2,shell,PBI,B,50,35",
      "L2,liner,Glide,B,48,33.25", "S3,shell,Armor,C,54,36", "L3,liner,Glide,C,52,34.25",
      "S4,shell,Nomex,,54,36", "L4,liner,Quilt,D,52,34.25",
    ],
    rework: ["shell,sleeve,2,1"],
  )
  expect_work(files, """
    4 orders: 0 ready to ship, 2 ready after relabeling, 0 waiting for rework, 2 waiting for a remake

    RELABEL
      shell S2, labeled B: relabel as A
        its label looks switched with that of shell S1
        sleeve is 35, and B needs 33.75 to 34.5
      shell S1, labeled A: relabel as B
        its label looks switched with that of shell S2
        sleeve is 34, and A needs 34.75 to 35.5

    READY TO SHIP AFTER RELABELING
      Order  Size  Shell  Liner
      A      42    S2     L1
      B      42    S1     L2

    REMAKE
      C: new shell, size 46 in PBI, to fit liner L3
        make it to chest 53.5 to 54.5, sleeve 34.75 to 35.5
        shell S3: the fabric is Armor, and C needs PBI
        shell S3: sleeve is 36, and C needs 34.75 to 35.5
      D: new shell, size 46 in Nomex, to fit liner L4
        make it to chest 53.5 to 54.5, sleeve 34.75 to 35.5
        no shell was inspected with this label

    SET ASIDE
      shell S3, labeled C
        the fabric is Armor, and C needs PBI
        sleeve is 36, and C needs 34.75 to 35.5
        it meets no other order
      shell S4, with no label
        it meets no other order

    """)
}

test "a spare piece goes where rework can't help" with scenarios {
  files = chest_and_sleeve.files(
    ["A,42,PBI,Glide,", "B,42,Nomex,Glide,"],
    [
      "S1,shell,PBI,A,50,34", "L1,liner,Glide,A,48,34.5", "S2,shell,Nomex,B,50,35",
      "L2,liner,Glide,B,46,33.25", "L3,liner,Glide,,48,33.5",
    ],
    rework: ["shell,sleeve,2,0", "liner,sleeve,2,0"],
  )
  expect_work(files, """
    2 orders: 0 ready to ship, 0 ready after relabeling, 2 waiting for rework, 0 waiting for a remake

    RELABEL
      liner L3, with no label: relabel as B

    REWORK
      A: liner L1, to fit shell S1
        shorten sleeve from 34.5 to between 33 and 33.75
        sleeve is 34.5, and A needs 33 to 33.75
      B: shell S2, to fit liner L3
        shorten sleeve from 35 to between 33.75 and 34.5
        sleeve is 35, and B needs 33.75 to 34.5

    SET ASIDE
      liner L2, labeled B
        chest is 46, and B needs 47.5 to 48.5
        it meets no other order

    """)
}

test "with nothing to rework, the first line still has four counts" with scenarios {
  files = chest_and_sleeve.files(
    ["A,42,PBI,Glide,"],
    ["S1,shell,PBI,A,50.5,34.5", "L1,liner,Glide,A,48,33.25"],
    rework: ["shell,sleeve,2,0", "liner,sleeve,2,0"],
  )
  expect_all_clear(files, """
    1 order: 1 ready to ship, 0 ready after relabeling, 0 waiting for rework, 0 waiting for a remake

    READY TO SHIP
      Order  Size  Shell  Liner
      A      42    S1     L1

    """)
}

test "a mistake in the rework file is reported by its line, and nothing is cleared" with scenarios {
  files = chest_and_sleeve.files(
    ["A,42,PBI,Glide,"],
    ["S1,shell,PBI,A,50.5,34.5", "L1,liner,Glide,A,48,33.25"],
    rework: ["shell,sleeve,2,0", "liner,sleeve,2,0", "Shell,Sleeve,1,0.5"],
  )
  expect_mistake(files, "rework.csv, line 4: shell Sleeve is listed twice")
}
