// Which plain switches are made.
import server/scenarios { run_command }
import ../main { arguments, expect_work, with_files }
import ../samples { Maker, chest_and_sleeve, inches }

test "a plain switch of shells is made, though a third order's shell would do as well"
    with scenarios {
  files = inches.files(
    ["A,42,PBI,Glide,", "B,46,PBI,Glide,", "C,42,PBI,Glide,sleeve +2"],
    [
      "SA,shell,PBI,B,50,34,32", "LA,liner,Glide,A,48,33.25,30", "SB,shell,PBI,A,54,35,32",
      "LB,liner,Glide,B,52,34.25,30", "SC,shell,PBI,C,50,34,32", "LC,liner,Glide,C,48,35.25,30",
    ],
  )
  expect_work(files, """
    3 orders: 0 ready to ship, 2 ready after relabeling, 1 waiting for a remake

    RELABEL
      shell SA, labeled B: relabel as A
        its label looks switched with that of shell SB
        chest is 50, and B needs 53.5 to 54.5
        sleeve is 34, and B needs 34.75 to 35.5
      shell SB, labeled A: relabel as B
        its label looks switched with that of shell SA
        chest is 54, and A needs 49.5 to 50.5
        sleeve is 35, and A needs 33.75 to 34.5

    READY TO SHIP AFTER RELABELING
      Order  Size  Shell  Liner
      A      42    SA     LA
      B      46    SB     LB

    REMAKE
      C: new shell, size 42 in PBI, to fit liner LC
        make it to chest 49.5 to 50.5, sleeve 35.75 to 36.5, back length 31.5 to 32.5
        shell SC: sleeve is 34, and C needs 35.75 to 36.5: the +2 alteration looks omitted

    SET ASIDE
      shell SC, labeled C
        sleeve is 34, and C needs 35.75 to 36.5: the +2 alteration looks omitted
        it would meet A, but A has shell SA

    """)
}

test "a plain switch of liners is made, and the third liner goes where it's needed" with scenarios {
  files = inches.files(
    ["A,42,PBI,Glide,", "B,46,PBI,Glide,", "C,42,PBI,Glide,sleeve +2", "D,42,Nomex,Glide,"],
    [
      "SA,shell,PBI,A,50,34,32", "LA,liner,Glide,B,48,33.25,30", "SB,shell,PBI,B,54,35,32",
      "LB,liner,Glide,A,52,34.25,30", "SC,shell,PBI,C,50,36,32", "LC,liner,Glide,C,48,33.25,30",
      "SD,shell,Nomex,D,50,34,32",
    ],
  )
  expect_work(files, """
    4 orders: 0 ready to ship, 3 ready after relabeling, 1 waiting for a remake

    RELABEL
      liner LA, labeled B: relabel as A
        its label looks switched with that of liner LB
        chest is 48, and B needs 51.5 to 52.5
        sleeve is 33.25, and B needs 34 to 34.75
      liner LB, labeled A: relabel as B
        its label looks switched with that of liner LA
        chest is 52, and A needs 47.5 to 48.5
        sleeve is 34.25, and A needs 33 to 33.75
      liner LC, labeled C: relabel as D
        sleeve is 33.25, and C needs 35 to 35.75: the +2 alteration looks omitted

    READY TO SHIP AFTER RELABELING
      Order  Size  Shell  Liner
      A      42    SA     LA
      B      46    SB     LB
      D      42    SD     LC

    REMAKE
      C: new liner, size 42 in Glide, to fit shell SC
        make it to chest 47.5 to 48.5, sleeve 35 to 35.75, back length 29.5 to 30.5
        liner LC: sleeve is 33.25, and C needs 35 to 35.75: the +2 alteration looks omitted

    """)
}

test "a plain switch isn't made at the cost of a coat" with scenarios {
  files = inches.files(
    [
      "A,42,PBI,Glide,",
      "B,46,PBI,Glide,",
      "C,42,PBI,Glide,sleeve +2",
      "D,42,PBI,Glide,sleeve +0.5",
    ],
    [
      "SA,shell,PBI,B,50,34.5,32", "LA,liner,Glide,A,48,33.25,30", "SB,shell,PBI,A,54,35,32",
      "LB,liner,Glide,B,52,34.25,30", "SC,shell,PBI,C,50,34,32", "LC,liner,Glide,C,48,35.25,30",
      "LD,liner,Glide,D,48,33.75,30",
    ],
  )
  expect_work(files, """
    4 orders: 0 ready to ship, 3 ready after relabeling, 1 waiting for a remake

    RELABEL
      shell SC, labeled C: relabel as A
        sleeve is 34, and C needs 35.75 to 36.5: the +2 alteration looks omitted
      shell SB, labeled A: relabel as B
        chest is 54, and A needs 49.5 to 50.5
        sleeve is 35, and A needs 33.75 to 34.5
      shell SA, labeled B: relabel as D
        chest is 50, and B needs 53.5 to 54.5
        sleeve is 34.5, and B needs 34.75 to 35.5

    READY TO SHIP AFTER RELABELING
      Order  Size  Shell  Liner
      A      42    SC     LA
      B      46    SB     LB
      D      42    SA     LD

    REMAKE
      C: new shell, size 42 in PBI, to fit liner LC
        make it to chest 49.5 to 50.5, sleeve 35.75 to 36.5, back length 31.5 to 32.5
        shell SC: sleeve is 34, and C needs 35.75 to 36.5: the +2 alteration looks omitted

    """)
}

test "if only the search for switches ran out, no saving is suggested" with scenarios {
  tight = Maker {
    ..chest_and_sleeve,
    allowances: ["chest,0.5,0.5,1.75,2.25", "sleeve,0.5,0.5,0.5,1"],
  }

  files = tight.files(
    [
      "O1,42,PBI,Glide,chest +1",
      "O2,42,PBI,Glide,",
      "O3,42,PBI,Glide,",
      "O4,42,PBI,Glide,",
      "O5,42,PBI,Glide,chest -0.5",
      "O6,42,PBI,Glide,chest +0.5; sleeve -0.5",
      "O7,42,PBI,Glide,",
      "O8,42,PBI,Glide,chest +0.5",
      "O9,42,PBI,Glide,chest +0.5",
      "O10,42,PBI,Glide,",
    ],
    [
      "S1,shell,PBI,O1,50.5,34", "S2,shell,PBI,O2,50.5,34", "S3,shell,PBI,O3,50.25,34.5",
      "S4,shell,PBI,O8,50.5,33.75", "S5,shell,PBI,O6,49.75,34.25", "S6,shell,PBI,O5,51,33.25",
      "S7,shell,PBI,O7,50,33.75", "S8,shell,PBI,O4,50.25,34.5", "S9,shell,PBI,O10,50.5,34",
      "S10,shell,PBI,O9,50,34.25", "L1,liner,Glide,O1,48.75,33", "L2,liner,Glide,O2,48,33",
      "L3,liner,Glide,O5,47.5,33.5", "L4,liner,Glide,O3,48.25,33.5", "L5,liner,Glide,O7,47,33.5",
      "L6,liner,Glide,O6,48,32.5", "L7,liner,Glide,O10,47.75,33.5", "L8,liner,Glide,O9,48.75,33.25",
      "L9,liner,Glide,O8,48.25,33.5", "L10,liner,Glide,O4,48,33.25",
    ],
  )

  with_files(files, () => {
    run = run_command(arguments)
    expect run.exit_code == 1 and run.stdout.count(": relabel as ") == 5
    expect run.stdout.lines()[1]
      == "The search stopped early for 8 orders. No plan is better, but a switched label may have been missed."
  })
}

test "three labels that were passed around are put right, and no switch is named" with scenarios {
  files = chest_and_sleeve.files(
    ["A,42,PBI,Glide,", "B,46,PBI,Glide,", "C,42,Nomex,Glide,"],
    [
      "SA,shell,PBI,B,50,34", "SB,shell,PBI,C,54,35", "SC,shell,Nomex,A,50,34",
      "LA,liner,Glide,A,48,33.25", "LB,liner,Glide,B,52,34.25", "LC,liner,Glide,C,48,33.25",
    ],
  )
  expect_work(files, """
    3 orders: 0 ready to ship, 3 ready after relabeling, 0 waiting for a remake

    RELABEL
      shell SA, labeled B: relabel as A
        chest is 50, and B needs 53.5 to 54.5
        sleeve is 34, and B needs 34.75 to 35.5
      shell SB, labeled C: relabel as B
        the fabric is PBI, and C needs Nomex
        chest is 54, and C needs 49.5 to 50.5
        sleeve is 35, and C needs 33.75 to 34.5
      shell SC, labeled A: relabel as C
        the fabric is Nomex, and A needs PBI

    READY TO SHIP AFTER RELABELING
      Order  Size  Shell  Liner
      A      42    SA     LA
      B      46    SB     LB
      C      42    SC     LC

    """)
}
