// When an alteration looks omitted.
import server/scenarios
import ../main { expect_work }
import ../samples { inches }

test "an omitted alteration is only blamed where it explains every fault" with scenarios {
  files = inches.files(
    [
      "A,42,PBI,Glide,sleeve +2; back length -2",
      "B,46,PBI,Glide,sleeve +2",
      "C,50,Nomex,Glide,sleeve -1",
    ],
    [
      "SA,shell,PBI,A,50,34,32", "LA,liner,Glide,A,48,35.25,28", "SB,shell,PBI,B,54.625,35,32",
      "LB,liner,Glide,B,52,36.25,30", "SC,shell,PBI,C,58,36,35", "LC,liner,Glide,C,56,34.25,33",
    ],
  )
  expect_work(files, """
    3 orders: 0 ready to ship, 0 ready after relabeling, 3 waiting for a remake

    REMAKE
      A: new shell, size 42 in PBI, to fit liner LA
        make it to chest 49.5 to 50.5, sleeve 35.75 to 36.5, back length 29.5 to 30.5
        shell SA: sleeve is 34, and A needs 35.75 to 36.5: the +2 alteration looks omitted
        shell SA: back length is 32, and A needs 29.5 to 30.5: the -2 alteration looks omitted
      B: new shell, size 46 in PBI, to fit liner LB
        make it to chest 53.5 to 54.5, sleeve 36.75 to 37.5, back length 31.5 to 32.5
        shell SB: chest is 54.625, and B needs 53.5 to 54.5
        shell SB: sleeve is 35, and B needs 36.75 to 37.5
      C: new shell, size 50 in Nomex, to fit liner LC
        make it to chest 57.5 to 58.5, sleeve 34.75 to 35.5, back length 34.5 to 35.5
        shell SC: the fabric is PBI, and C needs Nomex
        shell SC: sleeve is 36, and C needs 34.75 to 35.5

    SET ASIDE
      shell SA, labeled A
        sleeve is 34, and A needs 35.75 to 36.5: the +2 alteration looks omitted
        back length is 32, and A needs 29.5 to 30.5: the -2 alteration looks omitted
        it meets no other order
      shell SB, labeled B
        chest is 54.625, and B needs 53.5 to 54.5
        sleeve is 35, and B needs 36.75 to 37.5
        it meets no other order
      shell SC, labeled C
        the fabric is PBI, and C needs Nomex
        sleeve is 36, and C needs 34.75 to 35.5
        it meets no other order

    """)
}

test "a switched piece of another size isn't blamed for an omitted alteration" with scenarios {
  files = inches.files(
    ["A,42,PBI,Glide,", "B,46,PBI,Glide,back length +3"],
    [
      "SA,shell,PBI,B,50,34,32", "LA,liner,Glide,A,48,33.25,30", "SB,shell,PBI,A,54,35,35",
      "LB,liner,Glide,B,52,34.25,33",
    ],
  )
  expect_work(files, """
    2 orders: 0 ready to ship, 2 ready after relabeling, 0 waiting for a remake

    RELABEL
      shell SA, labeled B: relabel as A
        its label looks switched with that of shell SB
        chest is 50, and B needs 53.5 to 54.5
        sleeve is 34, and B needs 34.75 to 35.5
        back length is 32, and B needs 34.5 to 35.5
      shell SB, labeled A: relabel as B
        its label looks switched with that of shell SA
        chest is 54, and A needs 49.5 to 50.5
        sleeve is 35, and A needs 33.75 to 34.5
        back length is 35, and A needs 31.5 to 32.5

    READY TO SHIP AFTER RELABELING
      Order  Size  Shell  Liner
      A      42    SA     LA
      B      46    SB     LB

    """)
}

test "a switched piece isn't blamed, even if an omitted alteration would explain it"
    with scenarios {
  files = inches.files(
    ["A,42,PBI,Glide,", "B,42,PBI,Glide,sleeve +2"],
    [
      "SA,shell,PBI,B,50,34,32", "LA,liner,Glide,A,48,33.25,30", "SB,shell,PBI,A,50,36,32",
      "LB,liner,Glide,B,48,35.25,30",
    ],
  )
  expect_work(files, """
    2 orders: 0 ready to ship, 2 ready after relabeling, 0 waiting for a remake

    RELABEL
      shell SA, labeled B: relabel as A
        its label looks switched with that of shell SB
        sleeve is 34, and B needs 35.75 to 36.5
      shell SB, labeled A: relabel as B
        its label looks switched with that of shell SA
        sleeve is 36, and A needs 33.75 to 34.5

    READY TO SHIP AFTER RELABELING
      Order  Size  Shell  Liner
      A      42    SA     LA
      B      42    SB     LB

    """)
}
