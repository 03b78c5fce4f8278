// Any run of spaces counts as one.
import server/scenarios
import ../input { Files }
import ../main { expect_work }
import ../samples { Maker, noted }

test "a name matches however it's spaced, but not without its space" with scenarios {
  files = Files {
    ..noted.files(
      ["F 1,42,PBI Max,Glide Ice,back  length\u{a0}+1,", "F 2,46,PBI Max,Glide Ice,,"],
      [],
    ),
    inspection: """
      piece,layer,fabric,label,sleeve,back\u{a0}length
      S1,shell,PBI\u{a0}Max,F 1,34,33
      L1,liner,Glide  Ice,F\t1,33.25,31
      S2,shell,PBIMax,F 2,35,32
      L2,liner,Glide Ice,F  2,34.25,30
      """,
  }

  expect_work(files, """
    2 orders: 1 ready to ship, 0 ready after relabeling, 1 waiting for a remake

    READY TO SHIP
      Order  Size  Shell  Liner
      F 1    42    S1     L1

    REMAKE
      F 2: new shell, size 46 in PBI Max, to fit liner L2
        make it to sleeve 34.75 to 35.5, back length 31.5 to 32.5
        shell S2: the fabric is PBIMax, and F 2 needs PBI Max

    SET ASIDE
      shell S2, labeled F 2
        the fabric is PBIMax, and F 2 needs PBI Max
        it meets no other order

    """)
}

test "a second space doesn't turn a measurement's first word into a layer" with scenarios {
  maker = Maker {
    allowances: ["cuff,0.25,0.25,-2,2", "liner cuff,0.25,0.25,-2,2"],
    chart: ["42,shell,10,8", "42,liner,9,7"],
  }

  files = maker.files(["A,42,P,G,liner  cuff +1"], ["S1,shell,P,A,10,8", "L1,liner,G,A,10,7"])
  expect_work(files, """
    1 order: 0 ready to ship, 0 ready after relabeling, 1 waiting for a remake

    REMAKE
      A: new shell, size 42 in P, to fit the new liner
        make it to cuff 9.75 to 10.25, liner cuff 8.75 to 9.25
        shell S1: liner cuff is 8, and A needs 8.75 to 9.25: the +1 alteration looks omitted
      A: new liner, size 42 in G, to fit the new shell
        make it to cuff 8.75 to 9.25, liner cuff 7.75 to 8.25
        liner L1: cuff is 10, and A needs 8.75 to 9.25
        liner L1: liner cuff is 7, and A needs 7.75 to 8.25

    SET ASIDE
      shell S1, labeled A
        liner cuff is 8, and A needs 8.75 to 9.25: the +1 alteration looks omitted
        it meets no other order
      liner L1, labeled A
        cuff is 10, and A needs 8.75 to 9.25
        liner cuff is 7, and A needs 7.75 to 8.25
        it meets no other order

    """)
}
